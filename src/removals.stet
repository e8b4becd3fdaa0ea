// Explains what an order's removals did, and what they couldn't do. No warning depends on this.
import ./hazards { Source, sources_in }
import ./kitchen { Kitchen }
import ./order { Helping, Order }
import ./plate { Route }

// A source that would be on the plate, but for the modifier with this label.
pub data Loss { source: Source, label: Text }

pub fn losses(kitchen: Kitchen, order: Order) -> List<Loss> {
  var found = List<Loss>()
  for helping in order.helpings(kitchen) {
    if helping.removed.is_empty() { continue }
    for source in sources_in(kitchen, [Helping { food: helping.food, removed: [] }]) {
      food = first_taken_off(kitchen, source.route, helping.removed) else continue
      modifier = order.modifiers.first_where(modifier => modifier.removes == food)
        else panic("only a modifier removes a food")
      found.push(Loss { source, label: modifier.label })
    }
  }

  found
}

fn first_taken_off(kitchen: Kitchen, route: Route, removed: [Text]) -> Text? {
  for at in 1..route.size {
    if kitchen.is_premade(route[at - 1]) { return none }
    if removed.has(route[at]) { return route[at] }
  }

  none
}

// Why a food that a modifier removes didn't come off.
pub type Obstacle = in_premade(Text) | in_addition(Text) | is_the_dish | not_in_order
pub data Snag { label: Text, food: Text, obstacle: Obstacle }

// Whether the customer still gets a food that they asked to go without.
pub fn Snag.leaves_food(self) -> Bool { @obstacle is not :not_in_order }

pub fn snags(kitchen: Kitchen, order: Order) -> List<Snag> {
  helpings = order.helpings(kitchen)
  left = helpings.map(helping => plate.what_is_left(kitchen, helping.food, helping.removed))
  whole = helpings.map(helping => plate.what_is_left(kitchen, helping.food, []))

  var found = Set<Snag>()
  for modifier in order.modifiers {
    food = modifier.removes else continue
    if not whole.any(portions => portions.any((portion, _) => portion.food == food)) {
      found.add(Snag { label: modifier.label, food, obstacle: :not_in_order })
    }

    for at, helping in helpings {
      is_addition = at > 0

      // Whoever asks for herb butter in place of butter expects butter in it.
      if is_addition and modifier.adds == helping.food { continue }
      for portion, _ in left[at] {
        if portion.food != food { continue }
        obstacle: Obstacle = match portion.sealed_in {
          some(recipe) => :in_premade(recipe)
          none if is_addition => :in_addition(helping.food)
          none => :is_the_dish
        }

        found.add(Snag { label: modifier.label, food, obstacle })
      }
    }
  }

  found.into_list()
}
