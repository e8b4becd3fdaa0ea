// Explains what an order's removals and skips did, and what its removals couldn't do. No warning
// depends on this.
import ./hazards { Hazard, Source, has_hazard, is_in, sources_in }
import ./holders
import ./kitchen { Kitchen }
import ./order { Helping, Order }
import ./plate { Portion, Route }
import ./terminal { Modifier }

part proofs/removals

// A source that would be on the plate, but for the modifier with this label.
pub data Loss { source: Source, label: Text }

pub spec fn has_loss(losses: [Loss], hazard: Hazard) -> Bool {
  any loss in losses { loss.source.hazard == hazard }
}

// Whether the source was in this helping and no longer is, and the modifier that's named removes a
// food on its route. Only if the food is still there may it be one that skips the equipment.
pub spec fn is_lost(kitchen: Kitchen, order: Order, helping: Helping, loss: Loss) -> Bool {
  is_in(kitchen, Helping.whole(helping.food), loss.source)
    and not is_in(kitchen, helping, loss.source)
    and any modifier in order.modifiers {
      modifier.label == loss.label
        and if plate.remains(kitchen, helping.food, helping.removed, loss.source.route) {
          modifier.skips is some(equipment) and loss.source.equipment == equipment
        } else {
          modifier.removes is some(food) and loss.source.route.has(food)
        }
    }
}

pub fn losses(kitchen: Kitchen, order: Order) -> List<Loss> {
  // Nothing is said to have been taken away unless it was.
  claim every loss in result {
    any helping in order.helpings(kitchen) { is_lost(kitchen, order, helping, loss) }
  }

  // A hazard doesn't leave the plate without an explanation.
  claim every helping in order.helpings(kitchen) {
    every source: Source {
      if is_in(kitchen, Helping.whole(helping.food), source) {
        has_loss(result, source.hazard) or is_served(kitchen, helping, source.hazard)
      }
    }
  }

  order.helpings(kitchen).flat_map(helping => losses_in(kitchen, order, helping))
}

pub spec fn is_served(kitchen: Kitchen, helping: Helping, hazard: Hazard) -> Bool {
  any source: Source { source.hazard == hazard and is_in(kitchen, helping, source) }
}

fn losses_in(kitchen: Kitchen, order: Order, helping: Helping) -> List<Loss> {
  claim every loss in result { is_lost(kitchen, order, helping, loss) }
  claim every source: Source {
    if is_in(kitchen, Helping.whole(helping.food), source) {
      has_loss(result, source.hazard) or is_served(kitchen, helping, source.hazard)
    }
  }

  if helping.removed.is_empty() and helping.skipped.is_empty() { return [] }
  whole = sources_in(kitchen, [Helping.whole(helping.food)])
  var found = List<Loss>()
  for at, source in whole {
    invariant every done in whole[..at] {
      has_loss(found, done.hazard) or is_in(kitchen, helping, done)
    }

    if loss_of(kitchen, order, helping, source) is some(loss) { found.push(loss) }
  }

  found
}

// Whether a recipe held any of these hazards, and they're now all off the plate.
pub spec fn has_lost_all(
  kitchen: Kitchen,
  helpings: [Helping],
  gone: [Hazard],
  recipe: Text,
) -> Bool {
  (any helping in helpings {
    holders.holds(kitchen, Helping.whole(helping.food), gone, recipe)
  })
    and every helping in helpings {
      every hazard in gone { not is_served(kitchen, helping, hazard) }
    }
}

// The losses that name the other recipes that held these hazards, which are all off the plate.
pub fn lost_detours(kitchen: Kitchen, order: Order, gone: [Hazard], shown: [Loss]) -> List<Loss> {
  claim every loss in result {
    gone.has(loss.source.hazard)
      and any helping in order.helpings(kitchen) { is_lost(kitchen, order, helping, loss) }
  }

  claim every recipe: Text {
    if has_lost_all(kitchen, order.helpings(kitchen), gone, recipe) {
      (any loss in shown { loss.source.route.has(recipe) })
        or any loss in result { loss.source.route.has(recipe) }
    }
  }

  helpings = order.helpings(kitchen)
  whole = helpings.map(helping => Helping.whole(helping.food))
  detours = holders.detours(kitchen, whole, gone, shown.map(loss => loss.source))
  var found = List<Loss>()
  for at, detour in detours {
    invariant every done in detours[..at] {
      (any loss in found { loss.source == done.source })
        or any helping in helpings { is_served(kitchen, helping, done.source.hazard) }
    }

    loss = loss_of(kitchen, order, helpings[detour.helping], detour.source) else continue
    found.push(loss)
  }

  prove every recipe: Text {
    if has_lost_all(kitchen, helpings, gone, recipe) {
      holders.is_named(shown.map(loss => loss.source), detours, recipe)
    }
  }

  found
}

// Puts a source of the whole helping down to the modifier that took it away, if one did.
fn loss_of(kitchen: Kitchen, order: Order, helping: Helping, source: Source) -> Loss? {
  proved require is_in(kitchen, Helping.whole(helping.food), source)
  claim match result {
    some(loss) => loss.source == source and is_lost(kitchen, order, helping, loss)
    none => is_in(kitchen, helping, source)
  }

  proof remains_if_uncut(kitchen, helping.food, helping.removed, source.route)
  if first_taken_off(kitchen, source.route, helping.removed) is some(food) {
    modifier = order.modifiers.first_where(modifier => modifier.removes == food)
      else panic("only a modifier removes a food")
    return Loss { source, label: modifier.label }
  }

  equipment = try source.equipment
  if not helping.skipped.has(equipment) or source.route.any(food => kitchen.is_premade(food)) {
    return none
  }

  modifier = order.modifiers.first_where(modifier => modifier.skips == equipment)
    else panic("only a modifier skips equipment")
  Loss { source, label: modifier.label }
}

fn first_taken_off(kitchen: Kitchen, route: Route, removed: [Text]) -> Text? {
  claim (result is none) == is_uncut(kitchen, removed, route)
  claim if result is some(food) { route.has(food) }

  for at in 1..route.size {
    if kitchen.is_premade(route[at - 1]) { return none }
    if removed.has(route[at]) { return route[at] }
  }

  none
}

// Why a food that a modifier removes didn't come off.
pub type Obstacle = in_premade(Text) | in_addition(Text) | is_the_dish | not_in_order
pub data Snag { label: Text, food: Text, obstacle: Obstacle }

// Whether the customer still gets a food that they asked to go without.
pub fn Snag.leaves_food(self) -> Bool { @obstacle is not :not_in_order }

// Whether a helping still has this food, at any depth.
pub spec fn is_left(kitchen: Kitchen, helping: Helping, food: Text) -> Bool {
  any route: Route {
    plate.remains(kitchen, helping.food, helping.removed, route) and route[route.size - 1] == food
  }
}

// Whether the food that a modifier removes is still served, other than in its own substitute.
pub spec fn is_stuck(kitchen: Kitchen, helpings: [Helping], modifier: Modifier) -> Bool {
  modifier.removes is some(food) and any at, helping in helpings {
    is_left(kitchen, helping, food) and (at == 0 or modifier.adds != helping.food)
  }
}

pub spec fn is_about(snag: Snag, modifier: Modifier) -> Bool {
  snag.label == modifier.label and modifier.removes == snag.food
}

pub fn snags(kitchen: Kitchen, order: Order) -> List<Snag> {
  // Nobody is served a food that they asked to go without, unless they're told.
  claim every modifier in order.modifiers {
    if is_stuck(kitchen, order.helpings(kitchen), modifier) {
      any snag in result {
        is_about(snag, modifier) and snag.obstacle is not :not_in_order
      }
    }
  }

  // And they're only told that if it's true.
  claim every snag in result {
    any modifier in order.modifiers {
      is_about(snag, modifier)
        and (snag.obstacle is :not_in_order or is_stuck(kitchen, order.helpings(kitchen), modifier))
    }
  }

  helpings = order.helpings(kitchen)
  left = helpings.map(helping => plate.what_is_left(kitchen, helping.food, helping.removed))
  whole = helpings.map(helping => plate.what_is_left(kitchen, helping.food, []))

  var found = Set<Snag>()
  for at, modifier in order.modifiers {
    invariant every done in order.modifiers[..at] {
      if is_stuck(kitchen, helpings, done) {
        any snag in found { is_about(snag, done) and snag.obstacle is not :not_in_order }
      }
    }

    invariant every snag in found {
      any done in order.modifiers {
        is_about(snag, done)
          and (snag.obstacle is :not_in_order or is_stuck(kitchen, helpings, done))
      }
    }

    food = modifier.removes else continue
    if not whole.any(portions => portions.any((portion, _) => portion.food == food)) {
      found.add(Snag { label: modifier.label, food, obstacle: :not_in_order })
    }

    obstacles = obstacles_to(modifier, helpings, left)
    prove is_stuck(kitchen, helpings, modifier) == (obstacles.size > 0)
    found.extend(obstacles.map(obstacle => Snag { label: modifier.label, food, obstacle }))
    prove if obstacles.size > 0 {
      found.has(Snag { label: modifier.label, food, obstacle: obstacles[0] })
    }
  }

  found.into_list()
}

// What keeps the food that a modifier removes on the plate. `left` is what's left of each helping.
fn obstacles_to(
  modifier: Modifier,
  helpings: [Helping],
  left: [Map<Portion, Route>],
) -> List<Obstacle> {
  require left.size == helpings.size
  claim not result.has(:not_in_order)
  claim (result.size > 0) == any at, helping in helpings {
    (at == 0 or modifier.adds != helping.food)
      and any portion, _ in left[at] { modifier.removes == portion.food }
  }

  var obstacles = List<Obstacle>()
  for at, helping in helpings {
    is_addition = at > 0

    // Whoever asks for herb butter in place of butter expects butter in it.
    if is_addition and modifier.adds == helping.food { continue }
    for portion, _ in left[at] {
      if modifier.removes != portion.food { continue }
      obstacles.push(match portion.sealed_in {
        some(recipe) => :in_premade(recipe)
        none if is_addition => :in_addition(helping.food)
        none => :is_the_dish
      })
    }
  }

  obstacles
}
