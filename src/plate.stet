// Follows a recipe down through its parts, to find what's left after some foods are taken off.
import ./kitchen { Kitchen }

// The foods from a dish down to one of its parts, as in [sandwich, garlic sauce, butter].
pub type Route = List<Text>

// A food on the plate. `sealed_in` is the outermost premade recipe around it, which is what would
// have to come off to get rid of it.
pub data Portion { food: Text, sealed_in: Text? }

pub spec fn is_part(kitchen: Kitchen, part: Text, recipe: Text) -> Bool {
  kitchen.foods.get(recipe) is some(food) and food.parts.has(part)
}

pub spec fn has_premade(kitchen: Kitchen, foods: [Text]) -> Bool {
  any name in foods {
    kitchen.foods.get(name) is some(food) and food.premade == true
  }
}

// Whether a route leads from `top` to something that's still there. Each food on it is a part of
// the one before, and either wasn't removed or is somewhere inside a premade recipe.
pub spec fn remains(kitchen: Kitchen, top: Text, removed: [Text], route: [Text]) -> Bool {
  if route.size <= 1 { return route == [top] }
  food = route[route.size - 1]
  above = route[..route.size - 1]
  remains(kitchen, top, removed, above)
    and is_part(kitchen, food, above[above.size - 1])
    and (not removed.has(food) or has_premade(kitchen, above))
}

// The premade recipe that seals in a portion's parts, if there is one.
fn Portion.seal(self, kitchen: Kitchen) -> Text? {
  if @sealed_in is none and kitchen.is_premade(@food) { @food } else { @sealed_in }
}

// Returns all that's left of `top`, itself included, each with a shortest route to it. A portion is
// followed only once, since recipes that share parts can have exponentially many routes.
pub fn what_is_left(kitchen: Kitchen, top: Text, removed: [Text]) -> Map<Portion, Route> {
  var found = Map<Portion, Route>(), done = 0
  found[Portion { food: top, sealed_in: none }] = [top]
  while done < found.size {
    holder = copy found.key_at(done)
    route = copy found.value_at(done)
    sealed_in = holder.seal(kitchen)
    for part in kitchen.parts_of(holder.food) {
      portion = Portion { food: part, sealed_in }
      is_taken_off = sealed_in is none and removed.has(part)
      if not is_taken_off and not found.has(portion) { found[portion] = route + [part] }
    }

    done += 1
  }

  found
}
