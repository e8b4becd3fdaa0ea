// Follows a recipe down through its parts, to find what's left after some foods are taken off.
import ./kitchen { Kitchen }

part proofs/plate

// The foods from a dish down to one of its parts, as in [sandwich, garlic sauce, butter].
pub type Route = List<Text>

// A food on the plate. `sealed_in` is the outermost premade recipe around it, which is what would
// have to come off to get rid of it.
pub data Portion { food: Text, sealed_in: Text? }

pub spec fn is_part(kitchen: Kitchen, part: Text, recipe: Text) -> Bool {
  kitchen.foods.get(recipe) is some(food) and food.parts.has(part)
}

pub spec fn has_premade(kitchen: Kitchen, foods: [Text]) -> Bool {
  any name in foods {
    kitchen.foods.get(name) is some(food) and food.premade == true
  }
}

// Whether a route leads from `top` to something that's still there. Each food on it is a part of
// the one before, and either wasn't removed or is somewhere inside a premade recipe.
pub spec fn remains(kitchen: Kitchen, top: Text, removed: [Text], route: [Text]) -> Bool {
  claim if result { route.size > 0 }

  if route.size <= 1 { return route == [top] }
  food = route[route.size - 1]
  above = route[..route.size - 1]
  remains(kitchen, top, removed, above)
    and is_part(kitchen, food, above[above.size - 1])
    and (not removed.has(food) or has_premade(kitchen, above))
}

pub spec fn leads_to(
  kitchen: Kitchen,
  top: Text,
  removed: [Text],
  route: [Text],
  portion: Portion,
) -> Bool {
  route.size > 0
    and remains(kitchen, top, removed, route)
    and route[route.size - 1] == portion.food
    and (portion.sealed_in is not none) == has_premade(kitchen, route[..route.size - 1])
}

// The premade recipe that seals in a portion's parts, if there is one.
fn Portion.seal(self, kitchen: Kitchen) -> Text? {
  if @sealed_in is none and kitchen.is_premade(@food) { @food } else { @sealed_in }
}

// A premade food was cooked before the order came in, and so was all that's inside it.
pub fn Portion.is_cooked_to_order(self, kitchen: Kitchen) -> Bool {
  @sealed_in is none and not kitchen.is_premade(@food)
}

pub spec fn is_kept_part(
  kitchen: Kitchen,
  removed: [Text],
  part: Portion,
  holder: Portion,
) -> Bool {
  is_part(kitchen, part.food, holder.food)
    and part.sealed_in == holder.seal(kitchen)
    and (part.sealed_in is not none or not removed.has(part.food))
}

// The parts of a portion that stay on the plate.
pub fn Portion.parts(self, kitchen: Kitchen, removed: [Text]) -> List<Portion> {
  claim every part: Portion {
    result.has(part) == is_kept_part(kitchen, removed, part, self)
  }

  sealed_in = @seal(kitchen)
  kitchen.parts_of(@food)
    .filter(food => sealed_in is not none or not removed.has(food))
    .map(food => Portion { food, sealed_in })
}

// Returns all that's left of `top`, itself included, each with a shortest route to it. A portion is
// followed only once, since recipes that share parts can have exponentially many routes.
pub fn what_is_left(kitchen: Kitchen, top: Text, removed: [Text]) -> Map<Portion, Route> {
  // Whatever remains is found, by any route and at any depth, and as loose or sealed in.
  claim every route: Route {
    if remains(kitchen, top, removed, route) {
      any portion, _ in result { leads_to(kitchen, top, removed, route, portion) }
    }
  }

  claim is_closed(kitchen, top, removed, result)

  // Whatever is found remains, by the route that's given for it.
  claim every portion, route in result { leads_to(kitchen, top, removed, route, portion) }

  var found = Map<Portion, Route>(), done = 0
  found[Portion { food: top, sealed_in: none }] = [top]
  while done < found.size {
    invariant 0 <= done <= found.size
    invariant found.has(Portion { food: top, sealed_in: none })
    invariant every portion, route in found { leads_to(kitchen, top, removed, route, portion) }
    invariant every at in 0..done { has_parts(kitchen, removed, found, found.key_at(at)) }

    holder = copy found.key_at(done)
    route = copy found.value_at(done)
    sealed_in = holder.seal(kitchen)
    parts = kitchen.parts_of(holder.food)
    for index, part in parts {
      invariant done < found.size and found.key_at(done) == holder
      invariant found.has(Portion { food: top, sealed_in: none })
      invariant every portion, way in found { leads_to(kitchen, top, removed, way, portion) }
      invariant every at in 0..done { has_parts(kitchen, removed, found, found.key_at(at)) }
      invariant every food in parts[..index] {
        (sealed_in is none and removed.has(food)) or found.has(Portion { food, sealed_in })
      }

      portion = Portion { food: part, sealed_in }
      is_taken_off = sealed_in is none and removed.has(part)
      if not is_taken_off and not found.has(portion) {
        proof one_level_down(kitchen, top, removed, route, holder, part)
        found[portion] = route + [part]
      }
    }

    done += 1
  }

  prove every portion, _ in found { has_parts(kitchen, removed, found, portion) }
  prove every route: Route {
    if remains(kitchen, top, removed, route) {
      any portion, _ in found { leads_to(kitchen, top, removed, route, portion) }
    }
  } by {
    every_route_is_found(kitchen, top, removed, found, route)
  }

  found
}
