// Why `what_is_left` misses nothing: once every portion's parts have been found, so has the end of
// every route, by induction on its length.
part of plate

spec fn has_parts(
  kitchen: Kitchen,
  removed: [Text],
  found: Map<Portion, Route>,
  holder: Portion,
) -> Bool {
  sealed_in = holder.seal(kitchen)
  every food in kitchen.parts_of(holder.food) {
    (sealed_in is none and removed.has(food)) or found.has(Portion { food, sealed_in })
  }
}

// Whether the top has been found, and so have the parts of all that's been found.
pub spec fn is_closed(
  kitchen: Kitchen,
  top: Text,
  removed: [Text],
  found: Map<Portion, Route>,
) -> Bool {
  found.has(Portion { food: top, sealed_in: none })
    and every portion, _ in found { has_parts(kitchen, removed, found, portion) }
}

pub spec fn portion_at(kitchen: Kitchen, top: Text, route: [Text]) -> Portion {
  if route.size <= 1 { return Portion { food: top, sealed_in: none } }
  holder = portion_at(kitchen, top, route[..route.size - 1])
  Portion { food: route[route.size - 1], sealed_in: holder.seal(kitchen) }
}

proof fn one_level_down(
  kitchen: Kitchen,
  top: Text,
  removed: [Text],
  route: [Text],
  holder: Portion,
  food: Text,
) {
  require leads_to(kitchen, top, removed, route, holder), is_part(kitchen, food, holder.food)
  require holder.seal(kitchen) is not none or not removed.has(food)
  claim leads_to(kitchen, top, removed, route + [food], Portion {
    food,
    sealed_in: holder.seal(kitchen),
  })
}

proof fn every_route_is_found(
  kitchen: Kitchen,
  top: Text,
  removed: [Text],
  found: Map<Portion, Route>,
  route: [Text],
) {
  require is_closed(kitchen, top, removed, found)
  require remains(kitchen, top, removed, route)
  claim found.has(portion_at(kitchen, top, route))
  claim leads_to(kitchen, top, removed, route, portion_at(kitchen, top, route))

  if route.size > 1 {
    above = route[..route.size - 1]
    every_route_is_found(kitchen, top, removed, found, above)
  }
}
