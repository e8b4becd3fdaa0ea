// Why a trail's routes are real, and why it misses no holder: if a portion has a way to a source,
// so has each portion that it's a part of, and so on up any route.
part of holders

spec fn Way.ends_at(
  self,
  kitchen: Kitchen,
  skipped: [Text],
  wanted: [Hazard],
  portion: Portion,
) -> Bool {
  wanted.has(@hazard) and still_brings(kitchen, skipped, portion, @equipment, @hazard)
}

// Whether each route and each step of a trail is really in the helping.
spec fn Trail.is_sound(self, kitchen: Kitchen, helping: Helping, wanted: [Hazard]) -> Bool {
  (every portion, route in @left {
    leads_to(kitchen, helping.food, helping.removed, route, portion)
  })
    and every portion, way in @ways {
      match way.next {
        some(part) => is_kept_part(kitchen, helping.removed, part, portion)
        none => way.ends_at(kitchen, helping.skipped, wanted, portion)
      }
    }
}

spec fn Trail.has_way_from(self, food: Text) -> Bool {
  any portion, _ in @left { portion.food == food and @ways.has(portion) }
}

spec fn has_holder(holders: Map<Portion, List<Portion>>, part: Portion, holder: Portion) -> Bool {
  holders.get(part) is some(above) and above.has(holder)
}

spec fn has_all_holders(
  ways: Map<Portion, Way>,
  holders: Map<Portion, List<Portion>>,
  part: Portion,
) -> Bool {
  every holder: Portion {
    if has_holder(holders, part, holder) { ways.has(holder) }
  }
}

// Whether `ways` only adds to `first`, and only steps from a holder to its part.
spec fn is_extension(
  first: Map<Portion, Way>,
  ways: Map<Portion, Way>,
  holders: Map<Portion, List<Portion>>,
) -> Bool {
  (every portion, _ in first { ways.has(portion) }) and every portion, way in ways {
    first.get(portion) == way or (way.next is some(part) and has_holder(holders, part, portion))
  }
}

proof fn every_holder_is_found(kitchen: Kitchen, helping: Helping, trail: Trail, route: [Text]) {
  require plate.is_closed(kitchen, helping.food, helping.removed, trail.left)
  require every part, _ in trail.ways {
    every holder, _ in trail.left {
      if is_kept_part(kitchen, helping.removed, part, holder) { trail.ways.has(holder) }
    }
  }

  require plate.remains(kitchen, helping.food, helping.removed, route)

  spec end = plate.portion_at(kitchen, helping.food, route)
  claim trail.left.has(end) and leads_to(kitchen, helping.food, helping.removed, route, end)
  claim if trail.ways.has(end) {
    every food in route { trail.has_way_from(food) }
  }

  if route.size > 1 {
    every_holder_is_found(kitchen, helping, trail, route[..route.size - 1])
  }
}
