// Finds the allergens and the missing information on a plate, and where each one comes from.
import ./kitchen { Equipment, Food, Kitchen }
import ./order { Helping }
import ./plate { Portion, Route, remains }

// Missing information is traced just as an allergen is, since it may hide one.
pub type Hazard = allergen(Text) | missing_information

// The last food on the route carries the hazard, or gets it from this equipment.
pub data Source { hazard: Hazard, route: Route, equipment: Text? }

pub spec fn food_carries(kitchen: Kitchen, name: Text, hazard: Hazard) -> Bool {
  food = kitchen.foods.get(name) else return hazard is :missing_information
  match hazard {
    :allergen(allergen) => food.allergens is some(listed) and listed.has(allergen)
    :missing_information => food.incomplete or (food.allergens is none and food.parts.size == 0)
  }
}

pub spec fn equipment_carries(kitchen: Kitchen, name: Text, hazard: Hazard) -> Bool {
  shared = kitchen.equipment.get(name) else return hazard is :missing_information
  match hazard {
    :allergen(allergen) => shared.allergens is some(listed) and listed.has(allergen)
    :missing_information => shared.incomplete or shared.allergens is none
  }
}

pub spec fn anything_carries(kitchen: Kitchen, hazard: Hazard) -> Bool {
  any name: Text {
    food_carries(kitchen, name, hazard) or equipment_carries(kitchen, name, hazard)
  }
}

// Whether a food brings a hazard by itself, if `equipment` is none, or else by being cooked on
// that.
pub spec fn brings(kitchen: Kitchen, name: Text, equipment: Text?, hazard: Hazard) -> Bool {
  shared = equipment else return food_carries(kitchen, name, hazard)
  kitchen.foods.get(name) is some(food)
    and food.equipment.has(shared)
    and equipment_carries(kitchen, shared, hazard)
}

// Whether a clean pan stands in for this source. It's too late for anything that's premade.
pub spec fn is_skipped(kitchen: Kitchen, skipped: [Text], source: Source) -> Bool {
  source.equipment is some(shared)
    and skipped.has(shared)
    and not plate.has_premade(kitchen, source.route)
}

// Whether a portion brings a hazard even though the cook leaves some equipment alone.
pub spec fn still_brings(
  kitchen: Kitchen,
  skipped: [Text],
  portion: Portion,
  equipment: Text?,
  hazard: Hazard,
) -> Bool {
  brings(kitchen, portion.food, equipment, hazard)
    and not (equipment is some(shared)
      and skipped.has(shared)
      and portion.is_cooked_to_order(kitchen))
}

pub spec fn is_in(kitchen: Kitchen, helping: Helping, source: Source) -> Bool {
  remains(kitchen, helping.food, helping.removed, source.route)
    and brings(kitchen, source.route[source.route.size - 1], source.equipment, source.hazard)
    and not is_skipped(kitchen, helping.skipped, source)
}

pub spec fn has_hazard(sources: [Source], hazard: Hazard) -> Bool {
  any source in sources { source.hazard == hazard }
}

// Whether a source names this food, along with this equipment, as the carrier of a hazard.
pub spec fn has_carrier(sources: [Source], food: Text, equipment: Text?, hazard: Hazard) -> Bool {
  any source in sources {
    source.route.size > 0
      and source.route[source.route.size - 1] == food
      and source.equipment == equipment
      and source.hazard == hazard
  }
}

fn hazards(allergens: [Text], is_complete: Bool) -> List<Hazard> {
  claim every hazard: Hazard {
    result.has(hazard) == match hazard {
      :allergen(allergen) => allergens.has(allergen)
      :missing_information => not is_complete
    }
  }

  var found = List<Hazard>()
  for allergen in allergens { found.push_unique(:allergen(allergen)) }
  if not is_complete { found.push(:missing_information) }
  found
}

fn food_hazards(food: Food) -> List<Hazard> {
  is_described = food.allergens is not none or not food.parts.is_empty()
  hazards(food.allergens else [], is_complete: is_described and not food.incomplete)
}

fn equipment_hazards(shared: Equipment) -> List<Hazard> {
  hazards(
    shared.allergens else [],
    is_complete: shared.allergens is not none and not shared.incomplete,
  )
}

// The hazards of the last food on a route, apart from those of its parts.
pub fn sources_at(kitchen: Kitchen, name: Text, route: Route) -> List<Source> {
  claim every source in result {
    source.route == route and brings(kitchen, name, source.equipment, source.hazard)
  }

  claim every source: Source {
    if brings(kitchen, name, source.equipment, source.hazard) {
      result.has(Source { ..source, route })
    }
  }

  food = kitchen.foods.get(name) else Food {}
  var sources = food_hazards(food).map(hazard => Source { hazard, route, equipment: none })
  for at, equipment in food.equipment {
    invariant every source in sources {
      source.route == route and brings(kitchen, name, source.equipment, source.hazard)
    }

    invariant every hazard: Hazard {
      if food_carries(kitchen, name, hazard) {
        sources.has(Source { hazard, route, equipment: none })
      }
    }

    invariant every hazard: Hazard {
      every used in food.equipment[..at] {
        if equipment_carries(kitchen, used, hazard) {
          sources.has(Source { hazard, route, equipment: used })
        }
      }
    }

    shared = kitchen.equipment.get(equipment) else Equipment {}
    sources.append(equipment_hazards(shared).map(hazard => Source { hazard, route, equipment }))
  }

  sources
}

// A portion's own hazards, less those that a clean pan spares it.
pub fn sources_of(
  kitchen: Kitchen,
  skipped: [Text],
  portion: Portion,
  route: Route,
) -> List<Source> {
  claim every source in result {
    source.route == route
      and still_brings(kitchen, skipped, portion, source.equipment, source.hazard)
  }

  claim every source: Source {
    if still_brings(kitchen, skipped, portion, source.equipment, source.hazard) {
      result.has(Source { ..source, route })
    }
  }

  sources = sources_at(kitchen, portion.food, route)
  if skipped.is_empty() or not portion.is_cooked_to_order(kitchen) { return sources }
  sources.filter(source => not (source.equipment is some(shared) and skipped.has(shared)))
}

fn sources_in_helping(kitchen: Kitchen, helping: Helping) -> List<Source> {
  claim every source: Source {
    if is_in(kitchen, helping, source) {
      has_carrier(result, source.route[source.route.size - 1], source.equipment, source.hazard)
    }
  }

  claim every source in result { is_in(kitchen, helping, source) }

  left = plate.what_is_left(kitchen, helping.food, helping.removed)
  var sources = List<Source>()
  for portion, route in left {
    invariant every source: Source {
      every done, _ in left {
        if not _rest.has(done)
            and still_brings(kitchen, helping.skipped, done, source.equipment, source.hazard) {
          has_carrier(sources, done.food, source.equipment, source.hazard)
        }
      }
    }

    sources.append(sources_of(kitchen, helping.skipped, portion, route))
  }

  sources
}

pub fn sources_in(kitchen: Kitchen, helpings: [Helping]) -> List<Source> {
  // A hazard stays as long as any remaining food, or equipment that it's cooked on, carries it.
  claim every source: Source {
    every helping in helpings {
      if is_in(kitchen, helping, source) { has_hazard(result, source.hazard) }
    }
  }

  // Each food that carries it is named, and so is each piece of equipment, not just the first.
  claim every source: Source {
    every helping in helpings {
      if is_in(kitchen, helping, source) {
        has_carrier(result, source.route[source.route.size - 1], source.equipment, source.hazard)
      }
    }
  }

  // Every source that's given is on the plate, and carries its hazard.
  claim every source in result {
    any helping in helpings { is_in(kitchen, helping, source) }
  }

  var sources = List<Source>()
  for helping in helpings { sources.append(sources_in_helping(kitchen, helping)) }

  sources
}
