// Why the sequence of the modifiers doesn't matter: each helping of one order has a twin in the
// other, with the same foods taken off, and so with the same routes left.
part of comparison

spec fn is_twin(one: order.Helping, other: order.Helping) -> Bool {
  one.food == other.food and every food: Text { one.removed.has(food) == other.removed.has(food) }
}

proof fn remains_in_twin(
  kitchen: Kitchen,
  one: order.Helping,
  other: order.Helping,
  route: [Text],
) {
  require is_twin(one, other), plate.remains(kitchen, one.food, one.removed, route)
  claim plate.remains(kitchen, other.food, other.removed, route)

  if route.size > 1 {
    remains_in_twin(kitchen, one, other, route[..route.size - 1])
  }
}

proof fn hazard_is_in_both(kitchen: Kitchen, one: Order, other: Order, hazard: Hazard) {
  require has_same_modifiers(one, other)
  require sources_in(kitchen, one.helpings(kitchen)) returns _
  require sources_in(kitchen, other.helpings(kitchen)) returns _
  claim if has_hazard(sources_in(kitchen, one.helpings(kitchen)), hazard) {
    has_hazard(sources_in(kitchen, other.helpings(kitchen)), hazard)
  }

  ones = one.helpings(kitchen)
  others = other.helpings(kitchen)
  prove is_twin(ones[0], others[0])
  prove every helping in ones[1..] {
    any twin in others[1..] { is_twin(helping, twin) }
  }

  prove every helping in ones {
    any twin in others { is_twin(helping, twin) }
  }

  prove every source in sources_in(kitchen, ones) {
    every helping in ones {
      every twin in others {
        if is_twin(helping, twin) and hazards.is_in(kitchen, helping, source) {
          hazards.is_in(kitchen, twin, source)
        }
      }
    }
  } by {
    remains_in_twin(kitchen, helping, twin, source.route)
  }
}

proof fn addition_is_in_both(kitchen: Kitchen, one: Order, other: Order, hazard: Hazard) {
  require has_same_modifiers(one, other)
  require sources_in(kitchen, one.whole_additions()) returns _
  require sources_in(kitchen, other.whole_additions()) returns _
  claim if has_hazard(sources_in(kitchen, one.whole_additions()), hazard) {
    has_hazard(sources_in(kitchen, other.whole_additions()), hazard)
  }

  prove every helping in one.whole_additions() { other.whole_additions().has(helping) }
}

// Skips play no part in what's taken off, so orders that differ only in those have twins too.
proof fn food_is_in_both(kitchen: Kitchen, one: Order, other: Order) {
  require changes_food_as(one, other), changes_food_as(other, one)
  require one.helpings(kitchen) returns _, other.helpings(kitchen) returns _
  claim every route: plate.Route {
    every helping in one.helpings(kitchen) {
      if plate.remains(kitchen, helping.food, helping.removed, route) {
        any twin in other.helpings(kitchen) {
          plate.remains(kitchen, twin.food, twin.removed, route)
        }
      }
    }
  }

  ones = one.helpings(kitchen)
  others = other.helpings(kitchen)
  prove every food: Text { one.removes(food) == other.removes(food) }
  prove is_twin(ones[0], others[0])
  prove every helping in ones[1..] {
    any twin in others[1..] { is_twin(helping, twin) }
  }

  prove every route: plate.Route {
    every helping in ones {
      every twin in others {
        if is_twin(helping, twin) and plate.remains(kitchen, helping.food, helping.removed, route) {
          plate.remains(kitchen, twin.food, twin.removed, route)
        }
      }
    }
  } by {
    remains_in_twin(kitchen, helping, twin, route)
  }
}
