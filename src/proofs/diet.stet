// Why a diet can be stated without `Order.helpings`: each helping belongs to the dish or to a
// modifier, and what's left of it depends only on which modifiers the order has.
part of diet

pub proof fn remains_unless_cut(kitchen: Kitchen, top: Text, removed: [Text], route: [Text]) {
  claim plate.remains(kitchen, top, removed, route)
    == (plate.remains(kitchen, top, [], route)
      and every food in removed { not is_loose(kitchen, route, food) })

  if route.size > 1 {
    remains_unless_cut(kitchen, top, removed, route[..route.size - 1])
  }
}

pub spec fn is_helping_of(
  kitchen: Kitchen,
  order: Order,
  origin: Origin,
  helping: Helping,
) -> Bool {
  top_food(order, origin) == helping.food
    and (every shared: Text { helping.skipped.has(shared) == order.skips(shared) })
    and every food: Text {
      helping.removed.has(food) == (order.removes(food) and reaches(kitchen, order, origin, food))
    }
}

spec fn Diet.allows_helping(
  self,
  kitchen: Kitchen,
  order: Order,
  helping: Helping,
  is_dish: Bool,
) -> Bool {
  (every source: Source {
    if hazards.is_in(kitchen, helping, source) { not @rules_out(source.hazard) }
  })
    and every modifier in order.modifiers {
      if modifier.removes is some(food) and (is_dish or modifier.adds != helping.food) {
        not removals.is_left(kitchen, helping, food)
      }
    }
}

proof fn one_helping(diet: Diet, kitchen: Kitchen, order: Order, origin: Origin, helping: Helping) {
  require is_helping_of(kitchen, order, origin, helping)
  claim diet.is_clean(kitchen, order, origin)
    == diet.allows_helping(kitchen, order, helping, origin is :dish)

  prove every route: Route {
    is_served(kitchen, order, origin, route)
      == plate.remains(kitchen, helping.food, helping.removed, route)
  } by {
    remains_unless_cut(kitchen, helping.food, helping.removed, route)
  }

  prove every route: Route {
    if is_served(kitchen, order, origin, route) and diet.is_broken_by(kitchen, order, route) {
      any source: Source {
        hazards.is_in(kitchen, helping, Source { ..source, route })
          and diet.rules_out(source.hazard)
      }
    }
  }
}

proof fn every_helping(diet: Diet, kitchen: Kitchen, order: Order, helpings: [Helping]) {
  require helpings == order.helpings(kitchen)
  claim diet.is_all_clean(kitchen, order)
    == every at, helping in helpings { diet.allows_helping(kitchen, order, helping, at == 0) }

  one_helping(diet, kitchen, order, :dish, helpings[0])
  prove every modifier in order.modifiers {
    every helping in helpings[1..] {
      if order.is_addition(kitchen, modifier, helping) {
        diet.is_clean(kitchen, order, :added_by(modifier))
          == diet.allows_helping(kitchen, order, helping, false)
      }
    }
  } by {
    one_helping(diet, kitchen, order, :added_by(modifier), helping)
  }
}

pub proof fn only_the_modifiers_matter(diet: Diet, kitchen: Kitchen, one: Order, other: Order) {
  require comparison.has_same_modifiers(one, other), diet.is_kept_by(kitchen, one)
  claim diet.is_kept_by(kitchen, other)
}
