// Why the outlook is never too gloomy. Take any `goal`, an order that keeps to the diet. While a
// plan takes off only what the goal does, the goal meets each of its needs, so one branch of the
// search stays with the goal.
part of outlook

// The foods that the goal takes off, beyond those that the order does and those in `off`.
spec fn still_to_come_off(order: Order, off: [Text], goal: Order) -> [Text] {
  claim every food: Text {
    result.has(food) == (goal.removes(food) and not order.removes(food) and not off.has(food))
  }

  further_removals(order, goal.modifiers).filter(food => not off.has(food))
}

spec fn further_removals(order: Order, modifiers: [Modifier]) -> [Text] {
  claim result.size <= modifiers.count(modifier => not order.modifiers.has(modifier))
  claim every food: Text {
    result.has(food)
      == (not order.removes(food) and any modifier in modifiers { modifier.removes == food })
  }

  last = modifiers.last() else return []
  earlier = further_removals(order, modifiers[..modifiers.size - 1])
  if last.removes is some(food) and not order.removes(food) { earlier + [food] } else { earlier }
}

proof fn one_fewer(foods: [Text], off: [Text], more: [Text], taken: Text) {
  require more == off + [taken]
  claim foods.filter(food => not more.has(food)).size + Int(foods.has(taken) and not off.has(taken))
    <= foods.filter(food => not off.has(food)).size

  if foods.size > 0 { one_fewer(foods[..foods.size - 1], off, more, taken) }
}

spec fn meets(foods: [Text], need: [Text]) -> Bool {
  any food in need { foods.has(food) }
}

spec fn Outlook.covers_removals(self, plan: Plan, adder: Modifier?, cut: [Text]) -> Bool {
  every food: Text {
    if (@order.removes(food) or plan.off.has(food)) and @reaches(adder, food) { cut.has(food) }
  }
}

spec fn Outlook.leads_to(self, plan: Plan, goal: Order) -> Bool {
  (every food: Text { @in_dish.has(food) == goal.dish_has(@kitchen, food) })
    and goal.builds_on(@order, @offered)
    and @diet.is_kept_by(@kitchen, goal)
    and (every food in plan.off {
      any modifier in goal.modifiers { @offered.has(modifier) and modifier.removes == food }
    })
    and every food in still_to_come_off(@order, plan.off, goal) { plan.open.has(food) }
}

spec fn Outlook.is_in_reach(self, plan: Plan, spare: Int, goal: Order) -> Bool {
  @leads_to(plan, goal) and still_to_come_off(@order, plan.off, goal).size <= spare
}

// A goal either takes a food off or leaves it on.
proof fn either_branch(
  outlook: Outlook,
  plan: Plan,
  spare: Int,
  food: Text,
  taken: Plan,
  left: Plan,
  goal: Order,
) {
  require taken.off == plan.off + [food], left.off == plan.off
  require every other in plan.open {
    other == food or (taken.open.has(other) and left.open.has(other))
  }

  require outlook.is_in_reach(plan, spare, goal)
  claim if still_to_come_off(outlook.order, plan.off, goal).has(food) {
    outlook.is_in_reach(taken, spare - 1, goal)
  } else {
    outlook.is_in_reach(left, spare, goal)
  }

  one_fewer(further_removals(outlook.order, goal.modifiers), plan.off, taken.off, food)
}
