// Why the outlook is never too gloomy. Take any `goal`, an order that keeps to the diet. While a
// plan makes only the goal's changes, the goal meets each of its needs, so one branch of the
// search stays with the goal.
part of outlook

spec fn makes(order: Order, change: Change) -> Bool {
  any modifier in order.modifiers { Change.of(modifier) == change }
}

// The changes that the goal makes, beyond those that the order does and those in `made`.
spec fn still_to_make(order: Order, made: [Change], goal: Order) -> [Change] {
  claim every change: Change {
    result.has(change)
      == (makes(goal, change) and not makes(order, change) and not made.has(change))
  }

  further_changes(order, goal.modifiers).filter(change => not made.has(change))
}

spec fn further_changes(order: Order, modifiers: [Modifier]) -> [Change] {
  claim result.size <= modifiers.count(modifier => not order.modifiers.has(modifier))
  claim every change: Change {
    result.has(change)
      == (not makes(order, change) and any modifier in modifiers { Change.of(modifier) == change })
  }

  last = modifiers.last() else return []
  earlier = further_changes(order, modifiers[..modifiers.size - 1])
  if makes(order, Change.of(last)) { earlier } else { earlier + [Change.of(last)] }
}

proof fn one_fewer(changes: [Change], made: [Change], more: [Change], taken: Change) {
  require more == made + [taken]
  claim changes.filter(change => not more.has(change)).size
      + Int(changes.has(taken) and not made.has(taken))
    <= changes.filter(change => not made.has(change)).size

  if changes.size > 0 { one_fewer(changes[..changes.size - 1], made, more, taken) }
}

spec fn meets(changes: [Change], need: [Change]) -> Bool {
  any change in need { changes.has(change) }
}

spec fn Choice.is_met(self, changes: [Change], goal: Order) -> Bool {
  meets(changes, @need) and any modifier in @modifiers { goal.modifiers.has(modifier) }
}

spec fn Hurdle.is_cleared(self, changes: [Change], goal: Order) -> Bool {
  match self {
    :meet(need) => meets(changes, need)
    :choose(choice) => choice.is_met(changes, goal)
  }
}

spec fn Change.cures(self, foods: [Text], fault: Fault) -> Bool {
  (@removes is some(food) and foods.has(food)) or (fault is :cooked_on(shared) and @skips == shared)
}

spec fn ends_at(kitchen: Kitchen, route: [Text], portion: Portion) -> Bool {
  route.last() == portion.food
    and plate.has_premade(kitchen, route) != portion.is_cooked_to_order(kitchen)
}

spec fn Outlook.covers(self, plan: Plan, assumed: [Change]) -> Bool {
  every change: Change {
    if makes(@order, change) or plan.made.has(change) { assumed.has(change) }
  }
}

spec fn Outlook.leads_to(self, plan: Plan, goal: Order) -> Bool {
  (every food: Text { @in_dish.has(food) == goal.dish_has(@kitchen, food) })
    and goal.builds_on(@order, @offered)
    and @diet.is_kept_by(@kitchen, goal)
    and (every modifier in plan.chosen { goal.modifiers.has(modifier) })
    and (every change in plan.made {
      any modifier in goal.modifiers { @offered.has(modifier) and Change.of(modifier) == change }
    })
    and every change in still_to_make(@order, plan.made, goal) { plan.open.has(change) }
}

spec fn Outlook.is_in_reach(self, plan: Plan, spare: Int, goal: Order) -> Bool {
  @leads_to(plan, goal) and still_to_make(@order, plan.made, goal).size <= spare
}

// A goal either makes a change or does without it.
proof fn either_branch(
  outlook: Outlook,
  plan: Plan,
  spare: Int,
  change: Change,
  taken: Plan,
  left: Plan,
  goal: Order,
) {
  require taken.made == plan.made + [change], left.made == plan.made
  require taken.chosen == plan.chosen, left.chosen == plan.chosen
  require every other in plan.open {
    other == change or (taken.open.has(other) and left.open.has(other))
  }

  require outlook.is_in_reach(plan, spare, goal)
  claim if still_to_make(outlook.order, plan.made, goal).has(change) {
    outlook.is_in_reach(taken, spare - 1, goal)
  } else {
    outlook.is_in_reach(left, spare, goal)
  }

  one_fewer(further_changes(outlook.order, goal.modifiers), plan.made, taken.made, change)
}

// If the goal has a cure that isn't assumed, it's one of the open changes.
proof fn cure_is_still_to_make(
  outlook: Outlook,
  plan: Plan,
  assumed: [Change],
  foods: [Text],
  fault: Fault,
  need: [Change],
  goal: Order,
) {
  require outlook.leads_to(plan, goal), outlook.covers(plan, assumed)
  require every change in assumed { not change.cures(foods, fault) }
  require any modifier in goal.modifiers { Change.of(modifier).cures(foods, fault) }
  require every change in plan.open {
    if change.cures(foods, fault) { need.has(change) }
  }

  claim meets(still_to_make(outlook.order, plan.made, goal), need)

  prove every modifier in goal.modifiers {
    if Change.of(modifier).cures(foods, fault) {
      still_to_make(outlook.order, plan.made, goal).has(Change.of(modifier))
    }
  }
}
