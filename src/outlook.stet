// Tells the search when no further modifiers can make an order keep to a diet.
//
// It asks which foods would have to come off, and not which modifiers would be used, so several
// choices for one food don't multiply the work. It may be too hopeful, but it's never too gloomy.
import ./diet { Diet }
import ./hazards
import ./kitchen { Kitchen }
import ./order { Order }
import ./plate
import ./terminal { Modifier }

part proofs/outlook

// At least one of these foods has to come off. If there are none, nothing can help.
type Need = List<Text>

type Outlook {
  kitchen: read Kitchen,
  diet: read Diet,
  order: read Order,
  offered: [Modifier],
  in_dish: Set<Text>,
}

// The further foods that are to come off, and the others that still could.
data Plan { off: List<Text>, open: Set<Text> }

// Returns false only if the diet allows no order that puts up to `spare` offered modifiers on this.
pub fn is_hopeful(
  kitchen: Kitchen,
  diet: Diet,
  order: Order,
  offered: [Modifier],
  spare: Size,
) -> Bool {
  claim every goal: Order {
    if goal.builds_on(order, offered)
        and diet.is_kept_by(kitchen, goal)
        and goal.count_beyond(order) <= spare {
      result
    }
  }

  if not diet.allows_modifiers(order) { return false }
  in_dish = Set.of(plate.what_is_left(kitchen, order.dish, []).map((portion, _) => portion.food))
  prove every food: Text { in_dish.has(food) == order.dish_has(kitchen, food) }
  open = Set.of(offered.filter_map(modifier => modifier.removes))
  outlook = Outlook { kitchen, diet, order, offered, in_dish }
  var failures = Map<Text, Int>()
  plan = Plan { off: [], open }
  prove every goal: Order {
    still_to_come_off(order, [], goal).size <= goal.count_beyond(order)
  }

  prove every goal: Order {
    if goal.builds_on(order, offered)
        and diet.is_kept_by(kitchen, goal)
        and goal.count_beyond(order) <= spare {
      outlook.is_in_reach(plan, spare, goal)
    }
  }

  outlook.can_finish(plan, spare, edit failures)
}

// `failures` counts the times that taking each food off has led nowhere.
fn Outlook.can_finish(self, take plan: Plan, spare: Size, edit failures: Map<Text, Int>) -> Bool {
  claim every goal: Order {
    if @is_in_reach(old plan, spare, goal) { result }
  }

  needs = @needs(plan).sorted_by(need => need.size)
  if fewest_to_meet(needs) > spare { return false }

  // Any need would do. But if a hopeless one came last, it would be tried again for every way of
  // meeting the others.
  hardest = needs.min_by(need => ease(need, failures)) else return true
  for at, food in hardest {
    invariant every goal: Order {
      if @is_in_reach(old plan, spare, goal) {
        @is_in_reach(plan, spare, goal)
          and meets(still_to_come_off(@order, plan.off, goal), hardest[at..])
      }
    }

    spec before = plan

    // Every plan that takes this food off is tried here, so the later ones leave it on.
    _ = plan.open.swap_remove(food)
    next = Plan { off: copy plan.off + [food], open: copy plan.open }
    prove every goal: Order {
      if @is_in_reach(before, spare, goal) {
        if still_to_come_off(@order, plan.off, goal).has(food) {
          @is_in_reach(next, spare - 1, goal)
        } else {
          @is_in_reach(plan, spare, goal)
        }
      }
    } by {
      either_branch(self, before, spare, food, next, plan, goal)
    }

    if @can_finish(next, spare - 1, edit failures) { return true }
    failures.increment(food)
  }

  false
}

fn ease(need: Need, failures: Map<Text, Int>) -> F64 {
  F64(need.size) / F64(1 + need.sum(food => failures.get(food) else 0))
}

// A lower bound: needs that have no food in common take a modifier each.
fn fewest_to_meet(needs: [Need]) -> Size {
  claim every foods: List<Text> {
    if every need in needs { meets(foods, need) } { result <= foods.size }
  }

  var counted = Set<Text>(), count = 0
  for need in needs {
    invariant every foods: List<Text> {
      if every one in needs { meets(foods, one) } {
        count <= foods.count(food => counted.has(food))
      }
    }

    if need.any(food => counted.has(food)) { continue }
    counted.extend(need)
    count += 1
  }

  count
}

fn Outlook.needs(self, plan: Plan) -> List<Need> {
  claim every goal: Order {
    if @leads_to(plan, goal) {
      every need in result { meets(still_to_come_off(@order, plan.off, goal), need) }
    }
  }

  @needs_in(plan, none)
    + @order.modifiers.flat_map(modifier => @needs_in(plan, modifier))
    + plan.off.filter_map(food => @need_to_replace(plan, food))
}

// If every modifier that removes a food adds something wrong, one of those has to be put right.
fn Outlook.need_to_replace(self, plan: Plan, food: Text) -> Need? {
  claim every goal: Order {
    if @leads_to(plan, goal) and plan.off.has(food) and result is some(foods) {
      meets(still_to_come_off(@order, plan.off, goal), foods)
    }
  }

  var need = List<Text>()
  for at, modifier in @offered {
    invariant every goal: Order {
      if @leads_to(plan, goal)
          and any done in @offered[..at] { goal.modifiers.has(done) and done.removes == food } {
        meets(still_to_come_off(@order, plan.off, goal), need)
      }
    }

    if modifier.removes != food { continue }
    needs = @needs_in(plan, modifier)
    need.extend(try needs.min_by(one => one.size))
  }

  Set.of(need).into_list()
}

// The needs of what `adder` adds, or with none, of the dish.
fn Outlook.needs_in(self, plan: Plan, adder: Modifier?) -> List<Need> {
  claim every goal: Order {
    if @leads_to(plan, goal) and @diet.is_clean(@kitchen, goal, adder) {
      every need in result { meets(still_to_come_off(@order, plan.off, goal), need) }
    }
  }

  removed = @order.modifiers.filter_map(modifier => modifier.removes) + plan.off
  var cut = removed.filter(food => @reaches(adder, food)), needs = List<Need>()

  // Recipes can share a food, and a pass sees only one route to it. So cut those, and look again.
  loop {
    invariant @covers_removals(plan, adder, cut)
    invariant every goal: Order {
      if @leads_to(plan, goal) and @diet.is_clean(@kitchen, goal, adder) {
        every need in needs { meets(still_to_come_off(@order, plan.off, goal), need) }
      }
    }

    found = @needs_without(plan, adder, cut)
    needs.extend(found)
    if found.all(need => need.is_empty()) { return needs }
    for need in found { cut.extend(need) }
  }
}

// A need for the shortest route to each unwanted food that's left, once `cut` is taken off.
fn Outlook.needs_without(self, plan: Plan, adder: Modifier?, cut: [Text]) -> List<Need> {
  proved require @covers_removals(plan, adder, cut)
  claim every goal: Order {
    if @leads_to(plan, goal) and @diet.is_clean(@kitchen, goal, adder) {
      every need in result { meets(still_to_come_off(@order, plan.off, goal), need) }
    }
  }

  top = (if adder is some(modifier) { modifier.adds } else { @order.dish }) else return []
  var needs = List<Need>()
  for portion, route in plate.what_is_left(@kitchen, top, cut) {
    invariant every goal: Order {
      if @leads_to(plan, goal) and @diet.is_clean(@kitchen, goal, adder) {
        every one in needs { meets(still_to_come_off(@order, plan.off, goal), one) }
      }
    }

    if not @is_unwanted(plan, adder, portion.food) { continue }
    proof diet.remains_unless_cut(@kitchen, top, cut, route)
    prove every goal: Order {
      if @leads_to(plan, goal) and @diet.is_clean(@kitchen, goal, adder) {
        not diet.is_served(@kitchen, goal, adder, route)
      }
    }

    loose = loose_foods(@kitchen, route)
    need = loose.filter(food => plan.open.has(food) and @reaches(adder, food))
    prove every goal: Order {
      if @leads_to(plan, goal) and not diet.is_served(@kitchen, goal, adder, route) {
        meets(still_to_come_off(@order, plan.off, goal), need)
      }
    }

    needs.push(need)
  }

  needs
}

// Whether a removal of this food applies to the helping, as in `Order.helpings`.
fn Outlook.reaches(self, adder: Modifier?, food: Text) -> Bool {
  modifier = adder else return true
  not @in_dish.has(food) and modifier.removes != food
}

// Whether a food breaks the diet, or would get a CAN'T REMOVE line, if it's left in the helping.
fn Outlook.is_unwanted(self, plan: Plan, adder: Modifier?, food: Text) -> Bool {
  claim every goal: Order {
    if result and @leads_to(plan, goal) {
      @diet.is_broken_by(@kitchen, food) or diet.is_refused(goal, adder, food)
    }
  }

  hazards.sources_at(@kitchen, food, []).any(source => @diet.rules_out(source.hazard))
    or @order.modifiers.any(modifier => modifier.removes == food and not is_own(modifier, adder))
    or (plan.off.has(food)
      and not @offered.any(modifier => modifier.removes == food and is_own(modifier, adder)))
}

// Whether the helping is this modifier's substitute, which may keep the food that it replaces.
fn is_own(modifier: Modifier, adder: Modifier?) -> Bool {
  adder is some(other) and other.adds == modifier.adds
}

// The foods on a route that can be taken off: all but its first, down to any premade recipe.
fn loose_foods(kitchen: Kitchen, route: [Text]) -> [Text] {
  claim every food: Text { result.has(food) == diet.is_loose(kitchen, route, food) }

  last = route.find_where(food => kitchen.is_premade(food)) else (route.size - 1)
  route[1..last + 1]
}
