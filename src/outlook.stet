// Tells the search when no further modifiers can make an order keep to a diet.
//
// It asks which changes would have to be made, and not which modifiers would be used, so several
// choices for one food don't multiply the work. It only tries those one by one if each of them adds
// something wrong. It may be too hopeful, but it's never too gloomy.
import ./diet { Diet, Origin }
import ./hazards
import ./kitchen { Kitchen }
import ./order { Order }
import ./plate { Portion }
import ./terminal { Modifier }

part proofs/outlook

// All that one modifier can do for a guest: take a food off, skip some equipment, or both at once.
data Change { removes: Text?, skips: Text? }

fn Change.of(modifier: Modifier) -> Change {
  Change { removes: modifier.removes, skips: modifier.skips }
}

// This is `Change.of(modifier) == self`, but doesn't copy the modifier's names.
fn Change.is_made_by(self, modifier: Modifier) -> Bool {
  claim result == (Change.of(modifier) == self)

  modifier.removes == @removes and modifier.skips == @skips
}

// At least one of these changes has to be made. If there are none, nothing can help.
type Need = List<Change>

type Outlook {
  kitchen: read Kitchen,
  diet: read Diet,
  order: read Order,
  offered: [Modifier],
  in_dish: Set<Text>,
}

// The further changes that are to be made, and the others that still could be. `chosen` has the
// modifiers that are to make them, where that's been decided.
data Plan { made: List<Change>, open: Set<Change>, chosen: List<Modifier> = [] }

// One of these modifiers has to be used, and whichever it is, what it adds has this need.
data Choice { modifiers: List<Modifier>, need: Need }

// Something that a plan has yet to do.
type Hurdle = meet(Need) | choose(Choice)

fn Hurdle.need(self) -> [Change] {
  match self {
    :meet(need) => need
    :choose(choice) => choice.need
  }
}

// What's wrong with a portion. Taking it off mends either, and a clean pan mends only the second.
type Fault = must_come_off | cooked_on(Text)

// Returns false only if the diet allows no order that puts up to `spare` offered modifiers on this.
pub fn is_hopeful(
  kitchen: Kitchen,
  diet: Diet,
  order: Order,
  offered: [Modifier],
  spare: Size,
) -> Bool {
  claim every goal: Order {
    if goal.builds_on(order, offered)
        and diet.is_kept_by(kitchen, goal)
        and goal.count_beyond(order) <= spare {
      result
    }
  }

  if not diet.allows_modifiers(order) { return false }
  in_dish = Set.of(plate.what_is_left(kitchen, order.dish, []).map((portion, _) => portion.food))
  prove every food: Text { in_dish.has(food) == order.dish_has(kitchen, food) }
  open = Set.of(offered.map(Change.of))
  outlook = Outlook { kitchen, diet, order, offered, in_dish }
  var failures = Map<Change, Int>()
  plan = Plan { made: [], open }
  prove every goal: Order {
    still_to_make(order, [], goal).size <= goal.count_beyond(order)
  }

  prove every goal: Order {
    if goal.builds_on(order, offered)
        and diet.is_kept_by(kitchen, goal)
        and goal.count_beyond(order) <= spare {
      outlook.is_in_reach(plan, spare, goal)
    }
  }

  outlook.can_finish(plan, spare, edit failures)
}

// Whether up to `spare` more changes might clear all of a plan's hurdles. `failures` counts the
// times that making each change has led nowhere.
fn Outlook.can_finish(self, take plan: Plan, spare: Size, edit failures: Map<Change, Int>) -> Bool {
  claim every goal: Order {
    if @is_in_reach(old plan, spare, goal) { result }
  }

  hurdles = @hurdles(plan, spare)
  needs = hurdles.map(hurdle => copy hurdle.need())
  if takes_more_than(needs, spare) { return false }

  // Any hurdle would do. But if a hopeless one came last, it would be tried again for every way of
  // clearing the others.
  hardest = hurdles.min_by(hurdle => ease(hurdle.need(), failures)) else return true
  match hardest {
    :meet(need) => @try_each_change(plan, need, spare, edit failures)
    :choose(choice) => @try_each_modifier(plan, choice, spare, edit failures)
  }
}

// A guess at how easy a need is to meet: the more changes it has the easier, and the more often
// they've led nowhere the harder. It only decides what's tried first.
fn ease(need: [Change], failures: Map<Change, Int>) -> F64 {
  F64(need.size) / F64(1 + need.sum(change => failures.get(change) else 0))
}

// Whether the plan can be finished by making one of a need's changes.
fn Outlook.try_each_change(
  self,
  take plan: Plan,
  need: Need,
  spare: Size,
  edit failures: Map<Change, Int>,
) -> Bool {
  require spare > 0
  claim every goal: Order {
    if @is_in_reach(old plan, spare, goal)
        and meets(still_to_make(@order, (old plan).made, goal), need) {
      result
    }
  }

  for at, change in need {
    invariant every goal: Order {
      if @is_in_reach(old plan, spare, goal)
          and meets(still_to_make(@order, (old plan).made, goal), need) {
        @is_in_reach(plan, spare, goal)
          and meets(still_to_make(@order, plan.made, goal), need[at..])
      }
    }

    spec before = plan

    // Every plan that makes this change is tried here, so the later ones do without it.
    _ = plan.open.swap_remove(change)
    next = Plan { ..plan, made: copy plan.made + [change] }
    prove every goal: Order {
      if @is_in_reach(before, spare, goal) {
        if still_to_make(@order, plan.made, goal).has(change) {
          @is_in_reach(next, spare - 1, goal)
        } else {
          @is_in_reach(plan, spare, goal)
        }
      }
    } by {
      either_branch(self, before, spare, change, next, plan, goal)
    }

    if @can_finish(next, spare - 1, edit failures) { return true }
    failures.increment(change)
  }

  false
}

// Whether the plan can be finished with one of a choice's modifiers. Meeting the choice's need a
// change at a time would mix the toppings of all its substitutes.
fn Outlook.try_each_modifier(
  self,
  plan: Plan,
  choice: Choice,
  spare: Size,
  edit failures: Map<Change, Int>,
) -> Bool {
  claim every goal: Order {
    if @is_in_reach(plan, spare, goal)
        and any modifier in choice.modifiers { goal.modifiers.has(modifier) } {
      result
    }
  }

  for at, modifier in choice.modifiers {
    invariant every goal: Order {
      if @is_in_reach(plan, spare, goal) {
        every done in choice.modifiers[..at] { not goal.modifiers.has(done) }
      }
    }

    decided = Plan { ..plan, chosen: copy plan.chosen + [modifier] }
    if @can_finish(decided, spare, edit failures) { return true }
  }

  for change in choice.need { failures.increment(change) }
  false
}

// Whether it's sure to take more than `spare` changes to meet these needs.
fn takes_more_than(needs: [Need], spare: Size) -> Bool {
  claim every changes: List<Change> {
    if result and every need in needs { meets(changes, need) } { changes.size > spare }
  }

  if fewest_to_meet(needs) > spare { return true }

  // A change that does two things joins a food's need to a pan's, so count with the pans first too.
  pans = needs.filter(takes_one_pan)
  not pans.is_empty() and fewest_to_meet(pans + needs) > spare
}

fn takes_one_pan(need: Need) -> Bool {
  need.all(change => change.skips is not none and change.skips == need[0].skips)
}

// A lower bound: needs that have no change in common take a modifier each.
fn fewest_to_meet(needs: [Need]) -> Size {
  claim every changes: List<Change> {
    if every need in needs { meets(changes, need) } { result <= changes.size }
  }

  var counted = Set<Change>(), count = 0
  for need in needs {
    invariant every changes: List<Change> {
      if every one in needs { meets(changes, one) } {
        count <= changes.count(change => counted.has(change))
      }
    }

    if need.any(change => counted.has(change)) { continue }
    counted.extend(need)
    count += 1
  }

  count
}

// All that stands in a plan's way, with the smallest needs first.
fn Outlook.hurdles(self, plan: Plan, spare: Size) -> List<Hurdle> {
  claim every goal: Order {
    if @is_in_reach(plan, spare, goal) {
      every hurdle in result {
        hurdle.is_cleared(still_to_make(@order, plan.made, goal), goal)
      }
    }
  }

  certain = @needs(plan)
  choices = plan.made.filter_map(change => @choice(plan, change, certain, spare))

  var hurdles = List<Hurdle>()
  for need in take certain { hurdles.push(:meet(need)) }
  for choice in take choices { hurdles.push(:choose(choice)) }
  hurdles.sort_by(hurdle => hurdle.need().size)
  hurdles
}

// The needs of the dish, and of each addition that's sure to be served.
fn Outlook.needs(self, plan: Plan) -> List<Need> {
  claim every goal: Order {
    if @leads_to(plan, goal) {
      every need in result { meets(still_to_make(@order, plan.made, goal), need) }
    }
  }

  @needs_in(plan, :dish)
    + @order.modifiers.flat_map(modifier => @needs_in(plan, :added_by(modifier)))
    + plan.chosen.flat_map(modifier => @needs_in(plan, :added_by(modifier)))
}

// If every modifier that makes a change adds something wrong, one of those has to be put right.
// This leaves out any that would take too many changes, along with the `certain` needs. It
// returns none if one of them adds nothing wrong, or has been chosen already.
fn Outlook.choice(self, plan: Plan, change: Change, certain: [Need], spare: Size) -> Choice? {
  claim every goal: Order {
    if @is_in_reach(plan, spare, goal)
        and plan.made.has(change)
        and (every one in certain { meets(still_to_make(@order, plan.made, goal), one) })
        and result is some(choice) {
      choice.is_met(still_to_make(@order, plan.made, goal), goal)
    }
  }

  if plan.chosen.any(modifier => change.is_made_by(modifier)) { return none }
  var modifiers = List<Modifier>(), need = List<Change>()
  for at, modifier in @offered {
    invariant every goal: Order {
      if @is_in_reach(plan, spare, goal)
          and (every one in certain { meets(still_to_make(@order, plan.made, goal), one) })
          and any done in @offered[..at] {
            goal.modifiers.has(done) and Change.of(done) == change
          } {
        meets(still_to_make(@order, plan.made, goal), need)
          and any one in modifiers { goal.modifiers.has(one) }
      }
    }

    if not change.is_made_by(modifier) { continue }
    needs = @needs_in(plan, :added_by(modifier))

    // A modifier with no needs adds nothing wrong, so there's no choice to be made yet.
    smallest = needs.min_by(one => one.size) else return none
    if fewest_to_meet(needs + certain) > spare { continue }
    modifiers.push(modifier)
    need.extend(smallest)
  }

  Choice { modifiers, need: Set.of(need).into_list() }
}

// The needs of one helping.
fn Outlook.needs_in(self, plan: Plan, origin: Origin) -> List<Need> {
  claim every goal: Order {
    if @leads_to(plan, goal) and @diet.is_clean(@kitchen, goal, origin) {
      every need in result { meets(still_to_make(@order, plan.made, goal), need) }
    }
  }

  var assumed = @order.modifiers.map(Change.of) + plan.made, needs = List<Need>()

  // Recipes can share a food, and a pass sees only one route to it. So meet those, and look again.
  loop {
    found = @needs_after(plan, origin, assumed)
    needs.extend(found)
    if found.all(need => need.is_empty()) { return needs }
    for need in found { assumed.extend(need) }
  }
}

// The needs on the shortest route to each food that's left, once the `assumed` changes are made.
fn Outlook.needs_after(self, plan: Plan, origin: Origin, assumed: [Change]) -> List<Need> {
  proved require @covers(plan, assumed)
  claim every goal: Order {
    if @leads_to(plan, goal) and @diet.is_clean(@kitchen, goal, origin) {
      every need in result { meets(still_to_make(@order, plan.made, goal), need) }
    }
  }

  top = (if origin is :added_by(modifier) { modifier.adds } else { @order.dish }) else return []
  cut = assumed.filter_map(change => change.removes).filter(food => @reaches(origin, food))
  skipped = assumed.filter_map(change => change.skips)
  var needs = List<Need>()
  for portion, route in plate.what_is_left(@kitchen, top, cut) {
    invariant every goal: Order {
      if @leads_to(plan, goal) and @diet.is_clean(@kitchen, goal, origin) {
        every one in needs { meets(still_to_make(@order, plan.made, goal), one) }
      }
    }

    for fault in @faults(plan, origin, skipped, portion) {
      invariant every goal: Order {
        if @leads_to(plan, goal) and @diet.is_clean(@kitchen, goal, origin) {
          every one in needs { meets(still_to_make(@order, plan.made, goal), one) }
        }
      }

      loose = loose_foods(@kitchen, route).filter(food => @reaches(origin, food))
      need = plan.cures(loose, fault)
      proof diet.remains_unless_cut(@kitchen, top, cut, route)
      prove every change in assumed { not change.cures(loose, fault) }
      prove every goal: Order {
        if @leads_to(plan, goal) and @diet.is_clean(@kitchen, goal, origin) {
          not diet.is_served(@kitchen, goal, origin, route)
            or (fault is :cooked_on(shared) and goal.skips(shared))
        }
      }

      prove every goal: Order {
        if @leads_to(plan, goal) and @diet.is_clean(@kitchen, goal, origin) {
          meets(still_to_make(@order, plan.made, goal), need)
        }
      } by {
        cure_is_still_to_make(self, plan, assumed, loose, fault, need, goal)
      }

      needs.push(need)
    }
  }

  needs
}

// The open changes that skip a fault's equipment, or take off one of these foods. A skip mends
// every route at once, so it's tried first: until it's ruled out, the others can't be counted.
fn Plan.cures(self, foods: [Text], fault: Fault) -> Need {
  claim every change in @open {
    if change.cures(foods, fault) { result.has(change) }
  }

  var skips = List<Change>(), removals = List<Change>()
  for change in @open {
    if fault is :cooked_on(shared) and change.skips == shared {
      skips.push(change)
    } else if change.removes is some(food) and foods.has(food) {
      removals.push(change)
    }
  }

  skips + removals
}

// Whether a removal of this food applies to the helping, as in `Order.helpings`.
fn Outlook.reaches(self, origin: Origin, food: Text) -> Bool {
  :added_by(modifier) = origin else return true
  not @in_dish.has(food) and modifier.removes != food
}

// What's wrong with leaving a portion in the helping. If it must come off, that's all that counts.
fn Outlook.faults(
  self,
  plan: Plan,
  origin: Origin,
  skipped: [Text],
  portion: Portion,
) -> List<Fault> {
  claim every fault in result {
    if fault is :cooked_on(shared) { not skipped.has(shared) }
  }

  claim every goal: Order, route: plate.Route {
    every fault in result {
      if @leads_to(plan, goal) and ends_at(@kitchen, route, portion) {
        @diet.is_broken_by(@kitchen, goal, route)
          or diet.is_refused(goal, origin, portion.food)
          or (fault is :cooked_on(shared) and goal.skips(shared))
      }
    }
  }

  var faults = List<Fault>()
  for source in hazards.sources_of(@kitchen, skipped, portion, []) {
    if not @diet.rules_out(source.hazard) { continue }
    equipment = source.equipment else return [:must_come_off]
    if not portion.is_cooked_to_order(@kitchen) { return [:must_come_off] }
    faults.push_unique(:cooked_on(equipment))
  }

  if @is_refused(plan, origin, portion.food) { [:must_come_off] } else { faults }
}

// Whether a food would get a CAN'T REMOVE line if it were left in the helping.
fn Outlook.is_refused(self, plan: Plan, origin: Origin, food: Text) -> Bool {
  claim every goal: Order {
    if result and @leads_to(plan, goal) { diet.is_refused(goal, origin, food) }
  }

  @order.modifiers.any(modifier => modifier.removes == food and not is_own(modifier, origin))
    or (plan.made.any(change => change.removes == food)
      and not @offered.any(modifier => modifier.removes == food and is_own(modifier, origin)))
}

// Whether the helping is this modifier's substitute, which may keep the food that it replaces.
fn is_own(modifier: Modifier, origin: Origin) -> Bool {
  origin is :added_by(other) and other.adds == modifier.adds
}

// The foods on a route that can be taken off: all but its first, down to any premade recipe.
fn loose_foods(kitchen: Kitchen, route: [Text]) -> [Text] {
  claim every food: Text { result.has(food) == diet.is_loose(kitchen, route, food) }

  last = route.find_where(food => kitchen.is_premade(food)) else (route.size - 1)
  route[1..last + 1]
}
