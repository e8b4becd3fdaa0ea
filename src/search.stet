// Finds the fewest further modifiers that make an order keep to a diet.
import ./diet { Diet, only_the_modifiers_matter }
import ./kitchen { Kitchen }
import ./order { Order }
import ./outlook
import ./terminal { Modifier }

// Whether an order is `start`, and then at most `most` of the offered modifiers.
pub spec fn follows(order: Order, start: Order, offered: [Modifier], most: Int) -> Bool {
  order.builds_on(start, offered)
    and start.modifiers.is_prefix_of(order.modifiers)
    and order.modifiers.size <= start.modifiers.size + most
}

// Returns `start` with at most `most` of the offered modifiers after its own, in their sequence.
// Of two choices with as many, it takes the one that has an earlier modifier where they differ.
pub fn best_order(
  kitchen: Kitchen,
  diet: Diet,
  start: Order,
  offered: [Modifier],
  most: Size,
) -> Order? {
  claim if result is some(found) {
    diet.is_kept_by(kitchen, found) and follows(found, start, offered, most)
  }

  // If any order within the limit will do, one is found, and it has no more modifiers.
  claim every goal: Order {
    if goal.builds_on(start, offered)
        and diet.is_kept_by(kitchen, goal)
        and goal.count_beyond(start) <= most {
      result is some(found) and follows(found, start, offered, goal.count_beyond(start))
    }
  }

  // An undescribed modifier may skip equipment, and the outlook would keep pinning its hopes on it.
  usable = offered.filter(modifier => diet.allows_doubt or modifier.is_described())
  for spare in 0..most + 1 {
    if first_order(kitchen, diet, start, usable, spare) is some(found) { return found }
  }

  none
}

fn first_order(
  kitchen: Kitchen,
  diet: Diet,
  order: Order,
  offered: [Modifier],
  spare: Size,
) -> Order? {
  claim if result is some(found) {
    diet.is_kept_by(kitchen, found) and follows(found, order, offered, spare)
  }

  claim every goal: Order {
    if goal.builds_on(order, offered)
        and diet.is_kept_by(kitchen, goal)
        and goal.count_beyond(order) <= spare {
      result is not none
    }
  }

  if not outlook.is_hopeful(kitchen, diet, order, offered, spare) { return none }
  if diet.allows(kitchen, order) { return order }
  prove every goal: Order {
    if goal.builds_on(order, []) { not diet.is_kept_by(kitchen, goal) }
  } by {
    if diet.is_kept_by(kitchen, goal) { only_the_modifiers_matter(diet, kitchen, goal, order) }
  }

  if spare == 0 { return none }
  for at, modifier in offered {
    invariant every goal: Order {
      if goal.builds_on(order, offered)
          and diet.is_kept_by(kitchen, goal)
          and goal.count_beyond(order) <= spare {
        goal.builds_on(order, offered[at..])
      }
    }

    longer = Order { dish: order.dish, modifiers: copy order.modifiers + [modifier] }
    prove every goal: Order {
      if goal.builds_on(order, offered[at..]) and not goal.builds_on(order, offered[at + 1..]) {
        goal.builds_on(longer, offered[at + 1..])
          and goal.count_beyond(longer) < goal.count_beyond(order)
      }
    }

    found = first_order(kitchen, diet, longer, offered[at + 1..], spare - 1) else continue
    return found
  }

  none
}
