// Finds the fewest further modifiers that make an order keep to a diet.
import ./diet { Diet }
import ./kitchen { Kitchen }
import ./order { Order }
import ./outlook
import ./terminal { Modifier }

// Returns `start` with at most `most` of the offered modifiers after its own, in their sequence.
// Of two choices with as many, it takes the one that has an earlier modifier where they differ.
pub fn best_order(
  kitchen: Kitchen,
  diet: Diet,
  start: Order,
  offered: [Modifier],
  most: Size,
) -> Order? {
  for spare in 0..most + 1 {
    if first_order(kitchen, diet, start, offered, spare) is some(found) { return found }
  }

  none
}

fn first_order(
  kitchen: Kitchen,
  diet: Diet,
  order: Order,
  offered: [Modifier],
  spare: Size,
) -> Order? {
  if not outlook.is_hopeful(kitchen, diet, order, offered, spare) { return none }
  if diet.allows(kitchen, order) { return order }
  if spare == 0 { return none }
  for at, modifier in offered {
    longer = Order { dish: order.dish, modifiers: copy order.modifiers + [modifier] }
    found = first_order(kitchen, diet, longer, offered[at + 1..], spare - 1) else continue
    return found
  }

  none
}
