// What a guest can't have, and whether an order keeps to that.
import ./hazards { Hazard, sources_in }
import ./kitchen { Kitchen }
import ./order { Order }
import ./removals

pub data Diet {
  allergens: List<Text>,
  allows_doubt: Bool = false,  // Whether an incomplete order will do.
}

pub fn Diet.rules_out(self, hazard: Hazard) -> Bool {
  match hazard {
    :allergen(allergen) => @allergens.has(allergen)
    :missing_information => not @allows_doubt
  }
}

pub fn Diet.allows_modifiers(self, order: Order) -> Bool {
  @allows_doubt or order.modifiers.all(modifier => modifier.is_described())
}

// This asks the same functions as the `order` command does, so the two can't disagree.
pub fn Diet.allows(self, kitchen: Kitchen, order: Order) -> Bool {
  @allows_modifiers(order)
    and not sources_in(kitchen, order.helpings(kitchen)).any(source => @rules_out(source.hazard))
    and not removals.snags(kitchen, order).any(snag => snag.leaves_food())
}
