// What a guest can't have, and whether an order keeps to that.
import ./comparison { Comparison }
import ./hazards { Hazard, Source, has_hazard, sources_in }
import ./kitchen { Kitchen }
import ./order { Helping, Order }
import ./plate { Route }
import ./removals
import ./terminal { Modifier }

part proofs/diet

pub data Diet {
  allergens: List<Text>,
  allows_doubt: Bool = false,  // Whether an incomplete order will do.
}

pub fn Diet.rules_out(self, hazard: Hazard) -> Bool {
  match hazard {
    :allergen(allergen) => @allergens.has(allergen)
    :missing_information => not @allows_doubt
  }
}

pub fn Diet.allows_modifiers(self, order: Order) -> Bool {
  @allows_doubt or order.modifiers.all(modifier => modifier.is_described())
}

// Which of an order's helpings is meant: the dish, or what this modifier adds.
pub type Origin = dish | added_by(Modifier)

pub spec fn top_food(order: Order, origin: Origin) -> Text? {
  :added_by(modifier) = origin else return order.dish
  modifier.adds
}

// Whether a removal of this food applies to the helping.
pub spec fn reaches(kitchen: Kitchen, order: Order, origin: Origin, food: Text) -> Bool {
  :added_by(modifier) = origin else return true
  not order.dish_has(kitchen, food) and modifier.removes != food
}

// Whether taking this food off would cut the route.
pub spec fn is_loose(kitchen: Kitchen, route: [Text], food: Text) -> Bool {
  any at in 1..route.size {
    route[at] == food and not plate.has_premade(kitchen, route[..at])
  }
}

pub spec fn is_served(kitchen: Kitchen, order: Order, origin: Origin, route: [Text]) -> Bool {
  top_food(order, origin) is some(top)
    and plate.remains(kitchen, top, [], route)
    and every food: Text {
      not (is_loose(kitchen, route, food)
        and order.removes(food)
        and reaches(kitchen, order, origin, food))
    }
}

// Whether the food at the end of a route brings something that's ruled out, as the order cooks it.
pub spec fn Diet.is_broken_by(self, kitchen: Kitchen, order: Order, route: [Text]) -> Bool {
  route.size > 0 and any source: Source {
    hazards.brings(kitchen, route[route.size - 1], source.equipment, source.hazard)
      and @rules_out(source.hazard)
      and not (source.equipment is some(shared)
        and order.skips(shared)
        and not plate.has_premade(kitchen, route))
  }
}

// Whether this food would get a CAN'T REMOVE line if it were left in the helping.
pub spec fn is_refused(order: Order, origin: Origin, food: Text) -> Bool {
  any modifier in order.modifiers {
    modifier.removes == food and not (origin is :added_by(other) and other.adds == modifier.adds)
  }
}

pub spec fn Diet.is_clean(self, kitchen: Kitchen, order: Order, origin: Origin) -> Bool {
  every route: Route {
    if is_served(kitchen, order, origin, route) {
      not @is_broken_by(kitchen, order, route)
        and not is_refused(order, origin, route[route.size - 1])
    }
  }
}

pub spec fn Diet.is_all_clean(self, kitchen: Kitchen, order: Order) -> Bool {
  @is_clean(kitchen, order, :dish)
    and every modifier in order.modifiers { @is_clean(kitchen, order, :added_by(modifier)) }
}

pub spec fn Diet.is_kept_by(self, kitchen: Kitchen, order: Order) -> Bool {
  @allows_modifiers(order) and @is_all_clean(kitchen, order)
}

// An order keeps to a diet just if the `order` command's findings say so.
pub proof fn agrees_with_comparison(diet: Diet, kitchen: Kitchen, found: Comparison) {
  require found == Comparison.of(kitchen, found.order, found.history)
  claim diet.is_kept_by(kitchen, found.order)
    == ((diet.allows_doubt or not found.lacks_information())
      and (every allergen in diet.allergens { not has_hazard(found.sources, :allergen(allergen)) })
      and every modifier in found.order.modifiers {
        not removals.is_stuck(kitchen, found.helpings, modifier)
      })

  every_helping(diet, kitchen, found.order, found.helpings)
}

// This asks the same functions as the `order` command does, so the two can't disagree.
pub fn Diet.allows(self, kitchen: Kitchen, order: Order) -> Bool {
  claim result == @is_kept_by(kitchen, order)

  helpings = order.helpings(kitchen)
  proof every_helping(self, kitchen, order, helpings)
  @allows_modifiers(order)
    and not sources_in(kitchen, helpings).any(source => @rules_out(source.hazard))
    and not removals.snags(kitchen, order).any(snag => snag.leaves_food())
}
