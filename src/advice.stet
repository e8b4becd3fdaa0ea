// What to tell a guest with allergies about a dish.
import ./comparison { Comparison }
import ./diet { Diet, agrees_with_comparison }
import ./kitchen { Kitchen }
import ./order { Order }
import ./removals
import ./restaurant { Restaurant }
import ./search
import ./terminal { Dish }

pub type Answer = yes | cannot_tell | no

// `comparison` is about the order that's offered, or for a no, about the starting order.
pub data Advice { answer: Answer, comparison: Comparison }

pub data Request {
  allergens: List<Text>,  // These are spelled as the kitchen does.
  wanted: List<Text>,     // The starting order's modifiers, as they were keyed in.
  most: Size,
}

// Whether `order` calls it complete, gives it no CAN'T REMOVE line and warns of none of these.
pub spec fn is_safe(kitchen: Kitchen, allergens: [Text], found: Comparison) -> Bool {
  not found.lacks_information()
    and (every modifier in found.order.modifiers {
      not removals.is_stuck(kitchen, found.helpings, modifier)
    })
    and every allergen in allergens { not found.verdict(allergen).is_warning }
}

pub fn advise(restaurant: Restaurant, dish: Dish, request: Request) -> Advice {
  spec kitchen = restaurant.kitchen

  // A yes is about the order that its title's labels key in, and `order` finds that safe.
  claim if succeeds and result.answer is :yes {
    last Restaurant.compare(_, name, keyed) returned found
      and found == result.comparison
      and name == found.order.dish
      and keyed == found.order.labels()
      and is_safe(kitchen, request.allergens, found)
  }

  // No order within the limit is overlooked, and none has fewer modifiers than the one offered.
  claim if succeeds {
    any Restaurant.compare(_, name, keyed) returned first {
      name == dish.name and keyed == request.wanted and every goal: Order {
        if goal.builds_on(first.order, dish.modifiers)
            and goal.count_beyond(first.order) <= request.most
            and Diet { allergens: request.allergens }.is_kept_by(kitchen, goal) {
          result.answer is :yes
            and search.follows(
              result.comparison.order,
              first.order,
              dish.modifiers,
              goal.count_beyond(first.order),
            )
        }
      }
    }
  }

  start = restaurant.compare(dish.name, request.wanted)
  for allows_doubt in [false, true] {
    diet = Diet { allergens: copy request.allergens, allows_doubt }
    order = search.best_order(restaurant.kitchen, diet, start.order, dish.modifiers, request.most)
      else continue

    // The server will key in the labels that are printed, so they have to give this same order.
    comparison = restaurant.compare(order.dish, order.labels())
    if comparison.order != order { panic("a label stands for its own modifier") }
    proof agrees_with_comparison(diet, kitchen, comparison)
    return Advice { answer: if allows_doubt { :cannot_tell } else { :yes }, comparison }
  }

  Advice { answer: :no, comparison: start }
}
