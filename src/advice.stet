// What to tell a guest with allergies about a dish.
import ./comparison { Comparison }
import ./diet { Diet }
import ./kitchen { Kitchen }
import ./restaurant { Restaurant }
import ./search
import ./terminal { Dish, OrderTerminal }

pub type Answer = yes | cannot_tell | no

// `comparison` is about the order that's offered, or for a no, about the starting order.
pub data Advice { answer: Answer, comparison: Comparison }

pub data UnknownAllergen { keyed: Text }

// Returns the kitchen's allergens that these stand for, sorted and once each.
pub fn match_allergens(kitchen: Kitchen, keyed: [Text]) -> List<Text> {
  var names = Set<Text>()
  for key in keyed {
    wanted = OrderTerminal.normalize(key)
    matches = kitchen.allergens.filter(name => OrderTerminal.normalize(name) == wanted)
    if matches.is_empty() { fail UnknownAllergen { keyed: key } }
    names.extend(matches)
  }

  names.keys().sorted()
}

pub data Request {
  allergens: List<Text>,  // These are spelled as the kitchen does.
  wanted: List<Text>,     // The starting order's modifiers, as they were keyed in.
  most: Size,
}

pub fn advise(restaurant: Restaurant, dish: Dish, request: Request) -> Advice {
  start = restaurant.compare(dish.name, request.wanted)
  for allows_doubt in [false, true] {
    diet = Diet { allergens: copy request.allergens, allows_doubt }
    order = search.best_order(restaurant.kitchen, diet, start.order, dish.modifiers, request.most)
      else continue

    // The server will key in the labels that are printed, so they have to give this same order.
    comparison = restaurant.compare(order.dish, order.labels())
    if comparison.order != order { panic("a label stands for its own modifier") }
    return Advice { answer: if allows_doubt { :cannot_tell } else { :yes }, comparison }
  }

  Advice { answer: :no, comparison: start }
}
