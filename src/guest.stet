// Which of the kitchen's allergens a guest is asking about, and when `avoid` refuses to answer.
import ./kitchen { Kitchen }
import ./restaurant { Restaurant }
import ./terminal { OrderTerminal }

// The guest named an allergen that no answer would be safe for.
pub data AllergenError { message: Text }

// Returns the kitchen's allergens that these stand for, sorted and once each.
pub fn match_allergens(restaurant: Restaurant, keyed: [Text]) -> List<Text> {
  var names = Set<Text>()
  for key in keyed { names.extend(declared_names(restaurant.kitchen, key)) }

  allergens = names.keys().sorted()
  check_not_only_on_menu(restaurant, allergens)
  allergens
}

// A key can match several names, although a kitchen can't declare two that look the same. Keys are
// compared as the terminal does it, which takes U+001C to U+001F for spaces, and spelling.stet
// doesn't. The guest then avoids them all.
fn declared_names(kitchen: Kitchen, key: Str) -> List<Text> {
  wanted = OrderTerminal.normalize(key)
  names = kitchen.allergens.filter(name => OrderTerminal.normalize(name) == wanted)
  if names.is_empty() {
    fail AllergenError { message: "the kitchen declares no allergen called \"{key}\"" }
  }

  names
}

// The recipes may have another name for such an allergen, and then every dish would get a yes.
fn check_not_only_on_menu(restaurant: Restaurant, allergens: [Text]) {
  flags = restaurant.menu.raised_flags()
  for allergen in allergens {
    if flags.has(allergen) and not restaurant.kitchen.lists(allergen) {
      fail AllergenError {
        message: "the menu warns of \"{allergen}\", but nothing in the kitchen carries it",
      }
    }
  }
}
