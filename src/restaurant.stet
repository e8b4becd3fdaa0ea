// Joins the old terminal's menu to the kitchen's recipes.
import ./comparison { Comparison, History }
import ./kitchen { Kitchen }
import ./order { Order }
import ./terminal { Menu }

pub type Restaurant { pub readonly menu: Menu, pub readonly kitchen: Kitchen }

pub fn Restaurant.new(take menu: Menu, take kitchen: Kitchen) -> Restaurant {
  // If the menu said "dairy" and the kitchen "milk", it would look as if nothing carried dairy.
  kitchen.check_allergens("the menu", menu.flag_names())
  Restaurant { menu, kitchen }
}

// Compares one order, with its dish and modifiers spelled as a server would key them in.
pub fn Restaurant.compare(self, keyed_dish: Str, keyed: [Text]) -> Comparison {
  dish = @menu.dish(keyed_dish).name
  modifiers = keyed.map(key => @menu.look_up(dish, key))
  history = History.of(@menu.flag_history(dish, keyed)) else panic("a history has the plain dish")
  Comparison.of(@kitchen, Order { dish, modifiers }, history)
}
