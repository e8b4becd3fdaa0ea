// Joins the old terminal's menu to the kitchen's recipes.
import ./comparison { Comparison, History }
import ./hazards { Source }
import ./kitchen { Kitchen }
import ./order { Order }
import ./terminal { Menu, OrderTerminal }

pub type Restaurant { pub readonly menu: Menu, pub readonly kitchen: Kitchen }

pub fn Restaurant.new(take menu: Menu, take kitchen: Kitchen) -> Restaurant {
  claim if succeeds {
    last Menu.flag_names returned flags and result.kitchen.declares(flags)
  }

  // A clean pan only spares a food that says it isn't premade.
  claim if succeeds {
    last Menu.skipped_equipment returned skipped and every source: Source {
      if source.route.last() is some(name)
          and hazards.brings(result.kitchen, name, source.equipment, source.hazard)
          and hazards.is_skipped(result.kitchen, skipped, source) {
        result.kitchen.foods.get(name) is some(food) and food.premade == false
      }
    }
  }

  // If the menu said "dairy" and the kitchen "milk", it would look as if nothing carried dairy.
  kitchen.check_allergens("the menu", menu.flag_names())
  kitchen.check_skips(Set.of(menu.skipped_equipment()))
  Restaurant { menu, kitchen }
}

// Compares one order, with its dish and modifiers spelled as a server would key them in.
pub fn Restaurant.compare(self, keyed_dish: Str, keyed: [Text]) -> Comparison {
  // The order that's worked out is the one that was keyed in: the menu's answer for the dish, and
  // its answer for each modifier, in the same sequence and with none left out.
  claim if succeeds {
    last Menu.dish_name(_, asked) returned name
      and asked == keyed_dish
      and name == result.order.dish
  }

  claim before Menu.look_up(_, name, _) { last Menu.dish_name returned found and found == name }
  claim if succeeds {
    Menu.look_up.calls.size == keyed.size
      and result.order.modifiers.size == keyed.size
      and every at, call in Menu.look_up.calls {
        call.args.keyed == keyed[at] and call.result == result.order.modifiers[at]
      }
  }

  // The old routine is asked about that same order.
  claim if succeeds {
    last Menu.flag_history(_, name, keys) returned history
      and name == result.order.dish
      and keys == keyed
      and history == result.history
  }

  claim if succeeds {
    result == Comparison.of(@kitchen, result.order, result.history)
  }

  // This runs for every pair of modifiers, so it never has the Python list what the menu offers.
  claim never uses OrderTerminal except [Menu.dish_name, Menu.look_up, Menu.flag_history]

  dish = @menu.dish_name(keyed_dish)
  modifiers = keyed.map(key => @menu.look_up(dish, key))
  history = History.of(@menu.flag_history(dish, keyed)) else panic("a history has the plain dish")
  Comparison.of(@kitchen, Order { dish, modifiers }, history)
}
