// The old order terminal. terminal.py answers the port by calling legacy/order_terminal.py.

// What a modifier does to the food. A substitution has both `removes` and `adds`.
pub data Modifier {
  label: Text,
  removes: Text? = none,
  adds: Text? = none,
  changes_no_food: Bool = false,  // It's meant to have neither, as "well done" is.
  skips: Text? = none,            // The equipment that a clean pan stands in for.
}

// Whether the menu says what it does to the food. If not, it might add anything.
pub fn Modifier.is_described(self) -> Bool {
  @removes is not none or @adds is not none or @changes_no_food
}

// A dish, by its name on the menu, with the modifiers that it offers.
pub data Dish { name: Text, modifiers: List<Modifier> }

// The menu file is wrong, or an order names something that isn't on it.
pub data MenuError { message: Text }

pub foreign type Menu

pub port OrderTerminal {
  Menu.parse(json: Str) -> Menu fails MenuError
  Menu.flag_names(self) readonly -> List<Text>

  // The old flags that some dish has, or that a modifier sets as some dish offers it.
  Menu.raised_flags(self) readonly -> List<Text>

  // The equipment that a modifier skips, as some dish offers it.
  Menu.skipped_equipment(self) readonly -> List<Text>

  Menu.dishes(self) readonly -> List<Dish>
  Menu.dish(self, keyed: Str) readonly -> Dish fails MenuError
  Menu.dish_name(self, keyed: Str) readonly -> Text fails MenuError

  // Finds one of a dish's modifiers by its code, its label or an alias.
  Menu.look_up(self, dish: Str, keyed: Str) readonly -> Modifier fails MenuError

  // The old routine's warnings for the plain dish, and then after each modifier in turn.
  Menu.flag_history(self, dish: Str, keyed: [Text]) readonly -> List<List<Text>> fails MenuError
    guarded claim if succeeds { result.size == keyed.size + 1 }

  // What the terminal compares a name by, which leaves out its case and any extra spaces.
  normalize(keyed: Str) readonly -> Text
}
