// These tests call the real Python, in its sandbox.
import ./samples

fn diner() -> Menu { Menu.parse(samples.menu_json.utf8_lossy()) }

test "the menu lists its flags, its dishes and their modifiers" {
  menu = diner()
  expect menu.flag_names().size == 9
  expect menu.dishes().map(dish => dish.name) == ["chicken sandwich", "fish and chips", "tofu bowl"]
  expect menu.dish_name("Tofu  Bowl") == "tofu bowl"
  expect menu.dish("Tofu  Bowl") == Dish {
    name: "tofu bowl",
    modifiers: [
      Modifier { label: "no peanuts", removes: "peanuts" },
      Modifier { label: "no chili crisp", removes: "chili crisp" },
    ],
  }
}

test "a modifier is looked up by the old module" {
  menu = diner()
  expect menu.look_up("chicken sandwich", "gfbun")
    == Modifier { label: "gluten-free bun", removes: "sesame bun", adds: "rice bun" }
  expect menu.look_up("fish and chips", "dry")
    == Modifier { label: "no sauce", removes: "tartar sauce" }
}

test "a modifier can skip equipment, which doesn't change the old flags" {
  menu = Menu.parse("""
    \{
      "flags": ["fish"],
      "modifiers": \{"PAN": \{"label": "clean pan", "skip": "fryer", "changes_no_food": true}},
      "dishes": \{"fries": \{"flags": ["fish"], "modifiers": ["PAN"]}}
    }
    """)
  expect menu.look_up("fries", "PAN")
    == Modifier { label: "clean pan", changes_no_food: true, skips: "fryer" }
  expect menu.flag_history("fries", ["PAN"]) == [["fish"], ["fish"]]
}

test "the history has the old flags before and after each modifier" {
  expect diner().flag_history("chicken sandwich", ["no sauce", "add pesto"]) == [
    ["egg", "gluten", "milk", "mustard", "sesame"],
    ["gluten", "sesame"],
    ["gluten", "milk", "sesame", "tree nuts"],
  ]
}

test "the old module's errors arrive as failures" {
  menu = diner()
  expect Menu.parse("[]") fails MenuError { message: "the menu has to be an object" }
  expect menu.dish("pie") fails MenuError { message: `there's no dish called "pie"` }
  expect menu.look_up("tofu bowl", "dry") fails MenuError { .. }
  expect menu.flag_history("tofu bowl", ["dry"]) fails MenuError { .. }
}
