import ./samples { diner }

fn places(kitchen: Kitchen, hazard: Hazard, food: Str, removed: [Text] = []) -> List<Text> {
  sources_in(kitchen, [Helping { food, removed }])
    .filter(source => source.hazard == hazard)
    .map(
      source => source.route.join(" > ")
        + if source.equipment is some(on) { " on {on}" } else { "" }
    )
}

test "milk stays without the cheese, and goes once the sauce does too" {
  milk = Hazard.allergen("milk")
  expect places(diner(), milk, "chicken sandwich", ["cheddar"])
    == ["chicken sandwich > garlic sauce > butter"]
  expect places(diner(), milk, "chicken sandwich", ["cheddar", "garlic sauce"]) == []
}

test "equipment counts as long as something is cooked on it" {
  shellfish = Hazard.allergen("shellfish")
  expect places(diner(), shellfish, "fish and chips", ["battered cod"])
    == ["fish and chips > fries on fryer"]
  expect places(diner(), shellfish, "fish and chips", ["battered cod", "fries"]) == []
}

test "a food that's partly known has its allergens and its gap, until it's removed" {
  expect places(diner(), :allergen("soy"), "tofu bowl", ["tofu"]) == ["tofu bowl > chili crisp"]
  expect places(diner(), :missing_information, "tofu bowl") == ["tofu bowl > chili crisp"]
  expect places(diner(), :missing_information, "tofu bowl", ["chili crisp"]) == []
}

test "each way for information to be missing is found" {
  kitchen = Kitchen.parse("""
    \{"allergens": [], "equipment": \{"pan": \{}, "pot": \{"allergens": [], "incomplete": true}}, "foods": \{
      "stew": \{"premade": true, "parts": ["water", "blank", "empty", "unlisted"]},
      "water": \{"allergens": [], "equipment": ["pan", "pot", "wok"]},
      "blank": \{},
      "empty": \{"premade": true, "parts": []}
    }}
    """)
  expect places(kitchen, :missing_information, "stew") == [
    "stew > water on pan",
    "stew > water on pot",
    "stew > water on wok",
    "stew > blank",
    "stew > empty",
    "stew > unlisted",
  ]
  expect places(kitchen, :missing_information, "pie") == ["pie"]
}
