import ./kitchen { Food }
import ./samples { diner, extra, instead, no }
import ./terminal { Modifier }

fn obstacles(dish: Str, modifiers: [Modifier]) -> List<Obstacle> {
  snags(diner(), Order { dish, modifiers }).map(snag => snag.obstacle)
}

fn lost(dish: Str, modifiers: [Modifier]) -> List<Text> {
  losses(diner(), Order { dish, modifiers })
    .map(loss => "{loss.label}: {loss.source.route.join(" > ")}")
}

test "a food in a premade sauce is a snag, unless the sauce comes off" {
  expect obstacles("chicken sandwich", [no("dijon"), no("dijon")]) == [:in_premade("garlic sauce")]
  expect obstacles("chicken sandwich", [no("dijon"), no("garlic sauce")]) == []
  expect obstacles("chicken sandwich", [no("walnuts"), extra("pesto")]) == [:in_premade("pesto")]
}

test "each premade sauce that holds the food is named" {
  foods: Map<Text, Food> = Map.of_pairs([
    ("eggs", Food { premade: false, parts: ["butter", "hollandaise", "gravy"] }),
    ("hollandaise", Food { premade: true, parts: ["butter"] }),
    ("gravy", Food { premade: true, parts: ["butter"] }),
  ])
  order = Order { dish: "eggs", modifiers: [no("butter")] }
  expect snags(Kitchen { allergens: [], foods }, order).map(snag => snag.obstacle)
    == [:in_premade("hollandaise"), :in_premade("gravy")]
}

test "a food that's added back, is the dish itself or isn't in the order is a snag" {
  expect obstacles("chicken sandwich", [no("cheddar"), extra("cheddar")])
    == [:in_addition("cheddar")]
  expect obstacles("fries", [no("fries")]) == [:is_the_dish]
  expect obstacles("fries", [no("cheddar")]) == [:not_in_order]
}

test "a removal that works is no snag" {
  expect obstacles("fish and chips", [no("croutons"), instead("side salad", "fries")]) == []
  expect obstacles("chicken sandwich", [instead("side salad", "lettuce")]) == []
}

test "a loss is put down to the modifier that caused it" {
  expect lost("chicken sandwich", [no("butter")]) == []
  expect lost("tofu bowl", [no("croutons"), no("peanuts"), extra("side salad")])
    == ["no peanuts: tofu bowl > peanuts", "no croutons: side salad > croutons"]
  expect lost("chicken sandwich", [no("butter"), no("garlic sauce")])[0]
    == "no garlic sauce: chicken sandwich > garlic sauce > butter"
}
