import ./kitchen { Food }
import ./samples

fn routes_to(food: Str, top: Str, removed: [Text]) -> List<Text> {
  left = what_is_left(Kitchen.parse(samples.kitchen_json), top, removed)
  left.filter((portion, _) => portion.food == food).map((_, route) => route.join(" > "))
}

test "nested recipes are followed to the bottom" {
  expect routes_to("dijon", "chicken sandwich", [])
    == ["chicken sandwich > garlic sauce > mayonnaise > dijon"]
}

test "a part of a recipe that's made to order comes off, at any depth" {
  expect routes_to("cheddar", "chicken sandwich", ["cheddar"]) == []
  expect routes_to("flour", "fish and chips", ["flour"]) == []
  expect routes_to("cod", "fish and chips", ["flour"]) == ["fish and chips > battered cod > cod"]
}

test "a part of a premade sauce only comes off with the sauce" {
  expect routes_to("butter", "chicken sandwich", ["butter"])
    == ["chicken sandwich > garlic sauce > butter"]
  expect routes_to("dijon", "chicken sandwich", ["mayonnaise"]).size == 1
  expect routes_to("butter", "chicken sandwich", ["garlic sauce"]) == []
}

test "a recipe that's made to order is sealed once it's in a premade one" {
  foods: Map<Text, Food> = Map.of_pairs([
    ("toast", Food { premade: false, parts: ["roux", "gravy"] }),
    ("gravy", Food { premade: true, parts: ["roux"] }),
    ("roux", Food { premade: false, parts: ["butter"] }),
  ])
  left = what_is_left(Kitchen { allergens: [], foods }, "toast", ["butter"])
  expect not left.has(Portion { food: "butter", sealed_in: none })
  expect left[Portion { food: "butter", sealed_in: "gravy" }]
    == ["toast", "gravy", "roux", "butter"]
}

test "recipes that share parts aren't followed once for each route" {
  var foods = Map<Text, Food>()
  for level in 0..100 {
    below = Food { premade: false, parts: ["left {level + 1}", "right {level + 1}"] }
    foods["left {level}"] = below
    foods["right {level}"] = below
  }

  expect what_is_left(Kitchen { allergens: [], foods }, "left 0", []).size == 201
}
