import ./samples { diner, extra, instead, no }

// Each helping, as its food and then what's taken off it.
fn helpings(dish: Str, modifiers: [Modifier]) -> List<Text> {
  Order { dish, modifiers }.helpings(diner())
    .map(helping => "{helping.food} - {helping.removed.join(", ")}")
}

test "a substitution takes one food off the dish and adds another" {
  expect helpings("chicken sandwich", [instead("rice bun", "sesame bun"), no("cheddar")])
    == ["chicken sandwich - sesame bun, cheddar", "rice bun - "]
}

test "a removal reaches into an addition if the dish doesn't have that food" {
  expect helpings("fish and chips", [no("croutons"), instead("side salad", "fries")])
    == ["fish and chips - croutons, fries", "side salad - croutons"]
}

test "an addition keeps a food that the dish has too" {
  expect helpings("chicken sandwich", [extra("side salad"), no("lettuce")])
    == ["chicken sandwich - lettuce", "side salad - "]
}

test "a substitute keeps the food that it stands in for" {
  expect helpings("tofu bowl", [instead("side salad", "croutons")])
    == ["tofu bowl - croutons", "side salad - "]
}
