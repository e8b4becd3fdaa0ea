import ./samples { diner, extra, instead, no }

// The labels on the best order for a guest who avoids one allergen.
fn best(allergen: Str, start: Order, offered: [Modifier], most: Size = 4) -> List<Text>? {
  order = try best_order(diner(), Diet { allergens: [allergen] }, start, offered, most)
  order.labels()
}

const sandwich = Order { dish: "chicken sandwich" }

test "only the modifiers that are needed are put on, up to the limit" {
  offered = [no("lettuce"), no("garlic sauce"), no("butter"), no("cheddar")]
  expect best("soy", sandwich, offered, most: 0) == []
  expect best("milk", sandwich, offered, most: 1) is none
  expect best("milk", sandwich, offered, most: each(2, 8)) == ["no garlic sauce", "no cheddar"]
}

test "fewer modifiers win, and then earlier ones" {
  salad = [no("croutons"), instead("side salad", "sesame bun")]
  expect best("gluten", sandwich, salad) == ["no croutons", "side salad for sesame bun"]
  expect best("gluten", sandwich, salad + [instead("rice", "sesame bun"), no("sesame bun")])
    == ["rice for sesame bun"]
}

test "the starting order's modifiers stay, come first and don't count" {
  start = Order { ..sandwich, modifiers: [no("butter"), extra("rice"), no("butter")] }
  expect best("soy", start, [no("garlic sauce"), no("butter")], most: 1)
    == ["no butter", "add rice", "no butter", "no garlic sauce"]
}

test "a substitute can't bring back a food that the guest wants off" {
  start = Order { ..sandwich, modifiers: [no("lettuce")] }
  expect best("sesame", start, [instead("side salad", "sesame bun")]) is none
}
