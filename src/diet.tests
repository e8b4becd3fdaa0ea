import ./samples { diner, extra, no }
import ./terminal { Modifier }

fn allows(diet: Diet, dish: Str, modifiers: [Modifier]) -> Bool {
  diet.allows(diner(), Order { dish, modifiers })
}

test "every source of an allergen has to be off" {
  diet = Diet { allergens: ["milk", "shellfish"], allows_doubt: each(false, true) }
  expect not allows(diet, "chicken sandwich", [no("cheddar")])
  expect allows(diet, "chicken sandwich", [no("cheddar"), no("garlic sauce")])
  expect not allows(diet, "rice", [extra("pesto")])
  expect not allows(diet, "fries", [])
}

test "a removal that fails rules an order out, but one that finds nothing doesn't" {
  diet = Diet { allergens: ["peanut"], allows_doubt: each(false, true) }
  expect not allows(diet, "chicken sandwich", [no("butter")])
  expect allows(diet, "chicken sandwich", [no("capers")])
}

test "missing information rules an order out, unless doubt is allowed" {
  diet = Diet { allergens: ["peanut"], allows_doubt: each(false, true) }
  expect allows(diet, "tofu bowl", [no("peanuts")]) == diet.allows_doubt
  expect allows(diet, "rice", [Modifier { label: "add shrimp" }]) == diet.allows_doubt
}
