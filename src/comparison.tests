import ./samples { diner, extra, no }
import ./terminal { Modifier }

fn compared(dish: Str, modifiers: [Modifier], history: History) -> Comparison {
  Comparison.of(diner(), Order { dish, modifiers }, history)
}

test "a warning that the old routine wrongly removed is restored" {
  comparison = compared("chicken sandwich", [no("cheddar"), no("lettuce")], [["milk"], [], []])
  expect comparison.verdict("milk") == :restored
  expect comparison.last_flipped_by("milk") == "no cheddar"
  expect comparison.last_flipped_by("egg") is none
}

test "a complete order's warnings can be kept, added, missed, removed, dropped or absent" {
  history: History = [["egg", "sesame", "soy"], ["sesame", "soy"], ["sesame", "soy", "tree nuts"]]
  comparison = compared("chicken sandwich", [no("garlic sauce"), extra("pesto")], history)
  expect comparison.is_complete()
  expect ["sesame", "tree nuts", "gluten", "egg", "soy", "fish"].map(
    name => comparison.verdict(name)
  ) == [:kept, :added, :missed, :removed, :dropped, :absent]
}

test "no warning is lifted while information is missing" {
  comparison = compared("tofu bowl", [no("peanuts")], [["egg", "sesame"], ["sesame"]])
  expect not comparison.is_complete()
  expect comparison.verdict(each("peanut", "egg", "sesame")) == :unconfirmed
  expect comparison.verdict("milk") == :absent
}

test "a warning is lifted once the unknown food is off too" {
  comparison = compared("tofu bowl", [no("peanuts"), no("chili crisp")], [["peanut"], [], []])
  expect comparison.is_complete() and comparison.verdict("peanut") == :removed
}
