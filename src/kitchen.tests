import ./samples

// Why a kitchen with these foods and this equipment is refused.
fn refusal(foods: Str, equipment: Str = "") -> Text {
  source = `{"allergens": ["milk"], "foods": {` + foods + `}, "equipment": {` + equipment + "}}"
  _ = Kitchen.parse(source) catch e { return e.message }
  "accepted"
}

test "the diner's kitchen is read" {
  kitchen = Kitchen.parse(samples.kitchen_json)
  expect kitchen.parts_of("mayonnaise") == ["egg yolk", "dijon"]
  expect kitchen.parts_of("butter").is_empty() and kitchen.parts_of("pie").is_empty()
  expect kitchen.is_premade("pesto") and not kitchen.is_premade("side salad")
}

test "missing information isn't a mistake in the file" {
  expect refusal(`"a": {"premade": true, "parts": ["b", "c"], "equipment": ["d"]}, "b": {}`)
    == "accepted"
}

test "a recipe has to say if it's premade" {
  expect refusal(`"a": {"parts": ["b"]}`).contains("has to say if it's premade")
}

test "a misspelled allergen or field is refused" {
  message = `a has "mlik", which isn't listed in "allergens"`
  expect refusal(`"a": {"allergens": ["mlik"]}`) == message
  expect refusal("", `"a": {"allergens": ["mlik"]}`) == message
  expect refusal(`"a": {"allergens": [], "equipmnet": ["fryer"]}`).contains("equipmnet")
}

test "a second entry can't replace a food's first" {
  expect refusal(`"a": {"allergens": ["milk"]}, "a": {"allergens": []}`) != "accepted"
}

test "a recipe can't contain itself" {
  expect refusal(`"a": {"premade": true, "parts": ["a"]}`) == "a recipe contains itself: a > a"
  expect refusal(`"a": {"premade": true, "parts": ["b"]}, "b": {"premade": false, "parts": ["a"]}`)
    == "a recipe contains itself: a > b > a"
}
