import ./samples

// Why a kitchen with these foods and this equipment is refused.
fn refusal(foods: Str, equipment: Str = "") -> Text {
  source = `{"allergens": ["milk"], "foods": {` + foods + `}, "equipment": {` + equipment + "}}"
  _ = Kitchen.parse(source) catch e { return e.message }
  "accepted"
}

test "the diner's kitchen is read" {
  kitchen = Kitchen.parse(samples.kitchen_json)
  expect kitchen.parts_of("mayonnaise") == ["egg yolk", "dijon"]
  expect kitchen.parts_of("butter").is_empty() and kitchen.parts_of("pie").is_empty()
  expect kitchen.is_premade("pesto") and not kitchen.is_premade("side salad")
}

test "missing information isn't a mistake in the file" {
  expect refusal(`"a": {"premade": true, "parts": ["b", "c"], "equipment": ["d"]}, "b": {}`)
    == "accepted"
}

test "a recipe has to say if it's premade" {
  expect refusal(`"a": {"parts": ["b"]}`).contains("has to say if it's premade")
}

test "a misspelled allergen or field is refused" {
  message = `a has "mlik", which isn't listed in "allergens"`
  expect refusal(`"a": {"allergens": ["mlik"]}`) == message
  expect refusal("", `"a": {"allergens": ["mlik"]}`) == message
  expect refusal(`"a": {"allergens": [], "equipmnet": ["fryer"]}`).contains("equipmnet")
}

test "a second entry can't replace a food's first" {
  expect refusal(`"a": {"allergens": ["milk"]}, "a": {"allergens": []}`) != "accepted"
}

test "a refusal names the entry that's wrong" {
  entry = each(
    `{"parts": ["b"]}`,
    `{"alergens": []}`,
    `{"allergens": "milk"}`,
    `{"incomplete": null}`,
    `{}, "tandoori": {}`,
  )
  expect refusal(`"rice": {}, "tandoori": ` + entry).contains("tandoori")
  expect refusal("", `"wok": {}, "tandoori": ` + entry).contains("tandoori")
}

test "a recipe can't contain itself" {
  expect refusal(`"a": {"premade": true, "parts": ["a"]}`) == "a recipe contains itself: a > a"
  expect refusal(`"a": {"premade": true, "parts": ["b"]}, "b": {"premade": false, "parts": ["a"]}`)
    == "a recipe contains itself: a > b > a"
}

test "a kitchen is refused just if some recipe leads back to itself" (parts: [[u8?; 2]; 5]) {
  // Foods 0 to 4 have entries, and 5 to 7 don't.
  edges = parts.map(pair => pair.filter_map(part => part.map(number => Int(number) % 8)))
  var entries = List<Text>()
  for number, inside in edges {
    entries.push(
      `"`
        + "{number}"
        + `": {"premade": false, "parts": `
        + json.encode(inside.map(part => "{part}"))
        + "}"
    )
  }

  // Without a cycle, no route can go down five levels and still be at a food that has an entry.
  var reached: List<Int> = [0, 1, 2, 3, 4]
  for _ in 0..5 {
    reached = reached.flat_map(number => edges[number].filter(part => part < 5))
  }

  answer = refusal(entries.join(", "))
  if reached.is_empty() {
    expect answer == "accepted"
  } else {
    expect answer.starts_with("a recipe contains itself: ")
  }
}
