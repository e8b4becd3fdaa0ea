import ./samples

// Why a kitchen with these foods and this equipment is refused.
fn refusal(foods: Str, equipment: Str = "") -> Text {
  source = `{"allergens": ["milk"], "foods": {` + foods + `}, "equipment": {` + equipment + "}}"
  _ = Kitchen.parse(source) catch e { return e.message }
  "accepted"
}

test "the diner's kitchen is read" {
  kitchen = Kitchen.parse(samples.kitchen_json)
  expect kitchen.parts_of("mayonnaise") == ["egg yolk", "dijon"]
  expect kitchen.parts_of("butter").is_empty() and kitchen.parts_of("pie").is_empty()
  expect kitchen.is_premade("pesto") and not kitchen.is_premade("side salad")
}

test "missing information isn't a mistake in the file" {
  expect refusal(`"a": {"premade": true, "parts": ["b", "c"], "equipment": ["d"]}, "b": {}`)
    == "accepted"
}

test "a recipe has to say if it's premade" {
  expect refusal(`"a": {"parts": ["b"]}`).contains("has to say if it's premade")
}

test "a misspelled allergen or field is refused" {
  message = `a has "mlik", which isn't listed in "allergens"`
  expect refusal(`"a": {"allergens": ["mlik"]}`) == message
  expect refusal("", `"a": {"allergens": ["mlik"]}`) == message
  expect refusal(`"a": {"allergens": [], "equipmnet": ["fryer"]}`).contains("equipmnet")
}

table Gap    | text: Str {
  space      | " "
  tab        | "\t"
  line_break | "\r\n"
  no_break   | "\u{a0}"
  wide       | "\u{3000}"
  zero_width | "\u{200b}"
}

test "an allergen is refused just if its name reads as there being none" (
  before: List<Gap>,
  after: List<Gap>,
  is_capital: [Bool; 4],
) {
  for word in ["", "none", "milk", "non", "no ne", "nonedible", "ionone", "none none"] {
    var name = before.map(gap => gap.text).join("")
    for at, letter in word.bytes {
      name.push_char(Char(if is_capital[at % 4] { letter.upper_ascii() } else { letter }))
    }

    name.add(after.map(gap => gap.text).join(""))
    source = json.encode(Kitchen { allergens: ["egg", name, "soy"], foods: Map() })
    if word is "" | "none" {
      expect Kitchen.parse(source) fails KitchenError { .. }
    } else {
      expect Kitchen.parse(source).allergens[1] == name
    }
  }
}

test "a second entry can't replace a food's first" {
  expect refusal(`"a": {"allergens": ["milk"]}, "a": {"allergens": []}`) != "accepted"
}

test "a refusal names the entry that's wrong" {
  entry = each(
    `{"parts": ["b"]}`,
    `{"alergens": []}`,
    `{"allergens": "milk"}`,
    `{"incomplete": null}`,
    `{}, "tandoori": {}`,
  )
  expect refusal(`"rice": {}, "tandoori": ` + entry).contains("tandoori")
  expect refusal("", `"wok": {}, "tandoori": ` + entry).contains("tandoori")
}

test "a recipe can't contain itself" {
  expect refusal(`"a": {"premade": true, "parts": ["a"]}`) == "a recipe contains itself: a > a"
  expect refusal(`"a": {"premade": true, "parts": ["b"]}, "b": {"premade": false, "parts": ["a"]}`)
    == "a recipe contains itself: a > b > a"
}

test "a kitchen is refused just if some recipe leads back to itself" (parts: [[u8?; 2]; 5]) {
  // Foods 0 to 4 have entries, and 5 to 7 don't.
  edges = parts.map(pair => pair.filter_map(part => part.map(number => Int(number) % 8)))
  var entries = List<Text>()
  for number, inside in edges {
    entries.push(
      `"`
        + "{number}"
        + `": {"premade": false, "parts": `
        + json.encode(inside.map(part => "{part}"))
        + "}"
    )
  }

  // Without a cycle, no route can go down five levels and still be at a food that has an entry.
  var reached: List<Int> = [0, 1, 2, 3, 4]
  for _ in 0..5 {
    reached = reached.flat_map(number => edges[number].filter(part => part < 5))
  }

  answer = refusal(entries.join(", "))
  if reached.is_empty() {
    expect answer == "accepted"
  } else {
    expect answer.starts_with("a recipe contains itself: ")
  }
}

// No two of these are the same name, though the last has a Cyrillic letter and looks like milk.
table Name | text: Str {
  nuts     | "tree nuts"
  run_on   | "treenuts"
  celery   | "c\u{e9}leri"
  plain_e  | "celeri"
  cabbage  | "wei\u{df}kohl"
  milk     | "milk"
  cyrillic | "m\u{456}lk"
}

table Invisible  | text: Str {
  zero_width     | "\u{200b}"
  soft_hyphen    | "\u{ad}"
  byte_order     | "\u{feff}"
  direction_mark | "\u{200e}"
  language_tag   | "\u{e0001}"
}

fn forms_of(letter: Char) -> List<Text> {
  match letter {
    ' ' => [" ", "  ", "\t", "\u{a0}", " \u{2060} "]
    '\u{e9}' => ["\u{e9}", "\u{c9}", "e\u{301}", "E\u{301}", "e\u{200d}\u{301}"]
    '\u{df}' => ["\u{df}", "SS", "\u{1e9e}"]
    else => ["{letter}", "{letter}".upper_ascii()]
  }
}

data Spelling { ends: [Gap?; 2], forms: [u8; 9], hidden: [Invisible?; 9] }

fn Spelling.of(self, name: Name) -> Text {
  ends = @ends.map(end => if end is some(gap) { "{gap.text}" } else { "" })
  var text = ""
  for at, letter in name.text.char_list() {
    if @hidden[at] is some(invisible) { text.add(invisible.text) }
    forms = forms_of(letter)
    text.add(forms[Int(@forms[at]) % forms.size])
  }

  ends[0] + text + ends[1]
}

test "a kitchen is refused just if it spells one allergen in two ways" (spellings: [Spelling; 2]) {
  for one in Name.all {
    for other in Name.all {
      (first, second) = (spellings[0].of(one), spellings[1].of(other))
      declared: List<Text> = ["egg", first, "soy", first, second, "egg"]
      source = json.encode(Kitchen { allergens: declared, foods: Map() })
      if one == other and first != second {
        expect Kitchen.parse(source) fails KitchenError { .. }
      } else {
        expect Kitchen.parse(source).allergens == declared
      }
    }
  }
}
