import ./samples { diner }
import ./terminal { Modifier }

fn places(kitchen: Kitchen, hazard: Hazard, food: Str, removed: [Text] = []) -> List<Text> {
  sources_in(kitchen, [Helping { food, removed, skipped: [] }])
    .filter(source => source.hazard == hazard)
    .map(
      source => source.route.join(" > ")
        + if source.equipment is some(on) { " on {on}" } else { "" }
    )
}

test "milk stays without the cheese, and goes once the sauce does too" {
  milk = Hazard.allergen("milk")
  expect places(diner(), milk, "chicken sandwich", ["cheddar"])
    == ["chicken sandwich > garlic sauce > butter"]
  expect places(diner(), milk, "chicken sandwich", ["cheddar", "garlic sauce"]) == []
}

test "equipment counts as long as something is cooked on it" {
  shellfish = Hazard.allergen("shellfish")
  expect places(diner(), shellfish, "fish and chips", ["battered cod"])
    == ["fish and chips > fries on fryer"]
  expect places(diner(), shellfish, "fish and chips", ["battered cod", "fries"]) == []
}

test "a food that's partly known has its allergens and its gap, until it's removed" {
  expect places(diner(), :allergen("soy"), "tofu bowl", ["tofu"]) == ["tofu bowl > chili crisp"]
  expect places(diner(), :missing_information, "tofu bowl") == ["tofu bowl > chili crisp"]
  expect places(diner(), :missing_information, "tofu bowl", ["chili crisp"]) == []
}

test "each way for information to be missing is found" {
  kitchen = Kitchen.parse("""
    \{"allergens": [], "equipment": \{"pan": \{}, "pot": \{"allergens": [], "incomplete": true}}, "foods": \{
      "stew": \{"premade": true, "parts": ["water", "blank", "empty", "unlisted"]},
      "water": \{"allergens": [], "equipment": ["pan", "pot", "wok"]},
      "blank": \{},
      "empty": \{"premade": true, "parts": []}
    }}
    """)
  expect places(kitchen, :missing_information, "stew") == [
    "stew > water on pan",
    "stew > water on pot",
    "stew > water on wok",
    "stew > blank",
    "stew > empty",
    "stew > unlisted",
  ]
  expect places(kitchen, :missing_information, "pie") == ["pie"]
}

test "a name that doesn't match exactly is missing information, and removes nothing" {
  expect places(diner(), :missing_information, "Butter") == ["Butter"]
  expect places(diner(), :allergen("peanut"), "tofu bowl", ["Peanuts"]) == ["tofu bowl > peanuts"]
}

// A small kitchen to generate, so that foods are often shared, nested and removed. Food 0 is the
// dish, and the last number has no entry.
type Number = Int where 0 <= it <= 5
type Label = nothing | milk | egg | unknown
type Cooked = raw | fried | on_unknown_pan
type Entry { label: Label, cooked: Cooked, is_premade: Bool, has_part: [Bool; 6] }
type Change { removes: Number?, adds: Number? }

table listed(label: Label) -> List<Text>? {
  :nothing => []
  :milk    => ["milk"]
  :egg     => ["egg"]
  :unknown => none
}

table used(cooked: Cooked) -> List<Text> {
  :raw            => []
  :fried          => ["fryer"]
  :on_unknown_pan => ["pan"]
}

fn part_numbers(entries: [Entry], number: Int) -> List<Int> {
  entry = entries.get(number) else return []
  [0, 1, 2, 3, 4, 5].filter(part => part > number and entry.has_part[part])
}

fn found_hazards(entries: [Entry], changes: [Change]) -> Set<Text> {
  var kitchen = Kitchen { allergens: ["milk", "egg", "fish"], foods: Map() }
  kitchen.equipment["fryer"] = Equipment { allergens: ["fish"] }
  for number, entry in entries {
    kitchen.foods["{number}"] = Food {
      allergens: listed(entry.label),
      parts: part_numbers(entries, number).map(part => "{part}"),
      premade: entry.is_premade,
      equipment: used(entry.cooked),
    }
  }

  modifiers = changes.map(change => Modifier {
    label: "change",
    removes: change.removes.map(number => "{number}"),
    adds: change.adds.map(number => "{number}"),
  })

  sources = sources_in(kitchen, order.Order { dish: "0", modifiers }.helpings(kitchen))
  Set.of(sources.map(source => if source.hazard is :allergen(name) {
    "{name}"
  } else {
    "incomplete"
  }))
}

// The model unfolds the whole tree. Inside a premade recipe, it forgets the removals.
fn unfolded(entries: [Entry], number: Int, removed: [Int]) -> List<Int> {
  var foods: List<Int> = [number]
  for part in part_numbers(entries, number) {
    if entries[number].is_premade {
      foods.append(unfolded(entries, part, []))
    } else if not removed.has(part) {
      foods.append(unfolded(entries, part, removed))
    }
  }

  foods
}

fn model_hazards(entries: [Entry], changes: [Change]) -> Set<Text> {
  removed = changes.filter_map(change => change.removes.map(number => Int(number)))
  var foods = unfolded(entries, 0, removed)
  for change in changes {
    added = change.adds else continue
    meant =
      removed.filter(food => change.removes != food and not unfolded(entries, 0, []).has(food))
    foods.append(unfolded(entries, added, meant))
  }

  var expected = Set<Text>()
  for number in foods {
    entry = entries.get(number) else {
      expected.add("incomplete")
      continue
    }

    if entry.label is :milk | :egg { expected.add(entry.label.name) }
    if entry.cooked is :fried { expected.add("fish") }
    if entry.cooked is :on_unknown_pan { expected.add("incomplete") }
    if entry.label is :unknown and part_numbers(entries, number).is_empty() {
      expected.add("incomplete")
    }
  }

  expected
}

test "hazards match a plain tree, in any sequence of modifiers" (
  entries: [Entry; 5],
  changes: List<Change>,
) {
  expected = model_hazards(entries, changes)
  expect found_hazards(entries, changes) == expected
  expect found_hazards(entries, changes.reversed()) == expected
}

// Many changes at once tend to leave every hazard, so one or two get a test of their own.
test "hazards match a plain tree for single and paired modifiers" (
  entries: [Entry; 5],
  first: Change,
  second: Change,
) {
  for changes in [[first, first], [first, second], [second, first]] {
    expect found_hazards(entries, changes) == model_hazards(entries, changes)
  }
}
