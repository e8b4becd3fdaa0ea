import random
import ./kitchen { Equipment, Food }
import ./samples { diner, extra, instead, no }

// The labels on the best order for a guest who avoids one allergen.
fn best(allergen: Str, start: Order, offered: [Modifier], most: Size = 4) -> List<Text>? {
  order = try best_order(diner(), Diet { allergens: [allergen] }, start, offered, most)
  order.labels()
}

const sandwich = Order { dish: "chicken sandwich" }

test "only the modifiers that are needed are put on, up to the limit" {
  offered = [no("lettuce"), no("garlic sauce"), no("butter"), no("cheddar")]
  expect best("soy", sandwich, offered, most: 0) == []
  expect best("milk", sandwich, offered, most: 1) is none
  expect best("milk", sandwich, offered, most: each(2, 8)) == ["no garlic sauce", "no cheddar"]
}

test "fewer modifiers win, and then earlier ones" {
  salad = [no("croutons"), instead("side salad", "sesame bun")]
  expect best("gluten", sandwich, salad) == ["no croutons", "side salad for sesame bun"]
  expect best("gluten", sandwich, salad + [instead("rice", "sesame bun"), no("sesame bun")])
    == ["rice for sesame bun"]
}

test "the starting order's modifiers stay, come first and don't count" {
  start = Order { ..sandwich, modifiers: [no("butter"), extra("rice"), no("butter")] }
  expect best("soy", start, [no("garlic sauce"), no("butter")], most: 1)
    == ["no butter", "add rice", "no butter", "no garlic sauce"]
}

test "a substitute can't bring back a food that the guest wants off" {
  start = Order { ..sandwich, modifiers: [no("lettuce")] }
  expect best("sesame", start, [instead("side salad", "sesame bun")]) is none
}

test "one modifier can both take a food off and skip equipment" {
  pan = Modifier { label: "clean pan", skips: "fryer", changes_no_food: true }
  both = Modifier { ..instead("grilled cod", "battered cod"), label: "no batter", skips: "fryer" }
  start = Order { dish: "fish and chips" }
  expect best("gluten", start, [pan, no("flour")]) == ["clean pan", "no flour"]
  expect best("gluten", start, [pan, no("flour"), both], most: each(1, 4)) == ["no batter"]
}

const food_count = 16

fn any_food(edit rng: random.Rng, first: Int = 0) -> Text {
  "food {first + rng.below(food_count - first)}"
}

// This is larger and sparser than a Cafe, so that more answers take several modifiers.
fn random_kitchen(edit rng: random.Rng) -> Kitchen {
  var foods = Map<Text, Food>()
  for number in 0..food_count {
    part_count = if number == 0 { 4 } else if number < 7 { 1 + rng.below(2) } else { 0 }
    foods["food {number}"] = Food {
      allergens: if part_count == 0 and rng.below(2) == 0 { ["milk"] } else { [] },
      parts: List.filled_by(part_count, _ => any_food(edit rng, number + 1)),
      premade: number > 0 and rng.below(4) == 0,
      incomplete: rng.below(12) == 0,
    }
  }

  Kitchen { allergens: ["milk"], foods }
}

fn random_modifier(edit rng: random.Rng, number: Int) -> Modifier {
  Modifier {
    label: "change {number}",
    removes: if rng.below(8) > 0 { any_food(edit rng) } else { none },
    adds: if rng.below(2) > 0 { any_food(edit rng) } else { none },
  }
}

test "the search finds what trying every choice does" (seed: u64) {
  var rng = random.new(seed)
  kitchen = random_kitchen(edit rng)
  offered = List.filled_by(18, number => random_modifier(edit rng, number))
  expect_best_of_every_choice(edit rng, kitchen, offered)
}

test "with shared equipment and skips, the search finds what trying every choice does" (seed: u64) {
  var rng = random.new(seed)
  var kitchen = random_kitchen(edit rng)

  // The wok has no entry, so its information is missing.
  names = ["fryer", "griddle", "oven", "wok"]
  for name in names[..3] {
    kitchen.equipment[name] = Equipment { allergens: if name == "oven" { [] } else { ["milk"] } }
  }

  for _, edit food in kitchen.foods {
    if rng.below(3) == 0 {
      food.equipment = List.filled_by(1 + rng.below(2), _ => "{names[rng.below(4)]}")
    }
  }

  offered = List.filled_by(18, number => {
    var modifier = random_modifier(edit rng, number)
    if rng.below(2) == 0 { modifier.skips = names[rng.below(4)] }
    modifier.changes_no_food = not modifier.is_described() and rng.below(4) > 0
    modifier
  })

  expect_best_of_every_choice(edit rng, kitchen, offered)
}

fn expect_best_of_every_choice(edit rng: random.Rng, kitchen: Kitchen, offered: [Modifier]) {
  wanted = List.filled_by(rng.below(3), _ => offered[rng.below(offered.size)])
  start = Order { dish: "food 0", modifiers: wanted }
  diet = Diet { allergens: ["milk"], allows_doubt: rng.below(2) == 0 }

  var choices: List<List<Int>> = [[]]
  for at in 0..offered.size {
    choices.append(choices.filter(choice => choice.size < 4).map(choice => choice + [at]))
  }

  orders = choices
    .sorted_by(choice => (choice.size, copy choice))
    .map(choice => Order { ..start, modifiers: wanted + choice.map(at => offered[at]) })
  expect best_order(kitchen, diet, start, offered, most: 4)
    == orders.first_where(order => diet.allows(kitchen, order))
}
