// The kitchen file: what each food is made of, and what it's cooked on.
import graph
import json { Json }
import ./spelling

// An ingredient, or a recipe if it has parts. A dish is a recipe too.
pub data Food {
  // What it carries apart from its parts. An empty list says "none", and no list says "not known".
  allergens: List<Text>? = none,
  parts: List<Text> = [],
  premade: Bool? = none,
  equipment: List<Text> = [],
  incomplete: Bool = false,  // What's listed is known, but there may be more.
} where parts.is_empty() or premade is not none, "has parts, so it has to say if it's premade"

// Shared equipment, which passes its allergens to whatever is cooked on it.
pub data Equipment { allergens: List<Text>? = none, incomplete: Bool = false }

// A food or a piece of equipment may be named without having an entry. That's missing information,
// which makes a result incomplete, and not a mistake in the file.
pub data Kitchen {
  allergens: List<Text>,
  foods: Map<Text, Food>,
  equipment: Map<Text, Equipment> = Map(),
}

pub Kitchen is Json

pub data KitchenError { message: Text }

pub fn Kitchen.parse(source: [u8]) -> Kitchen {
  claim if succeeds {
    every _, food in result.foods { result.declares(food.allergens else []) }
  }

  claim if succeeds {
    every _, shared in result.equipment { result.declares(shared.allergens else []) }
  }

  kitchen = json.decode_strict<Kitchen>(source) catch e {
    fail KitchenError { message: e.public_message() }
  }

  if spelling.refusal(kitchen.allergens) is some(message) { fail KitchenError { message } }
  for name, food in kitchen.foods { kitchen.check_allergens(name, food.allergens else []) }
  for name, shared in kitchen.equipment { kitchen.check_allergens(name, shared.allergens else []) }
  kitchen.check_no_cycle()
  kitchen
}

pub spec fn Kitchen.declares(self, allergens: [Text]) -> Bool {
  every allergen in allergens { @allergens.has(allergen) }
}

// A misspelled allergen would pass for a different one, so each has to be declared.
pub fn Kitchen.check_allergens(self, owner: Str, allergens: [Text]) {
  claim succeeds == @declares(allergens)

  if allergens.first_where(allergen => not @allergens.has(allergen)) is some(unknown) {
    fail KitchenError { message: "{owner} has \"{unknown}\", which isn't listed in \"allergens\"" }
  }
}

// A clean pan comes too late for a premade food, so it mustn't be a guess whether one is.
pub fn Kitchen.check_skips(self, skipped: Set<Text>) {
  for name, food in @foods {
    if food.premade is none
        and food.equipment.first_where(used => skipped.has(used)) is some(used) {
      rule = "which a modifier skips, so it has to say if it's premade"
      fail KitchenError { message: "{name} is cooked on \"{used}\", {rule}" }
    }
  }
}

// A recipe that's made of itself would look complete without ever naming an ingredient.
fn Kitchen.check_no_cycle(self) {
  var edges = List<(Text, Text)>()
  for name, food in @foods {
    for part in food.parts {
      if @foods.has(part) { edges.push((name, part)) }
    }
  }

  if graph.dependency_order(@foods.keys(), edges) is :cycle(names) {
    fail KitchenError { message: "a recipe contains itself: {names.join(" > ")} > {names[0]}" }
  }
}

// Whether any food or equipment lists this allergen, even one that no dish uses.
pub fn Kitchen.lists(self, allergen: Text) -> Bool {
  @foods.any((_, food) => food.allergens is some(listed) and listed.has(allergen))
    or @equipment.any((_, shared) => shared.allergens is some(listed) and listed.has(allergen))
}

pub fn Kitchen.parts_of(self, name: Str) -> [Text] {
  food = @foods.get(name) else return []
  food.parts
}

pub fn Kitchen.is_premade(self, name: Str) -> Bool {
  @foods.get(name) is some(food) and food.premade == true
}
