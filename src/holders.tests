import ./kitchen { Food }

// The detours to milk, which only butter carries. A recipe is premade if it's called gravy.
fn milk_detours(recipes: [(Text, List<Text>)], helpings: [Helping]) -> List<Text> {
  var kitchen = Kitchen { allergens: ["milk"], foods: Map() }
  kitchen.foods["butter"] = Food { allergens: ["milk"] }
  for (name, parts) in recipes {
    kitchen.foods[name] = Food { parts, premade: name == "gravy" }
  }

  milk = Hazard.allergen("milk")
  shown = hazards.sources_in(kitchen, helpings).filter(source => source.hazard == milk)
  detours(kitchen, helpings, [milk], shown).map(detour => detour.source.route.join(" > "))
}

test "one detour serves for all the recipes on it" {
  recipes: List<(Text, List<Text>)> = [
    ("pie", ["butter", "filling"]),
    ("filling", ["roux"]),
    ("roux", ["butter"]),
  ]
  expect milk_detours(recipes, [Helping.whole("pie")]) == ["pie > filling > roux > butter"]
}

test "a recipe's shortest route may be in an addition" {
  recipes: List<(Text, List<Text>)> = [
    ("pie", ["filling"]),
    ("filling", ["butter", "roux"]),
    ("soup", ["butter", "roux"]),
    ("roux", ["butter"]),
  ]
  expect milk_detours(recipes, ["pie", "soup"].map(food => Helping.whole(food)))
    == ["soup > roux > butter"]
}

test "of two routes with as many foods, the one that ends in equipment is the longer" {
  kitchen = Kitchen.parse("""
    \{"allergens": ["egg"], "equipment": \{"toaster": \{"allergens": ["egg"]}}, "foods": \{
      "burger": \{"premade": false, "parts": ["bun", "yolk", "stuffing"]},
      "stuffing": \{"premade": false, "parts": ["bun", "yolk"]},
      "bun": \{"allergens": [], "equipment": ["toaster"]},
      "yolk": \{"allergens": ["egg"]}
    }}
    """)
  helpings = [Helping.whole("burger")]
  found = detours(kitchen, helpings, [:allergen("egg")], hazards.sources_in(kitchen, helpings))
  expect found.map(detour => detour.source.route.join(" > ")) == ["burger > stuffing > yolk"]
}

test "a recipe that lost its butter is only named where a premade one seals it in" {
  recipes: List<(Text, List<Text>)> = [
    ("pie", ["mash", "roux", "gravy"]),
    ("gravy", ["butter", "roux"]),
    ("mash", ["butter"]),
    ("roux", ["butter"]),
  ]
  expect milk_detours(recipes, [Helping { food: "pie", removed: ["butter"], skipped: [] }])
    == ["pie > gravy > roux > butter"]
}
