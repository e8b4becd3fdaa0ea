// A small restaurant to generate, and its two files. With so few foods, they're often shared,
// nested, removed and added back.
import json { Json }

// No equipment has sesame, so some cafes list it on nothing.
pub type Allergen = egg | fish | milk | sesame | soy
pub type Food = burger | salad | sauce | patty | bun | butter

pub table Label | allergens: List<Allergen> {
  nothing       | []
  egg           | [:egg]
  milk          | [:milk]
  soy           | [:soy]
  sesame        | [:sesame]
  milk_and_egg  | [:milk, :egg]
  blank         | []
  partly_known  | [:soy]
  has_no_entry  | []
}

pub table Equipment | allergens: List<Allergen> | is_known: Bool {
  grill             | []                        | true
  fryer             | [:fish, :milk]            | true
  toaster           | [:egg]                    | true
  wok               | [:soy]                    | false
}

// A food only has parts that come after it in `Food`, so that no recipe contains itself.
pub data Entry { label: Label, is_premade: Bool, has_part: [Bool; 6], cooked_on: [Equipment?; 2] }

pub data Change {
  removes: Food?,
  adds: Food?,
  skips: Equipment?,
  minus: [Bool; 5],
  plus: Allergen?,
  lacks_mark: Bool,
}

pub data Cafe { entries: [Entry; 6], flags: [Bool; 5], changes: [Change; 4] }

pub type Code = a | b | c | d

pub fn Cafe.entry(self, food: Food) -> Entry { @entries[Int(food)] }

pub fn Cafe.parts(self, food: Food) -> List<Food> {
  if @entry(food).label is :has_no_entry { return [] }
  Food.all.filter(part => Int(part) > Int(food) and @entry(food).has_part[Int(part)])
}

pub fn Cafe.is_premade(self, food: Food) -> Bool {
  @entry(food).label is not :has_no_entry and @entry(food).is_premade
}

pub fn Cafe.equipment(self, food: Food) -> List<Equipment> {
  if @entry(food).label is :has_no_entry { return [] }
  @entry(food).cooked_on.filter_map(equipment => equipment)
}

pub fn Cafe.change(self, code: Code) -> Change { @changes[Int(code)] }

// The menu refuses a modifier that sets a flag and adds nothing.
pub fn Change.sets(self) -> Allergen? {
  if @adds is none { none } else { @plus }
}

// It also refuses one that names a food and is marked as changing none.
pub fn Change.is_marked(self) -> Bool { @removes is none and @adds is none and not @lacks_mark }

fn names(allergens: [Allergen]) -> List<Text> { allergens.map(allergen => "{allergen.name}") }
fn flag_names(flags: [Bool]) -> List<Text> { names(Allergen.all.filter(flag => flags[Int(flag)])) }

data FoodJson {
  allergens: List<Text>?,
  parts: List<Text>,
  premade: Bool?,
  equipment: List<Text>,
  incomplete: Bool,
}

data EquipmentJson { allergens: List<Text>, incomplete: Bool }

data KitchenJson {
  allergens: List<Text>,
  foods: Map<Text, FoodJson>,
  equipment: Map<Text, EquipmentJson>,
}

KitchenJson is Json

// The `silent` foods don't say if they're premade.
pub fn Cafe.kitchen_file(self, silent: [Food] = []) -> Text {
  var kitchen = KitchenJson { allergens: names(Allergen.all), foods: Map(), equipment: Map() }
  for food in Food.all {
    label = @entry(food).label
    if label is :has_no_entry { continue }
    kitchen.foods[food.name] = FoodJson {
      allergens: if label is :blank { none } else { names(label.allergens) },
      parts: @parts(food).map(part => "{part.name}"),
      premade: if silent.has(food) { none } else { @is_premade(food) },
      equipment: @equipment(food).map(equipment => "{equipment.name}"),
      incomplete: label is :partly_known,
    }
  }

  for equipment in Equipment.all {
    kitchen.equipment[equipment.name] = EquipmentJson {
      allergens: names(equipment.allergens),
      incomplete: not equipment.is_known,
    }
  }

  json.encode(kitchen)
}

data ModifierJson {
  label: Text,
  remove: Text?,
  add: Text?,
  skip: Text?,
  changes_no_food: Bool,
  minus: List<Text>,
  plus: List<Text>,
}

data DishJson { flags: List<Text>, modifiers: List<Text> }
data MenuJson { flags: List<Text>, modifiers: Map<Text, ModifierJson>, dishes: Map<Text, DishJson> }

MenuJson is Json

pub const dishes: List<Food> = [:burger, :sauce]

pub fn Cafe.menu_file(self) -> Text {
  // The flags aren't declared in the sequence that they're printed in.
  var menu = MenuJson { flags: names(Allergen.all.reversed()), modifiers: Map(), dishes: Map() }
  for code in Code.all {
    change = @change(code)
    menu.modifiers[code.name] = ModifierJson {
      label: "change {code.name}",
      remove: change.removes.map(food => "{food.name}"),
      add: change.adds.map(food => "{food.name}"),
      skip: change.skips.map(equipment => "{equipment.name}"),
      changes_no_food: change.is_marked(),
      minus: flag_names(change.minus),
      plus: names(Allergen.all.filter(flag => change.sets() == flag)),
    }
  }

  for dish in dishes {
    menu.dishes[dish.name] = DishJson {
      flags: flag_names(@flags),
      modifiers: menu.modifiers.keys(),
    }
  }

  json.encode(menu)
}
