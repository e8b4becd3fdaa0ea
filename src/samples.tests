// The diner in examples/, and short ways to write modifiers, for the tests of every module.
import ./kitchen { Kitchen }
import ./terminal { Modifier }

pub const menu_json: [u8] = embed "../examples/menu.json"
pub const kitchen_json: [u8] = embed "../examples/kitchen.json"

pub fn diner() -> Kitchen { Kitchen.parse(kitchen_json) }

pub fn no(food: Str) -> Modifier { Modifier { label: "no {food}", removes: food } }
pub fn extra(food: Str) -> Modifier { Modifier { label: "add {food}", adds: food } }

pub fn instead(added: Str, removed: Str) -> Modifier {
  Modifier { label: "{added} for {removed}", removes: removed, adds: added }
}
