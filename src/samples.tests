// The diner in examples/, for the tests of every module.

pub const menu_json: [u8] = embed "../examples/menu.json"
pub const kitchen_json: [u8] = embed "../examples/kitchen.json"
