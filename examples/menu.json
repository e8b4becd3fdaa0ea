{
  "flags": ["egg", "fish", "gluten", "milk", "mustard", "peanut", "sesame", "soy", "tree nuts"],
  "modifiers": {
    "NOCHZ": {"label": "no cheese", "aliases": ["hold cheese", "86 cheese"], "remove": "cheddar", "minus": ["milk"]},
    "NOSAU": {"label": "no sauce", "aliases": ["dry"], "remove": "garlic sauce", "minus": ["egg", "milk", "mustard"]},
    "NOBTR": {"label": "no butter", "remove": "butter", "minus": ["milk"]},
    "GFBUN": {"label": "gluten-free bun", "remove": "sesame bun", "add": "rice bun", "minus": ["gluten", "sesame"], "plus": ["egg"]},
    "PESTO": {"label": "add pesto", "add": "pesto", "plus": ["milk", "tree nuts"]},
    "GRILL": {"label": "grilled fish", "remove": "battered cod", "add": "grilled cod", "minus": ["gluten"]},
    "SALAD": {"label": "salad for fries", "remove": "fries", "add": "side salad", "plus": ["gluten"]},
    "NOCRT": {"label": "no croutons", "remove": "croutons", "minus": ["gluten"]},
    "NONUT": {"label": "no peanuts", "remove": "peanuts", "minus": ["peanut"]},
    "MILD": {"label": "no chili crisp", "aliases": ["mild"], "remove": "chili crisp"}
  },
  "dishes": {
    "chicken sandwich": {
      "flags": ["egg", "gluten", "milk", "mustard", "sesame"],
      "modifiers": ["NOCHZ", "NOSAU", "NOBTR", "GFBUN", "PESTO"]
    },
    "fish and chips": {
      "flags": ["egg", "fish", "gluten", "mustard"],
      "modifiers": ["GRILL", "SALAD", "NOCRT", "NOSAU"],
      "overrides": {"NOSAU": {"remove": "tartar sauce", "minus": ["egg", "mustard"]}}
    },
    "tofu bowl": {
      "flags": ["peanut", "soy"],
      "modifiers": ["NONUT", "MILD"]
    }
  }
}
