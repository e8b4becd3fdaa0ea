{
  "allergens": ["egg", "fish", "gluten", "milk", "mustard", "peanut", "sesame", "shellfish", "soy", "tree nuts"],
  "equipment": {
    "fryer": {"allergens": ["fish", "gluten", "shellfish"]},
    "grill": {"allergens": []}
  },
  "foods": {
    "chicken sandwich": {"premade": false, "parts": ["sesame bun", "chicken", "cheddar", "lettuce", "garlic sauce"]},
    "fish and chips": {"premade": false, "parts": ["battered cod", "fries", "tartar sauce"]},
    "tofu bowl": {"premade": false, "parts": ["rice", "tofu", "peanuts", "chili crisp"]},

    "battered cod": {"premade": false, "parts": ["cod", "flour"], "equipment": ["fryer"]},
    "grilled cod": {"premade": false, "parts": ["cod"], "equipment": ["grill"]},
    "fries": {"premade": false, "parts": ["potato"], "equipment": ["fryer"]},
    "side salad": {"premade": false, "parts": ["lettuce", "croutons"]},

    "garlic sauce": {"premade": true, "parts": ["butter", "garlic", "mayonnaise"]},
    "tartar sauce": {"premade": true, "parts": ["mayonnaise", "capers"]},
    "mayonnaise": {"premade": true, "parts": ["egg yolk", "dijon"]},
    "pesto": {"premade": true, "parts": ["basil", "parmesan", "walnuts"]},

    "basil": {"allergens": []},
    "butter": {"allergens": ["milk"]},
    "capers": {"allergens": []},
    "cheddar": {"allergens": ["milk"]},
    "chicken": {"allergens": [], "equipment": ["grill"]},
    "chili crisp": {"allergens": ["soy"], "incomplete": true},
    "cod": {"allergens": ["fish"]},
    "croutons": {"allergens": ["gluten"]},
    "dijon": {"allergens": ["mustard"]},
    "egg yolk": {"allergens": ["egg"]},
    "flour": {"allergens": ["gluten"]},
    "garlic": {"allergens": []},
    "lettuce": {"allergens": []},
    "parmesan": {"allergens": ["milk"]},
    "peanuts": {"allergens": ["peanut"]},
    "potato": {"allergens": []},
    "rice": {"allergens": []},
    "rice bun": {"allergens": ["egg"]},
    "sesame bun": {"allergens": ["gluten", "sesame"]},
    "tofu": {"allergens": ["soy"]},
    "walnuts": {"allergens": ["tree nuts"]}
  }
}
