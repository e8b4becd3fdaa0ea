// The restaurants that the scenes are set in.
import ../cafe { Cafe }
import ../samples
import ./harness { Files }

// The one in examples/.
pub fn diner() -> Files {
  Files { menu: samples.menu_json.utf8_lossy(), kitchen: samples.kitchen_json.utf8_lossy() }
}

// One that's generated.
pub fn cafe_files(generated: Cafe) -> Files {
  Files { menu: generated.menu_file(), kitchen: generated.kitchen_file() }
}

// Its toast and its mash share butter, and two of its modifiers name no food.
pub fn steakhouse() -> Files {
  menu = """
    \{
      "flags": ["gluten", "milk"],
      "modifiers": \{
        "NOBTR": \{"label": "no butter", "remove": "butter", "minus": ["milk"]},
        "SHRMP": \{"label": "add shrimp"},
        "WDONE": \{"label": "well done"}
      },
      "dishes": \{
        "steak plate": \{"flags": ["gluten", "milk"], "modifiers": ["NOBTR", "SHRMP", "WDONE"]}
      }
    }
    """
  kitchen = """
    \{
      "allergens": ["gluten", "milk", "shellfish"],
      "foods": \{
        "steak plate": \{"premade": false, "parts": ["steak", "toast", "mash"]},
        "toast": \{"premade": false, "parts": ["bread", "butter"]},
        "mash": \{"premade": false, "parts": ["potato", "butter"]},
        "steak": \{"allergens": []},
        "bread": \{"allergens": ["gluten"]},
        "butter": \{"allergens": ["milk"]},
        "potato": \{"allergens": []}
      }
    }
    """
  Files { menu, kitchen }
}

// For a guest who avoids milk, each of its three dishes gets a different answer.
pub fn bistro() -> Files {
  menu = """
    \{
      "flags": ["egg", "gluten", "milk", "peanut"],
      "modifiers": \{
        "NOMASH": \{"label": "no mash", "remove": "mash", "minus": ["milk"]},
        "NOTOAST": \{"label": "no toast", "remove": "toast", "minus": ["gluten"]},
        "NOBTR": \{"label": "no butter", "remove": "butter", "minus": ["milk"]},
        "OIL": \{"label": "oil for butter", "remove": "butter", "add": "olive oil"},
        "HERB": \{"label": "herb butter", "remove": "butter", "add": "herb butter"},
        "NOCRM": \{"label": "no cream", "remove": "cream", "minus": ["milk"]},
        "SHRIMP": \{"label": "add shrimp"},
        "WELL": \{"label": "well done", "changes_no_food": true}
      },
      "dishes": \{
        "steak plate": \{
          "flags": ["gluten", "milk"],
          "modifiers": ["NOMASH", "NOTOAST", "HERB", "OIL", "NOBTR", "SHRIMP", "WELL"]
        },
        "soup": \{"flags": ["milk"], "modifiers": ["NOCRM"]},
        "pie": \{"flags": ["gluten", "milk"], "modifiers": ["NOCRM", "NOBTR"]}
      }
    }
    """
  kitchen = """
    \{
      "allergens": ["egg", "gluten", "milk", "peanut"],
      "foods": \{
        "steak plate": \{"premade": false, "parts": ["steak", "toast", "mash"]},
        "toast": \{"premade": false, "parts": ["bread", "butter"]},
        "mash": \{"premade": false, "parts": ["potato", "butter"]},
        "herb butter": \{"premade": false, "parts": ["butter", "parsley"]},
        "soup": \{"premade": false, "parts": ["stock", "cream"]},
        "pie": \{"premade": false, "parts": ["pastry", "cream"]},
        "pastry": \{"premade": true, "parts": ["flour", "butter"]},
        "steak": \{"allergens": []},
        "potato": \{"allergens": []},
        "parsley": \{"allergens": []},
        "olive oil": \{"allergens": []},
        "bread": \{"allergens": ["gluten"]},
        "flour": \{"allergens": ["gluten"]},
        "butter": \{"allergens": ["milk"]},
        "cream": \{"allergens": ["milk"]}
      }
    }
    """
  Files { menu, kitchen }
}

// Its dishes are cooked on shared equipment, which several modifiers skip.
pub fn chip_shop() -> Files {
  menu = """
    \{
      "flags": ["egg", "fish", "gluten", "milk", "soy"],
      "modifiers": \{
        "GRILL": \{
          "label": "grilled fish", "remove": "battered cod", "add": "grilled cod", "minus": ["gluten"]
        },
        "NOFRY": \{"label": "no fries", "remove": "fries"},
        "FRIES": \{"label": "add fries", "add": "fries"},
        "SAUTE": \{"label": "add pan fries", "add": "fries", "skip": "fryer"},
        "PAN": \{"label": "clean pan", "skip": "fryer", "changes_no_food": true},
        "OWN": \{"label": "cook separately", "skip": "fryer", "changes_no_food": true}
      },
      "dishes": \{
        "fish and chips": \{
          "flags": ["egg", "fish", "gluten"], "modifiers": ["GRILL", "PAN", "OWN", "NOFRY"]
        },
        "stir-fry": \{"flags": ["soy"], "modifiers": ["PAN"], "overrides": \{"PAN": \{"skip": "wok"}}},
        "steak": \{"flags": ["milk"], "modifiers": ["FRIES", "SAUTE", "PAN"]}
      }
    }
    """
  kitchen = """
    \{
      "allergens": ["egg", "fish", "gluten", "milk", "shellfish", "soy"],
      "equipment": \{
        "fryer": \{"allergens": ["fish", "gluten", "shellfish"]},
        "grill": \{"allergens": ["milk"]},
        "wok": \{"allergens": ["shellfish"], "incomplete": true}
      },
      "foods": \{
        "fish and chips": \{"premade": false, "parts": ["battered cod", "fries", "tartar sauce"]},
        "stir-fry": \{"premade": false, "parts": ["tofu"], "equipment": ["wok"]},
        "steak": \{"allergens": [], "equipment": ["grill"]},
        "battered cod": \{"premade": false, "parts": ["cod", "flour"], "equipment": ["fryer"]},
        "grilled cod": \{"premade": false, "parts": ["cod"], "equipment": ["grill"]},
        "fries": \{"premade": false, "parts": ["potato"], "equipment": ["fryer"]},
        "tartar sauce": \{"premade": true, "parts": ["egg yolk"]},
        "cod": \{"allergens": ["fish"]},
        "flour": \{"allergens": ["gluten"]},
        "potato": \{"allergens": []},
        "egg yolk": \{"allergens": ["egg"]},
        "tofu": \{"allergens": ["soy"]}
      }
    }
    """
  Files { menu, kitchen }
}

// Its menu says "dairy" where its recipes say "milk".
pub fn deli() -> Files {
  menu = """
    \{
      "flags": ["dairy", "gluten", "lupin"],
      "modifiers": \{
        "NOCHZ": \{"label": "no cheese", "remove": "cheddar", "minus": ["dairy"]},
        "NOSAU": \{"label": "no sauce", "remove": "garlic sauce"}
      },
      "dishes": \{"sandwich": \{"flags": ["dairy", "gluten"], "modifiers": ["NOCHZ", "NOSAU"]}}
    }
    """
  kitchen = """
    \{
      "allergens": ["dairy", "gluten", "lupin", "milk"],
      "foods": \{
        "sandwich": \{"premade": false, "parts": ["bun", "cheddar", "garlic sauce"]},
        "garlic sauce": \{"premade": true, "parts": ["butter", "garlic"]},
        "bun": \{"allergens": ["gluten"]},
        "cheddar": \{"allergens": ["milk"]},
        "butter": \{"allergens": ["milk"]},
        "garlic": \{"allergens": []}
      }
    }
    """
  Files { menu, kitchen }
}

// All its allergens come with the sides that can be added. The satay sauce has no entry.
pub fn steak_and_sides() -> Files {
  menu = """
    \{
      "flags": ["milk", "peanut"],
      "modifiers": \{
        "TOAST": \{"label": "add toast", "add": "toast"},
        "MASH": \{"label": "add mash", "add": "mash"},
        "DRY": \{"label": "dry toast", "remove": "butter"},
        "SATAY": \{"label": "add satay", "add": "satay"},
        "NONUT": \{"label": "no peanuts", "remove": "peanuts"}
      },
      "dishes": \{"steak": \{"flags": [], "modifiers": ["TOAST", "MASH", "DRY", "SATAY", "NONUT"]}}
    }
    """
  kitchen = """
    \{
      "allergens": ["milk", "peanut"],
      "foods": \{
        "steak": \{"allergens": []},
        "toast": \{"premade": false, "parts": ["rice bread", "butter"]},
        "mash": \{"premade": false, "parts": ["potato", "butter"]},
        "satay": \{"premade": false, "parts": ["peanuts", "satay sauce"]},
        "rice bread": \{"allergens": []},
        "potato": \{"allergens": []},
        "butter": \{"allergens": ["milk"]},
        "peanuts": \{"allergens": ["peanut"]}
      }
    }
    """
  Files { menu, kitchen }
}

// Each of its small dishes shows one rule. The special and the satay sauce have no entry.
pub fn canteen() -> Files {
  menu = """
    \{
      "flags": ["gluten", "milk", "peanut", "sesame", "soy"],
      "modifiers": \{
        "NOCHZ": \{"label": "no cheese", "remove": "cheddar", "minus": ["milk"]},
        "NOBTR": \{"label": "no butter", "remove": "butter", "minus": ["milk"]},
        "MASH": \{"label": "add mash", "add": "mash", "plus": ["milk"]},
        "HERB": \{"label": "herb butter", "remove": "butter", "add": "herb butter"},
        "NOTOFU": \{"label": "no tofu", "remove": "tofu"},
        "GREEN": \{"label": "add parsley", "add": "parsley", "plus": ["sesame"]},
        "PAN": \{"label": "clean pan", "skip": "fryer", "changes_no_food": true},
        "SATAY": \{"label": "add satay", "add": "satay", "plus": ["peanut"]},
        "DRY": \{"label": "no sauce", "remove": "satay sauce", "minus": ["peanut"]}
      },
      "dishes": \{
        "sandwich": \{"flags": ["gluten", "milk"], "modifiers": ["NOCHZ", "NOBTR"]},
        "toast": \{"flags": ["gluten", "milk"], "modifiers": ["NOBTR", "MASH"]},
        "mash": \{"flags": ["milk"], "modifiers": ["HERB"]},
        "tofu bowl": \{"flags": ["soy"], "modifiers": ["NOTOFU", "GREEN"]},
        "satay": \{"flags": ["peanut"], "modifiers": ["DRY"]},
        "special": \{"flags": [], "modifiers": ["NOCHZ"]},
        "basket": \{"flags": [], "modifiers": ["PAN"]},
        "rice": \{"flags": [], "modifiers": ["SATAY", "DRY"]}
      }
    }
    """
  kitchen = """
    \{
      "allergens": ["gluten", "milk", "peanut", "sesame", "shellfish", "soy"],
      "equipment": \{"fryer": \{"allergens": ["shellfish"]}},
      "foods": \{
        "sandwich": \{"premade": false, "parts": ["bread", "cheddar", "garlic sauce"]},
        "garlic sauce": \{"premade": true, "parts": ["butter", "garlic"]},
        "toast": \{"premade": false, "parts": ["bread", "butter"]},
        "mash": \{"premade": false, "parts": ["potato", "butter"]},
        "herb butter": \{"premade": false, "parts": ["butter", "parsley"]},
        "tofu bowl": \{"premade": false, "parts": ["rice", "tofu"]},
        "satay": \{"premade": false, "parts": ["chicken", "satay sauce"]},
        "basket": \{"premade": false, "parts": ["fries", "crisps", "onion dip"]},
        "fries": \{"premade": false, "parts": ["potato"], "equipment": ["fryer"]},
        "crisps": \{"allergens": [], "premade": true, "equipment": ["fryer"]},
        "onion dip": \{"premade": true, "parts": ["fried onion"]},
        "fried onion": \{"allergens": [], "premade": false, "equipment": ["fryer"]},
        "bread": \{"allergens": ["gluten"]},
        "cheddar": \{"allergens": ["milk"]},
        "butter": \{"allergens": ["milk"]},
        "tofu": \{"allergens": ["soy"]},
        "garlic": \{"allergens": []},
        "potato": \{"allergens": []},
        "parsley": \{"allergens": []},
        "rice": \{"allergens": []},
        "chicken": \{"allergens": []}
      }
    }
    """
  Files { menu, kitchen }
}
