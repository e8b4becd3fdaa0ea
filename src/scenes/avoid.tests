// The orders that `avoid` offers, and its three answers.
import json
import server/scenarios { CommandResult }
import ../kitchen { Kitchen }
import ./harness { Files, run_program, with_files }
import ./restaurants { bistro, diner }

test "avoid offers an order of each dish, with as many modifiers as it takes" with scenarios {
  stdout = """
    chicken sandwich + no cheese + no sauce + gluten-free bun: yes
      new: egg
    fish and chips: yes
      new: egg, fish, gluten, mustard, shellfish
    tofu bowl + no chili crisp: yes
      new: peanut, soy
    3 yes, 0 can't tell, 0 no

    """
  with_files(diner(), () => {
    expect run_program("avoid milk sesame") == CommandResult { stdout }
  })
}

test "avoid has three answers, and says when the old terminal will contradict a yes"
    with scenarios {
  stdout = """
    steak plate + oil for butter: yes
      new: gluten
      the old terminal will still warn of milk
    soup + no cream: CAN'T TELL
      INCOMPLETE, so there may be other allergens
        information is missing for soup > stock
    pie: no
      has milk
        from pie > cream
        from pie > pastry (premade) > butter
    1 yes, 1 can't tell, 1 no

    """
  with_files(bistro(), () => { expect run_program("avoid milk") == CommandResult { stdout } })
}

test "allergens are keyed in loosely, and a no says where they come from" with scenarios {
  stdout = """
    chicken sandwich: no
      has egg
        from chicken sandwich > garlic sauce (premade) > mayonnaise (premade) > egg yolk
      has gluten
        from chicken sandwich > sesame bun
    fish and chips + grilled fish + salad for fries + no croutons + no sauce: yes
      new: fish
    tofu bowl + no chili crisp: yes
      new: peanut, soy
    2 yes, 0 can't tell, 1 no

    """
  with_files(diner(), () => {
    expect run_program("avoid ' Gluten' egg EGG") == CommandResult { stdout }
  })
}

test "avoid takes a sauce off so that the guest's own removal works" with scenarios {
  stdout = """
    chicken sandwich + no butter + no sauce + gluten-free bun: yes
      new: egg, milk
    1 yes, 0 can't tell, 0 no

    """
  with_files(diner(), () => {
    expect run_program("avoid sesame --dish 'Chicken Sandwich' --with 'no butter'")
      == CommandResult { stdout }
  })
}

test "a wanted modifier that names no food rules out a yes" with scenarios {
  stdout = """
    steak plate + well done + add shrimp + no toast: CAN'T TELL
      INCOMPLETE, so there may be other allergens
        information is missing for modifier "add shrimp"
    0 yes, 1 can't tell, 0 no

    """
  with_files(bistro(), () => {
    expect run_program("avoid gluten --dish 'steak plate' --with 'well done' --with 'add shrimp'")
      == CommandResult { exit_code: 1, stdout }
  })
}

test "a dish that needs more than --most gets a no, with its CAN'T REMOVE line" with scenarios {
  stdout = """
    chicken sandwich + no butter: no
      "no butter" CAN'T REMOVE butter from garlic sauce, which is premade
      has sesame
        from chicken sandwich > sesame bun
    0 yes, 0 can't tell, 1 no

    """
  with_files(diner(), () => {
    expect run_program("avoid sesame --most 1 --dish 'chicken sandwich' --with NOBTR")
      == CommandResult { exit_code: 1, stdout }
  })
}

test "avoid chooses eight of forty modifiers" with scenarios {
  cheeses = ["brie", "cheddar", "edam", "feta", "gouda", "manchego", "ricotta", "stilton"]
  var modifiers = Map<Text, Map<Text, Text>>(), foods = Map<Text, kitchen.Food>()
  for cheese in cheeses {
    for other in ["yogurt", "olives", "figs", "grapes"] {
      modifiers["{other}-{cheese}".upper_ascii()] =
        Map.of_pairs([("label", "{other} for {cheese}"), ("remove", cheese), ("add", other)])
    }

    modifiers["no-{cheese}".upper_ascii()] =
      Map.of_pairs([("label", "no {cheese}"), ("remove", cheese)])
    foods[cheese] = kitchen.Food { allergens: ["milk"] }
  }

  foods["platter"] = kitchen.Food { premade: false, parts: ["ham"] + foods.keys() }
  foods["yogurt"] = kitchen.Food { allergens: ["milk"] }
  for food in ["olives", "figs", "grapes", "ham"] { foods[food] = kitchen.Food { allergens: [] } }
  menu = """
    \{
      "flags": ["milk"],
      "modifiers": {json.encode(modifiers)},
      "dishes": \{"platter": \{"flags": ["milk"], "modifiers": {json.encode(modifiers.keys())}}}
    }
    """
  recipes = json.encode(Kitchen { allergens: ["milk"], foods })
  stdout = """
    platter + {cheeses.map(cheese => "olives for {cheese}").join(" + ")}: yes
      new: none
      the old terminal will still warn of milk
    1 yes, 0 can't tell, 0 no

    """
  with_files(Files { menu, kitchen: recipes }, () => {
    expect run_program("avoid milk --most 8") == CommandResult { stdout }
  })
}
