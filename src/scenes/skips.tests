// Modifiers that have the cook use a clean pan in place of shared equipment.
import server/scenarios { CommandResult }
import ../model { refused }
import ./harness { Files, edit_file, lines_under, run_program, with_files }
import ./restaurants { canteen, chip_shop }

test "a clean pan takes away the fryer's allergens, and leaves the food's own" with scenarios {
  stdout = """
    fish and chips + clean pan
      old: egg, fish, gluten
      new: egg, fish, gluten
      egg: kept
        from fish and chips > tartar sauce (premade) > egg yolk
      fish: kept
        from fish and chips > battered cod > cod
      gluten: kept
        from fish and chips > battered cod > flour
      shellfish: removed
        "clean pan" took away fish and chips > battered cod > shared fryer
        "clean pan" took away fish and chips > fries > shared fryer

    """
  with_files(chip_shop(), () => {
    expect run_program("order 'fish and chips' 'clean pan'") == CommandResult { stdout }
  })
}

test "a loss is put down to a removal if there is one, or else to the first skip" with scenarios {
  stdout = """
    fish and chips + cook separately + clean pan + grilled fish
      old: egg, fish
      new: egg, fish, milk
      egg: kept
        from fish and chips > tartar sauce (premade) > egg yolk
      fish: kept
        from grilled cod > cod
      gluten: removed
        "grilled fish" took away fish and chips > battered cod > shared fryer
        "cook separately" took away fish and chips > fries > shared fryer
        "grilled fish" took away fish and chips > battered cod > flour
      milk: MISSED by the old routine
        from grilled cod > shared grill
      shellfish: removed
        "grilled fish" took away fish and chips > battered cod > shared fryer
        "cook separately" took away fish and chips > fries > shared fryer

    """
  with_files(chip_shop(), () => {
    expect run_program("order 'fish and chips' 'cook separately' 'clean pan' 'grilled fish'")
      == CommandResult { stdout }
  })
}

test "a modifier's skip goes for the food that it adds" with scenarios {
  stdout = """
    steak + add pan fries
      old: milk
      new: milk
      fish: removed
        "add pan fries" took away fries > shared fryer
      gluten: removed
        "add pan fries" took away fries > shared fryer
      milk: kept
        from steak > shared grill
      shellfish: removed
        "add pan fries" took away fries > shared fryer

    """
  with_files(chip_shop(), () => {
    expect run_program("order steak 'add pan fries'") == CommandResult { stdout }
  })
}

test "a skip of equipment that isn't used gets no line" with scenarios {
  stdout = """
    steak + clean pan
      old: milk
      new: milk
      milk: kept
        from steak > shared grill

    """
  with_files(chip_shop(), () => {
    expect run_program("order steak 'clean pan'") == CommandResult { stdout }
  })
}

test "a skip has to be one name" with scenarios {
  with_files(chip_shop(), () => {
    edit_file("menu", `"clean pan", "skip": "fryer"`, `"clean pan", "skip": ["fryer", "grill"]`)
    expect run_program("order steak") == refused("menu: fish and chips: PAN: skip has to be a name")
  })
}

test "a skip has to name the equipment exactly" with scenarios {
  with_files(chip_shop(), () => {
    edit_file("menu", `"wok"`, each(`"Wok"`, `"wok "`, `"tofu"`))
    expect run_program("order stir-fry PAN").stdout.lines()[1..]
      == run_program("order stir-fry").stdout.lines()[1..]
  })
}

test "a skip doesn't say that its modifier changes no food" with scenarios {
  with_files(chip_shop(), () => {
    edit_file("menu", `"wok"`, `"wok", "changes_no_food": false`)
    result = run_program("order stir-fry PAN")
    expect result.exit_code == 1
    expect result.stdout.lines()[2..5] == [
      "  new: shellfish?, soy (INCOMPLETE)",
      "  INCOMPLETE, so there may be other allergens",
      `    information is missing for modifier "clean pan"`,
    ]
  })
}

test "compare tries a dish's own skip, which passes on no missing information" with scenarios {
  stdout = """
    stir-fry
      old: soy
      new: shellfish, soy (INCOMPLETE)
      INCOMPLETE, so there may be other allergens
        information is missing for stir-fry > shared wok
      shellfish: MISSED by the old routine
        from stir-fry > shared wok

    stir-fry + clean pan
      old: soy
      new: soy
      shellfish: removed
        "clean pan" took away stir-fry > shared wok

    2 orders compared
      0 where the old routine wrongly removed a warning
      1 where it missed one
      0 where it gave one that nothing carries
      1 incomplete

    """
  with_files(chip_shop(), () => {
    expect run_program("compare stir-fry") == CommandResult { exit_code: 1, stdout }
  })
}

test "avoid offers a clean pan" with scenarios {
  stdout = """
    fish and chips + grilled fish + clean pan: yes
      new: egg, fish, milk
    stir-fry + clean pan: yes
      new: soy
    steak: yes
      new: milk
    3 yes, 0 can't tell, 0 no

    """
  with_files(chip_shop(), () => {
    expect run_program("avoid shellfish gluten") == CommandResult { stdout }
  })
}

test "a clean pan doesn't make the cod free of fish" with scenarios {
  stdout = """
    fish and chips + clean pan: no
      has fish
        from fish and chips > battered cod > cod
    0 yes, 0 can't tell, 1 no

    """
  with_files(chip_shop(), () => {
    expect run_program("avoid fish --dish 'fish and chips' --with 'clean pan'")
      == CommandResult { exit_code: 1, stdout }
  })
}

test "a clean pan comes too late for a premade food, and for what's in one" with scenarios {
  (entry, below) = each((`"tartar sauce": {`, ""), (`"egg yolk": {`, " > egg yolk"))
  with_files(chip_shop(), () => {
    edit_file("kitchen", `"egg yolk": {`, `"egg yolk": {"premade": false, `)
    edit_file("kitchen", entry, entry + `"equipment": ["fryer"], `)
    result = run_program("order 'fish and chips' PAN")
    expect result.exit_code == 0
    expect result.stdout.lines()[2] == "  new: egg, fish, gluten, shellfish"
    expect lines_under(result.stdout, "shellfish")
      == ["    from fish and chips > tartar sauce (premade){below} > shared fryer"]
  })
}

test "a clean pan spares the fries, but not the premade foods beside them" with scenarios {
  stdout = """
    basket + clean pan
      old: none
      new: shellfish
      shellfish: MISSED by the old routine
        from basket > crisps (premade) > shared fryer
        from basket > onion dip (premade) > fried onion > shared fryer

    """
  with_files(canteen(), () => {
    expect run_program("order basket PAN") == CommandResult { stdout }
  })
}

test "chips that don't say if they're premade can't go in a clean pan" with scenarios {
  menu = """
    \{
      "flags": ["shellfish"],
      "modifiers": \{"PAN": \{"label": "clean pan", "skip": "fryer", "changes_no_food": true}},
      "dishes": \{"plate": \{"flags": [], "modifiers": ["PAN"]}}
    }
    """
  kitchen = """
    \{
      "allergens": ["shellfish"],
      "equipment": \{"fryer": \{"allergens": ["shellfish"]}, "grill": \{"allergens": []}},
      "foods": \{
        "plate": \{"premade": false, "parts": ["steak", "chips"]},
        "steak": \{"allergens": [], "equipment": ["grill"]},
        "chips": \{"allergens": [], "equipment": ["fryer"]}
      }
    }
    """
  with_files(Files { menu, kitchen }, () => {
    expect run_program(each("avoid shellfish", "order plate", "compare")) == refused(
      `kitchen: chips is cooked on "fryer", which a modifier skips, so it has to say if it's premade`
    )

    is_premade = each(true, false)
    edit_file("kitchen", `["fryer"]`, `["fryer"], "premade": ` + "{is_premade}")
    expect run_program("avoid shellfish").stdout.lines()[0]
      == if is_premade { "plate: no" } else { "plate + clean pan: yes" }
  })
}

// The steak is cooked on the grill, and doesn't say if it's premade.
test "a skip counts as some dish offers it, whichever dish is ordered" with scenarios {
  with_files(chip_shop(), () => {
    stir_fry = `"stir-fry": {"flags": ["soy"], "modifiers": ["PAN"`
    edit_file("menu", `"NOFRY": {`, `"RAW": {"label": "raw", "skip": "grill"}, "NOFRY": {`)
    expect run_program("order steak").exit_code == 0

    edit_file("menu", stir_fry, stir_fry + `, "RAW"`)
    edit_file("menu", `"wok"}`, `"wok"}, "RAW": {"skip": null}`)
    expect run_program("order steak").exit_code == 0

    (before, after) = each((`{"skip": null}`, "\{}"), (`"wok"`, `"grill"`))
    edit_file("menu", before, after)
    expect run_program("order 'fish and chips'") == refused(
      `kitchen: steak is cooked on "grill", which a modifier skips, so it has to say if it's premade`
    )
  })
}
