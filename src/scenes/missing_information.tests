// Orders with a food that isn't fully known, or a modifier that doesn't say what it does.
import server/scenarios { CommandResult }
import ../model { refused }
import ./harness { Files, edit_file, run_program, with_files }
import ./restaurants { canteen, diner, steak_and_sides, steakhouse }

fn mark_well_done() {
  edit_file("menu", `"well done"`, `"well done", "changes_no_food": true`)
}

fn override_well_done(fields: Str) {
  edit_file("menu", `"WDONE"]`, `"WDONE"], "overrides": {"WDONE": ` + fields + "}")
}

test "missing information makes the result incomplete" with scenarios {
  stdout = """
    tofu bowl + no peanuts
      old: soy
      new: peanut?, soy (INCOMPLETE)
      INCOMPLETE, so there may be other allergens
        information is missing for tofu bowl > chili crisp
      peanut: unconfirmed, as the missing information may hide a source
        "no peanuts" took away tofu bowl > peanuts
        the old flag was cleared by "no peanuts"
      soy: kept
        from tofu bowl > tofu
        from tofu bowl > chili crisp

    """
  with_files(diner(), () => {
    expect run_program("order 'tofu bowl' NONUT") == CommandResult { exit_code: 1, stdout }
    expect run_program("order 'tofu bowl' NONUT mild").exit_code == 0
  })
}

test "a dish with no recipe has allergens that aren't known" with scenarios {
  stdout = """
    special + no cheese
      old: none
      new: not known (INCOMPLETE)
      "no cheese" finds no cheddar to remove
      INCOMPLETE, so there may be other allergens
        information is missing for special

    """
  with_files(canteen(), () => {
    expect run_program("order special NOCHZ") == CommandResult { exit_code: 1, stdout }
  })
}

test "an added food's warning isn't lifted while information is missing" with scenarios {
  stdout = """
    steak + add satay + no peanuts
      old: none
      new: peanut? (INCOMPLETE)
      INCOMPLETE, so there may be other allergens
        information is missing for satay > satay sauce
      peanut: unconfirmed, as the missing information may hide a source
        "no peanuts" took away satay > peanuts

    """
  with_files(steak_and_sides(), () => {
    expect run_program("order steak 'add satay' 'no peanuts'")
      == CommandResult { exit_code: 1, stdout }
    expect run_program("compare --differences").stdout.contains(stdout)
  })
}

test "a warning that leaves with an unknown food says where it went" with scenarios {
  menu = """
    \{
      "flags": ["sesame"],
      "modifiers": \{"DRY": \{"label": "no sauce", "remove": "sauce", "minus": ["sesame"]}},
      "dishes": \{"noodles": \{"flags": ["sesame"], "modifiers": ["DRY"]}}
    }
    """
  kitchen =
    `{"allergens": ["sesame"], "foods": {"noodles": {"premade": false, "parts": ["sauce"]}}}`
  stdout = """
    noodles + no sauce
      old: none
      new: none
      sesame: removed
        "no sauce" took away noodles > sauce, whose information is missing

    """
  with_files(Files { menu, kitchen }, () => {
    expect run_program("order noodles").stdout.lines()[2] == "  new: sesame? (INCOMPLETE)"
    expect run_program("order noodles DRY") == CommandResult { stdout }
    expect run_program("compare").stdout.contains(stdout)
  })
}

test "a dish's warning that's only in doubt leaves with its unknown sauce" with scenarios {
  stdout = """
    satay + no sauce
      old: none
      new: none
      peanut: removed
        "no sauce" took away satay > satay sauce, whose information is missing

    """
  with_files(canteen(), () => {
    expect run_program("order satay DRY") == CommandResult { stdout }
  })
}

test "an added food brings just the allergens that the kitchen gives it" with scenarios {
  stdout = """
    rice + add satay + no sauce
      old: none
      new: none

    """
  with_files(canteen(), () => {
    expect run_program("order rice SATAY DRY") == CommandResult { stdout }
  })
}

test "a modifier that names no food makes the result incomplete" with scenarios {
  stdout = """
    steak plate + add shrimp
      old: gluten, milk
      new: gluten, milk (INCOMPLETE)
      INCOMPLETE, so there may be other allergens
        information is missing for modifier "add shrimp"
      gluten: kept
        from steak plate > toast > bread
      milk: kept
        from steak plate > toast > butter
        from steak plate > mash > butter

    """
  with_files(steakhouse(), () => {
    expect run_program("order 'steak plate' 'add shrimp'") == CommandResult { exit_code: 1, stdout }
  })
}

test "compare calls just the orders with an undescribed modifier incomplete" with scenarios {
  stdout = """
    steak plate + add shrimp
      old: gluten, milk
      new: gluten, milk (INCOMPLETE)
      INCOMPLETE, so there may be other allergens
        information is missing for modifier "add shrimp"

    steak plate + no butter + add shrimp
      old: gluten
      new: gluten, milk? (INCOMPLETE)
      INCOMPLETE, so there may be other allergens
        information is missing for modifier "add shrimp"
      milk: unconfirmed, as the missing information may hide a source
        "no butter" took away steak plate > toast > butter
        "no butter" took away steak plate > mash > butter
        the old flag was cleared by "no butter"

    steak plate + add shrimp + well done
      old: gluten, milk
      new: gluten, milk (INCOMPLETE)
      INCOMPLETE, so there may be other allergens
        information is missing for modifier "add shrimp"

    7 orders compared
      0 where the old routine wrongly removed a warning
      0 where it missed one
      0 where it gave one that nothing carries
      3 incomplete

    """
  with_files(steakhouse(), () => {
    mark_well_done()
    expect run_program("compare --differences") == CommandResult { exit_code: 1, stdout }
  })
}

test "a dish can mark a modifier as changing no food" with scenarios {
  stdout = """
    steak plate + well done
      old: gluten, milk
      new: gluten, milk
      gluten: kept
        from steak plate > toast > bread
      milk: kept
        from steak plate > toast > butter
        from steak plate > mash > butter

    """
  with_files(steakhouse(), () => {
    override_well_done(`{"changes_no_food": true}`)
    expect run_program("order 'steak plate' 'well done'") == CommandResult { stdout }
  })
}

test "an undescribed modifier is listed once, after the foods that lack information"
    with scenarios {
  stdout = """
    steak plate + add shrimp + add shrimp
      old: gluten, milk
      new: gluten, milk (INCOMPLETE)
      INCOMPLETE, so there may be other allergens
        information is missing for steak plate > toast > herb butter (premade) > seasoning
        information is missing for steak plate > mash > herb butter (premade) > seasoning
        information is missing for modifier "add shrimp"
      gluten: kept
        from steak plate > toast > bread
      milk: kept
        from steak plate > toast > herb butter (premade) > butter
        from steak plate > mash > herb butter (premade) > butter

    """
  with_files(steakhouse(), () => {
    herb_butter = `"herb butter": {"premade": true, "parts": ["butter", "seasoning"]}`
    edit_file("kitchen", `"bread", "butter"`, `"bread", "herb butter"`)
    edit_file("kitchen", `"potato", "butter"]}`, `"potato", "herb butter"]}, ` + herb_butter)
    expect run_program("order 'steak plate' 'add shrimp' SHRMP")
      == CommandResult { exit_code: 1, stdout }
  })
}

test "a modifier can't both add a food and change none" with scenarios {
  with_files(steakhouse(), () => {
    mark_well_done()
    override_well_done(`{"add": "butter"}`)
    expect run_program("order 'steak plate'")
      == refused("menu: steak plate: WDONE has changes_no_food, but removes or adds a food")
  })
}
