// What `order` says of removals, additions and substitutes.
import server/scenarios { CommandResult }
import ./harness { lines_under, run_program, with_files }
import ./restaurants { canteen, diner, steak_and_sides, steakhouse }

test "taking the cheese off leaves the milk in the sauce" with scenarios {
  stdout = """
    chicken sandwich + no cheese
      old: egg, gluten, mustard, sesame
      new: egg, gluten, milk, mustard, sesame
      egg: kept
        from chicken sandwich > garlic sauce (premade) > mayonnaise (premade) > egg yolk
      gluten: kept
        from chicken sandwich > sesame bun
      milk: WRONGLY REMOVED by the old routine
        from chicken sandwich > garlic sauce (premade) > butter
        the old flag was cleared by "no cheese"
      mustard: kept
        from chicken sandwich > garlic sauce (premade) > mayonnaise (premade) > dijon
      sesame: kept
        from chicken sandwich > sesame bun

    """
  with_files(diner(), () => {
    expect run_program("order 'Chicken Sandwich' '86 cheese'") == CommandResult { stdout }
  })
}

test "butter only leaves the premade sauce with the sauce" with scenarios {
  with_files(diner(), () => {
    stuck = run_program("order 'chicken sandwich' NOCHZ NOBTR")
    expect stuck.exit_code == 1
    expect stuck.stdout.lines()[2..4] == [
      "  new: egg, gluten, milk, mustard, sesame",
      `  "no butter" CAN'T REMOVE butter from garlic sauce, which is premade`,
    ]

    freed = run_program("order 'chicken sandwich' NOCHZ NOBTR NOSAU")
    expect freed.exit_code == 0 and freed.stdout.lines()[2] == "  new: gluten, sesame"
  })
}

test "the modifier that cleared an old flag is named, and not a later one" with scenarios {
  stdout = """
    sandwich + no cheese + no butter
      old: gluten
      new: gluten, milk
      "no butter" CAN'T REMOVE butter from garlic sauce, which is premade
      gluten: kept
        from sandwich > bread
      milk: WRONGLY REMOVED by the old routine
        from sandwich > garlic sauce (premade) > butter
        the old flag was cleared by "no cheese"

    """
  with_files(canteen(), () => {
    expect run_program("order sandwich NOCHZ NOBTR") == CommandResult { exit_code: 1, stdout }
  })
}

test "every modifier of a long order counts" with scenarios {
  with_files(diner(), () => {
    expect run_program("order 'chicken sandwich' NOCHZ PESTO NOSAU GFBUN NOBTR").stdout.lines()[..3]
      == [
        "chicken sandwich + no cheese + add pesto + no sauce + gluten-free bun + no butter",
        "  old: egg, tree nuts",
        "  new: egg, milk, tree nuts",
      ]
  })
}

test "the toast and the mash are both named for their butter" with scenarios {
  stdout = """
    steak plate + no butter
      old: gluten
      new: gluten
      gluten: kept
        from steak plate > toast > bread
      milk: removed
        "no butter" took away steak plate > toast > butter
        "no butter" took away steak plate > mash > butter

    """
  with_files(steakhouse(), () => {
    expect lines_under(run_program("order 'steak plate'").stdout, "milk")
      == ["    from steak plate > toast > butter", "    from steak plate > mash > butter"]
    expect run_program("order 'steak plate' 'no butter'") == CommandResult { stdout }
  })
}

test "the cook is told to leave the butter out of each added food" with scenarios {
  stdout = """
    steak + add toast + add mash + dry toast
      old: none
      new: none
      milk: removed
        "dry toast" took away toast > butter
        "dry toast" took away mash > butter

    """
  with_files(steak_and_sides(), () => {
    expect run_program("order steak 'add toast' 'add mash' 'dry toast'") == CommandResult { stdout }
  })
}

test "a substitute keeps its own butter, with no CAN'T REMOVE line" with scenarios {
  stdout = """
    mash + herb butter
      old: milk
      new: milk
      milk: kept
        from herb butter > butter

    """
  with_files(canteen(), () => {
    expect run_program("order mash HERB") == CommandResult { stdout }
  })
}

test "an old flag that nothing carries is dropped, and says what set it" with scenarios {
  stdout = """
    tofu bowl + no tofu + add parsley
      old: sesame, soy
      new: none
      sesame: dropped, as nothing that's left carries it
        the old flag was set by "add parsley"
      soy: dropped, as nothing that's left carries it
        "no tofu" took away tofu bowl > tofu
        the old flag is on the dish's menu entry

    """
  with_files(canteen(), () => {
    expect run_program("order 'tofu bowl' NOTOFU GREEN") == CommandResult { stdout }
  })
}
