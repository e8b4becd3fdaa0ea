// What main does with a bad command line or file. The other tests that run it are in scenes/.
import server/scenarios { run_command }
import ./model { refused }
import ./scenes/harness { run_program, with_files }
import ./scenes/restaurants { bistro, diner }

test "an order that isn't on the menu gets no answer" with scenarios {
  with_files(diner(), () => {
    expect run_program("order pie") == refused(`there's no dish called "pie"`)
    expect run_program("order 'tofu bowl' dry") == refused(`tofu bowl has no modifier "dry"`)
  })
}

test "a file that's missing or wrong is refused by name" with scenarios {
  with_files(diner(), () => {
    scenarios.write_file("empty", "\{}")
    scenarios.write_file("bare", `{"allergens": ["milk"], "foods": {}}`)
    expect run_command("order a --menu x --kitchen kitchen")
      == refused(`"x": no such file or folder`)
    expect run_command("order a --menu empty --kitchen kitchen")
      == refused("empty: flags has to be a list of names")
    expect run_command("order a --menu menu --kitchen empty")
      == refused(`empty: "allergens": is needed`)
    expect run_command("order a --menu menu --kitchen bare")
      == refused(`bare: the menu has "egg", which isn't listed in "allergens"`)
  })
}

test "avoid gives no answer to a bad command line" with scenarios {
  with_files(bistro(), () => {
    expect run_program("avoid")
      == refused("too few arguments for ALLERGENS...: expected at least 1 (see --help)")
    expect run_program("avoid ' '") == refused(`the kitchen declares no allergen called " "`)
    expect run_program("avoid milk --most 9") == refused("--most must be 0 to 8 (see --help)")
    expect run_program("avoid milk --most -1") == refused("--most must be 0 to 8 (see --help)")
    expect run_program("avoid milk --most few")
      == refused("--most has to be an integer (see --help)")
    expect run_program("avoid milk --with NOCRM") == refused("--with needs --dish (see --help)")
    expect run_program("avoid milk --dish tart") == refused(`there's no dish called "tart"`)
    expect run_program("avoid milk --dish pie --with OIL") == refused(`pie has no modifier "OIL"`)
  })
}
