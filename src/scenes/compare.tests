// Which orders `compare` lists, what it counts and how it exits.
import server/scenarios { CommandResult }
import ../model { refused }
import ./harness { run_program, with_files }
import ./restaurants { canteen, diner }

fn headings(output: Str) -> List<Text> {
  output.lines()
    .filter(line => not line.is_empty() and not line.starts_with(" "))
    .map(line => "{line}")
}

test "compare tries a dish plain, with each modifier and with each pair" with scenarios {
  with_files(diner(), () => {
    result = run_program("compare 'tofu bowl'")
    expect result.exit_code == 1
    expect headings(result.stdout) == [
      "tofu bowl",
      "tofu bowl + no peanuts",
      "tofu bowl + no chili crisp",
      "tofu bowl + no peanuts + no chili crisp",
      "4 orders compared",
    ]
  })
}

test "a pair is listed in both sequences only if the old routine tells them apart" with scenarios {
  with_files(diner(), () => {
    listed = headings(run_program("compare 'chicken sandwich'").stdout)
    expect listed.has("chicken sandwich + no cheese + add pesto")
    expect listed.has("chicken sandwich + add pesto + no cheese")
    expect listed.has("chicken sandwich + no cheese + no sauce")
    expect not listed.has("chicken sandwich + no sauce + no cheese")
  })
}

test "a removal that's meant for the dish leaves an added food alone" with scenarios {
  stdout = """
    toast
      old: gluten, milk
      new: gluten, milk

    toast + no butter
      old: gluten
      new: gluten
      milk: removed
        "no butter" took away toast > butter

    toast + add mash
      old: gluten, milk
      new: gluten, milk

    toast + no butter + add mash
      old: gluten, milk
      new: gluten, milk
      "no butter" CAN'T REMOVE butter, as the order also adds mash

    toast + add mash + no butter
      old: gluten
      new: gluten, milk
      "no butter" CAN'T REMOVE butter, as the order also adds mash
      milk: WRONGLY REMOVED by the old routine
        from mash > butter
        the old flag was cleared by "no butter"

    5 orders compared
      1 where the old routine wrongly removed a warning
      0 where it missed one
      0 where it gave one that nothing carries
      0 incomplete

    """
  with_files(canteen(), () => {
    expect run_program("compare toast") == CommandResult { exit_code: 1, stdout }
  })
}

test "compare takes every dish that's named" with scenarios {
  with_files(diner(), () => {
    expect run_program("compare 'chicken sandwich' 'fish and chips' 'tofu bowl'")
      == run_program("compare")
  })
}

test "compare prints nothing if any dish isn't on the menu" with scenarios {
  with_files(diner(), () => {
    expect run_program("compare 'tofu bowl' pie") == refused(`there's no dish called "pie"`)
  })
}

test "--differences leaves out the orders that agree, and still counts them" with scenarios {
  with_files(diner(), () => {
    expect headings(run_program("compare 'tofu bowl' --differences").stdout)
      == ["tofu bowl", "tofu bowl + no peanuts", "4 orders compared"]
    expect run_program("compare --differences").stdout.lines().last_items(5) == [
      "37 orders compared",
      "  19 where the old routine wrongly removed a warning",
      "  11 where it missed one",
      "  0 where it gave one that nothing carries",
      "  2 incomplete",
    ]
  })
}

test "a needless old warning is a difference, but not a danger" with scenarios {
  stdout = """
    rice
      old: soy
      new: none
      soy: dropped, as nothing that's left carries it
        the old flag is on the dish's menu entry

    1 order compared
      0 where the old routine wrongly removed a warning
      0 where it missed one
      1 where it gave one that nothing carries
      0 incomplete

    """
  with_files(diner(), () => {
    scenarios.write_file("menu", `{"flags": ["soy"], "dishes": {"rice": {"flags": ["soy"]}}}`)
    expect run_program("compare --differences") == CommandResult { stdout }
  })
}

test "a wrongly removed warning or a missed one is a danger by itself" with scenarios {
  with_files(diner(), () => {
    expect run_program("compare 'chicken sandwich'").exit_code == 1
    scenarios.write_file("menu", `{"flags": [], "dishes": {"tofu": {"flags": []}}}`)
    expect run_program("compare").exit_code == 1
  })
}
