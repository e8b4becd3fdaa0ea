// All three commands on generated restaurants: first beside the model, and then rule by rule.
import server/scenarios { run_command }
import ../cafe { Cafe, Code }
import ../model { Ticket }
import ./harness { lines_under, run_program, with_files }
import ./restaurants { cafe_files }

type Codes = List<Code> where it.size <= 8
type FewCodes = List<Code> where it.size <= 3
type Most = Int where 0 <= it <= 8

// The allergens on a report's "new:" line, with or without a question mark.
fn warnings_in(report: Str) -> List<Text> {
  cafe.Allergen.all
    .map(allergen => "{allergen.name}")
    .filter(allergen => report.lines()[2].contains(allergen))
}

// If any lines show a route after `lead`, those are all real, and name each food on any real route.
fn expect_every_holder(lines: [Text], lead: Str, real: [Text]) {
  shown = lines.filter_map(line => line.cut_text(lead).1.map(place => "{place}"))
  if shown.is_empty() { return }
  expect shown.filter(place => not real.has(place)) == []
  for food in cafe.Food.all {
    expect shown.any(place => place.contains(food.name))
      == real.any(place => place.contains(food.name))
  }
}

test "order prints just what a plain model does" (generated: Cafe, codes: Codes) with scenarios {
  with_files(cafe_files(generated), () => {
    for dish in cafe.dishes {
      for count in 0..=codes.size {
        keyed = codes[..count].map(code => code.name).join(" ")
        expect run_program("order {dish.name} {keyed}")
          == Ticket { cafe: generated, dish, codes: codes[..count] }.answer()
      }
    }
  })
}

test "compare prints just what a plain model does" (generated: Cafe) with scenarios {
  with_files(cafe_files(generated), () => {
    expect run_program("compare")
      == model.survey(generated, cafe.dishes, is_differences_only: false)
    expect run_program("compare sauce burger --differences")
      == model.survey(generated, [:sauce, :burger], is_differences_only: true)
    expect run_program("compare sauce")
      == model.survey(generated, [:sauce], is_differences_only: false)
  })
}

test "avoid prints just what a plain model does" (
  generated: Cafe,
  avoided: [cafe.Allergen; 2],
  wanted: FewCodes,
  most: Most,
) with scenarios {
  names = avoided.map(allergen => "{allergen.name}")
  plain = cafe.dishes.map(dish => Ticket { cafe: generated, dish, codes: [] })
  keyed = wanted.map(code => "--with {code.name}").join(" ")
  with_files(cafe_files(generated), () => {
    expect run_program("avoid {names.join(" ")}") == model.avoid(plain, names, most: 4)
    for ticket in plain {
      expect run_program("avoid {names[0]} --most {most} --dish {ticket.dish.name} {keyed}")
        == model.avoid([Ticket { ..ticket, codes: wanted }], names[..1], most)
    }
  })
}

// This only reads what's printed, so it can't share a mistake with the model.
test "each warning that differs from the plain dish's has a source" (generated: Cafe)
    with scenarios {
  with_files(cafe_files(generated), () => {
    for dish in cafe.dishes {
      stdout = run_program("compare {dish.name}").stdout
      reports = stdout.split_text("\n\n").filter(report => report.starts_with(dish.name))
      plain = warnings_in(reports[0])
      for report in reports {
        changed = warnings_in(report)
        for allergen in plain + changed {
          if plain.has(allergen) == changed.has(allergen) { continue }
          reason: List<Str> = if not changed.has(allergen) {
            ["took away"]
          } else if report.lines()[2].contains("{allergen}?") {
            ["the old flag", "took away"]
          } else {
            ["    from "]
          }

          expect lines_under(report, allergen)
            .any(line => reason.any(words => line.contains(words)))
        }
      }
    }
  })
}

// This asks the program what each food would bring, so it can't share a mistake with the model.
test "no warning that a food would bring goes without a line" (generated: Cafe, codes: Codes)
    with scenarios {
  with_files(cafe_files(generated), () => {
    for dish in cafe.dishes {
      report = run_program("order {dish.name} {codes.map(code => code.name).join(" ")}").stdout
      for food in [dish] + codes.filter_map(code => generated.change(code).adds) {
        alone = `{"flags": [], "dishes": {"` + food.name + `": {"flags": []}}}`
        scenarios.write_file("alone", alone)
        brought = run_command("order {food.name} --menu alone --kitchen kitchen").stdout
        for allergen in warnings_in(brought) {
          expect lines_under(report, allergen)
            .any(line => line.starts_with("    from ") or line.contains("took away"))
          expect warnings_in(report).has(allergen) or not report.contains("INCOMPLETE")
        }
      }
    }
  })
}

// This doesn't depend on which routes the model would choose to show.
test "every recipe that holds a source is named, by a real route" (generated: Cafe, codes: Codes)
    with scenarios {
  with_files(cafe_files(generated), () => {
    for count in 0..=codes.size {
      ticket = Ticket { cafe: generated, dish: :burger, codes: codes[..count] }
      report = run_program("order burger {ticket.codes.map(code => code.name).join(" ")}").stdout
      gaps = report.lines().filter(line => not line.contains("modifier")).map(line => "{line}")
      expect_every_holder(gaps, "is missing for ", ticket.every_place(none, is_whole: false))

      for allergen in cafe.Allergen.all {
        lines = lines_under(report, allergen.name)
        expect_every_holder(lines, "from ", ticket.every_place(allergen, is_whole: false))

        var lost = ticket.every_place(allergen, is_whole: true)
        unknown = ", whose information is missing"
        if lines.any(line => line.ends_with(unknown)) {
          lost.append(ticket.every_place(none, is_whole: true).map(place => place + unknown))
        }

        expect_every_holder(lines, "took away ", lost)
      }
    }
  })
}

// The proof of this takes for granted that the Python raises the same flags in any sequence.
test "the new warnings are the same in any sequence" (generated: Cafe, codes: Codes)
    with scenarios {
  with_files(cafe_files(generated), () => {
    new_lines = [codes, codes.reversed(), codes.sorted_by(code => Int(code))].map(sequence => {
      keyed = sequence.map(code => code.name).join(" ")
      "{run_program("order burger {keyed}").stdout.lines()[2]}"
    })

    expect new_lines.all(line => line.starts_with("  new: ") and line == new_lines[0])
  })
}

test "leaving out whether a food is premade is refused, or else changes no warning" (
  generated: Cafe,
  is_silent: [Bool; 6],
  codes: Codes,
) with scenarios {
  silent = cafe.Food.all.filter(food => is_silent[Int(food)] and generated.parts(food).is_empty())
  refusals = model.refusals_of_silence(generated, silent)
  with_files(cafe_files(generated), () => {
    for command in ["order burger {codes.map(code => code.name).join(" ")}", "avoid fish"] {
      scenarios.write_file("kitchen", generated.kitchen_file())
      told = run_program(command)
      scenarios.write_file("kitchen", generated.kitchen_file(silent))
      untold = run_program(command)
      if refusals.is_empty() {
        expect untold.exit_code == told.exit_code
        expect untold.stdout.replace(" (premade)", "") == told.stdout.replace(" (premade)", "")
      } else {
        expect refusals.has(untold)
      }
    }
  })
}
