// The names that a kitchen may give its allergens, and those that a guest may ask about.
import server/scenarios { CommandResult }
import ../model { refused }
import ./harness { Files, edit_file, run_program, with_files }
import ./restaurants { bistro, deli, steakhouse }

test "a kitchen can't declare an allergen called None, or a blank one" with scenarios {
  (name, command) = each(("None", "order 'steak plate'"), (" ", "compare"))
  with_files(steakhouse(), () => {
    edit_file("kitchen", `"shellfish"`, "\"shellfish\", \"{name}\"")
    edit_file(
      "kitchen",
      `"steak": {"allergens": [`,
      `"steak": {"allergens": [` + each("\"{name}\"", ""),
    )
    advice = `Write "allergens": [] to say that there are none`
    expect run_program(command)
      == refused("kitchen: an allergen can't be called \"{name}\". {advice}")
  })
}

test "a kitchen can't declare milk twice, once with a zero-width space" with scenarios {
  with_files(deli(), () => {
    edit_file("kitchen", `"lupin"`, `"lupin", "milk\u200b"`)
    edit_file("kitchen", `"butter": {"allergens": ["milk"`, `"butter": {"allergens": ["milk\u200b"`)
    names = "\"milk\u{200b}\" (milk<U+200B>) and \"milk\""
    expect run_program(each("avoid milk", "order sandwich", "compare"))
      == refused("kitchen: the allergens {names} look the same. Spell it one way")
  })
}

test "a kitchen can't declare one accented name in two encodings" with scenarios {
  with_files(deli(), () => {
    edit_file("kitchen", `"lupin"`, `"lupin", "c\u00e9leri", "ce\u0301leri"`)
    edit_file("kitchen", `"garlic"]`, `"garlic"], "allergens": ["ce\u0301leri"]`)
    names = "\"c\u{e9}leri\" (c<U+00E9>leri) and \"ce\u{301}leri\" (ce<U+0301>leri)"
    expect run_program(each("avoid c\u{e9}leri", "order sandwich", "compare"))
      == refused("kitchen: the allergens {names} look the same. Spell it one way")
  })
}

test "a kitchen can't declare names that differ only in capitals and spaces" with scenarios {
  with_files(deli(), () => {
    edit_file("kitchen", `"lupin"`, `"lupin", "tree nuts", "Tree  Nuts "`)
    names = `"tree nuts" and "Tree  Nuts "`
    expect run_program("order sandwich")
      == refused("kitchen: the allergens {names} look the same. Spell it one way")
  })
}

test "an allergen that the kitchen doesn't declare gets no answer" with scenarios {
  with_files(bistro(), () => {
    expect run_program("avoid milk dairy")
      == refused(`the kitchen declares no allergen called "dairy"`)
  })
}

// The terminal takes U+001F for a space, but Unicode doesn't, so the kitchen can declare both.
test "an allergen stands for each of the kitchen's that it matches" with scenarios {
  stdout = """
    pie: no
      has CRÈME\u{fffd}fraîche
        from pie > cream
      has crème fraîche
        from pie > pastry (premade) > butter
    0 yes, 0 can't tell, 1 no

    """
  with_files(bistro(), () => {
    edit_file("kitchen", `"peanut"`, `"peanut", "crème fraîche", "CRÈME\u001ffraîche"`)
    edit_file(
      "kitchen",
      `"cream": {"allergens": [`,
      `"cream": {"allergens": ["CRÈME\u001ffraîche", `,
    )
    edit_file("kitchen", `"butter": {"allergens": [`, `"butter": {"allergens": ["crème fraîche", `)
    expect run_program("avoid 'Crème FRAÎCHE' --dish pie") == CommandResult { exit_code: 1, stdout }
  })
}

test "avoid gives no answer for dairy if the recipes say milk" with scenarios {
  with_files(deli(), () => {
    expect run_program(each("avoid dairy", "avoid gluten ' DAIRY' --dish sandwich --with NOCHZ"))
      == refused(`the menu warns of "dairy", but nothing in the kitchen carries it`)
  })
}

test "a menu's stray dairy flag doesn't stop other allergens or other commands" with scenarios {
  stdout = """
    sandwich + no cheese + no sauce: yes
      new: gluten
    1 yes, 0 can't tell, 0 no

    """
  with_files(deli(), () => {
    expect run_program("avoid milk lupin") == CommandResult { stdout }
    expect run_program("order sandwich").stdout.lines()[2] == "  new: gluten, milk"
    expect run_program("compare").stdout.contains("4 orders compared")
  })
}

// Where a menu may name an allergen. `plus` is the house modifier's, which a dish may override.
data Mentions {
  is_flagged: [Bool; 2],
  has_plus: Bool,
  is_offered: [Bool; 2],
  overrides_plus: [Bool?; 2],
}

fn lupin_if(is_listed: Bool) -> Text {
  if is_listed { `["lupin"]` } else { "[]" }
}

fn Mentions.dish(self, at: Int) -> Text {
  var fields = "\"flags\": {lupin_if(@is_flagged[at])}"
  if @is_offered[at] {
    fields.add(`, "modifiers": ["BUN"]`)
    if @overrides_plus[at] is some(has_plus) {
      fields.add(`, "overrides": {"BUN": {"plus": ` + lupin_if(has_plus) + "}}")
    }
  }

  "\{{fields}}"
}

test "avoid refuses just an allergen that some dish warns of and the kitchen lists on nothing" (
  mentions: Mentions,
) with scenarios {
  (on_food, on_equipment) = each((false, false), (true, false), (false, true))
  menu = """
    \{
      "flags": ["lupin"],
      "modifiers": \{"BUN": \{"label": "bun", "add": "bun", "plus": {lupin_if(mentions.has_plus)}}},
      "dishes": \{"rice": {mentions.dish(0)}, "soup": {mentions.dish(1)}}
    }
    """
  kitchen = """
    \{
      "allergens": ["lupin"],
      "foods": \{"rice": \{"allergens": []}, "flour": \{"allergens": {lupin_if(on_food)}}},
      "equipment": \{"mixer": \{"allergens": {lupin_if(on_equipment)}}}
    }
    """
  is_warned_of = [0, 1].any(at => {
    mentions.is_flagged[at]
      or (mentions.is_offered[at] and (mentions.overrides_plus[at] else mentions.has_plus))
  })

  with_files(Files { menu, kitchen }, () => {
    for result in [run_program("avoid lupin"), run_program("avoid Lupin --dish rice")] {
      if is_warned_of and not on_food and not on_equipment {
        expect result == refused(`the menu warns of "lupin", but nothing in the kitchen carries it`)
      } else {
        expect result.exit_code == 0 and result.stdout.starts_with("rice: yes\n")
      }
    }
  })
}
