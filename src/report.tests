import ./comparison { History }
import ./order { Order }
import ./samples { diner, extra, no }
import ./terminal { Modifier }

fn described(dish: Str, modifiers: [Modifier], history: History) -> Text {
  describe(diner(), Comparison.of(diner(), Order { dish, modifiers }, history), :changed_warnings)
}

test "an allergen from shared equipment names the equipment" {
  expect described("fries", [], [["fish", "gluten"]]) == """
    fries
      old: fish, gluten
      new: fish, gluten, shellfish
      shellfish: MISSED by the old routine
        from fries > shared fryer

    """
}

test "a warning that's gone says where it came from" {
  history: History = [["gluten", "soy"], ["gluten", "soy"], ["egg", "gluten", "soy"]]
  expect described("side salad", [no("croutons"), extra("capers")], history) == """
    side salad + no croutons + add capers
      old: egg, gluten, soy
      new: none
      egg: dropped, as nothing that's left carries it
        the old flag was set by "add capers"
      gluten: dropped, as nothing that's left carries it
        "no croutons" took away side salad > croutons
        the old flag is on the dish's menu entry
      soy: dropped, as nothing that's left carries it
        the old flag is on the dish's menu entry

    """
}

test "a dish with no recipe is never said to have no allergens" {
  expect described("pie", [no("cream"), no("pie")], [[], [], []]) == """
    pie + no cream + no pie
      old: none
      new: not known (INCOMPLETE)
      "no cream" finds no cream to remove
      "no pie" CAN'T REMOVE pie, which is the dish itself
      INCOMPLETE, so there may be other allergens
        information is missing for pie

    """
}

test "a food that's added back is pointed out, and its source is listed once" {
  modifiers = [extra("cod"), extra("cod"), no("cod")]
  expect described("rice", modifiers, [[], ["fish"], ["fish"], ["fish"]]) == """
    rice + add cod + add cod + no cod
      old: fish
      new: fish
      "no cod" CAN'T REMOVE cod, as the order also adds cod
      fish: added
        from cod

    """
}

test "a name can't forge a line" {
  expect described("pie\n  new: none", [], [[]]).lines()[0] == "pie\u{fffd}  new: none"
}

test "a warning that only the plain dish had is still shown while information is missing" {
  expect described("tofu bowl", [no("peanuts")], [["soy"], ["soy"]]) == """
    tofu bowl + no peanuts
      old: soy
      new: peanut?, soy (INCOMPLETE)
      INCOMPLETE, so there may be other allergens
        information is missing for tofu bowl > chili crisp
      peanut: unconfirmed, as the missing information may hide a source
        "no peanuts" took away tofu bowl > peanuts

    """
}

test "an old flag that was set for just one modifier is still shown while information is missing" {
  history: History = [["soy"], ["egg", "soy"], ["soy"]]
  expect described("chili crisp", [extra("rice"), no("yolk")], history) == """
    chili crisp + add rice + no yolk
      old: soy
      new: egg?, soy (INCOMPLETE)
      "no yolk" finds no yolk to remove
      INCOMPLETE, so there may be other allergens
        information is missing for chili crisp
      egg: unconfirmed, as the missing information may hide a source
        the old flag was cleared by "no yolk"

    """
}
