#!/usr/bin/env python3
"""Tests the old Python module by itself, including the mistakes that it's kept to show."""

import json
import sys
import unittest
from pathlib import Path

PROJECT = Path(__file__).resolve().parent.parent
sys.dont_write_bytecode = True
sys.path.insert(0, str(PROJECT / "legacy"))

from order_terminal import Menu, MenuError

MENU = Menu((PROJECT / "examples/menu.json").read_text())
SANDWICH = MENU.dish("chicken sandwich")


def sandwich_flags(*keyed):
    return MENU.allergen_flags(SANDWICH, [MENU.look_up(SANDWICH, key) for key in keyed])


def menu_with(modifier, **dish):
    return json.dumps({
        "flags": ["milk"],
        "modifiers": {"A": {"label": "plain"}, "B": modifier},
        "dishes": {"toast": {"flags": [], "modifiers": ["A", "B"], **dish}},
    })


class LookUp(unittest.TestCase):
    def test_a_code_a_label_and_an_alias_find_the_same_modifier(self):
        for keyed in ["NOCHZ", "no cheese", "  Hold   CHEESE "]:
            self.assertEqual(MENU.look_up(SANDWICH, keyed).remove, "cheddar")

    def test_a_dish_can_override_a_modifier(self):
        self.assertEqual(MENU.look_up(SANDWICH, "dry").remove, "garlic sauce")
        self.assertEqual(MENU.look_up(MENU.dish("Fish and Chips"), "dry").remove, "tartar sauce")

    def test_a_dish_can_take_back_changes_no_food(self):
        marked = {"label": "b", "changes_no_food": True}
        menu = Menu(menu_with(marked, overrides={"B": {"changes_no_food": False, "add": "jam"}}))
        modifier = menu.look_up(menu.dish("toast"), "B")
        self.assertEqual((modifier.add, modifier.changes_no_food), ("jam", False))

    def test_a_dish_can_change_a_skip_or_take_it_back(self):
        for override, skip in [({}, "fryer"), ({"skip": "wok"}, "wok"), ({"skip": None}, None)]:
            menu = Menu(menu_with({"label": "b", "skip": "fryer"}, overrides={"B": override}))
            self.assertEqual(menu.look_up(menu.dish("toast"), "B").skip, skip)

    def test_another_dishs_modifier_is_refused(self):
        with self.assertRaisesRegex(MenuError, 'chicken sandwich has no modifier "mild"'):
            MENU.look_up(SANDWICH, "mild")


class Flags(unittest.TestCase):
    def test_no_cheese_clears_milk_whatever_is_in_the_sauce(self):
        self.assertIn("milk", sandwich_flags())
        self.assertEqual(sandwich_flags("no cheese"), ["egg", "gluten", "mustard", "sesame"])

    def test_the_last_modifier_wins(self):
        self.assertIn("milk", sandwich_flags("no cheese", "add pesto"))
        self.assertNotIn("milk", sandwich_flags("add pesto", "no cheese"))


class BadMenus(unittest.TestCase):
    def test_a_modifier_that_no_dish_offers_is_ignored(self):
        toast = Menu(menu_with({"ad": "jam"}, modifiers=["A"])).dish("toast")
        self.assertEqual([modifier.label for modifier in toast.modifiers], ["plain"])

    def test_each_mistake_is_named(self):
        for text, message in [
            ("{", "isn't JSON"),
            ("[" * 100_000, "isn't JSON"),
            ("[]", "the menu has to be an object"),
            ('{"flags": [], "flags": []}', '"flags" is given twice'),
            ('{"flags": ["\\ud800"]}', "has to be a name"),
            ('{"flags": [], "dishes": {"a": {"flags": []}, "A": {}}}', "two dishes"),
            (menu_with({}), "label has to be a name"),
            (menu_with({"label": "b", "ad": "jam"}), 'B can\'t have "ad"'),
            (menu_with({"label": "b", "plus": ["milk"]}), "doesn't say what it adds"),
            (menu_with({"label": "b", "changes_no_food": 1}), "B: changes_no_food has to be true or false"),
            (menu_with({"label": "b", "changes_no_food": None}), "B: changes_no_food has to be true or false"),
            (menu_with({"label": "b", "changes_no_food": "true"}), "B: changes_no_food has to be true or false"),
            (menu_with({"label": "b", "changes_no_food": True, "remove": "jam"}), "B has changes_no_food, but"),
            (menu_with({"label": "b", "skip": ["fryer"]}), "B: skip has to be a name"),
            (menu_with({"label": "b", "skip": " "}), "B: skip has to be a name"),
            (menu_with({"label": "b"}, overrides={"B": {"skip": False}}), "B: skip has to be a name"),
            (menu_with({"label": "b", "minus": ["mlik"]}), "isn't one of the menu's flags"),
            (menu_with({"label": "Plain"}), "stands for two modifiers"),
            (menu_with({"label": "b"}, modifiers=["C"]), "isn't one of the menu's modifiers"),
            (menu_with({"label": "b"}, overrides={"C": {}}), 'overrides can\'t have "C"'),
            (menu_with({"label": "b"}, flags="milk"), "has to be a list of names"),
        ]:
            with self.subTest(message), self.assertRaisesRegex(MenuError, message):
                Menu(text)


if __name__ == "__main__":
    unittest.main()
