#!/usr/bin/env python3
"""Times `avoid` in the built program, $PROGRAM, on menus of 100 dishes with 40 modifiers each."""

import json
import os
import subprocess
import time
from pathlib import Path

DISHES = [f"dish {number}" for number in range(100)]


class Menu:
    """Builds one dish, which is then put on the menu 100 times. The guest can't have milk."""

    def __init__(self):
        self.foods, self.parts, self.modifiers = {}, [], {}

    def food(self, **entry):
        name = f"food {len(self.foods)}"
        self.foods[name] = entry
        return name

    def fruit(self):
        return self.food(allergens=[])

    def cheese(self):
        return self.food(allergens=["milk"])

    def recipe(self, part):
        return self.food(premade=False, parts=[part, self.fruit()])

    def offer(self, remove=None, add=None):
        label = f"change {len(self.modifiers)}"
        self.modifiers[label] = {"label": label, "remove": remove, "add": add}
        return remove

    def salad(self):
        """A substitute that takes a second modifier, for its own cheese."""
        return self.recipe(self.offer(self.cheese()))

    def cheeses(self, count, choices, substitute):
        for _ in range(count):
            self.parts.append(self.cheese())
            for _ in range(choices):
                self.offer(self.parts[-1], substitute(self))
        return self

    def nested(self, count, depth, substitute=lambda menu: None):
        """Each cheese is inside recipes, and the cheese or any of those can come off."""
        for _ in range(count):
            food = self.cheese()
            for _ in range(depth):
                food = self.recipe(self.offer(food, substitute(self)))
            self.parts.append(food)
        return self

    def shared(self, count, depth):
        """One cheese, which can't come off by itself, is deep inside each of the recipes."""
        cheese = self.cheese()
        for _ in range(count):
            food = cheese
            for _ in range(depth):
                food = self.offer(self.recipe(food))
            self.parts.append(food)
        return self

    def with_fixed(self, **entry):
        self.parts.append(self.food(**entry))
        return self

    def expect(self, name, answer, modifier_count=0):
        while len(self.modifiers) < 40:
            self.offer(add=self.fruit())
        dish = {"flags": [], "modifiers": list(self.modifiers)}
        recipe = {"premade": False, "parts": self.parts}
        menu = {"flags": [], "modifiers": self.modifiers, "dishes": dict.fromkeys(DISHES, dish)}
        kitchen = {"allergens": ["milk"], "foods": self.foods | dict.fromkeys(DISHES, recipe)}
        Path("menu.json").write_text(json.dumps(menu))
        Path("kitchen.json").write_text(json.dumps(kitchen))

        # The limit leaves room for a slow machine. Trying every choice would take hours.
        arguments = "avoid milk --most 8 --menu menu.json --kitchen kitchen.json".split()
        start = time.monotonic()
        done = subprocess.run([os.environ["PROGRAM"], *arguments], capture_output=True, text=True, timeout=20)
        print(f"{time.monotonic() - start:.1f} s: {name}", flush=True)

        assert (done.returncode, done.stderr) == (0 if answer == "yes" else 1, ""), done
        titles = [line for line in done.stdout.splitlines()[:-1] if not line.startswith(" ")]
        answers = [(title.split(": ")[1], title.count(" + ")) for title in titles]
        assert answers == [(answer, modifier_count)] * len(DISHES), (name, titles[0])


fruit, cheese, salad = Menu.fruit, Menu.cheese, Menu.salad
Menu().cheeses(8, 5, fruit).expect("eight cheeses", "yes", 8)
Menu().cheeses(9, 4, fruit).expect("one cheese too many", "no")
Menu().cheeses(8, 5, fruit).with_fixed(allergens=["milk"]).expect("milk that can't come off", "no")
Menu().cheeses(8, 5, fruit).with_fixed().expect("an unknown food", "CAN'T TELL", 8)
Menu().cheeses(7, 4, fruit).cheeses(1, 12, cheese).expect("only cheese for the last cheese", "no")
Menu().cheeses(4, 5, salad).expect("substitutes that need changing", "yes", 8)
Menu().cheeses(5, 4, salad).expect("too many that need changing", "no")
Menu().cheeses(5, 4, fruit).cheeses(2, 5, salad).expect("the last two need changing", "no")
Menu().nested(8, 5).expect("eight nested cheeses", "yes", 8)
Menu().nested(9, 4).expect("nine nested cheeses", "no")
Menu().nested(7, 4).nested(1, 5, cheese).expect("only cheese for the last nested one", "no")
Menu().nested(7, 4).nested(1, 5, salad).expect("the last nested one needs changing", "no")
Menu().shared(8, 5).expect("eight recipes that share a cheese", "yes", 8)
Menu().shared(9, 4).expect("nine recipes that share a cheese", "no")
