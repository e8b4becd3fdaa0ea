#!/usr/bin/env python3
"""Times `avoid` in the built program, $PROGRAM, where substitutes need toppings left off."""

import itertools
import random

import program

ALLERGENS = ["egg", "gluten", "milk", "sesame", "soy"]


class SaladBar:
    """A menu whose sides can be swapped for salads. The guest can have no side and no topping."""

    def __init__(self):
        self.foods, self.modifiers, self.dishes, self.answers = {}, {}, {}, []

    def toppings(self, count, parts=0):
        """A topping that has parts is premade."""
        names = [f"topping {number}" for number in range(count)]
        for number, name in enumerate(names):
            self.foods[name] = {"allergens": [ALLERGENS[number % 5]]}
            if parts:
                inside = [f"part {at} of {name}" for at in range(parts)]
                self.foods[name] |= {"premade": True, "parts": inside}
                self.foods |= dict.fromkeys(inside, {"allergens": []})
        return names

    def offer(self, label, **fields):
        self.modifiers[label] = {"label": label, **fields}
        return label

    def add_dish(self, sides, toppings, arrange=list):
        """`sides` has the salads for each side, and a salad is a list of toppings."""
        dish = f"dish {len(self.dishes)}"
        self.foods[dish] = {"premade": False, "parts": list(sides)}
        choices = []
        for side, salads in sides.items():
            self.foods[side] = {"allergens": ["gluten"]}
            choices.append({})
            for parts in salads:
                salad = f"salad {len(self.foods)}"
                self.foods[salad] = {"premade": False, "parts": parts}
                swap = self.offer(f"{salad} for {side}", remove=side, add=salad)
                choices[-1][swap] = [swap, *(f"no {topping}" for topping in parts)]

        removals = [self.offer(f"no {topping}", remove=topping) for topping in toppings]
        offered = arrange([*itertools.chain(*choices), *removals])
        self.dishes[dish] = {"flags": [], "modifiers": offered}

        # An order takes one salad for each side, and leaves off all their toppings.
        picks = itertools.product(*(choice.values() for choice in choices))
        orders = (sorted(map(offered.index, set().union(*pick))) for pick in picks)
        best = min(orders, key=lambda order: (len(order), order))
        title = " + ".join([dish, *(offered[at] for at in best)])
        self.answers.append(f"{title}: yes" if len(best) <= 8 else f"{dish}: no")

    def check(self, name):
        menu = {"flags": [], "modifiers": self.modifiers, "dishes": self.dishes}
        kitchen = {"allergens": ALLERGENS, "foods": self.foods}
        assert program.time_avoid(name, menu, kitchen) == self.answers, name


def toast_or_salad(name, size=8, parts=0, dishes_differ=False):
    """100 dishes can have any of 15 salads for their toast, each with some of 25 toppings."""
    rng, bar = random.Random(0), SaladBar()
    toppings = bar.toppings(25, parts)
    for _ in range(100):
        if not dishes_differ:
            rng.seed(0)
        bar.add_dish({"toast": [rng.sample(toppings, size) for _ in range(15)]}, toppings)
    bar.check(name)


def drawn(seed, side_count):
    """Each of 100 dishes has its own salads and sequence, and takes about eight modifiers."""
    rng, bar = random.Random(seed), SaladBar()
    toppings = bar.toppings(25, parts=rng.choice([0, 4]))
    for _ in range(100):
        pool = toppings[: rng.randint(10, 25)]
        least = 8 // side_count + rng.randint(-1, 1)
        sides = {f"side {number}": [] for number in range(side_count)}
        for _, side in zip(range(40 - len(pool)), itertools.cycle(sides)):
            sides[side].append(rng.sample(pool, least + rng.randint(0, 1)))
        bar.add_dish(sides, pool, lambda labels: rng.sample(labels, len(labels)))
    bar.check(f"seed {seed}, with salads for {side_count} of a dish's sides")


toast_or_salad("eight toppings a salad")
toast_or_salad("dishes that differ", dishes_differ=True)
toast_or_salad("premade toppings", parts=4)
toast_or_salad("six toppings a salad", size=6)
for seed in range(8):
    drawn(seed, side_count=1 + seed % 4)
