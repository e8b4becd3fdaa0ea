#!/usr/bin/env python3
"""Times `avoid` in the built program, $PROGRAM, on menus of 100 dishes with 40 modifiers each."""

import itertools

import program

DISHES = [f"dish {number}" for number in range(100)]


class Menu:
    """Builds one dish, which is then put on the menu 100 times. The guest can't have milk."""

    def __init__(self):
        self.foods, self.parts, self.modifiers, self.equipment = {}, [], {}, {}

    def food(self, **entry):
        name = f"food {len(self.foods)}"
        self.foods[name] = entry
        return name

    def fruit(self):
        return self.food(allergens=[])

    def cheese(self):
        return self.food(allergens=["milk"])

    def recipe(self, part):
        return self.food(premade=False, parts=[part, self.fruit()])

    def offer(self, remove=None, add=None, **fields):
        label = f"change {len(self.modifiers)}"
        self.modifiers[label] = {"label": label, "remove": remove, "add": add, **fields}
        return remove

    def salad(self):
        """A substitute that takes a second modifier, for its own cheese."""
        return self.recipe(self.offer(self.cheese()))

    def cheeses(self, count, choices, substitute):
        for _ in range(count):
            self.parts.append(self.cheese())
            for _ in range(choices):
                self.offer(self.parts[-1], substitute(self))
        return self

    def nested(self, count, depth, substitute=lambda menu: None):
        """Each cheese is inside recipes, and the cheese or any of those can come off."""
        for _ in range(count):
            food = self.cheese()
            for _ in range(depth):
                food = self.recipe(self.offer(food, substitute(self)))
            self.parts.append(food)
        return self

    def shared(self, count, depth, source=cheese):
        """One cheese, which can't come off by itself, is deep inside each of the recipes."""
        cheese = source(self)
        for _ in range(count):
            food = cheese
            for _ in range(depth):
                food = self.offer(self.recipe(food))
            self.parts.append(food)
        return self

    def fryer(self, number=0):
        self.equipment[f"fryer {number}"] = {"allergens": ["milk"]}
        return f"fryer {number}"

    def fries(self, number=0):
        return self.food(allergens=[], premade=False, equipment=[self.fryer(number)])

    def with_pan(self, number=0, side=lambda menu: None, is_marked=True):
        added = side(self)
        self.offer(add=added, skip=self.fryer(number), changes_no_food=is_marked and not added)
        return self

    def fried(self, count, choices):
        """Each food has a fryer of its own, and can go in a clean pan or be replaced."""
        for number in range(count):
            self.parts.append(self.fries(number))
            for _ in range(choices):
                self.offer(self.parts[-1], self.fruit())
            self.with_pan(number)
        return self

    def skipping(self, count, choices, fryers, substitute=fruit):
        """Each choice for a cheese also skips the next of these fryers."""
        numbers = itertools.cycle(fryers)
        for _ in range(count):
            self.parts.append(self.cheese())
            for _ in range(choices):
                self.offer(self.parts[-1], substitute(self), skip=self.fryer(next(numbers)))
        return self

    def on_fryers(self, count):
        fryers = [self.fryer(number) for number in range(count)]
        return self.with_fixed(allergens=[], premade=False, equipment=fryers)

    def with_fixed(self, **entry):
        self.parts.append(self.food(**entry))
        return self

    def expect(self, name, answer, modifier_count=0):
        while len(self.modifiers) < 40:
            self.offer(add=self.fruit())
        dish = {"flags": [], "modifiers": list(self.modifiers)}
        recipe = {"premade": False, "parts": self.parts}
        menu = {"flags": [], "modifiers": self.modifiers, "dishes": dict.fromkeys(DISHES, dish)}
        foods = self.foods | dict.fromkeys(DISHES, recipe)
        kitchen = {"allergens": ["milk"], "foods": foods, "equipment": self.equipment}

        titles = program.time_avoid(name, menu, kitchen)
        answers = [(title.split(": ")[1], title.count(" + ")) for title in titles]
        assert answers == [(answer, modifier_count)] * len(DISHES), (name, titles[0])


fruit, cheese, salad, fries = Menu.fruit, Menu.cheese, Menu.salad, Menu.fries
Menu().cheeses(8, 5, fruit).expect("eight cheeses", "yes", 8)
Menu().cheeses(9, 4, fruit).expect("one cheese too many", "no")
Menu().cheeses(8, 5, fruit).with_fixed(allergens=["milk"]).expect("milk that can't come off", "no")
Menu().cheeses(8, 5, fruit).with_fixed().expect("an unknown food", "CAN'T TELL", 8)
Menu().cheeses(7, 4, fruit).cheeses(1, 12, cheese).expect("only cheese for the last cheese", "no")
Menu().cheeses(4, 5, salad).expect("substitutes that need changing", "yes", 8)
Menu().cheeses(5, 4, salad).expect("too many that need changing", "no")
Menu().cheeses(5, 4, fruit).cheeses(2, 5, salad).expect("the last two need changing", "no")
Menu().nested(8, 5).expect("eight nested cheeses", "yes", 8)
Menu().nested(9, 4).expect("nine nested cheeses", "no")
Menu().nested(7, 4).nested(1, 5, cheese).expect("only cheese for the last nested one", "no")
Menu().nested(7, 4).nested(1, 5, salad).expect("the last nested one needs changing", "no")
Menu().shared(8, 5).expect("eight recipes that share a cheese", "yes", 8)
Menu().shared(9, 4).expect("nine recipes that share a cheese", "no")

Menu().fried(8, 4).expect("eight fryers", "yes", 8)
Menu().fried(9, 3).expect("one fryer too many", "no")
Menu().cheeses(7, 5, fries).with_pan().expect("one pan for all the substitutes", "yes", 8)
Menu().cheeses(8, 4, fries).with_pan().expect("no room for the pan", "no")
Menu().cheeses(7, 5, fruit).on_fryers(1).with_pan(is_marked=False).expect("an unmarked pan", "CAN'T TELL", 8)
Menu().cheeses(7, 5, fruit).on_fryers(1).with_pan(side=cheese).expect("a pan that comes with cheese", "no")
Menu().shared(9, 4, fries).with_pan(side=cheese).expect("nine recipes that share that pan", "no")
Menu().shared(8, 4, fries).with_pan(side=cheese).expect("eight recipes that share that pan", "yes", 8)
Menu().skipping(8, 5, range(8)).on_fryers(8).expect("each cheese has to skip a fryer too", "yes", 8)
Menu().skipping(8, 5, range(9)).on_fryers(9).expect("more fryers than cheeses", "no")
Menu().skipping(9, 4, range(8)).on_fryers(8).expect("more cheeses than fryers", "no")
Menu().skipping(9, 4, range(13)).on_fryers(3).expect("most of the skips are of no use", "no")
Menu().skipping(6, 5, range(5)).skipping(2, 5, range(5, 8)).on_fryers(8).expect("two cheeses for three fryers", "no")
Menu().skipping(7, 4, range(1, 8)).skipping(1, 5, range(1, 8), fries).with_pan().expect("the last needs a pan", "no")
Menu().skipping(8, 4, range(1, 12)).with_pan().on_fryers(5).expect("one fryer needs a pan of its own", "no")
Menu().skipping(8, 4, range(9)).on_fryers(9).expect("nine fryers, with few ways to skip each", "no")
