#!/usr/bin/env python3
"""Runs the built program, $PROGRAM, on a very large menu and on a very deep recipe."""

import program


def run(dishes, modifiers, foods, *arguments):
    menu = {"flags": ["milk"], "modifiers": modifiers, "dishes": dishes}
    return program.run(menu, {"allergens": ["milk"], "foods": foods}, *arguments)


def large_menu(dish_count=100, topping_count=30):
    """Every topping has milk, and so has the sauce. Each modifier wrongly clears it."""
    toppings = [f"topping {number}" for number in range(topping_count)]
    modifiers = {name: {"label": f"no {name}", "remove": name, "minus": ["milk"]} for name in toppings}
    dishes = {f"dish {number}": {"flags": ["milk"], "modifiers": toppings} for number in range(dish_count)}
    foods = {name: {"allergens": ["milk"]} for name in toppings}
    foods["sauce"] = {"premade": True, "parts": toppings[:3]}
    foods |= {name: {"premade": False, "parts": [*toppings, "sauce"]} for name in dishes}

    code, lines, _ = run(dishes, modifiers, foods, "compare")
    modified = dish_count * topping_count * (topping_count + 1) // 2
    assert code == 1
    assert lines[-5:-3] == [
        f"{modified + dish_count:,} orders compared",
        f"  {modified:,} where the old routine wrongly removed a warning",
    ], lines[-5:]


def seconds_per_order(dish_count, modifier_count):
    modifiers = {f"M{number}": {"label": f"extra {number}", "add": "salt"} for number in range(modifier_count)}
    dishes = {f"dish {number}": {"flags": [], "modifiers": list(modifiers)} for number in range(dish_count)}
    foods = {name: {"allergens": []} for name in [*dishes, "salt"]}
    orders = dish_count * (1 + modifier_count * (modifier_count + 1) // 2)

    code, lines, seconds = run(dishes, modifiers, foods, "compare", "--differences")
    assert (code, lines[0]) == (0, f"{orders:,} orders compared")
    return seconds / orders


def many_modifiers():
    """An order takes about as long, however many other modifiers its dish offers."""
    few = seconds_per_order(dish_count=300, modifier_count=10)
    many = seconds_per_order(dish_count=1, modifier_count=300)
    assert many < 5 * few, f"each order took {many / few:.1f} times as long"


def deep_recipe(depth=1000):
    """Each level has two recipes that share the next two, so there are 2**depth routes to the milk."""
    foods = {f"{side}{depth}": {"allergens": ["milk"]} for side in "ab"}
    for level in range(depth):
        for side in "ab":
            foods[f"{side}{level}"] = {"premade": False, "parts": [f"a{level + 1}", f"b{level + 1}"]}
    modifiers = {"NO": {"label": "no a", "remove": f"a{depth}", "minus": ["milk"]}}

    code, lines, _ = run({"a0": {"flags": ["milk"], "modifiers": ["NO"]}}, modifiers, foods, "order", "a0", "NO")
    route = " > ".join([*(f"a{level}" for level in range(depth)), f"b{depth}"])
    assert code == 0
    assert lines[2:5] == ["  new: milk", "  milk: WRONGLY REMOVED by the old routine", f"    from {route}"]

    # Every recipe is named, and each line names one more.
    named = set()
    for line in lines[4:-1]:
        steps = line.removeprefix("    from ").split(" > ")
        assert not named.issuperset(steps), line
        named.update(steps)
    assert named == foods.keys() - {"b0", f"a{depth}"}


large_menu()
many_modifiers()
deep_recipe()
