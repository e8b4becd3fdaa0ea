"""The Python side of terminal.stet, which answers its calls from the restaurant's old module.

That module reads the menu, looks up names and gives one order's old flags. What it has no call for
is worked out here: the flags that the whole menu raises, the equipment that it skips, and an
order's flags after each modifier.
"""
from __future__ import annotations

from contextlib import contextmanager

import order_terminal
from stet import Dish, MenuError, Modifier


@contextmanager
def menu_errors():
    try:
        yield
    except order_terminal.MenuError as error:
        raise MenuError(str(error)) from None


def to_modifier(modifier: order_terminal.Modifier) -> Modifier:
    return Modifier(
        label=modifier.label,
        removes=modifier.remove,
        adds=modifier.add,
        skips=modifier.skip,
        changes_no_food=modifier.changes_no_food,
    )


def to_dish(dish: order_terminal.Dish) -> Dish:
    return Dish(name=dish.name, modifiers=[to_modifier(modifier) for modifier in dish.modifiers])


def normalize(keyed: str) -> str:
    return order_terminal.normalize(keyed)


class Menu:
    def __init__(self, menu: order_terminal.Menu):
        self._menu = menu

    @staticmethod
    @menu_errors()
    def parse(json: str) -> Menu:
        return Menu(order_terminal.Menu(json))

    def flag_names(self) -> list[str]:
        return self._menu.flag_names

    def raised_flags(self) -> list[str]:
        raised = set()
        for dish in self._menu.dishes.values():
            raised.update(self._menu.allergen_flags(dish, []))
            for modifier in dish.modifiers:
                raised.update(self._menu.allergen_flags(dish, [modifier]))
        return sorted(raised)

    def skipped_equipment(self) -> list[str]:
        skips = {modifier.skip for dish in self._menu.dishes.values() for modifier in dish.modifiers}
        return sorted(skips - {None})

    def dishes(self) -> list[Dish]:
        return [to_dish(dish) for dish in self._menu.dishes.values()]

    @menu_errors()
    def dish(self, keyed: str) -> Dish:
        return to_dish(self._menu.dish(keyed))

    @menu_errors()
    def dish_name(self, keyed: str) -> str:
        return self._menu.dish(keyed).name

    @menu_errors()
    def look_up(self, dish: str, keyed: str) -> Modifier:
        return to_modifier(self._menu.look_up(self._menu.dish(dish), keyed))

    @menu_errors()
    def flag_history(self, dish: str, keyed: list[str]) -> list[list[str]]:
        found = self._menu.dish(dish)
        modifiers = [self._menu.look_up(found, key) for key in keyed]
        return [self._menu.allergen_flags(found, modifiers[:count]) for count in range(len(modifiers) + 1)]
