"""The order terminal's menu, as the restaurant has run it for years.

It does two jobs. `Menu.look_up` turns what a server keys in into a dish's modifier, and
`Menu.allergen_flags` works out the warnings for the ticket by clearing and setting bits.

The second job is wrong, since a bit doesn't remember how many ingredients set it. It's kept as it
was, so that the new routine can be compared with it.
"""

import json
from collections import namedtuple

# `remove` and `add` name a food, or are None. `minus` and `plus` are allergen bits.
# `changes_no_food` says that it's meant to name no food, as "well done" is.
# `skip` names the equipment that a clean pan stands in for, or is None.
Modifier = namedtuple("Modifier", "label remove add skip changes_no_food minus plus")

# `keys` maps each code, label and alias to one of `modifiers`.
Dish = namedtuple("Dish", "name flags modifiers keys")

MODIFIER_FIELDS = ("label", "aliases", "remove", "add", "skip", "changes_no_food", "minus", "plus")


class MenuError(Exception):
    """The menu file is wrong, or an order names something that isn't on it."""


def normalize(keyed):
    return " ".join(keyed.casefold().split())


class Menu:
    def __init__(self, text):
        menu = _record(_parse(text), "the menu", ("flags", "modifiers", "dishes"))
        self.flag_names = list(dict.fromkeys(_names(menu.get("flags"), "flags")))
        self._bits = {name: 1 << at for at, name in enumerate(self.flag_names)}
        self._house_modifiers = _object(menu.get("modifiers", {}), "modifiers")
        self.dishes = {}
        for name, entry in _object(menu.get("dishes"), "dishes").items():
            if normalize(_name(name, "a dish's name")) in self.dishes:
                raise MenuError(f'two dishes are called "{name}"')
            self.dishes[normalize(name)] = self._read_dish(name, entry)

    def dish(self, keyed):
        try:
            return self.dishes[normalize(keyed)]
        except KeyError:
            raise MenuError(f'there\'s no dish called "{keyed}"') from None

    def look_up(self, dish, keyed):
        """Finds one of a dish's modifiers by its code, its label or an alias."""
        try:
            return dish.keys[normalize(keyed)]
        except KeyError:
            raise MenuError(f'{dish.name} has no modifier "{keyed}"') from None

    def allergen_flags(self, dish, modifiers):
        flags = dish.flags
        for modifier in modifiers:
            flags &= ~modifier.minus
            flags |= modifier.plus
        return [name for name in self.flag_names if flags & self._bits[name]]

    def _read_dish(self, name, entry):
        entry = _record(entry, name, ("flags", "modifiers", "overrides"))
        codes = _names(entry.get("modifiers", []), f"{name}: modifiers")
        overrides = _record(entry.get("overrides", {}), f"{name}: overrides", codes)
        dish = Dish(name, self._read_flags(entry.get("flags"), f"{name}: flags"), [], {})
        for code in codes:
            where = f"{name}: {code}"
            if code not in self._house_modifiers:
                raise MenuError(f"{where} isn't one of the menu's modifiers")

            # A dish can override any field, since "no cheese" means another cheese on each dish.
            fields = {
                **_record(self._house_modifiers[code], code, MODIFIER_FIELDS),
                **_record(overrides.get(code, {}), where, MODIFIER_FIELDS),
            }
            modifier = self._read_modifier(fields, where)
            aliases = _names(fields.get("aliases", []), f"{where}: aliases")
            for key in dict.fromkeys(map(normalize, [code, modifier.label, *aliases])):
                if key in dish.keys:
                    raise MenuError(f'{name}: "{key}" stands for two modifiers')
                dish.keys[key] = modifier
            dish.modifiers.append(modifier)
        return dish

    def _read_modifier(self, fields, where):
        remove, add, skip = (
            None if fields.get(field) is None else _name(fields[field], f"{where}: {field}")
            for field in ("remove", "add", "skip")
        )
        changes_no_food = fields.get("changes_no_food", False)
        if not isinstance(changes_no_food, bool):
            raise MenuError(f"{where}: changes_no_food has to be true or false")
        if changes_no_food and (remove or add):
            raise MenuError(f"{where} has changes_no_food, but removes or adds a food")
        minus = self._read_flags(fields.get("minus", []), f"{where}: minus")
        plus = self._read_flags(fields.get("plus", []), f"{where}: plus")
        if plus and add is None:
            raise MenuError(f"{where} sets a flag, but doesn't say what it adds")
        label = _name(fields.get("label"), f"{where}: label")
        return Modifier(label, remove, add, skip, changes_no_food, minus, plus)

    def _read_flags(self, value, where):
        flags = 0
        for name in _names(value, where):
            if name not in self._bits:
                raise MenuError(f'{where}: "{name}" isn\'t one of the menu\'s flags')
            flags |= self._bits[name]
        return flags


def _parse(text):
    try:
        return json.loads(text.removeprefix("\ufeff"), object_pairs_hook=_without_repeats)
    except (ValueError, RecursionError) as error:
        raise MenuError(f"the menu isn't JSON: {error}") from None


def _without_repeats(pairs):
    members = {}
    for key, value in pairs:
        if _name(key, "a key") in members:
            raise MenuError(f'"{key}" is given twice')
        members[key] = value
    return members


def _object(value, where):
    if not isinstance(value, dict):
        raise MenuError(f"{where} has to be an object")
    return value


def _record(value, where, fields):
    for field in _object(value, where):
        if field not in fields:
            raise MenuError(f'{where} can\'t have "{field}"')
    return value


def _name(value, where):
    # JSON can spell half of a surrogate pair, which isn't text.
    is_text = isinstance(value, str) and not any("\ud800" <= char <= "\udfff" for char in value)
    if not is_text or not value.strip():
        raise MenuError(f"{where} has to be a name")
    return value


def _names(value, where):
    if not isinstance(value, list):
        raise MenuError(f"{where} has to be a list of names")
    return [_name(item, f"{where}: each item") for item in value]
