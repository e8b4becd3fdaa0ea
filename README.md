# Allergens After Substitutions

Works out a customized dish's allergens from its nested recipes and shared equipment, and shows
where an order terminal's old routine gets them wrong. That routine, in legacy/order_terminal.py,
only clears and sets flags, so "no cheese" clears milk even when the sauce has butter. This command
still calls it, in a sandbox, to look up modifiers and to get the old answer.

Build it with `stet build`, which needs Python 3.11 and a C compiler. That writes tmp/main, and
tmp/main.foreign, which has to stay beside it.

    $ diner="--menu examples/menu.json --kitchen examples/kitchen.json"
    $ tmp/main order "chicken sandwich" "no cheese" $diner
    chicken sandwich + no cheese
      old: egg, gluten, mustard, sesame
      new: egg, gluten, milk, mustard, sesame
      ...
      milk: WRONGLY REMOVED by the old routine
        from chicken sandwich > garlic sauce (premade) > butter
        the old flag was cleared by "no cheese"
      ...
    $ tmp/main compare --differences $diner
    ...
    37 orders compared
      19 where the old routine wrongly removed a warning
      11 where it missed one
      0 where it gave one that nothing carries
      2 incomplete

- `order DISH [MODIFIER...]` shows every warning of one order, with its sources. It exits with 1 if
  the result is incomplete, or if a food that was to be removed is still there.
- `compare [DISH...]` tries each dish plain, with each modifier and with each pair. It shows the
  source of every warning that differs from the old routine's or from the plain dish's.
  `--differences` leaves out the complete orders on which the two routines agree. It exits with 1 if
  the old routine lacks a warning anywhere, or if any result is incomplete.
- Both exit with 2 for a bad file or command line, or a name that isn't on the menu.

## The two files
examples/ has one of each. An unknown field, a repeated key or an undeclared allergen is refused.

**The menu** is the old terminal's. It declares its `flags`, which the kitchen has to declare too.

| Entry in | Fields |
|-|-|
| `modifiers` | `label` and `aliases`; the food to `remove`, to `add`, or both; and the old flags to clear (`minus`) and to set (`plus`) |
| `dishes` | its old `flags`, the codes of its `modifiers`, and `overrides` of their fields for this dish |

**The kitchen** declares its `allergens`. A dish's recipe is the food that has its name.

| Entry in | Fields |
|-|-|
| `foods` | its own `allergens`; its `parts`, with `premade` true or false; the `equipment` that it's cooked on; `incomplete` |
| `equipment` | the `allergens` that it passes on; `incomplete` |

`"allergens": []` says that there are none. Information is missing if an entry has neither
`allergens` nor `parts`, if it says `"incomplete": true`, or if a name has no entry.

## What's proved
For any kitchen, and any modifiers that the lookup returns:
- An allergen is a warning as long as a remaining food at any depth carries it, or equipment that
  one is cooked on does. The old flags can't take it away.
- A result is incomplete exactly when information is missing for such a food or equipment. Then
  every warning that the plain dish or the old routine had stays too.
- A food inside a premade recipe remains as long as that recipe does. The dish and every addition
  are served, and nothing comes off them unless a modifier removes it.
- Every source that's found for a warning is on the plate, and carries that allergen.
- A warning is called wrongly removed exactly when it's carried, and the old routine had it for the
  plain dish or after an earlier modifier, but not at the end.

## What's only tested
- The Python, including the modifier lookup, and reading the two files.
- That the sequence of the modifiers doesn't matter, and just which removals reach into an addition.
  Both are compared with a plain tree on generated kitchens.
- The printed report, including its "took away" and "CAN'T REMOVE" lines, the choice of pairs, the
  counts and the exit codes.
- Size: 46,600 orders take about 10 seconds, and a recipe 1,000 levels deep takes under one.

Nothing can check that the kitchen file is true to the kitchen.
