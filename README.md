# Allergens After Substitutions

Works out a customized dish's allergens from its nested recipes and shared equipment, and shows
where an order terminal's old routine gets them wrong. That routine, in legacy/order_terminal.py,
only clears and sets flags, so "no cheese" clears milk even when the sauce has butter. This command
still calls it, in a sandbox, to look up modifiers and to get the old answer. It also finds what a
guest with allergies can have.

Build it with `stet build`, which needs Python 3.11 and a C compiler. That writes tmp/main, and
tmp/main.foreign, which has to stay beside it.

    $ diner="--menu examples/menu.json --kitchen examples/kitchen.json"
    $ tmp/main order "chicken sandwich" "no cheese" $diner
    chicken sandwich + no cheese
      old: egg, gluten, mustard, sesame
      new: egg, gluten, milk, mustard, sesame
      ...
      milk: WRONGLY REMOVED by the old routine
        from chicken sandwich > garlic sauce (premade) > butter
        the old flag was cleared by "no cheese"
      ...
    $ tmp/main compare --differences $diner
    ...
    37 orders compared
      19 where the old routine wrongly removed a warning
      11 where it missed one
      0 where it gave one that nothing carries
      2 incomplete
    $ tmp/main avoid milk sesame $diner
    chicken sandwich + no cheese + no sauce + gluten-free bun: yes
      new: egg
    fish and chips: yes
      new: egg, fish, gluten, mustard, shellfish
    tofu bowl + no chili crisp: yes
      new: peanut, soy
    3 yes, 0 can't tell, 0 no

- `order DISH [MODIFIER...]` shows every warning of one order, with its sources. It exits with 1 if
  the result is incomplete, or if a food that was to be removed is still there, other than in its
  substitute.
- `compare [DISH...]` tries each dish plain, with each modifier and with each pair. It shows the
  source of every warning that differs from the old routine's or from the plain dish's.
  `--differences` leaves out the complete orders on which the two routines agree. It exits with 1 if
  the old routine lacks a warning anywhere, or if any result is incomplete.
- `avoid ALLERGEN... [--most N] [--dish DISH] [--with MODIFIER]...` finds an order that's free of
  those allergens, for each dish or just for `--dish`. It starts from the dish and any `--with`
  modifiers, which need `--dish`. It then puts on as few more as it can, up to `--most` (0 to 8, and
  4 if it's left out). A tie goes to the dish's earlier modifiers. It exits with 1 if no dish gets a
  yes.
  - **yes:** `order` calls it complete, has no CAN'T REMOVE line and warns of none of them. A further
    line says if the old terminal will still warn of any.
  - **CAN'T TELL:** no order gets a yes, but this one has no known source of them and no CAN'T
    REMOVE line. What information is missing is listed.
  - **no:** there's neither. The starting order is shown, with its CAN'T REMOVE lines and its sources
    of those allergens.
- All three exit with 2 for a bad file or command line, a name that isn't on the menu, an allergen
  that the kitchen doesn't declare, or output that can't be written. But a closed pipe ends
  `compare` quietly, with 141.

**Use one name for each allergen.** `avoid` exits with 2, even with `--dish`, if the menu warns of
one of the guest's allergens and no food or equipment in the kitchen lists it. The menu warns of
what's in any dish's `flags`, or in the `plus` of a modifier as any dish offers it. That catches a
menu that says "dairy" where every recipe says "milk". Two names for one allergen otherwise go
unnoticed: if just one food lists dairy, `avoid dairy` says yes to those that list milk.

**A removal applies everywhere that it can, and the cook has to follow that.** "No butter" on a plate
of toast and mash means no butter in either, and the milk warning is lifted on that understanding.
It reaches every made-to-order recipe in the dish, or if the dish doesn't have that food, every
added one. It never reaches inside a premade recipe. A warning that an added food would have brought
is treated like one that the plain dish had, so its "took away" lines name the foods to change.

## The two files
examples/ has one of each. An unknown field, a repeated key or an undeclared allergen is refused,
though the fields of a modifier that no dish offers aren't looked at.

**The menu** is the old terminal's. It declares its `flags`, which the kitchen has to declare too.

| Entry in | Fields |
|-|-|
| `modifiers` | `label` and `aliases`; the food to `remove`, to `add`, or both, or else `changes_no_food`; the equipment to `skip`; and the old flags to clear (`minus`) and to set (`plus`) |
| `dishes` | its old `flags`, the codes of its `modifiers`, and `overrides` of their fields for this dish |

A modifier that has neither `remove` nor `add`, after the dish's overrides, is missing information,
and makes any order that has it incomplete. Mark a harmless one, such as "well done", with
`"changes_no_food": true`. The menu is refused if that's true along with `remove` or `add`, or if
it's anything but true or false.

**A `skip` has the cook use a clean pan** in place of one piece of equipment, for the dish and for
all that's added to it. The pan passes on no allergen, and no missing information.

    "PAN": {"label": "clean pan", "skip": "fryer", "changes_no_food": true}

- The name has to match exactly. If nothing in the order uses that equipment, nothing changes.
- It can go with any other field, and doesn't change the old flags. It names no food, so without
  `remove` or `add` it still needs `changes_no_food`.
- A warning that it lifts gets a line such as
  `"clean pan" took away fish and chips > fries > shared fryer`.
- **It doesn't reach a premade food, or anything inside one.** Those were cooked before the order,
  so their equipment still counts. If a premade food is fried to order, put the fryer on a
  made-to-order recipe that has that food as its part.
- If a modifier skips some equipment, as any dish offers it, every food that lists that equipment
  has to say `premade` true or false, even one with no parts. Otherwise all three commands refuse.

**The kitchen** declares its `allergens`. A dish's recipe is the food that has its name.

| Entry in | Fields |
|-|-|
| `foods` | its own `allergens`; its `parts`; the `equipment` that it's cooked on; `premade`, which is needed with parts or with equipment that's skipped; `incomplete` |
| `equipment` | the `allergens` that it passes on; `incomplete` |

`"allergens": []` says that there are none. A kitchen is refused if it declares an allergen that's
blank or called "none", whatever its capitals and the white space around it. Information is missing
if an entry has neither `allergens` nor `parts`, if it says `"incomplete": true`, or if a name has
no entry.

A kitchen is also refused if it declares two different names that are the same apart from capitals,
extra white space, invisible characters (Unicode's format characters) or how an accent is composed.
An exact repeat is accepted. Other look-alikes aren't caught, such as "milk" with a Cyrillic letter
in it, or "celeri" beside "céleri".

## What's proved
The proofs start from the kitchen as it was read, and from whatever the Python answers. They cover
any kitchen and any number of modifiers, in every run that finishes.

**The order**
- The order that's worked out has the lookup's answer for the dish and for each modifier that was
  keyed in, with none left out. The old routine is asked about that same order.
- The dish and every addition are served. Nothing comes off them unless a modifier removes it.
- A removal reaches into an addition just when the dish doesn't have that food, and the addition
  isn't the substitute for it.
- A food inside a premade recipe remains as long as that recipe does.
- A `skip` takes no food off the plate. Nor does it take away what a food carries itself, what it
  gets from other equipment, or what a premade food or its parts were cooked on.
- A clean pan only spares a food that says it isn't premade. Finding all the equipment that the
  menu skips is only tested, as is that other foods needn't say.
- A kitchen is only accepted if it declares every allergen that it or the menu's `flags` name.

**The warnings**
- An allergen is on the "new:" line as long as a remaining food at any depth carries it, or
  equipment that one is cooked on does. The old flags can't take it away. Equipment that the order
  skips counts just for premade foods and what's inside them.
- A result is incomplete exactly when information is missing for such a food or equipment, or a
  modifier names no food and isn't marked as changing none. Then that line ends with (INCOMPLETE),
  and no warning is called removed or dropped. Every other warning that the plain dish had, an added
  food would bring or the old routine ever raised stays on it, with a question mark.
- The line names no other allergen.
- A warning is called wrongly removed exactly when it's carried, and the old routine had it for the
  plain dish or after an earlier modifier, but not at the end. The report has a line for it.
- The sequence of the modifiers doesn't change the warnings, provided that the old routine raises
  the same flags at some point in either sequence. That it does is only tested.

**The reasons that `order` and `compare` give**
- Each food or piece of equipment that carries a warning has a "from" line. Each that lacks
  information has a line too, as has each such modifier. `compare` leaves out only the warnings that
  are kept unchanged. Every "from" line under an allergen names a source that's on the plate, and
  carries it.
- Every recipe that's left and holds a source, at any depth, is on one of that allergen's "from"
  lines. The same goes for the "information is missing for" lines. Every route under an allergen is
  real, step by step.
- An allergen of the plain dish or of an added food that nothing carries any more has a "took away"
  line. Each of those names a source that's gone, and a modifier that removes a food on its route,
  or if the food is still there, one that skips its equipment. Together they name every recipe that
  held it.
- A warning that differs from the plain dish's has a line, even if the plain dish's was unconfirmed.
  If it was, and is now gone, the "took away" lines name what lacked information.
- A removal gets a CAN'T REMOVE line if its food is still served, other than in the food that it
  puts in its place.
- No name from a file can break a line of the report in two.

**What a guest can have**
- An order that gets a yes is complete, has no CAN'T REMOVE line, and warns of none of the allergens
  that the guest's were matched to. The matching is only tested.
- In a run that isn't refused, if adding up to `--most` of the dish's modifiers can give such an
  order, the dish gets a yes. The order that's then offered keeps the `--with` modifiers, and adds
  as few as possible. That the dish gets no yes otherwise is only tested.
- No dish is answered for an allergen that the menu warns of and the kitchen lists on nothing.
  Finding what the menu warns of is only tested, as is that other allergens are answered.

**The output and the exit codes**
- `order` prints all those warnings and reasons. It then exits with 1 if the result is incomplete or
  has a CAN'T REMOVE line, and otherwise with 0.
- For a dish that it compares, `compare` works out the plain order, each modifier, and each pair in
  both sequences.
- If an order that `compare` counts is incomplete, or has an allergen that the old routine doesn't
  warn of, its report is drawn up even with `--differences`, and the exit code is 1. If there's no
  such order, it's 0. Counting the orders and printing their reports are only tested.
- `avoid` prints each answer that it works out, after its order's title. It then exits with 0 just
  if one of them is a yes.

The claims about lines say which ones the report has. They share the functions that word a source,
a removal, a verdict, a title and an answer with the code, so that wording is only tested.

## What's checked as it runs
- The Python's answers fit their types, and it gives the old flags for the plain dish and after
  each modifier. If not, the program stops.
- Keying in the labels of an order that `avoid` offers gives that same order. If not, it stops.

## What's only tested
A plain model in src/model.tests says all that each command should print, and its exit code. The
real main and the real Python have to match it on generated menus and kitchens, of six foods and
up to eight modifiers in an order. With the example tests, that's the only check of:
- The Python, including the modifier lookup and the old flags, and reading the command line and the
  two files. A recipe that contains itself has a generated test of its own, as has an allergen
  that's blank, called "none" or spelled in two ways.
- The wording and the sequence of the lines, and that the report has no others.
- The first two lines, the "old flag" lines, the "finds no" lines, the reason that a CAN'T REMOVE
  line gives, and that every source that was taken away is listed, and not just one.
- That of two modifiers that skip the same equipment, the one keyed in first is named.
- That a menu with no `skip` gets the answers that it would if there were no such field.
- That a source is shown by its shortest route, and once for each premade recipe that holds it.
  That any further line names a new recipe, by a shortest route through it.
- Which dishes `compare` goes through, that it counts the orders that it works out, and that it
  prints their reports and the right counts.
- For `avoid`: which of the kitchen's allergens a name stands for, which dishes it goes through, how
  ties are broken, whether a dish with no yes gets CAN'T TELL or no, the lines under an answer, and
  the counts. The search is also compared with trying every choice, on 16 foods and 18 modifiers,
  with skips and without.

Scripts in test/ check size: 46,600 orders take from 10 to 45 seconds, by the machine, and an order
is no slower if its dish offers 300 modifiers. A recipe 1,000 levels deep takes under a second, but
time and memory grow with the square of the depth, and so may the report's size. Each allergen
that's shown takes one more pass over the recipes.

`avoid --most 8` takes under a second on most of the menus in test/avoid.py and test/salad_bar.py,
and up to two on the hardest. They have 100 dishes with 40 modifiers each, with skips and without,
and with substitutes that need many toppings left off. Its speed isn't proved, and it never gives up
on a search.

**It can still be slow** if several foods on one dish each have dozens of substitutes, and those all
need things left off, since it may try each combination. 100 dishes with three such sides, and 50
salads for each side, took 16 seconds. So may a contrived dish, with many overlapping ways to clear
its allergens that all just miss `--most`. A lower `--most` or a `--dish` is quicker.

Nothing can check that the kitchen file is true to the kitchen.
