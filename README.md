# Allergens After Substitutions

This command works out which allergens are in a restaurant's dish after a guest has changed it. It
follows the dish's nested recipes and the shared equipment that they're cooked on, and shows where
each allergen comes from.

It also shows where the restaurant's old order terminal is wrong. That terminal keeps a flag for
each allergen, and a *modifier*, such as "no cheese", just clears or sets flags. So "no cheese"
clears milk even when the sauce has butter. The command still calls the terminal's Python module,
legacy/order_terminal.py, in a sandbox, to look up modifiers and to get the old routine's answer.

## Check an order
Build the program with `stet build`, which needs Python 3.11 and a C compiler. That writes tmp/main,
and tmp/main.foreign, which has to stay beside it.

Every command reads a menu file and a kitchen file, and examples/ has one of each. Give `order` a
dish and then any modifiers, and it shows every warning with its sources.

    $ tmp/main order "chicken sandwich" "no cheese" --menu examples/menu.json --kitchen examples/kitchen.json
    chicken sandwich + no cheese
      old: egg, gluten, mustard, sesame
      new: egg, gluten, milk, mustard, sesame
      egg: kept
        from chicken sandwich > garlic sauce (premade) > mayonnaise (premade) > egg yolk
      gluten: kept
        from chicken sandwich > sesame bun
      milk: WRONGLY REMOVED by the old routine
        from chicken sandwich > garlic sauce (premade) > butter
        the old flag was cleared by "no cheese"
      mustard: kept
        from chicken sandwich > garlic sauce (premade) > mayonnaise (premade) > dijon
      sesame: kept
        from chicken sandwich > sesame bun

The "old:" line has the old routine's warnings, and the "new:" line has this program's. Each
allergen then gets one of these verdicts. The *plain dish* is the dish with no modifiers.

| Verdict | Is it on the "new:" line? | What it means |
|-|-|-|
| kept | yes | The order carries it, as the plain dish does, and the old routine warns of it. |
| added | yes | The order carries it, the plain dish has no known source of it, and the old routine warns of it. |
| WRONGLY REMOVED | yes | The order carries it, but a modifier cleared the old routine's flag. |
| MISSED | yes | The order carries it, but the old routine never flagged it. |
| unconfirmed | yes, as in `peanut?` | It has no known source, but missing information may hide one. The plain dish had it, an added food would bring it, or the old routine flagged it at some point. |
| removed | no | The plain dish had the warning, or an added food would bring it. Nothing carries it now, and the old routine doesn't warn of it either. |
| dropped | no | The old routine still warns of it, but nothing in the order carries it. |

A "from" line gives the route from the dish, or from an added food, to a source. A "took away" line
gives a source that's gone, and the modifier that got rid of it. A report may say three more things:
- **INCOMPLETE** means that information is missing for a food, a piece of equipment or a modifier.
  There may be other allergens, so no warning is removed or dropped.
- **CAN'T REMOVE** means that a food that was to come off is still served, as butter is inside a
  premade sauce. The order is still answered, and that food keeps its warnings.
- **finds no** means that the order's recipes don't list the food that a modifier removes.

`order` exits with 1 if the report says INCOMPLETE or CAN'T REMOVE, and otherwise with 0.

## Compare the two routines
`compare` tries each dish that you name, or else every dish. It tries the dish plain, with each
modifier and with each pair, and shows the source of every warning that differs from the old
routine's or from the plain dish's. `--differences` leaves out the complete orders on which the two
routines agree.

    $ tmp/main compare "tofu bowl" --differences --menu examples/menu.json --kitchen examples/kitchen.json
    tofu bowl
      old: peanut, soy
      new: peanut, soy (INCOMPLETE)
      INCOMPLETE, so there may be other allergens
        information is missing for tofu bowl > chili crisp

    tofu bowl + no peanuts
      old: soy
      new: peanut?, soy (INCOMPLETE)
      INCOMPLETE, so there may be other allergens
        information is missing for tofu bowl > chili crisp
      peanut: unconfirmed, as the missing information may hide a source
        "no peanuts" took away tofu bowl > peanuts
        the old flag was cleared by "no peanuts"

    4 orders compared
      0 where the old routine wrongly removed a warning
      0 where it missed one
      0 where it gave one that nothing carries
      2 incomplete

`compare` exits with 1 if the old routine lacks a warning anywhere, or if any result is incomplete.

## Find what a guest can have
`avoid` takes one or more allergens, and looks for an order of each dish that's free of them all.

    $ tmp/main avoid milk sesame --menu examples/menu.json --kitchen examples/kitchen.json
    chicken sandwich + no cheese + no sauce + gluten-free bun: yes
      new: egg
    fish and chips: yes
      new: egg, fish, gluten, mustard, shellfish
    tofu bowl + no chili crisp: yes
      new: peanut, soy
    3 yes, 0 can't tell, 0 no

It puts on as few modifiers as it can, and a tie goes to the dish's earlier ones.
- `--most N` sets how many it may put on. That's from 0 to 8, and 4 if it's left out.
- `--dish DISH` asks about just one dish.
- `--with MODIFIER` starts from a modifier that the guest wants anyway, which doesn't count toward
  `--most`. It needs `--dish`, and can be repeated.

Each dish gets the first of these answers that fits.
- **yes** means that `order` calls this order complete, has no CAN'T REMOVE line and warns of none
  of the guest's allergens. A further line says if the old terminal will still warn of any.
- **CAN'T TELL** means that this order has no known source of them and no CAN'T REMOVE line, but
  information is missing. The answer lists what it's missing for.
- **no** means that no order within `--most` fits either. The starting order is shown, with its
  CAN'T REMOVE lines and its sources of the guest's allergens.

`avoid` exits with 1 if no dish gets a yes.

## When there's no answer
All three commands exit with 2 for a bad file or command line, a name that isn't on the menu, an
allergen that the kitchen doesn't declare, or output that can't be written. But a closed pipe ends
`compare` quietly, with 141.

`avoid` also exits with 2, even with `--dish`, if the menu warns of one of the guest's allergens and
no food or equipment in the kitchen lists it. The menu warns of what's in any dish's `flags`, or in
the `plus` of a modifier as any dish offers it. That catches a menu that says "dairy" where every
recipe says "milk".

## Limits
Read these before you rely on an answer.

**An answer leaves some things unsaid.**
- A yes doesn't say which foods its modifiers have to reach, so the cook should read what `order`
  says of it. "Dry toast" may get a yes only because the butter comes out of the mash too.
- CAN'T TELL doesn't mention it if the menu itself flags the dish for the guest's allergen.
- A no doesn't mention missing information, or whether a larger `--most` would help.
- A `skip` that's misspelled, or that can't reach a premade food, gets no line and doesn't change
  the exit code. The equipment's warnings stay.
- "Finds no" is also said where a premade food's parts aren't listed, so the food may be there.
- `compare` has no count of the orders with a CAN'T REMOVE line, and `--differences` can hide them.

**`avoid` may give a needless no.** A removal can't reach a substitute if the dish had the same
ingredient. So if buttered toast is swapped for buttered rice bread, "no butter" leaves that butter.

**The program knows only what the files say,** and can't check that they're true to the kitchen.
- A dish that's named after an ingredient takes that as its recipe. If the menu says "salmon" and
  the kitchen calls the dish "salmon plate", the answer is for the bare fish.
- Equipment passes on only what's declared for it. Nothing is inferred from the other foods that
  are cooked on it.
- "None" with a soft hyphen in it is accepted as an allergen's name.
- Two names for one allergen can go unnoticed, so use just one. If one food lists dairy,
  `avoid dairy` says yes to those that list milk. The same goes for "milk" with a Cyrillic letter in
  it, or "celeri" beside "céleri".

## The two files
Both files are JSON. An unknown field, a repeated key or an undeclared allergen is refused, but a
modifier that no dish offers is ignored.

### The menu
The menu is the old terminal's. It declares its `flags`, which the kitchen has to declare too.

| Entry in | Fields |
|-|-|
| `modifiers` | `label` and `aliases`; the food to `remove`, to `add`, or both, or else `changes_no_food`; the equipment to `skip`; and the old flags to clear (`minus`) and to set (`plus`) |
| `dishes` | its old `flags`, the codes of its `modifiers`, and `overrides` of their fields for this dish |

A modifier that has neither `remove` nor `add`, after the dish's overrides, is missing information,
and makes any order that has it incomplete. Mark a harmless one, such as "well done", with
`"changes_no_food": true`. The menu is refused if that's true along with `remove` or `add`, or if
it's anything but true or false.

**A removal applies everywhere that it can, and the cook has to follow that.** "No butter" on a plate
of toast and mash means no butter in either, and the milk warning is lifted on that understanding.
- It reaches every made-to-order recipe in the dish, at any depth, or if the dish doesn't have that
  food, every added one. It never reaches inside a premade recipe.
- A substitute keeps its own portion of the food that it replaces, as herb butter does for butter.
  That keeps its warnings, and gets no CAN'T REMOVE line.
- A warning that an added food would have brought is treated like one that the plain dish had, so
  its "took away" lines name the foods to change.

**A `skip` has the cook use a clean pan** in place of one piece of equipment, for the dish and for
all that's added to it. The pan passes on no allergen, and no missing information.

    "PAN": {"label": "clean pan", "skip": "fryer", "changes_no_food": true}

- The name has to match exactly. If nothing in the order uses that equipment, nothing changes.
- It can go with any other field, and doesn't change the old flags. It names no food, so without
  `remove` or `add` it still needs `changes_no_food`.
- A warning that it lifts gets a line such as
  `"clean pan" took away fish and chips > fries > shared fryer`.
- **It doesn't reach a premade food, or anything inside one.** Those were cooked before the order,
  so their equipment keeps its warnings and its missing information. If a premade food is fried to
  order, put the fryer on a made-to-order recipe that has that food as its part.
- If a modifier skips some equipment, as any dish offers it, every food that lists that equipment
  has to say `premade` true or false, even one with no parts. Otherwise all three commands refuse.

### The kitchen
The kitchen declares its `allergens`. A dish's recipe is the food that has its name.

| Entry in | Fields |
|-|-|
| `foods` | its own `allergens`; its `parts`; the `equipment` that it's cooked on; `premade`, which is needed with parts or with equipment that's skipped; `incomplete` |
| `equipment` | the `allergens` that it passes on; `incomplete` |

`"allergens": []` says that there are none. Information is missing if an entry has neither
`allergens` nor `parts`, if it says `"incomplete": true`, or if a name has no entry.

A kitchen is refused if it declares an allergen that's blank or called "none", whatever its capitals
and the white space around it. It's also refused if it declares two different names that are the
same apart from capitals, extra white space, invisible characters (Unicode's format characters) or
how an accent is composed. An exact repeat is accepted.

## What's proved
`stet prove` proves the statements below from the code, for any kitchen and any number of modifiers,
in every run that finishes. The proofs start from the kitchen as it was read, and from whatever the
Python answers.

**The order**
- The order that's worked out has the lookup's answer for the dish and for each modifier that was
  keyed in, with none left out. The old routine is asked about that same order.
- The dish and every addition are served. Nothing comes off them unless a modifier removes it.
- A removal reaches into an addition just when the dish doesn't have that food, and the addition
  isn't the substitute for it.
- A food inside a premade recipe remains as long as that recipe does.
- A `skip` takes no food off the plate. Nor does it take away what a food carries itself, what it
  gets from other equipment, or what a premade food or its parts were cooked on.
- A clean pan only spares a food that says it isn't premade. Finding all the equipment that the
  menu skips is only tested, as is that other foods needn't say.
- A kitchen is only accepted if it declares every allergen that it or the menu's `flags` name.

**The warnings**
- An allergen is on the "new:" line as long as a remaining food at any depth carries it, or
  equipment that one is cooked on does. The old flags can't take it away. Equipment that the order
  skips counts just for premade foods and what's inside them.
- A result is incomplete exactly when information is missing for such a food or equipment, or a
  modifier names no food and isn't marked as changing none. Then that line ends with (INCOMPLETE),
  and no warning is called removed or dropped. Every other warning that the plain dish had, an added
  food would bring or the old routine ever raised stays on it, with a question mark.
- The line names no other allergen.
- A warning is called wrongly removed exactly when it's carried, and the old routine had it for the
  plain dish or after an earlier modifier, but not at the end. The report has a line for it.
- The sequence of the modifiers doesn't change the warnings, provided that the old routine raises
  the same flags at some point in either sequence. That it does is only tested.

**The reasons that `order` and `compare` give**
- Each food or piece of equipment that carries a warning has a "from" line. Each that lacks
  information has a line too, as has each such modifier. `compare` leaves out only the warnings that
  are kept unchanged. Every "from" line under an allergen names a source that's on the plate, and
  carries it.
- Every recipe that's left and holds a source, at any depth, is on one of that allergen's "from"
  lines. The same goes for the "information is missing for" lines. Every route under an allergen is
  real, step by step.
- An allergen of the plain dish or of an added food that nothing carries any more has a "took away"
  line. Each of those names a source that's gone, and a modifier that removes a food on its route,
  or if the food is still there, one that skips its equipment. Together they name every recipe that
  held it.
- A warning that differs from the plain dish's has a line, even if the plain dish's was unconfirmed.
  If it was, and is now gone, the "took away" lines name what lacked information.
- A removal gets a CAN'T REMOVE line if its food is still served, other than in the food that it
  puts in its place.
- No name from a file can break a line of the report in two.

**What a guest can have**
- An order that gets a yes is complete, has no CAN'T REMOVE line, and warns of none of the allergens
  that the guest's were matched to. The matching is only tested.
- In a run that isn't refused, if adding up to `--most` of the dish's modifiers can give such an
  order, the dish gets a yes. The order that's then offered keeps the `--with` modifiers, and adds
  as few as possible. That the dish gets no yes otherwise is only tested.
- No dish is answered for an allergen that the menu warns of and the kitchen lists on nothing.
  Finding what the menu warns of is only tested, as is that other allergens are answered.

**The output and the exit codes**
- `order` prints all those warnings and reasons. It then exits with 1 if the result is incomplete or
  has a CAN'T REMOVE line, and otherwise with 0.
- For a dish that it compares, `compare` works out the plain order, each modifier, and each pair in
  both sequences.
- If an order that `compare` counts is incomplete, or has an allergen that the old routine doesn't
  warn of, its report is drawn up even with `--differences`, and the exit code is 1. If there's no
  such order, it's 0. Counting the orders and printing their reports are only tested.
- `avoid` prints each answer that it works out, after its order's title. It then exits with 0 just
  if one of them is a yes.

The claims about lines say which ones the report has. They share the functions that word a source,
a removal, a verdict, a title and an answer with the code, so that wording is only tested.

## What's checked as it runs
- The Python's answers fit their types, and it gives the old flags for the plain dish and after
  each modifier. If not, the program stops.
- Keying in the labels of an order that `avoid` offers gives that same order. If not, it stops.

## What's only tested
`stet test --scripts` runs the tests. Those in src/scenes/ run the whole program with the real
Python, and have a file for each topic. A plain model in src/model.tests says all that each command
should print, and its exit code. The program has to match it on generated menus and kitchens, of six
foods and up to eight modifiers in an order.

Besides the exceptions above, these things are tested and not proved:
- The command line and the two files are read correctly, and the Python looks up the right modifiers
  and gives the right old flags.
- A kitchen is refused if a recipe contains itself, or if an allergen is blank, called "none" or
  spelled in two ways.
- A report's lines have the right wording and sequence, and it has no others.
- Its first two lines, its "old flag" and "finds no" lines and the reason on a CAN'T REMOVE line are
  right. Every source that was taken away is listed, and not just one.
- The right modifier is named when two of them skip the same equipment.
- A source is shown by its shortest route, and once for each premade recipe that holds it. Any
  further line names a new recipe, by a shortest route through it.
- `compare` goes through the right dishes, and prints the reports and the counts of the orders that
  it works out.
- `avoid` matches a guest's allergens to the kitchen's, goes through the right dishes, breaks ties
  and chooses between CAN'T TELL and no as described. The lines under an answer and the counts are
  right. Its search is also compared with trying every choice, on 16 foods and 18 modifiers, with
  skips and without.

## Speed
Speed isn't proved, but the scripts in test/ try large inputs. Comparing 46,600 orders takes from 10
to 45 seconds, by the machine, and an order is no slower if its dish offers 300 modifiers. A recipe
1,000 levels deep takes under a second, but time and memory grow with the square of the depth, and
so may the report's size. Each allergen that's shown takes one more pass over the recipes.

`avoid --most 8` takes under a second on most of the menus in test/avoid.py and test/salad_bar.py,
and up to two on the hardest. They have 100 dishes with 40 modifiers each, with skips and without,
and with substitutes that need many toppings left off.

`avoid` never gives up on a search, so it can be slow if several foods on one dish each have dozens
of substitutes, and those all need things left off. A menu of 100 dishes with three such sides, and
50 salads for each side, took 16 seconds. It can also be slow on a contrived dish, with many
overlapping ways to clear its allergens that all just miss `--most`. A lower `--most` or a `--dish`
is quicker.
