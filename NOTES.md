# Notes

## Open questions
- Does an added food "bring" a warning that's only in doubt? Say that "add satay" sets the old peanut flag, and its sauce is unknown, so the order has `peanut?`. If "no sauce" then clears the flag and leaves the order complete, peanut gets no line, where a plain dish's doubt would. Rule 15 is built for the allergens that the kitchen file gives the added food.

## Rules that must always hold
1. I'm warned of an allergen as long as any ingredient that's left, however deeply nested, or any shared equipment that it's cooked on, carries it.
2. If information is missing for anything that's left, I'm told that the result is incomplete, and never that a warning is gone.
3. Nothing comes out of a premade sauce unless the whole sauce comes off.
4. Every source that I'm shown is really in my dish, and really carries that allergen.
5. My warnings don't depend on the order in which the modifiers were keyed in.
6. Every warning that the old routine wrongly removed is pointed out, with its source.
7. When I'm shown where an allergen comes from, every recipe in my order that holds it is named, and every route that I'm shown is real.
8. An order is never called complete if one of its modifiers names no food and isn't marked as changing none.
9. If I key in an order that got a yes, `order` calls it complete, has no CAN'T REMOVE line, and warns of none of my allergens.
10. Unless the run is refused, if any order within the limit suits me, the dish gets a yes, and no order with fewer modifiers would have suited.
11. A menu with no `skip` gets the same answers as it would if there were no such field.
12. A `skip` takes no food off my plate, and changes nothing about any other equipment.
13. I never get a yes for an allergen that the menu warns of and the kitchen lists on nothing.
14. A clean pan only spares a food that says it isn't premade.
15. No warning that an added food would bring goes without a line, or at all while information is missing.

## Other rules
- A removal takes the food out of every made-to-order recipe in the dish, at any depth. Whatever is inside a premade recipe stays, even if a loose portion of the same food comes off.
- A removal reaches into an added recipe only if the dish itself doesn't have that food. So "no croutons" applies to an added salad, but "no cheese" on a cheese sandwich leaves added cheese fries alone.
- What a modifier adds is always served, even if another modifier removes it, or if the food that it replaces isn't there or can't come off. A substitute keeps its own portion of the food that it replaces, with its warnings, and that gets no CAN'T REMOVE line.
- Equipment stops counting only when every food that's cooked on it is off, or goes in a clean pan. Removing a recipe's parts doesn't remove the recipe.
- A `skip` doesn't reach a premade food or anything inside one, since those were cooked before the order. Their equipment keeps its warnings and its missing information. The `skip` gets no line for that, and the exit code doesn't change.
- A `skip` names no food, so a modifier that has only a `skip` still needs `changes_no_food`.
- A "took away" line names the modifier that removed a food on its route, or if none did, the first one keyed in that skips its equipment.
- Equipment carries only what the kitchen file declares for it. Nothing is inferred from the other dishes that use it.
- An order that removes something from a premade sauce is still answered. The ingredient stays, with its warnings, and gets a CAN'T REMOVE line.
- An incomplete result lifts no warning. If the plain dish had one, an added food would bring it, or the old routine raised it at any point in the order, it stays as "unconfirmed".
- A source is shown by its shortest route: once if it's loose, and once for each outermost premade recipe that holds it.
- After those lines, each recipe that holds a source at any depth gets a shortest route through it, unless an earlier line names it. That goes for an allergen's "from" lines, for its "took away" lines (all together, even if some are about missing information) and for the "information is missing for" lines.
- Those added lines come shortest first. Of two routes with as many foods, one that ends in equipment is the longer.
- A modifier that information is missing for gets one line, after those for foods and equipment, in the sequence keyed in.
- A warning that's unconfirmed on the plain dish is lifted once all that lacks information is off. The answer names those things, and the modifiers that took them away.
- `compare` lists a pair in its second sequence too only if the old routine's flags differ between the two.
- A dish that's named twice to `compare` is listed and counted twice.
- Dishes, modifiers and a guest's allergens are keyed in without regard to case or extra spaces. Names of foods, equipment and allergens have to match exactly, within and between the files.
- Zero-width spaces count as white space, when an allergen is refused for being blank or "none".
- When two allergens are refused for looking the same, a name that isn't plain ASCII is also spelled out, as in `milk<U+200B>`.
- White space is extra at either end of a name, or beside other white space. So "tree nuts" and "treenuts" are two allergens.
- A control character in a name is printed as U+FFFD, so that it can't start a line or erase one.
- A recipe that contains itself is refused, and so is a modifier that sets an old flag without saying what it adds, whether or not it has `changes_no_food`.
- A dish's modifiers are checked as the menu is read. A modifier that no dish offers is ignored.
- `avoid` offers a yes that takes more modifiers over a CAN'T TELL that takes fewer.
- A CAN'T REMOVE line rules an order out even if its food has none of the guest's allergens. A "finds no" line doesn't, and `avoid` never prints one.
- A "no" says nothing of missing information, even if the starting order is incomplete.
- `avoid` names allergens as the kitchen spells them, and in `order`'s sequence, however they were keyed in.
- If several of a guest's allergens are on the menu and on nothing in the kitchen, the refusal names the first in that sequence.
- The counts on `avoid`'s last line have no commas in them, since commas separate them.
