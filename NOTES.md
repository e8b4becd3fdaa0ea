# Notes

## Rules that must always hold
1. I'm warned of an allergen as long as any ingredient that's left, however deeply nested, or any shared equipment that it's cooked on, carries it.
2. If information is missing for anything that's left, or a modifier names no food and isn't marked as changing none, I'm told that the result is incomplete, and no warning is lifted. One that the plain dish had, an added food would bring or the old routine raised at any point in the order stays, as "unconfirmed" if it has no known source.
3. Nothing comes out of a premade sauce unless the whole sauce comes off, even if a loose portion of the same food does.
4. When I'm shown where an allergen comes from, every source is really in my dish and really carries it, every route is real, and every recipe in my order that holds it is named.
5. My warnings don't depend on the order in which the modifiers were keyed in.
6. Every warning that the old routine wrongly removed is pointed out, with its source.
7. No warning that an added food would bring goes without a line. It would bring just the allergens that the kitchen file gives it.
8. A `skip` takes no food off my plate, changes nothing about any other equipment, and only spares a food that says it isn't premade.
9. If I key in an order that got a yes, `order` calls it complete, has no CAN'T REMOVE line, and warns of none of my allergens.
10. Unless the run is refused, if any order within the limit suits me, the dish gets a yes, and no order with fewer modifiers would have suited.
11. I never get a yes for an allergen that the menu warns of and the kitchen lists on nothing.

## Other rules

### Modifiers
- What a modifier adds is always served, even if another modifier removes it, or if the food that it replaces isn't there or can't come off.
- Removing a recipe's parts doesn't remove the recipe, so the equipment that it's cooked on still counts.

### The reports of `order` and `compare`
- A source is shown by its shortest route: once if it's loose, and once for each outermost premade recipe that holds it.
- After those lines, each recipe that holds a source at any depth gets a shortest route through it, unless an earlier line names it. That goes for an allergen's "from" lines, for its "took away" lines (all together, even if some are about missing information) and for the "information is missing for" lines.
- Those added lines come shortest first. Of two routes with as many foods, one that ends in equipment is the longer.
- A "took away" line names the modifier that removed a food on its route, or if none did, the first one keyed in that skips its equipment.
- A modifier that information is missing for gets one line, after those for foods and equipment, in the sequence keyed in.
- A warning that's unconfirmed on the plain dish is lifted once all that lacks information is off. The answer names those things, and the modifiers that took them away.
- `compare` lists a pair in its second sequence too only if the old routine's flags differ between the two.
- A dish that's named twice to `compare` is listed and counted twice.

### The answers of `avoid`
- A CAN'T REMOVE line rules an order out even if its food has none of the guest's allergens. A "finds no" line doesn't, and `avoid` never prints one.
- `avoid` names allergens as the kitchen spells them, and in `order`'s sequence, however they were keyed in.
- If several of a guest's allergens are on the menu and on nothing in the kitchen, the refusal names the first in that sequence.
- The counts on `avoid`'s last line have no commas in them, since commas separate them.

### Names and files
- Dishes, modifiers and a guest's allergens are keyed in without regard to case or extra spaces. Names of foods, equipment and allergens have to match exactly, within and between the files.
- White space is extra at either end of a name, or beside other white space. So "tree nuts" and "treenuts" are two allergens.
- Zero-width spaces count as white space, when an allergen is refused for being blank or "none".
- When two allergens are refused for looking the same, a name that isn't plain ASCII is also spelled out, as in `milk<U+200B>`.
- A control character in a name is printed as U+FFFD, so that it can't start a line or erase one.
- A recipe that contains itself is refused, and so is a modifier that sets an old flag without saying what it adds, whether or not it has `changes_no_food`.
- Every dish's modifiers are checked as the menu is read, whichever dish is ordered.
