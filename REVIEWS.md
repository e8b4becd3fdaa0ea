# Reviews

## 2027-01-08, at fd14a10
I found no wrong answer and no panic. I found one bug, in the speed of `avoid`.

### Bug: `avoid` takes minutes when a side has many substitutes that share toppings
**Input.** There are 100 dishes with 40 modifiers each. The toast can be swapped for any of 15
salads. Each salad has 8 of 25 toppings, which can each be left off, and which the guest can't have.

    import json, random
    random.seed(0)
    allergens = ["egg", "gluten", "milk", "sesame", "soy"]
    toppings = [f"topping {i}" for i in range(25)]
    salads = {f"salad {i}": {"premade": False, "parts": random.sample(toppings, 8)} for i in range(15)}
    changes = {f"{s} for toast": {"remove": "toast", "add": s} for s in salads}
    changes |= {f"no {t}": {"remove": t} for t in toppings}
    modifiers = {label: {"label": label, **fields} for label, fields in changes.items()}
    dishes = {f"dish {i}": {"flags": [], "modifiers": list(modifiers)} for i in range(100)}
    foods = {t: {"allergens": [allergens[i % 5]]} for i, t in enumerate(toppings)} | salads
    foods |= {"toast": {"allergens": ["gluten"]}}
    foods |= {d: {"premade": False, "parts": ["toast"]} for d in dishes}
    json.dump({"flags": [], "modifiers": modifiers, "dishes": dishes}, open("menu.json", "w"))
    json.dump({"allergens": allergens, "foods": foods}, open("kitchen.json", "w"))

    tmp/main avoid egg gluten milk sesame soy --most 8 --menu menu.json --kitchen kitchen.json

**The right answer** is 100 noes, since any salad takes nine modifiers, and it should come in a few
seconds. The ticket for `avoid` (b58ac3b) asks that of "100 dishes with 40 modifiers each, several
of them choices for the same food … even with `--most 8` and where the answer is no".

**The program** gave the right answer after 88 seconds, and printed nothing until then.

| The same, but | Answer | Seconds |
|-|-|-|
| each topping is premade, of four harmless parts | no | 241 |
| 6 toppings in a salad, with `--most 6` | no | 32 |
| 6 toppings in a salad | yes | 11 |
| with `--most` left out | no | 3.5 |
| for one `--dish` | no | 0.9 |

It takes a guest who can't have six or more things in every substitute, so it will be rare. README.md
excuses a contrived menu, but this is a salad bar, of the size that the ticket names.

### For the owner to decide
I saw each of these. They follow the written rules, but could hurt a guest. The riskiest is first.
1. **A clean pan lifts the warning of a food that never said whether it's premade.** Only a food with
   `parts` has to say. With `"chips": {"allergens": [], "equipment": ["fryer"]}`, `avoid shellfish`
   gives `plate + clean pan: yes`, even if the chips are fried each morning. That entry was safe
   before there were skips. Adding `"premade": true` keeps the warning. Should a food with
   `equipment` have to say?
2. **A yes doesn't say how far its modifiers have to reach.** If "pan-fried cod" replaces the cod and
   skips the fryer, `avoid shellfish` gives just `plate + pan-fried cod: yes` and `new: none`. That's
   true only if the chips go in the pan too. Likewise "dry toast", which removes butter, gets a yes
   for milk that needs the mash unbuttered. `order` names the chips and the mash. Should `avoid`?
3. **CAN'T TELL hides the menu's own flag for the guest's allergen.** Take a dish flagged peanut,
   whose satay sauce has no entry. `order` warns `peanut?`. `avoid peanut` never mentions peanut,
   and says "there may be other allergens", just as for a dish that nobody suspects.
4. **A "no" can look like the whole story.** With milk and an unknown sauce, `avoid milk peanut` says
   only `has milk`, so a second guest who avoids just peanut could take the dish as safe. A dish
   that five modifiers would mend also gets a plain "no", with no hint to raise `--most`.
5. **A skip that can't reach a premade food has no line, and exits with 0.** The warning stays. But a
   removal that can't reach gets CAN'T REMOVE and exits with 1, so a server may expect that here.
   A misspelled `skip` is silent too. NOTES.md has the related open question.

### What else I tried, with no bug found
- A model of my own, which walks every route and tries every choice, on 3,000 random kitchens with
  skips, overrides, premade foods and missing entries. It agreed on 9,000 orders (warnings, sources,
  "took away" lines and exit codes) and 6,000 runs of `avoid` (the order offered, with ties, its
  answer and the exit code).
- `avoid --most 8` on 3,031 random dishes with 40 modifiers, up to three pans, and up to five
  toppings in a substitute. Half took under 0.04 seconds, and the slowest took 0.15.
- Files with repeated keys, nulls, wrong types, a cycle, a byte order mark, bad UTF-8 or control
  characters. Files that were cut short, doubled, linked or piped, a menu given as the kitchen, and a
  full disk.
- Blank, misspelled and repeated skips, labels with commas or dashes, and the edges of `--most`.

## 2027-01-08, at c55265e
I looked where the review above didn't: at `compare`, at names that look alike, at foods that are
added and then changed, and at the Python's process. I found one wrong answer, which takes an odd
kitchen file. The speed bug above is still open.

### Bug: `avoid milk` says yes to a dish with milk, if the kitchen has two names that look the same
**Input.** In examples/kitchen.json, give butter the allergen `"milk\u200b"`. That ends in a
zero-width space, as a name pasted from a supplier's page may. The file is refused, with a message
that reads as if `"milk"` isn't listed in `"allergens"`. So paste the same name into that list too.

    tmp/main avoid milk --dish "chicken sandwich" --menu examples/menu.json --kitchen kitchen.json

**The right answer** is `chicken sandwich + no cheese + no sauce: yes`, or else to refuse the kitchen.
The sauce has butter, and a yes must warn of none of the guest's allergens (rule 9 in NOTES.md).
Nobody can see that the two names differ. A second name such as `"Milk "`, or one that ends in a
no-break space, is rightly taken for milk.

**The program** exited with 0, and printed what reads as:

    chicken sandwich + no cheese: yes
      new: egg, gluten, milk, mustard, sesame

`order` then says both `milk: removed` and `milk: MISSED by the old routine`. `avoid` also says yes
if the second name has a soft hyphen or U+FEFF, or if "céleri" is declared both with a one-character
é and with a combining accent. Both names have to be declared, so it will be rare.

### For the owner to decide
I saw each of these. They follow the written rules, but could hurt a guest. The riskiest is first.
1. **"dairy" can get a yes because the kitchen calls it milk.** If the old menu's flag is "dairy", the
   kitchen is refused until it lists that too. Once it does, no food carries dairy, so on the example
   menu `avoid dairy` gives `chicken sandwich: yes`, cheddar and all. The line "the old terminal will
   still warn of dairy" makes the true warning look stale, and `--with "no cheese"` loses even that,
   though the butter stays. Should `avoid` say when nothing in the kitchen carries an allergen?
2. **An added food's warning can go with no line at all.** Add toast and mash to a steak, and `order`
   shows milk from the butter in each. Key in "dry toast" too, which removes butter, and it prints
   only `old: none` and `new: none`. Nothing tells the cook to leave the mash unbuttered, as it would
   if the mash came with the dish. Likewise "add fries" with "pan-fried cod", which skips the fryer,
   loses shellfish and never mentions that the fries need the pan.
3. **An incomplete order can lose an added food's warning.** Take a satay of peanuts and an unknown
   sauce, added by a modifier with no `plus`. It gives `peanut (INCOMPLETE)`. With "no peanuts" it's
   `not known (INCOMPLETE)`, and there's no `peanut?`, as there would be if the satay were the dish.
4. **A dish that's named after an ingredient takes that as its recipe.** If the menu says "salmon",
   flagged fish and milk, and the kitchen calls the buttered dish "salmon plate", the bare fish is
   used. The result is complete, milk is "dropped", `avoid milk` says yes, and `compare` exits with 0.
5. **"Finds no" is said of a sauce whose parts aren't listed.** With
   `"garlic sauce": {"allergens": ["milk"], "premade": true}`, `order` says `"no garlic" finds no garlic
   to remove` and exits with 0. `avoid fish` with `--with "no garlic"` gives a yes, without that line.
6. **A removal can't reach a substitute if the food that it replaced had the same ingredient.** Swap
   buttered toast for buttered gluten-free toast, made to order, and "no butter" gets CAN'T REMOVE,
   though it can mean nothing else. So `avoid milk gluten` says no to a plate that the cook could make.

### What else I tried, with no bug found
- `compare` against a model of my own, on 4,000 random menus and 76,204 orders. They had dishes inside
  dishes, repeated parts, overrides, skips, repeated dish names and `--differences`. It agreed on the
  orders listed, the old flags, the warnings, the verdicts, the counts and the exit code. The routes to
  each allergen were real, and named every recipe that holds it.
- `avoid --most 8` on 1,000 menus of 100 dishes, where up to eight foods draw on a pool of substitutes
  with up to three toppings each. Half took under 0.2 seconds, and the slowest took 2.2.
- Size. `compare` on 100 dishes with 40 modifiers and nested sauces took about two minutes, for 97,318
  orders and 177 MB. On a 21 MB menu of 5,000 dishes, `order` took 5 seconds and `avoid` took 18.
- Emptying both files during a run, eight runs at once, and pausing the Python's launcher for 35
  seconds all left the output the same. Killing the launcher stops `compare` with a message, no counts
  and exit code 101.
- Running through a link, without main.foreign, with closed streams, with no environment, and with a
  stray json.py in the folder and on PYTHONPATH.
- Empty, misplaced and repeated arguments (the last `--dish` or `--most` wins), and line separators
  and direction marks in a food's name.
