# Reviews

## 2027-01-08, at fd14a10
I found no wrong answer and no panic. I found one bug, in the speed of `avoid`.

### Bug: `avoid` takes minutes when a side has many substitutes that share toppings
**Input.** There are 100 dishes with 40 modifiers each. The toast can be swapped for any of 15
salads. Each salad has 8 of 25 toppings, which can each be left off, and which the guest can't have.

    import json, random
    random.seed(0)
    allergens = ["egg", "gluten", "milk", "sesame", "soy"]
    toppings = [f"topping {i}" for i in range(25)]
    salads = {f"salad {i}": {"premade": False, "parts": random.sample(toppings, 8)} for i in range(15)}
    changes = {f"{s} for toast": {"remove": "toast", "add": s} for s in salads}
    changes |= {f"no {t}": {"remove": t} for t in toppings}
    modifiers = {label: {"label": label, **fields} for label, fields in changes.items()}
    dishes = {f"dish {i}": {"flags": [], "modifiers": list(modifiers)} for i in range(100)}
    foods = {t: {"allergens": [allergens[i % 5]]} for i, t in enumerate(toppings)} | salads
    foods |= {"toast": {"allergens": ["gluten"]}}
    foods |= {d: {"premade": False, "parts": ["toast"]} for d in dishes}
    json.dump({"flags": [], "modifiers": modifiers, "dishes": dishes}, open("menu.json", "w"))
    json.dump({"allergens": allergens, "foods": foods}, open("kitchen.json", "w"))

    tmp/main avoid egg gluten milk sesame soy --most 8 --menu menu.json --kitchen kitchen.json

**The right answer** is 100 noes, since any salad takes nine modifiers, and it should come in a few
seconds. The ticket for `avoid` (b58ac3b) asks that of "100 dishes with 40 modifiers each, several
of them choices for the same food … even with `--most 8` and where the answer is no".

**The program** gave the right answer after 88 seconds, and printed nothing until then.

| The same, but | Answer | Seconds |
|-|-|-|
| each topping is premade, of four harmless parts | no | 241 |
| 6 toppings in a salad, with `--most 6` | no | 32 |
| 6 toppings in a salad | yes | 11 |
| with `--most` left out | no | 3.5 |
| for one `--dish` | no | 0.9 |

It takes a guest who can't have six or more things in every substitute, so it will be rare. README.md
excuses a contrived menu, but this is a salad bar, of the size that the ticket names.

### For the owner to decide
I saw each of these. They follow the written rules, but could hurt a guest. The riskiest is first.
1. **A clean pan lifts the warning of a food that never said whether it's premade.** Only a food with
   `parts` has to say. With `"chips": {"allergens": [], "equipment": ["fryer"]}`, `avoid shellfish`
   gives `plate + clean pan: yes`, even if the chips are fried each morning. That entry was safe
   before there were skips. Adding `"premade": true` keeps the warning. Should a food with
   `equipment` have to say?
2. **A yes doesn't say how far its modifiers have to reach.** If "pan-fried cod" replaces the cod and
   skips the fryer, `avoid shellfish` gives just `plate + pan-fried cod: yes` and `new: none`. That's
   true only if the chips go in the pan too. Likewise "dry toast", which removes butter, gets a yes
   for milk that needs the mash unbuttered. `order` names the chips and the mash. Should `avoid`?
3. **CAN'T TELL hides the menu's own flag for the guest's allergen.** Take a dish flagged peanut,
   whose satay sauce has no entry. `order` warns `peanut?`. `avoid peanut` never mentions peanut,
   and says "there may be other allergens", just as for a dish that nobody suspects.
4. **A "no" can look like the whole story.** With milk and an unknown sauce, `avoid milk peanut` says
   only `has milk`, so a second guest who avoids just peanut could take the dish as safe. A dish
   that five modifiers would mend also gets a plain "no", with no hint to raise `--most`.
5. **A skip that can't reach a premade food has no line, and exits with 0.** The warning stays. But a
   removal that can't reach gets CAN'T REMOVE and exits with 1, so a server may expect that here.
   A misspelled `skip` is silent too. NOTES.md has the related open question.

### What else I tried, with no bug found
- A model of my own, which walks every route and tries every choice, on 3,000 random kitchens with
  skips, overrides, premade foods and missing entries. It agreed on 9,000 orders (warnings, sources,
  "took away" lines and exit codes) and 6,000 runs of `avoid` (the order offered, with ties, its
  answer and the exit code).
- `avoid --most 8` on 3,031 random dishes with 40 modifiers, up to three pans, and up to five
  toppings in a substitute. Half took under 0.04 seconds, and the slowest took 0.15.
- Files with repeated keys, nulls, wrong types, a cycle, a byte order mark, bad UTF-8 or control
  characters. Files that were cut short, doubled, linked or piped, a menu given as the kitchen, and a
  full disk.
- Blank, misspelled and repeated skips, labels with commas or dashes, and the edges of `--most`.
