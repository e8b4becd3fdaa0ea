# Notes

## Open questions
- **What does shared equipment carry?** Only what the kitchen file declares for it. Nothing is inferred from the other dishes that use it.
- **Is an order refused if it asks to remove something from a premade sauce?** It's still answered. The ingredient stays, with its warnings, and the answer says that it can't be removed.
- **May an incomplete result lose a warning?** No. If the plain dish had a warning, or the old routine raised it at any point in the order, it stays as "unconfirmed", since the missing information might be its source.

## Rules that must always hold
1. I'm warned of an allergen as long as any ingredient that's left, however deeply nested, or any shared equipment that it's cooked on, carries it.
2. If information is missing for anything that's left, I'm told that the result is incomplete, and never that a warning is gone.
3. Nothing comes out of a premade sauce unless the whole sauce comes off.
4. Every source that I'm shown is really in my dish, and really carries that allergen.
5. My warnings don't depend on the order in which the modifiers were keyed in.
6. Every warning that the old routine wrongly removed is pointed out, with its source.
