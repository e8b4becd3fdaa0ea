// Compares a dish plain, with each modifier and with each pair, and counts what that finds.
import ./comparison { Comparison, Verdict }
import ./restaurant { Restaurant }
import ./terminal { Dish }

pub fn each_comparison<E>(restaurant: Restaurant, dish: Dish, visit: fn(Comparison) fails E) {
  labels = dish.modifiers.map(modifier => modifier.label)
  visit(restaurant.compare(dish.name, []))
  for label in labels { visit(restaurant.compare(dish.name, [label])) }

  for at, first in labels {
    for second in labels[at + 1..] {
      forward = restaurant.compare(dish.name, [first, second])
      visit(forward)

      // The old routine lets the later modifier win, so it may be wrong in only one sequence.
      backward = restaurant.compare(dish.name, [second, first])
      if backward.old_flags() != forward.old_flags() { visit(backward) }
    }
  }
}

// How many orders there were, and how many had each kind of trouble. One order can have several.
pub data Tally {
  orders: Int = 0,
  restored: Int = 0,
  missed: Int = 0,
  dropped: Int = 0,
  incomplete: Int = 0,
}

fn has_verdict(comparison: Comparison, verdict: Verdict) -> Bool {
  comparison.allergens().any(allergen => comparison.verdict(allergen) == verdict)
}

// Returns whether the order had any trouble.
pub fn Tally.add(edit self, comparison: Comparison) -> Bool {
  @orders += 1
  before = self
  if has_verdict(comparison, :restored) { @restored += 1 }
  if has_verdict(comparison, :missed) { @missed += 1 }
  if has_verdict(comparison, :dropped) { @dropped += 1 }
  if not comparison.is_complete() { @incomplete += 1 }
  self != before
}

// A needless warning can't make anyone ill, so `dropped` doesn't count.
pub fn Tally.has_danger(self) -> Bool { @restored > 0 or @missed > 0 or @incomplete > 0 }

pub fn Tally.summary(self) -> Text {
  """
    {@orders.with_noun("order", "orders")} compared
      {@restored.with_commas()} where the old routine wrongly removed a warning
      {@missed.with_commas()} where it missed one
      {@dropped.with_commas()} where it gave one that nothing carries
      {@incomplete.with_commas()} incomplete

    """
}
