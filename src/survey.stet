// Compares a dish plain, with each modifier and with each pair, and counts what that finds.
import ./comparison { Comparison, Verdict }
import ./hazards { has_hazard }
import ./restaurant { Restaurant }
import ./terminal { Dish }

spec fn has_tried(dish: Dish, labels: [Text]) -> Bool {
  any Restaurant.compare(_, name, keyed) returned _ { name == dish.name and keyed == labels }
}

// Whether a modifier was tried, in both sequences, with each later one that comes before `end`.
spec fn is_paired(dish: Dish, first: Int, end: Int) -> Bool {
  every second in first + 1..end {
    if 0 <= first < second < dish.modifiers.size {
      has_tried(dish, [dish.modifiers[first].label, dish.modifiers[second].label])
        and has_tried(dish, [dish.modifiers[second].label, dish.modifiers[first].label])
    }
  }
}

pub fn each_comparison<E>(restaurant: Restaurant, dish: Dish, visit: fn(Comparison) fails E) {
  // No single modifier is skipped, and no pair in either sequence.
  claim if succeeds { has_tried(dish, []) }
  claim if succeeds {
    every modifier in dish.modifiers { has_tried(dish, [modifier.label]) }
  }

  claim if succeeds {
    every first in 0..dish.modifiers.size { is_paired(dish, first, dish.modifiers.size) }
  }

  labels = dish.modifiers.map(modifier => modifier.label)
  visit(restaurant.compare(dish.name, []))
  for label in labels { visit(restaurant.compare(dish.name, [label])) }

  for at, first in labels {
    for later, second in labels[at + 1..] {
      invariant is_paired(dish, at, at + 1 + later)

      forward = restaurant.compare(dish.name, [first, second])
      visit(forward)

      // The old routine lets the later modifier win, so it may be wrong in only one sequence.
      backward = restaurant.compare(dish.name, [second, first])
      if backward.old_flags() != forward.old_flags() { visit(backward) }
    }
  }
}

// How many orders there were, and how many had each kind of trouble. One order can have several.
pub data Tally {
  orders: Size = 0,
  restored: Size = 0,
  missed: Size = 0,
  dropped: Size = 0,
  incomplete: Size = 0,
}

fn has_verdict(comparison: Comparison, verdict: Verdict) -> Bool {
  comparison.allergens().any(allergen => comparison.verdict(allergen) == verdict)
}

// Whether the old routine could make someone ill: it lacks a warning, or it may.
pub spec fn is_dangerous(comparison: Comparison) -> Bool {
  comparison.lacks_information() or any source in comparison.sources {
    source.hazard is :allergen(allergen) and not comparison.old_flags().has(allergen)
  }
}

// Returns whether the order had any trouble.
pub fn Tally.add(edit self, comparison: Comparison) -> Bool {
  // A danger is never passed over, and no later order makes up for it.
  claim @has_danger() == ((old self).has_danger() or is_dangerous(comparison))

  // An order has no trouble just if it's complete and the two routines agree on it.
  claim result
    == (is_dangerous(comparison)
      or any flag in comparison.old_flags() { not has_hazard(comparison.sources, :allergen(flag)) })

  @orders += 1
  before = self
  if has_verdict(comparison, :restored) { @restored += 1 }
  if has_verdict(comparison, :missed) { @missed += 1 }
  if has_verdict(comparison, :dropped) { @dropped += 1 }
  if not comparison.is_complete() { @incomplete += 1 }
  self != before
}

// A needless warning can't make anyone ill, so `dropped` doesn't count.
pub fn Tally.has_danger(self) -> Bool { @restored > 0 or @missed > 0 or @incomplete > 0 }
