// Sets an order's new warnings beside the old routine's, and beside the plain dish's.
import ./hazards { Hazard, Source, has_hazard, sources_in }
import ./kitchen { Kitchen }
import ./order { Helping, Order }
import ./plate

part proofs/comparison

// What became of one allergen's warning.
pub table Verdict | is_warning: Bool {
  kept            | true
  added           | true   // The plain dish doesn't have it.
  restored        | true   // The old routine had it, and wrongly removed it.
  missed          | true   // The old routine never had it.
  unconfirmed     | true   // It has no known source, but missing information may hide one.
  removed         | false  // It left with the last source that it had, or may have had.
  dropped         | false  // The old routine has it, but nothing carries it.
  absent          | false
}

// The old routine's flags for the plain dish, and then after each modifier in turn.
pub type History = List<List<Text>> where it.size > 0

type OldFlag = is_set | was_cleared | never_set

fn old_flag(history: History, allergen: Text) -> OldFlag {
  if history[history.size - 1].has(allergen) { return :is_set }
  if history.any(flags => flags.has(allergen)) { :was_cleared } else { :never_set }
}

// How the plain dish is warned of an allergen.
pub type PlainWarning = certain | in_doubt | not_given

table verdict(
  is_carried: Bool,
  is_complete: Bool,
  flag: OldFlag,
  plain: PlainWarning,
  is_in_addition: Bool,
) -> Verdict {
  true  | _     | :is_set      | :certain   | _     => :kept
  true  | _     | :is_set      | _          | _     => :added
  true  | _     | :was_cleared | _          | _     => :restored
  true  | _     | :never_set   | _          | _     => :missed
  false | false | :never_set   | :not_given | false => :absent
  false | false | _            | _          | _     => :unconfirmed
  false | true  | :is_set      | _          | _     => :dropped
  false | true  | _            | :not_given | false => :absent
  false | true  | _            | _          | _     => :removed
}

pub type Comparison {
  pub readonly order: Order,
  pub readonly history: History,
  pub readonly helpings: List<Helping>,
  pub readonly sources: List<Source>,
  pub readonly plain_sources: List<Source>,
  pub readonly addition_sources: List<Source>,  // These are as if nothing were removed or skipped.
}

pub fn Comparison.of(kitchen: Kitchen, order: Order, history: History) -> Comparison {
  // The old flags have no say in what's found.
  claim result.sources == sources_in(kitchen, order.helpings(kitchen))
  claim result.plain_sources == sources_in(kitchen, [Helping.whole(order.dish)])
  claim result.addition_sources == sources_in(kitchen, order.whole_additions())
  claim result.order == order and result.history == history
  claim result.helpings == order.helpings(kitchen)

  helpings = order.helpings(kitchen)
  sources = sources_in(kitchen, helpings)
  Comparison {
    order,
    history,
    helpings,
    sources,
    plain_sources: sources_in(kitchen, [Helping.whole(order.dish)]),
    addition_sources: sources_in(kitchen, order.whole_additions()),
  }
}

fn carries(sources: [Source], hazard: Hazard) -> Bool {
  sources.any(source => source.hazard == hazard)
}

pub spec fn Comparison.lacks_information(self) -> Bool {
  has_hazard(@sources, :missing_information) or any modifier in @order.modifiers {
    modifier.removes is none and modifier.adds is none and not modifier.changes_no_food
  }
}

pub fn Comparison.is_complete(self) -> Bool {
  claim result == not @lacks_information()

  // An order is only called complete if the menu says what each of its modifiers does.
  claim every modifier in @order.modifiers {
    if result {
      modifier.removes is not none or modifier.adds is not none or modifier.changes_no_food
    }
  }

  not carries(@sources, :missing_information)
    and @order.modifiers.all(modifier => modifier.is_described())
}

pub fn Comparison.old_flags(self) -> [Text] { @history[@history.size - 1] }

pub spec fn Comparison.was_flagged(self, allergen: Text) -> Bool {
  any flags in @history { flags.has(allergen) }
}

pub fn Comparison.plain_warning(self, allergen: Text) -> PlainWarning {
  if carries(@plain_sources, :allergen(allergen)) { return :certain }
  may_be_hidden = carries(@plain_sources, :missing_information) and @history[0].has(allergen)
  if may_be_hidden { :in_doubt } else { :not_given }
}

pub fn Comparison.verdict(self, allergen: Text) -> Verdict {
  spec is_carried = has_hazard(@sources, :allergen(allergen))
  spec is_in_plain_dish = has_hazard(@plain_sources, :allergen(allergen))
  spec is_in_addition = has_hazard(@addition_sources, :allergen(allergen))
  spec is_flagged = @history[@history.size - 1].has(allergen)
  spec was_flagged = @was_flagged(allergen)

  // Whatever the old routine says, an allergen that's on the plate is warned of.
  claim if is_carried { result.is_warning }

  // With full information, nothing else is. Without it, no warning is lifted.
  claim result.is_warning
    == (is_carried
      or (@lacks_information() and (was_flagged or is_in_plain_dish or is_in_addition)))

  // A warning is put in doubt only if it has no known source.
  claim (result is :unconfirmed) == (result.is_warning and not is_carried)

  // A warning is only said to be gone if nothing carries it and no information is missing.
  spec is_gone = not is_carried and not @lacks_information()
  claim (result is :dropped) == (is_gone and is_flagged)
  spec was_in_doubt = has_hazard(@plain_sources, :missing_information) and @history[0].has(allergen)
  claim (result is :removed)
    == (is_gone and not is_flagged and (is_in_plain_dish or is_in_addition or was_in_doubt))

  // `compare` leaves out a warning that's kept, so it mustn't be one that changed.
  claim (result is :kept) == (is_carried and is_flagged and is_in_plain_dish)

  // The old routine is blamed for just the warnings that it wrongly removed or never had.
  claim (result is :restored) == (is_carried and was_flagged and not is_flagged)
  claim (result is :missed) == (is_carried and not was_flagged)

  verdict(
    carries(@sources, :allergen(allergen)),
    @is_complete(),
    old_flag(@history, allergen),
    @plain_warning(allergen),
    carries(@addition_sources, :allergen(allergen)),
  )
}

// A warning that differs from the plain dish's never gets a verdict that a report leaves out.
pub proof fn change_is_reported(
  kitchen: Kitchen,
  plain: Comparison,
  changed: Comparison,
  allergen: Text,
) {
  require plain == Comparison.of(kitchen, Order { dish: changed.order.dish }, plain.history)
  require changed == Comparison.of(kitchen, changed.order, changed.history)
  require plain.history == changed.history[..1]

  claim if changed.verdict(allergen) is :absent { not plain.verdict(allergen).is_warning }
  claim if changed.verdict(allergen) is :kept {
    plain.verdict(allergen).is_warning and plain.verdict(allergen) is not :unconfirmed
  }
}

// No warning that an added food would bring goes unmentioned, or at all while information is
// missing.
pub proof fn addition_is_reported(kitchen: Kitchen, found: Comparison, source: Source) {
  require found == Comparison.of(kitchen, found.order, found.history)
  require any modifier in found.order.modifiers {
    modifier.adds is some(food) and hazards.is_in(kitchen, Helping.whole(food), source)
  }

  claim if source.hazard is :allergen(allergen) {
    found.verdict(allergen) is not :absent
      and (found.verdict(allergen).is_warning or not found.lacks_information())
  }
}

pub spec fn has_same_modifiers(one: Order, other: Order) -> Bool {
  one.dish == other.dish
    and every modifier in one.modifiers { other.modifiers.has(modifier) }
    and every modifier in other.modifiers { one.modifiers.has(modifier) }
}

// The warnings don't depend on the sequence of the modifiers, or on one being keyed in twice.
pub proof fn sequence_is_ignored(
  kitchen: Kitchen,
  one: Comparison,
  other: Comparison,
  allergen: Text,
) {
  require one == Comparison.of(kitchen, one.order, one.history)
  require other == Comparison.of(kitchen, other.order, other.history)
  require has_same_modifiers(one.order, other.order)

  // The old routine raises the same flags in any sequence, though it may end with different ones.
  require one.was_flagged(allergen) == other.was_flagged(allergen)

  claim one.is_complete() == other.is_complete()
  claim one.verdict(allergen).is_warning == other.verdict(allergen).is_warning
  claim (one.verdict(allergen) is :unconfirmed) == (other.verdict(allergen) is :unconfirmed)

  hazard_is_in_both(kitchen, one.order, other.order, :missing_information)
  hazard_is_in_both(kitchen, other.order, one.order, :missing_information)
  hazard_is_in_both(kitchen, one.order, other.order, :allergen(allergen))
  hazard_is_in_both(kitchen, other.order, one.order, :allergen(allergen))
  addition_is_in_both(kitchen, one.order, other.order, :allergen(allergen))
  addition_is_in_both(kitchen, other.order, one.order, :allergen(allergen))
}

// Whether each removal, addition and substitution in one order is in the other, whatever they skip.
pub spec fn changes_food_as(one: Order, other: Order) -> Bool {
  one.dish == other.dish and every modifier in one.modifiers {
    (modifier.removes is none and modifier.adds is none) or any twin in other.modifiers {
      twin.removes == modifier.removes and twin.adds == modifier.adds
    }
  }
}

// Putting skips on an order, or taking them off, changes nothing but the equipment that they name.
pub proof fn skips_spare_nothing_else(kitchen: Kitchen, one: Comparison, other: Comparison) {
  require one == Comparison.of(kitchen, one.order, one.history)
  require other == Comparison.of(kitchen, other.order, other.history)
  require changes_food_as(one.order, other.order), changes_food_as(other.order, one.order)

  // No food leaves the plate.
  claim every route: plate.Route {
    every helping in one.helpings {
      if plate.remains(kitchen, helping.food, helping.removed, route) {
        any twin in other.helpings { plate.remains(kitchen, twin.food, twin.removed, route) }
      }
    }
  }

  // Nor does what a food carries itself, gets from other equipment, or got when it was premade.
  claim every source in one.sources {
    is_named = source.equipment is some(shared) and other.order.skips(shared)
    if not is_named or plate.has_premade(kitchen, source.route) {
      source.route.last() is some(food)
        and hazards.has_carrier(other.sources, food, source.equipment, source.hazard)
    }
  }

  food_is_in_both(kitchen, one.order, other.order)
}

// Every allergen that either routine mentions for this order, its plain dish or its additions,
// sorted.
pub fn Comparison.allergens(self) -> List<Text> {
  claim every allergen: Text {
    result.has(allergen)
      == (has_hazard(@sources, :allergen(allergen))
        or has_hazard(@plain_sources, :allergen(allergen))
        or has_hazard(@addition_sources, :allergen(allergen))
        or @was_flagged(allergen))
  }

  // The report and the counts only ask about these, so no other may have anything to say.
  claim every allergen: Text { result.has(allergen) or @verdict(allergen) is :absent }

  var names = Set<Text>()
  for flags in @history { names.extend(flags) }
  add_allergens(edit names, @plain_sources)
  add_allergens(edit names, @addition_sources)
  add_allergens(edit names, @sources)
  names.keys().sorted()
}

fn add_allergens(edit names: Set<Text>, sources: [Source]) {
  claim every allergen: Text {
    names.has(allergen) == ((old names).has(allergen) or has_hazard(sources, :allergen(allergen)))
  }

  for source in sources {
    if source.hazard is :allergen(allergen) { names.add(allergen) }
  }
}

// The label of the last modifier that set or cleared this flag in the old routine.
pub fn Comparison.last_flipped_by(self, allergen: Text) -> Text? {
  for at, modifier in reverse @order.modifiers {
    if @history[at].has(allergen) != @history[at + 1].has(allergen) { return modifier.label }
  }

  none
}
