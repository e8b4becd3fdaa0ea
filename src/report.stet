// Puts a comparison into words.
import printf
import ./comparison { Comparison, Verdict }
import ./hazards { Hazard, Source, has_hazard }
import ./kitchen { Kitchen }
import ./removals { Loss, Snag }

pub type Detail = every_warning | changed_warnings

pub fn describe(kitchen: Kitchen, comparison: Comparison, detail: Detail) -> Text {
  order = comparison.order
  var lines: List<Text> = [
    ([order.dish] + order.modifiers.map(modifier => modifier.label)).join(" + "),
    "  old: {listed(comparison.old_flags().sorted())}",
    "  new: {new_warnings(comparison)}",
  ]
  for snag in removals.snags(kitchen, order) { lines.push("  {snag_text(snag)}") }

  if not comparison.is_complete() {
    lines.push("  INCOMPLETE, so there may be other allergens")
    lines.append(source_lines(kitchen, comparison, :missing_information))
  }

  losses = removals.losses(kitchen, order)
  for allergen in comparison.allergens() {
    verdict = comparison.verdict(allergen)
    if verdict is :absent or (verdict is :kept and detail is :changed_warnings) { continue }
    lines.push("  {allergen}: {verdict_text(verdict)}")
    if verdict is :removed | :dropped | :unconfirmed {
      lines.append(loss_lines(kitchen, losses, :allergen(allergen)))
    } else {
      lines.append(source_lines(kitchen, comparison, :allergen(allergen)))
    }

    if verdict is :restored | :dropped | :unconfirmed
        and old_flag_text(comparison, allergen) is some(text) {
      lines.push("    {text}")
    }
  }

  // A name from a file mustn't be able to start a line of its own, or erase a warning.
  lines.map(line => printf.replace_control_chars(line) + "\n").join("")
}

fn listed(names: [Text]) -> Text {
  if names.is_empty() { "none" } else { names.join(", ") }
}

// The names on the "new:" line.
fn warning_names(comparison: Comparison) -> List<Text> {
  // Whatever is on the plate is named, with no question mark.
  claim every source in comparison.sources {
    if source.hazard is :allergen(allergen) { result.has(allergen) }
  }

  // While information is missing, so is all that the plain dish or the old routine had, with one.
  claim every allergen: Text {
    if has_hazard(comparison.sources, :missing_information)
        and not has_hazard(comparison.sources, :allergen(allergen))
        and (has_hazard(comparison.plain_sources, :allergen(allergen))
          or comparison.was_flagged(allergen)) {
      result.has("{allergen}?")
    }
  }

  // Nothing else is named.
  claim every name in result {
    has_hazard(comparison.sources, :allergen(name)) or any allergen in comparison.allergens() {
      comparison.verdict(allergen) is :unconfirmed and name == "{allergen}?"
    }
  }

  comparison.allergens()
    .filter(allergen => comparison.verdict(allergen).is_warning)
    .map(allergen => if comparison.verdict(allergen) is :unconfirmed {
      "{allergen}?"
    } else {
      allergen
    })
}

fn new_warnings(comparison: Comparison) -> Text {
  spec warned = warning_names(comparison)
  spec is_incomplete = has_hazard(comparison.sources, :missing_information)

  // "None" is only for a complete result, and an incomplete one always says that it is.
  claim result == match (warned.size > 0, is_incomplete) {
    (true, false) => warned.join(", ")
    (true, true) => warned.join(", ") + " (INCOMPLETE)"
    (false, false) => "none"
    (false, true) => "not known (INCOMPLETE)"
  }

  names = warning_names(comparison)
  if comparison.is_complete() { return listed(names) }
  if names.is_empty() { "not known (INCOMPLETE)" } else { "{listed(names)} (INCOMPLETE)" }
}

table verdict_text(verdict: Verdict) -> Str {
  :kept        => "kept"
  :added       => "added"
  :restored    => "WRONGLY REMOVED by the old routine"
  :missed      => "MISSED by the old routine"
  :unconfirmed => "unconfirmed, as the missing information may hide a source"
  :removed     => "removed"
  :dropped     => "dropped, as nothing that's left carries it"
  :absent      => "absent"
}

fn snag_text(snag: Snag) -> Text {
  cannot = "\"{snag.label}\" CAN'T REMOVE {snag.food}"
  match snag.obstacle {
    :in_premade(recipe) => "{cannot} from {recipe}, which is premade"
    :in_addition(added) => "{cannot}, as the order also adds {added}"
    :is_the_dish => "{cannot}, which is the dish itself"
    :not_in_order => "\"{snag.label}\" finds no {snag.food} to remove"
  }
}

fn old_flag_text(comparison: Comparison, allergen: Text) -> Text? {
  match (comparison.old_flags().has(allergen), comparison.last_flipped_by(allergen)) {
    (true, some(label)) => "the old flag was set by \"{label}\""
    (true, none) => "the old flag is on the dish's menu entry"
    (false, some(label)) => "the old flag was cleared by \"{label}\""
    (false, none) => none
  }
}

fn source_lines(kitchen: Kitchen, comparison: Comparison, hazard: Hazard) -> List<Text> {
  lead = if hazard is :missing_information { "information is missing for" } else { "from" }
  sources = comparison.sources.filter(source => source.hazard == hazard)
  Set.of(sources.map(source => "    {lead} {source_text(kitchen, source)}")).into_list()
}

fn loss_lines(kitchen: Kitchen, losses: [Loss], hazard: Hazard) -> List<Text> {
  lines = losses
    .filter(loss => loss.source.hazard == hazard)
    .map(loss => "    \"{loss.label}\" took away {source_text(kitchen, loss.source)}")
  Set.of(lines).into_list()
}

fn source_text(kitchen: Kitchen, source: Source) -> Text {
  foods = source.route.map(food => if kitchen.is_premade(food) { "{food} (premade)" } else { food })
  equipment = source.equipment else return foods.join(" > ")
  "{foods.join(" > ")} > shared {equipment}"
}
