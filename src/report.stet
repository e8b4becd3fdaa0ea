// Puts the findings of `order` and `compare` into words.
import ./comparison { Comparison, Verdict }
import ./hazards { Hazard, Source, has_hazard }
import ./holders
import ./kitchen { Kitchen }
import ./order { Order }
import ./printout { has_just_lines, join_lines }
import ./removals { Loss, Snag }
import ./survey { Tally }
import ./terminal { Modifier }

pub type Detail = every_warning | changed_warnings

const incomplete_line = "  INCOMPLETE, so there may be other allergens"

// The counts that `compare` ends with.
pub fn describe_counts(tally: Tally) -> Text {
  """
    {tally.orders.with_noun("order", "orders")} compared
      {tally.restored.with_commas()} where the old routine wrongly removed a warning
      {tally.missed.with_commas()} where it missed one
      {tally.dropped.with_commas()} where it gave one that nothing carries
      {tally.incomplete.with_commas()} incomplete

    """
}

pub fn describe(kitchen: Kitchen, comparison: Comparison, detail: Detail) -> Text {
  claim has_just_lines(result, report_lines(kitchen, comparison, detail))

  join_lines(report_lines(kitchen, comparison, detail))
}

fn report_lines(kitchen: Kitchen, comparison: Comparison, detail: Detail) -> List<Text> {
  claim result.size >= 3 and result[2] == "  new: {new_warnings(comparison)}"
  claim every snag in removals.snags(kitchen, comparison.order) { result.has(snag_line(snag)) }

  // An incomplete result says so, and names each thing that information is missing for.
  claim every source in comparison.sources {
    if source.hazard is :missing_information {
      result.has(incomplete_line) and result.has(source_line(kitchen, source))
    }
  }

  claim if not comparison.is_complete() {
    every source in shown_sources(kitchen, comparison, :missing_information) {
      result.has(source_line(kitchen, source))
    }
  }

  claim every modifier in comparison.order.modifiers {
    if not modifier.is_described() {
      result.has(incomplete_line) and result.has(undescribed_line(modifier))
    }
  }

  // The report ends with the allergens' lines, each one's together and with its heading first, so
  // no source is read as another allergen's.
  spec lost = removals.losses(kitchen, comparison.order)
  spec paragraphs = shown_allergens(comparison, detail)
    .flat_map(allergen => allergen_lines(kitchen, comparison, lost, allergen))
  claim result.size >= paragraphs.size and result[result.size - paragraphs.size..] == paragraphs

  order = comparison.order
  var lines: List<Text> = [
    title(order),
    "  old: {listed(comparison.old_flags().sorted())}",
    new_line(comparison),
  ]
  lines.append(removals.snags(kitchen, order).map(snag_line))
  lines.append(incomplete_lines(kitchen, comparison))

  losses = removals.losses(kitchen, order)
  lines + shown_allergens(comparison, detail)
    .flat_map(allergen => allergen_lines(kitchen, comparison, losses, allergen))
}

pub fn title(order: Order) -> Text { ([order.dish] + order.labels()).join(" + ") }
pub fn new_line(comparison: Comparison) -> Text { "  new: {new_warnings(comparison)}" }

pub fn incomplete_lines(kitchen: Kitchen, comparison: Comparison) -> List<Text> {
  claim if not comparison.is_complete() {
    result.has(incomplete_line)
      and every source in shown_sources(kitchen, comparison, :missing_information) {
        result.has(source_line(kitchen, source))
      }
  }

  claim every modifier in comparison.order.modifiers {
    if not modifier.is_described() { result.has(undescribed_line(modifier)) }
  }

  if comparison.is_complete() { return [] }
  var lines: List<Text> = [incomplete_line]
  lines.append(source_lines(kitchen, shown_sources(kitchen, comparison, :missing_information)))
  undescribed = comparison.order.modifiers.filter(modifier => not modifier.is_described())
  lines + Set.of(undescribed.map(undescribed_line)).into_list()
}

fn shown_allergens(comparison: Comparison, detail: Detail) -> List<Text> {
  // Only `compare` leaves an allergen out, and only one whose warning hasn't changed.
  claim every allergen in comparison.allergens() {
    result.has(allergen) or (detail is :changed_warnings and comparison.verdict(allergen) is :kept)
  }

  comparison.allergens()
    .filter(allergen => detail is :every_warning or comparison.verdict(allergen) is not :kept)
}

// What became of one allergen's warning, and why.
fn allergen_lines(
  kitchen: Kitchen,
  comparison: Comparison,
  losses: [Loss],
  allergen: Text,
) -> List<Text> {
  spec outcome = comparison.verdict(allergen)
  claim if outcome is not :absent {
    result.size > 0 and result[0] == "  {allergen}: {verdict_text(outcome)}"
  }

  // Every source is listed. If none is left, so is every one that was taken away.
  claim every source in comparison.sources {
    if source.hazard == :allergen(allergen) { result.has(source_line(kitchen, source)) }
  }

  claim if outcome is not :absent and not has_hazard(comparison.sources, :allergen(allergen)) {
    every loss in losses {
      if loss.source.hazard == :allergen(allergen) { result.has(loss_line(kitchen, loss)) }
    }
  }

  // A warning that was in doubt leaves with the things that information was missing for.
  spec is_doubt_gone = comparison.plain_warning(allergen) is :in_doubt and not outcome.is_warning
  claim every loss in losses {
    if is_doubt_gone and loss.source.hazard is :missing_information {
      result.has(loss_line(kitchen, loss))
    }
  }

  // The routes through the other recipes are listed as well.
  spec served = shown_sources(kitchen, comparison, :allergen(allergen))
  spec lost = shown_losses(kitchen, comparison.order, losses, gone_with(comparison, allergen))
  claim if has_hazard(comparison.sources, :allergen(allergen)) {
    every source in served { result.has(source_line(kitchen, source)) }
  } else if outcome is not :absent {
    every loss in lost { result.has(loss_line(kitchen, loss)) }
  }

  // No other source is listed.
  claim every at in 1..result.size {
    (any source in served {
      source.hazard == :allergen(allergen) and result[at] == source_line(kitchen, source)
    })
      or (any loss in lost {
        (loss.source.hazard == :allergen(allergen)
            or (is_doubt_gone and loss.source.hazard is :missing_information))
          and result[at] == loss_line(kitchen, loss)
      })
      or (old_flag_text(comparison, allergen) is some(text) and result[at] == "    {text}")
  }

  verdict = comparison.verdict(allergen)
  if verdict is :absent { return [] }
  var lines: List<Text> = ["  {allergen}: {verdict_text(verdict)}"]
  if verdict is :removed | :dropped | :unconfirmed {
    gone = gone_with(comparison, allergen)
    lines.append(loss_lines(kitchen, shown_losses(kitchen, comparison.order, losses, gone)))
  } else {
    lines.append(source_lines(kitchen, shown_sources(kitchen, comparison, :allergen(allergen))))
  }

  if verdict is :restored | :dropped | :unconfirmed
      and old_flag_text(comparison, allergen) is some(text) {
    lines.push("    {text}")
  }

  lines
}

// What the "took away" lines are about, under an allergen that nothing carries.
fn gone_with(comparison: Comparison, allergen: Text) -> List<Hazard> {
  claim every hazard in result {
    hazard == :allergen(allergen) or not has_hazard(comparison.sources, hazard)
  }

  is_doubt_gone =
    comparison.plain_warning(allergen) is :in_doubt and not comparison.verdict(allergen).is_warning
  if is_doubt_gone { [:allergen(allergen), :missing_information] } else { [:allergen(allergen)] }
}

pub fn listed(names: [Text]) -> Text {
  if names.is_empty() { "none" } else { names.join(", ") }
}

// The names on the "new:" line.
fn warning_names(comparison: Comparison) -> List<Text> {
  // Whatever is on the plate is named, with no question mark.
  claim every source in comparison.sources {
    if source.hazard is :allergen(allergen) { result.has(allergen) }
  }

  // While information is missing, so is all that the plain dish, an added food or the old routine
  // had, with one.
  claim every allergen: Text {
    if comparison.lacks_information()
        and not has_hazard(comparison.sources, :allergen(allergen))
        and (has_hazard(comparison.plain_sources, :allergen(allergen))
          or has_hazard(comparison.addition_sources, :allergen(allergen))
          or comparison.was_flagged(allergen)) {
      result.has("{allergen}?")
    }
  }

  // Nothing else is named.
  claim every name in result {
    has_hazard(comparison.sources, :allergen(name)) or any allergen in comparison.allergens() {
      comparison.verdict(allergen) is :unconfirmed and name == "{allergen}?"
    }
  }

  comparison.allergens()
    .filter(allergen => comparison.verdict(allergen).is_warning)
    .map(allergen => if comparison.verdict(allergen) is :unconfirmed {
      "{allergen}?"
    } else {
      allergen
    })
}

fn new_warnings(comparison: Comparison) -> Text {
  spec warned = warning_names(comparison)
  spec is_incomplete = comparison.lacks_information()

  // "None" is only for a complete result, and an incomplete one always says that it is.
  claim result == match (warned.size > 0, is_incomplete) {
    (true, false) => warned.join(", ")
    (true, true) => warned.join(", ") + " (INCOMPLETE)"
    (false, false) => "none"
    (false, true) => "not known (INCOMPLETE)"
  }

  names = warning_names(comparison)
  if comparison.is_complete() { return listed(names) }
  if names.is_empty() { "not known (INCOMPLETE)" } else { "{listed(names)} (INCOMPLETE)" }
}

table verdict_text(verdict: Verdict) -> Str {
  :kept        => "kept"
  :added       => "added"
  :restored    => "WRONGLY REMOVED by the old routine"
  :missed      => "MISSED by the old routine"
  :unconfirmed => "unconfirmed, as the missing information may hide a source"
  :removed     => "removed"
  :dropped     => "dropped, as nothing that's left carries it"
  :absent      => "absent"
}

pub fn snag_line(snag: Snag) -> Text {
  cannot = "  \"{snag.label}\" CAN'T REMOVE {snag.food}"
  match snag.obstacle {
    :in_premade(recipe) => "{cannot} from {recipe}, which is premade"
    :in_addition(added) => "{cannot}, as the order also adds {added}"
    :is_the_dish => "{cannot}, which is the dish itself"
    :not_in_order => "  \"{snag.label}\" finds no {snag.food} to remove"
  }
}

fn undescribed_line(modifier: Modifier) -> Text {
  "    information is missing for modifier \"{modifier.label}\""
}

fn old_flag_text(comparison: Comparison, allergen: Text) -> Text? {
  match (comparison.old_flags().has(allergen), comparison.last_flipped_by(allergen)) {
    (true, some(label)) => "the old flag was set by \"{label}\""
    (true, none) => "the old flag is on the dish's menu entry"
    (false, some(label)) => "the old flag was cleared by \"{label}\""
    (false, none) => none
  }
}

pub fn shown_sources(kitchen: Kitchen, comparison: Comparison, hazard: Hazard) -> List<Source> {
  claim every source in comparison.sources {
    if source.hazard == hazard { result.has(source) }
  }

  // No recipe looks free of a hazard that it holds.
  claim every helping in comparison.helpings {
    every recipe: Text {
      if holders.holds(kitchen, helping, [hazard], recipe) {
        any source in result { source.route.has(recipe) }
      }
    }
  }

  // Each route that's added is on the plate too.
  claim every source in result {
    source.hazard == hazard
      and (comparison.sources.has(source)
        or any helping in comparison.helpings { hazards.is_in(kitchen, helping, source) })
  }

  shortest = comparison.sources.filter(source => source.hazard == hazard)
  detours = holders.detours(kitchen, comparison.helpings, [hazard], shortest)
  shortest + detours.map(detour => detour.source)
}

pub fn source_lines(kitchen: Kitchen, sources: [Source]) -> List<Text> {
  claim every source in sources { result.has(source_line(kitchen, source)) }
  claim every line in result {
    any source in sources { line == source_line(kitchen, source) }
  }

  Set.of(sources.map(source => source_line(kitchen, source))).into_list()
}

fn source_line(kitchen: Kitchen, source: Source) -> Text {
  lead = if source.hazard is :missing_information { "information is missing for" } else { "from" }
  "    {lead} {source_text(kitchen, source)}"
}

fn shown_losses(kitchen: Kitchen, order: Order, losses: [Loss], gone: [Hazard]) -> List<Loss> {
  claim every loss in losses {
    if gone.has(loss.source.hazard) { result.has(loss) }
  }

  // The cook is told of every recipe that something has to be left out of.
  claim every recipe: Text {
    if removals.has_lost_all(kitchen, order.helpings(kitchen), gone, recipe) {
      any loss in result { loss.source.route.has(recipe) }
    }
  }

  // Each route that's added was taken away too.
  claim every loss in result {
    gone.has(loss.source.hazard)
      and (losses.has(loss) or any helping in order.helpings(kitchen) {
        removals.is_lost(kitchen, order, helping, loss)
      })
  }

  shortest = gone.flat_map(hazard => losses.filter(loss => loss.source.hazard == hazard))
  shortest + removals.lost_detours(kitchen, order, gone, shortest)
}

fn loss_lines(kitchen: Kitchen, losses: [Loss]) -> List<Text> {
  claim every loss in losses { result.has(loss_line(kitchen, loss)) }
  claim every line in result {
    any loss in losses { line == loss_line(kitchen, loss) }
  }

  Set.of(losses.map(loss => loss_line(kitchen, loss))).into_list()
}

fn loss_line(kitchen: Kitchen, loss: Loss) -> Text {
  line = "    \"{loss.label}\" took away {source_text(kitchen, loss.source)}"
  if loss.source.hazard is :missing_information {
    "{line}, whose information is missing"
  } else {
    line
  }
}

fn source_text(kitchen: Kitchen, source: Source) -> Text {
  foods = source.route.map(food => if kitchen.is_premade(food) { "{food} (premade)" } else { food })
  equipment = source.equipment else return foods.join(" > ")
  "{foods.join(" > ")} > shared {equipment}"
}
