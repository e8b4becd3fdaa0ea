// What the program should print for a generated cafe. This is written from the README and the
// notes, and shares no code with the program: it unfolds every route, and works out the old flags
// for itself.
import server/scenarios { CommandResult }
import ./cafe { Allergen, Cafe, Code, Equipment, Food }

type Route = List<Food>

fn end_of(route: Route) -> Food { route[route.size - 1] }

// The outermost premade recipe around the food at the end of a route.
fn seal(cafe: Cafe, route: Route) -> Food? {
  route[..route.size - 1].first_where(food => cafe.is_premade(food))
}

fn all_routes(cafe: Cafe, route: Route, removed: [Food]) -> List<Route> {
  var routes: List<Route> = [route]
  for part in cafe.parts(end_of(route)) {
    if route.any(food => cafe.is_premade(food)) or not removed.has(part) {
      routes.append(all_routes(cafe, route + [part], removed))
    }
  }

  routes
}

fn has_same_end(cafe: Cafe, one: Route, other: Route) -> Bool {
  end_of(one) == end_of(other) and seal(cafe, one) == seal(cafe, other)
}

// A shortest route to each food: once if it's loose, and once for each seal.
fn shown_routes(cafe: Cafe, top: Food, removed: [Food]) -> List<Route> {
  var shown = List<Route>()
  for route in all_routes(cafe, [top], removed).sorted_by(route => route.size) {
    if not shown.any(other => has_same_end(cafe, other, route)) { shown.push(route) }
  }

  shown
}

fn contains(cafe: Cafe, top: Food, food: Food) -> Bool {
  all_routes(cafe, [top], []).any(route => end_of(route) == food)
}

// Where a route's last food gets an allergen from, or with none, where its information is missing.
fn places(cafe: Cafe, skipped: [Equipment], route: Route, allergen: Allergen?) -> List<Text> {
  food = end_of(route)
  label = cafe.entry(food).label
  path = route
    .map(step => if cafe.is_premade(step) { "{step.name} (premade)" } else { "{step.name}" })
    .join(" > ")

  var found = List<Text>()
  is_unknown =
    label is :partly_known | :has_no_entry or (label is :blank and cafe.parts(food).is_empty())
  if (if allergen is some(one) { label.allergens.has(one) } else { is_unknown }) {
    found.push(path)
  }

  for equipment in cafe.equipment(food) {
    if skipped.has(equipment) and not route.any(step => cafe.is_premade(step)) { continue }
    if (if allergen is some(one) { equipment.allergens.has(one) } else { not equipment.is_known }) {
      found.push("{path} > shared {equipment.name}")
    }
  }

  found
}

data Serving { food: Food, removed: List<Food> }

pub data Ticket { cafe: Cafe, dish: Food, codes: List<Code> }

fn Ticket.servings(self) -> List<Serving> {
  removed = @codes.filter_map(code => @cafe.change(code).removes)
  var servings: List<Serving> = [Serving { food: @dish, removed }]
  for code in @codes {
    change = @cafe.change(code)
    food = change.adds else continue
    servings.push(Serving {
      food,
      removed: removed.filter(off => change.removes != off and not contains(@cafe, @dish, off)),
    })
  }

  servings
}

fn Ticket.skipped(self) -> List<Equipment> { @codes.filter_map(code => @cafe.change(code).skips) }

fn once_each(lines: [Text]) -> List<Text> {
  var kept = List<Text>()
  for line in lines { kept.push_unique(line) }
  kept
}

// A route in one of the servings, and how its line ends.
data Find { serving: Int, route: Route, allergen: Allergen?, place: Text }

fn finds(
  cafe: Cafe,
  skipped: [Equipment],
  serving: Int,
  route: Route,
  allergen: Allergen?,
) -> List<Find> {
  places(cafe, skipped, route, allergen).map(place => Find { serving, route, allergen, place })
}

// Each source's shortest route, and then a shortest one through each recipe that isn't named yet.
fn shown_finds(
  cafe: Cafe,
  skipped: [Equipment],
  servings: [Serving],
  allergens: [Allergen?],
) -> List<Find> {
  reached = servings.map(serving => shown_routes(cafe, serving.food, serving.removed))
  var shown = List<Find>()
  for allergen in allergens {
    for at, routes in reached {
      for route in routes { shown.append(finds(cafe, skipped, at, route, allergen)) }
    }
  }

  // Every route is a candidate, for the recipe at each depth on it.
  var candidates = List<(Find, Int)>()
  for at, serving in servings {
    for route in all_routes(cafe, [serving.food], serving.removed) {
      for find in allergens.flat_map(allergen => finds(cafe, skipped, at, route, allergen)) {
        for depth in 0..route.size { candidates.push((find, depth)) }
      }
    }
  }

  // Ties go to the recipe that's reached first, and then to the source that is, and so on upward.
  candidates.sort_by(((find, depth)) => {
    turns = turns_on(cafe, reached[find.serving], find.route)
    (find.route.size, find.place.contains("shared"), find.serving, turns[depth], turns.reversed())
  })

  for (find, depth) in candidates {
    if not shown.any(earlier => earlier.route.has(find.route[depth])) { shown.push(find) }
  }

  shown
}

// How soon each food on a route is reached.
fn turns_on(cafe: Cafe, reached: [Route], route: Route) -> List<Int> {
  List.filled_by(route.size, depth => {
    reached.find_where(other => has_same_end(cafe, other, route[..depth + 1])) else panic("no way")
  })
}

fn Ticket.places(self, allergen: Allergen?) -> List<Text> {
  once_each(shown_finds(@cafe, @skipped(), @servings(), [allergen]).map(find => find.place))
}

// Every route to an allergen, however long, either in what's left or before anything is taken off.
pub fn Ticket.every_place(self, allergen: Allergen?, is_whole: Bool) -> List<Text> {
  @servings()
    .flat_map(
      serving => all_routes(@cafe, [serving.food], if is_whole { [] } else { serving.removed })
    )
    .flat_map(route => places(@cafe, if is_whole { [] } else { @skipped() }, route, allergen))
}

// All that information is missing for.
fn Ticket.gaps(self) -> List<Text> {
  undescribed = @codes.filter(code => {
    change = @cafe.change(code)
    change.removes is none and change.adds is none and not change.is_marked()
  })

  @places(none) + once_each(undescribed.map(code => "modifier {quoted(code)}"))
}

fn Ticket.is_incomplete(self) -> Bool { not @gaps().is_empty() }

fn quoted(code: Code) -> Text { "\"change {code.name}\"" }

// What the old routine did with one flag, and the modifier that changed it last.
data OldFlag { is_set: Bool, was_ever_set: Bool, changed_by: Code? = none }

fn Ticket.old_flag(self, allergen: Allergen) -> OldFlag {
  at_first = @cafe.flags[Int(allergen)]
  var flag = OldFlag { is_set: at_first, was_ever_set: at_first }
  for code in @codes {
    change = @cafe.change(code)
    is_set = change.sets() == allergen or (flag.is_set and not change.minus[Int(allergen)])
    if is_set != flag.is_set {
      flag = OldFlag { is_set, was_ever_set: true, changed_by: code }
    }
  }

  flag
}

fn Ticket.old_flags(self) -> List<Text> {
  Allergen.all.filter(allergen => @old_flag(allergen).is_set).map(allergen => "{allergen.name}")
}

fn Ticket.old_flag_lines(self, allergen: Allergen) -> List<Text> {
  flag = @old_flag(allergen)
  if flag.changed_by is some(code) {
    return ["the old flag was {if flag.is_set { "set" } else { "cleared" }} by {quoted(code)}"]
  }

  if flag.is_set { ["the old flag is on the dish's menu entry"] } else { [] }
}

fn Ticket.took_away_lines(self, allergens: [Allergen?]) -> List<Text> {
  servings = @servings()
  whole = servings.map(serving => Serving { ..serving, removed: [] })
  var lines = List<Text>()
  for find in shown_finds(@cafe, [], whole, allergens) {
    // Nothing that's left has the allergen, so the route was cut at its first removed food, or else
    // its equipment was skipped.
    cut = find.route[1..].first_where(food => servings[find.serving].removed.has(food))
    code = @codes.first_where(code => {
      change = @cafe.change(code)
      if cut is not none { return change.removes == cut }
      change.skips is some(equipment) and find.place.ends_with("shared {equipment.name}")
    }) else panic("it's still there")

    ending = if find.allergen is none { ", whose information is missing" } else { "" }
    lines.push("{quoted(code)} took away {find.place}{ending}")
  }

  once_each(lines)
}

fn Ticket.removal_lines(self) -> List<Text> {
  var lines = List<Text>()
  for code in @codes {
    change = @cafe.change(code)
    food = change.removes else continue
    if not @servings().any(serving => contains(@cafe, serving.food, food)) {
      lines.push("{quoted(code)} finds no {food.name} to remove")
    }

    cannot = "{quoted(code)} CAN'T REMOVE {food.name}"
    for at, serving in @servings() {
      if at > 0 and change.adds == serving.food { continue }
      for route in shown_routes(@cafe, serving.food, serving.removed) {
        if end_of(route) != food { continue }
        lines.push(match seal(@cafe, route) {
          some(recipe) => "{cannot} from {recipe.name}, which is premade"
          none if at > 0 => "{cannot}, as the order also adds {serving.food.name}"
          none => "{cannot}, which is the dish itself"
        })
      }
    }
  }

  once_each(lines)
}

// An allergen's name on the "new:" line, its heading and the lines below that.
data Paragraph { warning: Text?, heading: Text, details: List<Text> }

fn Ticket.paragraph(self, allergen: Allergen) -> Paragraph? {
  sources = @places(allergen).map(place => "from {place}")
  flag = @old_flag(allergen)
  plain = Ticket { ..self, codes: [] }
  is_in_plain_dish = not plain.places(allergen).is_empty()
  is_in_addition = @codes
    .filter_map(code => @cafe.change(code).adds)
    .any(added => not Ticket { ..plain, dish: added }.places(allergen).is_empty())

  if not sources.is_empty() {
    warning = "{allergen.name}"
    if flag.is_set {
      heading = if is_in_plain_dish { "kept" } else { "added" }
      return Paragraph { warning, heading, details: sources }
    }

    heading = if flag.was_ever_set { "WRONGLY REMOVED" } else { "MISSED" }
    details = sources + @old_flag_lines(allergen)
    return Paragraph { warning, heading: "{heading} by the old routine", details }
  }

  was_in_doubt = not is_in_plain_dish and plain.old_flag(allergen).is_set and plain.is_incomplete()
  var gone: List<Allergen?> = [allergen]
  if was_in_doubt and not @is_incomplete() { gone.push(none) }
  losses = @took_away_lines(gone)

  if @is_incomplete() and (flag.was_ever_set or is_in_plain_dish or is_in_addition) {
    Paragraph {
      warning: "{allergen.name}?",
      heading: "unconfirmed, as the missing information may hide a source",
      details: losses + @old_flag_lines(allergen),
    }
  } else if flag.is_set {
    Paragraph {
      warning: none,
      heading: "dropped, as nothing that's left carries it",
      details: losses + @old_flag_lines(allergen),
    }
  } else if is_in_plain_dish or is_in_addition or was_in_doubt {
    Paragraph { warning: none, heading: "removed", details: losses }
  } else {
    none
  }
}

fn listed(names: [Text], if_empty: Str) -> Text {
  if names.is_empty() { if_empty } else { names.join(", ") }
}

fn Ticket.report(self, shows_kept: Bool) -> Text {
  var text = "{@dish.name}"
  for code in @codes { text.add(" + change {code.name}") }
  text.add("\n  old: {listed(@old_flags(), "none")}\n")

  warnings = Allergen.all.filter_map(allergen => @paragraph(allergen)?.warning)
  text.add(
    if @is_incomplete() {
      "  new: {listed(warnings, "not known")} (INCOMPLETE)\n"
    } else {
      "  new: {listed(warnings, "none")}\n"
    }
  )

  for line in @removal_lines() { text.add("  {line}\n") }
  if @is_incomplete() { text.add("  INCOMPLETE, so there may be other allergens\n") }
  for gap in @gaps() { text.add("    information is missing for {gap}\n") }

  for allergen in Allergen.all {
    paragraph = @paragraph(allergen) else continue
    if paragraph.heading == "kept" and not shows_kept { continue }
    text.add("  {allergen.name}: {paragraph.heading}\n")
    for line in paragraph.details { text.add("    {line}\n") }
  }

  text
}

pub fn Ticket.answer(self) -> CommandResult {
  is_stuck = @removal_lines().any(line => line.contains("CAN'T REMOVE"))
  CommandResult {
    exit_code: if is_stuck or @is_incomplete() { 1 } else { 0 },
    stdout: @report(shows_kept: true),
  }
}

// The plain dish, each modifier and each pair.
fn tickets(cafe: Cafe, dish: Food) -> List<Ticket> {
  plain = Ticket { cafe, dish, codes: [] }
  var all = [plain] + Code.all.map(code => Ticket { ..plain, codes: [code] })
  for first in Code.all {
    for second in Code.all.filter(code => Int(code) > Int(first)) {
      forward = Ticket { ..plain, codes: [first, second] }
      backward = Ticket { ..plain, codes: [second, first] }
      all.push(forward)
      if backward.old_flags() != forward.old_flags() { all.push(backward) }
    }
  }

  all
}

// The counts are read off the reports, so the two can't disagree.
pub fn survey(cafe: Cafe, dishes: [Food], is_differences_only: Bool) -> CommandResult {
  reports =
    dishes.flat_map(dish => tickets(cafe, dish)).map(ticket => ticket.report(shows_kept: false))
  troubles = ["WRONGLY REMOVED", "MISSED", "dropped", "INCOMPLETE"]
  counts = troubles.map(trouble => reports.count(report => report.contains(trouble)))
  (restored, missed, dropped, incomplete) = (counts[0], counts[1], counts[2], counts[3])

  var stdout = ""
  for report in reports {
    if not is_differences_only or troubles.any(trouble => report.contains(trouble)) {
      stdout.add("{report}\n")
    }
  }

  stdout.add("""
    {reports.size} orders compared
      {restored} where the old routine wrongly removed a warning
      {missed} where it missed one
      {dropped} where it gave one that nothing carries
      {incomplete} incomplete

    """)
  CommandResult { exit_code: if restored + missed + incomplete > 0 { 1 } else { 0 }, stdout }
}

// Every choice of modifiers: the fewest first, and then by the first place where they differ.
fn every_choice() -> List<List<Code>> {
  var choices: List<List<Code>> = [[]]
  for code in Code.all { choices.append(choices.map(choice => choice + [code])) }
  choices.sorted_by(choice => (choice.size, choice.map(code => Int(code))))
}

// The names on an "old:" or a "new:" line, with their question marks.
fn names_on(line: Str) -> List<Text> {
  line["  new: ".size..].trim_suffix(" (INCOMPLETE)").split_text(", ").map(name => "{name}")
}

// The line of a report that starts with `lead`, and those under it.
fn section(report: Str, lead: Str) -> List<Text> {
  lines = report.lines().map(line => "{line}")
  start = lines.find_where(line => line.starts_with(lead)) else return []
  rest = lines[start + 1..]
  [lines[start]] + rest[..rest.find_where(line => not line.starts_with("    ")) else rest.size]
}

// As the ticket words it, this is all read off what `order` prints.
fn Ticket.advice(self, avoided: [Text], most: Int) -> List<Text> {
  hopeful = every_choice()
    .filter(choice => choice.size <= most)
    .map(choice => Ticket { ..self, codes: @codes + choice }.report(shows_kept: true))
    .filter(report => not report.contains("CAN'T REMOVE"))
    .filter(report => not names_on(report.lines()[2]).any(name => avoided.has(name)))

  if hopeful.first_where(report => not report.contains("INCOMPLETE")) is some(report) {
    printed = report.lines()
    var lines: List<Text> = ["{printed[0]}: yes", printed[2]]
    flagged = names_on(printed[1]).filter(name => avoided.has(name))
    if flagged.size > 0 {
      lines.push("  the old terminal will still warn of {flagged.join(", ")}")
    }

    return lines
  }

  if hopeful.first() is some(report) {
    return ["{report.lines()[0]}: CAN'T TELL"] + section(report, "  INCOMPLETE")
  }

  report = @report(shows_kept: true)
  printed = report.lines().map(line => "{line}")
  var lines = ["{printed[0]}: no"] + printed.filter(line => line.contains("CAN'T REMOVE"))
  for name in names_on(printed[2]).filter(name => avoided.has(name)) {
    lines.push("  has {name}")
    lines.append(section(report, "  {name}: ").filter(line => line.starts_with("    from ")))
  }

  lines
}

pub fn refused(message: Str) -> CommandResult {
  CommandResult { exit_code: 2, stderr: "allergens: {message}\n" }
}

// The refusals that would do, if these foods don't say whether they're premade.
pub fn refusals_of_silence(cafe: Cafe, silent: [Food]) -> List<CommandResult> {
  skipped = Code.all.filter_map(code => cafe.change(code).skips)
  rule = "which a modifier skips, so it has to say if it's premade"
  silent.flat_map(food => {
    cafe.equipment(food)
      .filter(equipment => skipped.has(equipment))
      .map(equipment => refused("kitchen: {food.name} is cooked on \"{equipment.name}\", {rule}"))
  })
}

fn is_only_on_menu(cafe: Cafe, allergen: Allergen) -> Bool {
  (cafe.flags[Int(allergen)] or Code.all.any(code => cafe.change(code).sets() == allergen))
    and not Food.all.any(food => cafe.entry(food).label.allergens.has(allergen))
    and not Equipment.all.any(equipment => equipment.allergens.has(allergen))
}

pub fn avoid(starts: [Ticket], avoided: [Text], most: Int) -> CommandResult {
  for allergen in Allergen.all {
    if avoided.has(allergen.name) and is_only_on_menu(starts[0].cafe, allergen) {
      return refused("the menu warns of \"{allergen.name}\", but nothing in the kitchen carries it")
    }
  }

  lines = starts.flat_map(start => start.advice(avoided, most))
  counts = [": yes", ": CAN'T TELL", ": no"].map(end => lines.count(line => line.ends_with(end)))
  CommandResult {
    exit_code: if counts[0] > 0 { 0 } else { 1 },
    stdout: "{lines.join("\n")}\n{counts[0]} yes, {counts[1]} can't tell, {counts[2]} no\n",
  }
}
