// allergens order DISH [MODIFIER...] --menu FILE --kitchen FILE
// allergens compare [DISH...] [--differences] --menu FILE --kitchen FILE
// allergens avoid ALLERGEN... [--most N] [--dish DISH] [--with MODIFIER]...
//   --menu FILE --kitchen FILE
//
// Exits with 1 if the answer needs someone's attention, and with 2 if there's no answer.
import cli
import io
import system
import ./advice { Advice, Request }
import ./advice_report
import ./comparison { Comparison }
import ./guest
import ./hazards
import ./kitchen { Kitchen }
import ./removals
import ./report
import ./restaurant { Restaurant }
import ./survey { Tally }
import ./terminal { Dish, Menu }

// Every answer for a guest goes through the checks in `advise_guest`.
claim never uses advice.advise except [advise_guest]

// Works out a customized dish's allergens from its recipes, beside the old terminal's answer.
data Options {
  menu: cli.File,     // the old terminal's dishes, modifiers and flags
  kitchen: cli.File,  // the recipes, ingredients and shared equipment
  command: Command,
}

type Command =
  | order(dish: Text, modifiers: List<Text>)  // show one order's warnings, with their sources
  | compare(dishes: List<Text>, Compare)  // try single and paired modifiers, on all dishes or these
  | avoid(allergens: Allergens, Avoid)  // find an order of each dish that's free of these

data Compare {
  differences: Bool,  // list only the orders where the routines differ, or that are incomplete
}

Compare is cli.Cli

type Allergens = List<Text> where it.size > 0
type Most = Int where 0 <= it <= 8

data Avoid {
  most: Most = 4,      // put on at most N further modifiers
  dish: Text?,         // answer for just this dish
  wanted: List<Text>,  // a modifier that the guest wants anyway
} where wanted.is_empty() or dish is not none, "--with needs --dish"

Avoid is cli.Cli { dish as "--dish DISH", wanted as "--with MODIFIER" }

Options is cli.Cli {
  menu as "--menu FILE", kitchen as "--kitchen FILE", command as "COMMAND"
}

type Outcome = all_is_well | needs_attention
data Failure { message: Text }

fn open_restaurant(options: Options) -> Restaurant {
  menu = Menu.parse(io.read_text(options.menu.path())) catch terminal.MenuError(e) {
    fail Failure { message: "{options.menu}: {e.message}" }
  }

  Restaurant(menu, Kitchen.parse(io.read(options.kitchen.path()))) catch kitchen.KitchenError(e) {
    fail Failure { message: "{options.kitchen}: {e.message}" }
  }
}

// Whether information is missing, or the order still has a food that was to be removed.
spec fn needs_attention(kitchen: Kitchen, found: Comparison) -> Bool {
  found.lacks_information() or any modifier in found.order.modifiers {
    removals.is_stuck(kitchen, found.order.helpings(kitchen), modifier)
  }
}

fn show_order(restaurant: Restaurant, dish: Str, keyed: [Text]) -> Outcome {
  // What's printed is the full report on the order that was keyed in, and nothing else.
  claim if succeeds {
    last Restaurant.compare(_, asked, keys) returned found
      and asked == dish
      and keys == keyed
      and io.printed() == report.describe(restaurant.kitchen, found, :every_warning).bytes
      and (result is :needs_attention) == needs_attention(restaurant.kitchen, found)
  }

  comparison = restaurant.compare(dish, keyed)
  io.write_stdout(report.describe(restaurant.kitchen, comparison, :every_warning))
  is_stuck = removals.snags(restaurant.kitchen, comparison.order).any(snag => snag.leaves_food())
  if is_stuck or not comparison.is_complete() { :needs_attention } else { :all_is_well }
}

spec fn has_found_danger() -> Bool {
  any Tally.add(_, found) returned _ { survey.is_dangerous(found) }
}

fn compare_dishes(restaurant: Restaurant, keyed: [Text], options: Compare) -> Outcome {
  claim if succeeds { (result is :needs_attention) == has_found_danger() }

  dishes = if keyed.is_empty() {
    restaurant.menu.dishes()
  } else {
    keyed.map(key => restaurant.menu.dish(key))
  }

  var tally = Tally {}
  io.with_stdout(print => {
    tally = print_comparisons(restaurant, dishes, options, print)
    print(report.describe_counts(tally))
  })

  if tally.has_danger() { :needs_attention } else { :all_is_well }
}

fn print_comparisons(
  restaurant: Restaurant,
  dishes: [Dish],
  options: Compare,
  print: fn([u8]) fails io.Error,
) -> Tally {
  // An order that could make someone ill always gets its report, even with --differences.
  claim after Tally.add(_, found) returned _ {
    if survey.is_dangerous(found) { report.describe(_, found, _) called }
  }

  var tally = Tally {}
  for dish in dishes {
    invariant tally.has_danger() == has_found_danger()

    survey.each_comparison(restaurant, dish, comparison => {
      has_trouble = tally.add(comparison)
      if has_trouble or not options.differences {
        print(report.describe(restaurant.kitchen, comparison, :changed_warnings) + "\n")
      }
    })
  }

  tally
}

fn advise_guest(restaurant: Restaurant, keyed: [Text], options: Avoid) -> Outcome {
  // Each dish is searched for what the guest asked.
  claim before advice.advise(_, _, asked) {
    asked.wanted == options.wanted
      and asked.most == options.most
      and last guest.match_allergens(_, keys) returned names
      and keys == keyed
      and names == asked.allergens
  }

  // A guest gets no answer for an allergen that the menu warns of and the kitchen lists on nothing.
  claim before advice.advise(_, _, asked) {
    last Menu.raised_flags returned flags and every allergen in asked.allergens {
      if flags.has(allergen) {
        hazards.anything_carries(restaurant.kitchen, :allergen(allergen))
      }
    }
  }

  // What's printed is the advice that was worked out, and any yes in it decides the outcome.
  claim if succeeds {
    last advice_report.describe(_, _, shown) returned text
      and io.printed() == text.bytes
      and shown.size == advice.advise.calls.size
      and (every at, call in advice.advise.calls { call.result == shown[at] })
      and (result is :all_is_well) == any one in shown { one.answer is :yes }
  }

  allergens = guest.match_allergens(restaurant, keyed)
  dishes: List<Dish> = match options.dish {
    some(key) => [restaurant.menu.dish(key)]
    none => restaurant.menu.dishes()
  }

  request = Request { allergens, wanted: options.wanted, most: options.most }
  var given = List<Advice>()
  for dish in dishes {
    invariant given.size == advice.advise.calls.size
    invariant every at, call in advice.advise.calls { call.result == given[at] }

    given.push(advice.advise(restaurant, dish, request))
  }

  io.write_stdout(advice_report.describe(restaurant.kitchen, allergens, given))
  if given.any(one => one.answer is :yes) { :all_is_well } else { :needs_attention }
}

fn run(options: Options) -> Outcome {
  claim if succeeds and options.command is :order(dish, modifiers) {
    last show_order(_, asked, keys) returned outcome
      and asked == dish
      and keys == modifiers
      and outcome == result
  }

  claim if succeeds and options.command is :compare(dishes, _) {
    last compare_dishes(_, asked, _) returned outcome and asked == dishes and outcome == result
  }

  claim if succeeds and options.command is :avoid(allergens, avoid) {
    last advise_guest(_, asked, given) returned outcome
      and asked == allergens
      and given == avoid
      and outcome == result
  }

  restaurant = open_restaurant(options)
  match options.command {
    :order(dish, modifiers) => show_order(restaurant, dish, modifiers)
    :compare(dishes, compare) => compare_dishes(restaurant, dishes, compare)
    :avoid(allergens, avoid) => advise_guest(restaurant, allergens, avoid)
  }
}

pub fn main() -> u8 {
  // A valid command line is always carried out, and its outcome decides the exit code.
  claim after cli.read<Options>(_, _, _, _, _) returned _ { run called }
  claim if last run returned outcome {
    result == if outcome is :needs_attention { 1 } else { 0 }
  }

  claim if run failed _ { result == 2 }

  options = cli.read<Options>("allergens") catch e { return cli.report(e) }
  outcome = run(options) catch e {
    message = match e {
      Failure(failure) => failure.message
      terminal.MenuError(mistake) => mistake.message
      guest.AllergenError(refusal) => refusal.message
      io.Error(error) => "{error}"
    }

    return io.report(2, "allergens: {system.unquoted_line(message)}")
  }

  if outcome is :needs_attention { 1 } else { 0 }
}
