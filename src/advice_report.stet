// Puts the answers of `avoid` into words. Most lines under an answer are quoted from report.stet,
// so that they read as they do in `order`.
import ./advice { Advice, Answer }
import ./comparison { Comparison }
import ./kitchen { Kitchen }
import ./printout { has_just_lines, join_lines }
import ./removals
import ./report

// `allergens` are the guest's, sorted.
pub fn describe(kitchen: Kitchen, allergens: [Text], dishes: [Advice]) -> Text {
  claim has_just_lines(result, report_lines(kitchen, allergens, dishes))

  join_lines(report_lines(kitchen, allergens, dishes))
}

fn report_lines(kitchen: Kitchen, allergens: [Text], dishes: [Advice]) -> List<Text> {
  claim every advice in dishes {
    every line in advice_lines(kitchen, allergens, advice) { result.has(line) }
  }

  dishes.flat_map(advice => advice_lines(kitchen, allergens, advice)) + [count_line(dishes)]
}

fn advice_lines(kitchen: Kitchen, allergens: [Text], advice: Advice) -> List<Text> {
  claim result.size > 0
    and result[0] == "{report.title(advice.comparison.order)}: {answer_text(advice.answer)}"

  comparison = advice.comparison
  var lines: List<Text> = ["{report.title(comparison.order)}: {answer_text(advice.answer)}"]
  match advice.answer {
    :yes => {
      lines.push(report.new_line(comparison))
      flagged = allergens.filter(allergen => comparison.old_flags().has(allergen))
      if not flagged.is_empty() {
        lines.push("  the old terminal will still warn of {report.listed(flagged)}")
      }
    }
    :cannot_tell => lines.append(report.incomplete_lines(kitchen, comparison))
    :no => {
      snags = removals.snags(kitchen, comparison.order)
      lines.append(snags.filter(snag => snag.leaves_food()).map(report.snag_line))
      lines.append(allergens.flat_map(allergen => carried_lines(kitchen, comparison, allergen)))
    }
  }

  lines
}

fn carried_lines(kitchen: Kitchen, comparison: Comparison, allergen: Text) -> List<Text> {
  sources = report.shown_sources(kitchen, comparison, :allergen(allergen))
  if sources.is_empty() { [] } else { ["  has {allergen}"] + report.source_lines(kitchen, sources) }
}

table answer_text(answer: Answer) -> Str {
  :yes         => "yes"
  :cannot_tell => "CAN'T TELL"
  :no          => "no"
}

fn count_line(dishes: [Advice]) -> Text {
  counts = Answer.all.map(answer => {
    "{dishes.count(advice => advice.answer == answer)} {answer_text(answer).lower_ascii()}"
  })

  counts.join(", ")
}
