// Joins the lines of either report into the text that's printed.
import printf

part proofs/printout

// A name from a file mustn't be able to start a line of its own, or erase a warning.
pub spec fn has_just_lines(text: Text, lines: [Text]) -> Bool {
  printed = text.bytes.parts('\n')
  printed.size == lines.size + 1
    and printed[lines.size].size == 0
    and every at, line in lines { printed[at] == printf.replace_control_chars(line).bytes }
}

pub fn join_lines(lines: [Text]) -> Text {
  claim has_just_lines(result, lines)

  var text = ""
  for line in lines {
    safe = printf.replace_control_chars(line)
    proof one_more_line(text.bytes, safe.bytes)
    text.add(safe)
    text.push('\n')
  }

  text
}
