// The names that a kitchen may declare for its allergens.
//
// The two rules ignore different invisible characters. `reads_as_none` ignores only the zero-width
// ones (U+200B to U+200D, U+2060 and U+FEFF), and only around the word. `look_of` ignores all of
// Unicode's format characters, anywhere. So "milk" with a soft hyphen is refused beside "milk", but
// "none" with one is accepted, which README.md gives as a limit.
import unicode

// Why a kitchen that declares these names is refused, if it is.
pub fn refusal(names: [Text]) -> Text? {
  if names.first_where(name => reads_as_none(name)) is some(name) {
    advice = `Write "allergens": [] to say that there are none`
    return "an allergen can't be called \"{name}\". {advice}"
  }

  (first, second) = try look_alikes(names)
  "the allergens {spelled_out(first)} and {spelled_out(second)} look the same. Spell it one way"
}

// On the "new:" line, a blank name or "none" would say that the dish has no allergens.
fn reads_as_none(name: Str) -> Bool {
  lowered = name.lower_ascii()
  (before, after) = lowered.cut_text("none")
  before.is_blank() and (after else "").is_blank()
}

// The first two names that differ but look the same. A guest who avoids one would get the other.
fn look_alikes(names: [Text]) -> (Text, Text)? {
  var by_look = Map<Text, Text>()
  for name in names {
    first = by_look.get_or_insert(look_of(name), name)
    if first != name { return (first, name) }
  }

  none
}

// Invisible characters go first, as one can come between two spaces, or a letter and its accent.
fn look_of(name: Str) -> Text {
  visible = unicode.split_where(name, char => unicode.category(char) is :format).join("")
  unicode.name_key(unicode.words(visible).join(" "))
}

// Quotes a name, and shows what's in it if that may not be plain to see.
fn spelled_out(name: Str) -> Text {
  var codes = ""
  for char in name.chars {
    codes.add(if char is ' '..='~' { "{char}" } else { "<U+{Int(char).hex(4).upper_ascii()}>" })
  }

  if codes == name { "\"{name}\"" } else { "\"{name}\" ({codes})" }
}
