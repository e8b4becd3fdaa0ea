import json
import ./kitchen { Kitchen, KitchenError }

table Gap    | text: Str {
  space      | " "
  tab        | "\t"
  line_break | "\r\n"
  no_break   | "\u{a0}"
  wide       | "\u{3000}"
  zero_width | "\u{200b}"
}

test "an allergen is refused just if its name reads as there being none" (
  before: List<Gap>,
  after: List<Gap>,
  is_capital: [Bool; 4],
) {
  for word in ["", "none", "milk", "non", "no ne", "nonedible", "ionone", "none none"] {
    var name = before.map(gap => gap.text).join("")
    for at, letter in word.bytes {
      name.push_char(Char(if is_capital[at % 4] { letter.upper_ascii() } else { letter }))
    }

    name.add(after.map(gap => gap.text).join(""))
    source = json.encode(Kitchen { allergens: ["egg", name, "soy"], foods: Map() })
    if word is "" | "none" {
      expect Kitchen.parse(source) fails KitchenError { .. }
    } else {
      expect Kitchen.parse(source).allergens[1] == name
    }
  }
}

// No two of these are the same name, though the last has a Cyrillic letter and looks like milk.
table Name | text: Str {
  nuts     | "tree nuts"
  run_on   | "treenuts"
  celery   | "c\u{e9}leri"
  plain_e  | "celeri"
  cabbage  | "wei\u{df}kohl"
  milk     | "milk"
  cyrillic | "m\u{456}lk"
}

table Invisible  | text: Str {
  zero_width     | "\u{200b}"
  soft_hyphen    | "\u{ad}"
  byte_order     | "\u{feff}"
  direction_mark | "\u{200e}"
  language_tag   | "\u{e0001}"
}

fn forms_of(letter: Char) -> List<Text> {
  match letter {
    ' ' => [" ", "  ", "\t", "\u{a0}", " \u{2060} "]
    '\u{e9}' => ["\u{e9}", "\u{c9}", "e\u{301}", "E\u{301}", "e\u{200d}\u{301}"]
    '\u{df}' => ["\u{df}", "SS", "\u{1e9e}"]
    else => ["{letter}", "{letter}".upper_ascii()]
  }
}

data Spelling { ends: [Gap?; 2], forms: [u8; 9], hidden: [Invisible?; 9] }

fn Spelling.of(self, name: Name) -> Text {
  ends = @ends.map(end => if end is some(gap) { "{gap.text}" } else { "" })
  var text = ""
  for at, letter in name.text.char_list() {
    if @hidden[at] is some(invisible) { text.add(invisible.text) }
    forms = forms_of(letter)
    text.add(forms[Int(@forms[at]) % forms.size])
  }

  ends[0] + text + ends[1]
}

test "a kitchen is refused just if it spells one allergen in two ways" (spellings: [Spelling; 2]) {
  for one in Name.all {
    for other in Name.all {
      (first, second) = (spellings[0].of(one), spellings[1].of(other))
      declared: List<Text> = ["egg", first, "soy", first, second, "egg"]
      source = json.encode(Kitchen { allergens: declared, foods: Map() })
      if one == other and first != second {
        expect Kitchen.parse(source) fails KitchenError { .. }
      } else {
        expect Kitchen.parse(source).allergens == declared
      }
    }
  }
}
