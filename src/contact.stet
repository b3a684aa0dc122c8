// How a person and their number are shown. Unicode lays out groups of Arabic digits, and of any
// digits after an Arabic word, from the right. But a number is dialled from the left in every
// language.
import unicode
import ./people { Person }

// As in "Rania Haddad," and "tel 06 555 0101". They're apart so that a card can wrap the name, and
// keep the number on one line.
pub data Contact { name: Text, number: Text? }

// The number tells which of two namesakes is meant. Someone who has none is just their name.
pub fn on_paper(person: Person) -> Contact {
  if not person.has_number() { return Contact { name: person.name, number: none } }
  with_number(person, from_the_left(person.phone))
}

// The same, but a missing number leaves a gap to fill in by hand.
pub fn on_paper_with_gap(person: Person) -> Contact {
  with_number(person, if person.has_number() { from_the_left(person.phone) } else { "___________" })
}

pub fn on_screen(person: Person) -> Text {
  Contact { name, number } = on_paper(person)
  var text = if number is some(shown) { "{name} {shown}" } else { name }
  fit_for_screen(edit text)
  text
}

// Without "tel" before it, a number that follows an Arabic name is drawn with its groups of digits
// in the opposite order.
fn with_number(person: Person, number: Str) -> Contact {
  Contact { name: "{person.name},", number: "tel {number}" }
}

// To the layout, this invisible mark is a Latin letter. Digits after one run from the left.
const left_to_right = "\u{200e}"

// What's between these runs from the left, even on a line that runs from the right.
const embed_start = '\u{202a}'
const embed_end = '\u{202c}'

// The screen drops those three. This looks like a colon, but to the layout it's a Latin letter too.
const visible_left_to_right = "ː"

// The number in Western digits, with direction marks only if it could be misread without them.
fn from_the_left(phone: Str) -> Text {
  var text = "", word_end: Size? = none, has_word = false, ends_in_sign = false
  for char in phone.chars {
    digit = unicode.digit_value(char)
    if digit is not none or char is '+' | '*' | '#' {
      // The mark goes after a whole phrase, since one between two words would swap them.
      if word_end.take() is some(at) { text.insert(at, left_to_right) }
      ends_in_sign = digit is none
    }

    if digit is some(value) {
      text.add_int(value)
    } else {
      text.push_char(char)
      if may_run_from_right(char) { (word_end, has_word) = (text.size, true) }
    }
  }

  // After an Arabic name, a sign that follows the last digit would be drawn before the first.
  if has_word or ends_in_sign { "{embed_start}{text}{embed_end}" } else { text }
}

// Changes text that was made for paper to what it has to be on a terminal.
pub fn fit_for_screen(edit text: Text) {
  if text.contains(left_to_right) { text = text.replace(left_to_right, visible_left_to_right) }
}

// These are the blocks that Unicode keeps for right-to-left scripts. Their punctuation counts,
// apart from the Arabic comma, which is laid out as a Latin one is.
fn may_run_from_right(char: Char) -> Bool {
  match char {
    '،' => false
    '\u{590}'..='\u{8ff}' | '\u{fb1d}'..='\u{fdff}' | '\u{fe70}'..='\u{fefe}' => true
    '\u{10800}'..='\u{10fff}' | '\u{1e800}'..='\u{1efff}' => true
    else => false
  }
}

expect from_the_left("+962 (6) 555-0103، ext 7") == "+962 (6) 555-0103، ext 7"

test "on the screen, a mark that can be seen follows an Arabic phrase" {
  var number = from_the_left("رقم المكتب ٠٦")
  fit_for_screen(edit number)
  expect number.contains("رقم المكتبː 06")
}
