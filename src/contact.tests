// Wherever a number is shown, someone who dials what they see has to dial what was typed.
import ./cards
import ./people { Line, Name }
import ./sheet
import ./testing/samples { plan_of }
import ./testing/text_direction { laid_out }
import ./testing/typing { after_typing }
import ./tree { Branch, Plan }

// A piece of a number, and the keys that it stands for on a phone.
table Piece      | typed: Str | keys: Str {
  western        | "06"       | "06"
  arabic         | "٥١"       | "51"
  persian        | "۷۹"       | "79"
  devanagari     | "२३"       | "23"
  plus           | "+"        | "+"
  star           | "*"        | "*"
  hash           | "#"        | "#"
  space          | " "        | ""
  no_break_space | "\u{a0}"   | ""
  hyphen         | "-"        | ""
  slash          | "/"        | ""
  bracketed      | "(٤)"      | "4"
  arabic_comma   | "،"        | ""
  arabic_point   | "٫"        | ""
  arabic_dash    | "ـ"        | ""
  arabic_word    | "أو"       | ""
  vowelled_word  | "رقمٌ"      | ""
  shaped_word    | "ﻻ"        | ""
  bracketed_word | "(بيت)"    | ""
  hebrew_word    | "או"       | ""
  latin_word     | "or"       | ""
}

// With this few on each side of a digit, the number fits on one row of the card's dialog.
type Pieces = List<Piece> where it.size <= 3

fn rename(edit branch: Branch, name: Name, phone: Line) {
  branch.person.name = name
  branch.person.phone = phone
  for edit below in branch.calls { rename(edit below, name, phone) }
}

// An office with each kind of step, where everyone has this number. Nobody hears, so n lists all.
fn office_with(phone: Line) -> Plan {
  var plan = plan_of("Ann ! عربي\n  Bo عربي +Di\n    Cy عربي\n    Di * عربي\n    Ed French")
  if edit plan.head is some(head) { rename(edit head, each("Omar", "عمر خليل"), phone) }
  plan
}

// Checks each line that gives a number, and returns how many do.
fn check_lines(lines: [Str], keys: Str, runs_from_right: Bool = false) -> Int {
  numbered = lines.filter(line => line.contains("tel "))
  for line in numbered {
    seen = laid_out(line, runs_from_right).cut_text("tel").1 else panic("it lost its label")
    dialled = seen.bytes.filter(byte => byte.is_digit() or "+*#".has(byte))
    expect dialled.starts_with(keys)
  }

  numbered.size
}

// What's typed, and the keys to dial. It has at least one digit.
fn number_of(before: Pieces, is_arabic: Bool, after: Pieces) -> (Text, Text) {
  pieces = before + [if is_arabic { Piece.arabic } else { Piece.western }] + after
  (pieces.map(piece => piece.typed).join(""), pieces.map(piece => piece.keys).join(""))
}

test "on every card, a number reads from the left in the order typed" (
  before: Pieces,
  is_arabic: Bool,
  after: Pieces,
) {
  (typed, keys) = number_of(before, is_arabic, after)
  printed = sheet.lay_out(cards.make(office_with(typed)))
  for runs_from_right in [false, true] {
    expect check_lines(printed.lines(), keys, runs_from_right) == 17
  }
}

test "so it does on the screen, and in each dialog" (
  before: Pieces,
  is_arabic: Bool,
  after: Pieces,
) {
  (typed, keys) = number_of(before, is_arabic, after)
  plan = office_with(typed)
  expect check_lines(after_typing(plan, []).1.lines(), keys) == 1
  for dialog in ["c", "l", "n"] {
    // The selected person's number is to the left of the dialog, which covers the rest of it.
    rows =
      after_typing(plan, [dialog]).1.lines().filter(row => not row.cut_text("│").0.contains("tel "))
    expect check_lines(rows, keys) >= 3
  }
}
