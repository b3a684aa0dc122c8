// Phone numbers as they're shown. Unicode lays out groups of Arabic digits, and of any digits after
// an Arabic word, from the right. But a number is dialled from the left in every language.
import unicode

// To the layout, this invisible mark is a Latin letter. Digits after one run from the left.
const left_to_right = '\u{200e}'

// What's between these runs from the left, even on a line that runs from the right.
const embed_start = '\u{202a}'
const embed_end = '\u{202c}'

// The screen drops those three. This looks like a colon, but to the layout it's a Latin letter too.
const visible_left_to_right = 'ː'

// The number in Western digits, with direction marks only if it could be misread without them.
pub fn for_paper(phone: Str) -> Text {
  var text = "", word_end: Size? = none, has_word = false, ends_in_sign = false
  for char in phone.chars {
    digit = unicode.digit_value(char)
    if digit is not none or char is '+' | '*' | '#' {
      // The mark goes after a whole phrase, since one between two words would swap them.
      if word_end.take() is some(at) { text.insert(at, "{left_to_right}") }
      ends_in_sign = digit is none
    }

    if digit is some(value) {
      text.add_int(value)
    } else {
      text.push_char(char)
      if may_run_from_right(char) { (word_end, has_word) = (text.size, true) }
    }
  }

  // After an Arabic name, a sign that follows the last digit would be drawn before the first.
  if has_word or ends_in_sign { "{embed_start}{text}{embed_end}" } else { text }
}

// Text that has numbers from `for_paper` in it, as it has to be on a terminal.
pub fn for_screen(text: Str) -> Text { text.replace("{left_to_right}", "{visible_left_to_right}") }

// These are the blocks that Unicode keeps for right-to-left scripts. Their punctuation counts,
// apart from the Arabic comma, which is laid out as a Latin one is.
fn may_run_from_right(char: Char) -> Bool {
  match char {
    '،' => false
    '\u{590}'..='\u{8ff}' | '\u{fb1d}'..='\u{fdff}' | '\u{fe70}'..='\u{fefe}' => true
    '\u{10800}'..='\u{10fff}' | '\u{1e800}'..='\u{1efff}' => true
    else => false
  }
}

expect for_paper("+962 (6) 555-0103، ext 7") == "+962 (6) 555-0103، ext 7"
expect for_screen(for_paper("رقم المكتب ٠٦")).contains("رقم المكتبː 06")
