// Lays a line out by Unicode's rules for mixed directions (UAX 9), as an editor or a printer would.
// Comparing text can't show that a number is drawn backwards. The comments name the rules. It knows
// just the kinds of character that the tests use, and one level of embedding.
import unicode

type Kind =
  | latin
  | hebrew  // It's also what an Arabic letter becomes, once it has had its effect on digits.
  | arabic
  | digit
  | arabic_digit
  | sign
  | unit
  | separator
  | accent
  | neutral

fn kind_of(char: Char) -> Kind {
  match char {
    '0'..='9' | '۰'..='۹' => :digit
    '٠'..='٩' | '٫' | '٬' => :arabic_digit
    '+' | '-' => :sign
    '#' => :unit
    ',' | '.' | '/' | ':' | '،' | '\u{a0}' => :separator
    '\u{64b}'..='\u{652}' => :accent
    '\u{5d0}'..='\u{5ea}' | '\u{5be}' => :hebrew
    '\u{61b}'..='\u{64a}' | '\u{fe70}'..='\u{fefc}' => :arabic
    '\u{200e}' => :latin
    else => if unicode.is_letter(char) or unicode.is_digit(char) { :latin } else { :neutral }
  }
}

fn direction(level: Int) -> Kind {
  if level % 2 == 0 { :latin } else { :hebrew }
}

fn last_letter(kinds: [Kind], start: Kind) -> Kind {
  kinds.last_where(kind => kind is :latin | :hebrew | :arabic) else start
}

fn resolve_numbers(edit kinds: List<Kind>, start: Kind) {
  // W1 to W3
  for at in 0..kinds.size {
    if kinds[at] is :accent { kinds[at] = kinds.get(at - 1) else start }
    if kinds[at] is :digit and last_letter(kinds[..at], start) is :arabic {
      kinds[at] = :arabic_digit
    }
  }

  kinds = kinds.map(kind => if kind is :arabic { Kind.hebrew } else { kind })

  // W4
  for at in 1..kinds.size - 1 {
    match kinds[at - 1..at + 2] {
      [:digit, :sign | :separator, :digit] => kinds[at] = :digit
      [:arabic_digit, :separator, :arabic_digit] => kinds[at] = :arabic_digit
      else => {}
    }
  }

  // W5
  for at in 0..kinds.size {
    is_by_digit = kinds.get(at - 1) == Kind.digit
      or kinds[at..].first_where(kind => kind is not :unit) == Kind.digit
    if kinds[at] is :unit and is_by_digit { kinds[at] = :digit }
  }

  // W6 and W7
  for at in 0..kinds.size {
    if kinds[at] is :sign | :unit | :separator { kinds[at] = :neutral }
    if kinds[at] is :digit and last_letter(kinds[..at], start) is :latin { kinds[at] = :latin }
  }
}

// The way that each of these draws the neutral characters beside it.
fn pulls(kinds: [Kind]) -> List<Kind> {
  kinds
    .filter(kind => kind is not :neutral)
    .map(kind => direction(if kind is :latin { 0 } else { 1 }))
}

// N0
fn resolve_brackets(edit kinds: List<Kind>, chars: [Char], start: Kind, own: Kind) {
  var open = List<Size>(), pairs = List<(Size, Size)>()
  for at, char in chars {
    if char == '(' { open.push(at) }
    if char == ')' and open.pop() is some(first) { pairs.push((first, at)) }
  }

  for (first, last) in pairs.sorted() {
    inside = pulls(kinds[first..last])
    if inside.is_empty() { continue }
    kind = if inside.has(own) { own } else { pulls(kinds[..first]).last() else start }
    kinds[first] = kind
    kinds[last] = kind
  }
}

// The final levels of characters that are all at `level`, between those at `before` and `after`.
fn resolve_run(chars: [Char], level: Int, before: Int, after: Int) -> List<Int> {
  (start, end) = (direction(max(level, before)), direction(max(level, after)))
  own = direction(level)
  var kinds = chars.map(char => kind_of(char))
  resolve_numbers(edit kinds, start)
  resolve_brackets(edit kinds, chars, start, own)
  List.filled_by(kinds.size, at => {
    // N1 and N2
    var kind = kinds[at]
    if kind is :neutral {
      earlier = kinds[..at].last_where(other => other is not :neutral) else start
      later = kinds[at..].first_where(other => other is not :neutral) else end
      sides = pulls([earlier, later])
      kind = if sides[0] == sides[1] { sides[0] } else { own }
    }

    // I1 and I2
    level + if kind == own { 0 } else if own is :hebrew or kind is :hebrew { 1 } else { 2 }
  })
}

// What a reader sees from left to right, with each digit as a Western one. An editor may take a
// line that begins with an Arabic name to run from the right, and may be set to do so for all.
pub fn laid_out(line: Str, runs_from_right: Bool = false) -> Text {
  base = if runs_from_right { 1 } else { 0 }
  var runs = List<(Int, List<Char>)>(), level = base
  for char in line.chars {
    if char is '\u{202a}' | '\u{202c}' {
      level = if char == '\u{202a}' { 2 } else { base }
    } else {
      if runs.last()?.0 != level { runs.push((level, [])) }
      runs[runs.size - 1].1.push(char)
    }
  }

  var cells = List<(Int, Char)>()
  for at, (own, chars) in runs {
    levels = resolve_run(chars, own, runs.get(at - 1)?.0 else base, runs.get(at + 1)?.0 else base)
    for place, char in chars { cells.push((levels[place], char)) }
  }

  // L2
  for lowest in reverse 1..=4 {
    var first = 0
    for at in 0..=cells.size {
      if at < cells.size and cells[at].0 >= lowest { continue }
      cells[first..at].reverse()
      first = at + 1
    }
  }

  cells
    .filter(((_, char)) => char != '\u{200e}')
    .map(((_, char)) => if unicode.digit_value(char) is some(value) { "{value}" } else { "{char}" })
    .join("")
}

// FriBidi gives the same.
test "lines are laid out as a real renderer does" {
  expect laid_out("tel ٠٦ ٥٥٥ ٠١٠٣") == "tel 0103 555 06"
  expect laid_out("tel +٩٦٢-٦-٥٥٥") == "tel +555-6-962"
  expect laid_out("tel ۰۶ ۵۵۵") == "tel 06 555"
  expect laid_out("tel أو 06 555") == "tel 555 06 وأ"
  expect laid_out("tel أو\u{200e} 06 555") == "tel وأ 06 555"
  expect laid_out("عمر, tel (06) 555*", true) == "*tel (06) 555 ,رمع"
  expect laid_out("عمر, tel 06 أو\u{200e} 07", true) == " 07وأ tel 06 ,رمع"
  expect laid_out("عمر, tel \u{202a}06 أو\u{200e} 07\u{202c}", true) == "tel 06 وأ 07 ,رمع"
}
