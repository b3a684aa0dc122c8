// A piece of a name, and what a reader sees of it.
table Piece        | typed: Str | seen: Str {
  latin            | "a"        | "a"
  capital          | "B"        | "b"
  arabic           | "ع"        | "ع"
  accented         | "e\u{301}" | "é"
  hyphen           | "-"        | "-"
  western_digit    | "7"        | "7"
  arabic_digit     | "٧"        | "٧"
  thai_digit       | "๗"        | "๗"
  space            | " "        | " "
  no_break_space   | "\u{a0}"   | " "
  thin_space       | "\u{2009}" | " "
  zero_width_space | "\u{200b}" | ""
  non_joiner       | "\u{200c}" | ""
  word_joiner      | "\u{2060}" | ""
  soft_hyphen      | "\u{ad}"   | ""
  byte_order_mark  | "\u{feff}" | ""
  variation        | "\u{fe0f}" | ""
}

fn typed(pieces: [Piece]) -> Text { pieces.map(piece => piece.typed).join("") }

fn seen(pieces: [Piece]) -> Text {
  pieces.map(piece => piece.seen).join("").words().list().join(" ")
}

test "a name is refused exactly if there's nothing to see in it" (pieces: List<Piece>) {
  expect (Name.of(typed(pieces)) is none) == seen(pieces).is_empty()
}

test "languages match exactly if they read the same" (first: List<Piece>, second: List<Piece>) {
  if seen(first).is_empty() or seen(second).is_empty() { return }
  person = Person { id: Id(1), name: "Ann", languages: [Language(typed(first))] }
  expect person.speaks(Language(seen(first)))
  expect person.speaks(Language(typed(second))) == (seen(first) == seen(second))
}

test "a number is blank exactly if it has no digit" (pieces: List<Piece>) {
  person = Person { id: Id(1), name: "Ann", phone: typed(pieces), languages: [Language("Arabic")] }
  expect person.has_number() == pieces.any(piece => piece.name.ends_with("digit"))
}
