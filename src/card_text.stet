// A pocket card in words, wrapped to its width.
import extra/tui
import ./cards { Card, Duty, Handover, Step }
import ./contact { Contact }
import ./outline { head_row }
import ./people { Person }

// At ten characters to the inch, a card is about as wide as a pocket notebook.
pub const card_columns = 44

pub const heading = "PHONE TREE"

// The card as it's printed.
pub fn lines_of(card: Card) -> List<Text> {
  var lines: List<Text> = [heading]
  add_wrapped(edit lines, "", pieces_of(contact.on_paper_with_gap(card.row.person)))
  lines.push("")
  add_wrapped(edit lines, "", incoming_call(card))
  lines.push("")
  if card.duty is some(duty) {
    lines.push("AS DEPUTY")
    caller = card.caller else panic("a deputy is on someone's list")
    sentence = duty_sentence(card.row.parent == head_row, duty)
    add_wrapped(edit lines, "", words("You stand in for {caller.name}. {sentence}"))
    if duty is :calls(steps) {
      for place, step in steps { add_step(edit lines, step, Label { number: "D{place + 1}" }) }
    }

    lines.push("")
  }

  lines.push(own_calls(card.duty is not none, not card.steps.is_empty()))
  for place, step in card.steps { add_step(edit lines, step, Label { number: "{place + 1}" }) }
  lines
}

// The card as a terminal has to show it. Its lines break where the printed card's do.
pub fn on_screen(card: Card) -> List<Text> {
  var lines = lines_of(card)
  for edit line in lines { contact.fit_for_screen(edit line) }
  lines
}

table own_calls(is_deputy: Bool, has_calls: Bool) -> Str {
  false | true  => "Then call, in this order:"
  false | false => "You have nobody to call."
  true  | true  => "Then your own calls, in this order:"
  true  | false => "You have no calls of your own."
}

table duty_sentence(is_for_head: Bool, duty: Duty) -> Str {
  true  | :no_phone_list               => "If the news comes to you in their place, tell the coordinator that you don't have their phone list."
  true  | :calls([])                   => "If the news comes to you in their place, they have no other calls."
  true  | :calls(_)                    => "If the news comes to you in their place, and only when asked, make these calls first:"
  false | :no_phone_list or :calls([]) => "There are no calls to hand you."
  false | :calls(_)                    => "You may be handed some of these calls. Only when asked, make those first, in order:"
}

fn incoming_call(card: Card) -> List<Text> {
  caller = card.caller else return words("You have the news first.")
  minute = card.row.heard_at()
    else return words("As the tree stands, the news won't reach you. Tell the coordinator.")

  words("If everyone answers, you'll hear by minute {minute} from")
    + pieces_of(contact.on_paper_with_gap(caller))
}

// A step's number, such as 2 or D1, and how far it's indented.
data Label { number: Text, indent: Size = 0 }

// An inherited call is numbered after the one that was missed, as in 2.1.
fn Label.inherited(self, place: Size) -> Label {
  Label { number: "{@number}.{place + 1}", indent: @indent + 3 }
}

fn Label.text(self) -> Text { "{" ".repeat(@indent)}{@number}. " }

// The spaces that line a sentence up with the step's first word.
fn Label.margin(self) -> Text { " ".repeat(@indent + @number.size + 2) }

// `lead` comes before the person's name.
fn add_step(edit lines: List<Text>, step: Step, label: Label, lead: Str = "") {
  if add_call(edit lines, step, label, lead) { add_fallback(edit lines, step, label) }
}

// Says whom to call and in what language, or why they can't be called. Returns whether they can.
fn add_call(edit lines: List<Text>, step: Step, label: Label, lead: Str) -> Bool {
  who = pieces_of(contact.on_paper(step.person))
  (pieces, is_possible) = match step.language {
    none => (skipped_call(who, "no shared language"), false)
    some(_) if not step.person.has_number() => (skipped_call(who, "no number"), false)
    some(language) => (who + words("({language})"), true)
  }

  add_wrapped(edit lines, label.text(), words(lead) + pieces)
  is_possible
}

fn add_fallback(edit lines: List<Text>, step: Step, label: Label) {
  match step.if_no_answer {
    :carry_on => {}
    :take_over(inherited) => {
      add_sentence(edit lines, label, "Only if no answer, call:")
      for place, next in inherited { add_step(edit lines, next, label.inherited(place)) }
    }
    :call_deputy(handover) => {
      add_sentence(edit lines, label, "Only if no answer, call:")
      add_handover(edit lines, handover, step.person, label)
    }
    :no_phone_list => add_sentence(edit lines, label, "If no answer, tell the coordinator.")
  }
}

// The steps for the list of `missing`, whose own step has the label `missed`.
fn add_handover(edit lines: List<Text>, handover: Handover, missing: Person, missed: Label) {
  deputy = handover.deputy
  first = missed.inherited(0)
  handed = Set.of(handover.handed)
  if add_call(edit lines, deputy, first, "Their deputy,") {
    add_request(edit lines, first, handed, handover.others)
    add_fallback(edit lines, deputy, first)
  }

  others = handover.others else {
    left = "For any calls left on {missing.name}'s list, tell the coordinator."
    return add_wrapped(edit lines, " ".repeat(first.indent), words(left))
  }

  condition = "Only if {deputy.person.name} ({first.number}) didn't answer:"
  for place, step in others {
    lead: Str = if handed.has(step.at) { condition } else { "" }
    add_step(edit lines, step, missed.inherited(place + 1), lead)
  }
}

// What to ask of a deputy who answers. Their step has this label.
fn add_request(edit lines: List<Text>, label: Label, handed: Set<Size>, others: [Step]?) {
  if handed.is_empty() {
    return add_sentence(edit lines, label, "If they answer, hand over no calls.")
  }

  // Someone who lacks the list hands over every call on it that the deputy can make. No card hands
  // over more, so those are just the deputy's D steps.
  steps = others else {
    request = "If they answer, ask them to make all the D steps on their card."
    return add_sentence(edit lines, label, request)
  }

  add_sentence(edit lines, label, "If they answer, hand over these calls, and skip them yourself:")
  for step in steps {
    if handed.has(step.at) {
      add_wrapped(edit lines, "{label.margin()}- ", pieces_of(contact.on_paper(step.person)))
    }
  }
}

fn add_sentence(edit lines: List<Text>, label: Label, sentence: Str) {
  add_wrapped(edit lines, label.margin(), words(sentence))
}

fn skipped_call(take who: List<Text>, why: Str) -> List<Text> {
  who[who.size - 1].add(":")
  who + words("{why}. Tell the coordinator.")
}

fn words(text: Str) -> List<Text> { text.words().map(word => "{word}") }

// The number is one piece, so that it's never split over two lines.
fn pieces_of(take shown: Contact) -> List<Text> {
  var pieces = words(shown.name)
  if take shown.number is some(number) { pieces.push(number) }
  pieces
}

// Nothing is cut off: a piece that's too long for a line runs past the edge.
fn add_wrapped(edit lines: List<Text>, label: Str, pieces: [Text]) {
  var line = "{label}"
  for at, piece in pieces {
    end = line.size
    if at > 0 { line.push(' ') }
    line.add(piece)
    if at > 0 and tui.display_width(line) > card_columns {
      line.truncate(end)
      lines.push(replace(edit line, " ".repeat(label.size) + piece))
    }
  }

  lines.push(line)
}
