// A pocket card in words, wrapped to its width.
import extra/tui
import ./cards { Card, StandIn, Step }
import ./numbers
import ./people { Person }

// At ten characters to the inch, a card is about as wide as a pocket notebook.
pub const card_columns = 44

pub const heading = "PHONE TREE"

pub fn lines_of(card: Card) -> List<Text> {
  var lines: List<Text> = [heading]
  add_wrapped(edit lines, "", contact(card.row.person))
  lines.push("")
  add_wrapped(edit lines, "", incoming_call(card))
  lines.push("")
  if card.stand_in is some(stand_in) {
    lines.push("AS DEPUTY")
    caller = card.caller else panic("a deputy is on someone's list")
    duty = standing_in(card.row.parent == 0, stand_in)
    add_wrapped(edit lines, "", words("You stand in for {caller.name}. {duty}"))
    if stand_in is :calls(steps) { add_steps(edit lines, steps, "D") }
    lines.push("")
  }

  lines.push(own_calls(card.stand_in is not none, not card.steps.is_empty()))
  add_steps(edit lines, card.steps)
  lines
}

table own_calls(is_deputy: Bool, has_calls: Bool) -> Str {
  false | true  => "Then call, in this order:"
  false | false => "You have nobody to call."
  true  | true  => "Then your own calls, in this order:"
  true  | false => "You have no calls of your own."
}

table standing_in(is_for_head: Bool, stand_in: StandIn) -> Str {
  true  | :no_phone_list               => "If the news comes to you in their place, tell the coordinator that you don't have their phone list."
  true  | :calls([])                   => "If the news comes to you in their place, they have no other calls."
  true  | :calls(_)                    => "If the news comes to you in their place, and only when asked, make these calls first:"
  false | :no_phone_list or :calls([]) => "There are no calls to hand you."
  false | :calls(_)                    => "You may be handed some of these calls. Only when asked, make those first, in order:"
}

fn incoming_call(card: Card) -> List<Text> {
  caller = card.caller else return words("You have the news first.")
  minute = card.row.heard_at()
    else return words("As the tree stands, the news won't reach you. Tell the coordinator.")

  words("If everyone answers, you'll hear by minute {minute} from") + contact(caller)
}

// An inherited call is numbered after the one that was missed, as in 2.1.
fn add_steps(
  edit lines: List<Text>,
  steps: [Step],
  missed: Str = "",
  indent: Size = 0,
  hands_over_unnamed: Bool = false,
) {
  for at, step in steps {
    number = "{missed}{at + 1}."
    label = "{" ".repeat(indent)}{number} "
    under = " ".repeat(label.size)
    lead = words(match step.role {
      :ordinary => ""
      :deputy => "Their deputy,"
      :handed_over => "Only if {steps[0].person.name} ({missed}1) didn't answer:"
    })

    language = step.language else {
      add_wrapped(edit lines, label, lead + skipped_call(step, "no shared language"))
      continue
    }

    if not step.person.has_number() {
      add_wrapped(edit lines, label, lead + skipped_call(step, "no number"))
      continue
    }

    add_wrapped(edit lines, label, lead + contact(step.person) + words("({language})"))
    if step.role is :deputy { add_handover(edit lines, under, steps, hands_over_unnamed) }
    match step.if_no_answer {
      :carry_on => {}
      :take_over(inherited) => {
        add_wrapped(edit lines, under, words("Only if no answer, call:"))
        add_steps(edit lines, inherited, number, indent + 3)
      }
      :deputy_only(inherited, handed) => {
        add_wrapped(edit lines, under, words("Only if no answer, call:"))
        add_steps(edit lines, inherited, number, indent + 3, not handed.is_empty())
        left = "For any calls left on {step.person.name}'s list, tell the coordinator."
        add_wrapped(edit lines, " ".repeat(indent + 3), words(left))
      }
      :no_phone_list => add_wrapped(edit lines, under, words("If no answer, tell the coordinator."))
    }
  }
}

// What to do if the deputy, who is the first of these steps, answers.
fn add_handover(edit lines: List<Text>, under: Str, steps: [Step], hands_over_unnamed: Bool) {
  // Someone who lacks the list hands over every call on it that the deputy can make. No card hands
  // over more, so those are just the deputy's D steps.
  if hands_over_unnamed {
    request = "If they answer, ask them to make all the D steps on their card."
    return add_wrapped(edit lines, under, words(request))
  }

  if not steps.any(step => step.role is :handed_over) {
    return add_wrapped(edit lines, under, words("If they answer, hand over no calls."))
  }

  add_wrapped(
    edit lines,
    under,
    words("If they answer, hand over these calls, and skip them yourself:"),
  )
  for step in steps {
    if step.role is :handed_over { add_wrapped(edit lines, "{under}- ", named(step)) }
  }
}

// The number tells which of two namesakes is meant.
fn named(step: Step) -> List<Text> {
  if step.person.has_number() { contact(step.person) } else { words(step.person.name) }
}

fn skipped_call(step: Step, why: Str) -> List<Text> {
  var who = named(step)
  who[who.size - 1].add(":")
  who + words("{why}. Tell the coordinator.")
}

fn words(text: Str) -> List<Text> { text.words().map(word => "{word}") }

// The number is one piece, so that it's never split over two lines. A missing one leaves a blank to
// fill in by hand.
fn contact(person: Person) -> List<Text> {
  number = if person.has_number() { numbers.for_paper(person.phone) } else { "___________" }
  words("{person.name},") + ["tel {number}"]
}

// Nothing is cut off: a piece that's too long for a line runs past the edge.
fn add_wrapped(edit lines: List<Text>, label: Str, pieces: [Text]) {
  var line = "{label}"
  for at, piece in pieces {
    if at == 0 {
      line.add(piece)
    } else if tui.display_width("{line} {piece}") <= card_columns {
      line.add(" {piece}")
    } else {
      lines.push(replace(edit line, " ".repeat(label.size) + piece))
    }
  }

  lines.push(line)
}
