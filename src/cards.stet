// Pocket cards. They're carried before anyone knows who'll be unreachable, so they ignore the
// marks, and say what to do after each missed call.
import extra/tui
import ./cascade { Cascade, Row }
import ./edits
import ./people { Person }
import ./tree { Plan }

// At ten characters to the inch, a card is about as wide as a pocket notebook.
const card_columns = 44

// This many lines fit on A4 and on Letter paper.
const page_lines = 60

// `row` is where the holder stands when everyone answers.
pub data Card { row: Row, caller: Person?, steps: List<Step> }

// A person for the card's holder to call, in `language` if they share one.
pub data Step { person: Person, language: Text?, if_no_answer: Fallback }

pub type Fallback = carry_on | take_over(List<Step>) | no_phone_list

// A card for each row of the cascade.
pub fn make(take plan: Plan) -> List<Card> {
  edits.clear_marks(edit plan)
  rows = Cascade(plan).rows
  var lists = List<List<Size>>.filled(rows.size, [])
  for at, row in rows {
    if row.parent is some(owner) { lists[owner].push(at) }
  }

  List.filled_by(rows.size, at => Card {
    row: rows[at],
    caller: rows[at].parent.map(owner => rows[owner].person),
    steps: steps_for(rows[at].person, at, rows, lists),
  })
}

// What `holder` does with the list of the row `owner`.
fn steps_for(holder: Person, owner: Size, rows: [Row], lists: [List<Size>]) -> List<Step> {
  lists[owner].map(at => {
    person = rows[at].person
    language: Text? = person.languages.first_where(spoken => holder.speaks(spoken))?.name
    if_no_answer: Fallback = if language is none or lists[at].is_empty() {
      :carry_on
    } else if person.list_holders.has(holder.id) {
      :take_over(steps_for(holder, at, rows, lists))
    } else {
      :no_phone_list
    }

    Step { person, language, if_no_answer }
  })
}

pub fn Card.lines(self) -> List<Text> {
  var lines: List<Text> = ["PHONE TREE"]
  add_wrapped(edit lines, "", contact(@row.person))
  lines.push("")
  add_wrapped(edit lines, "", @incoming_call())
  lines.push("")
  lines.push(
    if @steps.is_empty() { "You have nobody to call." } else { "Then call, in this order:" }
  )
  add_steps(edit lines, @steps)
  lines
}

fn Card.incoming_call(self) -> List<Text> {
  caller = @caller else return words("You have the news first.")
  minute = @row.heard_at()
    else return words("As the tree stands, the news won't reach you. Tell the coordinator.")

  words("If everyone answers, you'll hear by minute {minute} from") + contact(caller)
}

// An inherited call is numbered after the one that was missed, as in 2.1.
fn add_steps(edit lines: List<Text>, steps: [Step], missed: Str = "", indent: Size = 0) {
  for at, step in steps {
    number = "{missed}{at + 1}."
    label = "{" ".repeat(indent)}{number} "
    under = " ".repeat(label.size)
    language = step.language else {
      add_wrapped(
        edit lines,
        label,
        words("{step.person.name}: no shared language. Tell the coordinator."),
      )
      continue
    }

    add_wrapped(edit lines, label, contact(step.person) + words("({language})"))
    match step.if_no_answer {
      :carry_on => {}
      :take_over(inherited) => {
        add_wrapped(edit lines, under, words("Only if no answer, call:"))
        add_steps(edit lines, inherited, number, indent + 3)
      }
      :no_phone_list => add_wrapped(edit lines, under, words("If no answer, tell the coordinator."))
    }
  }
}

fn words(text: Str) -> List<Text> { text.words().map(word => "{word}") }

// The number is one piece, so that it's never split over two lines. A missing one leaves a blank to
// fill in by hand.
fn contact(person: Person) -> List<Text> {
  words("{person.name},")
    + ["tel {if person.phone.is_empty() { "___________" } else { person.phone }}"]
}

// Nothing is cut off: a piece that's too long for a line runs past the edge.
fn add_wrapped(edit lines: List<Text>, label: Str, pieces: [Text]) {
  var line = "{label}"
  for at, piece in pieces {
    if at == 0 {
      line.add(piece)
    } else if tui.display_width("{line} {piece}") <= card_columns {
      line.add(" {piece}")
    } else {
      lines.push(replace(edit line, " ".repeat(label.size) + piece))
    }
  }

  lines.push(line)
}

// All the cards, between lines to cut along. A form feed keeps a card from being split over two
// pages.
pub fn sheet(cards: [Card]) -> Text {
  cut = "- ".repeat(card_columns / 2).trim_end() + "\n"
  var text = cut, lines_used = 1
  for card in cards {
    lines = card.lines()
    if lines_used > 1 and lines_used + lines.size + 1 > page_lines {
      text.add("\x0c{cut}")
      lines_used = 1
    }

    text.add("{lines.join("\n")}\n{cut}")
    lines_used += lines.size + 1
  }

  text
}
