// Pocket cards. They're carried before anyone knows who'll be unreachable, so they ignore the
// marks, and say what to do after each missed call.
import extra/tui
import ./cascade { Cascade, Row }
import ./edits
import ./outline { Outline }
import ./people { Person, can_call, can_talk }
import ./tree { Plan, without_marks }

// At ten characters to the inch, a card is about as wide as a pocket notebook.
const card_columns = 44

// This many lines fit on A4 and on Letter paper.
const page_lines = 60

const heading = "PHONE TREE"
const cut = "- ".repeat(card_columns / 2).trim_end() + "\n"

// Sheets that were written earlier are recognized by this, so it mustn't change.
pub const sheet_start = "{cut}{heading}\n"

// `row` is where the holder stands when everyone answers.
pub data Card { row: Row, caller: Person?, steps: List<Step> }

// A person for the card's holder to call, in `language`, unless they share none or the number is
// blank.
pub data Step { person: Person, language: Text?, if_no_answer: Fallback }

pub type Fallback = carry_on | take_over(List<Step>) | no_phone_list

// The steps are the whole list of the row `owner`, in order.
pub spec fn covers_list(steps: [Step], holder: Person, owner: Int, outline: Outline) -> Bool {
  list = outline.entries.get(owner)?.calls else return false
  steps.size == list.size
    and every place, step in steps { covers_call(step, holder, list[place], outline) }
}

// The step is for the row `at`, and goes on to that person's list if `holder` could take it over.
pub spec fn covers_call(step: Step, holder: Person, at: Int, outline: Outline) -> Bool {
  entry = outline.entries.get(at) else return false
  entry.person == step.person
    and is_shared(step.language, holder, step.person)
    and match step.if_no_answer {
      :carry_on => not can_call(holder, step.person) or entry.calls.size == 0
      :no_phone_list => not step.person.list_holders.has(holder.id)
      :take_over(more) => step.person.has_number()
        and step.person.list_holders.has(holder.id)
        and covers_list(more, holder, at, outline)
    }
}

// It's a language that both speak, or none if they share none.
pub spec fn is_shared(language: Text?, holder: Person, called: Person) -> Bool {
  name = language else return not can_talk(holder, called)
  any theirs in called.languages {
    theirs.name == name and any mine in holder.languages { mine.key == theirs.key }
  }
}

// A card for each row of the cascade.
pub fn make(take plan: Plan) -> List<Card> {
  claim if Cascade.new(without_marks(old plan)) returns timed {
    result.size == timed.rows.size and every at, card in result {
      card.row == timed.rows[at]
        and card.caller == card.row.parent.map(owner => timed.rows[owner].person)
        and covers_list(card.steps, card.row.person, at, timed.outline)
    }
  }

  edits.clear_marks(edit plan)
  cascade = Cascade(plan)
  rows = cascade.rows
  List.filled_by(rows.size, at => Card {
    row: rows[at],
    caller: rows[at].parent.map(owner => rows[owner].person),
    steps: steps_for(rows[at].person, at, cascade.outline),
  })
}

// What `holder` does with the list of the row `owner`.
fn steps_for(holder: Person, owner: Size, outline: Outline) -> List<Step> {
  claim covers_list(result, holder, owner, outline)

  list = outline.entries[owner].calls
  var steps = List<Step>()
  for done, at in list {
    invariant steps.size == done
      and every place, step in steps { covers_call(step, holder, list[place], outline) }

    person = outline.entries[at].person
    language = shared_language(holder, person)
    if_no_answer: Fallback = if language is none
        or not person.has_number()
        or outline.entries[at].calls.is_empty() {
      :carry_on
    } else if person.list_holders.has(holder.id) {
      :take_over(steps_for(holder, at, outline))
    } else {
      :no_phone_list
    }

    steps.push(Step { person, language, if_no_answer })
  }

  steps
}

fn shared_language(holder: Person, called: Person) -> Text? {
  claim is_shared(result, holder, called)

  called.languages.first_where(spoken => holder.speaks(spoken))?.name
}

pub fn Card.lines(self) -> List<Text> {
  var lines: List<Text> = [heading]
  add_wrapped(edit lines, "", contact(@row.person))
  lines.push("")
  add_wrapped(edit lines, "", @incoming_call())
  lines.push("")
  lines.push(
    if @steps.is_empty() { "You have nobody to call." } else { "Then call, in this order:" }
  )
  add_steps(edit lines, @steps)
  lines
}

fn Card.incoming_call(self) -> List<Text> {
  caller = @caller else return words("You have the news first.")
  minute = @row.heard_at()
    else return words("As the tree stands, the news won't reach you. Tell the coordinator.")

  words("If everyone answers, you'll hear by minute {minute} from") + contact(caller)
}

// An inherited call is numbered after the one that was missed, as in 2.1.
fn add_steps(edit lines: List<Text>, steps: [Step], missed: Str = "", indent: Size = 0) {
  for at, step in steps {
    number = "{missed}{at + 1}."
    label = "{" ".repeat(indent)}{number} "
    under = " ".repeat(label.size)
    language = step.language else {
      add_wrapped(edit lines, label, skipped_call(step.person, "no shared language"))
      continue
    }

    if not step.person.has_number() {
      add_wrapped(edit lines, label, skipped_call(step.person, "no number"))
      continue
    }

    add_wrapped(edit lines, label, contact(step.person) + words("({language})"))
    match step.if_no_answer {
      :carry_on => {}
      :take_over(inherited) => {
        add_wrapped(edit lines, under, words("Only if no answer, call:"))
        add_steps(edit lines, inherited, number, indent + 3)
      }
      :no_phone_list => add_wrapped(edit lines, under, words("If no answer, tell the coordinator."))
    }
  }
}

// The number tells the coordinator which of two namesakes is meant.
fn skipped_call(person: Person, why: Str) -> List<Text> {
  var who = if person.has_number() { contact(person) } else { words(person.name) }
  who[who.size - 1].add(":")
  who + words("{why}. Tell the coordinator.")
}

fn words(text: Str) -> List<Text> { text.words().map(word => "{word}") }

// The number is one piece, so that it's never split over two lines. A missing one leaves a blank to
// fill in by hand.
fn contact(person: Person) -> List<Text> {
  words("{person.name},") + ["tel {if person.has_number() { person.phone } else { "___________" }}"]
}

// Nothing is cut off: a piece that's too long for a line runs past the edge.
fn add_wrapped(edit lines: List<Text>, label: Str, pieces: [Text]) {
  var line = "{label}"
  for at, piece in pieces {
    if at == 0 {
      line.add(piece)
    } else if tui.display_width("{line} {piece}") <= card_columns {
      line.add(" {piece}")
    } else {
      lines.push(replace(edit line, " ".repeat(label.size) + piece))
    }
  }

  lines.push(line)
}

// All the cards, between lines to cut along. A form feed keeps a card from being split over two
// pages.
pub fn sheet(cards: [Card]) -> Text {
  var text = cut, lines_used = 1
  for card in cards {
    lines = card.lines()
    if lines_used > 1 and lines_used + lines.size + 1 > page_lines {
      text.add("\x0c{cut}")
      lines_used = 1
    }

    text.add("{lines.join("\n")}\n{cut}")
    lines_used += lines.size + 1
  }

  text
}

// Whether a new sheet may take the place of a file that holds this.
pub fn can_replace(contents: [u8]) -> Bool {
  contents.is_empty() or contents.starts_with(sheet_start)
}
