// Pocket cards. They're carried before anyone knows who'll be unreachable, so they ignore the
// marks, and say what to do after each missed call.
import extra/tui
import ./cascade { Cascade, Row }
import ./edits
import ./handover { is_handed_over, knows_number }
import ./numbers
import ./outline { Entry, Outline }
import ./people { Id, Person, can_call, can_talk }
import ./tree { Plan, without_marks }

part cards_spec

// At ten characters to the inch, a card is about as wide as a pocket notebook.
pub const card_columns = 44

pub const heading = "PHONE TREE"

// `row` is where the holder stands when everyone answers. Only a deputy has `stand_in`.
pub data Card { row: Row, caller: Person?, steps: List<Step>, stand_in: StandIn? }

pub type StandIn =
  | calls(List<Step>)  // They may be asked to make these calls from their caller's list.
  | no_phone_list      // There are others on that list, but they lack it.

// A person for the card's holder to call, in `language`, unless they share none or the number is
// blank. There's no step for anyone whose number is on a phone list that the holder lacks.
pub data Step { person: Person, language: Text?, role: Role, if_no_answer: Fallback }

pub type Role =
  | ordinary
  | deputy       // They stand in for the person who didn't answer.
  | handed_over  // That deputy makes this call, if they answer.

pub type Fallback =
  | carry_on
  | take_over(List<Step>)
  // The holder lacks the list, so the one step is its deputy's, and the others on it are left off.
  // `handed` is those of them whom the deputy is asked to call.
  | deputy_only(steps: List<Step>, handed: List<Id>)
  | no_phone_list

// A card for each row of the cascade.
pub fn make(take plan: Plan) -> List<Card> {
  claim if Cascade.new(without_marks(old plan)) returns timed {
    result.size == timed.rows.size and every at, card in result {
      card.row == timed.rows[at]
        and card.caller == card.row.parent.map(owner => timed.rows[owner].person)
        and covers_list(card.steps, at, timed.outline.entries[at].calls, false, timed.outline)
        and covers_stand_in(card.stand_in, at, timed.outline)
    }
  }

  edits.clear_marks(edit plan)
  cascade = Cascade(plan)
  outline = cascade.outline
  var cards = List<Card>(), handed = Set<Id>()
  var stand_ins = List<StandIn?>.filled(outline.entries.size, none)
  for at, entry in outline.entries {
    invariant cards.size == at and stand_ins.size == outline.entries.size
    invariant every row, card in cards {
      card.row == cascade.rows[row]
        and card.caller == card.row.parent.map(owner => cascade.rows[owner].person)
        and covers_list(card.steps, row, outline.entries[row].calls, false, outline)
        and covers_stand_in(card.stand_in, row, outline)
    }

    invariant every row in at..stand_ins.size {
      if outline.entries[row].parent is some(owner) and owner < at {
        covers_stand_in(stand_ins[row], row, outline)
      } else {
        stand_ins[row] is none
      }
    }

    // Only those above this row, and their deputies, can miss a call to it. So `handed` already has
    // all that any card says to hand to its deputy.
    if entry.deputy is some(deputy) {
      stand_in = stand_in_for(deputy, at, handed, outline)
      if stand_in is :calls(steps) { note_handed(steps, edit handed) }
      stand_ins[deputy] = stand_in
    }

    steps = steps_for(at, entry.calls, false, outline)
    note_handed(steps, edit handed)
    cards.push(Card {
      row: cascade.rows[at],
      caller: entry.parent.map(owner => outline.entries[owner].person),
      steps,
      stand_in: stand_ins[at].take(),
    })
  }

  cards
}

// The calls on the list of the row `owner` that its deputy may be asked to make.
fn stand_in_for(deputy: Size, owner: Size, handed: Set<Id>, outline: Outline) -> StandIn {
  proved require outline.entries.get(owner)?.deputy == deputy
  claim covers_stand_in(result, deputy, outline)

  var list = others_than_deputy(outline.entries[owner])
  holds_list = outline.entries[owner].person.list_holders.has(outline.entries[deputy].person.id)
  if not holds_list and not list.is_empty() { return :no_phone_list }
  if owner != 0 { list.retain(at => handed.has(outline.entries[at].person.id)) }
  :calls(steps_for(deputy, list, false, outline))
}

fn others_than_deputy(entry: Entry) -> List<Size> {
  claim result == others(entry)

  entry.calls.filter(at => at != entry.deputy)
}

fn note_handed(steps: [Step], edit handed: Set<Id>) {
  for step in steps {
    if step.role is :handed_over { handed.add(step.person.id) }
    match step.if_no_answer {
      :take_over(more) => note_handed(more, edit handed)
      :deputy_only(more, left_off) => {
        handed.extend(left_off)
        note_handed(more, edit handed)
      }
      :carry_on | :no_phone_list => {}
    }
  }
}

// What the row `holder` does with these rows, which are inherited if they follow a missed call.
fn steps_for(holder: Size, list: [Size], is_inherited: Bool, outline: Outline) -> List<Step> {
  proved require every at in list { knows_number(outline, holder, at) }
  claim covers_list(result, holder, list, is_inherited, outline)

  caller = outline.entries[holder].person
  var steps = List<Step>()
  for done, at in list {
    invariant steps.size == done and every place, step in steps {
      covers_call(step, holder, list[place], is_inherited, outline)
    }

    entry = outline.entries[at]
    person = entry.person
    language = shared_language(caller, person)
    if_no_answer: Fallback = if language is none
        or not person.has_number()
        or entry.calls.is_empty() {
      :carry_on
    } else if entry.deputy is some(deputy) {
      rest = others_than_deputy(entry)
      if rest.is_empty() or person.list_holders.has(caller.id) {
        :take_over(steps_for(holder, [deputy] + rest, true, outline))
      } else {
        :deputy_only(steps_for(holder, [deputy], true, outline), handed_ids(entry, holder, outline))
      }
    } else if person.list_holders.has(caller.id) {
      :take_over(steps_for(holder, entry.calls, true, outline))
    } else {
      :no_phone_list
    }

    role: Role = if is_inherited { inherited_role(holder, at, outline) } else { :ordinary }
    steps.push(Step { person, language, role, if_no_answer })
  }

  steps
}

fn handed_ids(entry: Entry, holder: Size, outline: Outline) -> List<Id> {
  claim result == handed_from(entry, holder, outline)

  entry.calls
    .filter(at => handover.hands_over(outline, holder, at))
    .map(at => outline.entries[at].person.id)
}

fn inherited_role(holder: Size, at: Size, outline: Outline) -> Role {
  if outline.entries[at].parent is some(owner) and outline.entries[owner].deputy == at {
    return :deputy
  }

  if handover.hands_over(outline, holder, at) { :handed_over } else { :ordinary }
}

fn shared_language(holder: Person, called: Person) -> Text? {
  claim is_shared(result, holder, called)

  called.languages.first_where(spoken => holder.speaks(spoken))?.name
}

pub fn Card.lines(self) -> List<Text> {
  var lines: List<Text> = [heading]
  add_wrapped(edit lines, "", contact(@row.person))
  lines.push("")
  add_wrapped(edit lines, "", @incoming_call())
  lines.push("")
  if @stand_in is some(stand_in) {
    lines.push("AS DEPUTY")
    caller = @caller else panic("a deputy is on someone's list")
    duty = standing_in(@row.parent == 0, stand_in)
    add_wrapped(edit lines, "", words("You stand in for {caller.name}. {duty}"))
    if stand_in is :calls(steps) { add_steps(edit lines, steps, "D") }
    lines.push("")
  }

  lines.push(own_calls(@stand_in is not none, not @steps.is_empty()))
  add_steps(edit lines, @steps)
  lines
}

table own_calls(is_deputy: Bool, has_calls: Bool) -> Str {
  false | true  => "Then call, in this order:"
  false | false => "You have nobody to call."
  true  | true  => "Then your own calls, in this order:"
  true  | false => "You have no calls of your own."
}

table standing_in(is_for_head: Bool, stand_in: StandIn) -> Str {
  true  | :no_phone_list               => "If the news comes to you in their place, tell the coordinator that you don't have their phone list."
  true  | :calls([])                   => "If the news comes to you in their place, they have no other calls."
  true  | :calls(_)                    => "If the news comes to you in their place, and only when asked, make these calls first:"
  false | :no_phone_list or :calls([]) => "There are no calls to hand you."
  false | :calls(_)                    => "You may be handed some of these calls. Only when asked, make those first, in order:"
}

fn Card.incoming_call(self) -> List<Text> {
  caller = @caller else return words("You have the news first.")
  minute = @row.heard_at()
    else return words("As the tree stands, the news won't reach you. Tell the coordinator.")

  words("If everyone answers, you'll hear by minute {minute} from") + contact(caller)
}

// An inherited call is numbered after the one that was missed, as in 2.1.
fn add_steps(
  edit lines: List<Text>,
  steps: [Step],
  missed: Str = "",
  indent: Size = 0,
  hands_over_unnamed: Bool = false,
) {
  for at, step in steps {
    number = "{missed}{at + 1}."
    label = "{" ".repeat(indent)}{number} "
    under = " ".repeat(label.size)
    lead = words(match step.role {
      :ordinary => ""
      :deputy => "Their deputy,"
      :handed_over => "Only if {steps[0].person.name} ({missed}1) didn't answer:"
    })

    language = step.language else {
      add_wrapped(edit lines, label, lead + skipped_call(step, "no shared language"))
      continue
    }

    if not step.person.has_number() {
      add_wrapped(edit lines, label, lead + skipped_call(step, "no number"))
      continue
    }

    add_wrapped(edit lines, label, lead + contact(step.person) + words("({language})"))
    if step.role is :deputy { add_handover(edit lines, under, steps, hands_over_unnamed) }
    match step.if_no_answer {
      :carry_on => {}
      :take_over(inherited) => {
        add_wrapped(edit lines, under, words("Only if no answer, call:"))
        add_steps(edit lines, inherited, number, indent + 3)
      }
      :deputy_only(inherited, handed) => {
        add_wrapped(edit lines, under, words("Only if no answer, call:"))
        add_steps(edit lines, inherited, number, indent + 3, not handed.is_empty())
        left = "For any calls left on {step.person.name}'s list, tell the coordinator."
        add_wrapped(edit lines, " ".repeat(indent + 3), words(left))
      }
      :no_phone_list => add_wrapped(edit lines, under, words("If no answer, tell the coordinator."))
    }
  }
}

// What to do if the deputy, who is the first of these steps, answers.
fn add_handover(edit lines: List<Text>, under: Str, steps: [Step], hands_over_unnamed: Bool) {
  // Someone who lacks the list hands over every call on it that the deputy can make. No card hands
  // over more, so those are just the deputy's D steps.
  if hands_over_unnamed {
    request = "If they answer, ask them to make all the D steps on their card."
    return add_wrapped(edit lines, under, words(request))
  }

  if not steps.any(step => step.role is :handed_over) {
    return add_wrapped(edit lines, under, words("If they answer, hand over no calls."))
  }

  add_wrapped(
    edit lines,
    under,
    words("If they answer, hand over these calls, and skip them yourself:"),
  )
  for step in steps {
    if step.role is :handed_over { add_wrapped(edit lines, "{under}- ", named(step)) }
  }
}

// The number tells which of two namesakes is meant.
fn named(step: Step) -> List<Text> {
  if step.person.has_number() { contact(step.person) } else { words(step.person.name) }
}

fn skipped_call(step: Step, why: Str) -> List<Text> {
  var who = named(step)
  who[who.size - 1].add(":")
  who + words("{why}. Tell the coordinator.")
}

fn words(text: Str) -> List<Text> { text.words().map(word => "{word}") }

// The number is one piece, so that it's never split over two lines. A missing one leaves a blank to
// fill in by hand.
fn contact(person: Person) -> List<Text> {
  number = if person.has_number() { numbers.for_paper(person.phone) } else { "___________" }
  words("{person.name},") + ["tel {number}"]
}

// Nothing is cut off: a piece that's too long for a line runs past the edge.
fn add_wrapped(edit lines: List<Text>, label: Str, pieces: [Text]) {
  var line = "{label}"
  for at, piece in pieces {
    if at == 0 {
      line.add(piece)
    } else if tui.display_width("{line} {piece}") <= card_columns {
      line.add(" {piece}")
    } else {
      lines.push(replace(edit line, " ".repeat(label.size) + piece))
    }
  }

  lines.push(line)
}
