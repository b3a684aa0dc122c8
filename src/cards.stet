// Pocket cards. They're carried before anyone knows who'll be unreachable, so they ignore the
// marks, and say what to do after each missed call. This builds their steps, and card_text.stet
// puts those into words.
import ./cascade { Cascade, Row }
import ./edits
import ./handover { is_handed_over, knows_number }
import ./outline { Entry, Outline }
import ./people { Id, Person, can_call, can_talk }
import ./tree { Plan, without_marks }

part cards_spec

// `row` is where the holder stands when everyone answers. Only a deputy has `stand_in`.
pub data Card { row: Row, caller: Person?, steps: List<Step>, stand_in: StandIn? }

pub type StandIn =
  | calls(List<Step>)  // They may be asked to make these calls from their caller's list.
  | no_phone_list      // There are others on that list, but they lack it.

// A person for the card's holder to call, in `language`, unless they share none or the number is
// blank. There's no step for anyone whose number is on a phone list that the holder lacks.
pub data Step { person: Person, language: Text?, role: Role, if_no_answer: Fallback }

pub type Role =
  | ordinary
  | deputy       // They stand in for the person who didn't answer.
  | handed_over  // That deputy makes this call, if they answer.

pub type Fallback =
  | carry_on
  | take_over(List<Step>)
  // The holder lacks the list, so the one step is its deputy's, and the others on it are left off.
  // `handed` is those of them whom the deputy is asked to call.
  | deputy_only(steps: List<Step>, handed: List<Id>)
  | no_phone_list

// A card for each row of the cascade.
pub fn make(take plan: Plan) -> List<Card> {
  claim if Cascade.new(without_marks(old plan)) returns timed {
    result.size == timed.rows.size and every at, card in result {
      card.row == timed.rows[at]
        and card.caller == card.row.parent.map(owner => timed.rows[owner].person)
        and covers_list(card.steps, at, timed.outline.entries[at].calls, false, timed.outline)
        and covers_stand_in(card.stand_in, at, timed.outline)
    }
  }

  edits.clear_marks(edit plan)
  cascade = Cascade(plan)
  outline = cascade.outline
  var cards = List<Card>(), handed = Set<Id>()
  var stand_ins = List<StandIn?>.filled(outline.entries.size, none)
  for at, entry in outline.entries {
    invariant cards.size == at and stand_ins.size == outline.entries.size
    invariant every row, card in cards {
      card.row == cascade.rows[row]
        and card.caller == card.row.parent.map(owner => cascade.rows[owner].person)
        and covers_list(card.steps, row, outline.entries[row].calls, false, outline)
        and covers_stand_in(card.stand_in, row, outline)
    }

    invariant every row in at..stand_ins.size {
      if outline.entries[row].parent is some(owner) and owner < at {
        covers_stand_in(stand_ins[row], row, outline)
      } else {
        stand_ins[row] is none
      }
    }

    // Only those above this row, and their deputies, can miss a call to it. So `handed` already has
    // all that any card says to hand to its deputy.
    if entry.deputy is some(deputy) {
      stand_in = stand_in_for(deputy, at, handed, outline)
      if stand_in is :calls(steps) { note_handed(steps, edit handed) }
      stand_ins[deputy] = stand_in
    }

    steps = steps_for(at, entry.calls, false, outline)
    note_handed(steps, edit handed)
    cards.push(Card {
      row: cascade.rows[at],
      caller: entry.parent.map(owner => outline.entries[owner].person),
      steps,
      stand_in: stand_ins[at].take(),
    })
  }

  cards
}

// The calls on the list of the row `owner` that its deputy may be asked to make.
fn stand_in_for(deputy: Size, owner: Size, handed: Set<Id>, outline: Outline) -> StandIn {
  proved require outline.entries.get(owner)?.deputy == deputy
  claim covers_stand_in(result, deputy, outline)

  var list = others_than_deputy(outline.entries[owner])
  holds_list = outline.entries[owner].person.list_holders.has(outline.entries[deputy].person.id)
  if not holds_list and not list.is_empty() { return :no_phone_list }
  if owner != 0 { list.retain(at => handed.has(outline.entries[at].person.id)) }
  :calls(steps_for(deputy, list, false, outline))
}

fn others_than_deputy(entry: Entry) -> List<Size> {
  claim result == others(entry)

  entry.calls.filter(at => at != entry.deputy)
}

fn note_handed(steps: [Step], edit handed: Set<Id>) {
  for step in steps {
    if step.role is :handed_over { handed.add(step.person.id) }
    match step.if_no_answer {
      :take_over(more) => note_handed(more, edit handed)
      :deputy_only(more, left_off) => {
        handed.extend(left_off)
        note_handed(more, edit handed)
      }
      :carry_on | :no_phone_list => {}
    }
  }
}

// What the row `holder` does with these rows, which are inherited if they follow a missed call.
fn steps_for(holder: Size, list: [Size], is_inherited: Bool, outline: Outline) -> List<Step> {
  proved require every at in list { knows_number(outline, holder, at) }
  claim covers_list(result, holder, list, is_inherited, outline)

  caller = outline.entries[holder].person
  var steps = List<Step>()
  for done, at in list {
    invariant steps.size == done and every place, step in steps {
      covers_call(step, holder, list[place], is_inherited, outline)
    }

    entry = outline.entries[at]
    person = entry.person
    language = shared_language(caller, person)
    if_no_answer: Fallback = if language is none
        or not person.has_number()
        or entry.calls.is_empty() {
      :carry_on
    } else if entry.deputy is some(deputy) {
      rest = others_than_deputy(entry)
      if rest.is_empty() or person.list_holders.has(caller.id) {
        :take_over(steps_for(holder, [deputy] + rest, true, outline))
      } else {
        :deputy_only(steps_for(holder, [deputy], true, outline), handed_ids(entry, holder, outline))
      }
    } else if person.list_holders.has(caller.id) {
      :take_over(steps_for(holder, entry.calls, true, outline))
    } else {
      :no_phone_list
    }

    role: Role = if is_inherited { inherited_role(holder, at, outline) } else { :ordinary }
    steps.push(Step { person, language, role, if_no_answer })
  }

  steps
}

fn handed_ids(entry: Entry, holder: Size, outline: Outline) -> List<Id> {
  claim result == handed_from(entry, holder, outline)

  entry.calls
    .filter(at => handover.hands_over(outline, holder, at))
    .map(at => outline.entries[at].person.id)
}

fn inherited_role(holder: Size, at: Size, outline: Outline) -> Role {
  if outline.entries[at].parent is some(owner) and outline.entries[owner].deputy == at {
    return :deputy
  }

  if handover.hands_over(outline, holder, at) { :handed_over } else { :ordinary }
}

fn shared_language(holder: Person, called: Person) -> Text? {
  claim is_shared(result, holder, called)

  called.languages.first_where(spoken => holder.speaks(spoken))?.name
}
