// Pocket cards. They're carried before anyone knows who'll be unreachable, so they ignore the
// marks, and say what to do after each missed call. This builds their steps, and card_text.stet
// puts those into words.
import ./cascade { Cascade, Row }
import ./edits
import ./handover { is_handed_over, knows_number }
import ./outline { Entry, Outline, head_row }
import ./people { Person, can_call, can_talk }
import ./tree { Plan, without_marks }

part cards_spec

// `row` is where the holder stands when everyone answers. Only a deputy has a `duty`.
pub data Card { row: Row, caller: Person?, steps: List<Step>, duty: Duty? }

// What a deputy may have to do in their caller's place.
pub type Duty =
  | calls(List<Step>)  // They may be asked to make these calls from their caller's list.
  | no_phone_list      // There are others on that list, but they lack it.

// A person for the card's holder to call, in `language`, unless they share none or the number is
// blank. `at` is their row. There's no step for anyone whose number is on a phone list that the
// holder lacks.
pub data Step { at: Size, person: Person, language: Text?, if_no_answer: Fallback }

// What becomes of the list of a person who doesn't answer.
pub type Fallback =
  | carry_on
  | take_over(List<Step>)  // The list has no deputy, so the holder makes its calls.
  | call_deputy(Handover)
  | no_phone_list

pub data Handover {
  deputy: Step,
  // The rows on the list that the deputy is asked to call, if they answer.
  handed: List<Size>,
  // A step for everyone else on the list, or none if they're left off since the holder lacks it.
  others: List<Step>?,
}

// A card for each row of the cascade.
pub fn make(take plan: Plan) -> List<Card> {
  claim if Cascade.new(without_marks(old plan)) returns timed {
    result.size == timed.rows.size and every at, card in result {
      card.row == timed.rows[at]
        and card.caller == card.row.parent.map(owner => timed.rows[owner].person)
        and covers_list(card.steps, at, timed.outline.entries[at].calls, timed.outline)
        and covers_duty(card.duty, at, timed.outline)
    }
  }

  edits.clear_marks(edit plan)
  cascade = Cascade(plan)
  outline = cascade.outline
  var cards = List<Card>(), handed = Set<Size>()
  var duties = List<Duty?>.filled(outline.entries.size, none)
  for at, entry in outline.entries {
    invariant cards.size == at and duties.size == outline.entries.size
    invariant every row, card in cards {
      card.row == cascade.rows[row]
        and card.caller == card.row.parent.map(owner => cascade.rows[owner].person)
        and covers_list(card.steps, row, outline.entries[row].calls, outline)
        and covers_duty(card.duty, row, outline)
    }

    invariant every row in at..duties.size {
      if outline.entries[row].parent is some(owner) and owner < at {
        covers_duty(duties[row], row, outline)
      } else {
        duties[row] is none
      }
    }

    // Only those above this row, and their deputies, can miss a call to it. So `handed` already has
    // all that any card says to hand to its deputy.
    if entry.deputy is some(deputy) {
      duty = duty_of(deputy, at, handed, outline)
      if duty is :calls(steps) { note_handed(steps, edit handed) }
      duties[deputy] = duty
    }

    steps = steps_for(at, entry.calls, outline)
    note_handed(steps, edit handed)
    cards.push(Card {
      row: cascade.rows[at],
      caller: entry.parent.map(owner => outline.entries[owner].person),
      steps,
      duty: duties[at].take(),
    })
  }

  cards
}

// The calls on the list of the row `owner` that its deputy may be asked to make.
fn duty_of(deputy: Size, owner: Size, handed: Set<Size>, outline: Outline) -> Duty {
  proved require outline.entries.get(owner)?.deputy == deputy
  claim covers_duty(result, deputy, outline)

  var list = others_than_deputy(outline.entries[owner])
  holds_list = outline.entries[owner].person.list_holders.has(outline.entries[deputy].person.id)
  if not holds_list and not list.is_empty() { return :no_phone_list }
  if owner != head_row { list.retain(at => handed.has(at)) }
  :calls(steps_for(deputy, list, outline))
}

fn others_than_deputy(entry: Entry) -> List<Size> {
  claim result == others(entry)

  entry.calls.filter(at => at != entry.deputy)
}

fn note_handed(steps: [Step], edit handed: Set<Size>) {
  for step in steps { note_handed_below(step, edit handed) }
}

fn note_handed_below(step: Step, edit handed: Set<Size>) {
  match step.if_no_answer {
    :take_over(inherited) => note_handed(inherited, edit handed)
    :call_deputy(given) => {
      handed.extend(given.handed)
      note_handed_below(given.deputy, edit handed)
      if given.others is some(rest) { note_handed(rest, edit handed) }
    }
    :carry_on | :no_phone_list => {}
  }
}

// What the row `holder` does with these rows.
fn steps_for(holder: Size, list: [Size], outline: Outline) -> List<Step> {
  proved require every at in list { knows_number(outline, holder, at) }
  claim covers_list(result, holder, list, outline)

  var steps = List<Step>()
  for done, at in list {
    invariant steps.size == done
      and every place, step in steps { covers_call(step, holder, list[place], outline) }

    steps.push(step_for(holder, at, outline))
  }

  steps
}

fn step_for(holder: Size, at: Size, outline: Outline) -> Step {
  proved require knows_number(outline, holder, at)
  claim covers_call(result, holder, at, outline)

  caller = outline.entries[holder].person
  entry = outline.entries[at]
  person = entry.person
  if_no_answer: Fallback = if entry.calls.is_empty() or not caller.can_phone(person) {
    :carry_on
  } else if entry.deputy is some(deputy) {
    rest = others_than_deputy(entry)
    can_name_rest = rest.is_empty() or person.list_holders.has(caller.id)
    :call_deputy(Handover {
      deputy: step_for(holder, deputy, outline),
      handed: handed_rows(entry, holder, outline),
      others: if can_name_rest { steps_for(holder, rest, outline) } else { none },
    })
  } else if person.list_holders.has(caller.id) {
    :take_over(steps_for(holder, entry.calls, outline))
  } else {
    :no_phone_list
  }

  Step { at, person, language: shared_language(caller, person), if_no_answer }
}

fn handed_rows(entry: Entry, holder: Size, outline: Outline) -> List<Size> {
  claim result == handed_from(entry, holder, outline)

  entry.calls.filter(at => handover.hands_over(outline, holder, at))
}

fn shared_language(holder: Person, called: Person) -> Text? {
  claim is_shared(result, holder, called)

  called.languages.first_where(spoken => holder.speaks(spoken))?.name
}
