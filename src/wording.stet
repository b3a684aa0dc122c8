// The cascade in words.
import ./cascade { Cascade, Row }
import ./outline { head_row }
import ./people { Person }

pub fn summary(cascade: Cascade) -> Text {
  total = cascade.rows.size
  heard = cascade.rows.count(row => row.heard_at() is not none)
  if heard == 0 { return "Nobody hears" }
  if total == 1 { return "1 person, with nobody to call yet" }
  if heard == total { return "All {total} hear within {cascade.finish} min" }
  "{heard} of {total} {if heard == 1 { "hears" } else { "hear" }} within {cascade.finish} min"
}

pub fn languages(person: Person) -> Text {
  person.languages.map(language => language.name).join(", ")
}

// A few words, for a column.
pub fn brief_outcome(cascade: Cascade, row: Row) -> Text {
  match row.outcome {
    :first | :called(_) if row.person.is_unreachable => "no answer"
    :first => "first"
    :called(call) if call.caller == row.parent => "{call.end} min"
    :called(call) => "{call.end} min from {name(cascade, call.caller)}"
    :blocked(_, :no_shared_language) => "no shared language"
    :blocked(_, :no_number) => "no number"
    :blocked(_, :no_phone_list) => "no phone list"
    :cut_off => "cut off"
  }
}

// A sentence that says how the person hears, or why they don't.
pub fn full_outcome(cascade: Cascade, row: Row) -> Text {
  owner = row.parent else {
    if not row.person.is_unreachable { return "Has the news first." }
    deputy = cascade.stand_in(head_row) else return "Unreachable, so the calls never start."
    return "Unreachable, so {name(cascade, deputy)} has the news first."
  }

  match row.outcome {
    :first if row.person.is_unreachable => "Unreachable too, so the calls never start."
    :first => "Has the news first, in place of {name(cascade, owner)}."
    :called(call) if row.person.is_unreachable =>
      "Doesn't answer {caller_name(cascade, call.caller, owner)} at minute {call.start}."
    :called(call) => "Hears from {caller_name(cascade, call.caller, owner)} by minute {call.end}."
    :blocked(caller, :no_shared_language) =>
      "Shares no language with {caller_name(cascade, caller, owner)}."
    :blocked(caller, :no_number) if cascade.rows[caller].person.is_unreachable =>
      "Has no number, so can't have the news in place of {name(cascade, caller)}."
    :blocked(caller, :no_number) =>
      "Has no number, so {caller_name(cascade, caller, owner)} can't call."
    :blocked(caller, :no_phone_list) =>
      "{name(cascade, caller)} inherits the call, but has no phone list for {name(cascade, owner)}."
    :cut_off => "Nobody makes the calls on {name(cascade, owner)}'s list."
  }
}

fn name(cascade: Cascade, at: Size) -> Str { cascade.rows[at].person.name }

fn caller_name(cascade: Cascade, caller: Size, owner: Size) -> Text {
  if caller == owner { return name(cascade, caller) }
  "{name(cascade, caller)} (in place of {name(cascade, owner)})"
}
