// Which calls someone can inherit, and which of those they hand to a deputy. None of this depends
// on who is marked, so the cards can say it beforehand. Each person is a row of the outline.
import ./outline { Outline }
import ./people { can_call }

// The row `at` is on the caller's own list or one that they hold, or is the deputy on their list.
pub spec fn knows_number(outline: Outline, caller: Int, at: Int) -> Bool {
  holder = outline.entries.get(caller) else return false
  owner = outline.entries.get(at)?.parent else return false
  list = outline.entries.get(owner) else return false
  caller == owner or list.deputy == at or list.person.list_holders.has(holder.person.id)
}

pub spec fn is_able(outline: Outline, caller: Int, at: Int) -> Bool {
  knows_number(outline, caller, at)
    and can_call(outline.entries[caller].person, outline.entries[at].person)
}

// If `caller` can make the call to `at` then so can `deputy`, and likewise for each call that
// `caller` could inherit through it.
pub spec fn is_as_able(outline: Outline, deputy: Int, caller: Int, at: Int) -> Bool {
  decreases outline.entries.size - at

  if is_able(outline, caller, at) {
    is_able(outline, deputy, at)
      and every below in outline.entries[at].calls { is_as_able(outline, deputy, caller, below) }
  } else {
    true
  }
}

// Whether `caller`, after no answer from the person whose list `at` is on, hands that call to the
// list's deputy if the deputy answers.
pub spec fn is_handed_over(outline: Outline, caller: Int, at: Int) -> Bool {
  owner = outline.entries.get(at)?.parent else return false
  deputy = outline.entries.get(owner)?.deputy else return false
  deputy != at
    and is_able(outline, caller, deputy)
    and is_able(outline, deputy, at)
    and is_as_able(outline, deputy, caller, at)
}

// Whether the caller has somewhere to find the number for this call. A deputy's needs no phone
// list.
pub fn can_look_up_number(outline: Outline, caller: Size, at: Size) -> Bool {
  claim result == knows_number(outline, caller, at)

  holder = outline.entries[caller].person.id
  owner = outline.entries[at].parent else return false
  list = outline.entries[owner]
  caller == owner or list.deputy == at or list.person.list_holders.has(holder)
}

pub fn hands_over(outline: Outline, caller: Size, at: Size) -> Bool {
  claim result == is_handed_over(outline, caller, at)

  owner = outline.entries[at].parent else return false
  deputy = outline.entries[owner].deputy else return false
  deputy != at
    and can_make(outline, caller, deputy)
    and can_make(outline, deputy, at)
    and not would_strand(outline, deputy, caller, at)
}

fn can_make(outline: Outline, caller: Size, at: Size) -> Bool {
  claim result == is_able(outline, caller, at)

  can_look_up_number(outline, caller, at)
    and outline.entries[caller].person.can_phone(outline.entries[at].person)
}

// Whether the deputy couldn't make one of the calls, from `at` down, that the caller could.
fn would_strand(outline: Outline, deputy: Size, caller: Size, at: Size) -> Bool {
  claim result == not is_as_able(outline, deputy, caller, at)

  if not can_make(outline, caller, at) { return false }
  not can_make(outline, deputy, at)
    or outline.entries[at].calls.any(below => would_strand(outline, deputy, caller, below))
}
