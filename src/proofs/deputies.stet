// Why deputies cost nobody the news.
//
// Each call that's made with no deputies is also made with them, by someone who can inherit at
// least as much through it. That holds all the way down, since a call is only handed to such a
// person.
part of cascade

// Both are finished and have the same tree, but `plain` has no deputies.
spec fn is_comparable(ours: Cascade, plain: Cascade) -> Bool {
  plain.rows.size == ours.rows.size and every at in 0..ours.rows.size {
    ours.turns.has(at)
      and plain.turns.has(at)
      and plain.rows[at].parent == ours.rows[at].parent
      and plain.rows[at].person == Person { ..ours.rows[at].person, is_deputy: false }
  }
}

spec fn keeps_up(ours: Cascade, plain: Cascade, at: Int) -> Bool {
  with_deputies = ours.rows.get(at)?.outcome else return false
  outcome = plain.rows.get(at)?.outcome else return false
  match outcome {
    :first => at == head_row and with_deputies is :first
    :called(usual) => with_deputies is :called(call)
      and every below in ours.outline.entries[at].calls {
        is_as_able(ours.outline, call.caller, usual.caller, below)
      }
    :blocked(_, _) | :cut_off => true
  }
}

proof fn always_keeps_up(ours: Cascade, plain: Cascade, at: Int) {
  require is_comparable(ours, plain), 0 <= at < ours.rows.size
  claim keeps_up(ours, plain, at)
  decreases at

  outline = ours.outline
  prove is_handled(outline, ours.rows, at, ours.rows[at].outcome)
  prove is_handled(plain.outline, plain.rows, at, plain.rows[at].outcome)
  if ours.rows[at].parent is some(owner) {
    always_keeps_up(ours, plain, owner)
    prove plain.outline.entries[owner].deputy is none
    prove plain.rows[at].outcome is not :first
    if plain.rows[at].outcome is :called(usual) {
      prove is_possible(plain.outline, plain.rows, at, usual)
      prove is_able(outline, usual.caller, at)
      if not ours.rows[owner].person.is_unreachable {
        prove usual.caller == owner and falls_to(outline, at, ours.rows[at].outcome, owner)
        as_able_as_oneself(outline, owner, at)
        makes_call(ours, owner, usual.caller, at)
      } else {
        prove plain.rows[owner].outcome is :called(earlier) and earlier.caller == usual.caller
        if ours.rows[owner].outcome is :called(missed) {
          prove is_as_able(outline, missed.caller, usual.caller, at)
          if outline.entries[owner].deputy is some(deputy)
              and would_answer(outline, deputy)
              and is_handed_over(outline, missed.caller, at) {
            as_able_in_turn(outline, deputy, missed.caller, usual.caller, at)
            makes_call(ours, deputy, usual.caller, at)
          } else {
            makes_call(ours, missed.caller, usual.caller, at)
          }
        }
      }
    }
  }
}

// A call that falls to someone who is as able as its usual caller is made.
proof fn makes_call(ours: Cascade, caller: Int, usual: Int, at: Int) {
  require 0 <= at < ours.rows.size and falls_to(ours.outline, at, ours.rows[at].outcome, caller)
  require is_able(ours.outline, usual, at) and is_as_able(ours.outline, caller, usual, at)
  claim ours.rows[at].outcome is :called(call) and call.caller == caller
  claim every below in ours.outline.entries[at].calls {
    is_as_able(ours.outline, caller, usual, below)
  }
}

proof fn as_able_as_oneself(outline: Outline, caller: Int, at: Int) {
  claim is_as_able(outline, caller, caller, at)
  decreases outline.entries.size - at

  if is_able(outline, caller, at) {
    prove every below in outline.entries[at].calls {
      is_as_able(outline, caller, caller, below)
    } by {
      as_able_as_oneself(outline, caller, below)
    }
  }
}

proof fn as_able_in_turn(outline: Outline, third: Int, second: Int, first: Int, at: Int) {
  require is_as_able(outline, third, second, at), is_as_able(outline, second, first, at)
  claim is_as_able(outline, third, first, at)
  decreases outline.entries.size - at

  if is_able(outline, first, at) {
    prove every below in outline.entries[at].calls { is_as_able(outline, third, first, below) } by {
      as_able_in_turn(outline, third, second, first, below)
    }
  }
}

spec fn dismissed(staff: [Person]) -> [Person] {
  staff.map(person => Person { ..person, is_deputy: false })
}

proof fn same_outline(branch: Branch, top: Int, parent: Int?) {
  claim everyone(without_deputies(branch)) == dismissed(everyone(branch))
  claim parents(without_deputies(branch), top, parent) == parents(branch, top, parent)
  decreases (everyone(branch).size, 0)

  same_list_outline(branch.calls, without_deputies(branch).calls, top)
}

proof fn same_list_outline(calls: [Branch], plain: [Branch], owner: Int) {
  require plain.size == calls.size
    and every at, below in calls { plain[at] == without_deputies(below) }
  claim plain.flat_map(below => everyone(below))
    == dismissed(calls.flat_map(below => everyone(below)))
  claim list_parents(plain, owner) == list_parents(calls, owner)
  decreases (calls.flat_map(below => everyone(below)).size, calls.size)

  if calls.size > 0 {
    before = calls[..calls.size - 1]
    same_list_outline(before, plain[..calls.size - 1], owner)
    same_outline(calls[calls.size - 1], owner + 1 + list_parents(before, owner).size, owner)
  }
}
