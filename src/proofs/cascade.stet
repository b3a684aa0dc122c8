// What the proofs need to know while the turns are being given.
part of cascade

// The owner of the list has had a turn. If they're unreachable, so has their deputy, or it's next.
spec fn is_ready(cascade: Cascade, owner: Int, at: Int) -> Bool {
  entry = cascade.outline.entries.get(owner) else return false
  cascade.turns.has(owner)
    and if entry.person.is_unreachable and entry.deputy is some(deputy) {
      deputy == at or cascade.turns.has(deputy)
    }
}

// Later turns change nothing about earlier ones.
spec fn extends(before: Cascade, after: Cascade) -> Bool {
  identical(after.outline, before.outline)
    and after.timing == before.timing
    and every at in before.turns { after.turns.has(at) and after.rows[at] == before.rows[at] }
}

// The new turns are those of the rows in `list`, apart from `skipped`, and of everyone below them.
spec fn spreads(
  outline: Outline,
  before: [Size],
  after: [Size],
  list: [Size],
  skipped: Size?,
) -> Bool {
  every at, entry in outline.entries {
    after.has(at)
      == (before.has(at)
        or (list.has(at) and at != skipped)
        or (entry.parent is some(owner) and after.has(owner) and not before.has(owner)))
  }
}

proof fn all_have_turns(outline: Outline, turns: [Size], at: Int) {
  require 0 <= at < outline.entries.size
    and spreads(outline, [head_row], turns, outline.entries[head_row].calls, none)
  claim turns.has(at)
  decreases at

  if outline.entries[at].parent is some(owner) { all_have_turns(outline, turns, owner) }
}

// Everyone in the branch of the row `owner` answers, and that person has made no calls yet.
spec fn is_plain(cascade: Cascade, owner: Int) -> Bool {
  entry = cascade.outline.entries.get(owner) else return false
  all_answer(entry.branch)
    and if cascade.rows[owner].heard_at() is some(heard) { cascade.free_at[owner] == heard }
}

// What such a branch does to the times. `length` is in calls.
spec fn adds_time(before: Cascade, after: Cascade, owner: Int, length: Int) -> Bool {
  if is_plain(before, owner) {
    after.finish
        == (if before.rows[owner].heard_at() is some(heard) {
          max(before.finish, heard + before.timing.answered * length)
        } else {
          before.finish
        })
      and every at in before.turns {
        at == owner or after.free_at.get(at) == before.free_at.get(at)
      }
  } else {
    true
  }
}

proof fn scaled_max(minutes: Int, so_far: Int, made: Int, length: Int) {
  require minutes > 0
  claim minutes * max(so_far, made + length)
    == max(minutes * so_far, minutes * made + minutes * length)
}
