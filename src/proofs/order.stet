// Why calling the longest branch first is fastest.
//
// If a caller has k branches that each take at least n rounds, one of them is called kth or later,
// so the list takes at least k + n rounds in any order. Longest first takes exactly that, for some
// n. And by induction, another order of the same tree has at least as many such branches.
part of order

// How many of the calls that can be made start a branch of at least `least` rounds.
spec fn long_calls(caller: Person, calls: [Branch], least: Int) -> Int {
  calls.count(below => can_call(caller, below.person) and rounds(below) >= least)
}

proof fn long_calls_take_time(caller: Person, calls: [Branch], least: Int) {
  claim long_calls(caller, calls, least) <= calls_made(caller, calls)
  claim if long_calls(caller, calls, least) > 0 {
    list_rounds(caller, calls) >= long_calls(caller, calls, least) + least
  }

  if calls.size > 0 { long_calls_take_time(caller, calls[..calls.size - 1], least) }
}

// The length of a branch that finishes last.
spec fn bottleneck(caller: Person, calls: [Branch]) -> Int {
  if calls.size == 0 { return 0 }
  before = calls[..calls.size - 1]
  if list_rounds(caller, calls) == list_rounds(caller, before) {
    bottleneck(caller, before)
  } else {
    rounds(calls[calls.size - 1])
  }
}

proof fn descending_wastes_nothing(caller: Person, calls: [Branch]) {
  require is_descending(calls)

  spec least = bottleneck(caller, calls)
  claim list_rounds(caller, calls) == 0
    or (long_calls(caller, calls, least) > 0
      and list_rounds(caller, calls) <= long_calls(caller, calls, least) + least)

  if calls.size > 0 { descending_wastes_nothing(caller, calls[..calls.size - 1]) }
}

proof fn no_fewer_long_calls(caller: Person, best: [Branch], other: [Branch], least: Int) {
  require same_calls(best, other)
  require every a in best {
    every b in other {
      if same_tree(a, b) { rounds(a) <= rounds(b) }
    }
  }

  claim long_calls(caller, best, least) <= long_calls(caller, other, least)

  if best.size > 0 {
    before = best[..best.size - 1]
    prove every at in 0..other.size {
      if same_tree(best[best.size - 1], other[at]) and same_calls(before, other.without(at)) {
        long_calls(caller, best, least) <= long_calls(caller, other, least)
      }
    } by {
      no_fewer_long_calls(caller, before, other.without(at), least)
    }
  }
}

proof fn longest_first_is_fastest(best: Branch, other: Branch) {
  require is_longest_first(best), same_tree(best, other)
  claim rounds(best) <= rounds(other)

  prove every a in best.calls {
    every b in other.calls {
      if same_tree(a, b) { rounds(a) <= rounds(b) }
    }
  } by {
    longest_first_is_fastest(a, b)
  }

  least = bottleneck(best.person, best.calls)
  descending_wastes_nothing(best.person, best.calls)
  no_fewer_long_calls(best.person, best.calls, other.calls, least)
  long_calls_take_time(best.person, other.calls, least)
}

// Reordering each branch, and then the list of them, leaves the same calls.
proof fn shuffle_keeps_calls(shuffled: [Branch], inner: [Branch], original: [Branch]) {
  require is_permutation(shuffled, inner), inner.size == original.size
  require every at in 0..inner.size { same_tree(inner[at], original[at]) }
  claim same_calls(shuffled, original)

  if shuffled.size > 0 {
    last = shuffled[shuffled.size - 1]
    before = shuffled[..shuffled.size - 1]
    if inner.find_where(below => identical(below, last)) is some(at) {
      shuffle_keeps_calls(before, inner.without(at), original.without(at))
    }
  }
}

proof fn marks_keep_rounds(branch: Branch) {
  claim rounds(unmarked(branch)) == rounds(branch)

  prove every below in branch.calls { rounds(unmarked(below)) == rounds(below) } by {
    marks_keep_rounds(below)
  }

  marks_keep_list_rounds(
    branch.person,
    branch.calls,
    unmarked(branch).person,
    unmarked(branch).calls,
  )
}

proof fn marks_keep_list_rounds(
  caller: Person,
  calls: [Branch],
  cleared: Person,
  others: [Branch],
) {
  require calls.size == others.size
  require every at in 0..calls.size {
    rounds(others[at]) == rounds(calls[at])
      and can_call(cleared, others[at].person) == can_call(caller, calls[at].person)
  }

  claim calls_made(cleared, others) == calls_made(caller, calls)
  claim list_rounds(cleared, others) == list_rounds(caller, calls)

  if calls.size > 0 {
    marks_keep_list_rounds(caller, calls[..calls.size - 1], cleared, others[..calls.size - 1])
  }
}
