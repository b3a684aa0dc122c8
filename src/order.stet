// Automatic ordering. Each caller first calls the person whose branch takes longest to finish.
import ./cascade { Cascade }
import ./people { Person, can_call }
import ./tree { Branch, Plan, Timing, calls_made, list_rounds, rounds, unmarked }

part proofs/order

// The same people call the same people, though each list may be in another order.
pub spec fn same_tree(a: Branch, b: Branch) -> Bool {
  a.person == b.person and same_calls(a.calls, b.calls)
}

pub spec fn same_calls(a: [Branch], b: [Branch]) -> Bool {
  if a.size == 0 { return b.size == 0 }
  any at in 0..b.size {
    same_tree(a[a.size - 1], b[at]) and same_calls(a[..a.size - 1], b.without(at))
  }
}

pub spec fn is_longest_first(branch: Branch) -> Bool {
  is_descending(branch.calls) and every below in branch.calls { is_longest_first(below) }
}

pub spec fn is_descending(calls: [Branch]) -> Bool {
  every later in 0..calls.size {
    every earlier in 0..later { rounds(calls[earlier]) >= rounds(calls[later]) }
  }
}

pub fn order_calls(edit plan: Plan) {
  // Only the order changes.
  claim plan.timing == (old plan).timing
  claim if (old plan).head is some(before) {
    plan.head is some(head) and same_tree(head, before)
  } else {
    plan.head is none
  }

  claim if plan.head is some(head) { is_longest_first(head) }

  if edit plan.head is some(head) { order_branch(edit head) }
}

// When everyone answers, no other order of the same tree finishes sooner than the one that
// `order_calls` leaves, whoever was marked when it ran.
pub proof fn no_order_is_faster(ordered: Branch, other: Branch, timing: Timing) {
  require is_longest_first(ordered), same_tree(ordered, other)
  claim if Cascade.new(Plan { head: unmarked(ordered), timing }) returns ours
      and Cascade.new(Plan { head: unmarked(other), timing }) returns theirs {
    ours.finish <= theirs.finish
  }

  longest_first_is_fastest(ordered, other)

  // Clearing the marks changes the length of neither tree.
  marks_keep_rounds(ordered)
  marks_keep_rounds(other)
}

// How long a branch takes depends on its own order, so this works from the bottom up. The sort is
// stable, which keeps the coordinator's order wherever two branches take equally long.
fn order_branch(edit branch: Branch) {
  claim same_tree(branch, old branch) and is_longest_first(branch)

  for at in 0..branch.calls.size { order_branch(edit branch.calls[at]) }

  spec unsorted = branch.calls
  branch.calls.sort_by(below => -count_rounds(below))
  proof shuffle_keeps_calls(branch.calls, unsorted, (old branch).calls)
}

// How long the branch takes when everyone answers, in calls, from when its top person hears.
fn count_rounds(branch: Branch) -> Int {
  claim result == rounds(branch)

  var made = 0, longest = 0
  for done, below in branch.calls {
    invariant made == calls_made(branch.person, branch.calls[..done])

    if branch.person.can_phone(below.person) {
      made += 1
      longest = max(longest, made + count_rounds(below))
    }
  }

  longest
}
