// Automatic ordering. Each caller first calls the person whose branch takes longest to finish.
import ./tree { Branch, Plan }

pub fn order_calls(edit plan: Plan) {
  if edit plan.head is some(head) { order_branch(edit head) }
}

// How long a branch takes depends on its own order, so this works from the bottom up. The sort is
// stable, which keeps the coordinator's order wherever two branches take equally long.
fn order_branch(edit branch: Branch) {
  for edit below in branch.calls { order_branch(edit below) }
  branch.calls.sort_by(below => -count_rounds(below))
}

// How long the branch takes when everyone answers, in calls, from when its top person hears.
fn count_rounds(branch: Branch) -> Int {
  var made = 0, longest = 0
  for below in branch.calls {
    if branch.person.shares_language(below.person) {
      made += 1
      longest = max(longest, made + count_rounds(below))
    }
  }

  longest
}
