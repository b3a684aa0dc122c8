// The plan: who calls whom, in what order, and how long a call takes.
import ./people { Person, can_call }

// A person, and the people that they call, in order.
pub data Branch { person: Person, calls: List<Branch> = [] }

pub type Minutes = Int where 1 <= it <= 999

pub data Timing { answered: Minutes = 3, missed: Minutes = 1 }

// `head` is the person who has the news first. There's none until someone has been added.
pub data Plan { head: Branch? = none, timing: Timing = Timing {} }

// The people in a branch, in the order of an outline.
pub spec fn everyone(branch: Branch) -> [Person] {
  [branch.person] + branch.calls.flat_map(below => everyone(below))
}

// For each person in `everyone(branch)`, the place in the outline of the person whose list they're
// on. The branch itself is at `top`, on the list of `parent`.
pub spec fn parents(branch: Branch, top: Int, parent: Int?) -> [Int?] {
  [parent] + list_parents(branch.calls, top)
}

pub spec fn list_parents(calls: [Branch], owner: Int) -> [Int?] {
  if calls.size == 0 { return [] }
  before = list_parents(calls[..calls.size - 1], owner)
  before + parents(calls[calls.size - 1], owner + 1 + before.size, owner)
}

pub spec fn all_answer(branch: Branch) -> Bool {
  not branch.person.is_unreachable and every below in branch.calls { all_answer(below) }
}

// The same branch, with nobody marked as unreachable.
pub spec fn unmarked(branch: Branch) -> Branch {
  claim all_answer(result)

  Branch {
    person: Person { ..branch.person, is_unreachable: false },
    calls: branch.calls.map(below => unmarked(below)),
  }
}

pub spec fn without_marks(plan: Plan) -> Plan {
  Plan { ..plan, head: if plan.head is some(head) { unmarked(head) } else { none } }
}

// The same branch, with the same phone lists but no deputies.
pub spec fn without_deputies(branch: Branch) -> Branch {
  Branch {
    person: Person { ..branch.person, is_deputy: false },
    calls: branch.calls.map(below => without_deputies(below)),
  }
}

// How long a branch takes when everyone answers, in calls, from when its top person hears.
pub spec fn rounds(branch: Branch) -> Int {
  claim result >= 0

  list_rounds(branch.person, branch.calls)
}

pub spec fn list_rounds(caller: Person, calls: [Branch]) -> Int {
  claim result >= 0

  if calls.size == 0 { return 0 }
  last = calls[calls.size - 1]
  before = list_rounds(caller, calls[..calls.size - 1])
  if can_call(caller, last.person) {
    max(before, calls_made(caller, calls) + rounds(last))
  } else {
    before
  }
}

pub spec fn calls_made(caller: Person, calls: [Branch]) -> Int {
  calls.count(below => can_call(caller, below.person))
}
