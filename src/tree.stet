// The plan: who calls whom, in what order, and how long a call takes.
import ./people { Person }

// A person, and the people that they call, in order.
pub data Branch { person: Person, calls: List<Branch> = [] }

pub type Minutes = Int where 1 <= it <= 999

pub data Timing { answered: Minutes = 3, missed: Minutes = 1 }

// `head` is the person who has the news first. There's none until someone has been added.
pub data Plan { head: Branch? = none, timing: Timing = Timing {} }

// The people in a branch, in the order of an outline.
pub spec fn everyone(branch: Branch) -> [Person] {
  [branch.person] + branch.calls.flat_map(below => everyone(below))
}
