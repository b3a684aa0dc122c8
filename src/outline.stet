// The tree laid out in rows: each person, and then everyone below them.
import ./people { Person }
import ./tree { Branch, Plan, everyone, list_parents, parents }

// The row of the person at the top of the tree.
pub const head_row = 0

// `parent` is the row of the person whose list they're on, and `calls` are the rows on their own.
pub data Entry {
  person: Person,
  parent: Size?,
  calls: List<Size> = [],
  deputy: Size? = none,
  branch: ProofOnly<Branch>,
}

pub type Outline { pub readonly entries: List<Entry> }
  claim every at, entry in @entries {
    if entry.parent is some(owner) {
      owner < at and @entries[owner].calls.has(at)
    } else {
      at == head_row
    }
  }

  claim every at in 0..@entries.size { has_own_list(@entries, at) }

// The row has its branch's calls, in order, and the deputy among them.
pub spec fn has_own_list(entries: [Entry], owner: Int) -> Bool {
  entry = entries.get(owner) else return false
  entry.person == entry.branch.person and has_calls(entries, owner, entry.branch.calls)
}

pub spec fn has_calls(entries: [Entry], owner: Int, calls: [Branch]) -> Bool {
  entry = entries.get(owner) else return false
  entry.calls.size == calls.size
    and (every place, at in entry.calls {
      owner < at < entries.size
        and entries[at].parent == owner
        and entries[at].branch == calls[place]
        and every earlier in 0..place { entry.calls[earlier] < at }
    })
    and if entry.deputy is some(deputy) {
      entry.calls.has(deputy) and entries.get(deputy)?.person.is_deputy == true
    } else {
      every below in calls { not below.person.is_deputy }
    }
}

pub fn Outline.new(plan: Plan) -> Outline {
  claim if plan.head is some(head) {
    result.entries.map(entry => entry.person) == everyone(head)
      and parent_rows(result.entries) == parents(head, head_row, none)
      and result.entries[head_row].branch == head
  } else {
    result.entries.is_empty()
  }

  var entries = List<Entry>()
  if plan.head is some(head) { add_branch(edit entries, head, none) }
  Outline { entries }
}

spec fn parent_rows(entries: [Entry]) -> [Int?] { entries.map(entry => entry.parent) }

fn add_branch(edit entries: List<Entry>, branch: Branch, parent: Size?) {
  spec top = (old entries).size
  claim entries.size > top and entries[..top] == old entries
  claim entries.map(entry => entry.person)
    == (old entries).map(entry => entry.person) + everyone(branch)
  claim parent_rows(entries) == parent_rows(old entries) + parents(branch, top, parent)
  claim entries[top].branch == branch and entries[top].parent == parent
  claim every at in top..entries.size { has_own_list(entries, at) }
  claim every at in top + 1..entries.size { is_listed(entries, top, at) }

  owner = entries.size
  entries.push(Entry { person: branch.person, parent, branch: proof_only(branch) })
  for done, below in branch.calls {
    invariant entries.size > owner and entries[..owner] == old entries
    invariant entries.map(entry => entry.person)
      == (old entries).map(entry => entry.person)
        + [branch.person]
        + branch.calls[..done].flat_map(each => everyone(each))
    invariant parent_rows(entries)
      == parent_rows(old entries) + [parent] + list_parents(branch.calls[..done], owner)
    invariant entries[owner].branch == branch
      and entries[owner].person == branch.person
      and entries[owner].parent == parent
    invariant has_calls(entries, owner, branch.calls[..done])
    invariant every row in owner + 1..entries.size { has_own_list(entries, row) }
    invariant every row in owner + 1..entries.size { is_listed(entries, owner, row) }

    at = entries.size
    add_branch(edit entries, below, owner)
    entries[owner].calls.push(at)
    if below.person.is_deputy { entries[owner].deputy = at }
  }
}

// The row `at` is on the list of its parent, which is no higher than `top`.
spec fn is_listed(entries: [Entry], top: Int, at: Int) -> Bool {
  owner = entries.get(at)?.parent else return false
  top <= owner < at and entries[owner].calls.has(at)
}
