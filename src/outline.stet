// The tree laid out in rows: each person, and then everyone below them.
import ./people { Person }
import ./tree { Branch, Plan, everyone, parents }

// `parent` is the row of the person whose list they're on, and `calls` are the rows on their own.
pub data Entry {
  person: Person,
  parent: Size?,
  calls: List<Size> = [],
  deputy: Size? = none,
  branch: ProofOnly<Branch>,
}

pub type Outline { pub readonly entries: List<Entry> }
  claim every at, entry in @entries {
    if entry.parent is some(owner) { owner < at and @entries[owner].calls.has(at) } else { at == 0 }
  }

  claim every at in 0..@entries.size { has_own_list(@entries, at) }

// The row has its branch's calls, in order, and the deputy among them.
pub spec fn has_own_list(entries: [Entry], owner: Int) -> Bool {
  entry = entries.get(owner) else return false
  entry.person == entry.branch.person
    and entry.calls.size == entry.branch.calls.size
    and (every place, at in entry.calls {
      owner < at < entries.size
        and entries[at].parent == owner
        and entries[at].branch == entry.branch.calls[place]
        and every earlier in 0..place { entry.calls[earlier] < at }
    })
    and if entry.deputy is some(deputy) {
      entry.calls.has(deputy) and entries.get(deputy)?.person.is_deputy == true
    } else {
      every below in entry.branch.calls { not below.person.is_deputy }
    }
}

pub fn Outline.new(plan: Plan) -> Outline {
  claim if plan.head is some(head) {
    result.entries.map(entry => entry.person) == everyone(head)
      and parent_rows(result.entries) == parents(head, 0, none)
      and result.entries[0].branch == head
  } else {
    result.entries.is_empty()
  }

  var entries = List<Entry>()
  if plan.head is some(head) { add_branch(edit entries, head, none) }
  Outline { entries }
}

spec fn parent_rows(entries: [Entry]) -> [Int?] { entries.map(entry => entry.parent) }

fn add_branch(edit entries: List<Entry>, branch: Branch, parent: Size?) {
  owner = entries.size
  entries.push(Entry { person: branch.person, parent, branch: proof_only(branch) })
  for below in branch.calls {
    at = entries.size
    add_branch(edit entries, below, owner)
    entries[owner].calls.push(at)
    if below.person.is_deputy { entries[owner].deputy = at }
  }
}
