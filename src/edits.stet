// The changes that the coordinator can make to the tree. Every Id has to be of someone in it.
import ./people { Id, Languages, Line, Name, Person }
import ./tree { Branch, Plan, unmarked, without_marks }

pub data Details { name: Name, phone: Line, languages: Languages }

// A change that's refused leaves the tree as it was.
pub table Refusal | message: Str {
  own_branch      | "Nobody can be called by themselves, or by someone below them."
  is_head         | "The person at the top isn't on anyone's list."
  already_first   | "They're already first on the list."
  already_last    | "They're already last on the list."
  called_by_head  | "They're already called by the person at the top."
  nobody_before   | "There's nobody before them on the list to put them under."
}

// Whether two records are of the same person, with the same details and mark. Who has their phone
// list is left out, and so is whether they're a deputy, since a move changes those.
pub spec fn is_same(a: Person, b: Person) -> Bool {
  Person { ..a, list_holders: [], is_deputy: false }
    == Person { ..b, list_holders: [], is_deputy: false }
}

// How many times a person is in the tree.
pub spec fn times_in(plan: Plan, who: Person) -> Int {
  if plan.head is some(head) { times_in_branch(head, who) } else { 0 }
}

pub spec fn times_in_branch(branch: Branch, who: Person) -> Int {
  (if is_same(branch.person, who) { 1 } else { 0 })
    + branch.calls.sum(below => times_in_branch(below, who))
}

// Nobody is lost, repeated or altered.
pub spec fn same_staff(a: Plan, b: Plan) -> Bool {
  every who: Person { times_in(a, who) == times_in(b, who) }
}

pub spec fn new_person(id: Id, details: Details) -> Person {
  Person { id, name: details.name, phone: details.phone, languages: details.languages }
}

// Adds a person at the end of the caller's list. With no caller, they're the first in the tree.
pub fn add(edit plan: Plan, caller: Id?, details: Details) -> Id {
  require (caller is none) == (plan.head is none)
  claim every who: Person {
    times_in(plan, who)
      == times_in(old plan, who) + if is_same(who, new_person(result, details)) { 1 } else { 0 }
  }

  id = unused_id(plan)
  Details { name, phone, languages } = details
  added = Branch { person: Person { id, name, phone, languages } }
  if caller is some(above) {
    adopt(edit plan, end_of_list(plan, above), added)
  } else {
    plan.head = added
  }

  id
}

pub fn set_details(edit plan: Plan, id: Id, details: Details) {
  Details { name, phone, languages } = details
  change(edit plan, id, person => person = Person { ..person, name, phone, languages })
}

pub fn toggle_unreachable(edit plan: Plan, id: Id) {
  change(edit plan, id, person => person.is_unreachable = not person.is_unreachable)
}

pub fn clear_marks(edit plan: Plan) {
  claim plan == without_marks(old plan)

  if edit plan.head is some(head) { unmark(edit head) }
}

fn unmark(edit branch: Branch) {
  claim branch == unmarked(old branch)

  branch.person.is_unreachable = false
  for at in 0..branch.calls.size { unmark(edit branch.calls[at]) }
  prove every at, below in branch.calls { below == unmarked((old branch).calls[at]) }
}

// Notes whether `holder` has the phone list of `owner`.
pub fn toggle_list(edit plan: Plan, owner: Id, holder: Id) {
  change(edit plan, owner, person => {
    edit holders = person.list_holders
    if holders.find(holder) is some(at) { _ = holders.remove(at) } else { holders.push(holder) }
  })
}

// Makes a person their caller's deputy, in place of any other, or ends that if they already are.
pub fn toggle_deputy(edit plan: Plan, id: Id) {
  Spot { caller, position } = spot_of(plan, id)
  change_branch(edit plan, caller, branch => {
    is_named = not branch.calls[position].person.is_deputy
    for at, edit below in branch.calls { below.person.is_deputy = is_named and at == position }
    if is_named { branch.person.list_holders.push_unique(id) }
  })
}

// Puts a person, with everyone below them, at the end of a caller's list. If that's the caller
// they had, only the order changes.
pub fn move_under(edit plan: Plan, id: Id, caller: Id) {
  claim same_staff(plan, old plan)

  if search(branch_of(plan, id), caller) is not none { fail Refusal.own_branch }
  is_same_caller = spot_of(plan, id).caller == caller
  moved = detach(edit plan, id)
  spot = end_of_list(plan, caller)
  if is_same_caller { attach(edit plan, spot, [moved]) } else { adopt(edit plan, spot, moved) }
}

// Puts a person under whoever is before them on their caller's list.
pub fn move_in(edit plan: Plan, id: Id) {
  claim same_staff(plan, old plan)

  spot = spot_of(plan, id)
  if spot.position == 0 { fail Refusal.nobody_before }
  caller = branch_of(plan, spot.caller).calls[spot.position - 1].person.id
  move_under(edit plan, id, caller)
}

// Puts a person on their caller's caller's list, straight after their old caller.
pub fn move_out(edit plan: Plan, id: Id) {
  claim same_staff(plan, old plan)

  spot = spot_of(plan, id)
  above = spot_of(plan, spot.caller) catch _ { fail Refusal.called_by_head }
  moved = detach(edit plan, id)
  adopt(edit plan, Spot { ..above, position: above.position + 1 }, moved)
}

pub fn call_earlier(edit plan: Plan, id: Id) {
  claim same_staff(plan, old plan)

  Spot { caller, position } = spot_of(plan, id)
  if position == 0 { fail Refusal.already_first }
  moved = detach(edit plan, id)
  attach(edit plan, Spot { caller, position: position - 1 }, [moved])
}

pub fn call_later(edit plan: Plan, id: Id) {
  claim same_staff(plan, old plan)

  Spot { caller, position } = spot_of(plan, id)
  if position + 1 == branch_of(plan, caller).calls.size { fail Refusal.already_last }
  moved = detach(edit plan, id)
  attach(edit plan, Spot { caller, position: position + 1 }, [moved])
}

// The old head becomes the new head's first call.
pub fn make_head(edit plan: Plan, id: Id) {
  claim same_staff(plan, old plan)

  var head = detach(edit plan, id)
  head.person.is_deputy = false
  old_head = replace(edit plan.head, head) else panic("a tree with people in it has a head")
  adopt(edit plan, Spot { caller: id, position: 0 }, old_head)
}

// The person's calls take their place on their caller's list. If it's the head that goes, their
// deputy takes over, or else their first call, and makes the head's other calls before their own.
pub fn remove(edit plan: Plan, id: Id) {
  claim every who: Person {
    who.id == id or times_in(plan, who) == times_in(old plan, who)
  }

  if plan.head is some(head) and head.person.id == id {
    var calls = head.calls
    if calls.is_empty() {
      plan.head = none
    } else {
      var heir = calls.remove(calls.find_where(below => below.person.is_deputy) else 0)
      heir.person.is_deputy = false
      spot = Spot { caller: heir.person.id, position: 0 }
      plan.head = heir
      adopt_all(edit plan, spot, calls)
    }
  } else {
    {
      spot = spot_of(plan, id)
      removed = detach(edit plan, id)
      adopt_all(edit plan, spot, removed.calls)
    } catch _ {
      panic("only the head has no caller")
    }
  }

  // The id may be used again, and a newcomer mustn't be thought to have these lists.
  if edit plan.head is some(head) { take_back_lists(edit head, id) }
}

fn take_back_lists(edit branch: Branch, id: Id) {
  claim every who: Person {
    times_in_branch(branch, who) == times_in_branch(old branch, who)
  }

  branch.person.list_holders.retain(holder => holder != id)
  for edit below in branch.calls { take_back_lists(edit below, id) }
}

// A place on a caller's list.
data Spot { caller: Id, position: Size }

fn end_of_list(plan: Plan, caller: Id) -> Spot {
  Spot { caller, position: branch_of(plan, caller).calls.size }
}

fn adopt(edit plan: Plan, spot: Spot, take below: Branch) { adopt_all(edit plan, spot, [below]) }

// A caller is given the phone list of anyone who's put under them. Nobody joins a list as a deputy.
fn adopt_all(edit plan: Plan, spot: Spot, take calls: List<Branch>) {
  claim every who: Person {
    times_in(plan, who)
      == times_in(old plan, who) + (old calls).sum(below => times_in_branch(below, who))
  }

  for edit below in calls {
    below.person.list_holders.push_unique(spot.caller)
    below.person.is_deputy = false
  }

  attach(edit plan, spot, calls)
}

fn attach(edit plan: Plan, spot: Spot, take calls: List<Branch>) {
  edit head = plan.head else panic("the tree is empty")
  if not attach_within(edit head, spot, edit calls) { panic("the caller isn't in the tree") }
}

// Returns whether the spot is in this branch. If so, it takes the calls.
fn attach_within(edit branch: Branch, spot: Spot, edit calls: List<Branch>) -> Bool {
  claim if not result { branch == old branch and calls == old calls }
  claim if result {
    every who: Person {
      times_in_branch(branch, who)
        == times_in_branch(old branch, who) + (old calls).sum(below => times_in_branch(below, who))
    }
  }

  if branch.person.id == spot.caller {
    later = branch.calls.split_off(spot.position)
    branch.calls.append(replace(edit calls, []))
    branch.calls.append(later)
    return true
  }

  for edit below in branch.calls {
    if attach_within(edit below, spot, edit calls) { return true }
  }

  false
}

// Takes a person off their caller's list, with everyone below them.
fn detach(edit plan: Plan, id: Id) -> Branch {
  edit head = plan.head else panic("the tree is empty")
  detach_within(edit head, id) else fail Refusal.is_head
}

fn detach_within(edit branch: Branch, id: Id) -> Branch? {
  claim if result is some(taken) {
    taken.person.id == id and every who: Person {
      times_in_branch(branch, who) + times_in_branch(taken, who) == times_in_branch(old branch, who)
    }
  } else {
    branch == old branch
  }

  for at in 0..branch.calls.size {
    if branch.calls[at].person.id == id { return branch.calls.remove(at) }
    if detach_within(edit branch.calls[at], id) is some(taken) { return taken }
  }

  none
}

fn spot_of(plan: Plan, id: Id) -> Spot {
  search_spot(plan.head else panic("the tree is empty"), id) else fail Refusal.is_head
}

fn search_spot(branch: Branch, id: Id) -> Spot? {
  for position, below in branch.calls {
    if below.person.id == id { return Spot { caller: branch.person.id, position } }
    if search_spot(below, id) is some(spot) { return spot }
  }

  none
}

fn branch_of(plan: Plan, id: Id) -> read Branch {
  search(plan.head else panic("the tree is empty"), id) else panic("they aren't in the tree")
}

fn search(branch: Branch, id: Id) -> read Branch? {
  if branch.person.id == id { return branch }
  for below in branch.calls {
    if search(below, id) is some(found) { return found }
  }

  none
}

fn unused_id(plan: Plan) -> Id {
  var used = Set<Id>(), next = 1
  if plan.head is some(head) { collect_ids(head, edit used) }
  while used.has(Id(next)) { next += 1 }
  Id(next)
}

fn collect_ids(branch: Branch, edit ids: Set<Id>) {
  ids.add(branch.person.id)
  for below in branch.calls { collect_ids(below, edit ids) }
}

// `apply` gets only the person, so it can't change who calls whom.
fn change(edit plan: Plan, id: Id, apply: fn(edit Person)) {
  change_branch(edit plan, id, branch => apply(edit branch.person))
}

fn change_branch(edit plan: Plan, id: Id, apply: fn(edit Branch)) {
  edit head = plan.head else panic("the tree is empty")
  if not change_within(edit head, id, apply) { panic("they aren't in the tree") }
}

fn change_within(edit branch: Branch, id: Id, apply: fn(edit Branch)) -> Bool {
  if branch.person.id == id {
    apply(edit branch)
    return true
  }

  for edit below in branch.calls {
    if change_within(edit below, id, apply) { return true }
  }

  false
}
