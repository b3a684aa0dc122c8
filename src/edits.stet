// The changes that the coordinator can make to the tree. Every Id has to be of someone in it.
import ./people { Id, Languages, Line, Name, Person }
import ./tree { Branch, Plan }

pub data Details { name: Name, phone: Line, languages: Languages }

// A change that's refused leaves the tree as it was.
pub table Refusal | message: Str {
  own_branch      | "Nobody can be called by themselves, or by someone below them."
  is_head         | "The person at the top isn't on anyone's list."
  already_first   | "They're already first on the list."
  already_last    | "They're already last on the list."
  called_by_head  | "They're already called by the person at the top."
  nobody_before   | "There's nobody before them on the list to put them under."
}

// Adds a person at the end of the caller's list. With no caller, they're the first in the tree.
pub fn add(edit plan: Plan, caller: Id?, details: Details) -> Id {
  require (caller is none) == (plan.head is none)

  id = unused_id(plan)
  Details { name, phone, languages } = details
  added = Branch { person: Person { id, name, phone, languages } }
  if caller is some(above) {
    change(edit plan, above, branch => adopt(edit branch, branch.calls.size, added))
  } else {
    plan.head = added
  }

  id
}

pub fn set_details(edit plan: Plan, id: Id, details: Details) {
  Details { name, phone, languages } = details
  change(edit plan, id, branch => branch.person = Person {
    ..branch.person,
    name,
    phone,
    languages,
  })
}

pub fn toggle_unreachable(edit plan: Plan, id: Id) {
  change(edit plan, id, branch => branch.person.is_unreachable = not branch.person.is_unreachable)
}

pub fn clear_marks(edit plan: Plan) {
  change_everyone(edit plan, person => person.is_unreachable = false)
}

// Notes whether `holder` has the phone list of `owner`.
pub fn toggle_list(edit plan: Plan, owner: Id, holder: Id) {
  change(edit plan, owner, branch => {
    edit holders = branch.person.list_holders
    if holders.find(holder) is some(at) { _ = holders.remove(at) } else { holders.push(holder) }
  })
}

// Puts a person, with everyone below them, at the end of another caller's list.
pub fn move_under(edit plan: Plan, id: Id, caller: Id) {
  if search(branch_of(plan, id), caller) is not none { fail Refusal.own_branch }
  moved = detach(edit plan, spot_of(plan, id))
  change(edit plan, caller, branch => adopt(edit branch, branch.calls.size, moved))
}

// Puts a person under whoever is before them on their caller's list.
pub fn move_in(edit plan: Plan, id: Id) {
  spot = spot_of(plan, id)
  if spot.position == 0 { fail Refusal.nobody_before }
  caller = branch_of(plan, spot.caller).calls[spot.position - 1].person.id
  move_under(edit plan, id, caller)
}

// Puts a person on their caller's caller's list, straight after their old caller.
pub fn move_out(edit plan: Plan, id: Id) {
  spot = spot_of(plan, id)
  above = spot_of(plan, spot.caller) catch _ { fail Refusal.called_by_head }
  moved = detach(edit plan, spot)
  change(edit plan, above.caller, branch => adopt(edit branch, above.position + 1, moved))
}

pub fn call_earlier(edit plan: Plan, id: Id) {
  Spot { caller, position } = spot_of(plan, id)
  if position == 0 { fail Refusal.already_first }
  change(edit plan, caller, branch => branch.calls.swap(position - 1, position))
}

pub fn call_later(edit plan: Plan, id: Id) {
  Spot { caller, position } = spot_of(plan, id)
  if position + 1 == branch_of(plan, caller).calls.size { fail Refusal.already_last }
  change(edit plan, caller, branch => branch.calls.swap(position, position + 1))
}

// The old head becomes the new head's first call.
pub fn make_head(edit plan: Plan, id: Id) {
  var head = detach(edit plan, spot_of(plan, id))
  adopt(edit head, 0, plan.head.take() else panic("a tree with people in it has a head"))
  plan.head = head
}

// The person's calls take their place on their caller's list. If it's the head that goes, their
// first call takes over, and makes the head's other calls before their own.
pub fn remove(edit plan: Plan, id: Id) {
  if plan.head is some(head) and head.person.id == id {
    var calls = head.calls
    plan.head = if calls.is_empty() { none } else { calls.remove(0) }
    if edit plan.head is some(heir) { adopt_all(edit heir, 0, calls) }
  } else {
    spot = spot_of(plan, id) catch _ { panic("only the head has no caller") }
    removed = detach(edit plan, spot)
    change(edit plan, spot.caller, branch => adopt_all(edit branch, spot.position, removed.calls))
  }

  // The id may be used again, and a newcomer mustn't be thought to have these lists.
  change_everyone(edit plan, person => person.list_holders.retain(holder => holder != id))
}

// A caller is given the phone list of anyone who's put under them.
fn adopt(edit caller: Branch, position: Size, take below: Branch) {
  below.person.list_holders.push_unique(caller.person.id)
  caller.calls.insert(position, below)
}

fn adopt_all(edit caller: Branch, position: Size, calls: [Branch]) {
  for offset, below in calls { adopt(edit caller, position + offset, below) }
}

// A place on a caller's list.
data Spot { caller: Id, position: Size }

fn detach(edit plan: Plan, spot: Spot) -> Branch {
  var detached: Branch? = none
  change(edit plan, spot.caller, branch => detached = branch.calls.remove(spot.position))
  detached else panic("the caller is in the tree")
}

fn spot_of(plan: Plan, id: Id) -> Spot {
  search_spot(plan.head else panic("the tree is empty"), id) else fail Refusal.is_head
}

fn search_spot(branch: Branch, id: Id) -> Spot? {
  for position, below in branch.calls {
    if below.person.id == id { return Spot { caller: branch.person.id, position } }
    if search_spot(below, id) is some(spot) { return spot }
  }

  none
}

fn branch_of(plan: Plan, id: Id) -> read Branch {
  search(plan.head else panic("the tree is empty"), id) else panic("they aren't in the tree")
}

fn search(branch: Branch, id: Id) -> read Branch? {
  if branch.person.id == id { return branch }
  for below in branch.calls {
    if search(below, id) is some(found) { return found }
  }

  none
}

fn unused_id(plan: Plan) -> Id {
  var used = Set<Id>(), next = 1
  if plan.head is some(head) { collect_ids(head, edit used) }
  while used.has(Id(next)) { next += 1 }
  Id(next)
}

fn collect_ids(branch: Branch, edit ids: Set<Id>) {
  ids.add(branch.person.id)
  for below in branch.calls { collect_ids(below, edit ids) }
}

fn change(edit plan: Plan, id: Id, apply: fn(edit Branch)) {
  edit head = plan.head else panic("the tree is empty")
  if not change_within(edit head, id, apply) { panic("they aren't in the tree") }
}

fn change_within(edit branch: Branch, id: Id, apply: fn(edit Branch)) -> Bool {
  if branch.person.id == id {
    apply(edit branch)
    return true
  }

  for edit below in branch.calls {
    if change_within(edit below, id, apply) { return true }
  }

  false
}

fn change_everyone(edit plan: Plan, apply: fn(edit Person)) {
  if edit plan.head is some(head) { change_people(edit head, apply) }
}

fn change_people(edit branch: Branch, apply: fn(edit Person)) {
  apply(edit branch.person)
  for edit below in branch.calls { change_people(edit below, apply) }
}
