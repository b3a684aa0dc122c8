import ./people { Language }
import ./testing/samples { Draw, drawn_with_deputies, plan_of, shape }
import ./tree { Timing }

const office = "Ann\n  Bo\n    Cy\n    Di\n  Ed\n    Flo"
const ann = Id(1)
const bo = Id(2)
const cy = Id(3)
const di = Id(4)
const ed = Id(5)

fn newcomer() -> Details {
  Details { name: "Gus", phone: "", languages: [Language("Arabic")] }
}

// The office's shape after a change, or why it was refused.
fn after(apply: fn(edit Plan) fails Refusal) -> Text {
  var plan = plan_of(office)
  apply(edit plan) catch refusal { return "{refusal.name}" }
  shape(plan)
}

test "people are added at the end of a list" {
  var plan = Plan {}
  head = add(edit plan, none, Details { ..newcomer(), name: "Ann" })
  _ = add(edit plan, head, Details { ..newcomer(), name: "Bo" })
  gus = add(edit plan, head, newcomer())
  expect shape(plan) == "Ann(Bo Gus)" and branch_of(plan, gus).person.list_holders == [head]
}

test "a person moves with everyone below them" {
  expect after(plan => move_under(edit plan, ed, cy)) == "Ann(Bo(Cy(Ed(Flo)) Di))"
  expect after(plan => move_in(edit plan, ed)) == "Ann(Bo(Cy Di Ed(Flo)))"
  expect after(plan => move_out(edit plan, cy)) == "Ann(Bo(Di) Cy Ed(Flo))"
  expect after(plan => make_head(edit plan, ed)) == "Ed(Ann(Bo(Cy Di)) Flo)"
  expect after(plan => call_earlier(edit plan, ed)) == "Ann(Ed(Flo) Bo(Cy Di))"
  expect after(plan => call_later(edit plan, cy)) == "Ann(Bo(Di Cy) Ed(Flo))"
}

test "a move that makes no sense is refused" {
  expect after(plan => move_under(edit plan, bo, di)) == "own_branch"
  expect after(plan => move_under(edit plan, bo, bo)) == "own_branch"
  expect after(plan => move_under(edit plan, ann, ed)) == "own_branch"
  expect after(plan => move_in(edit plan, cy)) == "nobody_before"
  expect after(plan => move_out(edit plan, bo)) == "called_by_head"
  expect after(plan => call_earlier(edit plan, bo)) == "already_first"
  expect after(plan => call_later(edit plan, di)) == "already_last"
  expect after(plan => make_head(edit plan, ann)) == "is_head"
}

test "removing a person keeps the people that they called" {
  expect after(plan => remove(edit plan, bo)) == "Ann(Cy Di Ed(Flo))"
  expect after(plan => remove(edit plan, ann)) == "Bo(Ed(Flo) Cy Di)"

  var alone = plan_of("Ann")
  remove(edit alone, ann)
  expect alone.head is none
}

test "a newcomer doesn't get the phone lists of someone who left" {
  var plan = plan_of(office)
  remove(edit plan, bo)
  gus = add(edit plan, ann, newcomer())
  expect gus == bo and branch_of(plan, cy).person.list_holders == [ann]
}

test "a phone list is given and taken back" {
  var plan = plan_of(office)
  toggle_list(edit plan, cy, ann)
  toggle_list(edit plan, cy, bo)
  expect branch_of(plan, cy).person.list_holders == [ann]
}

test "correcting someone's details keeps their mark, and who has their phone list" {
  var plan = plan_of("Ann\n  Bo !\n    Cy")
  set_details(edit plan, bo, Details { name: "Bob", phone: "9", languages: [Language("Urdu")] })
  expect branch_of(plan, bo).person == Person {
    id: bo,
    name: "Bob",
    phone: "9",
    languages: [Language("Urdu")],
    list_holders: [ann],
    is_unreachable: true,
  }
}

test "a new head can take over the old head's calls" {
  var plan = plan_of(office)
  make_head(edit plan, ed)
  expect branch_of(plan, ann).person.list_holders == [ed]
}

test "a deputy is named in place of any other, and keeps the phone list afterwards" {
  var plan = plan_of(office)
  toggle_deputy(edit plan, cy)
  toggle_deputy(edit plan, bo)
  expect shape(plan) == "Ann(Bo*(Cy* Di) Ed(Flo))"
  toggle_deputy(edit plan, di)
  expect shape(plan) == "Ann(Bo*(Cy Di*) Ed(Flo))"
  toggle_deputy(edit plan, di)
  expect shape(plan) == "Ann(Bo*(Cy Di) Ed(Flo))"
  expect branch_of(plan, bo).person.list_holders == [ann, cy, di]
  expect toggle_deputy(edit plan, ann) fails :is_head
}

// A model of the edits, written from README.md and NOTES.md. It's a flat table, with all that the
// plan says about each person.
data Entry {
  details: Details,
  is_marked: Bool = false,
  holders: Set<Id> = Set(),
  calls: List<Id> = [],
  deputy: Id? = none,
}

data Model { head: Id?, staff: Map<Id, Entry>, timing: Timing }

fn model_of(plan: Plan) -> Model {
  var staff = Map<Id, Entry>(), waiting = List<Branch>()
  if plan.head is some(head) { waiting.push(head) }
  expect plan.head?.person.is_deputy != true
  while waiting.pop() is some(branch) {
    Person { id, name, phone, languages, list_holders, is_unreachable, .. } = branch.person
    expect not staff.has(id) and Set.of(list_holders).size == list_holders.size
    expect branch.calls.count(below => below.person.is_deputy) <= 1
    staff[id] = Entry {
      details: Details { name, phone, languages },
      is_marked: is_unreachable,
      holders: Set.of(list_holders),
      calls: branch.calls.map(below => below.person.id),
      deputy: branch.calls.first_where(below => below.person.is_deputy)?.person.id,
    }

    waiting.extend(branch.calls)
  }

  Model { head: plan.head?.person.id, staff, timing: plan.timing }
}

fn Model.entry(self, id: Id) -> edit Entry { @staff.get(id) else panic("nobody has that id") }

// Whose list the person is on, and where.
fn Model.place(self, id: Id) -> (Id, Size) {
  for caller, entry in @staff {
    if entry.calls.find(id) is some(at) { return (caller, at) }
  }

  fail Refusal.is_head
}

fn Model.is_within(self, top: Id, id: Id) -> Bool {
  id == top or @entry(top).calls.any(below => @is_within(below, id))
}

fn Model.take_off_list(edit self, id: Id) {
  for _, edit entry in @staff { entry.calls.retain(below => below != id) }
}

fn Model.put(edit self, id: Id, caller: Id, at: Size) {
  @entry(caller).calls.insert(at, id)
  @entry(id).holders.add(caller)
}

fn Model.put_last(edit self, id: Id, caller: Id) {
  @take_off_list(id)
  @put(id, caller, @entry(caller).calls.size)
}

fn Model.remove(edit self, id: Id) {
  var orphans = copy @entry(id).calls
  if @head == id {
    @head = @entry(id).deputy else orphans.first()
    if @head is some(heir) {
      for at, orphan in orphans.filter(orphan => orphan != heir) { @put(orphan, heir, at) }
    }
  } else {
    (caller, place) = @place(id)
    @take_off_list(id)
    for at, orphan in orphans { @put(orphan, caller, place + at) }
  }

  _ = @staff.swap_remove(id)
  for _, edit entry in @staff { _ = entry.holders.swap_remove(id) }
}

type Step =
  | added
  | corrected
  | marked
  | cleared
  | list_noted
  | deputized
  | removed
  | under
  | inward
  | outward
  | earlier
  | later
  | to_head

// `other` is the second person, if the step needs one. A newcomer gets the id `fresh`.
fn Model.take_step(edit self, step: Step, id: Id, other: Id, fresh: Id) {
  match step {
    :added => {
      expect not @staff.has(fresh)
      @staff[fresh] = Entry { details: newcomer() }
      @put_last(fresh, id)
    }
    :corrected => @entry(id).details = newcomer()
    :marked => @entry(id).is_marked = not @entry(id).is_marked
    :cleared => for _, edit entry in @staff { entry.is_marked = false }
    :list_noted => if not @entry(id).holders.add(other) {
      _ = @entry(id).holders.swap_remove(other)
    }
    :deputized => {
      edit above = @entry(@place(id).0)
      above.deputy = if above.deputy == id { none } else { id }
      if above.deputy == id { above.holders.add(id) }
    }
    :removed => @remove(id)
    :under => {
      if @is_within(id, other) { fail Refusal.own_branch }
      if @entry(other).calls.has(id) {
        @take_off_list(id)
        @entry(other).calls.push(id)
      } else {
        @put_last(id, other)
      }
    }
    :inward => {
      (caller, at) = @place(id)
      @put_last(id, @entry(caller).calls.get(at - 1) else fail Refusal.nobody_before)
    }
    :outward => {
      (caller, _) = @place(id)
      if @head == caller { fail Refusal.called_by_head }
      (above, at) = @place(caller)
      @take_off_list(id)
      @put(id, above, at + 1)
    }
    :earlier => {
      (caller, at) = @place(id)
      if at == 0 { fail Refusal.already_first }
      @take_off_list(id)
      @entry(caller).calls.insert(at - 1, id)
    }
    :later => {
      (caller, at) = @place(id)
      if @entry(caller).calls.last() == id { fail Refusal.already_last }
      @take_off_list(id)
      @entry(caller).calls.insert(at + 1, id)
    }
    :to_head => {
      old_head = @head else panic("there's someone in the tree")
      if old_head == id { fail Refusal.is_head }
      @take_off_list(id)
      @put(old_head, id, 0)
      @head = id
    }
  }

  for _, edit entry in @staff {
    if entry.deputy is some(deputy) and not entry.calls.has(deputy) { entry.deputy = none }
  }
}

fn refusal_of(attempt: fn() fails Refusal) -> Refusal? {
  attempt() catch refusal { return refusal }
  none
}

// Returns the newcomer's id if the step adds someone, and otherwise `id`.
fn take_step(edit plan: Plan, step: Step, id: Id, other: Id) -> Id {
  match step {
    :added => return add(edit plan, id, newcomer())
    :corrected => set_details(edit plan, id, newcomer())
    :marked => toggle_unreachable(edit plan, id)
    :cleared => clear_marks(edit plan)
    :list_noted => toggle_list(edit plan, id, other)
    :deputized => toggle_deputy(edit plan, id)
    :removed => remove(edit plan, id)
    :under => move_under(edit plan, id, other)
    :inward => move_in(edit plan, id)
    :outward => move_out(edit plan, id)
    :earlier => call_earlier(edit plan, id)
    :later => call_later(edit plan, id)
    :to_head => make_head(edit plan, id)
  }

  id
}

// Takes the step in both, and expects the same refusal or the same result.
fn compare(edit plan: Plan, edit model: Model, step: Step, id: Id, other: Id) {
  var fresh = id
  refusal = refusal_of(() => fresh = take_step(edit plan, step, id, other))
  expect refusal == refusal_of(() => model.take_step(step, id, other, fresh))
  expect model_of(plan) == model
}

test "no change loses or repeats anyone, or alters more than the model does" (
  draws: List<Draw>,
  timing: Timing,
  steps: List<(Step, u8, u8)>,
) {
  var plan = drawn_with_deputies(draws, timing)
  var model = model_of(plan)
  for (step, first, second) in steps {
    ids = model.staff.keys()
    if ids.is_empty() { break }
    compare(edit plan, edit model, step, ids[first % ids.size], ids[second % ids.size])
  }
}

test "every change to every pair in one office agrees with the model" {
  star = each("", "*")
  start = plan_of("""
    Ann ! +Flo
      Bo - English
        Cy ! +Ann {star}
          Di +Bo +Ann {star}
        Ed - French Arabic
        Flo
      Hal ! {star}
        Ivy +Ed {star}
      Jo
    """)
  ids = model_of(start).staff.keys()
  for step in Step.all {
    for id in ids {
      for other in ids {
        var plan = copy start, model = model_of(start)
        compare(edit plan, edit model, step, id, other)
      }
    }
  }
}

fn Model.caller(self, id: Id) -> Id? {
  @place(id).0 catch _ { none }
}

// This looks only at the plan before and after, so it can't share a mistake with the model's steps.
test "only a new caller or a new deputy gains a phone list, unless the coordinator notes it" (
  draws: List<Draw>,
  steps: List<(Step, u8, u8)>,
) {
  var plan = drawn_with_deputies(draws)
  for (step, first, second) in steps {
    before = model_of(plan)
    ids = before.staff.keys()
    if ids.is_empty() { break }
    (chosen, other) = (ids[first % ids.size], ids[second % ids.size])
    _ = take_step(edit plan, step, chosen, other) catch _ { chosen }

    after_step = model_of(plan)
    for id, entry in after_step.staff {
      had = before.staff.get(id) else continue
      for holder in entry.holders.difference(had.holders) {
        is_new_caller = after_step.caller(id) == holder and before.caller(id) != holder
        is_new_deputy = entry.deputy == holder and had.deputy != holder
        expect is_new_caller
          or (is_new_deputy and step is :deputized)
          or (step, chosen, other) == (Step.list_noted, id, holder)
      }
    }
  }
}
