// Works out when each person hears the news, or why they don't. Times are minutes after the head of
// the tree has it.
import ./people { Person, can_call, can_talk }
import ./tree {
  Branch, Plan, Timing, all_answer, calls_made, everyone, list_parents, list_rounds, parents,
  rounds,
}

// `caller` is a row of the cascade.
pub data Call { caller: Size, start: Int, end: Int }

// If several stand in the way of a call, the first of these is the one that's given.
pub type Obstacle = no_shared_language | no_number | no_phone_list

pub type Outcome =
  | first                                 // They're the head of the tree.
  | called(Call)                          // They answer, unless they're unreachable.
  | blocked(caller: Size, why: Obstacle)  // The call falls to someone who can't make it.
  | cut_off                               // The call falls to nobody.

// `parent` is the row of the person whose list they're on. If that person doesn't answer, the call
// comes from someone higher up.
pub data Row { person: Person, parent: Size?, outcome: Outcome }

pub fn Row.heard_at(self) -> Int? {
  // The cascade's claims use this too, so they'd share a slip in it.
  claim (result is not none) == (not @person.is_unreachable and @outcome is :first | :called(_))
  claim if result is some(minute) {
    minute == if @outcome is :called(call) { call.end } else { 0 }
  }

  if @person.is_unreachable { return none }
  match @outcome {
    :first => 0
    :called(call) => call.end
    :blocked(_, _) | :cut_off => none
  }
}

// The rows are in the order of an outline: each person, and then everyone below them.
pub type Cascade {
  pub readonly timing: Timing,
  pub readonly rows: List<Row> = [],
  // When the last person to hear does so.
  pub readonly finish: Int = 0,
  // For each row, when that person can next start a call.
  pub readonly free_at: List<Int> = [],
}
  claim @free_at.size == @rows.size
  claim every at, row in @rows { refers_up(row, at) }

  // Nobody makes two calls at once.
  claim every later in 0..@rows.size {
    every earlier in 0..later {
      if @rows[earlier].outcome is :called(a) and @rows[later].outcome is :called(b) {
        a.caller != b.caller or a.end <= b.start
      }
    }
  }

  // Every call is one that its caller can really make.
  claim every row in @rows {
    if row.outcome is :called(call) { is_possible(@rows, row, call) }
  }

  // A call takes the time that was set for an answered one, or for a missed one.
  claim every row in @rows {
    if row.outcome is :called(call) {
      call.end - call.start
        == if row.person.is_unreachable { @timing.missed } else { @timing.answered }
    }
  }

  // Nobody waits: a call starts as its caller hears, or as their call before it ends.
  claim every at, row in @rows {
    if row.outcome is :called(call) { comes_free(@rows, at, call.caller, call.start) }
  }

  // Each call falls to the right person, and is made unless something stands in its way.
  claim every row in @rows { is_handled(@rows, row) }

  // Nobody hears after the finish, and somebody hears right then.
  claim every row in @rows {
    if row.heard_at() is some(minute) { 0 <= minute <= @finish }
  }
  claim @finish == 0 or any row in @rows { row.heard_at() == @finish }

  // Nobody is free before they've heard, or during a call, and they're free straight afterwards.
  claim every at, row in @rows {
    if row.heard_at() is some(minute) { minute <= @free_at[at] }
  }
  claim every row in @rows {
    if row.outcome is :called(call) { call.end <= @free_at[call.caller] }
  }
  claim every at, row in @rows {
    if row.heard_at() is not none { comes_free(@rows, @rows.size, at, @free_at[at]) }
  }

spec fn refers_up(row: Row, at: Int) -> Bool {
  (row.parent is none) == (at == 0)
    and (if row.parent is some(owner) { owner < at })
    and (if row.outcome is :called(call) { call.caller < at })
}

spec fn is_possible(rows: [Row], row: Row, call: Call) -> Bool {
  caller = rows.get(call.caller) else return false
  heard = caller.heard_at() else return false
  heard <= call.start < call.end
    and not caller.person.is_unreachable
    and can_talk(caller.person, row.person)
    and row.person.has_number()
    and has_list(rows, call.caller, row)
}

spec fn has_list(rows: [Row], caller: Int, row: Row) -> Bool {
  owner = row.parent else return false
  0 <= caller < rows.size
    and owner < rows.size
    and (caller == owner or rows[owner].person.list_holders.has(rows[caller].person.id))
}

// At `minute`, `caller` hears, or ends a call to someone in the first `count` rows.
spec fn comes_free(rows: [Row], count: Int, caller: Int, minute: Int) -> Bool {
  rows.get(caller)?.heard_at() == minute or any at, row in rows {
    at < count and row.outcome is :called(call) and call.caller == caller and call.end == minute
  }
}

spec fn is_handled(rows: [Row], row: Row) -> Bool {
  owner = row.parent else return row.outcome is :first
  above = rows.get(owner) else return false
  match above.outcome {
    :first if not above.person.is_unreachable => falls_to(rows, row, owner)
    :called(call) =>
      falls_to(rows, row, if above.person.is_unreachable { call.caller } else { owner })
    else => row.outcome is :cut_off
  }
}

spec fn falls_to(rows: [Row], row: Row, caller: Int) -> Bool {
  0 <= caller < rows.size and match row.outcome {
    :called(call) => call.caller == caller
    :blocked(who, :no_shared_language) =>
      who == caller and not can_talk(rows[caller].person, row.person)
    :blocked(who, :no_number) =>
      who == caller and can_talk(rows[caller].person, row.person) and not row.person.has_number()
    :blocked(who, :no_phone_list) => who == caller
      and can_call(rows[caller].person, row.person)
      and not has_list(rows, caller, row)
    :first | :cut_off => false
  }
}

spec fn parent_rows(rows: [Row]) -> [Int?] { rows.map(row => row.parent) }

pub fn Cascade.new(plan: Plan) -> Cascade {
  // Everyone in the tree has a row.
  claim result.rows.map(row => row.person)
    == if plan.head is some(head) { everyone(head) } else { [] }

  // Each is on the list that the plan puts them on.
  claim if plan.head is some(head) { parent_rows(result.rows) == parents(head, 0, none) }
  claim result.timing == plan.timing
  claim if plan.head is some(head) and all_answer(head) {
    result.finish == plan.timing.answered * rounds(head)
  }

  var cascade = Cascade { timing: plan.timing }
  if plan.head is some(head) { cascade.add_branch(head, none) }
  cascade
}

// The rows of everyone who doesn't hear.
pub fn Cascade.unreached(self) -> List<Row> {
  claim every row in result { @rows.has(row) }
  claim every row in @rows {
    result.has(row) == (row.person.is_unreachable or row.outcome is :blocked(_, _) | :cut_off)
  }

  @rows.filter(row => row.heard_at() is none)
}

// This is after the finish if the last call is a missed one.
pub fn Cascade.last_call_end(self) -> Int { @free_at.max() else 0 }

// Going down the outline puts inherited calls straight after the missed call that led to them.
fn Cascade.add_branch(edit self, branch: Branch, parent: Size?) {
  proved require if parent is some(owner) { owner < @rows.size } else { @rows.is_empty() }
  spec top = (old @rows).size
  claim @timing == old @timing and @rows.size > top and @rows[..top] == old @rows
  claim @rows.map(row => row.person) == (old @rows).map(row => row.person) + everyone(branch)
  claim parent_rows(@rows) == parent_rows(old @rows) + parents(branch, top, parent)
  claim @rows[top].person == branch.person and @rows[top].parent == parent
  claim if all_answer(branch) and @rows[top].outcome is :called(call) {
    call.end == (old @free_at)[call.caller] + @timing.answered
  }

  claim if all_answer(branch) { adds_time(old self, self, @rows[top], rounds(branch)) }

  at = @rows.size
  @add_row(branch.person, parent)
  spec added = self
  for done, below in branch.calls {
    invariant @rows.map(row => row.person)
      == (old @rows).map(row => row.person)
        + [branch.person]
        + branch.calls[..done].flat_map(each => everyone(each))
    invariant parent_rows(@rows)
      == parent_rows(old @rows) + [parent] + list_parents(branch.calls[..done], at)
    invariant if all_answer(branch) {
      adds_time(old self, self, added.rows[at], list_rounds(branch.person, branch.calls[..done]))
    }

    invariant if all_answer(branch) and added.rows[at].heard_at() is some(heard) {
      @free_at[at] == heard + @timing.answered * calls_made(branch.person, branch.calls[..done])
    }

    spec before = self
    @add_branch(below, at)
    spec row = @rows[before.rows.size]
    spec made = calls_made(branch.person, branch.calls[..done])
    spec so_far = list_rounds(branch.person, branch.calls[..done])

    prove if all_answer(branch) {
      if added.rows[at].heard_at() is some(heard) and can_call(branch.person, below.person) {
        row.outcome is :called(call)
          and call.caller == at
          and call.end == heard + @timing.answered * (made + 1)
          and row.heard_at() == call.end
      } else {
        row.outcome is :blocked(_, _) | :cut_off
      }
    }

    proof scaled_max(@timing.answered, so_far, made + 1, rounds(below))
  }
}

proof fn scaled_max(minutes: Int, so_far: Int, made: Int, length: Int) {
  require minutes > 0
  claim minutes * max(so_far, made + length)
    == max(minutes * so_far, minutes * made + minutes * length)
}

// What a branch in which everyone answers does to the times. `top` is its first row, and `length`
// is in calls.
spec fn adds_time(before: Cascade, after: Cascade, top: Row, length: Int) -> Bool {
  after.finish
      == (if top.heard_at() is some(heard) {
        max(before.finish, heard + before.timing.answered * length)
      } else {
        before.finish
      })
    and before.free_at.size <= after.free_at.size
    and every at, minute in before.free_at {
      after.free_at[at]
        == if top.outcome is :called(call) and call.caller == at { call.end } else { minute }
    }
}

fn Cascade.add_row(edit self, person: Person, parent: Size?) {
  proved require if parent is some(owner) { owner < @rows.size } else { @rows.is_empty() }

  outcome: Outcome = if parent is some(owner) { @next_call(owner, person) } else { :first }
  row = Row { person, parent, outcome }
  heard_at = row.heard_at()
  if outcome is :called(call) { @free_at[call.caller] = call.end }
  if heard_at is some(minute) { @finish = max(@finish, minute) }

  @free_at.push(heard_at else 0)
  @rows.push(row)
}

// What happens when the turn comes for `person`, who is on the list of the row `owner`.
fn Cascade.next_call(self, owner: Size, person: Person) -> Outcome {
  caller = @list_caller(owner) else return :cut_off
  if not @rows[caller].person.shares_language(person) {
    return :blocked(caller, :no_shared_language)
  }

  if not person.has_number() { return :blocked(caller, :no_number) }
  if caller != owner and not @rows[owner].person.list_holders.has(@rows[caller].person.id) {
    return :blocked(caller, :no_phone_list)
  }

  start = @free_at[caller]
  length = if person.is_unreachable { @timing.missed } else { @timing.answered }
  :called(Call { caller, start, end: start + length })
}

// Who makes the calls on the list of the row `owner`: that person, or whoever got no answer from
// them.
fn Cascade.list_caller(self, owner: Size) -> Size? {
  row = @rows[owner]
  if row.heard_at() is not none { return owner }
  if row.outcome is :called(call) { call.caller } else { none }
}
