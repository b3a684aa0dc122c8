// Works out when each person hears the news, or why they don't. Times are minutes after the head of
// the tree has it.
import unicode
import ./handover { is_able, is_as_able, is_handed_over, knows_number }
import ./outline { Outline, head_row }
import ./people { can_call, can_talk, Person }
import ./tree {
  Branch, Plan, Timing, without_deputies, list_parents, all_answer, calls_made, everyone,
  list_rounds, parents, rounds,
}

part proofs/cascade, proofs/deputies

// `caller` is a row of the cascade.
pub data Call { caller: Size, start: Int, end: Int }

// If several stand in the way of a call, the first of these is the one that's given.
pub type Obstacle = no_shared_language | no_number | no_phone_list

pub type Outcome =
  | first  // They're the head, or the deputy of one who's unreachable.
  | called(Call)  // They answer, unless they're unreachable.
  | blocked(caller: Size, why: Obstacle)  // The call falls to someone who can't make it.
  | cut_off  // The call falls to nobody.

// `parent` is the row of the person whose list they're on. If that person doesn't answer, the call
// comes from someone else.
pub data Row { person: Person, parent: Size?, outcome: Outcome }

pub fn Row.heard_at(self) -> Int? {
  // The cascade's claims use this too, so they'd share a slip in it.
  claim (result is not none) == (not @person.is_unreachable and @outcome is :first | :called(_))
  claim if result is some(minute) {
    minute == if @outcome is :called(call) { call.end } else { 0 }
  }

  if @person.is_unreachable { return none }
  match @outcome {
    :first => 0
    :called(call) => call.end
    :blocked(_, _) | :cut_off => none
  }
}

// There's a row for each of the outline's. It's cut off until that person's turn has come.
pub type Cascade {
  pub readonly timing: Timing,
  pub readonly outline: Outline,
  pub readonly rows: List<Row>,
  // When the last person to hear does so.
  pub readonly finish: Int = 0,
  // For each row, when that person can next start a call.
  pub readonly free_at: List<Int>,
  // The rows whose turn has come, in that order.
  pub readonly turns: ProofOnly<List<Size>> = proof_only([]),
}
  claim @free_at.size == @rows.size == @outline.entries.size
  claim every at, row in @rows {
    row.person == @outline.entries[at].person and row.parent == @outline.entries[at].parent
  }

  // A person's turn comes after that of the person whose list they're on.
  claim every at in @turns { at < @rows.size }
  claim every at, row in @rows {
    if @turns.has(at) {
      if row.parent is some(owner) { @turns.has(owner) }
    } else {
      row.outcome is :cut_off
    }
  }

  // Nobody makes two calls at once, or out of turn.
  claim every later in 0..@turns.size {
    every earlier in 0..later {
      if @rows[@turns[earlier]].outcome is :called(a)
          and @rows[@turns[later]].outcome is :called(b) {
        a.caller != b.caller or a.end <= b.start
      }
    }
  }

  // Every call is one that its caller can really make.
  claim every at, row in @rows {
    if row.outcome is :called(call) { is_possible(@outline, @rows, at, call) }
  }

  // A call takes the time that was set for an answered one, or for a missed one.
  claim every row in @rows {
    if row.outcome is :called(call) {
      call.end - call.start
        == if row.person.is_unreachable { @timing.missed } else { @timing.answered }
    }
  }

  // Nobody waits: a call starts as its caller hears, or as their call before it ends.
  claim every row in @rows {
    if row.outcome is :called(call) { comes_free(@rows, call.caller, call.start) }
  }

  // Each call falls to the right person, and is made unless something stands in its way.
  claim every at in @turns { is_handled(@outline, @rows, at, @rows[at].outcome) }

  // Nobody hears after the finish, and somebody hears right then.
  claim every row in @rows {
    if row.heard_at() is some(minute) { 0 <= minute <= @finish }
  }
  claim @finish == 0 or any row in @rows { row.heard_at() == @finish }

  // Nobody is free before they've heard, or during a call, and they're free straight afterwards.
  claim every at, row in @rows {
    if row.heard_at() is some(minute) { minute <= @free_at[at] }
  }
  claim every row in @rows {
    if row.outcome is :called(call) { call.end <= @free_at[call.caller] }
  }
  claim every at, row in @rows {
    if row.heard_at() is not none { comes_free(@rows, at, @free_at[at]) }
  }

spec fn is_possible(outline: Outline, rows: [Row], at: Int, call: Call) -> Bool {
  row = rows.get(at) else return false
  caller = rows.get(call.caller) else return false
  heard = caller.heard_at() else return false
  heard <= call.start < call.end
    and not caller.person.is_unreachable
    and can_talk(caller.person, row.person)
    and row.person.has_number()
    and knows_number(outline, call.caller, at)
}

// At `minute`, `caller` hears, or ends a call.
spec fn comes_free(rows: [Row], caller: Int, minute: Int) -> Bool {
  rows.get(caller)?.heard_at() == minute or any row in rows {
    row.outcome is :called(call) and call.caller == caller and call.end == minute
  }
}

spec fn is_handled(outline: Outline, rows: [Row], at: Int, outcome: Outcome) -> Bool {
  entry = outline.entries.get(at) else return false
  owner = entry.parent else return outcome is :first
  above = rows.get(owner) else return false
  deputy = outline.entries.get(owner)?.deputy
  match above.outcome {
    :first | :called(_) if not above.person.is_unreachable => falls_to(outline, at, outcome, owner)
    :first if owner == head_row and deputy == at => if entry.person.has_number() {
      outcome is :first
    } else {
      outcome is :blocked(who, :no_number) and who == head_row
    }
    :first if owner == head_row and deputy is some(stand_in) and would_answer(outline, stand_in) =>
      falls_to(outline, at, outcome, stand_in)
    :called(call)
      if deputy is some(stand_in)
        and would_answer(outline, stand_in)
        and is_handed_over(outline, call.caller, at) => falls_to(outline, at, outcome, stand_in)
    :called(call) => falls_to(outline, at, outcome, call.caller)
    else => outcome is :cut_off
  }
}

spec fn would_answer(outline: Outline, at: Int) -> Bool {
  person = outline.entries.get(at)?.person else return false
  person.has_number() and not person.is_unreachable
}

spec fn falls_to(outline: Outline, at: Int, outcome: Outcome, caller: Int) -> Bool {
  from = outline.entries.get(caller)?.person else return false
  to = outline.entries.get(at)?.person else return false
  match outcome {
    :called(call) => call.caller == caller
    :blocked(who, :no_shared_language) => who == caller and not can_talk(from, to)
    :blocked(who, :no_number) => who == caller and can_talk(from, to) and not to.has_number()
    :blocked(who, :no_phone_list) =>
      who == caller and can_call(from, to) and not knows_number(outline, caller, at)
    :first | :cut_off => false
  }
}

// The order in which the turns come for everyone below the row `owner`.
pub spec fn turns_below(outline: Outline, owner: Int) -> [Int] {
  decreases (outline.entries.size - owner, 1, 0)

  entry = outline.entries.get(owner) else return []
  if entry.person.is_unreachable and entry.deputy is some(deputy) {
    others = list_turns(outline, owner, entry.calls.size, deputy)
    if outline.entries[deputy].person.is_unreachable {
      [deputy] + turns_below(outline, deputy) + others
    } else {
      [deputy] + others + turns_below(outline, deputy)
    }
  } else {
    list_turns(outline, owner, entry.calls.size, none)
  }
}

// The same, for the first `count` people on that row's list, and everyone below them.
pub spec fn list_turns(outline: Outline, owner: Int, count: Int, skipped: Int?) -> [Int] {
  decreases (outline.entries.size - owner, 0, count)

  entry = outline.entries.get(owner) else return []
  at = entry.calls.get(count - 1) else return []
  before = list_turns(outline, owner, count - 1, skipped)
  if at == skipped { before } else { before + [at] + turns_below(outline, at) }
}

spec fn parent_rows(rows: [Row]) -> [Int?] { rows.map(row => row.parent) }

pub fn Cascade.new(plan: Plan) -> Cascade {
  // Everyone in the tree has a row.
  claim result.rows.map(row => row.person)
    == if plan.head is some(head) { everyone(head) } else { [] }

  // Each is on the list that the plan puts them on.
  claim if plan.head is some(head) { parent_rows(result.rows) == parents(head, head_row, none) }
  claim result.timing == plan.timing and result.outline == Outline(plan)

  // Everyone's turn comes, in order.
  claim every at in 0..result.rows.size { result.turns.has(at) }
  claim if plan.head is not none {
    result.turns == [head_row] + turns_below(result.outline, head_row)
  }

  claim if plan.head is some(head) and all_answer(head) {
    result.finish == plan.timing.answered * rounds(head)
  }

  outline = Outline(plan)
  rows = outline.entries.map(entry => Row {
    person: entry.person,
    parent: entry.parent,
    outcome: :cut_off,
  })

  var cascade = Cascade { timing: plan.timing, free_at: List.filled(rows.size, 0), outline, rows }
  if plan.head is not none {
    cascade.take_turn(head_row)
    cascade.go_down(head_row)
    prove every at in 0..cascade.rows.size { cascade.turns.has(at) } by {
      all_have_turns(cascade.outline, cascade.turns, at)
    }
  }

  cascade
}

// Whoever is unreachable, everyone who would hear if there were no deputies still hears.
pub proof fn deputies_strand_nobody(head: Branch, timing: Timing) {
  claim if Cascade.new(Plan { head, timing }) returns ours
      and Cascade.new(Plan { head: without_deputies(head), timing }) returns plain {
    ours.rows.size == plain.rows.size and every at, row in plain.rows {
      row.heard_at() is none or ours.rows[at].heard_at() is not none
    }
  }

  same_outline(head, head_row, none)
  if Cascade.new(Plan { head, timing }) returns ours
      and Cascade.new(Plan { head: without_deputies(head), timing }) returns plain {
    prove ours.rows.size == everyone(head).size and plain.rows.size == ours.rows.size
    prove is_comparable(ours, plain)
    prove every at in 0..plain.rows.size { keeps_up(ours, plain, at) } by {
      always_keeps_up(ours, plain, at)
    }
  }
}

// Apart from the head, nobody is phoned or has the news unless there's a digit in their number.
// This doesn't ask `has_number`, which the other claims share with the code.
pub proof fn only_digits_are_dialled(cascade: Cascade, at: Size) {
  claim if cascade.rows.get(at) is some(row)
      and row.parent is not none
      and row.outcome is :first | :called(_) {
    any char in row.person.phone.chars { unicode.is_digit(char) }
  }
}

// The rows of everyone who doesn't hear.
pub fn Cascade.unreached(self) -> List<Row> {
  claim every row in result { @rows.has(row) }
  claim every row in @rows {
    result.has(row) == (row.person.is_unreachable or row.outcome is :blocked(_, _) | :cut_off)
  }

  @rows.filter(row => row.heard_at() is none)
}

// This is after the finish if the last call is a missed one.
pub fn Cascade.last_call_end(self) -> Int { @free_at.max() else 0 }

// Gives a turn to everyone below the row `owner`. Going down each branch before the next puts
// inherited calls straight after the missed call that led to them.
fn Cascade.go_down(edit self, owner: Size) {
  proved require @turns.has(owner)
  proved require every at in @outline.entries[owner].calls { not @turns.has(at) }
  claim extends(old self, self) and @turns == old @turns + turns_below(@outline, owner)
  claim spreads(@outline, old @turns, @turns, @outline.entries[owner].calls, none)
  claim adds_time(old self, self, owner, rounds(@outline.entries[owner].branch))

  if @rows[owner].person.is_unreachable and @outline.entries[owner].deputy is some(deputy) {
    @take_turn(deputy)
    if @rows[deputy].person.is_unreachable {
      @go_down(deputy)
      @go_along(owner, deputy)
    } else {
      // A deputy makes the calls that they're handed before their own.
      @go_along(owner, deputy)
      @go_down(deputy)
    }
  } else {
    @go_along(owner, none)
  }
}

// Goes along the list of the row `owner`, skipping a deputy who has had their turn.
fn Cascade.go_along(edit self, owner: Size, skipped: Size?) {
  proved require @turns.has(owner)
  proved require skipped
    == if @rows[owner].person.is_unreachable { @outline.entries[owner].deputy } else { none }
  proved require every at in @outline.entries[owner].calls { @turns.has(at) == (at == skipped) }
  spec entry = (old @outline).entries[owner]
  claim extends(old self, self)
  claim @turns == old @turns + list_turns(@outline, owner, entry.calls.size, skipped)
  claim spreads(@outline, old @turns, @turns, entry.calls, skipped)
  claim adds_time(old self, self, owner, rounds(entry.branch))

  for done, at in copy @outline.entries[owner].calls {
    invariant extends(old self, self)
    invariant @turns == old @turns + list_turns(@outline, owner, done, skipped)
    invariant spreads(@outline, old @turns, @turns, entry.calls[..done], skipped)
    invariant adds_time(
      old self,
      self,
      owner,
      list_rounds(entry.person, entry.branch.calls[..done]),
    )
    invariant if is_plain(old self, owner) and (old @rows)[owner].heard_at() is some(heard) {
      @free_at[owner]
        == heard + @timing.answered * calls_made(entry.person, entry.branch.calls[..done])
    }

    if at == skipped { continue }
    spec below = entry.branch.calls[done]
    spec made = calls_made(entry.person, entry.branch.calls[..done])
    spec so_far = list_rounds(entry.person, entry.branch.calls[..done])
    prove not @turns.has(at)
    @take_turn(at)
    prove if is_plain(old self, owner) {
      is_plain(self, at)
        and if (old @rows)[owner].heard_at() is some(heard)
            and can_call(entry.person, below.person) {
              @rows[at].outcome is :called(call)
                and call.caller == owner
                and call.end == heard + @timing.answered * (made + 1)
                and @rows[at].heard_at() == call.end
            } else {
              @rows[at].outcome is :blocked(_, _) | :cut_off
            }
    }

    @go_down(at)
    proof scaled_max(@timing.answered, so_far, made + 1, rounds(below))
  }
}

fn Cascade.take_turn(edit self, at: Size) {
  // Nobody has two turns, so nobody is called twice.
  proved require at < @rows.size and not @turns.has(at)
  proved require if @rows[at].parent is some(owner) { is_ready(self, owner, at) }
  claim extends(old self, self) and @turns == old @turns + [at]
  claim if @rows[at].heard_at() is some(minute) {
    @finish == max(old @finish, minute) and @free_at[at] == minute
  } else {
    @finish == old @finish
  }

  claim if @rows[at].outcome is :called(call) { call.start == (old @free_at)[call.caller] }
  claim every row in old @turns {
    @free_at[row]
      == if @rows[at].outcome is :called(call) and call.caller == row {
        call.end
      } else {
        (old @free_at)[row]
      }
  }

  outcome: Outcome = if @rows[at].parent is some(owner) { @next_call(owner, at) } else { :first }

  @rows[at].outcome = outcome
  @turns = proof_only(@turns + [at])
  if outcome is :called(call) { @free_at[call.caller] = call.end }
  if @rows[at].heard_at() is some(minute) {
    @free_at[at] = minute
    @finish = max(@finish, minute)
  }
}

// What happens when the turn comes for the row `at`, which is on the list of the row `owner`.
fn Cascade.next_call(self, owner: Size, at: Size) -> Outcome {
  proved require at < @rows.size
    and @rows[at].parent == owner
    and not @turns.has(at)
    and is_ready(self, owner, at)
  claim is_handled(@outline, @rows, at, result)
  claim if result is :called(call) { is_possible(@outline, @rows, at, call) }

  person = @rows[at].person
  if owner == head_row
      and @rows[owner].person.is_unreachable
      and @outline.entries[owner].deputy == at {
    return if person.has_number() { :first } else { :blocked(owner, :no_number) }
  }

  caller = @caller_of(owner, at) else return :cut_off
  if not @rows[caller].person.shares_language(person) {
    return :blocked(caller, :no_shared_language)
  }

  if not person.has_number() { return :blocked(caller, :no_number) }
  if not handover.can_look_up_number(@outline, caller, at) {
    return :blocked(caller, :no_phone_list)
  }

  start = @free_at[caller]
  length = if person.is_unreachable { @timing.missed } else { @timing.answered }
  :called(Call { caller, start, end: start + length })
}

// Who the call to the row `at` falls to: the owner of the list, their deputy, or whoever got no
// answer from them.
fn Cascade.caller_of(self, owner: Size, at: Size) -> Size? {
  row = @rows[owner]
  if row.heard_at() is not none { return owner }
  deputy = @stand_in(owner)
  match row.outcome {
    :first => deputy
    :called(call) if deputy is not none and handover.hands_over(@outline, call.caller, at) => deputy
    :called(call) => call.caller
    :blocked(_, _) | :cut_off => none
  }
}

// The deputy of the row `owner`, if they've heard the news in that person's place.
pub fn Cascade.stand_in(self, owner: Size) -> Size? {
  deputy = try @outline.entries[owner].deputy
  if @rows[owner].person.is_unreachable and @rows[deputy].heard_at() is not none {
    deputy
  } else {
    none
  }
}
