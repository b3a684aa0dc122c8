// Works out when each person hears the news, or why they don't. Times are minutes after the head of
// the tree has it.
import ./people { Person, can_talk }
import ./tree { Branch, Plan, Timing }

// `caller` is a row of the cascade.
pub data Call { caller: Size, start: Int, end: Int }

pub type Obstacle = no_shared_language | no_phone_list

pub type Outcome =
  | first                                 // They're the head of the tree.
  | called(Call)                          // They answer, unless they're unreachable.
  | blocked(caller: Size, why: Obstacle)  // The call falls to someone who can't make it.
  | cut_off                               // The call falls to nobody.

// `parent` is the row of the person whose list they're on. If that person doesn't answer, the call
// comes from someone higher up.
pub data Row { person: Person, parent: Size?, outcome: Outcome }

pub fn Row.heard_at(self) -> Int? {
  if @person.is_unreachable { return none }
  match @outcome {
    :first => 0
    :called(call) => call.end
    :blocked(_, _) | :cut_off => none
  }
}

// The rows are in the order of an outline: each person, and then everyone below them.
pub type Cascade {
  pub readonly timing: Timing,
  pub readonly rows: List<Row> = [],
  // When the last person to hear does so.
  pub readonly finish: Int = 0,
  // For each row, when that person can next start a call.
  free_at: List<Int> = [],
}

pub fn Cascade.new(plan: Plan) -> Cascade {
  var cascade = Cascade { timing: plan.timing }
  if plan.head is some(head) { cascade.add_branch(head, none) }
  cascade
}

// The rows of everyone who doesn't hear.
pub fn Cascade.unreached(self) -> List<Row> { @rows.filter(row => row.heard_at() is none) }

// Going down the outline puts inherited calls straight after the missed call that led to them.
fn Cascade.add_branch(edit self, branch: Branch, parent: Size?) {
  at = @rows.size
  @add_row(branch.person, parent)
  for below in branch.calls { @add_branch(below, at) }
}

fn Cascade.add_row(edit self, person: Person, parent: Size?) {
  outcome: Outcome = if parent is some(owner) { @next_call(owner, person) } else { :first }
  row = Row { person, parent, outcome }
  heard_at = row.heard_at()
  if outcome is :called(call) { @free_at[call.caller] = call.end }
  if heard_at is some(minute) { @finish = max(@finish, minute) }

  @free_at.push(heard_at else 0)
  @rows.push(row)
}

// What happens when the turn comes for `person`, who is on the list of the row `owner`.
fn Cascade.next_call(self, owner: Size, person: Person) -> Outcome {
  caller = @list_caller(owner) else return :cut_off
  if not @rows[caller].person.shares_language(person) {
    return :blocked(caller, :no_shared_language)
  }

  if caller != owner and not @rows[owner].person.list_holders.has(@rows[caller].person.id) {
    return :blocked(caller, :no_phone_list)
  }

  start = @free_at[caller]
  length = if person.is_unreachable { @timing.missed } else { @timing.answered }
  :called(Call { caller, start, end: start + length })
}

// Who makes the calls on the list of the row `owner`: that person, or whoever got no answer from
// them.
fn Cascade.list_caller(self, owner: Size) -> Size? {
  row = @rows[owner]
  if row.heard_at() is not none { return owner }
  if row.outcome is :called(call) { call.caller } else { none }
}
