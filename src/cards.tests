// This follows the cards' steps. sheet.tests does the same with their printed words.
import ./testing/samples { Draw, drawn_either_way, has_digits }

fn Card.deputy_steps(self) -> List<Step> {
  if @duty is some(:calls(steps)) { steps } else { [] }
}

// People are known by their rows, and those in `away` don't answer. `calls` has when each call
// starts, who makes it and who gets it.
data Walk { cards: List<Card>, away: Set<Size>, calls: List<(Int, Size, Size)> = [] }

fn Walk.follow(edit self, holder: Size, steps: [Step], edit minute: Int) {
  for step in steps { _ = @call(holder, step, [], edit minute) }
}

// Returns whether they answer. If so, they're asked to make the calls in `handed`.
fn Walk.call(edit self, holder: Size, step: Step, handed: [Size], edit minute: Int) -> Bool {
  if step.language is none or not has_digits(step.person) { return false }
  @calls.push((minute, holder, step.at))
  if @away.has(step.at) {
    minute += 1
    @fall_back(holder, step.if_no_answer, edit minute)
    return false
  }

  minute += 3
  theirs = @cards[step.at]
  expect theirs.row.person == step.person
  first = theirs.deputy_steps().filter(other => handed.has(other.at))
  var their_minute = minute
  @follow(step.at, first + theirs.steps, edit their_minute)
  true
}

fn Walk.fall_back(edit self, holder: Size, fallback: Fallback, edit minute: Int) {
  match fallback {
    :carry_on | :no_phone_list => {}
    :take_over(inherited) => @follow(holder, inherited, edit minute)
    :call_deputy(given) => {
      has_answered = @call(holder, given.deputy, given.handed, edit minute)
      others = given.others else return
      kept = others.filter(step => not (has_answered and given.handed.has(step.at)))
      @follow(holder, kept, edit minute)
    }
  }
}

test "following the cards gives the calls that the screen shows" (draws: List<Draw>) {
  plan = drawn_either_way(draws)
  cards = make(plan)
  rows = Cascade(plan).rows
  var walk = Walk { cards, away: Set() }
  for at, row in rows {
    if row.person.is_unreachable { walk.away.add(at) }
  }

  if rows.find_where(row => row.heard_at() == 0) is some(first) {
    var minute = 0
    walk.follow(first, cards[first].deputy_steps() + cards[first].steps, edit minute)
  }

  var shown = Set<(Int, Size, Size)>()
  for at, row in rows {
    if row.outcome is :called(call) { shown.add((call.start, call.caller, at)) }
  }

  expect walk.calls.size == shown.size and Set.of(walk.calls) == shown
}
