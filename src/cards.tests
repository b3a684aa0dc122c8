// This follows the cards' steps. sheet.tests does the same with their printed words.
import ./people { Id }
import ./testing/samples { Draw, drawn_either_way, has_digits }

fn Card.deputy_steps(self) -> List<Step> {
  if @stand_in is some(:calls(steps)) { steps } else { [] }
}

// Adds who is called, by whom and when, as `holder` follows these steps. `unnamed` is the calls
// that they hand to a deputy, though they have no step for them.
fn follow(
  cards: [Card],
  holder: Id,
  steps: [Step],
  unnamed: [Id],
  away: Set<Id>,
  edit minute: Int,
  edit calls: List<(Int, Id, Id)>,
) {
  var handed = List<Id>()
  for step in steps {
    called = step.person.id
    if step.language is none or not has_digits(step.person) { continue }
    if handed.has(called) { continue }
    calls.push((minute, holder, called))
    if away.has(called) {
      minute += 1
      if step.if_no_answer is :take_over(more) {
        follow(cards, holder, more, [], away, edit minute, edit calls)
      } else if step.if_no_answer is :deputy_only(more, left_off) {
        follow(cards, holder, more, left_off, away, edit minute, edit calls)
      }
    } else {
      minute += 3
      theirs = cards.first_where(card => card.row.person.id == called) else panic("no card")
      if step.role is :deputy {
        handed = steps.filter(other => other.role is :handed_over).map(other => other.person.id)
        handed.extend(unnamed)
      }

      first = theirs.deputy_steps().filter(other => handed.has(other.person.id))
      var their_minute = minute
      follow(cards, called, first + theirs.steps, [], away, edit their_minute, edit calls)
    }
  }
}

test "following the cards gives the calls that the screen shows" (draws: List<Draw>) {
  plan = drawn_either_way(draws)
  cards = make(plan)
  rows = Cascade(plan).rows
  away = Set.of(rows.filter(row => row.person.is_unreachable).map(row => row.person.id))

  var followed = List<(Int, Id, Id)>()
  if rows.find_where(row => row.heard_at() == 0) is some(first) {
    var minute = 0
    steps = cards[first].deputy_steps() + cards[first].steps
    follow(cards, rows[first].person.id, steps, [], away, edit minute, edit followed)
  }

  shown = rows.filter_map(row => {
    :called(call) = row.outcome else return none
    (call.start, rows[call.caller].person.id, row.person.id)
  })

  expect followed.size == shown.size and Set.of(followed) == Set.of(shown)
}
