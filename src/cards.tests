import ./people { Id, Language }
import ./testing/samples { Draw, drawn_either_way, has_digits, mixed_office, plan_of }
import ./tree { Timing }

fn card_text(at: Size) -> Text { make(plan_of(mixed_office))[at].lines().join("\n") }

test "a card has each call, and what to do if it's missed" {
  expect card_text(0) == """
    PHONE TREE
    Ann, tel 555 100

    You have the news first.

    Then call, in this order:
    1. Bo, tel 555 101 (English)
       Only if no answer, call:
       1.1. Cy, tel 555 102 (English)
            Only if no answer, call:
          1.1.1. Di, tel 555 103 (Arabic)
       1.2. Ed, tel 555 104: no shared language.
            Tell the coordinator.
    2. Flo, tel 555 105 (Arabic)
       If no answer, tell the coordinator.
    """
}

test "a card says who will call and when, whoever is marked today" {
  expect card_text(3) == """
    PHONE TREE
    Di, tel 555 103

    If everyone answers, you'll hear by minute 9
    from Cy, tel 555 102

    You have nobody to call.
    """
}

test "the minute on a card follows the plan's call times" {
  plan = Plan { ..plan_of(mixed_office), timing: Timing { answered: 7, missed: 2 } }
  expect make(plan)[3].lines().join(" ").contains("by minute 21 from Cy")
}

test "a missing number isn't called, and leaves a blank on its owner's card" {
  var plan = plan_of("Ann\n  Bo")
  edits.set_details(edit plan, Id(2), edits.Details {
    name: "Bo",
    phone: "",
    languages: [Language("Arabic")],
  })

  expect make(plan)[0].lines().has("1. Bo: no number. Tell the coordinator.")
  expect make(plan)[1].lines().has("Bo, tel ___________")
}

test "a card warns someone whom the news can't reach" {
  expect card_text(4).contains("As the tree stands, the news won't reach")
}

const with_deputy = """
  Ann
    Bo +Di
      Cy
      Di *
        Ed
      Flo +Ann
        Gus
  """

test "after a missed call the deputy comes first, with the calls to hand over" {
  expect make(plan_of(with_deputy))[0].lines()[5..].join("\n") == """
    Then call, in this order:
    1. Bo, tel 555 101 (Arabic)
       Only if no answer, call:
       1.1. Their deputy, Di, tel 555 103
            (Arabic)
            If they answer, hand over these
            calls, and skip them yourself:
            - Cy, tel 555 102
            If no answer, tell the coordinator.
       1.2. Only if Di (1.1) didn't answer: Cy,
            tel 555 102 (Arabic)
       1.3. Flo, tel 555 105 (Arabic)
            Only if no answer, call:
          1.3.1. Gus, tel 555 106 (Arabic)
    """
}

test "a deputy's card has the calls that they may be handed, and no others" {
  expect make(plan_of(with_deputy))[3].lines()[6..].join("\n") == """
    AS DEPUTY
    You stand in for Bo. You may be handed some
    of these calls. Only when asked, make those
    first, in order:
    D1. Cy, tel 555 102 (Arabic)

    Then your own calls, in this order:
    1. Ed, tel 555 104 (Arabic)
    """
}

test "that includes a call that only another deputy, later in the tree, would hand them" {
  outline = with_deputy.replace("Bo +Di", "Bo +Di +Hal").replace("Ann\n  Bo", "Ann +Hal\n  Bo")
  expect make(plan_of("{outline}\n  Hal *"))[3].lines().has("D2. Flo, tel 555 105 (Arabic)")
}

// Ann lacks Bo's list here.
fn without_bos_list() -> Plan { plan_of(with_deputy.replace("Bo +Di", "Bo - +Di")) }

test "a list that the holder lacks has only its deputy, who is handed calls without their names" {
  expect make(without_bos_list())[0].lines()[5..].join("\n") == """
    Then call, in this order:
    1. Bo, tel 555 101 (Arabic)
       Only if no answer, call:
       1.1. Their deputy, Di, tel 555 103
            (Arabic)
            If they answer, ask them to make all
            the D steps on their card.
            If no answer, tell the coordinator.
       For any calls left on Bo's list, tell the
       coordinator.
    """
}

test "those calls are still on the deputy's card" {
  expect make(without_bos_list())[3].lines()[10..14].join("\n") == """
    D1. Cy, tel 555 102 (Arabic)
    D2. Flo, tel 555 105 (Arabic)
        If no answer, tell the coordinator.

    """
}

test "a deputy who lacks their caller's list has no calls to be handed" {
  di = make(plan_of(with_deputy.replace("Bo +Di", "Bo")))[3].lines().join(" ")
  expect di.contains("You stand in for Bo. There are no calls to hand you.  Then your own calls")
}

test "if the head has no other calls, their deputy needs no list" {
  bo = make(plan_of("Ann{each("", " +Bo")}\n  Bo *"))[1].lines().join(" ")
  expect bo.contains("If the news comes to you in their place, they have no other calls.")
}

fn Card.deputy_steps(self) -> List<Step> {
  if @stand_in is some(:calls(steps)) { steps } else { [] }
}

// Adds who is called, by whom and when, as `holder` follows these steps. `unnamed` is the calls
// that they hand to a deputy, though they have no step for them.
fn follow(
  cards: [Card],
  holder: Id,
  steps: [Step],
  unnamed: [Id],
  away: Set<Id>,
  edit minute: Int,
  edit calls: List<(Int, Id, Id)>,
) {
  var handed = List<Id>()
  for step in steps {
    called = step.person.id
    if step.language is none or not has_digits(step.person) { continue }
    if handed.has(called) { continue }
    calls.push((minute, holder, called))
    if away.has(called) {
      minute += 1
      if step.if_no_answer is :take_over(more) {
        follow(cards, holder, more, [], away, edit minute, edit calls)
      } else if step.if_no_answer is :deputy_only(more, left_off) {
        follow(cards, holder, more, left_off, away, edit minute, edit calls)
      }
    } else {
      minute += 3
      theirs = cards.first_where(card => card.row.person.id == called) else panic("no card")
      if step.role is :deputy {
        handed = steps.filter(other => other.role is :handed_over).map(other => other.person.id)
        handed.extend(unnamed)
      }

      first = theirs.deputy_steps().filter(other => handed.has(other.person.id))
      var their_minute = minute
      follow(cards, called, first + theirs.steps, [], away, edit their_minute, edit calls)
    }
  }
}

test "following the cards gives the calls that the screen shows" (draws: List<Draw>) {
  plan = drawn_either_way(draws)
  cards = make(plan)
  rows = Cascade(plan).rows
  away = Set.of(rows.filter(row => row.person.is_unreachable).map(row => row.person.id))

  var followed = List<(Int, Id, Id)>()
  if rows.find_where(row => row.heard_at() == 0) is some(first) {
    var minute = 0
    steps = cards[first].deputy_steps() + cards[first].steps
    follow(cards, rows[first].person.id, steps, [], away, edit minute, edit followed)
  }

  shown = rows.filter_map(row => {
    :called(call) = row.outcome else return none
    (call.start, rows[call.caller].person.id, row.person.id)
  })

  expect followed.size == shown.size and Set.of(followed) == Set.of(shown)
}
