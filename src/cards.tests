import ./people { Id }
import ./samples { Draw, drawn_plan, plan_of }

const office = """
  Ann Arabic English
    Bo ! English
      Cy +Ann English Arabic
        Di
      Ed French
    Flo -
      Gus
  """

fn card_text(at: Size) -> Text { make(plan_of(office))[at].lines().join("\n") }

test "a card has each call, and what to do if it's missed" {
  expect card_text(0) == """
    PHONE TREE
    Ann, tel 555 100

    You have the news first.

    Then call, in this order:
    1. Bo, tel 555 101 (English)
       Only if no answer, call:
       1.1. Cy, tel 555 102 (English)
            Only if no answer, call:
          1.1.1. Di, tel 555 103 (Arabic)
       1.2. Ed: no shared language. Tell the
            coordinator.
    2. Flo, tel 555 105 (Arabic)
       If no answer, tell the coordinator.
    """
}

test "a card says who will call and when, whoever is marked today" {
  expect card_text(3) == """
    PHONE TREE
    Di, tel 555 103

    If everyone answers, you'll hear by minute 9
    from Cy, tel 555 102

    You have nobody to call.
    """
}

test "a card warns someone whom the news can't reach" {
  expect card_text(4).contains("As the tree stands, the news won't reach")
}

test "everyone has a card, and a page breaks only between cards" (draws: List<Draw>) {
  cards = make(drawn_plan(draws))
  pages = sheet(cards).split('\x0c').list()
  for at in 0..draws.size {
    expect pages.count(page => page.contains("PHONE TREE\nP{at}., tel 555 {100 + at}\n")) == 1
  }

  for card in cards {
    expect pages.any(page => page.contains(card.lines().join("\n")))
  }

  for page in pages {
    expect page.lines().size <= 60 or page.count("PHONE TREE") == 1
  }
}

// Adds who is called, by whom and when, as `holder` follows these steps.
fn follow(
  cards: [Card],
  holder: Id,
  steps: [Step],
  away: Set<Id>,
  edit minute: Int,
  edit calls: List<(Int, Id, Id)>,
) {
  for step in steps {
    if step.language is none { continue }
    called = step.person.id
    calls.push((minute, holder, called))
    if away.has(called) {
      minute += 1
      if step.if_no_answer is :take_over(more) {
        follow(cards, holder, more, away, edit minute, edit calls)
      }
    } else {
      minute += 3
      theirs = cards.first_where(card => card.row.person.id == called) else panic("no card")
      var their_minute = minute
      follow(cards, called, theirs.steps, away, edit their_minute, edit calls)
    }
  }
}

test "following the cards gives the calls that the screen shows" (draws: List<Draw>) {
  plan = drawn_plan(draws)
  cards = make(plan)
  head = cards.first() else return
  rows = Cascade(plan).rows
  away = Set.of(rows.filter(row => row.person.is_unreachable).map(row => row.person.id))

  var minute = 0, followed = List<(Int, Id, Id)>()
  follow(cards, head.row.person.id, head.steps, away, edit minute, edit followed)
  expect followed == rows.filter_map(row => {
    :called(call) = row.outcome else return none
    (call.start, rows[call.caller].person.id, row.person.id)
  })
}
