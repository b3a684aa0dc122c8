import ./edits
import ./people { Id, Language }
import ./testing/samples { mixed_office, plan_of }
import ./tree { Plan, Timing }

fn card_lines(plan: Plan, at: Size) -> List<Text> { lines_of(cards.make(plan)[at]) }

fn office_card(at: Size) -> Text { card_lines(plan_of(mixed_office), at).join("\n") }

test "a card has each call, and what to do if it's missed" {
  expect office_card(0) == """
    PHONE TREE
    Ann, tel 555 100

    You have the news first.

    Then call, in this order:
    1. Bo, tel 555 101 (English)
       Only if no answer, call:
       1.1. Cy, tel 555 102 (English)
            Only if no answer, call:
          1.1.1. Di, tel 555 103 (Arabic)
       1.2. Ed, tel 555 104: no shared language.
            Tell the coordinator.
    2. Flo, tel 555 105 (Arabic)
       If no answer, tell the coordinator.
    """
}

test "a card says who will call and when, whoever is marked today" {
  expect office_card(3) == """
    PHONE TREE
    Di, tel 555 103

    If everyone answers, you'll hear by minute 9
    from Cy, tel 555 102

    You have nobody to call.
    """
}

test "the minute on a card follows the plan's call times" {
  plan = Plan { ..plan_of(mixed_office), timing: Timing { answered: 7, missed: 2 } }
  expect card_lines(plan, 3).join(" ").contains("by minute 21 from Cy")
}

test "a missing number isn't called, and leaves a blank on its owner's card" {
  var plan = plan_of("Ann\n  Bo")
  edits.set_details(edit plan, Id(2), edits.Details {
    name: "Bo",
    phone: "",
    languages: [Language("Arabic")],
  })

  expect card_lines(plan, 0).has("1. Bo: no number. Tell the coordinator.")
  expect card_lines(plan, 1).has("Bo, tel ___________")
}

test "a card warns someone whom the news can't reach" {
  expect office_card(4).contains("As the tree stands, the news won't reach")
}

const with_deputy = """
  Ann
    Bo +Di
      Cy
      Di *
        Ed
      Flo +Ann
        Gus
  """

test "after a missed call the deputy comes first, with the calls to hand over" {
  expect card_lines(plan_of(with_deputy), 0)[5..].join("\n") == """
    Then call, in this order:
    1. Bo, tel 555 101 (Arabic)
       Only if no answer, call:
       1.1. Their deputy, Di, tel 555 103
            (Arabic)
            If they answer, hand over these
            calls, and skip them yourself:
            - Cy, tel 555 102
            If no answer, tell the coordinator.
       1.2. Only if Di (1.1) didn't answer: Cy,
            tel 555 102 (Arabic)
       1.3. Flo, tel 555 105 (Arabic)
            Only if no answer, call:
          1.3.1. Gus, tel 555 106 (Arabic)
    """
}

test "a deputy's card has the calls that they may be handed, and no others" {
  expect card_lines(plan_of(with_deputy), 3)[6..].join("\n") == """
    AS DEPUTY
    You stand in for Bo. You may be handed some
    of these calls. Only when asked, make those
    first, in order:
    D1. Cy, tel 555 102 (Arabic)

    Then your own calls, in this order:
    1. Ed, tel 555 104 (Arabic)
    """
}

test "that includes a call that only another deputy, later in the tree, would hand them" {
  outline = with_deputy.replace("Bo +Di", "Bo +Di +Hal").replace("Ann\n  Bo", "Ann +Hal\n  Bo")
  expect card_lines(plan_of("{outline}\n  Hal *"), 3).has("D2. Flo, tel 555 105 (Arabic)")
}

// Ann lacks Bo's list here.
fn without_bos_list() -> Plan { plan_of(with_deputy.replace("Bo +Di", "Bo - +Di")) }

test "a list that the holder lacks has only its deputy, who is handed calls without their names" {
  expect card_lines(without_bos_list(), 0)[5..].join("\n") == """
    Then call, in this order:
    1. Bo, tel 555 101 (Arabic)
       Only if no answer, call:
       1.1. Their deputy, Di, tel 555 103
            (Arabic)
            If they answer, ask them to make all
            the D steps on their card.
            If no answer, tell the coordinator.
       For any calls left on Bo's list, tell the
       coordinator.
    """
}

test "those calls are still on the deputy's card" {
  expect card_lines(without_bos_list(), 3)[10..14].join("\n") == """
    D1. Cy, tel 555 102 (Arabic)
    D2. Flo, tel 555 105 (Arabic)
        If no answer, tell the coordinator.

    """
}

test "a deputy who lacks their caller's list has no calls to be handed" {
  di = card_lines(plan_of(with_deputy.replace("Bo +Di", "Bo")), 3).join(" ")
  expect di.contains("You stand in for Bo. There are no calls to hand you.  Then your own calls")
}

test "if the head has no other calls, their deputy needs no list" {
  bo = card_lines(plan_of("Ann{each("", " +Bo")}\n  Bo *"), 1).join(" ")
  expect bo.contains("If the news comes to you in their place, they have no other calls.")
}
