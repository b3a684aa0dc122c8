import ./people { Id, Language }
import ./testing/drill { Dialed, drill }
import ./testing/printed { Printed, cut_up, lacks_heads_list, name_and_number, told_apart }
import ./testing/samples { Draw, deep_plan, drawn_either_way, has_digits, make_namesakes, plan_of }
import ./tree { Branch, Timing }

const office = """
  Ann Arabic English
    Bo ! English
      Cy +Ann English Arabic
        Di
      Ed French
    Flo -
      Gus
  """

fn card_text(at: Size) -> Text { make(plan_of(office))[at].lines().join("\n") }

test "a card has each call, and what to do if it's missed" {
  expect card_text(0) == """
    PHONE TREE
    Ann, tel 555 100

    You have the news first.

    Then call, in this order:
    1. Bo, tel 555 101 (English)
       Only if no answer, call:
       1.1. Cy, tel 555 102 (English)
            Only if no answer, call:
          1.1.1. Di, tel 555 103 (Arabic)
       1.2. Ed, tel 555 104: no shared language.
            Tell the coordinator.
    2. Flo, tel 555 105 (Arabic)
       If no answer, tell the coordinator.
    """
}

test "a card says who will call and when, whoever is marked today" {
  expect card_text(3) == """
    PHONE TREE
    Di, tel 555 103

    If everyone answers, you'll hear by minute 9
    from Cy, tel 555 102

    You have nobody to call.
    """
}

test "the minute on a card follows the plan's call times" {
  plan = Plan { ..plan_of(office), timing: Timing { answered: 7, missed: 2 } }
  expect make(plan)[3].lines().join(" ").contains("by minute 21 from Cy")
}

test "a missing number isn't called, and leaves a blank on its owner's card" {
  var plan = plan_of("Ann\n  Bo")
  edits.set_details(edit plan, Id(2), edits.Details {
    name: "Bo",
    phone: "",
    languages: [Language("Arabic")],
  })

  expect make(plan)[0].lines().has("1. Bo: no number. Tell the coordinator.")
  expect make(plan)[1].lines().has("Bo, tel ___________")
}

test "a card warns someone whom the news can't reach" {
  expect card_text(4).contains("As the tree stands, the news won't reach")
}

const with_deputy = """
  Ann
    Bo +Di
      Cy
      Di *
        Ed
      Flo +Ann
        Gus
  """

test "after a missed call the deputy comes first, with the calls to hand over" {
  expect make(plan_of(with_deputy))[0].lines()[5..].join("\n") == """
    Then call, in this order:
    1. Bo, tel 555 101 (Arabic)
       Only if no answer, call:
       1.1. Their deputy, Di, tel 555 103
            (Arabic)
            If they answer, hand over these
            calls, and skip them yourself:
            - Cy, tel 555 102
            If no answer, tell the coordinator.
       1.2. Only if Di (1.1) didn't answer: Cy,
            tel 555 102 (Arabic)
       1.3. Flo, tel 555 105 (Arabic)
            Only if no answer, call:
          1.3.1. Gus, tel 555 106 (Arabic)
    """
}

test "a deputy's card has the calls that they may be handed, and no others" {
  expect make(plan_of(with_deputy))[3].lines()[6..].join("\n") == """
    AS DEPUTY
    You stand in for Bo. You may be handed some
    of these calls. Only when asked, make those
    first, in order:
    D1. Cy, tel 555 102 (Arabic)

    Then your own calls, in this order:
    1. Ed, tel 555 104 (Arabic)
    """
}

test "that includes a call that only another deputy, later in the tree, would hand them" {
  outline = with_deputy.replace("Bo +Di", "Bo +Di +Hal").replace("Ann\n  Bo", "Ann +Hal\n  Bo")
  expect make(plan_of("{outline}\n  Hal *"))[3].lines().has("D2. Flo, tel 555 105 (Arabic)")
}

// Ann lacks Bo's list here.
fn without_bos_list() -> Plan { plan_of(with_deputy.replace("Bo +Di", "Bo - +Di")) }

test "a list that the holder lacks has only its deputy, who is handed calls without their names" {
  expect make(without_bos_list())[0].lines()[5..].join("\n") == """
    Then call, in this order:
    1. Bo, tel 555 101 (Arabic)
       Only if no answer, call:
       1.1. Their deputy, Di, tel 555 103
            (Arabic)
            If they answer, ask them to make all
            the D steps on their card.
            If no answer, tell the coordinator.
       For any calls left on Bo's list, tell the
       coordinator.
    """
}

test "those calls are still on the deputy's card" {
  expect make(without_bos_list())[3].lines()[10..14].join("\n") == """
    D1. Cy, tel 555 102 (Arabic)
    D2. Flo, tel 555 105 (Arabic)
        If no answer, tell the coordinator.

    """
}

// Only Ann's card hands Flo to Eve, and it lacks both lists on the way. Bo would keep that call,
// since he could go on to Gil and Eve couldn't.
test "so is a call that's handed over below two lists that the holder lacks" {
  plan = plan_of("""
    Ann
      Bo - Arabic English
        Cy -
        Di * +Eve
          Eve * -
          Flo +Bo Arabic English
            Gil - English
    """)
  printed = cut_up(sheet(make(plan)))
  (ann, eve) = (printed[0], printed[4])
  expect ann.instructions["1.1.1."]
    == "Their deputy, Eve, tel 555 104 (Arabic) If they answer, ask them to make all the D steps on their card."
  expect eve.instructions.keys() == ["D1."] and eve.instructions["D1."].starts_with("Flo, tel")
  check_printed(plan)
}

test "a deputy who lacks their caller's list has no calls to be handed" {
  di = make(plan_of(with_deputy.replace("Bo +Di", "Bo")))[3].lines().join(" ")
  expect di.contains("You stand in for Bo. There are no calls to hand you.  Then your own calls")
}

test "if the head has no other calls, their deputy needs no list" {
  bo = make(plan_of("Ann{each("", " +Bo")}\n  Bo *"))[1].lines().join(" ")
  expect bo.contains("If the news comes to you in their place, they have no other calls.")
}

test "everyone has a card, and a page breaks only between cards" (draws: List<Draw>) {
  cards = make(drawn_either_way(draws))
  pages = sheet(cards).split('\x0c').list()
  for at, draw in draws {
    number = if draw.number % 5 == 4 { "___________" } else { "555 {100 + at}" }
    expect pages.count(page => page.contains("PHONE TREE\nP{at}., tel {number}\n")) == 1
  }

  for card in cards {
    expect pages.any(page => page.contains(card.lines().join("\n")))
  }

  for page in pages {
    expect page.lines().size <= 60 or page.count("PHONE TREE") == 1
  }
}

test "a page holds as many cards as fit" {
  // Ann's card takes 27 lines with the line below it, and each of the others takes 8.
  outline = "Ann" + List.filled_by(20, at => "\n  P{at}").join("")
  expect sheet(make(plan_of(outline))).split('\x0c').map(page => page.count("PHONE TREE"))
    == [5, 7, 7, 2]
}

fn Card.deputy_steps(self) -> List<Step> {
  if @stand_in is some(:calls(steps)) { steps } else { [] }
}

// Adds who is called, by whom and when, as `holder` follows these steps. `unnamed` is the calls
// that they hand to a deputy, though they have no step for them.
fn follow(
  cards: [Card],
  holder: Id,
  steps: [Step],
  unnamed: [Id],
  away: Set<Id>,
  edit minute: Int,
  edit calls: List<(Int, Id, Id)>,
) {
  var handed = List<Id>()
  for step in steps {
    called = step.person.id
    if step.language is none or not has_digits(step.person) { continue }
    if handed.has(called) { continue }
    calls.push((minute, holder, called))
    if away.has(called) {
      minute += 1
      if step.if_no_answer is :take_over(more) {
        follow(cards, holder, more, [], away, edit minute, edit calls)
      } else if step.if_no_answer is :deputy_only(more, left_off) {
        follow(cards, holder, more, left_off, away, edit minute, edit calls)
      }
    } else {
      minute += 3
      theirs = cards.first_where(card => card.row.person.id == called) else panic("no card")
      if step.role is :deputy {
        handed = steps.filter(other => other.role is :handed_over).map(other => other.person.id)
        handed.extend(unnamed)
      }

      first = theirs.deputy_steps().filter(other => handed.has(other.person.id))
      var their_minute = minute
      follow(cards, called, first + theirs.steps, [], away, edit their_minute, edit calls)
    }
  }
}

test "following the cards gives the calls that the screen shows" (draws: List<Draw>) {
  plan = drawn_either_way(draws)
  cards = make(plan)
  rows = Cascade(plan).rows
  away = Set.of(rows.filter(row => row.person.is_unreachable).map(row => row.person.id))

  var followed = List<(Int, Id, Id)>()
  if rows.find_where(row => row.heard_at() == 0) is some(first) {
    var minute = 0
    steps = cards[first].deputy_steps() + cards[first].steps
    follow(cards, rows[first].person.id, steps, [], away, edit minute, edit followed)
  }

  shown = rows.filter_map(row => {
    :called(call) = row.outcome else return none
    (call.start, rows[call.caller].person.id, row.person.id)
  })

  expect followed.size == shown.size and Set.of(followed) == Set.of(shown)
}

// The rest of these tests read only the printed sheet, as the staff will.

// Whether the row `holder` has the number of the row `at`.
fn may_know(rows: [Row], holder: Size, at: Size) -> Bool {
  owner = rows[at].parent else return false
  owner == holder
    or rows[at].person.is_deputy
    or rows[owner].person.list_holders.has(rows[holder].person.id)
}

// Where a card goes on to a list that its holder lacks, it has just the deputy's step, which names
// nobody to hand over. The sentence follows exactly if there's anyone else on the list.
fn check_left_off(card: Printed, rows: [Row], holder: Size) {
  var sentences = 0
  for label, instruction in card.instructions {
    if not instruction.ends_with(" Only if no answer, call:") { continue }
    owner = rows.find_where(row => instruction.contains("{name_and_number(row.person)} ("))
      else panic("can't read {instruction}")
    list = rows.filter(row => row.parent == owner)
    if rows[owner].person.list_holders.has(rows[holder].person.id) {
      expect card.labels(label).size == list.size
      continue
    }

    deputy = list.first_where(row => row.person.is_deputy) else panic("no deputy after {label}")
    step = card.instructions["{label}1."]
    expect card.labels(label).size == 1 and not step.contains(" - ")
    expect step.starts_with("Their deputy, {told_apart(deputy.person)}")
    if list.size > 1 {
      sentences += 1
      expect card.instructions["{label}left"]
        == "For any calls left on {rows[owner].person.name}'s list, tell the coordinator."
    }
  }

  expect card.instructions.count((label, _) => label.ends_with("left")) == sentences
}

fn check_printed(plan: Plan) {
  cards = cut_up(sheet(make(plan)))
  rows = Cascade(plan).rows
  staff = rows.map(row => row.person)
  expect cards.map(card => card.holder) == staff.map(person => name_and_number(person))

  today = drill(cards, staff, plan.timing)
  expect today.calls.sorted_by(call => staff.find(call.called) else 0) == rows.filter_map(row => {
    :called(call) = row.outcome else return none
    Dialed {
      start: call.start,
      end: call.end,
      caller: rows[call.caller].person,
      called: row.person,
    }
  })

  // No call is dropped in silence: the coordinator is told of that person, or of their caller. A
  // head's deputy with no number is blocked too, though that's nobody's call.
  for at, row in rows {
    if row.outcome is :blocked(caller, _) and row.parent is some(owner) {
      expect today.reported.has(told_apart(row.person))
        or today.reported.has(told_apart(staff[owner]))
        or staff[caller].is_unreachable
    }
  }

  // A card gives no number that its holder lacks, and says whom they stand in for.
  for holder, card in cards {
    check_left_off(card, rows, holder)
    calls = card.instructions.values().join(" ")
    for at, person in staff {
      expect not calls.contains("tel {person.phone}")
        or not has_digits(person)
        or may_know(rows, holder, at)
    }

    expect (card.as_deputy is not none) == staff[holder].is_deputy
    if card.as_deputy is some(text) and rows[holder].parent is some(owner) {
      expect text.starts_with("AS DEPUTY You stand in for {staff[owner].name}")
      expect text.ends_with(lacks_heads_list)
        == (owner == 0
          and not staff[0].list_holders.has(staff[holder].id)
          and rows.count(row => row.parent == 0) > 1)
    }
  }

  // What each card promises comes true when everyone answers.
  at_work = staff.map(person => Person { ..person, is_unreachable: false })
  calls = drill(cards, at_work, plan.timing).calls
  for at, card in cards {
    expect card.incoming == match calls.first_where(call => call.called == at_work[at]) {
      some(call) =>
        "If everyone answers, you'll hear by minute {call.end} from {name_and_number(call.caller)}"
      none if at == 0 => "You have the news first."
      none => "As the tree stands, the news won't reach you. Tell the coordinator."
    }
  }
}

// It's what a stranger learns from a card that's dropped in the street.
fn check_names(plan: Plan) {
  rows = Cascade(plan).rows
  for holder, card in make(plan) {
    text = card.lines().join(" ")
    for at, row in rows {
      if at == holder or at == rows[holder].parent or may_know(rows, holder, at) { continue }
      expect not text.contains(row.person.name)
      expect not has_digits(row.person) or not text.contains(row.person.phone)
    }
  }
}

test "a card names nobody whose number its holder lacks, but a deputy or their caller" (
  draws: List<Draw>,
) {
  check_names(drawn_either_way(draws))
}

test "nor does it in deep trees" {
  set_time_limit(120s)
  for seed in 0..300 { check_names(deep_plan(seed)) }
}

// Longer names make the lines wrap in different places.
fn lengthen_names(edit branch: Branch) {
  words = ["", " Haddad", " عبد الرحمن الخطيب", " Maria de los Angeles Santos y Fernandez"]
  branch.person.name = "{branch.person.name}{words[Int(branch.person.id) % words.size]}"
  for edit below in branch.calls { lengthen_names(edit below) }
}

test "following the printed cards gives the calls that the screen shows" (
  draws: List<Draw>,
  timing: Timing,
) {
  set_time_limit(120s)
  var plan = drawn_either_way(draws, timing)
  if edit plan.head is some(head) { lengthen_names(edit head) }
  check_printed(plan)
}

test "they do so when everyone with a number has the same name" (draws: List<Draw>) {
  set_time_limit(120s)
  var plan = drawn_either_way(draws)
  if edit plan.head is some(head) { make_namesakes(edit head, "Mohammad Ali") }
  check_printed(plan)
}

test "they do so in deep trees, where one deputy hands calls to another" {
  set_time_limit(120s)
  for seed in 0..300 {
    var plan = deep_plan(seed)
    if seed % 2 == 0 and edit plan.head is some(head) { make_namesakes(edit head, "Mohammad Ali") }
    check_printed(plan)
  }
}

test "they do so in one office, whoever is away" {
  var plan = Plan { ..plan_of(office), timing: Timing { answered: 5, missed: 2 } }
  for id in 1..=7 {
    if each(false, true) { edits.toggle_unreachable(edit plan, Id(id)) }
  }

  check_printed(plan)
}

test "and with a long list, or many missed calls in a row" {
  list = List.filled_by(12, at => "\n  L{at} !\n    M{at}").join("")
  check_printed(plan_of("Ann{list}"))
  chain = List.filled_by(12, at => "\n{"  ".repeat(at + 1)}C{at} ! +Ann").join("")
  check_printed(plan_of("Ann{chain}\n  Bo"))
}
