import ./cascade { Cascade, Row }
import ./edits
import ./people { Id, Person }
import ./testing/drill { Dialed, drill }
import ./testing/printed { Printed, cut_up, lacks_heads_list, name_and_number, told_apart }
import ./testing/samples {
  Draw, deep_plan, drawn_either_way, has_digits, make_namesakes, mixed_office, plan_of,
}
import ./tree { Branch, Plan, Timing }

test "everyone has a card, and a page breaks only between cards" (draws: List<Draw>) {
  made = cards.make(drawn_either_way(draws))
  pages = lay_out(made).split('\x0c').list()
  for at, draw in draws {
    number = if draw.number % 5 == 4 { "___________" } else { "555 {100 + at}" }
    expect pages.count(page => page.contains("PHONE TREE\nP{at}., tel {number}\n")) == 1
  }

  for card in made {
    expect pages.any(page => page.contains(card_text.lines_of(card).join("\n")))
  }

  for page in pages {
    expect page.lines().size <= 60 or page.count("PHONE TREE") == 1
  }
}

test "a page holds as many cards as fit" {
  // Ann's card takes 27 lines with the line below it, and each of the others takes 8.
  outline = "Ann" + List.filled_by(20, at => "\n  P{at}").join("")
  expect lay_out(cards.make(plan_of(outline))).split('\x0c').map(page => page.count("PHONE TREE"))
    == [5, 7, 7, 2]
}

// Following the printed cards.

fn check_printed(plan: Plan) {
  printed = cut_up(lay_out(cards.make(plan)))
  rows = Cascade(plan).rows
  staff = rows.map(row => row.person)
  expect printed.map(card => card.holder) == staff.map(person => name_and_number(person))

  today = drill(printed, staff, plan.timing)
  expect today.calls.sorted_by(call => staff.find(call.called) else 0) == rows.filter_map(row => {
    :called(call) = row.outcome else return none
    Dialed {
      start: call.start,
      end: call.end,
      caller: rows[call.caller].person,
      called: row.person,
    }
  })

  // No call is dropped in silence: the coordinator is told of that person, or of their caller. A
  // head's deputy with no number is blocked too, though that's nobody's call.
  for at, row in rows {
    if row.outcome is :blocked(caller, _) and row.parent is some(owner) {
      expect today.reported.has(told_apart(row.person))
        or today.reported.has(told_apart(staff[owner]))
        or staff[caller].is_unreachable
    }
  }

  // A card gives no number that its holder lacks, and says whom they stand in for.
  for holder, card in printed {
    check_left_off(card, rows, holder)
    calls = card.instructions.values().join(" ")
    for at, person in staff {
      expect not calls.contains("tel {person.phone}")
        or not has_digits(person)
        or may_know(rows, holder, at)
    }

    expect (card.as_deputy is not none) == staff[holder].is_deputy
    if card.as_deputy is some(text) and rows[holder].parent is some(owner) {
      expect text.starts_with("AS DEPUTY You stand in for {staff[owner].name}")
      expect text.ends_with(lacks_heads_list)
        == (owner == 0
          and not staff[0].list_holders.has(staff[holder].id)
          and rows.count(row => row.parent == 0) > 1)
    }
  }

  // What each card promises comes true when everyone answers.
  at_work = staff.map(person => Person { ..person, is_unreachable: false })
  calls = drill(printed, at_work, plan.timing).calls
  for at, card in printed {
    expect card.incoming == match calls.first_where(call => call.called == at_work[at]) {
      some(call) =>
        "If everyone answers, you'll hear by minute {call.end} from {name_and_number(call.caller)}"
      none if at == 0 => "You have the news first."
      none => "As the tree stands, the news won't reach you. Tell the coordinator."
    }
  }
}

// Where a card goes on to a list that its holder lacks, it has just the deputy's step, which names
// nobody to hand over. The sentence follows exactly if there's anyone else on the list.
fn check_left_off(card: Printed, rows: [Row], holder: Size) {
  var sentences = 0
  for label, instruction in card.instructions {
    if not instruction.ends_with(" Only if no answer, call:") { continue }
    owner = rows.find_where(row => instruction.contains("{name_and_number(row.person)} ("))
      else panic("can't read {instruction}")
    list = rows.filter(row => row.parent == owner)
    if rows[owner].person.list_holders.has(rows[holder].person.id) {
      expect card.labels(label).size == list.size
      continue
    }

    deputy = list.first_where(row => row.person.is_deputy) else panic("no deputy after {label}")
    step = card.instructions["{label}1."]
    expect card.labels(label).size == 1 and not step.contains(" - ")
    expect step.starts_with("Their deputy, {told_apart(deputy.person)}")
    if list.size > 1 {
      sentences += 1
      expect card.instructions["{label}left"]
        == "For any calls left on {rows[owner].person.name}'s list, tell the coordinator."
    }
  }

  expect card.instructions.count((label, _) => label.ends_with("left")) == sentences
}

// Whether the row `holder` has the number of the row `at`.
fn may_know(rows: [Row], holder: Size, at: Size) -> Bool {
  owner = rows[at].parent else return false
  owner == holder
    or rows[at].person.is_deputy
    or rows[owner].person.list_holders.has(rows[holder].person.id)
}

// Longer names make the lines wrap in different places.
fn lengthen_names(edit branch: Branch) {
  words = ["", " Haddad", " عبد الرحمن الخطيب", " Maria de los Angeles Santos y Fernandez"]
  branch.person.name = "{branch.person.name}{words[Int(branch.person.id) % words.size]}"
  for edit below in branch.calls { lengthen_names(edit below) }
}

test "following the printed cards gives the calls that the screen shows" (
  draws: List<Draw>,
  timing: Timing,
) {
  set_time_limit(120s)
  var plan = drawn_either_way(draws, timing)
  if edit plan.head is some(head) { lengthen_names(edit head) }
  check_printed(plan)
}

test "they do so when everyone with a number has the same name" (draws: List<Draw>) {
  set_time_limit(120s)
  var plan = drawn_either_way(draws)
  if edit plan.head is some(head) { make_namesakes(edit head, "Mohammad Ali") }
  check_printed(plan)
}

test "they do so in deep trees, where one deputy hands calls to another" {
  set_time_limit(120s)
  for seed in 0..300 {
    var plan = deep_plan(seed)
    if seed % 2 == 0 and edit plan.head is some(head) { make_namesakes(edit head, "Mohammad Ali") }
    check_printed(plan)
  }
}

test "they do so in one office, whoever is away" {
  var plan = Plan { ..plan_of(mixed_office), timing: Timing { answered: 5, missed: 2 } }
  for id in 1..=7 {
    if each(false, true) { edits.toggle_unreachable(edit plan, Id(id)) }
  }

  check_printed(plan)
}

test "and with a long list, or many missed calls in a row" {
  list = List.filled_by(12, at => "\n  L{at} !\n    M{at}").join("")
  check_printed(plan_of("Ann{list}"))
  chain = List.filled_by(12, at => "\n{"  ".repeat(at + 1)}C{at} ! +Ann").join("")
  check_printed(plan_of("Ann{chain}\n  Bo"))
}

// Only Ann's card hands Flo to Eve, and it lacks both lists on the way. Bo would keep that call,
// since he could go on to Gil and Eve couldn't.
test "a deputy's card has a call that's handed over below two lists that the holder lacks" {
  plan = plan_of("""
    Ann
      Bo - Arabic English
        Cy -
        Di * +Eve
          Eve * -
          Flo +Bo Arabic English
            Gil - English
    """)
  printed = cut_up(lay_out(cards.make(plan)))
  (ann, eve) = (printed[0], printed[4])
  expect ann.instructions["1.1.1."]
    == "Their deputy, Eve, tel 555 104 (Arabic) If they answer, ask them to make all the D steps on their card."
  expect eve.instructions.keys() == ["D1."] and eve.instructions["D1."].starts_with("Flo, tel")
  check_printed(plan)
}

// What a card gives away.

// It's what a stranger learns from a card that's dropped in the street.
fn check_names(plan: Plan) {
  rows = Cascade(plan).rows
  for holder, card in cards.make(plan) {
    text = card_text.lines_of(card).join(" ")
    for at, row in rows {
      if at == holder or at == rows[holder].parent or may_know(rows, holder, at) { continue }
      expect not text.contains(row.person.name)
      expect not has_digits(row.person) or not text.contains(row.person.phone)
    }
  }
}

test "a card names nobody whose number its holder lacks, but a deputy or their caller" (
  draws: List<Draw>,
) {
  check_names(drawn_either_way(draws))
}

test "nor does it in deep trees" {
  set_time_limit(120s)
  for seed in 0..300 { check_names(deep_plan(seed)) }
}
