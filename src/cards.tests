import ./people { Id, Language }
import ./samples { Draw, drawn_plan, has_digits, make_namesakes, plan_of }
import ./tree { Branch, Timing }

const office = """
  Ann Arabic English
    Bo ! English
      Cy +Ann English Arabic
        Di
      Ed French
    Flo -
      Gus
  """

fn card_text(at: Size) -> Text { make(plan_of(office))[at].lines().join("\n") }

test "a card has each call, and what to do if it's missed" {
  expect card_text(0) == """
    PHONE TREE
    Ann, tel 555 100

    You have the news first.

    Then call, in this order:
    1. Bo, tel 555 101 (English)
       Only if no answer, call:
       1.1. Cy, tel 555 102 (English)
            Only if no answer, call:
          1.1.1. Di, tel 555 103 (Arabic)
       1.2. Ed, tel 555 104: no shared language.
            Tell the coordinator.
    2. Flo, tel 555 105 (Arabic)
       If no answer, tell the coordinator.
    """
}

test "a card says who will call and when, whoever is marked today" {
  expect card_text(3) == """
    PHONE TREE
    Di, tel 555 103

    If everyone answers, you'll hear by minute 9
    from Cy, tel 555 102

    You have nobody to call.
    """
}

test "the minute on a card follows the plan's call times" {
  plan = Plan { ..plan_of(office), timing: Timing { answered: 7, missed: 2 } }
  expect make(plan)[3].lines().join(" ").contains("by minute 21 from Cy")
}

test "a missing number isn't called, and leaves a blank on its owner's card" {
  var plan = plan_of("Ann\n  Bo")
  edits.set_details(edit plan, Id(2), edits.Details {
    name: "Bo",
    phone: "",
    languages: [Language("Arabic")],
  })

  expect make(plan)[0].lines().has("1. Bo: no number. Tell the coordinator.")
  expect make(plan)[1].lines().has("Bo, tel ___________")
}

test "a card warns someone whom the news can't reach" {
  expect card_text(4).contains("As the tree stands, the news won't reach")
}

test "everyone has a card, and a page breaks only between cards" (draws: List<Draw>) {
  cards = make(drawn_plan(draws))
  pages = sheet(cards).split('\x0c').list()
  for at, draw in draws {
    number = if draw.number % 5 == 4 { "___________" } else { "555 {100 + at}" }
    expect pages.count(page => page.contains("PHONE TREE\nP{at}., tel {number}\n")) == 1
  }

  for card in cards {
    expect pages.any(page => page.contains(card.lines().join("\n")))
  }

  for page in pages {
    expect page.lines().size <= 60 or page.count("PHONE TREE") == 1
  }
}

test "a page holds as many cards as fit" {
  // Ann's card takes 27 lines with the line below it, and each of the others takes 8.
  outline = "Ann" + List.filled_by(20, at => "\n  P{at}").join("")
  expect sheet(make(plan_of(outline))).split('\x0c').map(page => page.count("PHONE TREE"))
    == [5, 7, 7, 2]
}

// Adds who is called, by whom and when, as `holder` follows these steps.
fn follow(
  cards: [Card],
  holder: Id,
  steps: [Step],
  away: Set<Id>,
  edit minute: Int,
  edit calls: List<(Int, Id, Id)>,
) {
  for step in steps {
    if step.language is none or not has_digits(step.person) { continue }
    called = step.person.id
    calls.push((minute, holder, called))
    if away.has(called) {
      minute += 1
      if step.if_no_answer is :take_over(more) {
        follow(cards, holder, more, away, edit minute, edit calls)
      }
    } else {
      minute += 3
      theirs = cards.first_where(card => card.row.person.id == called) else panic("no card")
      var their_minute = minute
      follow(cards, called, theirs.steps, away, edit their_minute, edit calls)
    }
  }
}

test "following the cards gives the calls that the screen shows" (draws: List<Draw>) {
  plan = drawn_plan(draws)
  cards = make(plan)
  head = cards.first() else return
  rows = Cascade(plan).rows
  away = Set.of(rows.filter(row => row.person.is_unreachable).map(row => row.person.id))

  var minute = 0, followed = List<(Int, Id, Id)>()
  follow(cards, head.row.person.id, head.steps, away, edit minute, edit followed)
  expect followed == rows.filter_map(row => {
    :called(call) = row.outcome else return none
    (call.start, rows[call.caller].person.id, row.person.id)
  })
}

// The rest of these tests read only the printed sheet, as the staff will.

// Each instruction has its label, such as "2.1.", and its lines are joined up again.
data Printed { holder: Text, incoming: Text, instructions: Map<Text, Text> }

fn joined(lines: Str) -> Text { lines.lines().map(line => line.trim()).join(" ") }

fn read_card(text: Str) -> Printed {
  [top, incoming, calls] = text.trim().split_text("\n\n").list() else panic("can't read {text}")
  var instructions = Map<Text, Text>(), label = ""
  for line in calls.lines()[1..] {
    (first, rest) = line.trim().cut(' ')
    if first.ends_with(".") and first.replace(".", "").to_int() is not none {
      label = first
      expect not instructions.has(label)
      instructions[label] = rest else ""
    } else {
      instructions[label].add(" {line.trim()}")
    }
  }

  expect calls.starts_with("You have nobody to call.") == instructions.is_empty()
  Printed {
    holder: joined(top).trim_prefix("PHONE TREE "),
    incoming: joined(incoming),
    instructions,
  }
}

fn cut_up(printed: Str) -> List<Printed> {
  pieces = printed.replace("\x0c", "").split_text("- ".repeat(21) + "-\n").map(piece => "{piece}")
  pieces.filter(piece => not piece.is_empty()).map(piece => read_card(piece))
}

fn name_and_number(person: Person) -> Text {
  "{person.name}, tel {if has_digits(person) { person.phone } else { "___________" }}"
}

// Where there's no call to make, a blank number leaves no gap.
fn told_apart(person: Person) -> Text {
  if has_digits(person) { name_and_number(person) } else { person.name }
}

data Dialed { start: Int, end: Int, caller: Person, called: Person }

// The staff act out their cards. `reported` has those that the coordinator is told about.
data Drill {
  cards: List<Printed>,
  staff: List<Person>,
  timing: Timing,
  calls: List<Dialed> = [],
  reported: List<Person> = [],
}

fn Drill.hear(edit self, person: Person, minute: Int) {
  card = @cards.first_where(card => card.holder == name_and_number(person)) else panic("no card")
  _ = @go_down(person, card.instructions, "", minute)
}

// Follows the instructions that are numbered after `missed`, and returns when they're done.
fn Drill.go_down(
  edit self,
  holder: Person,
  instructions: Map<Text, Text>,
  missed: Str,
  start: Int,
) -> Int {
  var minute = start
  for place in 1..=instructions.size {
    label = "{missed}{place}."
    instruction = instructions.get(label) else break
    if instruction.strip_suffix(": no shared language. Tell the coordinator.") is some(who) {
      @reported.push(@staff.first_where(person => told_apart(person) == who) else panic("no {who}"))
      continue
    }

    if instruction.strip_suffix(": no number. Tell the coordinator.") is some(name) {
      skipped = @staff.first_where(person => person.name == name) else panic("no {name}")
      expect not has_digits(skipped) and holder.shares_language(skipped)
      @reported.push(skipped)
      continue
    }

    (who, some(rest)) = instruction.cut_text(" (") else panic("can't read {instruction}")
    (language, some(if_no_answer)) = rest.cut(')') else panic("can't read {instruction}")
    called = @staff.first_where(person => name_and_number(person) == who) else panic("no {who}")
    expect has_digits(called)
    expect [holder, called].all(person => person.languages.any(spoken => spoken.name == language))

    end = minute + if called.is_unreachable { @timing.missed } else { @timing.answered }
    @calls.push(Dialed { start: minute, end, caller: holder, called })
    minute = end
    if not called.is_unreachable {
      @hear(called, minute)
    } else if if_no_answer == " Only if no answer, call:" {
      minute = @go_down(holder, instructions, label, minute)
    } else if if_no_answer == " If no answer, tell the coordinator." {
      @reported.push(called)
    } else {
      expect if_no_answer == ""
    }
  }

  minute
}

fn drill(cards: [Printed], staff: [Person], timing: Timing) -> Drill {
  var acted = Drill { cards: copy cards, staff: copy staff, timing }
  if staff.first() is some(head) and not head.is_unreachable { acted.hear(head, 0) }
  acted
}

fn check_printed(plan: Plan) {
  cards = cut_up(sheet(make(plan)))
  rows = Cascade(plan).rows
  staff = rows.map(row => row.person)
  expect cards.map(card => card.holder) == staff.map(person => name_and_number(person))

  today = drill(cards, staff, plan.timing)
  expect today.calls == rows.filter_map(row => {
    :called(call) = row.outcome else return none
    Dialed {
      start: call.start,
      end: call.end,
      caller: rows[call.caller].person,
      called: row.person,
    }
  })

  // No call is dropped in silence: the coordinator is told of that person, or of their caller.
  for row in rows {
    if row.outcome is :blocked(_, _) and row.parent is some(owner) {
      expect today.reported.has(row.person) or today.reported.has(staff[owner])
    }
  }

  // What each card promises comes true when everyone answers.
  at_work = staff.map(person => Person { ..person, is_unreachable: false })
  calls = drill(cards, at_work, plan.timing).calls
  for at, card in cards {
    expect card.incoming == match calls.first_where(call => call.called == at_work[at]) {
      some(call) =>
        "If everyone answers, you'll hear by minute {call.end} from {name_and_number(call.caller)}"
      none if at == 0 => "You have the news first."
      none => "As the tree stands, the news won't reach you. Tell the coordinator."
    }
  }
}

// Longer names make the lines wrap in different places.
fn lengthen_names(edit branch: Branch) {
  words = ["", " Haddad", " عبد الرحمن الخطيب", " Maria de los Angeles Santos y Fernandez"]
  branch.person.name = "{branch.person.name}{words[Int(branch.person.id) % words.size]}"
  for edit below in branch.calls { lengthen_names(edit below) }
}

test "following the printed cards gives the calls that the screen shows" (
  draws: List<Draw>,
  timing: Timing,
) {
  set_time_limit(120s)
  var plan = drawn_plan(draws, timing)
  if edit plan.head is some(head) { lengthen_names(edit head) }
  check_printed(plan)
}

test "they do so when everyone with a number has the same name" (draws: List<Draw>) {
  set_time_limit(120s)
  var plan = drawn_plan(draws)
  if edit plan.head is some(head) { make_namesakes(edit head, "Mohammad Ali") }
  check_printed(plan)
}

test "they do so in one office, whoever is away" {
  var plan = Plan { ..plan_of(office), timing: Timing { answered: 5, missed: 2 } }
  for id in 1..=7 {
    if each(false, true) { edits.toggle_unreachable(edit plan, Id(id)) }
  }

  check_printed(plan)
}

test "and with a long list, or many missed calls in a row" {
  list = List.filled_by(12, at => "\n  L{at} !\n    M{at}").join("")
  check_printed(plan_of("Ann{list}"))
  chain = List.filled_by(12, at => "\n{"  ".repeat(at + 1)}C{at} ! +Ann").join("")
  check_printed(plan_of("Ann{chain}\n  Bo"))
}
