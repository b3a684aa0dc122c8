// The staff act out their printed cards, with no help from the program.
import ../people { Person }
import ../tree { Timing }
import ./printed { Printed, lacks_heads_list, name_and_number, read_handover, told_apart }
import ./samples { has_digits }

pub data Dialed { start: Int, end: Int, caller: Person, called: Person }

// `reported` has how the cards name those that the coordinator is told about.
pub data Drill {
  cards: List<Printed>,
  staff: List<Person>,
  timing: Timing,
  calls: List<Dialed> = [],
  reported: List<Text> = [],
}

pub fn drill(cards: [Printed], staff: [Person], timing: Timing) -> Drill {
  var acted = Drill { cards: copy cards, staff: copy staff, timing }
  head = staff.first() else return acted
  if not head.is_unreachable {
    acted.hear(head, 0, [])
  } else if cards.find_where(card => card.as_deputy?.contains("news comes to you") == true)
      is some(at) {
    if has_digits(staff[at]) and not staff[at].is_unreachable { acted.hear(staff[at], 0, none) }
    if cards[at].as_deputy?.ends_with(lacks_heads_list) == true {
      acted.reported.push(told_apart(head))
    }
  }

  acted
}

// They're asked to make the calls in `handed`, or with none, all those that they have as a deputy.
fn Drill.hear(edit self, person: Person, minute: Int, handed: List<Text>?) {
  card = @cards.first_where(card => card.holder == name_and_number(person)) else panic("no card")
  first = if handed is some(names) { card.asked(names) } else { card.labels("D") }
  _ = @go_down(person, card, first + card.labels(""), minute)
}

// Follows the instructions that have these labels, and returns when they're done.
fn Drill.go_down(edit self, holder: Person, card: Printed, labels: [Text], start: Int) -> Int {
  var minute = start, answered = List<Text>()
  for label in labels {
    var instruction = "{card.instructions[label].trim_prefix("Their deputy, ")}"
    if instruction.cut_text(" didn't answer: ") is (condition, some(otherwise)) {
      if answered.has(condition) { continue }
      instruction = "{otherwise}"
    }

    if instruction.strip_suffix(". Tell the coordinator.")?.cut_text(": ")
        is some((who, some(why))) {
      expect @staff.any(
        person => told_apart(person) == who and match why {
          "no shared language" => not holder.shares_language(person)
          else => why == "no number" and holder.shares_language(person) and not has_digits(person)
        }
      )

      @reported.push(who)
      continue
    }

    (who, some(rest)) = instruction.cut_text(" (") else panic("can't read {instruction}")
    (language, some(after)) = rest.cut(')') else panic("can't read {instruction}")
    (handed, if_no_answer) = read_handover(after)
    called = @staff.first_where(person => name_and_number(person) == who) else panic("no {who}")
    expect has_digits(called) and not @calls.any(call => call.called == called)
    expect [holder, called].all(person => person.languages.any(spoken => spoken.name == language))

    end = minute + if called.is_unreachable { @timing.missed } else { @timing.answered }
    @calls.push(Dialed { start: minute, end, caller: holder, called })
    minute = end
    if not called.is_unreachable {
      answered.push("Only if {called.name} ({label.trim_suffix(".")})")
      @hear(called, minute, handed)
    } else if if_no_answer == " Only if no answer, call:" {
      minute = @go_down(holder, card, card.labels(label), minute)
      if card.instructions.has("{label}left") { @reported.push(who) }
    } else if if_no_answer == " If no answer, tell the coordinator." {
      @reported.push(who)
    } else {
      expect if_no_answer == ""
    }
  }

  minute
}
