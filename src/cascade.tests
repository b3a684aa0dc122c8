import ./people { Id }
import ./samples { Draw, drawn_plan, has_digits, plan_of }
import ./tree { Branch }

// Each person, with the minute that they hear or why they don't.
fn times(outline: Str) -> Text {
  Cascade(plan_of(outline)).rows
    .map(row => {
      what = if row.heard_at() is some(minute) {
        "{minute}"
      } else {
        match row.outcome {
          :first | :called(_) => "no_answer"
          :blocked(_, why) => "{why.name}"
          :cut_off => "cut_off"
        }
      }

      "{row.person.name} {what}"
    })
    .join(", ")
}

test "a caller goes down their list while those who've heard start on theirs" {
  outline = "Ann\n  Bo\n    Di\n    Ed\n  Cy"
  expect times(outline) == "Ann 0, Bo 3, Di 6, Ed 9, Cy 6"
  expect Cascade(plan_of(outline)).finish == 9
}

test "a caller makes a missing person's calls before the rest of their own" {
  expect times("Ann\n  Bo !\n    Di\n      Flo\n    Ed\n  Cy")
    == "Ann 0, Bo no_answer, Di 4, Flo 7, Ed 7, Cy 10"
}

test "inherited calls need the phone list" {
  expect times("Ann\n  Bo ! -\n    Di\n      Ed\n  Cy")
    == "Ann 0, Bo no_answer, Di no_phone_list, Ed cut_off, Cy 4"
}

test "after two missed calls in a row, the caller needs both lists" {
  expect times("Ann\n  Bo !\n    Cy ! +Ann\n      Di") == "Ann 0, Bo no_answer, Cy no_answer, Di 5"
  expect times("Ann\n  Bo !\n    Cy !\n      Di")
    == "Ann 0, Bo no_answer, Cy no_answer, Di no_phone_list"
}

test "a pair with no shared language takes no time, and cuts off those below" {
  for mark in ["", "!"] {
    expect times("Ann\n  Bo French {mark}\n    Di French Arabic\n  Cy")
      == "Ann 0, Bo no_shared_language, Di cut_off, Cy 3"
  }
}

test "an inherited call needs a language that the new caller speaks" {
  expect times("Ann\n  Bo Arabic French !\n    Di French\n    Ed")
    == "Ann 0, Bo no_answer, Di no_shared_language, Ed 4"
}

test "nobody hears if the head is unreachable" {
  expect times("Ann !\n  Bo") == "Ann no_answer, Bo cut_off"
  expect Cascade(plan_of("Ann !\n  Bo")).unreached().size == 2
}

test "a missed call at the end doesn't delay the finish" {
  expect Cascade(plan_of("Ann\n  Bo\n  Cy !")).finish == 3
}

expect Cascade(Plan {}).rows.is_empty()

// A model that acts the cascade out a minute at a time. Each person who has heard keeps a queue of
// calls, with whether they have the list that each is on.
data Phone { owner: Person, queue: List<(Branch, Bool)>, on_line: Branch? = none, until: Int = 0 }

fn phone_of(branch: Branch) -> Phone {
  Phone { owner: branch.person, queue: branch.calls.map(below => (below, true)) }
}

// Returns who tells each person that's called, and when.
fn act_out(head: Branch, timing: Timing) -> Map<Id, (Id, Int)> {
  var told = Map<Id, (Id, Int)>(), phones: List<Phone> = [phone_of(head)], minute = 0
  while phones.any(phone => phone.on_line is not none or not phone.queue.is_empty()) {
    var woken = List<Phone>()
    for edit phone in phones {
      if phone.until != minute { continue }
      called = phone.on_line.take() else continue
      if called.person.is_unreachable {
        has_list = called.person.list_holders.has(phone.owner.id)
        phone.queue = called.calls.map(below => (below, has_list)) + phone.queue
      } else {
        told[called.person.id] = (phone.owner.id, minute)
        woken.push(phone_of(called))
      }
    }

    phones.append(woken)
    for edit phone in phones {
      while phone.on_line is none and not phone.queue.is_empty() {
        (next, has_list) = phone.queue.remove(0)
        has_number = has_list and has_digits(next.person)
        spoken = phone.owner.languages.map(language => language.name)
        if has_number and next.person.languages.any(language => spoken.has(language.name)) {
          phone.until =
            minute + (if next.person.is_unreachable { timing.missed } else { timing.answered })
          phone.on_line = next
        }
      }
    }

    minute += 1
  }

  told
}

type FewMinutes = Int where 1 <= it <= 5

test "the times agree with acting the calls out" (
  draws: List<Draw>,
  answered: FewMinutes,
  missed: FewMinutes,
) {
  plan = drawn_plan(draws, Timing { answered, missed })
  told = act_out(plan.head else return, plan.timing)
  cascade = Cascade(plan)
  expect cascade.rows.size == draws.size
  expect cascade.unreached().size == draws.size - 1 - told.size
  expect cascade.finish == (told.values().map(((_, minute)) => minute).max() else 0)
  for row in cascade.rows[1..] {
    if told.get(row.person.id) is some((caller, minute)) {
      expect row.heard_at() == minute
      expect row.outcome is :called(call) and cascade.rows[call.caller].person.id == caller
    } else {
      expect row.heard_at() is none
    }
  }
}
