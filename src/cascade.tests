import ./edits
import ./people { Id }
import ./testing/samples { Draw, deep_plan, drawn_plan, drawn_with_deputies, has_digits, plan_of }
import ./tree { Branch }

// Each person, with the minute that they hear or why they don't.
fn times(outline: Str) -> Text {
  Cascade(plan_of(outline)).rows
    .map(row => {
      what = if row.heard_at() is some(minute) {
        "{minute}"
      } else {
        match row.outcome {
          :first | :called(_) => "no_answer"
          :blocked(_, why) => "{why.name}"
          :cut_off => "cut_off"
        }
      }

      "{row.person.name} {what}"
    })
    .join(", ")
}

test "a caller goes down their list while those who've heard start on theirs" {
  outline = "Ann\n  Bo\n    Di\n    Ed\n  Cy"
  expect times(outline) == "Ann 0, Bo 3, Di 6, Ed 9, Cy 6"
  expect Cascade(plan_of(outline)).finish == 9
}

test "a caller makes a missing person's calls before the rest of their own" {
  expect times("Ann\n  Bo !\n    Di\n      Flo\n    Ed\n  Cy")
    == "Ann 0, Bo no_answer, Di 4, Flo 7, Ed 7, Cy 10"
}

test "inherited calls need the phone list" {
  expect times("Ann\n  Bo ! -\n    Di\n      Ed\n  Cy")
    == "Ann 0, Bo no_answer, Di no_phone_list, Ed cut_off, Cy 4"
}

test "after two missed calls in a row, the caller needs both lists" {
  expect times("Ann\n  Bo !\n    Cy ! +Ann\n      Di") == "Ann 0, Bo no_answer, Cy no_answer, Di 5"
  expect times("Ann\n  Bo !\n    Cy !\n      Di")
    == "Ann 0, Bo no_answer, Cy no_answer, Di no_phone_list"
}

test "a pair with no shared language takes no time, and cuts off those below" {
  for mark in ["", "!"] {
    expect times("Ann\n  Bo French {mark}\n    Di French Arabic\n  Cy")
      == "Ann 0, Bo no_shared_language, Di cut_off, Cy 3"
  }
}

test "an inherited call needs a language that the new caller speaks" {
  expect times("Ann\n  Bo Arabic French !\n    Di French\n    Ed")
    == "Ann 0, Bo no_answer, Di no_shared_language, Ed 4"
}

test "nobody hears if the head is unreachable" {
  expect times("Ann !\n  Bo") == "Ann no_answer, Bo cut_off"
  expect Cascade(plan_of("Ann !\n  Bo")).unreached().size == 2
}

test "a missed call at the end doesn't delay the finish" {
  expect Cascade(plan_of("Ann\n  Bo\n  Cy !")).finish == 3
}

test "a deputy is called next, and makes the calls that they're handed before their own" {
  expect times("Ann\n  Bo ! +Di\n    Cy\n    Di *\n      Ed\n    Flo\n  Gus")
    == "Ann 0, Bo no_answer, Cy 7, Di 4, Ed 13, Flo 10, Gus 7"
}

test "nobody stands in for a person who answers, or who can't be called" {
  expect times("Ann\n  Bo +Di\n    Cy\n    Di *") == "Ann 0, Bo 3, Cy 6, Di 9"
  expect times("Ann\n  Bo French ! +Di\n    Cy\n    Di *")
    == "Ann 0, Bo no_shared_language, Cy cut_off, Di cut_off"
}

test "the caller inherits the rest of the list if the deputy can't be called" {
  expect times("Ann\n  Bo ! +Di\n    Cy Arabic French\n    Di * French\n      Ed")
    == "Ann 0, Bo no_answer, Cy 4, Di no_shared_language, Ed cut_off"
}

test "a call is kept if the deputy couldn't call a deputy below it, though nobody is marked there" {
  outline = "Ann Arabic French\n  Bo ! +Di\n    Cy\n      Ed * French\n    Di *\n  Flo"
  expect times(outline).ends_with("Flo 10")
    and times(outline.replace("Ed *", "Ed")).ends_with("Flo 7")
}

test "the head's deputy needs no language in common with the head" {
  expect times("Ann ! +Cy\n  Bo French\n  Cy * French") == "Ann no_answer, Bo 3, Cy 0"
}

expect Cascade(Plan {}).rows.is_empty()

// A model that acts the cascade out a minute at a time. Each person who has heard keeps a queue of
// calls. A call to a deputy comes with the rest of the missing person's list.
data Errand { owner: Person, called: Branch, rest: List<Branch> = [] }
data Phone { owner: Person, queue: List<Errand>, on_line: Errand? = none, until: Int = 0 }

fn errands(owner: Person, calls: [Branch]) -> List<Errand> {
  calls.map(called => Errand { owner, called })
}

fn phone_of(branch: Branch, handed: [Errand] = []) -> Phone {
  Phone { owner: branch.person, queue: handed + errands(branch.person, branch.calls) }
}

fn after_missing(branch: Branch) -> List<Errand> {
  rest = branch.calls.filter(below => not below.person.is_deputy)
  deputy = branch.calls.first_where(below => below.person.is_deputy)
    else return errands(branch.person, rest)
  [Errand { owner: branch.person, called: deputy, rest }]
}

fn can_run(caller: Person, errand: Errand) -> Bool {
  called = errand.called.person
  spoken = caller.languages.map(language => language.name)
  has_list = errand.owner.id == caller.id or errand.owner.list_holders.has(caller.id)
  (has_list or called.is_deputy)
    and has_digits(called)
    and called.languages.any(language => spoken.has(language.name))
}

// The call, and all that the caller would make through it if nobody answered.
fn could_make(caller: Person, errand: Errand) -> List<Errand> {
  if not can_run(caller, errand) { return [] }
  below = errands(errand.called.person, errand.called.calls)
  [errand] + below.flat_map(inherited => could_make(caller, inherited))
}

fn is_handed(caller: Person, deputy: Person, errand: Errand) -> Bool {
  can_run(deputy, errand) and could_make(caller, errand).all(call => can_run(deputy, call))
}

// Returns who tells each person who hears, and when. Whoever has the news first tells themselves.
fn act_out(head: Branch, timing: Timing) -> Map<Id, (Id, Int)> {
  var told = Map<Id, (Id, Int)>(), phones = List<Phone>(), minute = 0
  if not head.person.is_unreachable {
    phones.push(phone_of(head))
  } else if after_missing(head) is [errand] and errand.called.person.is_deputy {
    deputy = errand.called
    if has_digits(deputy.person) and not deputy.person.is_unreachable {
      phones.push(phone_of(deputy, errands(head.person, errand.rest)))
    }
  }

  for phone in phones { told[phone.owner.id] = (phone.owner.id, 0) }
  while phones.any(phone => phone.on_line is not none or not phone.queue.is_empty()) {
    var woken = List<Phone>()
    for edit phone in phones {
      if phone.until != minute { continue }
      Errand { owner, called, rest } = phone.on_line.take() else continue
      others = errands(owner, rest)
      if called.person.is_unreachable {
        phone.queue = after_missing(called) + others + phone.queue
      } else {
        expect not told.has(called.person.id)
        told[called.person.id] = (phone.owner.id, minute)
        handed = others.filter(errand => is_handed(phone.owner, called.person, errand))
        phone.queue = others.filter(errand => not handed.has(errand)) + phone.queue
        woken.push(phone_of(called, handed))
      }
    }

    phones.append(woken)
    for edit phone in phones {
      while phone.on_line is none and not phone.queue.is_empty() {
        next = phone.queue.remove(0)
        if can_run(phone.owner, next) {
          phone.until = minute
            + (if next.called.person.is_unreachable { timing.missed } else { timing.answered })
          phone.on_line = next
        } else {
          phone.queue = errands(next.owner, next.rest) + phone.queue
        }
      }
    }

    minute += 1
  }

  told
}

fn check_times(plan: Plan) {
  told = act_out(plan.head else return, plan.timing)
  cascade = Cascade(plan)
  expect cascade.unreached().size == cascade.rows.size - told.size
  expect cascade.finish == (told.values().map(((_, minute)) => minute).max() else 0)
  for at, row in cascade.rows {
    if told.get(row.person.id) is some((caller, minute)) {
      expect row.heard_at() == minute
      expect cascade.rows[if row.outcome is :called(call) { call.caller } else { at }].person.id
        == caller
    } else {
      expect row.heard_at() is none
    }
  }
}

type FewMinutes = Int where 1 <= it <= 5

test "the times agree with acting the calls out" (
  draws: List<Draw>,
  answered: FewMinutes,
  missed: FewMinutes,
) {
  timing = Timing { answered, missed }
  for plan in [drawn_plan(draws, timing), drawn_with_deputies(draws, timing)] {
    expect Cascade(plan).rows.size == draws.size
    check_times(plan)
  }
}

test "they do so in deep trees, where one deputy hands calls to another" {
  for seed in 0..2000 { check_times(deep_plan(seed)) }
}

fn dismiss_deputies(edit branch: Branch) {
  branch.person.is_deputy = false
  for edit below in branch.calls { dismiss_deputies(edit below) }
}

fn outcomes(plan: Plan) -> List<Outcome> { Cascade(plan).rows.map(row => row.outcome) }

test "deputies cost nobody the news, and change no time when everyone answers" {
  for seed in 0..2000 {
    var plan = deep_plan(seed), plain = deep_plan(seed)
    if edit plain.head is some(head) { dismiss_deputies(edit head) }
    rows = Cascade(plan).rows
    for at, row in Cascade(plain).rows {
      expect row.heard_at() is none or rows[at].heard_at() is not none
    }

    edits.clear_marks(edit plan)
    edits.clear_marks(edit plain)
    expect outcomes(plan) == outcomes(plain)
  }
}
