// Trees for the tests.
import random
import ../people { Id, Language, Name, Person }
import ../saved
import ../tree { Branch, Minutes, Plan, Timing }

const amman_file: [u8] = embed "../../examples/amman.json"

// The file of the example office, after replacing each of these texts by hand.
pub fn amman_text(changes: [(Str, Str)] = []) -> Text {
  var text = amman_file.utf8_lossy()
  for (before, after) in changes {
    expect text.count(before) == 1
    text = text.replace(before, after)
  }

  text
}

pub fn amman(changes: [(Str, Str)] = []) -> Plan { saved.decode(amman_text(changes)) }

// Reads an outline that has a line for each person, indented by two spaces for each level. After
// the name, `!` marks them unreachable, `+Ann` gives Ann their phone list, `-` takes it from their
// own caller, `*` makes them their caller's deputy, and any other word is a language. They speak
// Arabic if none is given.
pub fn plan_of(outline: Str) -> Plan {
  lines = outline.lines()
  Plan { head: branch_at(lines, 0, none) }
}

// An outline with a mark, a language that isn't shared and a phone list that's lacked.
pub const mixed_office = """
  Ann Arabic English
    Bo ! English
      Cy +Ann English Arabic
        Di
      Ed French
    Flo -
      Gus
  """

fn indent(line: Str) -> Int { line.size - line.trim_start().size }

fn branch_at(lines: [Str], at: Size, caller: Id?) -> Branch {
  words = lines[at].words().list()
  var person = Person {
    id: Id(at + 1),
    name: words[0],
    phone: "555 {100 + at}",
    languages: [Language("Arabic")],
  }

  var spoken = List<Language>()
  if caller is some(id) and not words.has("-") { person.list_holders.push(id) }
  for word in words[1..] {
    if word == "!" {
      person.is_unreachable = true
    } else if word == "*" {
      person.is_deputy = true
    } else if word.strip_prefix("+") is some(holder) {
      row = lines.find_where(line => line.words().first() == holder) else panic("no {holder}")
      person.list_holders.push(Id(row + 1))
    } else if word != "-" {
      spoken.push(Language(word))
    }
  }

  if not spoken.is_empty() { person.languages = spoken }

  var calls = List<Branch>()
  for next in at + 1..lines.size {
    if indent(lines[next]) <= indent(lines[at]) { break }
    if indent(lines[next]) == indent(lines[at]) + 2 {
      calls.push(branch_at(lines, next, person.id))
    }
  }

  Branch { person, calls }
}

// The shape of a tree on one line, as in "Ann(Bo(Di) Cy*)", where Cy is Ann's deputy.
pub fn shape(plan: Plan) -> Text {
  if plan.head is some(head) { branch_shape(head) } else { "" }
}

fn branch_shape(branch: Branch) -> Text {
  name = "{branch.person.name}{if branch.person.is_deputy { "*" } else { "" }}"
  if branch.calls.is_empty() { return name }
  "{name}({branch.calls.map(below => branch_shape(below)).join(" ")})"
}

// Most generated pairs share a language, so that the news gets some way down the tree.
pub type Speaks = arabic | english | both | all_three

// A generated person. Their caller is one of the people before them, and each bit of `lacks_list`
// takes their phone list from some of the others. One `number` in five is blank. `deputy` picks
// someone on their list, or nobody.
pub data Draw {
  caller: u8,
  speaks: Speaks,
  is_unreachable: Bool,
  lacks_list: u8,
  number: u8,
  deputy: u8,
}

const blank_numbers: List<Text> = ["", " \u{a0}", "\u{200b}", "n/a", "+-", "لا يوجد"]

// Whether someone in one of these trees can be dialed, without asking the code that's being tested.
pub fn has_digits(person: Person) -> Bool { person.phone.bytes.any(byte => byte.is_digit()) }

// The first person always answers, since nothing at all happens if they don't.
pub fn drawn_plan(draws: [Draw], timing: Timing = Timing {}) -> Plan {
  Plan { head: if draws.is_empty() { none } else { drawn_branch(draws, 0) }, timing }
}

fn drawn_branch(draws: [Draw], at: Size) -> Branch {
  draw = draws[at]
  languages: List<Name> = match draw.speaks {
    :arabic => ["Arabic"]
    :english => ["English"]
    :both => ["Arabic", "English"]
    :all_three => ["French", "English", "Arabic"]
  }

  var person = Person {
    id: Id(at + 1),
    name: "P{at}.",
    phone: if draw.number % 5 == 4 { blank_numbers[draw.number % 6] } else { "555 {100 + at}" },
    languages: languages.map(name => Language(name)),
    is_unreachable: draw.is_unreachable and at > 0,
  }

  for holder in 0..at {
    if ((draw.lacks_list >> (holder % 8)) & 1) == 0 { person.list_holders.push(Id(holder + 1)) }
  }

  var calls = List<Branch>()
  for next in at + 1..draws.size {
    if draws[next].caller % next == at { calls.push(drawn_branch(draws, next)) }
  }

  Branch { person, calls }
}

// The same tree, with a deputy on most lists. Anyone may have a phone list here, since a deputy
// needs those of people who were drawn earlier. A head who has a deputy may be unreachable.
pub fn drawn_with_deputies(draws: [Draw], timing: Timing = Timing {}) -> Plan {
  var plan = drawn_plan(draws, timing)
  if edit plan.head is some(head) {
    draw_deputies(edit head, draws)
    head.person.is_unreachable =
      draws[0].is_unreachable and head.calls.any(below => below.person.is_deputy)
  }

  plan
}

fn draw_deputies(edit branch: Branch, draws: [Draw]) {
  at = Int(branch.person.id) - 1
  draw = draws[at]
  for holder in at + 1..draws.size {
    if ((draw.lacks_list >> (holder % 8)) & 1) == 0 {
      branch.person.list_holders.push(Id(holder + 1))
    }
  }

  picked = draw.deputy % (branch.calls.size + 1)
  for place, edit below in branch.calls {
    below.person.is_deputy = place == picked
    draw_deputies(edit below, draws)
  }
}

// A test that calls this runs on the tree without deputies, and again with them.
pub fn drawn_either_way(draws: [Draw], timing: Timing = Timing {}) -> Plan {
  if each(false, true) { drawn_with_deputies(draws, timing) } else { drawn_plan(draws, timing) }
}

// Generated trees are seldom deep, with the calls possible all the way down. Most of these are.
pub fn deep_plan(seed: Int) -> Plan {
  var rng = random.new(u64(seed))
  drawn_with_deputies(List.filled_by(16, at => Draw {
    caller: u8(max(at - 1 - rng.below(4), 0)),
    speaks: Speaks.all[min(rng.below(8), 3)],
    is_unreachable: rng.below(2) == 0,
    lacks_list: u8(rng.below(256) & rng.below(256) & rng.below(256)),
    number: u8(rng.below(4) + rng.below(2)),
    deputy: u8(rng.below(2)),
  }))
}

// Gives one name to everyone who has a number to be told apart by.
pub fn make_namesakes(edit branch: Branch, name: Name) {
  if has_digits(branch.person) { branch.person.name = name }
  for edit below in branch.calls { make_namesakes(edit below, name) }
}
