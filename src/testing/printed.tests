// Reads a printed sheet of cards, as the staff will. It shares no code with what wrote the sheet.
import ../people { Person }
import ./samples { has_digits }

// Each instruction has its label, such as "2.1." or "D1.", and its lines are joined up again.
// `as_deputy` is what a deputy's card says before the calls that they may be handed.
// The sentence that ends a list has the label of the missed call and then "left", as in "2.left".
pub data Printed { holder: Text, incoming: Text, as_deputy: Text?, instructions: Map<Text, Text> }

pub fn cut_up(printed: Str) -> List<Printed> {
  pieces = printed.replace("\x0c", "").split_text("- ".repeat(21) + "-\n").map(piece => "{piece}")
  pieces.filter(piece => not piece.is_empty()).map(piece => read_card(piece))
}

fn read_card(text: Str) -> Printed {
  parts = text.trim().split_text("\n\n").list()
  var instructions = Map<Text, Text>()
  as_deputy: Text? = if parts.size == 4 { read_calls(parts[2], edit instructions) } else { none }
  expect parts.size == 3 or as_deputy is not none
  expect read_calls(parts[parts.size - 1], edit instructions)
    == if instructions.has("1.") {
      if as_deputy is none {
        "Then call, in this order:"
      } else {
        "Then your own calls, in this order:"
      }
    } else {
      if as_deputy is none { "You have nobody to call." } else { "You have no calls of your own." }
    }

  Printed {
    holder: joined(parts[0]).trim_prefix("PHONE TREE "),
    incoming: joined(parts[1]),
    as_deputy,
    instructions,
  }
}

// Adds the instructions in a part of a card, and returns the words before them.
fn read_calls(part: Str, edit instructions: Map<Text, Text>) -> Text {
  var label = "", before = List<Str>()
  for line in part.lines() {
    (first, rest) = line.trim().cut(' ')
    if first.ends_with(".") and first.trim_prefix("D").replace(".", "").to_int() is not none {
      label = first
      expect not instructions.has(label)
      instructions[label] = rest else ""
    } else if line.trim().starts_with("For any calls") {
      // It's indented like the steps that it stands for, by three spaces for each missed call.
      depth = (line.size - line.trim_start().size) / 3
      label = "{label.split('.').list()[..depth].join(".")}.left"
      expect not instructions.has(label)
      instructions[label] = line.trim()
    } else if label.is_empty() {
      before.push(line)
    } else {
      instructions[label].add(" {line.trim()}")
    }
  }

  before.join(" ")
}

fn joined(lines: Str) -> Text { lines.lines().map(line => line.trim()).join(" ") }

// The labels of the instructions that are numbered after `missed`.
pub fn Printed.labels(self, missed: Str) -> List<Text> {
  var labels = List<Text>()
  while @instructions.has("{missed}{labels.size + 1}.") {
    labels.push("{missed}{labels.size + 1}.")
  }

  labels
}

// The labels of the calls that a deputy is asked to make.
pub fn Printed.asked(self, handed: [Text]) -> List<Text> {
  labels =
    @labels("D").filter(label => handed.any(who => @instructions[label].starts_with("{who} (")))
  expect labels.size == handed.size
  labels
}

// The calls that an instruction says to hand over, or none for all the deputy's D steps, and what
// it says after them.
pub fn read_handover(text: Str) -> (List<Text>?, Text) {
  if text.strip_prefix(" If they answer, ask them to make all the D steps on their card.")
      is some(rest) {
    return (none, rest)
  }

  if text.strip_prefix(" If they answer, hand over no calls.") is some(rest) { return ([], rest) }
  listed = text.strip_prefix(" If they answer, hand over these calls, and skip them yourself: - ")
    else return ([], text)
  names = listed
    .trim_suffix(" Only if no answer, call:")
    .trim_suffix(" If no answer, tell the coordinator.")
  (names.split_text(" - ").map(name => "{name}"), listed[names.size..])
}

// How `as_deputy` ends for a head's deputy who can't make the head's calls.
pub const lacks_heads_list = "tell the coordinator that you don't have their phone list."

pub fn name_and_number(person: Person) -> Text {
  "{person.name}, tel {if has_digits(person) { person.phone } else { "___________" }}"
}

// Where there's no call to make, a blank number leaves no gap.
pub fn told_apart(person: Person) -> Text {
  if has_digits(person) { name_and_number(person) } else { person.name }
}
