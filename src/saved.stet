// The plan as JSON. It's a flat list, so that a person can read it and no tree is too deep for it.
import json { Json }
import unicode
import ./people { Id, Language, LanguageName, Languages, Line, Name, Person }
import ./tree { Branch, Minutes, Plan, Timing }

data SavedPlan { call_minutes: Minutes, no_answer_minutes: Minutes, people: List<SavedPerson> }

SavedPlan is Json { is_saved = true }

// This may have only invisible characters, so it isn't always a Name.
type SavedName = Line where not unicode.trim(it).is_empty(), "can't be blank"

// People with the same caller are called in the order that they're listed.
data SavedPerson {
  id: Int,
  name: SavedName,
  phone: Line = "",
  languages: List<SavedName>,
  caller: Int? = none,
  list_holders: List<Int> = [],
  is_unreachable: Bool = false,
  // Only written for a deputy, so that earlier versions can still open a tree that has none.
  is_deputy: Bool? = none,
}

pub data Damaged { why: Text }

pub fn encode(plan: Plan) -> Text {
  var staff = List<SavedPerson>()
  if plan.head is some(head) { flatten(head, none, edit staff) }
  file = SavedPlan {
    call_minutes: plan.timing.answered,
    no_answer_minutes: plan.timing.missed,
    people: staff,
  }

  json.pretty(json.encode(file)) + "\n"
}

fn flatten(branch: Branch, caller: Int?, edit staff: List<SavedPerson>) {
  person = branch.person
  staff.push(SavedPerson {
    id: Int(person.id),
    name: person.name,
    phone: person.phone,
    languages: person.languages.map(language => language.name),
    caller,
    list_holders: person.list_holders.map(holder => Int(holder)),
    is_unreachable: person.is_unreachable,
    is_deputy: if person.is_deputy { true } else { none },
  })

  for below in branch.calls { flatten(below, Int(person.id), edit staff) }
}

pub fn decode(contents: [u8]) -> Plan {
  file = json.decode_saved<SavedPlan>(contents) catch e { fail Damaged { why: "{e}" } }
  timing = Timing { answered: file.call_minutes, missed: file.no_answer_minutes }
  if file.people.is_empty() { return Plan { timing } }

  check_ids(file.people)
  [head] = file.people.filter(person => person.caller is none)
    else fail Damaged { why: "exactly one person has to have no caller" }
  check_deputies(file.people)

  // Building the tree takes each list out, so any that's left can't be reached from the head.
  var lists = Map<Int, List<SavedPerson>>()
  for person in file.people {
    if person.caller is some(caller) { lists.get_or_insert(caller, []).push(person) }
  }

  top = nest(head, edit lists)
  if not lists.is_empty() {
    fail Damaged { why: "some people call each other in a circle" }
  }

  Plan { head: top, timing }
}

fn check_ids(staff: [SavedPerson]) {
  var ids = Set<Int>()
  for person in staff {
    if not ids.add(person.id) { fail Damaged { why: "two people have the id {person.id}" } }
  }

  for person in staff {
    var named = copy person.list_holders
    if person.caller is some(caller) { named.push(caller) }
    if named.first_where(id => not ids.has(id)) is some(id) {
      fail Damaged { why: "nobody has the id {id}" }
    }
  }
}

fn check_deputies(staff: [SavedPerson]) {
  var deputies = Map<Int, List<Text>>()
  for person in staff {
    if person.is_deputy != true { continue }
    caller = person.caller
      else fail Damaged { why: "{person.name_and_id()} is at the top, so can't be a deputy" }
    deputies.get_or_insert(caller, []).push(person.name_and_id())
  }

  for _, names in deputies {
    if names.size > 1 {
      fail Damaged { why: "one list has more than one deputy: {names.join(" and ")}" }
    }
  }
}

fn SavedPerson.name_and_id(self) -> Text { "{@name} (id {@id})" }

fn nest(entry: SavedPerson, edit lists: Map<Int, List<SavedPerson>>) -> Branch {
  name = Name.of(entry.name)
    else fail Damaged { why: "the person with the id {entry.id} needs a name" }
  person = Person {
    id: Id(entry.id),
    name,
    phone: entry.phone,
    languages: languages_of(entry),
    list_holders: Set.of(entry.list_holders).map(holder => Id(holder)),
    is_unreachable: entry.is_unreachable,
    is_deputy: entry.is_deputy == true,
  }

  listed = lists.swap_remove(entry.id) else []
  Branch { person, calls: listed.map(below => nest(below, edit lists)) }
}

// One with nothing to see in it is dropped. One with a comma could be meant as two, or as one.
fn languages_of(entry: SavedPerson) -> Languages {
  who = entry.name_and_id()
  var languages = List<Language>()
  for written in entry.languages {
    visible = Name.of(written) else continue
    name = LanguageName.of(visible)
      else fail Damaged { why: "{who} has a language with a comma in it: \"{written}\"" }
    languages.push(Language(name))
  }

  Languages.of(languages) else fail Damaged { why: "{who} needs at least one language" }
}
