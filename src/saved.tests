import ./forms { PersonForm }
import ./testing/samples { Draw, drawn_plan, drawn_with_deputies, shape }

test "a plan reads back as it was written" (draws: List<Draw>, timing: Timing) {
  plan = drawn_with_deputies(draws, timing)
  expect decode(encode(plan)) == plan
}

test "the file of a tree with no deputies doesn't mention them" (draws: List<Draw>) {
  expect not encode(drawn_plan(draws)).contains("is_deputy")
}

// Each entry is the fields of a person, apart from their languages.
fn file_of(entries: [Str]) -> Text {
  staff = entries.map(entry => "\{{entry},\"languages\":[\"Arabic\"]}").join(",")
  "\{\"call_minutes\":3,\"no_answer_minutes\":1,\"people\":[{staff}]}"
}

fn complaint(contents: Str) -> Text {
  _ = decode(contents) catch damaged { return damaged.why }
  "none"
}

const ann = `"id":1,"name":"Ann"`

test "a person may be listed before their caller" {
  plan = decode(file_of([`"id":7,"name":"Cy","caller":1`, ann, `"id":2,"name":"Bo","caller":1`]))
  expect shape(plan) == "Ann(Cy Bo)"
}

test "a list holder who is named twice counts once, so taking the list back works" {
  plan = decode(file_of([ann, `"id":2,"name":"Bo","caller":1,"list_holders":[1,1]`]))
  expect plan.head is some(head) and head.calls[0].person.list_holders == [Id(1)]
}

test "any name, number and language read back as they were" (
  name: Name,
  phone: Line,
  language: LanguageName,
) {
  person = Person { id: Id(1), name, phone, languages: [Language(language)] }
  plan = Plan { head: Branch { person } }
  expect decode(encode(plan)) == plan
}

test "a file that isn't one tree is refused" {
  expect complaint(file_of([ann, ann])) == "two people have the id 1"
  expect complaint(file_of([ann, `"id":2,"name":"Bo"`]))
    == "exactly one person has to have no caller"
  expect complaint(file_of([`"id":1,"name":"Ann","caller":1`]))
    == "exactly one person has to have no caller"
  expect complaint(file_of([ann, `"id":2,"name":"Bo","caller":9`])) == "nobody has the id 9"
  expect complaint(file_of([`"id":1,"name":"Ann","list_holders":[9]`])) == "nobody has the id 9"
  expect complaint(file_of([ann, `"id":2,"name":"Bo","caller":3`, `"id":3,"name":"Cy","caller":2`]))
    == "some people call each other in a circle"
}

test "so is one in which the head is a deputy, or a list has two" {
  bo = `"id":2,"name":"Bo","caller":1,"is_deputy":true`
  cy = `"id":3,"name":"Cy","caller":1,"is_deputy":true`
  expect complaint(file_of([ann + `,"is_deputy":true`]))
    == "Ann (id 1) is at the top, so can't be a deputy"
  expect complaint(file_of([bo, ann, cy]))
    == "one list has more than one deputy: Bo (id 2) and Cy (id 3)"
  expect shape(decode(file_of([ann, bo, cy.replace("true", "false")]))) == "Ann(Bo* Cy)"
  expect shape(decode(file_of([ann, bo, cy.replace(":1", ":2")]))) == "Ann(Bo*(Cy*))"
}

test "so is one with a bad value, or a field that a save would erase" {
  expect complaint(file_of([`"id":1,"name":" "`])).contains("can't be blank")
  expect complaint(file_of([`"id":1,"name":"\u001b[2J"`])).contains("control characters")
  expect complaint(file_of([ann]).replace("3", "0")).contains("call_minutes")
  expect complaint(file_of([`"id":1,"name":"Ann","email":"x"`])).contains("isn't known")
}

test "so is one in which someone has no language" {
  file = file_of([ann, `"id":2,"name":"Bo","caller":1`])
  expect complaint(file.replace(`["Arabic"]`, "[]")) == "Ann (id 1) needs at least one language"
  expect complaint(file.replace(`["Arabic"]}]`, "[]}]")) == "Bo (id 2) needs at least one language"
}

test "a name or a language with nothing to see in it counts as missing" {
  expect complaint(file_of([`"id":1,"name":"\u200b"`])) == "the person with the id 1 needs a name"
  expect complaint(file_of([ann]).replace("Arabic", "\u{200b}"))
    == "Ann (id 1) needs at least one language"
}

test "a language in a file matches however its words are spaced" {
  file = file_of([ann]).replace("Arabic", each("Sign\u{a0}Language", "Sign  Language"))
  expect decode(file).head is some(head) and head.person.speaks(Language("Sign Language"))
}

table Piece    | text: Str {
  latin        | "a"
  arabic       | "ع"
  space        | " "
  semicolon    | ";"
  comma        | ","
  arabic_comma | "،"
}

test "a file opens exactly if its language, typed as it's shown, is that same language" (
  pieces: List<Piece>,
) {
  language = "a{pieces.map(piece => piece.text).join("")}a"
  file = file_of([ann, `"id":2,"name":"Bo","caller":1`])
    .replace(`Arabic"]}]`, "Urdu\",\"{language}\"]}]")
  typed = PersonForm { name: "Bo", languages: "Urdu, {language}" }.details().languages
  if typed.map(spoken => spoken.key) == ["urdu", language.words().list().join(" ")] {
    expect decode(file).head is some(head) and head.calls[0].person.speaks(typed[1])
  } else {
    expect complaint(file).contains("Bo") and complaint(file).contains(language)
  }
}
