// What the coordinator types, and how it's checked.
import ./edits { Details }
import ./people { Language, LanguageName, Languages, Line, Name, Person }
import ./tree { Minutes, Timing }
import ./wording

pub table Mistake | message: Str {
  no_name         | "Type a name."
  no_language     | "Type at least one language."
  bad_minutes     | "Each time has to be a whole number from 1 to 999."
}

pub data PersonForm {
  name: Text = "",
  phone: Text = "",
  languages: Text = "",
  // Whoever is being edited.
  original: Person? = none,
}

pub fn PersonForm.of_person(person: Person) -> PersonForm {
  PersonForm {
    name: person.name,
    phone: person.phone,
    languages: wording.languages(person),
    original: person,
  }
}

pub fn PersonForm.details(self) -> Details {
  name = Name.of(tidy(@name)) else fail Mistake.no_name
  Details { name, phone: tidy(@phone), languages: @spoken() }
}

fn PersonForm.spoken(self) -> Languages {
  // An untouched field isn't tidied, so languages from a file stay as they were written.
  if @original is some(person) and @languages == wording.languages(person) {
    return person.languages
  }

  var languages = List<Language>()

  // An Arabic keyboard has a comma of its own.
  for typed in @languages.replace("،", ",").split(',') {
    name = Name.of(tidy(typed)) else continue
    language = Language(LanguageName.of(name) else panic("the text was split at its commas"))
    if not languages.any(known => known.key == language.key) { languages.push(language) }
  }

  Languages.of(languages) else fail Mistake.no_language
}

pub data TimingForm { answered: Text = "", missed: Text = "" }

pub fn TimingForm.of_timing(timing: Timing) -> TimingForm {
  TimingForm { answered: "{timing.answered}", missed: "{timing.missed}" }
}

pub fn TimingForm.timing(self) -> Timing {
  Timing { answered: minutes(@answered), missed: minutes(@missed) }
}

fn minutes(typed: Str) -> Minutes {
  number = tidy(typed).to_int() else fail Mistake.bad_minutes
  Minutes.of(number) else fail Mistake.bad_minutes
}

// Leaves single spaces between words. It also drops the invisible direction marks that come with
// text pasted from a chat or a list of contacts.
fn tidy(typed: Str) -> Line {
  var visible = ""
  for char in typed.chars {
    if char.is_space() {
      visible.push(' ')
    } else if not char.is_unsafe_to_print() {
      visible.push_char(char)
    }
  }

  visible.words().list().join(" ")
}

test "languages are split at commas, and repeats are dropped" {
  form = PersonForm { name: " Rania  Haddad ", languages: "Arabic، sign  language,,ARABIC" }
  expect form.details().name == "Rania Haddad"
  expect form.details().languages.map(language => language.name) == ["Arabic", "sign language"]
}

test "a pasted number loses its direction marks" {
  form = PersonForm { name: "رانيا", phone: "\u{202a}+962 6\u{a0}555\u{202c}", languages: "Arabic" }
  expect form.details().phone == "+962 6 555"
}

expect PersonForm { name: " \u{200f}", languages: "Arabic" }.details() fails :no_name
expect PersonForm { name: "Ann", languages: " , " }.details() fails :no_language

test "a time is from 1 to 999 minutes" {
  expect TimingForm { answered: " 999", missed: "1" }.timing()
    == Timing { answered: 999, missed: 1 }
  typed = each("", "0", "-1", "1000", "2.5", "99999999999999999999")
  expect TimingForm { answered: typed, missed: "1" }.timing() fails :bad_minutes
}

test "whatever is typed is accepted or refused" (form: PersonForm) {
  _ = form.details() catch _ { return }
}
