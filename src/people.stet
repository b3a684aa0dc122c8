// What the coordinator notes about each member of staff.
import unicode

pub type Id = distinct Int

// Text that's safe to put on a screen or a card.
pub type Line = Text
  where not it.chars.any(char => char.is_unsafe_to_print()), "can't have control characters"

pub type Name = Line where not as_seen(it).is_empty(), "can't be blank"

// The text without its invisible characters, and with single spaces between its words. Names keep
// those characters, since Persian and Kurdish use some of them to shape their letters.
fn as_seen(text: Str) -> Text {
  var visible = ""
  for char in text.chars {
    if not unicode.is_default_ignorable(char) { visible.push_char(char) }
  }

  unicode.words(visible).join(" ")
}

// The screen and the form put commas between languages. An Arabic keyboard has a comma of its own.
pub type LanguageName = Name where not it.contains(",") and not it.contains("،")

// `key` is the same for names that read the same, however they're capitalized.
pub type Language { pub readonly name: LanguageName, pub readonly key: Text }

pub fn Language.new(take name: LanguageName) -> Language {
  Language { key: unicode.name_key(as_seen(name)), name }
}

pub type Languages = List<Language> where not it.is_empty()

pub data Person {
  id: Id,
  name: Name,
  phone: Line = "",
  languages: Languages,
  // Who has this person's phone list, which is the numbers of the people that this person calls.
  list_holders: List<Id> = [],
  is_unreachable: Bool = false,
  // They stand in for the person whose list they're on. A list has at most one deputy.
  is_deputy: Bool = false,
}

// A number is blank unless it has a digit, in any script.
pub fn Person.has_number(self) -> Bool { @phone.chars.any(char => unicode.is_digit(char)) }

pub spec fn can_talk(a: Person, b: Person) -> Bool {
  any mine in a.languages {
    any theirs in b.languages { mine.key == theirs.key }
  }
}

// Whether `caller` can make a call to `called` that's on their own list.
pub spec fn can_call(caller: Person, called: Person) -> Bool {
  can_talk(caller, called) and called.has_number()
}

pub fn Person.speaks(self, language: Language) -> Bool {
  @languages.any(spoken => spoken.key == language.key)
}

pub fn Person.shares_language(self, other: Person) -> Bool {
  claim result == can_talk(self, other)

  @languages.any(language => other.speaks(language))
}

// Whether this person could make a call to `called`, given their number.
pub inline fn Person.can_phone(self, called: Person) -> Bool {
  claim result == can_call(self, called)

  @shares_language(called) and called.has_number()
}

test "a language is the same however it's capitalized" {
  rania = Person { id: Id(1), name: "Rania", languages: [Language("French"), Language("Arabic")] }
  omar = Person { id: Id(2), name: "Omar", languages: [Language("ARABIC")] }
  tom = Person { id: Id(3), name: "Tom", languages: [Language("English")] }
  expect rania.shares_language(omar) and omar.shares_language(rania)
  expect not rania.shares_language(tom)
}

test "languages with similar names are different" {
  omar = Person { id: Id(1), name: "Omar", languages: [Language("Arabic")] }
  other = Language(each("Aramaic", "Arab", "Arabic Sign", "العربية"))
  expect not omar.speaks(other)
}

expect Name.of(" ") is none and Name.of("a\x1bb") is none and Name.of("رانيا") is not none
