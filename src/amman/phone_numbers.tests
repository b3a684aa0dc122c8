import ../cards
import ../saved
import ../sheet
import ../testing/samples { amman, shape }
import ../testing/text_direction { laid_out }
import ../testing/typing { after_typing }
import ../tree { Plan }
import ./office { card_texts, hears, on, plan_after, row_of }

// The keys that put this in place of Omar's number.
fn give_omar(phone: Str) -> Text { on("Omar", "e\r\x15{phone}\r\r") }

// Blank numbers.

const below_layla: List<Text> = ["Nour", "Yousef", "Dilan", "Faris", "Salma"]

test "someone with no number isn't called, and nobody inherits their list" {
  plan = amman([("06 555 0110", each("", "   ", "\u{200b}"))])
  (app, screen) = after_typing(plan, [on("Layla", each("", "x"))])
  expect screen.contains("9 of 15 hear within 15 min")
  expect screen.contains("Not reached (6): Layla Mansour, Nour Saleh, Yousef Darwish")
  expect hears(app, "Layla") == "no number"
  expect below_layla.all(name => hears(app, name) == "cut off")
}

test "erasing a number in the form does the same, and n says why" {
  screen = after_typing(amman(), [on("Layla", "e\r\x15\r\r"), "n"]).1
  expect screen.contains("9 of 15 hear within 15 min")
  expect screen.contains("Has no number, so Rania Haddad can't call.")
  expect not screen.contains("Layla Mansour, tel")
}

test "the cards don't count on a blank number" {
  texts = card_texts(amman([("06 555 0110", each("", "   ", "\u{200b}"))]))
  expect texts[0].ends_with("4. Layla Mansour: no number. Tell the coordinator.")
  expect texts[9].contains("Layla Mansour, tel ___________")
  for at, text in texts {
    expect text.contains("the news won't reach you") == (at >= 9)
  }
}

test "the person at the top needs no number" {
  expect after_typing(amman([("06 555 0101", "")]), []).1.contains("All 15 hear within 27 min")
}

test "automatic ordering allows for a blank number" {
  plan = amman([("06 555 0114", "")])
  expect after_typing(plan, []).1.contains("13 of 15 hear within 21 min")

  (app, screen) = after_typing(plan, ["o"])
  expect screen.contains("13 of 15 hear within 15 min") and hears(app, "Dilan") == "15 min"
  expect app.plan.head?.calls.map(below => below.person.name)
    == ["Omar Khalil", "Tom Okello", "Layla Mansour", "Huda Nasser"]
  expect shape(app.plan.value).contains("Yousef Darwish(Faris Obeidat(Salma Zoubi) Dilan Hasan)")
}

test "an inherited call to a blank number takes no time" {
  (app, screen) = after_typing(amman([("06 555 0111", "")]), [on("Layla", "x")])
  expect row_of(app, "Layla").outcome is :called(call) and (call.start, call.end) == (9, 10)
  expect hears(app, "Nour") == "no number" and hears(app, "Yousef") == "13 min from Rania Haddad"
  expect screen.contains("13 of 15 hear within 22 min")
}

test "no number gives way to no shared language, and comes before no phone list" {
  (one_away, _) = after_typing(amman([("06 555 0113", "")]), [on("Yousef", "x")])
  expect hears(one_away, "Dilan") == "no shared language"

  (two_away, _) = after_typing(amman([("06 555 0105", "")]), [on("Omar", "x"), on("Claire", "x")])
  expect hears(two_away, "Idriss") == "no number"
}

// What counts as a number.

test "a number with no digit counts as blank, and is kept as it was typed" {
  typed = each("n/a", "-", "لا يوجد")
  (app, screen) = after_typing(amman(), [give_omar(typed)])
  expect screen.contains("11 of 15 hear within 24 min") and hears(app, "Omar") == "no number"
  expect screen.contains("Not reached (4): Omar Khalil, Claire Dubois, Idriss Mahamat, Samir Qasem")
  expect not screen.contains(", tel")

  plan = app.plan.value
  expect card_texts(plan)[0].contains(" 2. Omar Khalil: no number. Tell the coordinator. 3. ")
  expect card_texts(plan) == card_texts(amman([("06 555 0103", "")]))
  expect after_typing(plan, [on("Omar", "e")]).1.contains("Phone       {typed} ")
  expect saved.encode(plan).contains("\"{typed}\"") and saved.decode(saved.encode(plan)) == plan
}

test "one digit is enough, in any script" {
  screen = after_typing(amman(), [give_omar(each("ext 7", "٧"))]).1
  expect screen.contains("All 15 hear within 27 min")
}

test "a sign or a Chinese character for a number isn't a digit" {
  screen = after_typing(amman(), [give_omar(each("²", "①", "七"))]).1
  expect screen.contains("11 of 15 hear within 24 min")
}

test "a head's deputy whose number has no digit doesn't have the news" {
  screen = after_typing(amman(), [give_omar("n/a"), "s", on("Rania", "x")]).1
  expect screen.contains("Nobody hears")
}

// Telling people apart.

test "namesakes are told apart by their numbers in the phone list dialog" {
  plan = amman([("Layla Mansour", "Mohammad Ali"), ("Yousef Darwish", "Mohammad Ali")])
  screen = after_typing(plan, [on("Faris", "l")]).1
  choices = screen.lines().filter(line => line.contains("[x] ") or line.contains("│ [ ] "))
  expect choices[0].contains("[x] Mohammad Ali, tel 06 555 0112 ")
  expect choices[1].contains("[ ] Mohammad Ali, tel 06 555 0110 ")
}

test "and on a card's line for someone who shares no language" {
  expect card_texts(amman())[0]
    .contains("4.2.1. Dilan Hasan, tel 06 555 0113: no shared language. Tell the coordinator.")
  expect card_texts(amman([("06 555 0113", each("", "\u{200b}"))]))[0]
    .contains("4.2.1. Dilan Hasan: no shared language. Tell the coordinator.")
}

// Numbers beside Arabic.

// The rows of those whose printed card has a line that reads like this.
fn cards_reading(plan: Plan, text: Str) -> List<Int> {
  runs_from_right = each(false, true)
  printed = sheet.lay_out(cards.make(plan)).split_text("PHONE TREE").list()[1..]
  var found = List<Int>()
  for at, card in printed {
    if card.lines().any(line => laid_out(line, runs_from_right).contains(text)) { found.push(at) }
  }

  found
}

// Rania, Omar himself, Claire and Samir.
const have_omars_number: List<Int> = [0, 2, 3, 5]

test "a number in Arabic digits reads from the left, and is kept as it was typed" {
  (typed, read) = each(
    ("٠٦ ٥٥٥ ٠١٠٣", "06 555 0103"),
    ("٠٦-٥٥٥-٠١٠٣", "06-555-0103"),
    ("+٩٦٢ ٦ ٥٥٥ ٠١٠٣", "+962 6 555 0103"),
  )
  start = amman([("Omar Khalil", each("Omar Khalil", "عمر خليل"))])
  (app, screen) = after_typing(start, [give_omar(typed)])
  expect cards_reading(app.plan.value, "tel {read}") == have_omars_number
  expect screen.lines().any(line => laid_out(line).contains("tel {read}"))
  expect screen.contains("All 15 hear") and saved.encode(app.plan.value).contains(typed)
  expect after_typing(app.plan.value, [on("Omar", "e")]).1.contains(typed)
}

test "so does one that follows an Arabic word" {
  (app, screen) = after_typing(amman(), [give_omar("موبايل 06 555 0103")])
  expect cards_reading(app.plan.value, "06 555 0103") == have_omars_number
  expect cards_reading(app.plan.value, laid_out("موبايل")) == have_omars_number
  expect screen.lines().any(line => laid_out(line).contains("06 555 0103"))
}

test "and each of two numbers with an Arabic word between them" {
  plan = plan_after([give_omar("06 555 0103 أو 079 555 0199")])
  expect cards_reading(plan, "06 555 0103 {laid_out("أو")} 079 555 0199") == have_omars_number
}
