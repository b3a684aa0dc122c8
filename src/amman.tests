// What the coordinator sees in the example office, on the screen and on the cards.
import ./app { App }
import ./card_text
import ./cards
import ./cascade { Row }
import ./testing/text_direction { laid_out }
import ./testing/samples { amman, shape }
import ./saved
import ./sheet
import ./tree { Plan }
import ./testing/typing { after_typing, down, left, right, up }
import ./wording

fn row_of(app: App, name: Str) -> Row {
  app.cascade.rows.first_where(row => row.person.name.starts_with(name)) else panic("no {name}")
}

// What the table's column "Hears" says of a person.
fn hears(app: App, name: Str) -> Text {
  wording.brief_outcome(app.cascade.value, row_of(app, name))
}

// Each card on one line.
fn card_texts(plan: Plan) -> List<Text> {
  cards.make(plan).map(card => card_text.lines_of(card).map(line => line.trim()).join(" "))
}

const below_layla: List<Text> = ["Nour", "Yousef", "Dilan", "Faris", "Salma"]

test "someone with no number isn't called, and nobody inherits their list" {
  plan = amman([("06 555 0110", each("", "   ", "\u{200b}"))])
  (app, screen) = after_typing(plan, [on("Layla", each("", "x"))])
  expect screen.contains("9 of 15 hear within 15 min")
  expect screen.contains("Not reached (6): Layla Mansour, Nour Saleh, Yousef Darwish")
  expect hears(app, "Layla") == "no number"
  expect below_layla.all(name => hears(app, name) == "cut off")
}

test "erasing a number in the form does the same, and n says why" {
  screen = after_typing(amman(), [on("Layla", "e\r\x15\r\r"), "n"]).1
  expect screen.contains("9 of 15 hear within 15 min")
  expect screen.contains("Has no number, so Rania Haddad can't call.")
  expect not screen.contains("Layla Mansour, tel")
}

test "the cards don't count on a blank number" {
  texts = card_texts(amman([("06 555 0110", each("", "   ", "\u{200b}"))]))
  expect texts[0].ends_with("4. Layla Mansour: no number. Tell the coordinator.")
  expect texts[9].contains("Layla Mansour, tel ___________")
  for at, text in texts {
    expect text.contains("the news won't reach you") == (at >= 9)
  }
}

test "the person at the top needs no number" {
  expect after_typing(amman([("06 555 0101", "")]), []).1.contains("All 15 hear within 27 min")
}

test "automatic ordering allows for a blank number" {
  plan = amman([("06 555 0114", "")])
  expect after_typing(plan, []).1.contains("13 of 15 hear within 21 min")

  (app, screen) = after_typing(plan, ["o"])
  expect screen.contains("13 of 15 hear within 15 min") and hears(app, "Dilan") == "15 min"
  expect app.plan.head?.calls.map(below => below.person.name)
    == ["Omar Khalil", "Tom Okello", "Layla Mansour", "Huda Nasser"]
  expect shape(app.plan.value).contains("Yousef Darwish(Faris Obeidat(Salma Zoubi) Dilan Hasan)")
}

test "an inherited call to a blank number takes no time" {
  (app, screen) = after_typing(amman([("06 555 0111", "")]), [on("Layla", "x")])
  expect row_of(app, "Layla").outcome is :called(call) and (call.start, call.end) == (9, 10)
  expect hears(app, "Nour") == "no number" and hears(app, "Yousef") == "13 min from Rania Haddad"
  expect screen.contains("13 of 15 hear within 22 min")
}

test "no number gives way to no shared language, and comes before no phone list" {
  (one_away, _) = after_typing(amman([("06 555 0113", "")]), [on("Yousef", "x")])
  expect hears(one_away, "Dilan") == "no shared language"

  (two_away, _) = after_typing(amman([("06 555 0105", "")]), [on("Omar", "x"), on("Claire", "x")])
  expect hears(two_away, "Idriss") == "no number"
}

test "namesakes are told apart by their numbers in the phone list dialog" {
  plan = amman([("Layla Mansour", "Mohammad Ali"), ("Yousef Darwish", "Mohammad Ali")])
  screen = after_typing(plan, [on("Faris", "l")]).1
  choices = screen.lines().filter(line => line.contains("[x] ") or line.contains("│ [ ] "))
  expect choices[0].contains("[x] Mohammad Ali, tel 06 555 0112 ")
  expect choices[1].contains("[ ] Mohammad Ali, tel 06 555 0110 ")
}

test "and on a card's line for someone who shares no language" {
  expect card_texts(amman())[0]
    .contains("4.2.1. Dilan Hasan, tel 06 555 0113: no shared language. Tell the coordinator.")
  expect card_texts(amman([("06 555 0113", each("", "\u{200b}"))]))[0]
    .contains("4.2.1. Dilan Hasan: no shared language. Tell the coordinator.")
}

test "a comma that's typed in the form still separates two languages" {
  (app, _) = after_typing(amman(), [on("Huda", "e\r\r\x15Arabic{each(",", "،")} English\r")])
  expect row_of(app, "Huda").person.languages.map(language => language.name)
    == ["Arabic", "English"]
}

// The keys that select a person, while the office is in the order of its file, and then `keys`.
fn on(name: Str, keys: Str) -> Text {
  at = App(amman()).cascade.rows.find_where(row => row.person.name.starts_with(name))
    else panic("no {name}")
  "\x1b[H{down.repeat(at)}{keys}"
}

// The first name of whoever calls a person, and the minutes that the call starts and ends.
fn call_to(app: App, name: Str) -> Text {
  :called(call) = row_of(app, name).outcome else return hears(app, name)
  "{app.cascade.rows[call.caller].person.name.cut(' ').0} {call.start}-{call.end}"
}

fn calls_to(app: App, names: Str) -> Text {
  names.words().map(name => call_to(app, name)).join(", ")
}

// The keys that give `holder` the phone list of `owner`, or take it back.
fn note_list(owner: Str, holder: Str) -> Text {
  (app, _) = after_typing(amman(), [on(owner, "")])
  place =
    app.possible_holders().find_where(at => app.cascade.rows[at].person.name.starts_with(holder))
  on(owner, "l{down.repeat(place else panic("no {holder}"))} \r")
}

test "a deputy is called next, and makes the missing person's calls before their own" {
  named = on("Yousef", "s")
  expect after_typing(amman(), [named]).1.contains("All 15 hear within 27 min")

  (app, screen) = after_typing(amman(), [named, on("Layla", "x"), on("Nour", "")])
  expect calls_to(app, "Layla Yousef Nour Dilan Faris Salma")
    == "Rania 9-10, Rania 10-13, Yousef 13-16, Yousef 16-19, Yousef 19-22, Faris 22-25"
  expect screen.contains("Hears from Yousef Darwish (in place of Layla Mansour) by minute 16.")
}

test "if the deputy doesn't answer, their own list comes before the rest" {
  (app, screen) = after_typing(amman(), [on("Yousef", "sx"), on("Layla", "x")])
  expect calls_to(app, "Yousef Dilan Faris Nour")
    == "Rania 10-11, no shared language, Rania 11-14, Rania 14-17"
  expect screen.contains("12 of 15 hear within 17 min")
}

test "the head's deputy has the news first, and inherits the whole list" {
  (app, screen) = after_typing(amman(), [on("Rania", "x"), on("Omar", "s")])
  expect screen.contains("Has the news first, in place of Rania Haddad.")
  expect calls_to(app, "Omar Huda Tom Layla Claire Samir")
    == "first, Omar 0-3, Omar 3-6, Omar 6-9, Omar 9-12, Omar 12-15"
  expect screen.contains("14 of 15 hear within 24 min")
  expect after_typing(app.plan.value, []).1
    .contains("Unreachable, so Omar Khalil has the news first.")
}

test "they need the head's phone list for that, and a shared language" {
  keys = on("Omar", "s") + on("Rania", "x") + note_list("Rania", "Omar")
  (app, screen) = after_typing(amman(), [keys])
  expect screen.contains("4 of 15 hear within 6 min")
  expect calls_to(app, "Huda Tom Layla") == "no phone list, no phone list, no phone list"

  (with_tom, his_screen) = after_typing(amman(), [keys, "u", on("Tom", "s")])
  expect deputies(with_tom) == "Tom" and hears(with_tom, "Huda") == "no shared language"
  expect his_screen.contains("13 of 15 hear within 21 min")
}

test "nobody hears if the head's deputy is unreachable too, or has no number" {
  away = after_typing(amman(), [on("Rania", "x"), on("Maria", "s"), on("Tom", "sx")]).1
  expect away.contains("Nobody hears") and away.contains("Not reached (15)")
  expect away.contains("Unreachable too, so the calls never start.")

  blank = after_typing(amman([("06 555 0107", "")]), [on("Rania", "x"), on("Tom", "s")]).1
  expect blank.contains("Nobody hears")
  expect blank.contains("Has no number, so can't have the news in place of Rania Haddad.")
}

test "handing calls over frees the caller for the rest of their list" {
  expect after_typing(amman(), [on("Tom", "x")]).1.contains("14 of 15 hear within 31 min")

  (app, screen) = after_typing(amman(), [on("Anil", "s"), on("Tom", "x")])
  expect calls_to(app, "Anil Maria Layla") == "Rania 7-10, Anil 10-13, Rania 10-13"
  expect screen.contains("14 of 15 hear within 28 min")
}

test "the caller keeps a call that the deputy can't make" {
  (app, _) = after_typing(amman(), [on("Samir", "s"), on("Omar", "x")])
  expect calls_to(app, "Samir Claire") == "Rania 4-7, Rania 7-10"
}

test "and one through which the deputy couldn't inherit as much" {
  keys = on("Nour", "s") + on("Layla", "x")
  expect calls_to(after_typing(amman(), [keys]).0, "Nour Yousef") == "Rania 10-13, Rania 13-16"

  (kept, kept_screen) = after_typing(amman(), [keys, on("Yousef", "x")])
  expect calls_to(kept, "Yousef Faris") == "Rania 13-14, Rania 14-17"

  (handed, handed_screen) = after_typing(kept.plan.value, [note_list("Yousef", "Nour")])
  expect calls_to(handed, "Yousef Faris") == "Nour 13-14, Nour 14-17"
  expect [kept_screen, handed_screen].all(screen => screen.contains("12 of 15 hear within 20 min"))
}

test "a call to a deputy needs no phone list" {
  keys = on("Omar", "x") + on("Claire", "x")
  expect hears(after_typing(amman(), [keys]).0, "Idriss") == "no phone list"

  (app, screen) = after_typing(amman(), [keys, on("Idriss", "s")])
  expect call_to(app, "Idriss") == "Rania 5-8" and screen.contains("13 of 15 hear within 32 min")
  expect not row_of(app, "Claire").person.list_holders.has(row_of(app, "Rania").person.id)
}

test "a deputy is handed a call that the caller couldn't make" {
  keys = on("Faris", "e\r\r, Kurdish\rs") + on("Yousef", "x")
  expect calls_to(after_typing(amman(), [keys]).0, "Faris Dilan Salma")
    == "Layla 16-19, Faris 19-22, Faris 22-25"
}

fn name_three_deputies() -> Text { on("Omar", "s") + on("Idriss", "s") + on("Yousef", "s") }

test "the head's card goes to a deputy first, and says what to hand over" {
  rania = cards_after([name_three_deputies()])[0]
  expect rania.contains(
    [
      "4. Layla Mansour, tel 06 555 0110 (Arabic) Only if no answer, call:",
      "4.1. Their deputy, Yousef Darwish, tel 06 555 0112 (Arabic)",
      "If they answer, hand over these calls, and skip them yourself: - Nour Saleh, tel 06 555 0111",
      "Only if no answer, call: 4.1.1. Dilan",
    ].join(" ")
  )
  expect rania.ends_with(
    "4.2. Only if Yousef Darwish (4.1) didn't answer: Nour Saleh, tel 06 555 0111 (Arabic)"
  )
  expect rania.contains("2.1.1. Their deputy, Idriss Mahamat, tel 06 555 0105 (Arabic)")
}

test "a deputy's card gives the calls that they may be handed, apart from their own" {
  texts = cards_after([name_three_deputies()])
  expect texts[11].contains(
    [
      "AS DEPUTY You stand in for Layla Mansour. You may be handed some of these calls.",
      "Only when asked, make those first, in order: D1. Nour Saleh, tel 06 555 0111 (Arabic) ",
      "Then your own calls, in this order: 1. Dilan Hasan, tel 06 555 0113 (Kurdish) 2. Faris",
    ].join(" ")
  )
  expect texts[1] == card_texts(amman())[1]
}

test "the head's deputy has the head's list, and only a deputy's number from a list that they lack" {
  omar = cards_after([name_three_deputies()])[2]
  expect omar.contains("You stand in for Rania Haddad. If the news comes to you in their place")
  expect omar.contains("D1. Huda Nasser, tel 06 555 0102")
    and omar.contains("D2. Tom Okello, tel 06 555 0107")
  expect omar.contains("D3. Layla Mansour, tel 06 555 0110")
  expect omar.contains("D3.1. Their deputy, Yousef Darwish, tel 06 555 0112")
  expect omar.contains("If they answer, ask them to make all the D steps on their card.")
  expect not omar.contains("Nour") and not omar.contains("06 555 0111")
}

// The example office, after these keys.
fn plan_after(keys: [Str]) -> Plan { after_typing(amman(), keys).0.plan.value }

fn cards_after(keys: [Str]) -> List<Text> { card_texts(plan_after(keys)) }

fn calls_left(name: Str) -> Text { "For any calls left on {name}'s list, tell the coordinator." }

test "a card names only the deputy from a list that its holder lacks" {
  keys = on("Samir", "s") + note_list("Omar", "Rania")
  rania = cards_after([keys])[0]
  expect rania.contains(
    [
      "2.1. Their deputy, Samir Qasem, tel 06 555 0106 (Arabic) If they answer, hand over no calls.",
      "For any calls left on Omar Khalil's list, tell the coordinator. 3. Tom Okello",
    ].join(" ")
  )
  expect not rania.contains(" 2.2. ") and not rania.contains("Claire")
  expect hears(after_typing(amman(), [keys, on("Omar", "x")]).0, "Claire") == "no phone list"

  given_back = cards_after([keys, note_list("Omar", "Rania")])[0]
  expect given_back.contains(" 2.2. Claire Dubois, tel 06 555 0104")
  expect not given_back.contains("For any calls left")
}

test "c shows the same" {
  keys = on("Samir", "s") + note_list("Omar", "Rania")
  (app, screen) = after_typing(amman(), [keys, on("Rania", "c")])
  expect app.mode is :showing_card(lines)
    and lines == card_text.lines_of(cards.make(app.plan.value)[0])
  expect screen.contains("For any calls left on Omar Khalil's list,")
}

test "what to do if that deputy doesn't answer stays, and so does a list that's held" {
  texts = cards_after([on("Faris", "s"), note_list("Yousef", "Rania")])
  expect texts[0].ends_with(
    [
      "4.2.1. Their deputy, Faris Obeidat, tel 06 555 0114 (Arabic)",
      "If they answer, hand over no calls. If no answer, tell the coordinator.",
      calls_left("Yousef Darwish"),
    ].join(" ")
  )
  expect not texts[0].contains("Dilan")
  expect texts[9].contains(" 2.2. Dilan Hasan, tel 06 555 0113: no shared language.")
}

test "the deputy's step stays even if they can't be called" {
  layla = cards_after([on("Dilan", "s"), note_list("Yousef", "Layla")])[9]
  expect layla.ends_with(
    [
      "2.1. Their deputy, Dilan Hasan, tel 06 555 0113: no shared language. Tell the coordinator.",
      calls_left("Yousef Darwish"),
    ].join(" ")
  )
  expect not layla.contains("Faris")
}

test "where one such list leads to another, the inner one's sentence comes first" {
  rania = cards_after([
    on("Yousef", "s"),
    on("Faris", "s"),
    note_list("Layla", "Rania"),
    note_list("Layla", "Yousef"),
    note_list("Yousef", "Rania"),
  ])[0]
  expect rania.ends_with(
    [
      "4.1. Their deputy, Yousef Darwish, tel 06 555 0112 (Arabic)",
      "If they answer, hand over no calls. Only if no answer, call:",
      "4.1.1. Their deputy, Faris Obeidat, tel 06 555 0114 (Arabic)",
      "If they answer, hand over no calls. If no answer, tell the coordinator.",
      calls_left("Yousef Darwish"),
      calls_left("Layla Mansour"),
    ].join(" ")
  )
  expect not rania.contains("Nour") and not rania.contains("Dilan")
}

test "a head's deputy who lacks the head's list has no D steps" {
  omar = cards_after([on("Omar", "s"), note_list("Rania", "Omar")])[2]
  expect omar.contains(
    [
      "AS DEPUTY You stand in for Rania Haddad. If the news comes to you in their place,",
      "tell the coordinator that you don't have their phone list. ",
      "Then your own calls, in this order: 1. Claire Dubois",
    ].join(" ")
  )
  expect omar.contains(" 2. Samir Qasem")
  expect not ["Huda", "Tom", "Layla"].any(name => omar.contains(name))
}

const no_deputies_sheet: [u8] = embed "amman/sheets/no-deputies.txt"
const lone_deputy_sheet: [u8] = embed "amman/sheets/lone-deputy.txt"

// The file that `p` would write after these keys.
fn sheet_after(keys: [Str]) -> Text { sheet.lay_out(cards.make(plan_after(keys))) }

test "the cards stay as they were with no deputy, or with one who is alone on their list" {
  expect sheet_after([]) == no_deputies_sheet.utf8_lossy()
  expect sheet_after([on("Idriss", "s")]) == lone_deputy_sheet.utf8_lossy()
}

// The first names of the deputies, from the top down.
fn deputies(app: App) -> Text {
  app.cascade.rows
    .filter(row => row.person.is_deputy)
    .map(row => row.person.name.cut(' ').0)
    .join(" ")
}

// The state and the screen after these keys, with Layla and Yousef as deputies. One undo goes back.
fn rearranged(keys: Str) -> (App, Text) {
  start = plan_after([on("Layla", "s"), on("Yousef", "s")])
  expect after_typing(start, [keys, "u"]).0.plan.value == start
  after_typing(start, [keys])
}

test "reordering a list changes no deputy" {
  (app, screen) = rearranged("o")
  expect screen.contains("All 15 hear within 15 min") and deputies(app) == "Layla Yousef"
  expect deputies(rearranged(on("Yousef", "[")).0) == "Layla Yousef"
  expect deputies(rearranged(on("Yousef", "m{up}{up}\r")).0) == "Layla Yousef"
}

test "a deputy who leaves the list stops being one, and someone who moves keeps their own" {
  expect deputies(rearranged(on("Yousef", each(left, right, "h"))).0) == "Layla"
  expect deputies(rearranged(on("Layla", each(right, "h"))).0) == "Yousef"
}

test "a removed person's deputy stops being one, and takes over if it's the head that goes" {
  expect deputies(rearranged(on("Layla", "d")).0) == ""

  (app, _) = rearranged(on("Rania", "d"))
  expect app.plan.head?.person.name == "Layla Mansour" and deputies(app) == "Yousef"
  expect app.plan.head?.calls.map(below => below.person.name)
    == ["Huda Nasser", "Omar Khalil", "Tom Okello", "Nour Saleh", "Yousef Darwish"]
}

test "the person at the top can't be a deputy" {
  (app, screen) = rearranged(on("Rania", "s"))
  expect app.revision == 0 and screen.contains("The person at the top isn't on anyone's list.")
}

// The keys that put this in place of Omar's number.
fn give_omar(phone: Str) -> Text { on("Omar", "e\r\x15{phone}\r\r") }

// The rows of those whose printed card has a line that reads like this.
fn cards_reading(plan: Plan, text: Str) -> List<Int> {
  runs_from_right = each(false, true)
  printed = sheet.lay_out(cards.make(plan)).split_text("PHONE TREE").list()[1..]
  var found = List<Int>()
  for at, card in printed {
    if card.lines().any(line => laid_out(line, runs_from_right).contains(text)) { found.push(at) }
  }

  found
}

// Rania, Omar himself, Claire and Samir.
const have_omars_number: List<Int> = [0, 2, 3, 5]

test "a number in Arabic digits reads from the left, and is kept as it was typed" {
  (typed, read) = each(
    ("٠٦ ٥٥٥ ٠١٠٣", "06 555 0103"),
    ("٠٦-٥٥٥-٠١٠٣", "06-555-0103"),
    ("+٩٦٢ ٦ ٥٥٥ ٠١٠٣", "+962 6 555 0103"),
  )
  start = amman([("Omar Khalil", each("Omar Khalil", "عمر خليل"))])
  (app, screen) = after_typing(start, [give_omar(typed)])
  expect cards_reading(app.plan.value, "tel {read}") == have_omars_number
  expect screen.lines().any(line => laid_out(line).contains("tel {read}"))
  expect screen.contains("All 15 hear") and saved.encode(app.plan.value).contains(typed)
  expect after_typing(app.plan.value, [on("Omar", "e")]).1.contains(typed)
}

test "so does one that follows an Arabic word" {
  (app, screen) = after_typing(amman(), [give_omar("موبايل 06 555 0103")])
  expect cards_reading(app.plan.value, "06 555 0103") == have_omars_number
  expect cards_reading(app.plan.value, laid_out("موبايل")) == have_omars_number
  expect screen.lines().any(line => laid_out(line).contains("06 555 0103"))
}

test "and each of two numbers with an Arabic word between them" {
  plan = plan_after([give_omar("06 555 0103 أو 079 555 0199")])
  expect cards_reading(plan, "06 555 0103 {laid_out("أو")} 079 555 0199") == have_omars_number
}

test "a number with no digit counts as blank, and is kept as it was typed" {
  typed = each("n/a", "-", "لا يوجد")
  (app, screen) = after_typing(amman(), [give_omar(typed)])
  expect screen.contains("11 of 15 hear within 24 min") and hears(app, "Omar") == "no number"
  expect screen.contains("Not reached (4): Omar Khalil, Claire Dubois, Idriss Mahamat, Samir Qasem")
  expect not screen.contains(", tel")

  plan = app.plan.value
  expect card_texts(plan)[0].contains(" 2. Omar Khalil: no number. Tell the coordinator. 3. ")
  expect card_texts(plan) == card_texts(amman([("06 555 0103", "")]))
  expect after_typing(plan, [on("Omar", "e")]).1.contains("Phone       {typed} ")
  expect saved.encode(plan).contains("\"{typed}\"") and saved.decode(saved.encode(plan)) == plan
}

test "one digit is enough, in any script" {
  screen = after_typing(amman(), [give_omar(each("ext 7", "٧"))]).1
  expect screen.contains("All 15 hear within 27 min")
}

test "a head's deputy whose number has no digit doesn't have the news" {
  screen = after_typing(amman(), [give_omar("n/a"), "s", on("Rania", "x")]).1
  expect screen.contains("Nobody hears")
}
