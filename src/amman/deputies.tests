import ../app { App }
import ../testing/samples { amman }
import ../testing/typing { after_typing, left, right, up }
import ./office { hears, note_list, on, plan_after, row_of }

// The first name of whoever calls a person, and the minutes that the call starts and ends.
fn call_to(app: App, name: Str) -> Text {
  :called(call) = row_of(app, name).outcome else return hears(app, name)
  "{app.cascade.rows[call.caller].person.name.cut(' ').0} {call.start}-{call.end}"
}

fn calls_to(app: App, names: Str) -> Text {
  names.words().map(name => call_to(app, name)).join(", ")
}

// The first names of the deputies, from the top down.
fn deputies(app: App) -> Text {
  app.cascade.rows
    .filter(row => row.person.is_deputy)
    .map(row => row.person.name.cut(' ').0)
    .join(" ")
}

// Who calls whom.

test "a deputy is called next, and makes the missing person's calls before their own" {
  named = on("Yousef", "s")
  expect after_typing(amman(), [named]).1.contains("All 15 hear within 27 min")

  (app, screen) = after_typing(amman(), [named, on("Layla", "x"), on("Nour", "")])
  expect calls_to(app, "Layla Yousef Nour Dilan Faris Salma")
    == "Rania 9-10, Rania 10-13, Yousef 13-16, Yousef 16-19, Yousef 19-22, Faris 22-25"
  expect screen.contains("Hears from Yousef Darwish (in place of Layla Mansour) by minute 16.")
}

test "if the deputy doesn't answer, their own list comes before the rest" {
  (app, screen) = after_typing(amman(), [on("Yousef", "sx"), on("Layla", "x")])
  expect calls_to(app, "Yousef Dilan Faris Nour")
    == "Rania 10-11, no shared language, Rania 11-14, Rania 14-17"
  expect screen.contains("12 of 15 hear within 17 min")
}

test "handing calls over frees the caller for the rest of their list" {
  expect after_typing(amman(), [on("Tom", "x")]).1.contains("14 of 15 hear within 31 min")

  (app, screen) = after_typing(amman(), [on("Anil", "s"), on("Tom", "x")])
  expect calls_to(app, "Anil Maria Layla") == "Rania 7-10, Anil 10-13, Rania 10-13"
  expect screen.contains("14 of 15 hear within 28 min")
}

test "the caller keeps a call that the deputy can't make" {
  (app, _) = after_typing(amman(), [on("Samir", "s"), on("Omar", "x")])
  expect calls_to(app, "Samir Claire") == "Rania 4-7, Rania 7-10"
}

test "and one through which the deputy couldn't inherit as much" {
  keys = on("Nour", "s") + on("Layla", "x")
  expect calls_to(after_typing(amman(), [keys]).0, "Nour Yousef") == "Rania 10-13, Rania 13-16"

  (kept, kept_screen) = after_typing(amman(), [keys, on("Yousef", "x")])
  expect calls_to(kept, "Yousef Faris") == "Rania 13-14, Rania 14-17"

  (handed, handed_screen) = after_typing(kept.plan.value, [note_list("Yousef", "Nour")])
  expect calls_to(handed, "Yousef Faris") == "Nour 13-14, Nour 14-17"
  expect [kept_screen, handed_screen].all(screen => screen.contains("12 of 15 hear within 20 min"))
}

test "a call to a deputy needs no phone list" {
  keys = on("Omar", "x") + on("Claire", "x")
  expect hears(after_typing(amman(), [keys]).0, "Idriss") == "no phone list"

  (app, screen) = after_typing(amman(), [keys, on("Idriss", "s")])
  expect call_to(app, "Idriss") == "Rania 5-8" and screen.contains("13 of 15 hear within 32 min")
  expect not row_of(app, "Claire").person.list_holders.has(row_of(app, "Rania").person.id)
}

test "a deputy is handed a call that the caller couldn't make" {
  keys = on("Faris", "e\r\r, Kurdish\rs") + on("Yousef", "x")
  expect calls_to(after_typing(amman(), [keys]).0, "Faris Dilan Salma")
    == "Layla 16-19, Faris 19-22, Faris 22-25"
}

// The head's deputy.

test "the head's deputy has the news first, and inherits the whole list" {
  (app, screen) = after_typing(amman(), [on("Rania", "x"), on("Omar", "s")])
  expect screen.contains("Has the news first, in place of Rania Haddad.")
  expect calls_to(app, "Omar Huda Tom Layla Claire Samir")
    == "first, Omar 0-3, Omar 3-6, Omar 6-9, Omar 9-12, Omar 12-15"
  expect screen.contains("14 of 15 hear within 24 min")
  expect after_typing(app.plan.value, []).1
    .contains("Unreachable, so Omar Khalil has the news first.")
}

test "they need the head's phone list for that, and a shared language" {
  keys = on("Omar", "s") + on("Rania", "x") + note_list("Rania", "Omar")
  (app, screen) = after_typing(amman(), [keys])
  expect screen.contains("4 of 15 hear within 6 min")
  expect calls_to(app, "Huda Tom Layla") == "no phone list, no phone list, no phone list"

  (with_tom, his_screen) = after_typing(amman(), [keys, "u", on("Tom", "s")])
  expect deputies(with_tom) == "Tom" and hears(with_tom, "Huda") == "no shared language"
  expect his_screen.contains("13 of 15 hear within 21 min")
}

test "nobody hears if the head's deputy is unreachable too, or has no number" {
  away = after_typing(amman(), [on("Rania", "x"), on("Maria", "s"), on("Tom", "sx")]).1
  expect away.contains("Nobody hears") and away.contains("Not reached (15)")
  expect away.contains("Unreachable too, so the calls never start.")

  blank = after_typing(amman([("06 555 0107", "")]), [on("Rania", "x"), on("Tom", "s")]).1
  expect blank.contains("Nobody hears")
  expect blank.contains("Has no number, so can't have the news in place of Rania Haddad.")
}

// Rearranging the tree.

// The state and the screen after these keys, with Layla and Yousef as deputies. One undo goes back.
fn rearranged(keys: Str) -> (App, Text) {
  start = plan_after([on("Layla", "s"), on("Yousef", "s")])
  expect after_typing(start, [keys, "u"]).0.plan.value == start
  after_typing(start, [keys])
}

test "reordering a list changes no deputy" {
  (app, screen) = rearranged("o")
  expect screen.contains("All 15 hear within 15 min") and deputies(app) == "Layla Yousef"
  expect deputies(rearranged(on("Yousef", "[")).0) == "Layla Yousef"
  expect deputies(rearranged(on("Yousef", "m{up}{up}\r")).0) == "Layla Yousef"
}

test "a deputy who leaves the list stops being one, and someone who moves keeps their own" {
  expect deputies(rearranged(on("Yousef", each(left, right, "h"))).0) == "Layla"
  expect deputies(rearranged(on("Layla", each(right, "h"))).0) == "Yousef"
}

test "a removed person's deputy stops being one, and takes over if it's the head that goes" {
  expect deputies(rearranged(on("Layla", "d")).0) == ""

  (app, _) = rearranged(on("Rania", "d"))
  expect app.plan.head?.person.name == "Layla Mansour" and deputies(app) == "Yousef"
  expect app.plan.head?.calls.map(below => below.person.name)
    == ["Huda Nasser", "Omar Khalil", "Tom Okello", "Nour Saleh", "Yousef Darwish"]
}

test "the person at the top can't be a deputy" {
  (app, screen) = rearranged(on("Rania", "s"))
  expect app.revision == 0 and screen.contains("The person at the top isn't on anyone's list.")
}
