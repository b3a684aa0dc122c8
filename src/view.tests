import ./testing/samples {
  Draw, drawn_plan, drawn_with_deputies, has_digits, make_namesakes, plan_of, shape,
}
import ./testing/typing { Action, after_typing, down, escape, left, render, right, up }
import ./tree { Plan, Timing }

const office = "Ann\n  Bo\n  Cy Arabic English\n    Di English\n    Ed"

fn screen_after(groups: [Str]) -> Text { after_typing(plan_of(office), groups).1 }

fn shape_after(groups: [Str]) -> Text { shape(after_typing(plan_of(office), groups).0.plan.value) }

// The line of the screen that first has this text, with single spaces.
fn line_with(screen: Str, text: Str) -> Text {
  line = screen.lines().first_where(line => line.contains(text)) else panic("no {text} in {screen}")
  line.words().list().join(" ")
}

test "the screen shows the tree, and when each person hears" {
  screen = screen_after([])
  expect screen.contains("All 5 hear within 12 min") and screen.contains("Everyone is reached.")
  expect line_with(screen, "Bo") == "├ Bo Arabic 3 min ■■■■"
  expect line_with(screen, "Cy") == "└ Cy Arabic, English 6 min ■■■■────────"
}

test "x marks a person unreachable, and those who don't hear are named" {
  screen = screen_after([down, down, "x", down, down])
  expect screen.contains("3 of 5 hear within 7 min") and screen.contains("Not reached (2): Cy, Di")
  expect line_with(screen, "Di").contains("no shared language")
  expect screen.contains("Hears from Ann (in place of Cy) by minute 7.")
}

test "x again or r takes the mark away" {
  expect screen_after([down, "xx"]).contains("All 5 hear")
  expect screen_after(["x", down, "x"]).contains("Nobody hears")
  expect screen_after(["x", down, "xr"]).contains("All 5 hear")
}

test "n gives the number of each person who isn't reached, and the reason" {
  screen = screen_after([down, down, "xn"])
  expect screen.contains("Cy, tel 555 102") and screen.contains("Doesn't answer Ann at minute 3.")
  expect screen.contains("Shares no language with Ann (in place of Cy).")
  expect not screen_after(["n", escape]).contains("Esc close")
}

test "the list of those who aren't reached scrolls to its end" {
  outline = "Ann !" + List.filled_by(60, at => "\n  P{at}").join("")
  expect after_typing(plan_of(outline), ["n", "\x1b[F"]).1.contains("P59, tel")
}

test "o orders the lists, and the selection stays with its person" {
  (app, screen) = after_typing(plan_of(office), [down, "xo"])
  expect shape(app.plan.value) == "Ann(Cy(Di Ed) Bo)" and app.selected_person()?.name == "Bo"
  expect screen.contains("If everyone answers it now takes 9 min, down from 12.")
  expect screen_after(["oo"]).contains("still takes 9 min")
  expect not screen_after(["o", down]).contains("Ordered")
}

test "a tree is typed in from nothing" {
  (app, screen) = after_typing(Plan {}, ["aAnn\r1\rArabic\r", "aBo\r2\rarabic\raqx\r\rFrench\r"])
  expect shape(app.plan.value) == "Ann(Bo qx)"
  expect screen.contains("2 of 3 hear within 3 min") and screen.contains("Not reached (1): qx")
}

test "a form with a mistake stays open, and Esc drops it" {
  expect screen_after(["aGus\r\r\r"]).contains("Type at least one language.")
  expect shape_after(["aGus\r\r\r", "Arabic\r"]) == "Ann(Bo Cy(Di Ed) Gus)"
  expect shape_after(["aGus\r\rArabic", escape]) == "Ann(Bo Cy(Di Ed))"
}

test "a language that's pasted with an invisible character is still shared" {
  expect screen_after(["aGus\r7\r\u{feff}Arabic\u{200b}\r"]).contains("All 6 hear")
}

test "a name or a language with nothing to see in it is refused" {
  expect screen_after(["a\u{200b}\r\rArabic\r"]).contains("Type a name.")
  expect screen_after(["aGus\r\r\u{200b}\r"]).contains("Type at least one language.")
}

test "editing a person times the calls again" {
  screen = screen_after([down, "eb\r9\r\x15French\r"])
  expect screen.contains("Bob, tel 555 1019") and screen.contains("Shares no language with Ann.")
}

test "correcting a number leaves languages from a file as they were written" {
  // Typed into the form, this would be one language.
  plan = plan_of("Ann\n  Bo Arabic ARABIC")
  screen = after_typing(plan, [down, "e\r9\r\r"]).1
  expect screen.contains("Bo, tel 555 1019  Arabic, ARABIC") and screen.contains("All 2 hear")
}

test "the arrows nest, the brackets reorder, and h puts someone at the top" {
  expect shape_after([down, down, right]) == "Ann(Bo(Cy(Di Ed)))"
  expect shape_after([down, down, down, left, "[["]) == "Ann(Di Bo Cy(Ed))"
  expect shape_after([down, "]"]) == "Ann(Cy(Di Ed) Bo)"
  expect shape_after([down, down, "h"]) == "Cy(Ann(Bo) Di Ed)"
  expect screen_after([down, "["]).contains("They're already first on the list.")
}

test "m picks a new caller" {
  expect screen_after([down, down, "m"]).contains("Who will call Cy?")
  (app, _) = after_typing(plan_of(office), [down, down, "m", up, "\r"])
  expect shape(app.plan.value) == "Ann(Bo(Cy(Di Ed)))" and app.selected_person()?.name == "Cy"
  expect shape_after([down, down, "m", up, "d", escape]) == "Ann(Bo Cy(Di Ed))"
  expect screen_after([down, down, "m", down, "\r"]).contains("or by someone below them")
}

test "picking the same caller again doesn't give them a phone list that they lack" {
  plan = plan_of("Ann\n  Bo ! -\n    Cy\n  Di")
  (app, screen) = after_typing(plan, [down, "m", up, "\r"])
  expect shape(app.plan.value) == "Ann(Di Bo(Cy))"
  expect screen.contains("Not reached (2): Bo, Cy")
}

test "u undoes each change, even removing everyone" {
  expect shape_after([down, down, "d"]) == "Ann(Bo Di Ed)"
  expect screen_after(["ddddd"]).contains("Nobody is in the tree yet.")
  (app, screen) = after_typing(plan_of(office), ["xoddddd", "uuuuuuu", "u"])
  expect app.plan.value == plan_of(office) and screen.contains("There's nothing to undo.")
}

test "u selects the person that it brings back" {
  expect after_typing(plan_of(office), [down, "d", down, "u"]).0.selected_person()?.name == "Bo"
}

test "l notes who has a phone list, which decides who can take over" {
  screen = screen_after([down, down, "xl"])
  expect screen.contains("[x] Ann") and screen.contains("[ ] Bo") and not screen.contains("] Cy")
  expect screen_after([down, down, "xl ", escape, down, down])
    .contains("Ann inherits the call, but has no phone list for Cy.")
  expect screen_after([down, down, "xl  ", escape]).contains("3 of 5 hear")
}

test "Space gives the list to whoever is chosen, and to nobody else" {
  (app, _) = after_typing(plan_of(office), [down, down, down, "l", down, " "])
  expect app.plan.value == plan_of(office.replace("Di", "Di +Ann"))
}

test "those who could inherit a list are offered it first" {
  (app, _) = after_typing(plan_of(office), [down, down, down])
  expect app.possible_holders().map(at => app.cascade.rows[at].person.name)
    == ["Cy", "Ann", "Bo", "Ed"]
  expect after_typing(plan_of("Ann"), ["l "]).0.revision == 0
}

test "s names a deputy, who is marked in the tree, and s again ends that" {
  screen = screen_after([down, "s", down, down, "s"])
  expect line_with(screen, "Bo").starts_with("├ ★ Bo")
    and line_with(screen, "Di").starts_with("├ ★ Di")
  expect screen.contains("Deputy for Cy.") and not screen.contains("Deputy for Ann.")
  expect not screen_after([down, "ss"]).contains("Deputy for")
  expect shape_after([down, "s", down, "s"]) == "Ann(Bo Cy*(Di Ed))"
  expect shape_after([down, "s", down, "su"]) == "Ann(Bo* Cy(Di Ed))"
}

test "a deputy's mark shows before a long name, at the bottom of a deep tree" {
  outline = List.filled_by(40, at => "{"  ".repeat(at)}P{at}{"-long".repeat(9)}").join("\n")
  screen = after_typing(plan_of(outline), ["\x1b[F", "sx"]).1
  expect screen.contains("└ ✗ ★ P39") and screen.contains("Deputy for P38{"-long".repeat(9)}.")
}

test "t sets how long calls take" {
  expect screen_after(["t\x155\r\x152\r", down, "x"]).contains("4 of 5 hear within 17 min")
  expect screen_after(["t\x150\r\r"]).contains("from 1 to 999")
}

test "a time that isn't retyped stays as it was" {
  plan = Plan { ..plan_of(office), timing: Timing { answered: 7, missed: 4 } }
  expect after_typing(plan, ["t\x155\r\r"]).0.plan.timing == Timing { answered: 5, missed: 4 }
  expect after_typing(plan, ["t\r\x152\r"]).0.plan.timing == Timing { answered: 7, missed: 2 }
}

test "the card on the screen follows the call times" {
  expect screen_after(["t\x154\r\r", down, down, "c"]).contains("you'll hear by minute 8")
}

test "c shows the selected person's card" {
  expect screen_after([down, down, "c"]).contains("1. Di, tel 555 103 (English)")
}

test "a name can be read at the bottom of a deep tree" {
  outline = List.filled_by(40, at => "{"  ".repeat(at)}Person{at}").join("\n")
  expect after_typing(plan_of(outline), ["\x1b[F"]).1.contains("└ Person39")
}

test "no keys or clicks move the selection off the tree" (choices: List<u8>) {
  var app = App(plan_of(office)), session = ui.Session.new((60, 20))
  _ = render(edit session, edit app)
  for choice in choices.first_items(60) {
    events = session.active_events()
    session.send_event(events[choice % events.size])
    _ = render(edit session, edit app)
    expect app.selected < max(app.cascade.rows.size, 1)
    expect app.cascade.rows == Cascade(app.plan.value).rows
  }
}

test "a screen of any size can be drawn" (columns: u8, rows: u8) {
  var app = App(plan_of(office)), session = ui.Session.new((Int(columns), Int(rows)))
  _ = render(edit session, edit app)
}

type Actions = List<Action> where it.size <= 25

test "u goes back through every earlier plan, one change at a time" (actions: Actions) {
  set_time_limit(120s)
  var app = App(plan_of(office)), session = ui.Session.new((80, 24))
  var plans: List<Plan> = [plan_of(office)]
  _ = render(edit session, edit app)
  for action in actions + List.filled(actions.size, Action.undo) {
    session.send_keys(action.keys)
    _ = render(edit session, edit app)
    if action is :undo {
      plans.truncate(max(plans.size - 1, 1))
      expect plans.last() == app.plan.value
    } else if plans.last() != app.plan.value {
      plans.push(app.plan.value)
    }
  }

  expect app.plan.value == plan_of(office)
}

// What the table should say of a row, after the person's languages.
fn hears_column(cascade: Cascade, at: Size) -> Text {
  row = cascade.rows[at]
  match row.outcome {
    :first | :called(_) if row.person.is_unreachable => "no answer"
    :first => "first"
    :called(call) if call.caller == row.parent => "{call.end} min"
    :called(call) => "{call.end} min from {cascade.rows[call.caller].person.name}"
    :blocked(_, why) => why.name.replace("_", " ")
    :cut_off => "cut off"
  }
}

fn depth(cascade: Cascade, at: Size) -> Int {
  if cascade.rows[at].parent is some(owner) { 1 + depth(cascade, owner) } else { 0 }
}

// This many fit on the screen below with no scrolling.
type Screenful = List<Draw> where 1 <= it.size <= 12

test "the screen shows each person's place and time, and names just those who don't hear" (
  draws: Screenful,
  timing: Timing,
) {
  check_screen(drawn_plan(draws, timing))
  check_screen(drawn_with_deputies(draws, timing))
}

fn check_screen(plan: Plan) {
  timing = plan.timing
  cascade = Cascade(plan)
  var app = App(plan), session = ui.Session.new((160, 50))
  screen = render(edit session, edit app)
  lines = screen.lines()
  top = lines.find_where(line => line.contains("P0.")) else panic("the head isn't shown")
  margin = lines[top].cut('P').0.replace("✗ ", "").char_count()
  for at, row in cascade.rows {
    person = row.person
    (indent, some(rest)) = lines[top + at].cut_text(person.name) else panic("no {person.name}")
    expect indent.replace("✗ ", "").replace("★ ", "").char_count()
      == margin + 2 * depth(cascade, at)
    expect indent.trim_suffix("★ ").ends_with("✗ ") == person.is_unreachable
    expect indent.ends_with("★ ") == person.is_deputy
    expect rest.contains("×") == (person.is_unreachable and row.outcome is :called(_))
    cells = rest.words().filter(word => not ["■", "×", "─"].any(bar => word.starts_with(bar)))
    spoken = person.languages.map(language => language.name).join(", ")
    expect cells.join(" ") == "{spoken} {hears_column(cascade, at)}"
  }

  missing = cascade.rows.filter(row => row.heard_at() is none).map(row => row.person.name)
  expect lines
    .map(line => line.trim())
    .has(
      if missing.is_empty() {
        "Everyone is reached."
      } else {
        "Not reached ({missing.size}): {missing.join(", ")}"
      }
    )
  expect lines[0].ends_with("call {timing.answered} min, no answer {timing.missed} min")
  total = cascade.rows.size
  heard = total - missing.size
  if heard == 0 {
    expect lines[0].starts_with("Phone tree  Nobody hears")
  } else if total > 1 {
    count = if missing.is_empty() { "All {heard}" } else { "{heard} of {total}" }
    expect lines[0].starts_with("Phone tree  {count} hear")
    expect lines[0].contains(" within {cascade.finish} min")
  }

  // The head is left out, since the selected person's number is on the screen anyway.
  session.send_keys("n")
  listed = render(edit session, edit app)
  for row in cascade.rows[1..] {
    number = if has_digits(row.person) { ", tel {row.person.phone}" } else { "  " }
    expect listed.contains("│ {row.person.name}{number}") == (row.heard_at() is none)
  }
}

test "the phone list dialog shows each person's whole name and number, in the order offered" (
  draws: Screenful,
  length: u8,
  selected: u8,
) {
  var plan = drawn_plan(draws)
  if edit plan.head is some(head) {
    make_namesakes(edit head, "Mohammad" + " Ali".repeat(length % 20))
  }

  var app = App(plan), session = ui.Session.new((80, 60))
  _ = render(edit session, edit app)
  session.send_keys(down.repeat(selected % draws.size) + "l")

  // The lines inside the dialog's frame, joined up again.
  lines = render(edit session, edit app).lines().map(line => line.char_list())
  top = lines.find_where(line => line.has('╭')) else panic("there's no dialog")
  bottom = lines.find_where(line => line.has('╰')) else panic("it has no end")
  var inside = ""
  for line in lines[top + 1..bottom] {
    for char in line[9..71] { inside.push_char(char) }
  }

  owner = app.cascade.rows[app.selected].person
  choices = app.possible_holders().map(at => {
    person = app.cascade.rows[at].person
    box = if owner.list_holders.has(person.id) { "[x]" } else { "[ ]" }
    if has_digits(person) {
      "{box} {person.name}, tel {person.phone} "
    } else {
      "{box} {person.name} "
    }
  })

  expect inside.words().list().join(" ").contains("needs it. {choices.join("")}↑↓ choose")
}
