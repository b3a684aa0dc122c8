import extra/term_ui as ui
import extra/tui { Color }
import ../app { App }
import ../testing/samples { amman }
import ../testing/typing { after_typing, render_frame }
import ./office { on, plan_after, row_of }

test "the timeline runs to the end of a missed call that comes after the finish" {
  screen = after_typing(amman(), [on("Salma", "x")]).1
  expect screen.contains("14 of 15 hear within 24 min") and screen.contains("0 to 25 min")
}

// The colors in which `mark` is drawn on a person's row of the table.
fn colors_of(frame: tui.Frame, name: Str, mark: Str) -> List<Color> {
  row = frame.runs().first_where(runs => runs.any(run => run.text.contains(name)))
    else panic("no {name}")
  row.filter(run => run.text.contains(mark)).map(run => run.style.color)
}

test "in the timeline, a missed call is red, an inherited one yellow and any other green" {
  var app = App(plan_after([on("Omar", "x")])), session = ui.Session.new((80, 24))
  frame = render_frame(edit session, edit app)
  expect colors_of(frame, "Omar", "×") == [Color.red]
  expect colors_of(frame, "Claire", "■") == [Color.yellow]
  expect colors_of(frame, "Samir", "■") == [Color.yellow]
  expect colors_of(frame, "Idriss", "■") == [Color.green]
}

test "if the head is unreachable, it says that the calls never start" {
  marked = on("Rania", "x")
  expect after_typing(amman(), [marked]).1.contains("Unreachable, so the calls never start.")
  expect after_typing(amman(), [marked, on("Huda", "")]).1
    .contains("Nobody makes the calls on Rania Haddad's list.")
}

test "d says who was removed and selects the next person, and u says that it's undone" {
  (app, screen) = after_typing(amman(), [on("Omar", "d")])
  expect screen.contains("Removed Omar Khalil. Press u to undo.")
  expect screen.contains("All 14 hear within 30 min")
  expect app.selected_person()?.name == "Claire Dubois"

  undone = after_typing(amman(), [on("Omar", "d"), "u"]).1
  expect undone.contains("Undone.") and undone.contains("All 15 hear within 27 min")
}

test "a comma that's typed in the form still separates two languages" {
  (app, _) = after_typing(amman(), [on("Huda", "e\r\r\x15Arabic{each(",", "،")} English\r")])
  expect row_of(app, "Huda").person.languages.map(language => language.name)
    == ["Arabic", "English"]
}
