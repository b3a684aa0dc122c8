// What the screen shows, and what each key does.
import extra/term_ui as ui
import extra/tui { Run, Style }
import ./app { App }
import ./cascade { Cascade }
import ./chart { bad, muted }
import ./contact
import ./dialogs
import ./edits
import ./people { Person }
import ./wording

const bold = Style { bold: true }
const prominent = Style { color: :yellow, bold: true }

const empty_keys = [("a", "add"), ("u", "undo"), ("q", "quit")]

const moving_keys = [("↑↓", "choose"), ("Enter", "move them here"), ("Esc", "cancel")]

const tree_keys = [
  ("a", "add"),
  ("e", "edit"),
  ("d", "remove"),
  ("m", "move"),
  ("←→", "nest"),
  ("h", "put at top"),
  ("[ ]", "call earlier, later"),
  ("l", "phone list"),
  ("s", "deputy ★"),
  ("t", "call times"),
  ("o", "auto-order"),
  ("x", "unreachable"),
  ("r", "reset marks"),
  ("n", "not reached"),
  ("c", "card"),
  ("p", "print cards"),
  ("u", "undo"),
  ("q", "quit"),
]

// This runs again after every key, so change the state only inside a handler.
pub fn show(edit app: App) {
  ui.intercept_keys(_ => {
    app.notice.clear()
    false
  })

  title_line(app)
  if app.cascade.rows.is_empty() {
    ui.column(height: :fill, padding: (2, 1), () => {
      ui.text("Nobody is in the tree yet. Press a to add the person who has the news first.")
    })
  } else {
    app.selected = chart.show(app.cascade.value, app.selected)
    ui.separator()
    selected_lines(app)
    unreached_line(app.cascade.value)
  }

  if app.mode is :moving(person) { return choose_caller(edit app, person) }

  // A dialog shows its own notice. This one wraps, since it may name a file.
  notice = if app.mode is :browsing { app.notice } else { "" }
  ui.text(notice, style: prominent)
  if app.cascade.rows.is_empty() { key_hints(empty_keys) } else { key_hints(tree_keys) }
  handle_keys(edit app)
  dialogs.show(edit app)
}

fn choose_caller(edit app: App, moved: Person) {
  ui.label("Who will call {moved.name}?", style: prominent)
  key_hints(moving_keys)
  if ui.is_pressed(:enter) { app.finish_moving(moved.id) }
  if ui.is_pressed(:escape) { app.stop_moving(moved.id) }
}

fn handle_keys(edit app: App) {
  if ui.is_pressed(:char('q')) { ui.quit() }
  if ui.is_pressed(:char('u')) { app.undo() }
  if ui.is_pressed(:char('a')) { app.start_adding() }
  if app.cascade.rows.is_empty() { return }

  if ui.is_pressed(:char('e')) or ui.is_pressed(:enter) { app.start_editing() }
  if ui.is_pressed(:char('d')) { app.remove_selected() }
  if ui.is_pressed(:char('m')) { app.start_moving() }
  if ui.is_pressed(:right) { app.change_selected(edits.move_in) }
  if ui.is_pressed(:left) { app.change_selected(edits.move_out) }
  if ui.is_pressed(:char('h')) { app.change_selected(edits.make_head) }
  if ui.is_pressed(:char('[')) { app.change_selected(edits.call_earlier) }
  if ui.is_pressed(:char(']')) { app.change_selected(edits.call_later) }
  if ui.is_pressed(:char('l')) { app.start_noting_lists() }
  if ui.is_pressed(:char('s')) { app.change_selected(edits.toggle_deputy) }
  if ui.is_pressed(:char('t')) { app.start_setting_times() }
  if ui.is_pressed(:char('o')) { app.order_calls() }
  if ui.is_pressed(:char('x')) { app.change_selected(edits.toggle_unreachable) }
  if ui.is_pressed(:char('r')) { app.change(edits.clear_marks) }
  if ui.is_pressed(:char('n')) { app.mode = :listing_unreached }
  if ui.is_pressed(:char('c')) { app.show_card() }
  if ui.is_pressed(:char('p')) { app.wants_cards = true }
}

fn title_line(app: App) {
  timing = app.plan.timing
  ui.row(gap: 2, () => {
    ui.label("Phone tree", style: Style { color: :cyan, bold: true })
    summary = if app.cascade.rows.is_empty() { "" } else { wording.summary(app.cascade.value) }
    ui.label(summary, style: bold, width: :fill)
    ui.label("call {timing.answered} min, no answer {timing.missed} min", style: muted)
  })
}

fn selected_lines(app: App) {
  row = app.cascade.rows[app.selected]
  ui.row(gap: 2, () => {
    ui.label(contact.on_screen(row.person), style: bold)
    ui.label(wording.languages(row.person), width: :fill)
  })

  if row.person.is_deputy and row.parent is some(owner) {
    ui.text("Deputy for {app.cascade.rows[owner].person.name}.")
  }

  ui.label(wording.full_outcome(app.cascade.value, row))
}

fn unreached_line(cascade: Cascade) {
  names = cascade.unreached().map(row => row.person.name)
  if names.is_empty() {
    return ui.label("Everyone is reached.", style: Style { color: :green })
  }

  ui.label("Not reached ({names.size}): {names.join(", ")}", style: bad)
}

// Each hint is held together by no-break spaces, so that rows only wrap between hints.
fn key_hints(hints: [(Str, Str)]) {
  var runs = List<Run>()
  for (key, action) in hints {
    runs.push(Run { text: key.replace(" ", "\u{a0}"), style: Style { color: :cyan, bold: true } })
    runs.push(Run { text: " {action}".replace(" ", "\u{a0}") + "  ", style: muted })
  }

  ui.styled_text(runs)
}
