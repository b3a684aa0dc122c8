// What the screen shows, and what each key does.
import extra/term_ui as ui
import extra/tui { Run, Style }
import ./app { App }
import ./cascade { Cascade }
import ./chart { bad, muted }
import ./dialogs
import ./edits
import ./wording

const bold = Style { bold: true }

const empty_keys = [("a", "add"), ("q", "quit")]

const tree_keys = [
  ("a", "add"),
  ("e", "edit"),
  ("o", "auto-order"),
  ("x", "unreachable"),
  ("r", "reset marks"),
  ("n", "not reached"),
  ("q", "quit"),
]

// This runs again after every key, so change the state only inside a handler.
pub fn show(edit app: App) {
  ui.intercept_keys(_ => {
    app.notice.clear()
    false
  })

  title_line(app)
  if app.cascade.rows.is_empty() {
    ui.column(height: :fill, padding: (2, 1), () => {
      ui.text("Nobody is in the tree yet. Press a to add the person who has the news first.")
    })
  } else {
    app.selected = chart.show(app.cascade.value, app.selected)
    ui.separator()
    selected_lines(app)
    unreached_line(app.cascade.value)
  }

  // A dialog shows its own notice.
  notice = if app.mode is :browsing { app.notice } else { "" }
  ui.label(notice, style: Style { color: :yellow, bold: true })
  if app.cascade.rows.is_empty() { key_hints(empty_keys) } else { key_hints(tree_keys) }
  handle_keys(edit app)
  dialogs.show(edit app)
}

fn handle_keys(edit app: App) {
  if ui.is_pressed(:char('q')) { ui.quit() }
  if ui.is_pressed(:char('a')) { app.start_adding() }
  if app.cascade.rows.is_empty() { return }

  if ui.is_pressed(:char('e')) or ui.is_pressed(:enter) { app.start_editing() }
  if ui.is_pressed(:char('o')) { app.order_calls() }
  if ui.is_pressed(:char('x')) {
    app.change_selected((plan, id) => edits.toggle_unreachable(edit plan, id))
  }

  if ui.is_pressed(:char('r')) { app.change(plan => edits.clear_marks(edit plan)) }
  if ui.is_pressed(:char('n')) { app.mode = :listing_unreached }
}

fn title_line(app: App) {
  timing = app.plan.timing
  ui.row(gap: 2, () => {
    ui.label("Phone tree", style: Style { color: :cyan, bold: true })
    summary = if app.cascade.rows.is_empty() { "" } else { wording.summary(app.cascade.value) }
    ui.label(summary, style: bold, width: :fill)
    ui.label("call {timing.answered} min, no answer {timing.missed} min", style: muted)
  })
}

fn selected_lines(app: App) {
  row = app.cascade.rows[app.selected]
  ui.row(gap: 2, () => {
    ui.label(wording.name_and_phone(row.person), style: bold)
    ui.label(wording.languages(row.person), width: :fill)
  })

  ui.label(wording.full_outcome(app.cascade.value, row))
}

fn unreached_line(cascade: Cascade) {
  names = cascade.unreached().map(row => row.person.name)
  if names.is_empty() {
    return ui.label("Everyone is reached.", style: Style { color: :green })
  }

  ui.label("Not reached ({names.size}): {names.join(", ")}", style: bad)
}

// Each hint is held together by no-break spaces, so that rows only wrap between hints.
fn key_hints(hints: [(Str, Str)]) {
  var runs = List<Run>()
  for (key, action) in hints {
    runs.push(Run { text: key.replace(" ", "\u{a0}"), style: Style { color: :cyan, bold: true } })
    runs.push(Run { text: " {action}".replace(" ", "\u{a0}") + "  ", style: muted })
  }

  ui.styled_text(runs)
}
