// The boxes that open over the tree. Esc closes any of them.
import extra/term_ui as ui
import ./app { App }
import ./chart { bad, muted }
import ./wording

pub fn show(edit app: App) {
  match app.mode {
    :browsing => {}
    :listing_unreached => unreached(edit app)
  }
}

fn footer(edit app: App, hint: Str) {
  ui.label(hint, style: muted)
  if ui.is_pressed(:escape) { app.mode = :browsing }
}

fn unreached(edit app: App) {
  rows = app.cascade.unreached()
  ui.dialog(
    "unreached",
    "Not reached ({rows.size})",
    width: :percent(90),
    height: :percent(80),
    () => {
      if rows.is_empty() { ui.label("Everyone is reached.") }
      ui.scroll_list("names", rows.size, at => {
        ui.text(wording.name_and_phone(rows[at].person), style: bad)
        ui.column(padding: (2, 0), () => ui.text(wording.full_outcome(app.cascade.value, rows[at])))
      })

      footer(edit app, "↑↓ scroll  Esc close")
    },
  )
}
