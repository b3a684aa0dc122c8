// The boxes that open over the tree. Esc closes any of them.
import extra/term_ui as ui
import ./app { App }
import ./chart { bad, muted }
import ./contact
import ./edits
import ./wording

pub fn show(edit app: App) {
  match app.mode {
    :browsing | :moving(_) => {}
    :adding | :editing => person_form(edit app)
    :noting_lists => phone_list(edit app)
    :setting_times => timing_form(edit app)
    :listing_unreached => unreached(edit app)
    :showing_card(lines) => card(edit app, lines)
  }
}

fn footer(edit app: App, hint: Str) {
  ui.label(hint, style: muted)
  if ui.is_pressed(:escape) { app.mode = :browsing }
}

fn form_footer(edit app: App) {
  ui.label(app.notice, style: bad)
  footer(edit app, "Enter next field, then save  ↑↓ field  Esc cancel")
}

// Returns true at Enter.
fn field(title: Str, edit value: Text, placeholder: Str = "") -> Bool {
  var is_entered = false
  ui.row(gap: 1, () => {
    ui.label(
      title,
      style: if ui.has_focus(title) { ui.theme().focus } else { muted },
      width: :fixed(11),
    )
    is_entered = ui.text_input(title, edit value, placeholder: placeholder)
  })

  is_entered
}

fn person_form(edit app: App) {
  title = match app.selected_person() {
    none => "Who has the news first?"
    some(person) if app.mode is :editing => "Edit {person.name}"
    some(caller) => "Add someone for {caller.name} to call"
  }

  ui.dialog("person", title, width: :fixed(64), () => {
    if field("Name", edit app.person_form.name) { ui.focus("Phone") }
    if field("Phone", edit app.person_form.phone) { ui.focus("Languages") }
    if field("Languages", edit app.person_form.languages, "with commas between them") {
      app.submit_person()
    }

    form_footer(edit app)
  })
}

fn timing_form(edit app: App) {
  ui.dialog("times", "How many minutes does a call take?", width: :fixed(64), () => {
    if field("Answered", edit app.timing_form.answered) { ui.focus("No answer") }
    if field("No answer", edit app.timing_form.missed) { app.submit_times() }
    form_footer(edit app)
  })
}

fn phone_list(edit app: App) {
  owner = app.selected_person() else panic("this opens on a person")
  holders = app.possible_holders()
  title = "Who has {owner.name}'s phone list?"
  ui.dialog("lists", title, width: :fixed(64), height: :percent(80), () => {
    ui.text(
      "It has the numbers of the people that {owner.name} calls. Whoever inherits those calls needs it.",
      style: muted,
    )
    app.selected_holder = ui.list("holders", holders.size, app.selected_holder, at => {
      holder = app.cascade.rows[holders[at]].person
      tick = if owner.list_holders.has(holder.id) { "x" } else { " " }
      ui.text("[{tick}] {contact.on_screen(holder)}")
    })

    if holders.get(app.selected_holder) is some(row) and ui.is_pressed(:char(' ')) {
      holder = app.cascade.rows[row].person.id
      app.change(plan => edits.toggle_list(edit plan, owner.id, holder))
    }

    if ui.is_pressed(:enter) { app.mode = :browsing }
    footer(edit app, "↑↓ choose  Space give or take back  Esc close")
  })
}

fn unreached(edit app: App) {
  rows = app.cascade.unreached()
  ui.dialog(
    "unreached",
    "Not reached ({rows.size})",
    width: :percent(90),
    height: :percent(80),
    () => {
      if rows.is_empty() { ui.label("Everyone is reached.") }
      ui.scroll_list("names", rows.size, at => {
        ui.text(contact.on_screen(rows[at].person), style: bad)
        ui.column(padding: (2, 0), () => ui.text(wording.full_outcome(app.cascade.value, rows[at])))
      })

      footer(edit app, "↑↓ scroll  Esc close")
    },
  )
}

fn card(edit app: App, lines: [Text]) {
  ui.dialog("card", "Pocket card", width: :fixed(52), height: :percent(90), () => {
    ui.scroll_list("lines", lines.size, at => ui.text(lines[at]))
    footer(edit app, "↑↓ scroll  Esc close")
  })
}
