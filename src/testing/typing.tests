// Types into the view for the tests. A Session runs it with no terminal.
import extra/term_ui as ui
import extra/tui
import ../app { App }
import ../tree { Plan }
import ../view

pub const up = "\x1b[A"
pub const right = "\x1b[C"
pub const left = "\x1b[D"
pub const down = "\x1b[B"
pub const home = "\x1b[H"
pub const escape = "\x1b"

// The keys for each thing that the coordinator can do. They end with no dialog open.
pub table Action  | keys: Str {
  select_next     | down
  select_previous | up
  add             | "aGus\r7\rEnglish\r"
  correct         | "e\r9\r\r"
  remove          | "d"
  move            | "m\x1b[A\r"
  nest            | right
  lift            | left
  put_at_top      | "h"
  call_earlier    | "["
  call_later      | "]"
  note_list       | "l \r"
  name_deputy     | "s"
  set_times       | "t\x155\r\x152\r"
  order           | "o"
  mark            | "x"
  clear_marks     | "r"
  undo            | "u"
}

pub fn render_frame(edit session: ui.Session, edit app: App) -> tui.Frame {
  session.render((edit provider) => with ui.View = edit provider { view.show(edit app) })
}

pub fn render(edit session: ui.Session, edit app: App) -> Text {
  render_frame(edit session, edit app).text().replace("\u{a0}", " ")
}

// Returns the state and the screen after each group of keys has been typed.
pub fn after_typing(take plan: Plan, groups: [Str]) -> (App, Text) {
  var app = App(plan), session = ui.Session.new((80, 24))
  var screen = render(edit session, edit app)
  for keys in groups {
    session.send_keys(keys)
    screen = render(edit session, edit app)
  }

  (app, screen)
}
