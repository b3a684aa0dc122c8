// The tree as a table, with a timeline of the calls beside it.
import extra/term_ui as ui
import extra/tui { Frame, Style }
import ./cascade { Cascade, Row }
import ./wording

pub const muted = Style { dim: true }
pub const bad = Style { color: :red }

// Returns the row that's selected now.
pub fn show(cascade: Cascade, selected: Size) -> Size {
  span = max(cascade.last_call_end(), 1)
  columns = [
    ui.TableColumn { title: "Who calls whom", width: :weighted(7) },
    ui.TableColumn { title: "Languages", width: :weighted(4) },
    ui.TableColumn { title: "Hears", width: :fixed(18) },
    ui.TableColumn { title: "0 to {span} min", width: :weighted(4) },
  ]
  last_calls = last_calls(cascade)

  ui.table_list("tree", columns, cascade.rows.size, selected, (at, column) => {
    row = cascade.rows[at]
    match column {
      0 => ui.canvas(
        height: :fixed(1),
        (edit frame) => draw_name(edit frame, cascade, last_calls, at),
      )
      1 => ui.label(wording.languages(row.person))
      2 => ui.label(wording.brief_outcome(cascade, row), style: outcome_style(row))
      else =>
        ui.canvas(height: :fixed(1), (edit frame) => draw_calls(edit frame, cascade, at, span))
    }
  })
}

fn outcome_style(row: Row) -> Style {
  if row.heard_at() is none { return bad }
  is_inherited = row.outcome is :called(call) and call.caller != row.parent
  Style { color: if is_inherited { :yellow } else { :green } }
}

// For each row, the last row on that person's list.
fn last_calls(cascade: Cascade) -> List<Size?> {
  var last = List<Size?>.filled(cascade.rows.size, none)
  for at, row in cascade.rows {
    if row.parent is some(owner) { last[owner] = at }
  }

  last
}

// In a deep tree the outer levels are left out, so that half the column is kept for the name.
fn draw_name(edit frame: Frame, cascade: Cascade, last_calls: [Size?], at: Size) {
  var lines = "", current = at
  while cascade.rows[current].parent is some(owner) {
    if lines.char_count() >= frame.columns / 2 {
      lines.insert(0, "…")
      break
    }

    is_last = last_calls[owner] == current
    lines.insert(0, tree_line(current == at, is_last))
    current = owner
  }

  person = cascade.rows[at].person

  // The marks go first, since a long name is cut short.
  marks =
    (if person.is_unreachable { "✗ " } else { "" }) + (if person.is_deputy { "★ " } else { "" })
  name = "{marks}{person.name}"
  indent = lines.char_count()
  style = if person.is_unreachable { bad } else { Style {} }
  frame.put(0, 0, lines, muted)
  frame.put(indent, 0, tui.truncate(name, max(frame.columns - indent, 0)), style)
}

table tree_line(is_own_level: Bool, is_last: Bool) -> Str {
  true  | false => "├ "
  true  | true  => "└ "
  false | false => "│ "
  false | true  => "  "
}

// A block for the call that the person gets, and then a line while they make their own.
fn draw_calls(edit frame: Frame, cascade: Cascade, at: Size, span: Int) {
  row = cascade.rows[at]
  if row.heard_at() is some(heard) and cascade.free_at[at] > heard {
    draw_bar(edit frame, heard, cascade.free_at[at], span, "─", muted)
  }

  if row.outcome is :called(call) {
    mark = if row.person.is_unreachable { "×" } else { "■" }
    draw_bar(edit frame, call.start, call.end, span, mark, outcome_style(row))
  }
}

// However short the time is, it gets a cell.
fn draw_bar(edit frame: Frame, start: Int, end: Int, span: Int, mark: Str, style: Style) {
  left = start * frame.columns / span
  right = end * frame.columns / span
  frame.put(left, 0, mark.repeat(max(right - left, 1)), style)
}
