// The file that the cards are written to, and the rule for what they may replace.
import file_changes { Snapshot }
import io
import ./cards
import ./plan_file { PlanFile }
import ./sheet
import ./tree { Plan }

// Writes the plan's cards to `path`, and returns what to tell the user.
pub fn write(path: Path, plan: Plan, tree_file: PlanFile) -> Text {
  // The cards replace nothing but an empty file or other cards, and never take the tree's name.
  claim never uses files except [files.read, Snapshot.replace_if_unchanged]
  claim before Snapshot.replace_if_unchanged(seen, out, _) {
    out == path
      and (last io.is_same_file(out, tree_file.path) returned false)
      and (last io.is_within(out, tree_file.path) returned false)
      and if seen.bytes is some(held) { held.is_empty() or held.starts_with(sheet.start) }
  }

  name = path.display()
  earlier = replaceable(path, tree_file.path) catch e {
    return match e {
      Refusal(:is_tree) => "The cards would overwrite the tree."
      Refusal(:not_cards) => "{name} wasn't replaced: it isn't a sheet of cards."
      io.Error(problem) => "{name} wasn't replaced: can't read {problem.unquoted()}"
    }
  }

  all_cards = cards.make(plan)
  earlier.replace_if_unchanged(path, sheet.lay_out(all_cards)) catch e {
    return "Can't write the cards: {e.unquoted()}"
  }

  wrote = "Wrote {all_cards.size.with_noun("card", "cards")} to {name}"
  if tree_file.is_unchanged() { return "{wrote}, ready to print." }
  "{wrote}, but {tree_file.path.display()} has changed, so they may be out of date."
}

type Refusal = is_tree | not_cards

// What's at `path` now, if the cards may take its place.
fn replaceable(path: Path, tree_path: Path) -> Snapshot {
  // The first sees one file under two names, and the second works while the file is missing.
  if io.is_same_file(path, tree_path) or io.is_within(path, tree_path) { fail Refusal.is_tree }

  // A first look keeps it from waiting on a pipe, or reading all of a huge file.
  if io.stat(path) is some(stat) {
    if stat.kind is not :file { fail Refusal.not_cards }
    start = io.open(path).read_exact(0, min(stat.size, sheet.start.size))
    check_contents(start else fail Refusal.not_cards)
  }

  seen = file_changes.snapshot(path)
  if seen.bytes is some(held) { check_contents(held) }
  seen
}

fn check_contents(contents: [u8]) {
  if not contents.is_empty() and not contents.starts_with(sheet.start) { fail Refusal.not_cards }
}
