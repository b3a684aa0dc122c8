// Spare copies, which take the plan when the tree's own file can't be saved: how they're named,
// written and found again, and what the user is told of them.
import cli
import io
import system
import ./plan_file { PlanFile }
import ./tree { Plan }

// `current` is the latest copy that this run has made.
pub type Spare { tree_path: Path, current: PlanFile? = none }

pub fn Spare.new(file: PlanFile) -> Spare { Spare { tree_path: file.path } }

// Returns the path of the copy that now holds the plan.
pub fn Spare.save(edit self, plan: Plan) -> Path {
  // It only replaces its own copy. Any other file that it writes has to be missing.
  claim before PlanFile.save(file, _) {
    file == old @current or (file.contents is none and file.attempted is none)
  }

  claim if succeeds {
    any PlanFile.save(file, written) returned _ { file.path == result and written == plan }
  }

  if edit @current is some(file) {
    {
      file.save(plan)
      return file.path
    } catch io.Error { reason: :changed | :denied | :is_folder | :not_file, .. } {}
  }

  var number = 0
  loop {
    number += 1
    path = spare_path(@tree_path, number)
    if io.exists(path) { continue }

    var file = PlanFile.missing(path)
    file.save(plan) catch e {
      // Another program took the name first.
      if e.reason is :changed { continue }

      // A save that failed late has made the file all the same.
      if io.exists(path) { @current = file }
      fail e
    }

    @current = file
    return path
  }
}

// Returns a sentence that says where the copy is, or why there's none.
pub fn Spare.save_with_note(edit self, plan: Plan) -> Text {
  path = @save(plan) catch e {
    return "No spare copy could be written either: {e.unquoted()}"
  }

  "A spare copy is in {shown_name(path)}."
}

// What to tell the user of the copies that other runs have left, or none if there are none.
pub fn opening_note(tree: cli.File) -> Text? {
  copies = copies_beside(tree) catch e { return "Can't look for spare copies: {e.unquoted()}" }
  if copies.is_empty() { return none }
  names = copies.map(path => shown_name(path)).join(", ")
  "Spare copies, which may be newer or older than this tree: {names}."
}

// The tree's spare copies, in order of number. Only their names count. This takes the command
// line's argument, since going up from a Path to its folder is an opt-out.
fn copies_beside(tree: cli.File) -> List<Path> {
  tree_name = system.decode_file_name((tree.path().name() else return []).bytes)
  folder: Path = "{tree.setting().parent_folder()}"
  names = io.list_names(folder) catch io.Error { reason: :missing | :not_folder, .. } { return [] }
  numbers = names.filter_map(name => spare_number(try name.strip_prefix(tree_name)))
  numbers.sorted().map(number => spare_path(tree.path(), number))
}

fn spare_path(tree_path: Path, number: Int) -> Path {
  if number == 1 { "{tree_path}.unsaved" } else { "{tree_path}.unsaved-{number}" }
}

// The number that `spare_path` gives this ending, if there is one.
fn spare_number(ending: Str) -> Int? {
  if ending == ".unsaved" { return 1 }
  number = try (try ending.strip_prefix(".unsaved-")).to_int()
  if number > 1 and ending == ".unsaved-{number}" { number } else { none }
}

fn shown_name(path: Path) -> Text { path.display().trim_prefix("./") }
