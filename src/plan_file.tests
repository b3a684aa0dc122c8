import file_details
import sim
import system { FakeDisk }
import tasks
import ./people { Id, Person }
import ./testing/samples { plan_of, shape }
import ./tree { Branch }

with Fs, Disk, FileInfo, FileControl = FakeDisk.new()

fn shape_on_disk() -> Text { shape(open("tree.json").1) }

test "a missing file is an empty plan, and is made by the first save" {
  var (file, plan) = open("tree.json")
  expect plan == Plan {} and not Fs.files.has("tree.json")
  file.save(plan_of("Ann"))
  file.save(plan_of("Ann\n  Bo"))
  expect shape_on_disk() == "Ann(Bo)"
}

test "someone else's change isn't overwritten" {
  var mine = open("tree.json").0, theirs = open("tree.json").0
  theirs.save(plan_of("Bo"))
  expect mine.save(plan_of("Ann")) fails io.Error { reason: :changed, .. }
  expect mine.save(plan_of("Ann")) fails io.Error { reason: :changed, .. }
  expect shape_on_disk() == "Bo"
}

test "a failing disk leaves a whole plan, and a later save works" {
  var file = open("tree.json").0
  file.save(plan_of("Ann"))
  simulate(() => {
    file.save(plan_of("Bo")) catch _ {}
    file.save(plan_of("Cy")) catch _ {}
  })

  expect ["Ann", "Bo", "Cy"].has(shape_on_disk())
  file.save(plan_of("Di"))
  expect shape_on_disk() == "Di"
}

// Opens the file, and adds one person to what it holds. Returns whether that was saved.
fn add_and_save(name: Str) -> Bool {
  var (file, plan) = open("tree.json") catch _ { return false }
  edit head = plan.head else panic("the file has a head")
  added = plan_of(name).head else panic("so does the outline")
  head.calls.push(Branch { person: Person { ..added.person, id: Id(head.calls.size + 2) } })
  file.save(plan) catch _ { return false }
  true
}

test "when several copies save at once, none that succeeds is overwritten" {
  set_time_limit(120s)
  var file = open("tree.json").0
  file.save(plan_of("Ann"))
  names: List<Text> = ["Bo", "Cy", "Di"]
  were_saved = simulate(() => tasks.map(names, name => add_and_save(name)))
  for at, name in names {
    if were_saved[at] { expect shape_on_disk().contains(name) }
  }
}

fn spare_of(path: Path) -> Spare { Spare(open(path).0) }

fn shape_in(path: Path) -> Text { shape(open(path).1) }

test "a name is taken whatever has it, even a folder or a link to nothing" {
  io.make_folders("tree.json.unsaved")
  file_details.make_symlink("nowhere", "tree.json.unsaved-2")
  io.save("tree.json.unsaved-3", "secret")
  file_details.chmod("tree.json.unsaved-3", 0)
  var spare = spare_of("tree.json")
  _ = spare.save(plan_of("Ann"))
  expect shape_in("tree.json.unsaved-4") == "Ann" and not io.exists("nowhere")
}

test "a copy that someone has locked, or swapped for a folder, gives way to the next name" {
  var spare = spare_of("tree.json")
  path = spare.save(plan_of("Ann"))
  if each(false, true) {
    file_details.chmod(path, 0o444)
  } else {
    io.remove(path)
    io.make_folders(path)
  }

  expect shape_in(spare.save(plan_of("Bo"))) == "Bo" and shape_in("tree.json.unsaved-2") == "Bo"
}

test "a folder that's locked for a while doesn't lead to a second copy" {
  io.make_folders("office")
  var spare = spare_of("office/tree.json")
  _ = spare.save(plan_of("Ann"))
  file_details.chmod("office", 0o555)
  expect spare.save(plan_of("Bo")) fails io.Error { reason: :denied, .. }
  file_details.chmod("office", 0o755)
  _ = spare.save(plan_of("Cy"))
  expect shape_in("office/tree.json.unsaved") == "Cy"
}

test "a failing disk leaves a whole copy, and a later save updates the same one" {
  var spare = spare_of("tree.json")
  Fs.failing_changes = [each(0..16)]
  for name in ["Ann", "Bo"] {
    path = spare.save(plan_of(name)) catch _ { continue }
    expect shape_in(path) == name
  }

  Fs.failing_changes = []
  _ = spare.save(plan_of("Cy"))
  expect shape_in("tree.json.unsaved") == "Cy" and not io.exists("tree.json.unsaved-2")
}

// Saves two plans in turn, and returns where the second went.
fn save_spares(name: Str) -> Path? {
  var spare = spare_of("tree.json") catch _ { return none }
  _ = spare.save(plan_of("Ann")) catch _ { return none }
  spare.save(plan_of(name)) catch _ { return none }
}

test "when several runs make spare copies at once, each keeps its own" {
  set_time_limit(120s)
  names: List<Text> = ["Bo", "Cy", "Di"]
  paths = simulate(() => tasks.map(names, name => save_spares(name)))
  for at, name in names {
    if paths[at] is some(path) { expect shape_in(path) == name }
  }
}
