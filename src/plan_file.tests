import sim
import system { FakeDisk }
import tasks
import ./people { Id, Person }
import ./testing/samples { plan_of, shape }
import ./tree { Branch }

with Fs, Disk, FileInfo, FileControl = FakeDisk.new()

fn shape_on_disk() -> Text { shape(open("tree.json").1) }

test "a missing file is an empty plan, and is made by the first save" {
  var (file, plan) = open("tree.json")
  expect plan == Plan {} and not Fs.files.has("tree.json")
  file.save(plan_of("Ann"))
  file.save(plan_of("Ann\n  Bo"))
  expect shape_on_disk() == "Ann(Bo)"
}

test "someone else's change isn't overwritten" {
  var mine = open("tree.json").0, theirs = open("tree.json").0
  theirs.save(plan_of("Bo"))
  expect mine.save(plan_of("Ann")) fails io.Error { reason: :changed, .. }
  expect mine.save(plan_of("Ann")) fails io.Error { reason: :changed, .. }
  expect shape_on_disk() == "Bo"
}

test "a failing disk leaves a whole plan, and a later save works" {
  var file = open("tree.json").0
  file.save(plan_of("Ann"))
  simulate(() => {
    file.save(plan_of("Bo")) catch _ {}
    file.save(plan_of("Cy")) catch _ {}
  })

  expect ["Ann", "Bo", "Cy"].has(shape_on_disk())
  file.save(plan_of("Di"))
  expect shape_on_disk() == "Di"
}

// Opens the file, and adds one person to what it holds. Returns whether that was saved.
fn add_and_save(name: Str) -> Bool {
  var (file, plan) = open("tree.json") catch _ { return false }
  edit head = plan.head else panic("the file has a head")
  added = plan_of(name).head else panic("so does the outline")
  head.calls.push(Branch { person: Person { ..added.person, id: Id(head.calls.size + 2) } })
  file.save(plan) catch _ { return false }
  true
}

test "when several copies save at once, none that succeeds is overwritten" {
  set_time_limit(120s)
  var file = open("tree.json").0
  file.save(plan_of("Ann"))
  names: List<Text> = ["Bo", "Cy", "Di"]
  were_saved = simulate(() => tasks.map(names, name => add_and_save(name)))
  for at, name in names {
    if were_saved[at] { expect shape_on_disk().contains(name) }
  }
}
