import sim
import system { FakeDisk }
import ./samples { plan_of, shape }

with Fs, Disk, FileInfo, FileControl = FakeDisk.new()

fn shape_on_disk() -> Text { shape(open("tree.json").1) }

test "a missing file is an empty plan, and is made by the first save" {
  var (file, plan) = open("tree.json")
  expect plan == Plan {} and not Fs.files.has("tree.json")
  file.save(plan_of("Ann"))
  file.save(plan_of("Ann\n  Bo"))
  expect shape_on_disk() == "Ann(Bo)"
}

test "someone else's change isn't overwritten" {
  var mine = open("tree.json").0, theirs = open("tree.json").0
  theirs.save(plan_of("Bo"))
  expect mine.save(plan_of("Ann")) fails io.Error { reason: :changed, .. }
  expect mine.save(plan_of("Ann")) fails io.Error { reason: :changed, .. }
  expect shape_on_disk() == "Bo"
}

test "a failing disk leaves a whole plan, and a later save works" {
  var file = open("tree.json").0
  file.save(plan_of("Ann"))
  simulate(() => {
    file.save(plan_of("Bo")) catch _ {}
    file.save(plan_of("Cy")) catch _ {}
  })

  expect ["Ann", "Bo", "Cy"].has(shape_on_disk())
  file.save(plan_of("Di"))
  expect shape_on_disk() == "Di"
}
