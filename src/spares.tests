import file_details
import sim
import tasks
import ./cascade { Cascade }
import ./main {
  last_screen, main_typing, main_while, main_with_no_keys, screen_words, spare_names, use_amman,
}
import ./saved
import ./testing/samples { amman_text, plan_of, shape }
import ./testing/typing { down }
import ./wording

with main

fn spare_of(path: Path) -> Spare { Spare(plan_file.open(path).0) }

fn shape_in(path: Path) -> Text { shape(plan_file.open(path).1) }

// Writing a copy.

test "work that can't be saved is in a spare copy at once, and an older copy is left alone" {
  run_as_written()
  has_older = each(false, true)
  name = if has_older { "office.json.unsaved-2" } else { "office.json.unsaved" }
  use_amman()
  if has_older { io.save("office.json.unsaved", amman_text()) }

  // Huda is last once the lists are ordered.
  Stdin.after(2s, "o")
  Stdin.after(4s, "{down.repeat(14)}x")
  Stdin.after(6s, "q")
  code = main_while(() => {
    io.save("office.json", amman_text() + "\n")
    _ = tasks.sleep(2s)
    expect last_screen().contains("Not saved")
    expect last_screen().contains("A spare copy is in {name}.")

    // This is what a kill would leave.
    _ = tasks.sleep(2s)
    expect spare_names().size == if has_older { 2 } else { 1 }
    copied = Cascade(saved.decode(Fs.files[name]))
    expect wording.summary(copied) == "14 of 15 hear within 15 min"
    expect copied.unreached().map(row => row.person.name) == ["Huda Nasser"]
  })

  expect code == 1 and io.read_text("office.json") == amman_text() + "\n"
  expect Log.lines.any(line => line.contains("A spare copy is in {name}."))
  if has_older { expect io.read_text("office.json.unsaved") == amman_text() }
}

fn marked_in(path: Path) -> Text {
  rows = Cascade(plan_file.open(path).1).rows
  rows.filter(row => row.person.is_unreachable).map(row => row.person.name).join(", ")
}

test "once the tree's file is put back, saves go to it again and the copy stays as it was" {
  run_as_written()
  use_amman()
  Stdin.after(2s, "{down}x")
  Stdin.after(4s, "{down}x")
  Stdin.after(6s, "q")
  code = main_while(() => {
    io.save("office.json", amman_text() + "\n")
    _ = tasks.sleep(2s)
    expect last_screen().contains("Not saved")
    expect last_screen().contains("A spare copy is in office.json.unsaved.")

    io.save("office.json", amman_text())
    _ = tasks.sleep(2s)
    expect not last_screen().contains("Not saved")
  })

  expect code == 0 and marked_in("office.json") == "Huda Nasser, Omar Khalil"
  expect marked_in("office.json.unsaved") == "Huda Nasser"
}

test "a run in which no save fails makes no copy" {
  run_as_written()
  expect main_typing(["oxuq"]) == 0 and Fs.files.keys() == ["tree.json"]
}

test "a name is taken whatever has it, even a folder or a link to nothing" {
  io.make_folders("tree.json.unsaved")
  file_details.make_symlink("nowhere", "tree.json.unsaved-2")
  io.save("tree.json.unsaved-3", "secret")
  file_details.chmod("tree.json.unsaved-3", 0)
  var spare = spare_of("tree.json")
  _ = spare.save(plan_of("Ann"))
  expect shape_in("tree.json.unsaved-4") == "Ann" and not io.exists("nowhere")
}

test "a copy that someone has locked, or swapped for a folder, gives way to the next name" {
  var spare = spare_of("tree.json")
  path = spare.save(plan_of("Ann"))
  if each(false, true) {
    file_details.chmod(path, 0o444)
  } else {
    io.remove(path)
    io.make_folders(path)
  }

  expect shape_in(spare.save(plan_of("Bo"))) == "Bo" and shape_in("tree.json.unsaved-2") == "Bo"
}

test "a folder that's locked for a while doesn't lead to a second copy" {
  io.make_folders("office")
  var spare = spare_of("office/tree.json")
  _ = spare.save(plan_of("Ann"))
  file_details.chmod("office", 0o555)
  expect spare.save(plan_of("Bo")) fails io.Error { reason: :denied, .. }
  file_details.chmod("office", 0o755)
  _ = spare.save(plan_of("Cy"))
  expect shape_in("office/tree.json.unsaved") == "Cy"
}

test "a failing disk leaves a whole copy, and a later save updates the same one" {
  var spare = spare_of("tree.json")
  Fs.failing_changes = [each(0..16)]
  for name in ["Ann", "Bo"] {
    path = spare.save(plan_of(name)) catch _ { continue }
    expect shape_in(path) == name
  }

  Fs.failing_changes = []
  _ = spare.save(plan_of("Cy"))
  expect shape_in("tree.json.unsaved") == "Cy" and not io.exists("tree.json.unsaved-2")
}

// Saves two plans in turn, and returns where the second went.
fn save_spares(name: Str) -> Path? {
  var spare = spare_of("tree.json") catch _ { return none }
  _ = spare.save(plan_of("Ann")) catch _ { return none }
  spare.save(plan_of(name)) catch _ { return none }
}

test "when several runs make spare copies at once, each keeps its own" {
  set_time_limit(120s)
  names: List<Text> = ["Bo", "Cy", "Di"]
  paths = simulate(() => tasks.map(names, name => save_spares(name)))
  for at, name in names {
    if paths[at] is some(path) { expect shape_in(path) == name }
  }
}

// Naming the copies that earlier runs have left.

const copies_are = "Spare copies, which may be newer or older than this tree:"

test "the next run names a spare copy, until the first key" {
  run_as_written()
  use_amman()
  Stdin.after(2s, "aZaid\r7\rArabic\r")
  Stdin.after(3s, "\x03")
  expect main_while(() => io.save("office.json", amman_text() + "\n")) == 1
  expect io.read_text("office.json.unsaved").contains("Zaid")

  left = copy Fs.files
  Stdout.out.clear()
  Stdin.after(2s, down)
  Stdin.after(4s, "q")
  code = main_while(() => {
    expect screen_words().contains("All 15 hear")
    expect screen_words().contains("{copies_are} office.json.unsaved. ")
    _ = tasks.sleep(2s)
    expect screen_words().contains("Huda Nasser, tel") and not screen_words().contains("Spare")
  })

  expect code == 0 and Fs.files == left
}

test "copies are named in order of number, even if the tree is missing or refused" {
  run_as_written()
  use_amman()
  for name in ["office.json.unsaved-10", "office.json.unsaved-2", "office.json.unsaved-old"] {
    Fs.files[name] = []
  }

  Fs.files["other.json.unsaved"] = []
  named = "{copies_are} office.json.unsaved-2, office.json.unsaved-10."
  tree = each("there", "missing", "damaged", "locked")
  if tree == "missing" { io.remove("office.json") }
  if tree == "damaged" { io.save("office.json", "hello") }
  if tree == "locked" { file_details.chmod("office.json", 0) }

  code = main_with_no_keys()
  if tree == "there" or tree == "missing" {
    expect screen_words().contains("{named} ")
  } else {
    expect code == 1 and Log.lines.size == 1 and Log.lines[0].ends_with(named)
  }
}

test "with no copies, nothing is said of them" {
  run_as_written()
  Env.arguments = [each("tree.json", "missing.json", "no-folder/tree.json", "hello.json")]
  io.save("hello.json", "hello")
  _ = main_with_no_keys()
  expect not "{screen_words()}{Log.lines.join("")}".lower_ascii().contains("spare")
}

test "it says so if it can't look for copies, and opens the tree all the same" {
  run_as_written()
  Env.arguments = ["office/tree.json"]
  Fs.files["office/tree.json"] = amman_text().into_bytes()
  file_details.chmod("office", 0o300)
  _ = main_with_no_keys()
  expect screen_words().contains("All 15 hear")
  expect screen_words().contains("Can't look for spare copies")
}

// Endings that no run gives its copy.
table Lookalike | ending: Str {
  dash          | ".unsaved-"
  word          | ".unsaved-old"
  zero          | ".unsaved-0"
  one           | ".unsaved-1"
  padded        | ".unsaved-02"
  signed        | ".unsaved--2"
  no_dash       | ".unsaved2"
  backup        | ".unsaved-2.bak"
  copy_of_copy  | ".unsaved.unsaved"
  other_tree    | "2.unsaved"
}

type CopyNumbers = List<u8> where it.size <= 6

test "whatever copies earlier runs have left, the next names them all, and nothing else" (
  taken: CopyNumbers,
  others: List<Lookalike>,
) {
  run_as_written()
  set_time_limit(120s)
  Env.arguments = [each("tree.json", "north/عمان-2")]
  tree = "{Env.arguments[0]}"
  var numbers = taken.map(number => Int(number) + 1)
  names = List.filled_by(257, at => "{tree}.unsaved{if at == 1 { "" } else { "-{at}" }}")
  for number in numbers { Fs.files[names[number]] = [] }
  for other in others { Fs.files["{tree}{other.ending}"] = [] }
  Fs.files["elsewhere/{tree}.unsaved-300"] = []
  Fs.files[tree] = amman_text().into_bytes()

  // One more is left by a real run.
  Stdin.after(2s, "x\x03")
  expect main_while(() => Fs.files[tree] = saved.encode(plan_of("Zed")).into_bytes()) == 1
  made = names.find_where(name => Fs.files.get(name)?.is_empty() == false) else panic("no copy")
  numbers.push(made)

  Stdout.out.clear()
  _ = main_with_no_keys()
  listed = Set.of(numbers).keys().sorted().map(number => names[number]).join(", ")

  // A row may end inside a name. The hints for the keys come next.
  expected = "{copies_are} {listed}. a\u{a0}add"
  expect screen_words().replace(" ", "").contains(expected.replace(" ", ""))
}
