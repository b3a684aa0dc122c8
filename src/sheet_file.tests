// What p does, in the real main on a fake machine.
import file_details
import tasks
import ./main {
  last_screen, main_typing, main_while, saved_plan, saved_shape, screen_words, spare_names,
  use_amman,
}
import ./saved
import ./testing/mishaps { Mishaps, Outside, tree_bytes }
import ./testing/samples { amman_text, plan_of, shape }
import ./testing/typing { after_typing, down }

with main

test "p writes a card for everyone" {
  run_as_written()
  expect main_typing(["p", "q"]) == 0
    and last_screen().contains("Wrote 4 cards to pocket-cards.txt")
  expect io.read_text("pocket-cards.txt").count("PHONE TREE") == 4
}

test "it says so if the cards can't be written" {
  run_as_written()
  Fs.free_bytes = 0
  expect main_typing(["p", "q"]) == 0 and last_screen().contains("Can't write the cards")
}

// What the cards may replace.

// A sheet for an office of one, as the program has always written it.
const zeds_sheet = """
  - - - - - - - - - - - - - - - - - - - - - -
  PHONE TREE
  Zed, tel 555 100

  You have the news first.

  You have nobody to call.
  - - - - - - - - - - - - - - - - - - - - - -

  """

test "the cards never overwrite the tree" {
  run_as_written()
  Env.arguments = ["tree.json", "--cards", "./tree.json"]
  expect main_typing(["p", "q"]) == 0 and last_screen().contains("would overwrite the tree")
  expect saved_shape() == "Ann(Bo Cy(Di))"
}

test "nor do they take its name while its file is missing" {
  run_as_written()
  Env.arguments = ["tree.json", "--cards", each("tree.json", "./tree.json")]
  Stdin.after(2s, "p")
  Stdin.after(3s, "q")
  _ = main_while(() => io.remove("tree.json"))
  expect not Fs.files.has("tree.json") and last_screen().contains("would overwrite the tree")
}

test "the cards are written while the tree's file is missing, if they have a name of their own" {
  run_as_written()
  Env.arguments = ["no-folder/tree.json"]
  expect main_typing(["aAnn\r\rArabic\rpq"]) == 1
    and io.read_text("pocket-cards.txt").count("PHONE TREE") == 1
}

test "the cards don't replace another office's tree" {
  run_as_written()
  irbid = saved.encode(plan_of("Zed"))
  io.save("irbid.json", irbid)
  use_amman(["--cards", "irbid.json"])
  expect main_typing(["p", "q"]) == 0
  expect io.read_text("irbid.json") == irbid
  expect last_screen().contains("irbid.json wasn't replaced")
}

test "nor a pocket-cards.txt that holds something else" {
  run_as_written()
  io.save("pocket-cards.txt", "shopping list")
  use_amman()
  expect main_typing(["p", "q"]) == 0
  expect io.read_text("pocket-cards.txt") == "shopping list"
  expect last_screen().contains("pocket-cards.txt wasn't replaced")
}

test "nor a file that can't be read, nor a folder" {
  run_as_written()
  is_folder = each(false, true)
  if is_folder {
    io.make_folders("pocket-cards.txt")
  } else {
    io.save("pocket-cards.txt", zeds_sheet)
    file_details.chmod("pocket-cards.txt", 0o200)
  }

  use_amman()
  expect main_typing(["p", "q"]) == 0
  expect last_screen().contains("pocket-cards.txt wasn't replaced")
  expect is_folder or Fs.files["pocket-cards.txt"] == zeds_sheet
}

test "they do replace an empty file, or any office's cards" {
  run_as_written()
  io.save("pocket-cards.txt", each("", zeds_sheet))
  use_amman()
  expect main_typing(["p", "q"]) == 0
  expect io.read_text("pocket-cards.txt").count("PHONE TREE") == 15
}

test "a file is replaced exactly if it's empty or begins as a sheet does" (
  kept: u8,
  rest: List<u8>,
) {
  run_as_written()

  // A sheet begins with a line to cut along and a heading, which take 55 bytes.
  held = concat([zeds_sheet.first_bytes(kept % 64), rest])
  Fs.files["pocket-cards.txt"] = held
  expect main_typing(["p", "q"]) == 0
  if held.is_empty() or held.starts_with(zeds_sheet.first_bytes(55)) {
    expect io.read_text("pocket-cards.txt").count("PHONE TREE") == 4
  } else {
    expect Fs.files["pocket-cards.txt"] == held and last_screen().contains("wasn't replaced")
  }
}

test "the cards and a spare copy that want one name don't replace each other" {
  run_as_written()
  Env.arguments = ["tree.json", "--cards", "tree.json.unsaved"]
  cards_first = each(false, true)
  Stdin.after(2s, if cards_first { "po" } else { "op" })
  Stdin.after(3s, "q")
  expect main_while(() => io.save("tree.json", "theirs")) == 1
  expect io.read_text("tree.json.unsaved").contains("PHONE TREE") == cards_first
  name = if cards_first { "tree.json.unsaved-2" } else { "tree.json.unsaved" }
  expect shape(saved.decode(Fs.files[name])) == "Ann(Cy(Di) Bo)"
}

test "a refusal is shown whole, however long the file's name is" {
  run_as_written()
  io.make_folders("documents/field-offices/north/winter-storm-plans")
  io.save("documents/field-offices/north/winter-storm-plans/irbid-and-ramtha.json", "theirs")
  use_amman(["--cards", "documents/field-offices/north/winter-storm-plans/irbid-and-ramtha.json"])
  expect main_typing(["p", "q"]) == 0
  expect screen_words().contains("irbid-and-ramtha.json wasn't replaced")
}

// Whether they're called ready to print.

const ready = "Wrote 15 cards to pocket-cards.txt, ready to print."

const out_of_date =
  "Wrote 15 cards to pocket-cards.txt, but office.json has changed, so they may be out of date."

test "the cards aren't called ready while someone else has changed or removed the tree's file" {
  run_as_written()
  use_amman()
  corrected = amman_text([("0103", "9999")])
  for seconds in [2, 4, 6] { Stdin.after(1s * seconds, "p") }
  Stdin.after(8s, "q")
  code = main_while(() => {
    io.save("office.json", corrected)
    _ = tasks.sleep(2s)
    expect screen_words().contains(out_of_date) and io.read_text("office.json") == corrected
    expect io.read_text("pocket-cards.txt").count("0103") == 4

    io.save("office.json", amman_text())
    _ = tasks.sleep(2s)
    expect screen_words().contains(ready)

    io.remove("office.json")
    _ = tasks.sleep(2s)
    expect screen_words().contains(out_of_date)
  })

  expect code == 0 and not Fs.files.has("office.json") and spare_names().is_empty()
}

test "nor while it can't be read" {
  run_as_written()
  use_amman()
  is_folder = each(false, true)
  Stdin.after(2s, "p")
  Stdin.after(3s, "q")
  code = main_while(() => {
    if is_folder {
      io.remove("office.json")
      io.make_folders("office.json")
    } else {
      file_details.chmod("office.json", 0o200)
    }
  })

  expect code == 0 and screen_words().contains(out_of_date)
  expect io.read_text("pocket-cards.txt").count("PHONE TREE") == 15
}

test "a change of the run's own leaves the cards ready, even if the disk was too full to save it" {
  run_as_written()
  use_amman()
  room = Fs.free_bytes
  if each(false, true) { Fs.free_bytes = 0 }
  Stdin.after(500ms, "{down}x")
  Stdin.after(2s, "p")
  Stdin.after(3s, "q")
  expect main_while(() => Fs.free_bytes = room) == 0 and screen_words().contains(ready)
}

test "the cards are ready exactly if the tree's file is as this run left it" (
  starts_missing: Bool,
  steps: Mishaps,
) {
  run_as_written()
  set_time_limit(120s)
  if starts_missing { io.remove("tree.json") }
  start = saved_plan()
  keys = steps.map(((_, action)) => action.keys)
  for at, typed in keys {
    Stdin.after(4s * at + 2s, typed)
    Stdin.after(4s * at + 4s, "p")
  }

  Stdin.after(4s * keys.size + 2s, "\x03")
  _ = main_while(() => {
    var outside = Outside()
    for at, (mishap, _) in steps {
      outside.cause(mishap)
      before = tree_bytes()
      _ = tasks.sleep(2s)
      if tree_bytes() != before { outside.own_tree = tree_bytes() }

      // The cards need room.
      outside.cause(:disk_freed)
      is_ours = not outside.has_changed_tree()
      _ = tasks.sleep(2s)

      plan = after_typing(start, keys[..at + 1]).0.plan.value
      if plan.head is none { continue }
      expect io.read_text("pocket-cards.txt") == sheet.lay_out(cards.make(plan))
      expect screen_words().contains("ready to print") == is_ours
      expect screen_words().contains("but tree.json has changed") == not is_ours
    }
  })
}
