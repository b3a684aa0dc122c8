// Starting, stopping and saving, in the real main on the fake machine of main.fakes. There are more
// such tests in sheet_file.tests, spares.tests and alt_keys.tests.
import tasks
import ./cards
import ./sheet
import ./testing/mishaps { Mishaps, Outside, first_free_name }
import ./testing/samples { amman_text, plan_of, shape }
import ./testing/typing { Action, after_typing, down }

with main

// Taking over the terminal, and giving it back.

test "a change is saved, q quits, and the terminal is put back" {
  run_as_written()
  expect main_typing(["o", "q"]) == 0 and Terminal.mode is :normal
  expect saved_shape() == "Ann(Cy(Di) Bo)"
}

test "Ctrl-C isn't a success" {
  run_as_written()
  expect main_typing(["\x03"]) == 130
}

test "the terminal is put back after SIGTERM" {
  run_as_written()
  Stdin.after(500ms, "o")
  Signals.after(1s, :term)
  _ = main()
  expect Terminal.mode is :normal and Signals.exit_signal == :term
  expect saved_shape() == "Ann(Cy(Di) Bo)"
}

test "it says so if there's no terminal" {
  Terminal.attached = false
  expect main() == 1 and Log.lines.any(line => line.contains("can't use the terminal"))
}

// Files that aren't opened.

test "it stops if the file can't be read" {
  run_as_written()
  io.make_folders("office")
  Env.arguments = ["office"]
  expect main() == 1 and Log.lines.any(line => line.contains("can't read the tree"))
}

test "a file that isn't a tree is left alone" {
  run_as_written()
  Fs.files["tree.json"] = copy "shopping list".bytes
  expect main() == 1 and Fs.files["tree.json"] == "shopping list"
  expect Log.lines.any(line => line.contains("isn't a phone tree"))
}

test "so is one in which a language has a comma" {
  run_as_written()
  language = each("Arabic, English", "Arabic، English")
  before_languages = `"06 555 0103", "languages": `
  file =
    amman_text([(before_languages + `["Arabic", "English"]`, "{before_languages}[\"{language}\"]")])
  io.save("tree.json", file)
  expect main_typing(["oq"]) == 1 and Fs.files["tree.json"] == file
  expect Log.lines.any(line => line.contains("Omar Khalil") and line.contains(language))
}

test "and one in which the head is a deputy, or a list has two" {
  run_as_written()
  names = each("Nour Saleh,Yousef Darwish", "Rania Haddad").split(',').list()
  var file = amman_text()
  for name in names {
    file = file.replace("{name}\",", "{name}\", \"is_deputy\": true,")
  }

  io.save("tree.json", file)
  expect main_typing(["oq"]) == 1 and Fs.files["tree.json"] == file
  expect Log.lines.any(line => names.all(name => line.contains(name)))
}

// Saving.

test "a new tree is typed into a file that doesn't exist yet" {
  run_as_written()
  Env.arguments = ["new.json"]
  Stdin.after(500ms, "a")
  Stdin.after(2s, "Ann\r1\rArabic\r")
  Stdin.after(4s, "p")
  Stdin.after(6s, "aBo\r2\rFrench\r")
  Stdin.after(8s, "q")
  code = main_while(() => {
    expect screen_words().contains("Who has the news first?")

    _ = tasks.sleep(2s)
    expect screen_words().contains("1 person, with nobody to call yet")
    expect screen_words().contains("Has the news first.")

    _ = tasks.sleep(2s)
    expect screen_words().contains("Wrote 1 card to pocket-cards.txt, ready to print.")

    // Only the selected person's number is shown.
    _ = tasks.sleep(2s)
    expect screen_words().contains("1 of 2 hears within 0 min")
    expect screen_words().contains("Ann, tel 1 Arabic Has the news first.")
  })

  expect code == 0 and shape(plan_file.open("new.json").1) == "Ann(Bo)"
}

test "an undo is saved" {
  run_as_written()
  expect main_typing(["o", "u", "q"]) == 0 and saved_shape() == "Ann(Bo Cy(Di))"
}

test "deputies are still there when the tree is opened again" {
  run_as_written()
  expect main_typing(["{down}s{down}{down}sq"]) == 0 and saved_shape() == "Ann(Bo* Cy(Di*))"
}

type Actions = List<Action> where it.size <= 12

test "the file and the cards hold the plan that was on the screen" (actions: Actions) {
  run_as_written()
  keys = actions.map(action => action.keys)
  plan = after_typing(saved_plan(), keys).0.plan.value

  // The keys all come at once, so a save that waited for a pause or for q would be missed.
  expect main_typing(["{keys.join("")}p\x03"]) == 130
  expect saved_plan() == plan
  if plan.head is not none {
    expect io.read_text("pocket-cards.txt") == sheet.lay_out(cards.make(plan))
  }
}

// When a save fails.

const no_copy = "No spare copy could be written either"

test "a tree that can't be saved is printed at the end" {
  run_as_written()
  Fs.free_bytes = 0
  expect main_typing(["x", "q"]) == 1 and saved_shape() == "Ann(Bo Cy(Di))"
  expect last_screen().contains("Not saved") and Stdout.out.contains(`"is_unreachable": true`)
}

test "a change that someone else makes during the run is kept, and ours is printed" {
  run_as_written()
  Stdin.after(500ms, "o")
  Stdin.after(2s, "d")
  Stdin.after(3s, "q")
  code = main_while(() => io.save("tree.json", saved.encode(plan_of("Zed"))))
  expect code == 1 and saved_shape() == "Zed" and last_screen().contains("Not saved")
  expect printed_shape() == "Cy(Bo Di)"
}

test "a save that failed is tried again at the end" {
  run_as_written()
  room = replace(edit Fs.free_bytes, 0)
  Stdin.after(500ms, "o")
  Stdin.after(2s, "q")
  code = main_while(() => Fs.free_bytes = room)
  expect code == 0 and last_screen().contains("Not saved") and saved_shape() == "Ann(Cy(Di) Bo)"
}

test "it says so if no spare copy can be written either" {
  run_as_written()
  Fs.free_bytes = 0
  expect main_typing(["o", "q"]) == 1
    and Stdout.out.contains(`"people"`)
    and spare_names().is_empty()
  expect last_screen().contains("Not saved") and last_screen().contains(no_copy)
  expect Log.lines.any(line => line.contains(no_copy))
}

test "each change is on disk at once or the screen says so, and no other file is touched" (
  starts_edited: Bool,
  steps: Mishaps,
) {
  run_as_written()
  set_time_limit(120s)
  start = saved_plan()
  keys = steps.map(((_, action)) => action.keys)
  for at, typed in keys { Stdin.after(2s * (at + 1), typed) }
  Stdin.after(2s * (keys.size + 1), "\x03")

  _ = main_while(() => {
    var outside = Outside(), revision = 0
    if starts_edited { outside.cause(:tree_edited) }
    for at, (mishap, _) in steps {
      outside.cause(mishap)
      var expected = copy Fs.files
      spare = outside.copy_name else first_free_name()
      is_full = Fs.free_bytes == 0
      is_theirs = outside.has_changed_tree()
      _ = tasks.sleep(2s)

      app = after_typing(start, keys[..at + 1]).0
      if replace(edit revision, app.revision) != app.revision {
        screen = last_screen()
        written = saved.encode(app.plan.value).into_bytes()
        expect screen.contains("Not saved") == (is_full or is_theirs)
        expect screen.contains(no_copy) == is_full
        expect screen.contains("A spare copy is in {spare}.") == (is_theirs and not is_full)
        if not is_full and is_theirs {
          (expected[spare], outside.copy_name) = (written, spare)
        } else if not is_full {
          (expected["tree.json"], outside.own_tree) = (written, written)
        }
      }

      expect Fs.files == expected
    }
  })
}

test "whatever fails, the file is whole, and short of a panic the plan is saved or printed" {
  // The input ends with no q, since a key that arrives together with q is never drawn.
  Stdin.after(1s, "o")
  Stdin.stays_open = false
  code = simulate(() => main())
  expect ["Ann(Bo Cy(Di))", "Ann(Cy(Di) Bo)"].has(saved_shape())

  // A panic undoes its key on the screen, but not in the file.
  if last_screen().contains("A bug stopped") or not last_screen().contains("All 4 hear") { return }
  shown = if last_screen().contains("within 6 min") { "Ann(Cy(Di) Bo)" } else { "Ann(Bo Cy(Di))" }
  if code == 1 { expect printed_shape() == shown } else { expect saved_shape() == shown }
}
