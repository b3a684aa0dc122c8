// A terminal sends Alt as Esc and then the key. Only timing tells that from two keys, so these
// tests run the real main on a fake machine.
import io
import tasks
import ./main { last_screen, main_while, saved_shape, use_amman }
import ./testing/samples { amman_text }
import ./testing/typing { down, escape, home }

with main

test "Alt-D and Alt-Backspace leave a form open, and Esc alone cancels it" {
  run_as_written()
  use_amman()
  Stdin.after(100ms, "{down}{down}e Jr")
  Stdin.after(300ms, "{escape}d")
  Stdin.after(500ms, "{escape}\x7f")
  Stdin.after(2s, escape)
  Stdin.after(4s, "q")
  code = main_while(() => {
    expect last_screen().contains("Edit Omar Khalil")
    _ = tasks.sleep(2s)
    expect not last_screen().contains("Edit Omar") and last_screen().contains("Omar Khalil, tel")
  })

  expect code == 0 and io.read_text("office.json") == amman_text()
}

// What the open form has as the person's name.
fn name_field() -> Text {
  rest = last_screen().cut_text("│ Name ").1 else panic("no form is open")
  rest.cut_text("│").0.trim()
}

test "Alt-Backspace deletes the word before the cursor, and Alt-D the one after it" {
  run_as_written()
  use_amman()
  Stdin.after(500ms, "{down}{down}\r")
  Stdin.after(2s, "{escape}\x7f")
  Stdin.after(4s, "{home}{escape}d")
  Stdin.after(6s, "\x03")
  _ = main_while(() => {
    expect name_field() == "Omar Khalil"
    _ = tasks.sleep(2s)
    expect name_field() == "Omar"
    _ = tasks.sleep(2s)
    expect name_field() == "" and last_screen().contains("Edit Omar Khalil")
  })

  expect io.read_text("office.json") == amman_text()
}

test "Alt-D with no form open removes nobody, and d alone still does" {
  run_as_written()
  Stdin.after(500ms, "{down}{escape}d")
  Stdin.after(2s, "dq")
  expect main_while(() => { expect saved_shape() == "Ann(Bo Cy(Di))" }) == 0
  expect saved_shape() == "Ann(Cy(Di))"
}

// Each way that a terminal sends a key with Alt, but for Alt-Esc, which is the same as two of Esc.
fn alt_keys() -> List<Text> {
  var keys = List<Text>()
  for code in 0..128 {
    if code != 27 { keys.push("{escape}{Char(u8(code))}") }
  }

  for last in "ABCDHF".chars {
    keys.extend(["\x1b[1;3{last}", "\x1b[1;4{last}", "\x1b\x1b[{last}", "\x1b\x1bO{last}"])
  }

  for code in 2..=6 { keys.extend(["\x1b[{code};3~", "\x1b\x1b[{code}~"]) }
  keys + ["{escape}ي", "\x1b\x1b[Z", "\x1b\x1bOM", "\x1b[13;3u", "\x1b[27;3u", "\x1b[27;3;13~"]
}

// The keys that lead to each place, and what shows that it's still open.
table Place  | keys: Str       | shown: Str {
  tree       | ""              | "Everyone is reached."
  name       | "e"             | "Edit Omar Khalil"
  phone      | "e\r"           | "Edit Omar Khalil"
  languages  | "e\r\r"         | "Edit Omar Khalil"
  newcomer   | "aZaid\r\rUrdu" | "Add someone for Omar Khalil"
  answered   | "t"             | "How many minutes"
  missed     | "t5\r"          | "How many minutes"
  phone_list | "l"             | "Who has Omar Khalil's phone list?"
  unreached  | "n"             | "Not reached (0)"
  card       | "c"             | "Pocket card"
  new_caller | "m\x1b[A"       | "Who will call Omar Khalil?"
}

test "no key with Alt closes a form or a dialog, or changes the tree" {
  run_as_written()
  set_time_limit(120s)
  use_amman()
  place = each(Place.all)
  keys = alt_keys()
  Stdin.after(500ms, "{down}{down}{place.keys}")
  for at, key in keys { Stdin.after(2s * (at + 1), key) }
  Stdin.after(2s * (keys.size + 1), "\x03")
  before = copy Fs.files
  code = main_while(() => {
    for key in keys {
      _ = tasks.sleep(2s)
      expect (key, last_screen().contains(place.shown), Fs.files == before) == (key, true, true)
    }
  })

  expect code == 130
}
