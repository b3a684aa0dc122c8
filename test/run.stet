// Types into the built program, PROGRAM, on a terminal of its own, and checks what it draws and
// writes.
import exec
import io
import settings
import tasks
import extra/tui

fn program() -> exec.Command { settings.program("PROGRAM") else panic("PROGRAM isn't set") }

// Starts a command on a terminal of its own.
fn start(command: exec.Command, folder: Path = ".") -> exec.Child {
  options = exec.Start {
    folder,
    input: :terminal,
    output: :terminal,
    rows: 24,
    columns: 80,
    input_permit: exec.any_input(),
  }

  :started(child) = exec.start(command, options) else panic("it didn't start")
  child
}

// The program on its terminal. `screen` is an emulator that plays its output. Dropping this kills
// the program.
data Run { child: exec.Child, screen: tui.Pane }

// Starts the program, and waits for its first screen.
fn Run.new(command: exec.Command, folder: Path = ".") -> Run {
  var run = Run { child: start(command, folder), screen: tui.Pane.new(80, 24, 0) }
  run.wait_for("Phone tree")
  run
}

fn Run.send(self, keys: Str) {
  terminal = Exec.stream(@child, :input) else panic("it has no terminal")
  terminal.add(keys.bytes)
}

// Returns none once the program has ended.
fn Run.next_output(self) -> List<u8>? {
  terminal = Exec.stream(@child, :input) else panic("it has no terminal")
  tasks.limit_waits(60s, () => terminal.next())
}

fn Run.wait_for(edit self, text: Str) {
  while not @screen.frame(0).text().contains(text) {
    output = @next_output() catch _ { none }
    _ = @screen.push(output else panic("it didn't show {text}, but {@screen.frame(0).text()}"))
  }
}

// Types the keys, and waits until the screen shows `expected`.
fn Run.press(edit self, keys: Str, expected: Str) {
  @send(keys)
  @wait_for(expected)
}

// Runs the program on tree.json. Each step is some keys, and what the screen then has to show.
fn play(steps: [(Str, Str)]) {
  var run = Run("{program()} tree.json")
  for (keys, expected) in steps { run.press(keys, expected) }
  run.send("q")

  // Read to the end, since it can't end while the terminal's buffer is full.
  while run.next_output() is not none {}
  if not exec.wait_for_end(run.child) is :exited(0) { panic("it didn't end cleanly") }
}

fn check_cards(expected: Int) {
  found = io.read_text("pocket-cards.txt").count("PHONE TREE")
  if found != expected { panic("there are {found} cards, and not {expected}") }
}

// A tree is typed in, and is still there when the program starts again.
fn small_office() {
  play([
    ("aRania\r555 01\rArabic, English\r", "Added Rania."),
    ("aهدى\r555 02\rArabic\r", "All 2 hear within 3 min"),
    ("aTom\r555 03\rEnglish\r", "All 3 hear within 6 min"),
    ("\x1b[FaMaria\r555 04\rEnglish\r", "All 4 hear within 9 min"),
    ("o", "All 4 hear within 6 min"),
  ])
  play([("\x1b[Bx", "Not reached (1): Tom"), ("p", "Wrote 4 cards")])
  check_cards(4)

  play([("\x1b[B\x1b[Bs", "Deputy for Tom.")])
  play([("p", "★ Maria")])
  if not io.read_text("pocket-cards.txt").contains("You stand in for Tom.") {
    panic("Maria's card isn't a deputy's")
  }
}

// Only the built program is held to the limits in package.stet, so this tree is outside its working
// folder. Each run is killed, by dropping it.
fn spare_copies() {
  io.make_folders("elsewhere")
  for name in ["office.json.unsaved", "office.json.unsaved-2"] {
    io.copy_file("tree.json", "office.json")
    var run = Run("{program()} ../office.json", "elsewhere")
    if name.ends_with("-2") { run.wait_for("../office.json.unsaved.") }
    io.save("office.json", "someone else's work")
    run.press("p", "but ../office.json has changed")
    run.press("r", "A spare copy is in ../{name}.")
    _ = take run
    if not io.read_text("./{name}").contains("Maria") { panic("{name} isn't the tree") }
  }
}

// Nobody writes to the pipe that takes the file's place, so reading it would never end.
fn tree_swapped_for_pipe() {
  io.copy_file("tree.json", "piped.json")
  var run = Run("{program()} piped.json")
  io.remove("piped.json")
  if not exec.wait_for_end(start("mkfifo piped.json")) is :exited(0) { panic("there's no pipe") }
  run.press("p", "but piped.json has changed")
  _ = take run
}

const large_size = 5000

// Everyone calls the next `width` people who haven't a caller yet. With deputies, the last on each
// full list is one.
fn save_large_office(width: Int, has_deputies: Bool) {
  staff = List.filled_by(large_size, id => {
    caller = if id == 0 { "null" } else { "{(id - 1) / width}" }
    var holders = List<Text>()
    if id > 0 { holders.push(caller) }
    if has_deputies and (id + 1) * width < large_size { holders.push("{(id + 1) * width}") }
    is_deputy = has_deputies and id > 0 and id % width == 0
    "\{\"id\":{id},\"name\":\"P{id}\",\"phone\":\"555 {id}\",\"languages\":[\"Arabic\"],\"caller\":{caller},\"list_holders\":[{holders.join(",")}],\"is_deputy\":{is_deputy}}"
  })

  io.save(
    "tree.json",
    "\{\"call_minutes\":3,\"no_answer_minutes\":1,\"people\":[{staff.join(",")}]}",
  )
}

fn large_office(width: Int, minutes: Int) {
  save_large_office(width, false)
  play([
    ("o", "takes {minutes} min"),
    ("\x1b[Fx", "Not reached (1)"),
    ("d", "All {large_size - 1} hear"),
    ("up", "Wrote {large_size.with_commas()} cards"),
  ])
  check_cards(large_size)
}

// The head is away, and then their first call is too.
fn large_office_with_deputies(width: Int) {
  save_large_office(width, true)
  play([
    ("x", "{large_size - 1} of {large_size} hear"),
    ("\x1b[Bx", "{large_size - 2} of {large_size} hear"),
    ("p", "Wrote {large_size.with_commas()} cards"),
  ])
  check_cards(large_size)
}

// The head holds the lists of P1 and P2, but not that of P3, who calls P7 and their deputy P8.
fn large_office_with_lacked_lists() {
  save_large_office(2, true)
  play([("p", "Wrote {large_size.with_commas()} cards")])
  head = io.read_text("pocket-cards.txt").split_text("PHONE TREE").get(1) else panic("no card")
  text = head.words().list().join(" ")
  if not text.contains("Their deputy, P8,") or text.contains(" P7,") {
    panic("the head's card doesn't have just the deputy from P3's list")
  }

  if not text.contains("For any calls left on P3's list, tell the coordinator.") {
    panic("the head's card doesn't say what to do about the rest of P3's list")
  }
}

fn main() {
  small_office()
  spare_copies()
  tree_swapped_for_pipe()
  large_office(1, 3 * (large_size - 1))
  large_office(large_size, 3 * (large_size - 1))
  large_office_with_deputies(2)
  large_office_with_deputies(large_size - 1)
  large_office_with_lacked_lists()
}
