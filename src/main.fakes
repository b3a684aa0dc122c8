// Runs the real main on a fake machine, for a test file that says `with main`. Time is
// simulated, so waiting takes no time.
//
// Most such tests begin with `run_as_written()`, which keeps their input from being damaged. If a q
// or a signal were lost, the program would rightly keep running.
import sockets { FakeSignals }
import system { FakeDisk, FakeEnv, FakeLog, FakeStdin, FakeStdout }
import tasks
import unix { FakeTerminal }
import extra/tui
import ./tree { Plan }
import ./testing/samples { amman_text, plan_of, shape }

with Env = FakeEnv { vars: Map(), arguments: ["tree.json"] },
  Fs, Disk, FileInfo, FileControl = disk_with_tree(),
  Log = FakeLog.new(),
  Signals = FakeSignals.new(),
  Stdin = FakeStdin { input: [], stays_open: true },
  Stdout, Console = FakeStdout.new(),
  Terminal = FakeTerminal.new()

fn disk_with_tree() -> FakeDisk {
  var disk = FakeDisk.new()
  disk.files["tree.json"] = saved.encode(plan_of("Ann\n  Bo\n  Cy\n    Di")).into_bytes()
  disk
}

// Has the program open the example office, as office.json, in place of tree.json.
pub fn use_amman(options: [Text] = []) {
  Env.arguments = ["office.json"] + options
  io.save("office.json", amman_text())
}

// Runs main, and types a group of keys each second. Returns the exit code.
pub fn main_typing(groups: [Str]) -> u8 {
  for at, keys in groups { Stdin.after(1s * (at + 1), keys) }
  main()
}

// Runs main with its input closed, so that it draws its first screen and ends.
pub fn main_with_no_keys() -> u8 {
  Stdin.stays_open = false
  main()
}

// Runs main, and meanwhile does what someone outside the program would, from a second after it
// starts.
pub fn main_while(outside: concurrent fn() fails io.Error | saved.Damaged) -> u8 {
  (code, _) = tasks.all(
    () => main(),
    () => {
      _ = tasks.sleep(1s)
      outside()
    },
  )

  code
}

// The program sends this as it gives the terminal back.
const leave_full_screen = "\x1b[?1049l"

// What the terminal shows, or showed just before the program gave it back. Only the cells that
// change are sent, so this plays the output on an emulator.
pub fn last_screen() -> Text {
  var pane = tui.Pane.new(80, 24, 0)
  _ = pane.push(Stdout.out.cut_bytes(leave_full_screen).0)
  pane.frame(0).text()
}

// The words on the screen, however its lines are broken.
pub fn screen_words() -> Text { last_screen().words().list().join(" ") }

// The shape of the tree that the program printed once it had given the terminal back.
pub fn printed_shape() -> Text {
  printed = Stdout.out.cut_bytes(leave_full_screen).1 else panic("the screen wasn't given back")
  shape(saved.decode(printed[printed.find_or_end('{')..]))
}

pub fn saved_plan() -> Plan { plan_file.open("tree.json").1 }

pub fn saved_shape() -> Text { shape(saved_plan()) }

pub fn spare_names() -> List<Text> {
  Fs.files.keys().filter(name => name.contains(".unsaved")).sorted()
}
