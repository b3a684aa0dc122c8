// phonetree FILE [--cards OUT]
//
// Shows the calling tree that's in FILE, and saves each change to it.
import cli
import io
import screen_io { ScreenIo }
import system
import terminal
import extra/term_ui as ui
import ./app { App }
import ./chart
import ./plan_file { PlanFile }
import ./saved
import ./sheet_file
import ./spares { Spare }
import ./view

// Plans and times a calling tree, which is kept in FILE.
data Options {
  file: cli.File,
  cards: cli.File?,  // where p writes the pocket cards (default: pocket-cards.txt)
}

Options is cli.Cli { file as "FILE", cards as "--cards OUT" }

// Nothing is written but the cards, and the tree and its spare copy, which are checked for someone
// else's change.
claim never uses files except [files.read, PlanFile.save, State.print_cards]

// How long the program has to finish after a signal such as SIGTERM.
const time_to_stop = 5s

// Why the tree's file wasn't saved, and a sentence that says whether there's a spare copy.
data SaveProblem { why: Text, spare_note: Text }

data State {
  app: App,
  file: PlanFile,
  spare: Spare,
  cards_path: Path,
  // The revision of the plan that was last saved, or that `save_problem` is about.
  tried_revision: Int = 0,
  save_problem: SaveProblem? = none,
}

fn State.save(edit self) {
  // Either the tree's file is saved, or that fails, a problem is noted and a spare copy is tried.
  claim (@save_problem is none) == (Spare.save never called)
  claim before Spare.save(_, _) { PlanFile.save failed _ }
  claim if @save_problem is none {
    any PlanFile.save(file, plan) returned _ { file.path == @file.path and plan == @app.plan.value }
  } else {
    Spare.save(plan: @app.plan.value) called
  }

  @tried_revision = @app.revision
  @save_problem = none
  @file.save(@app.plan.value) catch e {
    @save_problem = SaveProblem {
      why: e.unquoted(),
      spare_note: @spare.save_with_note(@app.plan.value),
    }
  }
}

// Returns what to tell the user.
fn State.print_cards(self) -> Text {
  // The claims of `sheet_file.write` protect the tree only if it's given the right files.
  claim never uses files except [files.read, sheet_file.write]
  claim before sheet_file.write(out, _, tree_file) {
    out == @cards_path and tree_file.path == @file.path
  }

  sheet_file.write(@cards_path, @app.plan.value, @file)
}

// The storm won't wait for a full disk, so the work goes on after a failed save. It's tried again
// at the next change, and at the end.
fn show(edit state: State) {
  // Whenever the plan has changed, a save is tried before the next key.
  claim state.tried_revision == state.app.revision
  claim state.app.revision == (old state).tried_revision or State.save called

  view.show(edit state.app)
  if state.tried_revision != state.app.revision { state.save() }
  if replace(edit state.app.wants_cards, false) { state.app.notice = state.print_cards() }
  if state.save_problem is some(problem) {
    ui.text("Not saved: {problem.why}\n{problem.spare_note}", style: chart.bad)
  }
}

// Takes over the terminal, runs the view until it ends, and then puts the terminal back.
fn run_on_screen(edit state: State) -> ui.Ending {
  (ending, received) = terminal.full_screen(time_to_stop, screen => with ScreenIo = screen.io() {
    ui.run(edit state, (edit draft, edit provider) => with ui.View = edit provider {
      show(edit draft)
    })
  })

  // If a signal stopped the program, it exits by that signal once main has returned.
  if received is some(signal) { Signals.exit_with_signal(signal) }
  ending
}

fn main() -> u8 {
  options = cli.read<Options>("phonetree") catch e { return cli.report(e) }
  spares_note = spares.opening_note(options.file)
  (file, plan) = plan_file.open(options.file.path()) catch e {
    why: LogLine = match e {
      io.Error(problem) => "can't read the tree: {problem}"
      saved.Damaged(damaged) => "that file isn't a phone tree: {system.unquoted_line(damaged.why)}"
    }

    note = spares_note else return io.report(1, "phonetree: {why}")
    return io.report(1, "phonetree: {why}. {system.unquoted_line(note)}")
  }

  cards_path: Path = if options.cards is some(out) { out.path() } else { "pocket-cards.txt" }
  var state = State { app: App(plan), spare: Spare(file), file, cards_path }
  if spares_note is some(note) { state.app.notice = note }
  ending = run_on_screen(edit state) catch e {
    return io.report(1, "phonetree: can't use the terminal: {e}")
  }

  if state.save_problem is not none { state.save() }
  if state.save_problem is some(problem) {
    Console.print(saved.encode(state.app.plan.value))
    details = system.unquoted_line("{problem.why}. {problem.spare_note}")
    return io.report(1, "phonetree: can't save the tree, so it's printed above: {details}")
  }

  match ending {
    :quit => 0
    :interrupted => 130  // as a shell reports Ctrl-C
  }
}
