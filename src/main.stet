// donor-bench [--print] [--sheet OUT] FILE
//
// Plans which broken laptops give parts to which. The cart is kept in FILE.
import cli
import file_details
import io
import screen_io { ScreenIo }
import system
import terminal
import extra/term_ui as ui
import ./interface/app { App }
import ./interface/plan_actions
import ./interface/view
import ./record
import ./sheet
import ./storage { Storage }
import ./suggestion
import ./workshop { Workshop }

// Plans which broken laptops give parts to which. The cart is saved in FILE as it changes.
data Options {
  file: cli.File,
  print: Bool,       // write the bench instructions to standard output, and exit
  sheet: cli.File?,  // where the p key writes them, in place of bench-sheet.txt
}

Options is cli.Cli { file as "FILE", sheet as "--sheet OUT" }

// How long the program has to finish after a signal such as SIGTERM.
const time_to_stop = 5s
const save_interval = 250ms

// Any timer would do, since the screen is drawn before one falls due.
const time_to_draw = 50ms

// Only these two write to a file, so no later feature can get past the checks that they make.
claim never uses files except [files.read, Storage.save, print_sheet]

// No later feature can start a search without saving first, either.
claim never uses suggestion.suggest except [save_and_search]

type State {
  app: App,
  file: Storage,
  sheet_path: Path,
  saved_revision: Int = 0,
  has_unseen_warning: Bool = false,  // A save has failed, and the screen may not say so yet.
  // The technician's version, from when it gives way to someone else's until the next save.
  displaced: Frozen<Workshop>? = none,
}

fn State.is_unsaved(self) -> Bool { @app.revision != @saved_revision }

fn autosave(edit state: State) {
  if state.is_unsaved() and ui.every("save", save_interval) { save(edit state) }
  if state.has_unseen_warning and ui.after("warning", time_to_draw) {
    state.has_unseen_warning = false
  }
}

// The screen and the timers wait for a search, however long it takes. So it only begins once the
// cart is in the file, or the screen says that it isn't.
fn save_and_search(edit state: State) {
  if state.app.wanted_search is none or state.has_unseen_warning { return }
  if state.is_unsaved() { save(edit state) }
  if not state.has_unseen_warning { plan_actions.run_search(edit state.app) }
}

// After a failure the work goes on, with a warning, and the save is tried again.
fn save(edit state: State) {
  outcome = state.file.save(state.app.shop) catch failure {
    if state.app.save_warning is none { state.has_unseen_warning = true }
    state.app.save_warning = "Not saved: {failure.reason}"
    return
  }

  match take outcome {
    :saved => {
      state.displaced = none
      state.app.save_warning = none
    }
    :changed_elsewhere(theirs) => {
      state.displaced = state.app.shop
      state.app.give_way_to(theirs)
    }
  }

  state.saved_revision = state.app.revision
}

// Says whether the paths name one file, even if it isn't there. A save goes through a link whose
// target is gone, so that has to be followed too. Both paths are the technician's own.
fn name_one_file(first: Path, second: Path) -> Bool {
  claim if succeeds and not result { io.is_same_file(first, second) returned false }

  io.is_same_file(first, second)
    or io.is_within(file_details.resolve_link(first), file_details.resolve_link(second))
}

fn print_sheet(edit state: State) {
  claim never uses files except [files.read, io.save]

  // The instructions never overwrite the cart, nor take its name.
  claim before io.save(target, _) { name_one_file(target, old state.file.path) returned false }

  state.app.wants_printing = false
  {
    if name_one_file(state.sheet_path, state.file.path) {
      return state.app.refuse(
        "The instructions would overwrite the cart. Use --sheet to name another file."
      )
    }

    io.save(state.sheet_path, sheet.text(state.app.shop))
  } catch e {
    return state.app.refuse("Can't write the instructions: {e}")
  }

  state.app.notice = :done("The instructions are in {state.sheet_path.display()}, ready to print.")
}

// Returns the technician's work if it isn't in the file, with the reason.
fn save_at_exit(edit state: State) -> (Frozen<Workshop>, Text)? {
  conflict = "someone else has changed the file"
  if not state.is_unsaved() { return (try state.displaced, conflict) }

  outcome = state.file.save(state.app.shop) catch failure {
    return (state.app.shop, failure.reason)
  }

  if outcome is :saved { none } else { (state.app.shop, conflict) }
}

// Takes over the terminal, runs the view until it ends, and returns the exit code.
fn run_on_screen(edit state: State) -> u8 {
  (ending, received) = terminal.full_screen(time_to_stop, screen => with ScreenIo = screen.io() {
    ui.run(edit state, (edit draft, edit provider) => with ui.View = edit provider {
      view.show(edit draft.app)
      if draft.app.wants_printing { print_sheet(edit draft) }
      autosave(edit draft)
      save_and_search(edit draft)
    })
  })

  // If a signal stopped the program, it exits by that signal once main has returned.
  if received is some(signal) { Signals.exit_with_signal(signal) }
  match ending {
    :quit => 0
    :interrupted => 130  // as a shell reports Ctrl-C
  }
}

fn report(problem: Str) -> u8 { io.report(1, "donor-bench: {system.unquoted_line(problem)}") }

fn main() -> u8 {
  options = cli.read<Options>("donor-bench") catch e { return cli.report(e) }
  (file, shop) = storage.open(options.file.path()) catch failure {
    return report("can't read the cart: {failure.reason}")
  }

  if options.print {
    if file.is_new() { return report("can't read the cart: there's no such file") }
    io.write_stdout(sheet.text(shop)) catch e { return report("output was lost: {e}") }
    return 0
  }

  sheet_path: Path = options.sheet?.path() else "bench-sheet.txt"
  var state = State { app: App.new(shop), file, sheet_path }
  exit_code = run_on_screen(edit state) catch e { report("can't use the terminal: {e}") }
  if save_at_exit(edit state) is some((unsaved, reason)) {
    Console.print(record.encode(unsaved))
    return report("can't save the cart, so it's printed above: {reason}")
  }

  exit_code
}
