// donor-bench [--print] [--sheet OUT] FILE
//
// Plans which broken laptops give parts to which. The cart is kept in FILE.
import cli
import file_details
import io
import screen_io { ScreenIo }
import system
import terminal
import extra/term_ui as ui
import ./interface/app { App }
import ./interface/autosave { Autosave }
import ./interface/search_actions
import ./interface/view
import ./record
import ./sheet
import ./storage { Storage }
import ./suggestion

// Plans which broken laptops give parts to which. The cart is saved in FILE as it changes.
data Options {
  file: cli.File,
  print: Bool,       // write the bench instructions to standard output, and exit
  sheet: cli.File?,  // where the p key writes them, in place of bench-sheet.txt
}

Options is cli.Cli { file as "FILE", sheet as "--sheet OUT" }

// How long the program has to finish after a signal such as SIGTERM.
const time_to_stop = 5s

// Only these two write to a file, so no later feature can get past the checks that they make.
claim never uses files except [files.read, Storage.save, print_sheet]

// No later feature can start a search without saving first, either.
claim never uses suggestion.suggest except [search_actions.save_and_search]

type State { app: App, autosave: Autosave, sheet_path: Path }

// Says whether the paths name one file, even if it isn't there. A save goes through a link whose
// target is gone, so that has to be followed too. Both paths are the technician's own.
fn name_one_file(first: Path, second: Path) -> Bool {
  claim if succeeds and not result { io.is_same_file(first, second) returned false }

  io.is_same_file(first, second)
    or io.is_within(file_details.resolve_link(first), file_details.resolve_link(second))
}

fn print_sheet(edit state: State) {
  claim never uses files except [files.read, io.save]

  // The instructions never overwrite the cart, nor take its name.
  claim before io.save(target, _) {
    name_one_file(target, old state.autosave.file.path) returned false
  }

  state.app.wants_printing = false
  {
    if name_one_file(state.sheet_path, state.autosave.file.path) {
      return state.app.refuse(
        "The instructions would overwrite the cart. Use --sheet to name another file."
      )
    }

    io.save(state.sheet_path, sheet.text(state.app.shop))
  } catch e {
    return state.app.refuse("Can't write the instructions: {e}")
  }

  state.app.notice = :done("The instructions are in {state.sheet_path.display()}, ready to print.")
}

// Takes over the terminal, runs the view until it ends, and returns the exit code.
fn run_on_screen(edit state: State) -> u8 {
  (ending, received) = terminal.full_screen(time_to_stop, screen => with ScreenIo = screen.io() {
    ui.run(edit state, (edit draft, edit provider) => with ui.View = edit provider {
      view.show(edit draft.app)
      if draft.app.wants_printing { print_sheet(edit draft) }
      draft.autosave.run_timers(edit draft.app)
      search_actions.save_and_search(edit draft.app, edit draft.autosave)
    })
  })

  // If a signal stopped the program, it exits by that signal once main has returned.
  if received is some(signal) { Signals.exit_with_signal(signal) }
  match ending {
    :quit => 0
    :interrupted => 130  // as a shell reports Ctrl-C
  }
}

fn report(problem: Str) -> u8 { io.report(1, "donor-bench: {system.unquoted_line(problem)}") }

fn main() -> u8 {
  options = cli.read<Options>("donor-bench") catch e { return cli.report(e) }
  (file, shop) = storage.open(options.file.path()) catch failure {
    return report("can't read the cart: {failure.reason}")
  }

  if options.print {
    if file.is_new() { return report("can't read the cart: there's no such file") }
    io.write_stdout(sheet.text(shop)) catch e { return report("output was lost: {e}") }
    return 0
  }

  sheet_path: Path = options.sheet?.path() else "bench-sheet.txt"
  var state = State { app: App.new(shop), autosave: Autosave.new(file), sheet_path }
  exit_code = run_on_screen(edit state) catch e { report("can't use the terminal: {e}") }
  if state.autosave.save_at_exit(state.app) is some((unsaved, reason)) {
    Console.print(record.encode(unsaved))
    return report("can't save the cart, so it's printed above: {reason}")
  }

  exit_code
}
