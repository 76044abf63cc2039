// bankpack FILE [--map MAP]
//
// Shows the cartridge in FILE on the terminal, and saves it there as it changes.
import cli
import io
import screen_io { ScreenIo }
import sockets
import system
import tasks
import terminal
import extra/term_ui as ui
import ./app { App }
import ./cartridge { Cartridge }
import ./file_format
import ./plan
import ./planner { Planner }
import ./screen_output { Outbox }
import ./storage { CartridgeFile }
import ./view { Screen }

// Arranges a cartridge's routines and data among its banks. FILE is saved after every change.
data Options {
  file: cli.File,
  map: cli.File?,  // where w writes the address map, in place of addresses.map
}

Options is cli.Cli { file as "FILE", map as "--map MAP" }

// How long the program has to finish after a signal such as SIGTERM.
const time_to_stop = 5s

// The keys that arrive together are handled and drawn first, and so share one save. With any longer
// delay, a slow key that came next could get ahead of it.
const save_delay = 1us
const retry_delay = 250ms

// Without the mouse, the terminal lets the user select and copy an address.
const screen_options = ui.Options { uses_mouse: false, redraw_on: planner.answered }

type Failure { message: Text }

// Why the work isn't in its own file at the end of the run, and the file that it's in, if any.
type Unsaved { reason: Text, rescued: Text? }

type State { screen: Screen, file: CartridgeFile }

// A search that ran in a key's handler would hold up the other keys, the saves and a signal.
claim never uses plan.find except [planner.search]

// Work only counts as saved once a save has succeeded.
claim before App.mark_saved(_) inside save { CartridgeFile.save returned _ }

fn save(path: Path, edit state: State) {
  // Saving at any other time would rewrite a file that was only looked at.
  proved require state.screen.app.has_unsaved_changes

  state.file.save(path, state.screen.app.version.cart)
  state.screen.app.mark_saved()
}

// The user can go on working after a failure, and the save is tried again.
fn autosave(path: Path, edit state: State) {
  if not state.screen.app.has_unsaved_changes { return }
  if ui.after("save", save_delay) or ui.every("retry", retry_delay) {
    save(path, edit state) catch e { state.screen.app.save_problem = e.message }
  }
}

// No map is written without a fresh look at the file, which may have newer sizes.
claim before storage.save_map(_, _, _) inside write_map { CartridgeFile.has_changed returned false }

fn write_map(path: Path, map_path: Path, file: CartridgeFile, edit state: App) {
  if file.has_changed(path) {
    return state.report_problem(
      "Can't write the map: the cartridge's file has changed. Quit and open it again."
    )
  }

  storage.save_map(map_path, path, state.version.cart) catch e {
    return state.report_problem("Can't write the map: {e.message}.")
  }

  state.report_map_written(map_path.display())
}

// The screen would go through all the keys that it has read before it noticed a signal, and they
// can take longer than `time_to_stop`.
fn stop_if_signaled() {
  ui.intercept_keys(_ => {
    is_signaled = tasks.sleep(0s) is not :woke
    if is_signaled { ui.quit() }
    is_signaled
  })
}

fn run_pass(path: Path, map_path: Path, edit state: State) {
  stop_if_signaled()
  if state.screen.show() is some(:write_map) {
    write_map(path, map_path, state.file, edit state.screen.app)
  }

  autosave(path, edit state)
}

fn run_view(path: Path, map_path: Path, edit state: State) -> ui.Ending {
  with Planner = planner.Desk.new() {
    planner.serve_during(() => ui.run(edit state, screen_options, (edit draft, edit provider) => {
      with ui.View = edit provider { run_pass(path, map_path, edit draft) }
    }))
  }
}

// Takes over the terminal, runs the view until it ends, keeps the work, and only then puts the
// terminal back, since that may never finish.
fn run_on_screen(
  path: Path,
  map_path: Path,
  edit state: State,
  edit unsaved: Unsaved?,
) -> ui.Ending {
  (ending, received) = terminal.full_screen(time_to_stop, display => {
    with ScreenIo = display.io(), Outbox = screen_output.Queue.new() {
      screen_output.send_during(() => {
        view_ending = with ScreenIo = screen_output.Queued {} {
          run_view(path, map_path, edit state)
        }

        unsaved = as_cleanup(() => keep_work(path, edit state))
        view_ending
      })
    }
  })

  // If a signal stopped the program, it exits by that signal once main has returned.
  signal = received else return ending
  Signals.exit_with_signal(signal)
  :interrupted
}

fn save_or_confirm(path: Path, edit state: State) {
  if state.screen.app.has_unsaved_changes {
    save(path, edit state)
  } else {
    storage.confirm_saved(path, state.screen.app.version.cart)
  }
}

fn keep_work(path: Path, edit state: State) -> Unsaved? {
  // An earlier save isn't enough, since something may have overwritten it.
  claim if result is none and old state.screen.app.has_been_changed {
    CartridgeFile.save returned _ or storage.confirm_saved returned _
  }

  claim if result is none { not state.screen.app.has_unsaved_changes }
  claim if result is some(unsaved) {
    if unsaved.rescued is none { storage.rescue failed _ } else { storage.rescue returned _ }
  }

  claim if not old state.screen.app.has_been_changed {
    CartridgeFile.save never called and storage.rescue never called
  }

  if not state.screen.app.has_been_changed { return none }
  save_or_confirm(path, edit state) catch e {
    rescued: Text? = storage.rescue(state.screen.app.version.cart).display() catch _ { none }
    return Unsaved { reason: e.message, rescued }
  }

  none
}

fn report_unsaved(unsaved: Unsaved?, cart: Cartridge) {
  Unsaved { reason, rescued } = unsaved else return
  if rescued is some(name) {
    fail Failure { message: "can't save the cartridge, so it's in {name} instead: {reason}" }
  }

  Console.print(file_format.encode(cart))
  fail Failure { message: "can't save the cartridge, so it's printed above: {reason}" }
}

fn run(path: Path, map_path: Path) -> ui.Ending {
  // However the screen ends, even by failing.
  claim after run_view(_, _, _) returned _ { keep_work called }
  claim if succeeds { storage.rescue never called }
  claim after storage.rescue(_) failed _ { Console.print called }

  // What's printed may scroll away, or go to a terminal that has hung up, so it's the last resort.
  claim before Console.print(_) { storage.rescue failed _ }

  (opened, file) = storage.open(path) catch e {
    fail Failure { message: "can't open the file: {e.message}" }
  }

  var state = State { screen: Screen.new(App.new(opened.cart, opened.overflows)), file }
  var unsaved: Unsaved? = none

  // These signals still close the screen, but one that comes after that can't cut the report short.
  sockets.ignore_signals([:term, :int, :hup, :quit], () => {
    ending = run_on_screen(path, map_path, edit state, edit unsaved) catch e {
      report_unsaved(unsaved, state.screen.app.version.cart)
      fail Failure { message: "can't use the terminal: {e}" }
    }

    report_unsaved(unsaved, state.screen.app.version.cart)
    ending
  })
}

fn main() -> u8 {
  options = cli.read<Options>("bankpack") catch e { return cli.report(e) }
  map_path: Path = if options.map is some(file) { file.path() } else { "addresses.map" }
  ending = run(options.file.path(), map_path) catch failure {
    return io.report(1, "bankpack: {system.unquoted_line(failure.message)}")
  }

  match ending {
    :quit => 0
    :interrupted => 130  // as a shell reports Ctrl-C
  }
}
