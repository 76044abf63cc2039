// bankpack FILE [--map MAP]
//
// Shows the cartridge in FILE on the terminal, and saves it there as it changes.
import cli
import io
import screen_io { ScreenIo }
import sockets
import system
import tasks
import terminal
import extra/term_ui as ui
import ./app { App }
import ./cartridge { Cartridge }
import ./end_of_run { Unsaved }
import ./map_writing
import ./plan
import ./planner { Planner }
import ./saving
import ./screen_output { Outbox }
import ./storage { CartridgeFile }
import ./view { Screen }

// Arranges a cartridge's routines and data among its banks. FILE is saved after every change.
data Options {
  file: cli.File,
  map: cli.File?,  // where w writes the address map, in place of addresses.map
}

Options is cli.Cli { file as "FILE", map as "--map MAP" }

// How long the program has to finish after a signal such as SIGTERM.
const time_to_stop = 5s

// Without the mouse, the terminal lets the user select and copy an address.
const screen_options = ui.Options { uses_mouse: false, redraw_on: planner.answered }

type Failure { message: Text }

type State { screen: Screen, file: CartridgeFile }

// A search that ran in a key's handler would hold up the other keys, the saves and a signal.
claim never uses plan.find except [planner.search]

// Work only counts as saved once a save has succeeded.
claim before App.mark_saved(_) inside saving.save { CartridgeFile.save returned _ }

// No map is written without a fresh look at the file, which may have newer sizes.
claim before storage.save_map(_, _, _) inside map_writing.write_map {
  CartridgeFile.has_changed returned false
}

// The screen would go through all the keys that it has read before it noticed a signal, and they
// can take longer than `time_to_stop`.
fn stop_if_signaled() {
  ui.intercept_keys(_ => {
    is_signaled = tasks.sleep(0s) is not :woke
    if is_signaled { ui.quit() }
    is_signaled
  })
}

fn run_pass(path: Path, map_path: Path, edit state: State) {
  stop_if_signaled()
  if state.screen.show() is some(:write_map) {
    map_writing.write_map(path, map_path, state.file, edit state.screen.app)
  }

  saving.autosave(path, edit state.file, edit state.screen.app)
}

fn run_view(path: Path, map_path: Path, edit state: State) -> ui.Ending {
  with Planner = planner.Desk.new() {
    planner.serve_during(() => ui.run(edit state, screen_options, (edit draft, edit provider) => {
      with ui.View = edit provider { run_pass(path, map_path, edit draft) }
    }))
  }
}

// Takes over the terminal, runs the view until it ends, keeps the work, and only then puts the
// terminal back, since that may never finish.
fn run_on_screen(
  path: Path,
  map_path: Path,
  edit state: State,
  edit unsaved: Unsaved?,
) -> ui.Ending {
  (ending, received) = terminal.full_screen(time_to_stop, display => {
    with ScreenIo = display.io(), Outbox = screen_output.Queue.new() {
      screen_output.send_during(() => {
        view_ending = with ScreenIo = screen_output.Queued {} {
          run_view(path, map_path, edit state)
        }

        unsaved =
          as_cleanup(() => end_of_run.keep_work(path, edit state.file, edit state.screen.app))
        view_ending
      })
    }
  })

  // If a signal stopped the program, it exits by that signal once main has returned.
  signal = received else return ending
  Signals.exit_with_signal(signal)
  :interrupted
}

fn report_unsaved(unsaved: Unsaved?, cart: Cartridge) {
  if unsaved is some(work) { fail Failure { message: end_of_run.report(work, cart) } }
}

fn run(path: Path, map_path: Path) -> ui.Ending {
  // However the screen ends, even by failing.
  claim after run_view(_, _, _) returned _ { end_of_run.keep_work called }
  claim if succeeds { storage.rescue never called }
  claim after storage.rescue(_) failed _ { Console.print called }

  // What's printed may scroll away, or go to a terminal that has hung up, so it's the last resort.
  claim before Console.print(_) { storage.rescue failed _ }

  (opened, file) = storage.open(path) catch e {
    fail Failure { message: "can't open the file: {e.message}" }
  }

  var state = State { screen: Screen.new(App.new(opened.cart, opened.overflows)), file }
  var unsaved: Unsaved? = none

  // These signals still close the screen, but one that comes after that can't cut the report short.
  sockets.ignore_signals([:term, :int, :hup, :quit], () => {
    ending = run_on_screen(path, map_path, edit state, edit unsaved) catch e {
      report_unsaved(unsaved, state.screen.app.version.cart)
      fail Failure { message: "can't use the terminal: {e}" }
    }

    report_unsaved(unsaved, state.screen.app.version.cart)
    ending
  })
}

fn main() -> u8 {
  options = cli.read<Options>("bankpack") catch e { return cli.report(e) }
  map_path: Path = if options.map is some(file) { file.path() } else { "addresses.map" }
  ending = run(options.file.path(), map_path) catch failure {
    return io.report(1, "bankpack: {system.unquoted_line(failure.message)}")
  }

  match ending {
    :quit => 0
    :interrupted => 130  // as a shell reports Ctrl-C
  }
}
