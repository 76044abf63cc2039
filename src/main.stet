// bankpack FILE [--map MAP]
//
// Shows the cartridge in FILE on the terminal, and saves it there as it changes.
import cli
import io
import screen_io { ScreenIo }
import sockets
import system
import tasks
import terminal
import extra/term_ui as ui
import ./app { App }
import ./file_format
import ./plan
import ./planner { Planner }
import ./storage { CartridgeFile }
import ./view { Screen }

// Arranges a cartridge's routines and data among its banks. FILE is saved after every change.
data Options {
  file: cli.File,
  map: cli.File?,  // where w writes the address map, in place of addresses.map
}

Options is cli.Cli { file as "FILE", map as "--map MAP" }

// How long the program has to finish after a signal such as SIGTERM.
const time_to_stop = 5s

// The keys that arrive together are handled and drawn first, and so share one save. With any longer
// delay, a slow key that came next could get ahead of it.
const save_delay = 1us
const retry_delay = 250ms

// Without the mouse, the terminal lets the user select and copy an address.
const screen_options = ui.Options { uses_mouse: false, redraw_on: planner.answered }

type Failure { message: Text }
type State { screen: Screen, file: CartridgeFile }

// A search that ran in a key's handler would hold up the other keys, the saves and a signal.
claim never uses plan.find except [planner.search]

// Work only counts as saved once a save has succeeded.
claim before App.mark_saved(_) inside save { CartridgeFile.save returned _ }

fn save(path: Path, edit state: State) {
  // Saving at any other time would rewrite a file that was only looked at.
  proved require state.screen.app.has_unsaved_changes

  state.file.save(path, state.screen.app.version.cart)
  state.screen.app.mark_saved()
}

// The user can go on working after a failure, and the save is tried again.
fn autosave(path: Path, edit state: State) {
  if not state.screen.app.has_unsaved_changes { return }
  if ui.after("save", save_delay) or ui.every("retry", retry_delay) {
    save(path, edit state) catch e { state.screen.app.save_problem = e.message }
  }
}

// No map is written without a fresh look at the file, which may have newer sizes.
claim before storage.save_map(_, _, _) inside write_map { CartridgeFile.has_changed returned false }

fn write_map(path: Path, map_path: Path, file: CartridgeFile, edit state: App) {
  if file.has_changed(path) {
    return state.report_problem(
      "Can't write the map: the cartridge's file has changed. Quit and open it again."
    )
  }

  storage.save_map(map_path, path, state.version.cart) catch e {
    return state.report_problem("Can't write the map: {e.message}.")
  }

  state.report_map_written(map_path.display())
}

// The screen would go through all the keys that it has read before it noticed a signal, and they
// can take longer than `time_to_stop`.
fn stop_if_signaled() {
  ui.intercept_keys(_ => {
    is_signaled = tasks.sleep(0s) is not :woke
    if is_signaled { ui.quit() }
    is_signaled
  })
}

fn run_pass(path: Path, map_path: Path, edit state: State) {
  stop_if_signaled()
  if state.screen.show() is some(:write_map) {
    write_map(path, map_path, state.file, edit state.screen.app)
  }

  autosave(path, edit state)
}

// Takes over the terminal, runs the view until it ends, and then puts the terminal back.
fn run_on_screen(path: Path, map_path: Path, edit state: State) -> ui.Ending {
  (ending, received) = terminal.full_screen(time_to_stop, display => with ScreenIo = display.io() {
    with Planner = planner.Desk.new() {
      planner.serve_during(() => ui.run(edit state, screen_options, (edit draft, edit provider) => {
        with ui.View = edit provider { run_pass(path, map_path, edit draft) }
      }))
    }
  })

  // If a signal stopped the program, it exits by that signal once main has returned.
  signal = received else return ending
  Signals.exit_with_signal(signal)
  :interrupted
}

fn save_or_confirm(path: Path, edit state: State) {
  if state.screen.app.has_unsaved_changes {
    save(path, edit state)
  } else {
    storage.confirm_saved(path, state.screen.app.version.cart)
  }
}

fn keep_work(path: Path, edit state: State) {
  claim if succeeds { not state.screen.app.has_unsaved_changes }
  claim if fails { storage.rescue returned _ or Console.print called }

  // An earlier save isn't enough, since something may have overwritten it.
  claim if succeeds and old state.screen.app.has_been_changed {
    CartridgeFile.save returned _ or storage.confirm_saved returned _
  }

  claim if not old state.screen.app.has_been_changed {
    succeeds and CartridgeFile.save never called and storage.rescue never called
  }

  // What's printed may scroll away, or go to a terminal that has hung up, so it's the last resort.
  claim before Console.print(_) { storage.rescue failed _ }

  if not state.screen.app.has_been_changed { return }
  save_or_confirm(path, edit state) catch e {
    cart = state.screen.app.version.cart
    rescued = storage.rescue(cart) catch _ {
      Console.print(file_format.encode(cart))
      fail Failure { message: "can't save the cartridge, so it's printed above: {e.message}" }
    }

    fail Failure {
      message: "can't save the cartridge, so it's in {rescued.display()} instead: {e.message}",
    }
  }
}

fn run(path: Path, map_path: Path) -> ui.Ending {
  // However the screen ends, even by failing.
  claim after run_on_screen(_, _, _) returned _ { keep_work called }
  claim after run_on_screen(_, _, _) failed _ { keep_work called }

  (opened, file) = storage.open(path) catch e {
    fail Failure { message: "can't open the file: {e.message}" }
  }

  var state = State { screen: Screen.new(App.new(opened.cart, opened.overflows)), file }

  // These signals still close the screen, but one that comes after that can't stop `keep_work`.
  sockets.ignore_signals([:term, :int, :hup, :quit], () => {
    ending = run_on_screen(path, map_path, edit state) catch e {
      keep_work(path, edit state)
      fail Failure { message: "can't use the terminal: {e}" }
    }

    keep_work(path, edit state)
    ending
  })
}

fn main() -> u8 {
  options = cli.read<Options>("bankpack") catch e { return cli.report(e) }
  map_path: Path = if options.map is some(file) { file.path() } else { "addresses.map" }
  ending = run(options.file.path(), map_path) catch failure {
    return io.report(1, "bankpack: {system.unquoted_line(failure.message)}")
  }

  match ending {
    :quit => 0
    :interrupted => 130  // as a shell reports Ctrl-C
  }
}
