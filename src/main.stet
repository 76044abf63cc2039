// bankpack FILE [--map MAP]
//
// Shows the cartridge in FILE on the terminal, and saves it there as it changes.
import cli
import io
import system
import extra/term_ui as ui
import ./app { App }
import ./end_of_run
import ./map_writing
import ./plan
import ./planner
import ./saving
import ./screen_run { State }
import ./signals
import ./storage { CartridgeFile }
import ./view { Screen }

// Arranges a cartridge's routines and data among its banks. FILE is saved after every change.
data Options {
  file: cli.File,
  map: cli.File?,  // where w writes the address map, in place of addresses.map
}

Options is cli.Cli { file as "FILE", map as "--map MAP" }

type Failure { message: Text }

// These three claims are here so that they cover the whole program.
//
// A search that ran in a key's handler would hold up the other keys, the saves and a signal.
claim never uses plan.find except [planner.search]

// Work only counts as saved once a save has succeeded.
claim before App.mark_saved(_) inside saving.save { CartridgeFile.save returned _ }

// No map is written without a fresh look at the file, which may have newer sizes.
claim before storage.save_map(_, _, _) inside map_writing.write_map {
  CartridgeFile.has_changed returned false
}

fn run(path: Path, map_path: Path) -> ui.Ending {
  // Once the view has returned, nothing can skip keeping the work.
  claim after screen_run.run_view(_, _, _) returned _ { end_of_run.keep_work called }
  claim if succeeds { storage.rescue never called }
  claim after storage.rescue(_) failed _ { Console.print called }

  // What's printed may scroll away, or go to a terminal that has hung up, so it's the last resort.
  claim before Console.print(_) { storage.rescue failed _ }

  (opened, file) = storage.open(path) catch e {
    fail Failure { message: "can't open the file: {e.message}" }
  }

  var state = State { screen: Screen.new(App.new(opened.cart, opened.overflows)), file }
  signals.ignore_late_ones(() => {
    (outcome, unsaved) = screen_run.run(path, map_path, edit state)
    if unsaved is some(work) {
      fail Failure { message: end_of_run.report(work, state.screen.app.version.cart) }
    }

    match outcome {
      :ended(ending) => ending
      :terminal_failed(reason) => fail Failure { message: "can't use the terminal: {reason}" }
    }
  })
}

fn main() -> u8 {
  options = cli.read<Options>("bankpack") catch e { return cli.report(e) }
  map_path: Path = if options.map is some(file) { file.path() } else { "addresses.map" }
  ending = run(options.file.path(), map_path) catch failure {
    return io.report(1, "bankpack: {system.unquoted_line(failure.message)}")
  }

  match ending {
    :quit => 0
    :interrupted => 130  // as a shell reports Ctrl-C
  }
}
