// bankpack FILE
//
// Shows the cartridge in FILE on the terminal until the user quits.
import cli
import io
import screen_io { ScreenIo }
import system
import terminal
import extra/term_ui as ui
import ./app { App }
import ./cartridge { Cartridge }
import ./file_format
import ./view

// Arranges a cartridge's routines and data among its banks.
data Options { file: cli.File }

Options is cli.Cli { file as "FILE" }

// How long the program has to finish after a signal such as SIGTERM.
const time_to_stop = 5s

type Failure { message: Text }

fn load(path: Path) -> Cartridge {
  contents = io.read(path) catch e {
    if e.reason is :missing { return Cartridge.new() }
    fail Failure { message: "can't read the cartridge: {e}" }
  }

  file_format.decode(contents) catch e {
    fail Failure { message: "that file isn't a valid cartridge: {e.reason}" }
  }
}

fn run(path: Path) -> ui.Ending {
  var state = App.new(load(path))
  (ending, received) = terminal.full_screen(time_to_stop, screen => with ScreenIo = screen.io() {
    ui.run(edit state, (edit draft, edit provider) => with ui.View = edit provider {
      view.show(edit draft)
    })
  }) catch e {
    fail Failure { message: "can't use the terminal: {e}" }
  }

  // If a signal stopped the program, it exits by that signal once main has returned.
  if received is some(signal) { Signals.exit_with_signal(signal) }
  ending
}

fn main() -> u8 {
  options = cli.read<Options>("bankpack") catch e { return cli.report(e) }
  ending = run(options.file.path()) catch failure {
    return io.report(1, "bankpack: {system.unquoted_line(failure.message)}")
  }

  match ending {
    :quit => 0
    :interrupted => 130  // as a shell reports Ctrl-C
  }
}
