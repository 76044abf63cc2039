// The part of a run that has the terminal. From the outside in, it takes the terminal over, queues
// the output, runs the view and then keeps the work.
import screen_io { ScreenIo }
import terminal
import extra/term_ui as ui
import ./end_of_run { Unsaved }
import ./map_writing
import ./planner { Planner }
import ./saving
import ./screen_output { Outbox }
import ./signals
import ./storage { CartridgeFile }
import ./view { Screen }

// Without the mouse, the terminal lets the user select and copy an address.
const screen_options = ui.Options { uses_mouse: false, redraw_on: planner.answered }

pub data State { screen: Screen, file: CartridgeFile }

pub type Outcome = ended(ui.Ending) | terminal_failed(reason: Text)

// The terminal's failure is returned, so that the caller can't miss unsaved work because of it.
pub fn run(path: Path, map_path: Path, edit state: State) -> (Outcome, Unsaved?) {
  // `full_screen` can only pass on a plain value, which this isn't.
  var unsaved: Unsaved? = none
  (ending, signal) = terminal.full_screen(signals.time_to_stop, display => {
    (view_ending, not_saved) = run_on_display(display, path, map_path, edit state)
    unsaved = not_saved
    view_ending
  }) catch e {
    return (:terminal_failed("{e}"), unsaved)
  }

  // If a signal stopped the program, it exits by that signal once main has returned.
  if signal is some(kind) { Signals.exit_with_signal(kind) }
  (:ended(if signal is none { ending } else { :interrupted }), unsaved)
}

// The work is kept before the last output is sent and the terminal is put back, since those may
// never finish.
fn run_on_display(
  display: terminal.Screen,
  path: Path,
  map_path: Path,
  edit state: State,
) -> (ui.Ending, Unsaved?) {
  with ScreenIo = display.io(), Outbox = screen_output.Queue.new() {
    screen_output.send_during(() => {
      ending = with ScreenIo = screen_output.Queued {} { run_view(path, map_path, edit state) }
      (ending, as_cleanup(() => end_of_run.keep_work(path, edit state.file, edit state.screen.app)))
    })
  }
}

// This can't fail. It returns after q, Ctrl-C, a signal or the end of the terminal's input.
fn run_view(path: Path, map_path: Path, edit state: State) -> ui.Ending {
  with Planner = planner.Desk.new() {
    planner.serve_during(() => ui.run(edit state, screen_options, (edit draft, edit provider) => {
      with ui.View = edit provider { run_pass(path, map_path, edit draft) }
    }))
  }
}

fn run_pass(path: Path, map_path: Path, edit state: State) {
  signals.quit_if_signaled()
  if state.screen.show() is some(:write_map) {
    map_writing.write_map(path, map_path, state.file, edit state.screen.app)
  }

  saving.autosave(path, edit state.file, edit state.screen.app)
}
