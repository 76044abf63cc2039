// The signals that end a run, such as SIGTERM or a hangup. While the screen is up, one of them
// cancels the task that runs it.
import sockets
import tasks
import extra/term_ui as ui

// How long the program has to finish after a signal.
pub const time_to_stop = 5s

// Each pass of the view calls this first. The screen would otherwise go through all the keys that
// it has read before it noticed a signal, and they can take longer than `time_to_stop`.
pub fn quit_if_signaled() {
  ui.intercept_keys(_ => {
    is_signaled = has_signal_come()
    if is_signaled { ui.quit() }
    is_signaled
  })
}

// A task only finds out that it's canceled when it waits. So this waits for no time, and sees
// whether that's interrupted.
fn has_signal_come() -> Bool { tasks.sleep(0s) is not :woke }

// A signal still closes a screen that `f` opens, but one that comes after that can't cut `f` short.
pub fn ignore_late_ones<R, E>(f: fn() -> R fails E) -> R {
  sockets.ignore_signals([:term, :int, :hup, :quit], f)
}
