// Sends the screen's output from a task of its own. A write to a terminal that has stopped taking
// output can't be canceled, so the screen couldn't otherwise end, or the user's work be kept.
import screen_io { ScreenIo }
import tasks

pub type Queue { unsent: Text = "" }

pub shared port Outbox = Queue { add, next, mark_sent }

const changed = tasks.Notify.new()

pub fn Queue.new() -> Queue { Queue {} }

fn Queue.add(edit self, text: Str) {
  @unsent.add(text)
  changed.wake_all()
}

fn Queue.next(self) -> Text? {
  if @unsent.is_empty() { none } else { @unsent }
}

fn Queue.mark_sent(edit self, size: Size) {
  @unsent = copy @unsent[size..]
  changed.wake_all()
}

// Stands between the screen and the terminal, inside `send_during`.
pub data Queued {}

pub Queued is ScreenIo {
  forward size, palette, is_full_screen, hold, release, read, wait_for_resize

  fn write(self, text: Str) { Outbox.add(text) }

  // If the wait is cut short, the text is still sent later.
  fn draw(self, text: Str) -> ScreenIo.draw {
    Outbox.add(text)
    wait_until_sent()
    :done
  }

  fn suspend(self) -> ScreenIo.suspend {
    wait_until_sent()
    ScreenIo.suspend()
  }
}

fn wait_until_sent() { _ = changed.wait_until(() => Outbox.next() is none) }

// Sends the output for as long as `f` runs, and then whatever is left, which may never finish.
pub fn send_during<R: Owned>(f: fn() -> R) -> R {
  result = tasks.cancel_when(f, () => {
    while changed.wait_for_item(() => Outbox.next()) is :ok(text) and ScreenIo.draw(text) is :done {
      Outbox.mark_sent(text.size)
    }
  })

  if Outbox.next() is some(text) { ScreenIo.write(text) }
  result
}
