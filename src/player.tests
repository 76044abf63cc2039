// Types into the view and reads it back, with no terminal and no files. A file of tests that uses
// this has to provide a Planner.
import extra/term_ui as ui
import extra/tui { Frame }
import ./app { App }
import ./cartridge { Cartridge }
import ./opening
import ./planner
import ./screen_check
import ./view { Screen }

pub const up = "\x1b[A"
pub const down = "\x1b[B"
pub const right = "\x1b[C"
pub const left = "\x1b[D"
pub const page_down = "\x1b[6~"
pub const escape = "\x1b"
pub const clear = "\x15"
pub const end = "\x1b[F"

pub data Player { screen: Screen, session: ui.Session }

pub fn Player.new(cart: Cartridge, size: (Int, Int) = (80, 24)) -> Player {
  Player { screen: Screen.new(App.new(cart)), session: ui.Session.new(size) }
}

pub fn Player.opening(contents: Str, size: (Int, Int) = (80, 24)) -> Player {
  opened = opening.open(contents)
  Player {
    screen: Screen.new(App.new(opened.cart, opened.overflows)),
    session: ui.Session.new(size),
  }
}

pub fn Player.cart(self) -> Cartridge { @screen.app.version.cart }

pub fn Player.selected(self) -> Text {
  @screen.app.selected().map(piece => "{piece.name}") else "nothing"
}

// Types the keys, and returns the text on the screen.
pub fn Player.press(edit self, keys: Str) -> Text {
  @session.send_keys(keys, uses_alt: false)
  @frame().text()
}

// Types the keys, and unless a dialog is open, sets the screen against the cartridge.
pub fn Player.press_and_check(edit self, keys: Str) {
  text = @press(keys)
  if @screen.dialog is not none { return }
  columns = @frame().columns
  screen_check.check(text, columns, @cart(), @screen.app.selected())
  if @screen.app.notice is some(:done(said) | :problem(said) | :not_placed(said)) {
    screen_check.check_message(text, columns, said)
  }
}

// Returns the screen as it is once any plan has been found.
pub fn Player.frame(edit self) -> Frame {
  planner.serve_during(() => {
    var frame = @render()
    if @screen.dialog is some(:plan(_)) {
      _ = planner.wait_for_outcome()
      frame = @render()
      while @session.next_timeout() is some(delay) {
        @session.advance(delay)
        frame = @render()
      }
    }

    frame
  })
}

// Returns the screen as it is now, without waiting for a plan.
pub fn Player.render(edit self) -> Frame {
  edit screen = @screen
  @session.render((edit provider) => with ui.View = edit provider { _ = screen.show() })
}

// Returns the preview's figures, and then every row that scrolling brings into view.
pub fn Player.read_preview(edit self) -> List<Text> {
  var shown = preview_rows(@press("")), rows = copy shown
  loop {
    scrolled = preview_rows(@press(down))
    if scrolled == shown {
      return rows.filter(row => not row.is_empty() and not row.starts_with("─"))
    }

    rows.push(scrolled[scrolled.size - 1])
    shown = scrolled
  }
}

// Returns the text inside the preview's border, without its scroll bar, a refusal or its keys.
fn preview_rows(screen: Str) -> List<Text> {
  lines = screen.lines()
  top = lines.find_where(line => line.contains("╭ Plan")) else panic("the preview is open")
  bottom = lines.find_where(
    line => ["Esc close", "can't", "at least"].any(words => line.contains(words))
  ) else panic("it has a line of keys")
  first = lines[top].char_list().find_last_where(sign => sign == '╭') else panic("it has a corner")
  lines[top + 1..bottom].map(line => {
    inside = line.char_list()[first + 1..].map(sign => "{sign}").join("")
    "{inside.cut_text("│").0.trim().trim_suffix("┃").trim()}"
  })
}

// Returns true if a line has these words in a row, however they're spaced.
pub fn has_words(screen: Str, words: Str) -> Bool {
  screen.lines().any(line => line.words().list().join(" ").contains(words))
}

// Returns the lines below the panel as one, since a message there may be wrapped.
pub fn message(screen: Str) -> Text { (screen.cut_text("╯").1 else "").words().list().join(" ") }
