// Runs the whole program on a simulated machine, for tests that say `with scenarios`.
import extra/tui
import server/scenarios {
  HostProcess, becomes_true, main_host, read_file, start_command, write_file,
}
import ./cartridge { Cartridge }
import ./helpers { intact, says }

pub const smallest_screen = (60, 14)

// The screen is made of the terminal's output from `resized_at` on.
pub type Run {
  pub readonly process: HostProcess,
  size: (Int, Int) = (80, 24),
  resized_at: Size = 0,
}

pub type WayOut = quit | ctrl_c | terminated | hung_up | input_closed

pub fn Run.start(arguments: Str = "game.json") -> Run {
  Run { process: start_command(arguments, has_terminal: true) }
}

// Starts a run, and waits for its first screen.
pub fn Run.open(arguments: Str = "game.json", size: (Int, Int)? = none) -> Run {
  var run = Run.start(arguments)
  if size is some(wanted) { run.resize(wanted) }
  expect run.shows("Fixed")
  run
}

pub fn Run.resize(edit self, size: (Int, Int)) {
  (@size, @resized_at) = (size, @process.terminal_output().size)
  @process.resize(size.0, size.1)
}

// Returns true once the screen has all of these words in a row, however they're wrapped.
pub fn Run.shows(self, words: Str) -> Bool { becomes_true(5s, () => says(@screen(), words)) }

pub fn Run.screen(self) -> Text {
  var pane = tui.Pane.new(@size.0, @size.1, 0)
  _ = pane.push(@process.terminal_output().bytes[@resized_at..])
  pane.frame(0).text()
}

pub fn Run.printed(self) -> Text { @process.terminal_output() + @process.stderr() }

// Types the keys, and waits for the screen to show the words, if there are any.
pub fn Run.press(self, keys: Str, expected: Str? = none) {
  @process.type_text(keys)
  if expected is some(words) { expect @shows(words) }
}

// Returns the exit code.
pub fn Run.end(self, way_out: WayOut) -> Int {
  match way_out {
    :quit => @press("q")
    :ctrl_c => @press("\x03")
    :terminated => @process.signal(:term)
    :hung_up => @process.signal(:hup)
    :input_closed => @process.close_input()
  }

  @process.wait_for_exit(10s) else panic("it ends")
}

// The game has to have two banks.
pub fn Run.add_bank_and_save(self) {
  @press("+", "Added bank 2")
  expect becomes_true(1s, () => saved_banks() == 3)
}

pub fn game_file() -> Text { read_file("game.json") else panic("the game has a file") }

pub fn remove_game_file() {
  main_host().edit_disk(disk => _ = disk.files.swap_remove("game.json"))
}

pub fn cut_game_file() {
  write_file("game.json", game_file().first_bytes(game_file().size / 2))
}

pub fn saved_in(name: Str) -> Cartridge? { read_file(name).map(text => intact(text)) }

pub fn saved_banks(name: Str = "game.json") -> Int? { saved_in(name).map(cart => cart.banks.size) }

pub fn has_rescued_nothing() -> Bool {
  var has_folder = false
  main_host().edit_disk(disk => has_folder = disk.is_folder("unsaved"))
  not has_folder
}

pub fn map_line(name: Str) -> Text {
  map = read_file("addresses.map") else panic("there's a map")
  map.lines().first_where(line => line.ends_with(" {name}")) else panic("the map has {name}")
}
