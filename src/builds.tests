// These tests run the program on a simulated machine, where a build rewrites its file.
import extra/tui
import server/scenarios {
  HostProcess, becomes_true, main_host, read_file, start_command, write_file,
}
import ./helpers { intact }
import ./main
import ./rebuilt_cases { small_game }

const refusal = "Can't write the map: the cartridge's file has changed. Quit and open it again."

// Returns true once a screen of 60 by 14 has all of these words in a row, however they're wrapped.
fn says(process: HostProcess, words: Str) -> Bool {
  becomes_true(5s, () => {
    var pane = tui.Pane.new(60, 14, 0)
    _ = pane.push(process.terminal_output().bytes)
    pane.frame(0).text().words().list().join(" ").contains(words)
  })
}

fn press(process: HostProcess, keys: Str, expected: Str) {
  process.type_text(keys)
  expect says(process, expected)
}

fn open_game() -> HostProcess {
  process = start_command("game.json", has_terminal: true)
  process.resize(60, 14)
  expect says(process, "Fixed")
  process
}

fn quit(process: HostProcess) -> Int? {
  process.type_text("q")
  process.wait_for_exit(10s)
}

fn game_file() -> Text { read_file("game.json") else panic("the game has a file") }

fn remove_game_file() {
  main_host().edit_disk(disk => _ = disk.files.swap_remove("game.json"))
}

fn cut_game_file() {
  write_file("game.json", game_file().first_bytes(game_file().size / 2))
}

fn add_bank_and_save(process: HostProcess) {
  press(process, "+", "Added bank 2")
  expect becomes_true(1s, () => intact(game_file()).banks.size == 3)
}

fn has_rescued_nothing() -> Bool {
  var has_folder = false
  main_host().edit_disk(disk => has_folder = disk.is_folder("unsaved"))
  not has_folder
}

fn map_line(name: Str) -> Text {
  map = read_file("addresses.map") else panic("there's a map")
  map.lines().first_where(line => line.ends_with(" {name}")) else panic("the map has {name}")
}

test "w is refused once a build has changed a size, until the file is opened again" with scenarios {
  scenarios.run(main.main, autostart: false, () => {
    write_file("game.json", small_game())
    first = open_game()
    press(first, "w", "Wrote the address map")
    expect map_line("hero_art").starts_with("01:4FA0")

    earlier = read_file("addresses.map")
    write_file("game.json", small_game(4300))
    press(first, "w", refusal)
    expect read_file("addresses.map") == earlier
    expect quit(first) == 0 and has_rescued_nothing()

    press(open_game(), "w", "Wrote the address map")
    expect map_line("hero_art").starts_with("01:50CC")
  })
}

test "w still works after a save, a change of spacing or the file's deletion" with scenarios {
  event = each("saved", "respaced", "deleted")
  scenarios.run(main.main, autostart: false, () => {
    write_file("game.json", small_game())
    process = open_game()
    match event {
      "saved" => add_bank_and_save(process)
      "respaced" => write_file("game.json", small_game().replace(",", "\t,\r\n "))
      else => remove_game_file()
    }

    press(process, "w", "Wrote the address map")
    expect map_line("hero_art").starts_with("01:4FA0")
  })
}

test "w works on a file that had outgrown a bank from the start" with scenarios {
  scenarios.run(main.main, autostart: false, () => {
    write_file("game.json", small_game(4500))
    press(open_game(), "w", "Wrote the address map")
    expect map_line("hero_art") == "; NOT PLACED: hero_art"
  })
}

test "w is refused if the file is cut off, with or without unsaved work" with scenarios {
  has_unsaved_work = each(false, true)
  scenarios.run(main.main, autostart: false, () => {
    write_file("game.json", small_game())
    process = open_game()
    cut_game_file()
    if has_unsaved_work { press(process, "+", "Not saved") }
    press(process, "w", refusal)
    expect read_file("addresses.map") is none
  })
}

test "w is refused if the file can't be read" with scenarios {
  scenarios.run(main.main, autostart: false, () => {
    write_file("game.json", small_game())
    process = open_game()
    remove_game_file()
    write_file("game.json/now_a_folder", "")
    press(process, "w", refusal)
    expect read_file("addresses.map") is none
  })
}
