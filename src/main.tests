// Starting and quitting, files that are refused, and whole runs from a file to its map. The tests
// of saving, of the end of a run and of w are beside saving, end_of_run and map_writing.
import server/scenarios { becomes_true, read_file, write_file }
import ./helpers { block, file_with, in_bank, intact, routine, routines }
import ./outgrown_cases { second_song, too_much_pinned }
import ./rebuilt_cases { small_game }
import ./running { Run, game_file, map_line, smallest_screen }

const readme: [u8] = embed "../README.md"
const first_game: [u8] = embed "../examples/first_game.json"

test "q quits, and the terminal is put back" with main {
  // If the q were lost, the program would rightly keep running.
  run_as_written()
  Stdin.after(2s, "q")
  expect main() == 0 and Terminal.mode is :normal
  expect Stdout.out.contains("0 switches a frame")
}

test "it says so if there's no terminal" with main {
  Terminal.attached = false
  expect main() == 1 and Log.lines.any(line => line.contains("can't use the terminal"))
}

test "a file that isn't a cartridge is left alone" with main {
  Fs.files["game.json"] = copy "shopping list".bytes
  Stdin.after(1s, "q")
  expect main() == 1 and Fs.files["game.json"] == "shopping list"
  expect Log.lines.any(line => line.contains("isn't a valid cartridge"))
}

test "a file with an unknown key is left alone, and the key is named" with main {
  use = `{"user": "f", "target": "f", "per_frame": 1, "note": ""}`
  (contents, path) = each(
    (`{"banks":[[],[{"name":"a","kind":"data","size":9,"align":2}]]}`, "banks[1][0].align"),
    (`{"banks":[[],[]],"use":[]}`, "use"),
    (`{"banks":[[{"name":"f","kind":"routine","size":9}]],"uses":[` + use + "]}", "uses[0].note"),
  )
  Fs.files["game.json"] = copy contents.bytes
  expect main() == 1 and Fs.files["game.json"] == contents
  expect Log.lines.any(line => line.contains("\"{path}\": isn't known"))
}

test "a piece goes back to a bank of 17, which has the same map the next time" with main {
  run_as_written()
  (tiles, sprites) = (block("tiles", 1600, 256), block("sprites", 2700, 256))
  pieces = routines(0, 8) + [tiles] + routines(8, 6) + [sprites] + routines(14, 1)
  Fs.files["game.json"] = file_with(pieces).into_bytes()
  Stdin.after(1s, "l{"j".repeat(each(8, 15))}x1wq")
  expect main() == 0 and saved().banks[1].usage().used == 16_300

  first_map = Fs.files.swap_remove("addresses.map") else panic("w wrote a map")
  Stdin.after(1s, "wq")
  expect main() == 0 and Fs.files["addresses.map"] == first_map
}

test "an outgrown file is left alone if too much is pinned, or it has another fault" with main {
  (contents, reason) = each(
    (too_much_pinned(), "The sizes alone come to 716 bytes more than bank 1 holds."),
    (second_song(), "There's already a piece named song."),
  )
  Fs.files["game.json"] = copy contents.bytes
  expect main() == 1 and Fs.files["game.json"] == contents
  expect Log.lines.any(line => line.contains(reason))
}

test "a pinned piece that's moved by hand is still pinned, and is in the map" with scenarios {
  scenarios.run(main, autostart: false, () => {
    write_file("game.json", small_game())
    run = Run.open()
    run.press("1", "The sizes alone come to 1,616 bytes more than bank 1 holds.")
    run.press("+2", "Moved main to Bank 2.")
    expect run.shows("main ⚑")
    moved = in_bank(2, routine("main", 2000), is_pinned: true)
    expect becomes_true(1s, () => intact(game_file()).entries["main"] == moved)

    run.press("w", "Wrote the address map")
    expect map_line("main").starts_with("02:4000  47CF  008000")
  })
}

test "a plan that's previewed as the terminal shrinks is taken, and is in the map" with scenarios {
  preview = [
    "Pieces on the shelf: 1 → 0",
    "Switches: 0 → 0",
    "1 piece would move",
    "hero: Shelf → Bank 1",
  ]
  scenarios.run(main, autostart: false, () => {
    write_file("game.json", small_game())
    var run = Run.open()
    run.press("o", "No better layout was found for 2 banks.")
    run.press("\x1b")
    expect becomes_true(1s, () => not run.screen().contains("No better layout"))

    run.press("lxo")
    for row in preview { expect run.shows(row) }
    run.resize(smallest_screen)
    for row in preview { expect run.shows(row) }

    run.press("\rw", "Wrote the address map")
    expect map_line("hero_art").starts_with("01:4000") and map_line("hero").starts_with("01:6EE0")
  })
}

test "README.md has its example's real file, screen and map" with scenarios {
  scenarios.run(main, autostart: false, () => {
    expect readme.contains(first_game)
    write_file("game.json", first_game)
    run = Run.open("game.json --map game.map")
    run.press("f", "OUT OF SIGHT")
    expect readme.contains(run.screen().lines().map(line => line.trim_end()).join("\n"))

    run.press("o\rw", "Wrote the address map to game.map.")
    expect run.end(:quit) == 0 and read_file("game.map") is some(map) and readme.contains(map)
  })
}
