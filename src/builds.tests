// These tests run the program on a simulated machine, where a build rewrites its file.
import server/scenarios { becomes_true, write_file }
import ./helpers { in_bank, intact, routine }
import ./main
import ./rebuilt_cases { small_game }
import ./running { Run, game_file, has_rescued_nothing, map_line, saved_banks, smallest_screen }

test "a pinned piece that's moved by hand is still pinned, and is in the map" with scenarios {
  scenarios.run(main.main, autostart: false, () => {
    write_file("game.json", small_game())
    run = Run.open()
    run.press("1", "The sizes alone come to 1,616 bytes more than bank 1 holds.")
    run.press("+2", "Moved main to Bank 2.")
    expect run.shows("main ⚑")
    moved = in_bank(2, routine("main", 2000), is_pinned: true)
    expect becomes_true(1s, () => intact(game_file()).entries["main"] == moved)

    run.press("w", "Wrote the address map")
    expect map_line("main").starts_with("02:4000  47CF  008000")
  })
}

test "saving goes on once the file is put back as it was" with scenarios {
  scenarios.run(main.main, autostart: false, () => {
    write_file("game.json", small_game())
    run = Run.open()
    write_file("game.json", small_game(4300))
    run.press("+", "Not saved")
    write_file("game.json", small_game())
    expect becomes_true(1s, () => saved_banks() == 3 and not run.screen().contains("Not saved"))

    run.press("w", "Wrote the address map")
    expect map_line("hero_art").starts_with("01:4FA0")
    expect run.end(:quit) == 0 and has_rescued_nothing()
  })
}

test "a plan that's previewed as the terminal shrinks is taken, and is in the map" with scenarios {
  preview = [
    "Pieces on the shelf: 1 → 0",
    "Switches: 0 → 0",
    "1 piece would move",
    "hero: Shelf → Bank 1",
  ]
  scenarios.run(main.main, autostart: false, () => {
    write_file("game.json", small_game())
    var run = Run.open()
    run.press("o", "No better layout was found for 2 banks.")
    run.press("\x1b")
    expect becomes_true(1s, () => not run.screen().contains("No better layout"))

    run.press("lxo")
    for row in preview { expect run.shows(row) }
    run.resize(smallest_screen)
    for row in preview { expect run.shows(row) }

    run.press("\rw", "Wrote the address map")
    expect map_line("hero_art").starts_with("01:4000") and map_line("hero").starts_with("01:6EE0")
  })
}
