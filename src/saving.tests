// When the file is saved while the screen is open, and when it's left alone. end_of_run.tests has
// what happens after that, and storage.tests has one save on a failing disk.
import sim
import unix
import server/scenarios { becomes_true, main_host, write_file }
import ./cartridge { Use }
import ./helpers { example, example_file, names_in }
import ./main { saved }
import ./outgrown_cases { hero_game, two_banks_over }
import ./rebuilt_cases { small_game }
import ./running { Run, has_rescued_nothing, map_line, saved_banks }

test "a change is saved without quitting, so a kill doesn't lose it" with scenarios {
  scenarios.run(main.main, autostart: false, () => {
    run = Run.start()
    run.press("+")
    expect becomes_true(1s, () => saved_banks() == 3)
    run.process.signal(:kill)
    expect Run.start().shows("Bank 2")
  })
}

test "a change is saved within a quarter of a second, even while keys keep coming" with scenarios {
  sim.set_max_delay(0ms)  // The quarter of a second doesn't count the disk's own time.
  scenarios.run(main.main, autostart: false, () => {
    run = Run.open()
    for (key, banks) in [("+", 3), ("+", 4), ("z", 3), ("y", 4)] {
      run.press(key)
      for _ in 0..5 {
        scenarios.wait(50ms)
        run.press("j")
      }

      expect saved_banks() == banks
    }
  })
}

test "a save that failed is tried again, with no key" with scenarios {
  scenarios.run(main.main, autostart: false, () => {
    run = Run.open()
    main_host().edit_disk(disk => disk.failing_syncs = 3)
    run.press("+")
    expect run.shows("Not saved")
    expect becomes_true(2s, () => saved_banks() == 3)
  })
}

test "saving goes on once the file is put back as it was" with scenarios {
  scenarios.run(main.main, autostart: false, () => {
    write_file("game.json", small_game())
    run = Run.open()
    write_file("game.json", small_game(4300))
    run.press("+", "Not saved")
    write_file("game.json", small_game())
    expect becomes_true(1s, () => saved_banks() == 3 and not run.screen().contains("Not saved"))

    run.press("w", "Wrote the address map")
    expect map_line("hero_art").starts_with("01:4FA0")
    expect run.end(:quit) == 0 and has_rescued_nothing()
  })
}

test "of two copies that change one file at once, one saves and the other says so" with scenarios {
  scenarios.run(main.main, autostart: false, () => {
    first = Run.start()
    second = Run.start()
    expect first.shows("Fixed") and second.shows("Fixed")
    first.press("+q")
    second.press("++q")

    outcome = (first.process.wait_for_exit(10s), second.process.wait_for_exit(10s), saved_banks())
    expect outcome == (0, 1, 3) or outcome == (1, 0, 4)
    expect saved_banks("unsaved/1.json") == if saved_banks() == 3 { 4 } else { 3 }
  })
}

test "a file that's only looked at isn't rewritten" with main {
  run_as_written()
  Fs.files["game.json"] = copy example_file
  Stdin.after(1s, "llf")
  Stdin.after(2s, "q")
  expect main.main() == 0 and Fs.files["game.json"] == example_file
}

test "a move is there the next time" with main {
  run_as_written()
  Fs.files["game.json"] = copy example_file
  Stdin.after(1s, "ff1q")
  expect main.main() == 0

  var moved = example()
  moved.move(Set.of(["drill_art"]), :bank(1))
  expect saved() == moved
}

test "a plan is saved when it's taken, and has the same map the next time" with main {
  run_as_written()
  Fs.files["game.json"] = copy example_file
  Stdin.after(1s, "o\x1b")
  Stdin.after(2s, "q")
  expect main.main() == 0 and Fs.files["game.json"] == example_file

  Stdin.after(1s, "o\rwq")
  expect main.main() == 0 and saved().pieces_in(:shelf).is_empty()

  first_map = Fs.files.swap_remove("addresses.map") else panic("w wrote a map")
  Stdin.after(1s, "wq")
  expect main.main() == 0 and Fs.files["addresses.map"] == first_map
}

test "an outgrown file that's only looked at isn't rewritten, and its map lists what went"
    with main {
  run_as_written()
  Fs.files["game.json"] = hero_game().into_bytes()
  Stdin.after(1s, "zywo\x1b")
  Stdin.after(2s, "q")
  expect main.main() == 0 and Fs.files["game.json"] == hero_game()
  expect Stdout.out.contains("Bank 1 can't hold all its pieces, so 1 went to the shelf.")
  expect Fs.files["addresses.map"].contains("; NOT PLACED: song\n")
}

test "an outgrown file isn't rewritten when a signal ends the run" with main {
  run_as_written()
  Fs.files["game.json"] = hero_game().into_bytes()
  Signals.after(1s, each(unix.SignalKind.hup, :int, :term))
  expect main.main() == 130 and Fs.files["game.json"] == hero_game()
}

test "once its plan is taken, an outgrown file opens with no message" with main {
  run_as_written()
  Fs.files["game.json"] = hero_game().into_bytes()
  Stdin.after(1s, "o\rzyq")
  expect main.main() == 0 and names_in(saved(), :bank(2)) == "song"

  drawn_before = Stdout.out.size
  Stdin.after(1s, "q")
  expect main.main() == 0 and not Stdout.out[drawn_before..].contains("shelf")
}

test "any change to an outgrown file saves what went on the shelf, with its uses" with main {
  run_as_written()
  Fs.files["game.json"] = two_banks_over().into_bytes()
  Stdin.after(1s, "+q")
  expect main.main() == 0 and names_in(saved(), :shelf) == "lib song spare"
  expect saved().uses == Map.of_pairs([
    (Use { user: "hero", target: "hero_art" }, 5),
    (Use { user: "hero", target: "lib" }, 3),
  ])
}
