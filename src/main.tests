// These tests run the real main on a fake terminal. Time is simulated, so waiting takes no time.
import unix
import ./cartridge { Use }
import ./helpers { block, example, example_file, file_with, names_in, routines }
import ./outgrown_cases { hero_game, second_song, too_much_pinned, two_banks_over }

test "q quits, and the terminal is put back" with main {
  // If the q were lost, the program would rightly keep running.
  run_as_written()
  Stdin.after(2s, "q")
  expect main() == 0 and Terminal.mode is :normal
  expect Stdout.out.contains("0 switches a frame")
}

test "it says so if there's no terminal" with main {
  Terminal.attached = false
  expect main() == 1 and Log.lines.any(line => line.contains("can't use the terminal"))
}

test "a file that isn't a cartridge is left alone" with main {
  Fs.files["game.json"] = copy "shopping list".bytes
  Stdin.after(1s, "q")
  expect main() == 1 and Fs.files["game.json"] == "shopping list"
  expect Log.lines.any(line => line.contains("isn't a valid cartridge"))
}

test "a file with an unknown key is left alone, and the key is named" with main {
  use = `{"user": "f", "target": "f", "per_frame": 1, "note": ""}`
  (contents, path) = each(
    (`{"banks":[[],[{"name":"a","kind":"data","size":9,"align":2}]]}`, "banks[1][0].align"),
    (`{"banks":[[],[]],"use":[]}`, "use"),
    (`{"banks":[[{"name":"f","kind":"routine","size":9}]],"uses":[` + use + "]}", "uses[0].note"),
  )
  Fs.files["game.json"] = copy contents.bytes
  expect main() == 1 and Fs.files["game.json"] == contents
  expect Log.lines.any(line => line.contains("\"{path}\": isn't known"))
}

test "a file that's only looked at isn't rewritten" with main {
  run_as_written()
  Fs.files["game.json"] = copy example_file
  Stdin.after(1s, "llf")
  Stdin.after(2s, "q")
  expect main() == 0 and Fs.files["game.json"] == example_file
}

test "a move is there the next time" with main {
  run_as_written()
  Fs.files["game.json"] = copy example_file
  Stdin.after(1s, "ff1q")
  expect main() == 0

  var moved = example()
  moved.move(Set.of(["drill_art"]), :bank(1))
  expect saved() == moved
}

test "a piece goes back to a bank of 17, which has the same map the next time" with main {
  run_as_written()
  (tiles, sprites) = (block("tiles", 1600, 256), block("sprites", 2700, 256))
  pieces = routines(0, 8) + [tiles] + routines(8, 6) + [sprites] + routines(14, 1)
  Fs.files["game.json"] = file_with(pieces).into_bytes()
  Stdin.after(1s, "l{"j".repeat(each(8, 15))}x1wq")
  expect main() == 0 and saved().banks[1].usage().used == 16_300

  first_map = Fs.files.swap_remove("addresses.map") else panic("w wrote a map")
  Stdin.after(1s, "wq")
  expect main() == 0 and Fs.files["addresses.map"] == first_map
}

test "a plan is saved when it's taken, and has the same map the next time" with main {
  run_as_written()
  Fs.files["game.json"] = copy example_file
  Stdin.after(1s, "o\x1b")
  Stdin.after(2s, "q")
  expect main() == 0 and Fs.files["game.json"] == example_file

  Stdin.after(1s, "o\rwq")
  expect main() == 0 and saved().pieces_in(:shelf).is_empty()

  first_map = Fs.files.swap_remove("addresses.map") else panic("w wrote a map")
  Stdin.after(1s, "wq")
  expect main() == 0 and Fs.files["addresses.map"] == first_map
}

test "an outgrown file that's only looked at isn't rewritten, and its map lists what went"
    with main {
  run_as_written()
  Fs.files["game.json"] = hero_game().into_bytes()
  Stdin.after(1s, "zywo\x1b")
  Stdin.after(2s, "q")
  expect main() == 0 and Fs.files["game.json"] == hero_game()
  expect Stdout.out.contains("Bank 1 can't hold all its pieces, so 1 went to the shelf.")
  expect Fs.files["addresses.map"].contains("; NOT PLACED: song\n")
}

test "an outgrown file isn't rewritten when a signal ends the run" with main {
  run_as_written()
  Fs.files["game.json"] = hero_game().into_bytes()
  Signals.after(1s, each(unix.SignalKind.hup, :int, :term))
  expect main() == 130 and Fs.files["game.json"] == hero_game()
}

test "once its plan is taken, an outgrown file opens with no message" with main {
  run_as_written()
  Fs.files["game.json"] = hero_game().into_bytes()
  Stdin.after(1s, "o\rzyq")
  expect main() == 0 and names_in(saved(), :bank(2)) == "song"

  drawn_before = Stdout.out.size
  Stdin.after(1s, "q")
  expect main() == 0 and not Stdout.out[drawn_before..].contains("shelf")
}

test "any change to an outgrown file saves what went on the shelf, with its uses" with main {
  run_as_written()
  Fs.files["game.json"] = two_banks_over().into_bytes()
  Stdin.after(1s, "+q")
  expect main() == 0 and names_in(saved(), :shelf) == "lib song spare"
  expect saved().uses == Map.of_pairs([
    (Use { user: "hero", target: "hero_art" }, 5),
    (Use { user: "hero", target: "lib" }, 3),
  ])
}

test "an outgrown file is left alone if too much is pinned, or it has another fault" with main {
  (contents, reason) = each(
    (too_much_pinned(), "The sizes alone come to 716 bytes more than bank 1 holds."),
    (second_song(), "There's already a piece named song."),
  )
  Fs.files["game.json"] = copy contents.bytes
  expect main() == 1 and Fs.files["game.json"] == contents
  expect Log.lines.any(line => line.contains(reason))
}
