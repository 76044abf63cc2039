// When w writes the map, and when it refuses. address_map.tests has the text of the map.
import json
import server/scenarios { read_file, write_file }
import ./address_map
import ./helpers { example_file }
import ./main { saved }
import ./piece { PieceSize }
import ./rebuilt_cases { small_game }
import ./running {
  Run, cut_game_file, game_file, has_rescued_nothing, map_line, remove_game_file, smallest_screen,
}

const refusal = "Can't write the map: the cartridge's file has changed. Quit and open it again."

// What the user or a build does while the game is open.
type Step =
  | add_bank
  | type_size
  | undo
  | build(hero_size: PieceSize)
  | rename
  | respace
  | split_number
  | cut_off
  | delete
  | put_back

fn take_step(run: Run, step: Step) {
  contents = read_file("game.json") else small_game()
  match step {
    :add_bank => run.press("+")
    :type_size => run.press("e\t\x151999\r")
    :undo => run.press("z")
    :build(hero_size) => write_file("game.json", small_game(hero_size))
    :rename => write_file("game.json", contents.replace("hero_art", "hero_map"))
    :respace => write_file("game.json", contents.replace("\n", "").replace(":", " :\t"))
    :split_number => write_file("game.json", contents.replace("12000", "12 000"))
    :cut_off => write_file("game.json", contents.first_bytes(contents.size / 2))
    :delete => remove_game_file()
    :put_back => write_file("game.json", small_game())
  }
}

test "w writes the address map of the layout that's on the screen" with main {
  run_as_written()
  Fs.files["game.json"] = copy example_file
  Stdin.after(1s, "wff1w")
  Stdin.after(2s, "q")
  expect main.main() == 0 and Fs.files["addresses.map"] == address_map.render(saved())
  expect Stdout.out.contains("with warnings")
}

test "the map can't replace the cartridge" with main {
  run_as_written()
  Env.arguments = ["game.json", "--map", "game.json"]
  Fs.files["game.json"] = copy example_file
  Stdin.after(1s, "w")
  Stdin.after(2s, "q")
  expect main.main() == 0 and Fs.files["game.json"] == example_file
  expect Stdout.out.contains("is the cartridge's own file")
}

test "the map can't replace any other file that isn't a map" with main {
  run_as_written()
  Fs.files["addresses.map"] = copy "a linker's".bytes
  Stdin.after(1s, "w")
  Stdin.after(2s, "q")
  expect main.main() == 0 and Fs.files["addresses.map"] == "a linker's"
  expect Stdout.out.contains("isn't an address map")
}

test "the map can't take the name of a cartridge that hasn't been saved yet" with main {
  run_as_written()
  Env.arguments = ["game.json", "--map", each("game.json", "./game.json")]
  Stdin.after(1s, "w+")
  Stdin.after(2s, "q")
  expect main.main() == 0 and saved().banks.size == 3
}

test "a new game's map replaces an empty file, and doesn't create the game's" with scenarios {
  scenarios.run(main.main, autostart: false, () => {
    write_file("out.map", "")
    run = Run.open("new.json --map out.map")
    run.press("w", "Wrote the address map to out.map.")
    expect read_file("out.map")?.count(": 0 used + 0 padding + 16384 free = 16384") == 2
    expect run.end(:quit) == 0 and read_file("new.json") is none
  })
}

test "w is refused once a build has changed a size, until the file is opened again" with scenarios {
  scenarios.run(main.main, autostart: false, () => {
    write_file("game.json", small_game())
    first = Run.open(size: smallest_screen)
    first.press("w", "Wrote the address map")
    expect map_line("hero_art").starts_with("01:4FA0")

    earlier = read_file("addresses.map")
    write_file("game.json", small_game(4300))
    first.press("w", refusal)
    expect read_file("addresses.map") == earlier
    expect first.end(:quit) == 0 and has_rescued_nothing()

    Run.open(size: smallest_screen).press("w", "Wrote the address map")
    expect map_line("hero_art").starts_with("01:50CC")
  })
}

test "w still works after a save, a change of spacing or the file's deletion" with scenarios {
  event = each("saved", "respaced", "deleted")
  scenarios.run(main.main, autostart: false, () => {
    write_file("game.json", small_game())
    run = Run.open(size: smallest_screen)
    match event {
      "saved" => run.add_bank_and_save()
      "respaced" => write_file("game.json", small_game().replace(",", "\t,\r\n "))
      else => remove_game_file()
    }

    run.press("w", "Wrote the address map")
    expect map_line("hero_art").starts_with("01:4FA0")
  })
}

test "w works on a file that had outgrown a bank from the start" with scenarios {
  scenarios.run(main.main, autostart: false, () => {
    write_file("game.json", small_game(4500))
    Run.open(size: smallest_screen).press("w", "Wrote the address map")
    expect map_line("hero_art") == "; NOT PLACED: hero_art"
  })
}

test "w is refused if the file is cut off, with or without unsaved work" with scenarios {
  has_unsaved_work = each(false, true)
  scenarios.run(main.main, autostart: false, () => {
    write_file("game.json", small_game())
    run = Run.open(size: smallest_screen)
    cut_game_file()
    if has_unsaved_work { run.press("+", "Not saved") }
    run.press("w", refusal)
    expect read_file("addresses.map") is none
  })
}

test "w is refused if the file can't be read" with scenarios {
  scenarios.run(main.main, autostart: false, () => {
    write_file("game.json", small_game())
    run = Run.open(size: smallest_screen)
    remove_game_file()
    write_file("game.json/now_a_folder", "")
    run.press("w", refusal)
    expect read_file("addresses.map") is none
  })
}

test "whatever is done to the file, w writes a map just if it's missing or has only been respaced" (
  steps: List<Step>,
) with scenarios {
  scenarios.run(main.main, autostart: false, () => {
    write_file("game.json", small_game())
    run = Run.open(size: smallest_screen)
    var last_seen = small_game()
    for step in steps.first_items(8) {
      // Any change to the file after the step is the program's own save.
      take_step(run, step)
      left = read_file("game.json")
      scenarios.wait(1s)
      if read_file("game.json") != left {
        expect left == last_seen  // A build's change is never overwritten.
        last_seen = game_file()
      }

      earlier = "{address_map.first_line}, from earlier"
      write_file("addresses.map", earlier)
      if read_file("game.json") is some(now) and not json.equals(now, last_seen) {
        run.press("w", refusal)
        expect read_file("addresses.map") == earlier
      } else {
        run.press("w", "Wrote the address map")
        expect map_line("hero").words().get(3) == "4000"
      }

      run.press("h")  // This clears the message.
      scenarios.wait(1s)
    }
  })
}
