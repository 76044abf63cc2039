// What becomes of the work when a run ends: the last save, the check of the file, unsaved/ and
// printing.
import random
import unix
import server/scenarios { becomes_true, main_host, read_file, write_file }
import ./cartridge { Use }
import ./helpers { Sketch, file_of, in_bank, intact, routine }
import ./main { saved, add_bank_and_fail_to_save }
import ./piece { PieceSize }
import ./rebuilt_cases {
  big_game, small_game, small_game_with_three_banks, small_pieces, small_uses,
}
import ./running {
  Run, WayOut, cut_game_file, game_file, has_rescued_nothing, map_line, remove_game_file,
  saved_banks, saved_in, smallest_screen,
}

type Obstacle = rewritten | removed | no_folder

// Adds this many banks in a run that can't save its file.
fn run_without_saving(obstacle: Obstacle, way_out: WayOut, added: Size) {
  write_file("game.json", `{"banks": []}`)
  name = if obstacle is :no_folder { "missing/game.json" } else { "game.json" }
  run = Run.open(name)
  if obstacle is :rewritten { write_file(name, `{"banks": [[]]}`) }
  if obstacle is :removed { remove_game_file() }

  run.press("+".repeat(added))
  expect run.shows("Not saved")
  expect run.end(way_out) != 0
}

// What a build may get wrong as it rewrites the file.
type Slip =
  | other_lane
  | other_name
  | other_kind
  | other_alignment
  | other_pin
  | piece_dropped
  | piece_added
  | piece_doubled
  | other_rate
  | use_dropped
  | use_added
  | use_doubled
  | bank_dropped
  | bank_added

// Returns the file with new sizes, which often overfill a bank, and with each list in a new order.
fn rebuilt(cart: Cartridge, seed: u64, slip: Slip?) -> Text {
  var rng = random.new(seed), bank_count = cart.banks.size
  var entries = cart.entries.values()
  var uses = cart.uses.map((use, rate) => (use.user, use.target, rate))
  rng.shuffle(edit entries)
  rng.shuffle(edit uses)
  for edit entry in entries { entry.piece.size = PieceSize(1 + rng.below(16_384)) }

  first = copy entries[0]
  match slip {
    none => {}
    some(:other_lane) => entries[0].lane = if first.lane is :shelf { :bank(1) } else { :shelf }
    some(:other_name) => entries[0].piece.name = "renamed"
    some(:other_kind) => entries[0].piece.kind = if first.piece.kind is :data {
      :routine
    } else {
      :data
    }
    some(:other_alignment) => entries[0].piece.alignment = if first.piece.alignment == 1 {
      2
    } else {
      1
    }
    some(:other_pin) => entries[0].is_pinned = not first.is_pinned
    some(:piece_dropped) => _ = entries.pop()
    some(:piece_added) => entries.push(in_bank(1, routine("added")))
    some(:piece_doubled) => entries.push(first)
    some(:other_rate) => uses[0].2 += 1
    some(:use_dropped) => _ = uses.pop()
    some(:use_added) => uses.push(("caller", "caller", 0))
    some(:use_doubled) => uses.push(copy uses[0])
    some(:bank_dropped) => bank_count -= 1
    some(:bank_added) => bank_count += 1
  }

  file_of(bank_count, entries, uses)
}

test "Ctrl-C isn't a success, but the work is saved" with main {
  run_as_written()
  Stdin.after(1s, "+\x03")
  expect main.main() == 130 and saved().banks.size == 3
}

test "the terminal is put back after SIGTERM, and the work is saved" with main {
  run_as_written()  // If the signal were lost, the program would rightly keep running.
  add_bank_and_fail_to_save()
  Signals.after(1s, :term)
  _ = main.main()
  expect Terminal.mode is :normal and Signals.exit_signal == :term
  expect saved().banks.size == 3
}

test "the work is saved after a hangup, or another signal that ends the run" with main {
  run_as_written()
  signal = each(unix.SignalKind.hup, :int, :quit)
  add_bank_and_fail_to_save()
  Signals.after(1s, signal)
  expect main.main() == 130 and Signals.exit_signal == signal
  expect saved().banks.size == 3 and Stdout.out.contains("Not saved")
}

test "the work is saved if the terminal can no longer be read" with main {
  run_as_written()
  Stdin.read.answer_next(:ok(['+']))
  Stdin.read.answer_next(:failed(:other))
  expect main.main() == 130
  expect saved().banks.size == 3 and Terminal.mode is :normal
}

test "the work is saved if the terminal can't be put back" with main {
  run_as_written()
  Terminal.set_input_mode.answer_next(:done(:normal))
  Terminal.set_input_mode.answer_next(:failed(:other))
  add_bank_and_fail_to_save()
  Stdin.after(1s, "q")
  expect main.main() == 0 and saved().banks.size == 3
}

test "the work is saved if the terminal's input or output closes" with scenarios {
  scenarios.run(main.main, autostart: false, () => {
    run = Run.open()
    main_host().edit_disk(disk => disk.failing_syncs = 1)  // This leaves the save to the end.
    run.press("+")
    scenarios.wait(100ms)
    expect run.shows("Added bank 2") and saved_banks() is none

    if each(true, false) {
      run.process.close_input()
    } else {
      run.process.close_output()
      run.press("l")
    }

    expect becomes_true(1s, () => saved_banks() == 3)
  })
}

test "it says where the work went, if that isn't its own file" with main {
  run_as_written()
  Env.arguments = ["missing/game.json"]
  Stdin.after(1s, "+q")
  expect main.main() == 1 and Log.lines.any(line => line.contains("it's in unsaved/1.json instead"))
}

test "work that can't be saved is printed at the end" with main {
  run_as_written()
  Fs.free_bytes = 0
  Stdin.after(1s, "+")
  Stdin.after(2s, "q")
  expect main.main() == 1
  expect Stdout.out.contains("Not saved") and Stdout.out.contains(`"banks"`)
}

test "work that can't be saved is printed after a signal too" with main {
  run_as_written()
  Fs.free_bytes = 0
  Stdin.after(900ms, "+")
  Signals.after(1s, :term)
  expect main.main() == 1 and Signals.exit_signal == :term and Stdout.out.contains(`"banks"`)
}

test "work is kept if a script rewrites the file, and then the terminal hangs up" with scenarios {
  scenarios.run(main.main, autostart: false, () => {
    run = Run.open()
    write_file("game.json", `{"banks": []}`)
    run.press("+")
    expect run.shows("Not saved")
    _ = run.end(:hung_up)

    expect saved_banks() == 2
    expect saved_banks("unsaved/1.json") == 3
  })
}

test "whatever stops a save, and however a run ends, each run's work is on the disk"
    with scenarios {
  (obstacle, way_out) = (each(Obstacle.all), each(WayOut.all))
  scenarios.run(main.main, autostart: false, () => {
    run_without_saving(obstacle, way_out, 1)
    run_without_saving(obstacle, way_out, 2)
    expect saved_banks("unsaved/1.json") == 3 and saved_banks("unsaved/2.json") == 4
  })
}

test "rescued work takes the first free number, and leaves the other files alone" with scenarios {
  scenarios.run(main.main, autostart: false, () => {
    write_file("unsaved/1.json", "first")
    write_file("unsaved/3.json", "third")
    write_file("game.json", small_game())
    run = Run.open()
    write_file("game.json", small_game(4300))
    run.press("+")
    expect run.end(:quit) == 1 and run.printed().contains("it's in unsaved/2.json instead")
    expect saved_in("unsaved/2.json") == small_game_with_three_banks()
    expect read_file("unsaved/1.json") == "first" and read_file("unsaved/3.json") == "third"
  })
}

test "saved work that a build has overwritten is kept, however the run ends" with scenarios {
  (event, way_out) = (each("put back", "deleted", "cut off"), each(WayOut.all))
  scenarios.run(main.main, autostart: false, () => {
    write_file("game.json", small_game())
    run = Run.open(size: smallest_screen)
    run.add_bank_and_save()
    match event {
      "put back" => write_file("game.json", small_game())
      "deleted" => remove_game_file()
      else => cut_game_file()
    }

    left = read_file("game.json")
    exit_code = run.end(way_out)
    expect saved_in("unsaved/1.json") == small_game_with_three_banks()
      and read_file("game.json") == left
    expect way_out is :terminated | :hung_up or exit_code == 1
    expect run.printed().contains("it's in unsaved/1.json instead")
  })
}

test "a build may change the sizes, order and spacing, but not a use or a pin" with scenarios {
  (keeps_use, keeps_pin) = (each(true, false), each(true, false))
  var pieces = small_pieces(4500).reversed()
  pieces[2].is_pinned = keeps_pin
  built = file_of(3, pieces, if keeps_use { small_uses } else { [] })
  scenarios.run(main.main, autostart: false, () => {
    write_file("game.json", small_game())
    run = Run.open(size: smallest_screen)
    run.add_bank_and_save()
    write_file("game.json", built)
    if keeps_use and keeps_pin {
      expect run.end(:quit) == 0 and has_rescued_nothing()
    } else {
      expect run.end(:quit) == 1 and saved_in("unsaved/1.json") == small_game_with_three_banks()
    }

    expect game_file() == built
  })
}

test "a build's size replaces one that was typed, and nothing is rescued" with scenarios {
  scenarios.run(main.main, autostart: false, () => {
    write_file("game.json", small_game())
    run = Run.open()
    run.press("le\t\x153000\r", "Edited hero.")
    expect becomes_true(1s, () => intact(game_file()) == intact(small_game(3000)))
    write_file("game.json", small_game(4100))
    expect run.end(:quit) == 0 and has_rescued_nothing()

    Run.open().press("w", "Wrote the address map")
    expect map_line("hero_art").starts_with("01:5004")
  })
}

test "nothing is kept from a run that changed nothing, whatever a build wrote" with scenarios {
  scenarios.run(main.main, autostart: false, () => {
    write_file("game.json", small_game())
    run = Run.open(size: smallest_screen)
    write_file("game.json", big_game())
    expect run.end(:quit) == 0 and has_rescued_nothing() and game_file() == big_game()
  })
}

test "a run that changed something ends with its cartridge in the file, or else in unsaved/" (
  sketch: Sketch,
  seed: u64,
  way_out: WayOut,
  slip: Slip,
) with scenarios {
  (keys, has_slipped) = each(("+", false), ("+", true), ("+z", true), ("lw", true))
  var cart = sketch.build()
  cart.add(routine("caller"))
  cart.set_use(Use { user: "caller", target: "p0" }, 1)
  if slip is :bank_dropped { cart.add_bank() }
  first = file_format.encode(cart)
  if keys == "+" { cart.add_bank() }
  last = rebuilt(cart, seed, if has_slipped { slip } else { none })

  scenarios.run(main.main, autostart: false, () => {
    write_file("game.json", first)
    run = Run.open(size: smallest_screen)
    run.press(keys)
    scenarios.wait(1s)
    write_file("game.json", last)
    exit_code = run.end(way_out)

    is_lost = has_slipped and keys != "lw"
    expect game_file() == last
    expect if is_lost { saved_in("unsaved/1.json") == cart } else { has_rescued_nothing() }
    if way_out is :quit {
      expect exit_code == if is_lost { 1 } else { 0 }
    }
  })
}
