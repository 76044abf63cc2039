// These tests run the program on a simulated machine, where a build rewrites its file.
import random
import server/scenarios { becomes_true, read_file, write_file }
import ./cartridge { Cartridge, Use }
import ./file_format
import ./helpers { Sketch, file_of, in_bank, intact, routine }
import ./main
import ./piece { PieceSize }
import ./rebuilt_cases { big_game, small_game, small_pieces, small_uses }
import ./running {
  Run, WayOut, cut_game_file, game_file, has_rescued_nothing, map_line, remove_game_file,
  saved_banks, saved_in, smallest_screen,
}

fn small_game_with_three_banks() -> Cartridge { intact(file_of(3, small_pieces(), small_uses)) }

test "saved work that a build has overwritten is kept, however the run ends" with scenarios {
  (event, way_out) = (each("put back", "deleted", "cut off"), each(WayOut.all))
  scenarios.run(main.main, autostart: false, () => {
    write_file("game.json", small_game())
    run = Run.open(size: smallest_screen)
    run.add_bank_and_save()
    match event {
      "put back" => write_file("game.json", small_game())
      "deleted" => remove_game_file()
      else => cut_game_file()
    }

    left = read_file("game.json")
    exit_code = run.end(way_out)
    expect saved_in("unsaved/1.json") == small_game_with_three_banks()
      and read_file("game.json") == left
    expect way_out is :terminated | :hung_up or exit_code == 1
    expect run.printed().contains("it's in unsaved/1.json instead")
  })
}

test "a build may change the sizes, order and spacing, but not a use or a pin" with scenarios {
  (keeps_use, keeps_pin) = (each(true, false), each(true, false))
  var pieces = small_pieces(4500).reversed()
  pieces[2].is_pinned = keeps_pin
  built = file_of(3, pieces, if keeps_use { small_uses } else { [] })
  scenarios.run(main.main, autostart: false, () => {
    write_file("game.json", small_game())
    run = Run.open(size: smallest_screen)
    run.add_bank_and_save()
    write_file("game.json", built)
    if keeps_use and keeps_pin {
      expect run.end(:quit) == 0 and has_rescued_nothing()
    } else {
      expect run.end(:quit) == 1 and saved_in("unsaved/1.json") == small_game_with_three_banks()
    }

    expect game_file() == built
  })
}

test "nothing is kept from a run that changed nothing, whatever a build wrote" with scenarios {
  scenarios.run(main.main, autostart: false, () => {
    write_file("game.json", small_game())
    run = Run.open(size: smallest_screen)
    write_file("game.json", big_game())
    expect run.end(:quit) == 0 and has_rescued_nothing() and game_file() == big_game()
  })
}

// What a build may get wrong as it rewrites the file.
type Slip =
  | other_lane
  | other_name
  | other_kind
  | other_alignment
  | other_pin
  | piece_dropped
  | piece_added
  | piece_doubled
  | other_rate
  | use_dropped
  | use_added
  | use_doubled
  | bank_dropped
  | bank_added

// Returns the file with new sizes, which often overfill a bank, and with each list in a new order.
fn rebuilt(cart: Cartridge, seed: u64, slip: Slip?) -> Text {
  var rng = random.new(seed), bank_count = cart.banks.size
  var entries = cart.entries.values()
  var uses = cart.uses.map((use, rate) => (use.user, use.target, rate))
  rng.shuffle(edit entries)
  rng.shuffle(edit uses)
  for edit entry in entries { entry.piece.size = PieceSize(1 + rng.below(16_384)) }

  first = copy entries[0]
  match slip {
    none => {}
    some(:other_lane) => entries[0].lane = if first.lane is :shelf { :bank(1) } else { :shelf }
    some(:other_name) => entries[0].piece.name = "renamed"
    some(:other_kind) => entries[0].piece.kind = if first.piece.kind is :data {
      :routine
    } else {
      :data
    }
    some(:other_alignment) => entries[0].piece.alignment = if first.piece.alignment == 1 {
      2
    } else {
      1
    }
    some(:other_pin) => entries[0].is_pinned = not first.is_pinned
    some(:piece_dropped) => _ = entries.pop()
    some(:piece_added) => entries.push(in_bank(1, routine("added")))
    some(:piece_doubled) => entries.push(first)
    some(:other_rate) => uses[0].2 += 1
    some(:use_dropped) => _ = uses.pop()
    some(:use_added) => uses.push(("caller", "caller", 0))
    some(:use_doubled) => uses.push(copy uses[0])
    some(:bank_dropped) => bank_count -= 1
    some(:bank_added) => bank_count += 1
  }

  file_of(bank_count, entries, uses)
}

test "a run that changed something ends with its cartridge in the file, or else in unsaved/" (
  sketch: Sketch,
  seed: u64,
  way_out: WayOut,
  slip: Slip,
) with scenarios {
  (keys, has_slipped) = each(("+", false), ("+", true), ("+z", true), ("lw", true))
  var cart = sketch.build()
  cart.add(routine("caller"))
  cart.set_use(Use { user: "caller", target: "p0" }, 1)
  if slip is :bank_dropped { cart.add_bank() }
  first = file_format.encode(cart)
  if keys == "+" { cart.add_bank() }
  last = rebuilt(cart, seed, if has_slipped { slip } else { none })

  scenarios.run(main.main, autostart: false, () => {
    write_file("game.json", first)
    run = Run.open(size: smallest_screen)
    run.press(keys)
    scenarios.wait(1s)
    write_file("game.json", last)
    exit_code = run.end(way_out)

    is_lost = has_slipped and keys != "lw"
    expect game_file() == last
    expect if is_lost { saved_in("unsaved/1.json") == cart } else { has_rescued_nothing() }
    if way_out is :quit {
      expect exit_code == if is_lost { 1 } else { 0 }
    }
  })
}

test "a pinned piece that's moved by hand is still pinned, and is in the map" with scenarios {
  scenarios.run(main.main, autostart: false, () => {
    write_file("game.json", small_game())
    run = Run.open()
    run.press("1", "The sizes alone come to 1,616 bytes more than bank 1 holds.")
    run.press("+2", "Moved main to Bank 2.")
    expect run.shows("main ⚑")
    moved = in_bank(2, routine("main", 2000), is_pinned: true)
    expect becomes_true(1s, () => intact(game_file()).entries["main"] == moved)

    run.press("w", "Wrote the address map")
    expect map_line("main").starts_with("02:4000  47CF  008000")
  })
}

test "a build's size replaces one that was typed, and nothing is rescued" with scenarios {
  scenarios.run(main.main, autostart: false, () => {
    write_file("game.json", small_game())
    run = Run.open()
    run.press("le\t\x153000\r", "Edited hero.")
    expect becomes_true(1s, () => intact(game_file()) == intact(small_game(3000)))
    write_file("game.json", small_game(4100))
    expect run.end(:quit) == 0 and has_rescued_nothing()

    Run.open().press("w", "Wrote the address map")
    expect map_line("hero_art").starts_with("01:5004")
  })
}

test "saving goes on once the file is put back as it was" with scenarios {
  scenarios.run(main.main, autostart: false, () => {
    write_file("game.json", small_game())
    run = Run.open()
    write_file("game.json", small_game(4300))
    run.press("+", "Not saved")
    write_file("game.json", small_game())
    expect becomes_true(1s, () => saved_banks() == 3 and not run.screen().contains("Not saved"))

    run.press("w", "Wrote the address map")
    expect map_line("hero_art").starts_with("01:4FA0")
    expect run.end(:quit) == 0 and has_rescued_nothing()
  })
}

test "rescued work takes the first free number, and leaves the other files alone" with scenarios {
  scenarios.run(main.main, autostart: false, () => {
    write_file("unsaved/1.json", "first")
    write_file("unsaved/3.json", "third")
    write_file("game.json", small_game())
    run = Run.open()
    write_file("game.json", small_game(4300))
    run.press("+")
    expect run.end(:quit) == 1 and run.printed().contains("it's in unsaved/2.json instead")
    expect saved_in("unsaved/2.json") == small_game_with_three_banks()
    expect read_file("unsaved/1.json") == "first" and read_file("unsaved/3.json") == "third"
  })
}

test "a plan that's previewed as the terminal shrinks is taken, and is in the map" with scenarios {
  preview = [
    "Pieces on the shelf: 1 → 0",
    "Switches: 0 → 0",
    "1 piece would move",
    "hero: Shelf → Bank 1",
  ]
  scenarios.run(main.main, autostart: false, () => {
    write_file("game.json", small_game())
    var run = Run.open()
    run.press("o", "No better layout was found for 2 banks.")
    run.press("\x1b")
    expect becomes_true(1s, () => not run.screen().contains("No better layout"))

    run.press("lxo")
    for row in preview { expect run.shows(row) }
    run.resize(smallest_screen)
    for row in preview { expect run.shows(row) }

    run.press("\rw", "Wrote the address map")
    expect map_line("hero_art").starts_with("01:4000") and map_line("hero").starts_with("01:6EE0")
  })
}
