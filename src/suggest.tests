import ./drawn
import ./helpers { Sketch, block, cartridge_with, example, faults, routine, routines }

fn summary(suggestion: Suggestion) -> Text {
  "{suggestion.names.keys().sorted().map(name => "{name}").join(" ")} to {suggestion.bank}"
}

fn after_taking(cart: Cartridge, suggestion: Suggestion) -> Cartridge {
  var moved = copy cart
  moved.move(suggestion.names, :bank(suggestion.bank))
  moved
}

// Takes the best suggestion until there are none.
fn settled(take cart: Cartridge) -> Cartridge {
  while suggestions(cart, 1) is [best] { cart = after_taking(cart, best) }
  cart
}

test "a routine takes its data along, and the smallest move comes first" {
  cart = cartridge_with(
    [
      (block("full", 16_384), :bank(0)),
      (routine("think", 16_000), :bank(1)),
      (routine("draw"), :bank(2)),
      (block("tiles"), :bank(2)),
    ],
    [("think", "draw", 5), ("draw", "tiles", 1)],
  )
  expect suggestions(cart, 9).map(summary)
    == ["draw tiles to 1", "think to 2", "draw think tiles to 3"]
  expect suggestions(cart, 1)[0].gain == Gain { switches_saved: 10 }
}

test "data that two full banks read goes to the fixed bank" {
  cart = cartridge_with(
    [(routine("a", 16_000), :bank(1)), (routine("b", 16_000), :bank(2)), (block("sine"), :bank(1))],
    [("a", "sine", 1), ("b", "sine", 0)],
  )
  expect suggestions(cart, 9).map(summary) == ["sine to 0", "b to 0"]
}

test "a move that has the bytes but not the alignment isn't suggested" {
  cart = cartridge_with(
    [
      (routine("main"), :bank(0)),
      (block("a", 1, 16_384), :bank(0)),
      (block("b", 1, 16_384), :bank(1)),
    ],
    [("main", "b", 1)],
  )
  expect suggestions(cart, 9).map(summary) == ["main to 1"]
}

test "a piece leaves the shelf for a fuller bank, if the emptiest has no aligned place" {
  tiles = List.filled_by(4, at => (block("tiles{at}", 2100, 4096), Lane.bank(1)))
  cart = cartridge_with(
    tiles + [
      (routine("main", 16_384), Lane.bank(0)),
      (routine("think", 9000), Lane.bank(2)),
      (routine("draw", 16_384), Lane.bank(3)),
      (block("more", 2100, 4096), Lane.shelf),
    ]
  )
  expect suggestions(cart, 9).map(summary) == ["more to 2"]
}

test "a move is suggested if it only fits once a bank of 17 is shuffled" {
  held = routines(0, 15) + [block("sprites", 2700, 256)]
  full = [0, 2, 3].map(bank => (routine("full{bank}", 16_384), Lane.bank(BankNumber(bank))))
  cart = cartridge_with(
    held.map(piece => (piece, Lane.bank(1))) + full + [(block("tiles", 1600, 256), Lane.shelf)]
  )
  expect suggestions(cart, 9).map(summary) == ["tiles to 1"]
}

test "a cartridge that can't be bettered has no suggestions" {
  expect suggestions(Cartridge.new(), 9).is_empty()
  cart = cartridge_with(
    [(routine("a"), :bank(1)), (block("b"), :bank(1))],
    [("a", "b", 9), ("a", "a", 9)],
  )
  expect suggestions(cart, 9).is_empty()
}

test "following the suggestions mends the example" {
  cart = settled(example())
  report = sight.report(cart)
  expect report.out_of_sight.is_empty() and cart.pieces_in(:shelf).is_empty()
  expect sight.report(example()).switches == 82 and report.switches == 22
}

test "each suggestion fits, does what it says, and puts no read out of sight" (
  sketch: Sketch,
  seed: u64,
) {
  cart = each(sketch.build(), drawn.from_seed(seed), drawn.padded_from_seed(seed))
  before = sight.report(cart)
  shelved = cart.pieces_in(:shelf).size
  for suggestion in suggestions(cart, 100) {
    moved = after_taking(cart, suggestion)
    after = sight.report(moved)
    still_shelved = moved.pieces_in(:shelf).size

    expect not suggestion.names.any(name => cart.entries[name].is_pinned)
    expect after.out_of_sight.all(use => before.out_of_sight.has(use))
    expect suggestion.gain == Gain {
      reads_mended: before.out_of_sight.size - after.out_of_sight.size,
      pieces_placed: shelved - still_shelved,
      switches_saved: before.switches - after.switches,
    }

    expect suggestion.bytes
      == moved.banks[suggestion.bank].usage().used - cart.banks[suggestion.bank].usage().used

    // Something always falls, so following suggestions can't go round in circles.
    expect (after.out_of_sight.size, still_shelved, after.switches)
      < (before.out_of_sight.size, shelved, before.switches)
  }
}

// Tries every piece in every bank, as a user could.
fn check_against_single_moves(cart: Cartridge, best: Cartridge) {
  flagged = sight.report(cart).out_of_sight
  for name, entry in cart.entries {
    if entry.is_pinned { continue }
    for bank in 0..cart.banks.size {
      var moved = copy cart
      moved.move(Set.of([name]), :bank(BankNumber(bank))) catch :no_room(_, _) { continue }
      if sight.report(moved).out_of_sight.all(use => flagged.has(use)) {
        expect faults(best) <= faults(moved)
      }
    }
  }
}

test "no move of one piece does better than the best suggestion" (sketch: Sketch, seed: u64) {
  var cart = each(sketch.build(), drawn.from_seed(seed, max_banks: 5), drawn.padded_from_seed(seed))
  for _ in 0..6 {
    best = if suggestions(cart, 1) is [first] { after_taking(cart, first) } else { cart }
    check_against_single_moves(cart, best)
    cart = best
  }
}
