import ./cartridge { Lane, Use }
import ./console { BankNumber }
import ./drawn
import ./file_format
import ./helpers { Sketch, example, faults, intact, names_in }
import ./piece { Kind, Name }
import ./plan { Plan }
import ./plan_cases { bank_to_spare, crossed_art, large_boss, pinned_hero, planned, shelved_song }
import ./sight

fn found(cart: Cartridge, more_banks: Int = 0) -> Plan {
  planned(cart, more_banks) else panic("no plan was found")
}

fn moves_text(offer: Plan) -> Text {
  offer.moves.map(move => "{move.name} to {move.to.title()}").join(", ")
}

test "two pieces trade places where no one move helps" {
  offer = found(crossed_art())
  expect faults(offer.after.cart) == (0, 0, 0) and offer.moves.size == 2
}

test "pinned pieces stay, and another bank mends what it can" {
  expect planned(pinned_hero()) is none
  offer = found(pinned_hero(), more_banks: 1)
  expect faults(offer.after.cart) == (1, 0, 10)
  expect moves_text(offer) == "cave to Bank 3, cave_art to Bank 3"
}

test "a piece stays on the shelf sooner than go out of sight" {
  after = found(large_boss()).after.cart
  expect faults(after) == (0, 1, 0)
  expect planned(after, more_banks: each(0, 1)) is none
}

test "a plan moves no more than it has to" {
  offer = found(shelved_song())
  expect moves_text(offer) == "song to Bank 2" and names_in(offer.after.cart, :shelf) == "spare"
  expect offer.after.cart.banks[..2] == shelved_song().banks[..2]
}

test "a plan for fewer banks rehouses the pieces of those that go, or there is none" {
  expect planned(bank_to_spare()) is none and planned(bank_to_spare(), more_banks: -2) is none
  offer = found(bank_to_spare(), more_banks: -1)
  expect offer.moves.map(move => move.name) == ["c"] and offer.after.cart.banks.size == 3
}

test "an empty cartridge has no plan" { expect planned(Cartridge.new(), each(0, 1)) is none }

fn any_cartridge(sketch: Sketch, seed: u64) -> Cartridge {
  each(sketch.build(), drawn.from_seed(seed), drawn.padded_from_seed(seed))
}

test "a plan keeps the rules, and lists just the pieces that move" (sketch: Sketch, seed: u64) {
  cart = any_cartridge(sketch, seed)
  more_banks = (cart.banks.size + Int(seed % 4) - 2).clamp(2, 256) - cart.banks.size
  offer = planned(cart, more_banks) else return
  after = offer.after.cart
  expect after.banks.size == cart.banks.size + more_banks
  expect more_banks < 0 or faults(after) < faults(cart)
  expect after.uses == cart.uses and after.entries.size == cart.entries.size
  expect sight.report(after).out_of_sight.all(use => sight.report(cart).out_of_sight.has(use))

  for name, was in cart.entries {
    now = after.entries[name]
    expect now.piece == was.piece and now.is_pinned == was.is_pinned
    expect now.lane == was.lane or (not was.is_pinned and now.lane is not :shelf)
    listed = offer.moves.filter(move => move.name == name).map(move => (move.from, move.to))
    expect listed == if now.lane == was.lane { [] } else { [(was.lane, now.lane)] }
  }

  for number, layout in after.banks.first_items(cart.banks.size) {
    was = cart.banks[number]
    expect layout == was or Set.of(layout.pieces) != Set.of(was.pieces)
  }
}

test "a plan is at least as good as every suggestion" (sketch: Sketch, seed: u64) {
  cart = any_cartridge(sketch, seed)
  offer = planned(cart)
  for suggestion in suggest.suggestions(cart, 6) {
    var moved = copy cart
    moved.move(suggestion.names, :bank(suggestion.bank))
    expect offer is some(best)
      and (faults(best.after.cart), best.moves.size) <= (faults(moved), suggestion.names.size)
  }
}

// Opening a file lists the pieces by bank, and not as they were added.
fn reopened_with_uses_reversed(cart: Cartridge) -> Cartridge {
  var other = intact(file_format.encode(cart))
  for use, _ in cart.uses { other.remove_use(use) }
  for use in cart.uses.keys().reversed() { other.set_use(use, cart.uses[use]) }
  other
}

test "a plan doesn't depend on the order in which the pieces and uses were added" {
  seed = u64(each(0..40))
  cart = each(drawn.from_seed(seed), drawn.padded_from_seed(seed))
  other = reopened_with_uses_reversed(cart)
  expect other == cart and planned(other)?.after.cart == planned(cart)?.after.cart
}

test "the example gets the fewest switches that it can have with nothing wrong" {
  after = found(example()).after.cart
  expect faults(after) == (0, 0, 10)
  expect after.entries["main"].lane == :bank(0) and after.entries["vblank"].lane == :bank(0)
}

fn check_moves_are_needed(cart: Cartridge) {
  offer = planned(cart) else return
  hidden = sight.report(cart).out_of_sight
  for move in offer.moves {
    var stayed = copy offer.after.cart
    stayed.move(Set.of([move.name]), move.from) catch :no_room(_, _) { continue }
    if sight.report(stayed).out_of_sight.all(use => hidden.has(use)) {
      expect faults(stayed) > faults(offer.after.cart)
    }
  }
}

test "no piece that a plan moves could as well have stayed" (sketch: Sketch, seed: u64) {
  check_moves_are_needed(any_cartridge(sketch, seed))
}

test "a needless move that the random trials miss is taken back" {
  check_moves_are_needed(drawn.from_seed(255))
}

// Tries every lane for each piece from `next` on, and returns the fewest faults and count of moves.
fn best_of_all(
  cart: Cartridge,
  tried: Cartridge,
  next: Size = 0,
  moved: Size = 0,
) -> ((Size, Size, Int), Size)? {
  hidden = sight.report(cart).out_of_sight
  if not sight.report(tried).out_of_sight.all(use => hidden.has(use)) { return none }
  if next == cart.entries.size { return (faults(tried), moved) }

  name = cart.entries.key_at(next)
  was = cart.entries[name]
  lanes = List.filled_by(tried.banks.size, number => Lane.bank(BankNumber(number))) + [Lane.shelf]
  results = lanes.filter_map(lane => {
    if lane != was.lane and (was.is_pinned or lane is :shelf) { return none }
    var placed = copy tried
    placed.move(Set.of([name]), lane) catch :no_room(_, _) { return none }
    best_of_all(cart, placed, next + 1, if lane == was.lane { moved } else { moved + 1 })
  })

  results.min()
}

// Six large pieces in three or four banks, so that they're often in each other's way.
fn tight_puzzle(seed: Int) -> Cartridge {
  var rng = random.new(seed), cart = Cartridge.new()
  for _ in 0..rng.between(1, 2) { cart.add_bank() }
  for at in 0..6 {
    (kind, alignment) = (drawn.one_of(edit rng, Kind.all), drawn.one_of(edit rng, [1, 1, 1, 4096]))
    name: Name = "p{at}"
    cart.add(Piece { name, kind, size: 1000 * rng.between(2, 13), alignment })
    cart.move(Set.of([name]), :bank(rng.below(cart.banks.size))) catch :no_room(_, _) {}
    cart.set_pinned(name, rng.below(8) == 0)
  }

  for _ in 0..10 {
    use = Use { user: "p{rng.below(6)}", target: "p{rng.below(6)}" }
    cart.set_use(use, drawn.one_of(edit rng, [0, 1, 8])) catch :data_cant_use(_) {}
  }

  cart
}

test "a small puzzle gets its best layout, with the fewest moves" {
  cart = tight_puzzle(each(0..100))
  var emptied = copy cart
  emptied.move(Set.of(cart.entries.keys()), :shelf)
  reached = planned(cart).map(offer => (faults(offer.after.cart), offer.moves.size))
  expect (reached else (faults(cart), 0)) == best_of_all(cart, emptied)
}
