import ./drawn
import ./helpers { Sketch, names_in }
import ./plan { Plan }
import ./plan_cases { bank_to_spare, crossed_art, large_boss, pinned_hero, shelved_song }
import ./sight
import ./version { Version }

fn planned(cart: Cartridge, more_banks: Int = 0) -> Plan? {
  plan.find(Frozen.of(Version.new(cart)), cart.banks.size + more_banks)
}

fn found(cart: Cartridge, more_banks: Int = 0) -> Plan {
  planned(cart, more_banks) else panic("no plan was found")
}

// The reads out of sight, the pieces on the shelf and the switches.
fn figures(cart: Cartridge) -> (Size, Size, Int) {
  report = sight.report(cart)
  (report.out_of_sight.size, cart.pieces_in(:shelf).size, report.switches)
}

fn moves_text(offer: Plan) -> Text {
  offer.moves.map(move => "{move.name} to {move.to.title()}").join(", ")
}

test "two pieces trade places where no one move helps" {
  offer = found(crossed_art())
  expect figures(offer.after.cart) == (0, 0, 0) and offer.moves.size == 2
}

test "pinned pieces stay, and another bank mends what it can" {
  expect planned(pinned_hero()) is none
  offer = found(pinned_hero(), more_banks: 1)
  expect figures(offer.after.cart) == (1, 0, 10)
  expect moves_text(offer) == "cave to Bank 3, cave_art to Bank 3"
}

test "a piece stays on the shelf sooner than go out of sight" {
  after = found(large_boss()).after.cart
  expect figures(after) == (0, 1, 0)
  expect planned(after, more_banks: each(0, 1)) is none
}

test "a plan moves no more than it has to" {
  offer = found(shelved_song())
  expect moves_text(offer) == "song to Bank 2" and names_in(offer.after.cart, :shelf) == "spare"
  expect offer.after.cart.banks[..2] == shelved_song().banks[..2]
}

test "a plan for fewer banks rehouses the pieces of those that go, or there is none" {
  expect planned(bank_to_spare()) is none and planned(bank_to_spare(), more_banks: -2) is none
  offer = found(bank_to_spare(), more_banks: -1)
  expect offer.moves.map(move => move.name) == ["c"] and offer.after.cart.banks.size == 3
}

test "an empty cartridge has no plan" { expect planned(Cartridge.new(), each(0, 1)) is none }

fn any_cartridge(sketch: Sketch, seed: u64) -> Cartridge {
  each(sketch.build(), drawn.from_seed(seed), drawn.padded_from_seed(seed))
}

test "a plan keeps the rules, and lists just the pieces that move" (sketch: Sketch, seed: u64) {
  cart = any_cartridge(sketch, seed)
  more_banks = (cart.banks.size + Int(seed % 4) - 2).clamp(2, 256) - cart.banks.size
  offer = planned(cart, more_banks) else return
  after = offer.after.cart
  expect after.banks.size == cart.banks.size + more_banks
  expect more_banks < 0 or figures(after) < figures(cart)
  expect after.uses == cart.uses and after.entries.size == cart.entries.size
  expect sight.report(after).out_of_sight.all(use => sight.report(cart).out_of_sight.has(use))

  for name, was in cart.entries {
    now = after.entries[name]
    expect now.piece == was.piece and now.is_pinned == was.is_pinned
    expect now.lane == was.lane or (not was.is_pinned and now.lane is not :shelf)
    listed = offer.moves.filter(move => move.name == name).map(move => (move.from, move.to))
    expect listed == if now.lane == was.lane { [] } else { [(was.lane, now.lane)] }
  }

  for number, layout in after.banks.first_items(cart.banks.size) {
    was = cart.banks[number]
    expect layout == was or Set.of(layout.pieces) != Set.of(was.pieces)
  }
}

test "a plan is at least as good as every suggestion" (sketch: Sketch, seed: u64) {
  cart = any_cartridge(sketch, seed)
  offer = planned(cart)
  for suggestion in suggest.suggestions(cart, 6) {
    var moved = copy cart
    moved.move(suggestion.names, :bank(suggestion.bank))
    expect offer is some(best)
      and (figures(best.after.cart), best.moves.size) <= (figures(moved), suggestion.names.size)
  }
}
