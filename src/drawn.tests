// Draws cartridges of many shapes from a seed. A Sketch shrinks to a small example, but it always
// has eight pieces in four banks.
import random { Rng }
import ./cartridge { Cartridge, Lane, Rate, Use }
import ./piece { Alignment, Kind, Name, Piece, PieceSize }
import ./sight

pub fn one_of<T: Copy>(edit rng: Rng, choices: [T]) -> T { choices[rng.below(choices.size)] }

// Round sizes, and those next to them, make exact fits and ties for the packer.
fn size(edit rng: Rng) -> PieceSize {
  PieceSize(match rng.below(8) {
    0 => 1 + rng.below(16_384)
    1 | 2 => 1 << rng.below(15)
    3 => (2 << rng.below(13)) + one_of(edit rng, [-1, 1])
    4 => 1 + rng.below(4)
    else => 1 + rng.below(3000)
  })
}

pub fn any_piece(edit rng: Rng, name: Name) -> Piece {
  kind = one_of(edit rng, Kind.all)
  powers = one_of(edit rng, [1, 9, 15])
  Piece { name, kind, size: size(edit rng), alignment: 1 << rng.below(powers) }
}

// However many banks there are, a few get most of the pieces, so that those fill up.
pub fn any_lane(edit rng: Rng, cart: Cartridge) -> Lane {
  count = cart.banks.size
  if rng.below(8) == 0 { return :shelf }
  anywhere = rng.below(count)
  :bank(one_of(edit rng, [0, 1, count / 2, count - 1, anywhere]))
}

pub fn any_rate(edit rng: Rng) -> Rate {
  usual = rng.below(2000)
  Rate(one_of(edit rng, [0, 1, 2, usual, usual, 0xffff_ffff]))
}

// Up to 60 pieces in up to 256 banks. Pieces also move on and are deleted, so some layouts are ones
// that have closed up.
pub fn from_seed(seed: u64, max_banks: Int = 256) -> Cartridge {
  var rng = random.new(seed), cart = Cartridge.new()
  bank_count = min(one_of(edit rng, [2, 3, 3, 4, 5, 6, 7, 12, 256]), max_banks)
  while cart.banks.size < bank_count { cart.add_bank() }

  most_pieces = one_of(edit rng, [4, 20, 20, 60])
  for at in 0..rng.below(most_pieces + 1) {
    name: Name = "{one_of(edit rng, ["a", "Z", "_", "m."])}{at}"
    cart.add(any_piece(edit rng, name))
    cart.set_pinned(name, rng.below(8) == 0)
    names = cart.entries.keys()
    moving = if rng.below(4) == 0 {
      Set.of([name, one_of(edit rng, names)])
    } else {
      Set.of([name])
    }

    cart.move(moving, any_lane(edit rng, cart)) catch :no_room(_, _) {}

    for _ in 0..rng.below(6) {
      use = Use { user: one_of(edit rng, names), target: one_of(edit rng, names) }
      cart.set_use(use, any_rate(edit rng)) catch :data_cant_use(_) {}
    }

    if rng.below(10) == 0 { cart.remove(one_of(edit rng, names)) }
  }

  cart
}

// A few pieces that are large or strictly aligned, so a bank's bytes say little about its room.
pub fn padded_from_seed(seed: u64) -> Cartridge {
  var rng = random.new(seed), cart = Cartridge.new()
  for _ in 0..1 + rng.below(3) { cart.add_bank() }
  for at in 0..6 + rng.below(12) {
    name: Name = "p{at}"
    (most_bytes, alignment) = one_of(edit rng, [(9000, 1), (2000, 8192), (2000, 16_384)])
    bytes = PieceSize(1 + rng.below(most_bytes))
    kind = one_of(edit rng, Kind.all)
    cart.add(Piece { name, kind, size: bytes, alignment: Alignment(alignment) })
    cart.move(Set.of([name]), any_lane(edit rng, cart)) catch :no_room(_, _) {}

    use = Use { user: name, target: one_of(edit rng, cart.entries.keys()) }
    cart.set_use(use, any_rate(edit rng)) catch :data_cant_use(_) {}
  }

  cart
}

test "the drawn cartridges include the shapes that the other tests need" {
  carts = List.filled_by(60, seed => from_seed(u64(seed)))
  expect carts.any(cart => cart.entries.is_empty()) and carts.any(cart => cart.entries.size > 40)
  expect carts.any(cart => cart.banks.size == 2)
  expect carts.any(cart => cart.banks.size == 256 and not cart.banks[255].pieces.is_empty())
  expect carts.any(cart => cart.banks.any(bank => bank.usage().free == 0))
  expect carts.count(cart => cart.banks.any(bank => bank.usage().padding > 0)) >= 15
  expect carts.count(cart => not sight.report(cart).out_of_sight.is_empty()) >= 15
}
