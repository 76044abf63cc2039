import random { Rng }
import ./piece { Alignment, PieceSize }

fn block(size: PieceSize, alignment: Alignment = 1) -> Piece {
  Piece { name: "block_{size}_{alignment}", kind: :data, size, alignment }
}

// Checks a layout by marking each of the bank's bytes.
fn check_bytes(bank: Bank) {
  var is_taken = List.filled(16_384, false)
  for at, piece in bank.pieces {
    start = bank.offsets[at]
    expect start % piece.alignment == 0
    expect not is_taken[start..start + piece.size].has(true)
    for byte in start..start + piece.size { is_taken[byte] = true }
  }

  end = (is_taken.find_last_where(taken => taken) else -1) + 1
  used = is_taken.count(taken => taken)
  expect bank.usage() == Usage { used, padding: end - used, free: 16_384 - end }
}

// Generated sizes and alignments that are small enough for several pieces to share a bank.
type SmallSize = Int where 1 <= it <= 3000
type Power = Int where 0 <= it <= 12

fn blocks(shapes: [(SmallSize, Power)]) -> List<Piece> {
  List.filled_by(shapes.size, at => {
    Piece { ..block(shapes[at].0, 1 << shapes[at].1), name: "block_{at}" }
  })
}

test "an aligned piece leaves padding before it" {
  bank = Bank.in_order([block(10), block(100, 256), block(5)]) else panic("they fit")
  expect bank.offsets == [0, 256, 356]
  expect bank.usage() == Usage { used: 115, padding: 246, free: 16_023 }
}

test "an empty bank is all free" {
  expect Bank.new().usage() == Usage { used: 0, padding: 0, free: 16_384 }
}

test "a bank can be filled to its last byte, and no further" {
  expect Bank.in_order([block(16_000), block(384)])?.offsets == [0, 16_000]
  expect Bank.in_order([block(16_000), block(385)]) is none
  expect Bank.in_order([block(1), block(1, 16_384)]) is none
}

test "every byte is used once, or is padding, or is free" (shapes: List<(SmallSize, Power)>) {
  if Bank.in_order(blocks(shapes)) is some(bank) { check_bytes(bank) }
}

test "small pieces fill the gaps between aligned ones" {
  pieces = [block(100, 8192), block(200, 8192), block(7000), block(7500)]
  expect Bank.in_order(pieces) is none

  bank = Bank.packed(pieces)
  expect bank.pieces.map(piece => piece.size) == [200, 7500, 100, 7000]
  expect bank.offsets == [0, 200, 8192, 8292]
}

test "a piece with a ragged end goes after one without" {
  expect Bank.packed([block(257, 256), block(256, 256)]).usage().padding == 0
}

test "pieces keep their order if packing gains nothing" {
  pieces = [block(1), block(3), block(2)]
  expect Bank.packed(pieces) == Bank.in_order(pieces)
}

test "packing is never worse, and packing again moves nothing" (shapes: List<(SmallSize, Power)>) {
  pieces = blocks(shapes)
  packed: Bank? = Bank.packed(pieces) catch _ { none }
  if Bank.in_order(pieces) is some(plain) {
    expect packed is some(bank) and bank.usage().free >= plain.usage().free
  }

  if packed is some(bank) {
    check_bytes(bank)
    expect Bank.packed(bank.pieces) == bank
  }
}

test "a piece can always leave a bank" (shapes: List<(SmallSize, Power)>) {
  bank = Bank.packed(blocks(shapes)) catch _ { return }
  for leaving in bank.pieces {
    rest = bank.without(Set.of([leaving.name]))
    expect rest.pieces.size == bank.pieces.size - 1 and rest.usage().free >= bank.usage().free
    check_bytes(rest)
  }
}

// Returns pieces that fit in this order, with the last one ending at the bank's last byte.
fn full_bank(edit rng: Rng, count: Size) -> List<Piece> {
  var pieces = List<Piece>(), end = 0
  for at in 0..count {
    wanted = Alignment(1 << rng.below(13))
    alignment = if end.round_up(wanted) + count - at <= 16_384 { wanted } else { 1 }
    start = end.round_up(alignment)
    later = count - at - 1
    room = 16_384 - start - later
    size = if later == 0 { room } else { 1 + rng.below(room.ceil_div(later)) }
    pieces.push(Piece { ..block(PieceSize(size), alignment), name: "block_{at}" })
    end = start + size
  }

  pieces
}

test "up to 16 pieces that fit in some order are packed, whatever order they come in" (seed: u64) {
  var rng = random.new(seed)
  count = Size(1 + rng.below(16))
  var pieces = full_bank(edit rng, count)
  rng.shuffle(edit pieces)

  bank = Bank.packed(pieces)
  check_bytes(bank)
  expect Bank.packed(bank.pieces) == bank
}
