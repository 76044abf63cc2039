import ./drawn
import ./helpers { Sketch, block, cartridge_with, routine }
import ./piece { Name }

test "the map has every address, and warns of what's still wrong" {
  cart = cartridge_with(
    [
      (routine("main", 300), :bank(0)),
      (routine("draw", 10), :bank(1)),
      (block("tiles", 100, 256), :bank(2)),
      (block("font", 200, 256), :bank(2)),
      (block("song"), :shelf),
    ],
    [("main", "draw", 1), ("draw", "tiles", 4)],
  )
  expect render(cart) == """
    ; Cartridge address map
    ; 10 bank switches a frame
    ; OUT OF SIGHT: draw (Bank 1) reads tiles (Bank 2)
    ; NOT PLACED: song
    ;
    ; start  last   image   size  align  kind     name

    ; Bank 0, fixed: 300 used + 0 padding + 16084 free = 16384
    00:0000  012B  000000    300      1  routine  main

    ; Bank 1, switchable: 10 used + 0 padding + 16374 free = 16384
    01:4000  4009  004000     10      1  routine  draw

    ; Bank 2, switchable: 300 used + 56 padding + 16028 free = 16384
    02:4000  40C7  008000    200    256  data     font
    02:4100  4163  008100    100    256  data     tiles

    ; Bank 3, switchable: 0 used + 0 padding + 16384 free = 16384

    """
}

fn from_hex(digits: Str) -> Int { digits.parse_digits(16) else panic("{digits} isn't hex") }

test "a linker that follows the map places each piece once, on bytes of its own" (
  sketch: Sketch,
  seed: u64,
) {
  cart = each(sketch.build(), drawn.from_seed(seed))
  var placed = Set<Text>(), reached = 0
  for line in render(cart).lines() {
    if line.is_empty() or line.starts_with(";") { continue }
    [place, last, image, _, _, _, name] = line.words().list() else panic("a line has seven fields")
    (bank, start) = (from_hex(place[..2]), from_hex(place[3..]))
    entry = cart.entries[Name(name)]
    window = if bank == 0 { 0 } else { 0x4000 }

    expect placed.add(name) and entry.lane is :bank(own) and own == bank
    expect start >= window and start % entry.piece.alignment == 0
    expect from_hex(last) == start + entry.piece.size - 1 and from_hex(last) < window + 0x4000
    expect from_hex(image) == bank * 0x4000 + start - window and from_hex(image) >= reached
    reached = from_hex(image) + entry.piece.size
  }

  expect placed.size == cart.entries.size - cart.pieces_in(:shelf).size
}
