// Offers a bank about as much as it can hold, in each way that a user can.
import random { Rng }
import ./app { App }
import ./cartridge { Cartridge }
import ./drawn
import ./file_format
import ./helpers { block, file_with }
import ./piece { Piece, PieceSize }

type Way = move | addition | edit_form | file
type Refused { message: Text }

// Returns a cartridge with these pieces in bank 1. Unless they're in a file, the last one joins the
// others there.
fn offer(pieces: [Piece], way: Way) -> Cartridge {
  if way is :file { return open(pieces) }

  (others, last) = (pieces[..pieces.size - 1], pieces[pieces.size - 1])
  var cart = open(if way is :edit_form { others + [block(last.name, 1)] } else { others })
  if way is :move { cart.add(last) }

  var state = App.new(cart)
  state.move_cursor(1, 0)
  match way {
    :move => state.move_to(Set.of([last.name]), :bank(1))
    :addition => state.add(last)
    else => state.revise(last.name, last) catch refusal { fail Refused { message: "{refusal}" } }
  }

  if state.notice is some(:problem(message)) { fail Refused { message } }
  state.version.cart
}

fn open(pieces: [Piece]) -> Cartridge {
  file_format.decode(file_with(pieces)) catch e { fail Refused { message: e.reason } }
}

// From 17 to 40 pieces, whose sizes leave from 84 to 184 bytes for padding. Nearly all such banks
// fit in some order.
fn nearly_full(edit rng: Rng) -> List<Piece> {
  loop {
    count = Size(rng.between(17, 40))
    sizes = List.filled_by(count, _ => PieceSize(rng.between(10, 32_000 / count)))
    if 16_200 <= sizes.sum(size => Int(size)) <= 16_300 {
      return List.filled_by(count, at => {
        block("p{at}", sizes[at], drawn.one_of(edit rng, [256, 16, 1, 1, 1, 1]))
      })
    }
  }
}

test "at least 95 in 100 nearly full banks are accepted, and keep their addresses" {
  way = each(Way.all)
  var rng = random.new(Int(way)), accepted = 0
  for _ in 0..300 {
    pieces = nearly_full(edit rng)
    cart = offer(pieces, way) catch Refused(_) { continue }
    expect cart.banks[1].pieces.size == pieces.size
    expect file_format.decode(file_format.encode(cart)) == cart
    accepted += 1
  }

  expect accepted >= 285
}
