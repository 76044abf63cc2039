// Offers a bank about as much as it can hold, in each way that a user can.
import random { Rng }
import ./app { App }
import ./cartridge { Cartridge }
import ./drawn
import ./file_format
import ./helpers { block, file_of, file_with, in_bank, intact }
import ./opening
import ./piece { Alignment, Piece, PieceSize }

type Way = move | addition | edit_form | file
type Refused { message: Text }

// Returns a cartridge with these pieces in bank 1. Unless they're in a file, the last one joins the
// others there.
fn offer(pieces: [Piece], way: Way) -> Cartridge {
  if way is :file { return open(pieces) }

  (others, last) = (pieces[..pieces.size - 1], pieces[pieces.size - 1])

  // An edit starts from a piece of one byte, which a bank that's already full can't have.
  if way is :edit_form and others.sum(piece => piece.size) == 16_384 {
    return offer(pieces, :addition)
  }

  var cart = open(if way is :edit_form { others + [block(last.name, 1)] } else { others })
  if way is :move { cart.add(last) }

  var state = App.new(cart)
  state.move_cursor(1, 0)
  match way {
    :move => state.move_to(Set.of([last.name]), :bank(1))
    :addition => state.add(last)
    else => state.revise(last.name, last) catch refusal { fail Refused { message: "{refusal}" } }
  }

  if state.notice is some(:not_placed(message)) { fail Refused { message } }
  state.version.cart
}

// The pieces are pinned, so that the file is refused if they don't all fit.
fn open(pieces: [Piece]) -> Cartridge {
  intact(file_with(pieces, are_pinned: true)) catch e { fail Refused { message: e.reason } }
}

// From 17 to 40 pieces, whose sizes leave from 84 to 184 bytes for padding. Nearly all such banks
// fit in some order.
fn nearly_full(edit rng: Rng) -> List<Piece> {
  loop {
    count = Size(rng.between(17, 40))
    sizes = List.filled_by(count, _ => PieceSize(rng.between(10, 32_000 / count)))
    if 16_200 <= sizes.sum(size => Int(size)) <= 16_300 {
      return List.filled_by(count, at => {
        block("p{at}", sizes[at], drawn.one_of(edit rng, [256, 16, 1, 1, 1, 1]))
      })
    }
  }
}

test "at least 95 in 100 nearly full banks are accepted, and keep their addresses" {
  way = each(Way.all)
  var rng = random.new(Int(way)), accepted = 0
  for _ in 0..300 {
    pieces = nearly_full(edit rng)
    cart = offer(pieces, way) catch Refused(_) { continue }
    expect cart.banks[1].pieces.size == pieces.size
    expect intact(file_format.encode(cart)) == cart
    accepted += 1
  }

  expect accepted >= 285
}

// An addition also says where the piece went, which this leaves out.
fn refusal(pieces: [Piece], way: Way) -> Text? {
  _ = offer(pieces, way) catch Refused(refused) { return "{refused.message.cut_text(" So ").0}" }
  none
}

fn bytes(count: Int) -> Text {
  "{count.with_commas()} {if count == 1 { "byte" } else { "bytes" }}"
}

fn end_after(start: Int, piece: Piece) -> Int {
  start + (piece.alignment - start % piece.alignment) % piece.alignment + piece.size
}

// Tries each order in turn, and shares no code with the packer.
fn soonest_end(start: Int, pieces: [Piece]) -> Int {
  ends = pieces.map(first => {
    soonest_end(end_after(start, first), pieces.filter(other => other != first))
  })

  ends.min() else start
}

test "a few pieces are refused only if no order fits, with the reason and the exact figure" (
  seed: u64,
) {
  var rng = random.new(seed), pieces = List<Piece>()
  way = each(Way.all)
  for at in 0..7 {
    pieces.push(drawn.any_piece(edit rng, "p{at}"))
    excess = pieces.sum(piece => piece.size) - 16_384
    overrun = soonest_end(0, pieces) - 16_384
    expected: Text? = if excess > 0 {
      "The sizes alone come to {bytes(excess)} more than bank 1 holds."
    } else if overrun > 0 {
      "Because of padding no order fits in bank 1, and the best runs {bytes(overrun)} past the end."
    } else {
      none
    }

    expect refusal(pieces, way) == expected
    if expected is not none { _ = pieces.pop() }
  }
}

test "many pieces whose sizes are too large are refused with the exact figure" (seed: u64) {
  var rng = random.new(seed), pieces = List<Piece>()
  while pieces.sum(piece => piece.size) <= 16_384 {
    pieces.push(block("p{pieces.size}", PieceSize(rng.between(1, 800))))
  }

  excess = pieces.sum(piece => piece.size) - 16_384
  expect refusal(pieces, each(Way.all))
    == "The sizes alone come to {bytes(excess)} more than bank 1 holds."
}

// Cuts a whole bank into 17 to 60 pieces and shuffles them. They only fit with no padding at all,
// which the search often can't manage.
fn jigsaw(edit rng: Rng) -> List<Piece> {
  count = rng.between(17, 60)
  var cuts = Set.of([0, 16_384])
  while cuts.size <= count {
    step = drawn.one_of(edit rng, [1, 16, 256])
    cuts.add(step * rng.below(16_384 / step))
  }

  starts = cuts.keys().sorted()
  var pieces = List.filled_by(count, at => {
    block("p{at}", PieceSize(starts[at + 1] - starts[at]), Alignment(starts[at].gcd(256)))
  })

  rng.shuffle(edit pieces)
  pieces
}

test "many pieces that fit in some order are never said not to" (seed: u64) {
  var rng = random.new(seed)
  pieces = jigsaw(edit rng)
  message = refusal(pieces, :file) else return
  rest = message.strip_prefix("No order was found for bank 1, and the best one tried runs ")
    else panic("it says: {message}")
  overrun = rest.cut(' ').0.replace(",", "").to_int() else panic("it says: {message}")
  expect rest == "{bytes(overrun)} past the end."

  // The order given is one of those that were tried.
  var given_end = 0
  for piece in pieces { given_end = end_after(given_end, piece) }
  expect 1 <= overrun <= given_end - 16_384
}

fn message_on_opening(contents: Str) -> Text? {
  opened = opening.open(contents)
  :not_placed(message) = try App.new(opened.cart, opened.overflows).notice else return none
  message
}

test "a bank isn't said to be unable to hold pieces that fit in some order" (seed: u64) {
  var rng = random.new(seed)
  pieces = jigsaw(edit rng)
  alone = message_on_opening(file_with(pieces))
  expect (alone is none) == (refusal(pieces, :file) is none)
  expect (alone else return).starts_with("No order was found for all the pieces in bank 1, so ")

  too_large = [in_bank(0, block("a", 9000)), in_bank(0, block("b", 9000))]
  both = message_on_opening(file_of(2, too_large + pieces.map(piece => in_bank(1, piece))))
  expect (both else "").starts_with("No order was found for all the pieces in 2 banks, so ")
}

test "a bank of many pieces is said to be unable to hold them, if that's certain" {
  pieces = each(
    List.filled_by(20, at => block("p{at}", 820)),
    List.filled_by(33, at => block("p{at}", 257, 256)),
    List.filled_by(20, at => if at < 4 { block("p{at}", 2100, 4096) } else { block("p{at}", 1) })
      + [block("song", 2000)],
  )
  expect message_on_opening(file_with(pieces))
    == "Bank 1 can't hold all its pieces, so 1 went to the shelf. Press o for a plan."
}
