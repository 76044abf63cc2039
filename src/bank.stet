// One bank, with an offset for each of its pieces. A Bank can only be made here, so its claims hold
// for every layout that the program shows or saves.
import ./console { BankNumber, Offset, address, bank_size, image_offset }
import ./packing
import ./piece { Alignment, Name, Piece }

// `end` is just past the last piece.
pub type Bank {
  pub readonly pieces: List<Piece> = [],
  pub readonly offsets: List<Offset> = [],
  end: Offset = 0,
}
  claim @offsets.size == @pieces.size
  // No two pieces overlap.
  claim every later in 0..@pieces.size {
    every earlier in 0..later { @offsets[earlier] + @pieces[earlier].size <= @offsets[later] }
  }
  // Every piece is aligned, and ends inside the bank.
  claim every at, piece in @pieces { @offsets[at] % piece.alignment == 0 }
  claim every at, piece in @pieces { @offsets[at] + piece.size <= @end <= bank_size }
  claim @end
    == if @pieces.is_empty() {
      0
    } else {
      @offsets[@pieces.size - 1] + @pieces[@pieces.size - 1].size
    }
  // The order alone decides the offsets, so a file needn't hold them.
  claim every at, piece in @pieces { @offsets[at] + piece.size == end_in_order(@pieces[..at + 1]) }
  claim @end == end_in_order(@pieces)

// Where these pieces end, if each starts at the first aligned offset after the one before it.
pub spec fn end_in_order(pieces: [Piece]) -> Int {
  claim result >= pieces.size

  last = pieces.last() else return 0
  next_aligned(end_in_order(pieces[..pieces.size - 1]), last.alignment) + last.size
}

// In whatever order they're put, the pieces reach at least this far.
pub spec fn none_ends_before(pieces: [Piece], end: Int) -> Bool {
  every order: List<Piece> {
    if is_permutation(order, pieces) { end <= end_in_order(order) }
  }
}

pub spec fn next_aligned(offset: Int, alignment: Alignment) -> Int {
  claim offset <= result < offset + alignment and result % alignment == 0

  offset.ceil_div(alignment) * alignment
}

// The pieces fit in this order, and the quick packer has no better one, so packing leaves them as
// they are.
pub spec fn is_settled(pieces: [Piece]) -> Bool {
  opaque

  claim if result { end_in_order(pieces) <= bank_size }

  pieces.size <= bank_size
    and end_in_order(pieces) <= bank_size
    and if packing.tight_order(pieces) returns tight { end_in_order(pieces) <= end_in_order(tight) }
}

// Padding is the gaps between pieces, and the free bytes are those after the last one.
pub data Usage { used: Size, padding: Size, free: Size }

// Why some pieces weren't packed, and by how many bytes they're over at best.
pub type Overrun =
  | sizes(Int)         // They'd be too large even with no padding.
  | every_order(Int)   // Padding rules out every order.
  | orders_tried(Int)  // The search gave up, so some other order may fit.

spec fn Overrun.is_true_of(self, pieces: [Piece]) -> Bool {
  match self {
    :sizes(over) => over > 0
      and pieces.sum(piece => piece.size) == bank_size + over
      and none_ends_before(pieces, bank_size + over)
    :every_order(over) => over > 0
      and one_ends_at(pieces, bank_size + over)
      and none_ends_before(pieces, bank_size + over)
    :orders_tried(over) => over > 0
      and one_ends_at(pieces, bank_size + over)
      and bank_size + over <= end_in_order(pieces)
  }
}

spec fn one_ends_at(pieces: [Piece], end: Int) -> Bool {
  any order: List<Piece> { is_permutation(order, pieces) and end_in_order(order) == end }
}

pub fn Bank.new() -> Bank {
  claim result.pieces.is_empty() and is_settled(result.pieces)

  Bank {}
}

// Puts each piece at the first aligned offset after the one before it. Returns none if they don't
// fit that way.
pub fn Bank.in_order(pieces: [Piece]) -> Bank? {
  claim if result is some(bank) { bank.pieces == pieces }
  claim (result is not none) == (end_in_order(pieces) <= bank_size)

  var bank = Bank.new()
  for at, piece in pieces {
    invariant bank.pieces == pieces[..at] and bank.end == end_in_order(pieces[..at])

    offset = bank.end.round_up(piece.alignment)
    prove offset == next_aligned(bank.end, piece.alignment)
    proof first_pieces_end_sooner(pieces, at + 1)
    if offset + piece.size > bank_size { return none }
    bank.pieces.push(piece)
    bank.offsets.push(offset)
    bank.end = offset + piece.size
  }

  bank
}

// Lays out the pieces in a tighter order if one is found, and otherwise in the order given, so that
// addresses don't change for nothing. Only if neither fits does it search for an order that does.
// Without `may_shuffle`, it gives up at once if there are too many pieces to try every order.
pub fn Bank.packed(pieces: [Piece], may_shuffle: Bool = true) -> Bank uses nothing {
  claim if succeeds {
    is_permutation(result.pieces, pieces) and is_settled(result.pieces)
  }

  claim if end_in_order(pieces) <= bank_size { succeeds and result.end <= end_in_order(pieces) }
  claim if is_settled(pieces) { succeeds and result.pieces == pieces }

  // A refusal is true, and pieces are never said not to fit if some order of them does.
  claim if fails Overrun(overrun) { overrun.is_true_of(pieces) }
  claim if pieces.size <= 16 and fails { none_ends_before(pieces, bank_size + 1) }

  given = Bank.in_order(pieces)
  order = packing.tight_order(pieces)
  proof packing.given_order_is_ignored(pieces, order)
  if Bank.in_order(order) is some(tight) {
    return if given is some(bank) and bank.end <= tight.end { bank } else { tight }
  }

  if given is some(bank) { return bank }
  used = pieces.sum(piece => piece.size)
  proof no_order_saves_bytes(pieces)
  if used > bank_size { fail Overrun.sizes(used - bank_size) }

  is_exhaustive = pieces.size <= packing.max_searched
  searched = if is_exhaustive {
    packing.tightest_order(pieces)
  } else {
    nearest = if packing.end_of(pieces) <= packing.end_of(order) { pieces } else { order[..] }
    if may_shuffle { packing.shuffled_order(nearest) } else { copy nearest }
  }

  proof packing.given_order_is_ignored(pieces, searched)
  if Bank.in_order(searched) is some(bank) { return bank }
  past_end = packing.end_of(searched) - bank_size
  fail if is_exhaustive { Overrun.every_order(past_end) } else { Overrun.orders_tried(past_end) }
}

// Returns true if these fit in the free bytes, in this order. Unlike packing, it takes no longer in
// a bank of many pieces.
pub fn Bank.has_room_after(self, added: [Piece]) -> Bool {
  claim result == (end_in_order(@pieces + added) <= bank_size)

  var end = Int(@end)
  for at, piece in added {
    invariant end == end_in_order(@pieces + added[..at])

    end = end.round_up(piece.alignment) + piece.size
  }

  end <= bank_size
}

// Returns the layout that closes up after these pieces have left.
pub fn Bank.without(self, names: Set<Name>) -> Bank {
  claim every piece: Piece {
    result.pieces.count_of(piece) == if names.has(piece.name) { 0 } else { @pieces.count_of(piece) }
  }

  claim if @pieces.all(piece => not names.has(piece.name)) { result == self }
  claim if is_settled(@pieces) { is_settled(result.pieces) }

  staying = @pieces.filter(piece => not names.has(piece.name))
  if staying.size == @pieces.size { return self }

  // So the panic can't happen.
  prove end_in_order(staying) <= bank_size by { fewer_pieces_end_sooner(@pieces, names) }
  Bank.packed(staying) catch _ {
    panic("pieces that fitted still fit in that order when others leave")
  }
}

pub fn Bank.usage(self) -> Usage {
  claim never panics
  claim result.used + result.padding + result.free == bank_size
  claim result.used == @pieces.sum(piece => piece.size)
  claim result.free == bank_size - @end

  var used = 0, padding = 0, reached = 0
  for at, piece in @pieces {
    invariant used + padding == reached and used == @pieces[..at].sum(each => each.size)
    invariant reached == if at == 0 { 0 } else { @offsets[at - 1] + @pieces[at - 1].size }

    padding += @offsets[at] - reached
    used += piece.size
    reached = @offsets[at] + piece.size
  }

  Usage { used, padding, free: bank_size - @end }
}

// A piece is aligned where the console sees it and in the cartridge's image, and not only within
// its bank.
pub proof fn addresses_are_aligned(bank: Bank, number: BankNumber, at: Size) {
  require at < bank.pieces.size
  claim address(number, bank.offsets[at]) % bank.pieces[at].alignment == 0
  claim image_offset(number, bank.offsets[at]) % bank.pieces[at].alignment == 0
}

pub proof fn order_decides_layout(first: Bank, second: Bank) {
  claim if first.pieces == second.pieces { first == second }
}

// Pieces fit after a bank's own if its free bytes would hold them with the most padding that each
// could need. So `end_in_order` can't be wrong in a way that refuses everything.
pub proof fn free_bytes_are_enough(bank: Bank, added: [Piece]) {
  claim if added.sum(piece => piece.size + piece.alignment - 1) <= bank.usage().free {
    end_in_order(bank.pieces + added) <= bank_size
  }

  padding_is_less_than_alignment(bank.pieces, added)
}

proof fn no_order_saves_bytes(pieces: [Piece]) {
  claim none_ends_before(pieces, pieces.sum(piece => piece.size))

  prove every order: List<Piece> {
    if is_permutation(order, pieces) { pieces.sum(piece => piece.size) <= end_in_order(order) }
  } by {
    padding_only_adds(order)
  }
}

proof fn padding_only_adds(pieces: [Piece]) {
  claim pieces.sum(piece => piece.size) <= end_in_order(pieces)

  if pieces.size > 0 { padding_only_adds(pieces[..pieces.size - 1]) }
}

proof fn first_pieces_end_sooner(pieces: [Piece], count: Int) {
  require 0 <= count <= pieces.size
  claim end_in_order(pieces[..count]) <= end_in_order(pieces)

  if count < pieces.size { first_pieces_end_sooner(pieces[..pieces.size - 1], count) }
}

proof fn fewer_pieces_end_sooner(pieces: [Piece], leaving: Set<Name>) {
  claim end_in_order(pieces.filter(piece => not leaving.has(piece.name))) <= end_in_order(pieces)

  if pieces.last() is some(last) {
    earlier = pieces[..pieces.size - 1]
    fewer_pieces_end_sooner(earlier, leaving)
  }
}

proof fn padding_is_less_than_alignment(first: [Piece], added: [Piece]) {
  claim end_in_order(first + added)
    <= end_in_order(first) + added.sum(piece => piece.size + piece.alignment - 1)

  if added.size > 0 {
    padding_is_less_than_alignment(first, added[..added.size - 1])
  }
}
