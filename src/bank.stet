// One bank, with an offset for each of its pieces. A Bank can only be made here, so its claims hold
// for every layout that the program shows or saves.
import ./console { BankNumber, Offset, address, bank_size, image_offset }
import ./packing
import ./piece { Name, Piece }

// `end` is just past the last piece.
pub type Bank {
  pub readonly pieces: List<Piece> = [],
  pub readonly offsets: List<Offset> = [],
  end: Offset = 0,
}
  claim @offsets.size == @pieces.size
  // No two pieces overlap.
  claim every later in 0..@pieces.size {
    every earlier in 0..later { @offsets[earlier] + @pieces[earlier].size <= @offsets[later] }
  }
  // Every piece is aligned, and ends inside the bank.
  claim every at, piece in @pieces { @offsets[at] % piece.alignment == 0 }
  claim every at, piece in @pieces { @offsets[at] + piece.size <= @end <= bank_size }
  claim @end
    == if @pieces.is_empty() {
      0
    } else {
      @offsets[@pieces.size - 1] + @pieces[@pieces.size - 1].size
    }

// Padding is the gaps between pieces, and the free bytes are those after the last one.
pub data Usage { used: Size, padding: Size, free: Size }

pub fn Bank.new() -> Bank {
  claim result.pieces.is_empty()

  Bank {}
}

// Puts each piece at the first aligned offset after the one before it. Returns none if they don't
// fit that way.
pub fn Bank.in_order(pieces: [Piece]) -> Bank? {
  claim if result is some(bank) { bank.pieces == pieces }

  var bank = Bank.new()
  for piece in pieces {
    offset = bank.end.round_up(piece.alignment)
    if offset + piece.size > bank_size { return none }
    bank.pieces.push(piece)
    bank.offsets.push(offset)
    bank.end = offset + piece.size
  }

  bank
}

// Lays out the pieces in a tighter order if one is found, and otherwise in the order given, so that
// addresses don't change for nothing. Returns none if neither fits.
pub fn Bank.packed(pieces: [Piece]) -> Bank? {
  claim if result is some(bank) { is_permutation(bank.pieces, pieces) }

  given = Bank.in_order(pieces)
  tight = Bank.in_order(packing.tight_order(pieces)) else return given
  if given is some(bank) and bank.end <= tight.end { bank } else { tight }
}

// Returns the layout that closes up after these pieces have left.
pub fn Bank.without(self, names: Set<Name>) -> Bank {
  claim every piece: Piece {
    result.pieces.count_of(piece) == if names.has(piece.name) { 0 } else { @pieces.count_of(piece) }
  }

  staying = @pieces.filter(piece => not names.has(piece.name))
  if staying.size == @pieces.size { return self }
  Bank.packed(staying) else panic("pieces that fitted still fit in that order when others leave")
}

pub fn Bank.usage(self) -> Usage {
  claim result.used + result.padding + result.free == bank_size
  claim result.used == @pieces.sum(piece => piece.size)
  claim result.free == bank_size - @end

  var used = 0, padding = 0, reached = 0
  for at, piece in @pieces {
    invariant used + padding == reached and used == @pieces[..at].sum(each => each.size)

    padding += @offsets[at] - reached
    used += piece.size
    reached = @offsets[at] + piece.size
  }

  Usage { used, padding, free: bank_size - @end }
}

// A piece is aligned where the console sees it and in the cartridge's image, and not only within
// its bank.
pub proof fn addresses_are_aligned(bank: Bank, number: BankNumber, at: Size) {
  require at < bank.pieces.size
  claim address(number, bank.offsets[at]) % bank.pieces[at].alignment == 0
  claim image_offset(number, bank.offsets[at]) % bank.pieces[at].alignment == 0
}
