// Decides which pieces leave a bank whose list in a file has outgrown it.
import ./bank { Bank }
import ./cartridge { Entry }
import ./console { BankNumber, bank_size }
import ./packing
import ./piece { Alignment, Name, Piece }

// `sent` has the pieces that went from this bank to the shelf, in the order that they went. Unless
// `is_certain`, the packer's search gave up, and some order of all the bank's pieces may fit.
pub data Overflow { bank: BankNumber, sent: List<Name>, is_certain: Bool }

// Unpinned pieces leave from the end of the list until the rest fit. Returns the position from
// which they all leave, or none if the pinned pieces don't fit alone.
pub fn cutoff(listed: [Entry]) -> Size? {
  // A search that gives up takes 10 ms, so the lists that can't fit are skipped. The others are
  // tried in turn, since the search can miss an order for one list and find one for a longer list.
  cutoffs = List.filled_by(listed.size + 1, at => Size(at))
  first_hopeless = cutoffs.partition_point(at => not cant_fit(staying(listed, at)))
  for at in reverse 0..first_hopeless {
    if at < listed.size and listed[at].is_pinned { continue }
    if is_accepted(staying(listed, at)) { return at }
  }

  none
}

fn staying(listed: [Entry], at: Size) -> List<Piece> {
  (listed[..at] + listed[at..].filter(entry => entry.is_pinned)).map(entry => entry.piece)
}

fn is_accepted(pieces: [Piece]) -> Bool {
  _ = Bank.packed(pieces) catch _ { return false }
  true
}

// Returns true only if no order fits. With too many pieces to try every order, it may not notice.
pub fn cant_fit(pieces: [Piece]) -> Bool {
  var step = 1
  while step <= bank_size {
    if pieces.sum(piece => multiples_covered(piece, step)) > bank_size / step { return true }
    step *= 2
  }

  bulkiest_first = pieces.sorted_by(piece => -(piece.size + piece.alignment))
  not is_accepted(bulkiest_first.first_items(packing.max_searched))
}

// Wherever it goes, the piece covers at least this many of the offsets that `step` divides.
fn multiples_covered(piece: Piece, step: Alignment) -> Int {
  if piece.alignment >= step { piece.size.ceil_div(step) } else { piece.size / step }
}
