// Mends a file that lists too much for a bank, by sending pieces from there to the shelf.
part proofs/overflow

import ./bank { Bank, end_in_order, next_aligned, none_ends_before }
import ./cartridge { Entry }
import ./console { BankNumber, bank_size }
import ./file_format { SavedCartridge, pieces_of }
import ./packing
import ./piece { Alignment, Name, Piece }

// `sent` has the pieces that went from this bank to the shelf, in the order that they went. Unless
// `is_certain`, the packer's search gave up, and some order of all the bank's pieces may fit.
pub data Overflow { bank: BankNumber, sent: List<Name>, is_certain: Bool }

// A bank that this can't help is left whole, so that it's refused with the figure for its full
// list.
pub fn with_overflow_shelved(saved: SavedCartridge) -> (SavedCartridge, List<Overflow>) {
  claim result.0.uses == saved.uses and result.0.banks.size == saved.banks.size
  claim every each in saved.shelf { result.0.shelf.has(each) }
  claim every number, listed in saved.banks {
    every each in listed {
      result.0.banks[number].has(each) or (not each.pinned and result.0.shelf.has(each))
    }
  }

  claim every each in result.1 {
    if each.is_certain {
      none_ends_before(pieces_of(saved.listed_in(:bank(each.bank))), bank_size + 1)
    }
  }

  claim if saved.is_settled() { result.0 == saved and result.1.is_empty() }

  var trimmed = copy saved, overflows = List<Overflow>()
  for number, listed in saved.banks {
    own = BankNumber(number)
    at = cutoff(listed.map(each => each.entry(:bank(own)))) else continue
    sent = listed[at..].filter(each => not each.pinned).reversed()
    if sent.is_empty() { continue }

    trimmed.banks[number] = listed[..at] + listed[at..].filter(each => each.pinned)
    trimmed.shelf.extend(sent)
    is_certain = cant_fit(listed.map(each => each.piece()))
    overflows.push(Overflow { bank: own, sent: sent.map(each => each.name), is_certain })
  }

  (trimmed, overflows)
}

// Unpinned pieces leave from the end of the list until the rest fit. Returns the position from
// which they all leave, or none if the pinned pieces don't fit alone.
fn cutoff(listed: [Entry]) -> Size? {
  // What stays is accepted, and the packer refuses each list on the way there.
  claim if result is some(at) { at <= listed.size and is_accepted(staying(listed, at)) }
  claim every at in 0..=listed.size {
    if at > (result else -1) and (at == listed.size or not listed[at].is_pinned) {
      if is_accepted(staying(listed, at)) returns accepted { not accepted }
    }
  }

  // Nothing leaves a list that fits in the order given.
  claim if end_in_order(listed.map(entry => entry.piece)) <= bank_size { result == listed.size }

  // A search that gives up takes 10 ms, so the lists that can't fit are skipped. The others are
  // tried in turn, since the search can miss an order for one list and find one for a longer list.
  prove kept(listed, listed.size) == listed.map(entry => entry.piece)
  cutoffs = List.filled_by(listed.size + 1, at => Size(at))
  first_hopeless = cutoffs.partition_point(at => not cant_fit(staying(listed, at)))
  prove every at in first_hopeless..=listed.size {
    none_ends_before(kept(listed, at), bank_size + 1)
  } by {
    later_cutoff_keeps_more(listed, first_hopeless, at)
    more_pieces_dont_help(kept(listed, first_hopeless), kept(listed, at))
  }

  for at in reverse 0..first_hopeless {
    if at < listed.size and listed[at].is_pinned { continue }
    if is_accepted(staying(listed, at)) { return at }
  }

  none
}

fn staying(listed: [Entry], at: Size) -> List<Piece> {
  require at <= listed.size
  claim result == kept(listed, at)

  (listed[..at] + listed[at..].filter(entry => entry.is_pinned)).map(entry => entry.piece)
}

fn is_accepted(pieces: [Piece]) -> Bool {
  claim if end_in_order(pieces) <= bank_size { result }
  claim if result { not none_ends_before(pieces, bank_size + 1) }
  claim if pieces.size <= 16 and not result { none_ends_before(pieces, bank_size + 1) }

  _ = Bank.packed(pieces) catch _ { return false }
  true
}

// Returns true only if no order fits. With too many pieces to try every order, it may not notice.
fn cant_fit(pieces: [Piece]) -> Bool {
  claim if result { none_ends_before(pieces, bank_size + 1) }

  for power in 0..=bank_size.trailing_zeros() {
    step = Alignment(1 << power)
    proof too_few_multiples(pieces, step)
    if pieces.sum(piece => multiples_covered(piece, step)) > bank_size / step { return true }
  }

  sorted = pieces.sorted_by(piece => -(piece.size + piece.alignment))
  bulkiest = sorted.first_items(packing.max_searched)
  proof more_pieces_dont_help(bulkiest, pieces)
  not is_accepted(bulkiest)
}

// Wherever it goes, the piece covers at least this many of the offsets that `step` divides.
fn multiples_covered(piece: Piece, step: Alignment) -> Int {
  if piece.alignment >= step { piece.size.ceil_div(step) } else { piece.size / step }
}
