// Why no order fits if `cant_fit` says so.
part of overflow

// A bank has only so many offsets that `step` divides, and no two pieces cover the same one.
proof fn too_few_multiples(pieces: [Piece], step: Alignment) {
  claim if pieces.sum(piece => multiples_covered(piece, step)) > bank_size / step {
    none_ends_before(pieces, bank_size + 1)
  }

  prove every order: List<Piece> {
    if is_permutation(order, pieces) {
      pieces.sum(piece => multiples_covered(piece, step)) <= end_in_order(order).ceil_div(step)
    }
  } by {
    order_covers_its_multiples(order, step)
  }
}

proof fn order_covers_its_multiples(order: [Piece], step: Alignment) {
  claim order.sum(piece => multiples_covered(piece, step)) <= end_in_order(order).ceil_div(step)

  if order.last() is some(last) {
    earlier = order[..order.size - 1]
    order_covers_its_multiples(earlier, step)
    piece_covers_its_multiples(last, end_in_order(earlier), step)
  }
}

proof fn piece_covers_its_multiples(piece: Piece, after: Int, step: Alignment) {
  require after >= 0
  claim after.ceil_div(step) + multiples_covered(piece, step)
    <= (next_aligned(after, piece.alignment) + piece.size).ceil_div(step)

  spec start = next_aligned(after, piece.alignment)
  if piece.alignment >= step { packing.looser_alignment_holds(start, piece.alignment, step) }
}

// Every piece before the cutoff, and the pinned ones after it.
spec fn kept(listed: [Entry], at: Int) -> [Piece] {
  if not 0 <= at <= listed.size { return [] }
  (listed[..at] + listed[at..].filter(entry => entry.is_pinned)).map(entry => entry.piece)
}

proof fn later_cutoff_keeps_more(listed: [Entry], early: Int, late: Int) {
  require 0 <= early <= late <= listed.size
  claim every piece: Piece {
    kept(listed, early).count_of(piece) <= kept(listed, late).count_of(piece)
  }

  decreases late - early

  if early < late { later_cutoff_keeps_more(listed, early + 1, late) }
}

// Any order of all the pieces has an order of the few in it, which ends no later.
proof fn more_pieces_dont_help(few: [Piece], all: [Piece]) {
  require every piece: Piece { few.count_of(piece) <= all.count_of(piece) }
  claim if none_ends_before(few, bank_size + 1) { none_ends_before(all, bank_size + 1) }

  prove every order: List<Piece> {
    if is_permutation(order, all) and none_ends_before(few, bank_size + 1) {
      end_in_order(order) > bank_size
    }
  } by {
    prove is_permutation(picked(order, few), few)
  }
}

// The pieces of `order` that are among the few, as often as they're among them.
spec fn picked(order: [Piece], few: [Piece]) -> [Piece] {
  claim every piece: Piece {
    result.count_of(piece) == min(order.count_of(piece), few.count_of(piece))
  }

  claim end_in_order(result) <= end_in_order(order)

  last = order.last() else return []
  earlier = picked(order[..order.size - 1], few)
  if earlier.count_of(last) < few.count_of(last) { earlier + [last] } else { earlier }
}
