// Why no order ends sooner than `tightest_order`. Any order of a subset has some piece last, and
// before it an order of the rest, which ends no sooner than the table says.
part of packing

spec fn has(subset: Int, at: Int) -> Bool { 0 <= at < max_searched and (subset >> at) & 1 == 1 }

// Those of the first `count` pieces that are in the subset.
spec fn members(pieces: [Piece], subset: Int, count: Int) -> [Piece] {
  if count <= 0 or count > pieces.size { return [] }
  members(pieces, subset, count - 1) + if has(subset, count - 1) { [pieces[count - 1]] } else { [] }
}

// Where the subset ends if this piece goes after the best order of the rest.
spec fn end_with_last(pieces: [Piece], ends: [Int], subset: Int, last: Int) -> Int {
  if not (has(subset, last) and last < pieces.size) { return 0 }
  next_aligned(ends.get(subset ^ (1 << last)) else 0, pieces[last].alignment) + pieces[last].size
}

spec fn is_soonest(pieces: [Piece], ends: [Int], subset: Int, end: Int) -> Bool {
  (any last in 0..pieces.size {
    has(subset, last) and end == end_with_last(pieces, ends, subset, last)
  })
    and every last in 0..pieces.size {
      if has(subset, last) { end <= end_with_last(pieces, ends, subset, last) }
    }
}

// The table is right for the first `count` subsets.
spec fn are_soonest(pieces: [Piece], ends: [Int], count: Int) -> Bool {
  pieces.size <= max_searched
    and ends.size == 1 << pieces.size
    and count <= ends.size
    and ends[0] == 0
    and every subset in 1..count { is_soonest(pieces, ends, subset, ends[subset]) }
}

proof fn bit_is_cleared(subset: Int, at: Int) {
  require 0 <= subset < 1 << max_searched, has(subset, at)
  claim 0 <= subset ^ (1 << at) < subset
  claim every other in 0..max_searched {
    has(subset ^ (1 << at), other) == (has(subset, other) and other != at)
  }
}

proof fn only_smaller_subsets_matter(
  pieces: [Piece],
  before: [Int],
  after: [Int],
  subset: Int,
  end: Int,
) {
  require 0 <= subset < 1 << max_searched, is_soonest(pieces, before, subset, end)
  require every smaller in 0..subset { before.get(smaller) == after.get(smaller) }
  claim is_soonest(pieces, after, subset, end)

  prove every last in 0..pieces.size {
    end_with_last(pieces, before, subset, last) == end_with_last(pieces, after, subset, last)
  } by {
    if has(subset, last) { bit_is_cleared(subset, last) }
  }
}

proof fn last_subset_has_all(pieces: [Piece], count: Int) {
  require 0 <= count <= pieces.size <= max_searched
  claim members(pieces, (1 << pieces.size) - 1, count) == pieces[..count]

  if count > 0 { last_subset_has_all(pieces, count - 1) }
}

proof fn member_leaves(pieces: [Piece], subset: Int, at: Int, count: Int) {
  require 0 <= subset < 1 << max_searched,
    has(subset, at),
    at < pieces.size,
    0 <= count <= pieces.size <= max_searched
  claim every piece: Piece {
    members(pieces, subset, count).count_of(piece)
      == members(pieces, subset ^ (1 << at), count).count_of(piece)
        + if at < count and piece == pieces[at] { 1 } else { 0 }
  }

  if count > 0 { member_leaves(pieces, subset, at, count - 1) }
}

spec fn position_of(pieces: [Piece], subset: Int, piece: Piece, count: Int) -> Int {
  claim if members(pieces, subset, count).count_of(piece) > 0 {
    0 <= result < pieces.size and has(subset, result) and pieces[result] == piece
  }

  if count <= 0 or count > pieces.size { return 0 }
  if has(subset, count - 1) and pieces[count - 1] == piece { return count - 1 }
  position_of(pieces, subset, piece, count - 1)
}

proof fn no_order_ends_sooner(pieces: [Piece], ends: [Int], subset: Int, order: [Piece]) {
  require are_soonest(pieces, ends, ends.size), 0 <= subset < ends.size
  require is_permutation(order, members(pieces, subset, pieces.size))
  claim ends[subset] <= end_in_order(order)
  decreases order.size

  if subset == 0 { return }
  prove every at in 0..pieces.size {
    if has(subset, at) { order.count_of(pieces[at]) > 0 }
  } by {
    if has(subset, at) { member_leaves(pieces, subset, at, pieces.size) }
  }

  spec earlier = order[..order.size - 1]
  spec piece = order[order.size - 1]

  // The induction takes the last piece off the order.
  prove order == earlier + [piece]
  prove members(pieces, subset, pieces.size).count_of(piece) > 0
  spec last = position_of(pieces, subset, piece, pieces.size)
  bit_is_cleared(subset, last)
  member_leaves(pieces, subset, last, pieces.size)
  no_order_ends_sooner(pieces, ends, subset ^ (1 << last), earlier)
  prove ends[subset] <= end_with_last(pieces, ends, subset, last)
}

proof fn no_order_of_all_ends_sooner(pieces: [Piece], ends: [Int]) {
  require are_soonest(pieces, ends, ends.size)
  claim none_ends_before(pieces, ends[ends.size - 1])

  last_subset_has_all(pieces, pieces.size)
  prove every order: List<Piece> {
    if is_permutation(order, pieces) { ends[ends.size - 1] <= end_in_order(order) }
  } by {
    if is_permutation(order, pieces) { no_order_ends_sooner(pieces, ends, ends.size - 1, order) }
  }
}

pub proof fn looser_alignment_holds(offset: Int, strict: Alignment, loose: Alignment) {
  require offset % strict == 0, loose <= strict
  claim offset % loose == 0

  factor_is_power_of_two(strict, bank_size / strict, 14)
  factor_is_power_of_two(loose, bank_size / loose, 14)
  prove strict % loose == 0
}

proof fn factor_is_power_of_two(factor: Int, other: Int, power: Int) {
  require factor >= 1, other >= 1, 0 <= power <= 14, factor * other == 1 << power
  claim any own in 0..=power { factor == 1 << own }

  if power > 0 and factor % 2 == 0 {
    factor_is_power_of_two(factor / 2, other, power - 1)
  } else if power > 0 {
    factor_is_power_of_two(factor, other / 2, power - 1)
  }
}
