// Chooses an order for a bank's pieces that needs little padding. A bad order can only waste room,
// since the bank works out the offsets itself.
part proofs/packing

import random
import ./bank { end_in_order, next_aligned, none_ends_before }
import ./console { bank_size }
import ./piece { Alignment, Name, Piece }

// Trying every order takes twice as long for each piece, and a few milliseconds for this many.
pub const max_searched = 16

// With more pieces than that, trying one order takes a step for each. This many steps take under
// 10 ms, so a file opens in a few seconds even if every bank needs them all.
pub const max_shuffle_steps = 4_000_000

// Unused bytes between two pieces.
type Gap { start: Int, end: Int }

// A bank that's being filled, and has no upper end.
pub type Space { gaps: List<Gap> = [], pub readonly end: Int = 0 }

pub fn Space.new() -> Space { Space {} }

// This is quick, but it's only a heuristic. Opening a file uses it, so a change here would move the
// addresses in saved cartridges.
pub fn tight_order(pieces: [Piece]) -> List<Piece> {
  claim is_permutation(result, pieces)

  first_fit_order(hardest_first(pieces))
}

// Returns roughly the most steps that packing this many pieces can take, apart from shuffling.
pub fn effort(count: Size) -> Int {
  (count + 500) * count + if count <= max_searched { count << count } else { 0 }
}

// So packing a bank again, as opening a file does, finds no order that it hasn't already tried.
pub proof fn given_order_is_ignored(pieces: [Piece], shuffled: [Piece]) {
  require is_permutation(shuffled, pieces)
  claim if tight_order(pieces) returns first {
    if tight_order(shuffled) returns second { first == second }
  }

  sorting_ignores_order(pieces, shuffled)
}

proof fn sorting_ignores_order(pieces: [Piece], shuffled: [Piece]) {
  require is_permutation(shuffled, pieces), pieces.size <= 1 << 48
  claim hardest_first(pieces) == hardest_first(shuffled)
}

fn hardest_first(pieces: [Piece]) -> List<Piece> { pieces.sorted_by(piece => hardness(piece)) }

// The strictest alignments go first, and the other pieces fill the gaps that those leave. Among
// equals, the piece that would leave the largest gap goes last, where nothing may have to follow
// it. Every field is in the key, so that two different pieces never tie.
pub fn hardness(piece: Piece) -> (Int, Int, Int, Str, Bool) {
  (-piece.alignment, gap_after(piece), -piece.size, piece.name[..], piece.kind is :data)
}

fn first_fit_order(pieces: [Piece]) -> List<Piece> {
  var offsets = Map<Name, Int>(), space = Space {}
  for piece in pieces { offsets[piece.name] = space.allocate(piece) }
  pieces.sorted_by(piece => offsets[piece.name])
}

fn gap_after(piece: Piece) -> Int { piece.size.round_up(piece.alignment) - piece.size }

fn Gap.has_room_for(self, piece: Piece) -> Bool {
  @start.round_up(piece.alignment) + piece.size <= @end
}

// Takes the lowest offset that has room for the piece.
pub fn Space.allocate(edit self, piece: Piece) -> Int {
  at = @gaps.find_where(gap => gap.has_room_for(piece)) else return @allocate_at_end(piece)
  gap = @gaps.remove(at)
  offset = gap.start.round_up(piece.alignment)
  @insert_gap(at, Gap { start: offset + piece.size, end: gap.end })
  @insert_gap(at, Gap { start: gap.start, end: offset })
  offset
}

fn Space.allocate_at_end(edit self, piece: Piece) -> Int {
  offset = @end.round_up(piece.alignment)
  @insert_gap(@gaps.size, Gap { start: @end, end: offset })
  @end = offset + piece.size
  offset
}

fn Space.insert_gap(edit self, at: Size, gap: Gap) {
  if gap.start < gap.end { @gaps.insert(at, gap) }
}

// Returns where the pieces end in this order, even if that's past the end of a bank.
pub fn end_of(pieces: [Piece]) -> Int {
  claim result == end_in_order(pieces)

  var end = 0
  for piece in pieces { end = aligned(end, piece.alignment) + piece.size }

  end
}

// The searches spend most of their time here, and a mask is much quicker than a division.
pub inline fn aligned(offset: Int, alignment: Alignment) -> Int {
  claim result == next_aligned(offset, alignment)

  proof factor_is_power_of_two(alignment, bank_size / alignment, 14)
  (offset + alignment - 1) & -alignment
}

// Swaps or moves pieces at random until they fit or the steps run out. It keeps each change that
// ends no later, since one that gains nothing often makes way for one that does. A file that a
// script wrote may get its addresses from this, so a change here would move them.
pub fn shuffled_order(pieces: [Piece]) -> List<Piece> uses nothing {
  require not pieces.is_empty()
  claim is_permutation(result, pieces)
  claim end_in_order(result) <= end_in_order(pieces)

  var order = copy pieces, end = end_of(pieces), rng = random.new(0)
  for turn in 0..max_shuffle_steps / pieces.size {
    if end <= bank_size { break }
    (from, to) = (rng.below(order.size), rng.below(order.size))
    is_swap = turn % 2 == 0
    if is_swap { order.swap(from, to) } else { move_piece(edit order, from, to) }

    new_end = end_of(order)
    if new_end <= end {
      end = new_end
    } else if is_swap {
      order.swap(from, to)
    } else {
      move_piece(edit order, to, from)
    }
  }

  order
}

fn move_piece(edit order: List<Piece>, from: Size, to: Size) {
  piece = order.remove(from)
  order.insert(to, piece)
}

// Returns an order that ends as soon as any can.
pub fn tightest_order(pieces: [Piece]) -> List<Piece> {
  require pieces.size <= max_searched
  claim is_permutation(result, pieces)
  claim none_ends_before(pieces, end_in_order(result))

  ends = soonest_ends(pieces)
  proof last_subset_has_all(pieces, pieces.size)
  proof no_order_of_all_ends_sooner(pieces, ends)
  best_order(pieces, ends, ends.size - 1)
}

fn best_order(pieces: [Piece], ends: [Int], subset: Int) -> List<Piece> {
  proved require are_soonest(pieces, ends, ends.size), 0 <= subset < ends.size
  claim is_permutation(result, members(pieces, subset, pieces.size))
  claim end_in_order(result) <= ends[subset]

  if subset == 0 { return [] }

  last = best_last(pieces, ends, subset).0
  proof member_leaves(pieces, subset, last, pieces.size)
  var order = best_order(pieces, ends, subset ^ (1 << last))
  order.push(pieces[last])
  order
}

// For each subset of the pieces, returns where its best order ends. A subset is a number with a bit
// for each piece. Ending sooner never hurts the pieces that follow, so that's all that's needed.
fn soonest_ends(pieces: [Piece]) -> List<Int> {
  require pieces.size <= max_searched
  claim are_soonest(pieces, result, result.size)

  var ends = List.filled(1 << pieces.size, 0)
  for subset in 1..ends.size {
    invariant are_soonest(pieces, ends, subset)

    spec before = ends
    ends[subset] = best_last(pieces, ends, subset).1
    prove every done in 1..=subset { is_soonest(pieces, ends, done, ends[done]) } by {
      only_smaller_subsets_matter(pieces, before, ends, done, ends[done])
    }
  }

  ends
}

// Returns which of a subset's pieces should go last, and where it then ends. `ends` has to cover
// the smaller subsets.
fn best_last(pieces: [Piece], ends: [Int], subset: Int) -> (Size, Int) {
  proved require pieces.size <= max_searched, 0 < subset < ends.size == 1 << pieces.size
  claim result.0 < pieces.size and has(subset, result.0)
  claim result.1 == end_with_last(pieces, ends, subset, result.0)
  claim every at in 0..pieces.size {
    if has(subset, at) { result.1 <= end_with_last(pieces, ends, subset, at) }
  }

  var best = (Size(0), Int.max_value()), untried = subset
  while untried != 0 {
    invariant 0 <= untried <= subset and untried & subset == untried
    invariant if untried == subset {
      best.1 == Int.max_value()
    } else {
      best.0 < pieces.size
        and has(subset, best.0)
        and best.1 == end_with_last(pieces, ends, subset, best.0)
    }

    invariant every done in 0..pieces.size {
      if has(subset, done) and not has(untried, done) {
        best.1 <= end_with_last(pieces, ends, subset, done)
      }
    }

    at = untried.trailing_zeros()
    proof bit_is_cleared(untried, at)
    untried ^= 1 << at
    end = aligned(ends[subset ^ (1 << at)], pieces[at].alignment) + pieces[at].size
    if end <= best.1 { best = (at, end) }
  }

  best
}
