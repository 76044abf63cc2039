// Chooses an order for a bank's pieces that needs little padding. It's only a heuristic, and a bad
// order can only waste room, since the bank works out the offsets itself.
import ./piece { Name, Piece }

// Unused bytes between two pieces.
type Gap { start: Int, end: Int }

// A bank that's being filled, and has no upper end.
type Space { gaps: List<Gap> = [], end: Int = 0 }

pub fn tight_order(pieces: [Piece]) -> List<Piece> {
  claim is_permutation(result, pieces)

  first_fit_order(hardest_first(pieces))
}

// So packing a bank again, as opening a file does, finds no order that it hasn't already tried.
pub proof fn given_order_is_ignored(pieces: [Piece], shuffled: [Piece]) {
  require is_permutation(shuffled, pieces)
  claim if tight_order(pieces) returns first {
    if tight_order(shuffled) returns second { first == second }
  }

  sorting_ignores_order(pieces, shuffled)
}

proof fn sorting_ignores_order(pieces: [Piece], shuffled: [Piece]) {
  require is_permutation(shuffled, pieces), pieces.size <= 1 << 48
  claim hardest_first(pieces) == hardest_first(shuffled)
}

fn hardest_first(pieces: [Piece]) -> List<Piece> { pieces.sorted_by(piece => hardness(piece)) }

// The strictest alignments go first, and the other pieces fill the gaps that those leave. Among
// equals, the piece that would leave the largest gap goes last, where nothing may have to follow
// it. Every field is in the key, so that two different pieces never tie.
fn hardness(piece: Piece) -> (Int, Int, Int, Str, Bool) {
  (-piece.alignment, gap_after(piece), -piece.size, piece.name[..], piece.kind is :data)
}

fn first_fit_order(pieces: [Piece]) -> List<Piece> {
  var offsets = Map<Name, Int>(), space = Space {}
  for piece in pieces { offsets[piece.name] = space.allocate(piece) }
  pieces.sorted_by(piece => offsets[piece.name])
}

fn gap_after(piece: Piece) -> Int { piece.size.round_up(piece.alignment) - piece.size }

fn Gap.has_room_for(self, piece: Piece) -> Bool {
  @start.round_up(piece.alignment) + piece.size <= @end
}

// Takes the lowest offset that has room for the piece.
fn Space.allocate(edit self, piece: Piece) -> Int {
  at = @gaps.find_where(gap => gap.has_room_for(piece)) else return @allocate_at_end(piece)
  gap = @gaps.remove(at)
  offset = gap.start.round_up(piece.alignment)
  @insert_gap(at, Gap { start: offset + piece.size, end: gap.end })
  @insert_gap(at, Gap { start: gap.start, end: offset })
  offset
}

fn Space.allocate_at_end(edit self, piece: Piece) -> Int {
  offset = @end.round_up(piece.alignment)
  @insert_gap(@gaps.size, Gap { start: @end, end: offset })
  @end = offset + piece.size
  offset
}

fn Space.insert_gap(edit self, at: Size, gap: Gap) {
  if gap.start < gap.end { @gaps.insert(at, gap) }
}
