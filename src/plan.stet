// A new layout for the whole cartridge. A search proposes it, and this module decides whether it
// may be offered. A Plan can only be made here, so its claims hold whatever the search does.
import ./cartridge { Cartridge, Entry, Lane, min_banks }
import ./console { BankNumber, bank_size, max_banks }
import ./packing
import ./piece { Name, Piece }
import ./search
import ./version { Version }

pub data Move { name: Name, from: Lane, to: Lane }

// `after` is both what the preview shows and what the user gets by taking the plan.
pub type Plan {
  pub readonly before: Frozen<Version>,
  pub readonly after: Frozen<Version>,
  pub readonly moves: List<Move>,
}
  claim has_the_same_pieces(@before.cart, @after.cart)
  // No pinned piece moves, and none is sent to the shelf.
  claim every name, was in @before.cart.entries {
    lane = @after.cart.entries[name].lane
    if was.is_pinned or lane is :shelf { lane == was.lane }
  }
  // No read goes out of sight that isn't so now.
  claim every use in @after.report.out_of_sight { @before.report.out_of_sight.has(use) }
  claim @after.cart.banks.size < @before.cart.banks.size or is_better(@after, @before)
  // The list has every piece that changes lanes once, with both of them, and nothing else.
  claim @moves.all_distinct(move => move.name)
  claim every move: Move {
    @moves.has(move)
      == (move.from != move.to
        and @before.cart.entries.get(move.name)?.lane == move.from
        and @after.cart.entries.get(move.name)?.lane == move.to)
  }

// No piece or use is lost, added or altered. Only their lanes may differ.
spec fn has_the_same_pieces(before: Cartridge, after: Cartridge) -> Bool {
  identical(after.uses, before.uses)
    and every name: Name { after.entries.has(name) == before.entries.has(name) }
    and every name, was in before.entries {
      after.entries.get(name) is some(now)
        and now.piece == was.piece
        and now.is_pinned == was.is_pinned
    }
}

spec fn is_better(this: Version, that: Version) -> Bool {
  reads = this.report.out_of_sight.size - that.report.out_of_sight.size
  shelved = this.cart.pieces_in(:shelf).size - that.cart.pieces_in(:shelf).size
  if reads != 0 { return reads < 0 }
  if shelved != 0 { shelved < 0 } else { this.report.switches < that.report.switches }
}

// A plan for this many banks is out of the question if this returns a piece.
pub fn pinned_beyond(cart: Cartridge, bank_count: Size) -> Entry? {
  cart.entries.values().first_where(entry => {
    entry.is_pinned and entry.lane is :bank(number) and number >= bank_count
  })
}

// Returns none if no better layout was found, or with fewer banks, none at all.
pub fn find(before: Frozen<Version>, bank_count: Size) -> Plan? uses nothing {
  require min_banks <= bank_count <= max_banks
  claim if result is some(plan) {
    identical(plan.before, before) and plan.after.cart.banks.size == bank_count
  }

  Plan.of(before, try search.best_orders(before.cart, bank_count))
}

// `orders` lists the pieces of each bank that there would be, in an order that fits. Returns none
// if that's no better, unless it has fewer banks.
fn Plan.of(before: Frozen<Version>, orders: [List<Piece>]) -> Plan? {
  claim if result is some(plan) {
    identical(plan.before, before) and plan.after.cart.banks.size == orders.size
  }

  cart = rearranged(before.cart, orders) catch _ { panic("the search's orders fit") }
  after = Frozen.of(Version.new(cart))
  if not keeps_the_rules(before, after) { panic("the search keeps a plan's rules") }

  has_fewer_banks = after.cart.banks.size < before.cart.banks.size
  if not has_fewer_banks and faults(after) >= faults(before) { return none }
  Plan { before, after, moves: moves_between(before.cart, after.cart) }
}

// The better of two layouts has the lower result.
fn faults(layout: Version) -> (Size, Size, Int) {
  (layout.report.out_of_sight.size, layout.pieces_in(:shelf).size, layout.report.switches)
}

fn keeps_the_rules(before: Version, after: Version) -> Bool {
  hidden = Set.of(before.report.out_of_sight)
  after.report.out_of_sight.all(use => hidden.has(use))
    and before.cart.entries.all((name, was) => may_go(was, after.cart.entries[name].lane))
}

fn may_go(entry: Entry, to: Lane) -> Bool {
  to == entry.lane or (not entry.is_pinned and to is not :shelf)
}

// The pieces that are bound for one bank are listed together, by name.
fn moves_between(before: Cartridge, after: Cartridge) -> List<Move> {
  before.entries
    .map((name, was) => Move { name, from: was.lane, to: after.entries[name].lane })
    .filter(move => move.from != move.to)
    .sorted_by(move => (if move.to is :bank(number) { Int(number) } else { -1 }, move.name[..]))
}

// Pieces may be trading places, so every bank that changes is emptied before any is filled.
fn rearranged(cart: Cartridge, orders: [List<Piece>]) -> Cartridge {
  claim if succeeds {
    has_the_same_pieces(cart, result) and result.banks.size == orders.size
  }

  var next = copy cart, leaving = Set<Name>(), refills = List<(BankNumber, Set<Name>)>()
  while next.banks.size < orders.size { next.add_bank() }
  for number, layout in next.banks {
    order = if number < orders.size { steadiest_order(layout.pieces, orders[number]) } else { [] }
    if order == layout.pieces { continue }
    leaving.extend(layout.pieces.map(piece => piece.name))
    refills.push((BankNumber(number), Set.of(order.map(piece => piece.name))))
  }

  next.move(leaving, :shelf)
  for (number, names) in refills { next.move(names, :bank(number)) }
  while next.banks.size > orders.size { next.remove_last_bank() }
  next
}

// As in a move, the pieces that stay keep their order and the others follow, if they fit that way.
fn steadiest_order(held: [Piece], proposed: [Piece]) -> List<Piece> {
  (had, will_have) = (Set.of(held), Set.of(proposed))
  steady = held.filter(piece => will_have.has(piece)) + proposed.filter(piece => not had.has(piece))
  if packing.end_of(steady) <= bank_size { steady } else { proposed }
}
