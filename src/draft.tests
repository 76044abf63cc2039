import random
import ./drawn
import ./helpers { block, cartridge_with, routine, routines }

fn draft_of(cart: Cartridge, bank_count: Size) -> Draft {
  Draft.new(Frozen.of(Network.of(cart)), cart, bank_count)
}

// Lays the draft out for real, which fails if an order doesn't fit.
fn Draft.laid_out(self, cart: Cartridge) -> Cartridge {
  var next = copy cart
  next.move(Set.of(cart.entries.keys()), :shelf)
  for number, order in @orders {
    expect Bank.in_order(@pieces_of(order)) is not none
    next.move(Set.of(@pieces_of(order).map(piece => piece.name)), :bank(BankNumber(number)))
  }

  next
}

fn score_of(before: Cartridge, after: Cartridge) -> Score {
  report = sight.report(after)
  shelf = after.pieces_in(:shelf)
  shelved = shelf.filter(piece => before.entries[piece.name].lane is :shelf)
  Score {
    stranded_bytes: shelf.sum(piece => piece.size) - shelved.sum(piece => piece.size),
    out_of_sight: report.out_of_sight.size,
    shelved: shelved.size,
    shelved_bytes: shelved.sum(piece => piece.size),
    switches: report.switches,
    moved: before.entries.count((name, entry) => after.entries[name].lane != entry.lane),
  }
}

test "after any trials, a draft fits, has its layout's score and hides no new read" (seed: u64) {
  cart = each(drawn.from_seed(seed, max_banks: 7), drawn.padded_from_seed(seed))
  if cart.entries.is_empty() { return }
  var rng = random.new(seed)
  var draft = draft_of(cart, rng.between(2, cart.banks.size))
  for _ in 0..100 {
    for _ in 0..rng.between(1, 3) {
      (at, column) = (rng.below(cart.entries.size), rng.below(draft.orders.size + 1))
      to: Lane = if column < draft.orders.size { :bank(BankNumber(column)) } else { :shelf }
      if draft.can_send(at) and to != draft.lanes[at] { draft.send(at, to) }
    }

    if draft.trial_score() is some(score) {
      _ = draft.keep(score, may_search: rng.below(2) == 0)
    } else {
      draft.take_back()
    }
  }

  after = draft.laid_out(cart)
  expect draft.score == score_of(cart, after)
  expect draft.lanes == cart.entries.keys().map(name => after.entries[name].lane)
  expect sight.report(after).out_of_sight.all(use => sight.report(cart).out_of_sight.has(use))
}

test "a draft's quick order is the packer's" (seed: u64) {
  cart = drawn.from_seed(seed)
  var draft = draft_of(cart, cart.banks.size)
  for order in copy draft.orders {
    tight = packing.tight_order(draft.pieces_of(order))
    expect draft.quick_order(order).map(quick => draft.pieces_of(quick))
      == Bank.in_order(tight)?.pieces
  }
}

test "a piece that only fits in a searched order is kept only if it may search" {
  held = routines(0, 15) + [block("sprites", 2700, 256)]
  cart = cartridge_with(
    [(block("tiles", 1600, 256), Lane.shelf)] + held.map(piece => (piece, Lane.bank(1)))
  )
  may_search = each(false, true)
  var draft = draft_of(cart, 2)
  draft.send(0, :bank(1))
  score = draft.trial_score() else panic("it has the bytes")
  expect draft.keep(score, may_search) == may_search
  expect draft.score == score_of(cart, draft.laid_out(cart)) and draft.sent.is_empty()
}
