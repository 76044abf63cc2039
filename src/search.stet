// Looks for a better layout of the whole cartridge, by trying changes at random from a fixed seed.
// It keeps every change that does no harm. That soon gets stuck, so each later round upsets the
// best layout so far, improves the result in the same way, and keeps it if it's no worse.
import random { Rng }
import ./cartridge { Cartridge }
import ./changes
import ./clusters { Network }
import ./draft { Draft, Score }
import ./piece { Piece }
import ./suggest

// All the rounds take about a quarter of a second for 200 pieces. Over 625 pieces get fewer rounds,
// which take under two seconds in all.
const max_rounds = 16
const round_steps_per_piece = 12_000
const max_steps = 120_000_000

// Sending pieces home only takes this long if it often needs the packer's searches.
const max_homing_steps = 15_000_000

// Drawing a change takes about as long as this many of a draft's steps.
const steps_per_try = 4

// How many groups of pieces a shake may take out of their banks.
const max_shaken_groups = 8

// Aiming for room gives up switches freely, and counts the shelf in bytes. So a large piece can
// take the place of a smaller one, which is easier to find room for.
type Aim = best_layout | room

// Returns each bank's pieces in an order that fits, or none if it found no home for some piece of a
// bank that's to go.
pub fn best_orders(cart: Cartridge, bank_count: Size) -> List<List<Piece>>? uses nothing {
  claim if result is some(orders) { orders.size == bank_count }

  network = Frozen.of(Network.of(cart))
  var best = Draft.new(network, starting_layout(cart, bank_count), bank_count), rng = random.new(0)
  round_steps = min(cart.entries.size * round_steps_per_piece, max_steps)
  improve(edit best, network, edit rng, :best_layout, until_step: round_steps)

  for round in 1..max_rounds {
    end = best.steps + round_steps
    if cart.entries.is_empty() or end > max_steps { break }
    var next = copy best
    if round % 2 == 1 and rank(best.score, :room) != rank(Score {}, :room) {
      improve(edit next, network, edit rng, :room, until_step: end - round_steps / 2)
    } else {
      shake(edit next, network, edit rng)
    }

    improve(edit next, network, edit rng, :best_layout, until_step: end)
    best.steps = next.steps
    if rank(next.score, :best_layout) <= rank(best.score, :best_layout) { best = next }
  }

  if best.score.stranded_bytes > 0 { return none }
  send_home(edit best, network)
  best.orders.map(order => best.pieces_of(order))
}

// The search never ends worse than it starts, so this makes it as good as any suggestion.
fn starting_layout(cart: Cartridge, bank_count: Size) -> Cartridge {
  var start = copy cart
  if bank_count >= cart.banks.size and suggest.suggestions(cart, 1) is [best] {
    start.move(best.names, :bank(best.bank)) catch _ { panic("a suggestion fits") }
  }

  start
}

// Lower is better. While any piece is stranded, aiming for room leaves the shelf's pieces there.
fn rank(score: Score, aim: Aim) -> (Int, Int, Int, Int, Int) {
  match aim {
    :best_layout =>
      (score.stranded_bytes, score.out_of_sight, score.shelved, score.switches, score.moved)
    :room if score.stranded_bytes > 0 => (score.stranded_bytes, -score.shelved_bytes, 0, 0, 0)
    :room => (0, score.out_of_sight, score.shelved_bytes, 0, 0)
  }
}

// Keeps each change that leaves the draft no worse.
fn improve(edit draft: Draft, network: Network, edit rng: Rng, aim: Aim, until_step: Int) {
  while draft.steps < until_step {
    // Half of the tries go to the pieces that need a bank, however few they are.
    waiting = draft.pieces_waiting()
    for turn in 0..draft.lanes.size {
      if draft.steps >= until_step { return }
      draft.steps += steps_per_try
      at = (if turn % 2 == 1 { rng.choice(waiting) } else { none }) else rng.below(draft.lanes.size)
      changes.propose(edit draft, network, edit rng, at)
      if draft.trial_score() is some(score) and rank(score, aim) <= rank(draft.score, aim) {
        is_better = rank(score, aim) < rank(draft.score, aim)
        _ = draft.keep(score, may_search: is_better and draft.steps >= draft.next_search_step)
      } else {
        draft.take_back()
      }
    }
  }
}

fn shake(edit draft: Draft, network: Network, edit rng: Rng) {
  for _ in 0..rng.between(1, max_shaken_groups) {
    changes.shelve(edit draft, network, edit rng, rng.below(draft.lanes.size))
    score = draft.trial_score() else panic("the shelf has room, and hides no read")
    _ = draft.keep(score, may_search: false)
  }
}

// Takes back each move that gains nothing, since random tries can miss one.
fn send_home(edit draft: Draft, network: Network) {
  end = draft.steps + max_homing_steps
  loop {
    moved = draft.score.moved
    for at, entry in network.entries {
      if draft.steps >= end { return }
      draft.steps += steps_per_try
      if draft.lanes[at] == entry.lane or not draft.has_lane(entry.lane) { continue }
      draft.send(at, entry.lane)
      if draft.trial_score() is some(score)
          and rank(score, :best_layout) < rank(draft.score, :best_layout) {
        _ = draft.keep(score, may_search: true)
      } else {
        draft.take_back()
      }
    }

    if draft.score.moved == moved { return }
  }
}
