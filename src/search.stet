// Looks for a better layout of the whole cartridge, by trying changes at random from a fixed seed.
import random { Rng }
import ./cartridge { Cartridge }
import ./changes
import ./clusters { Network }
import ./draft { Draft, Score }
import ./piece { Piece }
import ./suggest

const steps_per_piece = 20_000
const max_steps = 200_000_000

// Drawing a change takes about as long as this many of a draft's steps.
const steps_per_try = 4

// Returns each bank's pieces in an order that fits, or none if it found no home for some piece of a
// bank that's to go.
pub fn best_orders(cart: Cartridge, bank_count: Size) -> List<List<Piece>>? uses nothing {
  network = Frozen.of(Network.of(cart))
  var draft = Draft.new(network, starting_layout(cart, bank_count), bank_count), rng = random.new(0)
  descend(edit draft, network, edit rng, min(cart.entries.size * steps_per_piece, max_steps))
  if draft.score.stranded_bytes > 0 { return none }
  draft.orders.map(order => draft.pieces_of(order))
}

// The search never ends worse than it starts, so this makes it as good as any suggestion.
fn starting_layout(cart: Cartridge, bank_count: Size) -> Cartridge {
  var start = copy cart
  if bank_count >= cart.banks.size and suggest.suggestions(cart, 1) is [best] {
    start.move(best.names, :bank(best.bank))
  }

  start
}

// Keeps each change that leaves the draft no worse.
fn descend(edit draft: Draft, network: Network, edit rng: Rng, steps: Int) {
  end = draft.steps + steps
  while draft.steps < end {
    draft.steps += steps_per_try
    at = rng.below(draft.lanes.size)
    changes.propose(edit draft, network, edit rng, at)
    if draft.trial_score() is some(score) and rank(score) <= rank(draft.score) {
      _ = draft.keep(score, may_search: false)
    } else {
      draft.take_back()
    }
  }
}

// Lower is better.
fn rank(score: Score) -> (Int, Int, Int, Int, Int) {
  (score.stranded_bytes, score.out_of_sight, score.shelved, score.switches, score.moved)
}
