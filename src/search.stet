// Looks for a better layout of the whole cartridge, by random trials from a fixed seed.
// It keeps every trial that does no harm. That soon gets stuck, so each later round upsets the
// best layout so far, improves the result in the same way, and keeps it if it's no worse.
import random { Rng }
import ./cartridge { Cartridge }
import ./trials
import ./clusters { Network }
import ./draft { Draft, Score }
import ./piece { Piece }
import ./suggest

// All the rounds take about a quarter of a second for 200 pieces. Over 625 pieces get fewer rounds,
// which take under two seconds in all.
const max_rounds = 16
const round_steps_per_piece = 12_000
const max_steps = 120_000_000

// Sending pieces home only takes this long if it often needs the packer's searches.
const max_homing_steps = 15_000_000

// Drawing a trial takes about as long as this many of a draft's steps.
const steps_per_trial = 4

// How many groups of pieces a shake may take out of their banks.
const max_shaken_groups = 8

// Aiming for room gives up switches freely, and counts the shelf in bytes. So a large piece can
// take the place of a smaller one, which is easier to find room for.
type Aim = best_layout | room

// Returns each bank's pieces in an order that fits, or none if it found no home for some piece of a
// bank that's to go.
pub fn best_orders(cart: Cartridge, bank_count: Size) -> List<List<Piece>>? uses nothing {
  claim if result is some(orders) { orders.size == bank_count }

  // Opening a file again can change the order of a cartridge's pieces, which mustn't change its
  // plan.
  sorted = cart.sorted_by_name()
  network = Frozen.of(Network.of(sorted))
  var rng = random.new(0)
  var best = best_of_rounds(Draft.new(network, sorted, bank_count), edit rng)

  // The suggestions are thorough where random trials aren't, so the first can beat the whole
  // search. They break ties by the pieces' order, so the sorted cartridge's is used if it's as
  // good.
  if bank_count >= cart.banks.size {
    shown = Draft.new(network, after_suggestion(cart), bank_count)
    if is_better(shown.score, best.score) {
      best = Draft.new(network, after_suggestion(sorted), bank_count)
      if is_better(shown.score, best.score) { best = shown }
      improve(edit best, edit rng, :best_layout, until_step: round_steps(best) / 4)
    }
  }

  if best.score.stranded_bytes > 0 { return none }
  send_home(edit best)
  best.orders.map(order => best.pieces_of(order))
}

fn round_steps(draft: Draft) -> Int { min(draft.lanes.size * round_steps_per_piece, max_steps) }

fn best_of_rounds(take start: Draft, edit rng: Rng) -> Draft {
  steps = round_steps(start)
  var best = start
  improve(edit best, edit rng, :best_layout, until_step: steps)
  for round in 1..max_rounds {
    end = best.steps + steps
    if best.lanes.is_empty() or end > max_steps { break }
    var next = copy best
    if round % 2 == 1 and rank(best.score, :room) != rank(Score {}, :room) {
      improve(edit next, edit rng, :room, until_step: end - steps / 2)
    } else {
      shake(edit next, edit rng)
    }

    improve(edit next, edit rng, :best_layout, until_step: end)
    if is_better(best.score, next.score) { best.steps = next.steps } else { best = next }
  }

  best
}

fn after_suggestion(cart: Cartridge) -> Cartridge {
  var moved = copy cart
  if suggest.suggestions(cart, 1) is [best] {
    moved.move(best.names, :bank(best.bank)) catch _ { panic("a suggestion fits") }
  }

  moved
}

fn is_better(this: Score, that: Score) -> Bool {
  rank(this, :best_layout) < rank(that, :best_layout)
}

// Lower is better. While any piece is stranded, aiming for room leaves the shelf's pieces there.
fn rank(score: Score, aim: Aim) -> (Int, Int, Int, Int, Int) {
  match aim {
    :best_layout =>
      (score.stranded_bytes, score.out_of_sight, score.shelved, score.switches, score.moved)
    :room if score.stranded_bytes > 0 => (score.stranded_bytes, -score.shelved_bytes, 0, 0, 0)
    :room => (0, score.out_of_sight, score.shelved_bytes, 0, 0)
  }
}

// Keeps each trial that leaves the draft no worse.
fn improve(edit draft: Draft, edit rng: Rng, aim: Aim, until_step: Int) {
  while draft.steps < until_step {
    // Half of the trials go to the pieces that need a bank, however few they are.
    waiting = draft.pieces_waiting()
    for turn in 0..draft.lanes.size {
      if draft.steps >= until_step { return }
      draft.steps += steps_per_trial
      at = (if turn % 2 == 1 { rng.choice(waiting) } else { none }) else rng.below(draft.lanes.size)
      trials.propose(edit draft, edit rng, at)
      if draft.trial_score() is some(score) and rank(score, aim) <= rank(draft.score, aim) {
        is_gain = rank(score, aim) < rank(draft.score, aim)
        _ = draft.keep(score, may_search: is_gain and draft.steps >= draft.next_search_step)
      } else {
        draft.take_back()
      }
    }
  }
}

fn shake(edit draft: Draft, edit rng: Rng) {
  for _ in 0..rng.between(1, max_shaken_groups) {
    trials.shelve(edit draft, edit rng, rng.below(draft.lanes.size))
    score = draft.trial_score() else panic("the shelf has room, and hides no read")
    _ = draft.keep(score, may_search: false)
  }
}

// Takes back each move that gains nothing, since random trials can miss one.
fn send_home(edit draft: Draft) {
  network = copy draft.network  // It's frozen, so this shares it, and the loop can edit the draft.
  end = draft.steps + max_homing_steps
  loop {
    moved = draft.score.moved
    for at, entry in network.entries {
      if draft.steps >= end { return }
      draft.steps += steps_per_trial
      if draft.lanes[at] == entry.lane or not draft.has_lane(entry.lane) { continue }
      draft.send(at, entry.lane)
      if draft.trial_score() is some(score) and is_better(score, draft.score) {
        _ = draft.keep(score, may_search: true)
      } else {
        draft.take_back()
      }
    }

    if draft.score.moved == moved { return }
  }
}
