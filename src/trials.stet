// Makes up the trials of a search. A trial sends a group of pieces to a bank, and sends
// others out of that bank to make room.
import random { Rng }
import ./cartridge { Lane, max_rate }
import ./console { BankNumber, bank_size, fixed_bank }
import ./draft { Draft }

// How many pieces it asks to leave a crowded bank, before it gives up on a trial.
const max_evictions = 8

// A group of this many takes on only the pieces that have to follow it. A larger one is slow to
// try, and seldom helps.
const max_chosen_pieces = 32

// Sends the piece somewhere. The trial may still be one that the draft can't keep.
pub fn propose(edit draft: Draft, edit rng: Rng, at: Size) {
  from = draft.lanes[at]
  :bank(to) = likely_lane(draft, edit rng, at) else return
  if from == :bank(to) or not draft.can_send(at) { return }
  if from is :bank(own) and draft.network.entries[at].lane == :bank(to) and rng.below(8) == 0 {
    return trade_banks(edit draft, own, to)
  }

  may_crowd = rng.below(2) == 0
  if not send_group(edit draft, edit rng, at, :bank(to), may_crowd) { return }

  // A bank that has the bytes may still lack an aligned place.
  if may_crowd and rng.below(4) == 0 { evict(edit draft, edit rng, to, from) }
  for _ in 0..max_evictions {
    crowded = draft.overfull_bank() else return
    evict(edit draft, edit rng, crowded, if crowded == to { from } else { :bank(to) })
  }
}

// Takes the piece out of its bank, perhaps with others.
pub fn shelve(edit draft: Draft, edit rng: Rng, at: Size) {
  if draft.lanes[at] is :shelf or not draft.can_send(at) { return }
  _ = send_group(edit draft, edit rng, at, :shelf, may_crowd: false)
}

// The lane of a piece that this one uses or is used by, its home, the fixed bank or any bank.
fn likely_lane(draft: Draft, edit rng: Rng, at: Size) -> Lane {
  edges = draft.network.edges_at[at]
  match rng.below(8) {
    0..=2 if not edges.is_empty() => draft.trial_lanes[edges[rng.below(edges.size)].other_end(at)]
    3 if draft.has_lane(draft.network.entries[at].lane) => draft.network.entries[at].lane
    4 => :bank(fixed_bank)
    else => :bank(BankNumber(rng.below(draft.orders.size)))
  }
}

// If two switchable banks trade all their pieces, the switches stay the same, and fewer pieces may
// be away from home.
fn trade_banks(edit draft: Draft, first: BankNumber, second: BankNumber) {
  for (from, to) in [(first, second), (second, first)] {
    for at in copy draft.orders[from] {
      if draft.can_send(at) { draft.send(at, :bank(to)) }
    }
  }
}

// `vacated` is a lane that the trial has made room in.
fn evict(edit draft: Draft, edit rng: Rng, bank: BankNumber, vacated: Lane) {
  draft.steps += 1
  at = rng.choice(draft.orders[bank]) else return
  to = if rng.below(2) == 0 { vacated } else { likely_lane(draft, edit rng, at) }
  if to == :bank(bank) or not draft.can_send(at) { return }
  may_crowd = rng.below(8) == 0
  _ = send_group(edit draft, edit rng, at, to, may_crowd)
}

// Sends a piece with those that have to follow it to keep their reads in sight, and perhaps with
// those that it would otherwise cost the most switches to leave. If they can't all go, none does.
fn send_group(edit draft: Draft, edit rng: Rng, first: Size, to: Lane, may_crowd: Bool) -> Bool {
  network = copy draft.network  // It's frozen, so this shares it, and the loop can edit the draft.
  min_rate = match rng.below(3) {
    0 => 0
    1 => rng.choice(network.edges_at[first])?.rate else 0
    else => max_rate + 1
  }

  max_bytes = if to is :bank(number) and not may_crowd { draft.room[number] } else { bank_size }
  start = draft.sent.size
  var turn = start, bytes = Int(network.entries[first].piece.size)
  draft.send(first, to)
  while turn < draft.sent.size and bytes <= max_bytes {
    at = draft.sent[turn]
    turn += 1
    draft.steps += network.edges_at[at].size
    for edge in network.edges_at[at] {
      other = edge.other_end(at)
      if draft.trial_lanes[other] == to { continue }
      is_chosen = edge.rate >= min_rate and draft.sent.size - start < max_chosen_pieces
      follows = match draft.trial_reach(edge) {
        :direct => false
        :switched | :undecided => is_chosen and draft.lanes[other] == draft.lanes[at]
        :out_of_sight => is_chosen or not draft.was_out_of_sight(edge)
      }

      if follows and draft.can_send(other) {
        draft.send(other, to)
        bytes += network.entries[other].piece.size
      }
    }
  }

  if bytes > max_bytes { draft.take_back(start) }
  bytes <= max_bytes
}
