// Suggests clusters to move together. It looks one move ahead, so it can miss a better layout that
// needs room to be made first.
part proofs/suggest

import ./bank { Bank }
import ./cartridge { Cartridge, Entry, Lane }
import ./clusters { Cluster, Edge, Network, has_edge }
import ./console { BankNumber, bank_size, fixed_bank }
import ./packing
import ./piece { Name, Piece }
import ./sight

// The screen waits for the suggestions, so their packing is held to about a second. Shuffles are
// counted apart, since a few dozen that failed would leave no effort for the quicker packing.
type Allowance { effort: Int = 400_000_000, shuffles: Size = 16 }

// What a move would achieve. One that mends a read or places a piece may cost switches.
pub data Gain { reads_mended: Size = 0, pieces_placed: Size = 0, switches_saved: Int = 0 }

// `names` has only the pieces that aren't in that bank already.
pub data Suggestion { names: Set<Name>, bank: BankNumber, bytes: Int, gain: Gain }

// `cluster` is a position in the list of clusters. It would gain the same in any of `banks`.
type Candidate { cluster: Size, banks: List<BankNumber>, bytes: Int, gain: Gain }

// An edge with at least one end in a cluster.
type Tie { edge: Edge, user_moves: Bool, target_moves: Bool }

// Sending these pieces to `to` would put out of sight a read that isn't so now.
spec fn would_hide(
  user: Entry,
  user_moves: Bool,
  target: Entry,
  target_moves: Bool,
  to: Lane,
) -> Bool {
  user_lane = if user_moves { to } else { user.lane }
  target_lane = if target_moves { to } else { target.lane }
  sight.reach(user_lane, target_lane, target.piece.kind) is :out_of_sight
    and sight.reach(user.lane, target.lane, target.piece.kind) is not :out_of_sight
}

spec fn Suggestion.hides_nothing(self, cart: Cartridge) -> Bool {
  every use, _ in cart.uses {
    not would_hide(
      cart.entries[use.user],
      @names.has(use.user),
      cart.entries[use.target],
      @names.has(use.target),
      :bank(@bank),
    )
  }
}

// Returns up to `count` moves that fit and help, with the best first. Each is for the cartridge as
// it is now, and none puts a read out of sight.
pub fn suggestions(cart: Cartridge, count: Size) -> List<Suggestion> {
  claim every suggestion in result { suggestion.hides_nothing(cart) }

  network = Network.of(cart)
  groups = network.clusters()
  var chosen = List<Suggestion>(), left = Allowance {}
  for candidate in ranked_candidates(cart, network, groups) {
    if chosen.size == count { break }
    cluster = groups[candidate.cluster]
    bank = candidate.banks.first_where(number => {
      fits(cart.banks[number], pieces_arriving(network, cluster, number), edit left)
    }) else continue

    arriving = pieces_arriving(network, cluster, bank)
    names = Set.of(arriving.map(piece => piece.name))
    prove every entry in network.entries {
      names.has(entry.piece.name) == arriving.any(piece => piece.name == entry.piece.name)
    }

    is_repeat = chosen.any(earlier => earlier.bank == bank and earlier.names.has_any(names))
    if not is_repeat {
      suggestion = Suggestion { names, bank, bytes: candidate.bytes, gain: candidate.gain }
      proof positions_stand_for_names(cart, network, cluster.members, suggestion)
      chosen.push(suggestion)
    }
  }

  chosen
}

// Once the effort is spent, it only finds room in a bank's free bytes.
fn fits(layout: Bank, arriving: [Piece], edit left: Allowance) -> Bool {
  if layout.has_room_after(arriving) { return true }
  if left.effort <= 0 { return false }

  pieces = layout.pieces + arriving
  may_shuffle = pieces.size > packing.max_searched and left.shuffles > 0
  if may_shuffle { left.shuffles -= 1 }
  left.effort -= packing.effort(pieces.size)
  _ = Bank.packed(pieces, may_shuffle) catch _ { return false }
  true
}

fn pieces_arriving(network: Network, cluster: Cluster, bank: BankNumber) -> List<Piece> {
  proved require network.entries.all_distinct(entry => entry.piece.name)
  claim every at, entry in network.entries {
    result.any(piece => piece.name == entry.piece.name)
      == (cluster.members.has(at) and entry.lane != :bank(bank))
  }

  var pieces = List<Piece>()
  for member in cluster.members {
    if network.entries[member].lane != :bank(bank) { pieces.push(network.entries[member].piece) }
  }

  pieces
}

// These have room by their sizes alone, but padding may still rule one out.
fn ranked_candidates(cart: Cartridge, network: Network, groups: [Cluster]) -> List<Candidate> {
  claim every each in result { each.is_safe(network, groups) }

  room = cart.banks.map(bank => bank_size - bank.usage().used)
  roomiest_first =
    List.filled_by(room.size, number => BankNumber(number)).sorted_by(number => -room[number])
  var candidates = List<Candidate>()
  for at, cluster in groups {
    invariant every each in candidates { each.is_safe(network, groups) }

    ties = ties_of(network, cluster)
    var tied = banks_at_ends(network, ties)
    tied.add(fixed_bank)
    for bank in tied {
      bytes = bytes_arriving(network, cluster, bank)
      if bytes > room[bank] { continue }
      if gain_from(network, cluster, ties, :bank(bank)) is some(gain) and gain.is_worth_having() {
        candidates.push(Candidate { cluster: at, banks: [bank], bytes, gain })
      }
    }

    // The other banks are all alike to this cluster, so they share one candidate.
    roomiest = roomiest_first.first_where(bank => not tied.has(bank)) else continue
    gain = gain_from(network, cluster, ties, :bank(roomiest)) else continue
    if cluster.bytes > room[roomiest] or not gain.is_worth_having() { continue }
    banks = roomiest_first.filter(bank => cluster.bytes <= room[bank] and not tied.has(bank))
    prove every bank in banks { hides_no_edge(network, cluster.members, :bank(bank)) } by {
      untied_banks_are_alike(network, cluster.members, ties, roomiest, bank)
    }

    candidates.push(Candidate { cluster: at, banks, bytes: cluster.bytes, gain })
  }

  // Room in the fixed bank is the scarcest, so that loses a tie.
  candidates.sorted_by(each => {
    (
      -each.gain.reads_mended,
      -each.gain.pieces_placed,
      -each.gain.switches_saved,
      each.banks[0] == fixed_bank,
      each.bytes,
    )
  })
}

fn bytes_arriving(network: Network, cluster: Cluster, bank: BankNumber) -> Int {
  cluster.members.sum(member => {
    entry = network.entries[member]
    if entry.lane == :bank(bank) { 0 } else { entry.piece.size }
  })
}

fn Gain.is_worth_having(self) -> Bool {
  @reads_mended > 0 or @pieces_placed > 0 or @switches_saved > 0
}

fn ties_of(network: Network, cluster: Cluster) -> List<Tie> {
  claim has_every_tie(network, cluster.members, result)

  members = Set.of(cluster.members)
  var ties = List<Tie>()
  for at, member in cluster.members {
    invariant every done in cluster.members[..at] {
      done < network.edges_at.size
        and has_ties_for(ties, cluster.members, done, network.edges_at[done])
    }

    for seen, edge in network.edges_at[member] {
      invariant every done in cluster.members[..at] {
        has_ties_for(ties, cluster.members, done, network.edges_at[done])
      }

      invariant has_ties_for(ties, cluster.members, member, network.edges_at[member][..seen])

      // An edge inside the cluster is met at both ends, and is taken at its user's.
      user_moves = members.has(edge.user)
      if member == edge.user or not user_moves {
        ties.push(Tie { edge, user_moves, target_moves: members.has(edge.target) })
      }
    }
  }

  ties
}

fn banks_at_ends(network: Network, ties: [Tie]) -> Set<BankNumber> {
  claim every bank: BankNumber { result.has(bank) or not is_tied_to(network, ties, bank) }

  var banks = Set<BankNumber>()
  for tie in ties {
    for end in [tie.edge.user, tie.edge.target] {
      if network.entries[end].lane is :bank(number) { banks.add(number) }
    }
  }

  banks
}

// Returns none if the move would put any read out of sight, however many others it mends.
fn gain_from(network: Network, cluster: Cluster, ties: [Tie], to: Lane) -> Gain? {
  proved require has_every_tie(network, cluster.members, ties)
  claim if result is not none { hides_no_edge(network, cluster.members, to) }

  var gain = Gain { pieces_placed: cluster.members.count(at => network.entries[at].lane is :shelf) }
  for tie in ties {
    user = network.entries[tie.edge.user]
    target = network.entries[tie.edge.target]
    before = sight.reach(user.lane, target.lane, target.piece.kind)
    after = sight.reach(
      if tie.user_moves { to } else { user.lane },
      if tie.target_moves { to } else { target.lane },
      target.piece.kind,
    )

    if after is :out_of_sight and before is not :out_of_sight { return none }
    if before is :out_of_sight and after is not :out_of_sight { gain.reads_mended += 1 }
    gain.switches_saved += before.switches_per_frame(tie.edge.rate)
      - after.switches_per_frame(tie.edge.rate)
  }

  gain
}
