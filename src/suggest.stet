// Suggests clusters to move together. It looks one move ahead, so it can miss a better layout that
// needs room to be made first.
import ./bank { Bank }
import ./cartridge { Cartridge, Lane }
import ./clusters { Cluster, Edge, Network }
import ./console { BankNumber, bank_size, fixed_bank }
import ./piece { Name }
import ./sight

// What a move would achieve. One that mends a read or places a piece may cost switches.
pub data Gain { reads_mended: Size = 0, pieces_placed: Size = 0, switches_saved: Int = 0 }

// `names` has only the pieces that aren't in that bank already.
pub data Suggestion { names: Set<Name>, bank: BankNumber, bytes: Int, gain: Gain }

// `cluster` is a position in the list of clusters.
type Candidate { cluster: Size, bank: BankNumber, bytes: Int, gain: Gain }

// An edge with at least one end in a cluster.
type Tie { edge: Edge, user_moves: Bool, target_moves: Bool }

// Returns up to `count` moves that fit and help, with the best first. Each is for the cartridge as
// it is now, and none puts a read out of sight.
pub fn suggestions(cart: Cartridge, count: Size) -> List<Suggestion> {
  network = Network.of(cart)
  groups = network.clusters()
  var chosen = List<Suggestion>()
  for candidate in ranked_candidates(cart, network, groups) {
    if chosen.size == count { break }
    bank = candidate.bank
    arriving = groups[candidate.cluster].members
      .filter(at => network.entries[at].lane != :bank(bank))
      .map(at => network.entries[at].piece)
    names = Set.of(arriving.map(piece => piece.name))

    is_repeat = chosen.any(earlier => earlier.bank == bank and earlier.names.has_any(names))
    if not is_repeat and Bank.packed(cart.banks[bank].pieces + arriving) is not none {
      chosen.push(Suggestion { names, bank, bytes: candidate.bytes, gain: candidate.gain })
    }
  }

  chosen
}

// These have room by their sizes alone, but padding may still rule one out.
fn ranked_candidates(cart: Cartridge, network: Network, groups: [Cluster]) -> List<Candidate> {
  room = cart.banks.map(bank => bank_size - bank.usage().used)
  roomiest = 1 + (room[1..].find_max_by(bytes => bytes) else panic("there's a switchable bank"))
  var candidates = List<Candidate>()
  for at, cluster in groups {
    ties = ties_of(network, cluster)
    var banks = banks_at_ends(network, ties)
    banks.extend([BankNumber(roomiest), fixed_bank])
    for bank in banks {
      bytes = cluster.members.sum(member => {
        entry = network.entries[member]
        if entry.lane == :bank(bank) { 0 } else { entry.piece.size }
      })

      if bytes > room[bank] { continue }
      if gain_from(network, cluster, ties, :bank(bank)) is some(gain) and gain.is_worth_having() {
        candidates.push(Candidate { cluster: at, bank, bytes, gain })
      }
    }
  }

  // Room in the fixed bank is the scarcest, so that loses a tie.
  candidates.sorted_by(each => {
    (
      -each.gain.reads_mended,
      -each.gain.pieces_placed,
      -each.gain.switches_saved,
      each.bank == fixed_bank,
      each.bytes,
    )
  })
}

fn Gain.is_worth_having(self) -> Bool {
  @reads_mended > 0 or @pieces_placed > 0 or @switches_saved > 0
}

fn ties_of(network: Network, cluster: Cluster) -> List<Tie> {
  members = Set.of(cluster.members)
  var ties = List<Tie>()
  for member in cluster.members {
    for edge in network.edges_at[member] {
      // An edge inside the cluster is met at both ends, and is taken at its user's.
      user_moves = members.has(edge.user)
      if member == edge.user or not user_moves {
        ties.push(Tie { edge, user_moves, target_moves: members.has(edge.target) })
      }
    }
  }

  ties
}

fn banks_at_ends(network: Network, ties: [Tie]) -> Set<BankNumber> {
  var banks = Set<BankNumber>()
  for tie in ties {
    for end in [tie.edge.user, tie.edge.target] {
      if network.entries[end].lane is :bank(number) { banks.add(number) }
    }
  }

  banks
}

// Returns none if the move would put any read out of sight, however many others it mends.
fn gain_from(network: Network, cluster: Cluster, ties: [Tie], to: Lane) -> Gain? {
  var gain = Gain { pieces_placed: cluster.members.count(at => network.entries[at].lane is :shelf) }
  for tie in ties {
    user = network.entries[tie.edge.user]
    target = network.entries[tie.edge.target]
    before = sight.reach(user.lane, target.lane, target.piece.kind)
    after = sight.reach(
      if tie.user_moves { to } else { user.lane },
      if tie.target_moves { to } else { target.lane },
      target.piece.kind,
    )

    if after is :out_of_sight and before is not :out_of_sight { return none }
    if before is :out_of_sight and after is not :out_of_sight { gain.reads_mended += 1 }
    gain.switches_saved += before.switches_per_frame(tie.edge.rate)
      - after.switches_per_frame(tie.edge.rate)
  }

  gain
}
