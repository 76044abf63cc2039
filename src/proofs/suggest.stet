// Why a suggestion puts no read out of sight. Every use with an end in the cluster has a tie, a
// move is dropped if it would hide a tie's read, and the other uses stay as they are.
part of suggest

// The same, for pieces that are known by their positions in the network.
spec fn hides_no_edge(network: Network, members: [Size], lane: Lane) -> Bool {
  every from, user in network.entries {
    every to, target in network.entries {
      if are_joined(network, from, to) {
        not would_hide(user, members.has(from), target, members.has(to), lane)
      }
    }
  }
}

spec fn are_joined(network: Network, from: Int, to: Int) -> Bool {
  0 <= from < network.edges_at.size
    and 0 <= to < network.edges_at.size
    and has_edge(network.edges_at[from], from, to)
    and has_edge(network.edges_at[to], from, to)
}

spec fn Candidate.is_safe(self, network: Network, groups: [Cluster]) -> Bool {
  @cluster < groups.size and every bank in @banks {
    hides_no_edge(network, groups[@cluster].members, :bank(bank))
  }
}

spec fn is_tied_to(network: Network, ties: [Tie], bank: BankNumber) -> Bool {
  any tie in ties {
    network.entries.get(tie.edge.user)?.lane == :bank(bank)
      or network.entries.get(tie.edge.target)?.lane == :bank(bank)
  }
}

// A cluster that can go to a switchable bank that it has no tie to can go to any bank.
proof fn untied_banks_are_alike(
  network: Network,
  members: [Size],
  ties: [Tie],
  untied: BankNumber,
  other: BankNumber,
) {
  require has_every_tie(network, members, ties), hides_no_edge(network, members, :bank(untied))
  require untied != fixed_bank, not is_tied_to(network, ties, untied)
  claim hides_no_edge(network, members, :bank(other))
}

spec fn has_every_tie(network: Network, members: [Size], ties: [Tie]) -> Bool {
  every from in 0..network.entries.size {
    every to in 0..network.entries.size {
      if are_joined(network, from, to) and (members.has(from) or members.has(to)) {
        has_tie(ties, members, from, to)
      }
    }
  }
}

spec fn has_ties_for(ties: [Tie], members: [Size], member: Size, edges: [Edge]) -> Bool {
  every edge in edges {
    if member == edge.user or not members.has(edge.user) {
      has_tie(ties, members, edge.user, edge.target)
    }
  }
}

spec fn has_tie(ties: [Tie], members: [Size], from: Int, to: Int) -> Bool {
  any tie in ties {
    tie.edge.user == from
      and tie.edge.target == to
      and tie.user_moves == members.has(tie.edge.user)
      and tie.target_moves == members.has(tie.edge.target)
  }
}

proof fn positions_stand_for_names(
  cart: Cartridge,
  network: Network,
  members: [Size],
  suggestion: Suggestion,
) {
  require network.describes(cart), hides_no_edge(network, members, :bank(suggestion.bank))
  require every at, entry in network.entries {
    suggestion.names.has(entry.piece.name)
      == (members.has(at) and entry.lane != :bank(suggestion.bank))
  }

  claim suggestion.hides_nothing(cart)
}

// Taking a suggestion flags no read that wasn't flagged before. Nothing calls this, which is here
// to be proved.
pub fn taking_one_flags_nothing_new(cart: Cartridge, count: Size, choice: Size) -> Bool {
  claim if succeeds { result }

  suggestion = suggestions(cart, count).get(choice) else return true
  var moved = copy cart
  moved.move(suggestion.names, :bank(suggestion.bank))
  before = sight.report(cart).out_of_sight
  after = sight.report(moved).out_of_sight
  prove every use in after { before.has(use) } by {
    prove cart.uses.has(use) and cart.entries.has(use.user) and cart.entries.has(use.target)
    prove moved.entries[use.target].piece == cart.entries[use.target].piece
    prove moved.entries[use.user].lane
      == if suggestion.names.has(use.user) {
        :bank(suggestion.bank)
      } else {
        cart.entries[use.user].lane
      }

    prove moved.entries[use.target].lane
      == if suggestion.names.has(use.target) {
        :bank(suggestion.bank)
      } else {
        cart.entries[use.target].lane
      }

    prove sight.reach_of(moved, use) is :out_of_sight
    prove sight.reach_of(cart, use) is :out_of_sight
  }

  after.all(use => before.has(use))
}
