// Finds groups of pieces that belong together, because they use each other.
import graph { UnionFind }
import ./cartridge { Cartridge, Entry, Rate, Use }
import ./console { bank_size, fixed_bank }

// A use, between two positions in `Network.entries`.
pub data Edge { user: Size, target: Size, rate: Rate }

pub fn Edge.other_end(self, end: Size) -> Size {
  if end == @user { @target } else { @user }
}

// A cartridge's pieces and uses by number, which is much faster to search than by name.
pub type Network {
  pub readonly entries: List<Entry>,
  // For each piece, the edges that start or end at it.
  pub readonly edges_at: List<List<Edge>>,
  strongest_first: List<Edge>,
}

// Positions in `Network.entries`.
pub data Cluster { members: List<Size>, bytes: Int }

pub spec fn has_edge(edges: [Edge], user: Int, target: Int) -> Bool {
  any edge in edges { edge.user == user and edge.target == target }
}

// The network has this cartridge's pieces, and has each use at both of its ends.
pub spec fn Network.describes(self, cart: Cartridge) -> Bool {
  @entries == cart.entries.values()
    and @edges_at.size == @entries.size
    and every from, user in @entries {
      every to, target in @entries {
        if from != to and cart.uses.has(Use { user: user.piece.name, target: target.piece.name }) {
          has_edge(@edges_at[from], from, to) and has_edge(@edges_at[to], from, to)
        }
      }
    }
}

pub fn Network.of(cart: Cartridge) -> Network {
  claim result.describes(cart)

  entries = cart.entries.values()
  positions = Map.of_pairs(List.filled_by(entries.size, at => (entries[at].piece.name, Size(at))))
  var edges = List<Edge>(), edges_at = List.filled(entries.size, List<Edge>())
  prove entries.all_distinct(entry => entry.piece.name)
  prove every at, entry in entries { positions.get(entry.piece.name) == at }
  for use, rate in cart.uses {
    invariant every done, _ in cart.uses {
      if not _rest.has(done) and done.user != done.target {
        positions.get(done.user) is some(from)
          and positions.get(done.target) is some(to)
          and from < edges_at.size
          and to < edges_at.size
          and has_edge(edges_at[from], from, to)
          and has_edge(edges_at[to], from, to)
      }
    }

    // A routine is always in its own sight.
    if use.user == use.target { continue }
    edge = Edge { user: positions[use.user], target: positions[use.target], rate }
    edges.push(edge)
    edges_at[edge.user].push(edge)
    edges_at[edge.target].push(edge)
  }

  // Reads come first, since a call across banks is only slow, and a read across them is wrong.
  edges.sort_by(edge => (entries[edge.target].piece.kind is :routine, -edge.rate))
  Network { entries, edges_at, strongest_first: edges }
}

// Returns each piece by itself, the groups within each lane, and the groups that are spread over
// lanes. The last leave out the fixed bank, whose pieces would tie everything to everything. A
// pinned piece is in no cluster.
pub fn Network.clusters(self) -> List<Cluster> {
  within_lanes = @grow((user, target) => user.lane == target.lane)
  across_lanes =
    @grow((user, target) => user.lane != :bank(fixed_bank) and target.lane != :bank(fixed_bank))
  @singles().filter(single => not @entries[single.members[0]].is_pinned)
    + within_lanes
    + across_lanes
}

fn Network.singles(self) -> List<Cluster> {
  List.filled_by(@entries.size, at => Cluster { members: [at], bytes: @entries[at].piece.size })
}

// Joins pieces along their strongest uses first, for as long as the group could fit in a bank.
// Returns the groups at the end, and those on the way each time that one has grown by a quarter.
// Returning every one would take time that grows with the square of a group's size.
fn Network.grow(self, may_join: fn(Entry, Entry) -> Bool) -> List<Cluster> {
  var found = List<Cluster>(), groups = @singles(), sets = UnionFind.new()
  var size_when_found = List.filled(groups.size, 1)
  for edge in @strongest_first {
    (user, target) = (@entries[edge.user], @entries[edge.target])
    if user.is_pinned or target.is_pinned or not may_join(user, target) { continue }
    (a, b) = (sets.find(edge.user), sets.find(edge.target))
    if a == b or groups[a].bytes + groups[b].bytes > bank_size { continue }

    _ = sets.union(a, b)
    root = sets.find(a)
    joined = replace(edit groups[if root == a { b } else { a }], Cluster { members: [], bytes: 0 })
    groups[root].members.extend(joined.members)
    groups[root].bytes += joined.bytes
    size_when_found[root] = max(size_when_found[a], size_when_found[b])
    if groups[root].members.size * 4 >= size_when_found[root] * 5 {
      found.push(groups[root])
      size_when_found[root] = groups[root].members.size
    }
  }

  for at, group in groups {
    if group.members.size > size_when_found[at] { found.push(group) }
  }

  found
}
