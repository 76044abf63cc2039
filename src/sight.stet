// What the console can see at once, and what it costs to see the rest.
import ./cartridge { Cartridge, Entry, Lane, Rate, Use }
import ./console { fixed_bank }
import ./piece { Kind, Name }

// How a routine gets at a piece that it uses. A read that's out of sight still counts its switches,
// so that breaking a layout can't make it look faster.
pub table Reach | switches: u8 {
  direct        | 0
  // The piece's bank is switched in, and the one before it is put back afterward.
  switched      | 2
  // Switching the data in would switch out the routine that's reading it.
  out_of_sight  | 2
  // One of the two is on the shelf, so it's too soon to say.
  undecided     | 0
}

// What's wrong with a layout, and what it costs.
pub data Report { out_of_sight: List<Use>, switches: Int }

// Returns true if these are two different switchable banks.
pub fn are_never_seen_together(first: Lane, second: Lane) -> Bool {
  first is :bank(a) and second is :bank(b) and a != b and a != fixed_bank and b != fixed_bank
}

pub fn reach(user: Lane, target: Lane, target_kind: Kind) -> Reach {
  if user is :shelf or target is :shelf { return :undecided }
  if target == user or target == :bank(fixed_bank) { return :direct }
  if target_kind is :data and are_never_seen_together(user, target) { return :out_of_sight }
  :switched
}

pub fn reach_of(cart: Cartridge, use: Use) -> Reach {
  target = cart.entries[use.target]
  reach(cart.entries[use.user].lane, target.lane, target.piece.kind)
}

pub fn Reach.switches_per_frame(self, rate: Rate) -> Int { Int(@switches) * rate }

pub fn report(cart: Cartridge) -> Report {
  // A switchable routine that reads data from another switchable bank is flagged, and nothing else.
  claim every use: Use {
    result.out_of_sight.has(use)
      == (cart.uses.has(use) and reads_another_switchable_bank(cart, use))
  }

  // Wherever the two are really laid out, a read that isn't flagged has its data in view, or is
  // made from the fixed bank, which can't be switched out.
  claim every use, _ in cart.uses {
    every code_bank, code in cart.banks {
      every data_bank, stored in cart.banks {
        every reader in code.pieces {
          every block in stored.pieces {
            if reader.name == use.user and block.name == use.target and block.kind is :data {
              result.out_of_sight.has(use)
                or data_bank == code_bank
                or data_bank == 0
                or code_bank == 0
            }
          }
        }
      }
    }
  }

  claim result.switches == cart.uses.entry_list().sum(each => {
    if enters_a_switchable_bank(cart, each.key) { 2 * each.value } else { 0 }
  })

  Report {
    out_of_sight: cart.uses.keys().filter(use => reach_of(cart, use) is :out_of_sight),
    switches: cart.uses.entry_list()
      .sum(each => reach_of(cart, each.key).switches_per_frame(each.value)),
  }
}

spec fn enters_a_switchable_bank(cart: Cartridge, use: Use) -> Bool {
  cart.entries.get(use.user)?.lane is some(:bank(from))
    and cart.entries.get(use.target)?.lane is some(:bank(to))
    and to >= 1
    and to != from
}

spec fn reads_another_switchable_bank(cart: Cartridge, use: Use) -> Bool {
  cart.entries.get(use.user)?.lane is some(:bank(from))
    and cart.entries.get(use.target) is some(target)
    and target.piece.kind is :data
    and target.lane is :bank(to)
    and from >= 1
    and to >= 1
    and to != from
}

// A use, as one of its two pieces sees it. `other` is the piece at the far end.
pub data Link { other: Entry, is_outgoing: Bool, reach: Reach, rate: Rate }

// Lists what this piece uses and what uses it, with the ones that need attention first.
pub fn links_of(cart: Cartridge, name: Name) -> List<Link> {
  var links = List<Link>()
  for use, rate in cart.uses {
    if use.user != name and use.target != name { continue }
    is_outgoing = use.user == name
    other = cart.entries[if is_outgoing { use.target } else { use.user }]
    links.push(Link { other, is_outgoing, reach: reach_of(cart, use), rate })
  }

  links.sorted_by(
    link => (link.reach is not :out_of_sight, -link.reach.switches_per_frame(link.rate))
  )
}
