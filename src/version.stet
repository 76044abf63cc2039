// A cartridge as it was at one moment, with what the screen needs to know about it. That's worked
// out once for each change, and not for each key.
import ./cartridge { Cartridge, Lane }
import ./piece { Name, Piece }
import ./sight { Report }

// `flagged` has the routine and the data of each read that's out of sight.
pub type Version {
  pub readonly cart: Cartridge,
  pub readonly report: Report,
  pub readonly flagged: Set<Name>,
  shelf: List<Piece>,
}
  // The switches and flags that are shown are never those of an earlier layout.
  claim @report == sight.report(@cart)
  // Both ends of a read that's out of sight are flagged, and no other piece is.
  claim every use in @report.out_of_sight { @flagged.has(use.user) and @flagged.has(use.target) }
  claim every name in @flagged {
    any use in @report.out_of_sight { name == use.user or name == use.target }
  }
  claim @shelf == @cart.pieces_in(:shelf)

pub fn Version.new(take cart: Cartridge) -> Version {
  claim identical(result.cart, old cart)

  report = sight.report(cart)
  var flagged = Set<Name>()
  for use in report.out_of_sight {
    flagged.add(use.user)
    flagged.add(use.target)
  }

  Version { shelf: cart.pieces_in(:shelf), cart, report, flagged }
}

pub fn Version.pieces_in(self, lane: Lane) -> [Piece] {
  match lane {
    :bank(number) => @cart.banks[number].pieces
    :shelf => @shelf
  }
}

// The lanes stand in columns, with the banks in order and then the shelf.
pub fn Version.column_count(self) -> Size { @cart.banks.size + 1 }

pub fn Version.lane_at(self, column: Size) -> Lane {
  if column < @cart.banks.size { :bank(column) } else { :shelf }
}

pub fn Version.column_of(self, lane: Lane) -> Size {
  match lane {
    :bank(number) => number
    :shelf => @cart.banks.size
  }
}
