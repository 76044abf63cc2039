// Decides which pieces leave a bank whose list in a file has outgrown it.
import ./bank { Bank }
import ./cartridge { Entry }
import ./console { BankNumber }
import ./piece { Name, Piece }

// `sent` has the pieces that went from this bank to the shelf, in the order that they went.
pub data Overflow { bank: BankNumber, sent: List<Name> }

// Unpinned pieces leave from the end of the list until the rest fit. Returns the position from
// which they all leave, or none if the pinned pieces don't fit alone.
pub fn cutoff(listed: [Entry]) -> Size? {
  for at in reverse 0..=listed.size {
    if at < listed.size and listed[at].is_pinned { continue }
    if fits(staying(listed, at)) { return at }
  }

  none
}

fn staying(listed: [Entry], at: Size) -> List<Piece> {
  (listed[..at] + listed[at..].filter(entry => entry.is_pinned)).map(entry => entry.piece)
}

fn fits(pieces: [Piece]) -> Bool {
  _ = Bank.packed(pieces) catch _ { return false }
  true
}
