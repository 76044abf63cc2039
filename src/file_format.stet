// A cartridge as JSON, which a person or a build script may also write. It has no addresses, since
// those follow from the order of each bank's pieces.
import json { Json }
import ./cartridge { Cartridge, Lane, Rate, Use }
import ./console { BankNumber }
import ./piece { Alignment, Kind, Name, Piece, PieceSize }

data SavedCartridge {
  banks: List<List<SavedPiece>>,
  shelf: List<SavedPiece> = [],
  uses: List<SavedUse> = [],
}

data SavedPiece {
  name: Name,
  kind: Kind,
  size: PieceSize,
  alignment: Alignment = 1,
  pinned: Bool = false,
}

data SavedUse { user: Name, target: Name, per_frame: Rate }

SavedCartridge is Json { is_saved = true }

pub data Invalid { reason: Text }

pub fn encode(cart: Cartridge) -> Text {
  saved = SavedCartridge {
    banks: cart.banks.map(bank => bank.pieces.map(piece => saved_piece(cart, piece))),
    shelf: cart.pieces_in(:shelf).map(piece => saved_piece(cart, piece)),
    uses: cart.uses.map((use, per_frame) => SavedUse {
      user: use.user,
      target: use.target,
      per_frame,
    }),
  }

  "{json.pretty(json.encode(saved))}\n"
}

fn saved_piece(cart: Cartridge, piece: Piece) -> SavedPiece {
  SavedPiece {
    name: piece.name,
    kind: piece.kind,
    size: piece.size,
    alignment: piece.alignment,
    pinned: cart.entries[piece.name].is_pinned,
  }
}

pub fn decode(contents: [u8]) -> Cartridge {
  saved = json.decode_saved<SavedCartridge>(contents) catch e { fail Invalid { reason: "{e}" } }
  rebuild(saved) catch cartridge.Refusal(refusal) { fail Invalid { reason: "{refusal}" } }
}

// A file goes through the same steps as a person's edits, so it's held to the same rules.
fn rebuild(saved: SavedCartridge) -> Cartridge {
  var cart = Cartridge.new()
  while cart.banks.size < saved.banks.size { cart.add_bank() }
  for number, pieces in saved.banks { add_all(edit cart, pieces, :bank(BankNumber(number))) }
  add_all(edit cart, saved.shelf, :shelf)

  for each in saved.uses {
    use = Use { user: each.user, target: each.target }
    if cart.uses.has(use) {
      fail Invalid { reason: "The use of {use.target} by {use.user} is listed twice." }
    }

    cart.set_use(use, each.per_frame)
  }

  cart
}

fn add_all(edit cart: Cartridge, pieces: [SavedPiece], lane: Lane) {
  for each in pieces {
    cart.add(Piece { name: each.name, kind: each.kind, size: each.size, alignment: each.alignment })
    cart.set_pinned(each.name, each.pinned)
  }

  cart.move(Set.of(pieces.map(each => each.name)), lane)
}
