// Reads and writes a cartridge's JSON, which a person or a build script may also write. It has no
// addresses, since those follow from the order of each bank's pieces.
import json { Json }
import printf
import ./bank { is_settled }
import ./cartridge { Cartridge, Entry, Lane, Rate, Use }
import ./piece { Alignment, Kind, Name, Piece, PieceSize }

// How much of an unknown key's path is shown. The longest place in a file takes under 20 bytes.
const max_path_bytes = 80

pub data SavedCartridge {
  banks: List<List<SavedPiece>>,
  shelf: List<SavedPiece> = [],
  uses: List<SavedUse> = [],
}

pub data SavedPiece {
  name: Name,
  kind: Kind,
  size: PieceSize,
  alignment: Alignment = 1,
  pinned: Bool = false,
}

pub data SavedUse { user: Name, target: Name, per_frame: Rate }

SavedCartridge is Json { is_saved = true }

pub data Invalid { reason: Text }

pub fn encode(cart: Cartridge) -> Text {
  claim json.means_as_saved(json.unmarked(result), saved_form(cart))

  "{json.pretty(json.encode(saved_form(cart)))}\n"
}

pub fn saved_form(cart: Cartridge) -> SavedCartridge {
  claim result.banks.size == cart.banks.size
  claim every number, listed in result.banks { pieces_of(listed) == cart.banks[number].pieces }
  claim every name, entry in cart.entries {
    any each in result.listed_in(entry.lane) {
      each.name == name and each.entry(entry.lane) == entry
    }
  }

  claim every each in result.uses { cart.uses.get(each.use()) == each.per_frame }
  claim every use, _ in cart.uses {
    any each in result.uses { each.use() == use }
  }

  saved = SavedCartridge {
    banks: cart.banks.map(bank => bank.pieces.map(piece => saved_piece(cart, piece))),
    shelf: cart.pieces_in(:shelf).map(piece => saved_piece(cart, piece)),
    uses: cart.uses.map((use, per_frame) => SavedUse {
      user: use.user,
      target: use.target,
      per_frame,
    }),
  }

  prove every name, entry in cart.entries {
    any each in saved.listed_in(entry.lane) {
      each.name == name and each.entry(entry.lane) == entry
    }
  } by {
    if entry.lane is :bank(number) { prove cart.banks[number].pieces.count_of(entry.piece) == 1 }
  }

  saved
}

fn saved_piece(cart: Cartridge, piece: Piece) -> SavedPiece {
  SavedPiece {
    name: piece.name,
    kind: piece.kind,
    size: piece.size,
    alignment: piece.alignment,
    pinned: cart.entries[piece.name].is_pinned,
  }
}

pub fn SavedPiece.piece(self) -> Piece {
  Piece { name: @name, kind: @kind, size: @size, alignment: @alignment }
}

pub fn SavedUse.use(self) -> Use { Use { user: @user, target: @target } }

pub fn SavedPiece.entry(self, lane: Lane) -> Entry {
  Entry { piece: @piece(), lane, is_pinned: @pinned }
}

pub spec fn SavedCartridge.listed_in(self, lane: Lane) -> [SavedPiece] {
  match lane {
    :bank(number) => if number < @banks.size { @banks[number] } else { [] }
    :shelf => @shelf
  }
}

pub spec fn SavedCartridge.is_settled(self) -> Bool {
  every listed in @banks { is_settled(pieces_of(listed)) }
}

pub spec fn has_just_these_uses(cart: Cartridge, listed: [SavedUse]) -> Bool {
  (every each in listed { cart.uses.get(each.use()) == each.per_frame })
    and every use, _ in cart.uses {
      any each in listed { each.use() == use }
    }
}

pub spec fn pieces_of(listed: [SavedPiece]) -> [Piece] { listed.map(each => each.piece()) }

// Checks each name and number by itself, and not how they go together.
pub fn parse(contents: [u8]) -> SavedCartridge {
  json.decode_saved<SavedCartridge>(contents) catch e { fail Invalid { reason: explain(e) } }
}

// The library's own text is for a log, so it has * in place of a key that it doesn't know. The path
// has that key as the file spells it.
fn explain(error: json.Error) -> Text {
  if not "{error.reason}".starts_with("isn't known") { return "{error}" }

  start = error.path.first_bytes(max_path_bytes)
  ellipsis = if start.size < error.path.size { "…" } else { "" }
  "\"{printf.replace_control_chars(start)}{ellipsis}\": {error.reason}"
}
