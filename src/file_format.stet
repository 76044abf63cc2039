// A cartridge as JSON, which a person or a build script may also write. It has no addresses, since
// those follow from the order of each bank's pieces.
import json { Json }
import printf
import ./bank { is_settled, none_ends_before, order_decides_layout }
import ./cartridge { Cartridge, Entry, Lane, Rate, Use }
import ./console { BankNumber, bank_size }
import ./overflow { Overflow }
import ./piece { Alignment, Kind, Name, Piece, PieceSize }

// How much of an unknown key's path is shown. The longest place in a file takes under 20 bytes.
const max_path_bytes = 80

pub data SavedCartridge {
  banks: List<List<SavedPiece>>,
  shelf: List<SavedPiece> = [],
  uses: List<SavedUse> = [],
}

pub data SavedPiece {
  name: Name,
  kind: Kind,
  size: PieceSize,
  alignment: Alignment = 1,
  pinned: Bool = false,
}

pub data SavedUse { user: Name, target: Name, per_frame: Rate }

SavedCartridge is Json { is_saved = true }

pub data Invalid { reason: Text }

// `overflows` has each bank that the file listed too much for, from the lowest up.
pub data Opened { cart: Cartridge, overflows: List<Overflow> = [] }

pub fn encode(cart: Cartridge) -> Text {
  claim json.means_as_saved(json.unmarked(result), saved_form(cart))

  "{json.pretty(json.encode(saved_form(cart)))}\n"
}

pub fn saved_form(cart: Cartridge) -> SavedCartridge {
  claim result.banks.size == cart.banks.size
  claim every number, listed in result.banks { pieces_of(listed) == cart.banks[number].pieces }
  claim every name, entry in cart.entries {
    any each in result.listed_in(entry.lane) {
      each.name == name and each.entry(entry.lane) == entry
    }
  }

  claim every each in result.uses { cart.uses.get(each.use()) == each.per_frame }
  claim every use, _ in cart.uses {
    any each in result.uses { each.use() == use }
  }

  saved = SavedCartridge {
    banks: cart.banks.map(bank => bank.pieces.map(piece => saved_piece(cart, piece))),
    shelf: cart.pieces_in(:shelf).map(piece => saved_piece(cart, piece)),
    uses: cart.uses.map((use, per_frame) => SavedUse {
      user: use.user,
      target: use.target,
      per_frame,
    }),
  }

  prove every name, entry in cart.entries {
    any each in saved.listed_in(entry.lane) {
      each.name == name and each.entry(entry.lane) == entry
    }
  } by {
    if entry.lane is :bank(number) { prove cart.banks[number].pieces.count_of(entry.piece) == 1 }
  }

  saved
}

fn saved_piece(cart: Cartridge, piece: Piece) -> SavedPiece {
  SavedPiece {
    name: piece.name,
    kind: piece.kind,
    size: piece.size,
    alignment: piece.alignment,
    pinned: cart.entries[piece.name].is_pinned,
  }
}

fn SavedPiece.piece(self) -> Piece {
  Piece { name: @name, kind: @kind, size: @size, alignment: @alignment }
}

fn SavedUse.use(self) -> Use { Use { user: @user, target: @target } }

fn SavedPiece.entry(self, lane: Lane) -> Entry {
  Entry { piece: @piece(), lane, is_pinned: @pinned }
}

pub spec fn SavedCartridge.listed_in(self, lane: Lane) -> [SavedPiece] {
  match lane {
    :bank(number) => if number < @banks.size { @banks[number] } else { [] }
    :shelf => @shelf
  }
}

spec fn SavedCartridge.is_settled(self) -> Bool {
  every listed in @banks { is_settled(pieces_of(listed)) }
}

spec fn SavedCartridge.is_laid_out_in(self, cart: Cartridge) -> Bool {
  cart.banks.size == max(@banks.size, 2)
    and (every number, listed in @banks { cart.banks[number].pieces == pieces_of(listed) })
    and every lane: Lane {
      every each in @listed_in(lane) { cart.entries.get(each.name) == each.entry(lane) }
    }
}

pub spec fn has_just_these_uses(cart: Cartridge, listed: [SavedUse]) -> Bool {
  (every each in listed { cart.uses.get(each.use()) == each.per_frame })
    and every use, _ in cart.uses {
      any each in listed { each.use() == use }
    }
}

spec fn pieces_of(listed: [SavedPiece]) -> [Piece] { listed.map(each => each.piece()) }

// Checks each name and number by itself, and not how they go together.
pub fn parse(contents: [u8]) -> SavedCartridge {
  json.decode_saved<SavedCartridge>(contents) catch e { fail Invalid { reason: explain(e) } }
}

pub fn decode(contents: [u8]) -> Opened {
  saved = parse(contents)
  open(saved) catch cartridge.Refusal(refusal) { fail Invalid { reason: "{refusal}" } }
}

// The library's own text is for a log, so it has * in place of a key that it doesn't know. The path
// has that key as the file spells it.
fn explain(error: json.Error) -> Text {
  if not "{error.reason}".starts_with("isn't known") { return "{error}" }

  start = error.path.first_bytes(max_path_bytes)
  ellipsis = if start.size < error.path.size { "…" } else { "" }
  "\"{printf.replace_control_chars(start)}{ellipsis}\": {error.reason}"
}

// Trying the file as it stands comes first, so that one that fits has its banks packed only once.
fn open(saved: SavedCartridge) -> Opened {
  // Every piece is as it's listed. Only one that isn't pinned may be on the shelf instead.
  claim if succeeds {
    every lane: Lane {
      every each in saved.listed_in(lane) {
        result.cart.entries.get(each.name) == each.entry(lane)
          or (not each.pinned and result.cart.entries.get(each.name) == each.entry(:shelf))
      }
    }
  }

  claim if succeeds { has_just_these_uses(result.cart, saved.uses) }

  // Nothing leaves a file whose banks are as the program saves them.
  claim if succeeds and saved.is_settled() {
    result.overflows.is_empty() and saved.is_laid_out_in(result.cart)
  }

  cart = rebuild(saved) catch cartridge.Refusal.no_room(_, _) {
    (trimmed, overflows) = with_overflow_shelved(saved)
    mended = rebuild(trimmed)
    prove every each in trimmed.listed_in(:shelf) {
      mended.entries.get(each.name) == each.entry(:shelf)
    }

    return Opened { cart: mended, overflows }
  }

  Opened { cart }
}

// A bank that this can't help is left whole, so that it's refused with the figure for its full
// list.
fn with_overflow_shelved(saved: SavedCartridge) -> (SavedCartridge, List<Overflow>) {
  claim result.0.uses == saved.uses and result.0.banks.size == saved.banks.size
  claim every each in saved.shelf { result.0.shelf.has(each) }
  claim every number, listed in saved.banks {
    every each in listed {
      result.0.banks[number].has(each) or (not each.pinned and result.0.shelf.has(each))
    }
  }

  claim every each in result.1 {
    if each.is_certain {
      none_ends_before(pieces_of(saved.listed_in(:bank(each.bank))), bank_size + 1)
    }
  }

  claim if saved.is_settled() { result.0 == saved and result.1.is_empty() }

  var trimmed = copy saved, overflows = List<Overflow>()
  for number, listed in saved.banks {
    own = BankNumber(number)
    at = overflow.cutoff(listed.map(each => each.entry(:bank(own)))) else continue
    sent = listed[at..].filter(each => not each.pinned).reversed()
    if sent.is_empty() { continue }

    trimmed.banks[number] = listed[..at] + listed[at..].filter(each => each.pinned)
    trimmed.shelf.extend(sent)
    is_certain = overflow.cant_fit(listed.map(each => each.piece()))
    overflows.push(Overflow { bank: own, sent: sent.map(each => each.name), is_certain })
  }

  (trimmed, overflows)
}

// A file goes through the same steps as a person's edits, so it's held to the same rules.
fn rebuild(saved: SavedCartridge) -> Cartridge {
  claim if succeeds { result.banks.size == max(saved.banks.size, 2) }
  claim if succeeds {
    every number, listed in saved.banks {
      if is_settled(pieces_of(listed)) { result.banks[number].pieces == pieces_of(listed) }
    }
  }

  claim if succeeds {
    every lane: Lane {
      every each in saved.listed_in(lane) { result.entries.get(each.name) == each.entry(lane) }
    }
  }

  claim if succeeds {
    every each in saved.uses { result.uses.get(each.use()) == each.per_frame }
  }

  claim if succeeds {
    every use, _ in result.uses {
      any each in saved.uses { each.use() == use }
    }
  }

  var cart = Cartridge.new()
  while cart.banks.size < saved.banks.size {
    invariant cart.banks.size <= max(saved.banks.size, 2)

    cart.add_bank()
  }

  for number, pieces in saved.banks {
    invariant cart.banks.size == max(saved.banks.size, 2)
    invariant every later in number..cart.banks.size { cart.banks[later].pieces.is_empty() }
    invariant every done in 0..number {
      if is_settled(pieces_of(saved.banks[done])) {
        cart.banks[done].pieces == pieces_of(saved.banks[done])
      }
    }

    invariant every done in 0..number {
      every each in saved.banks[done] { cart.entries.get(each.name) == each.entry(:bank(done)) }
    }

    add_all(edit cart, pieces, :bank(BankNumber(number)))
  }

  add_all(edit cart, saved.shelf, :shelf)

  for each in saved.uses {
    use = each.use()
    if cart.uses.has(use) {
      fail Invalid { reason: "The use of {use.target} by {use.user} is listed twice." }
    }

    cart.set_use(use, each.per_frame)
  }

  cart
}

fn add_all(edit cart: Cartridge, pieces: [SavedPiece], lane: Lane) {
  claim cart.banks.size == (old cart.banks).size
  claim every number, was in old cart.banks { lane == :bank(number) or cart.banks[number] == was }
  claim if succeeds and lane is :bank(number) and (old cart.banks)[number].pieces.is_empty() {
    if is_settled(pieces_of(pieces)) { cart.banks[number].pieces == pieces_of(pieces) }
  }

  claim identical(cart.uses, old cart.uses)
  claim every name, was in old cart.entries { cart.entries.get(name) == was }
  claim if succeeds {
    every each in pieces { cart.entries.get(each.name) == each.entry(lane) }
  }

  for at, each in pieces {
    invariant cart.banks == old cart.banks
    invariant every name, was in old cart.entries { cart.entries.get(name) == was }
    invariant every done in 0..at {
      cart.entries.get(pieces[done].name) == pieces[done].entry(:shelf)
        and not (old cart.entries).has(pieces[done].name)
    }

    invariant pieces[..at].all_distinct(done => done.name)

    cart.add(each.piece())
    cart.set_pinned(each.name, each.pinned)
  }

  names = Set.of(pieces.map(each => each.name))
  prove names.keys() == pieces.map(each => each.name)
  prove names.keys().map(name => cart.entries[name].piece) == pieces_of(pieces)
  prove every was in old cart.banks { was.pieces.all(piece => (old cart.entries).has(piece.name)) }
  prove every was in cart.banks { was.pieces.all(piece => not names.has(piece.name)) }
  cart.move(names, lane)
}

// Every piece, address, pin and use is the same when a saved file is opened again. Nothing calls
// this, which is here to be proved.
pub fn reopens_unchanged(cart: Cartridge) -> Bool {
  claim if succeeds { result }

  Opened { cart: reopened, overflows } = decode(encode(cart))

  // The file has no addresses, but each bank comes back in the same order, and that decides them.
  prove every number, layout in cart.banks { reopened.banks[number] == layout } by {
    order_decides_layout(reopened.banks[number], layout)
  }

  prove reopened.uses == cart.uses
  prove every name, entry in cart.entries { reopened.entries.get(name) == entry }
  overflows.is_empty()
    and reopened.banks == cart.banks
    and reopened.uses == cart.uses
    and cart.entries.all((name, entry) => reopened.entries.get(name) == entry)
}
