// Makes a cartridge from a file's contents, or says why the file isn't valid.
import ./bank { is_settled, order_decides_layout }
import ./cartridge { Cartridge, Lane }
import ./console { BankNumber }
import ./file_format { Invalid, SavedCartridge, SavedPiece, has_just_these_uses, pieces_of }
import ./overflow { Overflow }

// `overflows` has each bank that the file listed too much for, from the lowest up.
pub data Opened { cart: Cartridge, overflows: List<Overflow> = [] }

pub fn open(contents: [u8]) -> Opened {
  saved = file_format.parse(contents)
  assemble_or_mend(saved) catch cartridge.Refusal(refusal) { fail Invalid { reason: "{refusal}" } }
}

// Trying the file as it stands comes first, so that one that fits has its banks packed only once.
fn assemble_or_mend(saved: SavedCartridge) -> Opened {
  // Every piece is as it's listed. Only one that isn't pinned may be on the shelf instead.
  claim if succeeds {
    every lane: Lane {
      every each in saved.listed_in(lane) {
        result.cart.entries.get(each.name) == each.entry(lane)
          or (not each.pinned and result.cart.entries.get(each.name) == each.entry(:shelf))
      }
    }
  }

  claim if succeeds { has_just_these_uses(result.cart, saved.uses) }

  // Nothing leaves a file whose banks are as the program saves them.
  claim if succeeds and saved.is_settled() {
    result.overflows.is_empty() and is_laid_out_in(saved, result.cart)
  }

  cart = assemble(saved) catch cartridge.Refusal.no_room(_, _) {
    (trimmed, overflows) = overflow.with_overflow_shelved(saved)
    mended = assemble(trimmed)
    prove every each in trimmed.listed_in(:shelf) {
      mended.entries.get(each.name) == each.entry(:shelf)
    }

    return Opened { cart: mended, overflows }
  }

  Opened { cart }
}

spec fn is_laid_out_in(saved: SavedCartridge, cart: Cartridge) -> Bool {
  cart.banks.size == max(saved.banks.size, 2)
    and (every number, listed in saved.banks { cart.banks[number].pieces == pieces_of(listed) })
    and every lane: Lane {
      every each in saved.listed_in(lane) { cart.entries.get(each.name) == each.entry(lane) }
    }
}

// A file goes through the same steps as a person's edits, so it's held to the same rules.
fn assemble(saved: SavedCartridge) -> Cartridge {
  claim if succeeds { result.banks.size == max(saved.banks.size, 2) }
  claim if succeeds {
    every number, listed in saved.banks {
      if is_settled(pieces_of(listed)) { result.banks[number].pieces == pieces_of(listed) }
    }
  }

  claim if succeeds {
    every lane: Lane {
      every each in saved.listed_in(lane) { result.entries.get(each.name) == each.entry(lane) }
    }
  }

  claim if succeeds { has_just_these_uses(result, saved.uses) }

  var cart = Cartridge.new()
  while cart.banks.size < saved.banks.size {
    invariant cart.banks.size <= max(saved.banks.size, 2)

    cart.add_bank()
  }

  for number, pieces in saved.banks {
    invariant cart.banks.size == max(saved.banks.size, 2)
    invariant every later in number..cart.banks.size { cart.banks[later].pieces.is_empty() }
    invariant every done in 0..number {
      if is_settled(pieces_of(saved.banks[done])) {
        cart.banks[done].pieces == pieces_of(saved.banks[done])
      }
    }

    invariant every done in 0..number {
      every each in saved.banks[done] { cart.entries.get(each.name) == each.entry(:bank(done)) }
    }

    add_all(edit cart, pieces, :bank(BankNumber(number)))
  }

  add_all(edit cart, saved.shelf, :shelf)

  for at, each in saved.uses {
    invariant has_just_these_uses(cart, saved.uses[..at])

    use = each.use()
    if cart.uses.has(use) {
      fail Invalid { reason: "The use of {use.target} by {use.user} is listed twice." }
    }

    cart.set_use(use, each.per_frame)
  }

  cart
}

fn add_all(edit cart: Cartridge, pieces: [SavedPiece], lane: Lane) {
  claim cart.banks.size == (old cart.banks).size
  claim every number, was in old cart.banks { lane == :bank(number) or cart.banks[number] == was }
  claim if succeeds and lane is :bank(number) and (old cart.banks)[number].pieces.is_empty() {
    if is_settled(pieces_of(pieces)) { cart.banks[number].pieces == pieces_of(pieces) }
  }

  claim identical(cart.uses, old cart.uses)
  claim every name, was in old cart.entries { cart.entries.get(name) == was }
  claim if succeeds {
    every each in pieces { cart.entries.get(each.name) == each.entry(lane) }
  }

  for at, each in pieces {
    invariant cart.banks == old cart.banks
    invariant every name, was in old cart.entries { cart.entries.get(name) == was }
    invariant every done in 0..at {
      cart.entries.get(pieces[done].name) == pieces[done].entry(:shelf)
        and not (old cart.entries).has(pieces[done].name)
    }

    invariant pieces[..at].all_distinct(done => done.name)

    cart.add(each.piece())
    cart.set_pinned(each.name, each.pinned)
  }

  names = Set.of(pieces.map(each => each.name))
  prove names.keys() == pieces.map(each => each.name)
  prove names.keys().map(name => cart.entries[name].piece) == pieces_of(pieces)
  prove every was in old cart.banks { was.pieces.all(piece => (old cart.entries).has(piece.name)) }
  prove every was in cart.banks { was.pieces.all(piece => not names.has(piece.name)) }
  cart.move(names, lane)
}

// Every piece, address, pin and use is the same when a saved file is opened again. Nothing calls
// this, which is here to be proved.
pub fn reopens_unchanged(cart: Cartridge) -> Bool {
  claim if succeeds { result }

  Opened { cart: reopened, overflows } = open(file_format.encode(cart))

  // The file has no addresses, but each bank comes back in the same order, and that decides them.
  prove every number, layout in cart.banks { reopened.banks[number] == layout } by {
    order_decides_layout(reopened.banks[number], layout)
  }

  prove reopened.uses == cart.uses
  prove every name, entry in cart.entries { reopened.entries.get(name) == entry }
  overflows.is_empty()
    and reopened.banks == cart.banks
    and reopened.uses == cart.uses
    and cart.entries.all((name, entry) => reopened.entries.get(name) == entry)
}
