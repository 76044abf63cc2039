// Says whether a cartridge's file still has what the program left in it, after a build may have
// rewritten it.
import ./cartridge { Cartridge, Lane, min_banks }
import ./file_format { SavedCartridge, SavedPiece, SavedUse, has_just_these_uses }

// No key or name in a valid file has a space, so if `now` is valid, all of its spaces are spacing.
pub fn is_respaced(valid: [u8], now: [u8]) -> Bool {
  without_spaces(now) == without_spaces(valid) and is_valid(now)
}

fn is_valid(contents: [u8]) -> Bool {
  _ = file_format.parse(contents) catch _ { return false }
  true
}

fn without_spaces(contents: [u8]) -> List<u8> { contents.filter(byte => not byte.is_space()) }

// Returns true if the file holds this cartridge, apart from sizes and order. It isn't opened, since
// that would send pieces to the shelf if the sizes overfill a bank.
pub fn holds(contents: [u8], cart: Cartridge) -> Bool {
  claim if result { has_outline_of returned true }

  saved = file_format.parse(contents) catch _ { return false }
  has_outline_of(saved, cart)
}

fn has_outline_of(saved: SavedCartridge, cart: Cartridge) -> Bool {
  // No move, pin, use or added bank can be missing from a file that's taken to hold them.
  claim if result { max(saved.banks.size, 2) == cart.banks.size }
  claim if result { has_just_these_uses(cart, saved.uses) }
  claim if result {
    every name, entry in cart.entries {
      any each in saved.listed_in(entry.lane) {
        each.name == name and each.pinned == entry.is_pinned
      }
    }
  }

  own = file_format.saved_form(cart)
  is_same = outline(saved) == outline(own)
  prove if is_same {
    every name, entry in cart.entries {
      any each in saved.listed_in(entry.lane) {
        each.name == name and each.pinned == entry.is_pinned
      }
    }
  } by {
    prove every name, entry in cart.entries {
      any each in lane_outline(own.listed_in(entry.lane)) {
        each.name == name and each.pinned == entry.is_pinned
      }
    }
  }

  is_same
}

// Returns the same file with every size set to 1, and each list sorted.
fn outline(saved: SavedCartridge) -> SavedCartridge {
  claim result.banks.size == max(saved.banks.size, 2)
  claim every each: SavedUse { result.uses.has(each) == saved.uses.has(each) }
  claim every lane: Lane {
    result.listed_in(lane) == lane_outline(saved.listed_in(lane))
  }

  var banks = saved.banks.map(listed => lane_outline(listed))
  banks.grow_to(min_banks, [])
  SavedCartridge {
    banks,
    shelf: lane_outline(saved.shelf),
    uses: saved.uses.sorted_by(each => (each.user[..], each.target[..])),
  }
}

fn lane_outline(listed: [SavedPiece]) -> List<SavedPiece> {
  claim result.size == listed.size
  claim every each in listed { result.has(SavedPiece { ..each, size: 1 }) }
  claim every kept in result {
    any each in listed { kept == SavedPiece { ..each, size: 1 } }
  }

  listed.map(each => SavedPiece { ..each, size: 1 }).sorted_by(each => each.name[..])
}
