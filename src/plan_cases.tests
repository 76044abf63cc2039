// The small cartridges that plans are specified by, and a short way to plan one. In each, `main`
// all but fills the fixed bank.
import ./cartridge { Cartridge, Lane, Rate }
import ./helpers { block, cartridge_with, routine }
import ./piece { Name, Piece }
import ./plan { Plan }
import ./version { Version }

pub fn planned(cart: Cartridge, more_banks: Int = 0) -> Plan? {
  plan.find(Frozen.of(Version.new(cart)), cart.banks.size + more_banks)
}

pub fn pinned(take cart: Cartridge, names: [Name]) -> Cartridge {
  for name in names { cart.set_pinned(name, true) }
  cart
}

fn four_banks(placed: [(Piece, Lane)], uses: [(Name, Name, Rate)] = []) -> Cartridge {
  pinned(cartridge_with([(routine("main", 16_000), Lane.bank(0))] + placed, uses), ["main"])
}

fn three_banks(placed: [(Piece, Lane)], uses: [(Name, Name, Rate)]) -> Cartridge {
  var cart = four_banks(placed, uses)
  cart.remove_last_bank()
  cart
}

// Each routine is in the bank of the other's art, and neither bank has room for another piece.
pub fn crossed_art() -> Cartridge {
  three_banks(
    [
      (routine("hero", 4000), :bank(1)),
      (block("cave_art", 12_000), :bank(1)),
      (routine("cave", 4000), :bank(2)),
      (block("hero_art", 12_000), :bank(2)),
    ],
    [("hero", "hero_art", 5), ("cave", "cave_art", 3)],
  )
}

pub fn pinned_hero() -> Cartridge { pinned(crossed_art(), ["hero", "hero_art"]) }

// The boss and its art can't share a bank.
pub fn large_boss() -> Cartridge {
  three_banks(
    [(routine("boss", 9000), :shelf), (block("boss_art", 9000), :shelf)],
    [("boss", "boss_art", 1)],
  )
}

pub fn shelved_song() -> Cartridge {
  cart = three_banks(
    [
      (routine("a", 9000), :bank(1)),
      (block("a_art", 5000), :bank(1)),
      (routine("b", 9000), :bank(2)),
      (block("song", 6000), :shelf),
      (block("spare", 100), :shelf),
    ],
    [("a", "a_art", 1)],
  )
  pinned(cart, ["spare"])
}

pub fn bank_to_spare() -> Cartridge {
  four_banks([
    (routine("a", 9000), :bank(1)),
    (routine("b", 9000), :bank(2)),
    (routine("c", 7000), :bank(3)),
  ])
}
