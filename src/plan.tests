import ./cartridge { Use }
import ./helpers { block, cartridge_with, names_in, routine }

// Each text names one bank's pieces.
fn proposed(cart: Cartridge, banks: [Str]) -> Plan? {
  orders = banks.map(names => names.words().map(name => cart.entries[Name(name)].piece))
  Plan.of(Frozen.of(Version.new(cart)), orders)
}

// Each routine is in the bank of the other's art.
fn crossed() -> Cartridge {
  cartridge_with(
    [
      (routine("main"), :bank(0)),
      (routine("tick"), :bank(0)),
      (routine("hero", 4000), :bank(1)),
      (block("cave_art", 12_000), :bank(1)),
      (routine("cave", 4000), :bank(2)),
      (block("hero_art", 12_000), :bank(2)),
    ],
    [("hero", "hero_art", 5), ("cave", "cave_art", 3)],
  )
}

test "pieces trade places between full banks, and the other banks keep their addresses" {
  plan = proposed(crossed(), ["tick main", "cave cave_art", "hero hero_art", ""])
    else panic("that's better")
  expect plan.moves == [
    Move { name: "cave", from: :bank(2), to: :bank(1) },
    Move { name: "hero", from: :bank(1), to: :bank(2) },
  ]

  expect plan.after.cart.banks[0] == crossed().banks[0]
  expect names_in(plan.after.cart, :bank(1)) == "cave_art cave"
  expect plan.after.report.switches == 0 and plan.after.cart.uses == crossed().uses
}

test "a layout that's no better is only a plan if it has fewer banks" {
  same = ["main tick", "hero cave_art", "cave hero_art"]
  expect proposed(crossed(), same + [""]) is none and proposed(crossed(), same + ["", ""]) is none
  expect proposed(crossed(), same)?.after.cart.banks.size == 3
}

test "the check refuses a pinned piece's move, a shelving and a new read out of sight" {
  var cart = crossed()
  cart.add(block("song"))
  cart.set_use(Use { user: "hero", target: "song" }, 0)
  cart.set_pinned("main", true)

  (name, to, is_allowed) = each(
    (Name("tick"), Lane.bank(3), true),
    ("song", Lane.bank(1), true),
    ("hero", Lane.bank(3), true),
    ("main", Lane.bank(3), false),
    ("tick", Lane.shelf, false),
    ("song", Lane.bank(3), false),
  )
  var moved = copy cart
  moved.move(Set.of([name]), to)
  expect keeps_the_rules(Version.new(cart), Version.new(moved)) == is_allowed
}
