import ./cartridge { Use }
import ./helpers { block, names_in, routine }
import ./plan_cases { crossed_art }

// Each text names one bank's pieces.
fn proposed(cart: Cartridge, banks: [Str]) -> Plan? {
  orders = banks.map(names => names.words().map(name => cart.entries[Name(name)].piece))
  Plan.of(Frozen.of(Version.new(cart)), orders)
}

// The crossed art, with a second piece in the fixed bank and an empty bank at the end.
fn crossed_with_room() -> Cartridge {
  var cart = crossed_art()
  cart.add(routine("tick"))
  cart.move(Set.of(["tick"]), :bank(0))
  cart.add_bank()
  cart
}

test "pieces trade places between full banks, and the other banks keep their addresses" {
  plan = proposed(crossed_with_room(), ["tick main", "cave cave_art", "hero hero_art", ""])
    else panic("that's better")
  expect plan.moves == [
    Move { name: "cave", from: :bank(2), to: :bank(1) },
    Move { name: "hero", from: :bank(1), to: :bank(2) },
  ]

  expect plan.after.cart.banks[0] == crossed_with_room().banks[0]
  expect names_in(plan.after.cart, :bank(1)) == "cave_art cave"
  expect plan.after.report.switches == 0 and plan.after.cart.uses == crossed_with_room().uses
}

test "a layout that's no better is only a plan if it has fewer banks" {
  same = ["main tick", "hero cave_art", "cave hero_art"]
  expect proposed(crossed_with_room(), same + [""]) is none
    and proposed(crossed_with_room(), same + ["", ""]) is none
  expect proposed(crossed_with_room(), same)?.after.cart.banks.size == 3
}

test "the check refuses a pinned piece's move, a shelving and a new read out of sight" {
  var cart = crossed_with_room()
  cart.add(block("song"))
  cart.set_use(Use { user: "hero", target: "song" }, 0)

  (name, to, is_allowed) = each(
    (Name("tick"), Lane.bank(3), true),
    ("song", Lane.bank(1), true),
    ("hero", Lane.bank(3), true),
    ("main", Lane.bank(3), false),
    ("tick", Lane.shelf, false),
    ("song", Lane.bank(3), false),
  )
  var moved = copy cart
  moved.move(Set.of([name]), to)
  expect keeps_the_rules(Version.new(cart), Version.new(moved)) == is_allowed
}
