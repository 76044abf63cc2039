import random
import ./drawn
import ./helpers { block, cartridge_with, names_in, routine }

test "a new piece waits on the shelf, and its name has to be free" {
  var cart = Cartridge.new()
  cart.add(routine("main"))
  expect names_in(cart, :shelf) == "main"
  expect cart.add(block("main")) fails :name_taken("main")
}

test "pieces from several lanes move together, and the banks that they leave close up" {
  var cart = cartridge_with([(block("a"), :bank(1)), (block("b"), :bank(1)), (block("c"), :shelf)])
  cart.move(Set.of(["c", "a"]), :bank(2))
  expect names_in(cart, :bank(2)) == "c a" and names_in(cart, :shelf) == ""
  expect names_in(cart, :bank(1)) == "b" and cart.banks[1].offsets == [0]
}

test "a move that doesn't fit changes nothing" {
  was = cartridge_with([
    (block("a", 16_000), :bank(1)),
    (block("b", 384), :bank(2)),
    (block("c", 1), :bank(2)),
  ])
  var cart = copy was
  expect cart.move(Set.of(["b", "c"]), :bank(1)) fails :no_room(1, :sizes(1))
  expect cart.move(Set.of(["b"]), :bank(4)) fails :no_such_bank(4)
  expect cart == was

  cart.move(Set.of(["b"]), :bank(1))
  expect cart.banks[1].usage().free == 0
}

test "a piece can go back to the bank that it has just left" {
  var cart = cartridge_with([
    (block("cave", 2100, 4096), :shelf),
    (routine("scroll", 5000), :shelf),
    (block("mine", 2100, 4096), :shelf),
    (routine("think", 5500), :shelf),
  ])
  cart.move(Set.of(["cave", "scroll", "mine", "think"]), :bank(1))
  cart.move(Set.of(["scroll"]), :shelf)
  cart.move(Set.of(["scroll"]), :bank(1))
  expect cart.banks[1].usage().used == 14_700
}

test "a removed piece leaves its bank" {
  var cart = cartridge_with([(block("a"), :bank(1)), (block("b"), :bank(1))])
  cart.remove("a")
  expect cart.entries.keys() == ["b"] and names_in(cart, :bank(1)) == "b"
}

test "a cartridge has from 2 to 256 banks, and only an empty one can be removed" {
  var cart = Cartridge.new()
  expect cart.remove_last_bank() fails :too_few_banks
  for _ in 2..256 { cart.add_bank() }
  expect cart.add_bank() fails :too_many_banks

  cart.remove_last_bank()
  cart.add(block("a"))
  cart.move(Set.of(["a"]), :bank(254))
  expect cart.remove_last_bank() fails :last_bank_in_use
}

fn three_pieces() -> Cartridge {
  cartridge_with(
    [(routine("main"), :bank(0)), (routine("draw"), :bank(1)), (block("tiles"), :bank(1))],
    [("main", "draw", 1), ("draw", "tiles", 8)],
  )
}

test "only a routine can use a piece, and only one that exists" {
  var cart = three_pieces()
  expect cart.set_use(Use { user: "tiles", target: "draw" }, 1) fails :data_cant_use("tiles")
  expect cart.set_use(Use { user: "ghost", target: "draw" }, 1) fails :no_such_piece("ghost")
  expect cart.set_use(Use { user: "draw", target: "ghost" }, 1) fails :no_such_piece("ghost")
  expect cart == three_pieces()
}

test "a use can be changed or removed" {
  var cart = three_pieces()
  cart.set_use(Use { user: "draw", target: "tiles" }, 3)
  cart.remove_use(Use { user: "main", target: "draw" })
  expect cart.uses == Map.of_pairs([(Use { user: "draw", target: "tiles" }, 3)])
}

test "a removed piece takes its uses with it" {
  var cart = three_pieces()
  cart.remove("tiles")
  expect cart.uses.keys() == [Use { user: "main", target: "draw" }]
  cart.remove("main")
  expect cart.uses.is_empty()
}

test "a renamed piece keeps its address and its uses" {
  var cart = three_pieces()
  cart.revise("draw", routine("paint"))
  expect names_in(cart, :bank(1)) == "paint tiles" and not cart.entries.has("draw")
  expect cart.uses.size == 2
  expect cart.uses.get(Use { user: "main", target: "paint" }) == 1
  expect cart.uses.get(Use { user: "paint", target: "tiles" }) == 8
}

test "a piece that grows pushes the next one along" {
  var cart = three_pieces()
  cart.revise("draw", routine("draw", 16_284))
  expect cart.banks[1].offsets == [0, 16_284]
}

test "a revision that's refused changes nothing" {
  var cart = three_pieces()
  expect cart.revise("draw", routine("draw", 16_285)) fails :no_room(1, :sizes(1))
  expect cart.revise("draw", routine("main")) fails :name_taken("main")
  expect cart.revise("draw", block("draw")) fails :data_cant_use("draw")
  expect cart == three_pieces()
}

// The claims on `revise` say what an edit keeps, but would let it refuse them all.
test "any piece can be renamed, and nothing moves" (seed: u64) {
  was = drawn.from_seed(seed)
  for entry in was.entries.values().first_items(8) {
    var cart = copy was
    cart.revise(entry.piece.name, Piece { ..entry.piece, name: "renamed" })
    expect cart.banks.map(each => each.offsets) == was.banks.map(each => each.offsets)

    cart.revise("renamed", entry.piece)
    expect cart == was
  }
}

test "an edit is refused only for want of room, or to keep a routine's uses" (seed: u64) {
  was = drawn.from_seed(seed)
  var rng = random.new(~seed)
  for entry in was.entries.values().first_items(8) {
    before = entry.piece
    after = drawn.any_piece(edit rng, before.name)
    var cart = copy was
    cart.revise(before.name, after) catch refusal {
      if refusal is :no_room(number, _) {
        in_turn = was.banks[number].pieces.map(each => if each == before { after } else { each })
        expect entry.lane == :bank(number) and Bank.in_order(in_turn) is none
      } else {
        expect refusal == :data_cant_use(before.name)
        expect after.kind is :data and was.uses.any((use, _) => use.user == before.name)
      }
    }
  }
}
