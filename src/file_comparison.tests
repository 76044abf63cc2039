import ./piece { Piece }

test "a file holds a cartridge without the banks that opening adds, and with any valid size" {
  var cart = Cartridge.new()
  cart.add(Piece { name: "a", kind: :data, size: 10 })
  cart.move(Set.of(["a"]), :bank(0))
  (size, is_held) = each((10, true), (16_384, true), (16_385, false), (0, false))
  contents = `{"banks": [[{"name": "a", "kind": "data", "size": ` + "{size}" + `}]]}`
  expect holds(contents, cart) == is_held
}
