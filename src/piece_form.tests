// Adding and editing a piece, by keys.
import ./cartridge { Cartridge, Lane }
import ./helpers { block, cartridge_with, example, names_in, routine }
import ./planner { Planner }
import ./player { Player, clear, escape, has_words, message, right }

with Planner = planner.Desk.new()

test "a piece is added to the cursor's lane" {
  var player = Player.new(Cartridge.new())
  _ = player.press("latiles\t$400\t256\t{right}")
  expect player.press("\r").contains("Data, 1,024 bytes, aligned to 256, in bank 1 at $4000-$43FF")
  expect player.cart().pieces_in(:bank(1)) == [block("tiles", 1024, 256)]
}

test "a form with a mistake stays open at that field" {
  var player = Player.new(example())
  expect player.press("a\r").contains("Give it a name")
  expect player.press("main\r").contains("Give it a size")
  expect player.press("16385\r").contains("Give it a size")
  expect player.press("{clear}9\t3\r").contains("power of two")
  expect player.press("{clear}\r").contains("There's already a piece named main.")
  expect not player.press(escape).contains("Add a piece") and player.cart() == example()
}

test "a new piece that doesn't fit goes on the shelf" {
  var player = Player.new(example())
  expect message(player.press("aboss\r9000\r")).starts_with(
    "The sizes alone come to 5,972 bytes more than bank 0 holds. So boss is on the shelf."
  )
  expect player.selected() == "boss"
}

test "a piece is edited, unless it would no longer fit" {
  var player = Player.new(example())
  expect player.press("fe2\t{clear}9000\r").contains("4,316 bytes more than bank 1")
  expect player.press("{clear}50\r").contains("Edited drill2.")
  expect player.cart().entries["drill2"].piece == routine("drill2", 50)
  expect has_words(player.press(""), "✗ reads drill_art")
}

test "a move or an edit that's too large says by how much" {
  cart = cartridge_with([
    (block("cave", 9000), :bank(1)),
    (block("door"), :bank(1)),
    (block("mine", 8000), :shelf),
  ])
  refusal = "The sizes alone come to 616 bytes more than bank 1 holds."
  var player = Player.new(cart)
  form = player.press("lje\t{clear}8000\r")
  expect form.contains(refusal.trim_suffix(" holds.")) and form.contains("│ holds. ")
  _ = player.press(escape)
  expect player.press("dlll1").contains(refusal)
}

test "a new piece that padding keeps out says how far the best order runs over" {
  var player =
    Player.new(cartridge_with(["a", "b"].map(name => (block(name, 4100, 4096), Lane.bank(1)))))
  expect message(player.press("lathird\t4100\t4096\r")).starts_with(
    "Because of padding no order fits in bank 1, and the best runs 4,100 bytes past the end. "
      + "So third is on the shelf."
  )
  expect names_in(player.cart(), :shelf) == "third"
}
