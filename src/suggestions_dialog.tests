// Reading and taking suggestions, by keys.
import ./helpers { cartridge_with, example, routine }
import ./plan_cases { crossed_art }
import ./planner { Planner }
import ./player { Player, down, escape, has_words }

with Planner = planner.Desk.new()

test "a suggestion is taken, and does what it said" {
  var player = Player.new(example())
  screen = player.press("s")
  expect has_words(screen, "To Bank 3: bat_think, song_cave 5,000 bytes")
  expect screen.contains("brings 2 reads into sight, saves 24 switches")
  expect player.press("\r")
    .contains("Moved 2 pieces to Bank 3. Switches: 82 → 58. Out of sight: 3 → 1.")
}

test "a suggestion's pieces can be marked, to look at them first" {
  var player = Player.new(example())
  expect player.press("s{down} ").contains("● bat_art") and player.cart() == example()
}

test "it says so if there's nothing to suggest" {
  var player = Player.new(Cartridge.new())
  expect player.press("s\r").contains("No move was found")
  expect not player.press(escape).contains("No move was found")
}

test "with nothing to suggest, it mentions o, which works at once" {
  var player = Player.new(crossed_art(), (60, 14))
  screen = player.press("s")
  expect screen.contains("No move was found") and screen.contains("press o to plan")
  expect player.press(each("o", "\x1bo")).contains("2 pieces would move")
}

test "a pinned piece isn't suggested, even after it's renamed" {
  placed = [(routine("main"), Lane.bank(0)), (routine("draw"), Lane.bank(1))]
  var player = Player.new(cartridge_with(placed, [("main", "draw", 1)]))
  expect player.press("s").contains("To Bank 1: main")
  expect player.press("{escape}pe2\r").contains("main2 ⚑")

  screen = player.press("s")
  expect screen.contains("To Fixed: draw") and not screen.contains("To Bank 1")
  expect player.press("{escape}p").contains("Unpinned main2.")
}
