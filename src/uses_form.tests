// Saying what a routine uses, by keys.
import ./cartridge { Lane }
import ./helpers { block, cartridge_with, example, routine }
import ./planner { Planner }
import ./player { Player, clear, down, escape, has_words, right }

with Planner = planner.Desk.new()

test "a routine's uses are listed first, and one is added by part of its name" {
  var player = Player.new(example())
  screen = player.press("fu")
  expect has_words(screen, "▦ drill_art Bank 2 2 a frame")
  expect player.press("WAV\r").contains("How many times a frame does drill use waves?")
  expect player.press("-1\r").contains("That has to be a whole number")
  expect player.press("{clear}0\r").contains("4 reads out of sight")
  expect player.cart().uses.get(Use { user: "drill", target: "waves" }) == 0
}

test "a use is changed, or removed by emptying its rate" {
  var player = Player.new(example())
  expect player.press("fu{down}\r0\r").contains("100 switches a frame")
  expect player.press("\r{clear}\r").contains("drill no longer uses drill_art.")
  expect not player.press(escape).contains("What drill uses")
  expect player.cart().uses.size == example().uses.size - 1
}

test "a routine's call of itself can be removed, so that it can become data" {
  var player = Player.new(cartridge_with([(routine("fill"), :bank(0))], [("fill", "fill", 3)]))
  _ = player.press("u\r{clear}\r{escape}")
  expect player.press("e\t\t\t{right}\r").contains("Edited fill.")
}

test "any use that a cartridge has can be changed and removed by keys" {
  // Each name is part of the next, so the search has to tell them apart.
  pieces = [routine("a"), routine("ab"), block("abc")]
  (user, target) = (each(pieces[0].name, pieces[1].name), pieces[each(0..3)].name)
  (user_lane, other_lane) = (each(Lane.bank(1), :shelf), each(Lane.bank(0), :bank(1), :shelf))
  placed = pieces.map(piece => (piece, if piece.name == user { user_lane } else { other_lane }))
  var player = Player.new(cartridge_with(placed, [(user, target, 3)]))
  player.screen.app.mark_only(Set.of([user]))

  _ = player.press("u{target}\r{clear}7\r")
  expect player.cart() == cartridge_with(placed, [(user, target, 7)])
  _ = player.press("{target}\r{clear}\r")
  expect player.cart() == cartridge_with(placed)
}

test "the list of uses changes nothing until a rate is entered" {
  var player = Player.new(example())
  expect player.press("u").contains("Select the routine that reads font")
  expect player.press("funothing\r").contains("No other piece has such a name.")
  expect player.press("{clear}\r5{escape}").contains("type part of its name")
  expect player.cart() == example()
}
