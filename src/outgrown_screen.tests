// What the screen shows of a file that has outgrown a bank. overflow.tests has which pieces leave.
import ./console
import ./helpers { file_of, in_bank, names_in, routine, says }
import ./outgrown_cases { game_with, hero_game, pinned_last, two_banks_over }
import ./planner { Planner }
import ./player { Player, has_words }

with Planner = planner.Desk.new()

test "an outgrown file opens on the piece that went, and says so until the first key" {
  var player = Player.opening(hero_game())
  var screen = player.press("")
  expect says(
    screen,
    "Bank 1 can't hold all its pieces, so 1 went to the shelf. Press o for a plan.",
  )
  expect player.selected() == "song" and player.screen.app.lane is :shelf
  expect player.press("") == screen

  screen = player.press("hh")
  expect has_words(screen, "16000 0 384 │ 16000 0 384 │") and not screen.contains("can't hold")
  expect player.press("z").contains("There's nothing to undo.")
  expect not player.screen.app.has_unsaved_changes
}

test "a plan finds a bank for the piece that went, and z puts it back on the shelf" {
  var player = Player.opening(hero_game())
  _ = player.press("o")
  expect player.read_preview()[4..] == ["1 piece would move", "song: Shelf → Bank 2"]
  player.press_and_check("\rz")
  expect names_in(player.cart(), :shelf) == "song"
  player.press_and_check("y")
  expect names_in(player.cart(), :bank(2)) == "song"
}

test "a file with an exactly full bank opens as usual" {
  var player = Player.opening(hero_game(384))
  screen = player.press("")
  expect has_words(screen, "16384 0 0") and not screen.contains("shelf")
  expect player.screen.app.notice is none and player.selected() == "main"
}

test "the cursor starts on the first piece that left the lowest bank" {
  var player = Player.opening(pinned_last())
  expect player.press("").contains("so 2 went") and player.selected() == "c"
  expect player.press("hhk").contains("in bank 1 at $4000-")
  expect player.press("j").contains("in bank 1 at $6328-")

  player = Player.opening(two_banks_over())
  expect player.selected() == "lib" and names_in(player.cart(), :shelf) == "lib song spare"
}

test "the fixed bank is Bank 0 in the message" {
  var player = Player.opening(game_with([in_bank(0, routine("lib", 500))]))
  expect player.press("").contains("Bank 0 can't hold all its pieces, so 1 went")
}

test "all of the message can be read on a screen of 60 by 14 or more" {
  var player = Player.opening(two_banks_over(), (each(60, 79, 80, 81, 120), each(14, 19, 24)))
  player.press_and_check("")
  expect says(
    player.press(""),
    "2 banks can't hold all their pieces, so 2 went to the shelf. Press o for a plan.",
  )
}

test "the message counts 256 banks that each lose their last piece" {
  entries = List.filled_by(16_384, at => {
    in_bank(console.BankNumber(at / 64), routine("r{at / 64}_{at % 64}", 260))
  })

  var player = Player.opening(file_of(256, entries), (60, 14))
  expect says(player.press(""), "256 banks can't hold all their pieces, so 256 went to the shelf.")
  expect player.selected() == "r0_63"
  expect player.cart().pieces_in(:shelf).all(piece => piece.name.ends_with("_63"))
}
