// The lanes, the panel below them and the cursor.
import extra/term_ui as ui
import ./cartridge { Rate }
import ./helpers { block, cartridge_with, example, routine }
import ./piece { Name }
import ./planner { Planner }
import ./player { Player, down, end, has_words, left, page_down, right, up }

with Planner = planner.Desk.new()

test "the banks that can't be seen with the cursor's are called hidden" {
  var player = Player.new(example())
  expect player.press("").count("hidden") == 0
  titles = player.press(right).lines()[2].split_text("│").map(title => title.contains("hidden"))
  expect titles == [false, false, true, true]
}

test "the cursor stays on the lanes" {
  var player = Player.new(example())
  _ = player.press("{left}{up}")
  expect player.selected() == "font"
  _ = player.press("{end}{down}{right.repeat(9)}")
  expect player.selected() == "title_art"
}

test "lanes and long lists scroll, and the fixed bank stays on the screen" {
  var player = Player.new(cartridge_with(List.filled_by(50, at => (block("b{at}"), :bank(3)))))
  screen = player.press("lll{end}")
  expect screen.contains("Fixed") and not screen.contains("Bank 1") and screen.contains("Shelf")
  expect ui.highlighted_text(player.frame()).contains("b49")
}

test "a wide screen has room for addresses" {
  var player = Player.new(example(), (160, 30))
  expect player.press("").contains("▦ 4000 miner_art")
}

test "a screen of 60 by 14 lists three pieces in each lane, and follows the cursor" {
  var player = Player.new(example(), (60, 14))
  screen = player.press("")
  expect screen.starts_with(" 82 switches a frame")
  expect has_words(screen, "13356 72 2956 │ 12900 0 3484 │ 12300 1348 2736 │")
  expect has_words(screen, "▦ font 3000│ ▦ miner_art 4000│ ▦ cave_map 3000│")
  expect has_words(screen, "ƒ collide 3100│ ƒ miner_move 2900│✗▦ drill_art 1100│")

  for _ in 0..6 {
    _ = player.press("j")
    expect ui.highlighted_text(player.frame()).contains(player.selected())
  }

  expect player.selected() == "vblank"
  expect player.press("f").contains("│✗ƒ drill ")
  expect player.press(" ").contains("│✗● drill ")
}

test "f goes round the flagged pieces, and the panel says what each can't see" {
  var player = Player.new(example())
  screen = player.press("f")
  expect has_words(screen, "Routine, 1,200 bytes, in bank 1 at $6DB4-$7263")
  expect has_words(screen, "✗ reads drill_art Bank 2 2 a frame OUT OF SIGHT")
  expect has_words(screen, "→ calls play_sound Bank 3 1 a frame 2 switches")
  expect has_words(screen, "← called by miner_move Bank 1 1 a frame in sight")
  expect screen.contains("←ƒ miner_move") and screen.contains("→ƒ play_sound")

  expect has_words(player.press("f"), "✗ read by drill Bank 1")
  _ = player.press("fffff")
  expect player.selected() == "drill"
}

test "a long list of uses scrolls" {
  blocks = List.filled_by(20, at => (block("b{at}"), Lane.shelf))
  uses = blocks.map(((piece, _)) => (Name("main"), piece.name, Rate(0)))
  var player = Player.new(cartridge_with([(routine("main"), :bank(0))] + blocks, uses))
  expect not has_words(player.press(""), "reads b19")
  expect has_words(player.press(page_down.repeat(6)), "reads b19 Shelf now and then not counted")
}
