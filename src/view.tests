// The screen as a whole, and the keys that need no dialog. The lanes and each form or dialog have
// their tests beside them.
import ./cartridge { Cartridge, Lane, Rate }
import ./drawn
import ./file_format
import ./helpers { block, cartridge_with, example, intact, names_in, routine }
import ./piece { Name }
import ./planner { Planner }
import ./player { Player, down, end, escape, has_words, message, up }

with Planner = planner.Desk.new()

// Single keys, and runs of them that get through a form.
table Keys      | typed: Str {
  next_lane     | "l"
  previous_lane | "h"
  next_piece    | "j"
  next_flag     | "f"
  mark          | " "
  move          | "m"
  to_fixed      | "0"
  to_bank_2     | "2"
  to_bank_4     | "4"
  shelve        | "x"
  pin           | "p"
  add_bank      | "+"
  remove_bank   | "-"
  add           | "anew\t900\t512\r\x1b"
  rename        | "e_\r\x1b"
  grow          | "e\t0\r\x1b"
  change_kind   | "e\t\t\t\x1b[C\r\x1b"
  add_use       | "uart\r3\r\x1b"
  delete        | "d"
  suggest       | "s"
  plan          | "o"
  take_plan     | "o\r"
  plan_more     | "o+\r"
  plan_fewer    | "o-\r"
  enter         | "\r"
  escape        | "\x1b"
  undo          | "z"
  redo          | "y"
}

// The wide screen has room for the addresses of up to 12 banks.
fn drawn_player(seed: u64) -> Player {
  cart = drawn.from_seed(seed)
  Player.new(cart, each((60, 14), (80, 24), (30 * (min(cart.banks.size, 12) + 2), 48)))
}

test "the screen shows the totals, and each bank's bytes and flags" {
  var player = Player.new(example())
  screen = player.press("")
  expect screen.contains("82 switches a frame   ✗ 3 reads out of sight   2 on the shelf")
  expect screen.contains(" 13356    72  2956 │ 12900     0  3484 │")
  expect screen.contains("✗ƒ drill") and screen.contains("✗▦ drill_art")
}

test "the screen at 80 by 24 has its rules, its panel and seven rows of pieces" {
  var player = Player.new(example())
  expect player.press("f").lines().map(line => "{line.trim_end()}") == [
    " 82 switches a frame   ✗ 3 reads out of sight   2 on the shelf, not counted",
    "────────────────────────────────────────────────────────────────────────────────",
    " Fixed             │ Bank 1 ✗          │ Bank 2 ✗   hidden │ Bank 3 ✗   hidden ▸",
    " ▒▒▒▓▓▓▓▓▓▓▓▓▓▓··· │ ▒▒▒▒▒▒▒▒▓▓▓▓██··· │ ▒▒▒░▒▒▒▒▒▒▓▓▓▓··· │ ▒▒▒▓▓▒▒▓········· │",
    "  used   pad  free │  used   pad  free │  used   pad  free │  used   pad  free │",
    " 13356    72  2956 │ 12900     0  3484 │ 12300  1348  2736 │  7700     0  8684 │",
    "───────────────────│───────────────────│───────────────────│───────────────────│",
    " ▦ font        3000│ ▦ miner_art   4000│ ▦ cave_map    3000│✗▦ bat_art     2000│",
    " ▦ sine_table   256│✗▦ song_cave   3300│ ▦ cave_tiles  4100│ ▦ waves        500│",
    " ƒ collide     3100│←ƒ miner_move  2900│✗▦ drill_art   1100│✗ƒ play_music  2800│",
    " ƒ text_box    2600│ ƒ miner_draw  1500│ ƒ cave_scroll 2400│ ▦ sounds      1500│",
    " ƒ main ⚑      2200│✗ƒ drill       1200│✗ƒ bat_think   1700│→ƒ play_sound   900│",
    " ƒ unpack      1300│                   │                   │                   │",
    " ƒ vblank ⚑     900│                   │                   │                   │",
    "╭ drill ───────────────────────────────────────────────────────────────────────╮",
    "│ Routine, 1,200 bytes, in bank 1 at $6DB4-$7263                               │",
    "│ ✗ reads     drill_art         Bank 2          2 a frame  OUT OF SIGHT        │",
    "│ → calls     play_sound        Bank 3          1 a frame  2 switches          │",
    "│ ← called by miner_move        Bank 1          1 a frame  in sight            │",
    "│                                                                              │",
    "│                                                                              │",
    "╰──────────────────────────────────────────────────────────────────────────────╯",
    "",
    "? help  a add  e edit  u uses  space mark  m move  s suggest  w map  q quit",
  ]
}

test "a huge switch count doesn't cut the warning short" {
  var player = Player.new(
    cartridge_with(
      [(routine("draw"), :bank(1)), (block("tiles"), :bank(2)), (block("song"), :shelf)],
      [("draw", "tiles", 4_294_967_295)],
    )
  )
  expect player.press("")
    .contains("8,589,934,590 switches a frame   ✗ 1 read out of sight   1 on the shelf")
}

test "a huge switch count leaves both figures in view on a narrow screen" {
  names = List.filled_by(30, at => Name("b{at}"))
  placed = names.map(name => (block(name), Lane.bank(2)))
  cart = cartridge_with(
    placed + [(routine("draw"), Lane.bank(1)), (block("song"), Lane.shelf)],
    names.map(name => (Name("draw"), name, Rate(4_294_967_295))),
  )
  var player = Player.new(cart, (60, 14))
  screen = player.press("")
  expect screen.contains(" 257,698,037,700 switches") and screen.contains("✗ 30 reads")
}

test "a screen of any size can be drawn" (columns: u8, rows: u8, steps: u8) {
  var player = Player.new(example(), (Int(columns), Int(rows)))
  _ = player.press("lj".repeat(Int(steps) % 6))
  for dialog in ["a", "s", "?", "fu", "o"] { _ = player.press(dialog) + player.press(escape) }
}

test "a digit sends the selected piece to that bank, and says what that changed" {
  var player = Player.new(example())
  screen = player.press("ff1")
  expect screen.contains("Moved drill_art to Bank 1. Switches: 82 → 78. Out of sight: 3 → 2.")
  expect screen.contains("78 switches a frame") and not screen.contains("✗ƒ drill")
  expect player.selected() == "drill_art" and player.screen.app.lane == :bank(1)
  expect not player.press(down).contains("Moved")
}

test "marked pieces move together" {
  var player = Player.new(example())
  screen = player.press("l  l")
  expect screen.contains("● miner_art") and screen.contains("2 marked, 7,300 bytes")
  expect player.press("m").contains("The sizes alone come to 3,216 bytes more than bank 2 holds.")
  expect player.cart() == example() and player.screen.app.marked.size == 2

  expect player.press("lm").contains("Moved 2 pieces to Bank 3.")
  expect names_in(player.cart(), :bank(1)) == "miner_move miner_draw drill"
  expect player.screen.app.marked.is_empty()
}

test "a mark can be taken off" {
  var player = Player.new(example())
  expect player.press("  {up} ").contains("1 marked")
  _ = player.press(escape)
  expect player.press("m").contains("Mark some pieces with Space first.")
}

test "x shelves a piece, and a bank has to exist to take one" {
  var player = Player.new(example())
  expect player.press("7").contains("There's no bank 7.")
  _ = player.press("x")
  expect names_in(player.cart(), :shelf) == "font title title_art"
}

test "banks are added and removed, even under the cursor" {
  var player = Player.new(example())
  expect player.press("-").contains("The last bank has to be empty")
  expect player.press("+llll").contains("There's nothing here yet.")
  expect player.press("-").contains("Removed bank 4.") and player.cart() == example()
}

test "changes are undone and redone, and a new one ends the redoing" {
  var player = Player.new(example())
  _ = player.press("ff1+")
  changed = player.cart()
  expect player.press("zz").contains("Undone: Moved drill_art to Bank 1. Switches: 78 → 82.")
  expect player.cart() == example() and player.screen.app.lane == :bank(2)
  expect player.press("z").contains("There's nothing to undo.")

  _ = player.press("yy")
  expect player.cart() == changed
  expect player.press("zxy").contains("There's nothing to redo.")
}

test "the last 200 changes can be undone" {
  var state = App.new(Cartridge.new())
  for _ in 0..201 { state.add_bank() }
  for _ in 0..201 { state.undo() }
  expect state.version.cart.banks.size == 3
}

test "a seventeenth piece with no aligned place is refused, and nothing changes" {
  held = List.filled_by(16, at => (block("b{at}", 100, 1024), Lane.bank(1)))
  cart = cartridge_with(held + [(block("more", 100, 1024), Lane.shelf)])
  var player = Player.new(cart)
  expect message(player.press("llll1")).starts_with(
    "No order was found for bank 1, and the best one tried runs 100 bytes past the end."
  )
  expect player.cart() == cart
}

test "a deleted piece comes back with its uses" {
  var player = Player.new(example())
  expect player.press("f {up}fd").contains("Deleted drill. Switches: 82 → 76. Out of sight: 3 → 2.")
  expect player.screen.app.marked.is_empty()
  _ = player.press("z")
  expect player.cart() == example()
}

test "the help fits on the screen, as does the line of common keys" {
  var player = Player.new(example())
  expect player.press("").contains("q quit")
  screen = player.press("?")
  expect screen.contains("write the address map") and screen.contains("⚑ pinned")
  expect has_words(screen, "o plan the whole game") and screen.contains("more or fewer banks")
  expect not player.press("q").contains("Keys and signs") and not player.session.has_quit()
}

test "whatever is typed, the cursor is on a piece, and the work can be saved and undone" (
  steps: List<Keys>,
) {
  var player = Player.new(example())
  for step in steps.first_items(60) {
    _ = player.press(step.typed)
    state = player.screen.app
    expect state.selected() is not none or state.version.pieces_in(state.lane).is_empty()
    expect state.marked.all(name => state.version.cart.entries.has(name))
  }

  expect intact(file_format.encode(player.cart())) == player.cart()
  for _ in 0..200 { player.screen.app.undo() }
  expect player.cart() == example()
}

test "a screen of 60 by 14 or more lists its pieces, whatever message it shows" {
  var player = Player.new(example(), (each(60, 73, 79, 80, 120), each(14..26)))
  for keys in ["", end, "f ", "2", "{escape}ff1", "z", "aboss\r9000\r"] {
    player.press_and_check(keys)
  }
}

test "a long warning leaves the totals, the byte counts and the message in view" {
  var player = Player.new(example(), (each(60, 80), each(14..26)))
  player.screen.app.save_problem = "no such folder as {"very/".repeat(each(1, 200))}"
  screen = player.press("l0")
  expect screen.contains("82 switches") and screen.contains("Not saved")
  expect has_words(screen, "13356 72 2956 │ 12900 0 3484 │")
  expect screen.contains("The sizes alone come to 972 bytes more than bank 0 holds.")
}

test "every lane on the screen agrees with the cartridge" (seed: u64) {
  var player = drawn_player(seed)
  player.press_and_check("")
  for bank in player.cart().banks {
    if not bank.pieces.is_empty() { player.press_and_check(end) }
    player.screen.app.move_cursor(1, 0)
  }

  player.press_and_check(end)
}

test "whatever is typed, the screen agrees with the cartridge" (seed: u64, steps: List<Keys>) {
  var player = drawn_player(seed)
  for step in steps.first_items(20) { player.press_and_check(step.typed) }
  expect intact(file_format.encode(player.cart())) == player.cart()
}
