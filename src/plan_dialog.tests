// Previewing and taking a plan, by keys.
import ./address_map
import ./cartridge { Cartridge }
import ./drawn
import ./file_format
import ./helpers { block, cartridge_with, example, intact, names_in, routine }
import ./piece { Name }
import ./plan_cases { bank_to_spare, crossed_art, large_boss, pinned, pinned_hero, shelved_song }
import ./player { Player, end, escape }
import ./screen_check

with Planner = planner.Desk.new()

table PreviewKey | typed: Str {
  more           | "+"
  fewer          | "-"
  line_up        | "\x1b[A"
  line_down      | "\x1b[B"
  previous_page  | "\x1b[5~"
  next_page      | "\x1b[6~"
  top            | "\x1b[H"
  bottom         | "\x1b[F"
  take_and_plan  | "\ro"
  close_and_plan | "\x1bo"
}

fn check_typing_ahead(keys: [PreviewKey], size: (Int, Int)) {
  // The names are wrapped, so that the list is several pages long. A second - is refused.
  counted = List.filled_by(400, at => "n{at}").join("")
  (long, longer) = (Name(counted.first_bytes(700)), Name(counted))
  cart = cartridge_with([(block(long), :shelf), (block(longer), :shelf), (routine("a"), :bank(2))])
  start = pinned(cart, ["a", long])

  var slow = Player.new(start, size)
  _ = slow.press("o")
  for key in keys { _ = slow.press(key.typed) }

  var ahead = Player.new(start, size)
  expect ahead.press("o{keys.map(key => key.typed).join("")}") == slow.press("")
  expect ahead.cart() == slow.cart()
}

test "a plan is shown first, and is taken as one change" {
  var player = Player.new(crossed_art())
  screen = player.press("o")
  expect screen.contains("Reads out of sight: 2 → 0") and screen.contains("Switches: 16 → 0")
  expect screen.contains("2 pieces would move")
  expect not player.press(escape).contains("would move") and player.cart() == crossed_art()
  expect not player.screen.app.has_unsaved_changes

  expect player.press("o\r").contains(" 0 switches a frame   ✓ nothing out of sight")
  planned_map = address_map.render(player.cart())
  _ = player.press("z")
  expect address_map.render(player.cart()) == address_map.render(crossed_art())
  _ = player.press("y")
  expect address_map.render(player.cart()) == planned_map
}

test "if no better layout is found, Enter closes the preview and leaves nothing to undo" {
  var player = Player.new(Cartridge.new())
  expect player.press("o").contains("No better layout was found for 2 banks.")
  expect not player.press("\r").contains("No better layout")
  expect player.press("z").contains("There's nothing to undo.")
  expect not player.screen.app.has_unsaved_changes
}

test "the preview lists what stays on the shelf, whatever is marked" {
  var player = Player.new(shelved_song(), (60, 14))
  _ = player.press("l o")
  expect player.read_preview() == [
    "Banks: 3 → 3",
    "Reads out of sight: 0 → 0",
    "Pieces on the shelf: 2 → 1",
    "Switches: 0 → 0",
    "1 piece would move",
    "spare stays on the shelf",
    "song: Shelf → Bank 2",
  ]
}

test "the example's plan can all be read at 60 by 14, and is what Enter gives" {
  var player = Player.new(example(), (60, 14))
  _ = player.press("o")
  rows = player.read_preview()
  expect rows[1..4]
    == ["Reads out of sight: 3 → 0", "Pieces on the shelf: 2 → 0", "Switches: 82 → 10"]
  player.press_and_check("\r")
  expect rows == screen_check.preview_of(example(), player.cart())
}

test "the preview has all of a long name, and of a count of billions" {
  (user, target) = (Name(List.filled_by(150, at => "u{at}").join("")), Name("t".repeat(70)))
  cart = cartridge_with(
    [(routine(user), :bank(1)), (block(target), :bank(2)), (block("song"), :shelf)],
    [(user, target, 4_294_967_295)],
  )
  var player = Player.new(pinned(cart, [user, target]), (60, 14))
  _ = player.press("o")
  rows = player.read_preview()
  _ = player.press("\r")
  expect rows.join("").replace(" ", "")
    == screen_check.preview_of(cart, player.cart()).join("").replace(" ", "")
}

test "+ plans for another bank, which is added and undone with the plan" {
  var player = Player.new(pinned_hero(), (60, 14))
  expect player.press("o").contains("No better layout was found for 3 banks.")
  _ = player.press("+")
  expect player.cart() == pinned_hero()
    and player.read_preview() == [
      "Banks: 3 → 4",
      "Reads out of sight: 2 → 1",
      "Pieces on the shelf: 0 → 0",
      "Switches: 16 → 10",
      "2 pieces would move",
      "hero reads hero_art, still out of sight",
      "cave: Bank 2 → Bank 3",
      "cave_art: Bank 1 → Bank 3",
    ]

  expect player.press("\r").contains("Took the plan for 4 banks.")
  expect names_in(player.cart(), :bank(3)).words().list().sorted() == ["cave", "cave_art"]
  _ = player.press("z")
  expect player.cart() == pinned_hero()
}

test "no bank is added if it doesn't help" {
  var player = Player.new(large_boss())
  expect player.press("o").contains(" stays on the shelf")
  expect player.press("\r").contains("✓ nothing out of sight   1 on the shelf")
  expect player.press("o").contains("No better layout was found for 3 banks.")
  expect player.press("+").contains("No better layout was found for 4 banks.")
  _ = player.press("\r")
  expect player.cart().banks.size == 3
}

test "- plans for one bank fewer, or says that it found no layout" {
  var player = Player.new(bank_to_spare())
  expect player.press("lllo").contains("No better layout was found for 4 banks.")
  screen = player.press("-")
  expect screen.contains("Banks: 4 → 3") and screen.contains("1 piece would move")
  expect screen.contains("c: Bank 3 → Bank ")
  expect player.press("-").contains("No layout was found for 2 banks.")
  expect player.press("\rz").contains("There's nothing to undo.")

  player.press_and_check("o-\r")
  expect player.cart().banks.size == 3 and player.selected() == "c"
  player.press_and_check("z")
  expect player.cart() == bank_to_spare()
}

test "a bank that holds a pinned piece can't go" {
  var player = Player.new(pinned(bank_to_spare(), ["c"]), (60, 14))
  screen = player.press("o-")
  expect screen.contains("Bank 3 can't go, since c is pinned there.")
  expect screen.contains("No better layout was found for 4 banks.")
  expect not player.press("+-").contains("pinned there")
}

test "a plan stays as it was after a refusal, and each new one is listed from its top" {
  var player = Player.new(pinned(example(), ["play_music"]), (60, 14))
  first = player.press("o")
  expect player.press("{end}+-") == first
  rows = player.read_preview()
  expect player.press("-").contains("since play_music is pinned there.")
  _ = player.press("\r")
  expect rows == screen_check.preview_of(example(), player.cart())
}

test "a plan is for 2 to 256 banks" {
  var cart = Cartridge.new(), player = Player.new(cart)
  screen = player.press("o-")
  expect screen.contains("found for 2 banks.") and screen.contains("needs at least 2 banks.")

  while cart.banks.size < 256 { cart.add_bank() }
  player = Player.new(cart)
  expect player.press("o+").contains("found for 256 banks.")
  expect player.press("-").contains("Banks: 256 → 255")
}

test "whatever the preview showed, Enter gives it, and z takes it back" (seed: u64) {
  cart = each(drawn.from_seed(seed), drawn.padded_from_seed(seed))
  var player = Player.new(cart, (60, 14))
  has_plan = player.press(["o", "o+", "o-"][Int(seed % 3)]).contains("would move")
  rows = player.read_preview()
  player.press_and_check("\r")
  if has_plan {
    expect rows == screen_check.preview_of(cart, player.cart())
    expect intact(file_format.encode(player.cart())) == player.cart()
    player.press_and_check("z")
  }

  expect player.cart() == cart
}

test "the preview says what it's looking for, and keys work meanwhile" {
  var player = Player.new(example(), (60, 14))
  player.session.send_keys("o++-")
  screen = player.render().text()
  expect screen.contains("Looking for a layout of 5 banks…") and screen.contains("Esc close")
  expect not screen.contains("would move") and not screen.contains("Enter")

  player.session.send_keys(escape)
  expect not player.render().text().contains("Looking") and player.cart() == example()
}

test "keys that are typed ahead in the preview do what they do when typed slowly" (
  keys: List<PreviewKey>,
) {
  check_typing_ahead(keys.first_items(8), each((60, 14), (80, 19)))
}

test "a list that's scrolled ahead of its plan stops at its ends, and at a refusal" {
  keys: List<PreviewKey> = each(
    [:next_page, :next_page, :line_down, :previous_page],
    [:line_up, :previous_page, :line_down],
    [:bottom, :line_down, :next_page, :line_up],
    [:bottom, :previous_page, :more, :next_page],
    [:fewer, :bottom, :fewer],
    [:fewer, :fewer, :next_page, :next_page, :top, :next_page],
    List.filled(200, PreviewKey.line_down) + [PreviewKey.line_up],
  )
  check_typing_ahead(keys, each((60, 14), (80, 19)))
}
