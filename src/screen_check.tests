// Sets a screen's text against its cartridge. What should be there is worked out from the banks'
// layouts and the uses alone, and shares no code with the report, the flags or the views.
import extra/tui
import ./cartridge { Cartridge, Use }
import ./piece { Name, Piece }

type Place { piece: Piece, bank: Int, address: Int }
type Facts { places: Map<Name, Place>, shelf: List<Piece>, unseen: List<Use>, switches: Int }

fn Facts.of(cart: Cartridge) -> Facts {
  var places = Map<Name, Place>(), unseen = List<Use>(), switches = 0
  for bank, layout in cart.banks {
    window = if bank == 0 { 0 } else { 0x4000 }
    for at, piece in layout.pieces {
      places[piece.name] = Place { piece, bank, address: window + layout.offsets[at] }
    }
  }

  for use, rate in cart.uses {
    user = places.get(use.user) else continue
    target = places.get(use.target) else continue
    if target.bank == 0 or target.bank == user.bank { continue }
    switches += 2 * rate
    if user.bank != 0 and target.piece.kind is :data { unseen.push(use) }
  }

  shelved = cart.entries.keys().filter(name => not places.has(name)).sorted()
  Facts { shelf: shelved.map(name => cart.entries[name].piece), places, unseen, switches }
}

fn Facts.is_flagged(self, piece: Piece) -> Bool {
  @unseen.any(use => use.user == piece.name or use.target == piece.name)
}

fn squeezed(text: Str) -> Text { text.words().list().join(" ") }
fn hex(address: Int) -> Text { address.hex(4).upper_ascii() }

// No dialog may be open, and the screen has to be 60 by 14 or more.
pub fn check(screen: Str, columns: Size, cart: Cartridge, selected: Piece?) {
  facts = Facts.of(cart)
  lines = screen.lines().filter(line => not line.starts_with("─"))
  check_totals(lines[0], columns, facts)

  panel = 1 + (lines[1..].find_where(line => not is_across_lanes(line)) else panic("lanes end"))
  rows = lines[1..panel].map(line => cells(line))
  expect rows[0].size >= min(cart.banks.size + 1, min(columns / 20, 4))

  var listed = List<Piece>()
  for column in 0..rows[0].size {
    listed.append(check_lane(rows.map(row => row[column]), cart, facts))
  }

  if selected is some(piece) {
    expect listed.has(piece)
    check_panel(lines[panel..], columns, piece, facts)
  }
}

fn is_across_lanes(line: Str) -> Bool { line.contains("│") and not line.starts_with("╭") }

// A narrow screen wraps a message, and a wide one may cut it at its edge.
pub fn check_message(screen: Str, columns: Size, message: Str) {
  is_whole = screen.words().list().join("").contains(message.words().list().join(""))
  expect is_whole or (columns >= 80 and screen.contains(tui.truncate(" {message}", columns)))
}

fn cells(line: Str) -> List<Text> {
  ruled = line.replace("◂", "│").replace("▸", "│")
  ruled.trim_end().trim_suffix("│").split_text("│").map(cell => "{cell}")
}

fn check_totals(line: Str, columns: Size, facts: Facts) {
  reads = if facts.unseen.is_empty() {
    "✓ nothing"
  } else {
    "✗ {facts.unseen.size.with_noun("read", "reads")}"
  }

  var expected = "{facts.switches.with_commas()} switches a frame   {reads} out of sight"

  // A narrow screen may cut the words after a count of billions, but not the figures.
  if columns < 80 and expected.char_count() > columns - 6 {
    expect line.starts_with(" {facts.switches.with_commas()} switches") and line.contains(reads)
    return
  }

  if not facts.shelf.is_empty() {
    expected.add("   {facts.shelf.size} on the shelf, not counted")
  }

  expect line.trim() == tui.truncate(expected, columns - 2)
}

// Returns the pieces that it lists.
fn check_lane(rows: [Text], cart: Cartridge, facts: Facts) -> List<Piece> {
  bank: Int? = match rows[0].words().list() {
    ["Fixed", ..] => 0
    ["Bank", number, ..] => number.to_int() else panic("{number} isn't a bank")
    ["Shelf", ..] => none
    else => panic("{rows[0]} isn't a title")
  }

  pieces = if bank is some(number) { cart.banks[number].pieces } else { facts.shelf }
  expect rows[0].contains("✗") == pieces.any(piece => facts.is_flagged(piece))

  used = pieces.sum(piece => piece.size)
  if bank is none {
    expect squeezed(rows[3]) == "{used.with_commas()} bytes"
  } else {
    end = pieces.map(piece => facts.places[piece.name].address % 0x4000 + piece.size).max() else 0
    expect squeezed(rows[2]) == "used pad free"
    expect squeezed(rows[3]) == "{used} {end - used} {16_384 - end}"
  }

  // A list that doesn't fit ends by saying how many pieces are above and below.
  var listed = rows[4..].filter(row => not row.is_blank()), above = 0, below = 0
  if rows[rows.size - 1].words().list() is ["↑", up, "↓", down] {
    above = up.to_int() else panic("{up} isn't a count")
    below = down.to_int() else panic("{down} isn't a count")
    _ = listed.pop()
  }

  expect above + listed.size + below == pieces.size
  expect listed.size >= min(pieces.size, 3)
  for at, row in listed { check_piece(row, pieces[above + at], cart, facts) }
  copy pieces[above..above + listed.size]
}

fn check_piece(row: Str, piece: Piece, cart: Cartridge, facts: Facts) {
  expect row.starts_with("✗") == facts.is_flagged(piece)

  address = if row.char_count() >= 27 and facts.places.get(piece.name) is some(place) {
    "{hex(place.address)} "
  } else {
    ""
  }

  pin = if cart.entries[piece.name].is_pinned { " ⚑" } else { "" }
  expected = "{address}{piece.name}{pin} {piece.size}"
  after_signs = squeezed(row.char_list()[2..].map(sign => "{sign}").join(""))
  if after_signs.cut_text("…") is (start, some(size)) {
    expect expected.starts_with(start) and size == " {piece.size}"
  } else {
    expect after_signs == expected
  }
}

// A panel with no border has the name and the description on one line.
fn check_panel(lines: [Str], columns: Size, piece: Piece, facts: Facts) {
  has_border = lines[0].starts_with("╭")
  expect lines[0].contains(if has_border { " {piece.name} " } else { " {piece.name}: " })

  description = lines[if has_border { 1 } else { 0 }]
  if (columns < 80 or not has_border) and description.contains("…") { return }
  expect description.contains(
    if facts.places.get(piece.name) is some(place) {
      "in bank {place.bank} at ${hex(place.address)}-${hex(place.address + piece.size - 1)}"
    } else {
      "on the shelf"
    }
  )
}

// Returns the rows that a preview should have, if taking its plan turns one cartridge into the
// other.
pub fn preview_of(before: Cartridge, after: Cartridge) -> List<Text> {
  (was, now) = (Facts.of(before), Facts.of(after))
  moved = now.places.keys().filter(name => was.places.get(name)?.bank != now.places[name].bank)
  figures: List<Text> = [
    "Banks: {before.banks.size} → {after.banks.size}",
    "Reads out of sight: {was.unseen.size} → {now.unseen.size}",
    "Pieces on the shelf: {was.shelf.size} → {now.shelf.size}",
    "Switches: {was.switches.with_commas()} → {now.switches.with_commas()}",
    "{moved.size} {if moved.size == 1 { "piece" } else { "pieces" }} would move",
  ]

  figures
    + now.shelf.map(piece => "{piece.name} stays on the shelf")
    + now.unseen.map(use => "{use.user} reads {use.target}, still out of sight")
    + moved
      .sorted_by(name => (now.places[name].bank, name[..]))
      .map(name => "{name}: {was.lane_title(name)} → {now.lane_title(name)}")
}

fn Facts.lane_title(self, name: Name) -> Text {
  place = @places.get(name) else return "Shelf"
  if place.bank == 0 { "Fixed" } else { "Bank {place.bank}" }
}
