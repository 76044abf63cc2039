// Short ways for tests to build a cartridge, and to look at one.
import json
import ./cartridge { Cartridge, Entry, Lane, Rate, Use }
import ./console { BankNumber }
import ./opening
import ./piece { Alignment, Kind, Name, Piece, PieceSize }
import ./sight

pub const example_file: [u8] = embed "../examples/moon_miner.json"

// Opens a file whose banks should all fit as they're listed.
pub fn intact(contents: [u8]) -> Cartridge {
  opened = opening.open(contents)
  expect opened.overflows.is_empty()
  opened.cart
}

pub fn example() -> Cartridge { intact(example_file) }

pub fn routine(name: Name, size: PieceSize = 100) -> Piece { Piece { name, kind: :routine, size } }

pub fn block(name: Name, size: PieceSize = 100, alignment: Alignment = 1) -> Piece {
  Piece { name, kind: :data, size, alignment }
}

// Returns a cartridge of four banks.
pub fn cartridge_with(placed: [(Piece, Lane)], uses: [(Name, Name, Rate)] = []) -> Cartridge {
  var cart = Cartridge.new()
  for _ in 0..2 { cart.add_bank() }
  for (piece, lane) in placed {
    cart.add(piece)
    cart.move(Set.of([piece.name]), lane)
  }

  for (user, target, rate) in uses { cart.set_use(Use { user, target }, rate) }
  cart
}

// Returns `count` routines of 800 bytes, which are numbered from `first`.
pub fn routines(first: Int, count: Size) -> List<Piece> {
  List.filled_by(count, at => routine("r{first + at}", 800))
}

pub fn in_bank(number: BankNumber, piece: Piece, is_pinned: Bool = false) -> Entry {
  Entry { piece, lane: :bank(number), is_pinned }
}

// Returns a file that lists these pieces in bank 1, whether or not they fit there.
pub fn file_with(pieces: [Piece], are_pinned: Bool = false) -> Text {
  file_of(2, pieces.map(piece => in_bank(1, piece, are_pinned)))
}

// Returns a file that lists each piece in its lane, whether or not it fits there.
pub fn file_of(bank_count: Size, entries: [Entry], uses: [(Name, Name, Rate)] = []) -> Text {
  var banks = List.filled(bank_count, List<Text>()), shelf = List<Text>()
  for entry in entries {
    listed = json.object()
      .put("name", entry.piece.name)
      .put("kind", entry.piece.kind.name)
      .put("size", entry.piece.size)
      .put("alignment", entry.piece.alignment)
      .put("pinned", entry.is_pinned)
      .finish()
    if entry.lane is :bank(number) { banks[number].push(listed) } else { shelf.push(listed) }
  }

  rates = uses.map(((user, target, rate)) => {
    json.object().put("user", user).put("target", target).put("per_frame", rate).finish()
  })

  lanes = `"banks": ` + array(banks.map(bank => array(bank))) + `, "shelf": ` + array(shelf)
  "\{{lanes}, \"uses\": {array(rates)}}"
}

fn array(items: [Text]) -> Text { "[{items.join(", ")}]" }

pub fn names_in(cart: Cartridge, lane: Lane) -> Text {
  cart.pieces_in(lane).map(piece => "{piece.name}").join(" ")
}

// The reads out of sight, the pieces on the shelf and the switches. Lower is better.
pub fn faults(cart: Cartridge) -> (Size, Size, Int) {
  report = sight.report(cart)
  (report.out_of_sight.size, cart.pieces_in(:shelf).size, report.switches)
}

// Returns true if the screen has all of these words in a row, however they're wrapped.
pub fn says(screen: Str, words: Str) -> Bool { screen.words().list().join(" ").contains(words) }

// These types make generated cartridges whose pieces often use each other, and whose banks are
// sometimes full.
pub type Pick = Int where 0 <= it < 8
pub type LanePick = Int where 0 <= it <= 4
pub type Chunks = Int where 1 <= it <= 12
pub type Power = Int where 0 <= it <= 12
pub data Sketched { kind: Kind, chunks: Chunks, power: Power, lane: LanePick, pin: Pick }
pub data Sketch { pieces: [Sketched; 8], uses: List<(Pick, Pick, u8)> }

// A piece that doesn't fit stays on the shelf.
pub fn Sketch.build(self) -> Cartridge {
  var cart = cartridge_with([])
  for at, each in @pieces {
    name: Name = "p{at}"
    cart.add(Piece { name, kind: each.kind, size: each.chunks * 700, alignment: 1 << each.power })
    cart.set_pinned(name, each.pin == 7)
    if each.lane < 4 {
      cart.move(Set.of([name]), :bank(each.lane)) catch :no_room(_, _) {}
    }
  }

  for (user, target, rate) in @uses {
    if @pieces[user].kind is :routine {
      cart.set_use(Use { user: "p{user}", target: "p{target}" }, rate)
    }
  }

  cart
}
