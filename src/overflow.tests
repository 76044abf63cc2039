// Opens files whose banks list more than they can hold.
import random { Rng }
import ./cartridge { Rate }
import ./drawn
import ./helpers { block, file_of, file_with, in_bank, intact, names_in, routine }
import ./opening
import ./outgrown_cases { hero_game, pinned_last, second_song, too_much_pinned }

// Returns the names of the pieces that were sent, or else why the file was refused.
fn outcome(contents: Str) -> Text {
  opened = opening.open(contents) catch e { return e.reason }
  opened.overflows.flat_map(each => each.sent).map(name => "{name}").join(" ")
}

test "a piece only leaves if the bank is at least a byte over" {
  expect outcome(hero_game(384)) == "" and outcome(hero_game(385)) == "song"
}

test "pieces leave from the end, passing over a pinned one, and none is brought back" {
  expect outcome(pinned_last()) == "c b"
  cart = opening.open(pinned_last()).cart
  expect names_in(cart, :bank(1)) == "a d" and cart.banks[1].offsets == [0, 0x2328]
}

test "a piece leaves if only padding keeps it out" {
  expect outcome(file_with([block("a", 1, 8192), block("b", 1, 8192), block("c", 1, 8192)])) == "c"
}

test "a bank's first piece leaves too, if the pinned ones need its room" {
  pieces = [in_bank(1, routine("a", 1)), in_bank(1, routine("b", 16_384), is_pinned: true)]
  expect outcome(file_of(2, pieces)) == "a"
}

test "too much that's pinned is refused, with the figure for the bank's whole list" {
  expect outcome(too_much_pinned()) == "The sizes alone come to 716 bytes more than bank 1 holds."

  pinned = [block("a", 1, 16_384), block("b", 1, 16_384)].map(piece => in_bank(2, piece, true))
  expect outcome(hero_game(others: pinned))
    == "Because of padding no order fits in bank 2, and the best runs 1 byte past the end."
}

test "an outgrown file with another fault is refused for that fault" {
  expect outcome(second_song()) == "There's already a piece named song."
  expect outcome(hero_game(others: [in_bank(2, block("twin", 9000)); 2]))
    == "There's already a piece named twin."
  expect outcome(hero_game(uses: [("hero", "foe", 1)])) == "There's no piece named foe."
  expect outcome(hero_game(uses: [("song", "hero", 1)])).contains("so song can't be data.")
  expect outcome(hero_game(uses: [("hero", "hero_art", 1)])).contains("is listed twice.")
  expect outcome(file_of(257, [in_bank(1, block("a", 9000)), in_bank(1, block("b", 9000))]))
    == "A cartridge can't have more than 256 banks."
}

// The rule in its own words, with no shortcut. Returns the list that a person would mend the file
// to, and what they'd send from each bank, or none if some bank can't be mended.
fn mended_by_hand(entries: [Entry], bank_count: Size) -> (List<Entry>, List<(Int, Name)>)? {
  var mended = copy entries, sent = List<(Int, Name)>()
  for number in 0..bank_count {
    lane = cartridge.Lane.bank(BankNumber(number))
    while is_refused(mended.filter(entry => entry.lane == lane).map(entry => entry.piece)) {
      last = try mended.find_last_where(entry => entry.lane == lane and not entry.is_pinned)
      leaving = mended.remove(last)
      sent.push((number, leaving.piece.name))
      mended.push(Entry { ..leaving, lane: :shelf })
    }
  }

  (mended, sent)
}

fn is_refused(pieces: [Piece]) -> Bool {
  _ = Bank.packed(pieces) catch _ { return true }
  false
}

// Some banks have a few pieces of any shape, and others have too many to try every order.
fn drawn_entries(edit rng: Rng, bank_count: Size) -> List<Entry> {
  var entries = List<Entry>()
  for column in 0..=bank_count {
    lane: cartridge.Lane = if column < bank_count { :bank(BankNumber(column)) } else { :shelf }
    are_many = rng.below(4) == 0
    for at in 0..if are_many { rng.between(17, 30) } else { rng.below(9) } {
      name: Name = "p{column}_{at}"
      piece = if are_many {
        routine_of_many(edit rng, name)
      } else {
        drawn.any_piece(edit rng, name)
      }

      entries.push(Entry { piece, lane, is_pinned: rng.below(6) == 0 })
    }
  }

  entries
}

fn routine_of_many(edit rng: Rng, name: Name) -> Piece {
  alignment = piece.Alignment(drawn.one_of(edit rng, [1, 1, 16, 256, 1024]))
  Piece { ..routine(name, piece.PieceSize(rng.between(1, 1500))), alignment }
}

test "any file opens as if it had been mended by hand, or is refused if it can't be" (seed: u64) {
  var rng = random.new(seed), uses = List<(Name, Name, Rate)>()
  bank_count = Size(rng.between(2, 4))
  entries = drawn_entries(edit rng, bank_count)
  for user in entries.filter(entry => entry.piece.kind is :routine) {
    target = drawn.one_of(edit rng, entries)
    uses.push((user.piece.name, target.piece.name, drawn.any_rate(edit rng)))
  }

  contents = file_of(bank_count, entries, uses)
  (mended, sent) = mended_by_hand(entries, bank_count) else {
    expect opening.open(contents) fails file_format.Invalid { .. }
    return
  }

  opened = opening.open(contents)
  expect opened.overflows.flat_map(each => each.sent.map(name => (Int(each.bank), name))) == sent
  expect opened.overflows.all(each => not each.sent.is_empty())

  // The order of the pieces counts too, since the suggestions break ties by it.
  expected = intact(file_of(bank_count, mended, uses))
  expect opened.cart == expected and opened.cart.entries.keys() == expected.entries.keys()
  expect intact(file_format.encode(opened.cart)) == opened.cart
}

// Trying each shorter list in turn would take minutes for these.
test "thousands of pieces leave one bank, and the first ones stay" {
  (size, alignment, kept) = each((200, 1, 81), (1, 2, 8192), (260, 256, 32))
  pieces = List.filled_by(16_384, at => {
    block("p{at}", piece.PieceSize(size), piece.Alignment(alignment))
  })

  opened = opening.open(file_with(pieces))
  expect Set.of(opened.cart.banks[1].pieces) == Set.of(pieces[..kept])
  expect opened.overflows[0].sent == pieces[kept..].reversed().map(piece => piece.name)
}

test "thousands of small pieces leave, if they're listed after large ones that clash" {
  large = List.filled_by(4, at => block("tiles{at}", 2100, 4096)) + [block("song", 2000)]
  opened = opening.open(file_with(large + List.filled_by(6000, at => block("p{at}", 1))))
  expect opened.cart.banks[1].pieces.size == 4 and opened.overflows[0].sent.size == 6001
}
