// The games that a build rewrites while they're open.
import ./cartridge { Cartridge, Entry, Rate }
import ./console { BankNumber }
import ./helpers { block, file_of, in_bank, intact, routine }
import ./piece { Name, PieceSize }

pub fn small_pieces(hero_size: PieceSize = 4000) -> List<Entry> {
  [
    in_bank(0, routine("main", 2000), is_pinned: true),
    in_bank(1, routine("hero", hero_size)),
    in_bank(1, block("hero_art", 12_000)),
  ]
}

pub const small_uses: List<(Name, Name, Rate)> = [("hero", "hero_art", 5)]

pub fn small_game(hero_size: PieceSize = 4000) -> Text {
  file_of(2, small_pieces(hero_size), small_uses)
}

pub fn small_game_with_three_banks() -> Cartridge { intact(file_of(3, small_pieces(), small_uses)) }

pub fn big_game() -> Text {
  file_of(
    16,
    List.filled_by(640, at => in_bank(BankNumber(at / 40), routine("p{at}", 200))),
    List.filled_by(640, at => (Name("p{at}"), Name("p{(7 * at + 1) % 640}"), Rate(1))),
  )
}
