// The files that opening an outgrown game is specified by.
import ./cartridge { Entry, Rate }
import ./helpers { block, file_of, in_bank, routine }
import ./piece { Name, PieceSize }

// Returns a file of three banks, whose fixed bank starts with a pinned `main` of 16,000 bytes.
pub fn game_with(others: [Entry], uses: [(Name, Name, Rate)] = []) -> Text {
  file_of(3, [in_bank(0, routine("main", 16_000), is_pinned: true)] + others, uses)
}

// Bank 1 has room for a song of 384 bytes.
pub fn hero_game(
  song_size: PieceSize = 500,
  others: [Entry] = [],
  uses: [(Name, Name, Rate)] = [],
) -> Text {
  pieces = [routine("hero", 4000), block("hero_art", 12_000), block("song", song_size)]
  reads: List<(Name, Name, Rate)> = [("hero", "hero_art", 5)]
  game_with(pieces.map(piece => in_bank(1, piece)) + others, reads + uses)
}

pub fn pinned_last() -> Text {
  game_with([
    in_bank(1, routine("a", 9000)),
    in_bank(1, routine("b", 7000)),
    in_bank(1, routine("c", 300)),
    in_bank(1, routine("d", 1000), is_pinned: true),
  ])
}

pub fn two_banks_over() -> Text {
  hero_game(
    others: [in_bank(0, routine("lib", 500)), Entry { piece: block("spare"), lane: :shelf }],
    uses: [("hero", "lib", 3)],
  )
}

pub fn too_much_pinned() -> Text {
  game_with([
    in_bank(1, routine("a", 9000), is_pinned: true),
    in_bank(1, routine("b", 8000), is_pinned: true),
    in_bank(1, routine("c", 100)),
  ])
}

pub fn second_song() -> Text { hero_game(others: [in_bank(2, block("song"))]) }
