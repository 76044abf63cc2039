// A routine or a block of data, as the hobbyist describes it.
import ./console { bank_size }

const label_chars = ascii_set_where(c => c is 'a'..='z' | 'A'..='Z' | '0'..='9' | '_' | '.')

// A name is one word, so that other tools can read it from the address map.
pub type Name = Text where is_label(it), "must be made of letters, digits, _ and ."

pub type PieceSize = Int where 1 <= it <= bank_size

// The numbers that divide a bank's size are the powers of two up to it.
pub type Alignment = Int
  where 1 <= it <= bank_size and bank_size % it == 0, "must be a power of two from 1 to 16384"

pub type Kind = routine | data

pub data Piece { name: Name, kind: Kind, size: PieceSize, alignment: Alignment = 1 }

fn is_label(text: Str) -> Bool {
  not text.is_empty() and text.bytes.all(c => label_chars.has(c))
}

expect Name.of("level_2.tiles") is not none
expect Name.of(each("", "two words", "a\nb", "\x1b[2J", "a;b")) is none
expect Alignment.of(each(1, 2, 256, 16_384)) is not none
expect Alignment.of(each(-2, 0, 3, 96, 32_768)) is none
