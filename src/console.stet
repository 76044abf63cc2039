// The imaginary console. It always sees the fixed bank at $0000, and sees one switchable bank at a
// time just above that.

pub const bank_size = 16_384
pub const fixed_bank = 0

// A game chooses its bank by writing one byte.
pub const max_banks = 256

pub type BankNumber = Int where 0 <= it < max_banks
pub type Offset = Int where 0 <= it <= bank_size

// Returns where the console sees this byte of a bank.
pub fn address(bank: BankNumber, offset: Offset) -> Int {
  if bank == fixed_bank { offset } else { bank_size + offset }
}

// Returns where this byte of a bank is in the cartridge's image.
pub fn image_offset(bank: BankNumber, offset: Offset) -> Int { bank * bank_size + offset }

// Writes an address or a bank's number as the screen and the map have it.
pub fn hex(number: Int, digits: Size) -> Text { number.hex(digits).upper_ascii() }

test address {
  0, 0x0123   => 0x0123
  1, 0        => 0x4000
  255, 0x3fff => 0x7fff
}

expect image_offset(3, 0x10) == 0xc010
