// The address map, a text file that says where every piece goes. Each line is either one piece,
// with its fields between spaces, or a comment that starts with a semicolon.
import ./bank { Bank }
import ./cartridge { Cartridge }
import ./console { BankNumber, Offset, address, bank_size, fixed_bank, hex, image_offset }
import ./piece { Piece }
import ./sight

pub const first_line = "; Cartridge address map"

pub fn render(cart: Cartridge) -> Text {
  report = sight.report(cart)
  var text = "{first_line}\n; {report.switches} bank switches a frame\n"
  for use in report.out_of_sight {
    user = cart.entries[use.user].lane.title()
    target = cart.entries[use.target].lane.title()
    text.add("; OUT OF SIGHT: {use.user} ({user}) reads {use.target} ({target})\n")
  }

  for piece in cart.pieces_in(:shelf) { text.add("; NOT PLACED: {piece.name}\n") }

  text.add(";\n; start  last   image   size  align  kind     name\n")
  for number, bank in cart.banks { text.add(bank_section(BankNumber(number), bank)) }
  text
}

fn bank_section(number: BankNumber, bank: Bank) -> Text {
  usage = bank.usage()
  role = if number == fixed_bank { "fixed" } else { "switchable" }
  var text = "\n; Bank {number}, {role}: "
  text.add("{usage.used} used + {usage.padding} padding + {usage.free} free = {bank_size}\n")
  for at, piece in bank.pieces { text.add(piece_line(number, bank.offsets[at], piece)) }
  text
}

fn piece_line(number: BankNumber, offset: Offset, piece: Piece) -> Text {
  start = address(number, offset)
  fields = [
    "{hex(number, 2)}:{hex(start, 4)}",
    hex(start + piece.size - 1, 4),
    hex(image_offset(number, offset), 6),
    "{piece.size}".pad_start(5),
    "{piece.alignment}".pad_start(5),
    piece.kind.name.pad_end(7),
    "{piece.name}",
  ]

  "{fields.join("  ")}\n"
}
