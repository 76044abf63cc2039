// Short ways for tests to build a cartridge.
import ./cartridge { Cartridge, Lane, Rate, Use }
import ./piece { Alignment, Name, Piece, PieceSize }

pub fn routine(name: Name, size: PieceSize = 100) -> Piece { Piece { name, kind: :routine, size } }

pub fn block(name: Name, size: PieceSize = 100, alignment: Alignment = 1) -> Piece {
  Piece { name, kind: :data, size, alignment }
}

// Returns a cartridge of four banks.
pub fn cartridge_with(placed: [(Piece, Lane)], uses: [(Name, Name, Rate)] = []) -> Cartridge {
  var cart = Cartridge.new()
  for _ in 0..2 { cart.add_bank() }
  for (piece, lane) in placed {
    cart.add(piece)
    cart.move(Set.of([piece.name]), lane)
  }

  for (user, target, rate) in uses { cart.set_use(Use { user, target }, rate) }
  cart
}

pub fn names_in(cart: Cartridge, lane: Lane) -> Text {
  cart.pieces_in(lane).map(piece => "{piece.name}").join(" ")
}
