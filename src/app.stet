// The state of the interface, and what the user can do to it. There are no ports here.
import ./cartridge { Cartridge, Lane }
import ./piece { Name, Piece }
import ./version { Version }

// The cursor is at `row` of `lane`. In an empty lane, that's row 0.
pub type App {
  pub readonly version: Frozen<Version>,
  pub readonly lane: Lane = :bank(0),
  pub readonly row: Size = 0,
}

pub fn App.new(take cart: Cartridge) -> App { App { version: Frozen.of(Version.new(cart)) } }

pub fn App.selected(self) -> Piece? { @version.pieces_in(@lane).get(@row) }

// The cursor stops at the edges.
pub fn App.move_cursor(edit self, columns: Int, rows: Int) {
  column = (@version.column_of(@lane) + columns).clamp(0, @version.column_count() - 1)
  @lane = @version.lane_at(column)
  @row = (@row + rows).clamp(0, max(@version.pieces_in(@lane).size - 1, 0))
}

fn App.select(edit self, name: Name) {
  @lane = @version.cart.entries[name].lane
  @row = @version.pieces_in(@lane).find_where(piece => piece.name == name)
    else panic("every piece is in its lane")
}

// Goes round the flagged pieces.
pub fn App.select_next_flagged(edit self) {
  flagged = @version.flagged
  if flagged.is_empty() { return }
  current = if @selected() is some(piece) { flagged.position(piece.name) } else { none }
  @select(flagged.key_at(if current is some(at) { (at + 1) % flagged.size } else { 0 }))
}
