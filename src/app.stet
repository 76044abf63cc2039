// The state of the interface, and what the user can do to it. There are no ports here.
import ./cartridge { Cartridge, Lane }
import ./piece { Piece }
import ./version { Version }

// The cursor is at `row` of `lane`. In an empty lane, that's row 0.
pub type App {
  pub readonly version: Frozen<Version>,
  pub readonly lane: Lane = :bank(0),
  pub readonly row: Size = 0,
}

pub fn App.new(take cart: Cartridge) -> App { App { version: Frozen.of(Version.new(cart)) } }

pub fn App.selected(self) -> Piece? { @version.pieces_in(@lane).get(@row) }

// The cursor stops at the edges.
pub fn App.move_cursor(edit self, columns: Int, rows: Int) {
  column = (@version.column_of(@lane) + columns).clamp(0, @version.column_count() - 1)
  @lane = @version.lane_at(column)
  @row = (@row + rows).clamp(0, max(@version.pieces_in(@lane).size - 1, 0))
}
