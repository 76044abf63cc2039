// The state of the interface, and what the user can do to it. There are no ports here.
import ./cartridge { Cartridge, Lane, Rate, Refusal, Use }
import ./overflow { Overflow }
import ./piece { Name, Piece }
import ./plan { Plan }
import ./sight { Report }
import ./version { Version }

// Each step holds a whole cartridge, so a very large one gets fewer. This many pieces and uses take
// about 300 MB.
const max_undo_steps = 200
const max_undo_items = 2_000_000

// `version` is the other side of a change: what came before it in `past`, or after it in `future`.
type Step { version: Frozen<Version>, summary: Text }

// The message that lasts until the next key. `not_placed` says why pieces didn't go in a bank, or
// why they left one as the file was opened.
pub type Notice = done(Text) | problem(Text) | not_placed(Text)

// The cursor is at `row` of `lane`. In an empty lane, that's row 0.
pub type App {
  pub readonly version: Frozen<Version>,
  pub readonly lane: Lane = :bank(0),
  pub readonly row: Size = 0,
  pub readonly marked: Set<Name> = Set(),
  pub notice: Notice? = none,
  pub readonly has_been_changed: Bool = false,
  pub readonly has_unsaved_changes: Bool = false,
  pub save_problem: Text? = none,
  past: List<Step> = [],
  future: List<Step> = [],
}
  // No change to the cartridge, even by undo, can be overlooked when it's time to save.
  claim every method { @has_unsaved_changes or identical(@version, old @version) }
  claim every method except [mark_saved] { @has_unsaved_changes or not old @has_unsaved_changes }
  // Nor at the end of the run, even if it was saved or undone.
  claim @has_been_changed or not @has_unsaved_changes
  claim every method { @has_been_changed or not old @has_been_changed }

// Pieces that went to the shelf as the file was opened are reported, but they aren't a change.
pub fn App.new(take cart: Cartridge, overflows: [Overflow] = []) -> App {
  claim identical(result.version.cart, old cart)
  claim not result.has_been_changed and not result.has_unsaved_changes and result.past.is_empty()

  var state = App { version: Frozen.of(Version.new(cart)) }
  if overflows.first() is some(lowest) {
    state.select(lowest.sent[0])
    state.notice = :not_placed(overflow_message(overflows))
  }

  state
}

// The user is never told that pieces can't fit if some order of them might.
fn overflow_message(overflows: [Overflow]) -> Text {
  cause = match (overflows.size, overflows.all(each => each.is_certain)) {
    (1, true) => "Bank {overflows[0].bank} can't hold all its pieces"
    (1, false) => "No order was found for all the pieces in bank {overflows[0].bank}"
    (count, true) => "{count} banks can't hold all their pieces"
    (count, false) => "No order was found for all the pieces in {count} banks"
  }

  sent = overflows.sum(each => each.sent.size)
  "{cause}, so {sent.with_commas()} went to the shelf. Press o for a plan."
}

pub fn App.selected(self) -> Piece? { @version.pieces_in(@lane).get(@row) }

// The cursor stops at the edges.
pub fn App.move_cursor(edit self, columns: Int, rows: Int) {
  column = (@version.column_of(@lane) + columns).clamp(0, @version.column_count() - 1)
  @lane = @version.lane_at(column)
  @row = (@row + rows).clamp(0, max(@version.pieces_in(@lane).size - 1, 0))
}

fn App.select(edit self, name: Name) {
  @lane = @version.cart.entries[name].lane
  @row = @version.pieces_in(@lane).find_where(piece => piece.name == name)
    else panic("every piece is in its lane")
}

// Goes round the flagged pieces.
pub fn App.select_next_flagged(edit self) {
  flagged = @version.flagged
  if flagged.is_empty() { return }
  current = if @selected() is some(piece) { flagged.position(piece.name) } else { none }
  @select(flagged.key_at(if current is some(at) { (at + 1) % flagged.size } else { 0 }))
}

// Marks or unmarks the selected piece, and goes on to the next.
pub fn App.toggle_mark(edit self) {
  piece = @selected() else return
  if not @marked.swap_remove(piece.name) { @marked.add(piece.name) }
  @move_cursor(0, 1)
}

pub fn App.mark_only(edit self, names: Set<Name>) {
  require not names.is_empty()

  @marked = names
  @select(names.key_at(0))
}

pub fn App.clear_marks(edit self) { @marked.clear() }

// Sends the marked pieces to a lane, or the selected one if none are marked. The cursor follows.
pub fn App.send_to(edit self, to: Lane) {
  names = if @marked.is_empty() { Set.of([(@selected() else return).name]) } else { @marked }
  @move_to(names.filter(name => @version.cart.entries[name].lane != to), to)
}

pub fn App.bring_marked_here(edit self) {
  if @marked.is_empty() {
    @report_problem("Mark some pieces with Space first.")
  } else {
    @send_to(@lane)
  }
}

pub fn App.move_to(edit self, names: Set<Name>, to: Lane) {
  if names.is_empty() { return }
  what = if names.size == 1 { "{names.key_at(0)}" } else { "{names.size} pieces" }
  @change("Moved {what} to {to.title()}.", (edit cart) => cart.move(names, to)) catch refusal {
    @notice = :not_placed("{refusal}")
    return
  }

  @select(names.key_at(0))
  @marked.clear()
}

// The piece goes in the cursor's lane, or on the shelf if it doesn't fit there.
pub fn App.add(edit self, piece: Piece) {
  lane = @lane
  var refused: Refusal? = none
  @change("Added {piece.name}.", (edit cart) => {
    cart.add(piece)
    cart.move(Set.of([piece.name]), lane) catch refusal { refused = refusal }
  })

  @select(piece.name)
  if refused is some(refusal) {
    @notice = :not_placed("{refusal} So {piece.name} is on the shelf.")
  }
}

pub fn App.revise(edit self, name: Name, piece: Piece) {
  if @version.cart.entries[name].piece == piece { return }
  was_marked = @marked.has(name)
  @change("Edited {piece.name}.", (edit cart) => cart.revise(name, piece))
  @select(piece.name)
  if was_marked { @marked.add(piece.name) }
}

pub fn App.remove_selected(edit self) {
  piece = @selected() else return
  @change("Deleted {piece.name}.", (edit cart) => cart.remove(piece.name))
}

pub fn App.toggle_pin(edit self) {
  name = (@selected() else return).name
  is_pinned = not @version.cart.entries[name].is_pinned
  summary = if is_pinned {
    "Pinned {name}, so no suggestion will move it."
  } else {
    "Unpinned {name}."
  }

  @change(summary, (edit cart) => cart.set_pinned(name, is_pinned))
}

pub fn App.set_use(edit self, use: Use, rate: Rate) {
  if @version.cart.uses.get(use) == rate { return }
  @change("{use.user} uses {use.target}.", (edit cart) => cart.set_use(use, rate)) catch refusal {
    @report_problem("{refusal}")
  }
}

pub fn App.remove_use(edit self, use: Use) {
  if not @version.cart.uses.has(use) { return }
  @change("{use.user} no longer uses {use.target}.", (edit cart) => cart.remove_use(use))
}

pub fn App.add_bank(edit self) {
  number = @version.cart.banks.size
  @change("Added bank {number}.", (edit cart) => cart.add_bank()) catch refusal {
    @report_problem("{refusal}")
  }
}

pub fn App.remove_last_bank(edit self) {
  number = @version.cart.banks.size - 1
  @change("Removed bank {number}.", (edit cart) => cart.remove_last_bank()) catch refusal {
    @report_problem("{refusal}")
  }
}

pub fn App.take_plan(edit self, offer: Plan) {
  // The layout and the figures are those of the preview, and the next undo restores the old ones.
  claim identical(@version, offer.after)
  claim @past.last() is some(step) and identical(step.version, old @version)

  @record(offer.after, "Took the plan for {offer.after.cart.banks.size} banks.")
}

// A change that's refused partway leaves nothing behind.
fn App.change<E>(edit self, summary: Str, apply: fn(edit Cartridge) fails E) {
  claim if fails { identical(self, old self) }

  var cart = copy @version.cart
  apply(edit cart)
  @record(Frozen.of(Version.new(cart)), summary)
}

// Every change to the cartridge goes through here.
fn App.record(edit self, take next: Frozen<Version>, summary: Str) {
  items = next.cart.entries.size + next.cart.uses.size
  @past.push(Step { version: @version, summary })
  @past.remove_range(0, max(@past.size - undo_steps(items), 0))
  @future.clear()
  @show(next, summary)
}

fn undo_steps(items: Int) -> Int { (max_undo_items / max(items, 1)).clamp(1, max_undo_steps) }

test undo_steps {
  0         => 200
  10_000    => 200
  65_000    => 30
  3_000_000 => 1
}

pub fn App.undo(edit self) {
  step = @past.pop() else return @report_problem("There's nothing to undo.")
  @future.push(Step { version: @version, summary: step.summary })
  @show(step.version, "Undone: {step.summary}")
}

pub fn App.redo(edit self) {
  step = @future.pop() else return @report_problem("There's nothing to redo.")
  @past.push(Step { version: @version, summary: step.summary })
  @show(step.version, step.summary)
}

pub fn App.mark_saved(edit self) {
  @has_unsaved_changes = false
  @save_problem = none
}

pub fn App.report_map_written(edit self, file_name: Str) {
  @notice = if @version.flagged.is_empty() and @version.pieces_in(:shelf).is_empty() {
    :done("Wrote the address map to {file_name}.")
  } else {
    :problem("Wrote the address map to {file_name}, with warnings at its top.")
  }
}

pub fn App.report_problem(edit self, message: Str) { @notice = :problem(message) }

// The cursor stays on its piece if that's still there.
fn App.show(edit self, take next: Frozen<Version>, summary: Str) {
  selected = @selected()
  @notice = :done("{summary}{difference(@version.report, next.report)}")
  @version = next
  @has_been_changed = true
  @has_unsaved_changes = true
  @marked.retain(name => @version.cart.entries.has(name))
  if selected is some(piece) and @version.cart.entries.has(piece.name) {
    @select(piece.name)
  } else {
    @move_cursor(0, 0)
  }
}

fn difference(before: Report, after: Report) -> Text {
  var text = ""
  if before.switches != after.switches {
    text.add(" Switches: {before.switches.with_commas()} → {after.switches.with_commas()}.")
  }

  if before.out_of_sight.size != after.out_of_sight.size {
    text.add(" Out of sight: {before.out_of_sight.size} → {after.out_of_sight.size}.")
  }

  text
}
