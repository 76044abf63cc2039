// What the screen shows, and what each key does.
import extra/term_ui as ui
import extra/tui { Style }
import ./app { App }
import ./details_view
import ./help_dialog
import ./lanes_view
import ./look
import ./piece_form { PieceForm }
import ./plan_dialog { PlanDialog }
import ./sight
import ./suggestions_dialog { SuggestionsDialog }
import ./uses_form { UsesForm }

// What a key asks of main, which has the files.
pub type Request = write_map

pub type Dialog =
  | piece(PieceForm)
  | uses(UsesForm)
  | suggestions(SuggestionsDialog)
  | plan(PlanDialog)
  | help

// A screen with fewer rows leaves out the rules and the panel's border, to make room for pieces.
const min_rows_for_rules = 19

// On a narrower screen, the line of keys and many of the messages need a second row.
const min_columns_for_one_line = 80

pub type Screen { pub app: App, pub readonly dialog: Dialog? = none }

pub fn Screen.new(take state: App) -> Screen { Screen { app: state } }

// This runs again after every key or timer, so change the state only inside a handler, such as
// `if ui.is_pressed(…)`.
pub fn Screen.show(edit self) -> Request? {
  ui.with_size((columns, rows) => overview(@app, columns, rows, shows_keys: @dialog is none))

  // A notice lasts until the next key.
  ui.intercept_keys(_ => {
    @app.notice = none
    false
  })

  if ui.is_pressed(:char('?'), help: "help") { @dialog = :help }
  cursor_keys(edit @app)
  @editing_keys()
  moving_keys(edit @app)
  if ui.is_pressed(:char('s'), help: "suggest") {
    @dialog = :suggestions(SuggestionsDialog.new(@app.version.cart))
  }

  if ui.is_pressed(:char('o')) { @open_plan() }
  wants_map = ui.is_pressed(:char('w'), help: "map")
  if ui.is_pressed(:char('q'), help: "quit") { ui.quit() }

  @show_dialog()
  if wants_map { :write_map } else { none }
}

fn Screen.show_dialog(edit self) {
  edit dialog = @dialog else return
  status = match edit dialog {
    :piece(form) => form.show(edit @app)
    :uses(form) => form.show(edit @app)
    :suggestions(offer) => offer.show(edit @app)
    :plan(preview) => preview.show(edit @app)
    :help => help_dialog.show()
  }

  match status {
    :open => {}
    :closed => @dialog = none
    :closed_for_plan => @open_plan()
  }
}

fn Screen.open_plan(edit self) { @dialog = :plan(PlanDialog.new(@app.version)) }

fn overview(state: App, columns: Size, rows: Size, shows_keys: Bool) {
  links = state.selected().map(piece => sight.links_of(state.version.cart, piece.name)) else []
  has_rules = rows >= min_rows_for_rules
  totals_line(state)
  if has_rules { ui.separator() }

  // The panel gives up its share of the screen before the lanes go short.
  ui.with_size((_, shared_rows) => {
    spare_rows = max(shared_rows - lanes_view.min_rows(has_rules), 0)
    ui.canvas((edit frame) => lanes_view.draw(edit frame, state, links, has_rules))
    details_view.show(state, links, min(rows * 36 / 100, spare_rows), has_rules)
  })

  if state.save_problem is some(problem) {
    ui.column(
      height: :at_most(rows / 3),
      () => ui.text(
        " Not saved: {problem}. If you quit, your work will be put in unsaved/ or printed.",
        style: look.wrong,
      ),
    )
  }

  // A message that's wrapped takes its rows from the keys, so the lanes never move for one.
  is_narrow = columns < min_columns_for_one_line
  ui.column(height: :fixed(if is_narrow { 3 } else { 2 }), () => {
    status_line(state, is_narrow)
    if shows_keys { ui.with_size((_, _) => ui.key_help()) }
  })
}

fn totals_line(state: App) {
  report = state.version.report
  shelved = state.version.pieces_in(:shelf).size
  ui.row(gap: 3, padding: (1, 0), () => {
    ui.label("{look.switches_text(report.switches)} a frame", style: look.strong)
    if report.out_of_sight.is_empty() {
      ui.label("✓ nothing out of sight", style: look.good)
    } else {
      reads = report.out_of_sight.size.with_noun("read", "reads")
      ui.label("{look.flag} {reads} out of sight", style: look.wrong)
    }

    // This takes the room that's left, so that a long line is cut here and not in each total.
    if shelved > 0 {
      ui.label("{shelved} on the shelf, not counted", style: look.costly, width: :fill)
    }
  })
}

// `not_placed` is wrapped on any screen, since it ends with its figure or with what to do next.
fn status_line(state: App, is_narrow: Bool) {
  match state.notice {
    some(:done(message)) => message_line(message, look.plain, wraps: is_narrow)
    some(:problem(message)) => message_line(message, look.wrong, wraps: is_narrow)
    some(:not_placed(message)) => message_line(message, look.wrong, wraps: true)
    none if state.marked.is_empty() => ui.label("")
    none => {
      bytes = state.marked.keys().sum(name => state.version.cart.entries[name].piece.size)
      marked = "{state.marked.size} marked, {bytes.with_noun("byte", "bytes")}"
      ui.label(" {look.mark} {marked}. m brings them to this lane, and Esc unmarks them.")
    }
  }
}

fn message_line(message: Str, style: Style, wraps: Bool) {
  if wraps {
    ui.column(padding: (1, 0), () => ui.text(message, style: style))
  } else {
    ui.label(" {message}", style: style)
  }
}

fn cursor_keys(edit state: App) {
  rows = state.version.pieces_in(state.lane).size
  if ui.is_pressed(:left) or ui.is_pressed(:char('h')) { state.move_cursor(-1, 0) }
  if ui.is_pressed(:right) or ui.is_pressed(:char('l')) { state.move_cursor(1, 0) }
  if ui.is_pressed(:up) or ui.is_pressed(:char('k')) { state.move_cursor(0, -1) }
  if ui.is_pressed(:down) or ui.is_pressed(:char('j')) { state.move_cursor(0, 1) }
  if ui.is_pressed(:home) { state.move_cursor(0, -rows) }
  if ui.is_pressed(:end) { state.move_cursor(0, rows) }
  if ui.is_pressed(:char('f')) { state.select_next_flagged() }
}

fn Screen.editing_keys(edit self) {
  if ui.is_pressed(:char('a'), help: "add") { @dialog = :piece(PieceForm.blank()) }
  if @app.selected() is some(piece) {
    if ui.is_pressed(:char('e'), help: "edit") or ui.is_pressed(:enter) {
      @dialog = :piece(PieceForm.of(piece))
    }

    if ui.is_pressed(:char('u'), help: "uses") {
      match piece.kind {
        :routine => @dialog = :uses(UsesForm.new(piece.name))
        :data =>
          @app.report_problem("Select the routine that reads {piece.name}, and then press u.")
      }
    }
  }

  if ui.is_pressed(:char('d')) or ui.is_pressed(:delete) { @app.remove_selected() }
  if ui.is_pressed(:char('z')) { @app.undo() }
  if ui.is_pressed(:char('y')) { @app.redo() }
}

fn moving_keys(edit state: App) {
  if ui.is_pressed(:char(' '), help: "mark") { state.toggle_mark() }
  if ui.is_pressed(:escape) { state.clear_marks() }
  if ui.is_pressed(:char('m'), help: "move") { state.bring_marked_here() }
  if ui.is_pressed(:char('p')) { state.toggle_pin() }
  if ui.is_pressed(:char('x')) { state.send_to(:shelf) }
  for number, digit in "0123456789".char_list() {
    if ui.is_pressed(:char(digit)) { state.send_to(:bank(number)) }
  }

  if ui.is_pressed(:char('+')) { state.add_bank() }
  if ui.is_pressed(:char('-')) { state.remove_last_bank() }
}
