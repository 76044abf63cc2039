// What the screen shows, and what each key does.
import extra/term_ui as ui
import ./app { App }
import ./details_view
import ./help_dialog
import ./lanes_view
import ./look
import ./piece_form { PieceForm }
import ./sight
import ./suggestions_dialog { SuggestionsDialog }
import ./uses_form { UsesForm }

// What a key asks of main, which has the files.
pub type Request = write_map

type Dialog = piece(PieceForm) | uses(UsesForm) | suggestions(SuggestionsDialog) | help

pub type Screen { pub app: App, dialog: Dialog? = none }

pub fn Screen.new(take state: App) -> Screen { Screen { app: state } }

// This runs again after every key or timer, so change the state only inside a handler, such as
// `if ui.is_pressed(…)`.
pub fn Screen.show(edit self) -> Request? {
  overview(@app)

  // A notice lasts until the next key.
  ui.intercept_keys(_ => {
    @app.notice = none
    false
  })

  if ui.is_pressed(:char('?'), help: "help") { @dialog = :help }
  cursor_keys(edit @app)
  @editing_keys()
  moving_keys(edit @app)
  if ui.is_pressed(:char('s'), help: "suggest") {
    @dialog = :suggestions(SuggestionsDialog.new(@app.version.cart))
  }

  wants_map = ui.is_pressed(:char('w'), help: "map")
  if ui.is_pressed(:char('q'), help: "quit") { ui.quit() }
  if @dialog is none { ui.key_help() } else { ui.label("") }

  @show_dialog()
  if wants_map { :write_map } else { none }
}

fn Screen.show_dialog(edit self) {
  edit dialog = @dialog else return
  status = match edit dialog {
    :piece(form) => form.show(edit @app)
    :uses(form) => form.show(edit @app)
    :suggestions(offer) => offer.show(edit @app)
    :help => help_dialog.show()
  }

  if status is :closed { @dialog = none }
}

fn overview(state: App) {
  links = state.selected().map(piece => sight.links_of(state.version.cart, piece.name)) else []
  totals_line(state)
  ui.canvas((edit frame) => lanes_view.draw(edit frame, state, links))
  details_view.show(state, links)
  if state.save_problem is some(problem) {
    ui.text(
      " Not saved: {problem}. If you quit, your work will be put in unsaved/ or printed.",
      style: look.wrong,
    )
  }

  status_line(state)
}

fn totals_line(state: App) {
  report = state.version.report
  shelved = state.version.pieces_in(:shelf).size
  ui.row(gap: 3, padding: (1, 0), () => {
    ui.label("{look.switches_text(report.switches)} a frame", style: look.strong)
    if report.out_of_sight.is_empty() {
      ui.label("✓ nothing out of sight", style: look.good)
    } else {
      reads = report.out_of_sight.size.with_noun("read", "reads")
      ui.label("{look.flag} {reads} out of sight", style: look.wrong)
    }

    // This takes the room that's left, so that a long line is cut here and not in each total.
    if shelved > 0 {
      ui.label("{shelved} on the shelf, not counted", style: look.costly, width: :fill)
    }
  })

  ui.separator()
}

fn status_line(state: App) {
  match state.notice {
    some(:done(message)) => ui.label(" {message}")
    some(:problem(message)) => ui.label(" {message}", style: look.wrong)
    some(:refusal(message)) => ui.column(padding: (1, 0), () => ui.text(message, style: look.wrong))
    none if state.marked.is_empty() => ui.label("")
    none => {
      bytes = state.marked.keys().sum(name => state.version.cart.entries[name].piece.size)
      marked = "{state.marked.size} marked, {bytes.with_noun("byte", "bytes")}"
      ui.label(" {look.mark} {marked}. m brings them to this lane, and Esc unmarks them.")
    }
  }
}

fn cursor_keys(edit state: App) {
  rows = state.version.pieces_in(state.lane).size
  if ui.is_pressed(:left) or ui.is_pressed(:char('h')) { state.move_cursor(-1, 0) }
  if ui.is_pressed(:right) or ui.is_pressed(:char('l')) { state.move_cursor(1, 0) }
  if ui.is_pressed(:up) or ui.is_pressed(:char('k')) { state.move_cursor(0, -1) }
  if ui.is_pressed(:down) or ui.is_pressed(:char('j')) { state.move_cursor(0, 1) }
  if ui.is_pressed(:home) { state.move_cursor(0, -rows) }
  if ui.is_pressed(:end) { state.move_cursor(0, rows) }
  if ui.is_pressed(:char('f')) { state.select_next_flagged() }
}

fn Screen.editing_keys(edit self) {
  if ui.is_pressed(:char('a'), help: "add") { @dialog = :piece(PieceForm.blank()) }
  if @app.selected() is some(piece) {
    if ui.is_pressed(:char('e'), help: "edit") or ui.is_pressed(:enter) {
      @dialog = :piece(PieceForm.of(piece))
    }

    if ui.is_pressed(:char('u'), help: "uses") {
      match piece.kind {
        :routine => @dialog = :uses(UsesForm.new(piece.name))
        :data =>
          @app.report_problem("Select the routine that reads {piece.name}, and then press u.")
      }
    }
  }

  if ui.is_pressed(:char('d')) or ui.is_pressed(:delete) { @app.remove_selected() }
  if ui.is_pressed(:char('z')) { @app.undo() }
  if ui.is_pressed(:char('y')) { @app.redo() }
}

fn moving_keys(edit state: App) {
  if ui.is_pressed(:char(' '), help: "mark") { state.toggle_mark() }
  if ui.is_pressed(:escape) { state.clear_marks() }
  if ui.is_pressed(:char('m'), help: "move") { state.bring_marked_here() }
  if ui.is_pressed(:char('p')) { state.toggle_pin() }
  if ui.is_pressed(:char('x')) { state.send_to(:shelf) }
  for number, digit in "0123456789".char_list() {
    if ui.is_pressed(:char(digit)) { state.send_to(:bank(number)) }
  }

  if ui.is_pressed(:char('+')) { state.add_bank() }
  if ui.is_pressed(:char('-')) { state.remove_last_bank() }
}
