// The panel below the lanes, which describes the selected piece and its uses.
import extra/term_ui as ui
import ./app { App }
import ./console { address, hex }
import ./look
import ./piece { Piece }
import ./sight { Link }

pub fn show(state: App, links: [Link], rows: Size, has_border: Bool) {
  piece = state.selected() else return panel(state.lane.title(), rows, has_border, () => {
    ui.text("There's nothing here yet. Press a to add a routine or some data.", style: look.faint)
  })

  // Each piece's list starts at its top.
  ui.component(piece.name, () => panel(piece.name, rows, has_border, () => {
    title = if has_border { "" } else { "{piece.name}: " }
    ui.label("{title}{description(state, piece)}", style: look.strong)
    if links.is_empty() {
      ui.label("It uses nothing, and nothing uses it.", style: look.faint)
    }

    ui.scroll_list("links", links.size, takes_focus: false, at => link_row(piece, links[at]))
  }))
}

fn panel(title: Str, rows: Size, has_border: Bool, contents: fn()) {
  if has_border {
    ui.panel(title, height: :fixed(rows), padding: (1, 0), contents)
  } else {
    ui.column(height: :fixed(rows), padding: (1, 0), contents)
  }
}

fn description(state: App, piece: Piece) -> Text {
  var parts: List<Text> = [
    if piece.kind is :routine { "Routine" } else { "Data" },
    "{piece.size.with_noun("byte", "bytes")}",
  ]
  if piece.alignment > 1 { parts.push("aligned to {piece.alignment}") }

  parts.push(match state.lane {
    :shelf => "on the shelf"
    :bank(number) => {
      start = address(number, state.version.cart.banks[number].offsets[state.row])
      "in bank {number} at ${hex(start, 4)}-${hex(start + piece.size - 1, 4)}"
    }
  })

  if state.version.cart.entries[piece.name].is_pinned { parts.push("pinned") }
  parts.join(", ")
}

fn link_row(piece: Piece, link: Link) {
  target_kind = if link.is_outgoing { link.other.piece.kind } else { piece.kind }
  verb = match (link.is_outgoing, target_kind) {
    (true, :routine) => "calls"
    (true, :data) => "reads"
    (false, :routine) => "called by"
    (false, :data) => "read by"
  }

  ui.row(gap: 1, () => {
    ui.label(
      "{look.link_sign(link)} {verb}",
      style: look.reach_style(link.reach),
      width: :fixed(11),
    )
    ui.label(
      link.other.piece.name,
      style: look.kind_style(link.other.piece.kind),
      width: :percent(24),
    )
    ui.label(link.other.lane.title(), width: :fixed(8))
    ui.label(look.rate_text(link.rate), align: :right, width: :fixed(16))
    ui.label(" {verdict(link)}", style: look.reach_style(link.reach), width: :fill)
  })
}

fn verdict(link: Link) -> Text {
  match link.reach {
    :direct => "in sight"
    :switched => look.switches_text(link.reach.switches_per_frame(link.rate))
    :out_of_sight => "OUT OF SIGHT"
    :undecided => "not counted"
  }
}
