// Draws a plan's preview, or says why there's none. plan_dialog has its keys.
import extra/term_ui as ui
import ./look
import ./plan { Plan }
import ./planner { Outcome }

pub type Scroll = by_rows(Int) | by_pages(Int) | to_item(Size)

pub fn dialog(outcome: Outcome, contents: fn()) {
  title = if outcome is :pending { "Planning the whole game" } else { "Plan for the whole game" }
  height: ui.Length = if outcome is :pending | :found(_) { :fill } else { :fit }
  ui.dialog("plan", title, width: :fixed(76), height: height, contents)
}

// Returns the rows in a page of the list, or 0 if there's no list.
pub fn show(outcome: Outcome, bank_count: Size, has_fewer_banks: Bool) -> Size {
  match outcome {
    :found(offer) => return preview(offer)
    :pending => {
      ui.text("Looking for a layout of {bank_count} banks…")
      ui.spacer()
    }
    :not_found => {
      wanted = if has_fewer_banks { "layout" } else { "better layout" }
      ui.text("No {wanted} was found for {bank_count} banks.")
      ui.text("The search doesn't try every layout.", style: look.faint)
    }
    :failed => ui.text("The search failed, because of a bug in this program.", style: look.wrong)
  }

  0
}

pub fn footer(outcome: Outcome, refusal: Text?) {
  if refusal is some(reason) { ui.text(reason, style: look.wrong) }
  plan_keys = if outcome is :found(_) { "↑↓ scroll  Enter take it  " } else { "" }
  ui.label("{plan_keys}+ - banks  Esc close", style: look.faint)
}

pub fn scroll(how: Scroll, page_rows: Size) {
  match how {
    :by_rows(count) => ui.scroll_by("details", count)
    :by_pages(count) => ui.scroll_by("details", count * page_rows)
    :to_item(item) => ui.scroll_to("details", item)
  }
}

fn preview(offer: Plan) -> Size {
  figures(offer)
  ui.separator()
  var page_rows: Size = 0
  ui.with_size((_, rows) => {
    page_rows = max(rows - 1, 1)  // as the list's own Page Up and Page Down go
    details(offer)
  })

  page_rows
}

fn figures(offer: Plan) {
  (now, then) = (offer.before, offer.after)
  figure("Banks", now.cart.banks.size, then.cart.banks.size)
  figure("Reads out of sight", now.report.out_of_sight.size, then.report.out_of_sight.size)
  figure("Pieces on the shelf", now.pieces_in(:shelf).size, then.pieces_in(:shelf).size)
  figure("Switches", now.report.switches, then.report.switches)
  ui.label("{offer.moves.size.with_noun("piece", "pieces")} would move", style: look.strong)
}

fn figure(title: Str, now: Int, then: Int) {
  ui.label("{title}: {now.with_commas()} → {then.with_commas()}", style: look.strong)
}

// The rows are wrapped, since a name can be of any length.
fn details(offer: Plan) {
  (shelf, reads) = (offer.after.pieces_in(:shelf), offer.after.report.out_of_sight[..])
  count = shelf.size + reads.size + offer.moves.size
  ui.scroll_list("details", count, at => {
    if at < shelf.size {
      ui.text("{shelf[at].name} stays on the shelf", style: look.costly)
    } else if reads.get(at - shelf.size) is some(use) {
      ui.text("{use.user} reads {use.target}, still out of sight", style: look.wrong)
    } else {
      move = offer.moves[at - shelf.size - reads.size]
      ui.text("{move.name}: {move.from.title()} → {move.to.title()}")
    }
  })
}
