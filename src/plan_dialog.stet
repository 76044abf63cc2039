// The dialog that shows a plan for the whole cartridge, before anything changes.
import extra/term_ui as ui
import ./app { App }
import ./cartridge { Refusal, min_banks }
import ./console { max_banks }
import ./forms { Status }
import ./look
import ./plan { Plan }
import ./version { Version }

// The cartridge can't change while this is open, so the plan stays true. The screen's state is
// copied for every key, and a plan can have thousands of moves, so it's frozen.
pub type PlanDialog { bank_count: Size, offer: Frozen<Plan>?, problem: Text? = none }

pub fn PlanDialog.new(now: Frozen<Version>) -> PlanDialog { planned(now, now.cart.banks.size) }

fn planned(now: Frozen<Version>, bank_count: Size) -> PlanDialog {
  PlanDialog { bank_count, offer: plan.find(now, bank_count).map(found => Frozen.of(found)) }
}

pub fn PlanDialog.show(edit self, edit state: App) -> Status {
  var status = Status.open
  height: ui.Length = if @offer is none { :fit } else { :fill }
  ui.dialog("plan", "Plan for the whole game", width: :fixed(76), height: height, () => {
    if @offer is some(offer) {
      figures(offer)
      details(offer)
    } else {
      outcome = if @bank_count < state.version.cart.banks.size { "layout" } else { "better layout" }
      ui.text("No {outcome} was found for {@bank_count} banks.")
      ui.text("The search doesn't try every layout.", style: look.faint)
    }

    if @problem is some(problem) { ui.text(problem, style: look.wrong) }
    plan_keys = if @offer is none { "" } else { "↑↓ scroll  Enter take it  " }
    ui.label("{plan_keys}+ - banks  Esc close", style: look.faint)

    if ui.is_pressed(:char('+')) { @plan_again(state.version, @bank_count + 1) }
    if ui.is_pressed(:char('-')) { @plan_again(state.version, @bank_count - 1) }
    if ui.is_pressed(:escape) { status = :closed }
    if ui.is_pressed(:enter) {
      if @offer is some(offer) { state.take_plan(offer) }
      status = :closed
    }
  })

  status
}

// If that many banks are refused, the plan that's shown stays.
fn PlanDialog.plan_again(edit self, now: Frozen<Version>, bank_count: Size) {
  if bank_count > max_banks {
    @problem = "{Refusal.too_many_banks}"
  } else if bank_count < min_banks {
    @problem = "{Refusal.too_few_banks}"
  } else if plan.pinned_beyond(now.cart, bank_count) is some(entry) {
    @problem = "{entry.lane.title()} can't go, since {entry.piece.name} is pinned there."
  } else {
    self = planned(now, bank_count)
    ui.scroll_to("details", 0)
  }
}

fn figures(offer: Plan) {
  (now, then) = (offer.before, offer.after)
  figure("Banks", now.cart.banks.size, then.cart.banks.size)
  figure("Reads out of sight", now.report.out_of_sight.size, then.report.out_of_sight.size)
  figure("Pieces on the shelf", now.pieces_in(:shelf).size, then.pieces_in(:shelf).size)
  figure("Switches", now.report.switches, then.report.switches)
  ui.label("{offer.moves.size.with_noun("piece", "pieces")} would move", style: look.strong)
}

fn figure(title: Str, now: Int, then: Int) {
  ui.label("{title}: {now.with_commas()} → {then.with_commas()}", style: look.strong)
}

// The rows are wrapped, since a name can be of any length.
fn details(offer: Plan) {
  (shelf, reads) = (offer.after.pieces_in(:shelf), offer.after.report.out_of_sight[..])
  count = shelf.size + reads.size + offer.moves.size
  ui.separator()
  ui.scroll_list("details", count, at => {
    if at < shelf.size {
      ui.text("{shelf[at].name} stays on the shelf", style: look.costly)
    } else if reads.get(at - shelf.size) is some(use) {
      ui.text("{use.user} reads {use.target}, still out of sight", style: look.wrong)
    } else {
      move = offer.moves[at - shelf.size - reads.size]
      ui.text("{move.name}: {move.from.title()} → {move.to.title()}")
    }
  })
}
