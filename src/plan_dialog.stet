// The dialog that shows a plan for the whole cartridge, before anything changes.
import extra/term_ui as ui
import extra/tui { Event }
import ./app { App }
import ./cartridge { Refusal, min_banks }
import ./console { max_banks }
import ./forms { Status }
import ./look
import ./plan { Plan }
import ./planner { Outcome, Planner }
import ./version { Version }

// What a key does to the list, or to the room that it has.
type Step = scroll_rows(Int) | scroll_pages(Int) | scroll_to(Size) | refuse(Text)

// The cartridge can't change while this is open, so the plan stays true. `waiting` has the steps
// that were typed ahead of it.
pub type PlanDialog {
  bank_count: Size,
  outcome: Outcome = :pending,
  problem: Text? = none,
  waiting: Deque<Step> = Deque(),
}

pub fn PlanDialog.new(now: Frozen<Version>) -> PlanDialog { planning(now, now.cart.banks.size) }

fn planning(now: Frozen<Version>, bank_count: Size) -> PlanDialog {
  Planner.ask(now, bank_count)
  PlanDialog { bank_count }
}

pub fn PlanDialog.show(edit self, edit state: App) -> Status {
  var status = Status.open
  title = if @outcome is :pending { "Planning the whole game" } else { "Plan for the whole game" }
  height: ui.Length = if @outcome is :pending | :found(_) { :fill } else { :fit }
  ui.dialog("plan", title, width: :fixed(76), height: height, () => {
    var page_rows = 0
    match @outcome {
      :pending => {
        ui.text("Looking for a layout of {@bank_count} banks…")
        ui.spacer()
      }
      :found(offer) => {
        figures(offer)
        ui.separator()
        ui.with_size((_, rows) => {
          page_rows = max(rows - 1, 1)  // as the list's own Page Up and Page Down go
          details(offer)
        })
      }
      :not_found => {
        has_fewer_banks = @bank_count < state.version.cart.banks.size
        wanted = if has_fewer_banks { "layout" } else { "better layout" }
        ui.text("No {wanted} was found for {@bank_count} banks.")
        ui.text("The search doesn't try every layout.", style: look.faint)
      }
      :failed => ui.text("The search failed, because of a bug in this program.", style: look.wrong)
    }

    if @problem is some(problem) { ui.text(problem, style: look.wrong) }
    plan_keys = if @outcome is :found(_) { "↑↓ scroll  Enter take it  " } else { "" }
    ui.label("{plan_keys}+ - banks  Esc close", style: look.faint)

    @catch_up(page_rows)
    if ui.is_pressed(:char('+')) { @plan_again(state.version, @bank_count + 1) }
    if ui.is_pressed(:char('-')) { @plan_again(state.version, @bank_count - 1) }
    if ui.is_pressed(:escape) { status = :closed }
    if ui.is_pressed(:enter) {
      // The keys that follow this one have to wait too, since they act on the new layout.
      if planner.wait_for_outcome() is :found(offer) { state.take_plan(offer) }
      status = :closed
    }
  })

  status
}

// If that many banks are refused, the plan that's shown stays.
fn PlanDialog.plan_again(edit self, now: Frozen<Version>, bank_count: Size) {
  if bank_count > max_banks {
    @waiting.push_back(:refuse("{Refusal.too_many_banks}"))
  } else if bank_count < min_banks {
    @waiting.push_back(:refuse("{Refusal.too_few_banks}"))
  } else if plan.pinned_beyond(now.cart, bank_count) is some(entry) {
    reason = "{entry.lane.title()} can't go, since {entry.piece.name} is pinned there."
    @waiting.push_back(:refuse(reason))
  } else {
    self = planning(now, bank_count)
  }
}

// Takes the outcome once it's ready, and then the steps that have waited for it. Each has a frame
// of its own, since how far the list can scroll is only known once it's been laid out.
fn PlanDialog.catch_up(edit self, page_rows: Size) {
  if @outcome is not :pending and @waiting.is_empty() { return }
  ui.intercept_keys(event => {
    @waiting.push_back(scroll_step(event) else return false)
    true
  })

  if Planner.outcome() is :pending or not ui.every("catch up", 1ms) { return }
  if @outcome is :pending {
    @outcome = Planner.outcome()
    return
  }

  match @waiting.pop_front() else panic("a step is waiting") {
    :scroll_rows(count) => ui.scroll_by("details", count)
    :scroll_pages(count) => ui.scroll_by("details", count * page_rows)
    :scroll_to(item) => ui.scroll_to("details", item)
    :refuse(reason) => @problem = reason
  }
}

fn scroll_step(event: Event) -> Step? {
  match event {
    :key(:up, :plain) => :scroll_rows(-1)
    :key(:down, :plain) => :scroll_rows(1)
    :key(:page_up, :plain) => :scroll_pages(-1)
    :key(:page_down, :plain) => :scroll_pages(1)
    :key(:home, :plain) => :scroll_to(0)
    :key(:end, :plain) => :scroll_to(Size.largest())
    else => none
  }
}

fn figures(offer: Plan) {
  (now, then) = (offer.before, offer.after)
  figure("Banks", now.cart.banks.size, then.cart.banks.size)
  figure("Reads out of sight", now.report.out_of_sight.size, then.report.out_of_sight.size)
  figure("Pieces on the shelf", now.pieces_in(:shelf).size, then.pieces_in(:shelf).size)
  figure("Switches", now.report.switches, then.report.switches)
  ui.label("{offer.moves.size.with_noun("piece", "pieces")} would move", style: look.strong)
}

fn figure(title: Str, now: Int, then: Int) {
  ui.label("{title}: {now.with_commas()} → {then.with_commas()}", style: look.strong)
}

// The rows are wrapped, since a name can be of any length.
fn details(offer: Plan) {
  (shelf, reads) = (offer.after.pieces_in(:shelf), offer.after.report.out_of_sight[..])
  count = shelf.size + reads.size + offer.moves.size
  ui.scroll_list("details", count, at => {
    if at < shelf.size {
      ui.text("{shelf[at].name} stays on the shelf", style: look.costly)
    } else if reads.get(at - shelf.size) is some(use) {
      ui.text("{use.user} reads {use.target}, still out of sight", style: look.wrong)
    } else {
      move = offer.moves[at - shelf.size - reads.size]
      ui.text("{move.name}: {move.from.title()} → {move.to.title()}")
    }
  })
}
