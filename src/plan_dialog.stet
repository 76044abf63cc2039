// The dialog that shows a plan for the whole cartridge, before anything changes. This has its keys,
// which may be typed before the plan is ready, and plan_view draws it.
import extra/term_ui as ui
import extra/tui { Event }
import ./app { App }
import ./cartridge { Cartridge, Refusal, min_banks }
import ./console { max_banks }
import ./forms { Status }
import ./plan
import ./plan_view { Scroll }
import ./planner { Outcome, Planner }
import ./version { Version }

// A view may only change its state in a handler, so catching up needs a timer. Each beat gets a
// frame of its own, and this is the shortest period that term_ui has.
const catch_up_period = 1ms

// What a key does once the plan is on the screen. A refusal takes rows from the list, which changes
// how far a scroll goes, so the two have to stay in the order that they were typed.
type Deferred = scroll(Scroll) | show_refusal(Text)

// The cartridge can't change while this is open, so the plan stays true.
//
// `shown` is the outcome on the screen. The planner's is the latest, and can arrive at any wait,
// even partway through a key. So `shown` stays pending until `catch_up` takes that, and a list is
// always laid out before it's scrolled.
pub type PlanDialog {
  bank_count: Size,
  shown: Outcome = :pending,
  refusal: Text? = none,
  deferred: Deque<Deferred> = Deque(),
}

pub fn PlanDialog.new(now: Frozen<Version>) -> PlanDialog { planning(now, now.cart.banks.size) }

fn planning(now: Frozen<Version>, bank_count: Size) -> PlanDialog {
  Planner.ask(now, bank_count)
  PlanDialog { bank_count }
}

pub fn PlanDialog.show(edit self, edit state: App) -> Status {
  var status = Status.open
  plan_view.dialog(copy @shown, () => {
    has_fewer_banks = @bank_count < state.version.cart.banks.size
    page_rows = plan_view.show(@shown, @bank_count, has_fewer_banks)
    plan_view.footer(@shown, @refusal)
    if @is_behind() {
      @defer_scrolling()
      if Planner.outcome() is not :pending and ui.every("catch up", catch_up_period) {
        @catch_up(page_rows)
      }
    }

    status = @handle_keys(edit state)
  })

  status
}

fn PlanDialog.handle_keys(edit self, edit state: App) -> Status {
  var status = Status.open
  if ui.is_pressed(:char('+')) { @plan_again(state.version, @bank_count + 1) }
  if ui.is_pressed(:char('-')) { @plan_again(state.version, @bank_count - 1) }
  if ui.is_pressed(:escape) { status = :closed }
  if ui.is_pressed(:enter) {
    // The keys that follow this one have to wait too, since they act on the new layout.
    if planner.wait_for_outcome() is :found(offer) { state.take_plan(offer) }
    status = :closed
  }

  status
}

// If that many banks are refused, the plan that's shown stays.
fn PlanDialog.plan_again(edit self, now: Frozen<Version>, bank_count: Size) {
  if why_refused(now.cart, bank_count) is some(reason) {
    @deferred.push_back(:show_refusal(reason))
  } else {
    self = planning(now, bank_count)
  }
}

fn why_refused(cart: Cartridge, bank_count: Size) -> Text? {
  if bank_count > max_banks { return "{Refusal.too_many_banks}" }
  if bank_count < min_banks { return "{Refusal.too_few_banks}" }
  entry = try plan.pinned_beyond(cart, bank_count)
  "{entry.lane.title()} can't go, since {entry.piece.name} is pinned there."
}

// Once this is false, the list takes its own keys.
fn PlanDialog.is_behind(self) -> Bool { @shown is :pending or not @deferred.is_empty() }

fn PlanDialog.defer_scrolling(edit self) {
  ui.intercept_keys(event => {
    @deferred.push_back(:scroll(scroll_of(event) else return false))
    true
  })
}

fn scroll_of(event: Event) -> Scroll? {
  match event {
    :key(:up, :plain) => :by_rows(-1)
    :key(:down, :plain) => :by_rows(1)
    :key(:page_up, :plain) => :by_pages(-1)
    :key(:page_down, :plain) => :by_pages(1)
    :key(:home, :plain) => :to_item(0)
    :key(:end, :plain) => :to_item(Size.largest())
    else => none
  }
}

// Does just one thing, since how far the list can scroll is only known once it's been laid out
// again.
fn PlanDialog.catch_up(edit self, page_rows: Size) {
  if @shown is :pending {
    @shown = Planner.outcome()
    return
  }

  match @deferred.pop_front() else panic("the dialog is behind") {
    :scroll(how) => plan_view.scroll(how, page_rows)
    :show_refusal(reason) => @refusal = reason
  }
}
