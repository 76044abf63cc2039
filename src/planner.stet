// Looks for plans on another thread, so that a search doesn't hold up keys, saves or signals. Only
// the latest request matters, and it cancels the one before.
import cores
import tasks
import ./plan { Plan }
import ./version { Version }

// The screen's state is copied for every key, and a plan can have thousands of moves, so it's
// frozen.
pub type Outcome = pending | found(Frozen<Plan>) | not_found | failed

data Request { now: Frozen<Version>, bank_count: Size }

// `outcome` is that of the latest request. The preview keeps the one that it has drawn, which may
// still be pending.
pub type Desk { request: Request? = none, outcome: Outcome = :pending }

pub shared port Planner = Desk { ask, outcome, take_request, answer }

const asked = tasks.Notify.new()
pub const answered = tasks.Notify.new()

pub fn Desk.new() -> Desk { Desk {} }

pub fn Desk.ask(edit self, now: Frozen<Version>, bank_count: Size) {
  self = Desk { request: Request { now, bank_count } }
  asked.wake_all()
}

pub fn Desk.outcome(self) -> Outcome { @outcome }

fn Desk.take_request(edit self) -> Request? { @request.take() }

// If there's a newer request, this is the answer to an old one.
fn Desk.answer(edit self, take outcome: Outcome) {
  if @request is none { @outcome = outcome }
  answered.wake_all()
}

// Answers requests for as long as `f` runs.
pub fn serve_during<R: Owned>(f: fn() -> R) -> R {
  tasks.cancel_when(f, () => {
    while asked.wait_for_item(() => Planner.take_request()) is :ok(request) {
      Planner.answer(tasks.cancel_on_wake(asked, () => search(request)))
    }
  })
}

// The outcome is still pending if the wait was canceled, as it is by a signal.
pub fn wait_for_outcome() -> Outcome {
  _ = answered.wait_until(() => Planner.outcome() is not :pending)
  Planner.outcome()
}

// Unless it was isolated, a panic here would end the program and lose any unsaved work.
fn search(request: Request) -> Outcome {
  tasks.isolated(() => {
    cores.compute(() => {
      found = plan.find(request.now, request.bank_count) else return Outcome.not_found
      Outcome.found(Frozen.of(found))
    }) else :pending
  }) catch tasks.StopReport(_) {
    :failed
  }
}
