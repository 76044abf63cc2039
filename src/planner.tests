import sim
import ./plan_cases { bank_to_spare, crossed_art }

with Planner = Desk.new()

test "the outcome is that of the latest request, however the requests and searches overlap" {
  (first, second) = (Frozen.of(Version.new(bank_to_spare())), Frozen.of(Version.new(crossed_art())))
  simulate(() => serve_during(() => {
    for (now, bank_count) in [(first, 3), (first, 2), (second, 3), (second, 4)] {
      Planner.ask(now, bank_count)
      expect Planner.outcome() is :pending
      _ = tasks.sleep(Duration.from_ms(Sim.below(3)))
    }

    :found(offer) = wait_for_outcome() else panic("there's a plan")
    expect offer.before.cart == crossed_art() and offer.after.cart.banks.size == 4
  }))
}

test "a panic in a search ends only that search" {
  sim.allow_panics(1)
  now = Frozen.of(Version.new(bank_to_spare()))
  serve_during(() => {
    Planner.ask(now, 1)
    expect wait_for_outcome() is :failed
    Planner.ask(now, 3)
    expect wait_for_outcome() is :found(_)
  })
}
