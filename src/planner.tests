import sim
import ./helpers { cartridge_with }

with Planner = Desk.new()

test "the outcome is that of the latest request, however the requests and searches overlap" {
  now = Frozen.of(Version.new(cartridge_with([])))
  simulate(() => serve_during(() => {
    for bank_count in [2, 5, 2, 3] {
      Planner.ask(now, bank_count)
      expect Planner.outcome() is :pending
      _ = tasks.sleep(Duration.from_ms(Sim.below(3)))
    }

    :found(offer) = wait_for_outcome() else panic("there's a plan")
    expect offer.after.cart.banks.size == 3
  }))
}

test "a panic in a search ends only that search" {
  sim.allow_panics(1)
  now = Frozen.of(Version.new(cartridge_with([])))
  serve_during(() => {
    Planner.ask(now, 1)
    expect wait_for_outcome() is :failed
    Planner.ask(now, 3)
    expect wait_for_outcome() is :found(_)
  })
}
