import ./helpers { Sketch, block, cartridge_with, routine }

test reach {
  :bank(1), :bank(1), :data    => :direct
  :bank(1), :bank(0), :data    => :direct
  :bank(0), :bank(0), :routine => :direct
  :bank(0), :bank(2), :data    => :switched
  :bank(0), :bank(2), :routine => :switched
  :bank(1), :bank(2), :routine => :switched
  :bank(1), :bank(2), :data    => :out_of_sight
  :shelf, :bank(2), :data      => :undecided
  :bank(1), :shelf, :data      => :undecided
}

test "a read that's rarer than once a frame is still flagged" {
  cart =
    cartridge_with([(routine("load"), :bank(1)), (block("map"), :bank(2))], [("load", "map", 0)])
  expect report(cart) == Report { out_of_sight: [Use { user: "load", target: "map" }], switches: 0 }
}

test "switches add up over every use, even at the highest rate" {
  cart = cartridge_with(
    [(routine("main"), :bank(0)), (routine("draw"), :bank(1)), (routine("play"), :bank(2))],
    [("main", "draw", 3), ("draw", "main", 50), ("draw", "play", 4_294_967_295)],
  )
  expect report(cart) == Report { out_of_sight: [], switches: 8_589_934_596 }
}

// A console that acts out one frame. It finds pieces by looking through the banks' layouts.
type Machine { cart: Cartridge, window: Int? = none, switches: Int = 0, crashes: List<Use> = [] }

fn Machine.find(self, name: Str) -> Int? {
  @cart.banks.find_where(bank => bank.pieces.any(piece => piece.name == name))
}

fn Machine.can_see(self, bank: Int) -> Bool { bank == 0 or @window == bank }

fn Machine.select(edit self, bank: Int?) {
  @window = bank
  @switches += 1
}

fn Machine.act_out(edit self, use: Use, times: Int) {
  home = @find(use.user) else return
  wanted = @find(use.target) else return
  is_read =
    @cart.banks[wanted].pieces.any(piece => piece.name == use.target and piece.kind is :data)

  // A routine in the fixed bank doesn't know what its caller has in the window.
  @window = if home == 0 { none } else { home }
  if @can_see(wanted) { return }

  before = @window
  for _ in 0..times {
    @select(wanted)
    @select(before)
  }

  @window = wanted
  if is_read and not @can_see(home) { @crashes.push(use) }
}

test "the report agrees with a console that acts out the frame" (sketch: Sketch) {
  cart = sketch.build()
  var machine = Machine { cart }
  for use, rate in cart.uses { machine.act_out(use, rate) }
  expect report(cart) == Report { out_of_sight: machine.crashes, switches: machine.switches }
}
