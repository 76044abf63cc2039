// Draws games of about 170 pieces, and sets their plans against layouts made by hand.
import random { Rng }
import ./bank { Bank }
import ./cartridge { Cartridge, Lane, Rate, Use }
import ./drawn { one_of }
import ./helpers { block, routine }
import ./packing
import ./piece { Name, Piece }
import ./plan_cases { planned }
import ./sight

// `banks` is the layout by hand, which has `main` first.
type Game { banks: List<List<Piece>>, uses: Map<Use, Rate> = Map() }

fn Game.drawn(edit rng: Rng) -> Game {
  helpers = List.filled_by(6, at => routine("helper{at}", rng.between(300, 1200)))
  var game = Game { banks: [[routine("main", 2800), block("sine", 256, 256)] + helpers] }
  for number in 0..40 { game.add_module(edit rng, number) }
  game
}

fn Game.add_module(edit self, edit rng: Rng, number: Size) {
  code = List.filled_by(rng.between(1, 3), at => routine("r{number}_{at}", rng.between(200, 1200)))
  blocks = List.filled_by(rng.between(1, 3), at => {
    block("d{number}_{at}", rng.between(200, 2500), one_of(edit rng, [1, 16, 256]))
  })

  first = code[0].name
  for each in blocks {
    @add_use(edit rng, code[rng.below(code.size)].name, each.name, [0, 1, 8, 30])
  }

  for each in code[1..] { @add_use(edit rng, first, each.name, [1, 4, 10]) }
  for each in code {
    if rng.below(2) == 0 {
      @add_use(edit rng, each.name, "helper{rng.below(6)}", [1, 5, 20])
    }

    if rng.below(6) == 0 { @add_use(edit rng, each.name, "sine", [4]) }
  }

  @add_use(edit rng, "main", first, [0, 1, 2])
  if number > 0 and rng.below(4) == 0 { @add_use(edit rng, first, "r{rng.below(number)}_0", [1]) }

  whole = blocks + code
  if @banks[1..].find_where(held => packing.end_of(held + whole) <= 15_500) is some(at) {
    @banks[1 + at].extend(whole)
  } else {
    @banks.push(whole)
  }
}

fn Game.add_use(edit self, edit rng: Rng, user: Name, target: Name, rates: [Rate]) {
  @uses[Use { user, target }] = one_of(edit rng, rates)
}

type Start = by_hand | on_the_shelf | scattered

fn Game.cartridge(self, edit rng: Rng, start: Start) -> Cartridge {
  var cart = Cartridge.new()
  while cart.banks.size < @banks.size { cart.add_bank() }
  for number, held in @banks {
    for piece in held {
      cart.add(piece)
      lane: Lane = match start {
        _ if piece.name == "main" => :bank(0)
        :by_hand => :bank(number)
        :on_the_shelf => :shelf
        :scattered => any_with_room(edit rng, cart.banks, piece)
      }

      cart.move(Set.of([piece.name]), lane)
    }
  }

  cart.set_pinned("main", true)
  for use, rate in @uses { cart.set_use(use, rate) }
  cart
}

fn any_with_room(edit rng: Rng, banks: [Bank], piece: Piece) -> Lane {
  roomy = List.filled_by(banks.size, at => at).filter(at => banks[at].has_room_after([piece]))
  if rng.choice(roomy) is some(number) { :bank(number) } else { :shelf }
}

// Each hundred is drawn in five batches, which can run side by side.
test "at least 95 games in 100 are planned as well as by hand" {
  set_time_limit(120s)
  (start, batch) = (each(Start.on_the_shelf, Start.scattered), each(0..5))
  var rng = random.stream(Int(start), batch), as_good = 0
  for _ in 0..20 {
    game = Game.drawn(edit rng)
    by_hand = sight.report(game.cartridge(edit rng, :by_hand))
    after = planned(game.cartridge(edit rng, start))?.after else continue
    if after.pieces_in(:shelf).is_empty()
        and after.report.out_of_sight.is_empty()
        and after.report.switches <= by_hand.switches {
      as_good += 1
    }
  }

  expect as_good >= 19
}

test "a game is rehoused in as few banks as leave 2 bytes in 100 to spare" {
  var rng = random.new(each(0..5))
  game = Game.drawn(edit rng)
  bytes = game.banks.sum(held => held.sum(piece => piece.size))
  bank_count = (bytes * 100).ceil_div(16_384 * 98)
  expect bank_count < game.banks.size
  offer = planned(game.cartridge(edit rng, :by_hand), more_banks: bank_count - game.banks.size)
  expect offer?.after.cart.banks.size == bank_count
}
