// A layout that a search is working on. Pieces are known by number, and a trial is scored from the
// uses that it touches, so that millions can be tried in a second. A trial is made with
// `send`, and then kept or taken back.
import ./bank { Bank }
import ./cartridge { Cartridge, Entry, Lane }
import ./clusters { Edge, Network }
import ./console { BankNumber, bank_size }
import ./packing
import ./piece { Piece }
import ./sight { Reach }

// What's wrong with a draft, with the most serious first. A piece is stranded if it began in a bank
// and has none now, as when its bank is to go. `moved` counts the pieces that aren't where they
// began.
pub data Score {
  stranded_bytes: Int = 0,
  out_of_sight: Int = 0,
  shelved: Int = 0,
  shelved_bytes: Int = 0,
  switches: Int = 0,
  moved: Int = 0,
}

pub type Draft {
  // The cartridge that the plan is for. A piece's lane here is its home.
  pub readonly network: Frozen<Network>,
  // Each piece's turn in the packer's quick order.
  hardness_ranks: List<Size>,
  pub readonly lanes: List<Lane>,
  // Each bank's pieces, in an order that fits.
  pub readonly orders: List<List<Size>>,
  pub readonly score: Score = Score {},
  // These three include the trial that's under way.
  pub readonly trial_lanes: List<Lane>,
  pub readonly room: List<Int>,
  pub readonly sent: List<Size> = [],
  // The work done so far. A search is limited by this and not by a clock, so that it gives the same
  // answer on any machine.
  pub steps: Int = 0,
  // The packer's searches are slow. Waiting for this step keeps them to a small share of the work.
  pub readonly next_search_step: Int = 0,
}

// `start` is the network's cartridge, perhaps after a move. The pieces of any banks beyond
// `bank_count` are stranded.
pub fn Draft.new(take network: Frozen<Network>, start: Cartridge, bank_count: Size) -> Draft {
  positions = Map.of_pairs(
    List.filled_by(network.entries.size, at => (network.entries[at].piece.name, Size(at)))
  )
  var lanes = List.filled(network.entries.size, Lane.shelf), score = Score {}
  var orders = List.filled(bank_count, List<Size>()), room = List.filled(bank_count, bank_size)
  for number, layout in start.banks.first_items(bank_count) {
    orders[number] = layout.pieces.map(piece => positions[piece.name])
    room[number] -= layout.usage().used
    for at in orders[number] { lanes[at] = :bank(BankNumber(number)) }
  }

  for at, entry in network.entries {
    score.count_piece(entry, lanes[at], 1)
    for edge in network.edges_at[at] {
      if edge.user == at { score.count_use(edge, reach_in(network, lanes, edge), 1) }
    }
  }

  hardness_ranks = ranks_by_hardness(network.entries)
  Draft { network, hardness_ranks, trial_lanes: lanes, lanes, orders, room, score }
}

fn ranks_by_hardness(entries: [Entry]) -> List<Size> {
  var ranks = List.filled_by(entries.size, at => Size(at))
  for rank, at in ranks.sorted_by(each => packing.hardness(entries[each].piece)) {
    ranks[at] = rank
  }

  ranks
}

// `times` is 1 to count a piece, and -1 to take it off the score.
fn Score.count_piece(edit self, entry: Entry, lane: Lane, times: Int) {
  if lane != entry.lane { @moved += times }
  if lane is not :shelf { return }
  if entry.lane is :shelf {
    @shelved += times
    @shelved_bytes += times * entry.piece.size
  } else {
    @stranded_bytes += times * entry.piece.size
  }
}

fn Score.count_use(edit self, edge: Edge, reach: Reach, times: Int) {
  if reach is :out_of_sight { @out_of_sight += times }
  @switches += times * reach.switches_per_frame(edge.rate)
}

fn reach_in(network: Network, lanes: [Lane], edge: Edge) -> Reach {
  sight.reach(lanes[edge.user], lanes[edge.target], network.entries[edge.target].piece.kind)
}

pub fn Draft.reach(self, edge: Edge) -> Reach { reach_in(@network, @lanes, edge) }
pub fn Draft.trial_reach(self, edge: Edge) -> Reach { reach_in(@network, @trial_lanes, edge) }

pub fn Draft.was_out_of_sight(self, edge: Edge) -> Bool {
  (user, target) = (@network.entries[edge.user], @network.entries[edge.target])
  sight.reach(user.lane, target.lane, target.piece.kind) is :out_of_sight
}

pub fn Draft.has_lane(self, lane: Lane) -> Bool {
  if lane is :bank(number) { number < @orders.size } else { true }
}

// Returns the stranded pieces, or if there are none, those on the shelf that may leave it.
pub fn Draft.pieces_waiting(self) -> List<Size> {
  var waiting = List<Size>()
  for at, entry in @network.entries {
    if @lanes[at] is not :shelf or entry.is_pinned { continue }
    if @score.stranded_bytes == 0 or entry.lane is not :shelf { waiting.push(at) }
  }

  waiting
}

// A trial moves a piece once at most.
pub fn Draft.can_send(self, at: Size) -> Bool {
  @trial_lanes[at] == @lanes[at] and not @network.entries[at].is_pinned
}

pub fn Draft.send(edit self, at: Size, to: Lane) {
  require @can_send(at), to != @lanes[at]

  @set_trial_lane(at, to)
  @sent.push(at)
}

// Takes back all but the first `count` pieces that were sent.
pub fn Draft.take_back(edit self, count: Size = 0) {
  for turn in count..@sent.size { @set_trial_lane(@sent[turn], @lanes[@sent[turn]]) }
  @sent.truncate(count)
}

fn Draft.set_trial_lane(edit self, at: Size, to: Lane) {
  size = @network.entries[at].piece.size
  if @trial_lanes[at] is :bank(number) { @room[number] += size }
  if to is :bank(number) { @room[number] -= size }
  @trial_lanes[at] = to
  @steps += 1
}

// Returns a bank that lacks the bytes for the trial.
pub fn Draft.overfull_bank(self) -> BankNumber? {
  for at in @sent {
    if @trial_lanes[at] is :bank(number) and @room[number] < 0 { return number }
  }

  none
}

// Returns none if the trial would hide a read that the cartridge doesn't, or if a bank lacks the
// bytes for it.
pub fn Draft.trial_score(edit self) -> Score? {
  if @overfull_bank() is not none { return none }

  var score = @score
  for at in @sent {
    score.count_piece(@network.entries[at], @lanes[at], -1)
    score.count_piece(@network.entries[at], @trial_lanes[at], 1)
    @steps += @network.edges_at[at].size
    for edge in @network.edges_at[at] {
      // An edge whose ends both move is met twice, and is counted at its user's end.
      if edge.user != at and @trial_lanes[edge.user] != @lanes[edge.user] { continue }
      reach = @trial_reach(edge)
      if reach is :out_of_sight and not @was_out_of_sight(edge) { return none }
      score.count_use(edge, @reach(edge), -1)
      score.count_use(edge, reach, 1)
    }
  }

  score
}

// Keeps the trial, whose score this is, unless padding rules it out. Then it's taken back. Only
// with `may_search` does it try more orders than the given one and the quick one.
pub fn Draft.keep(edit self, score: Score, may_search: Bool) -> Bool {
  var touched = List<BankNumber>(), orders = List<List<Size>>()
  for at in @sent {
    if @trial_lanes[at] is :bank(number) { _ = touched.push_unique(number) }
    if @lanes[at] is :bank(number) { _ = touched.push_unique(number) }
  }

  for number in touched {
    var order = @orders[number].filter(at => @trial_lanes[at] == :bank(number))
    order.extend(@sent.filter(at => @trial_lanes[at] == :bank(number)))
    @steps += order.size + @sent.size
    orders.push(@fitting_order(order, may_search) else {
      @take_back()
      return false
    })
  }

  for turn, order in take orders { @orders[touched[turn]] = order }
  for at in @sent { @lanes[at] = @trial_lanes[at] }
  @sent.clear()
  @score = score
  true
}

fn Draft.fitting_order(edit self, take order: List<Size>, may_search: Bool) -> List<Size>? {
  var end = 0
  for at in order {
    piece = @network.entries[at].piece
    end = packing.aligned(end, piece.alignment) + piece.size
  }

  if end <= bank_size { return order }
  @quick_order(order) else if may_search { @searched_order(order) } else { none }
}

// This is the packer's quick order, without the cost of copying and comparing names.
fn Draft.quick_order(edit self, order: [Size]) -> List<Size>? {
  @steps += order.size * (8 + order.size / 4)
  var space = packing.Space.new(), offsets = List<(Int, Size)>()
  for at in order.sorted_by(each => @hardness_ranks[each]) {
    offsets.push((space.allocate(@network.entries[at].piece), at))
  }

  if space.end > bank_size { return none }
  offsets.sorted().map(((_, at)) => at)
}

fn Draft.searched_order(edit self, order: [Size]) -> List<Size>? {
  shuffling = if order.size > packing.max_searched { packing.max_shuffle_steps } else { 0 }
  effort = packing.effort(order.size) + shuffling
  @next_search_step = @steps + effort
  @steps += effort / 4  // The packer's steps are shorter than a draft's.
  layout = Bank.packed(@pieces_of(order)) catch _ { return none }
  positions = Map.of(order, at => (@network.entries[at].piece.name, at))
  layout.pieces.map(piece => positions[piece.name])
}

pub fn Draft.pieces_of(self, order: [Size]) -> List<Piece> {
  order.map(at => @network.entries[at].piece)
}
