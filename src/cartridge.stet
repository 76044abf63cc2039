// The hobbyist's pieces, which bank each is in, and how they use each other. This module knows
// nothing about the screen or files.
import ./bank { Bank, Overrun, end_in_order, is_settled }
import ./console { BankNumber, bank_size, fixed_bank, max_banks }
import ./piece { Name, Piece }

// The fixed bank and one switchable bank.
pub const min_banks = 2

// Far more than any console could manage, and small enough for the totals to be exact.
pub const max_rate = 0xffff_ffff

// The shelf holds the pieces that have no bank yet.
pub type Lane = bank(BankNumber) | shelf

// No suggestion or plan moves a pinned piece, and nor does opening an outgrown file. The user
// still can.
pub data Entry { piece: Piece, lane: Lane, is_pinned: Bool = false }

// `user` calls `target` if that's a routine, and reads it if it's data.
pub data Use { user: Name, target: Name }

// How many times a use happens in a frame. One that's rarer than that has a rate of 0.
pub type Rate = Int where 0 <= it <= max_rate

pub type Refusal =
  | name_taken(Name)
  | no_such_piece(Name)
  | data_cant_use(Name)
  | no_such_bank(BankNumber)
  | no_room(BankNumber, Overrun)
  | too_many_banks
  | too_few_banks
  | last_bank_in_use

// `entries` has every piece, and `banks` has the layouts of those that aren't on the shelf.
pub type Cartridge {
  pub readonly entries: Map<Name, Entry>,
  pub readonly banks: List<Bank>,
  pub readonly uses: Map<Use, Rate>,
}
  claim min_banks <= @banks.size <= max_banks
  claim every name, entry in @entries { entry.piece.name == name }
  claim every _, entry in @entries {
    if entry.lane is :bank(number) { number < @banks.size }
  }
  // Each bank lays out its own pieces once, and no others.
  claim every number, layout in @banks {
    every piece: Piece {
      layout.pieces.count_of(piece) == if belongs(@entries, piece, number) { 1 } else { 0 }
    }
  }
  // Packing a bank again, as opening a file does, would move nothing.
  claim every layout in @banks { is_settled(layout.pieces) }
  // Every use is by a routine, of a piece that exists.
  claim every use, _ in @uses {
    @entries.has(use.target)
      and @entries.get(use.user) is some(user)
      and user.piece.kind is :routine
  }

spec fn belongs(entries: Map<Name, Entry>, piece: Piece, number: Int) -> Bool {
  entries.get(piece.name) is some(entry)
    and entry.piece == piece
    and entry.lane is :bank(own)
    and own == number
}

pub fn Lane.title(self) -> Text {
  match self {
    :bank(number) => if number == fixed_bank { "Fixed" } else { "Bank {number}" }
    :shelf => "Shelf"
  }
}

pub Refusal is Shown {
  fn text(self) -> Text {
    match self {
      :name_taken(name) => "There's already a piece named {name}."
      :no_such_piece(name) => "There's no piece named {name}."
      :data_cant_use(name) => "Only a routine can use other pieces, so {name} can't be data."
      :no_such_bank(number) => "There's no bank {number}."
      :no_room(number, overrun) => overrun_text(number, overrun)
      :too_many_banks => "A cartridge can't have more than {max_banks} banks."
      :too_few_banks => "A cartridge needs at least {min_banks} banks."
      :last_bank_in_use => "The last bank has to be empty before it's removed."
    }
  }
}

fn overrun_text(number: BankNumber, overrun: Overrun) -> Text {
  match overrun {
    :sizes(over) => "The sizes alone come to {bytes(over)} more than bank {number} holds."
    :every_order(over) => "Because of padding no order fits in bank {number}, "
      + "and the best runs {bytes(over)} past the end."
    :orders_tried(over) => "No order was found for bank {number}, "
      + "and the best one tried runs {bytes(over)} past the end."
  }
}

fn bytes(count: Int) -> Text { count.with_noun("byte", "bytes") }

pub fn Cartridge.new() -> Cartridge {
  Cartridge { entries: Map(), banks: List.filled(min_banks, Bank.new()), uses: Map() }
}

// Lists a bank's pieces by address, and the shelf's by name.
pub fn Cartridge.pieces_in(self, lane: Lane) -> List<Piece> {
  claim every piece: Piece {
    result.has(piece)
      == (@entries.get(piece.name) is some(entry) and entry.piece == piece and entry.lane == lane)
  }

  match lane {
    :bank(number) => @banks[number].pieces
    :shelf => @entries
      .filter_map((_, entry) => if entry.lane is :shelf { entry.piece } else { none })
      .sorted_by(piece => piece.name[..])
  }
}

// Returns an equal cartridge that lists its pieces and uses by name, and not as they were added.
pub fn Cartridge.sorted_by_name(self) -> Cartridge {
  claim result == self

  names = @entries.keys().sorted()
  uses = @uses.keys().sorted_by(use => (use.user[..], use.target[..]))
  Cartridge { entries: reordered(@entries, names), banks: @banks, uses: reordered(@uses, uses) }
}

fn reordered<K: Key + Copy, V: Copy>(map: Map<K, V>, keys: [K]) -> Map<K, V> {
  proved require every key: K { keys.has(key) == map.has(key) }
  claim every key: K { identical(result.get(key), map.get(key)) }

  var ordered = Map<K, V>()
  for at, key in keys {
    invariant every other: K {
      identical(ordered.get(other), if keys[..at].has(other) { map.get(other) } else { none })
    }

    ordered[key] = map[key]
  }

  ordered
}

// A new piece starts on the shelf.
pub fn Cartridge.add(edit self, piece: Piece) {
  claim fails == (old @entries).has(piece.name)
  claim if fails { identical(self, old self) }
  claim if succeeds { @entries.get(piece.name) == Entry { piece, lane: :shelf } }
  claim every other: Name {
    other == piece.name or @entries.get(other) == (old @entries).get(other)
  }

  claim @banks == old @banks and identical(@uses, old @uses)

  if @entries.has(piece.name) { fail Refusal.name_taken(piece.name) }
  @entries[piece.name] = Entry { piece, lane: :shelf }
}

// Removes the piece's uses too, and others' uses of it.
pub fn Cartridge.remove(edit self, name: Name) {
  claim not @entries.has(name)
  claim every other: Name {
    other == name or @entries.get(other) == (old @entries).get(other)
  }

  claim every use: Use {
    if use.user == name or use.target == name {
      not @uses.has(use)
    } else {
      @uses.get(use) == (old @uses).get(use)
    }
  }

  claim @banks.size == (old @banks).size
  claim every number, was in old @banks {
    if was.pieces.all(piece => piece.name != name) { @banks[number] == was }
  }

  @banks = @banks_without(Set.of([name]))
  @entries.retain((other, _) => other != name)
  @uses.retain((use, _) => use.user != name and use.target != name)
}

// Replaces the piece that has this name. It keeps its lane, its turn in that bank, its pin and its
// uses.
pub fn Cartridge.revise(edit self, name: Name, piece: Piece) {
  require @entries.has(name)
  claim if fails { identical(self, old self) }

  // Only this piece changes, and it never takes another's place.
  claim if succeeds {
    @entries.get(piece.name) == Entry { ..(old @entries)[name], piece }
  }

  claim if succeeds and piece.name != name {
    not @entries.has(name) and not (old @entries).has(piece.name)
  }

  claim every other: Name {
    other == name or other == piece.name or @entries.get(other) == (old @entries).get(other)
  }

  claim @banks.size == (old @banks).size

  // Every use is kept at its rate, under the new name, and none is added.
  claim if succeeds {
    every use, rate in old @uses { @uses.get(use.renamed(name, piece.name)) == rate }
  }

  claim if succeeds {
    every use, _ in @uses { (old @uses).has(use.renamed(piece.name, name)) }
  }

  lane = @entries[name].lane
  var revised = copy self
  revised.remove(name)
  revised.add(piece)
  revised.set_pinned(piece.name, @entries[name].is_pinned)
  if lane is :bank(number) {
    order = @banks[number].pieces.map(each => renamed(each.name, name, piece.name))
    prove @banks[number].pieces.has(@entries[name].piece)
    prove order.has(piece.name)
    prove every each in @banks[number].pieces { belongs(@entries, each, number) }
    prove every other in order {
      other == piece.name or revised.entries.get(other)?.lane == lane
    }

    revised.move(Set.of(order), lane)
  }

  prove revised.entries.get(piece.name) == Entry { ..@entries[name], piece }
  prove every other: Name {
    other == name or other == piece.name or revised.entries.get(other) == @entries.get(other)
  }

  for use, rate in @uses {
    invariant every done, kept in @uses {
      _rest.has(done) or revised.uses.get(done.renamed(name, piece.name)) == kept
    }

    invariant every added, _ in revised.uses { @uses.has(added.renamed(piece.name, name)) }

    revised.set_use(use.renamed(name, piece.name), rate)
  }

  self = revised
}

fn renamed(name: Name, from: Name, to: Name) -> Name {
  if name == from { to } else { name }
}

fn Use.renamed(self, from: Name, to: Name) -> Use {
  // The claims on `revise` call this too, so they would share a slip in it.
  claim result.user == if @user == from { to } else { @user }
  claim result.target == if @target == from { to } else { @target }

  Use { user: renamed(@user, from, to), target: renamed(@target, from, to) }
}

pub fn Cartridge.set_pinned(edit self, name: Name, is_pinned: Bool) {
  require @entries.has(name)
  claim @entries.get(name) == Entry { ..(old @entries)[name], is_pinned }
  claim every other: Name {
    other == name or @entries.get(other) == (old @entries).get(other)
  }

  claim @banks == old @banks and identical(@uses, old @uses)

  @entries[name].is_pinned = is_pinned
}

pub fn Cartridge.set_use(edit self, use: Use, rate: Rate) {
  claim succeeds == (@entries.get(use.user)?.piece.kind == :routine and @entries.has(use.target))
  claim if fails { identical(self, old self) } else { @uses.get(use) == rate }
  claim every other: Use { other == use or @uses.get(other) == (old @uses).get(other) }
  claim @banks == old @banks and identical(@entries, old @entries)

  user = @entries.get(use.user) else fail Refusal.no_such_piece(use.user)
  if user.piece.kind is :data { fail Refusal.data_cant_use(use.user) }
  if not @entries.has(use.target) { fail Refusal.no_such_piece(use.target) }
  @uses[use] = rate
}

pub fn Cartridge.remove_use(edit self, use: Use) {
  claim not @uses.has(use)
  claim every other: Use { other == use or @uses.get(other) == (old @uses).get(other) }
  claim @banks == old @banks and identical(@entries, old @entries)

  @uses.retain((other, _) => other != use)
}

// Moves all of these pieces, or none of them. They go after the bank's other pieces, in the set's
// order, unless another order is tighter.
pub fn Cartridge.move(edit self, names: Set<Name>, to: Lane) {
  require names.all(name => @entries.has(name))
  claim if fails { identical(self, old self) }

  claim identical(@uses, old @uses) and @banks.size == (old @banks).size

  // No piece is lost, added or changed, and only these pieces change lanes.
  claim every name: Name { @entries.has(name) == (old @entries).has(name) }
  claim every name, was in old @entries {
    @entries[name] == if succeeds and names.has(name) { Entry { ..was, lane: to } } else { was }
  }

  // The shelf takes anything, and a bank takes new pieces that fit after its own.
  claim if to is :shelf { succeeds }
  claim if to is :bank(number) and (old self).has_room_after(number, names) { succeeds }

  // An empty bank keeps the order that's given, if packing can't better it.
  claim if to is :bank(number) and succeeds and (old @banks)[number].pieces.is_empty() {
    arriving = names.keys().map(name => (old @entries)[name].piece)
    if is_settled(arriving) { @banks[number].pieces == arriving }
  }

  // No address changes in a bank that the move has nothing to do with.
  claim every number, was in old @banks {
    if to != :bank(number) and was.pieces.all(piece => not names.has(piece.name)) {
      @banks[number] == was
    }
  }

  var banks = @banks_without(names)
  if to is :bank(number) {
    if number >= banks.size { fail Refusal.no_such_bank(number) }
    prove if @has_room_after(number, names) { banks[number] == @banks[number] }
    pieces = banks[number].pieces + @pieces_named(names)
    prove if @banks[number].pieces.is_empty() {
      pieces == names.keys().map(name => @entries[name].piece)
    }

    banks[number] = Bank.packed(pieces) catch overrun { fail Refusal.no_room(number, overrun) }
  }

  @banks = banks
  for name in names {
    invariant every other, was in old @entries {
      @entries.get(other)
        == if names.has(other) and not _rest.has(other) { Entry { ..was, lane: to } } else { was }
    }

    @entries[name].lane = to
  }
}

spec fn Cartridge.has_room_after(self, number: BankNumber, names: Set<Name>) -> Bool {
  number < @banks.size
    and names.all(name => @entries.has(name) and @entries[name].lane != :bank(number))
    and end_in_order(@banks[number].pieces + names.keys().map(name => @entries[name].piece))
      <= bank_size
}

fn Cartridge.pieces_named(self, names: Set<Name>) -> List<Piece> {
  require names.all(name => @entries.has(name))
  claim result == names.keys().map(name => @entries[name].piece)
  claim every piece: Piece {
    result.count_of(piece)
      == if names.has(piece.name) and @entries[piece.name].piece == piece { 1 } else { 0 }
  }

  var pieces = List<Piece>()
  for name in names { pieces.push(@entries[name].piece) }

  pieces
}

fn Cartridge.banks_without(self, names: Set<Name>) -> List<Bank> {
  claim result.size == @banks.size
  claim every layout in result { is_settled(layout.pieces) }
  claim every number, layout in result {
    every piece: Piece {
      layout.pieces.count_of(piece)
        == if names.has(piece.name) { 0 } else { @banks[number].pieces.count_of(piece) }
    }
  }

  claim every number, was in @banks {
    if was.pieces.all(piece => not names.has(piece.name)) { result[number] == was }
  }

  @banks.map(layout => layout.without(names))
}

pub fn Cartridge.add_bank(edit self) {
  claim fails == ((old @banks).size == max_banks)
  claim @banks == if succeeds { old @banks + [Bank.new()] } else { old @banks }
  claim identical(@entries, old @entries) and identical(@uses, old @uses)

  if @banks.size == max_banks { fail Refusal.too_many_banks }
  @banks.push(Bank.new())
}

// Only the last bank can go, so that no other bank's number changes.
pub fn Cartridge.remove_last_bank(edit self) {
  claim @banks == (old @banks)[..(old @banks).size - if succeeds { 1 } else { 0 }]
  claim identical(@entries, old @entries) and identical(@uses, old @uses)

  if @banks.size == min_banks { fail Refusal.too_few_banks }
  if not @banks[@banks.size - 1].pieces.is_empty() { fail Refusal.last_bank_in_use }
  @banks.truncate(@banks.size - 1)
}
