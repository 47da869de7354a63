// Trades blades to bring each rotor's weights closer together. A set only ever gives one blade for
// another, so the same sets have a share afterwards. As in arranging.stet, a blade is known by its
// position in a sorted list of weights, and a set by its place in the queue.
//
// Each trade makes the sum of the spreads smaller, or keeps it and makes the sum of the weights
// smaller, so the trading ends. Another board, which no one trade leads to, may still be better.
import ../share/rotors { Pair }
import ../share/weights { Kg, Weight }

// A share has all the blades that its set needs, or none.
pub fn balance(sorted: [Weight], queue: [Pair?], take shares: List<List<Size>>) -> List<List<Size>> {
  var trading = Trading(sorted, queue, shares)
  while trading.trade_with_spares() or trading.exchange_between_sets() {}
  trading.shares.map(share => share.sorted())
}

// `holders` has the set that each blade is with, or none if it's spare.
type Trading { sorted: [Weight], queue: [Pair?], shares: List<List<Size>>, holders: List<Size?> }

fn Trading.new(sorted: [Weight], queue: [Pair?], take shares: List<List<Size>>) -> Trading {
  var holders = List<Size?>.filled(sorted.size, none)
  for set, share in shares {
    for blade in share { holders[blade] = set }
  }

  Trading { sorted, queue, shares, holders }
}

// Gives each set a turn, from the oldest, and says whether any traded. What one gives back may suit
// another that has had its turn.
fn Trading.trade_with_spares(edit self) -> Bool {
  var has_traded = false
  for set in 0..@shares.size {
    if @shares[set].is_empty() { continue }
    better = @better_share(set) else continue
    for blade in @shares[set] { @holders[blade] = none }
    for blade in better { @holders[blade] = set }
    @shares[set] = better
    has_traded = true
  }

  has_traded
}

// The best choice from a set's own blades and the spare ones, unless it has as good already. In a
// sorted list, the best are next to each other.
fn Trading.better_share(self, set: Size) -> List<Size>? {
  (pair, count, choices) = (@queue[set], @shares[set].size, @choices(set))
  var best = rank(@sorted, pair, @shares[set]), better: List<Size>? = none
  for end in count..=choices.size {
    tried = rank(@sorted, pair, choices[end - count..end])
    if tried < best {
      best = tried
      better = choices[end - count..end]
    }
  }

  better
}

// A set's own blades and the spare ones, from the lightest. To save time, it leaves out those that
// are further from a pair in service than the blade that it has.
fn Trading.choices(self, set: Size) -> List<Size> {
  var start: Size = 0, end = @sorted.size, found = List<Size>()
  if @queue[set] is some(kept) {
    reach = spread(@sorted, kept, @shares[set])
    start = @sorted.partition_point(weight => weight < kept.first - reach)
    end = @sorted.partition_point(weight => weight <= kept.first + reach)
  }

  for blade in start..end {
    if (@holders[blade] else set) == set { found.push(blade) }
  }

  found
}

// Makes each exchange that it finds would bring both rotors closer, and says whether it found any.
fn Trading.exchange_between_sets(edit self) -> Bool {
  var has_traded = false
  for set in 0..@shares.size {
    for other in set + 1..@shares.size {
      (slot, other_slot) = @crossed_slots(set, other) else continue
      (given, taken) = (@shares[set][slot], @shares[other][other_slot])
      @shares[set][slot] = taken
      @shares[other][other_slot] = given
      @holders[taken] = set
      @holders[given] = other
      has_traded = true
    }
  }

  has_traded
}

// Where in two sets' shares there are blades that would each be closer in the other's rotor.
fn Trading.crossed_slots(self, set: Size, other: Size) -> (Size, Size)? {
  for slot, ours in @shares[set] {
    for other_slot, theirs in @shares[other] {
      if @gains(set, slot, theirs) and @gains(other, other_slot, ours) { return (slot, other_slot) }
    }
  }

  none
}

fn Trading.gains(self, set: Size, slot: Size, taken: Size) -> Bool {
  others = mates(@sorted, @queue[set], @shares[set], slot)
  others.spread_with(@sorted[taken]) < others.spread_with(@sorted[@shares[set][slot]])
}

// Less is better: first the rotor's spread, and then the weight of its new blades.
fn rank(sorted: [Weight], pair: Pair?, share: [Size]) -> (Kg, Int) {
  (spread(sorted, pair, share), share.sum(blade => sorted[blade].units))
}

fn spread(sorted: [Weight], pair: Pair?, share: [Size]) -> Kg {
  mates(sorted, pair, share, 0).spread_with(sorted[share[0]])
}

// The other two weights on the rotor that `share[slot]` is for.
fn mates(sorted: [Weight], pair: Pair?, share: [Size], slot: Size) -> Pair {
  pair else Pair { first: sorted[share[(slot + 1) % 3]], second: sorted[share[(slot + 2) % 3]] }
}
