// Trades blades to bring each rotor's weights closer together. A set only ever gives one blade for
// another, so the same sets have a share afterwards. As in arranging.stet, a blade is known by its
// position in a sorted list of weights, and a set by its place in the queue.
//
// Each trade makes the sum of the spreads smaller, or keeps it and makes the sum of the weights
// smaller, so the trading ends. Another board, which no one trade leads to, may still be better.
import ../share/rotors { Pair }
import ../share/weights { Kg, Weight }

// A share has all the blades that its set needs, or none.
pub fn balance(sorted: [Weight], queue: [Pair?], take shares: List<List<Size>>) -> List<List<Size>> {
  var trading = Trading(sorted, queue, shares)
  while trading.trade_with_spares() {}
  trading.shares
}

// `holders` has the set that each blade is with, or none if it's spare.
type Trading { sorted: [Weight], queue: [Pair?], shares: List<List<Size>>, holders: List<Size?> }

fn Trading.new(sorted: [Weight], queue: [Pair?], take shares: List<List<Size>>) -> Trading {
  var holders = List<Size?>.filled(sorted.size, none)
  for set, share in shares {
    for blade in share { holders[blade] = set }
  }

  Trading { sorted, queue, shares, holders }
}

// Gives each set a turn, from the oldest, and says whether any traded. What one gives back may suit
// another that has had its turn.
fn Trading.trade_with_spares(edit self) -> Bool {
  var has_traded = false
  for set in 0..@shares.size {
    if @shares[set].is_empty() { continue }
    better = @better_share(set) else continue
    for blade in @shares[set] { @holders[blade] = none }
    for blade in better { @holders[blade] = set }
    @shares[set] = better
    has_traded = true
  }

  has_traded
}

// The best choice from a set's own blades and the spare ones, unless it has as good already. In a
// sorted list, the best are next to each other.
fn Trading.better_share(self, set: Size) -> List<Size>? {
  (pair, count, choices) = (@queue[set], @shares[set].size, @choices(set))
  var best = rank(@sorted, pair, @shares[set]), better: List<Size>? = none
  for end in count..=choices.size {
    tried = rank(@sorted, pair, choices[end - count..end])
    if tried < best {
      best = tried
      better = choices[end - count..end]
    }
  }

  better
}

// A set's own blades and the spare ones, from the lightest. To save time, it leaves out those that
// are further from a pair in service than the blade that it has.
fn Trading.choices(self, set: Size) -> List<Size> {
  var start: Size = 0, end = @sorted.size, found = List<Size>()
  if @queue[set] is some(kept) {
    reach = spread(@sorted, kept, @shares[set])
    start = @sorted.partition_point(weight => weight < kept.first - reach)
    end = @sorted.partition_point(weight => weight <= kept.first + reach)
  }

  for blade in start..end {
    if (@holders[blade] else set) == set { found.push(blade) }
  }

  found
}

// Less is better: first the rotor's spread, and then the weight of its new blades.
fn rank(sorted: [Weight], pair: Pair?, share: [Size]) -> (Kg, Int) {
  (spread(sorted, pair, share), share.sum(blade => sorted[blade].units))
}

fn spread(sorted: [Weight], pair: Pair?, share: [Size]) -> Kg {
  others = pair else Pair { first: sorted[share[1]], second: sorted[share[2]] }
  others.spread_with(sorted[share[0]])
}
