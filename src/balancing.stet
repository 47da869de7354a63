// Trades blades to bring each rotor's weights closer together. A set only ever gives one blade for
// another, so the same sets have a share afterwards. As in arranging.stet, a blade is known by its
// position in a sorted list of weights, and a set by its place in the queue.
//
// Each trade makes the sum of the spreads smaller, or keeps it and makes the sum of the weights
// smaller, so the trading ends. Another board, which no one trade leads to, may still be better.
import ../share/rotors { Pair }
import ../share/weights { Kg, Weight }

// A share has all the blades that its set needs, or none.
pub fn balance(sorted: [Weight], queue: [Pair?], take shares: List<List<Size>>) -> List<List<Size>> {
  var trading = Trading(sorted, queue, shares)
  var turns = List.filled_by(queue.size, set => Size(set)), direction = 1
  while trading.trade_with_spares(turns) or trading.exchange_between_sets() {
    // The oldest set had the first pick. A blade that's given back tends to suit the next set up or
    // down in weight, so going that way settles a whole chain of them in one round.
    turns.sort_by(set => trading.shares[set].first().map(blade => direction * blade) else 0)
    direction = -direction
  }

  trading.shares.map(share => share.sorted())
}

// `holders` has the set that each blade is with, or none if it's spare.
type Trading { sorted: [Weight], queue: [Pair?], shares: List<List<Size>>, holders: List<Size?> }

fn Trading.new(sorted: [Weight], queue: [Pair?], take shares: List<List<Size>>) -> Trading {
  var holders = List<Size?>.filled(sorted.size, none)
  for set, share in shares {
    for blade in share { holders[blade] = set }
  }

  Trading { sorted, queue, shares, holders }
}

// Gives each set a turn, and says whether any traded. What one gives back may suit another that has
// had its turn.
fn Trading.trade_with_spares(edit self, turns: [Size]) -> Bool {
  var has_traded = false
  for set in turns {
    if @shares[set].is_empty() { continue }
    better = @better_share(set) else continue
    for blade in @shares[set] { @holders[blade] = none }
    for blade in better { @holders[blade] = set }
    @shares[set] = better
    has_traded = true
  }

  has_traded
}

// The best choice from a set's own blades and the spare ones, unless it has as good already. In a
// sorted list, the best are next to each other.
fn Trading.better_share(self, set: Size) -> List<Size>? {
  (pair, count, choices) = (@queue[set], @shares[set].size, @choices(set))
  var best = rank(@sorted, pair, @shares[set]), better: List<Size>? = none
  for end in count..=choices.size {
    tried = rank(@sorted, pair, choices[end - count..end])
    if tried < best {
      best = tried
      better = choices[end - count..end]
    }
  }

  better
}

// A set's own blades and the spare ones, from the lightest. To save time, it leaves out those that
// are further from a pair in service than the blade that it has.
fn Trading.choices(self, set: Size) -> List<Size> {
  var start: Size = 0, end = @sorted.size, found = List<Size>()
  if @queue[set] is some(kept) {
    reach = spread(@sorted, kept, @shares[set])
    start = @sorted.partition_point(weight => weight < kept.first - reach)
    end = @sorted.partition_point(weight => weight <= kept.first + reach)
  }

  for blade in start..end {
    if (@holders[blade] else set) == set { found.push(blade) }
  }

  found
}

// Makes each exchange that it finds would bring both rotors closer, and says whether it found any.
fn Trading.exchange_between_sets(edit self) -> Bool {
  var has_traded = false
  for light in 0..@sorted.size {
    for heavy in light + 1..@sorted.size {
      set = @holders[light] else break
      gain = @gain(set, light, heavy)
      if gain < 0 { break }  // A blade that's heavier still would only be further out.
      other = @holders[heavy] else continue
      if other != set and gain > 0 and @gain(other, heavy, light) > 0 {
        @exchange(set, light, other, heavy)
        has_traded = true
      }
    }
  }

  has_traded
}

// How much smaller a set's spread would be with `taken` in place of `given`.
fn Trading.gain(self, set: Size, given: Size, taken: Size) -> Kg {
  others = mates(@sorted, @queue[set], @shares[set], given)
  others.spread_with(@sorted[given]) - others.spread_with(@sorted[taken])
}

fn Trading.exchange(edit self, set: Size, ours: Size, other: Size, theirs: Size) {
  @shares[set] = @shares[set].map(blade => if blade == ours { theirs } else { blade })
  @shares[other] = @shares[other].map(blade => if blade == theirs { ours } else { blade })
  @holders[ours] = other
  @holders[theirs] = set
}

// Less is better: first the rotor's spread, and then the weight of its new blades.
fn rank(sorted: [Weight], pair: Pair?, share: [Size]) -> (Kg, Int) {
  (spread(sorted, pair, share), share.sum(blade => sorted[blade].units))
}

fn spread(sorted: [Weight], pair: Pair?, share: [Size]) -> Kg {
  mates(sorted, pair, share, share[0]).spread_with(sorted[share[0]])
}

// The other two weights on the rotor that one of a share's blades is for.
fn mates(sorted: [Weight], pair: Pair?, share: [Size], blade: Size) -> Pair {
  pair else Pair {
    first: sorted[if blade == share[0] { share[2] } else { share[0] }],
    second: sorted[if blade == share[1] { share[2] } else { share[1] }],
  }
}
