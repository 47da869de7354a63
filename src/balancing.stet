// Trades blades to bring each rotor's weights closer together. A set only ever gives one blade for
// another, so the same sets have a share afterwards. As in arranging.stet, a blade is known by its
// position in a sorted list of weights, and a set by its place in the queue.
//
// Each trade makes the sum of the spreads smaller, or keeps it and makes the sum of the weights
// smaller, so the trading ends. Another board, which no one trade leads to, may still be better.
import ../share/rotors { Pair }
import ../share/weights { Kg, Weight }
import ./arranging { is_ascending }

// Each share has all the blades that its set needs, or none, and no blade is in two of them.
pub fn balance(
  sorted: [Weight],
  queue: [Pair?],
  take shares: List<List<Size>>,
) -> List<List<Size>> {
  proved require is_ascending(sorted)
  proved require can_start(sorted, queue, shares)
  require shares.size == queue.size
  claim never panics
  claim terminates
  claim result.size == queue.size

  // The same sets have a share, none is a looser match than it was, and no blade is given twice.
  claim every set in 0..queue.size {
    is_no_looser(sorted, queue[set], result[set], (old shares)[set])
  }

  claim every set in 0..queue.size {
    is_share(queue[set], result[set])
      and every blade in result[set] { blade < sorted.size and is_open_to(result, set, blade) }
  }

  // No choice from a set's own blades and the spare ones is closer, or as close and lighter.
  claim every set in 0..queue.size { has_best_choice(sorted, queue[set], result, set) }

  // No two sets would both be closer for exchanging a blade.
  claim are_uncrossed(sorted, queue, result)

  var trading = Trading(sorted, queue, shares)
  spec first = trading
  var turns = List.filled_by(queue.size, set => Size(set)), direction = 1
  while trading.trade_with_spares(turns) or trading.exchange_between_sets() {
    invariant trading.is_no_worse_than(first)
    invariant every set in 0..queue.size { turns.has(set) }
    invariant every set in turns { set < queue.size }
    invariant direction == 1 or direction == -1
    decreases trading.cost()

    // The oldest set had the first pick. A blade that's given back tends to suit the next set up or
    // down in weight, so going that way settles a whole chain of them in one round.
    turns.sort_by(set => trading.shares[set].first().map(blade => direction * blade) else 0)
    direction = -direction
  }

  trading.shares
}

// `holders` has the set that each blade is with, or none if it's spare.
type Trading { sorted: [Weight], queue: [Pair?], shares: List<List<Size>>, holders: List<Size?> }
  claim is_ascending(@sorted) and @holders.size == @sorted.size and @shares.size == @queue.size
  claim every set, share in @shares { is_share(@queue[set], share) }
  claim every set, share in @shares {
    every blade in share { blade < @holders.size and @holders[blade] == set }
  }
  claim every blade, holder in @holders {
    if holder is some(set) { set < @shares.size and @shares[set].has(blade) }
  }

fn Trading.new(sorted: [Weight], queue: [Pair?], take shares: List<List<Size>>) -> Trading {
  proved require is_ascending(sorted)
  proved require can_start(sorted, queue, shares)
  require shares.size == queue.size
  claim never panics
  claim identical(result.shares, old shares) and result.sorted == sorted and result.queue == queue

  var holders = List<Size?>.filled(sorted.size, none)
  for set, share in shares {
    invariant every blade, holder in holders {
      if holder is some(owner) { owner < set and shares[owner].has(blade) }
    }

    if not is_share(queue[set], share) { panic("a set has all of its blades or none") }
    for done, blade in share {
      invariant every at, holder in holders {
        if holder is some(owner) {
          (owner < set and shares[owner].has(at)) or (owner == set and share[..done].has(at))
        }
      }

      if holders[blade] is not none { panic("a blade is in one share") }
      holders[blade] = set
    }
  }

  Trading { sorted, queue, shares, holders }
}

// Gives each set a turn, and says whether any traded. What one gives back may suit another that has
// had its turn.
fn Trading.trade_with_spares(edit self, turns: [Size]) -> Bool {
  proved require every set in turns { set < @shares.size }
  claim never panics
  claim @cost() + Int(result) <= old @cost()
  claim @is_no_worse_than(old self)
  claim result or identical(self, old self)
  claim result or every set in turns { has_best_choice(@sorted, @queue[set], @shares, set) }

  var has_traded = false
  for turn, set in turns {
    invariant @cost() + Int(has_traded) <= old @cost()
    invariant has_traded
      or every done in turns[..turn] { has_best_choice(@sorted, @queue[done], @shares, done) }

    if @shares[set].is_empty() { continue }
    @replace_share(set, @better_share(set) else continue)
    has_traded = true
  }

  has_traded
}

fn Trading.replace_share(edit self, set: Size, take share: List<Size>) {
  proved require set < @shares.size and @may_have(set, share)
  claim @is_no_worse_than(old self) and @cost() < old @cost()

  for blade in @shares[set] { @holders[blade] = none }
  for blade in share { @holders[blade] = set }
  @shares[set] = share
  proof costs_less(self, old self, set)
}

// The best choice from a set's own blades and the spare ones, unless it has as good already. In a
// sorted list, the best are next to each other.
fn Trading.better_share(self, set: Size) -> List<Size>? {
  proved require set < @shares.size and not @shares[set].is_empty()
  claim if result is some(share) { @may_have(set, share) }
  claim if result is none { has_best_choice(@sorted, @queue[set], @shares, set) }

  (pair, count, choices) = (@queue[set], @shares[set].size, @choices(set))
  var best = rank(@sorted, pair, @shares[set]), better: List<Size>? = none
  for start in 0..choices.size - count + 1 {
    invariant best.0 <= spread_for(@sorted, pair, @shares[set])
    invariant best <= rank(@sorted, pair, @shares[set])
    invariant if better is some(share) { @may_have(set, share) }
    invariant if better is none {
      best == rank(@sorted, pair, @shares[set]) and every at in 0..start {
        is_as_good(@sorted, pair, @shares[set], choices[at..at + count])
      }
    }

    tried = rank(@sorted, pair, choices[start..start + count])
    if tried < best {
      best = tried
      better = choices[start..start + count]
    }
  }

  if better is none and pair is none {
    proof neighbors_are_best(self, set, choices)
  }

  better
}

// A set's own blades and the spare ones, from the lightest. To save time, it leaves out those that
// are further from a pair in service than the blade that it has.
fn Trading.choices(self, set: Size) -> List<Size> {
  proved require set < @shares.size and not @shares[set].is_empty()
  claim every j in 0..result.size {
    every i in 0..j { result[i] < result[j] }
  }

  claim every blade in result { @may_take(set, blade) }
  claim every blade in 0..@sorted.size {
    if @may_take(set, blade) and not result.has(blade) {
      @queue[set] is not none and is_as_good(@sorted, @queue[set], @shares[set], [blade])
    }
  }

  var start: Size = 0, end = @sorted.size, found = List<Size>()
  if @queue[set] is some(kept) {
    reach = spread(@sorted, kept, @shares[set])
    start = @sorted.partition_point(weight => weight < kept.first - reach)
    end = @sorted.partition_point(weight => weight <= kept.first + reach)
  }

  for blade in start..end {
    if (@holders[blade] else set) == set { found.push(blade) }
  }

  found
}

// Makes each exchange that it finds would bring both rotors closer, and says whether it found any.
fn Trading.exchange_between_sets(edit self) -> Bool {
  claim never panics
  claim @cost() + Int(result) <= old @cost()
  claim @is_no_worse_than(old self)
  claim result or identical(self, old self)
  claim result or every light in 0..@sorted.size {
    every heavy in light + 1..@sorted.size { not @are_crossed(light, heavy) }
  }

  var has_traded = false
  for light in 0..@sorted.size {
    invariant @cost() + Int(has_traded) <= old @cost()
    invariant has_traded or every done in 0..light {
      every heavy in done + 1..@sorted.size { not @are_crossed(done, heavy) }
    }

    if @exchange_for_heavier(light) { has_traded = true }
  }

  has_traded
}

// Tries one blade against the heavier ones, on behalf of whichever set has it at the time.
fn Trading.exchange_for_heavier(edit self, light: Size) -> Bool {
  proved require light < @sorted.size
  claim @cost() + Int(result) <= old @cost()
  claim @is_no_worse_than(old self)
  claim result or identical(self, old self)
  claim result or every heavy in light + 1..@sorted.size { not @are_crossed(light, heavy) }

  var has_traded = false
  for heavy in light + 1..@sorted.size {
    invariant @cost() + Int(has_traded) <= old @cost()
    invariant has_traded or every done in light + 1..heavy { not @are_crossed(light, done) }

    set = @holders[light] else break
    gain = @gain(set, light, heavy)
    if gain < 0 { break }  // A blade that's heavier still would only be further out.
    other = @holders[heavy] else continue
    if other != set and gain > 0 and @gain(other, heavy, light) > 0 {
      @exchange(set, light, other, heavy)
      has_traded = true
    }
  }

  has_traded
}

// How much smaller a set's spread would be with `taken` in place of `given`.
fn Trading.gain(self, set: Size, given: Size, taken: Size) -> Kg {
  proved require given < @sorted.size and taken < @sorted.size and @holders[given] == set
  claim (result > 0) == would_gain(@sorted, @queue[set], @shares[set], given, taken)

  others = mates(@sorted, @queue[set], @shares[set], given)
  others.spread_with(@sorted[given]) - others.spread_with(@sorted[taken])
}

fn Trading.exchange(edit self, set: Size, ours: Size, other: Size, theirs: Size) {
  proved require ours < @sorted.size and theirs < @sorted.size
  proved require @holders[ours] == set and @holders[theirs] == other
  proved require @are_crossed(ours, theirs)
  claim @is_no_worse_than(old self) and @cost() < old @cost()

  @shares[set] = @shares[set].map(blade => if blade == ours { theirs } else { blade })
  @shares[other] = @shares[other].map(blade => if blade == theirs { ours } else { blade })
  @holders[ours] = other
  @holders[theirs] = set
  proof costs_less(self, old self, set)
}

// Less is better: first the rotor's spread, and then the weight of its new blades.
fn rank(sorted: [Weight], pair: Pair?, share: [Size]) -> (Kg, Int) {
  (spread(sorted, pair, share), share.sum(blade => sorted[blade].units))
}

fn spread(sorted: [Weight], pair: Pair?, share: [Size]) -> Kg {
  mates(sorted, pair, share, share[0]).spread_with(sorted[share[0]])
}

// The other two weights on the rotor that one of a share's blades is for.
fn mates(sorted: [Weight], pair: Pair?, share: [Size], blade: Size) -> Pair {
  pair else Pair {
    first: sorted[if blade == share[0] { share[2] } else { share[0] }],
    second: sorted[if blade == share[1] { share[2] } else { share[1] }],
  }
}

pub fn is_share(pair: Pair?, share: [Size]) -> Bool {
  match share {
    [] => true
    [_] => pair is not none
    [a, b, c] => pair is none and a != b and b != c and a != c
    else => false
  }
}

// ## What the claims mean

spec fn can_start(sorted: [Weight], queue: [Pair?], shares: [List<Size>]) -> Bool {
  shares.size == queue.size and every set in 0..queue.size {
    is_share(queue[set], shares[set])
      and every blade in shares[set] { blade < sorted.size and is_open_to(shares, set, blade) }
  }
}

// The blade is this set's own, or spare.
pub spec fn is_open_to(shares: [List<Size>], set: Int, blade: Size) -> Bool {
  every other in 0..shares.size { other == set or not shares[other].has(blade) }
}

pub spec fn spread_for(sorted: [Weight], pair: Pair?, blades: [Size]) -> Kg {
  match pair {
    some(kept) => span(kept.first, kept.second, sorted[blades[0]])
    none => span(sorted[blades[0]], sorted[blades[1]], sorted[blades[2]])
  }
}

spec fn span(a: Kg, b: Kg, c: Kg) -> Kg { max(a, max(b, c)) - min(a, min(b, c)) }

pub spec fn is_no_looser(sorted: [Weight], pair: Pair?, now: [Size], before: [Size]) -> Bool {
  now.size == before.size
    and (now.is_empty() or spread_for(sorted, pair, now) <= spread_for(sorted, pair, before))
}

pub spec fn would_gain(
  sorted: [Weight],
  pair: Pair?,
  own: [Size],
  given: Size,
  taken: Size,
) -> Bool {
  exchanged = own.map(blade => if blade == given { taken } else { blade })
  spread_for(sorted, pair, exchanged) < spread_for(sorted, pair, own)
}

pub spec fn are_uncrossed(sorted: [Weight], queue: [Pair?], shares: [List<Size>]) -> Bool {
  every set in 0..queue.size {
    every other in 0..queue.size {
      every ours in shares[set] {
        every theirs in shares[other] {
          set == other
            or not would_gain(sorted, queue[set], shares[set], ours, theirs)
            or not would_gain(sorted, queue[other], shares[other], theirs, ours)
        }
      }
    }
  }
}

pub spec fn total(sorted: [Weight], blades: [Size]) -> Int {
  blades.sum(blade => sorted[blade].units)
}

pub spec fn is_as_good(sorted: [Weight], pair: Pair?, own: [Size], choice: [Size]) -> Bool {
  (offered, possible) = (spread_for(sorted, pair, own), spread_for(sorted, pair, choice))
  offered < possible or (offered == possible and total(sorted, own) <= total(sorted, choice))
}

pub spec fn has_best_choice(sorted: [Weight], pair: Pair?, shares: [List<Size>], set: Int) -> Bool {
  if shares[set].is_empty() { return true }
  if pair is not none {
    return every a in 0..sorted.size {
      if is_open_to(shares, set, a) { is_as_good(sorted, pair, shares[set], [a]) }
    }
  }

  every c in 0..sorted.size {
    every b in 0..c {
      every a in 0..b {
        if is_open_to(shares, set, a)
            and is_open_to(shares, set, b)
            and is_open_to(shares, set, c) {
          is_as_good(sorted, pair, shares[set], [a, b, c])
        }
      }
    }
  }
}

// ## For the proof

spec fn Trading.is_no_worse_than(self, before: Trading) -> Bool {
  identical(@sorted, before.sorted)
    and identical(@queue, before.queue)
    and @shares.size == before.shares.size
    and every set in 0..@shares.size {
      is_no_looser(@sorted, @queue[set], @shares[set], before.shares[set])
    }
}

// Each trade lowers this. A tenth of spread counts for more than any three blades can weigh.
spec fn Trading.cost(self) -> Int {
  opaque

  claim result >= 0

  range_list(0, @shares.size).sum(set => @cost_of(set))
}

spec fn Trading.cost_of(self, set: Int) -> Int {
  claim result >= 0

  if 0 <= set < @shares.size { share_cost(@sorted, @queue[set], @shares[set]) } else { 0 }
}

spec fn share_cost(sorted: [Weight], pair: Pair?, share: [Size]) -> Int {
  if share.is_empty() {
    0
  } else {
    spread_for(sorted, pair, share).units * 20_000_000 + total(sorted, share)
  }
}

proof fn costs_less(now: Trading, before: Trading, gainer: Size) {
  require now.shares.size == before.shares.size and gainer < now.shares.size
  require every set in 0..now.shares.size {
    now.cost_of(set) + Int(set == gainer) <= before.cost_of(set)
  }

  claim now.cost() < before.cost()

  prove every n in 0..=now.shares.size {
    range_list(0, n).sum(set => now.cost_of(set)) + Int(gainer < n)
      <= range_list(0, n).sum(set => before.cost_of(set))
  }
}

spec fn Trading.may_take(self, set: Size, blade: Int) -> Bool {
  0 <= blade < @holders.size and (@holders[blade] is none or @holders[blade] == set)
}

spec fn Trading.may_have(self, set: Size, share: [Size]) -> Bool {
  is_no_looser(@sorted, @queue[set], share, @shares[set])
    and share_cost(@sorted, @queue[set], share) < share_cost(@sorted, @queue[set], @shares[set])
    and is_share(@queue[set], share)
    and every blade in share { @may_take(set, blade) }
}

spec fn Trading.are_crossed(self, ours: Size, theirs: Size) -> Bool {
  (some(set), some(other)) = (@holders[ours], @holders[theirs]) else return false
  set != other
    and would_gain(@sorted, @queue[set], @shares[set], ours, theirs)
    and would_gain(@sorted, @queue[other], @shares[other], theirs, ours)
}

// Any three blades do no better than the lightest of them and the next two.
proof fn neighbors_are_best(trading: Trading, set: Size, choices: [Size]) {
  spec (sorted, shares) = (trading.sorted, trading.shares)

  require set < shares.size and shares[set].size == 3 and trading.queue[set] is none
  require every j in 0..choices.size {
    every i in 0..j { choices[i] < choices[j] }
  }

  require every blade in choices { blade < sorted.size }
  require every blade in 0..sorted.size {
    if trading.may_take(set, blade) { choices.has(blade) }
  }

  require every at in 0..choices.size - 2 {
    is_as_good(sorted, none, shares[set], choices[at..at + 3])
  }

  claim has_best_choice(sorted, none, shares, set)

  prove every c in 0..sorted.size {
    every b in 0..c {
      every a in 0..b {
        if is_open_to(shares, set, a)
            and is_open_to(shares, set, b)
            and is_open_to(shares, set, c) {
          is_as_good(sorted, none, shares[set], [a, b, c])
        }
      }
    }
  } by {
    spec i = choices.find(a) else 0
    spec j = choices.find(b) else 0
    spec k = choices.find(c) else 0
    prove choices[i] == a and choices[j] == b and choices[k] == c
    prove i < j < k
    prove choices[i + 1] <= b and choices[i + 2] <= c
    prove is_as_good(sorted, none, choices[i..i + 3], [a, b, c])

    // And those neighbors were tried, and were no better than the set's own blades.
    prove is_as_good(sorted, none, shares[set], choices[i..i + 3])
  }
}
