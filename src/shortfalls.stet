// Works out what the factory would have to make for a set that has no proposal.
part proofs/shortfalls

import ../share/rotors { Pair, Weighed, WeightRange }
import ../share/weights { Kg, Spread, Weight }
import ./arranging { Plan, arrange, is_ascending }
import ./fairness { Rival, can_fill, has_distinct_serials, has_serial, is_fair, is_possible }
import ./matching
import ./proofs/sharing { Shares, are_places, can_meet, can_share, is_listing }

pub type Shortfall =
  | one_more(List<WeightRange>)  // A blade in any of these ranges would do.
  | two_more(WeightRange)        // No single blade would do, but any two in this range would.
  | three_more
  | behind_a_full_set   // Whatever would complete this set goes to that older one.
  | pair_too_far_apart  // The spread has been tightened since it was ordered.
  | pair_off_design     // Since the design weight changed, no blade near the pair is accepted.
  | spares_off_design   // Likewise for the blades that are left for a full set.

pub type Outlook = proposed(List<Weighed>) | short(Shortfall)

pub spec fn Outlook.blades(self) -> List<Weighed> {
  if self is :proposed(blades) { blades } else { [] }
}

pub spec fn Outlook.ranges(self) -> List<WeightRange> {
  match self {
    :short(:one_more(ranges)) => ranges
    :short(:two_more(range)) => [range]
    else => []
  }
}

// Gives each set in the queue its proposal, or else what it's short of. It only asks for
// blades whose weights would be `accepted`.
pub fn outlooks(
  stock: [Weighed],
  queue: [Pair?],
  allowed: Spread,
  accepted: WeightRange,
) -> List<Outlook> {
  proved require has_distinct_serials(stock)
  claim never panics
  claim terminates
  claim result.size == queue.size
    and is_fair(result.map(outlook => outlook.blades()), stock, queue, allowed)
  claim every outlook in result { outlook is not :proposed([]) }
  claim every outlook in result {
    every range in outlook.ranges() { accepted.low <= range.low <= range.high <= accepted.high }
  }

  claim every set, outlook in result {
    if outlook is :short(shortfall) {
      shortfall.is_right(set, result.map(it => it.blades()), stock, queue, allowed, accepted)
    }
  }

  proposals = matching.propose(stock, queue, allowed)
  var found = List<Outlook>(), is_full_set_waiting = false
  for i, pair in queue {
    invariant found.map(outlook => outlook.blades()) == proposals[..i]
    invariant is_full_set_waiting
      == any older in 0..i { queue[older] is none and proposals[older].is_empty() }
    invariant every outlook in found {
      every range in outlook.ranges() { accepted.low <= range.low <= range.high <= accepted.high }
    }

    invariant every set, outlook in found {
      if outlook is :short(shortfall) {
        shortfall.is_right(set, proposals, stock, queue, allowed, accepted)
      }
    }

    if not proposals[i].is_empty() {
      found.push(:proposed(proposals[i]))
    } else if pair is some(kept) {
      proof third_blade_fills(i, proposals, stock, queue, allowed)
      found.push(:short(for_replacement(kept, allowed, accepted)))
    } else if is_full_set_waiting {
      found.push(:short(:behind_a_full_set))
    } else {
      is_full_set_waiting = true
      found.push(:short(for_full_set(i, proposals, stock, queue, allowed, accepted)))
    }
  }

  found
}

pub fn for_replacement(pair: Pair, allowed: Spread, accepted: WeightRange) -> Shortfall {
  matching_weights = pair.matching_range(allowed) else return :pair_too_far_apart
  :one_more([matching_weights.within(accepted) else return :pair_off_design])
}

// Asks for as few new blades as it can find a range for. Only the older sets count, since this one
// may take what's proposed for a younger, so any blade that they leave is spare.
fn for_full_set(
  set: Size,
  proposals: [List<Weighed>],
  stock: [Weighed],
  queue: [Pair?],
  allowed: Spread,
  accepted: WeightRange,
) -> Shortfall {
  proved require has_distinct_serials(stock) and is_possible(proposals, stock, queue, allowed)
  proved require set < queue.size
    and queue[set] is none
    and not can_fill(set, proposals, stock, queue, allowed)
  claim result.is_right(set, proposals, stock, queue, allowed, accepted)
  claim every range in Outlook.short(result).ranges() {
    accepted.low <= range.low <= range.high <= accepted.high
  }

  promised = serials_in(proposals[..set])
  sorted = stock.sorted_by(blade => blade.weight)
  spares = sorted.filter(blade => not promised.has(blade.serial))
  if spares.is_empty() {
    proof takes_three_more(set, proposals, stock, queue, allowed)
    return :three_more
  }

  ranges = ranges_for_one(set, proposals, sorted, stock, queue, allowed, accepted)
  if not ranges.is_empty() { return :one_more(ranges) }

  range = range_for_two(spares, allowed, accepted) else return :spares_off_design
  prove every spare in spares {
    if range_beside(spare.weight, allowed, accepted) == range {
      any_two_fill(range, set, proposals, stock, queue, allowed)
    }
  } by {
    two_more_fill(spare, range, set, proposals, stock, queue, allowed)
  }

  :two_more(range)
}

// The weights at which one new blade would let the set be filled, along with the older sets that
// have a proposal. They may trade blades for that, so it goes by the whole stock, which is `sorted`
// by weight.
fn ranges_for_one(
  set: Size,
  proposals: [List<Weighed>],
  sorted: [Weighed],
  stock: [Weighed],
  queue: [Pair?],
  allowed: Spread,
  accepted: WeightRange,
) -> List<WeightRange> {
  proved require has_distinct_serials(stock) and is_permutation(sorted, stock)
  proved require is_ascending(sorted.map(blade => Kg(blade.weight)))
  proved require is_possible(proposals, stock, queue, allowed)
  proved require set < queue.size
    and queue[set] is none
    and not can_fill(set, proposals, stock, queue, allowed)
  claim are_just_what_fills(result, set, proposals, stock, queue, allowed, accepted)
  claim every range in result { accepted.low <= range.low <= range.high <= accepted.high }

  var goal = Goal { ranges: [], trios: 1, allowed }
  spec var replacements = List<Int>()
  spec var full_sets: List<Int> = [set]
  for i, pair in queue[..set] {
    invariant goal.allowed == allowed and goal.trios == full_sets.size and goal.trios <= i + 1
    invariant are_places(replacements, full_sets, goal.ranges, queue, allowed)
    invariant are_due(replacements, full_sets, set, i, proposals)

    if proposals[i].is_empty() { continue }
    if pair?.matching_range(allowed) is some(range) {
      goal.ranges.push(range)
      spec replacements = replacements + [i]
    } else {
      goal.trios += 1
      spec full_sets = full_sets + [i]
    }
  }

  amounts = sorted.map(blade => Kg(blade.weight))
  proof goal_is_to_fill(
    goal, replacements, full_sets, set, proposals, sorted, amounts, stock, queue,
  )
  goal.completing_weights(amounts).filter_map(range => range.within(accepted))
}

// A range for two new blades, beside one of the spare ones. Those go from the lightest.
fn range_for_two(spares: [Weighed], allowed: Spread, accepted: WeightRange) -> WeightRange? {
  // Any spare that could still be entered would do. The middle one is the most typical of them, so
  // staff aren't asked to match an odd blade at either end.
  enterable = spares.filter(blade => accepted.has(blade.weight))
  if not enterable.is_empty() {
    return range_beside(enterable[enterable.size / 2].weight, allowed, accepted)
  }

  // The design weight has moved away from them all. The further off one is, the less of the spread
  // reaches weights that can be entered, so the widest range is the nearest one's, and the easiest
  // to hit.
  spares
    .filter_map(spare => range_beside(spare.weight, allowed, accepted))
    .max_by(range => range.high - range.low)
}

// Any two blades in this range match each other and the spare one. If that's too light or too heavy
// to be entered now, all of the spread goes on the side where they can be.
fn range_beside(spare: Weight, allowed: Spread, accepted: WeightRange) -> WeightRange? {
  claim (result is none) == is_out_of_reach(spare, allowed, accepted)

  half = allowed.div(2, :down)
  around = if spare < accepted.low {
    WeightRange { low: spare, high: spare + allowed }
  } else if spare > accepted.high {
    WeightRange { low: spare - allowed, high: spare }
  } else {
    WeightRange { low: spare - half, high: spare + half }
  }

  around.within(accepted)
}

fn serials_in(proposals: [List<Weighed>]) -> Set<Text> {
  claim every blade: Weighed {
    result.has(blade.serial) == any own in proposals { has_serial(own, blade) }
  }

  Set.of(proposals.flat_map(blades => blades.map(blade => copy blade.serial)))
}

// The replacements and the number of full sets that a stock has to fill.
type Goal { ranges: List<WeightRange>, trios: Int, allowed: Spread }
  claim every range in @ranges { -50_000 <= range.low <= range.high <= 550_000 }

// Every weight at which one more blade would meet the goal.
fn Goal.completing_weights(self, sorted: [Kg]) -> List<WeightRange> {
  proved require is_ascending(sorted) and every weight in sorted { 0 < weight <= 500_000 }
  proved require @trios >= 0 and not can_meet(sorted, @ranges, @trios, @allowed)
  claim every weight: Weight { is_in(result, weight) == @would_be_met(sorted, weight) }

  edges = @edges(sorted)
  prove every weight: Weight {
    if @would_be_met(sorted, weight) {
      not edges.is_empty() and edges[0] <= weight < edges[edges.size - 1]
    }
  } by {
    only_helps_between_edges(self, sorted, edges, weight)
  }

  var found = List<WeightRange>()
  for i in 1..edges.size {
    invariant every range in found { range.low <= range.high }
    invariant every weight: Weight {
      is_in(found, weight)
        == (@would_be_met(sorted, weight) and (edges.get(i - 1) is some(edge) and weight < edge))
    }

    (low, high) = (edges[i - 1], edges[i] - 0.1)
    prove every weight: Weight {
      if low <= weight <= high { @would_be_met(sorted, weight) == @would_be_met(sorted, low) }
    } by {
      is_same_between_edges(self, sorted, edges, low, weight)
    }

    if low > high or not @is_met_with(sorted, low) { continue }
    if found.last()?.high == low - 0.1 {
      found[found.size - 1].high = high
    } else {
      found.push(WeightRange { low, high })
    }
  }

  found
}

// The weights at which a new blade starts or stops matching another, or a pair. Between two of
// them every weight does as well as any other, so only one has to be tried.
fn Goal.edges(self, sorted: [Kg]) -> List<Kg> {
  proved require every weight in sorted { 0 < weight <= 500_000 }
  claim every edge in result { -50_000 <= edge <= 1_000_000 }
  claim is_ascending(result) and @has_edges(sorted, result)

  reaches = sorted.map(weight => WeightRange { low: weight - @allowed, high: weight + @allowed })
  (reaches + @ranges).flat_map(range => [range.low, range.high + 0.1]).sorted()
}

fn Goal.is_met_with(self, sorted: [Kg], extra: Kg) -> Bool {
  proved require is_ascending(sorted) and every weight in sorted { 0 < weight <= 500_000 }
  proved require extra <= 1_000_000 and @trios >= 0
  claim result == @would_be_met(sorted, extra)

  var stock: List<Kg> = sorted
  at = sorted.partition_point(weight => weight < extra)
  stock.insert(at, extra)
  proof goes_anywhere(self, sorted, extra, at, stock)
  arrange(stock, @ranges, @allowed, @trios)?.trios.size == @trios
}

// ## What the claims mean

// Rule 5, of a set that has no proposal on `board`.
pub spec fn Shortfall.is_right(
  self,
  set: Int,
  board: [List<Weighed>],
  stock: [Weighed],
  queue: [Pair?],
  allowed: Kg,
  accepted: WeightRange,
) -> Bool {
  opaque

  if not 0 <= set < queue.size or board.size != queue.size { return false }
  match (self, queue[set]) {
    (:one_more([]), _) => false
    (:one_more(ranges), none) =>
      are_just_what_fills(ranges, set, board, stock, queue, allowed, accepted)
    (:two_more(range), none) => are_just_what_fills([], set, board, stock, queue, allowed, accepted)
      and any_two_fill(range, set, board, stock, queue, allowed)
    (:three_more, none) => every made: List<Weighed> {
      made.size > 2 or not can_fill(set, board, stock + made, queue, allowed)
    }
    (:behind_a_full_set, none) => any older in 0..set {
      queue[older] is none and board[older].is_empty()
    }
    (:one_more(ranges), some(kept)) => every new: Weighed {
      is_in(ranges, new.weight)
          == (accepted.has(new.weight) and fairness.spread(kept, [new]) <= allowed)
        and (has_serial(stock, new)
          or not is_in(ranges, new.weight)
          or can_fill(set, board, stock + [new], queue, allowed))
    }
    (:pair_too_far_apart, some(kept)) => every new: Weighed {
      fairness.spread(kept, [new]) > allowed
    }
    (:pair_off_design, some(kept)) => every new: Weighed {
      not accepted.has(new.weight) or fairness.spread(kept, [new]) > allowed
    }
    (:spares_off_design, none) => are_just_what_fills(
      [],
      set,
      board,
      stock,
      queue,
      allowed,
      accepted,
    )
      and (any blade in stock { not accepted.has(blade.weight) })
      and has_none_to_build_on(set, board, stock, allowed, accepted)
    else => false
  }
}

// These ranges have just the accepted weights at which one new blade would let the set be filled.
spec fn are_just_what_fills(
  ranges: [WeightRange],
  set: Int,
  board: [List<Weighed>],
  stock: [Weighed],
  queue: [Pair?],
  allowed: Kg,
  accepted: WeightRange,
) -> Bool {
  every new: Weighed {
    has_serial(stock, new)
      or is_in(ranges, new.weight)
        == (accepted.has(new.weight) and can_fill(set, board, stock + [new], queue, allowed))
  }
}

// No blade that the older sets leave could share a rotor with a new one.
spec fn has_none_to_build_on(
  set: Int,
  board: [List<Weighed>],
  stock: [Weighed],
  allowed: Kg,
  accepted: WeightRange,
) -> Bool {
  require 0 <= set <= board.size

  every blade in stock {
    is_out_of_reach(blade.weight, allowed, accepted)
      or any older in 0..set { has_serial(board[older], blade) }
  }
}

spec fn is_out_of_reach(weight: Kg, allowed: Kg, accepted: WeightRange) -> Bool {
  every new: Kg {
    not accepted.has(new) or new < weight - allowed or new > weight + allowed
  }
}

spec fn any_two_fill(
  range: WeightRange,
  set: Int,
  board: [List<Weighed>],
  stock: [Weighed],
  queue: [Pair?],
  allowed: Kg,
) -> Bool {
  every one: Weighed {
    every other: Weighed {
      if one.serial != other.serial
          and not has_serial(stock, one)
          and not has_serial(stock, other)
          and range.low <= one.weight <= range.high
          and range.low <= other.weight <= range.high {
        can_fill(set, board, stock + [one, other], queue, allowed)
      }
    }
  }
}

spec fn is_in(ranges: [WeightRange], weight: Kg) -> Bool {
  any range in ranges { range.low <= weight <= range.high }
}
