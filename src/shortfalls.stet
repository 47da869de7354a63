// Works out what the factory would have to make for a set that has no proposal.
import ../share/rotors { Pair, Weighed, WeightRange }
import ../share/weights { Kg, Spread }
import ./arranging { arrange, is_ascending }
import ./fairness { has_distinct_serials, is_fair }
import ./matching

pub type Shortfall =
  | one_more(List<WeightRange>)  // A blade in any of these ranges would do.
  | two_more(WeightRange)        // No single blade would do, but any two in this range would.
  | three_more
  | behind_a_full_set   // Whatever would complete this set goes to that older one.
  | pair_too_far_apart  // The spread has been tightened since it was ordered.

pub type Outlook = proposed(List<Weighed>) | short(Shortfall)

pub spec fn Outlook.blades(self) -> List<Weighed> {
  if self is :proposed(blades) { blades } else { [] }
}

// Gives each set in the queue its proposal, or else what it's short of.
pub fn outlooks(stock: [Weighed], queue: [Pair?], allowed: Spread) -> List<Outlook> {
  proved require has_distinct_serials(stock)
  claim never panics
  claim terminates
  claim result.size == queue.size
    and is_fair(result.map(outlook => outlook.blades()), stock, queue, allowed)
  claim every outlook in result { outlook is not :proposed([]) }

  proposals = matching.propose(stock, queue, allowed)
  var found = List<Outlook>(), is_full_set_waiting = false
  for i, pair in queue {
    invariant found.map(outlook => outlook.blades()) == proposals[..i]

    if not proposals[i].is_empty() {
      found.push(:proposed(proposals[i]))
    } else if pair is some(kept) {
      found.push(:short(for_replacement(kept, allowed)))
    } else if is_full_set_waiting {
      found.push(:short(:behind_a_full_set))
    } else {
      is_full_set_waiting = true
      found.push(:short(for_full_set(stock, queue[..i], proposals[..i], allowed)))
    }
  }

  found
}

fn for_replacement(pair: Pair, allowed: Spread) -> Shortfall {
  if pair.third_blade(allowed) is some(range) { :one_more([range]) } else { :pair_too_far_apart }
}

// Only the older sets count, since this one may take what's proposed for a younger.
fn for_full_set(
  stock: [Weighed],
  older: [Pair?],
  proposals: [List<Weighed>],
  allowed: Spread,
) -> Shortfall {
  promised = Set.of(proposals.flat_map(blades => blades.map(blade => copy blade.serial)))
  left = sorted_weights(stock.filter(blade => not promised.has(blade.serial)))
  if left.is_empty() { return :three_more }

  var goal = Goal { ranges: [], trios: 1, allowed }
  for i, pair in older {
    if proposals[i].is_empty() { continue }
    if pair?.third_blade(allowed) is some(range) {
      goal.ranges.push(range)
    } else {
      goal.trios += 1
    }
  }

  ranges = goal.completing_weights(sorted_weights(stock))
  if not ranges.is_empty() { return :one_more(ranges) }
  (middle, half) = (left[left.size / 2], allowed.div(2, :down))
  :two_more(WeightRange { low: middle - half, high: middle + half })
}

fn sorted_weights(blades: [Weighed]) -> List<Kg> {
  claim is_ascending(result) and every weight in result { 0 < weight <= 500_000 }

  blades.map(blade => Kg(blade.weight)).sorted()
}

// The replacements and the number of full sets that a stock has to fill.
type Goal { ranges: List<WeightRange>, trios: Int, allowed: Spread }
  claim every range in @ranges { -50_000 <= range.low <= range.high <= 550_000 }

// Every weight at which one more blade would meet the goal.
fn Goal.completing_weights(self, sorted: [Kg]) -> List<WeightRange> {
  proved require is_ascending(sorted) and every weight in sorted { 0 < weight <= 500_000 }

  edges = @edges(sorted)
  var found = List<WeightRange>()
  for i in 1..edges.size {
    (low, high) = (edges[i - 1], edges[i] - 0.1)
    if low > high or not @is_met_with(sorted, low) { continue }
    if found.last()?.high == low - 0.1 {
      found[found.size - 1].high = high
    } else {
      found.push(WeightRange { low, high })
    }
  }

  found
}

// The weights at which a new blade starts or stops matching another, or a pair. Between two of
// them every weight does as well as any other, so only one has to be tried.
fn Goal.edges(self, sorted: [Kg]) -> List<Kg> {
  proved require every weight in sorted { 0 < weight <= 500_000 }
  claim every edge in result { -50_000 <= edge <= 1_000_000 }

  reaches = sorted.map(weight => WeightRange { low: weight - @allowed, high: weight + @allowed })
  (reaches + @ranges).flat_map(range => [range.low, range.high + 0.1]).sorted()
}

fn Goal.is_met_with(self, sorted: [Kg], extra: Kg) -> Bool {
  proved require is_ascending(sorted) and every weight in sorted { 0 < weight <= 500_000 }
  proved require extra <= 1_000_000

  var stock: List<Kg> = sorted
  stock.insert(sorted.partition_point(weight => weight < extra), extra)
  arrange(stock, @ranges, @allowed, @trios)?.trios.size == @trios
}
