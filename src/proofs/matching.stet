// The proof of the claims on `propose`.
part of matching

// Each set has the positions of blades that match, or none, and no blade is given twice.
spec fn are_shares(shares: [List<Int>], weights: [Kg], queue: [Pair?], allowed: Kg) -> Bool {
  shares.size == queue.size
    and (every set, share in shares {
      share.is_empty() or fills(share, weights, queue[set], allowed)
    })
    and are_apart(shares)
}

spec fn fills(share: [Int], weights: [Kg], pair: Pair?, allowed: Kg) -> Bool {
  kept = pair else return is_trio(share, weights, allowed)
  share.size == 1 and 0 <= share[0] < weights.size and is_third(weights[share[0]], kept, allowed)
}

spec fn is_third(weight: Kg, kept: Pair, allowed: Kg) -> Bool {
  max(weight, max(kept.first, kept.second)) - min(weight, min(kept.first, kept.second)) <= allowed
}

// These are places in the queue, and `ranges` has what would fit each of the replacements.
spec fn are_places(
  replacements: [Int],
  full_sets: [Int],
  ranges: [WeightRange],
  queue: [Pair?],
  allowed: Kg,
) -> Bool {
  ranges.size == replacements.size
    and replacements.all_distinct(place => place)
    and full_sets.all_distinct(place => place)
    and (every place in full_sets { 0 <= place < queue.size and queue[place] is none })
    and every i, place in replacements {
      0 <= place < queue.size
        and queue[place] is some(kept)
        and is_range_for(ranges[i], kept, allowed)
    }
}

spec fn is_range_for(range: WeightRange, kept: Pair, allowed: Kg) -> Bool {
  (lighter, heavier) = (min(kept.first, kept.second), max(kept.first, kept.second))
  heavier - lighter <= allowed
    and range.low == heavier - allowed
    and range.high == lighter + allowed
}

spec fn is_handed_out(
  shares: [List<Int>],
  plan: Plan,
  replacements: [Int],
  full_sets: [Int],
) -> Bool {
  replacements.size == plan.singles.size
    and full_sets.size <= plan.trios.size
    and (every i, set in replacements {
      0 <= set < shares.size and shares[set] == [plan.singles[i]]
    })
    and (every i, set in full_sets { 0 <= set < shares.size and shares[set] == plan.trios[i] })
    and every set in 0..shares.size {
      shares[set].is_empty() or replacements.has(set) or full_sets.has(set)
    }
}

proof fn plan_gives_shares(
  shares: [List<Int>],
  plan: Plan,
  replacements: [Int],
  full_sets: [Int],
  ranges: [WeightRange],
  weights: [Kg],
  queue: [Pair?],
  allowed: Kg,
) {
  require shares.size == queue.size and is_handed_out(shares, plan, replacements, full_sets)
  require are_places(replacements, full_sets, ranges, queue, allowed)
  require plan.works(weights, ranges, allowed)
  claim are_shares(shares, weights, queue, allowed)
}
