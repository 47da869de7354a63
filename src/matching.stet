// Proposes blades for the sets that are waiting for one model.
//
// A queue lists those sets from the oldest. Each is the pair to match, or none for a full set. An
// older set has first call on the stock, but not on particular blades: if others would do for it,
// it leaves the ones that a younger set needs.
part proofs/matching

import ../share/rotors { Pair, Weighed, WeightRange, completes }
import ../share/weights { Kg, Spread, Weight }
import ./arranging { Arrangement, Plan, arrange, is_ascending }
import ./balancing { balance }
import ./fairness {
  has_distinct_serials, has_no_closer_spares, has_no_crossed_sets, is_fair, is_possible,
}
import ./proofs/sharing {
  Shares, are_places, are_shares, can_meet, can_share, has_blades, is_handed_out, is_range_for,
  plan_gives_shares,
}

// Gives each set its blades, or an empty list if it has to wait.
pub fn propose(stock: [Weighed], queue: [Pair?], allowed: Spread) -> List<List<Weighed>> {
  proved require has_distinct_serials(stock)
  claim never panics
  claim terminates
  claim is_fair(result, stock, queue, allowed)

  // A proposed rotor has three blades, and none outweighs another by more than is allowed.
  claim result.size == queue.size
  claim every i in 0..queue.size {
    result[i].is_empty() or completes(queue[i], result[i], allowed)
  }

  sorted = stock.sorted_by(blade => (blade.weight, blade.serial[..]))
  shares = share_out(sorted.map(blade => Kg(blade.weight)), queue, allowed)
  spec first_shares = shares
  balanced = balance(sorted.map(blade => blade.weight), queue, shares)
  var proposals = List<List<Weighed>>()
  for i, pair in queue {
    invariant proposals.size == i
    invariant every done in 0..i {
      names(proposals[done], balanced[done], sorted) and proposals[done].size == balanced[done].size
    }

    blades = balanced[i].sorted().map(at => copy sorted[at])
    if not blades.is_empty() and not completes(pair, blades, allowed) {
      panic("a set's share matches")
    }

    proposals.push(blades)
  }

  spec weights_in_order = sorted.map(blade => blade.weight)
  prove is_named(proposals, balanced, sorted, weights_in_order, stock)
  prove are_shares(balanced, weights_in_order, queue, allowed)
  proof {
    oldest_come_first(proposals, first_shares, sorted, weights_in_order, stock, queue, allowed)
    shares_are_possible(proposals, balanced, sorted, weights_in_order, stock, queue, allowed)
    spares_are_no_closer(proposals, balanced, sorted, weights_in_order, stock, queue, allowed)
    sets_are_not_crossed(proposals, balanced, sorted, weights_in_order, stock, queue, allowed)
  }

  proposals
}

// Gives each set the positions of blades that would do for it, or none of them.
fn share_out(sorted: [Kg], queue: [Pair?], allowed: Spread) -> List<List<Size>> {
  proved require is_ascending(sorted) and every weight in sorted { weight <= 500_000 }
  claim are_shares(result, sorted, queue, allowed)
  claim every set, share in result {
    not share.is_empty() or not can_share(set, result, sorted, queue, allowed)
  }

  max_trios = queue.count(pair => pair is none)
  var best = arrange(sorted, [], allowed, max_trios) else panic("there's no replacement to fail")
  var ranges = List<WeightRange>(), replacements = List<Size>(), full_sets = List<Size>()
  for place, pair in queue {
    invariant are_places(replacements, full_sets, ranges, queue[..place], allowed)
    invariant Plan.of(best).works(sorted, ranges, allowed) and full_sets.size <= best.trios.size
    invariant full_sets.size <= queue[..place].count(older => older is none)
    invariant every plan: Plan {
      if plan.works(sorted, ranges, allowed) { best.trios.size >= min(plan.trios.size, max_trios) }
    }

    invariant every set in 0..place {
      replacements.has(set)
        or full_sets.has(set)
        or is_blocked(set, replacements, full_sets, sorted, queue, allowed)
    }

    proof takes_its_turn(
      place,
      pair?.matching_range(allowed),
      replacements,
      full_sets,
      ranges,
      sorted,
      queue,
      allowed,
    )

    if pair is some(kept) {
      range = kept.matching_range(allowed) else continue
      tried = arrange(sorted, copy ranges + [range], allowed, max_trios) else continue
      if tried.trios.size < full_sets.size { continue }  // An older full set would lose out.
      best = tried
      ranges.push(range)
      replacements.push(place)
    } else if full_sets.size < best.trios.size {
      full_sets.push(place)
    }
  }

  var shares = List.filled(queue.size, List<Size>())
  for i, place in replacements {
    invariant shares.size == queue.size
    invariant every done in 0..i { shares[replacements[done]] == [best.singles[done]] }
    invariant every set in 0..queue.size { shares[set].is_empty() or replacements[..i].has(set) }

    shares[place] = [best.singles[i]]
  }

  for i, place in full_sets {
    invariant is_handed_out(shares, Plan.of(best), replacements, full_sets[..i])
      and shares.size == queue.size

    shares[place] = best.trios[i]
  }

  proof plan_gives_shares(
    shares,
    Plan.of(best),
    replacements,
    full_sets,
    ranges,
    sorted,
    queue,
    allowed,
  )
  shares
}
