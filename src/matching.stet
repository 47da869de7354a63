// Proposes blades for the sets that are waiting for one model.
//
// A queue lists those sets from the oldest. Each is the pair to match, or none for a full set. An
// older set has first call on the stock, but not on particular blades: if others would do for it,
// it leaves the ones that a younger set needs.
import ../share/rotors { Pair, Weighed, WeightRange, blades_needed, completes, rotor, spread_of }
import ../share/weights { Kg, Spread }
import ./arranging { Arrangement, arrange }

// Gives each set its blades, or an empty list if it has to wait.
pub fn propose(stock: [Weighed], queue: [Pair?], allowed: Spread) -> List<List<Weighed>> {
  // A proposed rotor has three blades, and none outweighs another by more than is allowed.
  claim result.size == queue.size
  claim every i in 0..queue.size {
    result[i].is_empty() or completes(queue[i], result[i], allowed)
  }

  sorted = stock.sorted_by(blade => blade.weight)
  shares = share_out(sorted.map(blade => Kg(blade.weight)), queue, allowed)
  var spare = unused(sorted, shares), proposals = List<List<Weighed>>()
  for i, pair in queue {
    if shares[i].is_empty() {
      proposals.push([])
      continue
    }

    // Trading with the spare blades can tighten this rotor, and takes nothing from any other.
    pool = (shares[i].map(at => copy sorted[at]) + spare).sorted_by(blade => blade.weight)
    best = closest_match(pool, pair, allowed) else panic("a set's share matches")
    spare = pool.filter(blade => not best.has(blade))
    proposals.push(best)
  }

  proposals
}

// Gives each set the positions of blades that would do for it, or none of them.
fn share_out(sorted: [Kg], queue: [Pair?], allowed: Spread) -> List<List<Size>> {
  max_trios = queue.count(pair => pair is none)
  var best = arrange(sorted, [], allowed, max_trios) else panic("there's no replacement to fail")
  var ranges = List<WeightRange>(), replacements = List<Size>(), full_sets = List<Size>()
  for place, pair in queue {
    if pair is some(kept) {
      range = kept.third_blade(allowed) else continue
      tried = arrange(sorted, copy ranges + [range], allowed, max_trios) else continue
      if tried.trios.size < full_sets.size { continue }  // An older full set would lose out.
      best = tried
      ranges.push(range)
      replacements.push(place)
    } else if full_sets.size < best.trios.size {
      full_sets.push(place)
    }
  }

  var shares = List.filled(queue.size, List<Size>())
  for i, place in replacements { shares[place] = [best.singles[i]] }
  for i, place in full_sets { shares[place] = best.trios[i] }
  shares
}

fn unused(sorted: [Weighed], shares: [List<Size>]) -> List<Weighed> {
  used = Set.of(shares.flat_map(share => copy share))
  var spare = List<Weighed>()
  for at, blade in sorted {
    if not used.has(at) { spare.push(blade) }
  }

  spare
}

// The blades that make the best balanced rotor. In a sorted list, those are next to each other.
fn closest_match(sorted: [Weighed], pair: Pair?, allowed: Spread) -> List<Weighed>? {
  count = blades_needed(pair)
  var best: List<Weighed>? = none
  for end in count..=sorted.size {
    blades: List<Weighed> = sorted[end - count..end]
    if not completes(pair, blades, allowed) { continue }
    if best is some(known) and spread_of(rotor(pair, known)) <= spread_of(rotor(pair, blades)) {
      continue
    }

    best = blades
  }

  best
}
