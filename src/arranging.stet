// Shares out one model's stock so that each replacement gets a blade, and as many full sets as
// possible are left. A blade is known here by its position in a sorted list of weights.
//
// It works up from the lightest blade, and makes each trio from the lightest blades that the
// replacements can do without. That never costs a later trio, which can only use heavier ones.
part proofs/arranging

import ../share/rotors { WeightRange }
import ../share/weights { Kg, Spread }

// `singles` has a blade for each replacement, in the order that their ranges were given.
pub data Arrangement { singles: List<Size>, trios: List<List<Size>> }

// Makes up to `max_trios`. It's none if the replacements can't all have a blade.
pub fn arrange(
  sorted: [Kg],
  ranges: [WeightRange],
  allowed: Spread,
  max_trios: Int,
) -> Arrangement? {
  proved require is_ascending(sorted) and every weight in sorted { weight <= 1_000_000 }
  proved require every range in ranges { range.low <= range.high }
  claim never panics
  claim if ranges.is_empty() { result is not none }
  claim if result is some(found) {
    Plan.of(found).works(sorted, ranges, allowed) and found.trios.size <= max(max_trios, 0)
  }

  // No other way to share out the blades does better.
  claim every plan: Plan {
    if plan.works(sorted, ranges, allowed) {
      result is some(found) and found.trios.size >= min(plan.trios.size, max_trios)
    }
  }

  windows = windows_for(sorted, ranges)
  is_in_trio = List.filled(sorted.size, false)
  prove every plan: Plan {
    if plan.works(sorted, ranges, allowed) {
      has_room(windows, is_in_trio) and plan.is_rival(windows, is_in_trio, 0)
    }
  } by {
    starts_level(plan, windows, is_in_trio, sorted, ranges, allowed)
  }

  var picking = Picking { singles: try fit_singles(windows, is_in_trio), is_in_trio }
  var trios = List<List<Size>>()
  for first in 0..sorted.size {
    invariant picking.suits(windows) and picking.is_in_trio.size == sorted.size
    invariant every trio in trios { is_trio(trio, sorted, allowed) }
    invariant every trio in trios {
      every blade in trio { picking.is_in_trio[blade] }
    }

    invariant are_apart(trios) and trios.size <= max(max_trios, 0)
    invariant marked(picking.is_in_trio, sorted.size) == 3 * trios.size
    invariant every plan: Plan {
      if plan.works(sorted, ranges, allowed) { plan.is_rival(windows, picking.is_in_trio, first) }
    }

    if trios.size >= max_trios { break }
    end = sorted.partition_point(weight => weight <= sorted[first] + allowed)
    prove every plan: Plan {
      if plan.works(sorted, ranges, allowed) { plan.finishes_trios(sorted.size, first, end) }
    } by {
      trios_end_in_reach(plan, sorted, ranges, allowed, first, end)
    }

    if picking.take_trio(windows, first, end) is some(trio) { trios.push(trio) }
  }

  prove every plan: Plan {
    if plan.works(sorted, ranges, allowed) {
      plan.used(sorted.size, sorted.size) == 3 * plan.trios.size
    }
  } by {
    counts_trios(plan.trios, sorted, allowed, sorted.size, sorted.size)
  }

  Arrangement { singles: picking.singles, trios }
}

// The blades in `start..end` are those that fit one replacement.
data Window { replacement: Size, start: Size, end: Size }

// Those that end soonest come first, since they have the least choice.
fn windows_for(sorted: [Kg], ranges: [WeightRange]) -> List<Window> {
  proved require is_ascending(sorted)
  proved require every range in ranges { range.low <= range.high }
  claim are_in_order(result, sorted.size) and stand_for(result, sorted, ranges)

  windows = List.filled_by(ranges.size, replacement => Window {
    replacement,
    start: sorted.partition_point(weight => weight < ranges[replacement].low),
    end: sorted.partition_point(weight => weight <= ranges[replacement].high),
  })

  windows.sorted_by(window => window.end)
}

fn fit_singles(windows: [Window], take is_taken: List<Bool>) -> List<Size>? {
  proved require are_in_order(windows, is_taken.size)
  claim if result is some(singles) { are_seated(singles, windows, old is_taken) }
  claim if has_room(windows, old is_taken) { result is not none }

  var singles = List.filled(windows.size, Size(0))
  for done, window in windows {
    invariant singles.size == windows.size and is_taken.size == (old is_taken).size
    invariant every blade in 0..is_taken.size {
      if (old is_taken)[blade] { is_taken[blade] }
    }

    invariant every i in 0..done {
      spec blade = singles[windows[i].replacement]
      windows[i].start <= blade < windows[i].end and is_taken[blade] and not (old is_taken)[blade]
    }

    invariant every j in 0..done {
      every i in 0..j {
        singles[windows[i].replacement] != singles[windows[j].replacement]
      }
    }

    invariant is_packed(windows[..done], old is_taken, is_taken)

    proof room_leaves_a_blade(windows, done, old is_taken, is_taken)
    blade = window.start + try is_taken[window.start..window.end].find(false)
    proof stays_packed(windows, done, old is_taken, is_taken, blade)
    is_taken[blade] = true
    singles[window.replacement] = blade
  }

  singles
}

// The work so far. No blade is both in a trio and among the singles.
type Picking { is_in_trio: List<Bool>, singles: List<Size> }

// Takes `first` and the next two blades before `end` that can be spared, or else takes nothing.
fn Picking.take_trio(edit self, windows: [Window], first: Size, end: Size) -> List<Size>? {
  proved require @suits(windows) and first < @is_in_trio.size and end <= @is_in_trio.size
  claim @suits(windows) and @is_in_trio.size == old @is_in_trio.size
  claim if result is none { @is_in_trio == old @is_in_trio }
  claim if result is some(trio) {
    trio.size == 3
      and first == trio[0] < trio[1] < trio[2] < end
      and adds(trio, old @is_in_trio, @is_in_trio)
  }

  claim if result is not none {
    marked(@is_in_trio, @is_in_trio.size) == marked(old @is_in_trio, @is_in_trio.size) + 3
  }

  claim every plan: Plan {
    if plan.is_rival(windows, old @is_in_trio, first)
        and plan.finishes_trios(@is_in_trio.size, first, end)
        and marked(old @is_in_trio, @is_in_trio.size) % 3 == 0 {
      plan.is_rival(windows, @is_in_trio, first + 1)
    }
  }

  if end - first < 3 or not @take_blade(windows, first) { return none }
  var trio: List<Size> = [first]
  for blade in first + 1..end {
    invariant @suits(windows) and adds(trio, old @is_in_trio, @is_in_trio)
    invariant 1 <= trio.size <= 2 and trio[0] == first and trio[trio.size - 1] < blade
    invariant trio.size == 1 or first < trio[1]
    invariant marked(@is_in_trio, @is_in_trio.size)
      == marked(old @is_in_trio, @is_in_trio.size) + trio.size
    invariant every plan: Plan {
      if plan.is_rival(windows, old @is_in_trio, first) {
        plan.is_rival(windows, @is_in_trio, blade)
      }
    }

    if @take_blade(windows, blade) { trio.push(blade) }
    if trio.size == 3 { return trio }
  }

  spec singles = @singles
  for done, blade in trio {
    invariant @singles == singles and @is_in_trio.size == old @is_in_trio.size
    invariant every at in 0..@is_in_trio.size {
      @is_in_trio[at] == ((old @is_in_trio)[at] or trio[done..].has(at))
    }

    @is_in_trio[blade] = false
  }

  none
}

// Takes a blade if it's free, or if the replacements can be given others without it.
fn Picking.take_blade(edit self, windows: [Window], blade: Size) -> Bool {
  proved require @suits(windows) and blade < @is_in_trio.size
  claim @suits(windows)
  claim if result {
    adds([blade], old @is_in_trio, @is_in_trio)
  } else {
    @is_in_trio == old @is_in_trio
  }

  claim marked(@is_in_trio, @is_in_trio.size)
    == marked(old @is_in_trio, @is_in_trio.size) + Int(result)
  claim every plan: Plan {
    if plan.is_rival(windows, old @is_in_trio, blade) {
      plan.is_rival(windows, @is_in_trio, blade + 1)
    }
  }

  proof {
    marking_counts(@is_in_trio, blade)
    seats_need_room(@singles, windows, @is_in_trio)
    prove every plan: Plan {
      if plan.is_rival(windows, @is_in_trio, blade) { may_go_on(plan, windows, @is_in_trio, blade) }
    } by {
      stays_ahead(plan, windows, @is_in_trio, blade)
    }
  }

  if @is_in_trio[blade] { return false }
  @is_in_trio[blade] = true
  if not @singles.has(blade) { return true }
  match fit_singles(windows, @is_in_trio) {
    some(others) => @singles = others
    none => @is_in_trio[blade] = false
  }

  @is_in_trio[blade]
}

// ## What the claims mean

// An Arrangement that a proof has thought of.
pub spec data Plan { singles: List<Int>, trios: List<List<Int>> }

pub spec fn Plan.of(found: Arrangement) -> Plan {
  Plan { singles: found.singles, trios: found.trios }
}

// Each replacement has a blade in its range, each trio matches, and no blade is used twice.
pub spec fn Plan.works(self, weights: [Kg], ranges: [WeightRange], allowed: Kg) -> Bool {
  @singles.size == ranges.size
    and (every i, blade in @singles {
      0 <= blade < weights.size and ranges[i].low <= weights[blade] <= ranges[i].high
    })
    and (every trio in @trios { is_trio(trio, weights, allowed) })
    and @singles.all_distinct(blade => blade)
    and (every trio in @trios {
      every blade in trio { not @singles.has(blade) }
    })
    and are_apart(@trios)
}

pub spec fn is_trio(trio: [Int], weights: [Kg], allowed: Kg) -> Bool {
  trio.size == 3
    and trio[0] != trio[1]
    and trio[1] != trio[2]
    and trio[0] != trio[2]
    and (every blade in trio { 0 <= blade < weights.size })
    and every heavier in trio {
      every lighter in trio { weights[heavier] - weights[lighter] <= allowed }
    }
}

pub spec fn are_apart(shares: [List<Int>]) -> Bool {
  every i in 0..shares.size {
    every j in 0..shares.size {
      every blade in shares[i] { i == j or not shares[j].has(blade) }
    }
  }
}

pub spec fn is_ascending(weights: [Kg]) -> Bool {
  every j in 0..weights.size {
    every i in 0..j { weights[i] <= weights[j] }
  }
}
