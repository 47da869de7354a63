// Shares out one model's stock so that each replacement gets a blade, and as many full sets as
// possible are left. A blade is known here by its position in a sorted list of weights.
//
// It works up from the lightest blade, and makes each trio from the lightest blades that the
// replacements can do without. That never costs a later trio, which can only use heavier ones.
part proofs/arranging

import ../share/rotors { WeightRange }
import ../share/weights { Kg, Spread }

// `singles` has a blade for each replacement, in the order that their ranges were given.
pub data Arrangement { singles: List<Size>, trios: List<List<Size>> }

// Makes up to `max_trios`. It's none if the replacements can't all have a blade.
pub fn arrange(
  sorted: [Kg],
  ranges: [WeightRange],
  allowed: Spread,
  max_trios: Int,
) -> Arrangement? {
  proved require is_ascending(sorted) and every weight in sorted { weight <= 1_000_000 }
  proved require every range in ranges { range.low <= range.high }
  claim never panics
  claim if ranges.is_empty() { result is not none }
  claim if result is some(found) {
    Plan.of(found).works(sorted, ranges, allowed) and found.trios.size <= max(max_trios, 0)
  }

  // No other way to share out the blades does better.
  claim every plan: Plan {
    if plan.works(sorted, ranges, allowed) {
      result is some(found) and found.trios.size >= min(plan.trios.size, max_trios)
    }
  }

  windows = windows_for(sorted, ranges)
  spec no_marks = List.filled(sorted.size, false)
  prove every plan: Plan {
    if plan.works(sorted, ranges, allowed) {
      has_room(windows, no_marks) and plan.is_rival(windows, no_marks, 0)
    }
  } by {
    starts_level(plan, windows, no_marks, sorted, ranges, allowed)
  }

  // Each trio is first taken from `tried`, which is put back if its blades don't match.
  var seating = try seat(windows, sorted.size)
  var tried = copy seating, trios = List<List<Size>>(), from: Size = 0
  while trios.size < max_trios {
    invariant seating.suits(windows) and from <= seating.holders.size == sorted.size
    invariant identical(tried, seating)
    invariant every trio in trios { is_trio(trio, sorted, allowed) }
    invariant every trio in trios {
      every blade in trio { seating.marks()[blade] }
    }

    invariant are_apart(trios) and trios.size <= max(max_trios, 0)
    invariant marked(seating.marks(), sorted.size) == 3 * trios.size
    invariant every plan: Plan {
      if plan.works(sorted, ranges, allowed) { plan.is_rival(windows, seating.marks(), from) }
    }

    decreases sorted.size - from

    (trio, end) = tried.take_three(windows, from) else break
    heaviest = sorted[trio[2]]
    if sorted[trio[0]] + allowed >= heaviest {
      seating.follow(tried, from, end)
      from = trio[2] + 1
      trios.push(trio)
      continue
    }

    // No trio can end on a lighter blade than this one did, so skip all that are out of its reach.
    tried.follow(seating, from, end)
    from = sorted.partition_point(weight => weight + allowed < heaviest)
    prove every plan: Plan {
      if plan.works(sorted, ranges, allowed) { plan.finishes_trios(sorted.size, from - 1, trio[2]) }
    } by {
      trios_end_in_reach(plan, sorted, ranges, allowed, from - 1, trio[2])
    }
  }

  prove every plan: Plan {
    if plan.works(sorted, ranges, allowed) {
      plan.used(sorted.size, sorted.size) == 3 * plan.trios.size
    }
  } by {
    counts_trios(plan.trios, sorted, allowed, sorted.size, sorted.size)
  }

  Arrangement { singles: seating.singles(windows), trios }
}

// The blades in `start..end` are those that fit one replacement.
data Window { replacement: Size, start: Size, end: Size }

// Those that end soonest come first, since they have the least choice.
fn windows_for(sorted: [Kg], ranges: [WeightRange]) -> List<Window> {
  proved require is_ascending(sorted)
  proved require every range in ranges { range.low <= range.high }
  claim are_in_order(result, sorted.size) and stand_for(result, sorted, ranges)

  windows = List.filled_by(ranges.size, replacement => Window {
    replacement,
    start: sorted.partition_point(weight => weight < ranges[replacement].low),
    end: sorted.partition_point(weight => weight <= ranges[replacement].high),
  })

  windows.sorted_by(window => window.end)
}

// The work so far. Each blade's holder is `in_trio`, or the position of a replacement's window, or
// else the number of windows if the blade is spare. A lower holder has the better right to a blade.
type Seating { holders: List<Int> }

const in_trio = -1

// Gives each replacement in turn the lightest blade that's left in its window.
fn seat(windows: [Window], blades: Size) -> Seating? {
  proved require are_in_order(windows, blades)
  claim if result is some(seating) {
    seating.suits(windows) and seating.marks() == List.filled(blades, false)
  }

  claim if has_room(windows, List.filled(blades, false)) { result is not none }

  var seating = Seating { holders: List<Int>.filled(blades, windows.size) }
  for holder, window in windows {
    invariant seating.holders.size == blades and seating.is_tidy(windows)
    invariant every other in seating.holders { 0 <= other < holder or other == windows.size }
    invariant every done in 0..holder { seating.holders.has(done) }

    prove seating.marks() == List.filled(blades, false)
    proof room_leaves_a_blade(seating, windows, holder)
    blade = window.start + try seating.holders[window.start..window.end].find(windows.size)
    seating.holders[blade] = holder
  }

  seating
}

// Takes the three lightest blades that the replacements can do without, starting at `from`. It also
// returns where its changes end.
fn Seating.take_three(edit self, windows: [Window], from: Size) -> (List<Size>, Size)? {
  proved require @suits(windows) and from <= @holders.size
  claim @suits(windows) and @holders.size == old @holders.size
  claim if result is some((_, end)) { @differs_only_in(old self, from, end) }
  claim if result is some((trio, _)) {
    trio.size == 3
      and from <= trio[0] < trio[1] < trio[2]
      and adds(trio, old @marks(), @marks())
      and marked(@marks(), @holders.size) == marked(old @marks(), @holders.size) + 3
  }

  // No plan can take a third blade any sooner.
  claim every plan: Plan {
    if plan.is_rival(windows, old @marks(), from) {
      plan.used(@holders.size, if result is some((trio, _)) { trio[2] } else { @holders.size })
        <= marked(old @marks(), @holders.size) + 2
    }
  }

  claim every plan: Plan {
    if plan.is_rival(windows, old @marks(), from) and result is some((trio, _)) {
      plan.is_rival(windows, @marks(), trio[2] + 1)
    }
  }

  var trio = List<Size>(), end = from
  for blade in from..@holders.size {
    invariant @suits(windows) and @differs_only_in(old self, from, end)
    invariant trio.size <= 2 and adds(trio, old @marks(), @marks())
    invariant (every taken in trio { from <= taken < blade })
      and (trio.size < 2 or trio[0] < trio[1])
    invariant marked(@marks(), @holders.size) == marked(old @marks(), @holders.size) + trio.size
    invariant every plan: Plan {
      if plan.is_rival(windows, old @marks(), from) { plan.is_rival(windows, @marks(), blade) }
    }

    spare = @take_blade(windows, blade) else continue
    end = max(end, spare + 1)
    trio.push(blade)
    if trio.size == 3 { return (trio, end) }
  }

  none
}

// Copying only the part that differs keeps a large stock quick.
fn Seating.follow(edit self, other: Seating, from: Size, end: Size) {
  proved require @differs_only_in(other, from, end)
  claim identical(self, other)

  @holders[from..end].copy_from(other.holders[from..end])
}

// Takes a blade if it's spare, or if the replacements can move up to free it. It returns the spare
// blade that this has used up.
fn Seating.take_blade(edit self, windows: [Window], blade: Size) -> Size? {
  proved require @suits(windows) and blade < @holders.size
  claim @suits(windows) and @holders.size == old @holders.size
  claim match result {
    some(spare) =>
      adds([blade], old @marks(), @marks()) and @differs_only_in(old self, blade, spare + 1)
    none => identical(self, old self)
  }

  claim marked(@marks(), @holders.size)
    == marked(old @marks(), @holders.size) + Int(result is not none)
  claim every plan: Plan {
    if plan.is_rival(windows, old @marks(), blade) { plan.is_rival(windows, @marks(), blade + 1) }
  }

  proof {
    marking_counts(@marks(), blade)
    seating_has_room(self, windows)
    prove every plan: Plan {
      if plan.is_rival(windows, @marks(), blade) { may_go_on(plan, windows, @marks(), blade) }
    } by {
      stays_ahead(plan, windows, @marks(), blade)
    }
  }

  if @holders[blade] == in_trio { return none }
  spare = try @spare_in_reach(windows, blade)
  @move_up(windows, blade, spare)
  spare
}

// The spare blade that `move_up` would end on. It's none if a replacement would leave its window.
fn Seating.spare_in_reach(self, windows: [Window], blade: Size) -> Size? {
  proved require @suits(windows) and blade < @holders.size and @holders[blade] != in_trio
  claim match result {
    some(spare) => @can_move_up(windows, blade, spare)
    none => not has_room(windows, @marks().with_item_at(blade, true))
  }

  var at = blade, moving = @holders[blade]
  while moving < windows.size {
    invariant blade <= at < @holders.size and 0 <= moving <= windows.size
    invariant moving == highest(@holders, blade, at)
    invariant @stay_in_windows(windows, blade, at)
    invariant moving < windows.size or @holders[at] == windows.size
    decreases @holders.size - at

    at += 1
    if at >= windows[moving].end {
      proof full_run_spares_nothing(self, windows, moving, blade)
      return none
    }

    moving = max(moving, @holders[at])
  }

  at
}

// Puts `blade` in a trio. Its holder takes the next blade that it has a better right to, and so on.
fn Seating.move_up(edit self, windows: [Window], blade: Size, spare: Size) {
  proved require @suits(windows) and @can_move_up(windows, blade, spare)
  proved require @holders[blade] != in_trio
  claim @suits(windows) and @differs_only_in(old self, blade, spare + 1)
  claim @marks() == (old @marks()).with_item_at(blade, true)

  var moving = in_trio
  for at in blade..spare + 1 {
    invariant @differs_only_in(old self, blade, at) and @is_moving(windows, moving, at)
    invariant moving == highest(old @holders, blade, at - 1)
    invariant every other in 0..at {
      (@holders[other] == in_trio) == (other == blade or (old @holders)[other] == in_trio)
    }

    proof keeps_moving(self, windows, moving, at)
    (@holders[at], moving) = (min(moving, @holders[at]), max(moving, @holders[at]))
  }
}

fn Seating.singles(self, windows: [Window]) -> List<Size> {
  proved require @suits(windows)
  claim are_seated(result, windows, @marks())

  var singles = List.filled(windows.size, Size(0))
  for blade, holder in @holders {
    invariant singles.size == windows.size
    invariant every done in 0..blade {
      if 0 <= @holders[done] < windows.size { singles[windows[@holders[done]].replacement] == done }
    }

    if 0 <= holder < windows.size { singles[windows[holder].replacement] = blade }
  }

  prove every holder, window in windows { @holders.get(singles[window.replacement]) == holder }
  singles
}

// ## What the claims mean

// An Arrangement that a proof has thought of.
pub spec data Plan { singles: List<Int>, trios: List<List<Int>> }

pub spec fn Plan.of(found: Arrangement) -> Plan {
  Plan { singles: found.singles, trios: found.trios }
}

// Each replacement has a blade in its range, each trio matches, and no blade is used twice.
pub spec fn Plan.works(self, weights: [Kg], ranges: [WeightRange], allowed: Kg) -> Bool {
  @singles.size == ranges.size
    and (every i, blade in @singles {
      0 <= blade < weights.size and ranges[i].low <= weights[blade] <= ranges[i].high
    })
    and (every trio in @trios { is_trio(trio, weights, allowed) })
    and @singles.all_distinct(blade => blade)
    and (every trio in @trios {
      every blade in trio { not @singles.has(blade) }
    })
    and are_apart(@trios)
}

pub spec fn is_trio(trio: [Int], weights: [Kg], allowed: Kg) -> Bool {
  trio.size == 3
    and trio[0] != trio[1]
    and trio[1] != trio[2]
    and trio[0] != trio[2]
    and (every blade in trio { 0 <= blade < weights.size })
    and every heavier in trio {
      every lighter in trio { weights[heavier] - weights[lighter] <= allowed }
    }
}

pub spec fn are_apart(shares: [List<Int>]) -> Bool {
  every i in 0..shares.size {
    every j in 0..shares.size {
      every blade in shares[i] { i == j or not shares[j].has(blade) }
    }
  }
}

pub spec fn is_ascending(weights: [Kg]) -> Bool {
  every j in 0..weights.size {
    every i in 0..j { weights[i] <= weights[j] }
  }
}
