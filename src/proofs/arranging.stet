// The proof of the claims on `arrange`.
part of arranging

spec fn are_in_order(windows: [Window], blades: Int) -> Bool {
  (every window in windows {
    window.replacement < windows.size and window.start <= window.end <= blades
  })
    and windows.all_distinct(window => window.replacement)
    and (every i in 0..windows.size {
      any window in windows { window.replacement == i }
    })
    and every j in 0..windows.size {
      every i in 0..j { windows[i].end <= windows[j].end }
    }
}

spec fn stand_for(windows: [Window], sorted: [Kg], ranges: [WeightRange]) -> Bool {
  windows.size == ranges.size and every window in windows {
    window.replacement < ranges.size and every blade in 0..sorted.size {
      (window.start <= blade < window.end)
        == (ranges[window.replacement].low <= sorted[blade] <= ranges[window.replacement].high)
    }
  }
}

spec fn are_seated(singles: [Int], windows: [Window], is_taken: [Bool]) -> Bool {
  singles.size == windows.size
    and singles.all_distinct(blade => blade)
    and (every blade in singles { 0 <= blade < is_taken.size and not is_taken[blade] })
    and every window in windows {
      window.replacement < singles.size and window.start <= singles[window.replacement] < window.end
    }
}

spec fn adds(blades: [Size], before: [Bool], after: [Bool]) -> Bool {
  after.size == before.size
    and (every blade in blades { blade < before.size and not before[blade] })
    and every blade in 0..before.size { after[blade] == (before[blade] or blades.has(blade)) }
}

// ## When the replacements can all have a blade
//
// They can just if no run of blades is wanted by more of them than it has free blades.

// How many of the blades before `end` are marked.
spec fn marked(marks: [Bool], end: Int) -> Int {
  decreases end
  claim 0 <= result <= max(end, 0)

  if end <= 0 {
    0
  } else {
    marked(marks, end - 1) + Int(end <= marks.size and marks[end - 1])
  }
}

proof fn marked_grows(marks: [Bool], from: Int, to: Int) {
  require 0 <= from <= to <= marks.size
  decreases to
  claim 0 <= marked(marks, to) - marked(marks, from) <= to - from
  claim if every blade in from..to { marks[blade] } {
    marked(marks, to) - marked(marks, from) == to - from
  }

  claim if every blade in from..to { not marks[blade] } { marked(marks, to) == marked(marks, from) }

  if from < to { marked_grows(marks, from, to - 1) }
}

proof fn marking_counts(marks: [Bool], blade: Int) {
  require 0 <= blade < marks.size
  claim every end in 0..=marks.size {
    marked(marks.with_item_at(blade, true), end)
      == marked(marks, end) + Int(blade < end and not marks[blade])
  }
}

spec fn has_room(windows: [Window], marks: [Bool]) -> Bool {
  opaque

  every to in 0..=marks.size {
    every from in 0..=to { has_room_in(windows, marks, from, to) }
  }
}

spec fn has_room_in(windows: [Window], marks: [Bool], from: Int, to: Int) -> Bool {
  inside(windows, from, to) + marked(marks, to) - marked(marks, from) <= to - from
}

spec fn inside(windows: [Window], from: Int, to: Int) -> Int {
  windows.count(window => from <= window.start and window.end <= to)
}

// `seats` has a blade for each window.
proof fn seats_need_room(seats: [Int], windows: [Window], marks: [Bool]) {
  require seats.size == windows.size and seats.all_distinct(seat => seat)
  require every i, seat in seats {
    windows[i].start <= seat < windows[i].end and seat < marks.size and not marks[seat]
  }

  claim has_room(windows, marks)

  prove every to in 0..=marks.size {
    every from in 0..=to { has_room_in(windows, marks, from, to) }
  } by {
    seats_need_room_in(seats, windows, marks, from, to)
  }
}

proof fn seats_need_room_in(seats: [Int], windows: [Window], marks: [Bool], from: Int, to: Int) {
  require 0 <= from <= to <= marks.size
    and seats.size == windows.size
    and seats.all_distinct(seat => seat)
  require every i, seat in seats {
    windows[i].start <= seat < windows[i].end and seat < marks.size and not marks[seat]
  }

  decreases seats.size
  claim has_room_in(windows, marks, from, to)

  marked_grows(marks, from, to)
  if seats.size > 0 {
    spec last = seats.size - 1
    marking_counts(marks, seats[last])
    seats_need_room_in(
      seats[..last],
      windows[..last],
      marks.with_item_at(seats[last], true),
      from,
      to,
    )
  }
}

// ## Why a seating finds room if there's any

// Which blades are in a trio.
spec fn Seating.marks(self) -> List<Bool> {
  opaque

  claim result.size == @holders.size
  claim every blade in 0..@holders.size { result[blade] == (@holders[blade] == in_trio) }

  @holders.map(holder => holder == in_trio)
}

spec fn Seating.suits(self, windows: [Window]) -> Bool {
  are_in_order(windows, @holders.size)
    and @is_tidy(windows)
    and every holder in 0..windows.size { @holders.has(holder) }
}

spec fn Seating.differs_only_in(self, other: Seating, from: Int, end: Int) -> Bool {
  0 <= from <= end <= @holders.size == other.holders.size
    and every blade, holder in @holders { from <= blade < end or holder == other.holders[blade] }
}

// A replacement's blade is in its window, and all the lighter ones there have lower holders.
spec fn Seating.is_tidy(self, windows: [Window]) -> Bool {
  every blade, holder in @holders {
    in_trio <= holder <= windows.size
      and if 0 <= holder < windows.size {
        blade < windows[holder].end and @is_next_for(windows, holder, blade)
      }
  }
}

spec fn Seating.is_next_for(self, windows: [Window], holder: Int, blade: Int) -> Bool {
  0 <= holder < windows.size
    and windows[holder].start <= blade <= @holders.size
    and every passed in windows[holder].start..blade { @holders[passed] < holder }
}

// All is well, except that `moving` may be a replacement with no blade, whose next is `at`.
spec fn Seating.is_moving(self, windows: [Window], moving: Int, at: Int) -> Bool {
  @is_tidy(windows)
    and (every holder in 0..windows.size { @holders.has(holder) == (holder != moving) })
    and (moving == in_trio or moving == windows.size or @is_next_for(windows, moving, at))
}

proof fn keeps_moving(seating: Seating, windows: [Window], moving: Int, at: Int) {
  require 0 <= at < seating.holders.size and seating.is_moving(windows, moving, at)
  require moving == in_trio or (0 <= moving < windows.size and at < windows[moving].end)

  spec held = seating.holders[at]
  spec next = Seating { holders: seating.holders.with_item_at(at, min(moving, held)) }
  claim next.is_moving(windows, max(moving, held), at + 1)
}

// The highest holder from `first` through `last`.
spec fn highest(holders: [Int], first: Int, last: Int) -> Int {
  require 0 <= first and last < holders.size
  decreases last - first + 1
  claim result >= in_trio and every blade in first..=last { holders[blade] <= result }

  if last < first { in_trio } else { max(highest(holders, first, last - 1), holders[last]) }
}

spec fn Seating.can_move_up(self, windows: [Window], blade: Int, spare: Int) -> Bool {
  0 <= blade <= spare < @holders.size
    and @holders[spare] == windows.size
    and @stay_in_windows(windows, blade, spare)
}

// Whichever replacement is moving when it gets to a blade, that blade is in its window.
spec fn Seating.stay_in_windows(self, windows: [Window], first: Int, last: Int) -> Bool {
  require 0 <= first and last < @holders.size

  every blade in first..last {
    spec moving = highest(@holders, first, blade)
    0 <= moving < windows.size and blade + 1 < windows[moving].end
  }
}

proof fn seating_has_room(seating: Seating, windows: [Window]) {
  require seating.suits(windows)
  claim has_room(windows, seating.marks())

  spec seats = range_list(0, windows.size).map(holder => seating.holders.find(holder) else 0)
  prove every holder, seat in seats { seating.holders.get(seat) == holder }
  seats_need_room(seats, windows, seating.marks())
}

// Where the run of blades that ends at `end` begins, if no holder in it is higher than `top`.
spec fn run_start(holders: [Int], top: Int, end: Int) -> Int {
  require 0 <= end <= holders.size
  decreases end
  claim 0 <= result <= end and (result == 0 or holders[result - 1] > top)
  claim every blade in result..end { holders[blade] <= top }

  if end > 0 and holders[end - 1] <= top { run_start(holders, top, end - 1) } else { end }
}

// How many of the blades in `from..to` have a holder that's lower than `limit`.
spec fn held_below(holders: [Int], limit: Int, from: Int, to: Int) -> Int {
  require 0 <= from and to <= holders.size
  decreases to - from

  if to <= from {
    0
  } else {
    held_below(holders, limit, from, to - 1) + Int(holders[to - 1] < limit)
  }
}

proof fn counts_holders(seating: Seating, windows: [Window], limit: Int, from: Int, to: Int) {
  spec holders = seating.holders

  require seating.is_tidy(windows) and 0 <= from <= to <= holders.size and 0 <= limit < windows.size
  decreases to

  claim held_below(holders, limit + 1, from, to)
    <= held_below(holders, limit, from, to) + Int(any blade in from..to { holders[blade] == limit })
  claim held_below(holders, 0, from, to)
    == marked(seating.marks(), to) - marked(seating.marks(), from)
  claim if every blade in from..to { holders[blade] <= limit } {
    held_below(holders, limit + 1, from, to) == to - from
  }

  if from < to { counts_holders(seating, windows, limit, from, to - 1) }
}

// None of the replacements in such a run has passed over the blade before it, so their windows are
// all inside it, and they leave no room there.
proof fn run_is_full(seating: Seating, windows: [Window], top: Int, count: Int) {
  require are_in_order(windows, seating.holders.size) and seating.is_tidy(windows)
  require 0 <= top < windows.size and 0 <= count <= top + 1
  decreases count

  spec to = windows[top].end
  spec from = run_start(seating.holders, top, to)
  claim held_below(seating.holders, count, from, to)
    <= inside(windows[..count], from, to)
      + marked(seating.marks(), to)
      - marked(seating.marks(), from)

  counts_holders(seating, windows, max(count - 1, 0), from, to)
  if count > 0 { run_is_full(seating, windows, top, count - 1) }
}

proof fn room_leaves_a_blade(seating: Seating, windows: [Window], holder: Int) {
  require are_in_order(windows, seating.holders.size) and seating.is_tidy(windows)
  require 0 <= holder < windows.size and not seating.holders.has(holder)
  claim if has_room(windows, seating.marks()) {
    any blade in windows[holder].start..windows[holder].end { seating.holders[blade] > holder }
  }

  spec to = windows[holder].end
  spec from = run_start(seating.holders, holder, to)
  run_is_full(seating, windows, holder, holder)
  counts_holders(seating, windows, holder, from, to)
  prove every n in holder + 1..=windows.size {
    inside(windows[..n], from, to)
      >= inside(windows[..holder], from, to) + Int(from <= windows[holder].start)
  }

  prove if has_room(windows, seating.marks()) { has_room_in(windows, seating.marks(), from, to) }
}

proof fn full_run_spares_nothing(seating: Seating, windows: [Window], top: Int, blade: Int) {
  require seating.suits(windows) and 0 <= top < windows.size and 0 <= blade < windows[top].end
  require seating.holders[blade] != in_trio
    and every other in blade..windows[top].end { seating.holders[other] <= top }

  spec with_blade = seating.marks().with_item_at(blade, true)
  claim not has_room(windows, with_blade)

  spec to = windows[top].end
  spec from = run_start(seating.holders, top, to)
  run_is_full(seating, windows, top, top + 1)
  counts_holders(seating, windows, top, from, to)
  marking_counts(seating.marks(), blade)
  prove every n in top + 1..=windows.size {
    inside(windows[..n], from, to) >= inside(windows[..top + 1], from, to)
  }

  prove not has_room_in(windows, with_blade, from, to)
}

// ## Why no plan has more trios
//
// Line up the blades of the trios so far, and those of any other plan's trios, from the lightest.
// Each of ours is no further along than the rival's, so the rival's next blade can be spared too.

spec fn marks_of(trios: [List<Int>], blades: Int) -> List<Bool> {
  opaque

  require blades >= 0
  claim result.size == blades
  claim every blade in 0..blades {
    result[blade] == any trio in trios { trio.has(blade) }
  }

  range_list(0, blades).map(blade => trios.any(trio => trio.has(blade)))
}

// How many of the blades before `end` are in its trios.
spec fn Plan.used(self, blades: Int, end: Int) -> Int {
  require blades >= 0

  marked(marks_of(@trios, blades), end)
}

// We have as many blades as it has before `at`, and ours are no further along than its first ones.
spec fn Plan.is_rival(self, windows: [Window], ours: [Bool], at: Int) -> Bool {
  @is_behind(windows, ours)
    and every end in 0..=at { @used(ours.size, end) <= marked(ours, ours.size) }
}

spec fn Plan.is_behind(self, windows: [Window], ours: [Bool]) -> Bool {
  opaque

  has_room(windows, marks_of(@trios, ours.size)) and every end in 0..=ours.size {
    marked(ours, end) >= min(@used(ours.size, end), marked(ours, ours.size))
  }
}

// Each trio that it has begun by `first` is over before `end`.
spec fn Plan.finishes_trios(self, blades: Int, first: Int, end: Int) -> Bool {
  require blades >= 0

  (every at in 0..=first + 1 { @used(blades, at) <= @used(blades, end) / 3 * 3 })
    and @used(blades, end) <= @used(blades, first) + max(end - first, 0)
}

proof fn starts_level(
  plan: Plan,
  windows: [Window],
  ours: [Bool],
  sorted: [Kg],
  ranges: [WeightRange],
  allowed: Kg,
) {
  require plan.works(sorted, ranges, allowed)
    and are_in_order(windows, sorted.size)
    and stand_for(windows, sorted, ranges)
  require ours.size == sorted.size and every mark in ours { not mark }
  claim has_room(windows, ours) and plan.is_rival(windows, ours, 0)

  marked_grows(ours, 0, ours.size)
  spec seats = windows.map(window => plan.singles[window.replacement])
  seats_need_room(seats, windows, ours)
  seats_need_room(seats, windows, marks_of(plan.trios, ours.size))
}

// We keep up if we take this blade, and also if we can't.
spec fn may_go_on(plan: Plan, windows: [Window], ours: [Bool], blade: Int) -> Bool {
  require 0 <= blade < ours.size

  with_blade = ours.with_item_at(blade, true)
  (ours[blade] or plan.is_rival(windows, with_blade, blade + 1))
    and (plan.is_rival(windows, ours, blade + 1)
      or (not ours[blade] and has_room(windows, with_blade)))
}

proof fn stays_ahead(plan: Plan, windows: [Window], ours: [Bool], blade: Int) {
  require 0 <= blade < ours.size and has_room(windows, ours) and plan.is_rival(windows, ours, blade)
  claim may_go_on(plan, windows, ours, blade)

  spec (theirs, with_blade) = (marks_of(plan.trios, ours.size), ours.with_item_at(blade, true))
  spec count = marked(ours, ours.size)
  marking_counts(ours, blade)
  prove marked(theirs, blade) <= count
  prove marked(theirs, blade + 1) <= count + 1
  prove every end in 0..=ours.size { marked(ours, end) >= min(marked(theirs, end), count) }
  prove has_room(windows, theirs)
  prove ours[blade] or plan.is_behind(windows, with_blade)
  if marked(theirs, blade + 1) > count {
    marked_grows(ours, blade + 1, ours.size)
    prove marked(ours, blade) >= count
    prove not ours[blade]
    prove every to in 0..=ours.size {
      every from in 0..=to { has_room_in(windows, with_blade, from, to) }
    } by {
      prove has_room_in(windows, ours, from, to) and has_room_in(windows, theirs, from, to)
      if from <= blade < to {
        marked_grows(theirs, blade + 1, to)
        marked_grows(ours, to, ours.size)
      }
    }

    prove has_room(windows, with_blade)
  }
}

spec fn blades_before(trio: [Int], end: Int) -> Int {
  if trio.size == 3 { Int(trio[0] < end) + Int(trio[1] < end) + Int(trio[2] < end) } else { 0 }
}

proof fn counts_trios(trios: [List<Int>], sorted: [Kg], allowed: Kg, blades: Int, end: Int) {
  require blades == sorted.size
    and 0 <= end <= blades
    and are_apart(trios)
    and every trio in trios { is_trio(trio, sorted, allowed) }
  decreases trios.size
  claim marked(marks_of(trios, blades), end) == trios.sum(trio => blades_before(trio, end))
  claim if end == blades { marked(marks_of(trios, blades), end) == 3 * trios.size }

  if trios.is_empty() {
    marked_grows(marks_of(trios, blades), 0, end)
  } else {
    spec (others, trio) = (trios[..trios.size - 1], trios[trios.size - 1])
    counts_trios(others, sorted, allowed, blades, end)
    spec (before, after) = (marks_of(others, blades), marks_of(trios, blades))
    prove every blade in 0..blades { after[blade] == (before[blade] or trio.has(blade)) }
    prove every blade in trio { not before[blade] }
    prove every at in 0..=end {
      marked(after, at) == marked(before, at) + blades_before(trio, at)
    }
  }
}

proof fn trios_end_in_reach(
  plan: Plan,
  sorted: [Kg],
  ranges: [WeightRange],
  allowed: Kg,
  first: Int,
  end: Int,
) {
  require plan.works(sorted, ranges, allowed)
    and is_ascending(sorted)
    and 0 <= first < end <= sorted.size
  require every blade in end..sorted.size { sorted[blade] > sorted[first] + allowed }
  claim plan.finishes_trios(sorted.size, first, end)

  spec theirs = marks_of(plan.trios, sorted.size)
  spec begun = plan.trios.count(trio => blades_before(trio, first + 1) > 0)
  counts_trios(plan.trios, sorted, allowed, sorted.size, first + 1)
  counts_trios(plan.trios, sorted, allowed, sorted.size, end)
  prove every trio in plan.trios {
    blades_before(trio, first + 1) == 0 or blades_before(trio, end) == 3
  }

  prove marked(theirs, first + 1) <= 3 * begun <= marked(theirs, end)
  marked_grows(theirs, first, end)
  prove every at in 0..=first + 1 { marked(theirs, at) <= 3 * begun } by {
    marked_grows(theirs, at, first + 1)
  }
}
