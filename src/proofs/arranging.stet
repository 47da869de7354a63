// The proof of the claims on `arrange`.
part of arranging

spec fn are_in_order(windows: [Window], blades: Int) -> Bool {
  (every window in windows {
    window.replacement < windows.size and window.start <= window.end <= blades
  })
    and windows.all_distinct(window => window.replacement)
    and (every i in 0..windows.size {
      any window in windows { window.replacement == i }
    })
    and every j in 0..windows.size {
      every i in 0..j { windows[i].end <= windows[j].end }
    }
}

spec fn stand_for(windows: [Window], sorted: [Kg], ranges: [WeightRange]) -> Bool {
  windows.size == ranges.size and every window in windows {
    window.replacement < ranges.size and every blade in 0..sorted.size {
      (window.start <= blade < window.end)
        == (ranges[window.replacement].low <= sorted[blade] <= ranges[window.replacement].high)
    }
  }
}

spec fn are_seated(singles: [Int], windows: [Window], is_taken: [Bool]) -> Bool {
  singles.size == windows.size
    and singles.all_distinct(blade => blade)
    and (every blade in singles { 0 <= blade < is_taken.size and not is_taken[blade] })
    and every window in windows {
      window.replacement < singles.size and window.start <= singles[window.replacement] < window.end
    }
}

spec fn Picking.suits(self, windows: [Window]) -> Bool {
  are_in_order(windows, @is_in_trio.size) and are_seated(@singles, windows, @is_in_trio)
}

spec fn adds(blades: [Size], before: [Bool], after: [Bool]) -> Bool {
  after.size == before.size
    and (every blade in blades { blade < before.size and not before[blade] })
    and every blade in 0..before.size { after[blade] == (before[blade] or blades.has(blade)) }
}

// ## When the replacements can all have a blade
//
// They can just if no run of blades is wanted by more of them than it has free blades.

// How many of the blades before `end` are marked.
spec fn marked(marks: [Bool], end: Int) -> Int {
  decreases end
  claim 0 <= result <= max(end, 0)

  if end <= 0 {
    0
  } else {
    marked(marks, end - 1) + Int(end <= marks.size and marks[end - 1])
  }
}

proof fn marked_grows(marks: [Bool], from: Int, to: Int) {
  require 0 <= from <= to <= marks.size
  decreases to
  claim 0 <= marked(marks, to) - marked(marks, from) <= to - from
  claim if every blade in from..to { marks[blade] } {
    marked(marks, to) - marked(marks, from) == to - from
  }

  claim if every blade in from..to { not marks[blade] } { marked(marks, to) == marked(marks, from) }

  if from < to { marked_grows(marks, from, to - 1) }
}

proof fn marking_counts(marks: [Bool], blade: Int) {
  require 0 <= blade < marks.size
  claim every end in 0..=marks.size {
    marked(marks.with_item_at(blade, true), end)
      == marked(marks, end) + Int(blade < end and not marks[blade])
  }
}

spec fn has_room(windows: [Window], marks: [Bool]) -> Bool {
  opaque

  every to in 0..=marks.size {
    every from in 0..=to { has_room_in(windows, marks, from, to) }
  }
}

spec fn has_room_in(windows: [Window], marks: [Bool], from: Int, to: Int) -> Bool {
  inside(windows, from, to) + marked(marks, to) - marked(marks, from) <= to - from
}

spec fn inside(windows: [Window], from: Int, to: Int) -> Int {
  windows.count(window => from <= window.start and window.end <= to)
}

proof fn seats_need_room(singles: [Int], windows: [Window], marks: [Bool]) {
  require are_in_order(windows, marks.size) and are_seated(singles, windows, marks)
  claim has_room(windows, marks)

  prove every to in 0..=marks.size {
    every from in 0..=to { has_room_in(windows, marks, from, to) }
  } by {
    seats_need_room_in(windows.map(window => singles[window.replacement]), windows, marks, from, to)
  }
}

proof fn seats_need_room_in(seats: [Int], windows: [Window], marks: [Bool], from: Int, to: Int) {
  require 0 <= from <= to <= marks.size
    and seats.size == windows.size
    and seats.all_distinct(seat => seat)
  require every i, seat in seats {
    windows[i].start <= seat < windows[i].end and seat < marks.size and not marks[seat]
  }

  decreases seats.size
  claim has_room_in(windows, marks, from, to)

  marked_grows(marks, from, to)
  if seats.size > 0 {
    spec last = seats.size - 1
    marking_counts(marks, seats[last])
    seats_need_room_in(
      seats[..last],
      windows[..last],
      marks.with_item_at(seats[last], true),
      from,
      to,
    )
  }
}

// No replacement has passed over a free blade. So what has been taken after one, has been taken by
// those whose windows start after it.
spec fn is_packed(done: [Window], before: [Bool], now: [Bool]) -> Bool {
  opaque

  every to in 0..=now.size {
    every from in 0..=to {
      (from > 0 and now[from - 1]) or is_packed_in(done, before, now, from, to)
    }
  }
}

spec fn is_packed_in(done: [Window], before: [Bool], now: [Bool], from: Int, to: Int) -> Bool {
  marked(now, to) - marked(now, from)
    <= marked(before, to) - marked(before, from) + done.count(window => from <= window.start)
}

proof fn stays_packed(windows: [Window], done: Int, before: [Bool], now: [Bool], blade: Int) {
  require 0 <= done < windows.size and is_packed(windows[..done], before, now)
  require windows[done].start <= blade < now.size
    and every passed in windows[done].start..blade { now[passed] }
  claim is_packed(windows[..done + 1], before, now.with_item_at(blade, true))

  marking_counts(now, blade)
  spec next = now.with_item_at(blade, true)
  prove every to in 0..=now.size {
    every from in 0..=to {
      (from > 0 and next[from - 1]) or is_packed_in(windows[..done + 1], before, next, from, to)
    }
  } by {
    prove is_packed_in(windows[..done], before, now, from, to)
  }
}

// Where the run of marked blades that ends at `end` begins.
spec fn run_start(marks: [Bool], end: Int) -> Int {
  require 0 <= end <= marks.size
  decreases end
  claim 0 <= result <= end and (result == 0 or not marks[result - 1])
  claim every blade in result..end { marks[blade] }

  if end > 0 and marks[end - 1] { run_start(marks, end - 1) } else { end }
}

proof fn room_leaves_a_blade(windows: [Window], done: Int, before: [Bool], now: [Bool]) {
  require 0 <= done < windows.size and are_in_order(windows, now.size) and before.size == now.size
  require is_packed(windows[..done], before, now)
  claim if has_room(windows, before) {
    any blade in windows[done].start..windows[done].end { not now[blade] }
  }

  spec (from, to) = (run_start(now, windows[done].start), windows[done].end)
  marked_grows(now, from, to)
  prove is_packed_in(windows[..done], before, now, from, to)
  prove every n in 0..=done {
    inside(windows[..n], from, to) == windows[..n].count(window => from <= window.start)
  }

  prove every n in done + 1..=windows.size {
    inside(windows[..n], from, to) > inside(windows[..done], from, to)
  }

  prove inside(windows, from, to) > inside(windows[..done], from, to)
  prove if has_room(windows, before) { has_room_in(windows, before, from, to) }
}

// ## Why no plan has more trios
//
// Line up the blades of the trios so far, and those of any other plan's trios, from the lightest.
// Each of ours is no further along than the rival's, so the rival's next blade can be spared too.

spec fn marks_of(trios: [List<Int>], blades: Int) -> List<Bool> {
  opaque

  require blades >= 0
  claim result.size == blades
  claim every blade in 0..blades {
    result[blade] == any trio in trios { trio.has(blade) }
  }

  range_list(0, blades).map(blade => trios.any(trio => trio.has(blade)))
}

// How many of the blades before `end` are in its trios.
spec fn Plan.used(self, blades: Int, end: Int) -> Int {
  require blades >= 0

  marked(marks_of(@trios, blades), end)
}

// We have as many blades as it has before `at`, and ours are no further along than its first ones.
spec fn Plan.is_rival(self, windows: [Window], ours: [Bool], at: Int) -> Bool {
  @is_behind(windows, ours)
    and every end in 0..=at { @used(ours.size, end) <= marked(ours, ours.size) }
}

spec fn Plan.is_behind(self, windows: [Window], ours: [Bool]) -> Bool {
  opaque

  has_room(windows, marks_of(@trios, ours.size)) and every end in 0..=ours.size {
    marked(ours, end) >= min(@used(ours.size, end), marked(ours, ours.size))
  }
}

// Each trio that it has begun by `first` is over before `end`.
spec fn Plan.finishes_trios(self, blades: Int, first: Int, end: Int) -> Bool {
  require blades >= 0

  (every at in 0..=first + 1 { @used(blades, at) <= @used(blades, end) / 3 * 3 })
    and @used(blades, end) <= @used(blades, first) + max(end - first, 0)
}

proof fn starts_level(
  plan: Plan,
  windows: [Window],
  ours: [Bool],
  sorted: [Kg],
  ranges: [WeightRange],
  allowed: Kg,
) {
  require plan.works(sorted, ranges, allowed)
    and are_in_order(windows, sorted.size)
    and stand_for(windows, sorted, ranges)
  require ours.size == sorted.size and every mark in ours { not mark }
  claim has_room(windows, ours) and plan.is_rival(windows, ours, 0)

  marked_grows(ours, 0, ours.size)
  seats_need_room(plan.singles, windows, ours)
  seats_need_room(plan.singles, windows, marks_of(plan.trios, ours.size))
}

// We keep up if we take this blade, and also if we can't.
spec fn may_go_on(plan: Plan, windows: [Window], ours: [Bool], blade: Int) -> Bool {
  require 0 <= blade < ours.size

  with_blade = ours.with_item_at(blade, true)
  (ours[blade] or plan.is_rival(windows, with_blade, blade + 1))
    and (plan.is_rival(windows, ours, blade + 1)
      or (not ours[blade] and has_room(windows, with_blade)))
}

proof fn stays_ahead(plan: Plan, windows: [Window], ours: [Bool], blade: Int) {
  require 0 <= blade < ours.size and has_room(windows, ours) and plan.is_rival(windows, ours, blade)
  claim may_go_on(plan, windows, ours, blade)

  spec (theirs, with_blade) = (marks_of(plan.trios, ours.size), ours.with_item_at(blade, true))
  spec count = marked(ours, ours.size)
  marking_counts(ours, blade)
  prove marked(theirs, blade) <= count
  prove marked(theirs, blade + 1) <= count + 1
  prove every end in 0..=ours.size { marked(ours, end) >= min(marked(theirs, end), count) }
  prove has_room(windows, theirs)
  prove ours[blade] or plan.is_behind(windows, with_blade)
  if marked(theirs, blade + 1) > count {
    marked_grows(ours, blade + 1, ours.size)
    prove marked(ours, blade) >= count
    prove not ours[blade]
    prove every to in 0..=ours.size {
      every from in 0..=to { has_room_in(windows, with_blade, from, to) }
    } by {
      prove has_room_in(windows, ours, from, to) and has_room_in(windows, theirs, from, to)
      if from <= blade < to {
        marked_grows(theirs, blade + 1, to)
        marked_grows(ours, to, ours.size)
      }
    }

    prove has_room(windows, with_blade)
  }
}

spec fn blades_before(trio: [Int], end: Int) -> Int {
  if trio.size == 3 { Int(trio[0] < end) + Int(trio[1] < end) + Int(trio[2] < end) } else { 0 }
}

proof fn counts_trios(trios: [List<Int>], sorted: [Kg], allowed: Kg, blades: Int, end: Int) {
  require blades == sorted.size
    and 0 <= end <= blades
    and are_apart(trios)
    and every trio in trios { is_trio(trio, sorted, allowed) }
  decreases trios.size
  claim marked(marks_of(trios, blades), end) == trios.sum(trio => blades_before(trio, end))
  claim if end == blades { marked(marks_of(trios, blades), end) == 3 * trios.size }

  if trios.is_empty() {
    marked_grows(marks_of(trios, blades), 0, end)
  } else {
    spec (others, trio) = (trios[..trios.size - 1], trios[trios.size - 1])
    counts_trios(others, sorted, allowed, blades, end)
    spec (before, after) = (marks_of(others, blades), marks_of(trios, blades))
    prove every blade in 0..blades { after[blade] == (before[blade] or trio.has(blade)) }
    prove every blade in trio { not before[blade] }
    prove every at in 0..=end {
      marked(after, at) == marked(before, at) + blades_before(trio, at)
    }
  }
}

proof fn trios_end_in_reach(
  plan: Plan,
  sorted: [Kg],
  ranges: [WeightRange],
  allowed: Kg,
  first: Int,
  end: Int,
) {
  require plan.works(sorted, ranges, allowed)
    and is_ascending(sorted)
    and 0 <= first < end <= sorted.size
  require every blade in end..sorted.size { sorted[blade] > sorted[first] + allowed }
  claim plan.finishes_trios(sorted.size, first, end)

  spec theirs = marks_of(plan.trios, sorted.size)
  spec begun = plan.trios.count(trio => blades_before(trio, first + 1) > 0)
  counts_trios(plan.trios, sorted, allowed, sorted.size, first + 1)
  counts_trios(plan.trios, sorted, allowed, sorted.size, end)
  prove every trio in plan.trios {
    blades_before(trio, first + 1) == 0 or blades_before(trio, end) == 3
  }

  prove marked(theirs, first + 1) <= 3 * begun <= marked(theirs, end)
  marked_grows(theirs, first, end)
  prove every at in 0..=first + 1 { marked(theirs, at) <= 3 * begun } by {
    marked_grows(theirs, at, first + 1)
  }
}
