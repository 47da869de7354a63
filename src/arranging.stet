// Shares out one model's stock so that each replacement gets a blade, and as many full sets as
// possible are left. A blade is known here by its position in a sorted list of weights.
//
// It works up from the lightest blade, and makes each trio from the lightest blades that the
// replacements can do without. That never costs a later trio, which can only use heavier ones.
import ../share/rotors { WeightRange }
import ../share/weights { Kg, Spread }

// `singles` has a blade for each replacement, in the order that their ranges were given.
pub data Arrangement { singles: List<Size>, trios: List<List<Size>> }

// Makes up to `max_trios`. It's none if the replacements can't all have a blade.
pub fn arrange(
  sorted: [Kg],
  ranges: [WeightRange],
  allowed: Spread,
  max_trios: Int,
) -> Arrangement? {
  windows = windows_for(sorted, ranges)
  is_in_trio = List.filled(sorted.size, false)
  var picking = Picking { singles: try fit_singles(windows, is_in_trio), is_in_trio }
  var trios = List<List<Size>>()
  for first in 0..sorted.size {
    if trios.size >= max_trios { break }
    end = sorted.partition_point(weight => weight <= sorted[first] + allowed)
    if picking.take_trio(windows, first, end) is some(trio) { trios.push(trio) }
  }

  Arrangement { singles: picking.singles, trios }
}

// The blades in `start..end` are those that fit one replacement.
data Window { replacement: Size, start: Size, end: Size }

// Those that end soonest come first, since they have the least choice.
fn windows_for(sorted: [Kg], ranges: [WeightRange]) -> List<Window> {
  windows = List.filled_by(ranges.size, replacement => Window {
    replacement,
    start: sorted.partition_point(weight => weight < ranges[replacement].low),
    end: sorted.partition_point(weight => weight <= ranges[replacement].high),
  })

  windows.sorted_by(window => window.end)
}

fn fit_singles(windows: [Window], take is_taken: List<Bool>) -> List<Size>? {
  var singles = List.filled(windows.size, Size(0))
  for window in windows {
    blade = window.start + try is_taken[window.start..window.end].find(false)
    is_taken[blade] = true
    singles[window.replacement] = blade
  }

  singles
}

// The work so far. No blade is both in a trio and among the singles.
type Picking { is_in_trio: List<Bool>, singles: List<Size> }

// Takes `first` and the next two blades before `end` that can be spared, or else takes nothing.
fn Picking.take_trio(edit self, windows: [Window], first: Size, end: Size) -> List<Size>? {
  if end - first < 3 or not @take_blade(windows, first) { return none }
  var trio: List<Size> = [first]
  for blade in first + 1..end {
    if @take_blade(windows, blade) { trio.push(blade) }
    if trio.size == 3 { return trio }
  }

  for blade in trio { @is_in_trio[blade] = false }
  none
}

// Takes a blade if it's free, or if the replacements can be given others without it.
fn Picking.take_blade(edit self, windows: [Window], blade: Size) -> Bool {
  if @is_in_trio[blade] { return false }
  @is_in_trio[blade] = true
  if not @singles.has(blade) { return true }
  match fit_singles(windows, @is_in_trio) {
    some(others) => @singles = others
    none => @is_in_trio[blade] = false
  }

  @is_in_trio[blade]
}
