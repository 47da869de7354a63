// The proof of the claims on `arrange`.
part of arranging

spec fn are_in_order(windows: [Window], blades: Int) -> Bool {
  (every window in windows {
    window.replacement < windows.size and window.start <= window.end <= blades
  })
    and windows.all_distinct(window => window.replacement)
    and (every i in 0..windows.size {
      any window in windows { window.replacement == i }
    })
    and every j in 0..windows.size {
      every i in 0..j { windows[i].end <= windows[j].end }
    }
}

spec fn stand_for(windows: [Window], sorted: [Kg], ranges: [WeightRange]) -> Bool {
  windows.size == ranges.size and every window in windows {
    window.replacement < ranges.size and every blade in 0..sorted.size {
      (window.start <= blade < window.end)
        == (ranges[window.replacement].low <= sorted[blade] <= ranges[window.replacement].high)
    }
  }
}

spec fn are_seated(singles: [Size], windows: [Window], is_taken: [Bool]) -> Bool {
  singles.size == windows.size
    and singles.all_distinct(blade => blade)
    and (every blade in singles { blade < is_taken.size and not is_taken[blade] })
    and every window in windows {
      window.replacement < singles.size and window.start <= singles[window.replacement] < window.end
    }
}

spec fn Picking.suits(self, windows: [Window]) -> Bool {
  are_in_order(windows, @is_in_trio.size) and are_seated(@singles, windows, @is_in_trio)
}

spec fn adds(blades: [Size], before: [Bool], after: [Bool]) -> Bool {
  after.size == before.size
    and (every blade in blades { blade < before.size and not before[blade] })
    and every blade in 0..before.size { after[blade] == (before[blade] or blades.has(blade)) }
}
