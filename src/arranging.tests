// Few weights and a narrow spread make ties and near misses common.
pub type Offset = Int where 0 <= it <= 12

pub fn weight_at(offset: Int) -> Kg { Kg.units(1_000 + offset) }

// Tries every way to give out the blades. It's -1 if the replacements can't all have one.
pub fn most_trios(stock: [Kg], ranges: [WeightRange], allowed: Kg) -> Int {
  if ranges.first() is some(range) {
    var best = -1
    for i, weight in stock {
      if range.low <= weight <= range.high {
        best = max(best, most_trios(without(stock, [i]), ranges[1..], allowed))
      }
    }

    return best
  }

  var most = 0
  for i in 0..stock.size {
    for j in 0..i {
      for k in 0..j {
        trio = [stock[i], stock[j], stock[k]].sorted()
        if trio[2] - trio[0] > allowed { continue }
        most = max(most, 1 + most_trios(without(stock[..i], [j, k]), [], allowed))
      }
    }
  }

  most
}

fn without(stock: [Kg], positions: [Int]) -> List<Kg> {
  var rest = List<Kg>()
  for i, weight in stock {
    if not positions.has(i) { rest.push(weight) }
  }

  rest
}

// Where a sweep has got to: a bit for each range that has a blade, and the trio that it has begun.
data Sweep { filled: u32 = 0, lightest: Kg = 0, begun: Int = 0 }

// Gives the same answer as `most_trios`, for a yard that's too large for that. It goes up from the
// lightest blade and tries each as a spare, in a trio, and for the range that ends soonest. Unlike
// `arrange`, it never has to decide which is best.
pub fn most_trios_by_sweep(stock: [Kg], unsorted: [WeightRange], allowed: Kg) -> Int {
  ranges = unsorted.sorted_by(range => range.high)
  var reached = Map<Sweep, Int>()
  reached[Sweep {}] = 0
  for weight in stock.sorted() {
    var next = Map<Sweep, Int>()
    for sweep, trios in reached {
      for (way, made) in sweep.ways_to_use(weight, ranges, allowed) {
        next[way] = max(next.get(way) else 0, trios + made)
      }
    }

    reached = next
  }

  reached.get(Sweep { filled: (1 << ranges.size) - 1 }) else -1
}

// Each comes with the number of trios that it finishes.
fn Sweep.ways_to_use(self, weight: Kg, ranges: [WeightRange], allowed: Kg) -> List<(Sweep, Int)> {
  if @begun > 0 and weight - @lightest > allowed { return [] }
  var ways: List<(Sweep, Int)> = [(self, 0)]
  ways.push(match @begun {
    0 => (Sweep { ..self, lightest: weight, begun: 1 }, 0)
    1 => (Sweep { ..self, begun: 2 }, 0)
    else => (Sweep { filled: @filled }, 1)
  })

  for i, range in ranges {
    if (@filled >> i) & 1 == 1 or weight < range.low { continue }
    if weight > range.high { return [] }
    ways.push((Sweep { ..self, filled: @filled | (1 << i) }, 0))
    break
  }

  ways
}

test "it makes as many trios as trying every way does" (
  offsets: List<Offset>,
  wanted: List<(Offset, Offset)>,
) {
  stock = offsets[..min(offsets.size, 10)].map(offset => weight_at(offset)).sorted()
  ranges = wanted[..wanted.size % 4].map(((a, b)) => WeightRange {
    low: weight_at(min(a, b)),
    high: weight_at(max(a, b)),
  })

  allowed: Spread = each(0, 0.2, 0.4)
  found = arrange(stock, ranges, allowed, 99)
  most = most_trios(stock, ranges, allowed)
  expect (found.map(it => Int(it.trios.size)) else -1) == most
  expect most_trios_by_sweep(stock, ranges, allowed) == most

  Arrangement { singles, trios } = found else return
  for i, blade in singles { expect ranges[i].has(stock[blade]) }
  for trio in trios {
    expect trio.size == 3 and stock[trio[2]] - stock[trio[0]] <= allowed
  }

  used = singles + trios.flat_map(trio => copy trio)
  expect Set.of(used).size == used.size
}

test "a replacement moves to a heavier blade, to free a trio" {
  found = arrange([100, 105, 110, 135], [WeightRange { low: 105, high: 140 }], 20, 1)
  expect found == Arrangement { singles: [3], trios: [[0, 1, 2]] }
}

test "a trio steps over the only blade that fits a replacement" {
  found = arrange([100, 105, 110, 120], [WeightRange { low: 104, high: 106 }], 20, 1)
  expect found == Arrangement { singles: [1], trios: [[0, 2, 3]] }
}
