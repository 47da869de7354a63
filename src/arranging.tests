// Few weights and a narrow spread make ties and near misses common.
pub type Offset = Int where 0 <= it <= 12

pub fn weight_at(offset: Int) -> Kg { Kg.units(1_000 + offset) }

// Tries every way to give out the blades. It's -1 if the replacements can't all have one.
pub fn most_trios(stock: [Kg], ranges: [WeightRange], allowed: Kg) -> Int {
  if ranges.first() is some(range) {
    var best = -1
    for i, weight in stock {
      if range.low <= weight <= range.high {
        best = max(best, most_trios(without(stock, [i]), ranges[1..], allowed))
      }
    }

    return best
  }

  var most = 0
  for i in 0..stock.size {
    for j in 0..i {
      for k in 0..j {
        trio = [stock[i], stock[j], stock[k]].sorted()
        if trio[2] - trio[0] > allowed { continue }
        most = max(most, 1 + most_trios(without(stock[..i], [j, k]), [], allowed))
      }
    }
  }

  most
}

fn without(stock: [Kg], positions: [Int]) -> List<Kg> {
  var rest = List<Kg>()
  for i, weight in stock {
    if not positions.has(i) { rest.push(weight) }
  }

  rest
}

test "it makes as many trios as trying every way does" (
  offsets: List<Offset>,
  wanted: List<(Offset, Offset)>,
) {
  stock = offsets[..min(offsets.size, 10)].map(offset => weight_at(offset)).sorted()
  ranges = wanted[..wanted.size % 4].map(((a, b)) => WeightRange {
    low: weight_at(min(a, b)),
    high: weight_at(max(a, b)),
  })

  allowed: Spread = each(0, 0.2, 0.4)
  found = arrange(stock, ranges, allowed, 99)
  expect (found.map(it => Int(it.trios.size)) else -1) == most_trios(stock, ranges, allowed)

  Arrangement { singles, trios } = found else return
  for i, blade in singles { expect ranges[i].has(stock[blade]) }
  for trio in trios {
    expect trio.size == 3 and stock[trio[2]] - stock[trio[0]] <= allowed
  }

  used = singles + trios.flat_map(trio => copy trio)
  expect Set.of(used).size == used.size
}

test "a replacement moves to a heavier blade, to free a trio" {
  found = arrange([100, 105, 110, 135], [WeightRange { low: 105, high: 140 }], 20, 1)
  expect found == Arrangement { singles: [3], trios: [[0, 1, 2]] }
}

test "a trio steps over the only blade that fits a replacement" {
  found = arrange([100, 105, 110, 120], [WeightRange { low: 104, high: 106 }], 20, 1)
  expect found == Arrangement { singles: [1], trios: [[0, 2, 3]] }
}
