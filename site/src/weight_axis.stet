// Places weights along a chart, between round numbers.
import ../../share/weights { Kg }

pub type Axis { low: Kg, step: Kg, step_count: Int }

// `weights` mustn't be empty.
pub fn Axis.new(weights: [Kg]) -> Axis {
  (some(lightest), some(heaviest)) = (weights.min(), weights.max()) else panic("nothing to chart")
  step = round_step((heaviest - lightest).units)
  (first, last) = ((lightest.units - 1) / step, heaviest.units / step + 1)
  Axis { low: Kg.units(first * step), step: Kg.units(step), step_count: last - first }
}

// The least of 1, 2, 5, 10, 20 kg and so on that covers `span` in eight steps. Both are in tenths.
fn round_step(span: Int) -> Int {
  var power = 10
  loop {
    for multiple in [1, 2, 5] {
      if power * multiple * 8 >= span { return power * multiple }
    }

    power *= 10
  }
}

pub fn Axis.ticks(self) -> List<Kg> { List.filled_by(@step_count + 1, i => @low + @step * i) }

pub fn Axis.percent(self, weight: Kg) -> F64 {
  100.0 * F64((weight - @low).units) / F64(@step.units * @step_count)
}

// Gives each dot the lowest row in which it doesn't cover another, from 0.
pub fn Axis.stack(self, sorted: [Kg]) -> List<Int> {
  var row_ends = List<F64>(), rows = List<Int>()
  for weight in sorted {
    at = @percent(weight)
    row = row_ends.find_where(end => at - end >= dot_percent) else row_ends.size
    if row == row_ends.size { row_ends.push(at) } else { row_ends[row] = at }
    rows.push(row)
  }

  rows
}

const dot_percent = 2.0

expect Axis([103, 131]).ticks() == [100, 105, 110, 115, 120, 125, 130, 135]
expect Axis([100]).ticks() == [99, 100, 101]
expect Axis([101, 199]).stack([101, 101, 102, 150]) == [0, 1, 2, 0]
