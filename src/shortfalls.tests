import ./arranging { Offset, most_trios_by_sweep, weight_at }
import ./matching { BusyYard, SmallYard, is_fillable, kept, stock_of }

const any_weight = WeightRange { low: 0.1, high: 500_000 }

fn last_outlook(amounts: [Kg], queue: [Pair?], accepted: WeightRange = any_weight) -> Outlook {
  copy outlooks(stock_of(amounts), queue, 20, accepted)[queue.size - 1]
}

fn between(low: Kg, high: Kg) -> WeightRange { WeightRange { low, high } }

test "a full set needs a third blade for any pair in stock" {
  expect last_outlook([100, 115], [none]) == :short(:one_more([between(95, 120)]))
  expect last_outlook([100, 115, 200, 200], [none])
    == :short(:one_more([between(95, 120), between(180, 220)]))
}

test "the range counts on older sets trading blades, and on taking a younger set's" {
  expect last_outlook([90, 105, 115, 116, 117], [none, none])
    == :short(:one_more([between(85, 110)]))
  expect outlooks(stock_of([100, 115]), [none, kept(100, 100)], 20, any_weight)[0]
    == :short(:one_more([between(95, 120)]))
}

test "a set that one blade can't complete is told why" {
  expect last_outlook([100, 150, 200], [none]) == :short(:two_more(between(140, 160)))
  expect last_outlook([100], [kept(100, 100), none]) == :short(:three_more)
  expect last_outlook([100, 101], [none, none]) == :short(:behind_a_full_set)
  expect last_outlook([110], [kept(100, 121)]) == :short(:pair_too_far_apart)
}

test "once the design weight has moved, only blades that can be entered are asked for" {
  accepted = between(160, 240)
  expect last_outlook([], [kept(140, 140)], accepted) == :short(:one_more([between(160, 160)]))
  expect last_outlook([], [kept(139.9, 140)], accepted) == :short(:pair_off_design)
  expect last_outlook([100, 101, 165], [none], accepted) == :short(:two_more(between(160, 175)))
  expect last_outlook([100, 101], [none], accepted) == :short(:spares_off_design)
}

test "of the blades that can't be entered any more, two are asked for beside the nearest" {
  accepted = between(160, 240)
  expect last_outlook([141, 255], [none], accepted) == :short(:two_more(between(235, 240)))
  expect last_outlook([150, 259], [none], accepted) == :short(:two_more(between(160, 170)))
  expect last_outlook([159, 200], [none], accepted) == :short(:two_more(between(190, 210)))
  expect last_outlook([150], [kept(150, 150), none], accepted) == :short(:three_more)
}

// README.md gives this limit.
test "three are still asked for where two would do only if an older set gave up its blade" {
  queue = [kept(150, 155), none]
  expect last_outlook([135, 155], queue, between(160, 240)) == :short(:spares_off_design)
  expect matching.propose(stock_of([135, 155, 160, 160]), queue, 20).all(own => not own.is_empty())
}

// The places of the sets that have no proposal until these blades are made.
fn completed_by(yard: SmallYard, made: [Kg]) -> List<Int> {
  before = matching.propose(yard.stock(), yard.queue(), yard.allowed())
  stock = stock_of(yard.stock().map(blade => Kg(blade.weight)) + made)
  var places = List<Int>()
  for i, blades in matching.propose(stock, yard.queue(), yard.allowed()) {
    if before[i].is_empty() and not blades.is_empty() { places.push(i) }
  }

  places
}

test "making what a set is short of completes it, or an older one" (yard: SmallYard) {
  found = outlooks(yard.stock(), yard.queue(), yard.allowed(), any_weight)
  for offset in -5..=21 {
    weight = weight_at(offset)
    completed = completed_by(yard, [weight])
    for i, outlook in found {
      if outlook is :short(:one_more(ranges)) and ranges.any(range => range.has(weight)) {
        expect completed.any(place => place <= i)
      } else if yard.queue()[i] is none {
        expect not completed.has(i)  // A full set's ranges leave nothing out.
      }

      if outlook is :short(:two_more(range)) and range.has(weight) {
        expect completed_by(yard, [weight, range.high]).any(place => place <= i)
      }
    }
  }
}

test "three blades aren't asked for if two that can be entered would match one that's left" (
  yard: SmallYard,
  from: Offset,
  to: Offset,
) {
  enterable = List.filled_by((to - from).abs() + 1, step => weight_at(min(from, to) + step))
  accepted = between(enterable[0], enterable[enterable.size - 1])
  var left = yard.stock()
  for i, outlook in outlooks(yard.stock(), yard.queue(), yard.allowed(), accepted) {
    if outlook is :proposed(blades) { left.retain(blade => not blades.has(blade)) }
    if outlook is :proposed(_) or yard.queue()[i] is not none { continue }
    if outlook is :short(:one_more(_)) { return }

    would_two_do =
      left.any(blade => enterable.any(new => (new - blade.weight).abs() <= yard.allowed()))
    expect (outlook is :short(:two_more(_))) == would_two_do
    if outlook is :short(:two_more(range)) {
      expect accepted.has(range.low) and accepted.has(range.high)
      expect completed_by(yard, [range.low, range.high]).any(place => place <= i)
    }

    return
  }
}

test "a full set's ranges have just the weights that would fill it, among up to 60 blades" (
  seed: Int,
) {
  yard = BusyYard(seed, width: each(12, 60))
  queue = yard.queue + List<Pair?>.filled(21, none)  // so that a full set has to wait
  var filled = List<Pair?>()
  for i, outlook in outlooks(yard.stock, queue, yard.allowed, any_weight) {
    if outlook is :proposed(_) { filled.push(queue[i]) }
    if outlook is :proposed(_) or queue[i] is not none { continue }

    ranges: List<WeightRange> = if outlook is :short(:one_more(shown)) { shown } else { [] }
    ends = ranges.flat_map(range => [range.low - 0.1, range.low, range.high, range.high + 0.1])
    for weight in ends + List.filled_by(13, step => weight_at(step * 7 - 12)) {
      stock = yard.stock + [Weighed { serial: "NEW", weight }]
      expect ranges.any(range => range.has(weight))
        == is_fillable(stock, filled + [none], yard.allowed, most_trios_by_sweep)
    }

    return
  }

  expect false
}
