// What it means for the blades of a rotor to match.
import ./weights { Kg, Spread, Weight, figure, kg }

// The weights of the two blades that remain on a rotor in service.
pub data Pair { first: Weight, second: Weight }

// Both ends are included.
pub data WeightRange { low: Kg, high: Kg }

pub fn WeightRange.has(self, weight: Kg) -> Bool { @low <= weight <= @high }

// The weights that are in both, or none if there aren't any.
pub fn WeightRange.within(self, limits: WeightRange) -> WeightRange? {
  (low, high) = (max(@low, limits.low), min(@high, limits.high))
  if low <= high { WeightRange { low, high } } else { none }
}

pub fn WeightRange.words(self) -> Text {
  if @low == @high { kg(@low) } else { "{figure(@low)} to {kg(@high)}" }
}

// A weight that's off by more than a fifth has a digit too many or too few, or isn't in kilograms.
pub fn accepted_weights(nominal: Weight) -> WeightRange {
  claim every weight: Weight {
    result.has(weight) == ((weight - nominal).abs() * 5 <= nominal)
  }

  fifth = nominal.div(5, :down)
  WeightRange { low: nominal - fifth, high: min(nominal + fifth, 500_000) }  // no Weight is more
}

pub fn Pair.difference(self) -> Kg { max(@first, @second) - min(@first, @second) }

// The most that either weight has moved, comparing lighter with lighter and heavier with heavier.
pub fn Pair.distance_from(self, earlier: Pair) -> Kg {
  // It's as far as a weight has to move, whichever of the two blades is written first.
  claim result == min(
    max((@first - earlier.first).abs(), (@second - earlier.second).abs()),
    max((@first - earlier.second).abs(), (@second - earlier.first).abs()),
  )

  lighter = min(@first, @second) - min(earlier.first, earlier.second)
  heavier = max(@first, @second) - max(earlier.first, earlier.second)
  max(lighter.abs(), heavier.abs())
}

pub fn Pair.spread_with(self, third: Weight) -> Kg {
  max(max(@first, @second), third) - min(min(@first, @second), third)
}

// A new blade, by its serial number.
pub data Weighed { serial: Text, weight: Weight }

pub fn are_distinct(blades: [Weighed]) -> Bool {
  blades.all(blade => blades.count(other => other.serial == blade.serial) == 1)
}

// A replacement has a pair to match, and a full set has none.
pub fn blades_needed(pair: Pair?) -> Size {
  if pair is none { 3 } else { 1 }
}

// The weights on a rotor: those of any pair in service, and then those of its new blades.
pub fn rotor(pair: Pair?, blades: [Weighed]) -> List<Weight> {
  in_service: List<Weight> = if pair is some(kept) { [kept.first, kept.second] } else { [] }
  in_service + blades.map(blade => blade.weight)
}

pub fn spread_of(weights: [Weight]) -> Kg {
  (some(heaviest), some(lightest)) = (weights.max(), weights.min()) else return 0
  heaviest - lightest
}

// The factory's rule: no blade of a rotor outweighs another by more than is allowed.
pub fn is_matched(weights: [Weight], allowed: Spread) -> Bool {
  weights.all(heavier => weights.all(lighter => heavier - lighter <= allowed))
}

// Whether these new blades make a whole, matched rotor.
pub fn completes(pair: Pair?, blades: [Weighed], allowed: Spread) -> Bool {
  // The proposals and the store's rules both rest on this, so it's spelled out here.
  claim result == match (pair, blades) {
    (none, [a, b, c]) => are_within(a.weight, b.weight, c.weight, allowed)
    (some(kept), [new]) => are_within(kept.first, kept.second, new.weight, allowed)
    else => false
  }

  blades.size == blades_needed(pair) and is_matched(rotor(pair, blades), allowed)
}

spec fn are_within(a: Kg, b: Kg, c: Kg, allowed: Kg) -> Bool {
  max(a, max(b, c)) - min(a, min(b, c)) <= allowed
}

// What a third blade may weigh. It's none if these two are already too far apart.
pub fn Pair.matching_range(self, allowed: Spread) -> WeightRange? {
  claim every third: Weight {
    is_matched([@first, @second, third], allowed) == (result is some(range) and range.has(third))
  }

  if @difference() > allowed { return none }
  WeightRange { low: max(@first, @second) - allowed, high: min(@first, @second) + allowed }
}

expect Pair { first: 112, second: 100 }.matching_range(20) == WeightRange { low: 92, high: 120 }
expect Pair { first: 100, second: 120 }.matching_range(20) == WeightRange { low: 100, high: 120 }
expect Pair { first: 100, second: 120.1 }.matching_range(20) is none

// What the forms say that a replacement will weigh. It's none if this pair couldn't be ordered.
pub fn Pair.promised_range(self, nominal: Weight, allowed: Spread) -> WeightRange? {
  accepted = accepted_weights(nominal)
  if not accepted.has(@first) or not accepted.has(@second) { return none }
  (try @matching_range(allowed)).within(accepted)
}
