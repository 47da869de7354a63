import random
import ./arranging { Offset, most_trios, most_trios_by_sweep, weight_at }

// A yard small enough to solve by trying everything.
pub data SmallYard { offsets: List<Offset>, orders: List<(Offset, Gap)?>, gap: Gap }

pub type Gap = Int where 0 <= it <= 4

pub fn SmallYard.stock(self) -> List<Weighed> {
  stock_of(@offsets[..min(@offsets.size, 9)].map(offset => weight_at(offset)))
}

pub fn SmallYard.queue(self) -> List<Pair?> {
  @orders[..min(@orders.size, 6)].map(order => {
    order.map(((at, gap)) => Pair { first: weight_at(at + gap), second: weight_at(at) })
  })
}

pub fn SmallYard.allowed(self) -> Spread { Kg.units(@gap) }

pub fn stock_of(amounts: [Kg]) -> List<Weighed> {
  List.filled_by(amounts.size, i => Weighed { serial: "B{i}", weight: amounts[i] })
}

fn proposed(amounts: [Kg], queue: [Pair?]) -> List<Text> {
  propose(stock_of(amounts), queue, 20)
    .map(blades => blades.map(blade => weights.figure(blade.weight)).join(" "))
}

pub fn kept(first: Kg, second: Kg) -> Pair? { Pair { first, second } }

test "a difference that equals the spread is allowed, and a tenth more isn't" {
  expect proposed([120, 100, 110], [none]) == ["100 110 120"]
  expect proposed([120.1, 100, 110], [none]) == [""]
  expect proposed([], [none, kept(100, 100)]) == ["", ""]
}

test "a replacement has to match both blades in service" {
  expect proposed([94.9, 120.1], [kept(100, 115)]) == [""]
  expect proposed([94.9, 120], [kept(100, 115)]) == ["120"]
  expect proposed([110], [kept(100, 121)]) == [""]
}

test "of two sets that need the same blade, the older gets it" {
  expect proposed([100, 105, 110], [none, kept(100, 110)]) == ["100 105 110", ""]
  expect proposed([100, 105, 110], [kept(100, 110), none]) == ["100", ""]
}

test "a set that can't be filled doesn't hold up a younger one" {
  expect proposed([100, 105], [none, kept(200, 200), kept(100, 100)]) == ["", "", "100"]
}

test "an older set takes its best match, unless that would leave a younger one waiting" {
  expect proposed([100, 118, 119, 120, 121, 138], [none]) == ["118 119 120"]
  expect proposed([100, 118, 119, 120, 121, 138], [none, none]) == ["100 118 119", "120 121 138"]
}

test "a replacement gets a closer blade that a younger set turns out not to need" {
  stock: [Kg] = [10_009, 10_026, 10_030, 10_044, 10_046, 10_049]
  expect proposed(stock, [kept(10_022, 10_026), none]) == ["10,026", "10,044 10,046 10,049"]
}

test "a full set gets a closer blade that a younger set turns out not to need" {
  stock: [Kg] = [10_003, 10_017, 10_018, 10_022, 10_032]
  expect proposed(stock, [none, kept(10_028, 10_042)]) == ["10,017 10,018 10,022", "10,032"]
}

test "of two blades that are as close, a set gets the lighter" {
  stock: [Kg] = [10_010, 10_012, 10_013, 10_034]
  expect proposed(stock, [kept(10_012, 10_022), kept(10_022, 10_026)]) == ["10,012", "10,034"]
}

test "two replacements don't get each other's blades" {
  queue = [kept(10_018, 10_022), kept(10_034, 10_036)]
  expect proposed([10_002, 10_020, 10_035], queue) == ["10,020", "10,035"]
}

test "a full set and a replacement don't get each other's blades" {
  stock: [Kg] = [10_000, 10_018, 10_019, 10_020, 10_035]
  expect proposed(stock, [none, kept(10_030, 10_038)]) == ["10,018 10,019 10,020", "10,035"]
}

test "a set doesn't get a closer blade that's the only one to fit another" {
  queue = [kept(10_018, 10_020), kept(10_030, 10_038)]
  expect proposed([10_000, 10_020], queue) == ["10,000", "10,020"]
}

pub fn is_fillable(
  stock: [Weighed],
  queue: [Pair?],
  allowed: Spread,
  count_trios: fn([Kg], [WeightRange], Kg) -> Int,
) -> Bool {
  var ranges = List<WeightRange>()
  for pair in queue.filter_map(it => it) {
    ranges.push(pair.matching_range(allowed) else return false)
  }

  count_trios(stock.map(blade => Kg(blade.weight)), ranges, allowed) >= queue.size - ranges.size
}

fn expect_oldest_first(
  stock: [Weighed],
  queue: [Pair?],
  allowed: Spread,
  count_trios: fn([Kg], [WeightRange], Kg) -> Int,
) {
  proposals = propose(stock, queue, allowed)
  var filled = List<Pair?>()
  for i, pair in queue {
    is_possible = is_fillable(stock, filled + [pair], allowed, count_trios)
    expect proposals[i].is_empty() != is_possible
    if is_possible { filled.push(pair) }
  }
}

test "a set waits only if there's no way to fill it along with the older ones" (yard: SmallYard) {
  expect_oldest_first(yard.stock(), yard.queue(), yard.allowed(), most_trios)
}

test "the oldest sets come first in a yard of up to 60 blades and 24 sets" (seed: Int) {
  yard = BusyYard(seed, width: each(12, 1_000))
  expect_oldest_first(yard.stock, yard.queue, yard.allowed, most_trios_by_sweep)
}

test "each proposed blade is in stock, and is proposed once" (yard: SmallYard) {
  blades = propose(yard.stock(), yard.queue(), yard.allowed()).flat_map(it => copy it)
  expect blades.all(blade => yard.stock().has(blade))
  expect Set.of(blades.map(blade => copy blade.serial)).size == blades.size
}

// ## How closely the blades match

// A yard with enough sets to get in each other's way. Its weights lie within `width` tenths of a
// kilogram, so a narrow one is full of ties.
pub data BusyYard { stock: List<Weighed>, queue: List<Pair?>, allowed: Spread }

pub fn BusyYard.new(seed: Int, width: Int) -> BusyYard {
  var rng = random.new(seed), stock = List<Kg>(), queue = List<Pair?>()
  gap = width / rng.between(2, 8)
  for _ in 0..rng.between(5, 60) { stock.push(weight_at(rng.below(width))) }
  for _ in 0..rng.between(0, 12) { queue.push(none) }
  for _ in 0..rng.between(0, 12) {
    at = rng.below(width)
    queue.push(kept(weight_at(at), weight_at(at + rng.between(0, gap))))
  }

  rng.shuffle(edit queue)
  BusyYard { stock: stock_of(stock), queue, allowed: Kg.units(gap) }
}

pub fn BusyYard.proposals(self) -> List<List<Weighed>> { propose(@stock, @queue, @allowed) }

// This is worked out here, so that it shares no mistake with the matching.
fn spread_with(pair: Pair?, blades: [Weighed]) -> Kg {
  var all = blades.map(blade => Kg(blade.weight))
  if pair is some(in_service) { all.extend([Kg(in_service.first), Kg(in_service.second)]) }
  all.sort()
  all[2] - all[0]
}

fn total(blades: [Weighed]) -> Int { blades.sum(blade => blade.weight.units) }

// Every way to choose `count` of these blades.
fn choices(blades: [Weighed], count: Int) -> List<List<Weighed>> {
  if count == 0 { return [[]] }
  var found = List<List<Weighed>>()
  for i, blade in blades {
    for others in choices(blades[..i], count - 1) { found.push(others + [copy blade]) }
  }

  found
}

test "no choice of a set's own and the spare blades is closer, or as close and lighter" (
  seed: Int,
) {
  yard = BusyYard(seed, width: each(12, 1_000))
  proposals = yard.proposals()
  spare = yard.stock.filter(blade => not proposals.any(blades => blades.has(blade)))
  for i, own in proposals {
    if own.is_empty() { continue }
    offered = (spread_with(yard.queue[i], own), total(own))
    for choice in choices(own + spare, own.size) {
      expect offered <= (spread_with(yard.queue[i], choice), total(choice))
    }
  }
}

fn gains(pair: Pair?, blades: [Weighed], given: Weighed, taken: Weighed) -> Bool {
  exchanged = blades.filter(blade => blade != given) + [copy taken]
  spread_with(pair, exchanged) < spread_with(pair, blades)
}

test "no two proposals would both be closer for exchanging a blade" (seed: Int) {
  yard = BusyYard(seed, width: each(12, 1_000))
  (queue, proposals) = (yard.queue, yard.proposals())
  for i, ours in proposals {
    for j, theirs in proposals[..i] {
      for our in ours {
        for their in theirs {
          expect not (gains(queue[i], ours, our, their) and gains(queue[j], theirs, their, our))
        }
      }
    }
  }
}

test "closer matches change neither which sets have a proposal, nor that a blade has one set" (
  seed: Int,
) {
  yard = BusyYard(seed, width: each(12, 1_000))
  proposals = yard.proposals()
  shares = share_out(yard.stock.map(blade => Kg(blade.weight)).sorted(), yard.queue, yard.allowed)
  expect proposals.map(blades => blades.size) == shares.map(share => share.size)
  expect rotors.are_distinct(proposals.flat_map(blades => copy blades))
}

test "a stock gives the same board in whatever order it's listed" (seed: Int) {
  yard = BusyYard(seed, width: 12)
  expect propose(yard.stock.reversed(), yard.queue, yard.allowed) == yard.proposals()
}
