// For the proofs: a board of blades, shares of positions in a list of weights, and a Plan are three
// ways to say the same thing. What can be done in one can be done in the others.
import ../../share/rotors { Pair, Weighed, WeightRange }
import ../../share/weights { Kg }
import ../arranging { Plan, are_apart, is_trio }
import ../fairness { Rival, can_fill, has_distinct_serials, is_possible, serves }

// ## Shares

pub spec data Shares { all: List<List<Int>> }

pub spec fn has_blades(shares: [List<Int>], set: Int) -> Bool {
  0 <= set < shares.size and not shares[set].is_empty()
}

// This is `can_fill`, in positions.
pub spec fn can_share<T: Exact>(
  set: Int,
  board: [List<T>],
  weights: [Kg],
  queue: [Pair?],
  allowed: Kg,
) -> Bool {
  opaque

  any rival: Shares {
    are_shares(rival.all, weights, queue, allowed) and serves(rival.all, set, board)
  }
}

// Each set has the positions of blades that match, or none, and no blade is given twice.
pub spec fn are_shares(shares: [List<Int>], weights: [Kg], queue: [Pair?], allowed: Kg) -> Bool {
  shares.size == queue.size
    and (every set, share in shares {
      share.is_empty() or fills(share, weights, queue[set], allowed)
    })
    and are_apart(shares)
}

pub spec fn fills(share: [Int], weights: [Kg], pair: Pair?, allowed: Kg) -> Bool {
  kept = pair else return is_trio(share, weights, allowed)
  share.size == 1 and 0 <= share[0] < weights.size and is_third(weights[share[0]], kept, allowed)
}

pub spec fn is_third(weight: Kg, kept: Pair, allowed: Kg) -> Bool {
  max(weight, max(kept.first, kept.second)) - min(weight, min(kept.first, kept.second)) <= allowed
}

// ## Shares and plans

pub spec fn can_meet(weights: [Kg], ranges: [WeightRange], trios: Int, allowed: Kg) -> Bool {
  any plan: Plan {
    plan.works(weights, ranges, allowed) and plan.trios.size >= trios
  }
}

// These are places in the queue, and `ranges` has what would fit each of the replacements.
pub spec fn are_places(
  replacements: [Int],
  full_sets: [Int],
  ranges: [WeightRange],
  queue: [Pair?],
  allowed: Kg,
) -> Bool {
  ranges.size == replacements.size
    and replacements.all_distinct(place => place)
    and full_sets.all_distinct(place => place)
    and (every place in full_sets { 0 <= place < queue.size and queue[place] is none })
    and every i, place in replacements {
      0 <= place < queue.size
        and queue[place] is some(kept)
        and is_range_for(ranges[i], kept, allowed)
    }
}

pub spec fn is_range_for(range: WeightRange, kept: Pair, allowed: Kg) -> Bool {
  (lighter, heavier) = (min(kept.first, kept.second), max(kept.first, kept.second))
  heavier - lighter <= allowed
    and range.low == heavier - allowed
    and range.high == lighter + allowed
}

pub spec fn is_handed_out(
  shares: [List<Int>],
  plan: Plan,
  replacements: [Int],
  full_sets: [Int],
) -> Bool {
  replacements.size == plan.singles.size
    and full_sets.size <= plan.trios.size
    and (every i, set in replacements {
      0 <= set < shares.size and shares[set] == [plan.singles[i]]
    })
    and (every i, set in full_sets { 0 <= set < shares.size and shares[set] == plan.trios[i] })
    and every set in 0..shares.size {
      shares[set].is_empty() or replacements.has(set) or full_sets.has(set)
    }
}

pub proof fn plan_gives_shares(
  shares: [List<Int>],
  plan: Plan,
  replacements: [Int],
  full_sets: [Int],
  ranges: [WeightRange],
  weights: [Kg],
  queue: [Pair?],
  allowed: Kg,
) {
  require shares.size == queue.size and is_handed_out(shares, plan, replacements, full_sets)
  require are_places(replacements, full_sets, ranges, queue, allowed)
  require plan.works(weights, ranges, allowed)
  claim are_shares(shares, weights, queue, allowed)
}

pub proof fn shares_give_plan(
  shares: [List<Int>],
  replacements: [Int],
  full_sets: [Int],
  ranges: [WeightRange],
  weights: [Kg],
  queue: [Pair?],
  allowed: Kg,
) {
  require are_shares(shares, weights, queue, allowed)
    and are_places(replacements, full_sets, ranges, queue, allowed)
  require (every set in replacements { has_blades(shares, set) })
    and every set in full_sets { has_blades(shares, set) }
  claim can_meet(weights, ranges, full_sets.size, allowed)

  spec plan = Plan {
    singles: replacements.map(set => shares[set][0]),
    trios: full_sets.map(set => shares[set]),
  }

  prove plan.works(weights, ranges, allowed)
}

// ## Shares and boards

// `blades` is the stock in some order, and `weights` has what they weigh.
pub spec fn is_listing(blades: [Weighed], weights: [Kg], stock: [Weighed]) -> Bool {
  has_distinct_serials(blades)
    and weights.size == blades.size
    and (every at, blade in blades { weights[at] == blade.weight })
    and (every blade in blades { stock.has(blade) })
    and every blade in stock { blades.has(blade) }
}

spec fn are_same(board: [List<Weighed>], shares: [List<Int>], blades: [Weighed]) -> Bool {
  board.size == shares.size and every set, own in board { is_same(own, shares[set], blades) }
}

spec fn is_same(own: [Weighed], share: [Int], blades: [Weighed]) -> Bool {
  own.size == share.size and every i, at in share { 0 <= at < blades.size and blades[at] == own[i] }
}

proof fn same_rotor(
  own: [Weighed],
  share: [Int],
  blades: [Weighed],
  weights: [Kg],
  stock: [Weighed],
  pair: Pair?,
  allowed: Kg,
) {
  require is_listing(blades, weights, stock) and is_same(own, share, blades)
  claim fills(share, weights, pair, allowed)
    == (fairness.is_whole(pair, own) and fairness.spread(pair, own) <= allowed)
}

proof fn same_board(
  board: [List<Weighed>],
  shares: [List<Int>],
  blades: [Weighed],
  weights: [Kg],
  stock: [Weighed],
  queue: [Pair?],
  allowed: Kg,
) {
  require is_listing(blades, weights, stock)
    and are_same(board, shares, blades)
    and board.size == queue.size
  claim are_shares(shares, weights, queue, allowed) == is_possible(board, stock, queue, allowed)

  prove every set, own in board {
    fills(shares[set], weights, queue[set], allowed)
      == (fairness.is_whole(queue[set], own) and fairness.spread(queue[set], own) <= allowed)
  } by {
    same_rotor(own, shares[set], blades, weights, stock, queue[set], allowed)
  }
}

pub proof fn positions_do_as_well(
  set: Int,
  board: [List<Weighed>],
  blades: [Weighed],
  weights: [Kg],
  stock: [Weighed],
  queue: [Pair?],
  allowed: Kg,
) {
  require is_listing(blades, weights, stock)
  claim can_fill(set, board, stock, queue, allowed)
    == can_share(set, board, weights, queue, allowed)

  prove every rival: Rival {
    if is_possible(rival.board, stock, queue, allowed) and serves(rival.board, set, board) {
      can_share(set, board, weights, queue, allowed)
    }
  } by {
    spec found = Shares { all: rival.board.map(own => own.map(blade => blades.find(blade) else 0)) }
    same_board(rival.board, found.all, blades, weights, stock, queue, allowed)
    prove are_shares(found.all, weights, queue, allowed) and serves(found.all, set, board)
  }

  prove every rival: Shares {
    if are_shares(rival.all, weights, queue, allowed) and serves(rival.all, set, board) {
      can_fill(set, board, stock, queue, allowed)
    }
  } by {
    prove every share in rival.all {
      every at in share { 0 <= at < blades.size }
    }

    spec found = Rival { board: rival.all.map(share => share.map(at => blades[at])) }
    same_board(found.board, rival.all, blades, weights, stock, queue, allowed)
    prove is_possible(found.board, stock, queue, allowed) and serves(found.board, set, board)
  }
}
