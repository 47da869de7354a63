// The proof of the claims on `propose`.
part of matching

// ## The oldest sets come first

// It can't have blades if the older ones among these are all to have theirs.
spec fn is_blocked(
  set: Int,
  replacements: [Int],
  full_sets: [Int],
  weights: [Kg],
  queue: [Pair?],
  allowed: Kg,
) -> Bool {
  every rival: Shares {
    if are_shares(rival.all, weights, queue, allowed) and has_blades(rival.all, set) {
      (any older in replacements { older < set and not has_blades(rival.all, older) })
        or any older in full_sets { older < set and not has_blades(rival.all, older) }
    }
  }
}

// A set's turn in the queue. If it's a replacement, `range` has what would fit it, if anything.
proof fn takes_its_turn(
  set: Int,
  range: WeightRange?,
  replacements: [Int],
  full_sets: [Int],
  ranges: [WeightRange],
  weights: [Kg],
  queue: [Pair?],
  allowed: Kg,
) {
  require 0 <= set < queue.size
    and are_places(replacements, full_sets, ranges, queue[..set], allowed)
  require if queue[set] is some(kept) {
    if range is some(fitting) {
      is_range_for(fitting, kept, allowed)
    } else {
      kept.difference() > allowed
    }
  } else {
    range is none
  }

  claim is_blocked(set, replacements, full_sets, weights, queue, allowed) or match range {
    some(fitting) => can_meet(weights, ranges + [fitting], full_sets.size, allowed)
    none => queue[set] is none and can_meet(weights, ranges, full_sets.size + 1, allowed)
  }

  prove every rival: Shares {
    if are_shares(rival.all, weights, queue, allowed)
        and has_blades(rival.all, set)
        and (every older in replacements { has_blades(rival.all, older) })
        and every older in full_sets { has_blades(rival.all, older) } {
      match range {
        some(fitting) => can_meet(weights, ranges + [fitting], full_sets.size, allowed)
        none => queue[set] is none and can_meet(weights, ranges, full_sets.size + 1, allowed)
      }
    }
  } by {
    if range is some(fitting) {
      sharing.shares_give_plan(
        rival.all,
        replacements + [set],
        full_sets,
        ranges + [fitting],
        weights,
        queue,
        allowed,
      )
    }

    if queue[set] is none {
      sharing.shares_give_plan(
        rival.all,
        replacements,
        full_sets + [set],
        ranges,
        weights,
        queue,
        allowed,
      )
    }
  }
}

proof fn oldest_come_first(
  board: [List<Weighed>],
  shares: [List<Size>],
  sorted: [Weighed],
  weights: [Weight],
  stock: [Weighed],
  queue: [Pair?],
  allowed: Kg,
) {
  require sharing.is_listing(sorted, weights, stock) and board.size == shares.size
  require every set, own in board { own.size == shares[set].size }
  require every set, share in shares {
    not share.is_empty() or not can_share(set, shares, weights, queue, allowed)
  }

  claim fairness.puts_oldest_first(board, stock, queue, allowed)

  prove every set, own in board {
    not own.is_empty() or not fairness.can_fill(set, board, stock, queue, allowed)
  } by {
    sharing.positions_do_as_well(set, board, sorted, weights, stock, queue, allowed)
    prove every rival: Shares {
      fairness.serves(rival.all, set, board) == fairness.serves(rival.all, set, shares)
    }
  }
}

// ## From positions to blades

// These are the blades at a share's positions, in any order.
spec fn names(blades: [Weighed], share: [Size], sorted: [Weighed]) -> Bool {
  opaque

  if blades.size != share.size or any at in share { at >= sorted.size } { return false }
  if share.size != 3 {
    return share.is_empty() or (share.size == 1 and sorted[share[0]] == blades[0])
  }

  (a, b, c) = (sorted[share[0]], sorted[share[1]], sorted[share[2]])
  (a == blades[0] and are_same_two(b, c, blades[1], blades[2]))
    or (a == blades[1] and are_same_two(b, c, blades[0], blades[2]))
    or (a == blades[2] and are_same_two(b, c, blades[0], blades[1]))
}

spec fn are_same_two(a: Weighed, b: Weighed, x: Weighed, y: Weighed) -> Bool {
  (a == x and b == y) or (a == y and b == x)
}

spec fn is_weighed(weights: [Weight], sorted: [Weighed]) -> Bool {
  sorted.size <= 1 << 56
    and has_distinct_serials(sorted)
    and weights.size == sorted.size
    and every at, blade in sorted { weights[at] == blade.weight }
}

spec fn is_named(
  board: [List<Weighed>],
  shares: [List<Size>],
  sorted: [Weighed],
  weights: [Weight],
  stock: [Weighed],
) -> Bool {
  is_weighed(weights, sorted)
    and (every blade in sorted { stock.has(blade) })
    and (every blade in stock { sorted.has(blade) })
    and board.size == shares.size
    and every set in 0..board.size { names(board[set], shares[set], sorted) }
}

proof fn same_blades(
  blades: [Weighed],
  share: [Size],
  sorted: [Weighed],
  weights: [Weight],
  pair: Pair?,
) {
  require names(blades, share, sorted) and is_weighed(weights, sorted)
  claim blades.size == share.size
  claim every at in share { at < sorted.size and blades.has(sorted[at]) }
  claim every blade in blades { sorted.has(blade) and share.has(position(blade, sorted)) }
  claim fairness.is_whole(pair, blades)
    == (not share.is_empty() and balancing.is_share(pair, share))
  claim if fairness.is_whole(pair, blades) {
    fairness.spread(pair, blades) == balancing.spread_for(weights, pair, share)
      and fairness.total(blades) == balancing.total(weights, share)
  }
}

proof fn shares_are_possible(
  board: [List<Weighed>],
  shares: [List<Size>],
  sorted: [Weighed],
  weights: [Weight],
  stock: [Weighed],
  queue: [Pair?],
  allowed: Kg,
) {
  require is_named(board, shares, sorted, weights, stock)
    and are_shares(shares, weights, queue, allowed)
  claim is_possible(board, stock, queue, allowed)

  prove every set, own in board {
    own.is_empty()
      or (fairness.is_whole(queue[set], own) and fairness.spread(queue[set], own) <= allowed)
  } by {
    same_blades(own, shares[set], sorted, weights, queue[set])
  }

  prove every set, own in board {
    every blade in own {
      sorted.has(blade) and shares[set].has(position(blade, sorted))
    }
  } by {
    same_blades(own, shares[set], sorted, weights, queue[set])
  }
}

proof fn spares_are_no_closer(
  board: [List<Weighed>],
  shares: [List<Size>],
  sorted: [Weighed],
  weights: [Weight],
  stock: [Weighed],
  queue: [Pair?],
  allowed: Kg,
) {
  require is_named(board, shares, sorted, weights, stock)
    and are_shares(shares, weights, queue, allowed)
  require every set in 0..queue.size { balancing.has_best_choice(weights, queue[set], shares, set) }
  claim has_no_closer_spares(board, stock, queue)

  prove every set, own in board {
    every choice: List<Weighed> {
      if fairness.is_whole(queue[set], own)
          and fairness.is_whole(queue[set], choice)
          and fairness.is_free_for(set, choice, board, stock) {
        fairness.is_as_good(queue[set], own, choice)
      }
    }
  } by {
    choice_is_no_closer(board, shares, sorted, weights, stock, queue[set], set, choice)
  }
}

proof fn choice_is_no_closer(
  board: [List<Weighed>],
  shares: [List<Size>],
  sorted: [Weighed],
  weights: [Weight],
  stock: [Weighed],
  pair: Pair?,
  set: Int,
  choice: [Weighed],
) {
  require is_named(board, shares, sorted, weights, stock) and 0 <= set < board.size
  require fairness.is_whole(pair, board[set])
    and fairness.is_whole(pair, choice)
    and fairness.is_free_for(set, choice, board, stock)
  require balancing.has_best_choice(weights, pair, shares, set)
  claim fairness.is_as_good(pair, board[set], choice)

  spec places = positions(choice, sorted)
  finds_blades(choice, sorted, pair)
  same_blades(board[set], shares[set], sorted, weights, pair)
  same_blades(choice, places, sorted, weights, pair)
  prove every other in 0..board.size {
    every at in shares[other] { board[other].has(sorted[at]) }
  } by {
    same_blades(board[other], shares[other], sorted, weights, none)
  }

  prove every at in places { balancing.is_open_to(shares, set, at) }
  beats_any_order(weights, pair, shares, set, places)
}

spec fn positions(blades: [Weighed], sorted: [Weighed]) -> List<Size> {
  blades.map(blade => position(blade, sorted))
}

spec fn position(blade: Weighed, sorted: [Weighed]) -> Size {
  opaque

  claim if sorted.size <= 1 << 56 and sorted.has(blade) {
    result < sorted.size and sorted[result] == blade
  }

  Size.of(sorted.find(blade) else 0) else 0
}

proof fn finds_blades(blades: [Weighed], sorted: [Weighed], pair: Pair?) {
  require sorted.size <= 1 << 56
  require (blades.is_empty() or fairness.is_whole(pair, blades))
    and every blade in blades { sorted.has(blade) }
  claim names(blades, positions(blades, sorted), sorted)
}

proof fn beats_any_order(
  weights: [Weight],
  pair: Pair?,
  shares: [List<Size>],
  set: Int,
  choice: [Size],
) {
  require 0 <= set < shares.size
    and not shares[set].is_empty()
    and balancing.is_share(pair, shares[set])
  require every at in shares[set] { at < weights.size }
  require balancing.has_best_choice(weights, pair, shares, set)
  require not choice.is_empty() and balancing.is_share(pair, choice)
  require every at in choice { at < weights.size and balancing.is_open_to(shares, set, at) }
  claim balancing.is_as_good(weights, pair, shares[set], choice)

  if pair is none {
    spec (a, c) =
      (min(choice[0], min(choice[1], choice[2])), max(choice[0], max(choice[1], choice[2])))
    spec b = max(min(choice[0], choice[1]), min(max(choice[0], choice[1]), choice[2]))
    prove balancing.is_as_good(weights, pair, shares[set], [a, b, c])
  }
}

proof fn same_gain(
  own: [Weighed],
  share: [Size],
  sorted: [Weighed],
  weights: [Weight],
  pair: Pair?,
  given: Size,
  taken: Size,
) {
  require names(own, share, sorted) and is_weighed(weights, sorted)
  require share.has(given)
    and balancing.is_share(pair, share)
    and given < sorted.size
    and taken < sorted.size
  claim fairness.gains(pair, own, sorted[given], sorted[taken])
    == balancing.would_gain(weights, pair, share, given, taken)
}

proof fn sets_are_not_crossed(
  board: [List<Weighed>],
  shares: [List<Size>],
  sorted: [Weighed],
  weights: [Weight],
  stock: [Weighed],
  queue: [Pair?],
  allowed: Kg,
) {
  require is_named(board, shares, sorted, weights, stock)
    and are_shares(shares, weights, queue, allowed)
  require balancing.are_uncrossed(weights, queue, shares)
  claim has_no_crossed_sets(board, queue)

  prove every set, own in board {
    every other, others in board {
      every ours in own {
        every theirs in others {
          set == other
            or not fairness.gains(queue[set], own, ours, theirs)
            or not fairness.gains(queue[other], others, theirs, ours)
        }
      }
    }
  } by {
    same_blades(own, shares[set], sorted, weights, queue[set])
    same_blades(others, shares[other], sorted, weights, queue[other])
    spec (given, taken) = (position(ours, sorted), position(theirs, sorted))
    prove shares[set].has(given) and sorted[given] == ours
    prove shares[other].has(taken) and sorted[taken] == theirs
    same_gain(own, shares[set], sorted, weights, queue[set], given, taken)
    same_gain(others, shares[other], sorted, weights, queue[other], taken, given)
  }
}
