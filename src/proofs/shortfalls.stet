// The proof of the claims on `outlooks`.
part of shortfalls

// ## Blades that no older set has

proof fn unpromised_blades_fill(
  own: [Weighed],
  made: [Weighed],
  set: Int,
  board: [List<Weighed>],
  stock: [Weighed],
  queue: [Pair?],
  allowed: Kg,
) {
  require is_possible(board, stock, queue, allowed) and 0 <= set < queue.size
  require fairness.is_whole(queue[set], own) and fairness.spread(queue[set], own) <= allowed
  require every blade in own {
    (stock + made).has(blade) and every older in 0..set { not has_serial(board[older], blade) }
  }

  claim can_fill(set, board, stock + made, queue, allowed)

  spec rival = Rival {
    board: range_list(0, queue.size)
      .map(place => if place < set { board[place] } else if place == set { own } else { [] }),
  }

  prove is_possible(rival.board, stock + made, queue, allowed)
    and fairness.serves(rival.board, set, board)
}

proof fn third_blade_fills(
  set: Int,
  board: [List<Weighed>],
  stock: [Weighed],
  queue: [Pair?],
  allowed: Kg,
) {
  require is_possible(board, stock, queue, allowed)
    and 0 <= set < queue.size
    and queue[set] is not none
  claim every new: Weighed {
    if not has_serial(stock, new) and fairness.spread(queue[set], [new]) <= allowed {
      can_fill(set, board, stock + [new], queue, allowed)
    }
  } by {
    unpromised_blades_fill([new], [new], set, board, stock, queue, allowed)
  }
}

proof fn two_more_fill(
  spare: Weighed,
  range: WeightRange,
  set: Int,
  board: [List<Weighed>],
  stock: [Weighed],
  queue: [Pair?],
  allowed: Kg,
) {
  require is_possible(board, stock, queue, allowed) and 0 <= set < queue.size and queue[set] is none
  require stock.has(spare) and every older in 0..set { not has_serial(board[older], spare) }
  require max(range.high, spare.weight) - min(range.low, spare.weight) <= allowed
  claim any_two_fill(range, set, board, stock, queue, allowed)

  prove every one: Weighed {
    every other: Weighed {
      if one.serial != other.serial
          and not has_serial(stock, one)
          and not has_serial(stock, other)
          and range.low <= one.weight <= range.high
          and range.low <= other.weight <= range.high {
        can_fill(set, board, stock + [one, other], queue, allowed)
      }
    }
  } by {
    unpromised_blades_fill([spare, one, other], [one, other], set, board, stock, queue, allowed)
  }
}

// The blades of the first `count` sets.
spec fn blades_on(board: [List<Weighed>], count: Int) -> List<Weighed> {
  require 0 <= count <= board.size
  decreases count
  claim every blade in result {
    any place in 0..count { board[place].has(blade) }
  }

  claim every place in 0..count {
    every blade in board[place] { result.has(blade) }
  }

  if count == 0 { [] } else { blades_on(board, count - 1) + board[count - 1] }
}

proof fn has_each_blade_once(
  count: Int,
  board: [List<Weighed>],
  stock: [Weighed],
  queue: [Pair?],
  allowed: Kg,
) {
  require is_possible(board, stock, queue, allowed) and 0 <= count <= board.size
  decreases count
  claim has_distinct_serials(blades_on(board, count))

  if count > 0 { has_each_blade_once(count - 1, board, stock, queue, allowed) }
}

// If the older sets have the whole stock, any other way of filling them uses as many blades.
proof fn takes_three_more(
  set: Int,
  board: [List<Weighed>],
  stock: [Weighed],
  queue: [Pair?],
  allowed: Kg,
) {
  require is_possible(board, stock, queue, allowed) and 0 <= set < queue.size and queue[set] is none
  require has_distinct_serials(stock) and every blade in stock {
    any older in 0..set { has_serial(board[older], blade) }
  }

  claim every made: List<Weighed> {
    made.size > 2 or not can_fill(set, board, stock + made, queue, allowed)
  }

  prove every blade in stock { blades_on(board, set).has(blade) }

  pigeonhole(stock, blade => blade, blades_on(board, set))
  prove every made: List<Weighed> {
    every rival: Rival {
      if is_possible(rival.board, stock + made, queue, allowed)
          and fairness.serves(rival.board, set, board) {
        made.size > 2
      }
    }
  } by {
    has_each_blade_once(set + 1, rival.board, stock + made, queue, allowed)
    pigeonhole(blades_on(rival.board, set + 1), blade => blade, stock + made)
    prove every count in 0..=set {
      blades_on(board, count).size <= blades_on(rival.board, count).size
    }
  }
}

// ## What the goal stands for

// These places are `set`, and those before `end` that have a proposal.
spec fn are_due(
  replacements: [Int],
  full_sets: [Int],
  set: Int,
  end: Int,
  board: [List<Weighed>],
) -> Bool {
  every place in 0..board.size {
    (replacements.has(place) or full_sets.has(place))
      == (place == set or (place < end and not board[place].is_empty()))
  }
}

spec fn Goal.would_be_met(self, sorted: [Kg], extra: Kg) -> Bool {
  opaque

  can_meet(sorted + [extra], @ranges, @trios, @allowed)
}

proof fn goal_is_to_fill(
  goal: Goal,
  replacements: [Int],
  full_sets: [Int],
  set: Int,
  board: [List<Weighed>],
  sorted: [Weighed],
  amounts: [Kg],
  stock: [Weighed],
  queue: [Pair?],
) {
  require is_listing(sorted, amounts, stock)
    and 0 <= set < board.size
    and board.size == queue.size
    and goal.trios == full_sets.size
  require are_places(replacements, full_sets, goal.ranges, queue, goal.allowed)
    and are_due(replacements, full_sets, set, set, board)
  claim can_fill(set, board, stock, queue, goal.allowed)
      == can_meet(amounts, goal.ranges, goal.trios, goal.allowed) by {
    sharing.positions_do_as_well(set, board, sorted, amounts, stock, queue, goal.allowed)
    plans_do_as_well(goal, replacements, full_sets, set, board, amounts, queue)
  }

  claim every new: Weighed {
    if not has_serial(stock, new) {
      can_fill(set, board, stock + [new], queue, goal.allowed)
        == goal.would_be_met(amounts, new.weight)
    }
  } by {
    sharing.positions_do_as_well(
      set,
      board,
      sorted + [new],
      amounts + [Kg(new.weight)],
      stock + [new],
      queue,
      goal.allowed,
    )
    plans_do_as_well(goal, replacements, full_sets, set, board, amounts + [Kg(new.weight)], queue)
  }
}

proof fn plans_do_as_well(
  goal: Goal,
  replacements: [Int],
  full_sets: [Int],
  set: Int,
  board: [List<Weighed>],
  amounts: [Kg],
  queue: [Pair?],
) {
  require 0 <= set < board.size and board.size == queue.size and goal.trios == full_sets.size
  require are_places(replacements, full_sets, goal.ranges, queue, goal.allowed)
    and are_due(replacements, full_sets, set, set, board)
  claim can_share(set, board, amounts, queue, goal.allowed)
    == can_meet(amounts, goal.ranges, goal.trios, goal.allowed)

  prove every rival: Shares {
    if sharing.are_shares(rival.all, amounts, queue, goal.allowed)
        and fairness.serves(rival.all, set, board) {
      can_meet(amounts, goal.ranges, goal.trios, goal.allowed)
    }
  } by {
    sharing.shares_give_plan(
      rival.all, replacements, full_sets, goal.ranges, amounts, queue, goal.allowed,
    )
  }

  prove every plan: Plan {
    if plan.works(amounts, goal.ranges, goal.allowed) and plan.trios.size >= goal.trios {
      can_share(set, board, amounts, queue, goal.allowed)
    }
  } by {
    spec rival = Shares {
      all: range_list(0, queue.size).map(place => share_at(place, plan, replacements, full_sets)),
    }

    sharing.plan_gives_shares(
      rival.all, plan, replacements, full_sets, goal.ranges, amounts, queue, goal.allowed,
    )
    prove sharing.are_shares(rival.all, amounts, queue, goal.allowed)
      and fairness.serves(rival.all, set, board)
  }
}

spec fn share_at(place: Int, plan: Plan, replacements: [Int], full_sets: [Int]) -> List<Int> {
  if replacements.find(place) is some(i) { return [plan.singles.get(i) else 0] }
  if full_sets.find(place) is some(i) { plan.trios.get(i) else [] } else { [] }
}

// ## Which weights have to be tried

// Each blade has a counterpart among `others`, which matches all that it does.
proof fn counterparts_do_as_well(goal: Goal, amounts: [Kg], others: [Kg], moved: [Int]) {
  require moved.size == amounts.size
    and moved.all_distinct(at => at)
    and every at in moved { 0 <= at < others.size }
  require every i in 0..amounts.size {
    every j in 0..amounts.size {
      if amounts[i] - amounts[j] <= goal.allowed {
        others[moved[i]] - others[moved[j]] <= goal.allowed
      }
    }
  }

  require every i in 0..amounts.size {
    every range in goal.ranges {
      if range.low <= amounts[i] <= range.high { range.low <= others[moved[i]] <= range.high }
    }
  }

  claim if can_meet(amounts, goal.ranges, goal.trios, goal.allowed) {
    can_meet(others, goal.ranges, goal.trios, goal.allowed)
  }

  prove every plan: Plan {
    if plan.works(amounts, goal.ranges, goal.allowed) and plan.trios.size >= goal.trios {
      can_meet(others, goal.ranges, goal.trios, goal.allowed)
    }
  } by {
    spec same = Plan {
      singles: plan.singles.map(at => moved.get(at) else 0),
      trios: plan.trios.map(trio => trio.map(at => moved.get(at) else 0)),
    }

    prove same.works(others, goal.ranges, goal.allowed)
  }
}

proof fn goes_anywhere(goal: Goal, sorted: [Kg], extra: Kg, at: Int, stock: [Kg]) {
  require 0 <= at <= sorted.size and stock == sorted[..at] + [extra] + sorted[at..]
  claim goal.would_be_met(sorted, extra) == can_meet(stock, goal.ranges, goal.trios, goal.allowed)

  spec all = range_list(0, stock.size)
  spec into = all.map(i => if i == sorted.size { at } else if i < at { i } else { i + 1 })
  spec back = all.map(i => if i == at { sorted.size } else if i < at { i } else { i - 1 })
  prove every i in 0..stock.size {
    stock[into[i]] == (sorted + [extra])[i] and (sorted + [extra])[back[i]] == stock[i]
  }

  counterparts_do_as_well(goal, sorted + [extra], stock, into)
  counterparts_do_as_well(goal, stock, sorted + [extra], back)
}

spec fn Goal.has_edges(self, sorted: [Kg], edges: [Kg]) -> Bool {
  (every weight in sorted {
    edges.has(weight - @allowed) and edges.has(weight + @allowed + 0.1)
  }) and every range in @ranges { edges.has(range.low) and edges.has(range.high + 0.1) }
}

proof fn is_same_between_edges(goal: Goal, sorted: [Kg], edges: [Kg], low: Kg, high: Kg) {
  require goal.has_edges(sorted, edges)
    and low <= high
    and every edge in edges { edge <= low or edge > high }
  claim goal.would_be_met(sorted, low) == goal.would_be_met(sorted, high)

  counterparts_do_as_well(goal, sorted + [low], sorted + [high], range_list(0, sorted.size + 1))
  counterparts_do_as_well(goal, sorted + [high], sorted + [low], range_list(0, sorted.size + 1))
}

proof fn only_helps_between_edges(goal: Goal, sorted: [Kg], edges: [Kg], extra: Kg) {
  require goal.has_edges(sorted, edges) and is_ascending(edges) and goal.would_be_met(sorted, extra)
  require not can_meet(sorted, goal.ranges, goal.trios, goal.allowed)
  claim not edges.is_empty() and edges[0] <= extra < edges[edges.size - 1]

  if edges.is_empty() or extra < edges[0] or extra >= edges[edges.size - 1] {
    prove every weight in sorted {
      weight - extra > goal.allowed or extra - weight > goal.allowed
    }

    prove every range in goal.ranges { extra < range.low or extra > range.high }
    prove every plan: Plan {
      if plan.works(sorted + [extra], goal.ranges, goal.allowed) {
        plan.works(sorted, goal.ranges, goal.allowed)
      }
    }
  }
}
