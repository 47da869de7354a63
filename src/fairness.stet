// What a board has to be like, in the words of NOTES.md. These are only for claims, and share no
// code with the matching.
//
// A `board` has the blades for each set of a queue, which are none if it has to wait.
import ../share/rotors { Pair, Weighed }
import ../share/weights { Kg }

pub spec fn is_fair(board: [List<Weighed>], stock: [Weighed], queue: [Pair?], allowed: Kg) -> Bool {
  opaque

  is_possible(board, stock, queue, allowed)
    and puts_oldest_first(board, stock, queue, allowed)
    and has_no_closer_spares(board, stock, queue)
    and has_no_crossed_sets(board, queue)
}

// Rules 1 and 2: each set has nothing or a matched rotor from stock, and no blade is given twice.
pub spec fn is_possible(
  board: [List<Weighed>],
  stock: [Weighed],
  queue: [Pair?],
  allowed: Kg,
) -> Bool {
  board.size == queue.size
    and (every set, own in board {
      own.is_empty() or (is_whole(queue[set], own) and spread(queue[set], own) <= allowed)
    })
    and (every own in board {
      every blade in own { stock.has(blade) }
    })
    and every set, own in board {
      every other, theirs in board {
        every blade in own { set == other or not has_serial(theirs, blade) }
      }
    }
}

// Rule 3: a set only waits if it can't be filled along with the older sets that have a proposal.
pub spec fn puts_oldest_first(
  board: [List<Weighed>],
  stock: [Weighed],
  queue: [Pair?],
  allowed: Kg,
) -> Bool {
  every set, own in board {
    not own.is_empty() or not can_fill(set, board, stock, queue, allowed)
  }
}

// Any other way to give out the blades, whether or not the matching would think of it.
pub spec data Rival { board: List<List<Weighed>> }

pub spec fn can_fill(
  set: Int,
  board: [List<Weighed>],
  stock: [Weighed],
  queue: [Pair?],
  allowed: Kg,
) -> Bool {
  opaque

  any rival: Rival {
    is_possible(rival.board, stock, queue, allowed) and serves(rival.board, set, board)
  }
}

// `rival` has blades for this set, and for each older one that has some on `board`.
pub spec fn serves<A: Exact, B: Exact>(rival: [List<A>], set: Int, board: [List<B>]) -> Bool {
  0 <= set < rival.size
    and rival.size == board.size
    and not rival[set].is_empty()
    and every older in 0..set { board[older].is_empty() or not rival[older].is_empty() }
}

// Rule 4: no choice from a set's own blades and the spare ones is closer, or as close and lighter.
pub spec fn has_no_closer_spares(board: [List<Weighed>], stock: [Weighed], queue: [Pair?]) -> Bool {
  require board.size == queue.size

  every set, own in board {
    every choice: List<Weighed> {
      if is_whole(queue[set], own)
          and is_whole(queue[set], choice)
          and is_free_for(set, choice, board, stock) {
        is_as_good(queue[set], own, choice)
      }
    }
  }
}

// Rule 4 again: no two sets would both be closer for exchanging one blade for one.
pub spec fn has_no_crossed_sets(board: [List<Weighed>], queue: [Pair?]) -> Bool {
  require board.size == queue.size

  every set, own in board {
    every other, others in board {
      every ours in own {
        every theirs in others {
          set == other
            or not gains(queue[set], own, ours, theirs)
            or not gains(queue[other], others, theirs, ours)
        }
      }
    }
  }
}

pub spec fn has_distinct_serials(blades: [Weighed]) -> Bool {
  blades.all_distinct(blade => blade.serial)
}

pub spec fn has_serial(blades: [Weighed], blade: Weighed) -> Bool {
  any other in blades { other.serial == blade.serial }
}

// These are one blade for a pair in service, or else three different ones.
pub spec fn is_whole(pair: Pair?, blades: [Weighed]) -> Bool {
  blades.size == (if pair is none { 3 } else { 1 }) and has_distinct_serials(blades)
}

// Each of these blades is in stock, and no other set has it.
pub spec fn is_free_for(
  set: Int,
  choice: [Weighed],
  board: [List<Weighed>],
  stock: [Weighed],
) -> Bool {
  every blade in choice {
    stock.has(blade) and every other, theirs in board { other == set or not theirs.has(blade) }
  }
}

pub spec fn spread(pair: Pair?, blades: [Weighed]) -> Kg {
  match (pair, blades) {
    (some(kept), [new]) => span(kept.first, kept.second, new.weight)
    (none, [a, b, c]) => span(a.weight, b.weight, c.weight)
    else => 0
  }
}

spec fn span(a: Kg, b: Kg, c: Kg) -> Kg { max(a, max(b, c)) - min(a, min(b, c)) }

pub spec fn total(blades: [Weighed]) -> Int { blades.sum(blade => blade.weight.units) }

pub spec fn is_as_good(pair: Pair?, own: [Weighed], choice: [Weighed]) -> Bool {
  (spread(pair, own), total(own)) <= (spread(pair, choice), total(choice))
}

pub spec fn gains(pair: Pair?, own: [Weighed], given: Weighed, taken: Weighed) -> Bool {
  spread(pair, own.map(blade => if blade == given { taken } else { blade })) < spread(pair, own)
}

// ## The harm that the rules are to prevent

// Blades that would let a set be filled aren't made in vain: that set or an older one gets a
// proposal that it didn't have.
pub proof fn what_would_fill_a_set_completes_one(
  set: Int,
  before: [List<Weighed>],
  after: [List<Weighed>],
  stock: [Weighed],
  queue: [Pair?],
  allowed: Kg,
) {
  require 0 <= set < before.size
    and before[set].is_empty()
    and can_fill(set, before, stock, queue, allowed)
  require is_fair(after, stock, queue, allowed) and before.size == after.size
  claim any place in 0..=set { before[place].is_empty() and not after[place].is_empty() }

  prove after[set].is_empty() == false or not can_fill(set, after, stock, queue, allowed)
}

// Staff may confirm one set or several, in any order, since that changes for no other set whether
// it has a proposal. `rest` has the places of all the sets that aren't confirmed.
pub proof fn confirming_costs_no_other_set(
  rest: [Int],
  before: [List<Weighed>],
  after: [List<Weighed>],
  stock: [Weighed],
  left: [Weighed],
  queue: [Pair?],
  allowed: Kg,
) {
  require is_fair(before, stock, queue, allowed) and has_distinct_serials(stock)
  require before.size == queue.size and every set in rest { 0 <= set < queue.size }
  require every j in 0..rest.size {
    every i in 0..j { rest[i] < rest[j] }
  }

  require every set, own in before { rest.has(set) or not own.is_empty() }
  require every blade: Weighed {
    left.has(blade)
      == (stock.has(blade) and every set, own in before { rest.has(set) or not own.has(blade) })
  }

  require is_fair(after, left, rest.map(set => queue[set]), allowed)
  claim after.size == rest.size
  claim every place, set in rest { after[place].is_empty() == before[set].is_empty() }

  spec (others, line) = (rest.map(set => before[set]), rest.map(set => queue[set]))
  prove is_possible(before, stock, queue, allowed) and is_possible(after, left, line, allowed)
  prove every blade in left {
    stock.has(blade) and every set, own in before { rest.has(set) or not has_serial(own, blade) }
  }

  // The other sets could keep what they had. And what they get now, they could have had before.
  spec kept = Rival { board: others }
  spec earlier = Rival {
    board: range_list(0, before.size)
      .map(set => if rest.find(set) is some(place) { after[place] } else { before[set] }),
  }

  prove every place, set in rest { earlier.board[set] == after[place] }
  prove is_possible(kept.board, left, line, allowed)
  prove is_possible(earlier.board, stock, queue, allowed)
  prove every place in 0..after.size {
    if every older in 0..place { after[older].is_empty() == others[older].is_empty() } {
      after[place].is_empty() == others[place].is_empty()
    }
  } by {
    prove others[place].is_empty() or serves(kept.board, place, after)
    prove others[place].is_empty() or can_fill(place, after, left, line, allowed)
    prove after[place].is_empty() or serves(earlier.board, rest[place], before)
    prove after[place].is_empty() or can_fill(rest[place], before, stock, queue, allowed)
  }

  prove every count in 0..=after.size {
    every place in 0..count { after[place].is_empty() == others[place].is_empty() }
  }
}
