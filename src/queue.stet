// One model's stock and waiting sets, as the matching takes them. Proposals are never saved, so
// they can't go stale.
import ../share/rotors { Pair, Weighed, completes }
import ../share/seen_sets { SeenSet }
import ../share/weights { Spread, Weight }
import ./fairness { has_distinct_serials, is_fair }
import ./matching
import ./state { BladeSet, Place, SetKey, State }

// `keys` and `pairs` have an item for each waiting set, from the oldest.
pub data Queue { stock: List<Weighed>, keys: List<SetKey>, pairs: List<Pair?>, allowed: Spread }

pub fn Queue.new(db: State, model_id: Str) -> Queue {
  claim result.is_current(db, model_id) and has_distinct_serials(result.stock)

  waiting = waiting_sets(db, model_id)
  Queue {
    stock: stock_of(db, model_id),
    keys: waiting.map(((key, _)) => key),
    pairs: waiting.map(((_, set)) => set.pair),
    allowed: db.model(model_id).spread,
  }
}

fn stock_of(db: State, model_id: Str) -> List<Weighed> {
  claim is_stock_of(result, db, model_id)

  rows = db.blades.all_with_key(it => it.in_stock, model_id).to_list()
  rows.map(((serial, blade)) => Weighed { serial, weight: blade.weight })
}

fn waiting_sets(db: State, model_id: Str) -> List<(SetKey, BladeSet)> {
  claim is_line_for(result.map(((key, _)) => key), db, model_id)
  claim every (key, set) in result { identical(db.sets.row(key), some(set)) }

  line_for(db, model_id).map(key => (key, db.sets.get(key) else panic("it's in the line")))
}

pub fn line_for(db: State, model_id: Str) -> List<SetKey> {
  claim is_line_for(result, db, model_id)

  keys = db.sets.all_with_key(it => it.waiting, model_id).keys()
  placed = keys.map(key => (place_of(db, key), key))
  prove placed.all_distinct(it => it)
  in_order = placed.sorted()
  prove every (place, key) in in_order { db.sets.row(key) is some(set) and set.place(key) == place }
  prove every j in 0..in_order.size {
    every i in 0..j { in_order[i] < in_order[j] }
  }

  line = in_order.map(((_, key)) => key)
  prove every key in keys { line.has(key) }
  prove every key in line { keys.has(key) }
  line
}

// This doesn't copy the set, since an order's screen asks it of the whole line.
fn place_of(db: State, key: SetKey) -> Place {
  claim db.sets.row(key) is some(set) and result == set.place(key)

  db.sets.read(key, set => set.place(key)) else panic("no set is removed")
}

// What the board proposes now for these sets, leaving out any that has no proposal. It's worked out
// just once, since reserving one set can change the blades that are proposed for the next.
pub fn proposals_for(db: State, model_id: Str, keys: [SetKey]) -> List<SeenSet> {
  claim are_fair_shares(db, model_id, result)
  claim every one in result {
    keys.has(one.key()) and fills_a_waiting_set(db, model_id, one)
  }

  waiting = Queue(db, model_id)
  board = matching.propose(waiting.stock, waiting.pairs, waiting.allowed)
  keys.filter_map(key => waiting.share_of(key, board))
}

fn Queue.share_of(self, key: SetKey, board: [List<Weighed>]) -> SeenSet? {
  place = try @keys.find(key)
  if board[place].is_empty() { none } else { SeenSet(key, @pairs[place], board[place]) }
}

// The sets that have a proposal, from the oldest.
fn Queue.proposals(self) -> Map<SetKey, List<Weighed>> {
  proved require has_distinct_serials(@stock)

  var found = Map<SetKey, List<Weighed>>()
  for i, blades in matching.propose(@stock, @pairs, @allowed) {
    if not blades.is_empty() { found[@keys[i]] = blades }
  }

  found
}

// The order numbers of the sets that have a proposal now, and had none in `earlier`.
pub fn Queue.completed_since(self, earlier: Queue) -> List<Int> {
  proved require @keys.size == @pairs.size and earlier.keys.size == earlier.pairs.size
  proved require has_distinct_serials(@stock) and has_distinct_serials(earlier.stock)
  claim never panics
  claim terminates

  had_one = earlier.proposals()
  @proposals().keys().filter(key => not had_one.has(key)).map(key => key.0)
}

// ## What the claims mean

// The set is waiting for this model with this pair, and these blades make it a matched rotor.
pub spec fn fills_a_waiting_set(db: State, model_id: Str, seen: SeenSet) -> Bool {
  db.sets.row(seen.key()) is some(set)
    and set.stage is :waiting
    and set.model_id == model_id
    and set.pair == seen.pair
    and db.models.row(model_id) is some(model)
    and completes(set.pair, seen.blades, model.spread)
}

// One board for the model's whole stock and line follows the rules, and gives each of these sets
// its blades.
pub spec fn are_fair_shares(db: State, model_id: Str, seen: [SeenSet]) -> Bool {
  any waiting: Queue {
    any board: List<List<Weighed>> { waiting.shares_fairly(board, db, model_id, seen) }
  }
}

pub spec fn Queue.shares_fairly(
  self,
  board: [List<Weighed>],
  db: State,
  model_id: Str,
  seen: [SeenSet],
) -> Bool {
  @is_current(db, model_id) and is_fair(board, @stock, @pairs, @allowed) and every one in seen {
    any place, own in board { @keys.get(place) == one.key() and own == one.blades }
  }
}

// It has the model's whole stock and whole line, with the weights and the spread that are saved.
pub spec fn Queue.is_current(self, db: State, model_id: Str) -> Bool {
  is_stock_of(@stock, db, model_id)
    and is_line_for(@keys, db, model_id)
    and db.models.row(model_id)?.spread == @allowed
    and @pairs.size == @keys.size
    and every i, key in @keys {
      db.sets.row(key) is some(set) and identical(set.pair, @pairs[i])
    }
}

// It has each of the model's blades that's in stock, once, and no other.
pub spec fn is_stock_of(stock: [Weighed], db: State, model_id: Str) -> Bool {
  opaque

  claim if result { has_distinct_serials(stock) }

  has_distinct_serials(stock)
    and (every listed in stock {
      weight_in_stock(db, model_id, listed.serial) == listed.weight
    })
    and every serial: Text {
      if weight_in_stock(db, model_id, serial) is some(weight) {
        stock.has(Weighed { serial, weight })
      }
    }
}

spec fn weight_in_stock(db: State, model_id: Str, serial: Str) -> Weight? {
  blade = db.blades.row(serial) else return none
  if blade.model_id == model_id and blade.status is :in_stock { blade.weight } else { none }
}

// It has each set that's waiting for the model, from the oldest, and no other.
pub spec fn is_line_for(keys: [SetKey], db: State, model_id: Str) -> Bool {
  opaque

  (every j in 0..keys.size {
    every i in 0..j { is_older(db, keys[i], keys[j]) }
  })
    and every key: SetKey {
      keys.has(key)
        == (db.sets.row(key) is some(set) and set.model_id == model_id and set.stage is :waiting)
    }
}

// No two sets are given the same place, but a proof starts from any rows, so the keys break a tie.
pub spec fn is_older(db: State, one: SetKey, another: SetKey) -> Bool {
  db.sets.row(one) is some(first)
    and db.sets.row(another) is some(second)
    and (first.place(one), one) < (second.place(another), another)
}

pub proof fn stock_can_be_reordered(
  stock: [Weighed],
  reordered: [Weighed],
  db: State,
  model_id: Str,
) {
  require is_stock_of(stock, db, model_id) and is_permutation(reordered, stock)
  claim is_stock_of(reordered, db, model_id)
}
