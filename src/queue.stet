// One model's stock and waiting sets, as the matching takes them. Proposals are never saved, so
// they can't go stale.
import ../share/rotors { Pair, Weighed, completes }
import ../share/weights { Spread }
import ./matching
import ./state { BladeSet, SetKey, State }

// `keys` and `pairs` have an item for each waiting set, from the oldest.
pub data Queue { stock: List<Weighed>, keys: List<SetKey>, pairs: List<Pair?>, allowed: Spread }

pub fn Queue.new(db: State, model_id: Str) -> Queue {
  claim db.models.row(model_id)?.spread == result.allowed and result.pairs.size == result.keys.size
  claim every i in 0..result.keys.size {
    db.sets.row(result.keys[i]) is some(set) and identical(set.pair, result.pairs[i])
  }

  in_stock = db.blades.all_with_key(it => it.in_stock, model_id)
  waiting = db.sets.all_with_key(it => it.waiting, model_id).to_list()
  Queue {
    stock: in_stock.map(row => Weighed { serial: row.key(), weight: row.value().weight }),
    keys: waiting.map(((key, _)) => key),
    pairs: waiting.map(((_, set)) => set.pair),
    allowed: db.model(model_id).spread,
  }
}

// `set` is the waiting set that's saved under `key`.
pub fn proposal_for(db: State, key: SetKey, set: BladeSet) -> List<Weighed>? {
  require db.sets.get(key) == set
  claim if result is some(blades) {
    db.models.row(set.model_id) is some(model) and completes(set.pair, blades, model.spread)
  }

  Queue { stock, keys, pairs, allowed } = Queue(db, set.model_id)
  place = try keys.find(key)
  proposals = matching.propose(stock, pairs, allowed)
  if proposals[place].is_empty() { none } else { proposals[place] }
}

// The sets that have a proposal, from the oldest.
fn Queue.proposals(self) -> Map<SetKey, List<Weighed>> {
  var found = Map<SetKey, List<Weighed>>()
  for i, blades in matching.propose(@stock, @pairs, @allowed) {
    if not blades.is_empty() { found[@keys[i]] = blades }
  }

  found
}

// The order numbers of the sets that have a proposal now, and had none in `earlier`.
pub fn Queue.completed_since(self, earlier: Queue) -> List<Int> {
  proved require @keys.size == @pairs.size and earlier.keys.size == earlier.pairs.size
  claim never panics
  claim terminates

  had_one = earlier.proposals()
  @proposals().keys().filter(key => not had_one.has(key)).map(key => key.0)
}
