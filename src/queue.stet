// One model's stock and waiting sets, as the matching takes them. Proposals are never saved, so
// they can't go stale.
import ../share/rotors { Pair, Weighed }
import ../share/weights { Spread }
import ./matching
import ./state { SetKey, State }

// `keys` and `pairs` have an item for each waiting set, from the oldest.
pub data Queue { stock: List<Weighed>, keys: List<SetKey>, pairs: List<Pair?>, allowed: Spread }

pub fn Queue.new(db: State, model_id: Str) -> Queue {
  in_stock = db.blades.all_with_key(it => it.in_stock, model_id)
  waiting = db.sets.all_with_key(it => it.waiting, model_id).to_list()
  Queue {
    stock: in_stock.map(row => Weighed { serial: row.key(), weight: row.value().weight }),
    keys: waiting.map(((key, _)) => key),
    pairs: waiting.map(((_, set)) => set.pair),
    allowed: db.model(model_id).spread,
  }
}

// The sets that have a proposal, from the oldest.
pub fn Queue.proposals(self) -> Map<SetKey, List<Weighed>> {
  var found = Map<SetKey, List<Weighed>>()
  for i, blades in matching.propose(@stock, @pairs, @allowed) {
    if not blades.is_empty() { found[@keys[i]] = blades }
  }

  found
}

// The order numbers of the sets that have a proposal now, and had none in `earlier`.
pub fn Queue.completed_since(self, earlier: Queue) -> List<Int> {
  had_one = earlier.proposals()
  @proposals().keys().filter(key => not had_one.has(key)).map(key => key.0)
}
