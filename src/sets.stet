// A set as the page shows it.
import ../share/rotors { Pair, Weighed, accepted_weights }
import ../share/seen_sets { SeenSet }
import ../share/weights { Spread, Weight }
import ./models
import ./shortfalls { Shortfall }
import ./state { BladeSet, SetKey, SetTable, Stage, State }

pub data ShownSet {
  number: Int,
  key position: Int,
  stage: Stage,
  pair: Pair?,
  blades: List<Weighed>,
  nominal: Weight,
  allowed: Spread,
  third_blade: Shortfall?,  // for a replacement, what a new blade has to weigh or why none will do
}

pub fn ShownSet.new(db: State, key: SetKey, set: BladeSet) -> ShownSet {
  model = db.model(set.model_id)
  accepted = accepted_weights(model.nominal)
  ShownSet {
    number: key.0,
    position: key.1,
    stage: set.stage,
    pair: set.pair,
    blades: set.blades,
    nominal: model.nominal,
    allowed: set.shipped_within else model.spread,
    third_blade: set.pair.map(pair => shortfalls.for_replacement(pair, model.spread, accepted)),
  }
}

// A range that a form promises is the one that the order's screen then shows, and the yard would
// accept any weight in it.
pub proof fn a_promised_range_is_kept(db: State, key: SetKey, set: BladeSet) {
  claim if db.models.row(set.model_id) is some(model)
      and set.pair?.promised_range(model.nominal, model.spread) is some(range) {
    ShownSet(db, key, set).third_blade == some(:one_more([range]))
      and models.accepts_all_of(model, range)
  }
}

pub fn positions_of(seen: [SeenSet]) -> List<Int> { seen.map(set => set.position).sorted() }

pub spec fn is_as_seen(row: BladeSet?, seen: SeenSet, stage: Stage) -> Bool {
  row is some(set) and set.stage == stage and set.pair == seen.pair and set.blades == seen.blades
}

pub spec fn differ_only_in(chosen: [SeenSet], before: SetTable, after: SetTable) -> Bool {
  every key: SetKey {
    identical(after.row(key), before.row(key)) or any one in chosen { one.key() == key }
  }
}
