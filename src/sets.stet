// A set as the page shows it.
import ../share/rotors { Pair }
import ../share/weights { Spread }
import ./state { BladeSet, SetKey, Stage, State }

pub data ShownSet { number: Int, key position: Int, stage: Stage, pair: Pair?, allowed: Spread }

pub fn ShownSet.new(db: State, key: SetKey, set: BladeSet) -> ShownSet {
  ShownSet {
    number: key.0,
    position: key.1,
    stage: set.stage,
    pair: set.pair,
    allowed: db.model(set.model_id).spread,
  }
}
