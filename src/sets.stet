// A set as the page shows it.
import ../share/rotors { Pair, Weighed }
import ../share/weights { Spread }
import ./state { BladeSet, SetKey, Stage, State }

pub data ShownSet {
  number: Int,
  key position: Int,
  stage: Stage,
  pair: Pair?,
  blades: List<Weighed>,
  allowed: Spread,
}

pub fn ShownSet.new(db: State, key: SetKey, set: BladeSet) -> ShownSet {
  ShownSet {
    number: key.0,
    position: key.1,
    stage: set.stage,
    pair: set.pair,
    blades: set.blades,
    allowed: set.shipped_within else db.model(set.model_id).spread,
  }
}

// What staff had in front of them when they chose to confirm, release or ship a set.
pub data SeenSet { number: Int, position: Int, blades: List<Weighed> }

pub fn SeenSet.new(key: SetKey, blades: [Weighed]) -> SeenSet {
  SeenSet { number: key.0, position: key.1, blades }
}

pub fn SeenSet.key(self) -> SetKey { (@number, @position) }
