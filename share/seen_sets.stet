// The page sends a set as it was shown, and the server refuses the call if it has changed since.
import ./rotors { Pair, Weighed }

// What staff had in front of them when they chose to confirm, release or ship a set.
pub data SeenSet { number: Int, position: Int, pair: Pair?, blades: List<Weighed> }

// `key` is the order's number and the set's position.
pub fn SeenSet.new(key: (Int, Int), pair: Pair?, blades: [Weighed]) -> SeenSet {
  SeenSet { number: key.0, position: key.1, pair, blades }
}

pub fn SeenSet.key(self) -> (Int, Int) { (@number, @position) }
