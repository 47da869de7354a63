// Placing orders, and changing them while they wait. Each job is in a part of its own, and this
// file has what several of them share. A call's address has this module's name, and not its part's.
part ordering/placing, ordering/adding, ordering/correcting, ordering/canceling, ordering/clearing

import calls { Edit, Seen }
import server/backend { Now, Tx, User }
import server/private_rows { Private }
import ../share/rotors { Pair }
import ../share/weights { kg }
import ./access
import ./history
import ./models
import ./queue
import ./state {
  BladeSet, Model, Order, OrderNote, SetKey, SetTable, SiteName, State, first_order_number,
  place_after,
}

// Anyone can join, so one account mustn't be able to swamp the queue.
const max_waiting_sets = 200

// Across all of their orders and all models.
pub fn sets_waiting(db: State, buyer_id: Str) -> Int {
  access.order_numbers_of(db, buyer_id)
    .sum(number => db.sets_of(number).count(((_, set)) => set.stage is :waiting))
}

// A pair has to pass this both when it's ordered and when it's corrected.
fn check_pair(model: Model, pair: Pair) {
  // The forms show a range for just the pairs that can be ordered.
  claim succeeds == (pair.promised_range(model.nominal, model.spread) is not none)

  if models.weight_problem(model, pair.first) is some(problem) {
    fail calls.invalid(problem, field: "first")
  }

  if models.weight_problem(model, pair.second) is some(problem) {
    fail calls.invalid(problem, field: "second")
  }

  if pair.matching_range(model.spread) is none {
    fail calls.invalid(
      "Those blades are {kg(pair.difference())} apart, and a {model.name} rotor allows {kg(model.spread)}, so no third blade could match them."
    )
  }
}
