// What the store's rules mean, with a part for each subject. `State.rules` and `State.invariants`,
// in state.stet, apply them to every change.
//
// A rule's function runs before a change is saved, and starts from the rows that the change has
// touched. The exception is `inviters_are_still_admins`, which reads every open invitation. What's
// under "What the claims mean" never runs, and so can speak of all the rows.
part rules/invitations, rules/buyers, rules/orders, rules/shipments, rules/line, rules/blades
part proofs/rules

import server/members { Members }
import ../share/rotors { Weighed, completes }
import ../share/seen_sets { SeenSet }
import ./fairness { is_fair }
import ./queue { Queue }
import ./roles { Role }
import ./sets { differ_only_in }
import ./state { BladeSet, Model, SetKey, SetTable, ShipmentKey, State, first_order_number }

// `State.rules` proves that each change keeps these true, so they hold in any yard that began
// empty.
pub proof fn a_new_yard_is_sound() {
  claim every_set_owns_its_blades(State {})
    and is_numbered(State {})
    and shipments_have_no_gaps(State {})
}
