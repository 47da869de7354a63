// Proves that what a buyer is told doesn't depend on anyone else's orders. Nothing calls this code.
// Each function makes one call in two yards, and compares the replies, or else the refusals.
import calls { Edit, Seen }
import extra/data_table { Query }
import server/backend { Now, Tx, User }
import ../share/rotors { Pair }
import ../share/seen_sets { SeenSet }
import ./access
import ./board
import ./models
import ./ordering { AddedCount, Delivery, SeenAccount, SetCount }
import ./orders
import ./overview
import ./reservations
import ./roles { Role }
import ./shipments
import ./state { Consignment, SetKey, ShipmentKey, State }

// The user is a buyer, and has the same orders in both yards. Everyone else's may differ in any
// way, or be in just one of them, and so may the blades.
spec fn differ_only_for_others(user: User, one: State, another: State) -> Bool {
  user.role < Role.staff.rank()
    and identical(one.models, another.models)
    and identical(one.names, another.names)
    and (every number: Int {
      if is_theirs(user, one, number) or is_theirs(user, another, number) {
        identical(one.orders.row(number), another.orders.row(number))
      }
    })
    and (every key: SetKey {
      if is_theirs(user, one, key.0) { identical(one.sets.row(key), another.sets.row(key)) }
    })
    and every key: ShipmentKey {
      if is_theirs(user, one, key.0) {
        identical(one.shipments.row(key), another.shipments.row(key))
      }
    }
}

spec fn is_theirs(user: User, db: State, number: Int) -> Bool {
  db.orders.row(number)?.owner == user.id
}

pub type Outcome<T, E> = replied(T) | refused(E)

pub fn outcome<T, E>(call: fn() -> T fails E) -> Outcome<T, E> {
  :replied(call() catch refusal { return :refused(refusal) })
}

pub fn an_order_is_the_same(user: User, one: State, another: State, number: Int) -> ProofOnly<Bool>
    fails nothing {
  claim if differ_only_for_others(user, one, another) { result }

  first = outcome(() => orders.one(user, one, number))
  second = outcome(() => orders.one(user, another, number))
  proof if differ_only_for_others(user, one, another) and is_theirs(user, one, number) {
    has_same_sets(user, one, another, number)
  }

  proof_only(identical(first, second))
}

pub fn the_list_is_the_same(user: User, one: State, another: State, query: Query) -> ProofOnly<Bool>
    fails nothing {
  claim if differ_only_for_others(user, one, another) { result }

  first = outcome(() => orders.list(user, one, query))
  second = outcome(() => orders.list(user, another, query))
  proof if differ_only_for_others(user, one, another) {
    has_same_orders(user, one, another)
    spec numbers = access.order_numbers_of(one, user.id)
    prove every number in numbers {
      identical(
        access.find_whole_order(one, user, number),
        access.find_whole_order(another, user, number),
      )
    } by {
      has_same_sets(user, one, another, number)
    }

    map_same(
      numbers,
      number => access.find_whole_order(one, user, number),
      number => access.find_whole_order(another, user, number),
    )
  }

  proof_only(identical(first, second))
}

// So another's shipment gets the same answer as one that doesn't exist.
pub fn a_certificate_is_the_same(
  user: User,
  one: State,
  another: State,
  number: Int,
  sequence: Int,
) -> ProofOnly<Bool> fails nothing {
  claim if differ_only_for_others(user, one, another) { result }

  first = outcome(() => shipments.certificate(user, one, number, sequence))
  second = outcome(() => shipments.certificate(user, another, number, sequence))
  proof if differ_only_for_others(user, one, another) and is_theirs(user, one, number) {
    has_same_sets(user, one, another, number)
  }

  proof_only(identical(first, second))
}

pub fn an_orders_shipments_are_the_same(
  user: User,
  one: State,
  another: State,
  number: Int,
) -> ProofOnly<Bool> fails nothing {
  claim if differ_only_for_others(user, one, another) { result }

  first = outcome(() => shipments.of_order(user, one, number))
  second = outcome(() => shipments.of_order(user, another, number))
  proof if differ_only_for_others(user, one, another) and is_theirs(user, one, number) {
    has_same_sets(user, one, another, number)
    spec keys = shipments.keys_of(one, number)
    same_members_sorted(keys, shipments.keys_of(another, number), (a, b) => a < b)
    map_same(
      keys,
      key => shipments.find_certificate(one, user, key),
      key => shipments.find_certificate(another, user, key),
    )
  }

  proof_only(identical(first, second))
}

pub fn the_models_are_the_same(user: User, one: State, another: State) -> ProofOnly<Bool>
    fails nothing {
  claim if differ_only_for_others(user, one, another) { result }

  first = outcome(() => models.list(user, one))
  second = outcome(() => models.list(user, another))
  proof_only(identical(first, second))
}

// A buyer is meant to learn how many older sets are waiting, and `sets_ahead` claims to be just
// that.
pub fn a_place_in_line_is_refused_alike(
  user: User,
  one: State,
  another: State,
  number: Int,
) -> ProofOnly<Bool> fails nothing {
  claim if differ_only_for_others(user, one, another) { result }

  first = outcome(() => orders.sets_ahead(user, one, number))
  second = outcome(() => orders.sets_ahead(user, another, number))
  proof_only(is_refused_alike(first, second))
}

// Likewise, a new order's number says how many there have been, and is claimed to be just that.
pub fn ordering_sets_is_refused_alike(
  user: User,
  edit one: State,
  edit another: State,
  now: Now,
  model_id: Text,
  count: SetCount,
  delivery: Delivery,
) -> ProofOnly<Bool> fails nothing {
  claim if differ_only_for_others(user, old one, old another) { result }

  proof if differ_only_for_others(user, one, another) { has_as_many_waiting(user, one, another) }
  first = outcome(() => ordering.order_sets(user, edit one, now, model_id, count, delivery))
  second = outcome(() => ordering.order_sets(user, edit another, now, model_id, count, delivery))
  proof_only(is_refused_alike(first, second))
}

pub fn ordering_a_replacement_is_refused_alike(
  user: User,
  edit one: State,
  edit another: State,
  now: Now,
  model_id: Text,
  pair: Pair,
  delivery: Delivery,
) -> ProofOnly<Bool> fails nothing {
  claim if differ_only_for_others(user, old one, old another) { result }

  proof if differ_only_for_others(user, one, another) { has_as_many_waiting(user, one, another) }
  first = outcome(() => ordering.order_replacement(user, edit one, now, model_id, pair, delivery))
  second =
    outcome(() => ordering.order_replacement(user, edit another, now, model_id, pair, delivery))
  proof_only(is_refused_alike(first, second))
}

// So another's order gets the same answer as one that doesn't exist.
pub fn adding_sets_is_the_same(
  user: User,
  edit one: State,
  edit another: State,
  now: Now,
  number: Int,
  last_seen: Int,
  count: AddedCount,
) -> ProofOnly<Bool> fails nothing {
  claim if differ_only_for_others(user, old one, old another) { result }

  proof if differ_only_for_others(user, one, another) and is_theirs(user, one, number) {
    has_same_sets(user, one, another, number)
    has_as_many_waiting(user, one, another)
  }

  first = outcome(() => ordering.add_sets(user, edit one, now, number, last_seen, count))
  second = outcome(() => ordering.add_sets(user, edit another, now, number, last_seen, count))
  proof_only(identical(first, second))
}

pub fn correcting_is_the_same(
  user: User,
  edit one: State,
  edit another: State,
  now: Now,
  number: Int,
  change: Edit<Pair>,
) -> ProofOnly<Bool> fails nothing {
  claim if differ_only_for_others(user, old one, old another) { result }

  first = outcome(() => ordering.correct_pair(user, edit one, now, number, change))
  second = outcome(() => ordering.correct_pair(user, edit another, now, number, change))
  proof_only(identical(first, second))
}

// This leaves out canceling their own, since the proof can't compare two runs of that loop.
pub fn canceling_anothers_is_refused_alike(
  user: User,
  edit one: State,
  edit another: State,
  now: Now,
  number: Int,
  positions: List<Int>,
) -> ProofOnly<Bool> fails nothing {
  claim if differ_only_for_others(user, old one, old another)
      and not is_theirs(user, old one, number) {
    result
  }

  first = outcome(() => ordering.cancel(user, edit one, now, number, positions))
  second = outcome(() => ordering.cancel(user, edit another, now, number, positions))
  proof_only(first is :refused(_) and identical(first, second))
}

// These take a `User`, so the server doesn't keep buyers out of them. They all do that themselves.
pub fn the_staffs_calls_are_refused_alike(
  user: User,
  edit one: State,
  edit another: State,
  edit tx: Tx,
  now: Now,
  call: StaffCall,
) -> ProofOnly<Bool> fails nothing {
  claim if user.role < Role.staff.rank() { result }

  first = outcome(() => make(call, user, edit one, edit tx, now))
  second = outcome(() => make(call, user, edit another, edit tx, now))
  proof_only(first is :refused(_) and identical(first, second))
}

pub type StaffCall =
  | board(model_id: Text)
  | to_ship
  | overview
  | confirm(Seen<SeenSet>)
  | confirm_together(List<SeenSet>)
  | release(Seen<SeenSet>)
  | ship(List<SeenSet>, Consignment)
  | clear_account(Seen<SeenAccount>)

fn make(call: StaffCall, user: User, edit db: State, edit tx: Tx, now: Now) {
  claim if user.role < Role.staff.rank() {
    fails calls.CallError(refusal) and identical(refusal, access.only_for_staff())
  }

  match call {
    :board(model_id) => _ = board.for_model(user, db, model_id)
    :to_ship => _ = board.to_ship(user, db)
    :overview => _ = overview.get(user, db)
    :confirm(seen) => reservations.confirm(user, edit db, now, seen)
    :confirm_together(seen) => reservations.confirm_together(user, edit db, now, seen)
    :release(seen) => reservations.release(user, edit db, now, seen)
    :ship(seen, consignment) => _ = reservations.ship(user, edit db, now, seen, consignment)
    :clear_account(seen) => ordering.clear_account(user, edit db, edit tx, now, seen)
  }
}

spec fn is_refused_alike<T, E>(first: Outcome<T, E>, second: Outcome<T, E>) -> Bool {
  identical(first, second) or (first is :replied(_) and second is :replied(_))
}

// ## For the proofs

proof fn has_as_many_waiting(user: User, one: State, another: State) {
  require differ_only_for_others(user, one, another)
  claim ordering.sets_waiting(one, user.id) == ordering.sets_waiting(another, user.id)

  has_same_orders(user, one, another)
  prove every number in access.order_numbers_of(one, user.id) {
    identical(one.sets_of(number), another.sets_of(number))
  } by {
    has_same_sets(user, one, another, number)
  }
}

proof fn has_same_sets(user: User, one: State, another: State, number: Int) {
  require differ_only_for_others(user, one, another) and is_theirs(user, one, number)
  claim identical(one.sets_of(number), another.sets_of(number))

  spec (first, second) = (one.sets_of(number), another.sets_of(number))
  prove every row in first {
    any other in second { identical(row, other) }
  }

  prove every row in second {
    any other in first { identical(row, other) }
  }

  same_members_sorted(first, second, (a, b) => a.0 < b.0)
}

proof fn has_same_orders(user: User, one: State, another: State) {
  require differ_only_for_others(user, one, another)
  claim identical(access.order_numbers_of(one, user.id), access.order_numbers_of(another, user.id))

  same_members_sorted(
    access.order_numbers_of(one, user.id),
    access.order_numbers_of(another, user.id),
    (a, b) => a < b,
  )
}
