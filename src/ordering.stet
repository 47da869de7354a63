// Placing an order, adding to it, and changing it while it waits.
import calls { Edit, Seen }
import server/backend { Now, Tx, User }
import server/private_rows { Private }
import ../share/rotors { Pair }
import ../share/weights { kg }
import ./access
import ./history
import ./models
import ./queue
import ./state {
  BladeSet, Model, Order, OrderNote, SetKey, SetTable, SiteName, State, first_order_number,
}

pub type SetCount = Int where 1 <= it <= 50, "Order from 1 to 50 sets."
pub type AddedCount = Int where it >= 1, "Enter a whole number, 1 or more."
pub data Delivery { site: SiteName, note: OrderNote = "" }

const max_sets_in_order = 50

// Anyone can join, so one account mustn't be able to swamp the queue.
const max_waiting_sets = 200

// Each correction is kept in the order's history, so a buyer mustn't be able to add them for ever.
const max_corrections = 10
const ask_the_yard = "Ask the yard, or cancel and order again."

// Returns the order's number.
export mutation order_sets(
  user: User,
  edit db: State,
  now: Now,
  model_id: Text,
  count: SetCount,
  delivery: Delivery,
) -> Int {
  claim if succeeds { result == first_order_number + (old db).orders.size() }

  _ = access.model(db, model_id)
  number = open_order(edit db, user, now, count, delivery)
  spec earlier = db.sets
  for position in 1..count + 1 {
    invariant only_adds(number, earlier, db.sets)

    db.sets.insert((number, position), BladeSet { model_id, pair: none })
  }

  number
}

export mutation order_replacement(
  user: User,
  edit db: State,
  now: Now,
  model_id: Text,
  pair: Pair,
  delivery: Delivery,
) -> Int {
  claim if succeeds { result == first_order_number + (old db).orders.size() }

  check_pair(access.model(db, model_id), pair)
  number = open_order(edit db, user, now, 1, delivery)
  db.sets.insert((number, 1), BladeSet { model_id, pair })
  number
}

// Adds all of the sets or none. `last_seen` is the position of the order's last set when the form
// was opened. They join the back of the line, or an old order could be used to jump it.
export mutation add_sets(
  user: User,
  edit db: State,
  now: Now,
  number: Int,
  last_seen: Int,
  count: AddedCount,
) {
  // It gains just the sets that were asked for, and no other set changes.
  claim if succeeds {
    every key: SetKey {
      if key.0 == number and last_seen < key.1 <= last_seen + count {
        (old db).sets.row(key) is none
          and db.sets.row(key) is some(set)
          and set.stage is :waiting
          and set.pair is none
          and set.model_id == (old db).sets.row((number, last_seen))?.model_id
      } else {
        identical(db.sets.row(key), (old db).sets.row(key))
      }
    }
  }

  claim if succeeds {
    identical(db.shipments, (old db).shipments) and identical(db.blades, (old db).blades)
  }

  // It was an unfinished order for full sets, and had gained none since the form was opened.
  claim if succeeds {
    every position: Int {
      if (old db).sets.row((number, position)) is some(set) {
        position <= last_seen and set.pair is none
      }
    }
  }

  claim if succeeds {
    any position: Int {
      (old db).sets.row((number, position))?.stage is some(:waiting | :reserved)
    }
  }

  // The limit on waiting sets is that of the order's buyer.
  claim if succeeds {
    (old db).orders.row(number) is some(order) and sets_waiting(old db, order.owner) + count <= 200
  }

  // The harm: nobody who was already in line finds one of these sets ahead of theirs.
  claim if succeeds {
    every earlier: SetKey {
      every position in last_seen + 1..=last_seen + count {
        (old db).sets.row(earlier) is none or queue.is_older(db, earlier, (number, position))
      }
    }
  }

  whole = access.whole_order(db, user, number)
  ((_, last), newest) = whole.sets.last() else panic("an order has a set")
  if last != whole.sets.size { panic("an order's sets are numbered from 1") }
  if last != last_seen {
    fail calls.invalid(
      "This order has gained sets since you opened this form, so nothing was added. Close the form and check the order."
    )
  }

  if obstacle_to_adding(whole.sets) is some(obstacle) { fail calls.invalid(obstacle) }
  check_room(
    count,
    max_sets_in_order - last,
    max_waiting_sets - sets_waiting(db, whole.owned.buyer_id),
  )

  back = db.last_place() else panic("this order has a set")
  positions = List.filled_by(count, i => last + 1 + i)
  spec before = db.sets
  for i, position in positions {
    invariant every key: SetKey {
      if key.0 == number and last < key.1 <= last + i {
        before.row(key) is none
          and db.sets.row(key) is some(set)
          and set.added_place == (back.0, back.1 + key.1 - last)
          and set.stage is :waiting
          and set.pair is none
          and set.model_id == newest.model_id
          and set.corrected_from is none
      } else {
        identical(db.sets.row(key), before.row(key))
      }
    }

    added_place = (back.0, back.1 + 1 + i)
    db.sets.insert((number, position), BladeSet {
      model_id: newest.model_id,
      pair: none,
      added_place,
    })
  }

  history.record(edit db, user, now, number, :added(positions))
}

// Why nothing can be added to the order that has these sets, or none if something can.
pub fn obstacle_to_adding(sets: [(SetKey, BladeSet)]) -> Text? {
  if sets.any(((_, set)) => set.pair is not none) { return "Sets can't be added to a replacement." }
  if sets.all(((_, set)) => set.stage is :shipped | :canceled) {
    return "All of this order's sets are shipped or canceled, so no more can be added."
  }

  if sets.size >= max_sets_in_order {
    return "An order can have {max_sets_in_order} sets in all, so no more can be added."
  }

  none
}

// The buyer's room can be below zero, since a released set waits again.
fn check_room(count: AddedCount, orders_room: Int, buyers_room: Int) {
  room = min(orders_room, buyers_room)
  if count <= room { return }

  limit: Text = if room == orders_room {
    "An order can have {max_sets_in_order} sets in all"
  } else {
    "A buyer can have {max_waiting_sets} sets waiting at a time"
  }

  left: Text = if room > 0 { "only {room} more" } else { "no more" }
  fail calls.invalid("{limit}, so {left} can be added.", field: "count")
}

// The order keeps its place in line.
export mutation correct_pair(
  user: User,
  edit db: State,
  now: Now,
  number: Int,
  change: Edit<Pair>,
) -> Pair {
  set = access.waiting_set(db, user, (number, 1))
  saved = set.pair else fail calls.invalid("That order isn't for a replacement.")
  pair = change.over(saved)
  if pair == saved { return pair }
  model = db.model(set.model_id)
  check_pair(model, pair)
  if access.is_staff(user) {
    db.sets.put((number, 1), BladeSet { ..set, pair, corrected_from: none })
    history.record(edit db, user, now, number, :pair_corrected_by_staff(pair))
  } else {
    baseline = set.baseline() else panic("it has a pair")
    check_corrections_left(access.order(db, user, number))
    check_distance(model, baseline, pair)
    db.sets.put((number, 1), BladeSet { ..set, pair, corrected_from: baseline })
    history.record(edit db, user, now, number, :pair_corrected(pair))
  }

  pair
}

fn check_corrections_left(owned: access.OwnedOrder) {
  made = owned.order.history.count(
    event => event.deed is :pair_corrected(_) and event.user_id == owned.buyer_id
  )
  if made >= max_corrections {
    fail calls.invalid("You can correct an order {max_corrections} times. {ask_the_yard}")
  }
}

fn check_distance(model: Model, baseline: Pair, pair: Pair) {
  if pair.distance_from(baseline) > model.spread {
    fail calls.invalid(
      "You can move each weight by up to {kg(model.spread)}, from {kg(baseline.first)} and {kg(baseline.second)}. {ask_the_yard}"
    )
  }
}

// Cancels all of these sets, or none if any has stopped waiting since the person looked.
export mutation cancel(user: User, edit db: State, now: Now, number: Int, positions: List<Int>) {
  claim if succeeds {
    every key: SetKey {
      is_chosen = key.0 == number and positions.has(key.1)
      identical(db.sets.row(key), canceled_if(is_chosen, (old db).sets.row(key)))
    }
  }

  if positions.is_empty() { fail calls.invalid("Choose a set to cancel.") }
  spec earlier = db.sets
  for done, position in positions {
    invariant every key: SetKey {
      is_done = key.0 == number and positions[..done].has(key.1)
      identical(db.sets.row(key), canceled_if(is_done, earlier.row(key)))
    }

    set = access.waiting_set(db, user, (number, position))
    db.sets.put((number, position), BladeSet { ..set, stage: :canceled })
  }

  history.record(edit db, user, now, number, :canceled(positions))
}

// What staff were asked about before they chose to clear an account.
pub data SeenAccount { id: Text, sets_waiting: Int }

// Cancels all of a disabled account's waiting sets.
export mutation clear_account(
  user: User,
  edit db: State,
  edit tx: Tx,
  now: Now,
  seen: Seen<SeenAccount>,
) {
  claim if succeeds {
    access.is_staff(user) and tx.members.get(seen.value.id)?.disabled == true
  }

  claim if succeeds {
    every key: SetKey {
      is_theirs = (old db).orders.row(key.0)?.owner == seen.value.id
      identical(db.sets.row(key), canceled_if(is_theirs, (old db).sets.row(key)))
    }
  }

  id = seen.value.id
  numbers = access.orders_to_clear(db, tx, user, id)
  seen.check_unchanged(
    SeenAccount { id, sets_waiting: numbers.sum(number => waiting_positions(db, number).size) },
    "The number of waiting sets has changed, so nothing was canceled. Check it and try again.",
  )

  spec earlier = db.sets
  for done, number in numbers {
    invariant every key: SetKey {
      identical(db.sets.row(key), canceled_if(numbers[..done].has(key.0), earlier.row(key)))
    }

    positions = waiting_positions(db, number)
    if not positions.is_empty() { cancel(user, edit db, now, number, positions) }
  }
}

fn waiting_positions(db: State, number: Int) -> List<Int> {
  db.sets_of(number).filter(((_, set)) => set.stage is :waiting).map(((key, _)) => key.1)
}

fn open_order(edit db: State, user: User, now: Moment, count: SetCount, delivery: Delivery) -> Int {
  claim if succeeds {
    result == first_order_number + (old db).orders.size()
      and db.orders.size() == (old db).orders.size() + 1
  }

  waiting = sets_waiting(db, user.id)
  if waiting > max_waiting_sets - count {
    fail calls.invalid(
      "You can have {max_waiting_sets} sets waiting at a time, and you already have {waiting}."
    )
  }

  number = first_order_number + db.orders.size()
  order = Order { site: delivery.site, note: delivery.note, placed_at: now }
  db.orders.insert(number, Private(user.id, order))
  number
}

pub fn sets_waiting(db: State, buyer_id: Str) -> Int {
  access.order_numbers_of(db, buyer_id)
    .sum(number => db.sets_of(number).count(((_, set)) => set.stage is :waiting))
}

fn check_pair(model: Model, pair: Pair) {
  // The forms show a range for just the pairs that can be ordered.
  claim succeeds == (pair.promised_range(model.nominal, model.spread) is not none)

  if models.weight_problem(model, pair.first) is some(problem) {
    fail calls.invalid(problem, field: "first")
  }

  if models.weight_problem(model, pair.second) is some(problem) {
    fail calls.invalid(problem, field: "second")
  }

  if pair.third_blade(model.spread) is none {
    fail calls.invalid(
      "Those blades are {kg(pair.difference())} apart, and a {model.name} rotor allows {kg(model.spread)}, so no third blade could match them."
    )
  }
}

// This shows the prover that the loop which orders sets keeps the store's rules.
spec fn only_adds(number: Int, before: SetTable, after: SetTable) -> Bool {
  every key: SetKey {
    identical(before.row(key), after.row(key))
      or (key.0 == number and before.row(key) is none and after.row(key)?.stage == :waiting)
  }
}

// What becomes of a row: a chosen set is canceled if it's waiting, and any other stays as it is.
spec fn canceled_if(is_chosen: Bool, row: BladeSet?) -> BladeSet? {
  if is_chosen and row is some(set) and set.stage is :waiting {
    BladeSet { ..set, stage: :canceled }
  } else {
    row
  }
}
