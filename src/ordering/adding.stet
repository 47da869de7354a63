// Adding full sets to an order that has already been placed.
part of ordering

pub type AddedCount = Int where it >= 1, "Enter a whole number, 1 or more."

const max_sets_in_order = 50

// Adds all of the sets or none. `last_seen` is the position of the order's last set when the form
// was opened.
export mutation add_sets(
  user: User,
  edit db: State,
  now: Now,
  number: Int,
  last_seen: Int,
  count: AddedCount,
) {
  claim if succeeds { was_open_as_seen(old db, number, last_seen) }
  claim if succeeds { gains_just(count, number, last_seen, old db, db) }

  // The limit on waiting sets is that of the order's buyer.
  claim if succeeds {
    (old db).orders.row(number) is some(order) and sets_waiting(old db, order.owner) + count <= 200
  }

  // The harm: nobody who was already in line finds one of these sets ahead of theirs.
  claim if succeeds {
    every earlier: SetKey {
      every position in last_seen + 1..=last_seen + count {
        (old db).sets.row(earlier) is none or queue.is_older(db, earlier, (number, position))
      }
    }
  }

  whole = access.whole_order(db, user, number)
  ((_, last), newest) = whole.sets.last() else panic("an order has a set")
  if last != whole.sets.size { panic("an order's sets are numbered from 1") }
  check_can_add(db, whole, last_seen, count)

  positions = List.filled_by(count, i => last + 1 + i)
  join_the_back(edit db, number, positions, newest.model_id)
  history.record(edit db, user, now, number, :added(positions))
}

fn check_can_add(db: State, whole: access.WholeOrder, last_seen: Int, count: AddedCount) {
  if whole.sets.size != last_seen {
    fail calls.invalid(
      "This order has gained sets since you opened this form, so nothing was added. Close the form and check the order."
    )
  }

  if obstacle_to_adding(whole.sets) is some(obstacle) { fail calls.invalid(obstacle) }
  check_room(
    count,
    max_sets_in_order - whole.sets.size,
    max_waiting_sets - sets_waiting(db, whole.owned.buyer_id),
  )
}

// Why nothing can be added to the order that has these sets, or none if something can.
pub fn obstacle_to_adding(sets: [(SetKey, BladeSet)]) -> Text? {
  if sets.any(((_, set)) => set.pair is not none) { return "Sets can't be added to a replacement." }
  if sets.all(((_, set)) => set.stage is :shipped | :canceled) {
    return "All of this order's sets are shipped or canceled, so no more can be added."
  }

  if sets.size >= max_sets_in_order {
    return "An order can have {max_sets_in_order} sets in all, so no more can be added."
  }

  none
}

// The buyer's room can be below zero, since a released set waits again.
fn check_room(count: AddedCount, orders_room: Int, buyers_room: Int) {
  room = min(orders_room, buyers_room)
  if count <= room { return }

  limit: Text = if room == orders_room {
    "An order can have {max_sets_in_order} sets in all"
  } else {
    "A buyer can have {max_waiting_sets} sets waiting at a time"
  }

  left: Text = if room > 0 { "only {room} more" } else { "no more" }
  fail calls.invalid("{limit}, so {left} can be added.", field: "count")
}

// The sets don't take their order's place, or an old order could be used to jump the line.
fn join_the_back(edit db: State, number: Int, positions: [Int], model_id: Str) {
  back = db.last_place() else panic("this order has a set")
  var place = back
  spec before = db.sets
  for done, position in positions {
    invariant place.0 == back.0 and place >= back
    invariant every key: SetKey {
      if key.0 == number and positions[..done].has(key.1) {
        before.row(key) is none
          and db.sets.row(key) is some(set)
          and is_new_full_set(set, model_id)
          and set.corrected_from is none
          and set.added_place is some(added)
          and back < added <= place
      } else {
        identical(db.sets.row(key), before.row(key))
      }
    }

    place = place_after(place)
    db.sets.insert((number, position), BladeSet { model_id, pair: none, added_place: place })
  }
}

// ## What the claims mean

// It was an unfinished order for full sets, and had gained none since the form was opened.
spec fn was_open_as_seen(db: State, number: Int, last_seen: Int) -> Bool {
  (every position: Int {
    if db.sets.row((number, position)) is some(set) { position <= last_seen and set.pair is none }
  })
    and any position: Int {
      db.sets.row((number, position))?.stage is some(:waiting | :reserved)
    }
}

// The order gains just the sets that were asked for, and no other set, shipment or blade changes.
spec fn gains_just(count: Int, number: Int, last_seen: Int, before: State, after: State) -> Bool {
  identical(after.shipments, before.shipments)
    and identical(after.blades, before.blades)
    and every key: SetKey {
      if key.0 == number and last_seen < key.1 <= last_seen + count {
        before.sets.row(key) is none
          and after.sets.row(key) is some(set)
          and before.sets.row((number, last_seen)) is some(last)
          and is_new_full_set(set, last.model_id)
      } else {
        identical(after.sets.row(key), before.sets.row(key))
      }
    }
}

spec fn is_new_full_set(set: BladeSet, model_id: Str) -> Bool {
  set.stage is :waiting and set.pair is none and set.model_id == model_id
}
