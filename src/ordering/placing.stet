// Placing an order for full sets, or for one replacement.
part of ordering

pub type SetCount = Int where 1 <= it <= 50, "Order from 1 to 50 sets."
pub data Delivery { site: SiteName, note: OrderNote = "" }

// Returns the order's number.
export mutation order_sets(
  user: User,
  edit db: State,
  now: Now,
  model_id: Text,
  count: SetCount,
  delivery: Delivery,
) -> Int {
  claim if succeeds { result == first_order_number + (old db).orders.size() }

  _ = access.model(db, model_id)
  number = open_order(edit db, user, now, count, delivery)
  spec earlier = db.sets
  for position in 1..count + 1 {
    invariant only_adds(number, earlier, db.sets)

    db.sets.insert((number, position), BladeSet { model_id, pair: none })
  }

  number
}

export mutation order_replacement(
  user: User,
  edit db: State,
  now: Now,
  model_id: Text,
  pair: Pair,
  delivery: Delivery,
) -> Int {
  claim if succeeds { result == first_order_number + (old db).orders.size() }

  check_pair(access.model(db, model_id), pair)
  number = open_order(edit db, user, now, 1, delivery)
  db.sets.insert((number, 1), BladeSet { model_id, pair })
  number
}

fn open_order(edit db: State, user: User, now: Moment, count: SetCount, delivery: Delivery) -> Int {
  claim if succeeds {
    result == first_order_number + (old db).orders.size()
      and db.orders.size() == (old db).orders.size() + 1
  }

  waiting = sets_waiting(db, user.id)
  if waiting > max_waiting_sets - count {
    fail calls.invalid(
      "You can have {max_waiting_sets} sets waiting at a time, and you already have {waiting}."
    )
  }

  number = first_order_number + db.orders.size()
  order = Order { site: delivery.site, note: delivery.note, placed_at: now }
  db.orders.insert(number, Private(user.id, order))
  number
}

// This shows the prover that the loop which orders sets keeps the store's rules.
spec fn only_adds(number: Int, before: SetTable, after: SetTable) -> Bool {
  every key: SetKey {
    identical(before.row(key), after.row(key))
      or (key.0 == number and before.row(key) is none and after.row(key)?.stage == :waiting)
  }
}
