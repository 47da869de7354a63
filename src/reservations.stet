// Staff confirm proposals, which reserves their blades, and can release the sets again.
import calls { Seen }
import server/backend { Now, User }
import ../share/rotors { Weighed }
import ../share/seen_sets { SeenSet }
import ../share/wording { naming_sets }
import ./access
import ./history
import ./queue
import ./rules
import ./sets { differ_only_in, is_as_seen, positions_of }
import ./shipments
import ./state { Blade, BladeSet, BladeStatus, BladeTable, Deed, SetTable, State }

pub type Consignment = state.Consignment

// Only the current proposal can be confirmed, so no screen and no caller can jump the queue.
export mutation confirm(user: User, edit db: State, now: Now, seen: Seen<SeenSet>) {
  // What's reserved is what they were looking at.
  claim if succeeds {
    is_as_seen(db.sets.row(seen.value.key()), seen.value, :reserved)
  }

  key = seen.value.key()
  set = access.set_for_staff(db, user, key, :waiting)
  [proposed] = queue.proposals_for(db, set.model_id, [key]) else fail calls.invalid(
    "Those blades are no longer available for this set, so nothing was reserved."
  )
  seen.check_unchanged(
    proposed,
    if set.pair == seen.value.pair {
      "Other blades are proposed now, so nothing was reserved. Check them and confirm again."
    } else {
      "The pair's weights have been corrected, so nothing was reserved. Check and confirm again."
    },
  )

  reserve(edit db, user, now, set.model_id, [proposed], :reserved(key.1))
}

// Reserves several of an order's sets with the blades that were listed for them, or else none.
export mutation confirm_together(user: User, edit db: State, now: Now, seen: List<SeenSet>) {
  // Each of them has what staff were looking at, and no other set changes.
  claim if succeeds {
    every one in seen { is_as_seen(db.sets.row(one.key()), one, :reserved) }
  }

  claim if succeeds { differ_only_in(seen, (old db).sets, db.sets) }

  model_id = access.model_of_chosen(db, user, seen)
  check_still_proposed(db, model_id, seen)
  reserve(edit db, user, now, model_id, seen, :reserved_together(positions_of(seen)))
}

// Refuses a list if the board doesn't propose some of its sets as they were seen, and names them.
fn check_still_proposed(db: State, model_id: Str, seen: [SeenSet]) {
  claim if succeeds { queue.are_fair_shares(db, model_id, seen) }
  claim if succeeds {
    every one in seen { queue.fills_a_waiting_set(db, model_id, one) }
  }

  proposed = queue.proposals_for(db, model_id, seen.map(one => one.key()))
  changed = seen.filter(one => not proposed.has(one))
  if not changed.is_empty() {
    fail calls.invalid(
      "What's proposed for {naming_sets(positions_of(changed))} has changed or gone, so nothing was reserved."
    )
  }
}

// Gives some of one order's sets the blades that are proposed for them, and adds `deed` to its
// history.
fn reserve(edit db: State, user: User, now: Moment, model_id: Str, seen: [SeenSet], deed: Deed) {
  proved require seen.all_distinct(one => one.key()) and queue.are_fair_shares(db, model_id, seen)
  proved require every one in seen { queue.fills_a_waiting_set(db, model_id, one) }

  spec before = db
  reserve_all(edit db.sets, edit db.blades, model_id, seen)
  history.record(edit db, user, now, seen[0].number, deed)
  proof rules.fair_shares_jump_no_queue(before, db, model_id, seen)
}

fn reserve_all(edit table: SetTable, edit blades: BladeTable, model_id: Str, seen: [SeenSet]) {
  proved require seen.all_distinct(one => one.key())
  claim differ_only_in(seen, old table, table)
  claim every one in seen { is_reserved_for(one, old table, table) }
  claim are_allotted_to(seen, model_id, old blades, blades)

  spec (earlier, stock) = (table, blades)
  for done, one in seen {
    invariant differ_only_in(seen[..done], earlier, table)
    invariant every other in seen[..done] { is_reserved_for(other, earlier, table) }
    invariant are_allotted_to(seen[..done], model_id, stock, blades)

    set = table.get(one.key()) else panic("it's in the line")
    move_blades(edit blades, one.blades, model_id, :in_stock, :allotted(one.key()))
    table.put(one.key(), BladeSet { ..set, stage: :reserved, blades: one.blades })
  }
}

// The blades go back to stock, and the set to its old place in line.
export mutation release(user: User, edit db: State, now: Now, seen: Seen<SeenSet>) {
  key = seen.value.key()
  set = access.set_for_staff(db, user, key, :reserved)
  seen.check_unchanged(SeenSet(key, set.pair, set.blades))

  move_blades(edit db.blades, set.blades, set.model_id, :allotted(key), :in_stock)

  db.sets.put(key, BladeSet { ..set, stage: :waiting, blades: [] })
  history.record(edit db, user, now, key.0, :released(key.1))
}

// Shipping is in shipments.stet. Its call is here since an export's address has its module's name.
export mutation ship(
  user: User,
  edit db: State,
  now: Now,
  seen: List<SeenSet>,
  consignment: Consignment,
) -> Int {
  claim if succeeds { shipments.ships_just(seen, result, old db, db) }

  shipments.ship(edit db, user, now, seen, consignment)
}

// Changes the status of the listed blades, and of no others.
fn move_blades(
  edit blades: BladeTable,
  listed: [Weighed],
  model_id: Str,
  was: BladeStatus,
  status: BladeStatus,
) {
  claim every one in listed {
    is_as_listed((old blades).row(one.serial), one, model_id, was)
  }

  claim every one in listed { is_as_listed(blades.row(one.serial), one, model_id, status) }
  claim every serial: Text {
    listed.any(one => one.serial == serial)
      or identical(blades.row(serial), (old blades).row(serial))
  }

  if not listed.all(one => is_as_listed(blades.get(one.serial), one, model_id, was)) {
    panic("a proposal's blades are in stock, and a set's are its own")
  }

  for one in listed {
    _ = blades.update(one.serial, blade => { blade.status = status })
  }
}

fn is_as_listed(saved: Blade?, listed: Weighed, model_id: Str, status: BladeStatus) -> Bool {
  saved is some(blade)
    and blade.model_id == model_id
    and blade.weight == listed.weight
    and blade.status == status
}

// ## What the claims mean

spec fn is_reserved_for(seen: SeenSet, before: SetTable, after: SetTable) -> Bool {
  before.row(seen.key()) is some(was)
    and after.row(seen.key()) is some(set)
    and identical(set, BladeSet { ..was, stage: :reserved, blades: seen.blades })
}

// These sets' blades have gone from stock to them, and no other blade has changed.
spec fn are_allotted_to(
  seen: [SeenSet],
  model_id: Str,
  before: BladeTable,
  after: BladeTable,
) -> Bool {
  (every one in seen {
    every listed in one.blades {
      is_as_listed(before.row(listed.serial), listed, model_id, :in_stock)
        and is_as_listed(after.row(listed.serial), listed, model_id, :allotted(one.key()))
    }
  })
    and every serial: Text {
      identical(after.row(serial), before.row(serial))
        or any one in seen { one.blades.any(listed => listed.serial == serial) }
    }
}
