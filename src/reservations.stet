// Staff confirm a proposal, which reserves its blades, and then ship the set or release it.
import calls { Seen }
import server/backend { Now, User }
import ../share/rotors { completes }
import ../share/weights { kg }
import ./access
import ./history
import ./queue { Queue }
import ./sets { SeenSet }
import ./state { BladeSet, State }

pub type Consignment = state.Consignment

// Only the current proposal can be confirmed, so no screen and no caller can jump the queue.
export mutation confirm(user: User, edit db: State, now: Now, seen: Seen<SeenSet>) {
  key = seen.value.key()
  set = access.set_for_staff(db, user, key, :waiting)
  proposals = Queue(db, set.model_id).proposals()
  blades = copy proposals.get(key) else fail calls.invalid(
    "Those blades are no longer available for this set, so nothing was reserved."
  )
  seen.check_unchanged(
    SeenSet(key, blades),
    "Other blades are proposed now, so nothing was reserved. Check them and confirm again.",
  )

  for blade in blades {
    _ = db.blades.update(blade.serial, saved => { saved.status = :allotted(key) })
  }

  db.sets.put(key, BladeSet { ..set, stage: :reserved, blades })
  history.record(edit db, user, now, key.0, :reserved(key.1))
}

// The blades go back to stock, and the set to its old place in line.
export mutation release(user: User, edit db: State, now: Now, seen: Seen<SeenSet>) {
  key = seen.value.key()
  set = access.set_for_staff(db, user, key, :reserved)
  seen.check_unchanged(SeenSet(key, set.blades))

  for blade in set.blades {
    _ = db.blades.update(blade.serial, saved => { saved.status = :in_stock })
  }

  db.sets.put(key, BladeSet { ..set, stage: :waiting, blades: [] })
  history.record(edit db, user, now, key.0, :released(key.1))
}

export mutation ship(
  user: User,
  edit db: State,
  now: Now,
  seen: Seen<SeenSet>,
  consignment: Consignment,
) {
  key = seen.value.key()
  set = access.set_for_staff(db, user, key, :reserved)
  seen.check_unchanged(SeenSet(key, set.blades))
  allowed = db.model(set.model_id).spread
  if not completes(set.pair, set.blades, allowed) {
    fail calls.invalid(
      "This set is outside the {kg(allowed)} spread that's now allowed. Release it instead."
    )
  }

  db.sets.put(key, BladeSet { ..set, stage: :shipped, shipped_within: allowed })
  history.record(edit db, user, now, key.0, :shipped(key.1, consignment))
}
