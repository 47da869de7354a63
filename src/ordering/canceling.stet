// Canceling some of an order's sets while they wait.
part of ordering

// Cancels all of these sets, or none if any has stopped waiting since the person looked.
export mutation cancel(user: User, edit db: State, now: Now, number: Int, positions: List<Int>) {
  claim if succeeds {
    every key: SetKey {
      is_chosen = key.0 == number and positions.has(key.1)
      identical(db.sets.row(key), canceled_if(is_chosen, (old db).sets.row(key)))
    }
  }

  if positions.is_empty() { fail calls.invalid("Choose a set to cancel.") }
  spec earlier = db.sets
  for done, position in positions {
    invariant every key: SetKey {
      is_done = key.0 == number and positions[..done].has(key.1)
      identical(db.sets.row(key), canceled_if(is_done, earlier.row(key)))
    }

    set = access.waiting_set(db, user, (number, position))
    db.sets.put((number, position), BladeSet { ..set, stage: :canceled })
  }

  history.record(edit db, user, now, number, :canceled(positions))
}

// What becomes of a row: a chosen set is canceled if it's waiting, and any other stays as it is.
spec fn canceled_if(is_chosen: Bool, row: BladeSet?) -> BladeSet? {
  if is_chosen and row is some(set) and set.stage is :waiting {
    BladeSet { ..set, stage: :canceled }
  } else {
    row
  }
}
