// Clearing a disabled account, which takes all of its waiting sets out of the line.
part of ordering

// What staff were asked about before they chose to clear an account.
pub data SeenAccount { id: Text, sets_waiting: Int }

// Cancels all of a disabled account's waiting sets.
export mutation clear_account(
  user: User,
  edit db: State,
  edit tx: Tx,
  now: Now,
  seen: Seen<SeenAccount>,
) {
  claim if succeeds {
    access.is_staff(user) and tx.members.get(seen.value.id)?.disabled == true
  }

  claim if succeeds {
    every key: SetKey {
      is_theirs = (old db).orders.row(key.0)?.owner == seen.value.id
      identical(db.sets.row(key), canceled_if(is_theirs, (old db).sets.row(key)))
    }
  }

  id = seen.value.id
  numbers = access.orders_to_clear(db, tx, user, id)
  seen.check_unchanged(
    SeenAccount { id, sets_waiting: sets_waiting(db, id) },
    "The number of waiting sets has changed, so nothing was canceled. Check it and try again.",
  )

  spec earlier = db.sets
  for done, number in numbers {
    invariant every key: SetKey {
      identical(db.sets.row(key), canceled_if(numbers[..done].has(key.0), earlier.row(key)))
    }

    positions = waiting_positions(db, number)
    if not positions.is_empty() { cancel(user, edit db, now, number, positions) }
  }
}

fn waiting_positions(db: State, number: Int) -> List<Int> {
  db.sets_of(number).filter(((_, set)) => set.stage is :waiting).map(((key, _)) => key.1)
}
