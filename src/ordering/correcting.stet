// Correcting the weights of a replacement's pair while it waits.
part of ordering

// Each correction is kept in the order's history, so a buyer mustn't be able to add them for ever.
const max_corrections = 10
const ask_the_yard = "Ask the yard, or cancel and order again."

// The order keeps its place in line.
export mutation correct_pair(
  user: User,
  edit db: State,
  now: Now,
  number: Int,
  change: Edit<Pair>,
) -> Pair {
  set = access.waiting_set(db, user, (number, 1))
  saved = set.pair else fail calls.invalid("That order isn't for a replacement.")
  pair = change.over(saved)
  if pair == saved { return pair }
  model = db.model(set.model_id)
  check_pair(model, pair)
  if access.is_staff(user) {
    db.sets.put((number, 1), BladeSet { ..set, pair, corrected_from: none })
    history.record(edit db, user, now, number, :pair_corrected_by_staff(pair))
  } else {
    baseline = set.baseline() else panic("it has a pair")
    check_corrections_left(access.order(db, user, number))
    check_distance(model, baseline, pair)
    db.sets.put((number, 1), BladeSet { ..set, pair, corrected_from: baseline })
    history.record(edit db, user, now, number, :pair_corrected(pair))
  }

  pair
}

fn check_corrections_left(owned: access.OwnedOrder) {
  made = owned.order.history.count(
    event => event.deed is :pair_corrected(_) and event.user_id == owned.buyer_id
  )
  if made >= max_corrections {
    fail calls.invalid("You can correct an order {max_corrections} times. {ask_the_yard}")
  }
}

fn check_distance(model: Model, baseline: Pair, pair: Pair) {
  if pair.distance_from(baseline) > model.spread {
    fail calls.invalid(
      "You can move each weight by up to {kg(model.spread)}, from {kg(baseline.first)} and {kg(baseline.second)}. {ask_the_yard}"
    )
  }
}
