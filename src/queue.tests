test "the line goes by its sets' places, and not by their orders' numbers" {
  var db = State {}
  expect db.last_place() is none
  waiting = BladeSet { model_id: "tern", pair: none }
  for key in [(1001, 1), (1002, 1), (1002, 2)] { db.sets.insert(key, waiting) }
  db.sets.insert((1001, 2), BladeSet { ..waiting, added_place: (1002, 3) })
  db.sets.insert((1002, 3), BladeSet { ..waiting, added_place: (1002, 4) })
  db.sets.insert((1001, 3), BladeSet { ..waiting, added_place: (1002, 5), stage: :canceled })
  expect db.last_place() == (1002, 5)

  db.sets.insert((1003, 1), waiting)
  expect line_for(db, "tern") == [(1001, 1), (1002, 1), (1002, 2), (1001, 2), (1002, 3), (1003, 1)]
}
