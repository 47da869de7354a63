// These tests break each rule on purpose. The mutations never do, so nothing else would notice if a
// rule were weakened or removed.

const tern = Model { name: "Tern 58", nominal: 10_000, spread: 20 }
const waiting = BladeSet { model_id: "tern", pair: none }

fn sample_state() -> State {
  var sample = State {}
  sample.models.insert("tern", tern)
  sample.orders.insert(1, order_of("ann"))
  sample.sets.insert((1, 1), waiting)
  sample
}

fn order_of(buyer_id: Str) -> Private<Order> {
  Private(buyer_id, Order { site: "Black Hill", note: "", placed_at: Moment.epoch() })
}

// Returns the name of the rule that this edit breaks, or "" if it's allowed. Sam is on the staff.
fn broken_by(user_id: Str, make_edit: fn(edit State)) -> Text {
  before = sample_state()
  role = if user_id == "sam" { Role.staff } else { Role.buyer }
  var after = copy before, tx = saved_state.fake_tx(user_id, Moment.epoch(), role.rank())
  make_edit(edit after)
  saved_state.run_rules(before, after, edit tx)
  if tx.broken_rule is some(rule) { "{rule.text()}" } else { "" }
}

test "only staff can set someone else's name" {
  expect broken_by(each("ann", "sam"), db => db.names.put("ann", "Ann")) == ""
  expect broken_by("bo", db => db.names.put("ann", "Ann")).contains("someone else's name")
}

test "only staff change a model" {
  wider = Model { ..tern, spread: 90 }
  expect broken_by("sam", db => db.models.put("tern", wider)) == ""
  expect broken_by("ann", db => db.models.put("tern", wider)).contains("only staff")
}

test "only staff enter a blade" {
  blade = Blade { model_id: "tern", weight: 10_000, entered_at: Moment.epoch() }
  expect broken_by("sam", db => db.blades.put("NEW", blade)) == ""
  expect broken_by("ann", db => db.blades.put("NEW", blade)).contains("only staff")
}

test "a buyer only changes their own orders" {
  canceled = BladeSet { ..waiting, stage: :canceled }
  expect broken_by(each("ann", "sam"), db => db.sets.put((1, 1), canceled)) == ""
  expect broken_by("bo", db => db.sets.put((1, 1), canceled)).contains("their own orders")
  expect broken_by("bo", db => db.orders.put(1, order_of("bo"))).contains("their own orders")
  expect broken_by("bo", db => db.orders.put(9, order_of("ann"))).contains("their own orders")
}
