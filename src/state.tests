// These tests break each rule on purpose. The mutations never do, so nothing else would notice if a
// rule were weakened or removed. `nobody_jumps_the_queue` never runs, so only `stet prove` has it.

const tern = Model { name: "Tern 58", nominal: 10_000, spread: 20 }
const in_stock = Blade { model_id: "tern", weight: 10_000, entered_at: Moment.epoch() }
const waiting = BladeSet { model_id: "tern", pair: none }
const in_service = Pair { first: 10_000, second: 10_005 }

// In Ann's order 1, the first set is waiting, the second is reserved and the third has left in
// shipment 1-1. Her order 3 is for a replacement.
fn sample_state() -> State {
  var sample = State {}
  sample.models.insert("tern", tern)
  sample.orders.insert(1, order_of("ann"))
  sample.sets.insert((1, 1), waiting)
  sample.orders.insert(3, order_of("ann"))
  sample.sets.insert((3, 1), BladeSet { ..waiting, pair: in_service })
  for serial in "A B C D E F G H I".words() { sample.blades.insert(serial, in_stock) }
  force_set(edit sample, 2, "D E F")
  force_set(edit sample, 3, "G H I", stage: :shipped)
  sample
}

// Gives blades to a set of Ann's, without any of a mutation's checks.
fn force_set(
  edit db: State,
  position: Int,
  serials: Str,
  stage: Stage = :reserved,
  pair: Pair? = none,
) {
  var blades = List<Weighed>()
  for serial in serials.words() {
    blade = db.blades.get(serial) else panic("it's in the sample")
    db.blades.put(serial, Blade { ..blade, status: :allotted((1, position)) })
    blades.push(Weighed { serial, weight: blade.weight })
  }

  var set = BladeSet { model_id: "tern", pair, stage, blades }
  if stage is :shipped {
    sequence = db.shipments.size() + 1
    db.shipments.insert((1, sequence), shipment_to("ann"))
    set = BladeSet { ..set, shipped_within: 20, shipment: sequence }
  }

  db.sets.put((1, position), set)
}

fn shipment_to(buyer_id: Str, model: Str = "Tern 58") -> Private<Shipment> {
  Private(buyer_id, Shipment {
    shipped_at: Moment.epoch(),
    consignment: "",
    shipper: "Sam",
    site: "Black Hill",
    buyer: buyer_id,
    model,
    nominal: 10_000,
  })
}

fn order_of(buyer_id: Str) -> Private<Order> {
  Private(buyer_id, Order { site: "Black Hill", note: "", placed_at: Moment.epoch() })
}

// Returns the name of the rule that this edit breaks, or "" if it's allowed. Sam is on the staff.
fn broken_by(user_id: Str, make_edit: fn(edit State)) -> Text {
  before = sample_state()
  role = if user_id == "sam" { Role.staff } else { Role.buyer }
  var after = copy before, tx = saved_state.fake_tx(user_id, Moment.epoch(), role.rank())
  make_edit(edit after)
  saved_state.run_rules(before, after, edit tx)
  if tx.broken_rule is some(rule) { "{rule.text()}" } else { "" }
}

test "only staff can set someone else's name" {
  expect broken_by(each("ann", "sam"), db => db.names.put("ann", "Ann")) == ""
  expect broken_by("bo", db => db.names.put("ann", "Ann")).contains("someone else's name")
}

test "only staff change a model" {
  wider = Model { ..tern, spread: 90 }
  expect broken_by("sam", db => db.models.put("tern", wider)) == ""
  expect broken_by("ann", db => db.models.put("tern", wider)).contains("only staff")
}

test "only staff enter a blade" {
  expect broken_by("sam", db => db.blades.put("NEW", in_stock)) == ""
  expect broken_by("ann", db => db.blades.put("NEW", in_stock)).contains("only staff")
}

test "a buyer only changes their own orders" {
  canceled = BladeSet { ..waiting, stage: :canceled }
  expect broken_by(each("ann", "sam"), db => db.sets.put((1, 1), canceled)) == ""
  expect broken_by("bo", db => db.sets.put((1, 1), canceled)).contains("their own orders")
  expect broken_by("bo", db => db.orders.put(1, order_of("bo"))).contains("their own orders")
  expect broken_by("bo", db => db.orders.put(9, order_of("ann"))).contains("their own orders")
}

test "only staff reserve or ship a set" {
  (position, serials, stage) = each((1, "A B C", Stage.reserved), (2, "D E F", Stage.shipped))
  expect broken_by("sam", db => force_set(edit db, position, serials, stage)) == ""
  expect broken_by("ann", db => force_set(edit db, position, serials, stage)).contains("only staff")
}

fn broken_by_reserving(third: Blade) -> Text {
  broken_by("sam", db => {
    db.blades.put("C", third)
    force_set(edit db, 1, "A B C")
  })
}

test "a set is only reserved within the spread, counting any pair in service" {
  expect broken_by_reserving(Blade { ..in_stock, weight: 10_020 }) == ""
  expect broken_by_reserving(Blade { ..in_stock, weight: each(9_979.9, 10_020.1) })
    .contains("spread")
  pair = Pair { first: 10_010, second: 10_021 }
  expect broken_by("sam", db => force_set(edit db, 1, "A", pair: pair)).contains("spread")
}

test "a set's blades are of its model" {
  expect broken_by_reserving(Blade { ..in_stock, model_id: "gannet" }).contains("are its own")
}

test "no blade is in two sets" {
  expect broken_by("sam", db => force_set(edit db, 1, each("A B D", "A B G")))
    .contains("while a set has it")
  expect broken_by("sam", db => db.sets.put((1, 1), db.sets.get((1, 2)) else waiting))
    .contains("are its own")
}

test "a reserved blade isn't freed or removed by itself, or left behind by a release" {
  expect broken_by("sam", db => db.blades.put("D", in_stock)).contains("while a set has it")
  expect broken_by("sam", db => db.blades.remove("D")).contains("while a set has it")
  expect broken_by("sam", db => db.sets.put((1, 2), waiting)).contains("keeps no blade")
}

test "a shipped set never changes, and nothing that others refer to is removed" {
  expect broken_by("sam", db => force_set(edit db, 3, "G H I")).contains("never changes")
  expect broken_by("sam", db => db.models.remove("tern")).contains("is removed")
  expect broken_by("sam", db => db.orders.remove(1)).contains("is removed")
  expect broken_by("sam", db => db.sets.remove((1, 1))).contains("is removed")
}

test "not even staff give an order to another buyer" {
  expect broken_by("sam", db => db.orders.put(1, order_of("bo"))).contains("keeps its buyer")
}

test "a waiting set keeps its model and its kind" {
  changed =
    each(BladeSet { ..waiting, model_id: "gannet" }, BladeSet { ..waiting, pair: in_service })
  expect broken_by(each("ann", "sam"), db => db.sets.put((1, 1), changed))
    .contains("what was ordered")
  expect broken_by("ann", db => db.sets.put((3, 1), waiting)).contains("what was ordered")
}

fn broken_by_correcting(user_id: Str, pair: Pair, corrected_from: Pair? = none) -> Text {
  broken_by(user_id, db => db.sets.put((3, 1), BladeSet { ..waiting, pair, corrected_from }))
}

test "only staff move a pair further than the spread" {
  near = each(Pair { first: 10_025, second: 10_020 }, Pair { first: 9_980, second: 9_985 })
  expect broken_by_correcting("ann", near, corrected_from: in_service) == ""
  far = each(Pair { first: 10_025, second: 10_020.1 }, Pair { first: 9_980, second: 9_984.9 })
  expect broken_by_correcting("ann", far, corrected_from: in_service).contains("further than")
  expect broken_by_correcting("sam", far) == ""
}

test "a baseline is the pair that was ordered, or that staff last set" {
  pair = Pair { ..in_service, second: 10_006 }
  expect broken_by_correcting("ann", pair).contains("further than")
  expect broken_by_correcting("sam", pair, corrected_from: in_service).contains("further than")
  expect broken_by_correcting(each("ann", "sam"), in_service, corrected_from: pair)
    .contains("further than")
  ordered = BladeSet { ..waiting, pair, corrected_from: in_service }
  expect broken_by("ann", db => db.sets.put((3, 2), ordered)).contains("further than")
}

test "a pair is only corrected while its set waits" {
  pair = Pair { ..in_service, second: 10_006 }
  expect broken_by_correcting("ann", pair, corrected_from: in_service) == ""
  reserving = BladeSet {
    ..waiting,
    pair,
    stage: :reserved,
    blades: [Weighed { serial: "A", weight: 10_000 }],
  }

  expect broken_by("sam", db => db.sets.put((3, 1), reserving)).contains("what was ordered")
}

test "a set starts by waiting, and is only shipped with the blades that were reserved for it" {
  (position, serials, stage) = each(
    (4, "A B C", Stage.reserved),
    (1, "A B C", Stage.shipped),
    (2, "A B C", Stage.reserved),
    (2, "A B C", Stage.shipped),
    (2, "", Stage.canceled),
  )
  expect broken_by("sam", db => force_set(edit db, position, serials, stage))
    .contains("a stage at a time")
}

test "a new set can't be slipped in ahead of another, even as part of an older order" {
  (behind, ahead) = (each((3, 2), (4, 1)), each((0, 1), (1, 4), (2, 1), (3, 0)))
  expect broken_by("sam", db => db.sets.put(behind, waiting)) == ""
  expect broken_by("sam", db => db.sets.put(ahead, waiting)).contains("back of the line")
}

test "a set that's added to an older order needs a place behind every other" {
  added = BladeSet { ..waiting, added_place: (3, 2) }
  expect broken_by(each("ann", "sam"), db => db.sets.put((1, 4), added)) == ""
  ahead = BladeSet { ..waiting, added_place: each((1, 4), (2, 9), (3, 1)) }
  expect broken_by("sam", db => db.sets.put(each((1, 4), (4, 1)), ahead))
    .contains("back of the line")
}

test "no order has more than 50 sets" {
  expect broken_by("sam", db => db.sets.put((3, 50), waiting)) == ""
  added = BladeSet { ..waiting, added_place: (3, 2) }
  expect broken_by("sam", db => db.sets.put((1, each(0, 51)), added)).contains("more than 50")
}

test "a set keeps its place" {
  moved = BladeSet { ..waiting, pair: in_service, added_place: each((0, 1), (3, 2)) }
  expect broken_by(each("ann", "sam"), db => db.sets.put((3, 1), moved))
    .contains("what was ordered")
}

test "a shipment is never edited or removed" {
  edited = each(shipment_to("bo"), shipment_to("ann", model: "Tern 58B"))
  expect broken_by("sam", db => db.shipments.put((1, 1), edited)).contains("shipment never changes")
  expect broken_by("sam", db => db.shipments.remove((1, 1))).contains("shipment never changes")
}

// Ships Ann's second set, naming one shipment and saving those that are listed.
fn broken_by_shipping(named: Int?, saved: [ShipmentKey], buyer_id: Str = "ann") -> Text {
  broken_by("sam", db => {
    set = db.sets.get((1, 2)) else panic("it's in the sample")
    db.sets.put((1, 2), BladeSet { ..set, stage: :shipped, shipped_within: 20, shipment: named })
    for key in saved { db.shipments.insert(key, shipment_to(buyer_id)) }
  })
}

test "a set doesn't leave without a shipment, or join an earlier one" {
  expect broken_by_shipping(2, [(1, 2)]) == ""
  expect broken_by_shipping(each(none, some(1), some(2)), []).contains("in a new shipment")
}

test "a shipment skips no number, is its order's buyer's, and isn't empty" {
  sequence = each(0, 3)
  expect broken_by_shipping(sequence, [(1, sequence)]).contains("its order's next")
  expect broken_by_shipping(2, [(1, 2)], buyer_id: "bo").contains("for its buyer")
  expect broken_by_shipping(2, [(1, 2), (3, 1)]).contains("has a set")
}

fn add_invited(edit tx: saved_state.Tx, name: Str, role: Role) -> Text {
  id = members.add_account(edit tx, "{name}@example.com", members.no_password(), database).id
  members.set_role(edit tx, id, role.rank(), members.allowed_by_app(), database)
  copy id
}

data Ids { zed: Text, yan: Text, pat: Text }

// Zed makes this change. He and Yan are admins, and Pat's invitation as staff is his. A password
// takes a real store, so the admins count as invited by him too.
fn broken_by_zed(make_edit: fn(edit State, edit saved_state.Tx, Ids)) -> Text {
  var before = State {}, tx = saved_state.fake_tx("", Moment.epoch(), Role.admin.rank())
  ids = Ids {
    zed: add_invited(edit tx, "zed", :admin),
    yan: add_invited(edit tx, "yan", :admin),
    pat: add_invited(edit tx, "pat", :staff),
  }

  for id in [ids.zed, ids.yan, ids.pat] {
    before.inviters.insert(id, Inviter { admin_id: ids.zed })
  }

  saved_state.act_as(edit tx, ids.zed)
  var after = copy before
  make_edit(edit after, edit tx, ids)
  saved_state.run_rules(before, after, edit tx)
  if tx.broken_rule is some(rule) { "{rule.text()}" } else { "" }
}

test "an invitation as staff or admin isn't left with no admin, or passed off as another's" {
  role = each(Role.staff, Role.admin)
  expect broken_by_zed((_, tx, _) => { _ = add_invited(edit tx, "bo", :buyer) }) == ""
  expect broken_by_zed((_, tx, _) => { _ = add_invited(edit tx, "sam", role) }).contains("last set")
  expect broken_by_zed((db, _, ids) => db.inviters.remove(ids.pat)).contains("last set")
  expect broken_by_zed((db, _, ids) => db.inviters.put(ids.pat, Inviter { admin_id: ids.yan }))
    .contains("last set")
}

test "an admin isn't disabled or demoted while they have an invitation open" {
  (anyone, rank) = (members.allowed_by_app(), each(Role.buyer, Role.staff).rank())
  expect broken_by_zed((_, tx, ids) => members.disable(edit tx, ids.yan, anyone, database)) == ""
  expect broken_by_zed((_, tx, ids) => members.disable(edit tx, ids.zed, anyone, database))
    .contains("outlast")
  expect broken_by_zed((_, tx, ids) => members.set_role(edit tx, ids.zed, rank, anyone, database))
    .contains("outlast")
}

test "only an open invitation as staff or admin has an admin" {
  anyone = members.allowed_by_app()
  expect broken_by_zed((db, _, ids) => db.inviters.put("nobody", Inviter { admin_id: ids.zed }))
    .contains("outlast")
  expect broken_by_zed((_, tx, ids) => members.set_role(edit tx, ids.pat, 0, anyone, database))
    .contains("outlast")
}
