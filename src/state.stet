// What the server saves, and the rules that it follows. Rows are held in memory, and each change is
// synced to a log on disk before the reply is sent.
import unicode
import server/members
import server/private_rows { Private }
import server/saved_state
import server/store
import ../share/rotors { Pair, Weighed, are_distinct, blades_needed }
import ../share/weights { Spread, Weight }
import ./roles { Role }
import ./rules

// A form shows the message that follows each `where`.
pub type UserName = Text
  where not it.is_blank() and it.char_count() <= 100, "Enter a name of up to 100 characters."

pub type ModelName = Text
  where not it.is_blank() and it.char_count() <= 40, "Enter a name of up to 40 characters."

// A design of blade. `nominal` is what one weighs on the drawing.
pub data Model { name: ModelName, nominal: Weight, spread: Spread }

pub data ModelIndexes { name: store.Index<Text> }

pub ModelIndexes is store.Indexes<Text, Model> {
  fn add_keys(edit self, _id: Text, model: Model) { @name.add_unique(unicode.name_key(model.name)) }
}

pub type HoldReason = Text
  where not it.is_blank() and it.char_count() <= 100, "Give a reason of up to 100 characters."

// A blade stays `allotted` to the set that it was reserved for once that has been shipped.
pub type BladeStatus = in_stock | on_hold(HoldReason) | allotted(SetKey)

pub data Blade {
  model_id: Text,
  weight: Weight,
  entered_at: Moment,
  status: BladeStatus = :in_stock,
}

pub fn Blade.hold_reason(self) -> Text? {
  if @status is :on_hold(reason) { reason } else { none }
}

// `in_stock` is by model.
pub data BladeIndexes { in_stock: store.Index<Text> }

pub BladeIndexes is store.Indexes<Text, Blade> {
  fn add_keys(edit self, _serial: Text, blade: Blade) {
    if blade.status is :in_stock { @in_stock.add(blade.model_id) }
  }
}

pub type BladeTable = store.Table<Text, Blade, store.InMemory, BladeIndexes>

pub type SiteName = Text
  where not it.is_blank() and it.char_count() <= 80, "Name the wind farm, in up to 80 characters."

pub type OrderNote = Text where it.char_count() <= 500, "Keep the note to 500 characters."

pub type Consignment = Text where it.char_count() <= 60, "Keep this to 60 characters."

// In older orders, a correction by staff is a `pair_corrected` too, and a set was `shipped` with no
// shipment.
pub type Deed =
  | pair_corrected(Pair)
  | pair_corrected_by_staff(Pair)
  | canceled(positions: List<Int>)
  | reserved(position: Int)
  | reserved_together(positions: List<Int>)
  | released(position: Int)
  | shipped(position: Int, consignment: Consignment)
  | shipment_made(sequence: Int, positions: List<Int>, consignment: Consignment)
  | added(positions: List<Int>)

pub data Event { at: Moment, user_id: Text, deed: Deed }

// The part of an order that only its buyer and the staff may read. What was ordered is in its sets.
pub data Order { site: SiteName, note: OrderNote, placed_at: Moment, history: List<Event> = [] }

pub data OrderIndexes { buyer: store.Index<Text> }

pub OrderIndexes is store.Indexes<Int, Private<Order>> {
  fn add_keys(edit self, _number: Int, order: Private<Order>) { @buyer.add(order.owner) }
}

pub const first_order_number = 1001

// An order's number, and a set's position in it from 1.
pub type SetKey = (Int, Int)

// A place in line is only for sorting, from the oldest set, and never names an order or a set. A
// set that came with its order has its key for a place. One that was added later has the place
// after the last there was, whoever's order that came from.
pub type Place = (Int, Int)

// It sorts behind `place`, and still ahead of any order that's yet to be placed.
pub fn place_after(place: Place) -> Place { (place.0, place.1 + 1) }

pub type Stage = waiting | reserved | shipped | canceled

pub fn Stage.has_blades(self) -> Bool { self is :reserved | :shipped }

// The blades for one rotor: a replacement if there's a `pair` in service, and otherwise all three.
// It has all of its blades or none.
pub data BladeSet {
  model_id: Text,
  pair: Pair?,
  stage: Stage = :waiting,
  blades: List<Weighed> = [],
  shipped_within: Spread? = none,  // what was allowed then, since a model's spread can change
  corrected_from: Pair? = none,    // the baseline, once the buyer has moved the pair from it
  shipment: Int? = none,           // its shipment's place in the order, unless it left before those
  added_place: Place? = none,      // its place in line, if it was added to its order later
}
  where blades.size == (if stage.has_blades() { blades_needed(pair) } else { 0 })
    and are_distinct(blades)
    and (shipment is none or (stage is :shipped and shipped_within is not none))

// The pair as it was ordered, or as staff last corrected it. A buyer's corrections are measured
// from this.
pub fn BladeSet.baseline(self) -> Pair? { @corrected_from else @pair }

pub fn BladeSet.place(self, key: SetKey) -> Place { @added_place else key }

// `waiting` is by model. `place` has every set, since a reserved one may come back to the line.
pub data SetIndexes {
  waiting: store.Index<Text>,
  reserved: store.Index<SetKey>,
  place: store.Index<Place>,
}

pub SetIndexes is store.Indexes<SetKey, BladeSet> {
  fn add_keys(edit self, key: SetKey, set: BladeSet) {
    if set.stage is :waiting { @waiting.add(set.model_id) }
    if set.stage is :reserved { @reserved.add(key) }
    @place.add(set.place(key))
  }
}

pub type SetTable = store.Table<SetKey, BladeSet, store.InMemory, SetIndexes>

// An order's number, and a shipment's place among that order's, from 1.
pub type ShipmentKey = (Int, Int)

// The head of a certificate, copied as it stood at shipping. The rest is in the sets that name this
// shipment, which never change either.
pub data Shipment {
  shipped_at: Moment,
  consignment: Consignment,
  shipper: Text,
  site: Text,
  buyer: Text,
  model: Text,
  nominal: Weight,
}

// An invitation as staff or admin belongs to the admin who last sent it or set its role.
pub data Inviter { admin_id: Text }

pub data InviterIndexes { admin: store.Index<Text> }

pub InviterIndexes is store.Indexes<Text, Inviter> {
  fn add_keys(edit self, _invited_id: Text, inviter: Inviter) { @admin.add(inviter.admin_id) }
}

pub type State {
  // By user id. Show these to others, and not email addresses.
  pub names: store.Table<Text, UserName> = store.Table(),
  pub models: store.Table<Text, Model, store.InMemory, ModelIndexes> = store.Table(),  // by id
  pub blades: BladeTable = store.Table(),                                              // by serial
  pub orders: store.Table<Int, Private<Order>, store.InMemory, OrderIndexes> = store.Table(),
  pub sets: SetTable = store.Table(),
  pub shipments: store.Table<ShipmentKey, Private<Shipment>> = store.Table(),

  // By the id of whoever is invited, until they accept. Invitations that are older than this table
  // have no row.
  pub inviters: store.Table<Text, Inviter, store.InMemory, InviterIndexes> = store.Table(),
}

pub State is store.Tables

// For an id that a saved row has. One that comes from a browser goes through access.stet.
pub fn State.model(self, id: Str) -> Model {
  @models.get(id) else panic("no model is ever removed")
}

pub fn State.sets_of(self, number: Int) -> List<(SetKey, BladeSet)> {
  claim every j in 0..result.size {
    every i in 0..j { result[i].0 < result[j].0 }
  }

  claim every (key, set) in result { key.0 == number and identical(@sets.row(key), some(set)) }
  claim every key: SetKey {
    key.0 != number or @sets.row(key) is none or any row in result { row.0 == key }
  }

  @sets.all().under(number).to_list()
}

// The place of the newest set, of any model and at any stage.
pub fn State.last_place(self) -> Place? {
  claim if result is some(last) {
    any key: SetKey { @sets.row(key) is some(set) and set.place(key) == last }
  }

  claim every key: SetKey {
    if @sets.row(key) is some(set) { result is some(last) and set.place(key) <= last }
  }

  (key, set) = try @sets.all_by(it => it.place).reversed().limit(1).to_list().first()
  set.place(key)
}

pub const database = saved_state.Database<State>.new()

// Users sign in with an email address that they've shown is theirs. Their session is in a cookie.
pub const store_options: saved_state.Options = saved_state.Options {
  members: members.Options {
    token_transport: :cookie,
    names: :confirmed_emails,
    top_role: Role.admin.rank(),  // so that an admin who leaves can be removed by another
  },
}

pub State is saved_state.Stored {
  keeps_members = true
  keeps_jobs = true
  staff_role = Role.staff.rank()  // The lowest rank for an export that takes `Staff`.

  // This runs after every change, whichever mutation or sign-up made it. If a rule is broken,
  // nothing is saved.
  //
  // `keeps_rule` and `guard_rule` both test a rule then. The line after a `keeps_rule` also proves
  // that no change can break it, whatever rows it starts from. A rule with no such proof has
  // `guard_rule`.
  fn rules(before: State, after: State, edit tx: saved_state.Tx) {
    // A new table won't compile until it's listed here, as a reminder to give it rules.
    State { names, models: _, blades: _, orders: _, sets: _, shipments: _, inviters: _ } = after
    is_staff = tx.role >= Role.staff.rank()

    // Accounts. The rule on names came with the starter, which only tests it. Those on invitations
    // also read Stet's own record of the accounts, and can't be proved as they stand.
    only_own_name = names.all_changes(before.names, (member_id, _, _) => member_id == tx.user_id)
    tx.guard_rule("only staff can set someone else's name", is_staff or only_own_name)

    is_recorded = rules.inviters_are_recorded(before, after, tx.members, tx.user_id)
    tx.guard_rule("an invitation belongs to whoever last set its role", is_recorded)
    are_admins = rules.inviters_are_still_admins(after, tx.members)
    tx.guard_rule("an invitation doesn't outlast its admin", are_admins)

    // What a buyer may change.
    kept_yard = tx.keeps_rule(
      "only staff change models, blades and reservations",
      is_staff or rules.yard_is_untouched(before, after),
    )
    proved require kept_yard

    kept_orders = tx.keeps_rule(
      "a buyer only changes their own orders",
      is_staff or rules.only_touches_orders_of(tx.user_id, before, after),
    )
    proved require kept_orders

    // Orders and their sets.
    kept_spread = tx.keeps_rule(
      "a set is only reserved or shipped within the spread",
      rules.sets_are_within_spread(before, after),
    )
    proved require kept_spread

    kept_finished = tx.keeps_rule(
      "a shipped or canceled set never changes",
      rules.finished_sets_are_untouched(before, after),
    )
    proved require kept_finished

    kept_records =
      tx.keeps_rule("no model, order or set is removed", rules.nothing_is_forgotten(before, after))
    proved require kept_records

    kept_buyers =
      tx.keeps_rule("an order keeps its buyer", rules.orders_keep_their_buyers(before, after))
    proved require kept_buyers

    kept_kinds =
      tx.keeps_rule("a set stays what was ordered", rules.sets_stay_as_ordered(before, after))
    proved require kept_kinds

    kept_pairs = tx.keeps_rule(
      "only staff move a pair further than the spread",
      rules.pairs_stay_near_their_baselines(is_staff, before, after),
    )
    proved require kept_pairs

    kept_stages = tx.keeps_rule(
      "a set moves a stage at a time",
      rules.sets_move_a_stage_at_a_time(before, after),
    )
    proved require kept_stages

    // Shipments.
    kept_shipments =
      tx.keeps_rule("a shipment never changes", rules.shipments_are_untouched(before, after))
    proved require kept_shipments

    kept_departures = tx.keeps_rule(
      "a set leaves in a new shipment",
      rules.sets_leave_in_new_shipments(before, after),
    )
    proved require kept_departures

    kept_sequence = tx.keeps_rule(
      "a shipment is its order's next, for its buyer, and has a set",
      rules.shipments_follow_on(before, after),
    )
    proved require kept_sequence

    // The line. A new order is only at the back if the earlier ones were numbered in turn. That
    // isn't true of just any rows, so this is a guard, and its proof is below.
    is_at_the_back = rules.new_sets_join_the_back(before, after)
    tx.guard_rule("a new set joins the back of the line", is_at_the_back)

    // These are proved, and never run. The `if` leaves out the tests that break a rule on purpose.
    if not tx.skips_proof {
      // Each of these is true of a new yard, and stays true.
      proved require if rules.is_numbered(before) { is_at_the_back and rules.is_numbered(after) }
      proved require if rules.shipments_have_no_gaps(before) { rules.shipments_have_no_gaps(after) }
      proved require if rules.every_set_owns_its_blades(before) {
        rules.every_set_owns_its_blades(after)
      }

      // This follows from the rules above, and is why a certificate never changes.
      proved require rules.certified_rows_are_kept(before, after)

      // Testing this too would run the matching twice for each confirmation.
      proved require rules.nobody_jumps_the_queue(before, after)
    }
  }

  // These are tested after every change too, and on all the rows that a new release starts with.
  fn invariants(before: State, after: State, edit checks: saved_state.Checks) {
    kept_sets =
      checks.keeps_rule("a set's blades are its own", rules.sets_own_their_blades(before, after))
    proved require kept_sets

    kept_blades = checks.keeps_rule(
      "a blade stays as it is while a set has it",
      rules.blades_stay_with_their_sets(before, after),
    )
    proved require kept_blades

    kept_releases = checks.keeps_rule(
      "a released set keeps no blade",
      rules.released_blades_are_freed(before, after),
    )
    proved require kept_releases

    kept_sizes = checks.keeps_rule(
      "no order has more than 50 sets",
      rules.orders_have_at_most_50_sets(before, after),
    )
    proved require kept_sizes
  }
}
