// Who may see and do what. Queries and mutations get their rows from these functions, and don't
// test the user themselves. Stet makes two tests of its own: an export that takes `Staff` is
// refused to buyers before it runs, and `members.as_staff` limits whose account it can change. The
// store's rules then check the caller again, apart from this file.
import calls
import server/backend { Staff, Tx, User }
import server/members { Member }
import server/private_rows { Private }
import ../share/seen_sets { SeenSet }
import ./roles { Role }
import ./state { Blade, BladeSet, Model, Order, SetKey, Shipment, ShipmentKey, Stage, State }

pub fn is_staff(user: User) -> Bool { user.role >= Role.staff.rank() }
pub fn is_admin(user: User) -> Bool { user.role >= Role.admin.rank() }

// For an export that needs a `User` to open orders with, and so doesn't take `Staff`.
pub fn check_staff(user: User) {
  if not is_staff(user) { fail only_for_staff() }
}

pub fn only_for_staff() -> calls.CallError { calls.forbidden("That's only for the yard's staff.") }

pub fn check_may_give_roles(staff: Staff) {
  if staff.role < Role.admin.rank() { fail calls.forbidden("You aren't allowed to do that.") }
}

// Whether People offers to change this account. It's what `members.as_staff` allows.
pub fn may_change_account(staff: Staff, member: Member) -> Bool {
  member.role < staff.role
    or (member.role == staff.role and staff.role >= Role.admin.rank() and member.id != staff.id)
}

// Everyone who is signed in may see the models.
pub fn model(db: State, id: Str) -> Model {
  db.models.get(id) else fail calls.not_found("There's no such model.")
}

pub fn blade_to_change(db: State, serial: Str) -> Blade {
  blade = db.blades.get(serial) else fail calls.not_found("That blade has been removed.")
  if blade.status is :allotted(key) {
    fail calls.invalid("{serial} belongs to set {key.1} of order {key.0}, so it can't be changed.")
  }

  blade
}

pub data OwnedOrder { buyer_id: Text, order: Order }

// This is the only function that can look inside an order or a shipment, as main.stet claims.
pub fn open<T: Copy>(user: User, stored: Private<T>) -> T? {
  claim if result is not none { stored.owner == user.id or user.role >= Role.staff.rank() }

  reader = private_rows.read_as(if is_staff(user) { stored.owner } else { user.id })
  copy try stored.read(reader)
}

// Someone else's order gets the same answer as one that doesn't exist.
pub fn order(db: State, user: User, number: Int) -> OwnedOrder {
  find_order(db, user, number) else fail no_such_order()
}

fn no_such_order() -> calls.CallError { calls.not_found("There's no such order.") }

fn find_order(db: State, user: User, number: Int) -> OwnedOrder? {
  stored = try db.orders.get(number)
  OwnedOrder { buyer_id: stored.owner, order: try open(user, stored) }
}

pub data WholeOrder { number: Int, owned: OwnedOrder, sets: List<(SetKey, BladeSet)> }

pub fn whole_order(db: State, user: User, number: Int) -> WholeOrder {
  find_whole_order(db, user, number) else fail no_such_order()
}

pub fn find_whole_order(db: State, user: User, number: Int) -> WholeOrder? {
  WholeOrder { number, owned: try find_order(db, user, number), sets: db.sets_of(number) }
}

// The orders that the user may open, from the oldest.
pub fn whole_orders(db: State, user: User) -> List<WholeOrder> {
  numbers = if is_staff(user) { db.orders.all().keys() } else { order_numbers_of(db, user.id) }
  numbers.map(number => find_whole_order(db, user, number)).filter_map(found => found)
}

pub fn order_numbers_of(db: State, buyer_id: Str) -> List<Int> {
  claim every j in 0..result.size {
    every i in 0..j { result[i] < result[j] }
  }

  claim every number: Int {
    result.has(number) == (db.orders.row(number)?.owner == buyer_id)
  }

  db.orders.all_with_key(it => it.buyer, buyer_id).keys()
}

// Someone else's shipment gets the same answer as one that doesn't exist.
pub fn find_shipment(db: State, user: User, key: ShipmentKey) -> Shipment? {
  _ = try find_order(db, user, key.0)
  open(user, try db.shipments.get(key))
}

// The numbers of an account's orders, whose waiting sets staff may all cancel while it's disabled.
pub fn orders_to_clear(db: State, tx: Tx, user: User, buyer_id: Str) -> List<Int> {
  check_staff(user)
  buyer = tx.members.get(buyer_id) else fail calls.not_found("There's no such account.")
  if not buyer.disabled {
    fail calls.invalid("That account is enabled, so nothing was canceled.")
  }

  order_numbers_of(db, buyer_id)
}

// A buyer may change a set of theirs only while it waits.
pub fn waiting_set(db: State, user: User, key: SetKey) -> BladeSet {
  _ = order(db, user, key.0)
  set_at(db, key, :waiting)
}

pub fn set_for_staff(db: State, user: User, key: SetKey, stage: Stage) -> BladeSet {
  check_staff(user)
  set_at(db, key, stage)
}

// The model of the sets that staff have chosen to confirm or ship together.
pub fn model_of_chosen(db: State, user: User, chosen: [SeenSet]) -> Text {
  claim if succeeds {
    is_staff(user)
      and not chosen.is_empty()
      and chosen.all_distinct(set => set.key())
      and every set in chosen { set.number == chosen[0].number }
  }

  check_staff(user)
  first = chosen.first() else fail calls.invalid("Tick at least one set.")
  is_once_each = chosen.all(set => chosen.count(other => other.position == set.position) == 1)
  if not is_once_each or chosen.any(set => set.number != first.number) {
    fail calls.invalid("Choose sets of one order, and each of them once.")
  }

  any_set(db, first.key()).model_id
}

fn any_set(db: State, key: SetKey) -> BladeSet {
  db.sets.get(key) else fail calls.not_found("There's no such set.")
}

fn set_at(db: State, key: SetKey, stage: Stage) -> BladeSet {
  set = any_set(db, key)
  if set.stage == stage { return set }
  if set.stage is :waiting {
    fail calls.invalid("Set {key.1} of order {key.0} isn't reserved.")
  }

  fail calls.invalid("Set {key.1} of order {key.0} has already been {set.stage.name}.")
}
