// The tests behind the rules in state.stet. Each looks at the rows that one change has touched.
import server/members { Members }
import ../share/rotors { Weighed, completes }
import ./fairness { is_fair }
import ./queue { Queue }
import ./roles { Role }
import ./sets { SeenSet, differ_only_in }
import ./state { BladeSet, Model, SetKey, SetTable, ShipmentKey, State, first_order_number }

pub fn is_invited_as_staff_or_admin(accounts: Members, id: Str) -> Bool {
  accounts.get(id) is some(member) and member.invited and member.role >= Role.staff.rank()
}

// So an invitation can't be left with no admin, or passed off as another's.
pub fn inviters_are_recorded(before: State, after: State, accounts: Members, user_id: Str) -> Bool {
  after.inviters.all_changes(
    before.inviters,
    (id, _, _) => is_recorded(after, accounts, id, user_id),
  ) and accounts.new_roles().all(given => is_recorded(after, accounts, given.id, user_id))
}

fn is_recorded(db: State, accounts: Members, id: Str, user_id: Str) -> Bool {
  not is_invited_as_staff_or_admin(accounts, id) or db.inviters.get(id)?.admin_id == user_id
}

// This one reads every row, since the store doesn't say which accounts a change has disabled.
pub fn inviters_are_still_admins(db: State, accounts: Members) -> Bool {
  db.inviters.all().to_list().all(((id, inviter)) => {
    admin = accounts.get(inviter.admin_id) else return false
    is_invited_as_staff_or_admin(accounts, id)
      and admin.role >= Role.admin.rank()
      and not admin.disabled
  })
}

pub fn yard_is_untouched(before: State, after: State) -> Bool {
  after.models.all_changes(before.models, (_, _, _) => false)
    and after.blades.all_changes(before.blades, (_, _, _) => false)
    and after.sets.all_old_rows(before.sets, set => set.stage is :waiting)
    and after.sets.all_new_values(before.sets, set => set.stage, stage => not stage.has_blades())
}

pub fn only_touches_orders_of(buyer_id: Str, before: State, after: State) -> Bool {
  after.orders.all_old_rows(before.orders, order => order.owner == buyer_id)
    and after.orders.all_new_values(before.orders, order => order.owner, id => id == buyer_id)
    and after.sets.all_changes(
      before.sets,
      (key, _, _) => after.orders.get(key.0)?.owner == buyer_id,
    )
}

pub fn sets_are_within_spread(before: State, after: State) -> Bool {
  State { models, sets, .. } = after
  sets.all_changes(before.sets, (_, _, changed) => {
    if changed is some(set) and set.stage.has_blades() {
      is_within_spread(set, models.get(set.model_id))
    } else {
      true
    }
  })
}

fn is_within_spread(set: BladeSet, model: Model?) -> Bool {
  model is some(found) and completes(set.pair, set.blades, found.spread)
}

pub fn finished_sets_are_untouched(before: State, after: State) -> Bool {
  after.sets.all_old_rows(before.sets, set => set.stage is :waiting | :reserved)
}

pub fn nothing_is_forgotten(before: State, after: State) -> Bool {
  after.models.all_changes(before.models, (_, _, model) => model is not none)
    and after.orders.all_changes(before.orders, (_, _, order) => order is not none)
    and after.sets.all_changes(before.sets, (_, _, set) => set is not none)
}

pub fn orders_keep_their_buyers(before: State, after: State) -> Bool {
  after.orders.all_changes(before.orders, (_, old_order, new_order) => {
    (some(was), some(order)) = (old_order, new_order) else return true
    order.owner == was.owner
  })
}

// No two of an order's sets have the same position, so this limits how many there are.
pub fn orders_have_at_most_50_sets(before: State, after: State) -> Bool {
  after.sets.all_changes(before.sets, (key, old_set, _) => old_set is not none or 1 <= key.1 <= 50)
}

// Otherwise a place in line for one thing could be spent on another. A pair's weights can be
// corrected, but only while the set waits.
pub fn sets_stay_as_ordered(before: State, after: State) -> Bool {
  after.sets.all_changes(before.sets, (_, old_set, new_set) => {
    (some(was), some(set)) = (old_set, new_set) else return true
    set.model_id == was.model_id
      and set.added_place == was.added_place
      and (set.pair is none) == (was.pair is none)
      and (set.pair == was.pair or (was.stage is :waiting and set.stage is :waiting))
  })
}

// Otherwise a buyer could hold a place with made-up weights. Only ordering and staff's corrections
// set a baseline, so a buyer's small steps can't add up.
pub fn pairs_stay_near_their_baselines(is_staff: Bool, before: State, after: State) -> Bool {
  after.sets.all_changes(before.sets, (_, old_set, new_set) => {
    set = new_set else return true
    was = old_set else return set.baseline() == set.pair
    if set.pair == was.pair { return set.baseline() == was.baseline() }
    if is_staff { return set.baseline() == set.pair }
    set.baseline() == was.baseline() and is_near_baseline(set, after.models.get(set.model_id))
  })
}

fn is_near_baseline(set: BladeSet, model: Model?) -> Bool {
  (some(pair), some(baseline), some(found)) = (set.pair, set.baseline(), model) else return false
  pair.distance_from(baseline) <= found.spread
}

// So a set only gets blades by going from waiting to reserved, and ships with those blades.
pub fn sets_move_a_stage_at_a_time(before: State, after: State) -> Bool {
  after.sets.all_changes(before.sets, (_, old_set, new_set) => {
    set = new_set else return true
    match old_set?.stage {
      none => set.stage is :waiting
      some(:waiting) => set.stage is not :shipped
      some(_) => set.stage is :waiting or (set.stage is :shipped and old_set?.blades == set.blades)
    }
  })
}

pub fn shipments_are_untouched(before: State, after: State) -> Bool {
  after.shipments.all_old_rows(before.shipments, _ => false)
}

// A set can name only one shipment, so it's on exactly one certificate. That has to be a new one,
// or a certificate that has been given out would gain a set.
pub fn sets_leave_in_new_shipments(before: State, after: State) -> Bool {
  after.sets.all_changes(before.sets, (key, _, new_set) => {
    set = new_set else return true
    sequence = set.shipment else return set.stage is not :shipped
    after.shipments.has((key.0, sequence)) and not before.shipments.has((key.0, sequence))
  })
}

pub fn shipments_follow_on(before: State, after: State) -> Bool {
  after.shipments.all_changes(before.shipments, (key, _, new_shipment) => {
    shipment = new_shipment else return true
    (number, sequence) = key
    (sequence == 1 or before.shipments.has((number, sequence - 1)))
      and after.orders.get(number)?.owner == shipment.owner
      and after.sets_of(number).any(((_, set)) => set.shipment == sequence)
  })
}

pub spec fn is_shipped_in(db: State, key: SetKey, shipment: ShipmentKey) -> Bool {
  key.0 == shipment.0 and db.sets.row(key)?.shipment == shipment.1
}

// Nothing changes that an existing certificate is made from, or that says who may open it.
pub spec fn certified_rows_are_kept(before: State, after: State) -> Bool {
  every shipment: ShipmentKey {
    if before.shipments.row(shipment) is not none and before.orders.row(shipment.0) is some(order) {
      identical(after.shipments.row(shipment), before.shipments.row(shipment))
        and after.orders.row(shipment.0)?.owner == order.owner
        and every key: SetKey {
          if is_shipped_in(before, key, shipment) or is_shipped_in(after, key, shipment) {
            identical(after.sets.row(key), before.sets.row(key))
          }
        }
    }
  }
}

// Each order's shipments count up from 1, and any that a set names is there.
pub spec fn shipments_have_no_gaps(db: State) -> Bool {
  (every key: ShipmentKey {
    db.shipments.row(key) is none
      or key.1 == 1
      or (key.1 > 1 and db.shipments.row((key.0, key.1 - 1)) is not none)
  })
    and every key: SetKey {
      if db.sets.row(key) is some(set) and set.shipment is some(sequence) {
        db.shipments.row((key.0, sequence)) is not none
      }
    }
}

// A set keeps its place, and no set is removed, so only a new one could push in.
pub fn new_sets_join_the_back(before: State, after: State) -> Bool {
  last = before.last_place() else return true
  after.sets.all_changes(before.sets, (key, old_set, new_set) => {
    (none, some(set)) = (old_set, new_set) else return true
    set.place(key) > last
  })
}

// The next order's number is higher than that of any set, or in any set's place.
pub spec fn is_numbered(db: State) -> Bool {
  every key: SetKey {
    if db.sets.row(key) is some(set) {
      max(key.0, set.place(key).0) < first_order_number + db.orders.size()
    }
  }
}

// Whichever sets this change gives blades to, they're the ones that a fair board had for them.
pub spec fn nobody_jumps_the_queue(before: State, after: State) -> Bool {
  every key: SetKey {
    if before.sets.row(key) is some(was)
        and was.stage is :waiting
        and after.sets.row(key) is some(set)
        and set.stage.has_blades() {
      follows_a_fair_board(before, after, was.model_id)
    }
  }
}

spec fn follows_a_fair_board(before: State, after: State, model_id: Str) -> Bool {
  opaque

  any waiting: Queue {
    any board: List<List<Weighed>> {
      waiting.is_current(before, model_id)
        and is_fair(board, waiting.stock, waiting.pairs, waiting.allowed)
        and every place, key in waiting.keys {
          after.sets.row(key) is some(set)
            and (set.blades.is_empty() or board.get(place) == set.blades)
        }
    }
  }
}

pub proof fn fair_shares_jump_no_queue(
  before: State,
  after: State,
  model_id: Str,
  seen: [SeenSet],
) {
  require queue.are_fair_shares(before, model_id, seen)
  require every one in seen {
    before.sets.row(one.key())?.model_id == model_id
      and after.sets.row(one.key())?.blades == one.blades
  }

  require differ_only_in(seen, before.sets, after.sets)
  claim nobody_jumps_the_queue(before, after)

  prove every waiting: Queue {
    every board: List<List<Weighed>> {
      if waiting.shares_fairly(board, before, model_id, seen) {
        follows_a_fair_board(before, after, model_id)
      }
    }
  } by {
    prove waiting.keys.all_distinct(it => it)
    prove every other in waiting.keys {
      before.sets.row(other) is some(set) and set.stage is :waiting and set.blades.is_empty()
    }

    prove every place, other in waiting.keys {
      after.sets.row(other) is some(set)
        and (set.blades.is_empty() or board.get(place) == set.blades)
    }
  }
}

// A blade can name only one set as its own. So while each set's blades name it, no two sets share
// one. This covers a change to a set, and the next covers a change to a blade.
pub fn sets_own_their_blades(before: State, after: State) -> Bool {
  after.sets.all_changes(before.sets, (key, old_set, changed) => {
    set = changed else return true
    (old_set?.blades == set.blades and old_set?.model_id == set.model_id)
      or owns_its_blades(after, key, set)
  })
}

fn owns_its_blades(db: State, key: SetKey, set: BladeSet) -> Bool {
  set.blades.all(listed => is_allotted(db, listed, key, set.model_id))
}

pub fn blades_stay_with_their_sets(before: State, after: State) -> Bool {
  after.blades.all_changes(before.blades, (serial, old_blade, new_blade) => {
    if old_blade?.status is some(:allotted(key)) and is_listed(after, key, serial) { return false }
    if new_blade?.status is some(:allotted(key)) { is_listed(after, key, serial) } else { true }
  })
}

pub fn released_blades_are_freed(before: State, after: State) -> Bool {
  after.sets.all_changes(before.sets, (key, old_set, _) => {
    set = old_set else return true
    set.blades.all(
      blade => is_listed(after, key, blade.serial)
        or not is_allotted(after, blade, key, set.model_id)
    )
  })
}

fn is_allotted(db: State, listed: Weighed, key: SetKey, model_id: Str) -> Bool {
  blade = db.blades.get(listed.serial) else return false
  blade.status == :allotted(key) and blade.model_id == model_id and blade.weight == listed.weight
}

fn is_listed(db: State, key: SetKey, serial: Str) -> Bool {
  db.sets.get(key) is some(set) and set.blades.any(blade => blade.serial == serial)
}

// Each blade that a set lists is a blade of that model and weight, which belongs to that set.
pub spec fn is_in_order(db: State) -> Bool {
  every key: SetKey {
    if db.sets.row(key) is some(set) {
      every listed in set.blades { is_allotted(db, listed, key, set.model_id) }
    }
  }
}

pub proof fn a_new_yard_is_in_order() {
  claim is_in_order(State {}) and is_numbered(State {}) and shipments_have_no_gaps(State {})
}

// The harm that all this is to prevent.
pub proof fn no_blade_is_in_two_sets(db: State, one: SetKey, another: SetKey) {
  require is_in_order(db) and one != another
  claim if db.sets.row(one) is some(first) and db.sets.row(another) is some(second) {
    every mine in first.blades {
      every theirs in second.blades { mine.serial != theirs.serial }
    }
  }
}
