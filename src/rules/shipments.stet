// Each shipped set is on one certificate, which never changes.
part of rules

pub fn shipments_are_untouched(before: State, after: State) -> Bool {
  after.shipments.all_old_rows(before.shipments, _ => false)
}

// A set can name only one shipment, so it's on exactly one certificate. That has to be a new one,
// or a certificate that has been given out would gain a set.
pub fn sets_leave_in_new_shipments(before: State, after: State) -> Bool {
  after.sets.all_changes(before.sets, (key, _, new_set) => {
    set = new_set else return true
    sequence = set.shipment else return set.stage is not :shipped
    after.shipments.has((key.0, sequence)) and not before.shipments.has((key.0, sequence))
  })
}

pub fn shipments_follow_on(before: State, after: State) -> Bool {
  after.shipments.all_changes(before.shipments, (key, _, new_shipment) => {
    shipment = new_shipment else return true
    (number, sequence) = key
    (sequence == 1 or before.shipments.has((number, sequence - 1)))
      and after.orders.get(number)?.owner == shipment.owner
      and after.sets_of(number).any(((_, set)) => set.shipment == sequence)
  })
}

// ## What the claims mean

pub spec fn is_shipped_in(db: State, key: SetKey, shipment: ShipmentKey) -> Bool {
  key.0 == shipment.0 and db.sets.row(key)?.shipment == shipment.1
}

// Nothing changes that an existing certificate is made from, or that says who may open it.
pub spec fn certified_rows_are_kept(before: State, after: State) -> Bool {
  every shipment: ShipmentKey {
    if before.shipments.row(shipment) is not none and before.orders.row(shipment.0) is some(order) {
      identical(after.shipments.row(shipment), before.shipments.row(shipment))
        and after.orders.row(shipment.0)?.owner == order.owner
        and every key: SetKey {
          if is_shipped_in(before, key, shipment) or is_shipped_in(after, key, shipment) {
            identical(after.sets.row(key), before.sets.row(key))
          }
        }
    }
  }
}

// Each order's shipments count up from 1, and any that a set names is there.
pub spec fn shipments_have_no_gaps(db: State) -> Bool {
  (every key: ShipmentKey {
    db.shipments.row(key) is none
      or key.1 == 1
      or (key.1 > 1 and db.shipments.row((key.0, key.1 - 1)) is not none)
  })
    and every key: SetKey {
      if db.sets.row(key) is some(set) and set.shipment is some(sequence) {
        db.shipments.row((key.0, sequence)) is not none
      }
    }
}
