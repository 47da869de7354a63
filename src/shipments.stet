// Each time that some of an order's sets leave the yard is a shipment, with a weight certificate.
import calls
import server/backend { User }
import server/private_rows { Private }
import ../share/rotors { Pair, Weighed }
import ../share/weights { Kg, Spread, Weight }
import ./access
import ./account
import ./fairness
import ./privacy { outcome }
import ./rules { is_shipped_in }
import ./state { BladeSet, Consignment, Model, SetKey, Shipment, ShipmentKey, State }

// Saves the order's next shipment, and returns its place among them.
pub fn add(
  edit db: State,
  user: User,
  now: Moment,
  number: Int,
  model: Model,
  consignment: Consignment,
) -> Int {
  access.OwnedOrder { buyer_id, order } = access.order(db, user, number)
  sequence = next_sequence(db, number)
  shipment = Shipment {
    shipped_at: now,
    consignment,
    shipper: account.name_of(db, user.id),
    site: order.site,
    buyer: account.name_of(db, buyer_id),
    model: model.name,
    nominal: model.nominal,
  }

  db.shipments.insert((number, sequence), Private(buyer_id, shipment))
  sequence
}

fn next_sequence(db: State, number: Int) -> Int {
  claim result == 1 or db.shipments.row((number, result - 1)) is not none
  claim db.shipments.row((number, result)) is none

  (_, last) = db.shipments.all().under(number).reversed().limit(1).keys().first() else return 1
  last + 1
}

pub data CertifiedSet { key position: Int, pair: Pair?, blades: List<Weighed>, allowed: Spread }

// The count and the total leave out any pair in service.
pub data Certificate {
  key sequence: Int,
  shipped_at: Moment,
  consignment: Text,
  shipper: Text,
  site: Text,
  buyer: Text,
  model: Text,
  nominal: Weight,
  sets: List<CertifiedSet>,
  blade_count: Int,
  total_weight: Kg,
}

export query certificate(user: User, db: State, number: Int, sequence: Int) -> Certificate {
  // It has just the sets that left in this shipment, in order, and as they're saved.
  claim if succeeds {
    every position: Int {
      result.sets.any(set => set.position == position)
        == (db.sets.row((number, position))?.shipment == sequence)
    }
  }

  claim if succeeds {
    every i in 1..result.sets.size { result.sets[i - 1].position < result.sets[i].position }
  }

  claim if succeeds {
    every set in result.sets {
      db.sets.row((number, set.position)) is some(saved)
        and saved.stage is :shipped
        and (saved.pair, saved.blades) == (set.pair, set.blades)
        and saved.shipped_within == set.allowed
    }
  }

  // The count and the total are of those sets' new blades.
  claim if succeeds {
    result.blade_count == result.sets.sum(set => set.blades.size)
      and result.total_weight.units == result.sets.sum(set => fairness.total(set.blades))
  }

  find_certificate(db, user, (number, sequence))
    else fail calls.not_found("There's no such shipment.")
}

pub fn find_certificate(db: State, user: User, key: ShipmentKey) -> Certificate? {
  certify(key.1, try access.find_shipment(db, user, key), sets_shipped_in(db, key))
}

fn sets_shipped_in(db: State, shipment: ShipmentKey) -> List<(SetKey, BladeSet)> {
  claim every j in 0..result.size {
    every i in 0..j { result[i].0 < result[j].0 }
  }

  claim every (key, set) in result {
    is_shipped_in(db, key, shipment) and identical(db.sets.row(key), some(set))
  }

  claim every key: SetKey {
    not is_shipped_in(db, key, shipment) or any row in result { row.0 == key }
  }

  db.sets_of(shipment.0).filter(((_, set)) => set.shipment == shipment.1)
}

// Gives the order's first shipment first.
export query of_order(user: User, db: State, number: Int) -> List<Certificate> {
  _ = access.order(db, user, number)
  keys_of(db, number).map(key => find_certificate(db, user, key)).filter_map(found => found)
}

pub fn keys_of(db: State, number: Int) -> List<ShipmentKey> {
  claim every j in 0..result.size {
    every i in 0..j { result[i] < result[j] }
  }

  claim every key: ShipmentKey {
    result.has(key) == (key.0 == number and db.shipments.row(key) is not none)
  }

  db.shipments.all().under(number).keys()
}

// This is given only rows that never change, and so can't show a later edit.
fn certify(sequence: Int, shipment: Shipment, sets: [(SetKey, BladeSet)]) -> Certificate {
  Shipment { shipped_at, consignment, shipper, site, buyer, model, nominal } = shipment
  certified = sets.map(((key, set)) => CertifiedSet {
    position: key.1,
    pair: set.pair,
    blades: set.blades,
    allowed: set.shipped_within else panic("it's in a shipment"),
  })

  Certificate {
    sequence,
    shipped_at,
    consignment,
    shipper,
    site,
    buyer,
    model,
    nominal,
    sets: certified,
    blade_count: certified.sum(set => set.blades.size),
    total_weight: Kg.units(certified.sum(set => set.blades.sum(blade => blade.weight.units))),
  }
}

// The harm that the store's rules for shipments are to prevent. Whoever could open a certificate
// gets the same one after any change, since state.stet proves this condition of them all. Nothing
// calls this.
pub fn a_certificate_never_changes(
  user: User,
  before: State,
  after: State,
  key: ShipmentKey,
) -> ProofOnly<Bool> fails nothing {
  claim if rules.certified_rows_are_kept(before, after) { result }

  first = outcome(() => certificate(user, before, key.0, key.1))
  second = outcome(() => certificate(user, after, key.0, key.1))
  proof if rules.certified_rows_are_kept(before, after) and first is :replied(_) {
    has_same_sets(before, after, key)
  }

  proof_only(first is :refused(_) or identical(first, second))
}

proof fn has_same_sets(before: State, after: State, shipment: ShipmentKey) {
  require before.shipments.row(shipment) is not none and before.orders.row(shipment.0) is not none
  require rules.certified_rows_are_kept(before, after)
  claim identical(sets_shipped_in(before, shipment), sets_shipped_in(after, shipment))

  spec (earlier, later) = (sets_shipped_in(before, shipment), sets_shipped_in(after, shipment))
  prove every row in earlier {
    any other in later { identical(row, other) }
  }

  prove every row in later {
    any other in earlier { identical(row, other) }
  }

  same_members_sorted(earlier, later, (a, b) => a.0 < b.0)
}
