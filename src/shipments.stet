// Each time that some of an order's sets leave the yard is a shipment, with a weight certificate.
import server/backend { User }
import server/private_rows { Private }
import ../share/rotors { Pair, Weighed }
import ../share/weights { Kg, Spread, Weight }
import ./access
import ./account
import ./state { BladeSet, Consignment, Model, SetKey, Shipment, State }

// Saves the order's next shipment, and returns its place among them.
pub fn add(
  edit db: State,
  user: User,
  now: Moment,
  number: Int,
  model: Model,
  consignment: Consignment,
) -> Int {
  access.OwnedOrder { buyer_id, order } = access.order(db, user, number)
  sequence = db.shipments.count_under(number) + 1
  shipment = Shipment {
    shipped_at: now,
    consignment,
    shipper: account.name_of(db, user.id),
    site: order.site,
    buyer: account.name_of(db, buyer_id),
    model: model.name,
    nominal: model.nominal,
  }

  db.shipments.insert((number, sequence), Private(buyer_id, shipment))
  sequence
}

pub data CertifiedSet { key position: Int, pair: Pair?, blades: List<Weighed>, allowed: Spread }

// The count and the total leave out any pair in service.
pub data Certificate {
  key sequence: Int,
  shipped_at: Moment,
  consignment: Text,
  shipper: Text,
  site: Text,
  buyer: Text,
  model: Text,
  nominal: Weight,
  sets: List<CertifiedSet>,
  blade_count: Int,
  total_weight: Kg,
}

export query certificate(user: User, db: State, number: Int, sequence: Int) -> Certificate {
  shipment = access.shipment(db, user, (number, sequence))
  certify(sequence, shipment, db.sets_of(number).filter(((_, set)) => set.shipment == sequence))
}

// Gives the order's first shipment first.
export query of_order(user: User, db: State, number: Int) -> List<Certificate> {
  _ = access.order(db, user, number)
  db.shipments.all().under(number).keys().map(key => certificate(user, db, number, key.1))
}

// This is given only rows that never change, and so can't show a later edit.
fn certify(sequence: Int, shipment: Shipment, sets: [(SetKey, BladeSet)]) -> Certificate {
  Shipment { shipped_at, consignment, shipper, site, buyer, model, nominal } = shipment
  blades = sets.flat_map(((_, set)) => copy set.blades)
  Certificate {
    sequence,
    shipped_at,
    consignment,
    shipper,
    site,
    buyer,
    model,
    nominal,
    sets: sets.map(((key, set)) => CertifiedSet {
      position: key.1,
      pair: set.pair,
      blades: set.blades,
      allowed: set.shipped_within else panic("it's in a shipment"),
    }),
    blade_count: blades.size,
    total_weight: Kg.units(blades.sum(blade => blade.weight.units)),
  }
}
