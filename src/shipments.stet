// Each time that some of an order's sets leave the yard is a shipment.
import server/backend { User }
import server/private_rows { Private }
import ./access
import ./account
import ./state { Consignment, Model, Shipment, State }

// Saves the order's next shipment, and returns its place among them.
pub fn add(
  edit db: State,
  user: User,
  now: Moment,
  number: Int,
  model: Model,
  consignment: Consignment,
) -> Int {
  access.OwnedOrder { buyer_id, order } = access.order(db, user, number)
  sequence = db.shipments.count_under(number) + 1
  shipment = Shipment {
    shipped_at: now,
    consignment,
    shipper: account.name_of(db, user.id),
    site: order.site,
    buyer: account.name_of(db, buyer_id),
    model: model.name,
    nominal: model.nominal,
  }

  db.shipments.insert((number, sequence), Private(buyer_id, shipment))
  sequence
}
