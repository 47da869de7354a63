// Each order keeps a history of who did what to it, which its buyer and the staff can read.
import server/backend { User }
import server/private_rows { Private }
import ../share/wording { naming_sets, shipment_number }
import ../share/weights { kg }
import ./access
import ./account
import ./state { Deed, Event, State }

pub fn record(edit db: State, user: User, now: Moment, number: Int, deed: Deed) {
  var found = access.order(db, user, number)
  found.order.history.push(Event { at: now, user_id: user.id, deed })
  db.orders.put(number, Private(found.buyer_id, found.order))
}

pub data HistoryLine { at: Moment, text: Text }

pub fn HistoryLine.new(db: State, number: Int, event: Event) -> HistoryLine {
  HistoryLine {
    at: event.at,
    text: "{account.name_of(db, event.user_id)} {words_for(number, event.deed)}",
  }
}

fn words_for(number: Int, deed: Deed) -> Text {
  match deed {
    :pair_corrected(pair) | :pair_corrected_by_staff(pair) =>
      "corrected the weights to {kg(pair.first)} and {kg(pair.second)}"
    :reserved(position) => "reserved blades for set {position}"
    :reserved_together(positions) => "reserved blades for {naming_sets(positions)}"
    :released(position) => "released the blades of set {position}"
    :shipped(position, consignment) => "shipped set {position}{as_consignment(consignment)}"
    :shipment_made(sequence, positions, consignment) => "shipped {naming_sets(positions)} in shipment {shipment_number(number, sequence)}{as_consignment(consignment)}"
    :added(positions) => "added {naming_sets(positions)}"
    :canceled(positions) => "canceled {naming_sets(positions)}"
  }
}

fn as_consignment(consignment: Str) -> Text {
  if consignment.is_blank() { "" } else { " as consignment {consignment}" }
}
