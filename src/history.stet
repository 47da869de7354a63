// Each order keeps a history of who did what to it, which its buyer and the staff can read.
import server/backend { User }
import server/private_rows { Private }
import ./access
import ./state { Deed, Event, State }

pub fn record(edit db: State, user: User, now: Moment, number: Int, deed: Deed) {
  var found = access.order(db, user, number)
  found.order.history.push(Event { at: now, user_id: user.id, deed })
  db.orders.put(number, Private(found.buyer_id, found.order))
}
