// What staff see of the matching.
import server/backend { User }
import ../share/rotors { Pair, Weighed }
import ./access
import ./account
import ./models { Details }
import ./queue { Queue }
import ./sets { ShownSet }
import ./shortfalls { Outlook }
import ./state { State }

pub data Customer { site: Text, buyer: Text, note: Text, placed_at: Moment }
pub data QueuedSet { number: Int, position: Int, customer: Customer, pair: Pair?, outlook: Outlook }

// `stock` goes from the lightest blade, and `queue` from the oldest set.
pub data Board { model: Details, stock: List<Weighed>, queue: List<QueuedSet> }

export query for_model(user: User, db: State, id: Text) -> Board {
  access.check_staff(user)
  model = Details(access.model(db, id))
  waiting = Queue(db, id)
  var board = Board { model, stock: waiting.stock.sorted_by(blade => blade.weight), queue: [] }
  for i, outlook in shortfalls.outlooks(waiting.stock, waiting.pairs, waiting.allowed) {
    (number, position) = waiting.keys[i]
    board.queue.push(QueuedSet {
      number,
      position,
      customer: customer(db, user, number),
      pair: waiting.pairs[i],
      outlook,
    })
  }

  board
}

pub data ReservedSet { set: ShownSet, model: Text, customer: Customer }

// Gives the oldest order's sets first.
export query to_ship(user: User, db: State) -> List<ReservedSet> {
  access.check_staff(user)
  var reserved = List<ReservedSet>()
  for row in db.sets.all_by(it => it.reserved) {
    (key, set) = (row.key(), row.value())
    reserved.push(ReservedSet {
      set: ShownSet(db, key, set),
      model: db.model(set.model_id).name,
      customer: customer(db, user, key.0),
    })
  }

  reserved
}

fn customer(db: State, user: User, number: Int) -> Customer {
  access.OwnedOrder { buyer_id, order } = access.order(db, user, number)
  Customer {
    site: order.site,
    buyer: account.name_of(db, buyer_id),
    note: order.note,
    placed_at: order.placed_at,
  }
}
