// What staff see of the matching.
import server/backend { User }
import ../share/rotors { Pair, Weighed, accepted_weights }
import ./access
import ./account
import ./fairness { is_fair }
import ./models { Details }
import ./queue { Queue, is_line_for, is_stock_of }
import ./sets { ShownSet }
import ./shortfalls { Outlook }
import ./state { SetKey, State }

// Who a set is for. It has `added_at` if it was added to their order later.
pub data Customer {
  site: Text,
  buyer_id: Text,
  buyer: Text,
  note: Text,
  placed_at: Moment,
  added_at: Moment?,
}

pub data QueuedSet { number: Int, position: Int, customer: Customer, pair: Pair?, outlook: Outlook }

// `stock` goes from the lightest blade, and `queue` from the oldest set.
pub data Board { model: Details, stock: List<Weighed>, queue: List<QueuedSet> }

spec fn Board.keys(self) -> List<SetKey> { @queue.map(set => (set.number, set.position)) }
spec fn Board.pairs(self) -> List<Pair?> { @queue.map(set => set.pair) }
spec fn Board.proposals(self) -> List<List<Weighed>> { @queue.map(set => set.outlook.blades()) }

export query for_model(user: User, db: State, id: Text) -> Board {
  // It has the model's whole stock and whole line, with the weights and the spread that are saved.
  claim if succeeds {
    is_stock_of(result.stock, db, id) and is_line_for(result.keys(), db, id)
  }

  claim if succeeds { db.models.row(id)?.spread == result.model.spread }
  claim if succeeds {
    every set in result.queue {
      db.sets.row((set.number, set.position)) is some(saved) and identical(saved.pair, set.pair)
    }
  }

  // Its proposals follow the rules.
  claim if succeeds {
    is_fair(result.proposals(), result.stock, result.pairs(), result.model.spread)
  }

  // What it says that each waiting set is short of is right.
  claim if succeeds {
    every place, set in result.queue {
      if set.outlook is :short(shortfall) {
        shortfall.is_right(
          place,
          result.proposals(),
          result.stock,
          result.pairs(),
          result.model.spread,
          accepted_weights(result.model.nominal),
        )
      }
    }
  }

  // No blade is made in vain: there's a weight in each range, and the yard would accept any of
  // them.
  claim if succeeds {
    every set in result.queue {
      every range in set.outlook.ranges() {
        db.models.row(id) is some(model) and models.accepts_all_of(model, range)
      }
    }
  }

  access.check_staff(user)
  model = Details(access.model(db, id))
  Queue { stock, keys, pairs, allowed } = Queue(db, id)
  spec in_stock = stock
  var board = Board { model, stock: stock.sorted_by(blade => blade.weight), queue: [] }
  proof queue.stock_can_be_reordered(in_stock, board.stock, db, id)
  outlooks = shortfalls.outlooks(board.stock, pairs, allowed, accepted_weights(model.nominal))
  for i, outlook in outlooks {
    invariant board.queue.size == i
    invariant every done, set in board.queue {
      (set.number, set.position) == keys[done]
        and identical(set.pair, pairs[done])
        and identical(set.outlook, outlooks[done])
    }

    (number, position) = keys[i]
    board.queue.push(QueuedSet {
      number,
      position,
      customer: customer(db, user, keys[i]),
      pair: pairs[i],
      outlook,
    })
  }

  prove board.keys() == keys and board.pairs() == pairs
  prove board.proposals() == outlooks.map(outlook => outlook.blades())
  board
}

pub data ReservedSet { set: ShownSet, model: Text, customer: Customer }

// Gives the oldest order's sets first.
export query to_ship(user: User, db: State) -> List<ReservedSet> {
  access.check_staff(user)
  var reserved = List<ReservedSet>()
  for row in db.sets.all_by(it => it.reserved) {
    (key, set) = (row.key(), row.value())
    reserved.push(ReservedSet {
      set: ShownSet(db, key, set),
      model: db.model(set.model_id).name,
      customer: customer(db, user, key),
    })
  }

  reserved
}

fn customer(db: State, user: User, key: SetKey) -> Customer {
  access.OwnedOrder { buyer_id, order } = access.order(db, user, key.0)
  Customer {
    site: order.site,
    buyer_id,
    buyer: account.name_of(db, buyer_id),
    note: order.note,
    placed_at: order.placed_at,
    added_at: order.history.first_where(
      event => event.deed is :added(positions) and positions.has(key.1)
    )?.at,
  }
}
