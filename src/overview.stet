// The state of the whole yard, for the staff's first screen.
import server/backend { User }
import ./access
import ./board { QueuedSet }
import ./models { Details }
import ./state { State }

// `wanted` has the oldest few of the `short` sets, leaving out those that no new blade would help.
pub data ModelSummary {
  key id: Text,
  model: Details,
  in_stock: Int,
  proposed: Int,
  short: Int,
  wanted: List<QueuedSet>,
}

pub data Overview { models: List<ModelSummary>, to_ship: Int }

const max_wanted = 4

export query get(user: User, db: State) -> Overview {
  access.check_staff(user)
  var summaries = List<ModelSummary>()
  for id in db.models.all_by(it => it.name).keys() {
    board.Board { model, stock, queue } = board.for_model(user, db, id)
    proposed = queue.count(set => set.outlook is :proposed(_))
    var wanted = queue.filter(
      set => set.outlook is :short(:one_more(_) | :two_more(_) | :three_more | :spares_off_design)
    )
    wanted.truncate(max_wanted)
    summaries.push(ModelSummary {
      id,
      model,
      in_stock: stock.size,
      proposed,
      short: queue.size - proposed,
      wanted,
    })
  }

  Overview { models: summaries, to_ship: db.sets.all_by(it => it.reserved).count() }
}
