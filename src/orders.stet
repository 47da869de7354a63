// Orders as their buyers and the staff see them.
import fields
import text_search
import extra/data_table { Query, ServerPage }
import server/backend { User }
import ./access
import ./account
import ./history { HistoryLine }
import ./sets { ShownSet }
import ./state { BladeSet, Stage, State }

// `status` is the stage of the set that's furthest behind, and `progress` counts each stage.
pub data ListedOrder {
  number: Int,
  title: Text,
  buyer: Text,
  model: Text,
  contents: Text,
  status: Stage,
  progress: Text,
  placed_at: Moment,
}

pub ListedOrder is fields.Fields

pub data OrderDetail {
  summary: ListedOrder,
  note: Text,
  sets: List<ShownSet>,
  history: List<HistoryLine>,
}

export query list(user: User, db: State, query: Query) -> ServerPage<ListedOrder> {
  (words, statuses) = (query.search_words(), query.filter_values("status"))
  var found = List<ListedOrder>()
  for number in access.order_numbers(db, user) {
    order = summarize(db, user, number)
    text: Text = "{order.title} {order.buyer} {order.model}"
    is_wanted = statuses.is_empty() or statuses.has(order.status.name)
    if is_wanted and words.all(word => text_search.contains(text, word)) { found.push(order) }
  }

  if query.order("-title").is_descending { found.reverse() }
  query.page_of(found)
}

export query one(user: User, db: State, number: Int) -> OrderDetail {
  order = access.order(db, user, number).order
  OrderDetail {
    summary: summarize(db, user, number),
    note: order.note,
    sets: db.sets.all().under(number).map(row => ShownSet(db, row.key(), row.value())),
    history: order.history.map(event => HistoryLine(db, event)),
  }
}

// How many older sets of the same model are waiting. It's all that a buyer is told of others'
// orders.
export query sets_ahead(user: User, db: State, number: Int) -> Int {
  _ = access.order(db, user, number)
  model_id = db.sets_of(number)[0].model_id
  db.sets.all_with_key(it => it.waiting, model_id).keys().count(key => key.0 < number)
}

pub fn summarize(db: State, user: User, number: Int) -> ListedOrder {
  access.OwnedOrder { buyer_id, order } = access.order(db, user, number)
  ordered = db.sets_of(number)
  stages = Stage.all.filter(stage => ordered.any(set => set.stage == stage))
  ListedOrder {
    number,
    title: "{number} · {order.site}",
    buyer: account.name_of(db, buyer_id),
    model: db.model(ordered[0].model_id).name,
    contents: contents(ordered),
    status: stages[0],
    progress: stages
      .map(stage => "{ordered.count(set => set.stage == stage)} {stage.name}")
      .join(", "),
    placed_at: order.placed_at,
  }
}

fn contents(ordered: [BladeSet]) -> Text {
  if ordered[0].pair is none {
    ordered.size.with_noun("full set", "full sets")
  } else {
    "1 replacement"
  }
}
