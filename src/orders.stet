// Orders as their buyers and the staff see them.
import fields
import text_search
import extra/data_table { Query, ServerPage }
import server/backend { User }
import ./access { WholeOrder }
import ./account
import ./history { HistoryLine }
import ./ordering
import ./queue { is_line_for }
import ./sets { ShownSet }
import ./state { BladeSet, SetKey, Stage, State }

// `status` is the stage of the set that's furthest behind, and `progress` counts each stage.
pub data ListedOrder {
  number: Int,
  title: Text,
  buyer: Text,
  model: Text,
  contents: Text,
  status: Stage,
  progress: Text,
  placed_at: Moment,
}

pub ListedOrder is fields.Fields

pub data OrderDetail {
  summary: ListedOrder,
  note: Text,
  sets: List<ShownSet>,
  may_add_sets: Bool,
  history: List<HistoryLine>,
}

// privacy.stet proves that these queries show a buyer nothing of anyone else's orders.
export query list(user: User, db: State, query: Query) -> ServerPage<ListedOrder> {
  search(db, access.whole_orders(db, user), query)
}

fn search(db: State, visible: [WholeOrder], query: Query) -> ServerPage<ListedOrder> {
  (words, statuses) = (query.search_words(), query.filter_values("status"))
  var found = List<ListedOrder>()
  for whole in visible {
    order = summarize(db, whole)
    text: Text = "{order.title} {order.buyer} {order.model}"
    is_wanted = statuses.is_empty() or statuses.has(order.status.name)
    if is_wanted and words.all(word => text_search.contains(text, word)) { found.push(order) }
  }

  if query.order("-title").is_descending { found.reverse() }
  query.page_of(found)
}

export query one(user: User, db: State, number: Int) -> OrderDetail {
  describe(db, access.whole_order(db, user, number))
}

fn describe(db: State, whole: WholeOrder) -> OrderDetail {
  OrderDetail {
    summary: summarize(db, whole),
    note: whole.owned.order.note,
    sets: whole.sets.map(((key, set)) => ShownSet(db, key, set)),
    may_add_sets: ordering.obstacle_to_adding(whole.sets) is none,
    history: whole.owned.order.history.map(event => HistoryLine(db, whole.number, event)),
  }
}

// `ahead` counts the older sets of the same model that other orders have waiting.
pub data SetInLine { position: Int, ahead: Int }

// This has each of the order's waiting sets, since one that was added may be behind more than the
// rest. It's all that a buyer is told of others' orders.
export query sets_ahead(user: User, db: State, number: Int) -> List<SetInLine> {
  claim if succeeds {
    any line: List<SetKey> {
      any position: Int {
        db.sets.row((number, position)) is some(own) and is_line_for(line, db, own.model_id)
      } and result == sets_in_line(line, number)
    }
  }

  (_, own) = access.whole_order(db, user, number).sets[0]
  sets_in_line(queue.line_for(db, own.model_id), number)
}

fn sets_in_line(line: [SetKey], number: Int) -> List<SetInLine> {
  claim result.map(set => set.position) == line.filter(key => key.0 == number).map(key => key.1)
  claim every set in result {
    any at, key in line {
      key == (number, set.position) and set.ahead == line[..at].count(older => older.0 != number)
    }
  }

  var found = List<SetInLine>(), ahead = 0
  for done, key in line {
    invariant ahead == line[..done].count(older => older.0 != number)
    invariant found.map(set => set.position)
      == line[..done].filter(own => own.0 == number).map(own => own.1)
    invariant every set in found {
      any at, own in line {
        own == (number, set.position) and set.ahead == line[..at].count(older => older.0 != number)
      }
    }

    if key.0 == number { found.push(SetInLine { position: key.1, ahead }) } else { ahead += 1 }
  }

  found
}

fn summarize(db: State, whole: WholeOrder) -> ListedOrder {
  WholeOrder { number, owned: access.OwnedOrder { buyer_id, order }, .. } = whole
  ordered = whole.sets.map(((_, set)) => copy set)
  stages = Stage.all.filter(stage => ordered.any(set => set.stage == stage))
  ListedOrder {
    number,
    title: "{number} · {order.site}",
    buyer: account.name_of(db, buyer_id),
    model: db.model(ordered[0].model_id).name,
    contents: contents(ordered),
    status: stages[0],
    progress: stages
      .map(stage => "{ordered.count(set => set.stage == stage)} {stage.name}")
      .join(", "),
    placed_at: order.placed_at,
  }
}

fn contents(ordered: [BladeSet]) -> Text {
  if ordered[0].pair is none {
    ordered.size.with_noun("full set", "full sets")
  } else {
    "1 replacement"
  }
}
