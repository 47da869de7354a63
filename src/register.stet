// The register of every blade that has been entered. It only grows, so it's sent a page at a time.
import fields
import text_search
import extra/data_table { Query, ServerPage }
import server/backend { Staff }
import ../share/weights { Weight }
import ./state { Blade, State }

pub type Whereabouts = in_stock | on_hold | reserved | shipped

pub data ListedBlade {
  serial: Text,
  model: Text,
  weight: Weight,
  status: Whereabouts,
  hold: Text?,
  order_number: Int?,
  entered_at: Moment,
}

pub ListedBlade is fields.Fields

export query list(_: Staff, db: State, query: Query) -> ServerPage<ListedBlade> {
  (words, models, statuses) =
    (query.search_words(), query.filter_values("model"), query.filter_values("status"))
  var found = db.blades.all().map(row => describe(db, row.key(), row.value()))
  found.retain(blade => words.all(word => text_search.contains(blade.serial, word)))
  found.retain(blade => models.is_empty() or models.has(blade.model))
  found.retain(blade => statuses.is_empty() or statuses.has(blade.status.name))

  order = query.order("-entered_at")
  match order.field {
    "serial" => {}
    "model" => found.sort_by(blade => blade.model.lower_ascii())
    "weight" => found.sort_by(blade => blade.weight)
    "status" => found.sort_by(blade => Int(blade.status))
    else => found.sort_by(blade => blade.entered_at)
  }

  if order.is_descending { found.reverse() }
  query.page_of(found)
}

fn describe(db: State, serial: Str, blade: Blade) -> ListedBlade {
  ListedBlade {
    serial,
    model: db.model(blade.model_id).name,
    weight: blade.weight,
    status: match blade.status {
      :in_stock => :in_stock
      :on_hold(_) => :on_hold
      :allotted(key) => if db.sets.get(key)?.stage == :shipped { :shipped } else { :reserved }
    },
    hold: blade.hold_reason(),
    order_number: if blade.status is :allotted(key) { key.0 } else { none },
    entered_at: blade.entered_at,
  }
}
