// The models of blade that the factory makes, each with the spread that its rotors may have.
import calls { Edit }
import unicode
import server/backend { Staff, Tx, User }
import ../share/rotors { WeightRange, accepted_weights }
import ../share/weights { Kg, Spread, Weight, kg }
import ./access
import ./state { Model, ModelName, State }

pub data Details { name: ModelName, nominal: Weight, spread: Spread }
pub data ListedModel { key id: Text, details: Details }

pub fn Details.new(model: Model) -> Details {
  Details { name: model.name, nominal: model.nominal, spread: model.spread }
}

// Gives the models in the order of their names.
export query list(_: User, db: State) -> List<ListedModel> {
  db.models
    .all_by(it => it.name)
    .map(row => ListedModel { id: row.key(), details: Details(row.value()) })
}

export mutation add(_: Staff, edit db: State, edit tx: Tx, details: Details) -> Text {
  id = tx.new_id()
  save(edit db, id, details)
  id
}

export mutation update(_: Staff, edit db: State, id: Text, change: Edit<Details>) -> Details {
  details = change.over(Details(access.model(db, id)))
  save(edit db, id, details)
  details
}

fn save(edit db: State, id: Str, details: Details) {
  Details { name, nominal, spread } = details
  if db.models.find(it => it.name, unicode.name_key(name)) is some((other, _)) and other != id {
    fail calls.invalid("There's already a model with that name.", field: "name")
  }

  // A spread this wide would match almost any blades, so it's probably a weight in the wrong field.
  widest = nominal.div(10, :down)
  if spread > widest {
    fail calls.invalid(
      "The spread can be at most {kg(widest)}, a tenth of the design weight.",
      field: "spread",
    )
  }

  db.models.put(id, Model { name, nominal, spread })
}

pub fn weight_problem(model: Model, weight: Weight) -> Text? {
  if accepted_weights(model.nominal).has(weight) { return none }
  "{kg(weight)} is too far from the {kg(model.nominal)} that {model.name} blades should weigh."
}

// The range isn't empty, and no weight in it would be refused as a slip.
pub spec fn accepts_all_of(model: Model, range: WeightRange) -> Bool {
  range.low <= range.high and every amount: Kg {
    if range.has(amount) {
      Weight.of(amount) is some(weight) and weight_problem(model, weight) is none
    }
  }
}
