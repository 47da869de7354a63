// Who may see and do what. Queries and mutations get their rows from these functions, and don't
// test the user themselves. An export that takes `Staff` is refused to buyers before it runs.
import calls
import ./state { Blade, Model, State }

// Everyone who is signed in may see the models.
pub fn model(db: State, id: Str) -> Model {
  db.models.get(id) else fail calls.not_found("There's no such model.")
}

pub fn blade_to_change(db: State, serial: Str) -> Blade {
  db.blades.get(serial) else fail calls.not_found("That blade has been removed.")
}
