// Entering finished blades, and correcting them until they're reserved.
import calls { Edit, Seen }
import server/backend { Now, Staff }
import ../share/serials { Serial }
import ../share/weights { Weight }
import ./access
import ./models
import ./state { Blade, State }

pub type HoldReason = state.HoldReason

// What a decision about a blade depends on.
pub data SeenBlade { serial: Text, weight: Weight, hold: Text? }

pub fn SeenBlade.new(serial: Str, blade: Blade) -> SeenBlade {
  SeenBlade { serial, weight: blade.weight, hold: blade.hold_reason() }
}

export mutation add(
  _: Staff,
  edit db: State,
  now: Now,
  model_id: Text,
  serial: Serial,
  weight: Weight,
) {
  if models.weight_problem(access.model(db, model_id), weight) is some(problem) {
    fail calls.invalid(problem, field: "weight")
  }

  key = serials.canonical(serial)
  if db.blades.has(key) {
    fail calls.invalid("{key} has already been entered.", field: "serial")
  }

  db.blades.insert(key, Blade { model_id, weight, entered_at: now })
}

export mutation reweigh(_: Staff, edit db: State, serial: Text, change: Edit<Weight>) -> Weight {
  blade = access.blade_to_change(db, serial)
  weight = change.over(blade.weight)
  if models.weight_problem(db.model(blade.model_id), weight) is some(problem) {
    fail calls.invalid(problem)
  }

  db.blades.put(serial, Blade { ..blade, weight })
  weight
}

// A blade that's on hold, as for an inspection, isn't proposed for any set.
export mutation hold(_: Staff, edit db: State, seen: Seen<SeenBlade>, reason: HoldReason) {
  blade = unchanged(db, seen)
  db.blades.put(seen.value.serial, Blade { ..blade, status: :on_hold(reason) })
}

export mutation return_to_stock(_: Staff, edit db: State, seen: Seen<SeenBlade>) {
  blade = unchanged(db, seen)
  db.blades.put(seen.value.serial, Blade { ..blade, status: :in_stock })
}

export mutation remove(_: Staff, edit db: State, seen: Seen<SeenBlade>) {
  _ = unchanged(db, seen)
  db.blades.remove(seen.value.serial)
}

fn unchanged(db: State, seen: Seen<SeenBlade>) -> Blade {
  blade = access.blade_to_change(db, seen.value.serial)
  seen.check_unchanged(SeenBlade(seen.value.serial, blade))
  blade
}
