// Entering finished blades, and correcting them until they're reserved.
import calls { Edit, Seen }
import server/backend { Now, Staff }
import ../share/serials { Serial }
import ../share/weights { Weight }
import ./access
import ./matching
import ./models
import ./queue { Queue }
import ./scale_log
import ./state { Blade, State }

pub type HoldReason = state.HoldReason

// Anyone can lengthen the line, and the matching slows down with it. A blade mustn't wait for that.
const max_line_to_match = 1_000

// What a decision about a blade depends on.
pub data SeenBlade { serial: Text, weight: Weight, hold: Text? }

pub fn SeenBlade.new(serial: Str, blade: Blade) -> SeenBlade {
  SeenBlade { serial, weight: blade.weight, hold: blade.hold_reason() }
}

// This and `add_many` return the order of each waiting set that has now got a proposal, or none if
// the line is too long to work that out.
export mutation add(
  _: Staff,
  edit db: State,
  now: Now,
  model_id: Text,
  serial: Serial,
  weight: Weight,
) -> List<Int>? {
  claim before matching.propose(_, line, _) { line.size <= max_line_to_match }

  _ = access.model(db, model_id)
  earlier = short_queue(db, model_id)
  enter(edit db, serials.canonical(serial), Blade { model_id, weight, entered_at: now })
  (try short_queue(db, model_id)).completed_since(try earlier)
}

// Enters all of a pasted list, or none of it.
export mutation add_many(
  _: Staff,
  edit db: State,
  now: Now,
  model_id: Text,
  lines: Text,
) -> List<Int>? {
  claim before matching.propose(_, line, _) { line.size <= max_line_to_match }

  _ = access.model(db, model_id)
  earlier = short_queue(db, model_id)
  for blade in scale_log.parse(lines) {
    enter(edit db, blade.serial, Blade {
      model_id,
      weight: blade.weight,
      entered_at: now,
    }) catch problem {
      fail scale_log.refusal(problem.message)
    }
  }

  (try short_queue(db, model_id)).completed_since(try earlier)
}

fn short_queue(db: State, model_id: Str) -> Queue? {
  if db.sets.count_by(it => it.waiting, model_id) > max_line_to_match { return none }
  Queue(db, model_id)
}

fn enter(edit db: State, serial: Str, take blade: Blade) {
  if db.blades.has(serial) {
    fail calls.invalid("{serial} has already been entered.", field: "serial")
  }

  if models.weight_problem(db.model(blade.model_id), blade.weight) is some(problem) {
    fail calls.invalid(problem, field: "weight")
  }

  db.blades.insert(serial, blade)
}

export mutation reweigh(_: Staff, edit db: State, serial: Text, change: Edit<Weight>) -> Weight {
  blade = access.blade_to_change(db, serial)
  weight = change.over(blade.weight)
  if models.weight_problem(db.model(blade.model_id), weight) is some(problem) {
    fail calls.invalid(problem)
  }

  db.blades.put(serial, Blade { ..blade, weight })
  weight
}

// A blade that's on hold, as for an inspection, isn't proposed for any set.
export mutation hold(_: Staff, edit db: State, seen: Seen<SeenBlade>, reason: HoldReason) {
  blade = unchanged(db, seen)
  db.blades.put(seen.value.serial, Blade { ..blade, status: :on_hold(reason) })
}

export mutation return_to_stock(_: Staff, edit db: State, seen: Seen<SeenBlade>) {
  blade = unchanged(db, seen)
  db.blades.put(seen.value.serial, Blade { ..blade, status: :in_stock })
}

export mutation remove(_: Staff, edit db: State, seen: Seen<SeenBlade>) {
  _ = unchanged(db, seen)
  db.blades.remove(seen.value.serial)
}

fn unchanged(db: State, seen: Seen<SeenBlade>) -> Blade {
  blade = access.blade_to_change(db, seen.value.serial)
  seen.check_unchanged(SeenBlade(seen.value.serial, blade))
  blade
}
