// A set and its blades agree on whose they are, so no blade is in two sets.
part of rules

// A blade can name only one set as its own. So while each set's blades name it, no two sets share
// one. This covers a change to a set, and the next covers a change to a blade.
pub fn sets_own_their_blades(before: State, after: State) -> Bool {
  after.sets.all_changes(before.sets, (key, old_set, changed) => {
    set = changed else return true
    (old_set?.blades == set.blades and old_set?.model_id == set.model_id)
      or owns_its_blades(after, key, set)
  })
}

pub fn blades_stay_with_their_sets(before: State, after: State) -> Bool {
  after.blades.all_changes(before.blades, (serial, old_blade, new_blade) => {
    if old_blade?.status is some(:allotted(key)) and is_listed(after, key, serial) { return false }
    if new_blade?.status is some(:allotted(key)) { is_listed(after, key, serial) } else { true }
  })
}

pub fn released_blades_are_freed(before: State, after: State) -> Bool {
  after.sets.all_changes(before.sets, (key, old_set, _) => {
    set = old_set else return true
    set.blades.all(
      blade => is_listed(after, key, blade.serial)
        or not is_allotted(after, blade, key, set.model_id)
    )
  })
}

fn owns_its_blades(db: State, key: SetKey, set: BladeSet) -> Bool {
  set.blades.all(listed => is_allotted(db, listed, key, set.model_id))
}

fn is_allotted(db: State, listed: Weighed, key: SetKey, model_id: Str) -> Bool {
  blade = db.blades.get(listed.serial) else return false
  blade.status == :allotted(key) and blade.model_id == model_id and blade.weight == listed.weight
}

fn is_listed(db: State, key: SetKey, serial: Str) -> Bool {
  db.sets.get(key) is some(set) and set.blades.any(blade => blade.serial == serial)
}

// ## What the claims mean

// Each blade that a set lists is a blade of that model and weight, which belongs to that set.
pub spec fn every_set_owns_its_blades(db: State) -> Bool {
  every key: SetKey {
    if db.sets.row(key) is some(set) {
      every listed in set.blades { is_allotted(db, listed, key, set.model_id) }
    }
  }
}

// The harm that all this is to prevent.
pub proof fn no_blade_is_in_two_sets(db: State, one: SetKey, another: SetKey) {
  require every_set_owns_its_blades(db) and one != another
  claim if db.sets.row(one) is some(first) and db.sets.row(another) is some(second) {
    every mine in first.blades {
      every theirs in second.blades { mine.serial != theirs.serial }
    }
  }
}
