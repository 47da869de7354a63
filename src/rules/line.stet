// Nobody gets ahead in the line, either by joining it or by being given blades.
part of rules

// A set keeps its place, and no set is removed, so only a new one could push in.
pub fn new_sets_join_the_back(before: State, after: State) -> Bool {
  last = before.last_place() else return true
  after.sets.all_changes(before.sets, (key, old_set, new_set) => {
    (none, some(set)) = (old_set, new_set) else return true
    set.place(key) > last
  })
}

// ## What the claims mean

// The next order's number is higher than that of any set, or in any set's place.
pub spec fn is_numbered(db: State) -> Bool {
  every key: SetKey {
    if db.sets.row(key) is some(set) {
      max(key.0, set.place(key).0) < first_order_number + db.orders.size()
    }
  }
}

// Whichever sets this change gives blades to, they're the ones that a fair board had for them.
pub spec fn nobody_jumps_the_queue(before: State, after: State) -> Bool {
  every key: SetKey {
    if before.sets.row(key) is some(was)
        and was.stage is :waiting
        and after.sets.row(key) is some(set)
        and set.stage.has_blades() {
      follows_a_fair_board(before, after, was.model_id)
    }
  }
}

spec fn follows_a_fair_board(before: State, after: State, model_id: Str) -> Bool {
  opaque

  any waiting: Queue {
    any board: List<List<Weighed>> {
      waiting.is_current(before, model_id)
        and is_fair(board, waiting.stock, waiting.pairs, waiting.allowed)
        and every place, key in waiting.keys {
          after.sets.row(key) is some(set)
            and (set.blades.is_empty() or board.get(place) == set.blades)
        }
    }
  }
}
