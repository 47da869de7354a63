// How an order and its sets may change.
part of rules

pub fn sets_are_within_spread(before: State, after: State) -> Bool {
  State { models, sets, .. } = after
  sets.all_changes(before.sets, (_, _, changed) => {
    if changed is some(set) and set.stage.has_blades() {
      is_within_spread(set, models.get(set.model_id))
    } else {
      true
    }
  })
}

fn is_within_spread(set: BladeSet, model: Model?) -> Bool {
  model is some(found) and completes(set.pair, set.blades, found.spread)
}

pub fn finished_sets_are_untouched(before: State, after: State) -> Bool {
  after.sets.all_old_rows(before.sets, set => set.stage is :waiting | :reserved)
}

pub fn nothing_is_forgotten(before: State, after: State) -> Bool {
  after.models.all_changes(before.models, (_, _, model) => model is not none)
    and after.orders.all_changes(before.orders, (_, _, order) => order is not none)
    and after.sets.all_changes(before.sets, (_, _, set) => set is not none)
}

pub fn orders_keep_their_buyers(before: State, after: State) -> Bool {
  after.orders.all_changes(before.orders, (_, old_order, new_order) => {
    (some(was), some(order)) = (old_order, new_order) else return true
    order.owner == was.owner
  })
}

// Otherwise a place in line for one thing could be spent on another. A pair's weights can be
// corrected, but only while the set waits.
pub fn sets_stay_as_ordered(before: State, after: State) -> Bool {
  after.sets.all_changes(before.sets, (_, old_set, new_set) => {
    (some(was), some(set)) = (old_set, new_set) else return true
    set.model_id == was.model_id
      and set.added_place == was.added_place
      and (set.pair is none) == (was.pair is none)
      and (set.pair == was.pair or (was.stage is :waiting and set.stage is :waiting))
  })
}

// Otherwise a buyer could hold a place with made-up weights. Only ordering and staff's corrections
// set a baseline, so a buyer's small steps can't add up.
pub fn pairs_stay_near_their_baselines(is_staff: Bool, before: State, after: State) -> Bool {
  after.sets.all_changes(before.sets, (_, old_set, new_set) => {
    set = new_set else return true
    was = old_set else return set.baseline() == set.pair
    if set.pair == was.pair { return set.baseline() == was.baseline() }
    if is_staff { return set.baseline() == set.pair }
    set.baseline() == was.baseline() and is_near_baseline(set, after.models.get(set.model_id))
  })
}

fn is_near_baseline(set: BladeSet, model: Model?) -> Bool {
  (some(pair), some(baseline), some(found)) = (set.pair, set.baseline(), model) else return false
  pair.distance_from(baseline) <= found.spread
}

// So a set only gets blades by going from waiting to reserved, and ships with those blades.
pub fn sets_move_a_stage_at_a_time(before: State, after: State) -> Bool {
  after.sets.all_changes(before.sets, (_, old_set, new_set) => {
    set = new_set else return true
    match old_set?.stage {
      none => set.stage is :waiting
      some(:waiting) => set.stage is not :shipped
      some(_) => set.stage is :waiting or (set.stage is :shipped and old_set?.blades == set.blades)
    }
  })
}

// No two of an order's sets have the same position, so this limits how many there are.
pub fn orders_have_at_most_50_sets(before: State, after: State) -> Bool {
  after.sets.all_changes(before.sets, (key, old_set, _) => old_set is not none or 1 <= key.1 <= 50)
}
