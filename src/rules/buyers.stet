// What a change may touch when it isn't made by staff.
part of rules

pub fn yard_is_untouched(before: State, after: State) -> Bool {
  after.models.all_changes(before.models, (_, _, _) => false)
    and after.blades.all_changes(before.blades, (_, _, _) => false)
    and after.sets.all_old_rows(before.sets, set => set.stage is :waiting)
    and after.sets.all_new_values(before.sets, set => set.stage, stage => not stage.has_blades())
}

pub fn only_touches_orders_of(buyer_id: Str, before: State, after: State) -> Bool {
  after.orders.all_old_rows(before.orders, order => order.owner == buyer_id)
    and after.orders.all_new_values(before.orders, order => order.owner, id => id == buyer_id)
    and after.sets.all_changes(
      before.sets,
      (key, _, _) => after.orders.get(key.0)?.owner == buyer_id,
    )
}
