// The proof that reserving what the board proposes keeps `nobody_jumps_the_queue`.
part of rules

pub proof fn fair_shares_jump_no_queue(
  before: State,
  after: State,
  model_id: Str,
  seen: [SeenSet],
) {
  require queue.are_fair_shares(before, model_id, seen)
  require every one in seen {
    before.sets.row(one.key())?.model_id == model_id
      and after.sets.row(one.key())?.blades == one.blades
  }

  require differ_only_in(seen, before.sets, after.sets)
  claim nobody_jumps_the_queue(before, after)

  prove every waiting: Queue {
    every board: List<List<Weighed>> {
      if waiting.shares_fairly(board, before, model_id, seen) {
        follows_a_fair_board(before, after, model_id)
      }
    }
  } by {
    prove waiting.keys.all_distinct(it => it)
    prove every other in waiting.keys {
      before.sets.row(other) is some(set) and set.stage is :waiting and set.blades.is_empty()
    }

    prove every place, other in waiting.keys {
      after.sets.row(other) is some(set)
        and (set.blades.is_empty() or board.get(place) == set.blades)
    }
  }
}
