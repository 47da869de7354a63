// The yards that scenes start from. Each returns an admin first, and then any buyer or model's id
// that a scene needs. Unless it says otherwise, the model is `add_model`'s Tern 58.
import calls { Seen }
import server/scenarios { TestClient }
import ../../share/seen_sets { SeenSet }
import ../../share/weights { Weight }
import ../blades
import ../ordering { Delivery }
import ../reservations
import ../state { OrderNote }
import ./readings { proposal, proposals, seen_blade }
import ./steps { add_blades, add_model, buy_replacement, buy_sets, set_design_weight }
import ./users { invited, joined, send_invitation, signed_in }

// The staff, Ann, and a model with the blades for three sets in stock.
pub fn with_stock_and_no_orders() -> (TestClient, TestClient, Text) {
  (yard, ann) = (signed_in("admin"), joined("ann"))
  tern = add_model(yard)
  add_blades(yard, tern, [0, 1, 2, 50, 52, 54, 100, 103, 106])
  (yard, ann, tern)
}

// Ann has ordered a set as number 1001, and B0, B5 and B15 are proposed for it.
pub fn with_one_proposal() -> (TestClient, TestClient, Text) {
  (yard, ann) = (signed_in("admin"), joined("ann"))
  tern = add_model(yard)
  add_blades(yard, tern, [0, 5, 15])
  _ = buy_sets(ann, tern)
  (yard, ann, tern)
}

// Sets 1 to 3 of Ann's order 1001 have proposals, and set 4 has none. B210 is proposed for Bo's
// 1002.
pub fn with_three_proposals_for_ann() -> (TestClient, Text) {
  (yard, ann, bo) = (signed_in("admin"), joined("ann"), joined("bo"))
  tern = add_model(yard)
  add_blades(yard, tern, [0, 1, 2, 50, 52, 54, 100, 103, 106, 210])
  _ = (buy_sets(ann, tern, 4), buy_replacement(bo, tern, 10_200, 10_204))
  (yard, tern)
}

// The same, once all four proposals have been confirmed. The list has Ann's three.
pub fn with_reserved_sets() -> (TestClient, Text, List<SeenSet>) {
  (yard, tern) = with_three_proposals_for_ann()
  anns = proposals(yard, tern)
  yard.send(Server.reservations.confirm_together(anns))
  yard.send(Server.reservations.confirm(Seen.of(proposals(yard, tern, 1002)[0])))
  (yard, tern, anns)
}

// What `sets_in` then gives for Ann's order.
pub const three_reserved: List<Text> = [
  "reserved B0 B1 B2",
  "reserved B50 B52 B54",
  "reserved B100 B103 B106",
  "waiting",
]

// Order 1001 is for two sets, and one can be filled. Of two replacements, 1003 can be.
pub fn with_proposals_and_shortfalls() -> (TestClient, Text) {
  (yard, ann, bo) = (signed_in("admin"), joined("ann"), joined("bo"))
  tern = add_model(yard)
  add_blades(yard, tern, [15, 0, 5, 60, 72, 130])
  _ = buy_sets(ann, tern, 2)
  _ = buy_replacement(bo, tern, 10_180, 10_185, site: "Skerry T2")
  _ = buy_replacement(bo, tern, 10_112, 10_120.5)
  (yard, tern)
}

// Of Ann's order 1001 for Tern 58, set 1 is shipped, set 2 is reserved and set 3 has a proposal.
// Her order 1002 is for an Auk 52 replacement. Bo's order 1003 waits for a set of Tern 58.
pub fn with_sets_at_each_stage() -> (TestClient, Text, Text) {
  (yard, ann, bo) = (signed_in("admin"), joined("ann"), joined("bo"))
  (tern, auk) = (add_model(yard, "Tern 58"), add_model(yard, "Auk 52"))
  _ = (buy_sets(ann, tern, 3), buy_replacement(ann, auk, 10_000, 10_010), buy_sets(bo, tern))
  add_blades(yard, tern, [0, 1, 2, 3, 4, 5, 6, 7, 8])
  first = proposal(yard, tern)
  yard.send(Server.reservations.confirm(first))
  _ = yard.send(Server.reservations.ship([first.value], ""))
  yard.send(Server.reservations.confirm(proposal(yard, tern)))
  (yard, tern, auk)
}

// One blade is in stock and one full set is waiting when the design weight changes.
pub fn with_new_design_weight(weight: Weight, nominal: Weight) -> (TestClient, Text) {
  yard = signed_in("admin")
  tern = add_model(yard)
  _ = (yard.send(Server.blades.add(tern, "OLD", weight)), buy_sets(joined("ann"), tern))
  set_design_weight(yard, tern, nominal)
  (yard, tern)
}

// Ann's order 1001 has this note, and its one set is reserved.
pub fn with_note(note: OrderNote) -> (TestClient, TestClient) {
  (yard, ann, tern) = with_stock_and_no_orders()
  _ = ann.send(Server.ordering.order_sets(tern, 1, Delivery { site: "Black Hill", note }))
  yard.send(Server.reservations.confirm(proposal(yard, tern)))
  (yard, ann)
}

// Each text that people type is one word, as long as it may be. The admin who has that name has
// ordered, and has sets at each stage.
pub fn with_longest_words() -> (TestClient, Text) {
  (yard, _) = invited("w".repeat(64), :admin, shown_as: word(100))
  _ = send_invitation(yard, "pat", :staff, shown_as: word(100))
  model = add_model(yard, word(40))
  add_blades(yard, model, [0, 1, 2, 3, 4, 5, 6, 7, 8, 9, 10, 11, 12, 13, 14])
  _ = yard.send(Server.blades.add(model, word(30), 10_000))
  yard.send(Server.blades.hold(seen_blade(yard, "B14"), word(100)))
  _ = yard.send(Server.ordering.order_sets(model, 6, Delivery { site: word(80), note: word(500) }))
  first = proposal(yard, model)
  yard.send(Server.reservations.confirm(first))
  _ = yard.send(Server.reservations.ship([first.value], word(60)))
  for _ in 0..2 {
    yard.send(Server.reservations.confirm(proposal(yard, model)))
  }

  (yard, model)
}

fn word(length: Size) -> Text { "W".repeat(length) }
