// What people do in a scene, by making the calls that the page would.
import calls { Edit }
import server/scenarios { TestClient }
import ../../share/rotors { Pair }
import ../../share/weights { Kg, Spread, Weight }
import ../blades
import ../models { Details }
import ../ordering { AddedCount, Delivery, SetCount }
import ../orders
import ../state { SiteName }
import ./readings { pair_of }

// ## Models and blades

// Adds a model whose design weight is 10,000 kg, and returns its id.
pub fn add_model(staff: TestClient, name: Str = "Tern 58", spread: Spread = 20) -> Text {
  staff.send(Server.models.add(Details { name, nominal: 10_000, spread }))
}

pub fn set_spread(staff: TestClient, id: Str, spread: Spread) {
  change_model(staff, id, was => Details { ..was, spread })
}

pub fn set_design_weight(staff: TestClient, id: Str, nominal: Weight) {
  change_model(staff, id, was => Details { ..was, nominal })
}

pub fn change_model(staff: TestClient, id: Str, changed: fn(Details) -> Details) {
  model = copy staff.send(Server.models.list()).first_where(it => it.id == id) else panic("listed")
  _ = staff.send(Server.models.update(id, Edit.of(model.details, changed(model.details))))
}

// Enters a blade at each number of kilograms over 10,000. The one at 10,012 kg is called B12.
pub fn add_blades(staff: TestClient, model_id: Str, extras: [Int]) {
  for extra in extras {
    _ = staff.send(Server.blades.add(model_id, "B{extra}", Kg.units(100_000 + extra * 10)))
  }
}

// ## Orders

pub fn buy_sets(
  buyer: TestClient,
  model_id: Str,
  count: SetCount = 1,
  site: SiteName = "Black Hill",
) -> Int {
  buyer.send(Server.ordering.order_sets(model_id, count, Delivery { site }))
}

pub fn buy_replacement(
  buyer: TestClient,
  model_id: Str,
  first: Weight,
  second: Weight,
  site: SiteName = "Long Fell T7",
) -> Int {
  buyer.send(Server.ordering.order_replacement(model_id, Pair { first, second }, Delivery { site }))
}

// Adds to an order as it stands now.
pub fn add_to(who: TestClient, number: Int, count: AddedCount) {
  who.send(Server.ordering.add_sets(number, who.send(Server.orders.one(number)).sets.size, count))
}

// Corrects a replacement's weights from what they are now.
pub fn correct(who: TestClient, number: Int, first: Weight, second: Weight) {
  change = Edit.of(pair_of(who, number), Pair { first, second })
  _ = who.send(Server.ordering.correct_pair(number, change))
}
