// What a scene reads back, from the server or from a screen.
import calls { Seen }
import test_tabs { BrowserTab, css }
import extra/data_table { Query }
import server/scenarios { TestClient }
import ../../share/rotors { Pair, Weighed }
import ../../share/seen_sets { SeenSet }
import ../blades { SeenBlade }
import ../board
import ../orders
import ../register { ListedBlade }

// ## Blades

pub fn find_blade(staff: TestClient, serial: Str) -> ListedBlade {
  found = staff.send(Server.register.list(Query { search: serial }))
  copy found.rows.first_where(blade => blade.serial == serial) else panic("it's not listed")
}

pub fn seen_blade(staff: TestClient, serial: Str) -> Seen<SeenBlade> {
  blade = find_blade(staff, serial)
  Seen.of(SeenBlade { serial, weight: blade.weight, hold: blade.hold })
}

pub fn serials(blades: [Weighed]) -> Text { blades.map(blade => copy blade.serial).join(" ") }

// ## The board

// What the board proposes for the set at this place in line, from 0.
pub fn proposal(staff: TestClient, model_id: Str, place: Int = 0) -> Seen<SeenSet> {
  queued = copy staff.send(Server.board.for_model(model_id)).queue[place]
  :proposed(blades) = queued.outlook else panic("it has no proposal")
  Seen.of(SeenSet((queued.number, queued.position), queued.pair, blades))
}

// What the board proposes for an order, from its first set.
pub fn proposals(staff: TestClient, model_id: Str, number: Int = 1001) -> List<SeenSet> {
  staff.send(Server.board.for_model(model_id)).queue.filter_map(set => {
    :proposed(blades) = set.outlook else return none
    if set.number == number { SeenSet((number, set.position), set.pair, blades) } else { none }
  })
}

// The order of each set that has a proposal, from the oldest.
pub fn proposed_orders(staff: TestClient, model_id: Str) -> List<Int> {
  line = staff.send(Server.board.for_model(model_id)).queue
  line.filter(set => set.outlook is :proposed(_)).map(set => set.number)
}

// ## Orders

// Each of an order's sets, as its stage and any blades.
pub fn sets_in(staff: TestClient, number: Int = 1001) -> List<Text> {
  staff.send(Server.orders.one(number)).sets
    .map(set => Text("{set.stage.name} {serials(set.blades)}".trim()))
}

// The stage of each set, with a comma after each order but the last.
pub fn stages(staff: TestClient, numbers: [Int] = [1001]) -> Text {
  shown = numbers.map(number => staff.send(Server.orders.one(number)))
  shown.map(order => order.sets.map(set => Text(set.stage.name)).join(" ")).join(", ")
}

pub fn history_of(staff: TestClient, number: Int = 1001) -> List<Text> {
  staff.send(Server.orders.one(number)).history.map(line => copy line.text)
}

pub fn pair_of(who: TestClient, number: Int) -> Pair {
  who.send(Server.orders.one(number)).sets[0].pair else panic("it's a replacement")
}

// ## Screens

// The text of each cell in a table's column, counting from 1.
pub fn column(tab: BrowserTab, number: Int) -> List<Text> {
  tab.texts(css("tbody tr > :nth-child({number})"))
}

// The title of each card that says "Account disabled".
pub fn marked(tab: BrowserTab) -> List<Text> {
  expect tab.texts(css(".set .badge.danger")).all(text => text == "Account disabled")
  tab.texts(css(".set:has(.badge.danger) h3"))
}
