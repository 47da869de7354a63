// How the server and the page both name an order's sets and shipments.

pub fn naming_sets(positions: [Int]) -> Text {
  noun = if positions.size == 1 { "set" } else { "sets" }
  "{noun} {positions.map(position => "{position}").join(", ")}"
}

expect naming_sets([3]) == "set 3" and naming_sets([1, 3, 4]) == "sets 1, 3, 4"

pub fn shipment_number(order: Int, sequence: Int) -> Text { "{order}-{sequence}" }
