import test_tabs { css }
import server/scenarios { TestClient }
import ./blades
import ./helpers/readings { column, proposals }
import ./helpers/steps { add_model, add_to, buy_replacement, buy_sets }
import ./helpers/users { joined, signed_in }
import ./main { play }
import ./ordering
import ./reservations

test "a buyer's list has only their own orders, and the staff's has all" with scenarios, test_tabs {
  play(() => {
    (yard, ann, bo) = (signed_in("admin"), joined("ann"), joined("bo"))
    expect ann.open_tab("/orders").is_visible("Nothing has been ordered yet.")
    tern = add_model(yard)
    _ = (
      buy_sets(ann, tern, 3),
      buy_sets(bo, tern, site: "Skerry"),
      buy_replacement(ann, tern, 10_000, 10_005),
    )
    ann.send(Server.ordering.cancel(1001, [1]))
    bo.send(Server.ordering.cancel(1002, [1]))

    tab = ann.open_tab("/orders")
    expect column(tab, 1) == ["1003 · Long Fell T7", "1001 · Black Hill"]
    expect column(tab, 3) == ["1 replacement", "3 full sets"]
    expect column(tab, 4) == ["1 waiting", "2 waiting, 1 canceled"]
    tab.visit("/orders/1002")
    expect tab.is_visible("There's no such order.")

    expect column(yard.open_tab("/orders"), 2) == ["ann", "bo", "ann"]
    expect column(yard.open_tab("/orders?{each("search=sker", "filter=status:canceled")}"), 2)
      == ["bo"]
  })
}

// Each choice of the Status filter that finds order 1001, and how the order is marked there.
fn found_under(staff: TestClient) -> List<Text> {
  Stage.all.flat_map(stage => {
    tab = staff.open_tab("/orders?filter=status:{stage.name}")
    tab.texts(css("tbody .stage")).map(mark => "{stage.name}: {mark}")
  })
}

test "the Status filter finds an order by its set that's furthest behind"
    with scenarios, test_tabs {
  play(() => {
    (yard, ann) = (signed_in("admin"), joined("ann"))
    tern = add_model(yard)
    for i in 1..=6 { _ = yard.send(Server.blades.add(tern, "B{i}", 10_000)) }
    _ = buy_sets(ann, tern, 3)
    [first, second] = proposals(yard, tern) else panic("there are two")
    yard.send(Server.reservations.confirm_together([first, second]))
    _ = yard.send(Server.reservations.ship([first], ""))
    expect found_under(yard) == ["waiting: 1 waiting, 1 reserved, 1 shipped"]
    ann.send(Server.ordering.cancel(1001, [3]))
    expect found_under(yard) == ["reserved: 1 reserved, 1 shipped, 1 canceled"]
    _ = yard.send(Server.reservations.ship([second], ""))
    expect found_under(yard) == ["shipped: 2 shipped, 1 canceled"]
  })
}

test "an order's place in line counts the older sets of its model that still wait"
    with scenarios, test_tabs {
  play(() => {
    (yard, ann, bo) = (signed_in("admin"), joined("ann"), joined("bo"))
    (tern, gannet) = (add_model(yard), add_model(yard, "Gannet 74"))
    _ = (buy_sets(bo, tern, 3), buy_sets(bo, gannet), buy_sets(ann, tern, 2), buy_sets(bo, tern))
    bo.send(Server.ordering.cancel(1001, [2]))
    expect ann.open_tab("/orders/1003").has_text(css(".alert"), "behind 2 older sets")
    expect bo.open_tab("/orders/1002").has_text(css(".alert"), "first in line for Gannet 74")
  })
}

test "an order's screen gives the places of sets that were added behind other orders"
    with scenarios, test_tabs {
  play(() => {
    (tern, ann, bo) = (add_model(signed_in("admin")), joined("ann"), joined("bo"))
    add_to(ann, buy_sets(ann, tern), 1)
    tab = ann.open_tab("/orders/1001")
    expect tab.texts(css(".alert")) == ["This order is first in line for Tern 58 blades."]

    _ = buy_sets(bo, tern, 3)
    add_to(ann, 1001, 1)
    tab.reload()
    expect tab.texts(css(".alert")) == [
      "In the line for Tern 58 blades, sets 1, 2 are first; set 3 is behind 3 older sets from other orders.",
    ]
    expect bo.open_tab("/orders/1002").has_text(css(".alert"), "behind 2 older sets")

    ann.send(Server.ordering.cancel(1001, [1, 2]))
    tab.reload()
    expect tab.texts(css(".alert"))
      == ["This order is behind 3 older sets in the line for Tern 58 blades."]
    expect bo.open_tab("/orders/1002").has_text(css(".alert"), "first in line")
    tab.click("Cancel set 3")
    tab.click("Yes, cancel")
    expect tab.count(css(".alert")) == 0
  })
}
