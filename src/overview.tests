import test_tabs { css }
import server/scenarios
import ./blades
import ./helpers/readings { proposal, seen_blade }
import ./helpers/steps { add_blades, add_model, buy_sets }
import ./helpers/users { joined, signed_in }
import ./helpers/yards { with_proposals_and_shortfalls }
import ./main { play }
import ./reservations

test "the overview counts each model's sets and stock, and says what to make"
    with scenarios, test_tabs {
  play(() => {
    (yard, _) = with_proposals_and_shortfalls()
    gannet = add_model(yard, "Gannet 74")
    add_blades(yard, gannet, [501, 502, 503, 600, 601])
    yard.send(Server.blades.hold(seen_blade(yard, "B601"), "Paint"))
    _ = buy_sets(signed_in("ann"), gannet, 4)
    yard.send(Server.reservations.confirm(proposal(yard, gannet)))

    tab = yard.open_tab("/")
    expect tab.texts(css(".stats dd")) == ["2", "5", "1", "7"]
    expect tab.texts(css(".model .badge"))
      == ["0 to confirm", "3 waiting", "1 in stock", "2 to confirm", "2 waiting", "6 in stock"]
    expect tab.texts(css(".wanted strong"))
      == ["10,590 to 10,610 kg", "10,052 to 10,080 kg", "10,165 to 10,200 kg"]
    expect tab.texts(css(".wanted a")) == ["Order 1004", "Order 1001", "Order 1002"]
  })
}

test "a buyer starts at their orders, and is refused the yard's screens" with scenarios, test_tabs {
  play(() => {
    tab = joined("ann").open_tab("/")
    expect tab.address() == "/orders" and tab.texts(css("header nav a")) == ["Orders", "New order"]
    for path in ["/matching", "/shipping", "/blades", "/people"] {
      tab.visit(path)
      expect tab.is_visible("Back to the start")
    }
  })
}
