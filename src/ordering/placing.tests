import tasks
import test_tabs
import server/scenarios { kill, start }
import ../helpers/steps { add_model, buy_replacement, buy_sets }
import ../helpers/users { joined, signed_in }
import ../main { play }
import ../orders

test "a pair that no blade could match is refused, and so is a weight in tonnes" with scenarios {
  play(() => {
    (tern, ann) = (add_model(signed_in("admin")), joined("ann"))
    expect buy_replacement(ann, tern, 10_020.1, 10_000) fails e
      and e.message.contains("20.1 kg apart")
    expect buy_replacement(ann, tern, 10_000, 10) fails e and e.field == "second"
    expect buy_sets(ann, "no-such-model") fails e and e.kind is :not_found
    expect buy_replacement(ann, tern, 10_020, 10_000) == 1001

    slip = Edit.of(Pair { first: 10_020, second: 10_000 }, Pair { first: 10_200, second: 10_000 })
    expect ann.send(Server.ordering.correct_pair(1001, slip)) fails e
      and e.message.contains("200 kg apart")
  })
}

test "one buyer can't have more than 200 sets waiting" with scenarios {
  play(() => {
    (tern, ann) = (add_model(signed_in("admin")), joined("ann"))
    for _ in 0..4 { _ = buy_sets(ann, tern, 50) }
    expect buy_sets(ann, tern) fails e and e.message.contains("you already have 200")
    _ = buy_sets(joined("bo"), tern)
    ann.send(Server.ordering.cancel(1001, [7]))
    _ = buy_sets(ann, tern)
  })
}

test "buyers who order at the same time each get their own place at the back" with scenarios {
  play(() => {
    (tern, buyers) = (add_model(signed_in("admin")), [joined("ann"), joined("bo"), joined("cy")])
    simulate(only: [], () => {
      numbers = tasks.map_index(3, i => buy_sets(buyers[i], tern, 2))
      expect numbers.sorted() == [1001, 1002, 1003]
      for i, number in numbers {
        ahead = 2 * (number - 1001)
        expect buyers[i].send(Server.orders.sets_ahead(number)).map(set => set.ahead)
          == [ahead, ahead]
      }
    })
  })
}

test "an order is placed once, even if it's sent again after the server is killed" with scenarios {
  play(() => {
    (tern, ann) = (add_model(signed_in("admin")), joined("ann"))
    same_call = ann.with_header("idempotency-key", "k1")
    expect buy_sets(same_call, tern) == 1001
    kill()
    start([])
    expect buy_sets(same_call, tern) == 1001 and buy_sets(ann, tern) == 1002
  })
}

// ## Through the page

test "a buyer orders full sets" with scenarios, test_tabs {
  play(() => {
    _ = add_model(signed_in("admin"))
    tab = joined("ann").open_tab("/orders")
    tab.click("Order blades")
    tab.type("Blade model", "Tern 58")
    expect tab.is_visible("About 10,000 kg each, matched to within 20 kg.")
    tab.type("Sets of three", "51")
    tab.type("Wind farm and turbine", "Black Hill")
    tab.type("Note for the yard (optional)", "North gate")
    tab.click("Place order")
    expect tab.is_visible("Order from 1 to 50 sets.")
    tab.type("Sets of three", "2")
    tab.click("Place order")
    expect tab.is_visible("Order 1001 · Black Hill") and tab.is_visible("North gate")
    expect tab.is_visible("Tern 58 · 2 full sets · for ann")
  })
}
