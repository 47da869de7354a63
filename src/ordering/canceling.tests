import test_tabs { css }
import server/scenarios { anonymous }
import ../helpers/steps { add_model, buy_replacement, buy_sets }
import ../helpers/users { joined, signed_in }
import ../main { play }

test "only its buyer and the staff can cancel or correct an order" with scenarios {
  play(() => {
    (yard, ann, bo) = (signed_in("admin"), joined("ann"), joined("bo"))
    tern = add_model(yard)
    (sets, single) = (buy_sets(ann, tern, 2), buy_replacement(ann, tern, 10_000, 10_000))
    change = Edit.of(Pair { first: 10_000, second: 10_000 }, Pair { first: 9_000, second: 9_000 })
    expect bo.send(Server.ordering.correct_pair(single, change)) fails e and e.kind is :not_found
    expect bo.send(Server.ordering.cancel(sets, [1])) fails e and e.kind is :not_found
    expect anonymous().send(Server.ordering.cancel(sets, [1])) fails e and e.kind is :signed_out

    ann.send(Server.ordering.cancel(sets, [1]))
    expect yard.send(Server.ordering.cancel(sets, [2, 1])) fails e
      and e.message == "Set 1 of order 1001 has already been canceled."
    yard.send(Server.ordering.cancel(sets, [2]))
  })
}

test "a buyer cancels one set and then the rest, and the history says so"
    with scenarios, test_tabs {
  play(() => {
    (tern, ann) = (add_model(signed_in("admin")), joined("ann"))
    tab = ann.open_tab("/orders/{buy_sets(ann, tern, 3)}")
    tab.click("Cancel set 1")
    tab.click("Keep waiting")
    tab.click("Cancel set 2")
    tab.click("Yes, cancel")
    expect tab.texts(css(".stage")) == ["waiting", "canceled", "waiting"]
    tab.click("Cancel all waiting sets")
    tab.click("Yes, cancel")
    expect tab.texts(css(".history p"))
      == ["ann placed the order", "ann canceled set 2", "ann canceled sets 1, 3"]
  })
}
