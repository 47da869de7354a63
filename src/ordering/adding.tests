import tasks
import test_tabs { BrowserTab, css }
import server/scenarios { TestClient, anonymous, kill, start, wait }
import ../../share/seen_sets { SeenSet }
import ../board
import ../helpers/readings { history_of, proposal, proposals, proposed_orders, sets_in }
import ../helpers/steps { add_model, add_to, buy_replacement, buy_sets }
import ../helpers/users { invited, joined }
import ../helpers/yards { with_stock_and_no_orders }
import ../main { play }
import ../orders
import ../people
import ../reservations
import ../shipments
import ../state { Stage }

fn line_of(staff: TestClient, model_id: Str) -> List<SetKey> {
  staff.send(Server.board.for_model(model_id)).queue.map(set => (set.number, set.position))
}

test "added sets are confirmed and shipped together with the order's first" with scenarios {
  play(() => {
    (yard, ann, tern) = with_stock_and_no_orders()
    add_to(ann, buy_sets(ann, tern), 2)
    expect sets_in(ann) == ["waiting", "waiting", "waiting"]
    expect history_of(ann) == ["ann added sets 2, 3"]

    listed = proposals(yard, tern)
    yard.send(Server.reservations.confirm_together(listed))
    expect sets_in(ann) == ["reserved B0 B1 B2", "reserved B50 B52 B54", "reserved B100 B103 B106"]
    expect yard.send(Server.reservations.ship(listed, "")) == 1
    certificate = ann.send(Server.shipments.certificate(1001, 1))
    expect certificate.blade_count == 9 and certificate.total_weight == 90_468
  })
}

test "staff add a set to a buyer's order, and its earlier sets and certificate stay as they were"
    with scenarios {
  play(() => {
    (yard, ann, tern) = with_stock_and_no_orders()
    ann.send(Server.ordering.cancel(buy_sets(ann, tern, 3), [3]))
    [first, second] = proposals(yard, tern) else panic("there are two")
    yard.send(Server.reservations.confirm_together([first, second]))
    _ = yard.send(Server.reservations.ship([first], ""))
    (was, certified) =
      (ann.send(Server.orders.one(1001)), ann.send(Server.shipments.of_order(1001)))

    add_to(invited("sam", :staff).0, 1001, 1)
    order = ann.send(Server.orders.one(1001))
    expect order.sets[..3] == was.sets and ann.send(Server.shipments.of_order(1001)) == certified
    expect order.summary.buyer == "ann" and history_of(ann)[3..] == ["sam added set 4"]

    [fourth] = proposals(yard, tern) else panic("there's one")
    yard.send(Server.reservations.confirm(Seen.of(fourth)))
    expect sets_in(ann)
      == ["shipped B0 B1 B2", "reserved B50 B52 B54", "canceled", "reserved B100 B103 B106"]
    expect yard.send(Server.reservations.ship([second, fourth], "")) == 2
    certificate = ann.send(Server.shipments.certificate(1001, 2))
    expect certificate.blade_count == 6 and certificate.total_weight == 60_465
  })
}

test "added sets wait behind the orders that came before them, and ahead of later ones"
    with scenarios {
  play(() => {
    ((yard, ann, tern), bo) = (with_stock_and_no_orders(), joined("bo"))
    _ = (buy_sets(ann, tern), buy_sets(bo, tern, 2))
    add_to(each(ann, yard), 1001, 2)
    add_to(bo, 1002, 1)
    add_to(ann, 1001, 1)
    kill()
    start([])
    _ = buy_sets(bo, tern)
    expect line_of(yard, tern)
      == [(1001, 1), (1002, 1), (1002, 2), (1001, 2), (1001, 3), (1002, 3), (1001, 4), (1003, 1)]
    expect proposed_orders(yard, tern) == [1001, 1002, 1002]

    forged = SeenSet { ..proposal(yard, tern, 1).value, number: 1001, position: 2 }
    expect yard.send(Server.reservations.confirm(Seen.of(forged))) fails e
      and e.message.contains("no longer available")
    expect yard.send(Server.reservations.confirm_together([forged])) fails e
      and e.message.contains("nothing was reserved")
  })
}

test "a released set goes back to its place, on either side of an added one" with scenarios {
  play(() => {
    ((yard, ann, tern), bo) = (with_stock_and_no_orders(), joined("bo"))
    _ = (buy_sets(ann, tern), buy_sets(bo, tern))
    bos = proposal(yard, tern, 1)
    yard.send(Server.reservations.confirm(bos))
    add_to(ann, 1001, 1)
    added = proposal(yard, tern, 1)
    yard.send(Server.reservations.confirm(added))
    add_to(bo, 1002, 1)
    for seen in [added, bos] { yard.send(Server.reservations.release(seen)) }
    expect line_of(yard, tern) == [(1001, 1), (1002, 1), (1001, 2), (1002, 2)]
  })
}

test "an order can have 50 sets, counting those that were canceled" with scenarios {
  play(() => {
    (_, ann, tern) = with_stock_and_no_orders()
    ann.send(Server.ordering.cancel(buy_sets(ann, tern, 48), [1, 2, 48]))
    for count in ["0", "-1", "1.5"] {
      body = `{"number": 1001, "last_seen": 48, "count": ` + count + "}"
      expect ann.with_header("idempotency-key", "k{count}")
          .post("/_calls/ordering/add_sets", body)
          .status()
        == 400
    }

    expect add_to(ann, 1001, each(3, 51, (1 << 53) - 1)) fails e
      and e.message == "An order can have 50 sets in all, so only 2 more can be added."
    add_to(ann, 1001, 2)
    expect history_of(ann)[1..] == ["ann added sets 49, 50"]
    expect add_to(ann, 1001, 1) fails e
      and e.message == "An order can have 50 sets in all, so no more can be added."
    expect ann.send(Server.orders.one(1001)).summary.progress == "47 waiting, 3 canceled"
  })
}

test "the limit of 200 waiting sets is the buyer's, whoever adds" with scenarios {
  play(() => {
    (yard, ann, tern) = with_stock_and_no_orders()
    (auk, (sam, _)) = (add_model(yard, "Auk 52"), invited("sam", :staff))
    _ = buy_sets(ann, tern)
    for count in [50, 50, 50, 48] { _ = buy_sets(ann, auk, count) }
    adder = each(ann, sam)
    limit = "A buyer can have 200 sets waiting at a time"

    // The last is past both limits, and the order alone would have room for two.
    for (number, count) in [(1001, 2), (1005, 3)] {
      expect add_to(adder, number, count) fails e
        and e.message == "{limit}, so only 1 more can be added."
    }

    add_to(adder, 1001, 1)
    expect line_of(yard, tern) == [(1001, 1), (1001, 2)]
    people = yard.send(Server.people.list())
    expect people.filter(it => it.sets_waiting > 0).map(it => "{it.name} {it.sets_waiting}")
      == ["ann 200"]
    expect add_to(adder, 1001, 1) fails e and e.message == "{limit}, so no more can be added."

    // A release takes her to 201.
    seen = proposal(yard, tern)
    yard.send(Server.reservations.confirm(seen))
    add_to(adder, 1001, 1)
    yard.send(Server.reservations.release(seen))
    expect add_to(adder, 1001, 1) fails e and e.message == "{limit}, so no more can be added."
  })
}

test "another buyer can't tell an order that they try to add to from one that doesn't exist"
    with scenarios {
  play(() => {
    ((_, ann, tern), bo) = (with_stock_and_no_orders(), joined("bo"))
    _ = buy_sets(ann, tern, 2)
    expect bo.send(Server.ordering.add_sets(each(1001, 1999), each(1, 2), each(1, 49))) fails e
      and e.kind is :not_found
      and e.message == "There's no such order."
    expect anonymous().send(Server.ordering.add_sets(1001, 2, 1)) fails e and e.kind is :signed_out
    expect sets_in(ann).size == 2 and history_of(ann).is_empty()
  })
}

test "if the buyer and the staff add at the same time, just one succeeds" with scenarios {
  play(() => {
    (yard, ann, tern) = with_stock_and_no_orders()
    (adding, adders) = (Server.ordering.add_sets(buy_sets(ann, tern, 2), 2, 2), [copy ann, yard])
    simulate(only: [], () => {
      replies = tasks.map_index(2, i => adders[i].post_call(adding))
      expect replies.count(reply => reply.status() == 200) == 1
      expect sets_in(ann).size == 4 and history_of(ann).size == 1
    })
  })
}

test "a crash or a failing disk adds all of the sets or none" with scenarios {
  set_time_limit(2m)
  play(() => {
    (_, ann, tern) = with_stock_and_no_orders()
    adding = Server.ordering.add_sets(buy_sets(ann, tern, 2), 2, 3)
    same_call = ann.with_header("idempotency-key", "k1")
    _ = simulate(() => same_call.post_call(adding))
    expect (sets_in(ann).size, history_of(ann).size) is (2, 0) | (5, 1)
    same_call.send(adding)
    expect sets_in(ann).size == 5 and history_of(ann) == ["ann added sets 3, 4, 5"]
  })
}

// ## Through the page

fn add_by_form(tab: BrowserTab, count: Str) {
  tab.type("How many more sets", count)
  tab.click("Add to the order")
}

test "a buyer or the staff add sets on the order's screen" with scenarios, test_tabs {
  play(() => {
    (yard, ann, tern) = with_stock_and_no_orders()
    (adder, name) = each((ann, "ann"), (yard, "Admin"))
    tab = adder.open_tab("/orders/{buy_sets(ann, tern)}")
    tab.click("Add sets")
    expect tab.is_visible("They're numbered from 2, and join the back of the line.")
    add_by_form(tab, "2")
    expect tab.is_visible("Added 2 sets to order 1001.") and tab.count(css("dialog")) == 0
    expect tab.is_visible("Tern 58 · 3 full sets · for ann")
    expect tab.texts(css(".set h2")) == ["Set 1", "Set 2", "Set 3"]
    expect tab.texts(css(".stage")) == ["waiting", "waiting", "waiting"]
    expect tab.texts(css(".history p")) == ["ann placed the order", "{name} added sets 2, 3"]

    tab.click("Cancel set 3")
    tab.click("Yes, cancel")
    tab.click("Orders")
    expect tab.is_visible("3 full sets") and tab.is_visible("2 waiting, 1 canceled")
  })
}

test "the form takes a whole number that fits, and isn't offered at 50 sets"
    with scenarios, test_tabs {
  play(() => {
    (_, ann, tern) = with_stock_and_no_orders()
    ann.send(Server.ordering.cancel(buy_sets(ann, tern, 48), [1, 2, 3]))
    tab = ann.open_tab("/orders/1001")
    tab.click("Add sets")
    for count in ["0", "-1", "1.5"] {
      add_by_form(tab, count)
      expect tab.has_text(css("dialog"), "whole number") and sets_in(ann).size == 48
    }

    add_by_form(tab, "3")
    expect tab.is_visible("An order can have 50 sets in all, so only 2 more can be added.")
    add_by_form(tab, "2")
    expect tab.is_visible("ann added sets 49, 50") and not tab.is_visible("Add sets")
  })
}

test "nothing is added to a replacement or a finished order, though a reserved one can grow"
    with scenarios, test_tabs {
  play(() => {
    (yard, ann, tern) = with_stock_and_no_orders()
    (is_replacement, stage) = each(
      (true, Stage.waiting),
      (false, Stage.shipped),
      (false, Stage.canceled),
      (false, Stage.reserved),
    )
    _ = if is_replacement {
      buy_replacement(ann, tern, 10_000, 10_001)
    } else {
      buy_sets(ann, tern)
    }

    seen = proposal(yard, tern)
    if stage is :canceled { ann.send(Server.ordering.cancel(1001, [1])) }
    if stage.has_blades() { yard.send(Server.reservations.confirm(seen)) }
    if stage is :shipped { _ = yard.send(Server.reservations.ship([seen.value], "")) }

    adder = each(ann, yard)
    expect adder.open_tab("/orders/1001").is_visible("Add sets") == (stage is :reserved)
    if stage is :reserved {
      add_to(adder, 1001, 1)
      expect sets_in(ann) == ["reserved B0 B1 B2", "waiting"]
    } else {
      reason = if is_replacement { "to a replacement" } else { "shipped or canceled" }
      expect add_to(adder, 1001, 1) fails e and e.message.contains(reason)
      expect sets_in(ann).size == 1
    }
  })
}

test "a form adds nothing once the order has gained sets" with scenarios, test_tabs {
  play(() => {
    (_, ann, tern) = with_stock_and_no_orders()
    size = each(2, 48)  // The larger is full by the time that Sam answers.
    address: Text = "/orders/{buy_sets(ann, tern, size)}"
    (anns, sams) = (ann.open_tab(address), invited("sam", :staff).0.open_tab(address))
    anns.click("Add sets")
    sams.click("Add sets")
    add_by_form(anns, "2")
    wait(each(0s, 10s))  // The screen behind the form may or may not have caught up.
    for _ in 0..2 {
      add_by_form(sams, "2")
      expect sams.has_text(css("dialog"), "This order has gained sets since you opened this form")
    }

    kill()
    start([])
    expect sets_in(ann).size == size + 2
    expect history_of(ann) == ["ann added sets {size + 1}, {size + 2}"]
  })
}

test "a form that's opened again can add, whatever else has changed, and adds once if the reply is lost"
    with scenarios, test_tabs {
  play(() => {
    (yard, ann, tern) = with_stock_and_no_orders()
    tab = ann.open_tab("/orders/{buy_sets(ann, tern, 2)}")
    tab.click("Add sets")
    add_to(yard, 1001, 1)
    add_by_form(tab, "1")
    tab.click(css("dialog button", text: "Cancel"))
    tab.click("Add sets")
    yard.send(Server.ordering.cancel(1001, [3]))
    tab.set_network(:lost_reply(1))
    add_by_form(tab, "1")
    wait(45s)
    expect history_of(ann) == ["Admin added set 3", "Admin canceled set 3", "ann added set 4"]
    expect tab.count(css("dialog")) == 0
  })
}
