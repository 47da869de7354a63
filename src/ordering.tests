import tasks
import test_tabs { BrowserTab, css }
import server/scenarios { TestClient, anonymous, kill, start, wait }
import ./board
import ./helpers/readings {
  history_of, marked, pair_of, proposal, proposals, proposed_orders, sets_in, stages,
}
import ./helpers/steps {
  add_blades, add_model, add_to, buy_replacement, buy_sets, correct, set_spread,
}
import ./helpers/users { id_of, invited, joined, signed_in }
import ./helpers/yards { with_sets_at_each_stage, with_stock_and_no_orders }
import ./main { play }
import ./orders
import ./people
import ./reservations
import ./sets { SeenSet }
import ./shipments
import ./state { Deed, Event, Stage }

test "a pair that no blade could match is refused, and so is a weight in tonnes" with scenarios {
  play(() => {
    (tern, ann) = (add_model(signed_in("admin")), joined("ann"))
    expect buy_replacement(ann, tern, 10_020.1, 10_000) fails e
      and e.message.contains("20.1 kg apart")
    expect buy_replacement(ann, tern, 10_000, 10) fails e and e.field == "second"
    expect buy_sets(ann, "no-such-model") fails e and e.kind is :not_found
    expect buy_replacement(ann, tern, 10_020, 10_000) == 1001

    slip = Edit.of(Pair { first: 10_020, second: 10_000 }, Pair { first: 10_200, second: 10_000 })
    expect ann.send(Server.ordering.correct_pair(1001, slip)) fails e
      and e.message.contains("200 kg apart")
  })
}

test "only its buyer and the staff can cancel or correct an order" with scenarios {
  play(() => {
    (yard, ann, bo) = (signed_in("admin"), joined("ann"), joined("bo"))
    tern = add_model(yard)
    (sets, single) = (buy_sets(ann, tern, 2), buy_replacement(ann, tern, 10_000, 10_000))
    change = Edit.of(Pair { first: 10_000, second: 10_000 }, Pair { first: 9_000, second: 9_000 })
    expect bo.send(Server.ordering.correct_pair(single, change)) fails e and e.kind is :not_found
    expect bo.send(Server.ordering.cancel(sets, [1])) fails e and e.kind is :not_found
    expect anonymous().send(Server.ordering.cancel(sets, [1])) fails e and e.kind is :signed_out

    ann.send(Server.ordering.cancel(sets, [1]))
    expect yard.send(Server.ordering.cancel(sets, [2, 1])) fails e
      and e.message == "Set 1 of order 1001 has already been canceled."
    yard.send(Server.ordering.cancel(sets, [2]))
  })
}

test "one buyer can't have more than 200 sets waiting" with scenarios {
  play(() => {
    (tern, ann) = (add_model(signed_in("admin")), joined("ann"))
    for _ in 0..4 { _ = buy_sets(ann, tern, 50) }
    expect buy_sets(ann, tern) fails e and e.message.contains("you already have 200")
    _ = buy_sets(joined("bo"), tern)
    ann.send(Server.ordering.cancel(1001, [7]))
    _ = buy_sets(ann, tern)
  })
}

test "buyers who order at the same time each get their own place at the back" with scenarios {
  play(() => {
    (tern, buyers) = (add_model(signed_in("admin")), [joined("ann"), joined("bo"), joined("cy")])
    simulate(only: [], () => {
      numbers = tasks.map_index(3, i => buy_sets(buyers[i], tern, 2))
      expect numbers.sorted() == [1001, 1002, 1003]
      for i, number in numbers {
        ahead = 2 * (number - 1001)
        expect buyers[i].send(Server.orders.sets_ahead(number)).map(set => set.ahead)
          == [ahead, ahead]
      }
    })
  })
}

test "an order is placed once, even if it's sent again after the server is killed" with scenarios {
  play(() => {
    (tern, ann) = (add_model(signed_in("admin")), joined("ann"))
    same_call = ann.with_header("idempotency-key", "k1")
    expect buy_sets(same_call, tern) == 1001
    kill()
    start([])
    expect buy_sets(same_call, tern) == 1001 and buy_sets(ann, tern) == 1002
  })
}

// ## Adding sets

fn line_of(staff: TestClient, model_id: Str) -> List<SetKey> {
  staff.send(Server.board.for_model(model_id)).queue.map(set => (set.number, set.position))
}

test "added sets are confirmed and shipped together with the order's first" with scenarios {
  play(() => {
    (yard, ann, tern) = with_stock_and_no_orders()
    add_to(ann, buy_sets(ann, tern), 2)
    expect sets_in(ann) == ["waiting", "waiting", "waiting"]
    expect history_of(ann) == ["ann added sets 2, 3"]

    listed = proposals(yard, tern)
    yard.send(Server.reservations.confirm_together(listed))
    expect sets_in(ann) == ["reserved B0 B1 B2", "reserved B50 B52 B54", "reserved B100 B103 B106"]
    expect yard.send(Server.reservations.ship(listed, "")) == 1
    certificate = ann.send(Server.shipments.certificate(1001, 1))
    expect certificate.blade_count == 9 and certificate.total_weight == 90_468
  })
}

test "staff add a set to a buyer's order, and its earlier sets and certificate stay as they were"
    with scenarios {
  play(() => {
    (yard, ann, tern) = with_stock_and_no_orders()
    ann.send(Server.ordering.cancel(buy_sets(ann, tern, 3), [3]))
    [first, second] = proposals(yard, tern) else panic("there are two")
    yard.send(Server.reservations.confirm_together([first, second]))
    _ = yard.send(Server.reservations.ship([first], ""))
    (was, certified) =
      (ann.send(Server.orders.one(1001)), ann.send(Server.shipments.of_order(1001)))

    add_to(invited("sam", :staff).0, 1001, 1)
    order = ann.send(Server.orders.one(1001))
    expect order.sets[..3] == was.sets and ann.send(Server.shipments.of_order(1001)) == certified
    expect order.summary.buyer == "ann" and history_of(ann)[3..] == ["sam added set 4"]

    [fourth] = proposals(yard, tern) else panic("there's one")
    yard.send(Server.reservations.confirm(Seen.of(fourth)))
    expect sets_in(ann)
      == ["shipped B0 B1 B2", "reserved B50 B52 B54", "canceled", "reserved B100 B103 B106"]
    expect yard.send(Server.reservations.ship([second, fourth], "")) == 2
    certificate = ann.send(Server.shipments.certificate(1001, 2))
    expect certificate.blade_count == 6 and certificate.total_weight == 60_465
  })
}

test "added sets wait behind the orders that came before them, and ahead of later ones"
    with scenarios {
  play(() => {
    ((yard, ann, tern), bo) = (with_stock_and_no_orders(), joined("bo"))
    _ = (buy_sets(ann, tern), buy_sets(bo, tern, 2))
    add_to(each(ann, yard), 1001, 2)
    add_to(bo, 1002, 1)
    add_to(ann, 1001, 1)
    kill()
    start([])
    _ = buy_sets(bo, tern)
    expect line_of(yard, tern)
      == [(1001, 1), (1002, 1), (1002, 2), (1001, 2), (1001, 3), (1002, 3), (1001, 4), (1003, 1)]
    expect proposed_orders(yard, tern) == [1001, 1002, 1002]

    forged = SeenSet { ..proposal(yard, tern, 1).value, number: 1001, position: 2 }
    expect yard.send(Server.reservations.confirm(Seen.of(forged))) fails e
      and e.message.contains("no longer available")
    expect yard.send(Server.reservations.confirm_together([forged])) fails e
      and e.message.contains("nothing was reserved")
  })
}

test "a released set goes back to its place, on either side of an added one" with scenarios {
  play(() => {
    ((yard, ann, tern), bo) = (with_stock_and_no_orders(), joined("bo"))
    _ = (buy_sets(ann, tern), buy_sets(bo, tern))
    bos = proposal(yard, tern, 1)
    yard.send(Server.reservations.confirm(bos))
    add_to(ann, 1001, 1)
    added = proposal(yard, tern, 1)
    yard.send(Server.reservations.confirm(added))
    add_to(bo, 1002, 1)
    for seen in [added, bos] { yard.send(Server.reservations.release(seen)) }
    expect line_of(yard, tern) == [(1001, 1), (1002, 1), (1001, 2), (1002, 2)]
  })
}

test "an order can have 50 sets, counting those that were canceled" with scenarios {
  play(() => {
    (_, ann, tern) = with_stock_and_no_orders()
    ann.send(Server.ordering.cancel(buy_sets(ann, tern, 48), [1, 2, 48]))
    for count in ["0", "-1", "1.5"] {
      body = `{"number": 1001, "last_seen": 48, "count": ` + count + "}"
      expect ann.with_header("idempotency-key", "k{count}")
          .post("/_calls/ordering/add_sets", body)
          .status()
        == 400
    }

    expect add_to(ann, 1001, each(3, 51, (1 << 53) - 1)) fails e
      and e.message == "An order can have 50 sets in all, so only 2 more can be added."
    add_to(ann, 1001, 2)
    expect history_of(ann)[1..] == ["ann added sets 49, 50"]
    expect add_to(ann, 1001, 1) fails e
      and e.message == "An order can have 50 sets in all, so no more can be added."
    expect ann.send(Server.orders.one(1001)).summary.progress == "47 waiting, 3 canceled"
  })
}

test "the limit of 200 waiting sets is the buyer's, whoever adds" with scenarios {
  play(() => {
    (yard, ann, tern) = with_stock_and_no_orders()
    (auk, (sam, _)) = (add_model(yard, "Auk 52"), invited("sam", :staff))
    _ = buy_sets(ann, tern)
    for count in [50, 50, 50, 48] { _ = buy_sets(ann, auk, count) }
    adder = each(ann, sam)
    limit = "A buyer can have 200 sets waiting at a time"

    // The last is past both limits, and the order alone would have room for two.
    for (number, count) in [(1001, 2), (1005, 3)] {
      expect add_to(adder, number, count) fails e
        and e.message == "{limit}, so only 1 more can be added."
    }

    add_to(adder, 1001, 1)
    expect line_of(yard, tern) == [(1001, 1), (1001, 2)]
    people = yard.send(Server.people.list())
    expect people.filter(it => it.sets_waiting > 0).map(it => "{it.name} {it.sets_waiting}")
      == ["ann 200"]
    expect add_to(adder, 1001, 1) fails e and e.message == "{limit}, so no more can be added."

    // A release takes her to 201.
    seen = proposal(yard, tern)
    yard.send(Server.reservations.confirm(seen))
    add_to(adder, 1001, 1)
    yard.send(Server.reservations.release(seen))
    expect add_to(adder, 1001, 1) fails e and e.message == "{limit}, so no more can be added."
  })
}

test "another buyer can't tell an order that they try to add to from one that doesn't exist"
    with scenarios {
  play(() => {
    ((_, ann, tern), bo) = (with_stock_and_no_orders(), joined("bo"))
    _ = buy_sets(ann, tern, 2)
    expect bo.send(Server.ordering.add_sets(each(1001, 1999), each(1, 2), each(1, 49))) fails e
      and e.kind is :not_found
      and e.message == "There's no such order."
    expect anonymous().send(Server.ordering.add_sets(1001, 2, 1)) fails e and e.kind is :signed_out
    expect sets_in(ann).size == 2 and history_of(ann).is_empty()
  })
}

test "if the buyer and the staff add at the same time, just one succeeds" with scenarios {
  play(() => {
    (yard, ann, tern) = with_stock_and_no_orders()
    (adding, adders) = (Server.ordering.add_sets(buy_sets(ann, tern, 2), 2, 2), [copy ann, yard])
    simulate(only: [], () => {
      replies = tasks.map_index(2, i => adders[i].post_call(adding))
      expect replies.count(reply => reply.status() == 200) == 1
      expect sets_in(ann).size == 4 and history_of(ann).size == 1
    })
  })
}

test "a crash or a failing disk adds all of the sets or none" with scenarios {
  set_time_limit(2m)
  play(() => {
    (_, ann, tern) = with_stock_and_no_orders()
    adding = Server.ordering.add_sets(buy_sets(ann, tern, 2), 2, 3)
    same_call = ann.with_header("idempotency-key", "k1")
    _ = simulate(() => same_call.post_call(adding))
    expect (sets_in(ann).size, history_of(ann).size) is (2, 0) | (5, 1)
    same_call.send(adding)
    expect sets_in(ann).size == 5 and history_of(ann) == ["ann added sets 3, 4, 5"]
  })
}

// ## Limits on corrections

test "a buyer can't hold a place with made-up weights, though staff can correct them"
    with scenarios {
  play(() => {
    (yard, ann, bo) = (signed_in("admin"), joined("ann"), joined("bo"))
    tern = add_model(yard)
    anns = buy_replacement(ann, tern, 8_100, 8_100)
    bos = buy_replacement(bo, tern, 10_000, 10_004)
    add_blades(yard, tern, [2])
    expect proposed_orders(yard, tern) == [bos]
    expect correct(ann, anns, 10_000, 10_000) fails e and e.message.ends_with(advice)
    expect proposed_orders(yard, tern) == [bos]
    correct(yard, anns, 10_000, 10_000)
    expect proposed_orders(yard, tern) == [anns]
  })
}

const advice = "Ask the yard, or cancel and order again."

test "a buyer's corrections are measured from the pair that was ordered, or that staff last set"
    with scenarios {
  play(() => {
    (yard, ann) = (signed_in("admin"), joined("ann"))
    number = buy_replacement(ann, add_model(yard), 10_000, 10_010)
    correct(ann, number, 10_030, 10_020)
    expect correct(ann, number, 10_020.1, 10_030) fails e and e.message.ends_with(advice)
    kill()
    start([])
    correct(yard, number, 10_030, 10_020)  // This changes nothing, so it isn't a correction.
    expect correct(ann, number, 10_020.1, 10_030) fails e and e.message.ends_with(advice)
    expect pair_of(ann, number) == Pair { first: 10_030, second: 10_020 }
    expect ann.send(Server.orders.one(number)).history.size == 1

    correct(yard, number, 10_100, 10_110)
    correct(ann, number, 10_080, 10_090)
    expect correct(ann, number, 10_000, 10_010) fails e and e.message.ends_with(advice)
  })
}

test "a buyer's corrections go by the spread that's allowed now" with scenarios {
  play(() => {
    (yard, ann) = (signed_in("admin"), joined("ann"))
    tern = add_model(yard)
    number = buy_replacement(ann, tern, 10_000, 10_000)
    set_spread(yard, tern, 5)
    expect correct(ann, number, 9_994.9, 9_995) fails e and e.message.ends_with(advice)
    set_spread(yard, tern, 50)
    correct(ann, number, 9_950, 9_950)
  })
}

// Changes the second weight from 10,010 kg and back, which makes two corrections each time.
fn go_back_and_forth(who: TestClient, number: Int, times: Int) {
  for _ in 0..times {
    correct(who, number, 10_000, 10_011)
    correct(who, number, 10_000, 10_010)
  }
}

test "a buyer may correct each order ten times, and staff any number" with scenarios {
  play(() => {
    (yard, ann) = (signed_in("admin"), joined("ann"))
    tern = add_model(yard)
    (number, other) =
      (buy_replacement(ann, tern, 10_000, 10_010), buy_replacement(ann, tern, 10_000, 10_010))

    // None of these counts.
    correct(ann, number, 10_000, 10_010)
    expect correct(ann, number, 9_000, 9_000) fails _
    go_back_and_forth(yard, number, 6)

    go_back_and_forth(ann, number, 5)
    expect correct(ann, number, 10_000, 10_011) fails e
      and e.message == "You can correct an order 10 times. {advice}"
    correct(ann, number, 10_000, 10_010)
    correct(yard, number, 10_000, 10_012)
    expect correct(ann, number, 10_000, 10_011) fails e and e.message.ends_with(advice)
    history = ann.send(Server.orders.one(number)).history
    expect history.size == 23
      and history[22].text == "Admin corrected the weights to 10,000 kg and 10,012 kg"
    correct(ann, other, 10_000, 10_011)
  })
}

test "swapping the two weights is one of a buyer's ten corrections" with scenarios {
  play(() => {
    (tern, ann) = (add_model(signed_in("admin")), joined("ann"))
    number = buy_replacement(ann, tern, 10_000, 10_010)
    for made in 1..=10 {
      Pair { first, second } = pair_of(ann, number)
      correct(ann, number, second, first)
      expect pair_of(ann, number) == Pair { first: second, second: first }
      expect history_of(ann).size == made
    }

    expect correct(ann, number, 10_010, 10_000) fails e
      and e.message == "You can correct an order 10 times. {advice}"
  })
}

test "staff have no limits on their own order, and have all ten left if they're demoted"
    with scenarios {
  play(() => {
    (yard, (sam, sams_id)) = (signed_in("admin"), invited("sam", :staff))
    number = buy_replacement(sam, add_model(yard), 8_100, 8_100)
    go_back_and_forth(sam, number, 6)
    yard.send(Server.people.set_role(sams_id, :buyer))
    go_back_and_forth(sam, number, 5)
    expect correct(sam, number, 10_000, 10_011) fails e and e.message.ends_with(advice)
  })
}

test "the corrections that were saved before the limit count if the buyer made them" {
  deed = Deed.pair_corrected(Pair { first: 10_000, second: 10_010 })
  (user_id, is_allowed) = each(("ann", false), ("sam", true))
  at = Moment.epoch()
  history = List.filled(10, Event { at, user_id, deed })
  order = Order { site: "Long Fell T7", note: "", placed_at: at, history }
  owned = access.OwnedOrder { buyer_id: "ann", order }
  if is_allowed {
    check_corrections_left(owned)
  } else {
    expect check_corrections_left(owned) fails _
  }
}

// ## Clearing an account

// Disables Ann in `with_sets_at_each_stage`, and returns what the question about her shows.
fn disable_ann(staff: TestClient) -> Seen<SeenAccount> {
  id = id_of(staff, "ann")
  staff.send(Server.people.set_disabled(id, true))
  Seen.of(SeenAccount { id, sets_waiting: 2 })
}

const every_order: List<Int> = [1001, 1002, 1003]
const untouched = "shipped reserved waiting, waiting, waiting"
const cleared = "shipped reserved canceled, canceled, waiting"

test "staff cancel all of a disabled account's waiting sets, and no others"
    with scenarios, test_tabs {
  play(() => {
    (yard, tern, _) = with_sets_at_each_stage()
    tab = invited("sam", :staff).0.open_tab("/people")
    expect not tab.is_visible("Cancel the waiting sets of ann@example.com")
    tab.click("Disable ann@example.com")
    tab.click("Cancel the waiting sets of ann@example.com")
    expect tab.is_visible("Cancel 2 waiting sets of ann (ann@example.com)?")
    tab.click("Keep waiting")
    expect stages(yard, every_order) == untouched

    tab.click("Cancel the waiting sets of ann@example.com")
    tab.click("Yes, cancel")
    expect tab.is_visible("Canceled 2 waiting sets.") and stages(yard, every_order) == cleared
    expect not tab.is_visible("Cancel the waiting sets of ann@example.com")
    expect every_order.map(
      number => yard.send(Server.orders.one(number)).history.last()?.text else ""
    ) == ["sam canceled set 3", "sam canceled set 1", ""]
    expect proposed_orders(yard, tern) == [1003]

    tab.click("Enable ann@example.com")
    tab.click("Shipping")
    expect tab.count(css(".set")) == 1
      and marked(tab).is_empty()
      and stages(yard, every_order) == cleared
  })
}

test "sets that staff added for a disabled account are counted, and cleared with its others"
    with scenarios, test_tabs {
  play(() => {
    (yard, ann) = (signed_in("admin"), joined("ann"))
    _ = buy_sets(ann, add_model(yard))
    yard.send(Server.people.set_disabled(id_of(yard, "ann"), true))
    order = yard.open_tab("/orders/1001")
    expect order.is_visible("Add sets")
    add_to(yard, 1001, 2)

    tab = yard.open_tab("/people")
    expect tab.is_visible("buyer · 3 sets waiting")
    tab.click("Cancel the waiting sets of ann@example.com")
    tab.click("Yes, cancel")
    order.reload()
    expect order.texts(css(".history p"))
      == ["ann placed the order", "Admin added sets 2, 3", "Admin canceled sets 1, 2, 3"]
    expect not order.is_visible("Add sets")
  })
}

test "an account that's enabled before the question is answered isn't cleared"
    with scenarios, test_tabs {
  play(() => {
    (yard, _, _) = with_sets_at_each_stage()
    ann = disable_ann(yard).value
    tab = invited("sam", :staff).0.open_tab("/people")
    tab.click("Cancel the waiting sets of ann@example.com")
    yard.send(Server.people.set_disabled(ann.id, false))
    wait(each(0s, 10s))
    tab.click("Yes, cancel")
    expect tab.is_visible("That account is enabled, so nothing was canceled.")
    expect stages(yard, every_order) == untouched
  })
}

test "no more sets are canceled than the question said" with scenarios, test_tabs {
  play(() => {
    (yard, _, _) = with_sets_at_each_stage()
    _ = disable_ann(yard)
    tab = yard.open_tab("/people")
    tab.click("Cancel the waiting sets of ann@example.com")
    reserved = copy yard.send(Server.board.to_ship())[0].set.blades
    yard.send(Server.reservations.release(Seen.of(SeenSet((1001, 2), none, reserved))))
    wait(each(0s, 10s))
    tab.click("Yes, cancel")
    expect tab.has_text(css("body"), "The number of waiting sets has changed")
    expect stages(yard, every_order) == "shipped waiting waiting, waiting, waiting"

    tab.click("Cancel the waiting sets of ann@example.com")
    expect tab.is_visible("Cancel 3 waiting sets of ann (ann@example.com)?")
    tab.click("Yes, cancel")
    expect stages(yard, every_order) == "shipped canceled canceled, canceled, waiting"
  })
}

test "a buyer or a visitor can't clear a disabled account" with scenarios {
  play(() => {
    (yard, _, _) = with_sets_at_each_stage()
    clearing = Server.ordering.clear_account(disable_ann(yard))
    expect signed_in("bo").send(clearing) fails e and e.kind is :forbidden
    expect anonymous().send(clearing) fails e and e.kind is :signed_out
    expect stages(yard, every_order) == untouched
  })
}

test "if one of the staff clears an account while another confirms its set, just one succeeds"
    with scenarios {
  play(() => {
    (yard, tern, _) = with_sets_at_each_stage()
    racers = [
      (copy yard, Server.ordering.clear_account(disable_ann(yard))),
      (invited("sam", :staff).0, Server.reservations.confirm(proposal(yard, tern))),
    ]
    simulate(only: [], () => {
      replies = tasks.map_index(2, i => racers[i].0.post_call(racers[i].1))
      expect replies.count(reply => reply.status() == 200) == 1
      confirmed = "shipped reserved reserved, waiting, waiting"
      expect stages(yard, every_order)
        == if replies[0].status() == 200 { cleared } else { confirmed }
    })
  })
}

test "a crash or a failing disk clears all of an account's waiting sets or none" with scenarios {
  set_time_limit(2m)
  play(() => {
    (yard, _, _) = with_sets_at_each_stage()
    clearing = Server.ordering.clear_account(disable_ann(yard))
    same_call = yard.with_header("idempotency-key", "k1")
    _ = simulate(() => same_call.post_call(clearing))
    expect stages(yard, every_order) == untouched or stages(yard, every_order) == cleared
    same_call.send(clearing)
    expect stages(yard, every_order) == cleared
      and yard.send(Server.orders.one(1002)).history.size == 1
  })
}

// ## Through the page

test "a buyer orders full sets" with scenarios, test_tabs {
  play(() => {
    _ = add_model(signed_in("admin"))
    tab = joined("ann").open_tab("/orders")
    tab.click("Order blades")
    tab.type("Blade model", "Tern 58")
    expect tab.is_visible("About 10,000 kg each, matched to within 20 kg.")
    tab.type("Sets of three", "51")
    tab.type("Wind farm and turbine", "Black Hill")
    tab.type("Note for the yard (optional)", "North gate")
    tab.click("Place order")
    expect tab.is_visible("Order from 1 to 50 sets.")
    tab.type("Sets of three", "2")
    tab.click("Place order")
    expect tab.is_visible("Order 1001 · Black Hill") and tab.is_visible("North gate")
    expect tab.is_visible("Tern 58 · 2 full sets · for ann")
  })
}

test "a buyer orders a replacement, and later corrects a weight" with scenarios, test_tabs {
  play(() => {
    _ = add_model(signed_in("admin"))
    tab = joined("ann").open_tab("/new-order")
    tab.click("One replacement")
    tab.type("Blade model", "Tern 58")
    tab.type("Wind farm and turbine", "Long Fell T7")
    tab.type("First remaining blade (kg)", "10012.5")
    tab.type("Second remaining blade (kg)", "10100")
    tab.click("Place order")
    expect tab.has_text(css("form"), "Those blades are 87.5 kg apart")
    tab.type("Second remaining blade (kg)", "10000")
    expect tab.is_visible("Your replacement will weigh 9,992.5 to 10,020 kg.")
    tab.click("Place order")

    tab.click("Correct the weights")
    tab.type("Second remaining blade (kg)", "10032.5")
    tab.type("First remaining blade (kg)", "10020.1")
    tab.click("Save")
    expect tab.is_visible(
      "You can move each weight by up to 20 kg, from 10,012.5 kg and 10,000 kg. {advice}"
    )
    tab.type("First remaining blade (kg)", "10012.5")
    tab.type("Second remaining blade (kg)", "10001")
    tab.click("Save")
    expect tab.is_visible("ann corrected the weights to 10,012.5 kg and 10,001 kg")
  })
}

fn add_by_form(tab: BrowserTab, count: Str) {
  tab.type("How many more sets", count)
  tab.click("Add to the order")
}

test "a buyer or the staff add sets on the order's screen" with scenarios, test_tabs {
  play(() => {
    (yard, ann, tern) = with_stock_and_no_orders()
    (adder, name) = each((ann, "ann"), (yard, "Admin"))
    tab = adder.open_tab("/orders/{buy_sets(ann, tern)}")
    tab.click("Add sets")
    expect tab.is_visible("They're numbered from 2, and join the back of the line.")
    add_by_form(tab, "2")
    expect tab.is_visible("Added 2 sets to order 1001.") and tab.count(css("dialog")) == 0
    expect tab.is_visible("Tern 58 · 3 full sets · for ann")
    expect tab.texts(css(".set h2")) == ["Set 1", "Set 2", "Set 3"]
    expect tab.texts(css(".stage")) == ["waiting", "waiting", "waiting"]
    expect tab.texts(css(".history p")) == ["ann placed the order", "{name} added sets 2, 3"]

    tab.click("Cancel set 3")
    tab.click("Yes, cancel")
    tab.click("Orders")
    expect tab.is_visible("3 full sets") and tab.is_visible("2 waiting, 1 canceled")
  })
}

test "the form takes a whole number that fits, and isn't offered at 50 sets"
    with scenarios, test_tabs {
  play(() => {
    (_, ann, tern) = with_stock_and_no_orders()
    ann.send(Server.ordering.cancel(buy_sets(ann, tern, 48), [1, 2, 3]))
    tab = ann.open_tab("/orders/1001")
    tab.click("Add sets")
    for count in ["0", "-1", "1.5"] {
      add_by_form(tab, count)
      expect tab.has_text(css("dialog"), "whole number") and sets_in(ann).size == 48
    }

    add_by_form(tab, "3")
    expect tab.is_visible("An order can have 50 sets in all, so only 2 more can be added.")
    add_by_form(tab, "2")
    expect tab.is_visible("ann added sets 49, 50") and not tab.is_visible("Add sets")
  })
}

test "nothing is added to a replacement or a finished order, though a reserved one can grow"
    with scenarios, test_tabs {
  play(() => {
    (yard, ann, tern) = with_stock_and_no_orders()
    (is_replacement, stage) = each(
      (true, Stage.waiting),
      (false, Stage.shipped),
      (false, Stage.canceled),
      (false, Stage.reserved),
    )
    _ = if is_replacement {
      buy_replacement(ann, tern, 10_000, 10_001)
    } else {
      buy_sets(ann, tern)
    }

    seen = proposal(yard, tern)
    if stage is :canceled { ann.send(Server.ordering.cancel(1001, [1])) }
    if stage.has_blades() { yard.send(Server.reservations.confirm(seen)) }
    if stage is :shipped { _ = yard.send(Server.reservations.ship([seen.value], "")) }

    adder = each(ann, yard)
    expect adder.open_tab("/orders/1001").is_visible("Add sets") == (stage is :reserved)
    if stage is :reserved {
      add_to(adder, 1001, 1)
      expect sets_in(ann) == ["reserved B0 B1 B2", "waiting"]
    } else {
      reason = if is_replacement { "to a replacement" } else { "shipped or canceled" }
      expect add_to(adder, 1001, 1) fails e and e.message.contains(reason)
      expect sets_in(ann).size == 1
    }
  })
}

test "a form adds nothing once the order has gained sets" with scenarios, test_tabs {
  play(() => {
    (_, ann, tern) = with_stock_and_no_orders()
    size = each(2, 48)  // The larger is full by the time that Sam answers.
    address: Text = "/orders/{buy_sets(ann, tern, size)}"
    (anns, sams) = (ann.open_tab(address), invited("sam", :staff).0.open_tab(address))
    anns.click("Add sets")
    sams.click("Add sets")
    add_by_form(anns, "2")
    wait(each(0s, 10s))  // The screen behind the form may or may not have caught up.
    for _ in 0..2 {
      add_by_form(sams, "2")
      expect sams.has_text(css("dialog"), "This order has gained sets since you opened this form")
    }

    kill()
    start([])
    expect sets_in(ann).size == size + 2
    expect history_of(ann) == ["ann added sets {size + 1}, {size + 2}"]
  })
}

test "a form that's opened again can add, whatever else has changed, and adds once if the reply is lost"
    with scenarios, test_tabs {
  play(() => {
    (yard, ann, tern) = with_stock_and_no_orders()
    tab = ann.open_tab("/orders/{buy_sets(ann, tern, 2)}")
    tab.click("Add sets")
    add_to(yard, 1001, 1)
    add_by_form(tab, "1")
    tab.click(css("dialog button", text: "Cancel"))
    tab.click("Add sets")
    yard.send(Server.ordering.cancel(1001, [3]))
    tab.set_network(:lost_reply(1))
    add_by_form(tab, "1")
    wait(45s)
    expect history_of(ann) == ["Admin added set 3", "Admin canceled set 3", "ann added set 4"]
    expect tab.count(css("dialog")) == 0
  })
}
