import calls { Edit }
import tasks
import test_tabs { css }
import server/scenarios { TestClient, anonymous, wait }
import ../share/rotors { Pair }
import ./blades
import ./board
import ./helpers/readings {
  column, find_blade, history_of, proposal, proposals, seen_blade, serials, sets_in,
}
import ./helpers/steps { add_blades, add_model, buy_replacement, buy_sets, correct, set_spread }
import ./helpers/users { invited, joined, signed_in }
import ./helpers/yards {
  three_reserved, with_one_proposal, with_proposals_and_shortfalls, with_three_proposals_for_ann,
}
import ./main { play }
import ./ordering
import ./orders

fn statuses(staff: TestClient) -> Text {
  ["B0", "B5", "B15"].map(serial => Text(find_blade(staff, serial).status.name)).join(" ")
}

test "a set is reserved, released, reserved again and shipped" with scenarios {
  play(() => {
    (yard, ann, tern) = with_one_proposal()
    seen = proposal(yard, tern)
    expect yard.send(Server.reservations.ship([seen.value], "")) fails e
      and e.message.contains("isn't reserved")
    yard.send(Server.reservations.confirm(seen))
    expect statuses(yard) == "reserved reserved reserved"
    expect ann.send(Server.ordering.cancel(1001, [1])) fails e
      and e.message.contains("already been reserved")
    yard.send(Server.reservations.release(seen))
    expect statuses(yard) == "in_stock in_stock in_stock"
    yard.send(Server.reservations.confirm(seen))
    _ = yard.send(Server.reservations.ship([seen.value], "CMR 77"))
    expect statuses(yard) == "shipped shipped shipped"
    expect yard.send(Server.reservations.release(seen)) fails e
      and e.message.contains("already been shipped")
  })
}

test "a buyer can't see the board, or confirm, release or ship their own set" with scenarios {
  play(() => {
    (yard, ann, tern) = with_one_proposal()
    seen = proposal(yard, tern)
    expect ann.send(Server.board.for_model(tern)) fails e and e.kind is :forbidden
    expect ann.send(Server.reservations.confirm(seen)) fails e and e.kind is :forbidden
    yard.send(Server.reservations.confirm(seen))
    expect ann.send(Server.reservations.release(seen)) fails e and e.kind is :forbidden
    expect ann.send(Server.reservations.ship([seen.value], "")) fails e and e.kind is :forbidden
  })
}

test "an outdated proposal reserves nothing" with scenarios {
  play(() => {
    (yard, _, tern) = with_one_proposal()
    confirming = Server.reservations.confirm(proposal(yard, tern))
    yard.send(Server.blades.hold(seen_blade(yard, "B15"), "Cracked"))
    add_blades(yard, add_model(yard, "Gannet 74"), [1])
    expect yard.send(confirming) fails e and e.message.contains("no longer available")
    add_blades(yard, tern, [9])
    expect yard.send(confirming) fails e and e.message.contains("Other blades are proposed")
    expect statuses(yard) == "in_stock in_stock on_hold"
  })
}

test "a replacement isn't confirmed for a pair that staff haven't seen" with scenarios {
  play(() => {
    (yard, ann) = (signed_in("admin"), joined("ann"))
    tern = add_model(yard)
    add_blades(yard, tern, [0])
    number = buy_replacement(ann, tern, 10_000, 10_001)
    seen = proposal(yard, tern)
    change = Edit.of(Pair { first: 10_000, second: 10_001 }, Pair { first: 10_019, second: 10_020 })
    _ = ann.send(Server.ordering.correct_pair(number, change))
    expect yard.send(Server.reservations.confirm(seen)) fails e
      and e.message.contains("nothing was reserved")
    yard.send(Server.reservations.confirm(proposal(yard, tern)))
  })
}

test "a younger order can't be given an older one's blades" with scenarios {
  play(() => {
    (yard, _, tern) = with_one_proposal()
    anns = proposal(yard, tern)
    forged = Seen.of(SeenSet((buy_sets(joined("bo"), tern), 1), none, anns.value.blades))
    if each(false, true) { yard.send(Server.reservations.confirm(anns)) }
    expect yard.send(Server.reservations.confirm(forged)) fails e
      and e.message.contains("no longer available")
  })
}

test "each proposal can be confirmed, in any order, and the other sets keep theirs" with scenarios {
  play(() => {
    (yard, ann) = (signed_in("admin"), joined("ann"))
    tern = add_model(yard)
    add_blades(yard, tern, [0, 18, 19, 20, 21, 35, 38, 60])
    _ = (buy_sets(ann, tern), buy_replacement(ann, tern, 10_030, 10_038))
    _ = (buy_sets(ann, tern, 2), buy_replacement(ann, tern, 10_050, 10_055))
    var to_confirm: List<Int> = [1001, 1002, 1003, 1004]
    for number in each(
      [1004, 1003, 1002, 1001],
      [1001, 1002, 1003, 1004],
      [1003, 1001, 1004, 1002],
    ) {
      line = yard.send(Server.board.for_model(tern)).queue
      expect line.filter(set => set.outlook is :proposed(_)).map(set => set.number) == to_confirm
      place = line.find_where(set => set.number == number) else panic("it's waiting")
      yard.send(Server.reservations.confirm(proposal(yard, tern, place)))
      to_confirm.retain(other => other != number)
    }

    board = yard.send(Server.board.for_model(tern))
    expect board.stock.is_empty()
      and board.queue.map(set => (set.number, set.position)) == [(1003, 2)]
  })
}

test "a reserved blade can't be changed, or shipped outside a tightened spread" with scenarios {
  play(() => {
    (yard, _, tern) = with_one_proposal()
    (seen, blade) = (proposal(yard, tern), seen_blade(yard, "B0"))
    yard.send(Server.reservations.confirm(seen))
    refusal = "B0 belongs to set 1 of order 1001, so it can't be changed."
    expect yard.send(Server.blades.remove(blade)) fails e and e.message == refusal
    expect yard.send(Server.blades.hold(blade, "Paint")) fails e and e.message == refusal
    expect yard.send(Server.blades.return_to_stock(blade)) fails e and e.message == refusal
    expect yard.send(Server.blades.reweigh("B0", Edit.of(10_000, 10_001))) fails e
      and e.message == refusal
    set_spread(yard, tern, 14.9)
    expect yard.send(Server.reservations.ship([seen.value], "")) fails e
      and e.message.contains("outside the 14.9 kg")
  })
}

test "of two staff who confirm while the buyer cancels, exactly one of the three succeeds"
    with scenarios {
  play(() => {
    (yard, ann, tern) = with_one_proposal()
    _ = buy_replacement(joined("bo"), tern, 10_000, 10_000)
    confirming = Server.reservations.confirm(proposal(yard, tern))
    racers = [
      (copy yard, copy confirming),
      (invited("sam", :staff).0, confirming),
      (ann, Server.ordering.cancel(1001, [1])),
    ]
    simulate(only: [], () => {
      replies = tasks.map_index(3, i => racers[i].0.post_call(racers[i].1))
      expect replies.count(reply => reply.status() == 200) == 1
      expected = if replies[2].status() == 200 { "in_stock" } else { "reserved" }
      expect statuses(yard) == "{expected} {expected} {expected}"
    })
  })
}

test "a crash or a failing disk reserves all three blades or none" with scenarios {
  set_time_limit(2m)
  play(() => {
    (yard, _, tern) = with_one_proposal()
    confirming = Server.reservations.confirm(proposal(yard, tern))
    same_call = yard.with_header("idempotency-key", "k1")
    _ = simulate(() => same_call.post_call(confirming))
    expect statuses(yard) is "reserved reserved reserved" | "in_stock in_stock in_stock"
    same_call.send(confirming)
    expect statuses(yard) == "reserved reserved reserved"
  })
}

// ## Confirming together

const all_waiting: List<Text> = ["waiting", "waiting", "waiting", "waiting"]

test "sets that are confirmed together get the blades that were listed" with scenarios {
  play(() => {
    yard = signed_in("admin")
    tern = add_model(yard)
    add_blades(yard, tern, [4, 12, 14, 17, 32, 36, 44, 46, 48, 55, 59, 65])
    _ = buy_sets(joined("ann"), tern, 3)
    listed = proposals(yard, tern)
    expect listed.map(set => serials(set.blades)) == ["B12 B14 B17", "B55 B59 B65", "B44 B46 B48"]
    yard.send(Server.reservations.confirm_together(each(listed, listed.reversed())))
    expect sets_in(yard) == ["reserved B12 B14 B17", "reserved B55 B59 B65", "reserved B44 B46 B48"]
    expect serials(yard.send(Server.board.for_model(tern)).stock) == "B4 B32 B36"
    expect history_of(yard) == ["Admin reserved blades for sets 1, 2, 3"]
  })
}

test "a list that the board didn't give reserves nothing" with scenarios {
  play(() => {
    (yard, tern) = with_three_proposals_for_ann()
    [first, second, _] = proposals(yard, tern) else panic("there are three")
    (forged, refusal): (List<SeenSet>, Str) = each(
      ([], "at least one"),
      ([first, first], "each of them once"),
      ([first, proposals(yard, tern, 1002)[0]], "one order"),
      ([SeenSet { ..first, number: 1009 }], "no such set"),
      ([first, SeenSet { ..second, position: 9 }], "for set 9 has"),
      ([first, SeenSet { ..second, position: 4 }], "for set 4 has"),
      ([first, SeenSet((1001, 4), none, [])], "for set 4 has"),
      ([SeenSet { ..first, position: 2 }, SeenSet { ..second, position: 1 }], "for sets 1, 2 has"),
    )
    expect yard.send(Server.reservations.confirm_together(forged)) fails e
      and e.message.contains(refusal)
    expect sets_in(yard) == all_waiting and history_of(yard).is_empty()
  })
}

test "a list isn't confirmed for a pair that staff haven't seen" with scenarios {
  play(() => {
    (yard, tern) = with_three_proposals_for_ann()
    confirming = Server.reservations.confirm_together(proposals(yard, tern, 1002))
    correct(signed_in("bo"), 1002, 10_200, 10_205)
    expect yard.send(confirming) fails e and e.message.contains("nothing was reserved")
  })
}

test "a buyer or a visitor can't confirm sets together" with scenarios {
  play(() => {
    (yard, tern) = with_three_proposals_for_ann()
    confirming = Server.reservations.confirm_together(proposals(yard, tern))
    expect signed_in(each("ann", "bo")).send(confirming) fails e and e.kind is :forbidden
    expect anonymous().send(confirming) fails e and e.kind is :signed_out
    expect sets_in(yard) == all_waiting
  })
}

test "of two staff who confirm a list while the buyer cancels one of it, exactly one succeeds"
    with scenarios {
  play(() => {
    (yard, tern) = with_three_proposals_for_ann()
    confirming = Server.reservations.confirm_together(proposals(yard, tern))
    racers = [
      (copy yard, copy confirming),
      (invited("sam", :staff).0, confirming),
      (signed_in("ann"), Server.ordering.cancel(1001, [3])),
    ]
    simulate(only: [], () => {
      replies = tasks.map_index(3, i => racers[i].0.post_call(racers[i].1))
      expect replies.count(reply => reply.status() == 200) == 1
      canceled: List<Text> = ["waiting", "waiting", "canceled", "waiting"]
      expect sets_in(yard) == if replies[2].status() == 200 { canceled } else { three_reserved }
    })
  })
}

test "a crash or a failing disk reserves all of a list or none" with scenarios {
  set_time_limit(2m)
  play(() => {
    (yard, tern) = with_three_proposals_for_ann()
    confirming = Server.reservations.confirm_together(proposals(yard, tern))
    same_call = yard.with_header("idempotency-key", "k1")
    _ = simulate(() => same_call.post_call(confirming))
    expect sets_in(yard) == all_waiting or sets_in(yard) == three_reserved
    same_call.send(confirming)
    expect sets_in(yard) == three_reserved and history_of(yard).size == 1
  })
}

// ## Through the page

type Meanwhile = nothing | pair_corrected | blade_reweighed | closer_blade | further_blade

test "whatever happens while Confirm is on its way, only the rotor that was shown is reserved"
    with scenarios, test_tabs {
  play(() => {
    (yard, ann, (sam, _)) = (signed_in("admin"), joined("ann"), invited("sam", :staff))
    tern = add_model(yard)
    add_blades(yard, tern, [5])
    number = buy_replacement(ann, tern, 10_000, 10_001)
    tab = yard.open_tab("/matching/{tern}")
    shown = tab.texts(css(".blades li"))
    tab.set_network(:late_request(2s))
    tab.click("Confirm set 1 of order {number}")

    pair = Pair { first: 10_000, second: 10_001 }
    corrected = Edit.of(pair, Pair { ..pair, second: 10_015 })
    match each(Meanwhile.all) {
      :nothing => {}
      :pair_corrected => _ = ann.send(Server.ordering.correct_pair(number, corrected))
      :blade_reweighed => _ = yard.send(Server.blades.reweigh("B5", Edit.of(10_005, 10_015)))
      :closer_blade => add_blades(yard, tern, [1])
      :further_blade => add_blades(yard, tern, [9])
    }

    colleagues = sam.open_tab("/matching/{tern}")
    is_same = colleagues.texts(css(".blades li")) == shown
    wait(10s)
    colleagues.visit("/shipping")
    expect colleagues.texts(css(".blades li")) == if is_same { shown } else { [] }
  })
}

test "staff confirm two sets, ship one and release the other, and the buyer sees it"
    with scenarios, test_tabs {
  play(() => {
    (yard, tern) = with_proposals_and_shortfalls()
    tab = yard.open_tab("/matching/{tern}")
    tab.click("Confirm set 1 of order 1003")
    tab.click("Confirm set 1 of order 1001")
    tab.click("Shipping")
    expect tab.texts(css("li.new small")) == ["B0", "B5", "B15", "B130"]
    tab.click("Ship set 1 of order 1001")
    expect tab.texts(css("dialog .serial")) == ["B0", "B5", "B15"]
    tab.type("Consignment number (optional)", "CMR 77")
    tab.click("Mark as shipped")
    tab.click("Not now")

    set_spread(yard, tern, 10)
    tab.reload()
    expect tab.texts(css(".gauge.over")) == ["Spread 18 of 10 kg"]
    expect not tab.is_visible("Ship set 1 of order 1003")
    tab.click("Release set 1 of order 1003")
    tab.click("Release it")
    expect tab.count(css(".set")) == 0
    tab.visit("/blades?search=B1&sort=weight")
    expect column(tab, 4) == ["Shipped Order 1001", "In stock"] and not tab.is_visible("Change B15")

    anns = signed_in("ann").open_tab("/orders/1001")
    expect anns.texts(css(".stage")) == ["shipped", "waiting"]
    expect anns.texts(css("li.new")) == ["B0 10,000 kg", "B5 10,005 kg", "B15 10,015 kg"]
    expect anns.texts(css(".gauge")) == ["Spread 15 of 20 kg"]
    expect anns.is_visible("Admin shipped set 1 in shipment 1001-1 as consignment CMR 77")
    expect signed_in("bo").open_tab("/orders/1003").is_visible("10,110.5 to 10,122 kg")
  })
}

test "staff confirm all but one of an order's proposals together" with scenarios, test_tabs {
  play(() => {
    (yard, tern) = with_three_proposals_for_ann()
    tab = yard.open_tab("/matching/{tern}")
    expect tab.texts(css(".order-heading p")) == ["Order 1001 · 3 sets have proposals"]
    tab.click("Confirm together for order 1001")
    expect tab.texts(css("dialog label")) == ["Set 1", "Set 2", "Set 3"]
    expect tab.texts(css("dialog li.new")).chunks(3).map(set => set.join(", ")) == [
      "B0 10,000 kg, B1 10,001 kg, B2 10,002 kg",
      "B50 10,050 kg, B52 10,052 kg, B54 10,054 kg",
      "B100 10,100 kg, B103 10,103 kg, B106 10,106 kg",
    ]
    expect tab.texts(css("dialog .gauge"))
      == ["Spread 2 of 20 kg", "Spread 4 of 20 kg", "Spread 6 of 20 kg"]
    for label in ["Set 1", "Set 2", "Set 3"] {
      expect tab.is_checked(label)
      tab.click(label)
    }

    expect tab.is_disabled("Reserve the ticked sets") and tab.is_visible("Tick at least one set.")
    tab.click("Set 3")
    tab.click("Set 1")
    tab.click("Reserve the ticked sets")
    expect tab.is_visible("Reserved 2 sets of order 1001.") and tab.count(css("dialog")) == 0
    expect sets_in(yard) == ["reserved B0 B1 B2", "waiting", "reserved B100 B103 B106", "waiting"]
    expect history_of(yard) == ["Admin reserved blades for sets 1, 3"]

    line = yard.send(Server.board.for_model(tern)).queue
    expect line.map(set => (set.number, set.position)) == [(1001, 2), (1001, 4), (1002, 1)]
    expect tab.texts(css("li.new small")) == ["B50", "B52", "B54", "B210"]
    expect tab.count(css(".order-heading")) == 0
  })
}

test "a list reserves nothing if a ticked set's proposal has changed, and says which"
    with scenarios, test_tabs {
  play(() => {
    (yard, tern) = with_three_proposals_for_ann()
    tab = yard.open_tab("/matching/{tern}")
    tab.click("Confirm together for order 1001")
    is_unticked_first = each(false, true)
    if is_unticked_first { tab.click("Set 3") }
    add_blades(invited("sam", :staff).0, tern, [104])
    expect serials(proposals(yard, tern)[2].blades) == "B103 B104 B106"
    wait(each(0s, 10s))  // The board behind the list may or may not have caught up.
    if not is_unticked_first {
      tab.click("Reserve the ticked sets")
      expect tab.is_visible(
        "What's proposed for set 3 has changed or gone, so nothing was reserved."
      )
      expect sets_in(yard) == all_waiting
      tab.click("Set 3")
    }

    tab.click("Reserve the ticked sets")
    expect sets_in(yard) == ["reserved B0 B1 B2", "reserved B50 B52 B54", "waiting", "waiting"]
  })
}

test "a list reserves nothing if a ticked set has been canceled" with scenarios, test_tabs {
  play(() => {
    (yard, tern) = with_three_proposals_for_ann()
    tab = yard.open_tab("/matching/{tern}")
    tab.click("Confirm together for order 1001")
    signed_in("ann").send(Server.ordering.cancel(1001, [2]))
    wait(each(0s, 10s))
    tab.click("Reserve the ticked sets")
    expect tab.has_text(css("dialog"), "sets 2, 3 has changed or gone, so nothing was reserved.")
    expect sets_in(yard) == ["waiting", "canceled", "waiting", "waiting"]

    tab.click("Set 2")
    tab.click("Cancel")
    wait(10s)
    tab.click("Confirm together for order 1001")
    expect tab.texts(css("dialog label")) == ["Set 1", "Set 3", "Set 4"]
    expect tab.is_visible("3 of 3 ticked")
  })
}

test "an order's list has its proposals from every page" with scenarios, test_tabs {
  play(() => {
    yard = signed_in("admin")
    tern = add_model(yard)
    _ = yard.send(Server.blades.add_many(tern, List.filled_by(66, i => "S{i} 10000").join("\n")))
    _ = buy_sets(joined("ann"), tern, 23)
    tab = yard.open_tab("/matching/{tern}?page={each(1, 2)}")
    tab.click("Confirm together for order 1001")
    expect tab.texts(css("dialog label")) == List.filled_by(22, i => "Set {i + 1}")
    tab.click("Reserve the ticked sets")
    expect yard.send(Server.orders.one(1001)).summary.progress == "1 waiting, 22 reserved"
  })
}
