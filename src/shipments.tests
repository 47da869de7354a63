import calls { Seen }
import tasks
import test_tabs { BrowserTab, css }
import server/scenarios { TestClient, anonymous, kill, start, wait }
import ../share/rotors { Weighed }
import ../share/seen_sets { SeenSet }
import ./helpers/readings { history_of, proposal, proposals, sets_in, stages }
import ./helpers/steps { add_blades, change_model, correct, set_spread }
import ./helpers/users { invited, signed_in }
import ./helpers/yards { three_reserved, with_one_proposal, with_reserved_sets }
import ./main { play }
import ./models { Details }
import ./reservations

const bos_set = SeenSet {
  number: 1002,
  position: 1,
  pair: rotors.Pair { first: 10_200, second: 10_204 },
  blades: [Weighed { serial: "B210", weight: 10_210 }],
}

test "a list that shipping didn't give ships nothing, and uses up no number" with scenarios {
  play(() => {
    (yard, _, anns) = with_reserved_sets()
    [first, second, _] = anns else panic("there are three")
    (forged, refusal): (List<SeenSet>, Str) = each(
      ([], "at least one"),
      ([first, first], "each of them once"),
      ([second, bos_set], "one order"),
      ([first, SeenSet { ..second, position: 9 }], "set 9 isn't reserved"),
      ([first, SeenSet((1001, 4), none, [])], "set 4 isn't reserved"),
      ([SeenSet { ..first, position: 2 }, SeenSet { ..second, position: 1 }], "sets 1, 2 aren't"),
    )
    expect yard.send(Server.reservations.ship(forged, "")) fails e and e.message.contains(refusal)
    expect sets_in(yard) == three_reserved
    expect yard.send(Server.reservations.ship(anns, "")) == 1
  })
}

test "a set that has been reserved again with another blade or pair isn't shipped as it was seen"
    with scenarios {
  play(() => {
    (yard, tern, _) = with_reserved_sets()
    yard.send(Server.reservations.release(Seen.of(bos_set)))
    if each(false, true) {
      add_blades(yard, tern, [202])
    } else {
      correct(yard, 1002, 10_200, 10_205)
    }

    yard.send(Server.reservations.confirm_together(proposals(yard, tern, 1002)))
    expect yard.send(Server.reservations.ship([bos_set], "")) fails e
      and e.message == "Nothing was shipped, since set 1 isn't reserved with the blades shown."
  })
}

test "a refusal names every set that can't leave" with scenarios {
  play(() => {
    (yard, tern, anns) = with_reserved_sets()
    yard.send(Server.reservations.release(Seen.of(anns[2])))
    set_spread(yard, tern, 1)
    expect yard.send(Server.reservations.ship(anns, "")) fails e
      and e.message
        == "Nothing was shipped, since set 3 isn't reserved with the blades shown, and sets 1, 2 are outside the 1 kg spread that's now allowed."
  })
}

test "a buyer or a visitor can't ship sets together" with scenarios {
  play(() => {
    (yard, _, anns) = with_reserved_sets()
    shipping = Server.reservations.ship(anns, "")
    expect signed_in(each("ann", "bo")).send(shipping) fails e and e.kind is :forbidden
    expect anonymous().send(shipping) fails e and e.kind is :signed_out
    expect sets_in(yard) == three_reserved
  })
}

test "staff who ship at the same time share no set and no number" with scenarios {
  play(() => {
    (yard, _, anns) = with_reserved_sets()
    (sam, _) = invited("sam", :staff)
    racers = [
      (copy yard, Server.reservations.ship(anns[0..2], "A")),
      (copy sam, Server.reservations.ship(anns[1..2], "B")),
      (sam, Server.reservations.ship(anns[2..3], "C")),
    ]
    simulate(only: [], () => {
      replies = tasks.map_index(3, i => racers[i].0.post_call(racers[i].1))
      numbers = replies.filter(reply => reply.status() == 200).map(reply => reply.int_at(""))
      expect numbers.sorted() == [1, 2] and replies[2].status() == 200
      first = if replies[0].status() == 200 { "shipped" } else { "reserved" }
      expect stages(yard) == "{first} shipped shipped waiting"
    })
  })
}

test "a crash or a failing disk ships all of the sets or none, and only once" with scenarios {
  set_time_limit(2m)
  play(() => {
    (yard, _, anns) = with_reserved_sets()
    shipping = Server.reservations.ship(anns, "TRK-7")
    same_call = yard.with_header("idempotency-key", "k1")
    _ = simulate(() => same_call.post_call(shipping))
    expect stages(yard) is "reserved reserved reserved waiting" | "shipped shipped shipped waiting"
    expect same_call.send(shipping) == 1
    expect stages(yard) == "shipped shipped shipped waiting" and history_of(yard).size == 2
  })
}

// ## Through the page

// Ships Ann's sets 1 and 3 together, then Bo's, and then Ann's set 2 alone.
fn ship_everything(tab: BrowserTab) {
  tab.click("Ship together for order 1001")
  tab.click("Set 2")
  tab.type("Consignment number (optional)", "TRK-7")
  tab.click("Mark as shipped")
  tab.click("Not now")
  for name in ["set 1 of order 1002", "set 2 of order 1001"] {
    tab.click("Ship {name}")
    tab.click("Mark as shipped")
    tab.click("Not now")
  }
}

test "staff ship any of an order's sets together, and shipments are numbered within it"
    with scenarios, test_tabs {
  play(() => {
    (yard, _, _) = with_reserved_sets()
    tab = yard.open_tab("/shipping")
    expect tab.texts(css(".order-heading p"))
      == ["Order 1001 · 3 sets reserved", "Order 1002 · 1 set reserved"]
    expect tab.texts(css("[aria-label='Order 1002'] .serial")) == ["B210"]
    expect not tab.is_visible("Ship together for order 1002")
    ship_everything(tab)
    expect tab.count(css(".set")) == 0
    expect history_of(yard)[1..] == [
      "Admin shipped sets 1, 3 in shipment 1001-1 as consignment TRK-7",
      "Admin shipped set 2 in shipment 1001-2",
    ]
    expect history_of(yard, 1002)[1..] == ["Admin shipped set 1 in shipment 1002-1"]
  })
}

test "a consignment number that wasn't used isn't carried over to another order"
    with scenarios, test_tabs {
  play(() => {
    (yard, _, _) = with_reserved_sets()
    tab = yard.open_tab("/shipping")
    tab.click("Ship together for order 1001")
    tab.type("Consignment number (optional)", "TRK-7")
    wait(2s)
    if each(false, true) { tab.reload() } else { tab.click("Cancel") }
    tab.click("Ship set 1 of order 1002")
    expect tab.value("Consignment number (optional)") == ""
    expect tab.is_focused("Consignment number (optional)")
  })
}

test "nothing ships if the spread is tightened while the list is open" with scenarios, test_tabs {
  play(() => {
    (yard, tern, _) = with_reserved_sets()
    tab = yard.open_tab("/shipping")
    tab.click("Ship together for order 1001")
    expect tab.texts(css("dialog .serial")).join(" ") == "B0 B1 B2 B50 B52 B54 B100 B103 B106"
    set_spread(invited("sam", :staff).0, tern, 5)
    wait(each(0s, 10s))
    tab.click("Mark as shipped")
    expect tab.is_visible(
      "Nothing was shipped, since set 3 is outside the 5 kg spread that's now allowed."
    )
    expect sets_in(yard) == three_reserved

    if each(false, true) {
      tab.click("Set 3")
    } else {
      tab.reload()
      tab.click("Ship together for order 1001")
      expect tab.texts(css("dialog label:has([type=checkbox])")) == ["Set 1", "Set 2"]
    }

    tab.click("Mark as shipped")
    expect stages(yard) == "shipped shipped reserved waiting"
    tab.click("Open the certificate")
    expect tab.is_visible("Weight certificate 1001-1")
    expect tab.texts(css(".gauge")) == ["Spread 2 of 5 kg", "Spread 4 of 5 kg"]
    expect tab.is_visible("6 blades shipped, weighing 60,159 kg")
  })
}

test "nothing ships if a colleague releases or ships one of the sets first"
    with scenarios, test_tabs {
  play(() => {
    (yard, _, anns) = with_reserved_sets()
    (sam, _) = invited("sam", :staff)
    tab = yard.open_tab("/shipping")
    tab.click("Ship together for order 1001")
    second = each("waiting", "shipped")
    if second == "waiting" {
      sam.send(Server.reservations.release(Seen.of(anns[1])))
    } else {
      _ = sam.send(Server.reservations.ship(anns[1..2], ""))
    }

    wait(each(0s, 10s))
    tab.click("Mark as shipped")
    expect tab.is_visible("Nothing was shipped, since set 2 isn't reserved with the blades shown.")
    expect stages(yard) == "reserved {second} reserved waiting"
  })
}

// ## The certificate

// All that a certificate says, apart from its date.
fn read_certificate(reader: TestClient, number: Int, sequence: Int) -> List<Text> {
  reader.open_tab("/orders/{number}/shipments/{sequence}")
    .texts(css("h1, .particulars > div, .certified h2, .blades li, .gauge, .total"))
    .filter(line => not line.starts_with("Shipped Mar 1, 2027"))
}

test "a certificate gives what left, and reads the same after edits and a restart"
    with scenarios, test_tabs {
  play(() => {
    (yard, tern, _) = with_reserved_sets()
    ship_everything(invited("sam", :staff).0.open_tab("/shipping"))
    if each(false, true) {
      change_model(yard, tern, _ => Details { name: "Tern 58B", nominal: 10_100, spread: 3 })
      wait(20h)
      kill()
      start([])
    }

    expect read_certificate(each(yard, signed_in("ann")), 1001, 1) == [
      "Weight certificate 1001-1", "Wind farm Black Hill", "Buyer ann", "Model Tern 58",
      "Design weight 10,000 kg", "Shipped by sam", "Consignment TRK-7",
      "Set 1", "B0 10,000 kg", "B1 10,001 kg", "B2 10,002 kg", "Spread 2 of 20 kg",
      "Set 3", "B100 10,100 kg", "B103 10,103 kg", "B106 10,106 kg", "Spread 6 of 20 kg",
      "6 blades shipped, weighing 60,312 kg",
    ]
    expect read_certificate(yard, 1002, 1) == [
      "Weight certificate 1002-1", "Wind farm Long Fell T7", "Buyer bo", "Model Tern 58",
      "Design weight 10,000 kg", "Shipped by sam", "Consignment None",
      "Set 1", "In service 10,200 kg", "In service 10,204 kg", "B210 10,210 kg",
      "Spread 10 of 20 kg",
      "1 blade shipped, weighing 10,210 kg",
    ]
    expect read_certificate(yard, 1001, 2) == [
      "Weight certificate 1001-2", "Wind farm Black Hill", "Buyer ann", "Model Tern 58",
      "Design weight 10,000 kg", "Shipped by sam", "Consignment None",
      "Set 2", "B50 10,050 kg", "B52 10,052 kg", "B54 10,054 kg", "Spread 4 of 20 kg",
      "3 blades shipped, weighing 30,156 kg",
    ]
  })
}

test "a set ships once the spread is widened again, and its certificate gives that spread"
    with scenarios, test_tabs {
  play(() => {
    (yard, ann, tern) = with_one_proposal()
    seen = proposal(yard, tern)
    yard.send(Server.reservations.confirm(seen))
    shipping = Server.reservations.ship([seen.value], "")
    set_spread(yard, tern, 14.9)
    expect yard.send(shipping) fails e
      and e.message
        == "Nothing was shipped, since set 1 is outside the 14.9 kg spread that's now allowed."

    set_spread(yard, tern, 15)
    expect yard.send(shipping) == 1
    expect ann.open_tab("/orders/1001/shipments/1").texts(css("h1, .gauge, .total"))
      == ["Weight certificate 1001-1", "Spread 15 of 15 kg", "3 blades shipped, weighing 30,020 kg"]
  })
}

test "an order lists its shipments, and links to each" with scenarios, test_tabs {
  play(() => {
    (yard, _, anns) = with_reserved_sets()
    tab = signed_in("ann").open_tab("/orders/1001")
    expect not tab.is_visible("Shipments")
    _ = yard.send(Server.reservations.ship([anns[2], anns[0]], "TRK-7"))
    wait(20h)
    _ = yard.send(Server.reservations.ship([anns[1]], " "))
    tab.reload()
    expect tab.is_visible("Shipments")
      and tab.texts(css(".shipments p"))
        == ["Certificate 1001-1 for sets 1, 3 · consignment TRK-7", "Certificate 1001-2 for set 2"]
    tab.click("Certificate 1001-2")
    expect tab.texts(css(".certified h2")) == ["Set 2"]
    expect tab.texts(css(".particulars > div"))[4].starts_with("Shipped Mar 2, 2027, 5:00")
  })
}

test "only staff and the order's buyer can open a certificate" with scenarios, test_tabs {
  play(() => {
    (yard, _, anns) = with_reserved_sets()
    _ = yard.send(Server.reservations.ship(anns, "TRK-7"))
    (ann, bo) = (signed_in("ann"), signed_in("bo"))
    expect ann.open_tab("/orders/1001/shipments/1").is_visible("TRK-7")
    expect ann.send(Server.shipments.certificate(1001, 9)) fails e and e.kind is :not_found

    (number, sequence) = each((1001, 1), (1001, 9), (1002, 1), (1009, 1))
    expect bo.send(Server.shipments.certificate(number, sequence)) fails e
      and e.kind is :not_found
      and e.message == "There's no such shipment."
    expect bo.open_tab("/orders/{number}/shipments/{sequence}").texts(css("main > *"))
      == ["There's no such shipment.", "Back to the start"]
    expect bo.send(Server.shipments.of_order(1001)) fails e and e.kind is :not_found

    visitors = anonymous().open_tab("/orders/1001/shipments/1")
    expect visitors.is_visible("Password") and not visitors.received_text().contains("TRK-7")
  })
}

test "a certificate prints without the navigation or buttons" with scenarios, test_tabs {
  play(() => {
    (yard, _, anns) = with_reserved_sets()
    _ = yard.send(Server.reservations.ship(anns, "TRK-7"))
    tab = yard.open_tab("/orders/1001/shipments/1")
    tab.resize(700, 1000)
    expect tab.is_visible("Print") and tab.is_visible("Shipping")
    tab.set_printing(true)
    expect tab.texts(css("a, button")) == [] and tab.texts(css("li.new")).size == 9
  })
}
