import test_tabs { BrowserTab, css }
import server/scenarios { TestClient }
import ./helpers/readings { column }
import ./helpers/steps { add_model, add_to, buy_replacement, buy_sets }
import ./helpers/users { joined, signed_in }
import ./helpers/yards { with_longest_words, with_note, with_stock_and_no_orders }
import ./main { play }
import ./ordering

test "a buyer's list has only their own orders, and the staff's has all" with scenarios, test_tabs {
  play(() => {
    (yard, ann, bo) = (signed_in("admin"), joined("ann"), joined("bo"))
    expect ann.open_tab("/orders").is_visible("Nothing has been ordered yet.")
    tern = add_model(yard)
    _ = (
      buy_sets(ann, tern, 3),
      buy_sets(bo, tern, site: "Skerry"),
      buy_replacement(ann, tern, 10_000, 10_005),
    )
    ann.send(Server.ordering.cancel(1001, [1]))
    bo.send(Server.ordering.cancel(1002, [1]))

    tab = ann.open_tab("/orders")
    expect column(tab, 1) == ["1003 · Long Fell T7", "1001 · Black Hill"]
    expect column(tab, 3) == ["1 replacement", "3 full sets"]
    expect column(tab, 4) == ["1 waiting", "2 waiting, 1 canceled"]
    tab.visit("/orders/1002")
    expect tab.is_visible("There's no such order.")

    expect column(yard.open_tab("/orders"), 2) == ["ann", "bo", "ann"]
    expect column(yard.open_tab("/orders?{each("search=sker", "filter=status:canceled")}"), 2)
      == ["bo"]
  })
}

test "an order's place in line counts the older sets of its model that still wait"
    with scenarios, test_tabs {
  play(() => {
    (yard, ann, bo) = (signed_in("admin"), joined("ann"), joined("bo"))
    (tern, gannet) = (add_model(yard), add_model(yard, "Gannet 74"))
    _ = (buy_sets(bo, tern, 3), buy_sets(bo, gannet), buy_sets(ann, tern, 2), buy_sets(bo, tern))
    bo.send(Server.ordering.cancel(1001, [2]))
    expect ann.open_tab("/orders/1003").has_text(css(".alert"), "behind 2 older sets")
    expect bo.open_tab("/orders/1002").has_text(css(".alert"), "first in line for Gannet 74")
  })
}

test "an order's screen gives the places of sets that were added behind other orders"
    with scenarios, test_tabs {
  play(() => {
    (tern, ann, bo) = (add_model(signed_in("admin")), joined("ann"), joined("bo"))
    add_to(ann, buy_sets(ann, tern), 1)
    tab = ann.open_tab("/orders/1001")
    expect tab.texts(css(".alert")) == ["This order is first in line for Tern 58 blades."]

    _ = buy_sets(bo, tern, 3)
    add_to(ann, 1001, 1)
    tab.reload()
    expect tab.texts(css(".alert")) == [
      "In the line for Tern 58 blades, sets 1, 2 are first; set 3 is behind 3 older sets from other orders.",
    ]
    expect bo.open_tab("/orders/1002").has_text(css(".alert"), "behind 2 older sets")

    ann.send(Server.ordering.cancel(1001, [1, 2]))
    tab.reload()
    expect tab.texts(css(".alert"))
      == ["This order is behind 3 older sets in the line for Tern 58 blades."]
    expect bo.open_tab("/orders/1002").has_text(css(".alert"), "first in line")
    tab.click("Cancel set 3")
    tab.click("Yes, cancel")
    expect tab.count(css(".alert")) == 0
  })
}

test "a buyer cancels one set and then the rest, and the history says so"
    with scenarios, test_tabs {
  play(() => {
    (tern, ann) = (add_model(signed_in("admin")), joined("ann"))
    tab = ann.open_tab("/orders/{buy_sets(ann, tern, 3)}")
    tab.click("Cancel set 1")
    tab.click("Keep waiting")
    tab.click("Cancel set 2")
    tab.click("Yes, cancel")
    expect tab.texts(css(".stage")) == ["waiting", "canceled", "waiting"]
    tab.click("Cancel all waiting sets")
    tab.click("Yes, cancel")
    expect tab.texts(css(".history p"))
      == ["ann placed the order", "ann canceled set 2", "ann canceled sets 1, 3"]
  })
}

const phone_width = 390

fn on_a_phone(who: TestClient, address: Str) -> BrowserTab {
  tab = who.open_tab(address)
  tab.resize(phone_width, 800)
  tab
}

fn fits_a_phone(tab: BrowserTab, target: Str) -> Bool {
  boxes = tab.bounding_boxes(target)
  not boxes.is_empty() and boxes.all(box => box.x >= 0.0 and box.x + box.width <= F64(phone_width))
}

test "a note with no spaces is shown whole on a phone, and leaves Ship on the screen"
    with scenarios, test_tabs {
  play(() => {
    link = "https://maps.example.com/place/BlackHillWindFarm/55.123456,3.123456,17z/data=3m1e3x4m6x3m5x1s0x48"
    note: Text = if each(true, false) { "Gate is here: {link}" } else { "w".repeat(200) }
    (yard, ann) = with_note(note)
    shipping = on_a_phone(yard, "/shipping")
    expect fits_a_phone(shipping, "Ship set 1 of order 1001")
    for tab in [shipping, on_a_phone(ann, "/orders/1001")] {
      expect not tab.overflows_horizontally(css("html, .note"))
      expect tab.has_text(css(".note"), note) and fits_a_phone(tab, css(".note"))
      expect tab.count(css("li.new")) == 3 and fits_a_phone(tab, css("li.new"))
    }
  })
}

test "a note wraps whatever it's filled with" with scenarios, test_tabs {
  set_time_limit(2m)
  play(() => {
    filler = each(" ", "\t", "\u{a0}", "\u{3000}", "!", "🌬")
    (yard, ann) = with_note("a{filler.repeat(498)}z")
    for tab in [on_a_phone(yard, "/shipping"), on_a_phone(ann, "/orders/1001")] {
      expect not tab.overflows_horizontally(css("html, .note")) and fits_a_phone(tab, css(".note"))
    }
  })
}

test "nothing that people type makes a screen or a dialog wider than a phone"
    with scenarios, test_tabs {
  set_time_limit(2m)
  play(() => {
    (yard, model) = with_longest_words()
    var too_wide = List<Text>()
    for (address, button) in [
      ("/matching", none),
      ("/matching/{model}", "Edit model and spread"),
      ("/matching/{model}", "Confirm together for order 1001"),
      ("/blades", "Paste a list"),
      ("/shipping", "Ship together for order 1001"),
      ("/orders", none),
      ("/orders/1001", "Add sets"),
      ("/orders/1001/shipments/1", none),
      ("/new-order", none),
      ("/people", none),
    ] {
      tab = on_a_phone(yard, address)
      if tab.overflows_horizontally(css("html, .card, .list small")) { too_wide.push(address) }
      if button is some(label) {
        tab.click(label)
        if tab.overflows_horizontally(css("dialog")) { too_wide.push(label) }
      }

      tab.close()
    }

    expect too_wide == []
  })
}

test "the form for correcting the weights opens in the middle of the screen"
    with scenarios, test_tabs {
  play(() => {
    (_, ann, tern) = with_stock_and_no_orders()
    tab = on_a_phone(ann, "/orders/{buy_replacement(ann, tern, 10_000, 10_001)}")
    tab.click("Correct the weights")
    box = tab.bounding_box(css("dialog"))
    expect (box.x + box.width / 2.0 - F64(phone_width) / 2.0).abs() < 1.0 and box.y > 0.0
  })
}
