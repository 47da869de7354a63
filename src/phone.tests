// How the screens are laid out on a phone. These scenes run in Chromium.
import test_tabs { BrowserTab, css }
import server/scenarios { TestClient, wait }
import ./helpers/steps { add_blades, buy_replacement }
import ./helpers/yards {
  with_longest_words, with_note, with_reserved_sets, with_stock_and_no_orders,
  with_three_proposals_for_ann,
}
import ./main { play }
import ./reservations

const phone_width = 390

fn on_a_phone(who: TestClient, address: Str) -> BrowserTab {
  tab = who.open_tab(address)
  tab.resize(phone_width, 800)
  tab
}

fn fits_a_phone(tab: BrowserTab, target: Str) -> Bool {
  boxes = tab.bounding_boxes(target)
  not boxes.is_empty() and boxes.all(box => box.x >= 0.0 and box.x + box.width <= F64(phone_width))
}

test "a note with no spaces is shown whole on a phone, and leaves Ship on the screen"
    with scenarios, test_tabs {
  play(() => {
    link = "https://maps.example.com/place/BlackHillWindFarm/55.123456,3.123456,17z/data=3m1e3x4m6x3m5x1s0x48"
    note: Text = if each(true, false) { "Gate is here: {link}" } else { "w".repeat(200) }
    (yard, ann) = with_note(note)
    shipping = on_a_phone(yard, "/shipping")
    expect fits_a_phone(shipping, "Ship set 1 of order 1001")
    for tab in [shipping, on_a_phone(ann, "/orders/1001")] {
      expect not tab.overflows_horizontally(css("html, .note"))
      expect tab.has_text(css(".note"), note) and fits_a_phone(tab, css(".note"))
      expect tab.count(css("li.new")) == 3 and fits_a_phone(tab, css("li.new"))
    }
  })
}

test "a note wraps whatever it's filled with" with scenarios, test_tabs {
  set_time_limit(2m)
  play(() => {
    filler = each(" ", "\t", "\u{a0}", "\u{3000}", "!", "🌬")
    (yard, ann) = with_note("a{filler.repeat(498)}z")
    for tab in [on_a_phone(yard, "/shipping"), on_a_phone(ann, "/orders/1001")] {
      expect not tab.overflows_horizontally(css("html, .note")) and fits_a_phone(tab, css(".note"))
    }
  })
}

test "nothing that people type makes a screen or a dialog wider than a phone"
    with scenarios, test_tabs {
  set_time_limit(2m)
  play(() => {
    (yard, model) = with_longest_words()
    var too_wide = List<Text>()
    for (address, button) in [
      ("/matching", none),
      ("/matching/{model}", "Edit model and spread"),
      ("/matching/{model}", "Confirm together for order 1001"),
      ("/blades", "Paste a list"),
      ("/shipping", "Ship together for order 1001"),
      ("/orders", none),
      ("/orders/1001", "Add sets"),
      ("/orders/1001/shipments/1", none),
      ("/new-order", none),
      ("/people", none),
    ] {
      tab = on_a_phone(yard, address)
      if tab.overflows_horizontally(css("html, .card, .list small")) { too_wide.push(address) }
      if button is some(label) {
        tab.click(label)
        if tab.overflows_horizontally(css("dialog")) { too_wide.push(label) }
      }

      tab.close()
    }

    expect too_wide == []
  })
}

test "the form for correcting the weights opens in the middle of the screen"
    with scenarios, test_tabs {
  play(() => {
    (_, ann, tern) = with_stock_and_no_orders()
    tab = on_a_phone(ann, "/orders/{buy_replacement(ann, tern, 10_000, 10_001)}")
    tab.click("Correct the weights")
    box = tab.bounding_box(css("dialog"))
    expect (box.x + box.width / 2.0 - F64(phone_width) / 2.0).abs() < 1.0 and box.y > 0.0
  })
}

test "a certificate fits a phone" with scenarios, test_tabs {
  play(() => {
    (yard, _, anns) = with_reserved_sets()
    _ = yard.send(Server.reservations.ship(anns, "TRK-7"))
    tab = on_a_phone(yard, "/orders/1001/shipments/1")
    expect not tab.overflows_horizontally(css("html"))
    expect ["Print", "Order 1001", "Shipping", "Sign out"].all(control => tab.is_visible(control))
  })
}

test "on a phone, notices keep clear of the navigation" with scenarios, test_tabs {
  play(() => {
    (yard, tern) = with_three_proposals_for_ann()
    tab = yard.open_tab("/matching/{tern}")
    tab.click("Confirm set 1 of order 1001")
    tab.set_network(:late_request(1s))
    tab.click("Confirm set 3 of order 1001")
    add_blades(yard, tern, [104])
    wait(2s)
    expect tab.has_text(css("#notices"), "nothing was reserved")
    for width in [320, 390, 768, 769] {
      tab.resize(width, 800)
      navigation = tab.bounding_box(css("header nav"))
      expect not tab.bounding_box(css(".toast")).overlaps(navigation)
      expect not tab.bounding_box(css("#notices")).overlaps(navigation)
    }
  })
}
