import calls { Edit }
import test_tabs { css }
import server/scenarios { TestClient, becomes_true, wait }
import ../share/weights { Kg, Weight }
import ./blades
import ./helpers/readings { find_blade, sets_in }
import ./helpers/steps {
  add_blades, add_model, add_to, buy_replacement, buy_sets, set_design_weight,
}
import ./helpers/users { invited, joined, signed_in }
import ./helpers/yards {
  with_new_design_weight, with_one_proposal, with_proposals_and_shortfalls,
  with_stock_and_no_orders,
}
import ./main { play }
import ./orders

test "the board shows each set's proposal or shortfall, oldest first" with scenarios, test_tabs {
  play(() => {
    (yard, tern) = with_proposals_and_shortfalls()
    tab = yard.open_tab("/matching/{tern}")
    expect tab.texts(css(".set h3"))
      == ["1001 · Black Hill", "1001 · Black Hill", "1002 · Skerry T2", "1003 · Long Fell T7"]
    expect tab.texts(css("li.new"))
      == ["B0 10,000 kg", "B5 10,005 kg", "B15 10,015 kg", "B130 10,130 kg"]
    expect tab.texts(css("li.in-service b"))
      == ["10,180 kg", "10,185 kg", "10,112 kg", "10,120.5 kg"]
    expect tab.texts(css("li.missing"))
      == ["Needs one blade of 10,052 to 10,080 kg", "Needs one blade of 10,165 to 10,200 kg"]
    expect tab.texts(css(".gauge")) == ["Spread 15 of 20 kg", "Spread 18 of 20 kg"]
    expect tab.count(css("path.new")) == 4 and tab.count(css("path.missing")) == 4

    add_blades(yard, tern, [80])
    expect becomes_true(15s, () => tab.is_visible("Confirm set 2 of order 1001"))
  })
}

test "the board shows the closest match, and confirming reserves it" with scenarios, test_tabs {
  play(() => {
    (yard, ann) = (signed_in("admin"), joined("ann"))
    tern = add_model(yard)
    add_blades(yard, tern, [9, 26, 30, 44, 46, 49])
    _ = (buy_replacement(ann, tern, 10_022, 10_026), buy_sets(ann, tern))
    tab = yard.open_tab("/matching/{tern}")
    expect tab.texts(css("li.new small")) == ["B26", "B44", "B46", "B49"]
    expect tab.texts(css(".gauge")) == ["Spread 4 of 20 kg", "Spread 5 of 20 kg"]
    expect tab.count(css("[aria-label='B9, 10,009 kg, spare']")) == 1

    tab.click("Confirm set 1 of order 1001")
    expect find_blade(yard, "B26").status.name == "reserved"
    expect find_blade(yard, "B9").status.name == "in_stock"
  })
}

test "tightening the spread withdraws the proposals that are outside it" with scenarios, test_tabs {
  play(() => {
    (yard, _, tern) = with_one_proposal()
    tab = yard.open_tab("/matching/{tern}")
    tab.click("Edit model and spread")
    tab.type("Allowed spread (kg)", "6")
    tab.click("Save")
    expect tab.texts(css(".blades li")) == ["Needs one blade of 9,999 to 10,006 kg"]
  })
}

fn shortfalls_shown(staff: TestClient, model_id: Str) -> List<Text> {
  staff.open_tab("/matching/{model_id}").texts(css("li.missing strong"))
}

test "a range stops at the weights that can be entered" with scenarios, test_tabs {
  play(() => {
    (yard, ann) = (signed_in("admin"), joined("ann"))
    tern = add_model(yard)
    _ = (buy_replacement(ann, tern, 11_995, 12_000), buy_sets(ann, tern))
    add_blades(yard, tern, [-1_996])
    expect shortfalls_shown(yard, tern) == ["11,980 to 12,000 kg", "8,000 to 8,014 kg"]
    add_blades(yard, tern, [-1_995])
    expect shortfalls_shown(yard, tern) == ["11,980 to 12,000 kg", "8,000 to 8,024 kg"]
    expect ann.open_tab("/orders/1001").is_visible("11,980 to 12,000 kg")
  })
}

test "staff are told when a changed design weight leaves nothing to match"
    with scenarios, test_tabs {
  play(() => {
    (yard, tern) = with_proposals_and_shortfalls()
    set_design_weight(yard, tern, 14_000)
    expect yard.open_tab("/matching/{tern}").texts(css("li.missing")) == [
      "What's left is too far from the design weight, so make three that match each other",
      "The pair is too far from the design weight, so no new blade can match it",
    ]
    expect yard.open_tab("/matching").texts(css(".wanted a")) == ["Order 1001"]
  })
}

test "a blade that's just outside what can be entered still saves making a third"
    with scenarios, test_tabs {
  play(() => {
    (weight, nominal, shown, low, high): (Weight, Weight, Str, Weight, Weight) = each(
      (8_000, 10_010, "8,008 to 8,020 kg", 8_008, 8_020),
      (8_000, 10_025, "8,020 kg", 8_020, 8_020),
      (12_000, 9_990, "11,980 to 11,988 kg", 11_980, 11_988),
    )
    (yard, tern) = with_new_design_weight(weight, nominal)
    for address in ["/matching", "/matching/{tern}"] {
      expect yard.open_tab(address).texts(css("li.missing, .wanted div"))
        == ["Needs two blades, such as any two of {shown}"]
    }

    _ = (
      yard.send(Server.blades.add(tern, "LOW", low)),
      yard.send(Server.blades.add(tern, "HIGH", high)),
    )
    expect yard.open_tab("/matching/{tern}").texts(css(".gauge")) == ["Spread 20 of 20 kg"]
  })
}

test "a blade that's further than the spread from what can be entered doesn't"
    with scenarios, test_tabs {
  play(() => {
    (yard, tern) = with_new_design_weight(8_000, each(10_025.1, 10_030))
    expect shortfalls_shown(yard, tern) == ["three that match each other"]
  })
}

test "of two staff who confirm the same set, the second is told" with scenarios, test_tabs {
  play(() => {
    (yard, _, tern) = with_one_proposal()
    (fast, slow) =
      (yard.open_tab("/matching/{tern}"), invited("sam", :staff).0.open_tab("/matching/{tern}"))
    slow.set_network(:late_request(2s))
    slow.click("Confirm set 1 of order 1001")
    fast.click("Confirm set 1 of order 1001")
    expect fast.is_visible("No orders are waiting for this model.")
    expect becomes_true(5s, () => slow.is_visible("Set 1 of order 1001 has already been reserved."))
  })
}

test "a set is reserved once if the reply is lost" with scenarios, test_tabs {
  play(() => {
    (yard, ann, tern) = with_one_proposal()
    tab = yard.open_tab("/matching/{tern}")
    tab.set_network(:lost_reply(1))
    tab.click("Confirm set 1 of order 1001")
    wait(45s)
    expect ann.send(Server.orders.one(1001)).history.size == 1
    expect not tab.has_text(css("body"), "already been")
  })
}

test "a long queue goes on over pages" with scenarios, test_tabs {
  play(() => {
    (yard, ann, tern) = with_one_proposal()
    _ = buy_sets(ann, tern, 21)
    expect yard.open_tab("/matching/{tern}?page={each(2, 9)}").texts(css(".place")) == ["21", "22"]
  })
}

test "an added set shows when it was added, and is confirmed with its order from further back"
    with scenarios, test_tabs {
  play(() => {
    (yard, ann, tern) = with_stock_and_no_orders()
    _ = buy_sets(ann, tern)
    wait(2h)
    _ = buy_sets(joined("bo"), tern)
    wait(1h)
    add_to(ann, 1001, 1)
    wait(10m)
    tab = yard.open_tab("/matching/{tern}")
    expect tab.texts(css(".set hgroup small")) == [
      "Set 1 for ann · ordered 3 hours ago",
      "Set 1 for bo · ordered 1 hour ago",
      "Set 2 for ann · added 10 minutes ago",
    ]
    expect tab.texts(css(".order-heading p")) == ["Order 1001 · 2 sets have proposals"]
    tab.click("Confirm together for order 1001")
    tab.click("Reserve the ticked sets")
    expect sets_in(yard) == ["reserved B0 B1 B2", "reserved B100 B103 B106"]
    expect tab.texts(css("li.new small")) == ["B50", "B52", "B54"]

    tab.click("Shipping")
    tab.click("Ship together for order 1001")
    tab.click("Mark as shipped")
    expect tab.is_visible("Shipped as 1001-1")
    expect sets_in(yard) == ["shipped B0 B1 B2", "shipped B100 B103 B106"]
  })
}

test "the chart puts each blade and each wanted range at its weight" with scenarios, test_tabs {
  play(() => {
    (yard, tern) = with_proposals_and_shortfalls()
    tab = yard.open_tab("/matching/{tern}")
    expect tab.texts(css(".tick")).join(" ") == "9,950 10,000 10,050 10,100 10,150 10,200 10,250"
    expect tab.is_visible("6 blades in stock") and tab.count(css(".dots .proposed")) == 4
    for (label, style) in [
      ("B130, 10,130 kg, for order 1003", "left: 60"),
      ("B72, 10,072 kg, spare", "left: 40.66"),
      ("Order 1001 needs 10,052 to 10,080 kg", "left: 34"),
      ("Order 1002 needs 10,165 to 10,200 kg", "width: 11.66"),
    ] {
      expect (tab.attribute(css("[aria-label='{label}']"), "style") else "").contains(style)
    }
  })
}

test "the overview lists the oldest four sets that are short, and the chart the oldest ten"
    with scenarios, test_tabs {
  play(() => {
    (yard, ann) = (signed_in("admin"), joined("ann"))
    tern = add_model(yard)
    for step in 0..=10 {
      weight = Kg.units(100_000 + step * 1_000)
      _ = buy_replacement(ann, tern, weight, weight)
    }

    tab = yard.open_tab("/matching")
    expect tab.texts(css(".model .badge")) == ["0 to confirm", "11 waiting", "0 in stock"]
    expect tab.texts(css(".wanted a")) == ["Order 1001", "Order 1002", "Order 1003", "Order 1004"]
    tab.click("Open Tern 58")
    expect tab.count(css(".set")) == 11
    expect tab.texts(css(".plot .band")) == List.filled_by(10, i => "{1001 + i}")
  })
}
