import test_tabs { BrowserTab, css }
import extra/data_table { Query }
import server/scenarios { wait }
import ./helpers/forms { enter_by_form }
import ./helpers/readings { column, proposed_orders, seen_blade }
import ./helpers/steps { add_blades, add_model, buy_replacement }
import ./helpers/users { joined, signed_in }
import ./helpers/yards { with_proposals_and_shortfalls }
import ./main { play }
import ./ordering
import ./register

fn paste(tab: BrowserTab, lines: Str, model: Str? = none) {
  tab.click("Paste a list")
  if model is some(name) { tab.type("Their model", name) }
  tab.type("A serial number and a weight on each line", lines)
  tab.click("Enter them all")
}

test "staff enter a run of blades, and their slips are explained" with scenarios, test_tabs {
  play(() => {
    yard = signed_in("admin")
    _ = (add_model(yard, "Gannet 74"), add_model(yard, "Tern 58"))
    tab = yard.open_tab("/blades")
    expect tab.is_visible("No blades have been entered yet.")
    tab.type("Blade model", "Tern 58")
    enter_by_form(tab, "t-1 ", "10012.5")
    expect tab.is_focused("Serial number") and tab.value("Weight (kg)") == ""

    enter_by_form(tab, "T-1", "10003")
    expect tab.is_visible("T-1 has already been entered.")
    enter_by_form(tab, "T-2", "1003")
    expect tab.is_visible(
      "1,003 kg is too far from the 10,000 kg that Tern 58 blades should weigh."
    )
    enter_by_form(tab, "T-2", "10003")
    expect column(tab, 1) == ["T-2", "T-1"] and column(tab, 2) == ["Tern 58", "Tern 58"]
    expect column(tab, 3) == ["10,003 kg", "10,012.5 kg"]
  })
}

test "a blade is reweighed, held, returned to stock and removed" with scenarios, test_tabs {
  play(() => {
    yard = signed_in("admin")
    add_blades(yard, add_model(yard), [5])
    tab = yard.open_tab("/blades")
    tab.click("Change B5")
    tab.click("Correct the weight")
    tab.type("Correct weight (kg)", "12000.1")
    tab.click("Save")
    expect tab.has_text(css("dialog"), "12,000.1 kg is too far")
    tab.type("Correct weight (kg)", "12000")
    tab.click("Save")
    expect column(tab, 3) == ["12,000 kg"]

    tab.click("Change B5")
    tab.click("Put on hold")
    tab.type("Reason", "Chipped tip")
    tab.click("Hold it")
    expect column(tab, 4) == ["On hold Chipped tip"]
    tab.click("Change B5")
    tab.click("Return to stock")
    expect column(tab, 4) == ["In stock"]

    tab.click("Change B5")
    tab.click("Remove")
    tab.click("Remove it")
    expect tab.is_visible("No blades have been entered yet.")
  })
}

test "a held blade stays on hold when it's reweighed, and keeps its serial until it's removed"
    with scenarios, test_tabs {
  play(() => {
    (yard, ann) = (signed_in("admin"), joined("ann"))
    tern = add_model(yard)
    _ = yard.send(Server.blades.add(tern, "B1", 10_050))
    yard.send(Server.blades.hold(seen_blade(yard, "B1"), "Paint"))
    _ = buy_replacement(ann, tern, 10_000, 10_004)
    _ = yard.send(Server.blades.reweigh("B1", Edit.of(10_050, 10_002)))
    expect yard.open_tab("/matching/{tern}").texts(css("li.missing"))
      == ["Needs one blade of 9,984 to 10,020 kg"]

    _ = add_model(yard, "Auk 52")
    tab = yard.open_tab("/blades")
    expect column(tab, 3) == ["10,002 kg"] and column(tab, 4) == ["On hold Paint"]
    tab.type("Blade model", "Auk 52")
    enter_by_form(tab, "b1", "10002")
    expect tab.is_visible("B1 has already been entered.")

    yard.send(Server.blades.remove(seen_blade(yard, "B1")))
    enter_by_form(tab, "b1", "10002")
    expect column(tab, 1) == ["B1"] and column(tab, 2) == ["Auk 52"]
    expect column(tab, 4) == ["In stock"]
  })
}

test "the register is searched, filtered, sorted and paged" with scenarios, test_tabs {
  play(() => {
    yard = signed_in("admin")
    add_blades(yard, add_model(yard, "Tern 58"), [30, 4, 100])
    add_blades(yard, add_model(yard, "Gannet 74"), [31])
    yard.send(Server.blades.hold(seen_blade(yard, "B4"), "Paint"))
    (query, serials) = each(
      ("sort=weight", "B4 B30 B31 B100"),
      ("sort=-serial", "B4 B31 B30 B100"),
      ("sort=weight&page_size=3&page=2", "B100"),
      ("search=b3", "B31 B30"),
      ("filter=status:on_hold", "B4"),
      ("filter=model:Gannet%2074", "B31"),
    )
    expect column(yard.open_tab("/blades?{query}"), 1).join(" ") == serials
  })
}

test "a blade is entered once, whatever the network does" with scenarios, test_tabs {
  play(() => {
    yard = signed_in("admin")
    _ = add_model(yard)
    tab = yard.open_tab("/blades")
    tab.set_network(each(:lost_request(1), :lost_reply(1), :repeat(5s)))
    enter_by_form(tab, "T-1", "10000")
    wait(45s)
    expect column(tab, 1) == ["T-1"] and tab.value("Serial number") == ""
  })
}

test "staff are told when a new blade completes a set" with scenarios, test_tabs {
  play(() => {
    tab = with_proposals_and_shortfalls().0.open_tab("/blades")
    enter_by_form(tab, "N1", "10200.1")
    expect tab.is_visible("N1 entered as Tern 58 at 10,200.1 kg.")
    enter_by_form(tab, "N2", "10200")
    expect tab.is_visible(
      "N2 entered as Tern 58 at 10,200 kg. That completes a set for order 1002."
    )
  })
}

test "with over 1,000 sets of its model waiting, a blade's notice points to the board"
    with scenarios, test_tabs {
  set_time_limit(2m)
  play(() => {
    yard = signed_in("admin")
    (auk, tern) = (add_model(yard, "Auk 52"), add_model(yard, "Tern 58"))
    _ = buy_replacement(yard, auk, 10_000, 10_000)
    for i in 0..5 {
      buyer = joined("buyer{i}")
      for _ in 0..200 { _ = buy_replacement(buyer, tern, 10_000, 10_000) }
    }

    tab = yard.open_tab("/blades")
    tab.type("Blade model", "Tern 58")
    enter_by_form(tab, "N1", "10005")
    expect tab.is_visible(
      "N1 entered as Tern 58 at 10,005 kg. That completes a set for order 1002."
    )

    last = buy_replacement(yard, tern, 10_000, 10_000)
    pointer =
      "The line is long, so see the board under Matching for any sets that are now complete."
    enter_by_form(tab, "N2", "10006")
    expect tab.is_visible("N2 entered as Tern 58 at 10,006 kg. {pointer}")
    expect proposed_orders(yard, tern) == [1002, 1003]
    paste(tab, "N3 10007\nN4 10008")
    expect tab.is_visible("The blades were entered as Tern 58. {pointer}")
    expect proposed_orders(yard, tern) == [1002, 1003, 1004, 1005]

    // Neither another model's line nor a canceled set counts.
    expect yard.send(Server.blades.add(auk, "A1", 10_000)) == some([1001])
    yard.send(Server.ordering.cancel(last, [1]))
    expect yard.send(Server.blades.add_many(tern, "N5 10000")) == some([1006])
  })
}

test "staff get to the scale while a long line holds up their first screen"
    with scenarios, test_tabs {
  play(() => {
    yard = signed_in("admin")
    _ = add_model(yard)
    tab = yard.open_tab("/account")
    tab.set_network(:late_request(25s), only: "/_calls/overview/get")
    tab.click("Blade Sets")
    expect not tab.is_visible("Sets to confirm")
    tab.click("Blades")
    enter_by_form(tab, "N1", "10000")
    expect column(tab, 1) == ["N1"]
    wait(30s)
    expect tab.address() == "/blades"
  })
}

test "a pasted list is entered whole or not at all" with scenarios, test_tabs {
  play(() => {
    tab = with_proposals_and_shortfalls().0.open_tab("/blades?search=N")
    tab.click("Paste a list")
    tab.type("A serial number and a weight on each line", "N1 10070\nn1 10180")
    tab.click("Enter them all")
    expect tab.is_visible("N1 is in the list twice. None of the list was saved.")
    tab.type("A serial number and a weight on each line", "N1 10070\nB5 10180")
    tab.click("Enter them all")
    expect tab.is_visible("B5 has already been entered. None of the list was saved.")
    tab.type("A serial number and a weight on each line", "N1 10070\nN2 10180")
    tab.click("Enter them all")
    expect tab.is_visible("The blades were entered as Tern 58. That completes 2 sets.")
    expect column(tab, 3) == ["10,180 kg", "10,070 kg"]
  })
}

test "a pasted list has up to 200 blades, not counting blank lines" with scenarios, test_tabs {
  play(() => {
    yard = signed_in("admin")
    _ = add_model(yard)
    (tab, lines) = (yard.open_tab("/blades"), List.filled_by(201, i => "B{i + 1} 10000"))
    paste(tab, lines.join("\n"))
    expect tab.is_visible("Paste up to 200 blades at a time. None of the list was saved.")
    expect yard.send(Server.register.list(Query {})).total == 0

    tab.press("escape")
    paste(tab, lines[..200].join("\n\n"))
    expect yard.send(Server.register.list(Query {})).total == 200
  })
}

test "a pasted list is saved under the model that's chosen at the scale" with scenarios, test_tabs {
  play(() => {
    yard = signed_in("admin")
    _ = (add_model(yard, "Auk 52"), add_model(yard, "Tern 58"))
    tab = yard.open_tab("/blades")
    tab.type("Blade model", "Tern 58")
    paste(tab, "N1 10070\nN2 10180")
    expect column(tab, 2) == ["Tern 58", "Tern 58"]
    expect tab.is_visible("The blades were entered as Tern 58.")

    paste(tab, "N3 10000", model: "Auk 52")
    expect tab.is_visible("The blades were entered as Auk 52.")
    enter_by_form(tab, "N4", "10000")
    expect tab.is_visible("N4 entered as Tern 58 at 10,000 kg.")
  })
}

test "neither form starts with a model, or saves without one" with scenarios, test_tabs {
  play(() => {
    yard = signed_in("admin")
    _ = (add_model(yard, "Auk 52"), add_model(yard, "Tern 58"))
    tab = yard.open_tab("/blades")
    enter_by_form(tab, "N1", "10070")
    expect tab.value("Blade model") == "" and tab.is_focused("Blade model")
    paste(tab, "N2 10180")
    expect tab.value("Their model") == "" and tab.is_focused("Their model")
    expect yard.send(Server.register.list(Query {})).total == 0
  })
}

test "both forms start on a yard's only model, and keep it if another is added"
    with scenarios, test_tabs {
  play(() => {
    yard = signed_in("admin")
    tab = yard.open_tab("/blades")
    tern = add_model(yard, "Tern 58")
    wait(2s)
    if each(false, true) { tab.reload() }
    expect tab.value("Blade model") == tern
    _ = add_model(yard, "Auk 52")
    wait(2s)
    tab.click("Paste a list")
    expect tab.value("Blade model") == tern and tab.value("Their model") == tern
  })
}

type EntryStep =
  | choose_tern
  | weigh
  | paste
  | paste_as_gannet
  | give_up_a_gannet_list
  | colleague_adds_auk

test "whatever staff do, a blade is only saved under a model that they chose for it"
    with scenarios, test_tabs {
  set_time_limit(2m)
  play(() => {
    yard = signed_in("admin")
    _ = (add_model(yard, "Gannet 74"), add_model(yard, "Tern 58"))
    tab = yard.open_tab("/blades")
    var at_scale: Text? = none
    for i, step in [each(EntryStep.all), each(EntryStep.all), :paste, :weigh] {
      serial: Text = "N{i}"
      var expected: Text? = none
      match step {
        :choose_tern => {
          tab.type("Blade model", "Tern 58")
          at_scale = "Tern 58"
        }
        :weigh => {
          enter_by_form(tab, serial, "10000")
          expected = at_scale
        }
        :paste => {
          paste(tab, "{serial} 10000")
          expected = at_scale
        }
        :paste_as_gannet => {
          paste(tab, "{serial} 10000", model: "Gannet 74")
          expected = "Gannet 74"
        }
        :give_up_a_gannet_list => {
          tab.click("Paste a list")
          tab.type("Their model", "Gannet 74")
        }
        :colleague_adds_auk => _ = add_model(yard, "Auk 5{i}")
      }

      if tab.count(css("dialog")) > 0 { tab.press("escape") }
      wait(2s)
      expect yard.send(Server.register.list(Query { search: serial })).rows.first()?.model
        == expected
    }
  })
}
