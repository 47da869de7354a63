import test_tabs { css }
import server/scenarios { TestClient, kill, start }
import ../helpers/readings { history_of, pair_of, proposed_orders }
import ../helpers/steps { add_blades, add_model, buy_replacement, correct, set_spread }
import ../helpers/users { invited, joined, signed_in }
import ../main { play }
import ../orders
import ../people
import ../state { Deed, Event }

const advice = "Ask the yard, or cancel and order again."

test "a buyer can't hold a place with made-up weights, though staff can correct them"
    with scenarios {
  play(() => {
    (yard, ann, bo) = (signed_in("admin"), joined("ann"), joined("bo"))
    tern = add_model(yard)
    anns = buy_replacement(ann, tern, 8_100, 8_100)
    bos = buy_replacement(bo, tern, 10_000, 10_004)
    add_blades(yard, tern, [2])
    expect proposed_orders(yard, tern) == [bos]
    expect correct(ann, anns, 10_000, 10_000) fails e and e.message.ends_with(advice)
    expect proposed_orders(yard, tern) == [bos]
    correct(yard, anns, 10_000, 10_000)
    expect proposed_orders(yard, tern) == [anns]
  })
}

test "a buyer's corrections are measured from the pair that was ordered, or that staff last set"
    with scenarios {
  play(() => {
    (yard, ann) = (signed_in("admin"), joined("ann"))
    number = buy_replacement(ann, add_model(yard), 10_000, 10_010)
    correct(ann, number, 10_030, 10_020)
    expect correct(ann, number, 10_020.1, 10_030) fails e and e.message.ends_with(advice)
    kill()
    start([])
    correct(yard, number, 10_030, 10_020)  // This changes nothing, so it isn't a correction.
    expect correct(ann, number, 10_020.1, 10_030) fails e and e.message.ends_with(advice)
    expect pair_of(ann, number) == Pair { first: 10_030, second: 10_020 }
    expect ann.send(Server.orders.one(number)).history.size == 1

    correct(yard, number, 10_100, 10_110)
    correct(ann, number, 10_080, 10_090)
    expect correct(ann, number, 10_000, 10_010) fails e and e.message.ends_with(advice)
  })
}

test "a buyer's corrections go by the spread that's allowed now" with scenarios {
  play(() => {
    (yard, ann) = (signed_in("admin"), joined("ann"))
    tern = add_model(yard)
    number = buy_replacement(ann, tern, 10_000, 10_000)
    set_spread(yard, tern, 5)
    expect correct(ann, number, 9_994.9, 9_995) fails e and e.message.ends_with(advice)
    set_spread(yard, tern, 50)
    correct(ann, number, 9_950, 9_950)
  })
}

// Changes the second weight from 10,010 kg and back, which makes two corrections each time.
fn go_back_and_forth(who: TestClient, number: Int, times: Int) {
  for _ in 0..times {
    correct(who, number, 10_000, 10_011)
    correct(who, number, 10_000, 10_010)
  }
}

test "a buyer may correct each order ten times, and staff any number" with scenarios {
  play(() => {
    (yard, ann) = (signed_in("admin"), joined("ann"))
    tern = add_model(yard)
    (number, other) =
      (buy_replacement(ann, tern, 10_000, 10_010), buy_replacement(ann, tern, 10_000, 10_010))

    // None of these counts.
    correct(ann, number, 10_000, 10_010)
    expect correct(ann, number, 9_000, 9_000) fails _
    go_back_and_forth(yard, number, 6)

    go_back_and_forth(ann, number, 5)
    expect correct(ann, number, 10_000, 10_011) fails e
      and e.message == "You can correct an order 10 times. {advice}"
    correct(ann, number, 10_000, 10_010)
    correct(yard, number, 10_000, 10_012)
    expect correct(ann, number, 10_000, 10_011) fails e and e.message.ends_with(advice)
    history = ann.send(Server.orders.one(number)).history
    expect history.size == 23
      and history[22].text == "Admin corrected the weights to 10,000 kg and 10,012 kg"
    correct(ann, other, 10_000, 10_011)
  })
}

test "swapping the two weights is one of a buyer's ten corrections" with scenarios {
  play(() => {
    (tern, ann) = (add_model(signed_in("admin")), joined("ann"))
    number = buy_replacement(ann, tern, 10_000, 10_010)
    for made in 1..=10 {
      Pair { first, second } = pair_of(ann, number)
      correct(ann, number, second, first)
      expect pair_of(ann, number) == Pair { first: second, second: first }
      expect history_of(ann).size == made
    }

    expect correct(ann, number, 10_010, 10_000) fails e
      and e.message == "You can correct an order 10 times. {advice}"
  })
}

test "staff have no limits on their own order, and have all ten left if they're demoted"
    with scenarios {
  play(() => {
    (yard, (sam, sams_id)) = (signed_in("admin"), invited("sam", :staff))
    number = buy_replacement(sam, add_model(yard), 8_100, 8_100)
    go_back_and_forth(sam, number, 6)
    yard.send(Server.people.set_role(sams_id, :buyer))
    go_back_and_forth(sam, number, 5)
    expect correct(sam, number, 10_000, 10_011) fails e and e.message.ends_with(advice)
  })
}

test "the corrections that were saved before the limit count if the buyer made them" {
  deed = Deed.pair_corrected(Pair { first: 10_000, second: 10_010 })
  (user_id, is_allowed) = each(("ann", false), ("sam", true))
  at = Moment.epoch()
  history = List.filled(10, Event { at, user_id, deed })
  order = Order { site: "Long Fell T7", note: "", placed_at: at, history }
  owned = access.OwnedOrder { buyer_id: "ann", order }
  if is_allowed {
    check_corrections_left(owned)
  } else {
    expect check_corrections_left(owned) fails _
  }
}

// ## Through the page

test "a buyer orders a replacement, and later corrects a weight" with scenarios, test_tabs {
  play(() => {
    _ = add_model(signed_in("admin"))
    tab = joined("ann").open_tab("/new-order")
    tab.click("One replacement")
    tab.type("Blade model", "Tern 58")
    tab.type("Wind farm and turbine", "Long Fell T7")
    tab.type("First remaining blade (kg)", "10012.5")
    tab.type("Second remaining blade (kg)", "10100")
    tab.click("Place order")
    expect tab.has_text(css("form"), "Those blades are 87.5 kg apart")
    tab.type("Second remaining blade (kg)", "10000")
    expect tab.is_visible("Your replacement will weigh 9,992.5 to 10,020 kg.")
    tab.click("Place order")

    tab.click("Correct the weights")
    tab.type("Second remaining blade (kg)", "10032.5")
    tab.type("First remaining blade (kg)", "10020.1")
    tab.click("Save")
    expect tab.is_visible(
      "You can move each weight by up to 20 kg, from 10,012.5 kg and 10,000 kg. {advice}"
    )
    tab.type("First remaining blade (kg)", "10012.5")
    tab.type("Second remaining blade (kg)", "10001")
    tab.click("Save")
    expect tab.is_visible("ann corrected the weights to 10,012.5 kg and 10,001 kg")
  })
}
