import tasks
import test_tabs { css }
import server/scenarios { TestClient, anonymous, wait }
import ../../share/seen_sets { SeenSet }
import ../board
import ../helpers/readings { marked, proposal, proposed_orders, stages }
import ../helpers/steps { add_model, add_to, buy_sets }
import ../helpers/users { id_of, invited, joined, signed_in }
import ../helpers/yards { with_sets_at_each_stage }
import ../main { play }
import ../orders
import ../people
import ../reservations

// Disables Ann in `with_sets_at_each_stage`, and returns what the question about her shows.
fn disable_ann(staff: TestClient) -> Seen<SeenAccount> {
  id = id_of(staff, "ann")
  staff.send(Server.people.set_disabled(id, true))
  Seen.of(SeenAccount { id, sets_waiting: 2 })
}

const every_order: List<Int> = [1001, 1002, 1003]
const untouched = "shipped reserved waiting, waiting, waiting"
const cleared = "shipped reserved canceled, canceled, waiting"

test "staff cancel all of a disabled account's waiting sets, and no others"
    with scenarios, test_tabs {
  play(() => {
    (yard, tern, _) = with_sets_at_each_stage()
    tab = invited("sam", :staff).0.open_tab("/people")
    expect not tab.is_visible("Cancel the waiting sets of ann@example.com")
    tab.click("Disable ann@example.com")
    tab.click("Cancel the waiting sets of ann@example.com")
    expect tab.is_visible("Cancel 2 waiting sets of ann (ann@example.com)?")
    tab.click("Keep waiting")
    expect stages(yard, every_order) == untouched

    tab.click("Cancel the waiting sets of ann@example.com")
    tab.click("Yes, cancel")
    expect tab.is_visible("Canceled 2 waiting sets.") and stages(yard, every_order) == cleared
    expect not tab.is_visible("Cancel the waiting sets of ann@example.com")
    expect every_order.map(
      number => yard.send(Server.orders.one(number)).history.last()?.text else ""
    ) == ["sam canceled set 3", "sam canceled set 1", ""]
    expect proposed_orders(yard, tern) == [1003]

    tab.click("Enable ann@example.com")
    tab.click("Shipping")
    expect tab.count(css(".set")) == 1
      and marked(tab).is_empty()
      and stages(yard, every_order) == cleared
  })
}

test "sets that staff added for a disabled account are counted, and cleared with its others"
    with scenarios, test_tabs {
  play(() => {
    (yard, ann) = (signed_in("admin"), joined("ann"))
    _ = buy_sets(ann, add_model(yard))
    yard.send(Server.people.set_disabled(id_of(yard, "ann"), true))
    order = yard.open_tab("/orders/1001")
    expect order.is_visible("Add sets")
    add_to(yard, 1001, 2)

    tab = yard.open_tab("/people")
    expect tab.is_visible("buyer · 3 sets waiting")
    tab.click("Cancel the waiting sets of ann@example.com")
    tab.click("Yes, cancel")
    order.reload()
    expect order.texts(css(".history p"))
      == ["ann placed the order", "Admin added sets 2, 3", "Admin canceled sets 1, 2, 3"]
    expect not order.is_visible("Add sets")
  })
}

test "an account that's enabled before the question is answered isn't cleared"
    with scenarios, test_tabs {
  play(() => {
    (yard, _, _) = with_sets_at_each_stage()
    ann = disable_ann(yard).value
    tab = invited("sam", :staff).0.open_tab("/people")
    tab.click("Cancel the waiting sets of ann@example.com")
    yard.send(Server.people.set_disabled(ann.id, false))
    wait(each(0s, 10s))
    tab.click("Yes, cancel")
    expect tab.is_visible("That account is enabled, so nothing was canceled.")
    expect stages(yard, every_order) == untouched
  })
}

test "no more sets are canceled than the question said" with scenarios, test_tabs {
  play(() => {
    (yard, _, _) = with_sets_at_each_stage()
    _ = disable_ann(yard)
    tab = yard.open_tab("/people")
    tab.click("Cancel the waiting sets of ann@example.com")
    reserved = copy yard.send(Server.board.to_ship())[0].set.blades
    yard.send(Server.reservations.release(Seen.of(SeenSet((1001, 2), none, reserved))))
    wait(each(0s, 10s))
    tab.click("Yes, cancel")
    expect tab.has_text(css("body"), "The number of waiting sets has changed")
    expect stages(yard, every_order) == "shipped waiting waiting, waiting, waiting"

    tab.click("Cancel the waiting sets of ann@example.com")
    expect tab.is_visible("Cancel 3 waiting sets of ann (ann@example.com)?")
    tab.click("Yes, cancel")
    expect stages(yard, every_order) == "shipped canceled canceled, canceled, waiting"
  })
}

test "a buyer or a visitor can't clear a disabled account" with scenarios {
  play(() => {
    (yard, _, _) = with_sets_at_each_stage()
    clearing = Server.ordering.clear_account(disable_ann(yard))
    expect signed_in("bo").send(clearing) fails e and e.kind is :forbidden
    expect anonymous().send(clearing) fails e and e.kind is :signed_out
    expect stages(yard, every_order) == untouched
  })
}

test "if one of the staff clears an account while another confirms its set, just one succeeds"
    with scenarios {
  play(() => {
    (yard, tern, _) = with_sets_at_each_stage()
    racers = [
      (copy yard, Server.ordering.clear_account(disable_ann(yard))),
      (invited("sam", :staff).0, Server.reservations.confirm(proposal(yard, tern))),
    ]
    simulate(only: [], () => {
      replies = tasks.map_index(2, i => racers[i].0.post_call(racers[i].1))
      expect replies.count(reply => reply.status() == 200) == 1
      confirmed = "shipped reserved reserved, waiting, waiting"
      expect stages(yard, every_order)
        == if replies[0].status() == 200 { cleared } else { confirmed }
    })
  })
}

test "a crash or a failing disk clears all of an account's waiting sets or none" with scenarios {
  set_time_limit(2m)
  play(() => {
    (yard, _, _) = with_sets_at_each_stage()
    clearing = Server.ordering.clear_account(disable_ann(yard))
    same_call = yard.with_header("idempotency-key", "k1")
    _ = simulate(() => same_call.post_call(clearing))
    expect stages(yard, every_order) == untouched or stages(yard, every_order) == cleared
    same_call.send(clearing)
    expect stages(yard, every_order) == cleared
      and yard.send(Server.orders.one(1002)).history.size == 1
  })
}
