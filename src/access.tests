import calls { Edit, Seen }
import server/access_test { Customer }
import server/scenarios { TestClient, anonymous, checkpoint }
import server/two_worlds
import ../share/rotors { Pair }
import ../share/seen_sets { SeenSet }
import ./blades
import ./helpers/readings { proposal }
import ./helpers/steps { add_model, buy_replacement, buy_sets }
import ./helpers/users { invited, joined, mailed_code, signed_in }
import ./main { play }
import ./ordering { Delivery, SeenAccount }
import ./people
import ./reservations
import ./reset
import ./shipments

// This fails if a user can see or change what's another's, or use what's only for staff. It finds
// each export by itself. What the app means to share is listed here.
test "each route keeps users apart" with scenarios {
  set_time_limit(5m)
  access_test.run(play, set_up_users, [
    :shared("/_calls/account/join"),
    :shared("/_calls/reset/*"),

    // Every buyer orders from the same catalog.
    :shared("/_calls/models/list"),
    :shared_input("POST /_calls/ordering/order_sets", "model_id"),
    :shared_input("POST /_calls/ordering/order_replacement", "model_id"),

    // A buyer is told how many sets are ahead of theirs, whoever ordered them.
    :shared_reply("/_calls/orders/sets_ahead"),
  ])
}

// The test above lets a `:shared` route send anything. This one plays a scene twice, changing only
// a secret, and fails if any route then sends an outsider something different.
test "only staff can tell what a member's email address is" with scenarios {
  set_time_limit(5m)
  two_worlds.run(play, worlds => {
    (admin, (bo, _)) = (signed_in("admin"), invited("bo"))
    _ = worlds.secretly_either(
      owner: admin,
      outsiders: [bo, anonymous()],
      () => admin.post_call(Server.people.invite("Ann", "ann@example.com", :buyer)),
      () => admin.post_call(Server.people.invite("Ann", "amy@example.com", :buyer)),
    )
    try_what_cant_be_guessed([bo, anonymous()])
  })
}

test "a buyer can't tell where another's blades go, or what they weigh" with scenarios {
  set_time_limit(5m)
  two_worlds.run(play, worlds => {
    (tern, ann, bo) = (add_model(signed_in("admin")), joined("ann"), joined("bo"))
    _ = worlds.secretly_either(
      owner: ann,
      outsiders: [bo, anonymous()],
      () => ann.post_call(
        Server.ordering.order_replacement(
          tern,
          Pair { first: 10_000, second: 10_001 },
          Delivery { site: "Skerry" },
        )
      ),
      () => ann.post_call(
        Server.ordering.order_replacement(
          tern,
          Pair { first: 10_500, second: 10_509 },
          Delivery { site: "Tiree" },
        )
      ),
    )
    guess = Edit.of(Pair { first: 10_000, second: 10_001 }, Pair { first: 10_000, second: 10_002 })
    for number in [1001, buy_replacement(bo, tern, 10_000, 10_001)] {
      _ = bo.post_call(Server.ordering.correct_pair(number, guess))
    }

    own = buy_sets(bo, tern, 2)
    for number in [1001, own] { _ = bo.post_call(Server.ordering.add_sets(number, 2, 1)) }
    for positions in [[1, 1], [2, 3], [1, 2], [2, 1]] {
      _ = bo.post_call(Server.ordering.cancel(own, positions))
    }

    try_what_cant_be_guessed([bo, anonymous()])
  })
}

// two_worlds can't make up arguments for these by itself.
fn try_what_cant_be_guessed(outsiders: [TestClient]) {
  _ = joined("cy")
  for outsider in outsiders {
    _ = outsider.post_call(Server.blades.add_many("tern", "B1 10000"))
    guess: List<SeenSet> = [SeenSet((1001, 1), Pair { first: 10_000, second: 10_001 }, [])]
    _ = outsider.post_call(Server.reservations.confirm_together(guess))
    _ = outsider.post_call(Server.reservations.ship(guess, ""))
    _ = outsider.post_call(Server.shipments.certificate(1001, 1))
    since = checkpoint()
    outsider.send(Server.reset.send_link("cy@example.com"))
    outsider.send(Server.reset.set_password(mailed_code("cy", since), "another-password"))
  }
}

// List what a lower role may use after `except`, so that a route that's added later is refused too.
const only_for_admins = """
  /_calls/people/* except /_calls/people/list /_calls/people/invite /_calls/people/withdraw
  /_calls/people/set_disabled /_calls/people/disabled_ids
  """

// This is called for each of two users, on one server. If the test can't make an export work, it
// prints a line to add here, and a release waits for that.
fn set_up_users(name: Str) -> Customer {
  (user, signed_out, admin) = (joined(name), joined("old-{name}"), signed_in("admin"))
  expect signed_out.post("/_calls/sign_out", "").status() == 204
  ((clerk, _), (leaver, leaver_id)) =
    (invited("clerk-{name}", :staff), invited("left-{name}", :staff))
  clear_an_account(admin, name)
  place_orders(user, admin, name)
  Customer {
    people: [user],
    staff: [copy admin, copy clerk],  // They may see every user's data.
    staff_only: [
      "/_calls/people/*", "/_calls/blades/*", "/_calls/board/*", "/_calls/overview/*",
      "/_calls/reservations/*", "/_calls/register/*", "/_calls/models/add", "/_calls/models/update",
      "/_calls/ordering/clear_account",
    ],
    refused: [(signed_out, "/_calls/account/my_name"), (clerk, only_for_admins)],
    leavers: [(leaver, admin.new_call(Server.people.set_disabled(leaver_id, true)))],
  }
}

fn place_orders(buyer: TestClient, staff: TestClient, name: Str) {
  model_id = add_model(staff, "Model {name.size}")
  sets = buy_sets(buyer, model_id, 4, site: "{name} hill")
  single = buy_replacement(buyer, model_id, 10_000, 10_001, site: "{name} fell")
  change = Edit.of(Pair { first: 10_000, second: 10_001 }, Pair { first: 10_000, second: 10_002 })
  _ = buyer.send(Server.ordering.correct_pair(single, change))
  buyer.send(Server.ordering.cancel(sets, [3, 4]))
  buyer.send(Server.ordering.add_sets(sets, 4, 1))

  for i in 0..3 {
    _ = staff.send(Server.blades.add(model_id, "B{name.size}-{i}", 10_000))
  }

  seen = proposal(staff, model_id)
  staff.send(Server.reservations.confirm(seen))
  staff.send(Server.reservations.release(seen))
  staff.send(Server.reservations.confirm_together([seen.value]))
  _ = staff.send(Server.reservations.ship([seen.value], "{name} truck"))
  _ = buyer.send(Server.shipments.certificate(sets, 1))
  _ = buyer.send(Server.shipments.of_order(sets))
  _ = staff.send(Server.blades.add_many(model_id, "C{name.size} 10000"))
}

fn clear_an_account(staff: TestClient, name: Str) {
  (_, id) = invited("gone-{name}")
  staff.send(Server.people.set_disabled(id, true))
  staff.send(Server.ordering.clear_account(Seen.of(SeenAccount { id, sets_waiting: 0 })))
}
