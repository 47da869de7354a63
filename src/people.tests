import random
import tasks
import test_tabs { css }
import server/scenarios { TestClient, anonymous, becomes_true, checkpoint, kill, start, wait }
import ./account
import ./helpers/readings { marked }
import ./helpers/steps { buy_sets }
import ./helpers/users { id_of, invited, joined, mailed_code, send_invitation, signed_in }
import ./helpers/yards { with_sets_at_each_stage }
import ./main { play }
import ./ordering
import ./people
import ./reset
import ./roles { Role }

test "an admin invites someone as staff, demotes them, and disables them"
    with scenarios, test_tabs {
  play(() => {
    (office, since) = (signed_in("admin").open_tab("/account"), checkpoint())
    office.click("People")
    office.type("Their name", "ann")
    office.type("Their email", "ann@example.com")
    office.type("Their role", "staff")
    office.click("Invite")
    anonymous().send(Server.reset.set_password(mailed_code("ann", since), "a-password"))

    ann = signed_in("ann")
    expect ann.send(Server.people.list()).size == 2
    office.click("Make ann@example.com buyer")
    expect ann.send(Server.people.list()) fails e and e.kind is :forbidden
    office.click("Disable ann@example.com")
    expect ann.send(Server.people.list()) fails e and e.kind is :signed_out
  })
}

test "staff can't give a role, or change their equals or an admin" with scenarios {
  play(() => {
    ((ann, _), _) = (invited("ann", :staff), invited("bo", :staff))
    inviting = Server.people.invite("cy", "cy@example.com", :staff)
    expect ann.send(inviting) fails e and e.kind is :forbidden
    for person in ann.send(Server.people.list()) {
      expect ann.send(Server.people.set_disabled(person.id, true)) fails e and e.kind is :forbidden
    }
  })
}

test "an admin can disable another, even the first, but not themselves" with scenarios {
  play(() => {
    ((ann, ann_id), first) = (invited("ann", :admin), signed_in("admin"))
    ann.send(Server.people.set_disabled(id_of(ann, "admin"), true))
    expect first.send(Server.people.list()) fails e and e.kind is :signed_out
    expect ann.send(Server.people.set_disabled(ann_id, true)) fails e and e.kind is :forbidden
  })
}

test "People shows how many sets each account has waiting, across all models"
    with scenarios, test_tabs {
  play(() => {
    (yard, tern, _) = with_sets_at_each_stage()
    tab = yard.open_tab("/people")
    expect tab.texts(css(".list small"))
      == ["admin · 0 sets waiting", "buyer · 2 sets waiting", "buyer · 1 set waiting"]
    yard.send(Server.ordering.cancel(buy_sets(yard, tern, 5), [2]))
    expect becomes_true(5s, () => tab.is_visible("admin · 4 sets waiting"))
  })
}

test "a disabled account's sets keep their places and proposals, and are marked"
    with scenarios, test_tabs {
  play(() => {
    (yard, tern, auk) = with_sets_at_each_stage()
    screens = ["/matching/{tern}", "/matching/{auk}", "/shipping"].map(at => yard.open_tab(at))
    shown = screens.map(tab => tab.texts(css(".set h3, .blades li")))
    expect screens.all(tab => marked(tab).is_empty())

    yard.send(Server.people.set_disabled(id_of(yard, "ann"), true))
    wait(3s)
    expect screens.flat_map(tab => marked(tab))
      == ["1001 · Black Hill", "1002 · Long Fell T7", "1001 · Black Hill"]
    expect screens.map(tab => tab.texts(css(".set h3, .blades li"))) == shown

    yard.send(Server.people.set_disabled(id_of(yard, "ann"), false))
    wait(3s)
    expect screens.all(tab => marked(tab).is_empty())
  })
}

// ## Whose invitation it is

// Uses a link to choose a password, and returns whether that worked.
fn is_let_in(code: Str) -> Bool {
  anonymous().send(Server.reset.set_password(code, "a-password")) catch e {
    expect e.code == "bad-link"
    return false
  }

  true
}

fn is_mailed_a_reset(name: Str) -> Bool {
  since = checkpoint()
  anonymous().send(Server.reset.send_link("{name}@example.com"))
  becomes_true(20s, () => not since.outgoing_calls("MAIL {name}@example.com").is_empty())
}

fn roles_listed(staff: TestClient) -> List<Text> {
  staff.send(Server.people.list()).map(person => "{person.name} {person.role.name}")
}

test "disabling or demoting an admin withdraws their invitations as staff or admin, for good"
    with scenarios {
  play(() => {
    (first, _, (zed, zed_id)) = (signed_in("admin"), joined("ann"), invited("zed", :admin))
    (pat, sam) = (send_invitation(zed, "pat", :admin), send_invitation(zed, "sam", :staff))
    bo = send_invitation(zed, "bo", :buyer)
    expect is_let_in(send_invitation(zed, "kim", :staff))
    lee = send_invitation(first, "lee", :staff)
    kill()
    start([])

    demoted_to = each(none, some(Role.staff), some(Role.buyer))
    if demoted_to is some(role) {
      first.send(Server.people.set_role(zed_id, role))
    } else {
      first.send(Server.people.set_disabled(zed_id, true))
    }

    expect not is_let_in(pat) and not is_let_in(sam)
    expect not is_mailed_a_reset("pat") and not is_mailed_a_reset("sam")
    expect is_let_in(bo) and is_let_in(lee)
    zeds: Text = "zed {(demoted_to else :admin).name}"
    expect roles_listed(first)
      == ["Admin admin", "ann buyer", zeds, "bo buyer", "kim staff", "lee staff"]

    if demoted_to is none {
      first.send(Server.people.set_disabled(zed_id, false))
    } else {
      first.send(Server.people.set_role(zed_id, :admin))
    }

    expect not is_let_in(pat)
    expect is_let_in(send_invitation(first, "pat", :admin))
    expect signed_in("pat").send(Server.account.is_admin())
  })
}

test "an invitation belongs to whoever last sent it or set its role" with scenarios {
  play(() => {
    (first, (zed, zed_id)) = (signed_in("admin"), invited("zed", :admin))
    pat = send_invitation(first, "pat", :buyer)
    zed.send(Server.people.set_role(id_of(zed, "pat"), :admin))
    _ = send_invitation(zed, "sam", :staff)
    sam = send_invitation(first, "sam", :staff)

    first.send(Server.people.set_disabled(zed_id, true))
    expect not is_let_in(pat) and is_let_in(sam)
    expect roles_listed(first) == ["Admin admin", "zed admin", "sam staff"]
  })
}

test "People says whose each invitation is, and drops it when that admin is disabled"
    with scenarios, test_tabs {
  play(() => {
    (first, (zed, _)) = (signed_in("admin"), invited("zed", :admin))
    for (name, role) in [("pat", Role.admin), ("sam", :staff), ("bo", :buyer)] {
      _ = send_invitation(zed, name, role)
    }

    expect is_let_in(send_invitation(zed, "kim", :staff))
    tab = first.open_tab("/people")
    expect tab.texts(css(".list small"))[2..] == [
      "admin, invited by zed (zed@example.com) · 0 sets waiting",
      "staff, invited by zed (zed@example.com) · 0 sets waiting",
      "buyer, invited · 0 sets waiting",
      "staff · 0 sets waiting",
    ]

    tab.click("Make sam@example.com admin")
    tab.click("Disable zed@example.com")
    expect not tab.has_text(css(".list"), "pat@example.com")
    expect tab.texts(css(".list small"))[2..] == [
      "admin, invited by Admin (admin@example.com) · 0 sets waiting",
      "buyer, invited · 0 sets waiting",
      "staff · 0 sets waiting",
    ]
  })
}

test "an invitation that's sent or used just as its admin is disabled doesn't stay open"
    with scenarios {
  play(() => {
    (first, (zed, zed_id)) = (signed_in("admin"), invited("zed", :admin))
    pat = send_invitation(zed, "pat", :admin)
    simulate(only: [], () => {
      went_through = tasks.map_index(3, i => match i {
        0 => is_let_in(pat)
        1 => {
          first.send(Server.people.set_disabled(zed_id, true))
          true
        }
        else => {
          zed.send(Server.people.invite("sam", "sam@example.com", :admin)) catch e {
            expect e.kind is :signed_out
            return false
          }

          true
        }
      })

      pats: List<Text> = if went_through[0] { ["pat admin"] } else { [] }
      expect roles_listed(first) == ["Admin admin", "zed admin"] + pats
    })
  })
}

// What People should have, by the rules in NOTES.md. `link` is the last one that they were mailed.
data ModelAccount {
  role: Role,
  is_disabled: Bool = false,
  is_invited: Bool = true,
  belongs_to: Text? = none,
  link: Text? = none,
}

type ModelAccounts = Map<Text, ModelAccount>

fn active_admins(accounts: ModelAccounts) -> List<Text> {
  accounts.keys().filter(name => {
    accounts.get(name) is some(it)
      and it.role is :admin
      and not it.is_disabled
      and not it.is_invited
  })
}

type Step = invite | set_role | disable_or_enable | delete | use_link

// Takes a step as the admin `by`, both on the server and in the model, unless it doesn't apply.
fn take_step(edit accounts: ModelAccounts, step: Step, by: Str, name: Str, role: Role) {
  admin = signed_in(by)
  belongs_to: Text? = if role is :buyer { none } else { Text(by) }
  match (step, copy accounts.get(name)) {
    (:invite, none | some(ModelAccount { is_invited: true, is_disabled: false, .. })) => {
      accounts[name] = ModelAccount { role, belongs_to, link: send_invitation(admin, name, role) }
    }
    (:set_role, some(was)) => {
      admin.send(Server.people.set_role(id_of(admin, name), role))
      accounts[name] = ModelAccount {
        ..was,
        role,
        belongs_to: if was.is_invited { belongs_to } else { none },
      }
    }
    (:disable_or_enable, some(was)) => {
      admin.send(Server.people.set_disabled(id_of(admin, name), not was.is_disabled))
      accounts[name] = ModelAccount { ..was, is_disabled: not was.is_disabled, link: none }
    }
    (:delete, some(was)) if was.is_invited => {
      admin.send(Server.people.withdraw(id_of(admin, name)))
      accounts.retain((other, _) => other != name)
    }
    (:use_link, some(was)) if was.link is some(code) => {
      expect is_let_in(code)
      accounts[name] = ModelAccount { role: was.role, is_invited: false }
    }
    else => {}
  }
}

test "whatever admins do to accounts, just the invitations of those who are still admins stand" (
  seed: Int,
) with scenarios {
  set_time_limit(2m)
  play(() => {
    var rng = random.new(seed), accounts = ModelAccounts(), links = Set<Text>()
    _ = (invited("zed", :admin), invited("yan", :admin))
    for name in ["admin", "zed", "yan"] {
      accounts[name] = ModelAccount { role: :admin, is_invited: false }
    }

    for _ in 0..60 {
      by = rng.choice(active_admins(accounts)) else panic("nobody can change their own account")
      names = ["admin", "zed", "yan", "pat", "sam", "kim", "lee"].filter(name => name != by)
      name = names[rng.below(names.size)]
      step = Step.all[rng.weighted([4.0, 3.0, 2.0, 1.0, 1.0]) else panic("they're positive")]
      role = Role.all[rng.weighted([1.0, 1.0, 2.0]) else panic("they're positive")]
      take_step(edit accounts, step, by, name, role)
      if accounts.get(name)?.link is some(link) { links.add(link) }

      admins = active_admins(accounts)
      accounts.retain((_, it) => it.belongs_to is not some(admin) or admins.has(admin))
      listed = signed_in(by).send(Server.people.list())
      expect listed.size == accounts.size
      for who, it in accounts {
        person = listed.first_where(one => one.email == "{who}@example.com") else panic("listed")
        expect (person.role, person.is_disabled, person.is_invited)
          == (it.role, it.is_disabled, it.is_invited)
        expect person.invited_by?.cut('(').1 == it.belongs_to.map(admin => "{admin}@example.com)")
      }

      wait(1m)
    }

    for link in links {
      expect is_let_in(link) == accounts.any((_, it) => it.link == link)
    }
  })
}
