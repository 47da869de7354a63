// The people in a scene. Someone called "ann" has the address ann@example.com.
//
// `Server.FILE.NAME(…)` makes the call that the page would. A client's `send` sends it and returns
// the result, or fails as it would on the page. `post_call` returns the whole reply.
import server/scenarios {
  Checkpoint, Reply, TestClient, anonymous, as_user, becomes_true, checkpoint, last_as_reply,
}
import ../account
import ../people
import ../reset
import ../roles { Role }

// The settings in `play` add an admin, who is `signed_in("admin")`.
pub fn signed_in(name: Str) -> TestClient {
  signing_in = Server.account.sign_in("{name}@example.com", "a-password")
  as_user(name).with_login(anonymous().post_call(signing_in))
}

// Returns a buyer who has created their own account.
pub fn joined(name: Str) -> TestClient {
  since = checkpoint()
  _ = post_join(name, none)
  as_user(name).with_login(post_join(name, mailed_code(name, since)))
}

pub fn post_join(name: Str, code: Text?) -> Reply {
  anonymous().post_call(Server.account.join(name, "{name}@example.com", "a-password", code))
}

// Returns someone whom the admin has invited, and their account's id.
pub fn invited(name: Str, role: Role = :buyer, shown_as: Str? = none) -> (TestClient, Text) {
  admin = signed_in("admin")
  code = send_invitation(admin, name, role, shown_as)
  anonymous().send(Server.reset.set_password(code, "a-password"))
  (signed_in(name), id_of(admin, name))
}

// Returns the code in the link that they're mailed.
pub fn send_invitation(sender: TestClient, name: Str, role: Role, shown_as: Str? = none) -> Text {
  since = checkpoint()
  sender.send(Server.people.invite(shown_as else name, "{name}@example.com", role))
  mailed_code(name, since)
}

// Returns the code in the newest mail to them, which starts with that or with a link that ends in
// it.
pub fn mailed_code(name: Str, since: Checkpoint) -> Text {
  to_them: Text = "MAIL {name.lower_ascii()}@example.com"
  expect becomes_true(20s, () => not since.outgoing_calls(to_them).is_empty())
  line = copy last_as_reply(since.outgoing_calls(to_them)).body.lines()[0]
  Text(line.cut('#').1 else line)
}

pub fn id_of(staff: TestClient, name: Str) -> Text {
  everyone = staff.send(Server.people.list())
  copy (everyone.first_where(it => it.email == "{name}@example.com") else panic("not listed")).id
}
