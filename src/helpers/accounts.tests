// The people in a scene. Each one's address is NAME@example.com.
//
// `Server.FILE.NAME(…)` makes the call that the page would. A client's `send` sends it and returns
// the result, or fails as it would on the page. `post_call` returns the whole reply.
import test_tabs { BrowserTab }
import server/scenarios {
  Checkpoint, TestClient, anonymous, as_user, becomes_true, checkpoint, last_as_reply, wait,
}
import ../account
import ../people
import ../reset
import ../roles { Role }

// The settings in `play` add a supervisor, who is `signed_in("admin")`.
pub fn signed_in(name: Str) -> TestClient {
  signing_in = Server.account.sign_in("{name}@example.com", "a-password")
  as_user(name).with_login(anonymous().post_call(signing_in))
}

// Has that supervisor invite someone, who accepts and signs in.
pub fn invited(name: Str, role: Role = :manager) -> TestClient { invited_with_id(name, role).0 }

pub fn invited_with_id(name: Str, role: Role = :manager) -> (TestClient, Text) {
  (admin, since) = (signed_in("admin"), checkpoint())
  admin.send(Server.people.invite(name, "{name}@example.com", role))
  anonymous().send(Server.reset.set_password(mailed_code(name, since), "a-password"))
  (signed_in(name), id_of(admin, name))
}

pub fn id_of(staff: TestClient, name: Str) -> Text {
  everyone = staff.send(Server.people.list())
  copy (everyone.first_where(it => it.email == "{name}@example.com") else panic("not listed")).id
}

// Sue and Sam are the only active supervisors. Sid is disabled, and Sal has only been invited. This
// returns Sue.
pub fn add_supervisors() -> TestClient {
  [(sue, _), _, (_, sid_id)] =
    ["sue", "sam", "sid"].map(name => invited_with_id(name, :supervisor)) else panic("not three")
  sue.send(Server.people.invite("sal", "sal@example.com", :supervisor))
  for id in [sid_id, id_of(sue, "admin")] { sue.send(Server.people.set_disabled(id, true)) }
  wait(1m)  // for Sal's invitation
  sue
}

// Returns the code in the newest mail to them, which starts with a link that ends in it.
pub fn mailed_code(name: Str, since: Checkpoint) -> Text {
  to_them: Text = "MAIL {name.lower_ascii()}@example.com"
  expect becomes_true(20s, () => not since.outgoing_calls(to_them).is_empty())
  link = copy last_as_reply(since.outgoing_calls(to_them)).body.lines()[0]
  Text(link.cut('#').1 else panic("that mail has no code"))
}

pub fn sign_in_by_form(tab: BrowserTab, name: Str, password: Str) {
  tab.type("Email", "{name}@example.com")
  tab.type("Password", password)
  tab.click("Sign in")
}
