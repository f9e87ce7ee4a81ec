// The people in a scene. Each has the address NAME@example.com, and the same password.
//
// `Server.FILE.NAME(…)` makes the call that the page would. A client's `send` sends it and returns
// the result, or fails as it would on the page. `post_call` returns the whole reply.
import test_tabs { BrowserTab }
import server/scenarios {
  Checkpoint, TestClient, anonymous, as_user, becomes_true, checkpoint, last_as_reply,
}
import ../account
import ../people
import ../reset
import ../roles { Role }

// The settings in `play` add a manager, who is `signed_in("manager")`.
pub fn signed_in(name: Str) -> TestClient {
  signing_in = Server.account.sign_in("{name}@example.com", "a-password")
  as_user(name).with_login(anonymous().post_call(signing_in))
}

pub fn sign_in_by_form(tab: BrowserTab, name: Str, password: Str) {
  tab.type("Email", "{name}@example.com")
  tab.type("Password", password)
  tab.click("Sign in")
}

// Returns someone who has accepted the manager's invitation, and their account's id.
pub fn invited(name: Str, role: Role = :canvasser) -> (TestClient, Text) {
  manager = signed_in("manager")
  anonymous().send(Server.reset.set_password(invite(manager, name, role), "a-password"))
  (signed_in(name), id_of(manager, name))
}

pub fn new_canvasser(name: Str) -> TestClient { invited(name).0 }

// Returns the code in the link that's mailed.
pub fn invite(sender: TestClient, name: Str, role: Role) -> Text {
  since = checkpoint()
  sender.send(Server.people.invite(name, "{name.lower_ascii()}@example.com", role))
  mailed_code(name, since)
}

// Returns the code at the end of the link that starts the newest mail to them.
pub fn mailed_code(name: Str, since: Checkpoint) -> Text {
  to_them: Text = "MAIL {name.lower_ascii()}@example.com"
  expect becomes_true(20s, () => not since.outgoing_calls(to_them).is_empty())
  line = copy last_as_reply(since.outgoing_calls(to_them)).body.lines()[0]
  Text(line.cut('#').1 else panic("a link has its code"))
}

pub fn id_of(manager: TestClient, name: Str) -> Text {
  everyone = manager.send(Server.people.list())
  copy (everyone.first_where(it => it.email == "{name}@example.com") else panic("not listed")).id
}

pub fn names_seen_by(manager: TestClient) -> List<Text> {
  manager.send(Server.people.list()).map(person => person.name).sorted()
}
