// Gives a scene its people. `Server.FILE.NAME(…)` makes the call that the page would. A client's
// `send` sends it and returns the result, or fails as it would on the page. `post_call` returns the
// whole reply.
import test_tabs { BrowserTab }
import server/scenarios {
  Checkpoint, TestClient, anonymous, as_user, becomes_true, checkpoint, last_as_reply,
}
import ../account
import ../people
import ../reset
import ../roles { Role }

// The settings in `play` add a coach, who is `signed_in("coach")`.
pub fn signed_in(name: Str) -> TestClient {
  signing_in = Server.account.sign_in("{name}@example.com", "a-password")
  as_user(name).with_login(anonymous().post_call(signing_in))
}

pub fn sign_in_by_form(tab: BrowserTab, name: Str, password: Str) {
  tab.type("Email", "{name}@example.com")
  tab.type("Password", password)
  tab.click("Sign in")
}

// Returns someone whom the coach has invited, and their account's id.
pub fn invited(name: Str, role: Role = :member) -> (TestClient, Text) {
  (coach, since) = (signed_in("coach"), checkpoint())
  coach.send(Server.people.invite(name, "{name.lower_ascii()}@example.com", role))
  accept(mailed_code(name, since))
  (signed_in(name), id_of(coach, name))
}

// The id of the account at the address that goes with this name.
pub fn id_of(staff: TestClient, name: Str) -> Text {
  everyone = staff.send(Server.people.list())
  copy (everyone.first_where(it => it.email == "{name.lower_ascii()}@example.com")
    else panic("not listed")).id
}

// Returns the code that ends the link in the newest mail to them.
pub fn mailed_code(name: Str, since: Checkpoint) -> Text {
  to_them: Text = "MAIL {name.lower_ascii()}@example.com"
  expect becomes_true(20s, () => not since.outgoing_calls(to_them).is_empty())
  line = copy last_as_reply(since.outgoing_calls(to_them)).body.lines()[0]
  Text(line.cut('#').1 else panic("no link"))
}

pub fn accept(code: Str) {
  anonymous().send(Server.reset.set_password(code, "a-password"))
}
