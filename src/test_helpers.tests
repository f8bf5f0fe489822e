// The steps that scenes are made of. Each takes whoever acts first. `play`, in main.tests, starts
// the server for a scene, and sample_family.tests has families to begin with.
//
// `Server.FILE.NAME(…)` makes the call that the page would. A client's `send` sends it and returns
// the result, or fails as it would on the page. `post_call` returns the whole reply.
import test_tabs { BrowserTab }
import server/scenarios {
  Checkpoint, Reply, TestClient, anonymous, as_user, becomes_true, checkpoint, last_as_reply, wait,
}
import ./account
import ./membership

// ## Accounts
// Someone's address is made from their name, unless `at` gives another.

// Someone who is signed in.
pub data Actor { client: TestClient, id: Text }

pub fn as_actor(take client: TestClient) -> Actor {
  Actor { id: client.send(Server.account.me()).id, client }
}

fn email_of(name: Str, at: Str? = none) -> Text {
  if at is some(address) { address } else { "{name.lower_ascii().replace(" ", ".")}@example.com" }
}

pub fn signed_in(name: Str) -> TestClient {
  signing_in = Server.account.sign_in(email_of(name), "a-password")
  as_user(name).with_login(anonymous().post_call(signing_in))
}

// The settings in `play` add this one.
pub fn organizer() -> Actor { as_actor(signed_in("organizer")) }

// Joining takes two of these. The first has no code, and gets one mailed.
pub fn post_join(name: Str, code: Text?, at: Str? = none) -> Reply {
  anonymous().post_call(Server.account.join(name, email_of(name, at), "a-password", code))
}

// Has someone join, and leaves them waiting.
pub fn joined(name: Str, at: Str? = none) -> TestClient {
  since = checkpoint()
  _ = post_join(name, none, at)
  as_user(name).with_login(post_join(name, mailed_code(name, since, at), at))
}

// Has someone join, and lets them in.
pub fn relative(name: Str, at: Str? = none) -> Actor {
  newcomer = as_actor(joined(name, at))
  signed_in("organizer").send(Server.membership.let_in(newcomer.id))
  newcomer
}

// Invites someone, who doesn't accept, and returns their id.
pub fn invited(name: Str, at: Str? = none) -> Text {
  office = signed_in("organizer")
  office.send(Server.membership.invite(name, email_of(name, at)))
  copy (office.send(Server.membership.list()).first_where(it => it.name == name) else never).id
}

pub fn withdraw(id: Str) { signed_in("organizer").send(Server.membership.withdraw(id)) }

pub fn set_disabled(actor: Actor, is_disabled: Bool) {
  organizer().client.send(Server.membership.set_disabled(actor.id, is_disabled))
}

pub fn join_by_form(tab: BrowserTab, name: Str) {
  tab.click("Create an account")
  tab.type("Email", email_of(name))
  tab.type("Name", name)
  tab.type("Password", "a-password")
  since = checkpoint()
  tab.click("Join")
  tab.type("Code", mailed_code(name, since))
  tab.click("Join")
}

pub fn sign_in_by_form(tab: BrowserTab, name: Str, password: Str) {
  tab.type("Email", email_of(name))
  tab.type("Password", password)
  tab.click("Sign in")
}

// ## Mail

// Returns the code in the newest mail to them, which starts with that or with a link that ends in
// it.
pub fn mailed_code(name: Str, since: Checkpoint, at: Str? = none) -> Text {
  // An accented domain is mailed in its ASCII form.
  to_them: Text = "MAIL {email_of(name, at).cut('@').0}@"
  expect becomes_true(20s, () => not since.outgoing_calls(to_them).is_empty())
  line = copy last_as_reply(since.outgoing_calls(to_them)).body.lines()[0]
  Text(line.cut('#').1 else line)
}

pub fn mail_counts(since: Checkpoint, names: [Str]) -> List<Int> {
  wait(1m)
  names.map(name => since.outgoing_calls("MAIL {name}@example.com").size)
}
