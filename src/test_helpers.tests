// The steps that scenes are made of. Each takes whoever acts first. `play`, in main.tests, starts
// the server for a scene, and sample_families.tests has families to begin with.
//
// `Server.FILE.NAME(…)` makes the call that the page would. A client's `send` sends it and returns
// the result, or fails as it would on the page. `post_call` returns the whole reply.
import calls { Edit, Seen }
import test_tabs { BrowserTab }
import server/scenarios {
  Checkpoint, Reply, TestClient, anonymous, as_user, becomes_true, checkpoint, last_as_reply, wait,
}
import ../share/naming { Named }
import ./account
import ./audience { Circle, Group, Scope }
import ./card { Card, Detail }
import ./card_access { ShownCard }
import ./directory
import ./membership
import ./people
import ./person { Profile }
import ./places
import ./sharing
import ./tie { Tie }
import ./ties { Relation, ShownRequest, ShownTie }

// ## Accounts
// Someone's address is made from their name, unless `at` gives another.

// Someone who is signed in.
pub data Actor { client: TestClient, id: Text }

pub fn as_actor(take client: TestClient) -> Actor {
  Actor { id: client.send(Server.account.me()).id, client }
}

fn email_of(name: Str, at: Str? = none) -> Text {
  if at is some(address) { address } else { "{name.lower_ascii().replace(" ", ".")}@example.com" }
}

pub fn signed_in(name: Str) -> TestClient {
  signing_in = Server.account.sign_in(email_of(name), "a-password")
  as_user(name).with_login(anonymous().post_call(signing_in))
}

// The settings in `play` add this one.
pub fn organizer() -> Actor { as_actor(signed_in("organizer")) }

// Joining takes two of these. The first has no code, and gets one mailed.
pub fn post_join(name: Str, code: Text?, at: Str? = none) -> Reply {
  anonymous().post_call(Server.account.join(name, email_of(name, at), "a-password", code))
}

// Has someone join, and leaves them waiting.
pub fn joined(name: Str, at: Str? = none) -> TestClient {
  since = checkpoint()
  _ = post_join(name, none, at)
  as_user(name).with_login(post_join(name, mailed_code(name, since, at), at))
}

// Has someone join, and lets them in.
pub fn relative(name: Str, at: Str? = none) -> Actor {
  newcomer = as_actor(joined(name, at))
  signed_in("organizer").send(Server.membership.let_in(newcomer.id))
  newcomer
}

// Invites someone, who doesn't accept, and returns their id.
pub fn invited(name: Str, at: Str? = none) -> Text {
  office = signed_in("organizer")
  office.send(Server.membership.invite(name, email_of(name, at)))
  copy (office.send(Server.membership.list()).first_where(it => it.name == name) else never).id
}

pub fn withdraw(id: Str) { signed_in("organizer").send(Server.membership.withdraw(id)) }

pub fn set_disabled(actor: Actor, is_disabled: Bool) {
  organizer().client.send(Server.membership.set_disabled(actor.id, is_disabled))
}

pub fn join_by_form(tab: BrowserTab, name: Str) {
  tab.click("Create an account")
  tab.type("Email", email_of(name))
  tab.type("Name", name)
  tab.type("Password", "a-password")
  since = checkpoint()
  tab.click("Join")
  tab.type("Code", mailed_code(name, since))
  tab.click("Join")
}

pub fn sign_in_by_form(tab: BrowserTab, name: Str, password: Str) {
  tab.type("Email", email_of(name))
  tab.type("Password", password)
  tab.click("Sign in")
}

// ## Mail

// Returns the code in the newest mail to them, which starts with that or with a link that ends in
// it.
pub fn mailed_code(name: Str, since: Checkpoint, at: Str? = none) -> Text {
  // An accented domain is mailed in its ASCII form.
  to_them: Text = "MAIL {email_of(name, at).cut('@').0}@"
  expect becomes_true(20s, () => not since.outgoing_calls(to_them).is_empty())
  line = copy last_as_reply(since.outgoing_calls(to_them)).body.lines()[0]
  Text(line.cut('#').1 else line)
}

pub fn mail_counts(since: Checkpoint, names: [Str]) -> List<Int> {
  wait(1m)
  names.map(name => since.outgoing_calls("MAIL {name}@example.com").size)
}

// ## People who have no account

pub fn remembered(keeper: Actor, name: Str, caption: Str = "") -> Text {
  keeper.client.send(Server.people.remember(Profile { name, caption }))
}

pub fn looked_after(helper: Actor, name: Str, caption: Str = "") -> Text {
  helper.client.send(Server.people.add_offline(Profile { name, caption }))
}

// That person as the reader's screen has them, for a mutation that decides about them.
pub fn seen_by(reader: Actor, id: Str) -> Seen<Named> {
  Seen.of(reader.client.send(Server.directory.one(id)).entry.person)
}

// Names the address that an offline relative will sign in with.
pub fn name_for(helper: Actor, id: Text, address: Text) {
  was = helper.client.send(Server.places.named_address(id))
  saved = helper.client.send(Server.places.name_address(id, Edit.of(was, address)))
  expect saved == address
}

// Lets the newcomer in as that offline relative.
pub fn give(office: Actor, newcomer: Actor, id: Text) {
  office.client.send(Server.places.let_in_as(newcomer.id, seen_by(office, id)))
}

// ## Ties

pub fn ties_of(actor: Actor) -> List<ShownTie> { actor.client.send(Server.ties.mine()).ties }

pub fn requests_of(actor: Actor) -> List<ShownRequest> {
  actor.client.send(Server.ties.mine()).requests
}

// Has the proposer say what `other_id` is to them, or else to `for_id`. Returns the tie to answer.
pub fn proposed(
  proposer: Actor,
  relation: Relation,
  other_id: Str,
  for_id: Str? = none,
) -> Seen<ShownTie> {
  from_id: Str = for_id else proposer.id
  proposer.client.send(Server.ties.propose(from_id, relation, other_id))
  key = Tie { first: from_id, second: other_id, kind: :partner }.key()
  Seen.of((requests_of(proposer).first_where(it => it.key == key) else never).tie)
}

pub fn confirm_by(actor: Actor, seen: Seen<ShownTie>) {
  actor.client.send(Server.ties.confirm(seen))
}

// None of them may confirm that tie.
pub fn expect_refused(actors: [Actor], seen: Seen<ShownTie>) {
  for actor in actors {
    expect confirm_by(actor, seen) fails e and e.kind is :forbidden
  }
}

pub fn agree(one: Actor, relation: Relation, other: Actor) {
  confirm_by(other, proposed(one, relation, other.id))
}

// ## Details, circles and blocks
// With a `for_id`, it's those of an offline relative whom the actor looks after.

pub const address_only = Card { address: "1 Elm Row" }
pub const phone_only = Card { phone: "555 0100" }
pub const both = Card { phone: "555 0100", address: "1 Elm Row" }

pub fn card_named(name: Str) -> Card {
  Card { email: "{name.lower_ascii()}@home.example", phone: "555 0100", address: "1 {name} Row" }
}

pub const close_family: Scope = :kin(:close_family)

pub fn circle(
  take scope: Scope,
  with_partners: Bool = false,
  details: [Detail] = Detail.all,
) -> Circle {
  Circle { group: Group { scope, with_partners }, details }
}

pub fn fill_in(actor: Actor, card: Card, for_id: Text? = none) {
  was = actor.client.send(Server.sharing.mine(for_id)).card
  _ = actor.client.send(Server.sharing.update_card(Edit.of(was, card), for_id))
}

pub fn share(actor: Actor, circle: Circle, for_id: Text? = none) {
  actor.client.send(Server.sharing.add_circle(circle, for_id))
}

pub fn share_phone(owner: Actor) {
  fill_in(owner, card_named("X"))
  share(owner, circle(:everyone, details: [:phone]))
}

pub fn sharing_with_everyone(name: Str) -> Actor {
  owner = relative(name)
  fill_in(owner, card_named(name))
  share(owner, circle(:everyone))
  owner
}

// What the reader gets of someone, which has to be the same in the directory and on their page.
pub fn shown_to(reader: Actor, id: Str) -> ShownCard {
  entry = reader.client.send(Server.directory.one(id)).entry
  expect reader.client.send(Server.directory.list()).has(entry)
  ShownCard { card: entry.card, care_of: entry.care_of }
}

pub fn blocked_by(owner: Actor) -> List<Text> {
  owner.client.send(Server.sharing.mine()).recipients
    .filter(it => it.is_blocked)
    .map(it => Text(it.person.name))
}

// The status of each call by which a helper sees or changes someone's sharing.
pub fn try_keeping(actor: Actor, id: Text) -> List<Int> {
  (client, group) = (actor.client, circle(close_family).group)
  [
    client.post_call(Server.sharing.mine(for_id: id)),
    client.post_call(Server.sharing.preview(group, for_id: id)),
    client.post_call(Server.sharing.update_card(Edit.of(Card {}, both), for_id: id)),
    client.post_call(Server.sharing.add_circle(circle(close_family), for_id: id)),
    client.post_call(Server.sharing.set_detail(group, :phone, false, for_id: id)),
    client.post_call(Server.sharing.remove_circle(group, for_id: id)),
    client.post_call(Server.sharing.set_blocked(actor.id, true, for_id: id)),
  ].map(reply => Int(reply.status()))
}
