// These tests break each rule in `State.rules` on purpose. The mutations never do, so nothing else
// would notice if a rule were weakened or removed.
import unicode
import server/password_reset
import ./kinship { ties_from }
import ./person { Profile, Standing }

pub fn someone(take standing: Standing) -> Person {
  Person { profile: Profile { name: "X" }, standing }
}

fn tie_from(text: Str) -> Tie { ties_from(text)[0] }

fn put_tie(edit db: State, text: Str) { db.ties.put(tie_from(text).key(), tie_from(text)) }

fn confirm(edit db: State, text: Str) {
  put_tie(edit db, text)
  db.requests.remove(tie_from(text).key())
}

fn put_request(edit db: State, text: Str, from_id: Str, proposer_id: Str) {
  db.requests.put(tie_from(text).key(), Request { tie: tie_from(text), from_id, proposer_id })
}

fn record_removal(edit db: State, text: Str, organizer_id: Str) {
  tie = tie_from(text)
  db.removals.put((tie.key(), "1"), Removal {
    tie,
    first_name: "X",
    second_name: "Y",
    reason: "Wrong",
    organizer_id,
    at: Moment.epoch(),
  })
}

// Those whose names are in capitals are in memory.
pub fn state_with(ties: Str) -> State {
  var db = State {}
  for tie in ties_from(ties) {
    db.ties.put(tie.key(), tie)
    for id in [copy tie.first, copy tie.second] {
      standing: Standing = if id == id.upper_ascii() { :remembered("kit") } else { :relative }
      db.people.put(id, someone(standing))
    }
  }

  db
}

// Olive is the organizer, and Mal is waiting. Ann is Bo's parent, Bo is Cy's, and Bo's partner is
// Di. Di has asked to be Cy's parent, and Cy has asked to be Ann's. Ann added Rose in
// memory, and has asked to be her child. Ann and Di have each asked for a second tie to Bo. Ann
// also added Cy's late partner Tom, and a late couple, Eve and Sam. Di has asked to be Tom's child,
// and Ann has proposed, for Tom, that Bo is. Bo was once Eve's family, and proposed a tie for her.
// Ann looks after Mia, for whom she has named Mal's address, and Nell, whose partner is Cy. Di has
// asked to be Nell's child.
fn sample_state() -> State {
  var sample = State {}
  for id in ["olive", "ann", "bo", "cy", "di"] { sample.people.put(id, someone(:relative)) }
  sample.people.put("mal", someone(:waiting))
  for id in ["rose", "tom", "eve", "sam"] { sample.people.put(id, someone(:remembered("ann"))) }
  for id in ["nell", "mia"] { sample.people.put(id, someone(:offline("ann"))) }
  put_request(edit sample, "rose>ann", "ann", "ann")
  record_removal(edit sample, "ann=di", "olive")
  for id in ["bo", "nell", "mia"] { sample.sharing.put(id, Private(id, Sharing {})) }
  sample.name_address("mia", "Mal@example.com")
  sample.remove_account("first-di", "di@example.com")
  sample.address_holders.put("di@example.com", "di")
  sample.add_loose_keys()
  for text in ["ann>bo", "bo>cy", "bo=di", "cy=tom", "eve=sam", "cy=nell"] {
    put_tie(edit sample, text)
  }

  put_request(edit sample, "di+cy", "di", "di")
  put_request(edit sample, "gone>cy", "gone", "gone")
  put_request(edit sample, "cy>ann", "cy", "cy")
  put_request(edit sample, "ann=bo", "ann", "ann")
  put_request(edit sample, "di>bo", "di", "di")
  put_request(edit sample, "tom>di", "di", "di")
  put_request(edit sample, "tom>bo", "tom", "ann")
  put_request(edit sample, "nell>di", "di", "di")
  held = Request {
    tie: tie_from("eve>di"),
    from_id: "eve",
    proposer_id: "bo",
    rests_on_family: true,
  }

  sample.requests.put(held.tie.key(), held)
  sample
}

// Makes a change to the sample. A test may first alter that, or add an account to `tx`.
type Trial { before: State, tx: saved_state.Tx }

fn Trial.new(user_id: Str, role: Role) -> Trial {
  Trial { before: sample_state(), tx: saved_state.fake_tx(user_id, Moment.epoch(), role.rank()) }
}

// Returns the name of the first rule that the change breaks.
fn Trial.run(edit self, make_edit: fn(edit State)) -> Text? {
  var after = copy @before
  make_edit(edit after)
  saved_state.run_rules(@before, after, edit @tx)
  @tx.broken_rule.map(broken => Text(broken.text()))
}

fn broken_by(user_id: Str, make_edit: fn(edit State)) -> Text? {
  var trial = Trial(user_id, if user_id == "olive" { :organizer } else { :member })
  trial.run(make_edit)
}

fn is_allowed(user_id: Str, make_edit: fn(edit State)) -> Bool {
  broken_by(user_id, make_edit) is none
}

const agreement = "a tie counts only after both people agree"
const family_consent = "nobody is tied to someone with no account unless their living family agrees"

test "only an organizer lets someone in" {
  expect is_allowed("new", db => db.people.put("new", someone(:waiting)))
  expect not is_allowed("new", db => db.people.put("new", someone(:relative)))
  expect is_allowed("olive", db => db.people.put("mal", someone(:relative)))
  expect not is_allowed(each("mal", "ann"), db => db.people.put("mal", someone(:relative)))
  expect not is_allowed("ann", db => db.people.put("bo", someone(:waiting)))
  expect not is_allowed("ann", db => db.remove_account(each("ann", "bo"), "x@example.com"))
}

test "only an organizer disables someone" {
  disabled = Person { ..someone(:relative), is_disabled: true }
  for id in ["olive", "ann", "bo"] {
    expect is_allowed(id, db => db.people.put("bo", disabled)) == (id == "olive")
  }
}

test "only whoever speaks for someone can rename them" {
  profile = each(Profile { name: "Y" }, Profile { name: "X", caption: "Y" })
  for id in ["olive", "ann", "bo"] {
    expect is_allowed(id, db => db.people.put("bo", Person { profile, standing: :relative }))
      == (id == "bo")
    rose = Person { profile, standing: :remembered("ann") }
    expect is_allowed(id, db => db.people.put("rose", rose)) == (id != "bo")
    nell = Person { profile, standing: :offline("ann") }
    expect is_allowed(id, db => db.people.put("nell", nell)) == (id == "ann")
  }
}

test "nobody proposes a tie in another's name" {
  expect is_allowed("ann", db => put_request(edit db, "ann>di", "ann", "ann"))
  expect not is_allowed(each("ann", "olive"), db => put_request(edit db, "ann>di", "di", "di"))
  expect not is_allowed("ann", db => put_request(edit db, "ann>di", "di", "ann"))
  expect not is_allowed("ann", db => put_request(edit db, "olive>di", "ann", "ann"))
  expect not is_allowed("mal", db => put_request(edit db, "ann>mal", "mal", "mal"))
  expect not is_allowed("ann", db => db.requests.remove(tie_from("di+cy").key()))
}

test "a tie counts only after both people agree" {
  expect is_allowed("cy", db => confirm(edit db, "di+cy"))
  expect broken_by(each("di", "ann", "olive"), db => put_tie(edit db, "di+cy")) == agreement
  expect broken_by("cy", db => put_tie(edit db, each("di>cy", "cy+di", "di=cy", "olive>cy")))
    == agreement
}

test "a request is used up by the tie that it makes" {
  expect broken_by("cy", db => put_tie(edit db, "di+cy"))
    == "a request is used up by the tie that it makes"
}

test "either partner can separate, but a parent's tie doesn't end that way" {
  expect is_allowed(each("bo", "di"), db => put_tie(edit db, "bo/di"))
  expect broken_by(each("cy", "olive"), db => put_tie(edit db, "bo/di")) == agreement
  expect broken_by("bo", db => put_tie(edit db, "bo/cy")) == agreement
}

test "a living person's partnership is only changed by a partner or their helper" {
  for id in ["ann", "olive"] {
    expect broken_by(id, db => put_tie(edit db, "cy/tom"))
      == "a living person's partnership is only changed by a partner or their helper"
    expect is_allowed(id, db => put_tie(edit db, "eve/sam"))
  }

  expect is_allowed("cy", db => put_tie(edit db, "cy/tom"))
  expect is_allowed(each("ann", "cy"), db => put_tie(edit db, "cy/nell"))
  expect not is_allowed(each("olive", "bo"), db => put_tie(edit db, "cy/nell"))
}

test "a tie isn't replaced by another kind, even if both agree" {
  expect broken_by("bo", db => confirm(edit db, each("ann=bo", "di>bo")))
    == "a tie only changes between partners and former partners"
}

test "nobody becomes their own ancestor, even if both agree" {
  expect broken_by("ann", db => confirm(edit db, "cy>ann")) == "nobody is their own ancestor"
}

test "a tie joins two people who are in the family" {
  expect broken_by("cy", db => confirm(edit db, "gone>cy"))
    == "a tie joins two people who are in the family"
}

test "someone who has a tie stays in the family" {
  expect is_allowed("olive", db => db.remove_account("mal", "mal@example.com"))
  expect not is_allowed("olive", db => db.remove_account("ann", "ann@example.com"))
}

test "a keeper and the organizers speak for someone in memory, but never for both sides" {
  for id in ["ann", "olive", "bo"] {
    expect is_allowed(id, db => put_request(edit db, "rose>di", "rose", id)) == (id != "bo")
  }

  expect is_allowed("olive", db => confirm(edit db, "rose>ann"))
  expect broken_by(each("ann", "bo"), db => put_tie(edit db, "rose>ann")) == agreement
}

test "nobody is tied to someone in memory unless their living family agrees" {
  expect is_allowed("cy", db => confirm(edit db, "tom>di"))
  expect broken_by(each("ann", "olive"), db => confirm(edit db, "tom>di")) == family_consent
  expect broken_by("bo", db => confirm(edit db, "tom>bo")) == family_consent
}

test "nor to an offline relative, whose living family includes their helper" {
  expect is_allowed(each("ann", "cy"), db => confirm(edit db, "nell>di"))
  expect broken_by(each("bo", "olive"), db => put_tie(edit db, "nell>di")) == family_consent
}

test "only living family propose for someone who has any, and they can also decline" {
  for id in ["cy", "ann", "olive"] {
    request = Request {
      tie: tie_from("tom>ann"),
      from_id: "tom",
      proposer_id: id,
      rests_on_family: each(true, false),
    }

    expect is_allowed(id, db => db.requests.put(request.tie.key(), request))
      == (id == "cy" and request.rests_on_family)
  }

  for id in ["cy", "ann", "bo"] {
    expect is_allowed(id, db => db.requests.remove(tie_from("tom>di").key())) == (id != "bo")
  }
}

test "a request that rests on being family waits while its proposer isn't, unless they're promoted" {
  expect broken_by("di", db => confirm(edit db, "eve>di")) == agreement
  for id in ["olive", "bo"] {
    expect is_allowed(id, db => put_request(edit db, "eve>di", "eve", "bo")) == (id == "olive")
  }

  expect not is_allowed("olive", db => put_request(edit db, "eve+di", "eve", "bo"))
}

test "nobody makes themselves the keeper of a living relative, or of another's" {
  expect is_allowed("bo", db => db.people.put("sid", someone(:remembered("bo"))))
  expect not is_allowed("mal", db => db.people.put("sid", someone(:remembered("mal"))))
  expect not is_allowed("bo", db => db.people.put("rose", someone(:remembered("bo"))))
  expect not is_allowed("olive", db => db.people.put("di", someone(:remembered("olive"))))
}

test "a helper is whoever added someone, and is never replaced" {
  expect is_allowed("bo", db => db.people.put("sid", someone(:offline("bo"))))
  expect not is_allowed("olive", db => db.people.put("sid", someone(:offline("bo"))))
  expect not is_allowed("mal", db => db.people.put("sid", someone(:offline("mal"))))
  (by, id) = (each("bo", "olive"), each("nell", "rose", "di"))
  expect not is_allowed(by, db => db.people.put(id, someone(:offline(by))))
  expect not is_allowed("ann", db => db.people.put("rose", someone(:offline("ann"))))
}

test "only you can change your details, circles and blocks" {
  expect is_allowed("ann", db => db.sharing.put("ann", Private("ann", Sharing {})))
  expect not is_allowed("ann", db => db.sharing.put("ann", Private("bo", Sharing {})))
  owner = each("ann", "olive")
  expect not is_allowed("olive", db => db.sharing.put("ann", Private(owner, Sharing {})))
}

test "a row of sharing stays while its owner is living, since it holds blocks" {
  expect not is_allowed(each("bo", "olive"), db => db.sharing.remove("bo"))
}

test "only their helper changes an offline relative's sharing, which goes only when they do" {
  changed = Private("nell", Sharing { card: Card { phone: "555 0100" } })
  for id in ["ann", "cy", "olive"] {
    expect is_allowed(id, db => db.sharing.put("nell", changed)) == (id == "ann")
    expect not is_allowed(id, db => db.sharing.remove("mia"))
    is_removed = is_allowed(id, db => {
      db.people.remove("mia")
      db.erase_offline_rows("mia")
    })

    expect is_removed == (id != "cy")
  }
}

test "only their helper names an offline relative's address" {
  address = each("", "x@example.com")
  for id in ["ann", "cy", "olive"] {
    expect is_allowed(id, db => db.name_address("mia", address)) == (id == "ann")
  }

  expect not is_allowed("ann", db => db.name_address(each("rose", "bo"), "x@example.com"))
}

test "only the helper records a death, and is then the keeper" {
  (by, keeper) = (each("ann", "cy", "olive"), each("ann", "olive"))
  is_recorded = is_allowed(by, db => {
    db.people.put("nell", someone(:remembered(keeper)))
    db.erase_offline_rows("nell")
  })

  expect is_recorded == (by == "ann" and keeper == "ann")
}

test "an offline relative who dies or is removed leaves no details" {
  broken = broken_by("ann", db => {
    if each(true, false) {
      db.people.remove("mia")
    } else {
      db.people.put("mia", someone(:remembered("ann")))
    }

    if each(true, false) { db.sharing.remove("mia") } else { db.name_address("mia", "") }
  })

  expect broken == "an offline relative who dies or is removed leaves no details"
}

const place_rule = "a place is only taken if its helper and a different organizer agree"

test "a place is only taken if its helper and a different organizer agree" {
  for id in ["olive", "ann", "mal"] {
    expect is_allowed(id, db => db.give_place("mia", "mal", "mal@example.com")) == (id == "olive")
  }

  expect broken_by("olive", db => db.give_place("mia", "mal", "x@example.com")) == place_rule
  expect broken_by("olive", db => db.give_place("nell", "mal", "mal@example.com")) == place_rule
  expect broken_by("olive", db => db.give_place("mia", "olive", "mal@example.com")) == place_rule
  expect broken_by("olive", db => db.people.put("mia", someone(:relative))) == place_rule
  expect broken_by("olive", db => db.places.put("mal", each("mia", "ann"))) == place_rule
}

test "nor by a helper who is an organizer, or while either account is disabled" {
  (by, disabled_id) = each(("ann", "bo"), ("olive", "ann"), ("olive", "mal"))
  var trial = Trial(by, :organizer)
  _ = trial.before.people.update(disabled_id, person => { person.is_disabled = true })
  expect trial.run(db => db.give_place("mia", "mal", "mal@example.com")) == place_rule
}

// The account has no row in `address_holders`, as if it had joined under an earlier release.
test "whoever takes a place signs in with the address that was named" {
  address = each("MAL@example.com", "x@example.com")
  var trial = Trial("olive", :organizer)
  member = members.add_account(edit trial.tx, address, members.no_password(), database)
  trial.before.people.put(member.id, someone(:waiting))
  broken = trial.run(db => db.give_place("mia", member.id, "mal@example.com"))
  expect (broken is none) == (address != "x@example.com")
}

test "a removed account's address is kept for good, since blocks follow it" {
  expect not is_allowed("olive", db => db.people.remove("mal"))
  expect not is_allowed("olive", db => db.withdrawn_addresses.remove("first-di"))
  expect not is_allowed("olive", db => db.withdrawn_addresses.put("first-di", "x@example.com"))
}

test "an address only passes to a new account" {
  expect is_allowed("olive", db => db.add_account("new", "di@example.com", someone(:relative)))
  expect not is_allowed("olive", db => db.address_holders.put("di@example.com", each("bo", "new")))
  expect not is_allowed("olive", db => db.address_holders.remove("di@example.com"))
}

test "once loose keys are added they stay, and only pass to a new account" {
  expect not is_allowed("olive", db => db.loose_addresses.remove("first-di"))
  expect not is_allowed("olive", db => db.loose_holders.put("di@example.com", "bo"))
  expect not is_allowed("olive", db => db.has_loose_keys = false)
}

test "a new account takes over the blocks of its address" {
  address = each("ÉVA@example.com", "éva@example.com", "eva@example.com")
  var trial = Trial("olive", :organizer)
  member = members.add_account(edit trial.tx, "Éva@example.com", members.no_password(), database)
  broken = trial.run(db => db.add_account(member.id, address, someone(:relative)))
  expect (broken is none) == (address != "eva@example.com")
}

test "nobody is invited at an offline relative's address" {
  address = each("mal@example.com", "MAL@example.com", "x@example.com")
  var trial = Trial("olive", :organizer)
  member = password_reset.invite(edit trial.tx, address, members.allowed_by_app(), database)
  broken = trial.run(db => db.add_account(member.id, address, someone(:relative)))
  expect (broken is none) == (address == "x@example.com")
}

test "only an organizer removes a tie, and it's recorded" {
  for id in ["olive", "ann", "bo"] {
    is_removed = is_allowed(id, db => {
      db.ties.remove(tie_from("ann>bo").key())
      record_removal(edit db, "ann>bo", id)
    })

    expect is_removed == (id == "olive")
  }

  expect not is_allowed("olive", db => db.ties.remove(tie_from("ann>bo").key()))
}

test "a removal's record names its organizer, and never changes" {
  expect not is_allowed("olive", db => record_removal(edit db, "ann>bo", "ann"))
  expect not is_allowed("olive", db => record_removal(edit db, "ann>di", "olive"))
  expect not is_allowed("olive", db => db.removals.remove((tie_from("ann=di").key(), "1")))
}

test "an account is the person who has its id, unless it has taken a place" {
  var db = State {}
  db.places.put("mal", "mia")
  expect db.person_of("mal") == "mia" and db.account_of("mia") == "mal"
  expect db.person_of("ann") == "ann" and db.account_of("ann") == "ann"
}

// These two write what was saved while an address's key only had its capitals folded.
pub fn add_account_as_before(edit db: State, id: Str, address: Str) {
  db.people.insert(id, someone(:relative))
  db.address_holders.put(unicode.fold_simple(address), id)
}

pub fn remove_account_as_before(edit db: State, id: Str, address: Str) {
  db.people.remove(id)
  db.withdrawn_addresses.insert(id, unicode.fold_simple(address))
}
