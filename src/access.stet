// Who may see and do what. Queries and mutations get a Viewer from here before anything else.
// Which details a Viewer gets is up to card_access.stet.
import calls
import text_search
import server/backend { User }
import ../share/naming { Helper, Named }
import ./living_family { LivingFamilies }
import ./person { Person }
import ./roles { Role }
import ./state { State }
import ./tie { Removal, Request, Tie }

// A caller who has been let in. Only this module can make one, so a query can't ask as someone
// else.
pub check Viewer { pub readonly id: Text, pub readonly is_organizer: Bool }

// Whether this is someone who has an account, and has been let in.
pub spec fn is_relative(db: State, id: Str) -> Bool { db.people.row(id)?.standing == :relative }

// Whether this is such a relative, or an offline one.
pub spec fn is_living(db: State, id: Str) -> Bool { is_relative(db, id) or db.is_offline(id) }

pub fn viewer_for(db: State, user: User) -> Viewer {
  claim succeeds == is_relative(db, db.person_of(user.id))
  claim if succeeds {
    result.id == db.person_of(user.id)
      and result.is_organizer == (user.role >= Role.organizer.rank())
  }

  id = db.person_of(user.id)
  if db.people.get(id)?.standing != :relative {
    fail calls.forbidden("You've joined. Now an organizer has to let you in.")
  }

  Viewer { id, is_organizer: roles.is_organizer(user.role) }
}

pub fn check_is_organizer(viewer: Viewer) {
  if not viewer.is_organizer { fail calls.forbidden("Only an organizer can do that.") }
}

// ## People
// Every relative may see everyone who has been let in.

// Whether this is someone in the family, under their own name and caption.
pub spec fn is_rightly_named(db: State, named: Named) -> Bool {
  db.people.row(named.id) is some(saved)
    and saved.standing is not :waiting
    and named.name == saved.profile.name
    and named.caption == saved.profile.caption
    and named.is_remembered == (saved.standing is :remembered(_))
    and if saved.standing is :offline(id) {
      is_helper(db, named.helper, id)
    } else {
      named.helper is none
    }
}

spec fn is_helper(db: State, shown: Helper?, id: Str) -> Bool {
  db.people.row(id) is some(saved)
    and shown
      == Helper { id, label: naming.with_caption(saved.profile.name, saved.profile.caption) }
}

fn helper_in(db: State, saved: Person) -> Helper? {
  :offline(id) = saved.standing else return none
  profile = db.people.get(id)?.profile else panic("an account that has been used is never removed")
  Helper { id, label: naming.with_caption(profile.name, profile.caption) }
}

pub fn person(db: State, _viewer: Viewer, id: Str) -> Named {
  claim succeeds == db.is_in_family(id)
  claim if succeeds { result.id == id and is_rightly_named(db, result) }

  if db.people.get(id) is some(found) and found.standing is not :waiting {
    return Named {
      id,
      name: found.profile.name,
      caption: found.profile.caption,
      is_remembered: found.standing is :remembered(_),
      helper: helper_in(db, found),
    }
  }

  fail calls.not_found("That person isn't in the family.")
}

// In the order of their names.
pub fn everyone(db: State, viewer: Viewer) -> List<Named> {
  claim succeeds and every named in result { is_rightly_named(db, named) }
  claim succeeds and every id: Text {
    if db.is_in_family(id) {
      any named in result { named.id == id }
    }
  }

  ids = db.people.all().keys().filter(id => db.is_in_family(id))
  ids.map(id => person(db, viewer, id)).sorted_by(named => text_search.fold(named.name))
}

pub fn living_others(db: State, viewer: Viewer) -> List<Named> {
  claim succeeds and every named in result { is_rightly_named(db, named) }
  claim succeeds and every id: Text {
    (any named in result { named.id == id }) == (is_living(db, id) and id != viewer.id)
  }

  everyone(db, viewer).filter(named => named.id != viewer.id and not named.is_remembered)
}

// Those who could read this person's details. An offline relative reads nothing.
pub fn readers_of(db: State, viewer: Viewer, owner_id: Str) -> List<Named> {
  claim succeeds and every named in result { is_rightly_named(db, named) }
  claim succeeds and every id: Text {
    (any named in result { named.id == id }) == (is_relative(db, id) and id != owner_id)
  }

  everyone(db, viewer).filter(named => named.id != owner_id and named.has_account())
}

// Only organizers know who is waiting.
pub fn newcomer_count(db: State, viewer: Viewer) -> Int {
  if not viewer.is_organizer { return 0 }
  db.people.all().values().count(it => it.standing is :waiting and not it.is_disabled)
}

// Whether the viewer may see this person's ties' kinds and removals. They also
// agree to that person's ties, unless there's living family to do so.
pub fn speaks_for(db: State, viewer: Viewer, id: Str) -> Bool {
  // Nobody, not even an organizer, speaks for someone else who has an account.
  claim if is_relative(db, id) { result == (id == viewer.id) }

  match db.people.get(id)?.standing {
    some(:relative) => id == viewer.id
    some(:remembered(added_by) | :offline(added_by)) => added_by == viewer.id or viewer.is_organizer
    some(:waiting) | none => false
  }
}

pub fn person_to_edit(db: State, viewer: Viewer, id: Str) -> Person {
  if db.people.get(id) is some(found) and speaks_for(db, viewer, id) { return found }
  fail calls.forbidden("You don't speak for that person.")
}

pub fn looks_after(db: State, viewer: Viewer, id: Str) -> Bool { db.helper_of(id) == viewer.id }

pub fn people_looked_after(db: State, viewer: Viewer) -> List<Named> {
  everyone(db, viewer).filter(named => looks_after(db, viewer, named.id))
}

pub fn check_looks_after(db: State, viewer: Viewer, id: Str) {
  if not looks_after(db, viewer, id) { fail calls.forbidden("You don't look after that person.") }
}

pub fn named_address(db: State, viewer: Viewer, id: Str) -> Text {
  claim succeeds == (db.helper_of(id) == viewer.id)

  check_looks_after(db, viewer, id)
  db.named_address(id)
}

// Why this organizer can't let anyone in as that helper's offline relative, if that's so.
pub fn why_not_give_place(db: State, viewer: Viewer, helper: Helper) -> Text? {
  if helper.id == viewer.id {
    return Text("You're their helper, so that takes another organizer.")
  }

  if db.people.get(helper.id)?.is_disabled != false {
    return Text("Their helper has been disabled.")
  }

  none
}

pub fn person_to_rename(db: State, viewer: Viewer, id: Str) -> Person {
  if db.is_offline(id) { check_looks_after(db, viewer, id) }
  person_to_edit(db, viewer, id)
}

// ## Ties and requests

pub fn is_party_to(db: State, viewer: Viewer, tie: Tie) -> Bool {
  speaks_for(db, viewer, tie.first) or speaks_for(db, viewer, tie.second)
}

pub fn own_ties(db: State, viewer: Viewer) -> List<Tie> {
  db.ties.all().values().filter(tie => is_party_to(db, viewer, tie))
}

pub fn own_tie(db: State, viewer: Viewer, key: Str) -> Tie {
  if db.ties.get(key) is some(tie) and is_party_to(db, viewer, tie) { return tie }
  fail calls.not_found("You have no such tie. It may have been removed.")
}

// Nobody does this for a partner who is in memory, unless the other one is too. Only their helper
// does it for one who is offline.
pub fn may_separate(db: State, viewer: Viewer, tie: Tie) -> Bool {
  if db.is_remembered(tie.first) and db.is_remembered(tie.second) {
    return is_party_to(db, viewer, tie)
  }

  tie.involves(viewer.id)
    or looks_after(db, viewer, tie.first)
    or looks_after(db, viewer, tie.second)
}

pub fn may_propose_for(db: State, families: LivingFamilies, viewer: Viewer, id: Str) -> Bool {
  family = families.of(id)
  if family.is_empty() { speaks_for(db, viewer, id) } else { family.has(viewer.id) }
}

// Whoever may see a request may also decline or withdraw it.
pub fn may_see_request(
  db: State,
  families: LivingFamilies,
  viewer: Viewer,
  request: Request,
) -> Bool {
  request.proposer_id == viewer.id
    or is_party_to(db, viewer, request.tie)
    or families.of(request.tie.first).has(viewer.id)
    or families.of(request.tie.second).has(viewer.id)
}

pub fn own_requests(db: State, families: LivingFamilies, viewer: Viewer) -> List<Request> {
  db.requests.all().values().filter(request => may_see_request(db, families, viewer, request))
}

// Someone else's request is refused in the same words as one that doesn't exist.
pub fn own_request(db: State, viewer: Viewer, key: Str) -> (Request, LivingFamilies) {
  if db.requests.get(key) is some(request) {
    if not request.tie.involves(request.from_id) {
      panic("a request is from one of its two people")
    }

    families = LivingFamilies(db, [request.tie.first, request.tie.second])
    if may_see_request(db, families, viewer, request) { return (request, families) }
  }

  fail calls.not_found("That request has been answered or withdrawn.")
}

// Whether the proposer could still agree for their side. If not, the request waits.
pub fn is_still_agreed(families: LivingFamilies, request: Request) -> Bool {
  family = families.of(request.from_id)
  if family.is_empty() { not request.rests_on_family } else { family.has(request.proposer_id) }
}

// Those who speak for someone are the organizers, and the keeper or helper who added them.
pub type Answerers = themselves | living_family(List<Text>) | those_who_speak_for(added_by: Text)

// Who answers for this person, in a request that `proposer_id` made.
pub fn answerers_for(db: State, families: LivingFamilies, id: Str, proposer_id: Str) -> Answerers {
  claim (result is :themselves) != db.is_answered_for(id)
  claim if result is :living_family(ids) {
    every other: Text {
      ids.has(other) == (other != proposer_id and families.of(id).has(other))
    }
  }

  claim if result is :those_who_speak_for(_) {
    every other: Text { other == proposer_id or not families.of(id).has(other) }
  }

  some(:remembered(added_by) | :offline(added_by)) =
    db.people.get(id)?.standing else return :themselves
  others = families.of(id).filter(other => other != proposer_id)
  if others.is_empty() { :those_who_speak_for(added_by) } else { :living_family(others) }
}

pub fn may_confirm(db: State, families: LivingFamilies, viewer: Viewer, request: Request) -> Bool {
  if request.proposer_id == viewer.id or not is_still_agreed(families, request) { return false }
  match answerers_for(db, families, request.asked_id(), request.proposer_id) {
    :living_family(ids) => ids.has(viewer.id)
    :themselves | :those_who_speak_for(_) => speaks_for(db, viewer, request.asked_id())
  }
}

// Only organizers may see every tie's kind, or remove one.
pub fn all_ties(db: State, viewer: Viewer) -> List<Tie> {
  check_is_organizer(viewer)
  db.ties.all().values()
}

// Newest first.
pub fn removals(db: State, viewer: Viewer) -> List<Removal> {
  all = db.removals.all().values()
  all
    .filter(removal => viewer.is_organizer or is_party_to(db, viewer, removal.tie))
    .sorted_by(removal => removal.at)
    .reversed()
}

// ## Contact details, circles and blocks

// Someone whose details, circles and blocks the caller keeps. Only this module can make one.
pub check Owner { pub readonly id: Text }

pub fn Viewer.as_owner(self) -> Owner {
  claim result.id == @id

  Owner { id: @id }
}

// That's the viewer, unless `for_id` names an offline relative whom they look after.
pub fn owner_for(db: State, viewer: Viewer, for_id: Text?) -> Owner {
  claim succeeds == (if for_id is some(id) { db.helper_of(id) == viewer.id } else { true })
  claim if succeeds { result.id == (for_id else viewer.id) }

  if for_id is some(id) { check_looks_after(db, viewer, id) }
  Owner { id: for_id else viewer.id }
}
