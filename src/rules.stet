// What makes a change to one row legitimate. `State.rules` asks these of every change, whichever
// mutation made it. A row is none before it's added, and after it's removed.
import ./living_family { living_family_of }
import ./person { Person }
import ./state { State }
import ./tie { Request, Tie }

pub data Caller { id: Text, account_id: Text, is_organizer: Bool }

// Whether the caller is this person, or else their keeper, their helper or an organizer if they
// have no account.
fn speaks_for(db: State, caller: Caller, id: Str) -> Bool {
  if db.people.get(caller.id)?.standing != :relative { return false }
  if db.people.get(id)?.standing is some(:remembered(keeper_id) | :offline(keeper_id)) {
    return keeper_id == caller.id or caller.is_organizer
  }

  id == caller.id
}

pub fn may_change_person(
  db: State,
  caller: Caller,
  id: Str,
  before: Person?,
  after: Person?,
) -> Bool {
  if before is some(old_row)
      and after is some(new_row)
      and old_row.is_disabled != new_row.is_disabled
      and not caller.is_organizer {
    return false
  }

  match (before?.standing, after?.standing) {
    (none, some(:waiting)) => id == caller.account_id
    (none, some(:remembered(keeper_id) | :offline(keeper_id))) =>
      keeper_id == caller.id and speaks_for(db, caller, caller.id)
    (none | some(:waiting | :offline(_)), some(:relative)) => caller.is_organizer
    (some(:remembered(_) | :offline(_)), none) => speaks_for(db, caller, id)
    (some(:offline(helper_id)), some(:remembered(keeper_id))) =>
      helper_id == caller.id and keeper_id == caller.id
    (_, none) => caller.is_organizer

    // No other change of standing is allowed, or an organizer could come to speak for the living.
    (was, now) => was == now and (caller.is_organizer or speaks_for(db, caller, id))
  }
}

// Whether this was an offline relative, who has died or been removed.
pub fn ends_offline_life(before: State, after: State, id: Str) -> Bool {
  before.is_offline(id) and (after.is_remembered(id) or not after.people.has(id))
}

pub fn gets_account(before: State, after: State, id: Str) -> Bool {
  before.is_offline(id) and after.people.get(id)?.standing == :relative
}

// Whether this is someone who has just been added, or has just got an account.
pub fn is_new_account(before: State, after: State, holder: Text?) -> Bool {
  id = holder else return false
  (after.people.has(id) and not before.people.has(id)) or gets_account(before, after, id)
}

// The caller is an organizer other than the helper, the account is waiting, and neither it nor the
// helper is disabled.
pub fn may_give_place(db: State, caller: Caller, id: Str, account_id: Str) -> Bool {
  (some(helper_id), some(newcomer)) =
    (db.helper_of(id), db.people.get(account_id)) else return false
  caller.is_organizer
    and caller.id != helper_id
    and db.people.get(helper_id)?.is_disabled == false
    and newcomer.standing is :waiting
    and not newcomer.is_disabled
}

// Others go by a name as they agree to ties, choose circles and block, so renaming someone would
// hand all of that to a different person.
pub fn keeps_or_owns_name(
  db: State,
  caller: Caller,
  id: Str,
  before: Person?,
  after: Person?,
) -> Bool {
  (some(was), some(now)) = (before, after) else return true
  if was.profile == now.profile { return true }
  speaks_for(db, caller, id) and (not db.is_offline(id) or db.helper_of(id) == caller.id)
}

fn speaks_for_either(db: State, caller: Caller, tie: Tie) -> Bool {
  speaks_for(db, caller, tie.first) or speaks_for(db, caller, tie.second)
}

pub fn may_change_request(db: State, caller: Caller, before: Request?, after: Request?) -> Bool {
  match (before, after) {
    (none, none) => true
    (none, some(request)) => request.proposer_id == caller.id
      and request.tie.involves(request.from_id)
      and request.rests_on_family != speaks_for(db, caller, request.from_id)
      and has_proposers_word(db, request)

    // That's for when its proposer is promoted.
    (some(was), some(now)) => caller.is_organizer
      and now == Request { ..was, rests_on_family: false }
    (some(removed), none) => caller.is_organizer
      or removed.proposer_id == caller.id
      or speaks_for_either(db, caller, removed.tie)
      or living_family_of(db, removed.tie.first).has(caller.id)
      or living_family_of(db, removed.tie.second).has(caller.id)
  }
}

// Whether the proposer's word counts for their side today.
fn has_proposers_word(db: State, request: Request) -> Bool {
  family = living_family_of(db, request.from_id)
  family.has(request.proposer_id) or (family.is_empty() and not request.rests_on_family)
}

// Someone else asked for exactly this tie on behalf of one of its people, and their word still
// counts. The caller's counts for the other.
pub fn is_agreed(db: State, caller: Caller, key: Str, tie: Tie) -> Bool {
  request = db.requests.get(key) else return false
  other_id = if request.from_id == tie.first { tie.second } else { tie.first }
  family = living_family_of(db, other_id)
  request.tie == tie
    and request.proposer_id != caller.id
    and has_proposers_word(db, request)
    and (family.has(caller.id)
      or (family.all(id => id == request.proposer_id) and speaks_for(db, caller, other_id)))
}

// If this person has living family, then one of them proposed the tie, or is confirming it.
pub fn has_family_consent(db: State, caller: Caller, key: Str, id: Str) -> Bool {
  family = living_family_of(db, id)
  family.is_empty()
    or family.has(caller.id)
    or (db.requests.get(key) is some(request) and family.has(request.proposer_id))
}

// Either partner can take their agreement back.
pub fn is_separation(db: State, caller: Caller, before: Tie?, after: Tie) -> Bool {
  before == Tie { ..after, kind: :partner }
    and after.kind is :former_partner
    and speaks_for_either(db, caller, after)
}

// Whether the caller is one of its two people or the helper of one, or both of them have died.
pub fn is_own_or_of_the_dead(db: State, caller: Caller, tie: Tie) -> Bool {
  tie.involves(caller.id)
    or db.helper_of(tie.first) == caller.id
    or db.helper_of(tie.second) == caller.id
    or (db.is_remembered(tie.first) and db.is_remembered(tie.second))
}
