// The rules for proposing a tie, agreeing to it and separating.
part of state

fn tie_rules(before: State, after: State, caller: Caller, edit tx: saved_state.Tx) {
  kept_requests = tx.keeps_rule(
    "nobody proposes a tie in another's name",
    may_change_requests(before, after, caller),
  )
  proved require kept_requests

  kept_family = tx.keeps_rule(
    "nobody is tied to someone with no account unless their living family agrees",
    ties_have_family_consent(before, after, caller),
  )
  proved require kept_family

  kept_agreement = tx.keeps_rule(
    "a tie counts only after both people agree",
    ties_are_agreed(before, after, caller),
  )
  proved require kept_agreement

  kept_partners = tx.keeps_rule(
    "a living person's partnership is only changed by a partner or their helper",
    may_change_partnerships(before, after, caller),
  )
  proved require kept_partners

  kept_use = tx.keeps_rule(
    "a request is used up by the tie that it makes",
    requests_are_used_up(before, after),
  )
  proved require kept_use

  kept_kind = tx.keeps_rule(
    "a tie only changes between partners and former partners",
    ties_keep_their_kind(before, after),
  )
  proved require kept_kind
}

fn may_change_requests(before: State, after: State, caller: Caller) -> Bool {
  after.requests.all_changes(before.requests, (_, old_request, new_request) => {
    may_change_request(before, caller, old_request, new_request)
  })
}

fn may_change_request(db: State, caller: Caller, before: Request?, after: Request?) -> Bool {
  match (before, after) {
    (none, none) => true
    (none, some(request)) => request.proposer_id == caller.id
      and request.tie.involves(request.from_id)
      and request.rests_on_family != speaks_for(db, caller, request.from_id)
      and has_proposers_word(db, request)

    // That's for when its proposer is promoted.
    (some(was), some(now)) => caller.is_organizer
      and now == Request { ..was, rests_on_family: false }
    (some(removed), none) => caller.is_organizer
      or removed.proposer_id == caller.id
      or speaks_for_either(db, caller, removed.tie)
      or living_family_of(db, removed.tie.first).has(caller.id)
      or living_family_of(db, removed.tie.second).has(caller.id)
  }
}

fn speaks_for_either(db: State, caller: Caller, tie: Tie) -> Bool {
  speaks_for(db, caller, tie.first) or speaks_for(db, caller, tie.second)
}

// Whether the proposer's word counts for their side today.
fn has_proposers_word(db: State, request: Request) -> Bool {
  family = living_family_of(db, request.from_id)
  family.has(request.proposer_id) or (family.is_empty() and not request.rests_on_family)
}

fn ties_have_family_consent(before: State, after: State, caller: Caller) -> Bool {
  after.ties.all_changes(before.ties, (key, _, new_tie) => {
    tie = new_tie else return true
    tie.kind is :former_partner
      or (has_family_consent(before, caller, key, tie.first)
        and has_family_consent(before, caller, key, tie.second))
  })
}

// If this person has living family, then one of them proposed the tie, or is confirming it.
fn has_family_consent(db: State, caller: Caller, key: Str, id: Str) -> Bool {
  family = living_family_of(db, id)
  family.is_empty()
    or family.has(caller.id)
    or (db.requests.get(key) is some(request) and family.has(request.proposer_id))
}

fn ties_are_agreed(before: State, after: State, caller: Caller) -> Bool {
  after.ties.all_changes(before.ties, (key, old_tie, new_tie) => {
    tie = new_tie else return true
    is_agreed(before, caller, key, tie) or is_ended_for_a_partner(before, caller, old_tie, tie)
  })
}

// Someone else asked for exactly this tie on behalf of one of its people, and their word still
// counts. The caller's counts for the other.
fn is_agreed(db: State, caller: Caller, key: Str, tie: Tie) -> Bool {
  request = db.requests.get(key) else return false
  other_id = if request.from_id == tie.first { tie.second } else { tie.first }
  family = living_family_of(db, other_id)
  request.tie == tie
    and request.proposer_id != caller.id
    and has_proposers_word(db, request)
    and (family.has(caller.id)
      or (family.all(id => id == request.proposer_id) and speaks_for(db, caller, other_id)))
}

// Either partner can take their agreement back.
fn is_ended_for_a_partner(db: State, caller: Caller, before: Tie?, after: Tie) -> Bool {
  before == Tie { ..after, kind: :partner }
    and after.kind is :former_partner
    and speaks_for_either(db, caller, after)
}

fn may_change_partnerships(before: State, after: State, caller: Caller) -> Bool {
  after.ties.all_changes(before.ties, (_, old_tie, new_tie) => {
    (some(was), some(now)) = (old_tie, new_tie) else return true
    was.kind is not :partner or now == was or is_own_or_of_the_dead(before, caller, was)
  })
}

// Whether the caller is one of its two people or the helper of one, or both of them have died.
fn is_own_or_of_the_dead(db: State, caller: Caller, tie: Tie) -> Bool {
  tie.involves(caller.id)
    or db.helper_of(tie.first) == caller.id
    or db.helper_of(tie.second) == caller.id
    or (db.is_remembered(tie.first) and db.is_remembered(tie.second))
}

// Otherwise one old request could bring back a tie that has been ended or removed.
fn requests_are_used_up(before: State, after: State) -> Bool {
  after.ties.all_changes(before.ties, (key, _, new_tie) => {
    new_tie is none or new_tie?.kind == :former_partner or not after.requests.has(key)
  })
}

// Otherwise a parent's tie could go with no organizer, and no record.
fn ties_keep_their_kind(before: State, after: State) -> Bool {
  after.ties.all_changes(before.ties, (_, old_tie, new_tie) => {
    (some(was), some(now)) = (old_tie, new_tie) else return true
    not was.is_parental() and not now.is_parental()
  })
}
