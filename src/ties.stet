// Proposing a tie, answering a proposal, and separating.
import calls { Seen }
import server/backend { Tx, User }
import ../share/naming { Named }
import ./access { Viewer, is_relative, is_rightly_named }
import ./audience_laws { differ_by_separation, is_birthright }
import ./card { Detail }
import ./card_terms { has_same_card, is_shared }
import ./kinship_terms { is_loop_free, is_self_or_ancestor }
import ./living_family { LivingFamilies, has_living_family, is_living_family }
import ./loop_laws
import ./notices
import ./state { State }
import ./tie { Kind, Request, Tie }

// What the other person is to the one who proposes.
pub type Relation = parent | adoptive_parent | child | adopted_child | partner

pub data ShownTie { key key: Text, first: Named, second: Named, kind: Kind }

pub data ShownRequest {
  key key: Text,
  tie: ShownTie,
  proposer: Named,
  asked: Named,
  waiting_for: Text,
  why_held: Text?,
  may_confirm: Bool,
}

// `separable` has the keys of the partnerships that the user may end, and `proposes_for` has
// those in memory or offline for whom they may propose a tie.
pub data MyTies {
  ties: List<ShownTie>,
  separable: List<Text>,
  requests: List<ShownRequest>,
  proposes_for: List<Named>,
}

pub spec fn meant_by(shown: ShownTie) -> Tie {
  Tie { first: shown.first.id, second: shown.second.id, kind: shown.kind }
}

spec fn is_shown_as(db: State, tie: Tie, shown: ShownTie) -> Bool {
  shown.key == tie.key()
    and tie == meant_by(shown)
    and is_rightly_named(db, shown.first)
    and is_rightly_named(db, shown.second)
}

pub fn show(db: State, viewer: Viewer, tie: Tie) -> ShownTie {
  claim succeeds == (db.is_in_family(tie.first) and db.is_in_family(tie.second))
  claim if succeeds { is_shown_as(db, tie, result) }

  ShownTie {
    key: tie.key(),
    first: access.person(db, viewer, tie.first),
    second: access.person(db, viewer, tie.second),
    kind: tie.kind,
  }
}

export query mine(user: User, db: State) -> MyTies {
  viewer = access.viewer_for(db, user)
  (ties, families) = (access.own_ties(db, viewer), LivingFamilies(db, db.people.all().keys()))
  MyTies {
    ties: ties.map(tie => show(db, viewer, tie)),
    separable: ties
      .filter(tie => tie.kind is :partner and access.may_separate(db, viewer, tie))
      .map(tie => tie.key()),
    requests: access.own_requests(db, families, viewer).map(request => ShownRequest {
      key: request.tie.key(),
      tie: show(db, viewer, request.tie),
      proposer: access.person(db, viewer, request.proposer_id),
      asked: access.person(db, viewer, request.asked_id()),
      waiting_for: waiting_for(db, families, viewer, request),
      why_held: why_held(db, families, viewer, request),
      may_confirm: access.may_confirm(db, families, viewer, request),
    }),
    proposes_for: access.everyone(db, viewer)
      .filter(it => not it.has_account() and access.may_propose_for(db, families, viewer, it.id)),
  }
}

// Says who can confirm a request, or else who could take the proposer's place.
fn waiting_for(db: State, families: LivingFamilies, viewer: Viewer, request: Request) -> Text {
  if not access.is_still_agreed(families, request) {
    return "{who_answers(db, families, viewer, request, request.from_id)} to decline it, and propose it again if it's right"
  }

  asked = access.person(db, viewer, request.asked_id())
  if asked.has_account() { return asked.label() }
  "{who_answers(db, families, viewer, request, asked.id)} to answer for {asked.label()}"
}

// That's never the one who made the request.
fn who_answers(
  db: State,
  families: LivingFamilies,
  viewer: Viewer,
  request: Request,
  id: Str,
) -> Text {
  match access.answerers_for(db, families, id, request.proposer_id) {
    :themselves => access.person(db, viewer, id).label()
    :living_family(ids) =>
      ids.map(it => access.person(db, viewer, it).label()).sorted().join(" or ")
    :those_who_speak_for(added_by) => {
      is_own = viewer.is_organizer and request.proposer_id == viewer.id
      organizer: Text = if is_own { "another organizer" } else { "an organizer" }
      if added_by == request.proposer_id { return organizer }
      "{access.person(db, viewer, added_by).label()} or {organizer}"
    }
  }
}

// Says why nobody can confirm a request for now, if that's so.
fn why_held(db: State, families: LivingFamilies, viewer: Viewer, request: Request) -> Text? {
  if access.is_still_agreed(families, request) { return none }
  proposer = access.person(db, viewer, request.proposer_id).label()
  agreed_for = access.person(db, viewer, request.from_id).label()
  reason: Text = if families.of(request.from_id).is_empty() {
    "{agreed_for} has no living family now"
  } else {
    "only {agreed_for}'s living family can"
  }

  "{proposer} can no longer agree for {agreed_for}, since {reason}."
}

// Whether the tie says that `other_id` is that relation of `from_id`.
spec fn says(tie: Tie, from_id: Str, relation: Relation, other_id: Str) -> Bool {
  match relation {
    :parent => tie == Tie { first: other_id, second: from_id, kind: :birth_parent }
    :adoptive_parent => tie == Tie { first: other_id, second: from_id, kind: :adoptive_parent }
    :child => tie == Tie { first: from_id, second: other_id, kind: :birth_parent }
    :adopted_child => tie == Tie { first: from_id, second: other_id, kind: :adoptive_parent }
    :partner => tie == Tie { first: from_id, second: other_id, kind: :partner }
  }
}

fn tie_for(from_id: Str, relation: Relation, other_id: Str) -> Tie {
  kind: Kind = match relation {
    :parent | :child => :birth_parent
    :adoptive_parent | :adopted_child => :adoptive_parent
    :partner => :partner
  }

  if relation is :parent | :adoptive_parent {
    Tie { first: other_id, second: from_id, kind }
  } else {
    Tie { first: from_id, second: other_id, kind }
  }
}

// Whether this tie can be made. Birth and adoption are alike here too.
spec fn is_possible(db: State, tie: Tie) -> Bool {
  db.is_in_family(tie.first)
    and db.is_in_family(tie.second)
    and tie.first != tie.second
    and not (tie.is_parental() and is_self_or_ancestor(db.tie_list(), tie.second, tie.first))
    and (db.ties.row(tie.key()) is none
      or (db.ties.row(tie.key())?.kind == :former_partner and tie.kind is :partner))
}

// This goes by what the viewer may know, so it passes over a former partnership that's hidden from
// them, as it is from living family.
fn check_seems_possible(db: State, viewer: Viewer, tie: Tie) {
  (first, second) = (access.person(db, viewer, tie.first), access.person(db, viewer, tie.second))
  if tie.first == tie.second { fail calls.invalid("A tie takes two different people.") }
  if db.family().has_loop_through(tie) {
    fail calls.invalid(
      "{second.label()} is already an ancestor of {first.label()}, and nobody can be their own ancestor."
    )
  }

  if db.ties.get(tie.key()) is some(existing)
      and (existing.kind is not :former_partner
        or (tie.is_parental() and access.is_party_to(db, viewer, existing))) {
    fail calls.invalid(
      "{first.label()} and {second.label()} already have a tie. If it's wrong, ask an organizer to remove it."
    )
  }
}

// This is for the confirmation, since other ties may have been made since the proposal.
fn check_possible(db: State, viewer: Viewer, tie: Tie) {
  claim succeeds == is_possible(db, tie)

  check_seems_possible(db, viewer, tie)
  if tie.kind is not :partner and db.ties.has(tie.key()) {
    fail calls.invalid("That tie can't be made. If it's right, ask an organizer.")
  }
}

export mutation propose(
  user: User,
  edit db: State,
  edit tx: Tx,
  from_id: Text,
  relation: Relation,
  other_id: Text,
) {
  // The request is for the tie that was meant, the right way round, and doesn't count yet.
  claim if succeeds {
    any key: Text {
      (old db).requests.row(key) is none
        and db.requests.row(key) is some(saved)
        and says(saved.tie, from_id, relation, other_id)
    }
  }

  claim identical(db.ties, (old db).ties)

  viewer = access.viewer_for(db, user)
  if not access.may_propose_for(db, LivingFamilies(db, [from_id]), viewer, from_id) {
    fail calls.forbidden("You can't propose a tie on that person's behalf.")
  }

  tie = tie_for(from_id, relation, other_id)
  check_seems_possible(db, viewer, tie)
  if db.requests.has(tie.key()) {
    fail calls.invalid(
      "There's already a request between them, which has to be answered or withdrawn first."
    )
  }

  // If the proposer is the other person, the answer that's missing is `from_id`'s.
  agreed_for = if other_id == viewer.id { other_id } else { from_id }
  rests_on_family = not access.speaks_for(db, viewer, agreed_for)
  request = Request { tie, from_id: agreed_for, proposer_id: viewer.id, rests_on_family }
  db.requests.insert(tie.key(), request)
  notices.announce(edit db, edit tx, [request])
}

spec fn can_still_agree(db: State, request: Request) -> Bool {
  is_living_family(db, request.from_id, request.proposer_id)
    or (not request.rests_on_family and not has_living_family(db, request.from_id))
}

// `seen` is the tie that was on their screen, so a request that has been swapped for another since
// can't be confirmed unread.
export mutation confirm(user: User, edit db: State, edit tx: Tx, seen: Seen<ShownTie>) {
  spec my_id = (old db).person_of(user.id)

  // Whoever is asked, or is the living family of the one who is, can confirm any tie that's
  // possible while its proposer can still agree for their side. They get the one that they saw.
  claim if is_relative(old db, my_id)
      and (old db).requests.row(seen.value.key) is some(asked)
      and (asked.asked_id() == my_id or is_living_family(old db, asked.asked_id(), my_id))
      and asked.proposer_id != my_id
      and can_still_agree(old db, asked)
      and is_shown_as(old db, asked.tie, seen.value)
      and is_possible(old db, asked.tie) {
    succeeds
  }

  claim if succeeds { db.ties.row(seen.value.key) == meant_by(seen.value) }
  claim if succeeds and is_loop_free((old db).tie_list()) { is_loop_free(db.tie_list()) } by {
    (first, second) = (seen.value.first.id, seen.value.second.id)
    loop_laws.new_parent_makes_no_loop((old db).tie_list(), db.tie_list(), first, second)
  }

  (viewer, key) = (access.viewer_for(db, user), seen.value.key)
  (request, families) = access.own_request(db, viewer, key)
  seen.check_unchanged(show(db, viewer, request.tie))
  if why_held(db, families, viewer, request) is some(reason) { fail calls.forbidden(reason) }
  if not access.may_confirm(db, families, viewer, request) {
    fail calls.forbidden(
      "A tie takes two to agree, and this one is waiting for {waiting_for(db, families, viewer, request)}."
    )
  }

  check_possible(db, viewer, request.tie)
  turns = notices.turns_before_tie(db, tx, families, request.tie)
  db.ties.put(key, request.tie)
  db.requests.remove(key)
  notices.announce_passed(edit db, edit tx, turns)
}

// Declines a request, or withdraws one.
export mutation dismiss(user: User, edit db: State, seen: Seen<ShownTie>) {
  (viewer, key) = (access.viewer_for(db, user), seen.value.key)
  (request, _) = access.own_request(db, viewer, key)
  seen.check_unchanged(show(db, viewer, request.tie))
  db.requests.remove(key)
}

export mutation separate(user: User, edit db: State, edit tx: Tx, seen: Seen<ShownTie>) {
  spec my_id = (old db).person_of(user.id)

  // Either partner can separate alone, from a screen that's up to date.
  claim if is_relative(old db, my_id)
      and (old db).ties.row(seen.value.key) is some(saved)
      and saved.kind is :partner
      and saved.involves(my_id)
      and is_shown_as(old db, saved, seen.value) {
    succeeds
  }

  claim if succeeds { differ_by_separation(old db, db, seen.value.key) }
  claim if succeeds and is_loop_free((old db).tie_list()) { is_loop_free(db.tie_list()) } by {
    loop_laws.same_or_fewer_parents_make_no_loop((old db).tie_list(), db.tie_list())
  }

  // A child, or anyone else but those two, gets just what they got before.
  claim if succeeds {
    every owner: Text, reader: Text {
      if reader != seen.value.first.id and reader != seen.value.second.id {
        has_same_card(old db, db, owner, reader)
      }
    }
  } by {
    audience_laws.separation_leaves_others_alone(old db, db, seen.value.key, owner, reader)
  }

  // Those two keep whatever they had by descent.
  claim if succeeds {
    every owner: Text, reader: Text, detail: Detail {
      if is_birthright(old db, owner, reader, detail) { is_shared(db, owner, reader, detail) }
    }
  } by {
    audience_laws.separation_keeps_birthright(old db, db, seen.value.key, owner, reader, detail)
  }

  (viewer, key) = (access.viewer_for(db, user), seen.value.key)
  tie = access.own_tie(db, viewer, key)
  seen.check_unchanged(show(db, viewer, tie))
  if tie.kind is not :partner { fail calls.invalid("Only partners can separate.") }
  if not access.may_separate(db, viewer, tie) {
    if db.is_offline(tie.first) or db.is_offline(tie.second) {
      fail calls.forbidden("Only a living partner, or their helper, can record a separation.")
    }

    fail calls.forbidden("Only the living partner can record a separation.")
  }

  turns = notices.turns(db, tx)
  db.ties.put(key, Tie { ..tie, kind: :former_partner })
  notices.announce_passed(edit db, edit tx, turns)
}

pub fn drop_requests(edit db: State, is_void: fn(Request) -> Bool) {
  claim every key: Text {
    if (old db).requests.row(key) is some(request) and not is_void(request) {
      db.requests.row(key) == request
    } else {
      db.requests.row(key) is none
    }
  }

  for key in db.requests.all().keys() {
    if db.requests.get(key) is some(request) and is_void(request) { db.requests.remove(key) }
  }
}

// An organizer can agree for someone who has no living family, so these no longer rest on that.
pub fn count_as_organizers(edit db: State, proposer_id: Str) {
  for key in db.requests.all().keys() {
    if db.requests.get(key) is some(request)
        and request.proposer_id == proposer_id
        and request.rests_on_family {
      db.requests.put(key, Request { ..request, rests_on_family: false })
    }
  }
}
