// What it means for a reader to get someone's details. These definitions never run, and
// card_access.stet is proved to agree with them.
import server/private_rows
import ./audience { may_see }
import ./card { Card, Detail }
import ./state { Sharing, State }

// ## What someone has chosen

// Just what's in their row, where a block may name an account that has gone.
pub spec fn sharing_as_saved(db: State, id: Str) -> Sharing {
  if db.sharing.row(id) is some(stored) and stored.read(private_rows.read_as(id)) is some(saved) {
    saved
  } else {
    Sharing {}
  }
}

// The same, with each such block passed on to whoever has that address now. Cards go by this one.
pub spec fn sharing_in_force(db: State, id: Str) -> Sharing {
  if db.sharing.row(id) is some(stored) and stored.read(private_rows.read_as(id)) is some(saved) {
    db.with_blocks_passed_on(saved)
  } else {
    Sharing {}
  }
}

// The two differ only in whom their blocks name.
pub proof fn passes_blocks_on(db: State, id: Str) {
  claim sharing_in_force(db, id).card == sharing_as_saved(db, id).card
  claim sharing_in_force(db, id).audience.circles == sharing_as_saved(db, id).audience.circles
  claim every blocked_id in sharing_as_saved(db, id).audience.blocked {
    sharing_in_force(db, id).audience.blocked.has(db.successor_of(blocked_id))
  }
}

// ## What a reader gets

pub spec fn is_blocked_by_helper(db: State, owner_id: Str, reader_id: Str) -> Bool {
  db.helper_of(owner_id) is some(helper_id)
    and sharing_in_force(db, helper_id).audience.blocked.has(reader_id)
}

pub spec fn has_disabled_helper(db: State, id: Str) -> Bool {
  db.helper_of(id) is some(helper_id) and db.people.row(helper_id)?.is_disabled != false
}

pub spec fn is_shared(db: State, owner_id: Str, reader_id: Str, detail: Detail) -> Bool {
  db.people.row(owner_id)?.is_disabled == false
    and not has_disabled_helper(db, owner_id)
    and not is_blocked_by_helper(db, owner_id, reader_id)
    and may_see(db.tie_list(), owner_id, sharing_in_force(db, owner_id).audience, reader_id, detail)
}

// A care-of detail is still the helper's, so it reaches others only by the helper's own circles.
pub spec fn may_get_care_of(db: State, helper_id: Str, reader_id: Str, detail: Detail) -> Bool {
  helper_id == reader_id
    or may_see(
      db.tie_list(),
      helper_id,
      sharing_in_force(db, helper_id).audience,
      reader_id,
      detail,
    )
}

// Whether the reader gets the helper's detail in place of a blank one.
pub spec fn is_care_of(db: State, owner_id: Str, reader_id: Str, detail: Detail) -> Bool {
  db.helper_of(owner_id) is some(helper_id)
    and is_shared(db, owner_id, reader_id, detail)
    and sharing_in_force(db, owner_id).card.get(detail).is_blank()
    and not sharing_in_force(db, helper_id).card.get(detail).is_blank()
    and may_get_care_of(db, helper_id, reader_id, detail)
}

// The card from which the reader gets this detail. It's a blank one if they get none.
spec fn source_of(db: State, owner_id: Str, reader_id: Str, detail: Detail) -> Card {
  if not is_shared(db, owner_id, reader_id, detail) { return Card {} }
  own = sharing_in_force(db, owner_id).card
  helper_id = db.helper_of(owner_id) else return own
  if is_care_of(db, owner_id, reader_id, detail) { return sharing_in_force(db, helper_id).card }
  if own.get(detail).is_blank() { Card {} } else { own }
}

// All that a reader may have of someone's details. This and the next are `opaque`, so that the
// prover compares whole cards before it looks inside one. Otherwise `privacy.directory_one` takes a
// long search.
pub spec fn shared_card(db: State, owner_id: Str, reader_id: Str) -> Card {
  opaque
  Card {
    email: source_of(db, owner_id, reader_id, :email).email,
    phone: source_of(db, owner_id, reader_id, :phone).phone,
    address: source_of(db, owner_id, reader_id, :address).address,
  }
}

// Which of those are marked as their helper's.
pub spec fn care_of_marks(db: State, owner_id: Str, reader_id: Str) -> [Detail] {
  opaque
  Detail.all.filter(detail => is_care_of(db, owner_id, reader_id, detail))
}

// Whether the reader's card of this person is the same in both, with the same marks.
pub spec fn has_same_card(one: State, other: State, owner_id: Str, reader_id: Str) -> Bool {
  shared_card(one, owner_id, reader_id) == shared_card(other, owner_id, reader_id)
    and identical(
      care_of_marks(one, owner_id, reader_id),
      care_of_marks(other, owner_id, reader_id),
    )
}

// Whether this is a true account, for an owner, of what a reader gets and whether they're blocked.
pub spec fn tells_truly(
  db: State,
  owner_id: Str,
  reader_id: Str,
  details: [Detail],
  is_blocked: Bool,
) -> Bool {
  audience = sharing_in_force(db, owner_id).audience
  is_blocked == audience.blocked.has(reader_id) and every detail: Detail {
    details.has(detail)
      == (not db.is_offline(reader_id)
        and not is_blocked_by_helper(db, owner_id, reader_id)
        and may_see(db.tie_list(), owner_id, audience, reader_id, detail))
  }
}
