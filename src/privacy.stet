// Proves that no query tells a relative more of someone's details, circles and blocks than the card
// that they're given. Nothing calls this code. Add a function for each new query.
import server/backend { User }
import server/private_rows { Private }
import ./account
import ./audience { Group }
import ./card_terms { care_of_marks, has_same_card, sharing_in_force, shared_card }
import ./corrections
import ./diagram { Span }
import ./directory
import ./people
import ./places
import ./sharing
import ./state { Sharing, State }
import ./ties

// Any change at all to one person's details, circles and blocks.
pub data Change { owner_id: Text, row: Private<Sharing> }

type Outcome<T, E> = replied(T) | refused(E)

fn outcome<T, E>(ask: fn() -> T fails E) -> Outcome<T, E> {
  :replied(ask() catch refusal { return :refused(refusal) })
}

// Whether the reader's card of this person is the same in both, as is that of anyone they look
// after.
spec fn has_same_cards(before: State, after: State, owner_id: Str, reader_id: Str) -> Bool {
  has_same_card(before, after, owner_id, reader_id) and every id: Text {
    if before.helper_of(id) == owner_id { has_same_card(before, after, id, reader_id) }
  }
}

// If the change is someone else's, and leaves those cards as they were for the user, then it leaves
// the reply or the refusal as it was too.
fn is_hidden<T: Owned, E: Owned>(
  edit db: State,
  user: User,
  change: Change,
  ask: fn(State) -> T fails E,
) -> ProofOnly<Bool> {
  // Everyone else's choices read back as they did.
  claim every id: Text {
    if id != change.owner_id {
      identical(sharing_in_force(db, id), sharing_in_force(old db, id))
    }
  }

  if change.owner_id == db.person_of(user.id) { return proof_only(true) }
  spec earlier = db
  before = outcome(() => ask(db))
  db.sharing.put(change.owner_id, change.row)
  after = outcome(() => ask(db))
  proof_only(
    not has_same_cards(earlier, db, change.owner_id, db.person_of(user.id))
      or identical(before, after)
  )
}

pub fn account_me(edit db: State, user: User, change: Change) -> ProofOnly<Bool> fails nothing {
  claim result

  is_hidden(edit db, user, change, it => account.me(user, it))
}

pub fn has_organizer(edit db: State, user: User, change: Change) -> ProofOnly<Bool> fails nothing {
  claim result

  is_hidden(edit db, user, change, it => account.has_organizer(user, it))
}

pub fn all_ties(edit db: State, user: User, change: Change) -> ProofOnly<Bool> fails nothing {
  claim result

  is_hidden(edit db, user, change, it => corrections.all_ties(user, it))
}

pub fn removals(edit db: State, user: User, change: Change) -> ProofOnly<Bool> fails nothing {
  claim result

  is_hidden(edit db, user, change, it => corrections.removals(user, it))
}

pub fn diagram_around(
  edit db: State,
  user: User,
  change: Change,
  center_id: Text?,
  span: Span,
) -> ProofOnly<Bool> fails nothing {
  claim result

  is_hidden(edit db, user, change, it => diagram.around(user, it, center_id, span))
}

pub fn directory_list(edit db: State, user: User, change: Change) -> ProofOnly<Bool> fails nothing {
  claim result

  is_kept = is_hidden(edit db, user, change, it => directory.list(user, it))

  // The other entries' cards don't change either.
  spec reader_id = db.person_of(user.id)
  prove if has_same_cards(old db, db, change.owner_id, reader_id) {
    every id: Text {
      shared_card(db, id, reader_id) == shared_card(old db, id, reader_id)
    }
  }

  prove if has_same_cards(old db, db, change.owner_id, reader_id) {
    every id: Text {
      identical(care_of_marks(db, id, reader_id), care_of_marks(old db, id, reader_id))
    }
  }

  is_kept
}

pub fn directory_one(edit db: State, user: User, change: Change, id: Text) -> ProofOnly<Bool>
    fails nothing {
  claim result

  is_kept = is_hidden(edit db, user, change, it => directory.one(user, it, id))

  // That person's card doesn't change, whoever they are.
  prove if has_same_cards(old db, db, change.owner_id, db.person_of(user.id)) {
    has_same_card(old db, db, id, db.person_of(user.id))
  }

  is_kept
}

pub fn progress(edit db: State, user: User, change: Change) -> ProofOnly<Bool> fails nothing {
  claim result

  is_hidden(edit db, user, change, it => directory.progress(user, it))
}

pub fn everyone(edit db: State, user: User, change: Change) -> ProofOnly<Bool> fails nothing {
  claim result

  is_hidden(edit db, user, change, it => people.everyone(user, it))
}

pub fn spoken_for(edit db: State, user: User, change: Change) -> ProofOnly<Bool> fails nothing {
  claim result

  is_hidden(edit db, user, change, it => people.spoken_for(user, it))
}

pub fn named_address(edit db: State, user: User, change: Change, id: Text) -> ProofOnly<Bool>
    fails nothing {
  claim result

  is_hidden(edit db, user, change, it => places.named_address(user, it, id))
}

// The queries that a helper keeps someone's sharing by are let off for that person, and nobody
// else.
fn is_by_helper(db: State, user: User, change: Change) -> Bool {
  db.helper_of(change.owner_id) == db.person_of(user.id)
}

pub fn my_sharing(edit db: State, user: User, change: Change, for_id: Text?) -> ProofOnly<Bool>
    fails nothing {
  claim result

  if is_by_helper(db, user, change) { return proof_only(true) }
  is_hidden(edit db, user, change, it => sharing.mine(user, it, for_id))
}

pub fn preview(
  edit db: State,
  user: User,
  change: Change,
  group: Group,
  for_id: Text?,
) -> ProofOnly<Bool> fails nothing {
  claim result

  if is_by_helper(db, user, change) { return proof_only(true) }
  is_hidden(edit db, user, change, it => sharing.preview(user, it, group, for_id))
}

pub fn advance_blocks(edit db: State, user: User, change: Change, id: Text) -> ProofOnly<Bool>
    fails nothing {
  claim result

  if is_by_helper(db, user, change) { return proof_only(true) }
  is_hidden(edit db, user, change, it => sharing.advance_blocks(user, it, id))
}

pub fn my_ties(edit db: State, user: User, change: Change) -> ProofOnly<Bool> fails nothing {
  claim result

  is_hidden(edit db, user, change, it => ties.mine(user, it))
}
