// Each relative's personal directory.
import server/backend { User }
import ../share/naming { Named }
import ./access { Viewer, is_living, is_relative, is_rightly_named }
import ./audience { Group, Reach }
import ./card { Card, Detail }
import ./card_access { ShownCard }
import ./card_terms { care_of_marks, shared_card, tells_truly }
import ./kinship { Family }
import ./relations { Step }
import ./state { State }

// The directory's sections, nearest first.
pub type Closeness = close_family | first_cousins | wider_family | unconnected

// `card` has only what that person shares with the user. `care_of` says which of its details are
// their helper's.
pub data Entry {
  key id: Text,
  person: Named,
  relation: Text,
  closeness: Closeness,
  card: Card,
  care_of: List<Detail>,
}

// What the user has still to do before their own entry is of use to others.
pub data Progress { has_tie: Bool, has_details: Bool, has_circle: Bool }

pub data ShownHop { step: Step, person: Named }

// `chain` leads from the user to that person, and `they_see` is what they get of the user's card.
pub data Relative { entry: Entry, chain: List<ShownHop>, they_see: List<Detail>, is_blocked: Bool }

fn is_within(family: Family, viewer: Viewer, id: Str, reach: Reach) -> Bool {
  Group { scope: :kin(reach), with_partners: true }.includes(family, viewer.id, id)
}

fn closeness_of(family: Family, viewer: Viewer, id: Str, is_connected: Bool) -> Closeness {
  if is_within(family, viewer, id, :close_family) { return :close_family }
  if is_within(family, viewer, id, :first_cousins) { return :first_cousins }
  if is_connected { :wider_family } else { :unconnected }
}

pub fn relation_to(family: Family, viewer: Viewer, id: Str, is_connected: Bool) -> Text {
  if id == viewer.id { return "you" }
  relations.name_for(family, viewer.id, id)
    else if is_connected { "extended family" } else { "not connected yet" }
}

// Whether the entry has one person's name, beside just what that same person shares with the
// reader.
spec fn is_right_for(db: State, reader_id: Str, entry: Entry) -> Bool {
  entry.person.id == entry.id
    and is_rightly_named(db, entry.person)
    and entry.card == shared_card(db, entry.id, reader_id)
    and entry.care_of == care_of_marks(db, entry.id, reader_id)
}

spec fn has_cards_on(db: State, reader_id: Str, blanks: [Entry], entries: [Entry]) -> Bool {
  entries.size == blanks.size and every i in 0..blanks.size {
    identical(entries[i], Entry {
      ..blanks[i],
      card: shared_card(db, blanks[i].id, reader_id),
      care_of: care_of_marks(db, blanks[i].id, reader_id),
    })
  }
}

// Its card is left blank. This isn't given the State, so it can't tell what anyone shares.
fn entry_for(viewer: Viewer, family: Family, person: Named, is_connected: Bool) -> Entry {
  Entry {
    id: person.id,
    person,
    relation: relation_to(family, viewer, person.id, is_connected),
    closeness: closeness_of(family, viewer, person.id, is_connected),
    card: Card {},
    care_of: [],
  }
}

fn with_card(entry: Entry, shown: ShownCard) -> Entry {
  Entry { ..entry, card: shown.card, care_of: shown.care_of }
}

fn entries_for(viewer: Viewer, family: Family, others: [Named]) -> List<Entry> {
  chains = relations.chains_from(family, viewer.id)
  others.map(person => entry_for(viewer, family, person, chains.has(person.id)))
}

// The other living relatives, in the order of their names.
export query list(user: User, db: State) -> List<Entry> {
  claim succeeds == is_relative(db, db.person_of(user.id))
  claim if succeeds {
    every entry in result { is_right_for(db, db.person_of(user.id), entry) }
  }

  claim if succeeds {
    every id: Text {
      (any entry in result { entry.id == id })
        == (is_living(db, id) and id != db.person_of(user.id))
    }
  }

  // Only the cards depend on what anyone shares. privacy.stet rests on this.
  claim if succeeds and access.viewer_for(db, user) returns asker {
    has_cards_on(
      db,
      db.person_of(user.id),
      entries_for(asker, db.family(), access.living_others(db, asker)),
      result,
    )
  }

  (viewer, family) = (access.viewer_for(db, user), db.family())
  others = access.living_others(db, viewer)
  (entries, helpers) =
    (entries_for(viewer, family, others), card_access.care_of_cards(db, viewer, family, others))
  entries.map(entry => with_card(entry, card_access.card_of(db, viewer, family, helpers, entry.id)))
}

export query one(user: User, db: State, id: Text) -> Relative {
  claim if succeeds { is_relative(db, db.person_of(user.id)) }
  claim if succeeds {
    result.entry.id == id and is_right_for(db, db.person_of(user.id), result.entry)
  }

  claim if succeeds {
    tells_truly(db, db.person_of(user.id), id, result.they_see, result.is_blocked)
  }

  (viewer, family) = (access.viewer_for(db, user), db.family())
  person = access.person(db, viewer, id)
  chains = relations.chains_from(family, viewer.id)
  audience = card_access.sharing_of(db, viewer.as_owner()).audience
  entry = entry_for(viewer, family, person, chains.has(id))
  helpers = card_access.care_of_cards(db, viewer, family, [copy person])
  Relative {
    entry: with_card(entry, card_access.card_of(db, viewer, family, helpers, id)),
    chain: (chains.get(id) else []).map(hop => ShownHop {
      step: hop.step,
      person: access.person(db, viewer, hop.id),
    }),
    they_see: if db.is_offline(id) { [] } else { audience.details_for(family, viewer.id, id) },
    is_blocked: audience.blocked.has(id),
  }
}

export query progress(user: User, db: State) -> Progress {
  viewer = access.viewer_for(db, user)
  sharing = card_access.sharing_of(db, viewer.as_owner())
  Progress {
    has_tie: access.own_ties(db, viewer).any(tie => tie.involves(viewer.id)),
    has_details: sharing.card != Card {},
    has_circle: not sharing.audience.circles.is_empty(),
  }
}
