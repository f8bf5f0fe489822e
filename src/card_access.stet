// Reads someone's details, circles and blocks, and works out the card that a reader gets. No other
// code can look inside those rows, and main.stet lists the functions here that may.
import server/private_rows { Private }
import ../share/naming { Named }
import ./access { Owner, Viewer }
import ./audience { Audience, may_see }
import ./card { Card, Detail }
import ./card_terms {
  care_of_marks, may_get_care_of, sharing_in_force, shared_card, sharing_as_saved,
}
import ./kinship { Family }
import ./state { Sharing, State }

// ## A row, for whoever keeps it

fn read_sharing(db: State, id: Str) -> Sharing {
  claim result == sharing_in_force(db, id)

  stored = db.sharing.get(id) else return Sharing {}
  saved = stored.read(private_rows.read_as(id)) else return Sharing {}
  db.with_blocks_passed_on(saved)
}

pub fn sharing_of(db: State, owner: Owner) -> Sharing {
  claim result == sharing_in_force(db, owner.id)

  read_sharing(db, owner.id)
}

// For someone who is about to get that account. Their circles go, and so does any block of the
// account itself, which they could never lift. This gives nothing out.
pub fn hand_over_sharing(edit db: State, id: Str, account_id: Str) {
  claim db.sharing.differs_only_at((old db).sharing, id)
  claim sharing_as_saved(db, id).card == sharing_in_force(old db, id).card
  claim sharing_as_saved(db, id).audience.circles.is_empty()
  claim every other: Text {
    sharing_as_saved(db, id).audience.blocked.has(other)
      == (other != account_id and sharing_in_force(old db, id).audience.blocked.has(other))
  }

  if not db.sharing.has(id) { return }
  Sharing { card, audience } = read_sharing(db, id)
  blocked = audience.blocked.filter(other => other != account_id)
  db.sharing.put(id, Private(id, Sharing { card, audience: Audience { blocked } }))
}

// ## A card, for a reader

// For each of some helpers, the details that a reader may get care of them. One may look after
// many, so it's worked out once for each. Only this module can look inside.
pub type CareOfCards { by_helper: Map<Text, Card> }

spec fn are_care_of_cards(db: State, reader_id: Str, by_helper: Map<Text, Card>) -> Bool {
  every id, card in by_helper {
    own = sharing_in_force(db, id).card
    card == Card {
      email: if may_get_care_of(db, id, reader_id, :email) { own.email } else { "" },
      phone: if may_get_care_of(db, id, reader_id, :phone) { own.phone } else { "" },
      address: if may_get_care_of(db, id, reader_id, :address) { own.address } else { "" },
    }
  }
}

// It has the helpers of these people.
pub fn care_of_cards(db: State, viewer: Viewer, family: Family, people: [Named]) -> CareOfCards {
  proved require family.ties == db.tie_list()
  claim succeeds and are_care_of_cards(db, viewer.id, result.by_helper)

  var by_helper = Map<Text, Card>()
  for named in people {
    invariant are_care_of_cards(db, viewer.id, by_helper)

    id = named.helper?.id else continue
    if by_helper.has(id) { continue }
    Sharing { card, audience } = read_sharing(db, id)
    by_helper[id] = if id == viewer.id {
      card
    } else {
      audience.card_for(family, id, card, viewer.id)
    }
  }

  CareOfCards { by_helper }
}

// `care_of` says which of the card's details are their helper's.
pub data ShownCard { card: Card = Card {}, care_of: List<Detail> = [] }

// Someone's details, with only what they share with the viewer. Being an organizer doesn't help.
pub fn card_of(
  db: State,
  viewer: Viewer,
  family: Family,
  helpers: CareOfCards,
  owner_id: Str,
) -> ShownCard {
  proved require family.ties == db.tie_list()
    and are_care_of_cards(db, viewer.id, helpers.by_helper)
  claim result.card == shared_card(db, owner_id, viewer.id)
  claim result.care_of == care_of_marks(db, owner_id, viewer.id)

  // A child's card never gives her mother's address to someone whom either of them has blocked.
  claim every blocker_id: Text {
    if (blocker_id == owner_id or db.helper_of(owner_id) == blocker_id)
        and sharing_in_force(db, blocker_id).audience.blocked.has(viewer.id) {
      result == ShownCard {}
    }
  }

  // What has been entered for someone is never replaced, and nothing else passes for theirs.
  claim every detail: Detail {
    (entered, shown) = (sharing_in_force(db, owner_id).card.get(detail), result.card.get(detail))
    if result.care_of.has(detail) { entered.is_blank() } else { shown == entered or shown == "" }
  }

  // A marked detail is the helper's as it is now, and never leaves the helper's own circles.
  claim every detail in result.care_of {
    db.helper_of(owner_id) is some(id)
      and result.card.get(detail) == sharing_in_force(db, id).card.get(detail)
      and not result.card.get(detail).is_blank()
      and (id == viewer.id
        or may_see(db.tie_list(), id, sharing_in_force(db, id).audience, viewer.id, detail))
  }

  if db.people.get(owner_id)?.is_disabled != false { return ShownCard {} }
  saved = read_sharing(db, owner_id)
  helper_id = db.helper_of(owner_id)
    else return ShownCard { card: saved.audience.card_for(family, owner_id, saved.card, viewer.id) }

  if db.people.get(helper_id)?.is_disabled != false { return ShownCard {} }
  if read_sharing(db, helper_id).audience.blocked.has(viewer.id) { return ShownCard {} }
  helpers_card = helpers.by_helper.get(helper_id) else panic("nobody asked about that person")
  filled = saved.card.with_blanks_from(helpers_card)
  card = saved.audience.card_for(family, owner_id, filled, viewer.id)
  care_of = Detail.all.filter(it => saved.card.get(it).is_blank() and not card.get(it).is_empty())
  ShownCard { card, care_of }
}
