// A relative's own contact details, circles and blocks. Given a `for_id`, each export is about
// those of an offline relative whom they look after instead.
import calls { Edit }
import server/backend { User }
import server/private_rows { Private }
import ../share/naming { Named }
import ./access { Owner, Viewer, is_living, is_relative, is_rightly_named }
import ./audience { Audience, Circle, Group, is_in_group }
import ./card { Card, Detail }
import ./card_access
import ./card_terms { is_blocked_by_helper, sharing_in_force, shared_card, tells_truly }
import ./kinship { Family }
import ./state { Sharing, State }

// `elder` names the person whose descendants it has. `size` leaves out those who are blocked.
pub data ShownCircle { circle: Circle, elder: Text?, size: Int }

// Someone who could be in a circle, and which of the owner's details they get.
pub data Recipient {
  key id: Text,
  person: Named,
  details: List<Detail>,
  is_blocked: Bool,
  is_blocked_by_helper: Bool,
}

pub data MySharing {
  owner: Named,
  card: Card,
  circles: List<ShownCircle>,
  recipients: List<Recipient>,
}

spec fn whose(db: State, user: User, for_id: Text?) -> Text { for_id else db.person_of(user.id) }

// A helper's own blocks hold for those whom they look after too.
fn helpers_blocks(db: State, viewer: Viewer, owner: Owner) -> List<Text> {
  if db.is_offline(owner.id) {
    card_access.sharing_of(db, viewer.as_owner()).audience.blocked
  } else {
    []
  }
}

fn unblocked_among(others: [Named], by_owner: [Text], by_helper: [Text]) -> List<Named> {
  others.filter(person => not by_owner.has(person.id) and not by_helper.has(person.id))
}

// Which of `others` the group has.
fn members_of(group: Group, family: Family, owner_id: Str, others: [Named]) -> List<Named> {
  others.filter(person => group.includes(family, owner_id, person.id))
}

fn recipients_among(
  others: [Named],
  family: Family,
  owner_id: Str,
  audience: Audience,
  by_helper: [Text],
) -> List<Recipient> {
  others.map(person => Recipient {
    id: person.id,
    person,
    details: if by_helper.has(person.id) {
      []
    } else {
      audience.details_for(family, owner_id, person.id)
    },
    is_blocked: audience.blocked.has(person.id),
    is_blocked_by_helper: by_helper.has(person.id),
  })
}

fn elder_of(db: State, viewer: Viewer, group: Group) -> Text? {
  :descendants(id) = group.scope else return none
  if db.is_in_family(id) { access.person(db, viewer, id).label() } else { none }
}

export query mine(user: User, db: State, for_id: Text? = none) -> MySharing {
  spec owner_id = whose(db, user, for_id)
  claim if succeeds { result.card == sharing_in_force(db, owner_id).card }
  claim if succeeds {
    every row in result.recipients {
      row.person.id == row.id
        and is_rightly_named(db, row.person)
        and tells_truly(db, owner_id, row.id, row.details, row.is_blocked)
        and row.is_blocked_by_helper == is_blocked_by_helper(db, owner_id, row.id)
    }
  }

  // Nobody who could be reading is left out of "who sees what".
  claim if succeeds {
    every id: Text {
      if is_relative(db, id) and id != owner_id {
        any row in result.recipients { row.id == id }
      }
    }
  }

  viewer = access.viewer_for(db, user)
  owner = access.owner_for(db, viewer, for_id)
  Sharing { card, audience } = card_access.sharing_of(db, owner)
  (family, others) = (db.family(), access.readers_of(db, viewer, owner.id))
  by_helper = helpers_blocks(db, viewer, owner)
  unblocked = unblocked_among(others, audience.blocked, by_helper)
  MySharing {
    owner: access.person(db, viewer, owner.id),
    card,
    circles: audience.circles.map(circle => ShownCircle {
      circle,
      elder: elder_of(db, viewer, circle.group),
      size: members_of(circle.group, family, owner.id, unblocked).size,
    }),
    recipients: recipients_among(others, family, owner.id, audience, by_helper),
  }
}

// Whom the owner would reach by adding this circle.
export query preview(user: User, db: State, group: Group, for_id: Text? = none) -> List<Named> {
  spec owner_id = whose(db, user, for_id)
  claim if succeeds {
    every id: Text {
      (any named in result { named.id == id })
        == (is_relative(db, id)
          and id != owner_id
          and not blocks(db, owner_id).has(id)
          and not is_blocked_by_helper(db, owner_id, id)
          and is_in_group(db.tie_list(), owner_id, group, id))
    }
  }

  viewer = access.viewer_for(db, user)
  owner = access.owner_for(db, viewer, for_id)
  (others, by_helper) = (access.readers_of(db, viewer, owner.id), helpers_blocks(db, viewer, owner))
  unblocked = unblocked_among(others, card_access.sharing_of(db, owner).audience.blocked, by_helper)
  members_of(group, db.family(), owner.id, unblocked)
}

pub data AdvanceBlock { owner: Named, is_blocked: Bool }

// "Who sees what" leaves out an offline relative, so their page says which of those whom the user
// looks after have blocked them.
export query advance_blocks(user: User, db: State, id: Text) -> List<AdvanceBlock> {
  viewer = access.viewer_for(db, user)
  if not db.is_offline(id) { return [] }
  access.people_looked_after(db, viewer).filter(person => person.id != id).map(person => {
    sharing = card_access.sharing_of(db, access.owner_for(db, viewer, person.id))
    AdvanceBlock { owner: person, is_blocked: sharing.audience.blocked.has(id) }
  })
}

spec fn blocks(db: State, id: Str) -> [Text] { sharing_in_force(db, id).audience.blocked }

spec fn is_given(circles: [Circle], group: Group, detail: Detail) -> Bool {
  any circle in circles { circle.group == group and circle.details.has(detail) }
}

// Whether that person has chosen to give this group this detail.
spec fn gives(db: State, id: Str, group: Group, detail: Detail) -> Bool {
  is_given(sharing_in_force(db, id).audience.circles, group, detail)
}

// Every mutation but `set_blocked` has to save through here, so none can lose a block.
fn save(edit db: State, owner: Owner, take sharing: Sharing) {
  proved require sharing.audience.blocked == blocks(db, owner.id)
  claim every group: Group, detail: Detail {
    gives(db, owner.id, group, detail) == is_given(sharing.audience.circles, group, detail)
  }

  db.sharing.put(owner.id, Private(owner.id, sharing))
}

export mutation update_card(
  user: User,
  edit db: State,
  change: Edit<Card>,
  for_id: Text? = none,
) -> Card {
  spec owner_id = whose(old db, user, for_id)
  claim if succeeds {
    sharing_in_force(db, owner_id) == Sharing { ..sharing_in_force(old db, owner_id), card: result }
  }

  owner = access.owner_for(db, access.viewer_for(db, user), for_id)
  saved = card_access.sharing_of(db, owner)
  card = change.over(saved.card)
  save(edit db, owner, Sharing { ..saved, card })
  card
}

export mutation add_circle(user: User, edit db: State, circle: Circle, for_id: Text? = none) {
  spec owner_id = whose(old db, user, for_id)
  claim if succeeds {
    every group: Group, detail: Detail {
      gives(db, owner_id, group, detail)
        == (gives(old db, owner_id, group, detail)
          or (group == circle.group and circle.details.has(detail)))
    }
  }

  viewer = access.viewer_for(db, user)
  owner = access.owner_for(db, viewer, for_id)
  if circle.group.scope is :descendants(id) { _ = access.person(db, viewer, id) }
  if circle.details.is_empty() { fail calls.invalid("Choose at least one detail to share.") }
  var sharing = card_access.sharing_of(db, owner)
  if sharing.audience.circles.any(other => other.group == circle.group) {
    fail calls.invalid("You already have that circle. You can change what it sees in your list.")
  }

  details = Detail.all.filter(detail => circle.details.has(detail))
  sharing.audience.circles.push(Circle { group: circle.group, details })
  save(edit db, owner, sharing)
}

fn set_in(edit details: List<Detail>, detail: Detail, is_shared: Bool) {
  claim every other: Detail {
    details.has(other) == if other == detail { is_shared } else { (old details).has(other) }
  }

  details.retain(other => other != detail)
  if is_shared { details.push(detail) }
}

fn set_in_circles(edit circles: List<Circle>, group: Group, detail: Detail, is_shared: Bool) {
  claim every other: Group, any_detail: Detail {
    is_given(circles, other, any_detail)
      == if other == group and any_detail == detail {
        is_shared and (old circles).any(circle => circle.group == group)
      } else {
        is_given(old circles, other, any_detail)
      }
  }

  for edit circle in circles {
    if circle.group == group { set_in(edit circle.details, detail, is_shared) }
  }
}

// This changes one detail, so a screen that's out of date can't bring back another.
export mutation set_detail(
  user: User,
  edit db: State,
  group: Group,
  detail: Detail,
  is_shared: Bool,
  for_id: Text? = none,
) {
  spec owner_id = whose(old db, user, for_id)
  claim if succeeds { gives(db, owner_id, group, detail) == is_shared }
  claim every other: Group, any_detail: Detail {
    (other == group and any_detail == detail)
      or gives(db, owner_id, other, any_detail) == gives(old db, owner_id, other, any_detail)
  }

  owner = access.owner_for(db, access.viewer_for(db, user), for_id)
  var sharing = card_access.sharing_of(db, owner)
  if not sharing.audience.circles.any(circle => circle.group == group) {
    fail calls.not_found("You've removed that circle.")
  }

  prove every other: Group, any_detail: Detail {
    gives(db, owner_id, other, any_detail) == is_given(sharing.audience.circles, other, any_detail)
  }

  set_in_circles(edit sharing.audience.circles, group, detail, is_shared)
  save(edit db, owner, sharing)
}

export mutation remove_circle(user: User, edit db: State, group: Group, for_id: Text? = none) {
  spec owner_id = whose(old db, user, for_id)
  claim if succeeds {
    every other: Group, detail: Detail {
      gives(db, owner_id, other, detail)
        == (other != group and gives(old db, owner_id, other, detail))
    }
  }

  owner = access.owner_for(db, access.viewer_for(db, user), for_id)
  var sharing = card_access.sharing_of(db, owner)
  sharing.audience.circles.retain(circle => circle.group != group)
  save(edit db, owner, sharing)
}

export mutation set_blocked(
  user: User,
  edit db: State,
  id: Text,
  is_blocked: Bool,
  for_id: Text? = none,
) {
  spec owner_id = whose(old db, user, for_id)

  // Any relative can block or unblock any other, even one who is offline.
  claim succeeds
    == (is_relative(old db, (old db).person_of(user.id))
      and (for_id is none or (old db).helper_of(owner_id) == (old db).person_of(user.id))
      and is_living(old db, id)
      and id != owner_id)
  claim if succeeds {
    every other: Text {
      blocks(db, owner_id).has(other)
        == if other == id { is_blocked } else { blocks(old db, owner_id).has(other) }
    }
  }

  claim sharing_in_force(db, owner_id).card == sharing_in_force(old db, owner_id).card
  claim sharing_in_force(db, owner_id).audience.circles
    == sharing_in_force(old db, owner_id).audience.circles

  // Whoever has just been blocked gets nothing.
  claim if succeeds and is_blocked { shared_card(db, owner_id, id) == Card {} }

  viewer = access.viewer_for(db, user)
  owner = access.owner_for(db, viewer, for_id)
  if access.person(db, viewer, id).is_remembered or id == owner.id {
    fail calls.invalid("You can only block another living relative.")
  }

  var sharing = card_access.sharing_of(db, owner)
  sharing.audience.blocked.retain(other => other != id)
  if is_blocked { sharing.audience.blocked.push(id) }

  // These have all been passed on already, so they're read back as they're saved.
  spec blocked = sharing.audience.blocked
  prove every other in blocked { db.successor_of(other) == other }
  db.sharing.put(owner.id, Private(owner.id, sharing))
  prove blocks(db, owner_id) == blocked
}
