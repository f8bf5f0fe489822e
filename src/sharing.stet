// A relative's own contact details, circles and blocks.
import calls { Edit }
import server/backend { User }
import server/private_rows { Private }
import ./access {
  Viewer, is_living, is_relative, is_rightly_named, saved_sharing, shared_card, tells_truly,
}
import ./audience { Circle, Group, is_in_group }
import ./card { Card, Detail }
import ./kinship { Family }
import ./person { Named }
import ./state { Sharing, State }

// `elder` names the person whose descendants it has. `size` leaves out those who are blocked.
pub data ShownCircle { circle: Circle, elder: Text?, size: Int }

// Someone who could be in a circle, and which of the user's details they get.
pub data Recipient { key id: Text, person: Named, details: List<Detail>, is_blocked: Bool }

pub data MySharing { card: Card, circles: List<ShownCircle>, recipients: List<Recipient> }

// Which of `others` the group has, leaving out those who are blocked.
fn members_of(
  group: Group,
  family: Family,
  owner_id: Str,
  others: [Named],
  blocked: [Text],
) -> List<Named> {
  others.filter(
    person => not blocked.has(person.id) and group.includes(family, owner_id, person.id)
  )
}

fn elder_of(db: State, viewer: Viewer, group: Group) -> Text? {
  :descendants(id) = group.scope else return none
  if db.is_in_family(id) { access.person(db, viewer, id).label() } else { none }
}

export query mine(user: User, db: State) -> MySharing {
  claim if succeeds { result.card == saved_sharing(db, user.id).card }
  claim if succeeds {
    every row in result.recipients {
      row.person.id == row.id
        and is_rightly_named(db, row.person)
        and tells_truly(db, user.id, row.id, row.details, row.is_blocked)
    }
  }

  // Nobody who could be reading is left out of "who sees what".
  claim if succeeds {
    every id: Text {
      if is_relative(db, id) and id != user.id {
        any row in result.recipients { row.id == id }
      }
    }
  }

  viewer = access.viewer_for(db, user)
  Sharing { card, audience } = access.own_sharing(db, viewer)
  (family, others) = (db.family(), access.readers_of(db, viewer, viewer.id))
  MySharing {
    card,
    circles: audience.circles.map(circle => ShownCircle {
      circle,
      elder: elder_of(db, viewer, circle.group),
      size: members_of(circle.group, family, viewer.id, others, audience.blocked).size,
    }),
    recipients: others.map(person => Recipient {
      id: person.id,
      person,
      details: audience.details_for(family, viewer.id, person.id),
      is_blocked: audience.blocked.has(person.id),
    }),
  }
}

// Whom the user would reach by adding this circle.
export query preview(user: User, db: State, group: Group) -> List<Named> {
  claim if succeeds {
    every id: Text {
      (any named in result { named.id == id })
        == (is_relative(db, id)
          and id != user.id
          and not blocks(db, user.id).has(id)
          and is_in_group(db.tie_list(), user.id, group, id))
    }
  }

  viewer = access.viewer_for(db, user)
  blocked = access.own_sharing(db, viewer).audience.blocked
  members_of(group, db.family(), viewer.id, access.readers_of(db, viewer, viewer.id), blocked)
}

spec fn blocks(db: State, id: Str) -> [Text] { saved_sharing(db, id).audience.blocked }

// Whether that person has chosen to give this group this detail.
spec fn gives(db: State, id: Str, group: Group, detail: Detail) -> Bool {
  any circle in saved_sharing(db, id).audience.circles {
    circle.group == group and circle.details.has(detail)
  }
}

// Every mutation but `set_blocked` has to save through here, so none can lose a block.
fn save(edit db: State, viewer: Viewer, take sharing: Sharing) {
  proved require sharing.audience.blocked == blocks(db, viewer.id)

  db.sharing.put(viewer.id, Private(viewer.id, sharing))
}

export mutation update_card(user: User, edit db: State, change: Edit<Card>) -> Card {
  claim if succeeds {
    saved_sharing(db, user.id) == Sharing { ..saved_sharing(old db, user.id), card: result }
  }

  viewer = access.viewer_for(db, user)
  saved = access.own_sharing(db, viewer)
  card = change.over(saved.card)
  save(edit db, viewer, Sharing { ..saved, card })
  card
}

export mutation add_circle(user: User, edit db: State, circle: Circle) {
  claim if succeeds {
    every group: Group, detail: Detail {
      gives(db, user.id, group, detail)
        == (gives(old db, user.id, group, detail)
          or (group == circle.group and circle.details.has(detail)))
    }
  }

  viewer = access.viewer_for(db, user)
  if circle.group.scope is :descendants(id) { _ = access.person(db, viewer, id) }
  if circle.details.is_empty() { fail calls.invalid("Choose at least one detail to share.") }
  var sharing = access.own_sharing(db, viewer)
  if sharing.audience.circles.any(other => other.group == circle.group) {
    fail calls.invalid("You already have that circle. You can change what it sees in your list.")
  }

  details = Detail.all.filter(detail => circle.details.has(detail))
  sharing.audience.circles.push(Circle { group: circle.group, details })
  save(edit db, viewer, sharing)
}

fn set_in(edit details: List<Detail>, detail: Detail, is_shared: Bool) {
  claim every other: Detail {
    details.has(other) == if other == detail { is_shared } else { (old details).has(other) }
  }

  details.retain(other => other != detail)
  if is_shared { details.push(detail) }
}

// This changes one detail, so a screen that's out of date can't bring back another.
export mutation set_detail(
  user: User,
  edit db: State,
  group: Group,
  detail: Detail,
  is_shared: Bool,
) {
  claim if succeeds { gives(db, user.id, group, detail) == is_shared }
  claim every other: Group, any_detail: Detail {
    (other == group and any_detail == detail)
      or gives(db, user.id, other, any_detail) == gives(old db, user.id, other, any_detail)
  }

  viewer = access.viewer_for(db, user)
  var sharing = access.own_sharing(db, viewer)
  if not sharing.audience.circles.any(circle => circle.group == group) {
    fail calls.not_found("You've removed that circle.")
  }

  for edit circle in sharing.audience.circles {
    if circle.group == group { set_in(edit circle.details, detail, is_shared) }
  }

  save(edit db, viewer, sharing)
}

export mutation remove_circle(user: User, edit db: State, group: Group) {
  claim if succeeds {
    every other: Group, detail: Detail {
      gives(db, user.id, other, detail)
        == (other != group and gives(old db, user.id, other, detail))
    }
  }

  viewer = access.viewer_for(db, user)
  var sharing = access.own_sharing(db, viewer)
  sharing.audience.circles.retain(circle => circle.group != group)
  save(edit db, viewer, sharing)
}

export mutation set_blocked(user: User, edit db: State, id: Text, is_blocked: Bool) {
  // Any relative can block or unblock any other, even one who is offline.
  claim succeeds == (is_relative(old db, user.id) and is_living(old db, id) and id != user.id)
  claim if succeeds {
    every other: Text {
      blocks(db, user.id).has(other)
        == if other == id { is_blocked } else { blocks(old db, user.id).has(other) }
    }
  }

  claim saved_sharing(db, user.id).card == saved_sharing(old db, user.id).card
  claim saved_sharing(db, user.id).audience.circles
    == saved_sharing(old db, user.id).audience.circles

  // Whoever has just been blocked gets nothing.
  claim if succeeds and is_blocked { shared_card(db, user.id, id) == Card {} }

  viewer = access.viewer_for(db, user)
  if access.person(db, viewer, id).is_remembered or id == viewer.id {
    fail calls.invalid("You can only block another living relative.")
  }

  var sharing = access.own_sharing(db, viewer)
  sharing.audience.blocked.retain(other => other != id)
  if is_blocked { sharing.audience.blocked.push(id) }

  // These have all been passed on already, so they're read back as they're saved.
  spec blocked = sharing.audience.blocked
  prove every other in blocked { db.successor_of(other) == other }
  db.sharing.put(viewer.id, Private(viewer.id, sharing))
  prove blocks(db, user.id) == blocked
}
