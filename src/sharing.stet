// A relative's own contact details, circles and blocks.
import calls { Edit }
import server/backend { User }
import server/private_rows { Private }
import ./access { Viewer }
import ./audience { Circle, Group }
import ./card { Card, Detail }
import ./person { Named }
import ./state { Sharing, State }

// `elder` names the person whose descendants it has. `size` leaves out those who are blocked.
pub data ShownCircle { circle: Circle, elder: Text?, size: Int }

// Someone who could be in a circle, and which of the user's details they get.
pub data Recipient { key id: Text, person: Named, details: List<Detail>, is_blocked: Bool }

pub data MySharing { card: Card, circles: List<ShownCircle>, recipients: List<Recipient> }

fn members_of(db: State, viewer: Viewer, group: Group) -> List<Named> {
  (family, blocked) = (db.family(), access.own_sharing(db, viewer).audience.blocked)
  access.living_others(db, viewer).filter(person => {
    not blocked.has(person.id) and group.includes(family, viewer.id, person.id)
  })
}

fn elder_of(db: State, viewer: Viewer, group: Group) -> Text? {
  :descendants(id) = group.scope else return none
  if db.is_in_family(id) { access.person(db, viewer, id).name } else { none }
}

export query mine(user: User, db: State) -> MySharing {
  viewer = access.viewer_for(db, user)
  Sharing { card, audience } = access.own_sharing(db, viewer)
  family = db.family()
  MySharing {
    card,
    circles: audience.circles.map(circle => ShownCircle {
      circle,
      elder: elder_of(db, viewer, circle.group),
      size: members_of(db, viewer, circle.group).size,
    }),
    recipients: access.living_others(db, viewer).map(person => Recipient {
      id: person.id,
      person,
      details: audience.details_for(family, viewer.id, person.id),
      is_blocked: audience.blocked.has(person.id),
    }),
  }
}

// Whom the user would reach by adding this circle.
export query preview(user: User, db: State, group: Group) -> List<Named> {
  members_of(db, access.viewer_for(db, user), group)
}

fn save(edit db: State, viewer: Viewer, take sharing: Sharing) {
  db.sharing.put(viewer.id, Private(viewer.id, sharing))
}

export mutation update_card(user: User, edit db: State, change: Edit<Card>) -> Card {
  viewer = access.viewer_for(db, user)
  saved = access.own_sharing(db, viewer)
  card = change.over(saved.card)
  save(edit db, viewer, Sharing { ..saved, card })
  card
}

export mutation add_circle(user: User, edit db: State, circle: Circle) {
  viewer = access.viewer_for(db, user)
  if circle.group.scope is :descendants(id) { _ = access.person(db, viewer, id) }
  if circle.details.is_empty() { fail calls.invalid("Choose at least one detail to share.") }
  var sharing = access.own_sharing(db, viewer)
  if sharing.audience.circles.any(other => other.group == circle.group) {
    fail calls.invalid("You already have that circle. You can change what it sees in your list.")
  }

  details = Detail.all.filter(detail => circle.details.has(detail))
  sharing.audience.circles.push(Circle { group: circle.group, details })
  save(edit db, viewer, sharing)
}

// This changes one detail, so a screen that's out of date can't bring back another.
export mutation set_detail(
  user: User,
  edit db: State,
  group: Group,
  detail: Detail,
  is_shared: Bool,
) {
  viewer = access.viewer_for(db, user)
  var sharing = access.own_sharing(db, viewer)
  at = sharing.audience.circles.find_where(circle => circle.group == group)
    else fail calls.not_found("You've removed that circle.")
  edit details = sharing.audience.circles[at].details
  details.retain(other => other != detail)
  if is_shared { details.push(detail) }
  save(edit db, viewer, sharing)
}

export mutation remove_circle(user: User, edit db: State, group: Group) {
  viewer = access.viewer_for(db, user)
  var sharing = access.own_sharing(db, viewer)
  sharing.audience.circles.retain(circle => circle.group != group)
  save(edit db, viewer, sharing)
}

export mutation set_blocked(user: User, edit db: State, id: Text, is_blocked: Bool) {
  viewer = access.viewer_for(db, user)
  if access.person(db, viewer, id).is_remembered or id == viewer.id {
    fail calls.invalid("You can only block another relative who has an account.")
  }

  var sharing = access.own_sharing(db, viewer)
  sharing.audience.blocked.retain(other => other != id)
  if is_blocked { sharing.audience.blocked.push(id) }
  save(edit db, viewer, sharing)
}
