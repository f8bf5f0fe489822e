// What the family diagram shows.
import server/backend { User }
import ../share/naming { Named }
import ./access { is_rightly_named }
import ./audience { Group, Reach }
import ./card { Detail }
import ./card_access
import ./card_terms { tells_truly }
import ./directory
import ./kinship { Family }
import ./relations
import ./state { State }

// How far the diagram goes from the person whom it's around.
pub type Span = close | cousins | whole

// `sees` is what they get of the user's details.
pub data Member { person: Named, relation: Text, sees: List<Detail>, is_blocked: Bool }

// Its ends are positions among the members. Unless they're partners, `from` is the parent and `to`
// is the child. It doesn't say whether that's by birth or by adoption.
pub data Link { from: Size, to: Size, is_partner: Bool }

// `left_out` counts the rest of the family.
pub data Diagram { center: Named, members: List<Member>, links: List<Link>, left_out: Int }

fn is_in_span(family: Family, center_id: Str, span: Span, id: Str) -> Bool {
  reach: Reach = match span {
    :close => :close_family
    :cousins => :first_cousins
    :whole => return true
  }

  Group { scope: :kin(reach), with_partners: true }.includes(family, center_id, id)
}

fn links_among(family: Family, people: [Named]) -> List<Link> {
  var positions = Map<Text, Size>()
  for position, person in people { positions[person.id] = position }
  family.ties.filter(tie => tie.kind is not :former_partner).filter_map(tie => {
    (from, to) = (try positions.get(tie.first), try positions.get(tie.second))
    some(Link { from, to, is_partner: not tie.is_parental() })
  })
}

// With no `center_id`, it's around the user.
export query around(user: User, db: State, center_id: Text?, span: Span) -> Diagram {
  claim if succeeds {
    every member in result.members {
      is_rightly_named(db, member.person)
        and (member.person.is_remembered
          or tells_truly(
            db,
            db.person_of(user.id),
            member.person.id,
            member.sees,
            member.is_blocked,
          ))
    }
  }

  (viewer, family) = (access.viewer_for(db, user), db.family())
  center = access.person(db, viewer, center_id else viewer.id)
  (around_center, around_viewer) =
    (relations.chains_from(family, center.id), relations.chains_from(family, viewer.id))
  everyone = access.everyone(db, viewer)
  shown = everyone.filter(
    person => around_center.has(person.id) and is_in_span(family, center.id, span, person.id)
  )
  audience = card_access.sharing_of(db, viewer.as_owner()).audience
  Diagram {
    center,
    members: shown.map(person => Member {
      person,
      relation: directory.relation_to(family, viewer, person.id, around_viewer.has(person.id)),
      sees: if not person.has_account() {
        []
      } else {
        audience.details_for(family, viewer.id, person.id)
      },
      is_blocked: audience.blocked.has(person.id),
    }),
    links: links_among(family, shown),
    left_out: everyone.size - shown.size,
  }
}
