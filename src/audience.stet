// Whom a relative shares their details with, and what each viewer gets as a result.
import ./card { Card, Detail }
import ./kinship { Family }
import ./kinship_terms { are_partners, is_in_line, is_self_or_ancestor }
import ./tie { Tie }

// A reach is so many generations up from you, and then as many down.
pub table Reach  | generations: Size {
  close_family   | 1
  first_cousins  | 2
  second_cousins | 3
}

pub type Scope = kin(Reach) | descendants(Text) | everyone

pub data Group { scope: Scope, with_partners: Bool }

pub data Circle { group: Group, details: List<Detail> }

pub data Audience { circles: List<Circle> = [], blocked: List<Text> = [] }

// ## What the circles mean

// Whether someone is in a scope by descent alone. No partner's tie has a part in this.
pub spec fn is_born_into(ties: [Tie], owner: Str, scope: Scope, person: Str) -> Bool {
  match scope {
    :everyone => true
    :descendants(elder) => is_self_or_ancestor(ties, elder, person)
    :kin(reach) => any elder: Text {
      is_in_line(ties, elder, owner, reach.generations)
        and is_in_line(ties, elder, person, reach.generations)
    }
  }
}

pub spec fn is_in_group(ties: [Tie], owner: Str, group: Group, person: Str) -> Bool {
  is_born_into(ties, owner, group.scope, person)
    or (group.scope is :kin(_) and are_partners(ties, person, owner))
    or (group.with_partners and any partner: Text {
      are_partners(ties, person, partner) and is_born_into(ties, owner, group.scope, partner)
    })
}

pub spec fn may_see(
  ties: [Tie],
  owner: Str,
  audience: Audience,
  viewer: Str,
  detail: Detail,
) -> Bool {
  not audience.blocked.has(viewer) and any circle in audience.circles {
    circle.details.has(detail) and is_in_group(ties, owner, circle.group, viewer)
  }
}

// ## Working it out

fn Scope.has_by_descent(self, family: Family, owner: Str, person: Str) -> Bool {
  claim result == is_born_into(family.ties, owner, self, person)

  match self {
    :everyone => true
    :descendants(elder) => family.whole_line(person).has(elder)
    :kin(reach) => {
      owners_line = family.line_within(owner, reach.generations)
      family.line_within(person, reach.generations).any(elder => owners_line.has(elder))
    }
  }
}

pub fn Group.includes(self, family: Family, owner: Str, person: Str) -> Bool {
  claim result == is_in_group(family.ties, owner, self, person)

  if @scope.has_by_descent(family, owner, person) { return true }
  partners = family.partners_of(person)
  if @scope is :kin(_) and partners.has(owner) { return true }
  @with_partners and partners.any(partner => @scope.has_by_descent(family, owner, partner))
}

// Which of the owner's details the viewer may see.
pub fn Audience.details_for(self, family: Family, owner: Str, viewer: Str) -> List<Detail> {
  claim every detail: Detail {
    result.has(detail) == may_see(family.ties, owner, self, viewer, detail)
  }

  if @blocked.has(viewer) { return [] }
  circles = @circles.filter(circle => circle.group.includes(family, owner, viewer))
  Detail.all.filter(detail => circles.any(circle => circle.details.has(detail)))
}

// The owner's card, with only what the viewer may see left on it.
pub fn Audience.card_for(self, family: Family, owner: Str, card: Card, viewer: Str) -> Card {
  claim result.email
    == if may_see(family.ties, owner, self, viewer, :email) { card.email } else { "" }
  claim result.phone
    == if may_see(family.ties, owner, self, viewer, :phone) { card.phone } else { "" }
  claim result.address
    == if may_see(family.ties, owner, self, viewer, :address) { card.address } else { "" }

  // Whatever the circles are taken to mean, nothing reaches someone who is blocked, and nothing
  // leaves someone who hasn't chosen a circle.
  claim if @blocked.has(viewer) or @circles.is_empty() { result == Card {} }

  details = @details_for(family, owner, viewer)
  var shown = Card {}
  if details.has(:email) { shown.email = card.email }
  if details.has(:phone) { shown.phone = card.phone }
  if details.has(:address) { shown.address = card.address }
  shown
}
