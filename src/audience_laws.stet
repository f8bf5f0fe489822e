// What the brief promises about adoption and separation, proved of what's saved and of the cards
// that relatives are then given.
import ./audience { Group, Scope, is_born_into, is_in_group }
import ./card { Detail }
import ./card_terms { has_same_card, is_shared, sharing_in_force }
import ./kinship_terms { Generations, are_partners, is_in_line, is_parent, is_self_or_ancestor }
import ./state { State }
import ./tie { Tie }

// ## Adoption

// The two differ only in which of their parents' ties are by birth, and which by adoption.
pub spec fn differ_in_adoptions(one: State, other: State) -> Bool {
  differ_only_in_ties(one, other) and every key: Text {
    match (one.ties.row(key), other.ties.row(key)) {
      (some(a), some(b)) => as_if_born(a) == as_if_born(b)
      (a, b) => a == b
    }
  }
}

spec fn as_if_born(tie: Tie) -> Tie {
  if tie.kind is :adoptive_parent { Tie { ..tie, kind: :birth_parent } } else { tie }
}

// That makes no difference to what anyone gets of anyone's details.
pub proof fn adoption_counts_as_birth(one: State, other: State, owner: Str, reader: Str) {
  require differ_in_adoptions(one, other)
  claim has_same_card(one, other, owner, reader)

  same_card(one, other, owner, reader)
}

// ## Separation

// The only change is that the partners who are under that key have separated.
pub spec fn differ_by_separation(before: State, after: State, key: Str) -> Bool {
  before.ties.row(key) is some(tie)
    and tie.kind is :partner
    and after.ties.row(key) == Tie { ..tie, kind: :former_partner }
    and after.ties.differs_only_at(before.ties, key)
    and differ_only_in_ties(before, after)
}

// Everyone but those two gets just what they got before. That includes their children, whether of
// both or of only one.
pub proof fn separation_leaves_others_alone(
  before: State,
  after: State,
  key: Str,
  owner: Str,
  reader: Str,
) {
  require differ_by_separation(before, after, key)
  require before.ties.row(key) is some(tie) and not tie.involves(reader)
  claim has_same_card(before, after, owner, reader)

  same_card(before, after, owner, reader)
}

// Whether the reader gets this detail by a circle that they're in by descent.
pub spec fn is_birthright(db: State, owner: Str, reader: Str, detail: Detail) -> Bool {
  is_shared(db, owner, reader, detail)
    and any circle in sharing_in_force(db, owner).audience.circles {
      circle.details.has(detail) and is_born_into(db.tie_list(), owner, circle.group.scope, reader)
    }
}

// The two who separate are somebody's children too, and keep whatever they had by descent.
pub proof fn separation_keeps_birthright(
  before: State,
  after: State,
  key: Str,
  owner: Str,
  reader: Str,
  detail: Detail,
) {
  require differ_by_separation(before, after, key) and is_birthright(before, owner, reader, detail)
  claim is_shared(after, owner, reader, detail)

  prove have_same_parents(before.tie_list(), after.tie_list())
  prove every scope: Scope {
    is_born_into(before.tie_list(), owner, scope, reader)
      == is_born_into(after.tie_list(), owner, scope, reader)
  } by {
    same_descent(before.tie_list(), after.tie_list(), owner, scope, reader)
  }
}

// ## Lemmas

spec fn differ_only_in_ties(one: State, other: State) -> Bool {
  identical(one.people, other.people)
    and identical(one.sharing, other.sharing)
    and one.has_addresses_of(other)
}

spec fn have_same_parents(before: [Tie], after: [Tie]) -> Bool {
  every parent: Text, child: Text {
    is_parent(before, parent, child) == is_parent(after, parent, child)
  }
}

proof fn same_line(before: [Tie], after: [Tie], elder: Str, person: Str, up: Generations) {
  require have_same_parents(before, after)
  claim is_in_line(before, elder, person, up.count) == is_in_line(after, elder, person, up.count)
  decreases max(up.count, 0)

  if up.count <= 0 { return }
  prove every child: Text {
    is_in_line(before, child, person, up.count - 1)
      == is_in_line(after, child, person, up.count - 1)
  } by {
    same_line(before, after, child, person, Generations { count: up.count - 1 })
  }
}

proof fn same_descent(before: [Tie], after: [Tie], owner: Str, scope: Scope, person: Str) {
  require have_same_parents(before, after)
  claim is_born_into(before, owner, scope, person) == is_born_into(after, owner, scope, person)

  match scope {
    :everyone => {}
    :descendants(elder) => {
      prove every up: Generations {
        is_in_line(before, elder, person, up.count) == is_in_line(after, elder, person, up.count)
      } by {
        same_line(before, after, elder, person, up)
      }
    }
    :kin(reach) => {
      prove every elder: Text, someone: Text {
        is_in_line(before, elder, someone, reach.generations)
          == is_in_line(after, elder, someone, reach.generations)
      } by {
        same_line(before, after, elder, someone, Generations { count: reach.generations })
      }
    }
  }
}

proof fn same_group(before: [Tie], after: [Tie], owner: Str, group: Group, viewer: Str) {
  require have_same_parents(before, after)
  require every other: Text {
    are_partners(before, viewer, other) == are_partners(after, viewer, other)
  }

  claim is_in_group(before, owner, group, viewer) == is_in_group(after, owner, group, viewer)

  prove every person: Text {
    is_born_into(before, owner, group.scope, person)
      == is_born_into(after, owner, group.scope, person)
  } by {
    same_descent(before, after, owner, group.scope, person)
  }
}

proof fn same_card(one: State, other: State, owner: Str, reader: Str) {
  require differ_only_in_ties(one, other) and have_same_parents(one.tie_list(), other.tie_list())
  require every partner: Text {
    are_partners(one.tie_list(), reader, partner) == are_partners(other.tie_list(), reader, partner)
  }

  claim has_same_card(one, other, owner, reader)

  prove every group: Group {
    is_in_group(one.tie_list(), owner, group, reader)
      == is_in_group(other.tie_list(), owner, group, reader)
  } by {
    same_group(one.tie_list(), other.tie_list(), owner, group, reader)
  }
}
