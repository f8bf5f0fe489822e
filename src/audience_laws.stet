// What the brief promises about adoption and separation, proved for every family and every circle.
import ./audience { Group, Scope, is_born_into, is_in_group }
import ./kinship_terms { Generations, are_partners, is_in_line, is_parent, is_self_or_ancestor }
import ./tie { Kind, Tie }

// Whether a tie is by birth or by adoption makes no difference to who is in any circle.
pub proof fn adoption_counts_as_birth(
  before: [Tie],
  after: [Tie],
  at: Size,
  owner: Str,
  group: Group,
  viewer: Str,
) {
  require changes_kind(before, after, at, :birth_parent, :adoptive_parent)
  claim is_in_group(after, owner, group, viewer) == is_in_group(before, owner, group, viewer)

  prove have_same_parents(before, after)
  prove every other: Text {
    are_partners(before, viewer, other) == are_partners(after, viewer, other)
  }

  same_group(before, after, owner, group, viewer)
}

// When two people separate, everyone else stays in just the circles that they were in. That
// includes their children, whether of both or of only one.
pub proof fn separation_leaves_others_alone(
  before: [Tie],
  after: [Tie],
  at: Size,
  owner: Str,
  group: Group,
  viewer: Str,
) {
  require changes_kind(before, after, at, :partner, :former_partner)
  require viewer != before[at].first and viewer != before[at].second
  claim is_in_group(after, owner, group, viewer) == is_in_group(before, owner, group, viewer)

  prove have_same_parents(before, after)
  prove every other: Text {
    are_partners(before, viewer, other) == are_partners(after, viewer, other)
  }

  same_group(before, after, owner, group, viewer)
}

// The two who separate are somebody's children too, and keep whatever they had by descent.
pub proof fn separation_keeps_birthright(
  before: [Tie],
  after: [Tie],
  at: Size,
  owner: Str,
  group: Group,
  viewer: Str,
) {
  require changes_kind(before, after, at, :partner, :former_partner)
  claim if is_born_into(before, owner, group.scope, viewer) {
    is_in_group(after, owner, group, viewer)
  }

  prove have_same_parents(before, after)

  same_descent(before, after, owner, group.scope, viewer)
}

// The two lists of ties differ only in the kind of the one that's at that position.
pub spec fn changes_kind(before: [Tie], after: [Tie], at: Size, was: Kind, now: Kind) -> Bool {
  at < before.size
    and after.size == before.size
    and before[at].kind == was
    and after[at] == Tie { ..before[at], kind: now }
    and every i in 0..before.size { i == at or after[i] == before[i] }
}

// ## Lemmas

spec fn have_same_parents(before: [Tie], after: [Tie]) -> Bool {
  every parent: Text, child: Text {
    is_parent(before, parent, child) == is_parent(after, parent, child)
  }
}

proof fn same_line(before: [Tie], after: [Tie], elder: Str, person: Str, up: Generations) {
  require have_same_parents(before, after)
  claim is_in_line(before, elder, person, up.count) == is_in_line(after, elder, person, up.count)
  decreases max(up.count, 0)

  if up.count <= 0 { return }
  prove every child: Text {
    is_in_line(before, child, person, up.count - 1)
      == is_in_line(after, child, person, up.count - 1)
  } by {
    same_line(before, after, child, person, Generations { count: up.count - 1 })
  }
}

proof fn same_descent(before: [Tie], after: [Tie], owner: Str, scope: Scope, person: Str) {
  require have_same_parents(before, after)
  claim is_born_into(before, owner, scope, person) == is_born_into(after, owner, scope, person)

  match scope {
    :everyone => {}
    :descendants(elder) => {
      prove every up: Generations {
        is_in_line(before, elder, person, up.count) == is_in_line(after, elder, person, up.count)
      } by {
        same_line(before, after, elder, person, up)
      }
    }
    :kin(reach) => {
      prove every elder: Text, someone: Text {
        is_in_line(before, elder, someone, reach.generations)
          == is_in_line(after, elder, someone, reach.generations)
      } by {
        same_line(before, after, elder, someone, Generations { count: reach.generations })
      }
    }
  }
}

proof fn same_group(before: [Tie], after: [Tie], owner: Str, group: Group, viewer: Str) {
  require have_same_parents(before, after)
  require every other: Text {
    are_partners(before, viewer, other) == are_partners(after, viewer, other)
  }

  claim is_in_group(before, owner, group, viewer) == is_in_group(after, owner, group, viewer)

  prove every person: Text {
    is_born_into(before, owner, group.scope, person)
      == is_born_into(after, owner, group.scope, person)
  } by {
    same_descent(before, after, owner, group.scope, person)
  }
}
