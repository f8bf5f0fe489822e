// What the words of kinship mean. These definitions never run, and kinship.stet is proved to agree
// with them.
import ./tie { Tie }

// Birth and adoption count alike.
pub spec fn is_parent(ties: [Tie], parent: Str, child: Str) -> Bool {
  any tie in ties {
    tie.first == parent and tie.second == child and tie.kind is :birth_parent | :adoptive_parent
  }
}

// Those who have separated don't count.
pub spec fn are_partners(ties: [Tie], one: Str, other: Str) -> Bool {
  any tie in ties {
    tie.kind is :partner
      and ((tie.first == one and tie.second == other) or (tie.first == other and tie.second == one))
  }
}

// Whether `elder` is that person, or their ancestor from at most that many generations up.
pub spec fn is_in_line(ties: [Tie], elder: Str, person: Str, generations: Int) -> Bool {
  decreases max(generations, 0)

  elder == person
    or (generations > 0 and any child: Text {
      is_parent(ties, elder, child) and is_in_line(ties, child, person, generations - 1)
    })
}

// Unlike an Int, this has no upper limit.
pub spec data Generations { count: Int }

pub spec fn is_self_or_ancestor(ties: [Tie], elder: Str, person: Str) -> Bool {
  any generations: Generations { is_in_line(ties, elder, person, generations.count) }
}

// Whether nobody is their own ancestor.
pub spec fn is_loop_free(ties: [Tie]) -> Bool {
  every parent: Text, child: Text {
    not (is_parent(ties, parent, child) and is_self_or_ancestor(ties, child, parent))
  }
}

// Whether this tie's child is also its parent, or an ancestor of theirs.
pub spec fn is_in_loop(ties: [Tie], tie: Tie) -> Bool {
  tie.is_parental() and is_self_or_ancestor(ties, tie.second, tie.first)
}

// Asking that of every tie finds a loop exactly when there is one.
pub proof fn every_loop_is_found(ties: [Tie]) {
  claim is_loop_free(ties) == every tie in ties { not is_in_loop(ties, tie) }
}

// ## Lemmas

pub proof fn is_in_own_line(ties: [Tie], person: Str) {
  claim is_self_or_ancestor(ties, person, person)

  prove is_in_line(ties, person, person, Generations { count: 0 }.count)
}

pub proof fn parent_is_in_line(ties: [Tie], parent: Str, child: Str, person: Str) {
  require is_parent(ties, parent, child) and is_self_or_ancestor(ties, child, person)
  claim is_self_or_ancestor(ties, parent, person)

  prove every up: Generations {
    if is_in_line(ties, child, person, up.count) { is_self_or_ancestor(ties, parent, person) }
  } by {
    prove is_in_line(ties, parent, person, Generations { count: max(up.count, 0) + 1 }.count)
  }
}

// A group that has someone in it, and the parents of all who are in it, has all their ancestors.
pub proof fn has_whole_line(
  ties: [Tie],
  group: Set<Text>,
  elder: Str,
  person: Str,
  up: Generations,
) {
  require group.has(person) and is_in_line(ties, elder, person, up.count)
  require every parent: Text, child: Text {
    if is_parent(ties, parent, child) and group.has(child) { group.has(parent) }
  }

  claim group.has(elder)
  decreases max(up.count, 0)

  if elder == person { return }
  prove every child: Text {
    if is_in_line(ties, child, person, up.count - 1) { group.has(child) }
  } by {
    has_whole_line(ties, group, child, person, Generations { count: up.count - 1 })
  }
}
