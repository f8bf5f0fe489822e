// Why no change to the ties makes anyone their own ancestor.
import ./kinship_terms {
  Generations, is_in_line, is_in_own_line, is_loop_free, is_parent, is_self_or_ancestor,
  parent_is_in_line,
}
import ./tie { Tie }

// The two lists have the same parents, except that `after` may have lost some, and may have gained
// this one.
pub spec fn gains_at_most(before: [Tie], after: [Tie], parent: Str, child: Str) -> Bool {
  every a: Text, b: Text {
    if is_parent(after, a, b) { is_parent(before, a, b) or (a == parent and b == child) }
  }
}

// A new parent makes no loop, unless the child was that person or their ancestor.
pub proof fn new_parent_makes_no_loop(before: [Tie], after: [Tie], parent: Str, child: Str) {
  require is_loop_free(before) and gains_at_most(before, after, parent, child)
  require if is_parent(after, parent, child) { not is_self_or_ancestor(before, child, parent) }
  claim is_loop_free(after)

  prove every a: Text, b: Text, up: Generations {
    if is_parent(after, a, b) { not is_in_line(after, b, a, up.count) }
  } by {
    if is_in_line(after, b, a, up.count) {
      line_is_old_or_uses_new_tie(before, after, parent, child, b, a, up)
      if is_parent(before, a, b) and is_self_or_ancestor(before, b, parent) {
        parent_is_in_line(before, a, b, parent)
        if is_self_or_ancestor(before, child, a) { lines_join(before, child, a, parent) }
      }
    }
  }
}

pub proof fn same_or_fewer_parents_make_no_loop(before: [Tie], after: [Tie]) {
  require is_loop_free(before)
  require every a: Text, b: Text {
    if is_parent(after, a, b) { is_parent(before, a, b) }
  }

  claim is_loop_free(after)

  // Nobody is their own parent, so allowing for such a tie allows for nothing.
  is_in_own_line(before, "")
  new_parent_makes_no_loop(before, after, "", "")
}

// Any line that's new goes down to the new parent, and on from their child, by ties that are old.
proof fn line_is_old_or_uses_new_tie(
  before: [Tie],
  after: [Tie],
  parent: Str,
  child: Str,
  elder: Str,
  person: Str,
  up: Generations,
) {
  require gains_at_most(before, after, parent, child) and is_in_line(after, elder, person, up.count)
  claim is_self_or_ancestor(before, elder, person)
    or (is_parent(after, parent, child)
      and is_self_or_ancestor(before, elder, parent)
      and is_self_or_ancestor(before, child, person))
  decreases max(up.count, 0)

  is_in_own_line(before, elder)
  if elder == person { return }
  prove every next: Text {
    if is_parent(after, elder, next) and is_in_line(after, next, person, up.count - 1) {
      is_self_or_ancestor(before, elder, person)
        or (is_parent(after, parent, child)
          and is_self_or_ancestor(before, elder, parent)
          and is_self_or_ancestor(before, child, person))
    }
  } by {
    line_is_old_or_uses_new_tie(before, after, parent, child, next, person, Generations {
      count: up.count - 1,
    })

    if is_parent(before, elder, next) {
      if is_self_or_ancestor(before, next, person) {
        parent_is_in_line(before, elder, next, person)
      }

      if is_self_or_ancestor(before, next, parent) {
        parent_is_in_line(before, elder, next, parent)
      }
    }
  }
}

// An ancestor's ancestor is an ancestor.
proof fn lines_join(ties: [Tie], elder: Str, middle: Str, person: Str) {
  require is_self_or_ancestor(ties, elder, middle) and is_self_or_ancestor(ties, middle, person)
  claim is_self_or_ancestor(ties, elder, person)

  prove every up: Generations {
    if is_in_line(ties, elder, middle, up.count) { is_self_or_ancestor(ties, elder, person) }
  } by {
    line_goes_on(ties, elder, middle, person, up)
  }
}

proof fn line_goes_on(ties: [Tie], elder: Str, middle: Str, person: Str, up: Generations) {
  require is_in_line(ties, elder, middle, up.count) and is_self_or_ancestor(ties, middle, person)
  claim is_self_or_ancestor(ties, elder, person)
  decreases max(up.count, 0)

  if elder == middle { return }
  prove every next: Text {
    if is_parent(ties, elder, next) and is_in_line(ties, next, middle, up.count - 1) {
      is_self_or_ancestor(ties, elder, person)
    }
  } by {
    line_goes_on(ties, next, middle, person, Generations { count: up.count - 1 })
    parent_is_in_line(ties, elder, next, person)
  }
}
