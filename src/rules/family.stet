// The rules for the family's shape: whom a tie can join, and that it makes no loop. These are
// checked as the server runs. The proof that no mutation makes a loop is at the end of
// `State.rules`.
part of state

fn family_invariants(before: State, after: State, edit checks: saved_state.Checks) {
  checks.guard_rule(
    "a tie joins two people who are in the family",
    ties_are_well_formed(before, after),
  )
  checks.guard_rule("someone who has a tie stays in the family", tied_people_stay(before, after))
  checks.guard_rule("nobody is their own ancestor", makes_no_loop(before, after))
}

fn ties_are_well_formed(before: State, after: State) -> Bool {
  after.ties.all_changes(before.ties, (key, _, new_tie) => {
    tie = new_tie else return true
    key == tie.key()
      and tie.first != tie.second
      and after.is_in_family(tie.first)
      and after.is_in_family(tie.second)
  })
}

fn tied_people_stay(before: State, after: State) -> Bool {
  after.people.all_changes(before.people, (id, _, _) => {
    after.is_in_family(id) or not after.ties.all().values().any(tie => tie.involves(id))
  })
}

// A new loop has to go through a new tie, and at a start every tie counts as new.
fn makes_no_loop(before: State, after: State) -> Bool {
  has_same_ties = after.ties.all_changes(before.ties, (_, _, _) => false)
  if has_same_ties { return true }
  family = after.family()
  after.ties.all_changes(before.ties, (_, _, new_tie) => {
    tie = new_tie else return true
    not family.has_loop_through(tie)
  })
}
