// The rules for who is in the family, and under what name.
part of state

fn people_rules(before: State, after: State, caller: Caller, edit tx: saved_state.Tx) {
  kept_people = tx.keeps_rule(
    "only an organizer lets someone in or changes another person",
    may_change_people(before, after, caller),
  )
  proved require kept_people

  kept_names = tx.keeps_rule(
    "only whoever speaks for someone can rename them",
    may_change_names(before, after, caller),
  )
  proved require kept_names
}

fn may_change_people(before: State, after: State, caller: Caller) -> Bool {
  after.people.all_changes(before.people, (id, old_person, new_person) => {
    may_change_person(before, caller, id, old_person, new_person)
  })
}

fn may_change_person(db: State, caller: Caller, id: Str, before: Person?, after: Person?) -> Bool {
  if before is some(old_row)
      and after is some(new_row)
      and old_row.is_disabled != new_row.is_disabled
      and not caller.is_organizer {
    return false
  }

  match (before?.standing, after?.standing) {
    (none, some(:waiting)) => id == caller.account_id
    (none, some(:remembered(added_by) | :offline(added_by))) =>
      added_by == caller.id and speaks_for(db, caller, caller.id)
    (none | some(:waiting | :offline(_)), some(:relative)) => caller.is_organizer
    (some(:remembered(_) | :offline(_)), none) => speaks_for(db, caller, id)
    (some(:offline(helper_id)), some(:remembered(keeper_id))) =>
      helper_id == caller.id and keeper_id == caller.id
    (_, none) => caller.is_organizer

    // No other change of standing is allowed, or an organizer could come to speak for the living.
    (was, now) => was == now and (caller.is_organizer or speaks_for(db, caller, id))
  }
}

// Others go by a name as they agree to ties, choose circles and block, so renaming someone would
// hand all of that to a different person.
fn may_change_names(before: State, after: State, caller: Caller) -> Bool {
  after.people.all_changes(before.people, (id, old_person, new_person) => {
    (some(was), some(now)) = (old_person, new_person) else return true
    if was.profile == now.profile { return true }
    speaks_for(before, caller, id)
      and (not before.is_offline(id) or before.helper_of(id) == caller.id)
  })
}
