// The rules for removing a mistaken tie.
part of state

fn removal_rules(before: State, after: State, caller: Caller, edit tx: saved_state.Tx) {
  kept_removals = tx.keeps_rule(
    "only an organizer removes a tie, and it's recorded",
    removals_are_recorded(before, after, caller),
  )
  proved require kept_removals

  kept_record = tx.keeps_rule(
    "a removal's record names its organizer, and never changes",
    records_are_honest(before, after, caller),
  )
  proved require kept_record
}

fn removals_are_recorded(before: State, after: State, caller: Caller) -> Bool {
  after.ties.all_changes(before.ties, (key, _, new_tie) => {
    new_tie is not none
      or (caller.is_organizer
        and after.removals.count_under(key) > before.removals.count_under(key))
  })
}

fn records_are_honest(before: State, after: State, caller: Caller) -> Bool {
  after.removals.all_changes(before.removals, (_, old_removal, new_removal) => {
    old_removal is none and caller.is_organizer and new_removal?.organizer_id == caller.id
  })
}
