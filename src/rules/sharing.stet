// The rules for someone's row of details, circles and blocks.
part of state

fn sharing_rules(before: State, after: State, caller: Caller, edit tx: saved_state.Tx) {
  kept_sharing = tx.keeps_rule(
    "only you or your helper can change your details, circles and blocks",
    may_change_sharing(before, after, caller),
  )
  proved require kept_sharing

  kept_blocks = tx.keeps_rule(
    "a row of sharing stays while its owner is living, since it holds blocks",
    sharing_of_the_living_stays(before, after),
  )
  proved require kept_blocks

  kept_erasure = tx.keeps_rule(
    "an offline relative who dies or is removed leaves no details",
    offline_rows_are_erased(before, after),
  )
  proved require kept_erasure
}

fn may_change_sharing(before: State, after: State, caller: Caller) -> Bool {
  after.sharing.all_changes(before.sharing, (id, _, row) => {
    saved = row else return true
    saved.owner == id
      and (id == caller.id or before.helper_of(id) == caller.id or gets_account(before, after, id))
  })
}

fn sharing_of_the_living_stays(before: State, after: State) -> Bool {
  after.sharing.all_changes(before.sharing, (id, _, row) => {
    row is not none or ends_offline_life(before, after, id)
  })
}

fn offline_rows_are_erased(before: State, after: State) -> Bool {
  after.people.all_changes(before.people, (id, _, _) => {
    not ends_offline_life(before, after, id)
      or not (after.sharing.has(id) or after.named_addresses.has(id))
  })
}
