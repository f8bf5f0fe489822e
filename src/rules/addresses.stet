// The rules that keep a block following an address, as lasting_blocks.stet explains.
part of state

fn address_rules(before: State, after: State, edit tx: saved_state.Tx) {
  kept_addresses = tx.keeps_rule(
    "a removed account's address is kept for good, since blocks follow it",
    removed_addresses_are_kept(before, after),
  )
  proved require kept_addresses

  kept_holders = tx.keeps_rule(
    "an address only passes to a new account",
    addresses_go_to_newcomers(before, after),
  )
  proved require kept_holders

  // Otherwise `add_loose_keys` would take a new withdrawal for old data.
  tx.guard_rule("loose keys are added before any other change", after.has_loose_keys)

  kept_loose_keys = tx.keeps_rule(
    "once loose keys are added they stay, and only pass to a new account",
    loose_keys_stay(before, after),
  )
  proved require kept_loose_keys

  // This one is only checked, since a proof can't tell what the sign-in library has saved.
  tx.guard_rule(
    "a new account takes over the blocks of its address",
    newcomers_hold_their_addresses(before, after, tx),
  )
}

fn removed_addresses_are_kept(before: State, after: State) -> Bool {
  leave_addresses = after.people.all_changes(before.people, (id, old_person, new_person) => {
    new_person is not none
      or old_person?.standing is some(:remembered(_) | :offline(_))
      or after.withdrawn_addresses.has(id)
  })

  leave_addresses and after.withdrawn_addresses.all_old_rows(before.withdrawn_addresses, _ => false)
}

fn addresses_go_to_newcomers(before: State, after: State) -> Bool {
  after.address_holders.all_changes(before.address_holders, (_, _, holder) => {
    is_new_account(before, after, holder)
  })
}

// Whether this is someone who has just been added, or has just got an account.
fn is_new_account(before: State, after: State, holder: Text?) -> Bool {
  id = holder else return false
  (after.people.has(id) and not before.people.has(id)) or gets_account(before, after, id)
}

fn loose_keys_stay(before: State, after: State) -> Bool {
  if not before.has_loose_keys { return true }
  after.loose_addresses.all_changes(before.loose_addresses, (_, _, _) => false)
    and after.loose_holders.all_changes(before.loose_holders, (_, _, holder) => {
      is_new_account(before, after, holder)
    })
}

fn newcomers_hold_their_addresses(before: State, after: State, tx: saved_state.Tx) -> Bool {
  after.people.all_changes(before.people, (id, old_person, _) => {
    (none, some(member)) = (old_person, tx.members.get(id)) else return true
    after.address_holders.get(address_key(member.name)) == id
  })
}
