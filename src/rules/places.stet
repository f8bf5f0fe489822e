// The rules for naming an offline relative's address, and for taking their place.
part of state

fn place_rules(before: State, after: State, caller: Caller, edit tx: saved_state.Tx) {
  kept_naming = tx.keeps_rule(
    "only their helper names an offline relative's address",
    helpers_name_addresses(before, after, caller),
  )
  proved require kept_naming

  kept_places = tx.keeps_rule(
    "a place is only taken if its helper and a different organizer agree",
    places_are_agreed(before, after, caller),
  )
  proved require kept_places

  // These two are only checked, since a proof can't tell what the sign-in library has saved.
  tx.guard_rule(
    "whoever takes a place signs in with the address that was named",
    takers_joined_where_named(before, after, tx),
  )
  tx.guard_rule(
    "nobody is invited at an offline relative's address",
    invitations_go_elsewhere(before, after, tx),
  )
}

fn helpers_name_addresses(before: State, after: State, caller: Caller) -> Bool {
  after.named_addresses.all_changes(before.named_addresses, (id, _, address) => {
    if after.is_offline(id) { after.helper_of(id) == caller.id } else { address is none }
  })
}

fn places_are_agreed(before: State, after: State, caller: Caller) -> Bool {
  are_given = after.places.all_changes(before.places, (account_id, old_place, new_place) => {
    (none, some(id)) = (old_place, new_place) else return false
    may_give_place(before, caller, id, account_id)
      and gets_account(before, after, id)
      and not after.people.has(account_id)
      and before.named_addresses.get(id) is some(named)
      and after.withdrawn_addresses.get(account_id) == address_key(named)
  })

  are_taken = after.people.all_changes(before.people, (id, _, _) => {
    not gets_account(before, after, id)
      or not after.places.all_changes(before.places, (_, _, place) => place != id)
  })

  are_given and are_taken
}

// The caller is an organizer other than the helper, the account is waiting, and neither it nor the
// helper is disabled.
fn may_give_place(db: State, caller: Caller, id: Str, account_id: Str) -> Bool {
  (some(helper_id), some(newcomer)) =
    (db.helper_of(id), db.people.get(account_id)) else return false
  caller.is_organizer
    and caller.id != helper_id
    and db.people.get(helper_id)?.is_disabled == false
    and newcomer.standing is :waiting
    and not newcomer.is_disabled
}

fn takers_joined_where_named(before: State, after: State, tx: saved_state.Tx) -> Bool {
  after.places.all_changes(before.places, (account_id, _, _) => {
    member = tx.members.get(account_id) else return true
    after.withdrawn_addresses.get(account_id) == address_key(member.name)
  })
}

// Someone who is invited can never take the place, so no block of that relative would hold.
fn invitations_go_elsewhere(before: State, after: State, tx: saved_state.Tx) -> Bool {
  after.people.all_changes(before.people, (id, old_person, _) => {
    (none, some(member)) = (old_person, tx.members.get(id)) else return true
    not member.invited or after.named_at(member.name).is_empty()
  })
}
