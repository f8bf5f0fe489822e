// The rules that every change has to pass, whichever mutation made it. Nothing is saved if one is
// broken. Each subject has a file in rules/, which lists its rules and then judges each in turn.
// A `proved require` there has `stet prove` show that no mutation can break that rule.
//
// These judgments check access.stet and the mutations, so they mustn't share code with those. In
// them, a row is none before it's added, and after it's removed.
part of state

pub State is saved_state.Stored {
  keeps_members = true
  keeps_jobs = true
  staff_role = Role.organizer.rank()

  fn rules(before: State, after: State, edit tx: saved_state.Tx) {
    // A new table won't compile until it's listed here, so give it a rule too.
    State {
      people: _,
      places: _,
      ties: _,
      requests: _,
      removals: _,
      sharing: _,
      last_notices: _,
      has_told_living_family: _,
      withdrawn_addresses: _,
      address_holders: _,
      loose_addresses: _,
      loose_holders: _,
      has_loose_keys: _,
      named_addresses: _,
    } = after

    caller = Caller {
      id: before.person_of(tx.user_id),
      account_id: tx.user_id,
      is_organizer: roles.is_organizer(tx.role),
    }

    people_rules(before, after, caller, edit tx)
    tie_rules(before, after, caller, edit tx)
    removal_rules(before, after, caller, edit tx)
    sharing_rules(before, after, caller, edit tx)
    address_rules(before, after, edit tx)
    place_rules(before, after, caller, edit tx)

    // No mutation can make anyone their own ancestor. This doesn't rest on the guard in
    // `invariants`, so a mutation that edits `ties` needs a claim, as `ties.confirm` has. Keep it
    // here, since a function only passes its callees' `proved require`s on if it has one itself.
    if not tx.skips_proof {
      proved require if is_loop_free(before.tie_list()) { is_loop_free(after.tie_list()) }
    }
  }

  // These run after every change too, and on all the rows when a new release starts.
  fn invariants(before: State, after: State, edit checks: saved_state.Checks) {
    family_invariants(before, after, edit checks)
  }
}

pub proof fn new_family_has_no_loop() { claim is_loop_free(State {}.tie_list()) }

// ## What several subjects go by

data Caller { id: Text, account_id: Text, is_organizer: Bool }

// Whether the caller is this person, or else their keeper, their helper or an organizer if they
// have no account.
fn speaks_for(db: State, caller: Caller, id: Str) -> Bool {
  if db.people.get(caller.id)?.standing != :relative { return false }
  if db.people.get(id)?.standing is some(:remembered(added_by) | :offline(added_by)) {
    return added_by == caller.id or caller.is_organizer
  }

  id == caller.id
}

// Whether this was an offline relative, who has died or been removed.
fn ends_offline_life(before: State, after: State, id: Str) -> Bool {
  before.is_offline(id) and (after.is_remembered(id) or not after.people.has(id))
}

fn gets_account(before: State, after: State, id: Str) -> Bool {
  before.is_offline(id) and after.people.get(id)?.standing == :relative
}
