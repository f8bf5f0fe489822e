// How a block follows a sign-in address.
//
// A block is saved as an id. An account's id stops being a person when its invitation is withdrawn,
// or when it takes an offline relative's place. A block of it then passes to whoever has its
// address now, by two tables:
//
//     the id that's gone ── withdrawn_addresses ──▶ its address ── address_holders ──▶ a person
//
// That's worked out as a row of sharing is read, so the row isn't rewritten when an account goes.
//
// An address is kept as its `address_key`. Old data (upgrades.stet) has some that were kept another
// way, so if the first path leads to nobody, `loose_addresses` and `loose_holders` do the same by
// `loose_key`. Only the ids that were gone when `add_loose_keys` ran have that second path.
part of state

// ## As accounts come and go

pub fn State.add_account(edit self, id: Str, address: Str, take person: Person) {
  // They get nothing from anyone who has blocked an earlier account at this address.
  claim every owner_id: Text, former_id: Text {
    if sharing_in_force(old self, owner_id).audience.blocked.has(former_id)
        and @withdrawn_addresses.row(former_id) == address_key(address)
        and not @people.has(former_id) {
      shared_card(self, owner_id, id) == Card {}
    }
  }

  @people.insert(id, person)
  @hold_address(id, address)
}

// Its invitation has been withdrawn, or it has taken a place.
pub fn State.remove_account(edit self, id: Str, address: Str) {
  claim @withdrawn_addresses.row(id) == address_key(address) and not @people.has(id)

  @people.remove(id)
  @withdrawn_addresses.insert(id, address_key(address))
}

fn State.hold_address(edit self, id: Str, address: Str) {
  @address_holders.put(address_key(address), id)

  // A look-alike mustn't draw a block away from someone who is still here.
  loose = loose_key(address)
  if @if_present(@loose_holders.get(loose)) is none { @loose_holders.put(loose, id) }
}

// Gives every address that's been kept so far its loose key, unless that's been done.
pub fn State.add_loose_keys(edit self) {
  if @has_loose_keys { return }
  @has_loose_keys = true
  for (id, address) in @withdrawn_addresses.all().to_list() {
    @loose_addresses.put(id, loose_key(address))
  }

  for (address, id) in @address_holders.all().to_list() {
    if @people.has(id) { @loose_holders.put(loose_key(address), id) }
  }
}

// ## As a block is read

pub fn State.with_blocks_passed_on(self, sharing: Sharing) -> Sharing {
  claim result.card == sharing.card and result.audience.circles == sharing.audience.circles
  claim every id: Text {
    result.audience.blocked.has(id)
      == any saved_id in sharing.audience.blocked { @successor_of(saved_id) == id }
  }

  blocked = sharing.audience.blocked.map(id => @successor_of(id))
  Sharing { ..sharing, audience: Audience { ..sharing.audience, blocked } }
}

// Whoever now has the sign-in address that this account had, or else the same id.
pub fn State.successor_of(self, id: Str) -> Text {
  claim if @people.has(id) { result == id }
  claim result == id or @people.has(result)

  if @people.has(id) { return id }
  address = @withdrawn_addresses.get(id) else return id
  if @if_present(@address_holders.get(address)) is some(holder) { return holder }
  loose = @loose_addresses.get(id) else return id
  @if_present(@loose_holders.get(loose)) else id
}

// The id, unless that person has gone.
fn State.if_present(self, id: Text?) -> Text? {
  if id is some(found) and @people.has(found) { found } else { none }
}

// ## For the proofs

pub spec fn State.has_addresses_of(self, other: State) -> Bool {
  identical(@withdrawn_addresses, other.withdrawn_addresses)
    and identical(@address_holders, other.address_holders)
    and identical(@loose_addresses, other.loose_addresses)
    and identical(@loose_holders, other.loose_holders)
}

// Whether the first is no longer a person, and its address is the one that was kept for the second.
pub spec fn State.left_same_address(self, id: Str, other_id: Str) -> Bool {
  not @people.has(id) and @withdrawn_addresses.row(id) == @withdrawn_addresses.row(other_id)
}
