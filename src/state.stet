// What the server saves. Rows are held in memory, and each change is synced to a log on disk before
// the reply is sent. rules.stet has the rules that a change has to pass.
import server/members
import server/private_rows { Private }
import server/saved_state
import server/store
import ./address { address_key, loose_key }
import ./audience { Audience }
import ./card { Card }
import ./card_terms { sharing_in_force, shared_card }
import ./kinship { Family }
import ./kinship_terms { is_loop_free }
import ./living_family { living_family_of }
import ./person { Person }
import ./roles { Role }
import ./tie { Removal, Request, Tie }

part lasting_blocks, rules
part rules/people, rules/ties, rules/removals, rules/sharing, rules/addresses, rules/places
part rules/family

pub data Sharing { card: Card = Card {}, audience: Audience = Audience {} }

pub type State {
  // Someone who began with an account has its id. An offline relative keeps their own when an
  // account takes their place, so that nothing that names them has to change.
  pub people: store.Table<Text, Person> = store.Table(),
  // by the account's id
  places: store.Table<Text, Text, store.InMemory, PlaceIndexes> = store.Table(),

  // Both of these are under `Tie.key`. A request is in a table of its own, so that nothing can take
  // it for a tie that counts.
  pub ties: store.Table<Text, Tie, store.InMemory, TieIndexes> = store.Table(),
  pub requests: store.Table<Text, Request> = store.Table(),
  pub removals: store.Table<(Text, Text), Removal> = store.Table(),  // by the tie's key, and an id

  // By their owner's id. Only card_access.stet can look inside these.
  pub sharing: store.Table<Text, Private<Sharing>> = store.Table(),

  // When each account was last mailed about a request.
  pub last_notices: store.Table<Text, Moment> = store.Table(),

  // False until upgrades.stet has mailed them about the requests in old data.
  pub has_told_living_family: Bool = false,

  // These five are how a block follows an address, which lasting_blocks.stet explains. They aren't
  // public, so that no query can show an address. The first has the address of each account whose
  // invitation was withdrawn, or that took a place.
  withdrawn_addresses: store.Table<Text, Text> = store.Table(),  // by that account's id
  address_holders: store.Table<Text, Text> = store.Table(),  // the newest person's id, by address
  loose_addresses: store.Table<Text, Text> = store.Table(),
  loose_holders: store.Table<Text, Text> = store.Table(),
  has_loose_keys: Bool = false,  // False until upgrades.stet has filled those two.

  // The address that each offline relative will sign in with, as their helper typed it.
  named_addresses: store.Table<Text, Text, store.InMemory, AddressIndexes> = store.Table(),
}

pub State is store.Tables

// Finds someone's ties, apart from former partnerships.
pub data TieIndexes { person: store.Index<Text> }

pub TieIndexes is store.Indexes<Text, Tie> {
  fn add_keys(edit self, _key: Text, tie: Tie) {
    if tie.kind is :former_partner { return }
    @person.add(tie.first)
    @person.add(tie.second)
  }
}

pub data PlaceIndexes { person: store.Index<Text> }

pub PlaceIndexes is store.Indexes<Text, Text> {
  fn add_keys(edit self, _account_id: Text, person_id: Text) { @person.add_unique(person_id) }
}

// Who this account is in the family. Only the sign-in library goes by an account's id.
pub fn State.person_of(self, account_id: Str) -> Text { @places.get(account_id) else account_id }

pub fn State.account_of(self, person_id: Str) -> Text {
  if @places.find(it => it.person, person_id) is some((account_id, _)) {
    account_id
  } else {
    person_id
  }
}

// The ties that count.
pub spec fn State.tie_list(self) -> [Tie] {
  claim every tie in result {
    any key: Text { @ties.row(key) == tie }
  }

  claim every key: Text {
    if @ties.row(key) is some(tie) { result.has(tie) }
  }

  @ties.entries().map(((_, tie)) => tie)
}

pub fn State.family(self) -> Family {
  claim result.ties == @tie_list()

  Family(@ties.all().values())
}

pub fn State.is_in_family(self, id: Str) -> Bool {
  @people.get(id) is some(person) and person.standing is not :waiting
}

pub fn State.is_remembered(self, id: Str) -> Bool {
  @people.get(id)?.standing is some(:remembered(_))
}

pub fn State.helper_of(self, id: Str) -> Text? {
  if @people.get(id)?.standing is some(:offline(helper_id)) { helper_id } else { none }
}

pub fn State.is_offline(self, id: Str) -> Bool { @helper_of(id) is not none }

// Whether they're in memory or offline, so that others agree to their ties.
pub fn State.is_answered_for(self, id: Str) -> Bool {
  @people.get(id)?.standing is some(:remembered(_) | :offline(_))
}

pub data AddressIndexes { address: store.Index<Text> }

pub AddressIndexes is store.Indexes<Text, Text> {
  fn add_keys(edit self, _id: Text, address: Text) { @address.add(address_key(address)) }
}

// The offline relatives for whom this address has been named.
pub fn State.named_at(self, address: Str) -> List<Text> {
  claim every id in result {
    @named_addresses.row(id) is some(named) and address_key(named) == address_key(address)
  }

  @named_addresses.all_with_key(it => it.address, address_key(address)).keys()
}

// The account stops being a person of its own, and the blocks of its address pass to this one.
pub fn State.give_place(edit self, id: Str, account_id: Str, address: Str) {
  @remove_account(account_id, address)
  @hold_address(id, address)
  @places.insert(account_id, id)
  @named_addresses.remove(id)
  _ = @people.update(id, person => { person.standing = :relative })
}

pub fn State.named_address(self, id: Str) -> Text { @named_addresses.get(id) else "" }

// A blank one clears it.
pub fn State.name_address(edit self, id: Str, address: Str) {
  if address.is_empty() { @named_addresses.remove(id) } else { @named_addresses.put(id, address) }
}

// Erases all that a helper has kept for this offline relative.
pub fn State.erase_offline_rows(edit self, id: Str) {
  @sharing.remove(id)
  @named_addresses.remove(id)
}

pub const database = saved_state.Database<State>.new()

// Users sign in with an email address that they've shown is theirs. Their session is in a cookie.
pub const store_options: saved_state.Options = saved_state.Options {
  members: members.Options {
    token_transport: :cookie,
    names: :confirmed_emails,
    top_role: Role.organizer.rank(),  // so that an organizer who leaves can be removed by another
  },
}
