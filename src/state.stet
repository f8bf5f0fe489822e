// What the server saves. Rows are held in memory, and each change is synced to a log on disk before
// the reply is sent.
import server/members
import server/private_rows { Private }
import server/saved_state
import server/store
import ./access { saved_sharing, shared_card }
import ./address { address_key, loose_key }
import ./audience { Audience }
import ./card { Card }
import ./kinship { Family }
import ./kinship_terms { is_loop_free }
import ./person { Person }
import ./roles { Role }
import ./rules
import ./tie { Removal, Request, Tie }

part lasting_blocks

pub data Sharing { card: Card = Card {}, audience: Audience = Audience {} }

pub type State {
  // Someone who began with an account has its id. An offline relative keeps their own when an
  // account takes their place, so that nothing that names them has to change.
  pub people: store.Table<Text, Person> = store.Table(),
  // by the account's id
  places: store.Table<Text, Text, store.InMemory, PlaceIndexes> = store.Table(),

  // Both of these are under `Tie.key`. A request is in a table of its own, so that nothing can take
  // it for a tie that counts.
  pub ties: store.Table<Text, Tie, store.InMemory, TieIndexes> = store.Table(),
  pub requests: store.Table<Text, Request> = store.Table(),
  pub removals: store.Table<(Text, Text), Removal> = store.Table(),  // by the tie's key, and an id

  // By their owner's id. Only access.stet can look inside these.
  pub sharing: store.Table<Text, Private<Sharing>> = store.Table(),

  // When each account was last mailed about a request.
  pub last_notices: store.Table<Text, Moment> = store.Table(),

  // False in data from a release in which living family didn't answer requests.
  pub has_told_living_family: Bool = false,

  // These five are how a block follows an address, which lasting_blocks.stet explains. They aren't
  // public, so that no query can show an address. The first has the address of each account whose
  // invitation was withdrawn, or that took a place.
  withdrawn_addresses: store.Table<Text, Text> = store.Table(),  // by that account's id
  address_holders: store.Table<Text, Text> = store.Table(),  // the newest person's id, by address
  loose_addresses: store.Table<Text, Text> = store.Table(),
  loose_holders: store.Table<Text, Text> = store.Table(),
  has_loose_keys: Bool = false,

  // The address that each offline relative will sign in with, as their helper typed it.
  named_addresses: store.Table<Text, Text, store.InMemory, AddressIndexes> = store.Table(),
}

pub State is store.Tables

// Finds someone's ties, apart from former partnerships.
pub data TieIndexes { person: store.Index<Text> }

pub TieIndexes is store.Indexes<Text, Tie> {
  fn add_keys(edit self, _key: Text, tie: Tie) {
    if tie.kind is :former_partner { return }
    @person.add(tie.first)
    @person.add(tie.second)
  }
}

pub data PlaceIndexes { person: store.Index<Text> }

pub PlaceIndexes is store.Indexes<Text, Text> {
  fn add_keys(edit self, _account_id: Text, person_id: Text) { @person.add_unique(person_id) }
}

// Who this account is in the family. Only the sign-in library goes by an account's id.
pub fn State.person_of(self, account_id: Str) -> Text { @places.get(account_id) else account_id }

pub fn State.account_of(self, person_id: Str) -> Text {
  if @places.find(it => it.person, person_id) is some((account_id, _)) {
    account_id
  } else {
    person_id
  }
}

// The ties that count.
pub spec fn State.tie_list(self) -> [Tie] {
  claim every tie in result {
    any key: Text { @ties.row(key) == tie }
  }

  claim every key: Text {
    if @ties.row(key) is some(tie) { result.has(tie) }
  }

  @ties.entries().map(((_, tie)) => tie)
}

pub fn State.family(self) -> Family {
  claim result.ties == @tie_list()

  Family(@ties.all().values())
}

pub fn State.is_in_family(self, id: Str) -> Bool {
  @people.get(id) is some(person) and person.standing is not :waiting
}

pub fn State.is_remembered(self, id: Str) -> Bool {
  @people.get(id)?.standing is some(:remembered(_))
}

pub fn State.helper_of(self, id: Str) -> Text? {
  if @people.get(id)?.standing is some(:offline(helper_id)) { helper_id } else { none }
}

pub fn State.is_offline(self, id: Str) -> Bool { @helper_of(id) is not none }

// Whether they're in memory or offline, so that others agree to their ties.
pub fn State.is_answered_for(self, id: Str) -> Bool {
  @people.get(id)?.standing is some(:remembered(_) | :offline(_))
}

pub data AddressIndexes { address: store.Index<Text> }

pub AddressIndexes is store.Indexes<Text, Text> {
  fn add_keys(edit self, _id: Text, address: Text) { @address.add(address_key(address)) }
}

// The offline relatives for whom this address has been named.
pub fn State.named_at(self, address: Str) -> List<Text> {
  claim every id in result {
    @named_addresses.row(id) is some(named) and address_key(named) == address_key(address)
  }

  @named_addresses.all_with_key(it => it.address, address_key(address)).keys()
}

// The account stops being a person of its own, and the blocks of its address pass to this one.
pub fn State.give_place(edit self, id: Str, account_id: Str, address: Str) {
  @remove_account(account_id, address)
  @hold_address(id, address)
  @places.insert(account_id, id)
  @named_addresses.remove(id)
  _ = @people.update(id, person => { person.standing = :relative })
}

pub fn State.named_address(self, id: Str) -> Text { @named_addresses.get(id) else "" }

// A blank one clears it.
pub fn State.name_address(edit self, id: Str, address: Str) {
  if address.is_empty() { @named_addresses.remove(id) } else { @named_addresses.put(id, address) }
}

// Erases all that a helper has kept for this offline relative.
pub fn State.erase_offline_rows(edit self, id: Str) {
  @sharing.remove(id)
  @named_addresses.remove(id)
}

pub proof fn new_family_has_no_loop() { claim is_loop_free(State {}.tie_list()) }

pub const database = saved_state.Database<State>.new()

// Users sign in with an email address that they've shown is theirs. Their session is in a cookie.
pub const store_options: saved_state.Options = saved_state.Options {
  members: members.Options {
    token_transport: :cookie,
    names: :confirmed_emails,
    top_role: Role.organizer.rank(),  // so that an organizer who leaves can be removed by another
  },
}

pub State is saved_state.Stored {
  keeps_members = true
  keeps_jobs = true
  staff_role = Role.organizer.rank()

  // This runs after every change, and nothing is saved if a rule is broken. Each `proved require`
  // has `stet prove` show that no mutation can break that rule.
  fn rules(before: State, after: State, edit tx: saved_state.Tx) {
    // A new table won't compile until it's listed here.
    State {
      people,
      places,
      ties,
      requests,
      removals,
      sharing,
      last_notices: _,
      has_told_living_family: _,
      withdrawn_addresses,
      address_holders,
      loose_addresses,
      loose_holders,
      has_loose_keys,
      named_addresses,
    } = after

    caller = rules.Caller {
      id: before.person_of(tx.user_id),
      account_id: tx.user_id,
      is_organizer: roles.is_organizer(tx.role),
    }

    may_change_people = people.all_changes(before.people, (id, old_person, new_person) => {
      rules.may_change_person(before, caller, id, old_person, new_person)
    })

    kept_people = tx.keeps_rule(
      "only an organizer lets someone in or changes another person",
      may_change_people,
    )
    proved require kept_people

    are_own_names = people.all_changes(before.people, (id, old_person, new_person) => {
      rules.keeps_or_owns_name(before, caller, id, old_person, new_person)
    })

    kept_names = tx.keeps_rule("only whoever speaks for someone can rename them", are_own_names)
    proved require kept_names

    may_change_requests = requests.all_changes(before.requests, (_, old_request, new_request) => {
      rules.may_change_request(before, caller, old_request, new_request)
    })

    kept_requests = tx.keeps_rule("nobody proposes a tie in another's name", may_change_requests)
    proved require kept_requests

    has_family_consent = ties.all_changes(before.ties, (key, _, new_tie) => {
      tie = new_tie else return true
      tie.kind is :former_partner
        or (rules.has_family_consent(before, caller, key, tie.first)
          and rules.has_family_consent(before, caller, key, tie.second))
    })

    kept_family = tx.keeps_rule(
      "nobody is tied to someone with no account unless their living family agrees",
      has_family_consent,
    )
    proved require kept_family

    are_agreed = ties.all_changes(before.ties, (key, old_tie, new_tie) => {
      tie = new_tie else return true
      rules.is_agreed(before, caller, key, tie) or rules.is_separation(before, caller, old_tie, tie)
    })

    kept_agreement = tx.keeps_rule("a tie counts only after both people agree", are_agreed)
    proved require kept_agreement

    are_own_partnerships = ties.all_changes(before.ties, (_, old_tie, new_tie) => {
      (some(was), some(now)) = (old_tie, new_tie) else return true
      was.kind is not :partner or now == was or rules.is_own_or_of_the_dead(before, caller, was)
    })

    kept_partners = tx.keeps_rule(
      "a living person's partnership is only changed by a partner or their helper",
      are_own_partnerships,
    )
    proved require kept_partners

    // Otherwise one old request could bring back a tie that has been ended or removed.
    are_used_up = ties.all_changes(before.ties, (key, _, new_tie) => {
      new_tie is none or new_tie?.kind == :former_partner or not requests.has(key)
    })

    kept_use = tx.keeps_rule("a request is used up by the tie that it makes", are_used_up)
    proved require kept_use

    // Otherwise a parent's tie could go with no organizer, and no record.
    keep_their_kind = ties.all_changes(before.ties, (_, old_tie, new_tie) => {
      (some(was), some(now)) = (old_tie, new_tie) else return true
      not was.is_parental() and not now.is_parental()
    })

    kept_kind =
      tx.keeps_rule("a tie only changes between partners and former partners", keep_their_kind)
    proved require kept_kind

    are_recorded = ties.all_changes(before.ties, (key, _, new_tie) => {
      new_tie is not none
        or (caller.is_organizer and removals.count_under(key) > before.removals.count_under(key))
    })

    kept_removals =
      tx.keeps_rule("only an organizer removes a tie, and it's recorded", are_recorded)
    proved require kept_removals

    is_honest = removals.all_changes(before.removals, (_, old_removal, new_removal) => {
      old_removal is none and caller.is_organizer and new_removal?.organizer_id == caller.id
    })

    kept_record =
      tx.keeps_rule("a removal's record names its organizer, and never changes", is_honest)
    proved require kept_record

    is_own_sharing = sharing.all_changes(before.sharing, (id, _, row) => {
      saved = row else return true
      saved.owner == id
        and (id == caller.id
          or before.helper_of(id) == caller.id
          or rules.gets_account(before, after, id))
    })

    kept_sharing = tx.keeps_rule(
      "only you or your helper can change your details, circles and blocks",
      is_own_sharing,
    )
    proved require kept_sharing

    are_kept = sharing.all_changes(before.sharing, (id, _, row) => {
      row is not none or rules.ends_offline_life(before, after, id)
    })

    kept_blocks = tx.keeps_rule(
      "a row of sharing stays while its owner is living, since it holds blocks",
      are_kept,
    )
    proved require kept_blocks

    leave_addresses = people.all_changes(before.people, (id, old_person, new_person) => {
      new_person is not none
        or old_person?.standing is some(:remembered(_) | :offline(_))
        or withdrawn_addresses.has(id)
    })

    kept_addresses = tx.keeps_rule(
      "a removed account's address is kept for good, since blocks follow it",
      leave_addresses and withdrawn_addresses.all_old_rows(before.withdrawn_addresses, _ => false),
    )
    proved require kept_addresses

    go_to_newcomers = address_holders.all_changes(before.address_holders, (_, _, holder) => {
      rules.is_new_account(before, after, holder)
    })

    kept_holders = tx.keeps_rule("an address only passes to a new account", go_to_newcomers)
    proved require kept_holders

    // Otherwise a new withdrawal would be taken for an earlier release's.
    tx.guard_rule("loose keys are added before any other change", has_loose_keys)

    keep_loose_keys = loose_addresses.all_changes(before.loose_addresses, (_, _, _) => false)
      and loose_holders.all_changes(before.loose_holders, (_, _, holder) => {
        rules.is_new_account(before, after, holder)
      })

    kept_loose_keys = tx.keeps_rule(
      "once loose keys are added they stay, and only pass to a new account",
      keep_loose_keys or not before.has_loose_keys,
    )
    proved require kept_loose_keys

    are_named_by_helpers = named_addresses.all_changes(before.named_addresses, (id, _, address) => {
      if after.is_offline(id) { after.helper_of(id) == caller.id } else { address is none }
    })

    kept_naming =
      tx.keeps_rule("only their helper names an offline relative's address", are_named_by_helpers)
    proved require kept_naming

    are_erased = people.all_changes(before.people, (id, _, _) => {
      not rules.ends_offline_life(before, after, id)
        or not (sharing.has(id) or named_addresses.has(id))
    })

    kept_erasure =
      tx.keeps_rule("an offline relative who dies or is removed leaves no details", are_erased)
    proved require kept_erasure

    are_given = places.all_changes(before.places, (account_id, old_place, new_place) => {
      (none, some(id)) = (old_place, new_place) else return false
      rules.may_give_place(before, caller, id, account_id)
        and rules.gets_account(before, after, id)
        and not people.has(account_id)
        and before.named_addresses.get(id) is some(named)
        and withdrawn_addresses.get(account_id) == address_key(named)
    })

    are_taken = people.all_changes(before.people, (id, _, _) => {
      not rules.gets_account(before, after, id)
        or not places.all_changes(before.places, (_, _, place) => place != id)
    })

    kept_places = tx.keeps_rule(
      "a place is only taken if its helper and a different organizer agree",
      are_given and are_taken,
    )
    proved require kept_places

    // These three are only checked, since a proof can't tell what the sign-in library has saved.
    joined_there = places.all_changes(before.places, (account_id, _, _) => {
      member = tx.members.get(account_id) else return true
      withdrawn_addresses.get(account_id) == address_key(member.name)
    })

    tx.guard_rule("whoever takes a place signs in with the address that was named", joined_there)

    take_addresses = people.all_changes(before.people, (id, old_person, _) => {
      (none, some(member)) = (old_person, tx.members.get(id)) else return true
      address_holders.get(address_key(member.name)) == id
    })

    tx.guard_rule("a new account takes over the blocks of its address", take_addresses)

    // Someone who is invited can never take the place, so no block of that relative would hold.
    invited_elsewhere = people.all_changes(before.people, (id, old_person, _) => {
      (none, some(member)) = (old_person, tx.members.get(id)) else return true
      not member.invited or after.named_at(member.name).is_empty()
    })

    tx.guard_rule("nobody is invited at an offline relative's address", invited_elsewhere)

    // No mutation can make anyone their own ancestor. This doesn't rest on the guard in
    // `invariants`, so a mutation that edits `ties` needs a claim, as `ties.confirm` has.
    if not tx.skips_proof {
      proved require if is_loop_free(before.tie_list()) { is_loop_free(after.tie_list()) }
    }
  }

  // These run after every change too, and on all the rows when a new release starts.
  fn invariants(before: State, after: State, edit checks: saved_state.Checks) {
    are_well_formed = after.ties.all_changes(before.ties, (key, _, new_tie) => {
      tie = new_tie else return true
      key == tie.key()
        and tie.first != tie.second
        and after.is_in_family(tie.first)
        and after.is_in_family(tie.second)
    })

    checks.guard_rule("a tie joins two people who are in the family", are_well_formed)

    none_dangle = after.people.all_changes(before.people, (id, _, _) => {
      after.is_in_family(id) or not after.ties.all().values().any(tie => tie.involves(id))
    })

    checks.guard_rule("someone who has a tie stays in the family", none_dangle)

    has_same_ties = after.ties.all_changes(before.ties, (_, _, _) => false)
    checks.guard_rule("nobody is their own ancestor", has_same_ties or makes_no_loop(before, after))
  }
}

// A new loop has to go through a new tie, and at a start every tie counts as new.
fn makes_no_loop(before: State, after: State) -> Bool {
  family = after.family()
  after.ties.all_changes(before.ties, (_, _, new_tie) => {
    tie = new_tie else return true
    not family.has_loop_through(tie)
  })
}
