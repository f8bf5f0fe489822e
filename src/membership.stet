// What organizers do to other people's accounts. They can also demote or disable each other, but
// not themselves, so one is always left.
//
// Nothing here sets a password or an address, since whoever can do that can sign in as anyone, and
// read what's private to them. People choose their own passwords, by a link that's mailed to them.
import calls
import fields
import server/backend { After, Staff, Tx, User }
import server/members
import server/password_reset
import ../share/naming { Name, Named }
import ./access
import ./account_mail
import ./card { Card }
import ./card_terms { shared_card }
import ./notices
import ./person { Person, Profile }
import ./roles
import ./roles { Role }
import ./state { database, State }
import ./ties

// If the role went to whoever joined first, a stranger could take over a new server. If no
// organizer can sign in, a new ADMIN_EMAIL adds another, who can then disable the old ones.
pub fn add_first_organizer() {
  members.add_admin_from_env_with(
    "ADMIN_EMAIL",
    "ADMIN_PASSWORD",
    database,
    Role.organizer.rank(),
    (draft, organizer) => {
      if not roles.is_organizer(draft.tx.role) { panic("this change is made as the organizer") }
      draft.state.add_account(organizer.id, organizer.name, new_relative("Organizer"))
      notices.announce_to(edit draft.state, edit draft.tx, organizer.id)
    },
  )
}

fn new_relative(name: Name) -> Person { Person { profile: Profile { name }, standing: :relative } }

pub type Status = waiting | invited | relative | organizer | disabled

// An offline relative for whom a waiting account's address has been named.
pub data Place { person: Named, why_not: Text? }

// Here and in the mutations below, `id` is the person's and not their account's.
pub data Account {
  key id: Text,
  name: Text,
  email: Text,
  status: Status,
  is_me: Bool,
  places: List<Place>,
}

pub Account is fields.Fields

export query list(staff: Staff) -> List<Account> {
  database.members().list().items.filter_map(member => {
    id = database.state().person_of(member.id)
    person = try database.state().people.get(id)
    some(Account {
      id,
      name: person.profile.name,
      email: member.name,
      status: status_of(
        is_disabled: member.disabled,
        is_invited: member.invited,
        is_waiting: person.standing is :waiting,
        is_organizer: roles.is_organizer(member.role),
      ),
      is_me: member.id == staff.id,
      places: if person.standing is :waiting and not member.disabled {
        places_at(database.state(), staff, member.name)
      } else {
        []
      },
    })
  })
}

fn places_at(db: State, staff: Staff, address: Str) -> List<Place> {
  viewer = access.viewer_for(db, User.of_staff(staff))
  db.named_at(address).map(id => {
    person = access.person(db, viewer, id)
    helper = person.helper else panic("only an offline relative has a named address")
    Place { why_not: access.why_not_give_place(db, viewer, helper), person }
  })
}

table status_of(
  is_disabled: Bool,
  is_invited: Bool,
  is_waiting: Bool,
  is_organizer: Bool,
) -> Status {
  true | _    | _    | _    => :disabled
  _    | true | _    | _    => :invited
  _    | _    | true | _    => :waiting
  _    | _    | _    | true => :organizer
  _    | _    | _    | _    => :relative
}

fn account_holder(db: State, id: Str) -> Person {
  if db.people.get(id) is some(person) and person.standing is :waiting | :relative { return person }
  fail calls.not_found("There's no such account.")
}

export mutation let_in(_: Staff, edit db: State, id: Text) {
  person = account_holder(db, id)
  if person.is_disabled { fail calls.invalid("That account has been disabled.") }
  if person.standing is :waiting { db.people.put(id, Person { ..person, standing: :relative }) }
}

// Adds a relative, and mails them a link. Until they've used it, inviting them again by the same
// name sends a new one. Checking the mail settings needs a port, which a transaction can't use. So
// this returns `After`, and Invitation's `save` is the transaction.
export mutation invite(_: Staff, name: Name, email: Text) -> After<Invitation, ()> {
  account_mail.check_can_send()
  After(Invitation { name, email })
}

data Invitation { name: Name, email: Text }

Invitation is backend.Change {
  fn save(self, staff: Staff, edit db: State, edit tx: Tx) {
    member = password_reset.invite(edit tx, @email, members.as_staff(staff), database)
    invited = db.people.get(db.person_of(member.id)) else {
      check_has_no_place(db, staff, member.name)
      return db.add_account(member.id, member.name, new_relative(@name))
    }

    if invited.profile.name != @name {
      fail calls.invalid(
        "That address has already been invited, as {invited.profile.name}. Each person needs an address of their own."
      )
    }
  }
}

// Someone who is invited can never take a place, so no block of that relative would hold.
fn check_has_no_place(db: State, staff: Staff, address: Str) {
  relatives = places_at(db, staff, address).map(place => {
    helper = place.person.helper else panic("only an offline relative has a named address")
    "{place.person.label()}, whom {helper.label} looks after"
  })

  if relatives.is_empty() { return }
  fail calls.invalid(
    "That address is named for {relatives.join(", and for ")}. An invitation would make a separate person. They should join at that address, and wait to be let in."
  )
}

// Removes someone who hasn't accepted, which ends their link and frees their address. Whoever has
// it next is blocked by the same people.
export mutation withdraw(staff: Staff, edit db: State, edit tx: Tx, id: Text) {
  _ = account_holder(db, id)
  member = tx.members.get(db.account_of(id))
    else panic("everyone who isn't in memory or offline has an account")
  members.withdraw_invitation(edit tx, db.account_of(id), members.as_staff(staff), database)
  db.remove_account(id, member.name)
  ties.drop_requests(edit db, request => request.tie.involves(id))
}

export mutation set_role(staff: Staff, edit db: State, edit tx: Tx, id: Text, role: Role) {
  if account_holder(db, id).standing is :waiting { fail calls.invalid("Let them in first.") }
  was_organizer =
    tx.members.get(db.account_of(id)) is some(member) and roles.is_organizer(member.role)
  turns = notices.turns(db, tx)
  members.set_role(edit tx, db.account_of(id), role.rank(), members.as_staff(staff), database)

  if role is :organizer { ties.count_as_organizers(edit db, id) }

  // What they proposed for others may have rested on their role.
  if was_organizer and role is :member {
    ties.drop_requests(edit db, it => it.proposer_id == id and it.from_id != id)
  }

  notices.announce_passed(edit db, edit tx, turns)
}

// They're signed out and can't sign in, and what they've proposed is withdrawn.
export mutation set_disabled(
  staff: Staff,
  edit db: State,
  edit tx: Tx,
  id: Text,
  is_disabled: Bool,
) {
  claim if succeeds and is_disabled {
    every reader: Text { shared_card(db, id, reader) == Card {} }
  }

  db.people.put(id, Person { ..account_holder(db, id), is_disabled })
  if is_disabled {
    members.disable(edit tx, db.account_of(id), members.as_staff(staff), database)
    ties.drop_requests(edit db, request => request.proposer_id == id)
  } else {
    turns = notices.turns(db, tx)
    members.enable(edit tx, db.account_of(id), members.as_staff(staff), database)
    notices.announce_passed(edit db, edit tx, turns)
  }
}
