// How an offline relative gets an account. Their helper names an address, and a different organizer
// lets in whoever joined at it.
import calls { Edit, Seen }
import server/account as sign_in
import server/backend { Tx, User }
import ../share/naming { Named }
import ./access { is_relative }
import ./card { Card, Detail }
import ./card_access
import ./card_terms { is_shared, sharing_in_force, shared_card, sharing_as_saved }
import ./notices
import ./state { State }
import ./ties

// It's blank if none has been named.
export query named_address(user: User, db: State, id: Text) -> Text {
  access.named_address(db, access.viewer_for(db, user), id)
}

// This never looks at who has the address, so the helper can't learn that.
export mutation name_address(user: User, edit db: State, id: Text, change: Edit<Text>) -> Text {
  address = change.over(access.named_address(db, access.viewer_for(db, user), id))
  if not address.is_empty() and not sign_in.is_email(address) {
    fail calls.invalid("Enter an email address, or leave this blank.")
  }

  db.name_address(id, address)
  address
}

// The account that's waiting becomes the offline relative who was on the organizer's screen.
export mutation let_in_as(
  user: User,
  edit db: State,
  edit tx: Tx,
  account_id: Text,
  seen: Seen<Named>,
) {
  spec place = seen.value.id
  spec was = sharing_in_force(old db, place)

  claim identical(db.ties, (old db).ties) and identical(db.removals, (old db).removals)
  claim if succeeds {
    db.person_of(account_id) == place
      and is_relative(db, place)
      and not db.people.has(account_id)
      and db.people.row(place)?.profile == (old db).people.row(place)?.profile
  }

  claim if succeeds {
    every key: Text {
      if db.requests.row(key) is some(request) { not request.tie.involves(place) }
    }
  }

  // They keep their details and blocks, and share nothing until they choose to.
  claim if succeeds {
    sharing_in_force(db, place).card == was.card
      and sharing_in_force(db, place).audience.circles.is_empty()
  } by {
    card_terms.passes_blocks_on(db, place)
  }

  claim if succeeds {
    every other: Text {
      if is_relative(old db, other) and was.audience.blocked.has(other) {
        sharing_in_force(db, place).audience.blocked.has(other)
      }
    }
  } by {
    card_terms.passes_blocks_on(db, place)
  }

  // They get no block that wasn't their own, such as one of their helper's.
  claim if succeeds {
    every id in sharing_as_saved(db, place).audience.blocked { was.audience.blocked.has(id) }
  }

  // Whoever had blocked that relative, or any account at the address, gives them nothing.
  claim if succeeds {
    every owner_id: Text, blocked_id: Text {
      if sharing_as_saved(old db, owner_id).audience.blocked.has(blocked_id)
          and (blocked_id == place or db.left_same_address(blocked_id, account_id)) {
        shared_card(db, owner_id, place) == Card {}
      }
    }
  } by {
    card_terms.passes_blocks_on(db, owner_id)
    card_terms.passes_blocks_on(db, place)
    prove db.successor_of(blocked_id) == place
    prove owner_id == place or sharing_in_force(db, owner_id).audience.blocked.has(place)
    prove every detail: Detail { not is_shared(db, owner_id, place, detail) }
  }

  (viewer, id) = (access.viewer_for(db, user), seen.value.id)
  access.check_is_organizer(viewer)
  (some(newcomer), some(member)) = (db.people.get(account_id), tx.members.get(account_id))
    else fail calls.not_found("There's no such account.")
  if newcomer.standing is not :waiting {
    fail calls.invalid("They're already in the family, so they can't take another's place.")
  }

  if newcomer.is_disabled { fail calls.invalid("That account has been disabled.") }

  person = access.person(db, viewer, id)
  helper = person.helper else fail calls.invalid("{person.label()} isn't an offline relative.")
  if not db.named_at(member.name).has(id) {
    fail calls.invalid("That address isn't named for {person.label()}.")
  }

  if access.why_not_give_place(db, viewer, helper) is some(reason) { fail calls.forbidden(reason) }
  seen.check_unchanged(person)

  turns = notices.turns(db, tx)
  card_access.hand_over_sharing(edit db, id, account_id)
  db.give_place(id, account_id, member.name)
  ties.drop_requests(edit db, request => request.tie.involves(id))
  notices.announce_passed(edit db, edit tx, turns)
}
