// The names that the whole family sees, and the people who are added without an account.
import calls { Edit, Seen }
import server/backend { Tx, User }
import ../share/naming { Named }
import ./access
import ./notices
import ./person { Person, Profile }
import ./state { State }
import ./ties

export query everyone(user: User, db: State) -> List<Named> {
  access.everyone(db, access.viewer_for(db, user))
}

// The user, and those in memory or offline for whom they speak.
export query spoken_for(user: User, db: State) -> List<Named> {
  viewer = access.viewer_for(db, user)
  access.everyone(db, viewer).filter(named => access.speaks_for(db, viewer, named.id))
}

export mutation update(user: User, edit db: State, id: Text, change: Edit<Profile>) -> Profile {
  var saved = access.person_to_rename(db, access.viewer_for(db, user), id)
  saved.profile = change.over(saved.profile)
  db.people.put(id, saved)
  saved.profile
}

export mutation remember(user: User, edit db: State, edit tx: Tx, profile: Profile) -> Text {
  (viewer, id) = (access.viewer_for(db, user), tx.new_id())
  db.people.insert(id, Person { profile, standing: :remembered(viewer.id) })
  id
}

export mutation add_offline(user: User, edit db: State, edit tx: Tx, profile: Profile) -> Text {
  (viewer, id) = (access.viewer_for(db, user), tx.new_id())
  db.people.insert(id, Person { profile, standing: :offline(viewer.id) })
  id
}

// Puts an offline relative in memory, for good.
export mutation record_death(user: User, edit db: State, edit tx: Tx, seen: Seen<Named>) {
  claim identical(db.ties, (old db).ties) and identical(db.requests, (old db).requests)

  (viewer, id) = (access.viewer_for(db, user), seen.value.id)
  access.check_looks_after(db, viewer, id)
  seen.check_unchanged(access.person(db, viewer, id))
  turns = notices.turns(db, tx)
  db.people.put(id, Person {
    ..access.person_to_edit(db, viewer, id),
    standing: :remembered(viewer.id),
  })

  db.erase_offline_rows(id)
  notices.announce_passed(edit db, edit tx, turns)
}

// Removes someone in memory, or an offline relative, who was added by mistake.
export mutation remove(user: User, edit db: State, seen: Seen<Named>) {
  (viewer, id) = (access.viewer_for(db, user), seen.value.id)
  saved = access.person_to_edit(db, viewer, id)
  if saved.standing is :relative {
    fail calls.invalid("Only someone who has no account can be removed.")
  }

  seen.check_unchanged(access.person(db, viewer, id))
  if db.ties.all().values().any(tie => tie.involves(id)) {
    fail calls.invalid(
      "{saved.profile.name} still has ties, which an organizer has to remove first."
    )
  }

  if db.is_offline(id) { db.erase_offline_rows(id) }
  db.people.remove(id)
  ties.drop_requests(edit db, request => request.tie.involves(id))
}
