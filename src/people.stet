// The names that the whole family sees, and the people who are added without an account.
import calls { Edit, Seen }
import server/backend { Tx, User }
import ./access
import ./person { Named, Person, Profile }
import ./state { State }
import ./ties

export query everyone(user: User, db: State) -> List<Named> {
  access.everyone(db, access.viewer_for(db, user))
}

// The user, and those in memory or offline for whom they speak.
export query spoken_for(user: User, db: State) -> List<Named> {
  viewer = access.viewer_for(db, user)
  access.everyone(db, viewer).filter(named => access.speaks_for(db, viewer, named.id))
}

export mutation update(user: User, edit db: State, id: Text, change: Edit<Profile>) -> Profile {
  var saved = access.person_to_rename(db, access.viewer_for(db, user), id)
  saved.profile = change.over(saved.profile)
  db.people.put(id, saved)
  saved.profile
}

export mutation remember(user: User, edit db: State, edit tx: Tx, profile: Profile) -> Text {
  (viewer, id) = (access.viewer_for(db, user), tx.new_id())
  db.people.insert(id, Person { profile, standing: :remembered(viewer.id) })
  id
}

export mutation add_offline(user: User, edit db: State, edit tx: Tx, profile: Profile) -> Text {
  (viewer, id) = (access.viewer_for(db, user), tx.new_id())
  db.people.insert(id, Person { profile, standing: :offline(viewer.id) })
  id
}

// Removes someone in memory, or an offline relative, who was added by mistake.
export mutation remove(user: User, edit db: State, seen: Seen<Named>) {
  (viewer, id) = (access.viewer_for(db, user), seen.value.id)
  saved = access.person_to_edit(db, viewer, id)
  if saved.standing is :relative {
    fail calls.invalid("Only someone who has no account can be removed.")
  }

  seen.check_unchanged(access.person(db, viewer, id))
  if db.ties.all().values().any(tie => tie.involves(id)) {
    fail calls.invalid(
      "{saved.profile.name} still has ties, which an organizer has to remove first."
    )
  }

  if db.is_offline(id) { db.erase_offline_rows(id) }
  db.people.remove(id)
  ties.drop_requests(edit db, request => request.tie.involves(id))
}
