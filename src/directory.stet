// Each relative's personal directory.
import server/backend { User }
import ./access
import ./state { State }

pub data Entry { key id: Text, name: Text }

export query list(user: User, db: State) -> List<Entry> {
  viewer = access.viewer_for(db, user)
  var entries = List<Entry>()
  for row in db.people.all() {
    person = row.value()
    if row.key() != viewer.id and person.standing is not :waiting {
      entries.push(Entry { id: row.key(), name: person.profile.name })
    }
  }

  entries
}
