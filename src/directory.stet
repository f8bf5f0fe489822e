// Each relative's personal directory.
import server/backend { User }
import ./access
import ./card { Card }
import ./state { State }

pub data Entry { key id: Text, name: Text, card: Card }

export query list(user: User, db: State) -> List<Entry> {
  viewer = access.viewer_for(db, user)
  family = db.family()
  access.everyone(db, viewer).filter(person => person.id != viewer.id).map(person => Entry {
    id: person.id,
    name: person.name,
    card: access.card_of(db, viewer, family, person.id),
  })
}
