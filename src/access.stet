// Who may see and do what. Queries and mutations get a Viewer from here before anything else.
import calls
import server/backend { User }
import ./roles
import ./state { State }

// A caller who has been let in. Only this module can make one, so a query can't ask as someone
// else.
pub check Viewer { pub readonly id: Text, pub readonly is_organizer: Bool }

pub fn viewer_for(db: State, user: User) -> Viewer {
  claim succeeds == (db.people.row(user.id)?.standing == :relative)

  if db.people.get(user.id)?.standing != :relative {
    fail calls.forbidden("You've joined. Now an organizer has to let you in.")
  }

  Viewer { id: user.id, is_organizer: roles.is_organizer(user.role) }
}
