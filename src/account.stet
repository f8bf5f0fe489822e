// Joining, signing in, and a user's own account.
import calls
import server/backend { Password, Session, User }
import ./account_mail
import ./person { Name, Person, Profile }
import ./roles
import ./state { database, State }

// `newcomers` counts those whom this user could let in.
pub data Me { id: Text, profile: Profile, is_waiting: Bool, is_organizer: Bool, newcomers: Int }

// This is all that someone may see while they wait to be let in.
export query me(user: User, db: State) -> Me {
  person = db.people.get(user.id) else fail calls.not_found()
  is_organizer = roles.is_organizer(user.role)
  Me {
    id: user.id,
    profile: person.profile,
    is_waiting: person.standing is :waiting,
    is_organizer,
    newcomers: if is_organizer {
      db.people.all().values().count(it => it.standing is :waiting and not it.is_disabled)
    } else {
      0
    },
  }
}

// A server that was started with no settings has nobody who could let anyone in.
export query has_organizer(_user: User, db: State) -> Bool {
  db.people.all().values().any(person => person.standing is :relative)
}

// The page calls this twice: the first call mails a code, and the second brings it. Without that, a
// stranger could take someone's address, and be let in by an organizer who goes by it. The
// function that's passed last runs in the transaction that adds the user.
export mutation join(
  edit session: Session,
  name: Name,
  email: Text,
  password: Password,
  code: Text?,
) by anyone {
  safe to repeat

  account_mail.check_can_send()
  backend.sign_up_with_code(edit session, email, password, code, database, (draft, user) => {
    draft.state.people.insert(user.id, Person { profile: Profile { name }, standing: :waiting })
  })
}

export mutation sign_in(edit session: Session, email: Text, password: Password) by anyone {
  safe to repeat

  backend.sign_in(edit session, email, password, database)
}

export mutation change_password(
  edit session: Session,
  user: User,
  old_password: Password,
  new_password: Password,
) {
  backend.change_password(edit session, user, old_password, new_password, database, (_, _) => {})
}
