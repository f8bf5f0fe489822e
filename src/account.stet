// Joining, signing in, and a user's own account.
import calls
import server/backend { Password, Session, User }
import ../share/naming { Name }
import ./access
import ./account_mail
import ./living_family { LivingFamilies }
import ./person { Person, Profile }
import ./state { database, State }

// `requests` counts the ties that the user could confirm, and `newcomers` those whom they could let
// in.
pub data Me {
  id: Text,
  profile: Profile,
  is_waiting: Bool,
  is_organizer: Bool = false,
  requests: Int = 0,
  newcomers: Int = 0,
}

export query me(user: User, db: State) -> Me {
  id = db.person_of(user.id)
  person = db.people.get(id) else fail calls.not_found()
  if person.standing is :waiting { return Me { id, profile: person.profile, is_waiting: true } }

  viewer = access.viewer_for(db, user)
  families = LivingFamilies.around(db, db.requests.all().values())
  Me {
    id,
    profile: person.profile,
    is_waiting: false,
    is_organizer: viewer.is_organizer,
    requests: access.own_requests(db, families, viewer)
      .count(request => access.may_confirm(db, families, viewer, request)),
    newcomers: access.newcomer_count(db, viewer),
  }
}

// A server that was started with no settings has nobody who could let anyone in.
export query has_organizer(_user: User, db: State) -> Bool {
  db.people.all().values().any(person => person.standing is :relative)
}

// The page calls this twice: the first call mails a code, and the second brings it. Without that, a
// stranger could take someone's address, and be let in by an organizer who goes by it. The
// function that's passed last runs in the transaction that adds the user.
export mutation join(
  edit session: Session,
  name: Name,
  email: Text,
  password: Password,
  code: Text?,
) by anyone {
  safe to repeat

  account_mail.check_can_send()
  backend.sign_up_with_code(edit session, email, password, code, database, (draft, user) => {
    newcomer = Person { profile: Profile { name }, standing: :waiting }
    draft.state.add_account(user.id, user.name, newcomer)
  })
}

export mutation sign_in(edit session: Session, email: Text, password: Password) by anyone {
  safe to repeat

  backend.sign_in(edit session, email, password, database)
}

export mutation change_password(
  edit session: Session,
  user: User,
  old_password: Password,
  new_password: Password,
) {
  backend.change_password(edit session, user, old_password, new_password, database, (_, _) => {})
}
