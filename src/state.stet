// What the server saves. Rows are held in memory, and each change is synced to a log on disk before
// the reply is sent.
import server/members
import server/saved_state
import server/store
import ./person { Person }
import ./roles { Role }
import ./rules

pub type State {
  pub people: store.Table<Text, Person> = store.Table(),  // by their account's id, if they have one
}

pub State is store.Tables

pub const database = saved_state.Database<State>.new()

// Users sign in with an email address that they've shown is theirs. Their session is in a cookie.
pub const store_options: saved_state.Options = saved_state.Options {
  members: members.Options {
    token_transport: :cookie,
    names: :confirmed_emails,
    top_role: Role.organizer.rank(),  // so that an organizer who leaves can be removed by another
  },
}

pub State is saved_state.Stored {
  keeps_members = true
  keeps_jobs = true
  staff_role = Role.organizer.rank()

  // This runs after every change, and nothing is saved if a rule is broken. Each `proved require`
  // has `stet prove` show that no mutation can break that rule.
  fn rules(before: State, after: State, edit tx: saved_state.Tx) {
    // A new table won't compile until it's listed here.
    State { people } = after
    caller = rules.Caller { id: tx.user_id, is_organizer: roles.is_organizer(tx.role) }

    may_change_people = people.all_changes(before.people, (id, old_person, new_person) => {
      rules.may_change_person(caller, id, old_person, new_person)
    })

    kept_people = tx.keeps_rule("only an organizer lets someone in", may_change_people)
    proved require kept_people
  }
}
