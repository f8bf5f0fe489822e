// The mail that tells someone that a tie is waiting for their answer.
import smtp
import server/backend { Tx }
import server/jobs
import ./access
import ./account_mail
import ./living_family { LivingFamilies }
import ./roles
import ./state { database, State }
import ./tie { Request, Tie }

// Otherwise someone could fill an inbox, by proposing and withdrawing over and over.
const least_time_between = 24h

// Each job holds the id of the account to write to.
data Notices {}

Notices is jobs.Queue { name = "notices" }

// For each request, by its key, the accounts that can confirm it.
pub type Turns { by_request: Map<Text, List<Text>> }

fn turns_for(db: State, tx: Tx, requests: [Request]) -> Turns {
  families = LivingFamilies.around(db, requests)
  accounts = tx.members.list().items.filter(member => not member.disabled and not member.invited)
  active = Set.of(accounts.map(member => db.person_of(member.id)))
  organizers = accounts
    .filter(member => roles.is_organizer(member.role))
    .map(member => db.person_of(member.id))
  var by_request = Map<Text, List<Text>>()
  for request in requests {
    is_agreed = access.is_still_agreed(families, request)
    ids: List<Text> = match access.answerers_for(
      db,
      families,
      request.asked_id(),
      request.proposer_id,
    ) {
      :themselves => [request.asked_id()]
      :living_family(family) => family
      :those_who_speak_for(added_by) => (copy organizers) + [added_by]
    }

    by_request[request.tie.key()] =
      ids.filter(id => is_agreed and id != request.proposer_id and active.has(id))
  }

  Turns { by_request }
}

// Take these before a change to a tie or an account, and pass them to `announce_passed` after it.
pub fn turns(db: State, tx: Tx) -> Turns { turns_for(db, tx, db.requests.all().values()) }

// The same before a new tie. One between two with no account who have the same living family
// changes nobody's, so that skips the other requests.
pub fn turns_before_tie(db: State, tx: Tx, families: LivingFamilies, tie: Tie) -> Turns {
  are_answered_for = db.is_answered_for(tie.first) and db.is_answered_for(tie.second)
  if are_answered_for and families.of(tie.first) == families.of(tie.second) {
    return Turns { by_request: Map() }
  }

  turns(db, tx)
}

// Mails those who can now confirm a request that they couldn't before.
pub fn announce_passed(edit db: State, edit tx: Tx, before: Turns) {
  still_open = before.by_request.keys().filter_map(key => db.requests.get(key))
  for key, ids in turns_for(db, tx, still_open).by_request {
    earlier = before.by_request.get(key) else []
    if ids == earlier { continue }
    told = Set.of(earlier)
    for id in ids {
      if not told.has(id) { notify(edit db, edit tx, id) }
    }
  }
}

pub fn announce(edit db: State, edit tx: Tx, requests: [Request]) {
  for _, ids in turns_for(db, tx, requests).by_request {
    for id in ids { notify(edit db, edit tx, id) }
  }
}

// Mails a new account, if it can confirm a request.
pub fn announce_to(edit db: State, edit tx: Tx, id: Str) {
  if turns(db, tx).by_request.any((_, ids) => ids.has(id)) { notify(edit db, edit tx, id) }
}

fn notify(edit db: State, edit tx: Tx, id: Str) {
  if db.last_notices.get(id) is some(last) and tx.now - last < least_time_between { return }
  db.last_notices.put(id, tx.now)
  Notices {}.add(edit tx, id, db.account_of(id))
}

// Sends the notices until the server stops. They name nobody, since mail is less private than the
// site.
pub fn send_all() {
  (mailer, site_url) = account_mail.read_settings() catch _ { return }
  link: Href = "{site_url}/ties"
  text = "A relative has proposed a family tie, which counts only if you agree.\n\n{link}\n"
  Notices {}.run_calls(database, :one_peer, job => {
    member = database.members().get(job.value) else return
    if member.disabled or member.invited { return }
    address = smtp.Address.parse_international(member.name) else return
    account_mail.send(mailer, address, "A family tie is waiting for your answer", text)
  })
}
