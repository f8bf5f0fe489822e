// The mail that tells someone that a tie is waiting for their answer.
import smtp
import server/backend { Tx }
import server/jobs
import ./access
import ./account_mail
import ./living_family { LivingFamilies }
import ./roles
import ./state { database, State }
import ./tie { Request }

// Otherwise someone could fill an inbox, by proposing and withdrawing over and over.
const least_time_between = 24h

// Each job holds the id of the account to write to.
data Notices {}

Notices is jobs.Queue { name = "notices" }

// The accounts that could confirm a request.
fn answerers(db: State, tx: Tx, families: LivingFamilies, request: Request) -> List<Text> {
  match access.answerers_for(db, families, request.asked_id(), request.proposer_id) {
    :themselves => [request.asked_id()]
    :living_family(ids) => ids
    :keeper_or_organizers(keeper_id) => {
      accounts = tx.members.list().items
        .filter(member => member.id == keeper_id or roles.is_organizer(member.role))
      accounts.map(member => member.id).filter(id => id != request.proposer_id)
    }
  }
}

pub fn announce(edit db: State, edit tx: Tx, families: LivingFamilies, request: Request) {
  for id in answerers(db, tx, families, request) {
    if db.last_notices.get(id) is some(last) and tx.now - last < least_time_between { continue }
    db.last_notices.put(id, tx.now)
    Notices {}.add(edit tx, id, id)
  }
}

// Sends the notices until the server stops. They name nobody, since mail is less private than the
// site.
pub fn send_all() {
  (mailer, site_url) = account_mail.read_settings() catch _ { return }
  link: Href = "{site_url}/ties"
  text = "A relative has proposed a family tie, which counts only if you agree.\n\n{link}\n"
  Notices {}.run_calls(database, :one_peer, job => {
    member = database.members().get(job.value) else return
    if member.disabled or member.invited { return }
    address = smtp.Address.parse_international(member.name) else return
    account_mail.send(mailer, address, "A family tie is waiting for your answer", text)
  })
}
