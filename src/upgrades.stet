// Brings old data up to date, as the server starts. Each upgrade sets a flag in the State, so it's
// only made once. Data is dated here by the files in saved/, which record each change of its types.
import server/backend { Tx }
import server/rules
import ./living_family { LivingFamilies }
import ./notices
import ./state { database, State }

// Call this before any other change.
pub fn run() {
  // For data from before saved/0007, which kept sign-in addresses with only their capitals folded.
  // It comes first, since `State.rules` refuses every change until the loose keys are there.
  database.change(rules.no_caller(), (db, _) => db.add_loose_keys())

  // For data from before saved/0005, whose requests were only mailed to keepers and organizers.
  database.change(rules.no_caller(), (db, tx) => announce_to_living_family(edit db, edit tx))
}

// Mails the living family to whom those requests have passed.
fn announce_to_living_family(edit db: State, edit tx: Tx) {
  if db.has_told_living_family { return }
  db.has_told_living_family = true
  requests = db.requests.all().values()
  families = LivingFamilies.around(db, requests)
  passed = requests.filter(it => families.of(it.asked_id()).any(id => id != it.proposer_id))
  notices.announce(edit db, edit tx, passed)
}
