// Starts the server, which embeds the built page. Its settings are HOST, PORT, HOSTS, DATA,
// STET_BEHIND_PROXY, ADMIN_EMAIL, ADMIN_PASSWORD and those in mail_settings.stet.

import cores
import settings
import system
import server/backend
import server/built_page
import server/compression
import server/config
import server/earlier_pages
import server/http
import server/private_rows
import server/saved_state
import ./access
import ./card_access
import ./directory
import ./membership
import ./places
import ./privacy  // so that a release proves it
import ./routes
import ./sharing
import ./state { database }
import ./upgrades

// Only these can look inside someone's details, circles and blocks, and each has a claim about
// what it gives out.
claim never uses private_rows.read_as except [
  card_access.sharing_of,
  card_access.card_of,
  card_access.care_of_cards,
  card_access.hand_over_sharing,
]

// Another person's details leave only in these two replies, which claim whose name is beside them.
claim never uses card_access.card_of except [directory.list, directory.one]

// Nor can other code write them. `save` keeps every block, and `set_blocked` changes just one.
claim never uses private_rows.Private.new except [
  sharing.save,
  sharing.set_blocked,
  card_access.hand_over_sharing,
]

// That one's only caller claims what it keeps.
claim never uses card_access.hand_over_sharing except [places.let_in_as]

// Only their helper is shown the address that's named for an offline relative.
claim never uses state.State.named_address except [access.named_address]

fn main() {
  system.private_file_modes()  // so that this machine's other users can't read what it saves
  host = settings.host("HOST") else "127.0.0.1"
  port = settings.port("PORT") else 8080
  routes.config().validate(host)  // so that a bad setting stops it before it upgrades the data
  var page = built_page.load()
  with saved_state.Store = database.open(state.store_options) {
    // After a deploy, a returning visitor then downloads only what has changed in the scripts.
    earlier_pages.remember(edit page, database.upload_folder().path)
    upgrades.run()
    membership.add_first_organizer()

    // Up to four cores serve requests. They share what's provided above, and each has its own
    // copy of anything that's created inside this call (stet doc SERVICE.cores).
    cores.each(config.core_count(port), _ => {
      http.serve(
        host,
        port,
        routes.config(),
        routes.identify,
        backend.error_response,
        store: database.upkeep(),
        router => {
          routes.add(edit router)

          router.public_page("GET /*", page)
          router.health("/healthz", () => true)
        },
        order: compression.Gzipped(),
      )
    })
  }
}
