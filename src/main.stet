// Starts the server, which embeds the built page. Its settings are HOST, PORT, HOSTS, DATA,
// STET_BEHIND_PROXY, ADMIN_EMAIL, ADMIN_PASSWORD and those in mail_settings.stet.

import cores
import settings
import system
import server/backend
import server/built_page
import server/compression
import server/config
import server/earlier_pages
import server/http
import server/private_rows
import server/saved_state
import ./access
import ./break_lemmas       // so that it's proved
import ./forecast_promises  // likewise
import ./offers
import ./people
import ./privacy
import ./routes
import ./state { database }
import ./volunteer_offers

// A day and its history can only be opened by the functions that check who is asking, and by the
// rules.
claim never uses private_rows.read_as except [
  access.open_day,
  access.events,
  state.State.rules,
  state.State.invariants,
]

// The rules only let a step move in a change that notes an acceptance. So declining an offer can't
// move one, and nor can any other mutation.
claim never uses state.State.note_step_accepted except [offers.accept]

// Likewise, a captain can only change another table's headcount by accepting its volunteers.
claim never uses state.State.note_volunteers_accepted except [volunteer_offers.accept]

fn main() {
  system.private_file_modes()  // so that this machine's other users can't read what it saves
  host = settings.host("HOST") else "127.0.0.1"
  port = settings.port("PORT") else 8080
  routes.config().validate(host)  // so that a bad setting stops it before it upgrades the data
  var page = built_page.load()
  with saved_state.Store = database.open(state.store_options) {
    // After a deploy, a returning visitor then downloads only what has changed in the scripts.
    earlier_pages.remember(edit page, database.upload_folder().path)
    people.add_first_admin()

    // Up to four cores serve requests. They share what's provided above, and each has its own
    // copy of anything that's created inside this call (stet doc SERVICE.cores).
    cores.each(config.core_count(port), _ => {
      http.serve(
        host,
        port,
        routes.config(),
        routes.identify,
        backend.error_response,
        store: database.upkeep(),
        router => {
          routes.add(edit router)

          router.public_page("GET /*", page)
          router.health("/healthz", () => true)
        },
        order: compression.Gzipped(),
      )
    })
  }
}
