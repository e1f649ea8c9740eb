// Starts the server, which embeds the built page. Its settings are HOST, PORT, HOSTS, DATA,
// STET_BEHIND_PROXY, ADMIN_EMAIL, ADMIN_PASSWORD and those in mail_settings.stet.

import cores
import settings
import system
import server/backend
import server/built_page
import server/compression
import server/config
import server/earlier_pages
import server/http
import server/private_rows
import server/saved_state
import ./access
import ./desk
import ./people
import ./privacy
import ./routes
import ./state { database }

// Only these functions can look inside a script, a summary or a ruling. The invariants only count
// what's there.
claim never uses private_rows.read_as except [
  access.whole_script,
  access.summaries_of,
  access.all_rulings,
  access.released_script,
  access.released_rulings,
  access.own_summaries,
  state.State.invariants,
]

// These are the only calls that can read a script without being an editor's. If you add one, prove
// in privacy.stet that it gives nothing away.
claim never uses access.released_script except [
  desk.assignments,
  desk.my_sitting,
  desk.open_bulletin,
  desk.save_summary,
]

claim never uses access.released_rulings except [desk.my_sitting]

fn main() {
  system.private_file_modes()  // so that this machine's other users can't read what it saves
  host = settings.host("HOST") else "127.0.0.1"
  port = settings.port("PORT") else 8080
  routes.config().validate(host)  // so that a bad setting stops it before it upgrades the data
  var page = built_page.load()
  with saved_state.Store = database.open(state.store_options) {
    // After a deploy, a returning visitor then downloads only what has changed in the scripts.
    earlier_pages.remember(edit page, database.upload_folder().path)
    people.add_first_admin()

    // Up to four cores serve requests. They share what's provided above, and each has its own
    // copy of anything that's created inside this call (stet doc SERVICE.cores).
    cores.each(config.core_count(port), _ => {
      http.serve(
        host,
        port,
        routes.config(),
        routes.identify,
        backend.error_response,
        store: database.upkeep(),
        router => {
          routes.add(edit router)

          router.public_page("GET /*", page)
          router.health("/healthz", () => true)
        },
        order: compression.Gzipped(),
      )
    })
  }
}
