// Starts the server, which embeds the built page. Its settings are HOST, PORT, HOSTS, DATA,
// STET_BEHIND_PROXY, TZ, ADMIN_EMAIL, ADMIN_PASSWORD and those in mail_settings.stet.

import cores
import settings
import system
import server/backend
import server/built_page
import server/compression
import server/config
import server/earlier_pages
import server/http
import server/private_rows
import server/saved_state
import ./applications
import ./attention
import ./board
import ./my_times
import ./people
import ./plan
import ./privacy
import ./routes
import ./shortlist
import ./state { database }

// Only these can look inside a saved shortlist or anyone's times, and they only open the caller's
// own.
claim never uses private_rows.read_as except [state.State.own_shortlist, state.State.own_times]

// A shortlist only reaches these exports. privacy.stet proves that the queries among them, and all
// the rest, depend on nobody's but the caller's.
claim never uses state.State.own_shortlist except [
  attention.counts,
  board.list,
  board.study,
  plan.mine,
  shortlist.set,
]

// The same goes for someone's times.
claim never uses state.State.own_times except [
  applications.mine,
  attention.counts,
  board.list,
  board.study,
  my_times.add_days_away,
  my_times.add_hours,
  my_times.mine,
  my_times.remove,
  my_times.set_rest,
  plan.mine,
]

fn main() {
  system.private_file_modes()  // so that this machine's other users can't read what it saves
  host = settings.host("HOST") else "127.0.0.1"
  port = settings.port("PORT") else 8080
  routes.config().validate(host)  // so that a bad setting stops it before it upgrades the data
  var page = built_page.load()
  with saved_state.Store = database.open(state.store_options) {
    // After a deploy, a returning visitor then downloads only what has changed in the scripts.
    earlier_pages.remember(edit page, database.upload_folder().path)
    people.add_first_admin()

    // Up to four cores serve requests. They share what's provided above, and each has its own
    // copy of anything that's created inside this call (stet doc SERVICE.cores).
    cores.each(config.core_count(port), _ => {
      http.serve(
        host,
        port,
        routes.config(),
        routes.identify,
        backend.error_response,
        store: database.upkeep(),
        router => {
          routes.add(edit router)

          router.public_page("GET /*", page)
          router.health("/healthz", () => true)
        },
        order: compression.Gzipped(),
      )
    })
  }
}
