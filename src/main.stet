// Starts the server, which embeds the built page. Its settings are HOST, PORT, HOSTS, DATA,
// STET_BEHIND_PROXY, ADMIN_EMAIL, ADMIN_PASSWORD and those in mail_settings.stet.

import cores
import settings
import system
import server/backend
import server/built_page
import server/compression
import server/config
import server/earlier_pages
import server/http
import server/members
import server/private_rows
import server/saved_state
import ./checks
import ./people
import ./playing
import ./reset
import ./routes
import ./state { database }

// A secret message is read only to show it to its signer, to mark the answer that ends its turn,
// and to enforce the rules.
claim never uses private_rows.read_as except [
  state.State.own_secret,
  state.State.own_check_secret,
  state.State.answer,
  state.State.answer_in_check,
  state.State.rules,
]

// So no export but this one can read it for its signer, whoever it might pass off as that pupil.
claim never uses state.State.own_secret except [playing.now]

// And only these two, which secrecy.stet has proofs about, can draw it or mark against it.
claim never uses state.State.draw except [playing.draw]
claim never uses state.State.answer except [playing.answer]

// The same goes for a check, where the signer may be the teacher.
claim never uses state.State.own_check_secret except [playing.now, checks.now]
claim never uses state.State.draw_in_check except [checks.draw]
claim never uses state.State.answer_in_check except [checks.answer]

// Whoever chooses a password can sign in with it for good, so no role is enough to set one. Stet's
// own ways to change it take the old password, or a link that was mailed to the account's owner.
// The only other is a pupil's reset code.
claim never uses members.set_password except [reset.set_by_code]

fn main() {
  system.private_file_modes()  // so that this machine's other users can't read what it saves
  host = settings.host("HOST") else "127.0.0.1"
  port = settings.port("PORT") else 8080
  routes.config().validate(host)  // so that a bad setting stops it before it upgrades the data
  var page = built_page.load()
  with saved_state.Store = database.open(state.store_options) {
    // After a deploy, a returning visitor then downloads only what has changed in the scripts.
    earlier_pages.remember(edit page, database.upload_folder().path)
    people.add_first_admin()

    // Up to four cores serve requests. They share what's provided above, and each has its own
    // copy of anything that's created inside this call (stet doc SERVICE.cores).
    cores.each(config.core_count(port), _ => {
      http.serve(
        host,
        port,
        routes.config(),
        routes.identify,
        backend.error_response,
        store: database.upkeep(),
        router => {
          routes.add(edit router)

          router.public_page("GET /*", page)
          router.health("/healthz", () => true)
        },
        order: compression.Gzipped(),
      )
    })
  }
}
