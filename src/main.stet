// Starts the server, which embeds the built page. Its settings are HOST, PORT, HOSTS, DATA,
// STET_BEHIND_PROXY, ADMIN_EMAIL, ADMIN_PASSWORD and those in mail_settings.stet.

import cores
import settings
import system
import server/backend
import server/built_page
import server/compression
import server/config
import server/earlier_pages
import server/http
import server/private_rows
import server/saved_state
import ./access
import ./earlier_students
import ./funds
import ./offers
import ./people
import ./plans
import ./pledges
import ./portfolio
import ./privacy
import ./routes
import ./state { database }

// Only access.stet and the invariants, which show nothing, can look inside a professor's funds.
claim never uses private_rows.read_as except [state.State.funds_of, state.State.invariants]
claim never uses state.State.funds_of except [access.funds, access.own_funds]

// The first three of these are for administrators, and privacy.stet has a proof for each of the
// other four. So add a proof there for anything that you add here.
claim never uses access.funds except [funds.list, funds.set, offers.decide]

claim never uses access.own_funds except [
  pledges.mine,
  pledges.set_year,
  portfolio.mine,
  portfolio.chances,
]

// Funds are only erased when an administrator has asked to promote or remove that very person.
claim never uses state.State.erase_funds except [people.set_role, people.withdraw]

// Only an agreement moves someone else's money, and never a withdrawal, a no or a cancellation.
claim never uses state.State.carry_out except [plans.agree, plans.propose]

fn main() {
  system.private_file_modes()  // so that this machine's other users can't read what it saves
  host = settings.host("HOST") else "127.0.0.1"
  port = settings.port("PORT") else 8080
  routes.config().validate(host)  // so that a bad setting stops it before it upgrades the data
  var page = built_page.load()
  with saved_state.Store = database.open(state.store_options) {
    // After a deploy, a returning visitor then downloads only what has changed in the scripts.
    earlier_pages.remember(edit page, database.upload_folder().path)
    people.add_first_admin()
    earlier_students.mark_all()

    // Up to four cores serve requests. They share what's provided above, and each has its own
    // copy of anything that's created inside this call (stet doc SERVICE.cores).
    cores.each(config.core_count(port), _ => {
      http.serve(
        host,
        port,
        routes.config(),
        routes.identify,
        backend.error_response,
        store: database.upkeep(),
        router => {
          routes.add(edit router)

          router.public_page("GET /*", page)
          router.health("/healthz", () => true)
        },
        order: compression.Gzipped(),
      )
    })
  }
}
