// A ledger for a community darkroom's one tank of developer. README.md and NOTES.md give the rules
// that it keeps, and README.md says which are proved.

import cores
import net
import settings
import system
import server/auth
import server/config
import server/http
import server/jobs
import server/members
import server/rules
import server/saved_state
import ./accounts
import ./amendments
import ./board
import ./booking_mail
import ./bookings
import ./mailer
import ./notices
import ./passwords
import ./privacy
import ./quote_emails
import ./recipe_settings
import ./roster
import ./state { database }

// Only `replan` saves a plan or queues its emails, so its claims cover every route and job.
claim never uses state.State.save_baths except [state.State.replan]
claim never uses notices.queue except [state.State.replan]
claim never uses notices.post except [notices.queue]
claim before jobs.Queue.add<notices.MoveOutbox>(_, _, _, _) inside notices.post { true }

// The same goes for `announce_quote` and the emails that give a development time.
claim never uses quote_emails.post except [state.State.announce_quote]
claim before jobs.Queue.add<quote_emails.QuoteOutbox>(_, _, _, _) inside quote_emails.post { true }

fn add_routes(edit router: http.Router<Text>) {
  accounts.add_routes(edit router)
  amendments.add_routes(edit router)
  board.add_routes(edit router)
  bookings.add_routes(edit router)
  booking_mail.add_senders(edit router)
  passwords.add_routes(edit router)
  router.health("/healthz", () => true)
}

fn sign_in(request: http.SignInRequest) -> auth.SignIn<Text> {
  members.identify_caller(request, database.members())
}

// Clients then wait until the server is serving. Port 0 means any that's free, which can't be
// reserved, so that only tries the host.
fn take_port(host: net.Host, port: net.Port) {
  if port == 0 { _ = net.listen(host, port) } else { config.reserve_port(host, port) }
}

fn main() {
  system.private_file_modes()  // so that this machine's other users can't read what it saves
  host = settings.host("HOST") else "127.0.0.1"
  port = settings.port("PORT") else 8080
  http_config = http.Config { max_body: 65_536, logged_params: ["id"] }

  // Check the settings and take the port first, since opening the data may upgrade it, and a new
  // recipe may push bookings. Neither can be undone.
  http_config.validate(host)
  recipe = recipe_settings.read()
  core_count = config.core_count(port)
  with settings.Given = settings.give(mailer.from_settings()),
      settings.Given = settings.give(booking_mail.zone_from_settings()),
      settings.Given = settings.give(roster.from_settings()) {
    take_port(host, port)
    with saved_state.Store = database.open(saved_state.Options { members: accounts.options }) {
      recipe.apply()
      if database.state().has_old_counts() {
        database.change(rules.no_caller(), state.State.carry_over_counts)
      }

      cores.each(core_count, _ => {
        http.serve(
          host,
          port,
          http_config,
          sign_in,
          http.coded_errors,
          add_routes,
          store: database.upkeep(),
        )
      })
    }
  }
}
