// A service for ballot-comparison audits of an election. README.md has its routes and its
// arithmetic, and NOTES.md the rules that must always hold.

import cores
import settings
import system
import server/auth
import server/config
import server/http
import server/members
import server/saved_state
import ./accounts
import ./audits
import ./blindness
import ./boxes
import ./ceremony
import ./limits
import ./people
import ./pulls
import ./rounds
import ./state { database }

fn add_routes(edit router: http.Router<Text>) {
  add_reads(edit router)
  router.with(limits.every_write, group => add_writes(edit group))
}

// So every route is held to the claims of one of these.
claim before http.Router.adds(_, _, _) inside add_reads, add_writes { true }

fn add_reads(edit router: http.Router<Text>) {
  claim before http.Router.adds(_, route, _) { not route.writes }

  audits.add_reads(edit router)
  people.add_reads(edit router)
  boxes.add_reads(edit router)
  ceremony.add_reads(edit router)
  pulls.add_reads(edit router)
  rounds.add_reads(edit router)
  router.health("/healthz", () => true)
}

fn add_writes(edit router: http.Router<Text>) {
  claim before http.Router.adds(_, route, _) { route.writes }

  // A write's time depends on all that's stored, so no route may go by its own work alone.
  claim before http.Router.with(_, own, _) { own.cpu is none and own.time_limit is none }

  accounts.add_writes(edit router)
  audits.add_writes(edit router)
  people.add_writes(edit router)
  boxes.add_writes(edit router)
  ceremony.add_writes(edit router)
  pulls.add_writes(edit router)
  rounds.add_writes(edit router)
}

fn sign_in(request: http.SignInRequest) -> auth.SignIn<Text> {
  members.identify_caller(request, database.members())
}

fn main() {
  system.private_file_modes()  // so that this machine's other users can't read what it saves
  host = settings.host("HOST") else "127.0.0.1"
  port = settings.port("PORT") else 8080
  http_config = http.Config {
    max_body: limits.max_body,
    queue_timeout: limits.queue_timeout,
    staff_role: accounts.admin_role,
  }

  // Check the settings first, since opening the data may upgrade it, and that can't be undone.
  http_config.validate(host)
  with saved_state.Store =
      database.open(saved_state.Options { max_change_bytes: limits.max_change_bytes }) {
    accounts.add_admin()
    cores.each(config.core_count(port), _ => {
      http.serve(
        host,
        port,
        http_config,
        sign_in,
        http.coded_errors,
        add_routes,
        store: database.upkeep(),
      )
    })
  }
}
