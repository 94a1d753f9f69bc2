// The census output airlock: it holds researchers' count tables until a reviewer lets them out.
// NOTES.md lists the rules that must always hold, and README.md says how each is checked.

import cores
import semaphore
import settings
import system
import server/auth
import server/config
import server/http
import server/members
import server/saved_state
import ./accounts
import ./board
import ./files
import ./reviews { ReleaseTurn }
import ./roles { Role }
import ./screening { Screening }
import ./state { database }
import ./upload_count

// How long the checks take shows what they found, so only a reviewer's request may wait for them.
claim never uses Screening.new except [
  reviews.show,
  reviews.release,
  upload_count.run_in_background,
]

// A researcher can also time the work that follows their request. This is the only way to check a
// file against a release, so only a reviewer may set it off.
claim never uses Screening.catch_up except [reviews.show, reviews.release]

// Every writer waits for a change to the store, so a check runs only in a read or in the count's
// job, neither of which can be part of one.
claim before Screening.new(_) inside saved_state.Database.read, upload_count.count { true }
claim before Screening.catch_up(_) inside saved_state.Database.read { true }

// A role changes only by the chair's request, or by a handover.
claim never uses members.set_role except [board.set_role, board.add_chair_from_env]

// This would replace a password without asking for the old one.
claim never uses members.set_password

fn add_routes(edit router: http.Router<Text>) {
  accounts.add_routes(edit router)
  board.add_routes(edit router)
  files.add_routes(edit router)
  reviews.add_routes(edit router)
  upload_count.run_in_background(edit router)
  router.health("/healthz", () => true)
}

fn sign_in(request: http.SignInRequest) -> auth.SignIn<Text> {
  members.identify_caller(request, database.members())
}

fn main() {
  system.private_file_modes()  // so that this machine's other users can't read what it saves
  host = settings.host("HOST") else "127.0.0.1"
  port = settings.port("PORT") else 8080
  http_config = http.Config { max_body: 65_536, staff_role: Role.chair.rank, logged_params: ["id"] }

  // Check the settings first, since opening the data may upgrade it, and that can't be undone.
  http_config.validate(host)
  with saved_state.Store = database.open(), ReleaseTurn = semaphore.Semaphore.new(1) {
    board.add_chair_from_env()
    cores.each(config.core_count(port), _ => {
      http.serve(
        host,
        port,
        http_config,
        sign_in,
        http.coded_errors,
        add_routes,
        store: database.upkeep(),
      )
    })
  }
}
