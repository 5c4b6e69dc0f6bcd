// A residents' forum that ranks Welsh and English posts by their reception among those who could
// read them. NOTES.md lists what must always hold, and `State.rules` in state.stet enforces the
// part of it that's about stored data.

import cores
import settings
import system
import server/auth
import server/config
import server/http
import server/members
import server/saved_state
import server/saved_state_disk
import ./accounts
import ./answers
import ./changing_languages
import ./correcting
import ./hearing
import ./lists
import ./opening
import ./posting
import ./privacy
import ./queue
import ./receptions
import ./roles
import ./state { database }
import ./translating
import ./upgrading
import ./voting
import ./withdrawing

fn add_routes(edit router: http.Router<Text>) {
  accounts.add_routes(edit router)
  posting.add_routes(edit router)
  opening.add_routes(edit router)
  receptions.add_routes(edit router)
  voting.add_routes(edit router)
  lists.add_routes(edit router)
  hearing.add_routes(edit router)
  changing_languages.add_routes(edit router)
  roles.add_routes(edit router)
  translating.add_routes(edit router)
  withdrawing.add_routes(edit router)
  correcting.add_routes(edit router)
  queue.add_routes(edit router)
  answers.add_expiry(edit router)
  router.health("/healthz", () => true)
}

fn sign_in(request: http.SignInRequest) -> auth.SignIn<Text> {
  members.identify_caller(request, database.members())
}

fn main() { serve(changing_languages.Batch { views: 1_000 }) }

// HOSTS lists the names that the server answers to, and DATA is the folder for its data. `batch` is
// a parameter so that tests can fill several with a few views.
pub fn serve(batch: changing_languages.Batch) {
  system.private_file_modes()  // so that this machine's other users can't read what it saves
  host = settings.host("HOST") else "127.0.0.1"
  port = settings.port("PORT") else 8080

  http_config = http.Config {
    max_body: 131_072,  // enough for the longest translation, with every character escaped
    staff_role: roles.admin,
    logged_params: ["name"],  // Not :id, or the log would say who read and voted for which post.
  }

  // Check the settings first, since opening the data may upgrade it, and that can't be undone.
  http_config.validate(host)
  store = saved_state_disk.open(database, saved_state.Options {
    idempotency_key_ttl: answers.key_lifetime,
  })

  operator = store.operator()
  with saved_state.Store = take store, settings.Given = settings.give(batch) {
    upgrading.leave_out_authors(operator)
    members.add_admin_from_env("ADMIN_NAME", "ADMIN_PASSWORD", database, role: roles.admin)
    cores.each(config.core_count(port), _ => {
      http.serve(
        host,
        port,
        http_config,
        sign_in,
        http.coded_errors,
        add_routes,
        store: database.upkeep(),
      )
    })
  }
}
