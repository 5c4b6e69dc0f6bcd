// Joining, logging in, and stating which languages one reads.
import json { Json }
import server/account
import server/http { Anyone, NoLimit, Request, Response, SignedIn }
import server/members
import server/saved_state
import server/verbs { Verbs }
import ./languages { Languages }
import ./state { database, Resident }

pub fn add_routes(edit router: http.Router<Text>) {
  router.read("GET /me", profile)
  router.write("POST /logout", log_out)

  // These hash a password, so they get a longer time limit. server/members limits their rates.
  router.with(members.slow, group => {
    group.write("POST /join", join)
    group.write("POST /login", log_in)
  })
}

data Join is Json { name: Text, password: account.Password, reads: Languages }
data Profile is Json { name: Text, reads: Languages }

fn Profile.of(resident: Resident) -> Profile {
  Profile { name: resident.name, reads: resident.reads }
}

fn join(_: Anyone<NoLimit>, request: Request, form: Join) -> Response {
  login = members.Login(form.name, form.password)
  members.sign_up_and_log_in(
    request,
    login,
    database,
    (saved_state.Draft { state, tx }, member) => {
      resident = Resident { name: member.name, reads: form.reads }
      state.residents.insert(tx.user_id, resident)
      http.json_of(201, Profile.of(resident))
    },
  )
}

fn log_in(_: Anyone<NoLimit>, request: Request) -> Response {
  members.log_in_by_name(request, database)
}

fn log_out(caller: SignedIn<Text>, request: Request) -> Response {
  members.log_out(request, caller, database)
}

fn profile(caller: SignedIn<Text>) -> Profile { Profile.of(database.state().resident(caller.id)) }
