// Joining, logging in, and stating which languages one reads.
import error
import json { Json }
import unicode
import server/account
import server/http { Anyone, NoLimit, Request, Response, SignedIn }
import server/members
import server/saved_state
import server/verbs { Verbs }
import ./languages { Languages }
import ./state { database, Resident }

pub fn add_routes(edit router: http.Router<Text>) {
  router.read("GET /me", profile)
  router.write("POST /logout", log_out)

  // These hash a password, so they get a longer time limit. server/members limits their rates.
  router.with(members.slow, group => {
    group.write("POST /join", join)
    group.write("POST /login", log_in)
  })
}

data Join is Json { name: Text, password: account.Password, reads: Languages }
data Profile is Json { name: Text, reads: Languages }

fn Profile.of(resident: Resident) -> Profile {
  Profile { name: resident.name, reads: resident.reads }
}

fn has_letter(name: Str, script: unicode.Script) -> Bool {
  name.chars.any(c => unicode.is_letter(c) and unicode.script(c) == script)
}

// Many Greek and Cyrillic letters look just like Latin ones, so such a name may pass for another.
fn mixes_alphabets(name: Str) -> Bool {
  has_letter(name, :latin) and (has_letter(name, :greek) or has_letter(name, :cyrillic))
}

fn join(_: Anyone<NoLimit>, request: Request, form: Join) -> Response {
  if mixes_alphabets(form.name) {
    fail error.bad_request(
      "A name can't mix Latin letters with Greek or Cyrillic ones.",
      code: "bad_name",
    )
  }

  login = members.Login(form.name, form.password)
  members.sign_up_and_log_in(
    request,
    login,
    database,
    (saved_state.Draft { state, tx }, member) => {
      resident = Resident { name: member.name, reads: form.reads }
      state.residents.insert(tx.user_id, resident)
      http.json_of(201, Profile.of(resident))
    },
  )
}

fn log_in(_: Anyone<NoLimit>, request: Request) -> Response {
  members.log_in_by_name(request, database)
}

fn log_out(caller: SignedIn<Text>, request: Request) -> Response {
  members.log_out(request, caller, database)
}

fn profile(caller: SignedIn<Text>) -> Profile { Profile.of(database.state().resident(caller.id)) }
