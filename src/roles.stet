// Who may translate. The council's admin appoints translators, and may translate too.
import error
import server/http { Request, Response, Staff }
import server/members
import server/verbs { Verbs }
import ./state { database, State }

const resident = 0
pub const translator = 1
pub const admin = 2

pub type Translator = verbs.HasRole<Text, translator>

pub fn check_bilingual(state: State, translator_id: Str) {
  if not state.is_bilingual(translator_id) {
    fail error.forbidden("A translator has to read both languages.", code: "not_bilingual")
  }
}

pub fn add_routes(edit router: http.Router<Text>) {
  router.write("PUT /translators/:name", appoint)
  router.write("DELETE /translators/:name", dismiss)
}

fn appoint(caller: Staff<Text>, request: Request, name: Str) -> Response {
  set_role(caller, request, name, translator)
}

fn dismiss(caller: Staff<Text>, request: Request, name: Str) -> Response {
  set_role(caller, request, name, resident)
}

fn set_role(caller: Staff<Text>, request: Request, name: Str, role: Int) -> Response {
  database.write(request, caller, (_, tx) => {
    // `by_name` wouldn't find a name with an @ in it, since this server confirms no addresses.
    member = error.found(tx.members.any_by_name(name))
    members.set_role(edit tx, member.id, role, members.as_staff(caller), database)
    http.empty(204)
  })
}
