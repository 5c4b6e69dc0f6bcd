// Approving of a post, and taking that back. A vote is for the post, and not for one version.
import error
import server/http { Request, Response, SignedIn }
import server/verbs { Verbs }
import ./state { database, State }
import ./views { View }

pub fn add_routes(edit router: http.Router<Text>) {
  router.write("PUT /posts/:id/vote", vote)
  router.write("DELETE /posts/:id/vote", withdraw_vote)
}

pub fn add_vote(edit state: State, resident_id: Str, post_id: Str) {
  _ = state.post(post_id)
  if not state.view(resident_id, post_id).is_reader() {
    fail error.conflict("You haven't been shown this in a language that you read.", code: "unread")
  }

  state.edit_view(resident_id, post_id, view => View { ..view, has_voted: true })
}

pub fn remove_vote(edit state: State, resident_id: Str, post_id: Str) {
  state.edit_view(resident_id, post_id, view => View { ..view, has_voted: false })
}

fn vote(caller: SignedIn<Text>, request: Request, id: Str) -> Response {
  database.write(request, caller, (state, tx) => {
    add_vote(edit state, tx.user_id, id)
    http.empty(204)
  })
}

fn withdraw_vote(caller: SignedIn<Text>, request: Request, id: Str) -> Response {
  database.write(request, caller, (state, tx) => {
    remove_vote(edit state, tx.user_id, id)
    http.empty(204)
  })
}
