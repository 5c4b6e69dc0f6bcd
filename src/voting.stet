// Approving of a post, and taking that back. A vote is for the post, and not for one version.
import error
import server/http { Request, Response, SignedIn }
import server/verbs { Verbs }
import ./state { database, State }
import ./views { View }

pub fn add_routes(edit router: http.Router<Text>) {
  router.write("PUT /posts/:id/vote", vote)
  router.write("DELETE /posts/:id/vote", unvote)
}

spec fn has_voted(state: State, resident_id: Str, post_id: Str) -> Bool {
  state.views.row((resident_id, post_id))?.has_voted == true
}

pub fn add_vote(edit state: State, resident_id: Str, post_id: Str) {
  // The rules on stored data would hold if every vote were refused, or ignored.
  claim succeeds
    == ((old state).posts.row(post_id) is some(post)
      and post.author != resident_id
      and (old state).views.row((resident_id, post_id)) is some(view)
      and (view.cy is :readable or view.en is :readable or view.has_voted))
  claim if succeeds { has_voted(state, resident_id, post_id) }
  claim state.posts.row(post_id)?.counts.readers == (old state).posts.row(post_id)?.counts.readers
  claim if (old state).is_author(resident_id, post_id) { identical(state, old state) }

  if state.post(post_id).author == resident_id {
    fail error.conflict("You can't vote for your own post.", code: "own_post")
  }

  if not state.view(resident_id, post_id).is_reader() {
    fail error.conflict("You haven't been shown this in a language that you read.", code: "unread")
  }

  state.edit_view(resident_id, post_id, view => View { ..view, has_voted: true })
}

pub fn remove_vote(edit state: State, resident_id: Str, post_id: Str) {
  claim succeeds == ((old state).posts.row(post_id) is not none)
  claim if succeeds { not has_voted(state, resident_id, post_id) }
  claim if (old state).is_author(resident_id, post_id) { identical(state, old state) }

  state.edit_view(resident_id, post_id, view => View { ..view, has_voted: false })
}

fn vote(caller: SignedIn<Text>, request: Request, id: Str) -> Response {
  database.write(request, caller, (state, tx) => {
    add_vote(edit state, tx.user_id, id)
    http.empty(204)
  })
}

fn unvote(caller: SignedIn<Text>, request: Request, id: Str) -> Response {
  database.write(request, caller, (state, tx) => {
    remove_vote(edit state, tx.user_id, id)
    http.empty(204)
  })
}
