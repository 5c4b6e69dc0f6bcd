// Starting a thread, and replying. A reply is a post like any other, and may be in either language.
import error
import json { Json }
import server/http { Created, Reply, Request, Response, SignedIn }
import server/saved_state { Tx }
import server/verbs { Verbs }
import ./languages { Language }
import ./state { database, Depth, Post, State }
import ./texts { NewPostText }

pub fn add_routes(edit router: http.Router<Text>) {
  router.write("POST /posts", start_thread)
  router.write("POST /posts/:id/replies", reply)
}

data NewPost is Json { language: Language, text: NewPostText }
data Posted is Json { id: Text }

fn depth_below(parent: Post) -> Depth {
  Depth.of(parent.depth + 1) else fail error.conflict("Answer an earlier post.", code: "too_deep")
}

fn add_post(edit state: State, edit tx: Tx, parent: Text?, new: NewPost) -> Posted {
  _ = state.resident(tx.user_id)
  depth = if parent is some(parent_id) { depth_below(state.post(parent_id)) } else { 0 }
  id = tx.new_id()
  post = Post { author: tx.user_id, language: new.language, posted: tx.now, parent, depth }
  state.posts.insert(id, post)
  state.originals.insert(id, new.text)
  Posted { id }
}

fn start_thread(caller: SignedIn<Text>, request: Request, new: NewPost) -> Response {
  database.write(request, caller, (state, tx) => {
    Created(add_post(edit state, edit tx, none, new)).respond()
  })
}

fn reply(caller: SignedIn<Text>, request: Request, id: Text, new: NewPost) -> Response {
  database.write(request, caller, (state, tx) => {
    Created(add_post(edit state, edit tx, id, new)).respond()
  })
}
