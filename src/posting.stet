// Writing posts.
import json { Json }
import server/http { Created, Reply, Request, Response, SignedIn }
import server/verbs { Verbs }
import ./languages { Language }
import ./state { database, Post, PostText }

pub fn add_routes(edit router: http.Router<Text>) { router.write("POST /posts", create) }

data NewPost is Json { language: Language, text: PostText }
data Posted is Json { id: Text }

fn create(caller: SignedIn<Text>, request: Request, new: NewPost) -> Response {
  database.write(request, caller, (state, tx) => {
    _ = state.resident(tx.user_id)
    id = tx.new_id()
    state.posts.insert(id, Post { author: tx.user_id, language: new.language, posted: tx.now })
    state.originals.insert(id, new.text)
    Created(Posted { id }).respond()
  })
}
