// Opening one post.
import server/http { Request, Response, SignedIn }
import server/verbs { Verbs }
import ./answers
import ./languages { Language }
import ./recording { is_counted, is_untouched }
import ./sent_posts { SentPost }
import ./showing
import ./state { State }
import ./top_replies
import ./versions { is_chosen, is_true_to }

pub fn add_routes(edit router: http.Router<Text>) {
  router.write("POST /show/posts/:id", show_post)
}

data Asked is http.Query { language: Language? = none, top_reply: Bool = false }

fn open(edit state: State, resident_id: Str, id: Text, asked: Asked, now: Moment) -> SentPost {
  claim if succeeds {
    result.post.value.id == id and result.pick().is_as_asked(old state, asked.top_reply)
  }

  claim if succeeds {
    result.all(it => {
      is_true_to(old state, resident_id, now, it)
        and is_chosen(old state, resident_id, asked.language, it)
        and is_counted(old state, state, resident_id, it.id, it.language)
    })
  }

  claim if succeeds {
    every other: Text {
      result.pick().has(other) or is_untouched(old state, state, resident_id, other)
    }
  }

  pick = top_replies.pick(state, id, asked.top_reply)
  showing.show(edit state, resident_id, [pick], asked.language, now)[0]
}

fn show_post(caller: SignedIn<Text>, request: Request, id: Text, asked: Asked) -> Response {
  answers.write(request, caller, (state, tx) => open(edit state, tx.user_id, id, asked, tx.now))
}
