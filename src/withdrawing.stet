// Withdrawing a mistaken translation, as if nobody had been shown it.
import server/http { Request, Response }
import server/verbs { Verbs }
import ./languages { Language }
import ./recounting { counts_against, is_no_worse_off }
import ./roles { Translator }
import ./state { database, Post, State }
import ./views { View }

pub fn add_routes(edit router: http.Router<Text>) {
  // Like a correction, this is one change however many were shown the post.
  router.with(http.Options { cpu: 60s }, group => {
    group.write("DELETE /posts/:id/translation", withdraw)
  })
}

// Whether the resident's view is as it was, but for having no showing in this language.
spec fn is_forgotten(
  before: State,
  after: State,
  resident_id: Str,
  post_id: Str,
  language: Language,
) -> Bool {
  after.views.row((resident_id, post_id)) == match before.views.row((resident_id, post_id)) {
    some(was) if language is :cy => some(View { ..was, cy: :unseen })
    some(was) => some(View { ..was, en: :unseen })
    none => none
  }
}

pub fn remove_translation(edit state: State, translator_id: Str, post_id: Str) {
  claim succeeds
    == ((old state).can_read(translator_id, :cy)
      and (old state).can_read(translator_id, :en)
      and (old state).posts.row(post_id) is not none)
  claim if (old state).posts.row(post_id)?.is_translated != true { identical(state, old state) }
  claim if succeeds and (old state).posts.row(post_id) is some(was) and was.is_translated {
    state.posts.row(post_id)?.is_translated == false
      and state.translations.row(post_id) is none
      and every id: Text {
        if state.residents.row(id) is not none {
          is_forgotten(old state, state, id, post_id, was.language.other())
        }
      }
  }

  // No post gains a reader, or gains or loses a vote, and only those who have read this one's
  // original still count against it.
  claim every id: Text { is_no_worse_off(old state, state, id) }
  claim if succeeds and (old state).posts.row(post_id) is some(was) and was.is_translated {
    every id: Text {
      if state.residents.row(id) is not none and counts_against(state, id, post_id) {
        (old state).views.row((id, post_id))?.showing(was.language) == :readable
      }
    }
  }

  roles.check_bilingual(state, translator_id)
  post = state.post(post_id)
  if not post.is_translated { return }

  state.translations.remove(post_id)
  state.posts.put(post_id, Post { ..post, is_translated: false })
  recounting.amend_views(edit state, post_id, :withdrawn(post.language.other()))
}

fn withdraw(by: Translator, request: Request, id: Str) -> Response {
  database.write(request, by.caller, (state, tx) => {
    remove_translation(edit state, tx.user_id, id)
    http.empty(204)
  })
}
