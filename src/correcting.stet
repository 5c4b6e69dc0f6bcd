// Correcting the language of a post that was sent under the wrong one.
import error
import json { Json }
import server/http { Request, Response }
import server/verbs { Verbs }
import ./languages { Language }
import ./recounting { counts_against, is_no_worse_off }
import ./roles { Translator }
import ./state { database, Post, State }

pub fn add_routes(edit router: http.Router<Text>) {
  // A correction is one change however many were shown the post, and 100,000 take most of a second.
  router.with(http.Options { cpu: 60s }, group => group.write("PUT /posts/:id/language", correct))
}

// Whether the resident has the view that a correction should leave them with.
spec fn is_moved(
  before: State,
  after: State,
  resident_id: Str,
  post_id: Str,
  language: Language,
) -> Bool {
  can_read = before.residents.row(resident_id) is some(resident) and resident.reads.has(language)
  match before.views.row((resident_id, post_id)) {
    some(was) => after.views.row((resident_id, post_id)) == was.corrected_to(language, can_read)
    none => after.views.row((resident_id, post_id)) is none
  }
}

pub fn correct_language(edit state: State, translator_id: Str, post_id: Str, language: Language) {
  claim succeeds
    == ((old state).can_read(translator_id, :cy)
      and (old state).can_read(translator_id, :en)
      and (old state).posts.row(post_id) is some(stored)
      and (stored.language == language or not stored.is_translated))
  claim if succeeds { state.posts.row(post_id)?.language == language }
  spec is_new = (old state).posts.row(post_id)?.language != language
  claim if not is_new { identical(state, old state) }
  claim if succeeds and is_new {
    every id: Text {
      if state.residents.row(id) is not none { is_moved(old state, state, id, post_id, language) }
    }
  }

  // No post gains a reader, or gains or loses a vote, and only those who can read this one still
  // count against it.
  claim every id: Text { is_no_worse_off(old state, state, id) }
  claim if succeeds and is_new {
    every id: Text {
      if state.residents.row(id) is some(resident) and counts_against(state, id, post_id) {
        resident.reads.has(language)
      }
    }
  }

  roles.check_bilingual(state, translator_id)
  post = state.post(post_id)
  if language == post.language { return }
  if post.is_translated {
    fail error.conflict("The post has been translated.", code: "already_translated")
  }

  state.posts.put(post_id, Post { ..post, language })
  recounting.amend_views(edit state, post_id, :corrected_to(language))
}

data Correction is Json { language: Language }

fn correct(by: Translator, request: Request, id: Str, correction: Correction) -> Response {
  database.write(request, by.caller, (state, tx) => {
    correct_language(edit state, tx.user_id, id, correction.language)
    http.empty(204)
  })
}
