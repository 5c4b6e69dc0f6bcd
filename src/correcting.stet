// Correcting the language of a post that was sent under the wrong one.
import error
import json { Json }
import server/http { Request, Response }
import server/verbs { Verbs }
import ./languages { Language }
import ./roles { Translator }
import ./state { database, Post, State }
import ./translating

pub fn add_routes(edit router: http.Router<Text>) {
  // A correction is one change however many were shown the post, and 100,000 take most of a second.
  router.with(http.Options { cpu: 60s }, group => group.write("PUT /posts/:id/language", correct))
}

// A correction is rare, so it asks after each resident. An index of views by post would cost memory
// and time at every showing.
fn move_showings(edit state: State, post_id: Str, language: Language) {
  for resident_id in state.residents.all().keys() {
    if not state.views.has((resident_id, post_id)) { continue }
    can_read = state.can_read(resident_id, language)
    state.edit_view(resident_id, post_id, view => view.corrected_to(language, can_read))
  }
}

pub fn correct_language(edit state: State, translator_id: Str, post_id: Str, language: Language) {
  translating.check_bilingual(state, translator_id)
  post = state.post(post_id)
  if language == post.language { return }
  if post.is_translated {
    fail error.conflict("The post has been translated.", code: "already_translated")
  }

  state.posts.put(post_id, Post { ..post, language })
  move_showings(edit state, post_id, language)
}

data Correction is Json { language: Language }

fn correct(by: Translator, request: Request, id: Str, correction: Correction) -> Response {
  database.write(request, by.caller, (state, tx) => {
    correct_language(edit state, tx.user_id, id, correction.language)
    http.empty(204)
  })
}
