// Withdrawing a mistaken translation, as if nobody had been shown it.
import server/http { Request, Response }
import server/verbs { Verbs }
import ./languages { Language }
import ./roles { Translator }
import ./state { database, Post, State }
import ./translating

pub fn add_routes(edit router: http.Router<Text>) {
  // Like a correction, this is one change however many were shown the post.
  router.with(http.Options { cpu: 60s }, group => {
    group.write("DELETE /posts/:id/translation", withdraw)
  })
}

// As with a correction, this is too rare to be worth an index of views by post.
fn forget_showings(edit state: State, post_id: Str, language: Language) {
  for resident_id in state.residents.all().keys() {
    if not state.views.has((resident_id, post_id)) { continue }
    state.edit_view(resident_id, post_id, view => view.with_showing(language, :unseen))
  }
}

pub fn remove_translation(edit state: State, translator_id: Str, post_id: Str) {
  translating.check_bilingual(state, translator_id)
  post = state.post(post_id)
  if not post.is_translated { return }

  state.translations.remove(post_id)
  state.posts.put(post_id, Post { ..post, is_translated: false })
  forget_showings(edit state, post_id, post.language.other())
}

fn withdraw(by: Translator, request: Request, id: Str) -> Response {
  database.write(request, by.caller, (state, tx) => {
    remove_translation(edit state, tx.user_id, id)
    http.empty(204)
  })
}
