// Adding a post's other version, or correcting it.
import error
import json { Json }
import server/http { Request, Response }
import server/verbs { Verbs }
import ./languages { Language }
import ./roles { Translator }
import ./state { database, Post, State, Translation }
import ./texts { NewTranslationText }

pub fn add_routes(edit router: http.Router<Text>) {
  router.write("PUT /posts/:id/translation", translate)
}

// `language` is the one that the text is in, which catches a translation sent to the wrong post.
data NewTranslation is Json { language: Language, text: NewTranslationText }

fn save_translation(edit state: State, translator_id: Str, post_id: Str, new: NewTranslation) {
  claim every id: Text {
    state.posts.row(id)?.counts == (old state).posts.row(id)?.counts
  }

  claim succeeds
    == ((old state).can_read(translator_id, :cy)
      and (old state).can_read(translator_id, :en)
      and (old state).posts.row(post_id) is some(stored)
      and stored.language != new.language)
  claim if succeeds { state.translations.row(post_id)?.text == new.text }

  roles.check_bilingual(state, translator_id)
  post = state.post(post_id)
  if new.language == post.language {
    fail error.conflict("The post was written in that language.", code: "same_language")
  }

  state.translations.put(post_id, Translation { translator: translator_id, text: new.text })
  state.posts.put(post_id, Post { ..post, is_translated: true })
}

fn translate(by: Translator, request: Request, id: Str, new: NewTranslation) -> Response {
  database.write(request, by.caller, (state, tx) => {
    save_translation(edit state, tx.user_id, id, new)
    http.empty(204)
  })
}
