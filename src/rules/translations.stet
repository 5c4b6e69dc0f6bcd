// The conditions of the rules in `State.rules` on translating, withdrawing a translation and
// correcting a post's language.
part of state

inline fn translated_by_translator(before: State, after: State, tx: Tx) -> Bool {
  after.translations.all_changes(before.translations, (_, _, next) => {
    tx.role >= roles.translator and (next is none or next?.translator == tx.user_id)
  })
}

inline fn translations_are_marked(before: State, after: State) -> Bool {
  after.posts.all_changes(before.posts, (id, was, next) => {
    (was?.is_translated else false) == next?.is_translated
      or next?.is_translated == after.translations.has(id)
  })
    and after.translations.all_changes(
      before.translations,
      (id, _, next) => after.posts.get(id)?.is_translated == (next is not none),
    )
}

inline fn withdrawn_showings_go(before: State, after: State) -> Bool {
  after.posts.all_changes(before.posts, (id, _, _) => {
    after.has_no_showings(id, withdrawn_language(before, after, id) else return true)
  })
}

inline fn corrected_in_time(before: State, after: State) -> Bool {
  after.posts.all_changes(before.posts, (id, was, next) => {
    corrected_language(before, after, id) is none
      or (was?.is_translated == false and next?.is_translated == false)
  })
}

inline fn corrected_by_translator(before: State, after: State, tx: Tx) -> Bool {
  after.posts.all_changes(before.posts, (id, _, _) => {
    corrected_language(before, after, id) is none
      or (tx.role >= roles.translator and before.is_bilingual(tx.user_id))
  })
}

inline fn corrected_showings_move(before: State, after: State) -> Bool {
  after.posts.all_changes(before.posts, (id, _, _) => {
    language = corrected_language(before, after, id) else return true
    after.has_no_showings(id, language.other())
  })
}

// Returns a post's new language, if this change has given it one.
fn corrected_language(before: State, after: State, post_id: Str) -> Language? {
  (was, next) = (try before.posts.get(post_id), try after.posts.get(post_id))
  if next.language != was.language { next.language } else { none }
}

// Returns the language of a post's translation, if this change has withdrawn it.
fn withdrawn_language(before: State, after: State, post_id: Str) -> Language? {
  (was, next) = (try before.posts.get(post_id), try after.posts.get(post_id))
  if was.is_translated and not next.is_translated { was.language.other() } else { none }
}

fn State.has_no_showings(self, post_id: Str, language: Language) -> Bool {
  @residents.all().keys().all(resident_id => {
    (@views.get((resident_id, post_id))?.showing(language) else :unseen) is :unseen
  })
}
