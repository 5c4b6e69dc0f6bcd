// The conditions of the rules in `State.rules` on posts and their texts.
part of state

inline fn posts_are_fixed(before: State, after: State, tx: Tx) -> Bool {
  after.posts.all_changes(before.posts, (_, was, next) => match (was, next) {
    (none, some(post)) => post.author == tx.user_id and post.posted == tx.now
    (some(earlier), some(post)) => post == Post {
      ..earlier,
      language: post.language,
      counts: post.counts,
      is_translated: post.is_translated,
    }
    (_, none) => false
  })
}

inline fn replies_follow_parents(before: State, after: State) -> Bool {
  after.posts.all_changes(before.posts, (_, was, next) => match (was, next) {
    (none, some(post)) => match post.parent {
      some(parent) => before.posts.get(parent)?.depth == post.depth - 1
      none => post.depth == 0
    }
    _ => true
  })
}

inline fn words_are_fixed(before: State, after: State) -> Bool {
  after.originals.all_old_rows(before.originals, _ => false)
}

inline fn texts_have_words(before: State, after: State) -> Bool {
  after.originals.all_changes(before.originals, (_, _, next) => {
    not (next is some(text) and is_blank(text))
  })
    and after.translations.all_changes(before.translations, (_, _, next) => {
      not (next is some(translation) and is_blank(translation.text))
    })
}
