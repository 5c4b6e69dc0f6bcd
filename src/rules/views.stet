// The conditions of the rules in `State.rules` on views. They make a post's counts the numbers of
// different residents who read it, and who voted for it.
part of state

inline fn views_are_own(before: State, after: State, tx: Tx) -> Bool {
  after.views.all_changes(before.views, ((resident_id, post_id), was, next) => {
    next?.post == post_id
      and (resident_id == tx.user_id
        or (corrected_language(before, after, post_id) is some(language)
          and was is some(earlier)
          and next == earlier.corrected_to(language, after.can_read(resident_id, language)))
        or (withdrawn_language(before, after, post_id) is some(withdrawn)
          and was is some(shown)
          and next == shown.with_showing(withdrawn, :unseen)))
  })
}

inline fn readers_add_up(before: State, after: State) -> Bool {
  after.views.totals_match(
    before.views,
    key: view => view.post,
    amount: view => view.readers(),
    totals: after.posts,
    totals_before: before.posts,
    total: post => post.counts.readers,
  )
}

inline fn votes_add_up(before: State, after: State) -> Bool {
  after.views.totals_match(
    before.views,
    key: view => view.post,
    amount: view => view.votes(),
    totals: after.posts,
    totals_before: before.posts,
    total: post => post.counts.votes,
  )
}

inline fn authors_are_marked(before: State, after: State) -> Bool {
  after.views.all_changes(before.views, ((resident_id, post_id), _, next) => {
    next?.is_own == after.is_author(resident_id, post_id)
  })
}

inline fn only_readers_vote(before: State, after: State) -> Bool {
  after.views.all_changes(before.views, (_, was, next) => {
    next?.has_voted != true or (was is some(earlier) and earlier.is_reader())
  })
}

// This is about showings that start to count, and `none_left_counting` about those that already do.
inline fn only_readable_counts(before: State, after: State) -> Bool {
  after.views.all_changes(before.views, ((resident_id, _), was, next) => {
    (next?.cy != :readable or was?.cy == :readable or after.can_read(resident_id, :cy))
      and (next?.en != :readable or was?.en == :readable or after.can_read(resident_id, :en))
  })
}

inline fn none_left_counting(before: State, after: State) -> Bool {
  after.residents.all_changes(before.residents, (id, _, _) => {
    (after.can_read(id, :cy) or after.readable_showings(id, :cy) == 0)
      and (after.can_read(id, :en) or after.readable_showings(id, :en) == 0)
  })
}
