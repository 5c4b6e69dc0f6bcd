// Why the queue may cut each language's posts short before it merges them, and why a walk of the
// index starts where the cursor says.
part of queue

spec fn count_ahead(queue: [Candidate], other: Candidate) -> Int {
  queue.count(it => standing(it) >= standing(other))
}

// A post that was cut from `own` has `count` others ahead of it, and so it has after the merge.
proof fn merging_misses_none(
  state: State,
  from: Cursor,
  language: Language,
  own: [Candidate],
  rest: [Candidate],
  merged: [Candidate],
  count: Size,
) {
  require misses_none(state, from, language, own, count), is_in_order(merged)
  require is_permutation(merged, own + rest) or is_permutation(merged, rest + own)
  claim misses_none(state, from, language, merged[..min(count, merged.size)], count)

  prove every other: Candidate {
    if other.language == language and is_due(state, from, other) and not own.has(other) {
      merged.size >= count and every i in 0..count { standing(merged[i]) >= standing(other) }
    }
  } by {
    prove count_ahead(own, other) == count  // The prover doesn't need this, but it's the reason.
    those_ahead_come_first(merged, other, count)
  }
}

proof fn those_ahead_come_first(queue: [Candidate], other: Candidate, count: Size) {
  require is_in_order(queue), count_ahead(queue, other) >= count
  claim every i in 0..count { standing(queue[i]) >= standing(other) }
}

proof fn end_is_at_its_place(language: Language, last: Place, post: Post, id: Text) {
  spec key = (language.name, post.counts.approval(), post.posted, id)
  claim index_end(language, last) is some(end)
    and (if (key.1, key.2) < (last.approval, last.posted) { end.follows(key) })
    and (if (key.1, key.2) > (last.approval, last.posted) { not end.follows(key) })
}

proof fn the_walk_starts_at_the_cursor(state: State, from: Cursor, language: Language) {
  spec end = index_end(language, from.last_sent(language))
  claim every id: Text {
    if is_untranslated(state, language, id)
        and from.last_sent(language) is some(last)
        and index_key(state, id) != (last.approval, last.posted) {
      is_before(state, language, end, id) == (index_key(state, id) < (last.approval, last.posted))
    }
  } by {
    if state.posts.row(id) is some(post) and from.last_sent(language) is some(last) {
      end_is_at_its_place(language, last, post, id)
    }
  }
}
