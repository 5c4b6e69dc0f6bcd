// Why the queue may cut each language's posts short before it merges them.
part of queue

spec fn count_ahead(queue: [Candidate], other: Candidate) -> Int {
  queue.count(it => standing(it) >= standing(other))
}

// A post that was cut from `own` has `count` others ahead of it, and so it has after the merge.
proof fn merging_misses_none(
  state: State,
  language: Language,
  own: [Candidate],
  rest: [Candidate],
  merged: [Candidate],
  count: Size,
) {
  require misses_none(state, language, own, count), is_in_order(merged)
  require is_permutation(merged, own + rest) or is_permutation(merged, rest + own)
  claim misses_none(state, language, merged[..min(count, merged.size)], count)

  prove every other: Candidate {
    if is_waiting(state, language, other) and not own.has(other) {
      merged.size >= count and every i in 0..count { standing(merged[i]) >= standing(other) }
    }
  } by {
    prove count_ahead(own, other) == count
    those_ahead_come_first(merged, other, count)
  }
}

proof fn those_ahead_come_first(queue: [Candidate], other: Candidate, count: Size) {
  require is_in_order(queue), count_ahead(queue, other) >= count
  claim every i in 0..count { standing(queue[i]) >= standing(other) }
}
