// Reading a list of posts from the index, in order. Claims about it are in terms of sort keys. They
// don't say how posts with the same key are ordered, since the prover can't follow that.
import server/store
import ./ranking
import ./state { front_page, Post, State }

// A list is in descending order of sort key and then of id. A newer post has a greater id.
pub type Rank = (Int, Text)

pub const top: Rank = (Int.max_value(), "")

pub fn rank_of(state: State, id: Str) -> Rank {
  post = state.posts.get(id) else panic("the index has just found it")
  (ranking.sort_key(post.counts, post.posted), id)
}

pub spec fn is_in_list(state: State, parent: Str, id: Str) -> Bool {
  state.posts.row(id) is some(post) and (post.parent else front_page) == parent
}

pub spec fn key_of(state: State, id: Str) -> Int {
  post = state.posts.row(id) else return 0
  ranking.sort_key(post.counts, post.posted)
}

pub spec fn is_in_order(state: State, ids: [Text]) -> Bool {
  every j in 0..ids.size {
    every i in 0..j { key_of(state, ids[i]) >= key_of(state, ids[j]) }
  }
}

// Whether there are at least `count` ids, and none is ranked below `other`.
pub spec fn crowd_out(state: State, ids: [Text], count: Int, other: Str) -> Bool {
  ids.size >= count and every id in ids { key_of(state, id) >= key_of(state, other) }
}

type IndexEnd = store.Prefix<(Text, Int, Text)>

fn index_end(parent: Text, below: Rank) -> IndexEnd { (parent, below.0, below.1) }

proof fn end_is_at_its_key(parent: Text, below: Rank, post: Post, id: Text) {
  spec key = ranking.sort_key(post.counts, post.posted)
  claim if key < below.0 { index_end(parent, below).follows((parent, key, id)) }
  claim if key > below.0 { not index_end(parent, below).follows((parent, key, id)) }
}

spec fn is_before(state: State, end: IndexEnd, id: Text) -> Bool {
  state.posts.row(id) is some(post)
    and end.follows((post.parent else front_page, ranking.sort_key(post.counts, post.posted), id))
}

fn ranked_before(state: State, parent: Text, end: IndexEnd, count: Size) -> List<Text> {
  claim is_in_order(state, result)
  claim every id in result { is_in_list(state, parent, id) and is_before(state, end, id) }
  claim every other: Text {
    if is_in_list(state, parent, other) and is_before(state, end, other) and not result.has(other) {
      result.size == count
    }
  }

  claim every other: Text {
    if is_in_list(state, parent, other) and is_before(state, end, other) and not result.has(other) {
      every id in result { key_of(state, id) >= key_of(state, other) }
    }
  }

  state.posts.all_by(it => it.rank).under(parent).before(end).reversed().limit(count).keys()
}

// Returns the first `count` posts under `parent` that are ranked below `below`.
pub fn ranked(state: State, parent: Text, below: Rank, count: Size) -> List<Text> {
  claim is_in_order(state, result)
  claim every id in result {
    is_in_list(state, parent, id) and key_of(state, id) <= below.0
  }

  claim every other: Text {
    if is_in_list(state, parent, other) and key_of(state, other) < below.0 {
      result.has(other) or crowd_out(state, result, count, other)
    }
  }

  prove every id: Text {
    if is_in_list(state, parent, id) and key_of(state, id) != below.0 {
      is_before(state, index_end(parent, below), id) == (key_of(state, id) < below.0)
    }
  } by {
    if state.posts.row(id) is some(post) { end_is_at_its_key(parent, below, post, id) }
  }

  ranked_before(state, parent, index_end(parent, below), count)
}
