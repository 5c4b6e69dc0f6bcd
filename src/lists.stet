// The front page, and the replies to a post. Each has the same order for everyone.
import error
import json { Json }
import server/http { Request, Response, SignedIn }
import server/saved_state { Tx }
import server/verbs { Verbs }
import ./answers
import ./languages { Language }
import ./list_index { crowd_out, is_in_list, is_in_order, key_of, Rank }
import ./ranking
import ./recording { is_counted, is_recorded, is_unchanged_if_own, is_untouched }
import ./sent_posts { is_sent, is_sent_readable, SentPost }
import ./showing
import ./state { database, front_page, State }
import ./top_replies
import ./versions { is_chosen, is_true_to }
import ./views { View }
import ./visits { PageOfVisit }

pub fn add_routes(edit router: http.Router<Text>) {
  router.write("POST /show/front-page", show_front_page)
  router.write("POST /show/posts/:id/replies", show_replies)
}

type PageSize = Int where 1 <= it <= 100

data Wanted is http.Query {
  from: Text? = none,
  limit: PageSize = 20,
  language: Language? = none,
  top_reply: Bool = false,
}

data Listing { posts: List<SentPost>, next: Text? }
Listing is Json { writes_null = true }

// `below` is the rank that the previous page's last post had when it was shown.
data Cursor { place: PageOfVisit, below: Rank } where place.visit > 0

fn next_text(shown: PageOfVisit, last: Rank) -> Text {
  "{shown.visit}.{shown.page}.{last.0}.{last.1}"
}

// A page's `next` has that page's own place. This returns the one after it.
fn Cursor.after(text: Str) -> Cursor? {
  [visit, page, sort_key, id] = text.split('.').list() else return none
  place = PageOfVisit {
    visit: try u32.of(try visit.to_int()),
    page: try (try u32.of(try page.to_int())).checked_add(1),
  }

  if place.visit == 0 { return none }
  Cursor { place, below: (try sort_key.to_int(), id) }
}

// Goes on with the visit that `from` is part of, or begins a new one.
fn cursor_for(edit state: State, resident_id: Str, from: Text?) -> Cursor {
  // A new visit starts above every post, on a page that leaves none out.
  claim if from is none {
    succeeds and result.place.page == 0 and every id: Text { key_of(state, id) < result.below.0 }
  }

  last_visit = state.last_visits.get(resident_id) else 0
  if from is some(text) {
    if Cursor.after(text) is some(cursor) and cursor.place.visit <= last_visit { return cursor }

    fail error.bad_request("`from` must be a page's `next`.")
  }

  state.last_visits.put(resident_id, last_visit + 1)
  Cursor { place: PageOfVisit { visit: last_visit + 1, page: 0 }, below: list_index.top }
}

fn was_listed(state: State, resident_id: Str, id: Str, place: PageOfVisit) -> Bool {
  state.views.get((resident_id, id)) is some(view) and view.listings.is_before(place)
}

// Whether the post is in the list, and isn't one that this visit leaves out.
spec fn is_due(state: State, resident_id: Str, parent: Str, at: Cursor, id: Str) -> Bool {
  is_in_list(state, parent, id)
    and not (state.views.row((resident_id, id)) is some(view) and view.listings.is_before(at.place))
}

// Returns the first posts that are due: at least `count` of them, unless the list ends first.
fn first_due(state: State, resident_id: Str, parent: Text, at: Cursor, count: Size) -> List<Text> {
  claim is_in_order(state, result)
  claim every id in result {
    is_due(state, resident_id, parent, at, id) and key_of(state, id) <= at.below.0
  }

  claim every other: Text {
    if is_due(state, resident_id, parent, at, other) and key_of(state, other) < at.below.0 {
      result.has(other) or crowd_out(state, result, count, other)
    }
  }

  var reach = count
  loop {
    ids = list_index.ranked(state, parent, at.below, reach)
    due = ids.filter(id => not was_listed(state, resident_id, id, at.place))
    if due.size >= count or ids.size < reach { return due }
    reach *= 2
  }
}

fn show_at(
  edit state: State,
  resident_id: Str,
  parent: Text,
  at: Cursor,
  wanted: Wanted,
  now: Moment,
) -> Listing {
  // The scores that are shown are the posts' own, and never rise down the page.
  claim if succeeds {
    every sent in result.posts { sent.all(it => is_true_to(old state, resident_id, now, it)) }
  }

  claim if succeeds {
    every j in 0..result.posts.size {
      every i in 0..j {
        result.posts[i].post.value.reception.score >= result.posts[j].post.value.reception.score
      }
    }
  }

  claim if succeeds {
    result.posts.size <= wanted.limit and every it in result.posts {
      is_due(old state, resident_id, parent, at, it.post.value.id)
        and key_of(old state, it.post.value.id) <= at.below.0
    }
  }

  // A post that's due is only left for later by a full page of posts that score at least as much.
  claim if succeeds {
    every other: Text {
      if is_due(old state, resident_id, parent, at, other)
          and key_of(old state, other) < at.below.0
          and not result.posts.any(it => it.post.value.id == other) {
        result.posts.size == wanted.limit
          and result.next is not none
          and (old state).posts.row(other) is some(post)
          and every it in result.posts {
            it.post.value.reception.score
              >= ranking.score(post.counts, ranking.age_seconds(post.posted, now))
          }
      }
    }
  }

  // As in `showing.show`, each is recorded, and one that the resident can't read changes no post.
  claim if succeeds {
    every sent in result.posts { sent.all(it => is_recorded(state, resident_id, it)) }
  }

  claim if succeeds {
    every id: Text {
      state.posts.row(id) == (old state).posts.row(id) or is_sent_readable(result.posts, id)
    }
  }

  // Nor does one that the resident wrote.
  claim every id: Text { is_unchanged_if_own(old state, state, resident_id, id) }

  // Each has its first reply just if that was asked for, and the two are shown and counted alike.
  claim if succeeds {
    every sent in result.posts { sent.pick().is_as_asked(old state, wanted.top_reply) }
  }

  claim if succeeds {
    every sent in result.posts {
      sent.all(it => {
        is_chosen(old state, resident_id, wanted.language, it)
          and is_counted(old state, state, resident_id, it.id, it.language)
      })
    }
  }

  // Nothing is recorded for a post or a reply that isn't sent.
  claim if succeeds {
    every id: Text {
      is_sent(result.posts, id) or is_untouched(old state, state, resident_id, id)
    }
  }

  // The later pages of this visit leave out all of these.
  claim if succeeds {
    every it in result.posts { is_listed_at(state, resident_id, it.post.value.id, at.place) }
  }

  due = first_due(state, resident_id, parent, at, wanted.limit + 1)
  ids = due.first_items(wanted.limit)
  next: Text? = if due.size > wanted.limit {
    next_text(at.place, list_index.rank_of(state, ids[wanted.limit - 1]))
  } else {
    none
  }

  picks = ids.map(id => top_replies.pick(state, id, wanted.top_reply))
  posts = showing.show(edit state, resident_id, picks, wanted.language, now)
  mark_listed(edit state, resident_id, ids, at.place)
  Listing { posts, next }
}

spec fn is_listed_at(state: State, resident_id: Str, id: Str, place: PageOfVisit) -> Bool {
  state.views.row((resident_id, id)) is some(view) and every later: PageOfVisit {
    if later.visit == place.visit and later.page > place.page { view.listings.is_before(later) }
  }
}

// Whether the post is as it was, and so are the showings of it that the resident had.
spec fn counts_the_same(before: State, after: State, resident_id: Str, id: Str) -> Bool {
  after.posts.row(id) == before.posts.row(id)
    and if before.views.row((resident_id, id)) is some(was) {
      after.views.row((resident_id, id)) is some(view)
        and view == View { ..was, listings: view.listings }
    }
}

fn mark_listed(edit state: State, resident_id: Str, ids: [Text], place: PageOfVisit) {
  require place.visit > 0
  claim if succeeds {
    every id in ids { is_listed_at(state, resident_id, id, place) }
  }

  claim every id: Text { counts_the_same(old state, state, resident_id, id) }
  claim every id: Text {
    ids.has(id) or is_untouched(old state, state, resident_id, id)
  }

  for done, id in ids {
    invariant every i in 0..done { is_listed_at(state, resident_id, ids[i], place) }
    invariant every other: Text { counts_the_same(old state, state, resident_id, other) }
    invariant every other: Text {
      ids.has(other) or is_untouched(old state, state, resident_id, other)
    }

    state.edit_view(resident_id, id, view => View { ..view, listings: view.listings.adding(place) })
  }
}

// This is `inline` to shorten the proofs that the two routes keep `State.rules`.
inline fn show_page(edit state: State, tx: Tx, parent: Text, wanted: Wanted) -> Listing {
  _ = state.resident(tx.user_id)
  cursor = cursor_for(edit state, tx.user_id, wanted.from)
  show_at(edit state, tx.user_id, parent, cursor, wanted, tx.now)
}

fn show_front_page(caller: SignedIn<Text>, request: Request, wanted: Wanted) -> Response {
  answers.write(request, caller, (state, tx) => show_page(edit state, tx, front_page, wanted))
}

fn show_replies(caller: SignedIn<Text>, request: Request, id: Text, wanted: Wanted) -> Response {
  answers.write(request, caller, (state, tx) => {
    _ = state.post(id)
    show_page(edit state, tx, id, wanted)
  })
}
