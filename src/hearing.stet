// A hearing offers a few posts that hardly anyone has read, which a client displays beside a list.
// It's no visit to that list, so it leaves no mark that the list's pages go by.
import json { Json }
import server/http { Request, Response, SignedIn }
import server/verbs { Verbs }
import ./answers
import ./languages { Languages }
import ./list_index
import ./queue
import ./ranking
import ./recording { is_counted, is_recorded, is_untouched }
import ./sent_posts { is_sent, SentPost }
import ./showing
import ./state { database, front_page, Post, State }
import ./top_replies { Pick }
import ./versions { is_chosen, is_true_to }
import ./waiting

pub fn add_routes(edit router: http.Router<Text>) {
  router.write("POST /show/hearing", offer_threads)
  router.write("POST /show/posts/:id/hearing", offer_replies)
}

spec fn is_waiting_in(state: State, parent: Str, now: Moment, id: Str) -> Bool {
  list_index.is_in_list(state, parent, id)
    and state.posts.row(id) is some(post)
    and post.counts.readers < 20
    and now.seconds() - post.posted.seconds() < 604_800
}

// The index has no heard posts, and the walk starts after the lapsed ones, so neither takes any
// time.
fn waiting_in(state: State, parent: Text, now: Moment) -> List<(Text, Post)> {
  claim every (id, post) in result {
    is_waiting_in(state, parent, now, id) and state.posts.row(id) == post
  }

  claim every id: Text {
    if is_waiting_in(state, parent, now, id) { result.any(it => it.0 == id) }
  }

  state.posts
    .all_by(it => it.unheard)
    .under(parent)
    .from((parent, waiting.earliest_second(now)))
    .to_list()
}

// Whether the post is waiting in this list, and the resident can read it, didn't write it and isn't
// one of its readers.
spec fn can_be_offered(state: State, resident_id: Str, parent: Str, now: Moment, id: Str) -> Bool {
  is_waiting_in(state, parent, now, id)
    and state.posts.row(id) is some(post)
    and (post.is_translated or state.can_read(resident_id, post.language))
    and post.author != resident_id
    and not (state.views.row((resident_id, id)) is some(view)
      and (view.cy is :readable or view.en is :readable or view.has_voted))
}

// Whether a waiting post may go to this resident. `reads` and `post` have to be as they're stored.
fn may_offer(state: State, resident_id: Str, reads: Languages, id: Str, post: Post) -> Bool {
  (post.is_translated or reads.has(post.language))
    and post.author != resident_id
    and not state.view(resident_id, id).is_reader()
}

// A hearing is in ascending order of this. Claims say nothing of posts that tie on all three.
spec fn turn_of(state: State, id: Str) -> (Int, Int, Moment) {
  post = state.posts.row(id) else return (0, 0, Moment.epoch())
  locked_out = if post.is_translated { 0 } else { queue.non_readers(state, post.language).size() }
  (-locked_out, post.counts.readers, post.posted)
}

spec fn author_of(state: State, id: Str) -> Text? { state.posts.row(id)?.author }

// `turn` is as `turn_of` gives it.
data Candidate { id: Text, turn: (Int, Int, Moment) }

// Whether each is its author's, can be offered, and has its true figures.
spec fn are_offers(
  state: State,
  resident_id: Str,
  parent: Str,
  now: Moment,
  firsts: Map<Text, Candidate>,
) -> Bool {
  every author, first in firsts {
    can_be_offered(state, resident_id, parent, now, first.id)
      and author_of(state, first.id) == author
      and first.turn == turn_of(state, first.id)
  }
}

// Whether the post's author has one in `firsts` that doesn't come after it.
spec fn is_covered(state: State, firsts: Map<Text, Candidate>, id: Str) -> Bool {
  author_of(state, id) is some(author)
    and firsts.get(author) is some(first)
    and first.turn <= turn_of(state, id)
}

// Returns each author's first post that the resident can be offered.
fn first_by_author(
  state: State,
  resident_id: Str,
  parent: Text,
  now: Moment,
) -> Map<Text, Candidate> {
  claim succeeds == (state.residents.row(resident_id) is not none)
  claim if succeeds { are_offers(state, resident_id, parent, now, result) }
  claim if succeeds {
    every id: Text {
      if can_be_offered(state, resident_id, parent, now, id) { is_covered(state, result, id) }
    }
  }

  reads = state.resident(resident_id).reads
  (without_welsh, without_english) = (state.locked_out(:cy), state.locked_out(:en))
  var firsts = Map<Text, Candidate>()
  posts = waiting_in(state, parent, now)
  for done, (id, post) in posts {
    invariant are_offers(state, resident_id, parent, now, firsts)
    invariant every i in 0..done {
      if can_be_offered(state, resident_id, parent, now, posts[i].0) {
        is_covered(state, firsts, posts[i].0)
      }
    }

    non_readers = if post.language is :cy { without_welsh } else { without_english }
    locked_out = if post.is_translated { 0 } else { non_readers }
    turn: (Int, Int, Moment) = (-locked_out, post.counts.readers, post.posted)

    // This comes first, since it spares most posts the lookup of a view.
    if firsts.get(post.author) is some(first) and first.turn <= turn { continue }
    if may_offer(state, resident_id, reads, id, post) {
      firsts[post.author] = Candidate { id, turn }
    }
  }

  firsts
}

// Whether the posts are in order, and each has a different author.
spec fn take_turns(state: State, ids: [Text]) -> Bool {
  every j in 0..ids.size {
    every i in 0..j {
      turn_of(state, ids[i]) <= turn_of(state, ids[j])
        and author_of(state, ids[i]) != author_of(state, ids[j])
    }
  }
}

// Whether `ids` has this post or an earlier one by its author, or else is full of earlier ones.
spec fn is_fair_to(state: State, ids: [Text], limit: Int, other: Str) -> Bool {
  (any id in ids {
    author_of(state, id) == author_of(state, other) and turn_of(state, id) <= turn_of(state, other)
  }) or (ids.size == limit and every id in ids { turn_of(state, id) <= turn_of(state, other) })
}

type Limit = Int where 1 <= it <= 20

// Returns the ids of the posts to offer.
fn choose(state: State, resident_id: Str, parent: Text, limit: Limit, now: Moment) -> List<Text> {
  claim succeeds == (state.residents.row(resident_id) is not none)
  claim if succeeds { result.size <= limit and take_turns(state, result) }
  claim if succeeds {
    every id in result { can_be_offered(state, resident_id, parent, now, id) }
  }

  claim if succeeds {
    every other: Text {
      if can_be_offered(state, resident_id, parent, now, other) {
        is_fair_to(state, result, limit, other)
      }
    }
  }

  var candidates = first_by_author(state, resident_id, parent, now).values()
  candidates.sort_by(it => (it.turn, it.id[..]))
  candidates.first_items(limit).map(it => copy it.id)
}

// Returns the post's top reply, if the resident could be offered that in its own right.
fn reply_to_offer(state: State, resident_id: Str, parent: Text, now: Moment) -> Text? {
  claim if succeeds and result is none and top_replies.first_reply(state, parent) is some(reply) {
    not can_be_offered(state, resident_id, parent, now, reply)
  }

  claim if succeeds and result is some(reply) {
    top_replies.is_first_reply(state, parent, reply)
      and can_be_offered(state, resident_id, parent, now, reply)
  }

  id = try top_replies.first_reply(state, parent)
  reply = state.post(id)
  status = waiting.status(reply.counts, ranking.age_seconds(reply.posted, now))
  reads = state.resident(resident_id).reads
  if status is :waiting and may_offer(state, resident_id, reads, id, reply) { id } else { none }
}

// Whether any top reply is its post's first, and could be offered in its own right.
spec fn can_come_along(state: State, resident_id: Str, now: Moment, pick: Pick) -> Bool {
  if pick.top_reply is :chosen(reply) {
    top_replies.is_first_reply(state, pick.id, reply)
      and can_be_offered(state, resident_id, pick.id, now, reply)
  }
}

// Whether `author` wrote one of these posts, or one of these top replies.
spec fn has_a_place(state: State, ids: [Text], picks: [Pick], author: Text?) -> Bool {
  (any id in ids { author_of(state, id) == author })
    or (any pick in picks {
      pick.top_reply is :chosen(reply) and author_of(state, reply) == author
    })
}

// Whether no top reply has the same author as one of the posts, or as an earlier top reply.
spec fn have_new_authors(state: State, ids: [Text], picks: [Pick]) -> Bool {
  every j in 0..picks.size {
    if picks[j].top_reply is :chosen(reply) {
      (every id in ids { author_of(state, id) != author_of(state, reply) }) and every i in 0..j {
        if picks[i].top_reply is :chosen(earlier) {
          author_of(state, earlier) != author_of(state, reply)
        }
      }
    }
  }
}

// A top reply is a showing too, so one that would break a hearing's rules is held back.
// The offered posts have the first claim on their authors' places.
fn with_top_replies(state: State, resident_id: Str, ids: [Text], now: Moment) -> List<Pick> {
  claim if succeeds {
    result.size == ids.size and every i, pick in result {
      pick.id == ids[i]
        and pick.top_reply is not :not_asked
        and can_come_along(state, resident_id, now, pick)
    }
  }

  claim if succeeds { have_new_authors(state, ids, result) }

  var authors = ids.map(id => state.post(id).author), picks = List<Pick>()
  for done, id in ids {
    // The first claim holds of the posts so far.
    invariant picks.size == done and every i, pick in picks {
      pick.id == ids[i]
        and pick.top_reply is not :not_asked
        and can_come_along(state, resident_id, now, pick)
    }

    invariant every author: Text {
      authors.has(author) == has_a_place(state, ids, picks, author)
    }

    // This follows from `authors` having everyone who has a place so far.
    invariant have_new_authors(state, ids, picks)

    if reply_to_offer(state, resident_id, id, now) is some(reply)
        and not authors.has(state.post(reply).author) {
      authors.push(state.post(reply).author)
      picks.push(Pick { id, top_reply: :chosen(reply) })
    } else {
      picks.push(Pick { id, top_reply: :nothing_to_send })
    }
  }

  picks
}

data Wanted is http.Query { limit: Limit = 5, top_reply: Bool = false }
data Hearing is Json { posts: List<SentPost> }

// Choosing and showing are one change, so no other request can add a reader in between.
fn hold(edit state: State, resident_id: Str, parent: Text, wanted: Wanted, now: Moment) -> Hearing {
  claim if succeeds {
    result.posts.map(it => it.post.value.id)
      == choose(old state, resident_id, parent, wanted.limit, now)
  }

  // Each is sent in a language that the resident reads, with its figures from before, and recorded.
  claim if succeeds {
    every sent in result.posts {
      sent.all(it => {
        it.can_read
          and is_true_to(old state, resident_id, now, it)
          and is_recorded(state, resident_id, it)
      })
    }
  }

  // There are top replies only if they were asked for, and they keep the rules for offered posts.
  claim if succeeds {
    every sent in result.posts {
      (sent.pick().top_reply is not :not_asked) == wanted.top_reply
        and can_come_along(old state, resident_id, now, sent.pick())
    }
  }

  claim if succeeds {
    have_new_authors(
      old state,
      result.posts.map(it => it.post.value.id),
      result.posts.map(it => it.pick()),
    )
  }

  claim if succeeds {
    every sent in result.posts {
      sent.all(it => {
        is_chosen(old state, resident_id, none, it)
          and is_counted(old state, state, resident_id, it.id, it.language)
      })
    }
  }

  // Nothing is recorded for a post that's passed over, or for a reply that's held back.
  claim if succeeds {
    every id: Text {
      is_sent(result.posts, id) or is_untouched(old state, state, resident_id, id)
    }
  }

  // No post is taken past 20 readers.
  claim if succeeds {
    every sent in result.posts {
      sent.all(it => state.posts.row(it.id) is some(post) and post.counts.readers <= 20)
    }
  }

  ids = choose(state, resident_id, parent, wanted.limit, now)
  picks = if wanted.top_reply {
    with_top_replies(state, resident_id, ids, now)
  } else {
    ids.map(id => Pick { id })
  }

  Hearing { posts: showing.show(edit state, resident_id, picks, none, now) }
}

fn offer_threads(caller: SignedIn<Text>, request: Request, wanted: Wanted) -> Response {
  answers.write(request, caller, (state, tx) => {
    hold(edit state, tx.user_id, front_page, wanted, tx.now)
  })
}

fn offer_replies(caller: SignedIn<Text>, request: Request, id: Text, wanted: Wanted) -> Response {
  answers.write(request, caller, (state, tx) => {
    _ = state.post(id)
    hold(edit state, tx.user_id, id, wanted, tx.now)
  })
}
