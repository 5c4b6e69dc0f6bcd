// Showing posts to residents. Each showing is recorded, so these routes are POSTs: a GET may be
// prefetched, or set off by another site's link, and nobody would have seen the post.
import format { Flat }
import json { Json }
import server/http { Request, Response, SignedIn }
import server/verbs { Verbs }
import ./answers
import ./languages { Language, Languages }
import ./ranking
import ./state { database, Post, State }
import ./top_replies { Pick }
import ./views { Showing, View }
import ./waiting

pub fn add_routes(edit router: http.Router<Text>) {
  router.write("POST /show/posts/:id", show_post)
  router.read("GET /posts/:id/reception", reception)
}

pub data Reception is Json { readers: Int, votes: Int, approval: Int, age_seconds: Int, score: Int }

fn Reception.of(post: Post, now: Moment) -> Reception {
  age_seconds = ranking.age_seconds(post.posted, now)
  Reception {
    readers: post.counts.readers,
    votes: post.counts.votes,
    approval: post.counts.approval(),
    age_seconds,
    score: ranking.score(post.counts, age_seconds),
  }
}

// Nothing else about a post matters, so neither its language nor its being translated can.
pub proof fn equal_counts_and_ages_score_the_same(a: Post, a_now: Moment, b: Post, b_now: Moment) {
  require a.counts == b.counts
  require a_now.seconds() - a.posted.seconds() == b_now.seconds() - b.posted.seconds()
  claim Reception.of(a, a_now).score == Reception.of(b, b_now).score
}

// `reception` is as it stood before this showing was counted.
pub data ShownPost {
  id: Text,
  parent: Text?,
  author: Text,
  posted: Moment,
  is_translated: Bool,
  language: Language,  // of this version
  can_read: Bool,
  text: Text,
  translator: Text?,
  replies: Int,
  voted: Bool,
  reception: Reception,
}

pub ShownPost is Json { writes_null = true }

// A post in an answer. `top_reply` is left out if it's none, and is null if it's some(none).
pub data SentPost { post: Flat<ShownPost>, top_reply: ShownPost?? }

pub SentPost is Json

// Chooses a version: the one that was asked for, or else one that the resident reads. The original
// is shown if it would do as well.
fn language_to_show(post: Post, reads: Languages, asked: Language?) -> Language {
  claim result == post.language or post.is_translated
  claim if asked is none and (post.is_translated or reads.has(post.language)) { reads.has(result) }

  if not post.is_translated { return post.language }
  asked else if reads.has(post.language) { post.language } else { post.language.other() }
}

// Whether `shown` is the version that it's said to be, with the post's own figures.
pub spec fn is_true_to(state: State, resident_id: Str, now: Moment, shown: ShownPost) -> Bool {
  opaque
  state.posts.row(shown.id) is some(post)
    and shown.reception.readers == post.counts.readers
    and shown.reception.votes == post.counts.votes
    and shown.reception.approval == post.counts.approval()
    and shown.reception.age_seconds == now.seconds() - post.posted.seconds()
    and shown.reception.score == shown.reception.approval - shown.reception.age_seconds
    and shown.can_read == state.can_read(resident_id, shown.language)
    and if shown.language == post.language {
      state.originals.row(shown.id) == shown.text
    } else {
      state.translations.row(shown.id)?.text == shown.text
    }
}

spec fn language_for(state: State, resident_id: Str, id: Str, asked: Language?) -> Language? {
  language_to_show(try state.posts.row(id), (try state.residents.row(resident_id)).reads, asked)
}

// Whether it's the version that `language_to_show` chooses.
pub spec fn is_chosen(state: State, resident_id: Str, asked: Language?, shown: ShownPost) -> Bool {
  opaque
  language_for(state, resident_id, shown.id, asked) == shown.language
}

// This records nothing, so package.stet keeps routes from calling it.
pub fn as_shown(
  state: State,
  resident_id: Str,
  id: Str,
  asked: Language?,
  now: Moment,
) -> ShownPost {
  claim if succeeds {
    result.id == id and is_true_to(state, resident_id, now, result)
  }

  claim if succeeds and asked is none and state.posts.row(id) is some(stored) {
    result.can_read == (stored.is_translated or state.can_read(resident_id, stored.language))
  }

  claim if succeeds { is_chosen(state, resident_id, asked, result) }

  reads = state.resident(resident_id).reads
  post = state.post(id)
  language = language_to_show(post, reads, asked)
  version = state.version(id, language)
  ShownPost {
    id,
    parent: post.parent,
    author: state.name_of(post.author),
    posted: post.posted,
    is_translated: post.is_translated,
    language,
    can_read: reads.has(language),
    text: version.text,
    translator: version.translator,
    replies: state.posts.all_by(it => it.rank).under(id).count(),
    voted: state.view(resident_id, id).has_voted,
    reception: Reception.of(post, now),
  }
}

pub spec fn is_recorded(state: State, resident_id: Str, shown: ShownPost) -> Bool {
  state.views.row((resident_id, shown.id)) is some(view)
    and view.showing(shown.language) is not :unseen
    and (view.showing(shown.language) is :readable or not shown.can_read)
}

pub spec fn is_unchanged_if_own(before: State, after: State, resident_id: Str, id: Str) -> Bool {
  if before.posts.row(id) is some(post) and post.author == resident_id {
    after.posts.row(id) == post
  }
}

// The number of a post's readers, apart from this resident.
spec fn other_readers(state: State, resident_id: Str, id: Str) -> Int? {
  post = try state.posts.row(id)
  post.counts.readers - (state.views.row((resident_id, id))?.readers() else 0)
}

// Whether `holds` is true of the post, and of any top reply that it comes with.
pub spec fn SentPost.all(self, holds: fn(ShownPost) -> Bool) -> Bool {
  holds(@post.value) and if @top_reply is some(some(reply)) { holds(reply) }
}

// Whether an answer has this post, at the top level or as a top reply.
pub spec fn is_sent(answer: [SentPost], id: Str) -> Bool {
  any sent in answer { sent.pick().has(id) }
}

pub spec fn is_sent_readable(answer: [SentPost], id: Str) -> Bool {
  any sent in answer { not sent.all(it => it.id != id or not it.can_read) }
}

pub spec fn SentPost.pick(self) -> Pick {
  Pick {
    id: @post.value.id,
    top_reply: match @top_reply {
      some(some(reply)) => some(some(reply.id))
      some(none) => some(none)
      none => none
    },
  }
}

// Whether the post and the resident's view of it are as they were.
pub spec fn is_untouched(before: State, after: State, resident_id: Str, id: Str) -> Bool {
  after.posts.row(id) == before.posts.row(id)
    and after.views.row((resident_id, id)) == before.views.row((resident_id, id))
}

// Whether they've changed by exactly one showing in this language, apart from a list's marks.
pub spec fn is_counted(
  before: State,
  after: State,
  resident_id: Str,
  id: Str,
  language: Language,
) -> Bool {
  opaque
  resident = before.residents.row(resident_id) else return false
  post = before.posts.row(id) else return false
  next = after.posts.row(id) else return false
  view = after.views.row((resident_id, id)) else return false
  was = before.views.row((resident_id, id))
    else View { post: id, is_own: post.author == resident_id }
  view == View { ..was.after_showing(language, resident.reads), listings: view.listings }
    and next == Post { ..post, counts: next.counts }
    and next.counts.readers == post.counts.readers - was.readers() + view.readers()
    and next.counts.votes == post.counts.votes
}

fn as_sent(state: State, resident_id: Str, pick: Pick, asked: Language?, now: Moment) -> SentPost {
  claim if succeeds { result.pick() == pick }
  claim if succeeds {
    result.post.value == as_shown(state, resident_id, pick.id, asked, now)
  }

  claim if succeeds and result.top_reply is some(some(reply)) {
    reply == as_shown(state, resident_id, reply.id, asked, now)
  }

  claim if succeeds {
    result.all(it => {
      is_true_to(state, resident_id, now, it) and is_chosen(state, resident_id, asked, it)
    })
  }

  SentPost {
    post: Flat(as_shown(state, resident_id, pick.id, asked, now)),
    top_reply: match pick.top_reply {
      some(some(id)) => some(some(as_shown(state, resident_id, id, asked, now)))
      some(none) => some(none)
      none => none
    },
  }
}

fn record(edit state: State, resident_id: Str, reads: Languages, shown: ShownPost) {
  state.edit_view(resident_id, shown.id, view => view.after_showing(shown.language, reads))
}

fn record_all(
  edit state: State,
  resident_id: Str,
  reads: Languages,
  answer: [SentPost],
  asked: ProofOnly<Language?>,
) {
  proved require state.residents.row(resident_id)?.reads == reads
  proved require every sent in answer { sent.all(it => is_chosen(state, resident_id, asked, it)) }

  claim if succeeds {
    every sent in answer {
      sent.all(it => is_counted(old state, state, resident_id, it.id, it.language))
    }
  }

  claim every id: Text {
    is_sent(answer, id) or is_untouched(old state, state, resident_id, id)
  }

  claim every id: Text { is_unchanged_if_own(old state, state, resident_id, id) }
  claim every id: Text {
    other_readers(state, resident_id, id) == other_readers(old state, resident_id, id)
  }

  for done, sent in answer {
    invariant every i in 0..done {
      answer[i].all(it => is_counted(old state, state, resident_id, it.id, it.language))
    }

    invariant every id: Text {
      is_untouched(old state, state, resident_id, id)
        or (is_sent(answer, id)
          and language_for(old state, resident_id, id, asked) is some(language)
          and is_counted(old state, state, resident_id, id, language))
    }

    invariant every id: Text { is_unchanged_if_own(old state, state, resident_id, id) }
    invariant every id: Text {
      other_readers(state, resident_id, id) == other_readers(old state, resident_id, id)
    }

    record(edit state, resident_id, reads, sent.post.value)
    if sent.top_reply is some(some(reply)) { record(edit state, resident_id, reads, reply) }
  }
}

// Returns posts as a resident is to see them, and records that they have. It's the only way that a
// post's text reaches a reader.
pub fn show(
  edit state: State,
  resident_id: Str,
  picks: [Pick],
  asked: Language?,
  now: Moment,
) -> List<SentPost> {
  claim if succeeds {
    result.size == picks.size and every i, it in result {
      it.pick() == picks[i] and it == as_sent(old state, resident_id, picks[i], asked, now)
    }
  }

  claim if succeeds {
    every sent in result {
      sent.all(it => {
        is_true_to(old state, resident_id, now, it) and is_chosen(old state, resident_id, asked, it)
      })
    }
  }

  claim if succeeds {
    every sent in result { sent.all(it => is_recorded(state, resident_id, it)) }
  }

  // A top reply counts in just the same way as the post that it comes with.
  claim if succeeds {
    every sent in result {
      sent.all(it => is_counted(old state, state, resident_id, it.id, it.language))
    }
  }

  // A showing that the resident can't read changes no post's counts, nor anything else about it.
  claim if succeeds {
    every id: Text {
      state.posts.row(id) == (old state).posts.row(id) or is_sent_readable(result, id)
    }
  }

  // Nor does a showing to the post's author.
  claim every id: Text { is_unchanged_if_own(old state, state, resident_id, id) }

  // The resident is the only reader that a post can gain, and only the ones shown are touched.
  claim every id: Text {
    other_readers(state, resident_id, id) == other_readers(old state, resident_id, id)
  }

  claim every id: Text {
    picks.any(it => it.has(id)) or is_untouched(old state, state, resident_id, id)
  }

  reads = state.resident(resident_id).reads
  answer = picks.map(pick => as_sent(state, resident_id, pick, asked, now))
  record_all(edit state, resident_id, reads, answer, proof_only(asked))
  answer
}

data Asked is http.Query { language: Language? = none, top_reply: Bool = false }

fn open(edit state: State, resident_id: Str, id: Text, asked: Asked, now: Moment) -> SentPost {
  claim if succeeds {
    result.post.value.id == id and result.pick().is_as_asked(old state, asked.top_reply)
  }

  claim if succeeds {
    result.all(it => {
      is_true_to(old state, resident_id, now, it)
        and is_chosen(old state, resident_id, asked.language, it)
        and is_counted(old state, state, resident_id, it.id, it.language)
    })
  }

  claim if succeeds {
    every other: Text {
      result.pick().has(other) or is_untouched(old state, state, resident_id, other)
    }
  }

  pick = top_replies.pick(state, id, asked.top_reply)
  show(edit state, resident_id, [pick], asked.language, now)[0]
}

fn show_post(caller: SignedIn<Text>, request: Request, id: Text, asked: Asked) -> Response {
  answers.write(request, caller, (state, tx) => open(edit state, tx.user_id, id, asked, tx.now))
}

pub data OwnView is Json { cy: Showing, en: Showing, voted: Bool }
pub data ReceptionReply is Json { reception: Reception, you: OwnView, hearing: waiting.Status }

// This has none of the post's text, so it isn't a showing.
pub fn reception_for(state: State, resident_id: Str, id: Str, now: Moment) -> ReceptionReply {
  view = state.view(resident_id, id)
  post = state.post(id)
  ReceptionReply {
    reception: Reception.of(post, now),
    you: OwnView { cy: view.cy, en: view.en, voted: view.has_voted },
    hearing: waiting.status(post.counts, ranking.age_seconds(post.posted, now)),
  }
}

fn reception(caller: SignedIn<Text>, id: Str) -> ReceptionReply {
  reception_for(database.state(), caller.id, id, Clock.now())
}
