// Recording what a resident has been shown, and the terms in which claims say what that changes.
import ./languages { Language, Languages }
import ./sent_posts { is_sent, SentPost, ShownPost }
import ./state { Post, State }
import ./versions { is_chosen, language_for }
import ./views { View }

pub spec fn is_recorded(state: State, resident_id: Str, shown: ShownPost) -> Bool {
  state.views.row((resident_id, shown.id)) is some(view)
    and view.showing(shown.language) is not :unseen
    and (view.showing(shown.language) is :readable or not shown.can_read)
}

pub spec fn is_unchanged_if_own(before: State, after: State, resident_id: Str, id: Str) -> Bool {
  if before.posts.row(id) is some(post) and post.author == resident_id {
    after.posts.row(id) == post
  }
}

// The number of a post's readers, apart from this resident.
pub spec fn other_readers(state: State, resident_id: Str, id: Str) -> Int? {
  post = try state.posts.row(id)
  post.counts.readers - (state.views.row((resident_id, id))?.readers() else 0)
}

// Whether the post and the resident's view of it are as they were.
pub spec fn is_untouched(before: State, after: State, resident_id: Str, id: Str) -> Bool {
  after.posts.row(id) == before.posts.row(id)
    and after.views.row((resident_id, id)) == before.views.row((resident_id, id))
}

// Whether they've changed by exactly one showing in this language, apart from a list's marks.
pub spec fn is_counted(
  before: State,
  after: State,
  resident_id: Str,
  id: Str,
  language: Language,
) -> Bool {
  opaque
  resident = before.residents.row(resident_id) else return false
  post = before.posts.row(id) else return false
  next = after.posts.row(id) else return false
  view = after.views.row((resident_id, id)) else return false
  was = before.views.row((resident_id, id))
    else View { post: id, is_own: post.author == resident_id }
  view == View { ..was.after_showing(language, resident.reads), listings: view.listings }
    and next == Post { ..post, counts: next.counts }
    and next.counts.readers == post.counts.readers - was.readers() + view.readers()
    and next.counts.votes == post.counts.votes
}

fn record(edit state: State, resident_id: Str, reads: Languages, shown: ShownPost) {
  state.edit_view(resident_id, shown.id, view => view.after_showing(shown.language, reads))
}

pub fn record_all(
  edit state: State,
  resident_id: Str,
  reads: Languages,
  answer: [SentPost],
  asked: ProofOnly<Language?>,
) {
  proved require state.residents.row(resident_id)?.reads == reads
  proved require every sent in answer { sent.all(it => is_chosen(state, resident_id, asked, it)) }

  claim if succeeds {
    every sent in answer {
      sent.all(it => is_counted(old state, state, resident_id, it.id, it.language))
    }
  }

  claim every id: Text {
    is_sent(answer, id) or is_untouched(old state, state, resident_id, id)
  }

  claim every id: Text { is_unchanged_if_own(old state, state, resident_id, id) }
  claim every id: Text {
    other_readers(state, resident_id, id) == other_readers(old state, resident_id, id)
  }

  for done, sent in answer {
    invariant every i in 0..done {
      answer[i].all(it => is_counted(old state, state, resident_id, it.id, it.language))
    }

    invariant every id: Text {
      is_untouched(old state, state, resident_id, id)
        or (is_sent(answer, id)
          and language_for(old state, resident_id, id, asked) is some(language)
          and is_counted(old state, state, resident_id, id, language))
    }

    invariant every id: Text { is_unchanged_if_own(old state, state, resident_id, id) }
    invariant every id: Text {
      other_readers(state, resident_id, id) == other_readers(old state, resident_id, id)
    }

    record(edit state, resident_id, reads, sent.post.value)
    if sent.reply() is some(reply) { record(edit state, resident_id, reads, reply) }
  }
}
