// Showing posts to residents, which every /show route does through `show`. Each showing is
// recorded, so those routes are POSTs: a GET may be prefetched, or set off by another site's link,
// and nobody would have seen the post.
import ./languages { Language }
import ./recording { is_counted, is_recorded, is_unchanged_if_own, is_untouched, other_readers }
import ./sent_posts { is_sent_readable, SentPost }
import ./state { State }
import ./top_replies { Pick }
import ./versions { as_shown, is_chosen, is_true_to }

// Returns posts as a resident is to see them, and records that they have. It's the only way that a
// post's text reaches a reader.
pub fn show(
  edit state: State,
  resident_id: Str,
  picks: [Pick],
  asked: Language?,
  now: Moment,
) -> List<SentPost> {
  claim if succeeds {
    result.size == picks.size and every i, it in result {
      it.pick() == picks[i] and it == as_sent(old state, resident_id, picks[i], asked, now)
    }
  }

  claim if succeeds {
    every sent in result {
      sent.all(it => {
        is_true_to(old state, resident_id, now, it) and is_chosen(old state, resident_id, asked, it)
      })
    }
  }

  claim if succeeds {
    every sent in result { sent.all(it => is_recorded(state, resident_id, it)) }
  }

  // A top reply counts in just the same way as the post that it comes with.
  claim if succeeds {
    every sent in result {
      sent.all(it => is_counted(old state, state, resident_id, it.id, it.language))
    }
  }

  // A showing that the resident can't read changes no post's counts, nor anything else about it.
  claim if succeeds {
    every id: Text {
      state.posts.row(id) == (old state).posts.row(id) or is_sent_readable(result, id)
    }
  }

  // Nor does a showing to the post's author.
  claim every id: Text { is_unchanged_if_own(old state, state, resident_id, id) }

  // The resident is the only reader that a post can gain, and only the ones shown are touched.
  claim every id: Text {
    other_readers(state, resident_id, id) == other_readers(old state, resident_id, id)
  }

  claim every id: Text {
    picks.any(it => it.has(id)) or is_untouched(old state, state, resident_id, id)
  }

  reads = state.resident(resident_id).reads
  answer = picks.map(pick => as_sent(state, resident_id, pick, asked, now))
  recording.record_all(edit state, resident_id, reads, answer, proof_only(asked))
  answer
}

fn as_sent(state: State, resident_id: Str, pick: Pick, asked: Language?, now: Moment) -> SentPost {
  claim if succeeds { result.pick() == pick }
  claim if succeeds {
    result.post.value == as_shown(state, resident_id, pick.id, asked, now)
  }

  claim if succeeds and result.reply() is some(reply) {
    reply == as_shown(state, resident_id, reply.id, asked, now)
  }

  claim if succeeds {
    result.all(it => {
      is_true_to(state, resident_id, now, it) and is_chosen(state, resident_id, asked, it)
    })
  }

  post = as_shown(state, resident_id, pick.id, asked, now)
  match pick.top_reply {
    :not_asked => SentPost.alone(post)
    :nothing_to_send => SentPost.with_top_reply(post, none)
    :chosen(id) => SentPost.with_top_reply(post, as_shown(state, resident_id, id, asked, now))
  }
}
