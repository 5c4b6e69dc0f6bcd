// Choosing which version of a post a resident gets, and putting it in the form that's sent.
import ./languages { Language, Languages }
import ./receptions { Reception }
import ./sent_posts { ShownPost }
import ./state { Post, State }

// Chooses a version: the one that was asked for, or else one that the resident reads. The original
// is shown if it would do as well.
fn language_to_show(post: Post, reads: Languages, asked: Language?) -> Language {
  claim result == post.language or post.is_translated
  claim if asked is none and (post.is_translated or reads.has(post.language)) { reads.has(result) }

  if not post.is_translated { return post.language }
  asked else if reads.has(post.language) { post.language } else { post.language.other() }
}

// Whether `shown` is the version that it's said to be, with the post's own figures.
pub spec fn is_true_to(state: State, resident_id: Str, now: Moment, shown: ShownPost) -> Bool {
  opaque
  state.posts.row(shown.id) is some(post)
    and shown.reception.readers == post.counts.readers
    and shown.reception.votes == post.counts.votes
    and shown.reception.approval == post.counts.approval()
    and shown.reception.age_seconds == now.seconds() - post.posted.seconds()
    and shown.reception.score == shown.reception.approval - shown.reception.age_seconds
    and shown.can_read == state.can_read(resident_id, shown.language)
    and if shown.language == post.language {
      state.originals.row(shown.id) == shown.text
    } else {
      state.translations.row(shown.id)?.text == shown.text
    }
}

pub spec fn language_for(state: State, resident_id: Str, id: Str, asked: Language?) -> Language? {
  language_to_show(try state.posts.row(id), (try state.residents.row(resident_id)).reads, asked)
}

// Whether it's the version that `language_to_show` chooses.
pub spec fn is_chosen(state: State, resident_id: Str, asked: Language?, shown: ShownPost) -> Bool {
  opaque
  language_for(state, resident_id, shown.id, asked) == shown.language
}

// This records nothing, so package.stet keeps routes from calling it.
pub fn as_shown(
  state: State,
  resident_id: Str,
  id: Str,
  asked: Language?,
  now: Moment,
) -> ShownPost {
  claim if succeeds {
    result.id == id and is_true_to(state, resident_id, now, result)
  }

  claim if succeeds and asked is none and state.posts.row(id) is some(stored) {
    result.can_read == (stored.is_translated or state.can_read(resident_id, stored.language))
  }

  claim if succeeds { is_chosen(state, resident_id, asked, result) }

  reads = state.resident(resident_id).reads
  post = state.post(id)
  language = language_to_show(post, reads, asked)
  version = state.version(id, language)
  ShownPost {
    id,
    parent: post.parent,
    author: state.name_of(post.author),
    posted: post.posted,
    is_translated: post.is_translated,
    language,
    can_read: reads.has(language),
    text: version.text,
    translator: version.translator,
    replies: state.posts.all_by(it => it.rank).under(id).count(),
    voted: state.view(resident_id, id).has_voted,
    reception: Reception.of(post, now),
  }
}
