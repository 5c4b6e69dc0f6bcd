// The translators' queue. Reading it is work and not a verdict, so it counts as no showing.
// Otherwise the very posts that need translating would sink.
part proofs/queue

import json { Json }
import server/http { Request }
import server/store
import server/verbs { Verbs }
import ./languages { Language }
import ./queue_cursor { Cursor, Place }
import ./ranking { Count, Share }
import ./roles { Translator }
import ./state { database, Post, Resident, State }

pub fn add_routes(edit router: http.Router<Text>) { router.read("GET /translation-queue", list) }

// `locked_out` is the number of residents who don't read the post's language.
data Candidate { id: Text, language: Language, posted: Moment, approval: Share, locked_out: Count }

fn Candidate.place(self) -> Place { Place { approval: @approval, posted: @posted, id: @id } }

// A cautious estimate of how many more residents would approve of the post, in millionths.
fn Candidate.priority(self) -> Int { @approval * @locked_out }

// The queue is in descending order of this. Claims say nothing of posts that tie on all four.
spec fn standing(it: Candidate) -> (Int, Int, Int, Moment) {
  (it.approval * it.locked_out, it.locked_out, it.approval, it.posted)
}

spec fn is_in_order(queue: [Candidate]) -> Bool {
  every j in 0..queue.size {
    every i in 0..j { standing(queue[i]) >= standing(queue[j]) }
  }
}

pub spec fn non_readers(state: State, language: Language) -> SpecMap<Text, Resident> {
  claim every id: Text {
    result.has(id) == (state.residents.row(id) is some(it) and not it.reads.has(language))
  }

  state.residents.rows_with(it => it.cannot_read, language.name)
}

spec fn is_untranslated(state: State, language: Language, id: Str) -> Bool {
  state.posts.row(id) is some(post) and not post.is_translated and post.language == language
}

// Whether this is an untranslated post, with its true figures.
spec fn is_queued(state: State, it: Candidate) -> Bool {
  is_untranslated(state, it.language, it.id)
    and state.posts.row(it.id) is some(post)
    and it.posted == post.posted
    and it.approval == post.counts.approval()
    and it.locked_out == non_readers(state, it.language).size()
}

// Whether the post is behind, or ahead of, the last that was sent in its language. One that ties
// with it is neither. Its id then decides, and the prover can't follow that.
spec fn is_behind(cursor: Cursor, it: Candidate) -> Bool {
  last = cursor.last_sent(it.language) else return true
  (it.approval, it.posted) < (last.approval, last.posted)
}

spec fn is_ahead_of(cursor: Cursor, it: Candidate) -> Bool {
  last = cursor.last_sent(it.language) else return false
  (it.approval, it.posted) > (last.approval, last.posted)
}

spec fn is_due(state: State, from: Cursor, it: Candidate) -> Bool {
  is_queued(state, it) and is_behind(from, it)
}

// Whether a post that's due in this language is only left out of `queue` when that has `count`
// others, none of which is behind it.
spec fn misses_none(
  state: State,
  from: Cursor,
  language: Language,
  queue: [Candidate],
  count: Int,
) -> Bool {
  every other: Candidate {
    if other.language == language and is_due(state, from, other) and not queue.has(other) {
      queue.size == count and every it in queue { standing(it) >= standing(other) }
    }
  }
}

spec fn index_key(state: State, id: Str) -> (Int, Moment) {
  post = state.posts.row(id) else return (0, Moment.epoch())
  (post.counts.approval(), post.posted)
}

type IndexEnd = store.Prefix<(Text, Int, Moment, Text)>

fn index_end(language: Language, last_sent: Place?) -> IndexEnd? {
  last = try last_sent
  end: IndexEnd = (language.name, last.approval, last.posted, last.id)
  end
}

spec fn is_before(state: State, language: Language, end: IndexEnd?, id: Text) -> Bool {
  is_untranslated(state, language, id)
    and state.posts.row(id) is some(post)
    and if end is some(key) {
      key.follows((language.name, post.counts.approval(), post.posted, id))
    }
}

fn best_liked(state: State, language: Language, end: IndexEnd?, count: Size) -> List<Text> {
  claim every id in result { is_before(state, language, end, id) }
  claim every other: Text {
    if is_before(state, language, end, other) and not result.has(other) { result.size == count }
  }

  claim every other: Text {
    if is_before(state, language, end, other) and not result.has(other) {
      every id in result { index_key(state, id) >= index_key(state, other) }
    }
  }

  state.posts
    .all_by(it => it.untranslated)
    .under(language.name)
    .before(end)
    .reversed()
    .limit(count)
    .keys()
}

fn leaders_in(state: State, from: Cursor, language: Language, count: Size) -> List<Candidate> {
  claim every it in result { is_queued(state, it) and not is_ahead_of(from, it) }
  claim misses_none(state, from, language, result, count)

  end = index_end(language, from.last_sent(language))
  proof the_walk_starts_at_the_cursor(state, from, language)
  locked_out = state.locked_out(language)
  best_liked(state, language, end, count).map(id => {
    post = state.posts.get(id) else panic("the index has just found it")
    Candidate { id, language, posted: post.posted, approval: post.counts.approval(), locked_out }
  })
}

// Returns the first `count` posts of the queue that come after `from`. Within one language, its
// order is the index's, so only that many of each language have to be compared.
fn leaders(state: State, from: Cursor, count: Size) -> List<Candidate> {
  claim result.size <= count and is_in_order(result)
  claim every it in result { is_queued(state, it) and not is_ahead_of(from, it) }
  claim misses_none(state, from, :cy, result, count)
    and misses_none(state, from, :en, result, count)

  (welsh, english) = (leaders_in(state, from, :cy, count), leaders_in(state, from, :en, count))
  spec cy = welsh
  spec en = english
  var candidates = welsh + english
  candidates.sort_by(it => (it.priority(), it.locked_out, it.approval, it.posted, it.id[..]))
  candidates.reverse()
  proof merging_misses_none(state, from, :cy, cy, en, candidates, count)
  proof merging_misses_none(state, from, :en, en, cy, candidates, count)
  candidates.truncate(count)
  candidates
}

spec fn parent_of(state: State, id: Str) -> Text? { state.posts.row(id)?.parent }

// Whether these are the posts that lead down to `id`, from the start of its thread to its parent.
spec fn leads_down_to(state: State, chain: [Text], id: Str) -> Bool {
  parent_of(state, chain.first() else id) is none
    and parent_of(state, id) == chain.last()
    and every i in 1..chain.size { parent_of(state, chain[i]) == chain[i - 1] }
}

fn earlier_posts(state: State, id: Str) -> List<Text> {
  claim if succeeds { leads_down_to(state, result, id) }

  var chain = List<Text>(), next = copy state.post(id).parent
  while next is some(parent) {
    invariant next == parent_of(state, chain.first() else id)
    invariant chain.is_empty() or parent_of(state, id) == chain.last()

    chain.insert(0, parent)
    next = state.post(parent).parent
  }

  chain
}

// `language` is the original's. `needs_translation` is whether those whom the entry is being
// translated for can't read this yet.
pub data Source {
  id: Text,
  author: Text,
  language: Language,
  text: Text,
  translation: Text?,
  needs_translation: Bool,
}

Source is Json { writes_null = true }

spec fn is_true_source(state: State, it: Source, into: Language) -> Bool {
  state.posts.row(it.id) is some(post)
    and it.language == post.language
    and state.originals.row(it.id) == it.text
    and state.translations.row(it.id)?.text == it.translation
    and it.needs_translation == (post.language != into and not post.is_translated)
}

fn source(state: State, id: Str, into: Language) -> Source {
  claim if succeeds { result.id == id and is_true_source(state, result, into) }

  post = state.post(id)
  Source {
    id,
    author: state.name_of(post.author),
    language: post.language,
    text: state.version(id, post.language).text,
    translation: state.translations.get(id)?.text,
    needs_translation: not post.has_version(into),
  }
}

fn Source.text_bytes(self) -> Int { @text.size + (@translation?.size else 0) }

pub data Entry is Json {
  post: Source,
  into: Language,
  approval: Int,
  locked_out: Int,
  priority: Int,
  context: List<Source>,
}

// Whether the entry has the candidate's words and figures, and the words of all that it answers.
spec fn is_entry_for(state: State, entry: Entry, candidate: Candidate) -> Bool {
  entry.post.id == candidate.id
    and entry.into != entry.post.language
    and (entry.priority, entry.locked_out, entry.approval, candidate.posted) == standing(candidate)
    and is_true_source(state, entry.post, entry.into)
    and leads_down_to(state, entry.context.map(it => it.id), candidate.id)
    and every earlier in entry.context { is_true_source(state, earlier, entry.into) }
}

fn entry_for(state: State, candidate: Candidate) -> Entry {
  claim if succeeds { is_entry_for(state, result, candidate) }

  into = state.post(candidate.id).language.other()
  context = earlier_posts(state, candidate.id).map(id => source(state, id, into))
  Entry {
    post: source(state, candidate.id, into),
    into,
    approval: candidate.approval,
    locked_out: candidate.locked_out,
    priority: candidate.priority(),
    context,
  }
}

// A page ends early once it has this much text. An entry's context is never cut short.
const page_text_bytes = 1_000_000

pub type PageSize = Int where 1 <= it <= 100
pub data Wanted is http.Query { from: Cursor? = none, limit: PageSize = 20 }

pub data QueuePage { entries: List<Entry>, next: Cursor? }
QueuePage is Json { writes_null = true }

pub fn queue_page(state: State, wanted: Wanted) -> QueuePage {
  // The entries are the queue's first after `from`. Unless they're its last, `next` is past them.
  claim if succeeds {
    queue = leaders(state, wanted.from else Cursor {}, wanted.limit + 1)
    result.entries.size <= queue.size
      and (every i, entry in result.entries { is_entry_for(state, entry, queue[i]) })
      and match result.next {
        none => result.entries.size == queue.size
        some(next) => result.entries.size < queue.size
          and every i in 0..result.entries.size { not is_behind(next, queue[i]) }
      }
  }

  // `next` passes over no post that wasn't sent.
  claim if succeeds {
    every other: Candidate {
      if is_due(state, wanted.from else Cursor {}, other)
          and not result.entries.any(it => it.post.id == other.id) {
        result.next is some(next) and not is_ahead_of(next, other)
      }
    }
  }

  // So following `next` always gets further.
  claim if succeeds {
    result.entries.size <= wanted.limit and (result.next is none or not result.entries.is_empty())
  }

  from = wanted.from else Cursor {}
  var entries = List<Entry>(), text_bytes = 0, cursor = copy from
  queue = leaders(state, from, wanted.limit + 1)
  for done, candidate in queue {
    invariant entries.size == done and entries.size <= wanted.limit
    invariant every i in 0..done { not is_behind(cursor, queue[i]) }
    invariant every other: Candidate {
      if is_due(state, from, other) and is_ahead_of(cursor, other) {
        any i in 0..done { standing(other) > standing(queue[i]) }
      }
    }

    if entries.size == wanted.limit or text_bytes >= page_text_bytes {
      return QueuePage { entries, next: cursor }
    }

    entry = entry_for(state, candidate)
    text_bytes += entry.post.text_bytes() + entry.context.sum(earlier => earlier.text_bytes())
    entries.push(entry)
    cursor = cursor.moved_to(candidate.language, candidate.place())
  }

  QueuePage { entries, next: none }
}

fn list(_: Translator, request: Request, wanted: Wanted) -> QueuePage {
  database.read(request, state => queue_page(state, wanted))
}
