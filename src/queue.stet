// The translators' queue. Reading it is work and not a verdict, so it counts as no showing.
// Otherwise the very posts that are waiting here would sink.
part proofs/queue

import json { Json }
import server/http { Request }
import server/verbs { Verbs }
import ./languages { Language }
import ./ranking { Count, Share }
import ./roles { Translator }
import ./state { database, Resident, State }

pub fn add_routes(edit router: http.Router<Text>) { router.read("GET /translation-queue", list) }

// `locked_out` is the number of residents who don't read the post's language.
data Candidate { id: Text, posted: Moment, approval: Share, locked_out: Count }

// A cautious estimate of how many more residents would approve of the post, in millionths.
fn Candidate.priority(self) -> Int { @approval * @locked_out }

// The queue is in descending order of this. Claims say nothing of posts that tie on all four.
spec fn standing(it: Candidate) -> (Int, Int, Int, Moment) {
  (it.approval * it.locked_out, it.locked_out, it.approval, it.posted)
}

spec fn is_in_order(queue: [Candidate]) -> Bool {
  every j in 0..queue.size {
    every i in 0..j { standing(queue[i]) >= standing(queue[j]) }
  }
}

spec fn non_readers(state: State, language: Language) -> SpecMap<Text, Resident> {
  claim every id: Text {
    result.has(id) == (state.residents.row(id) is some(it) and not it.reads.has(language))
  }

  state.residents.rows_with(it => it.cannot_read, language.name)
}

spec fn is_untranslated(state: State, language: Language, id: Str) -> Bool {
  state.posts.row(id) is some(post) and not post.is_translated and post.language == language
}

// Whether this is an untranslated post in that language, with its true figures.
spec fn is_waiting(state: State, language: Language, it: Candidate) -> Bool {
  is_untranslated(state, language, it.id)
    and state.posts.row(it.id) is some(post)
    and it.posted == post.posted
    and it.approval == post.counts.approval()
    and it.locked_out == non_readers(state, language).size()
}

// Whether a post that's waiting in this language is only left out of `queue` when that has `count`
// others, none of which is behind it.
spec fn misses_none(state: State, language: Language, queue: [Candidate], count: Int) -> Bool {
  every other: Candidate {
    if is_waiting(state, language, other) and not queue.has(other) {
      queue.size == count and every it in queue { standing(it) >= standing(other) }
    }
  }
}

spec fn index_key(state: State, id: Str) -> (Int, Moment) {
  post = state.posts.row(id) else return (0, Moment.epoch())
  (post.counts.approval(), post.posted)
}

fn best_liked(state: State, language: Language, count: Size) -> List<Text> {
  claim every id in result { is_untranslated(state, language, id) }
  claim every other: Text {
    if is_untranslated(state, language, other) and not result.has(other) { result.size == count }
  }

  claim every other: Text {
    if is_untranslated(state, language, other) and not result.has(other) {
      every id in result { index_key(state, id) >= index_key(state, other) }
    }
  }

  state.posts.all_by(it => it.untranslated).under(language.name).reversed().limit(count).keys()
}

fn leaders_in(state: State, language: Language, count: Size) -> List<Candidate> {
  claim every it in result { is_waiting(state, language, it) }
  claim misses_none(state, language, result, count)

  locked_out: Count = state.residents.count_by(it => it.cannot_read, language.name)
  best_liked(state, language, count).map(id => {
    post = state.posts.get(id) else panic("the index has just found it")
    Candidate { id, posted: post.posted, approval: post.counts.approval(), locked_out }
  })
}

// Returns the first `count` posts of the queue. Within one language, its order is the index's, so
// only that many of each language have to be compared.
fn leaders(state: State, count: Size) -> List<Candidate> {
  claim result.size <= count and is_in_order(result)
  claim every it in result { is_waiting(state, :cy, it) or is_waiting(state, :en, it) }
  claim misses_none(state, :cy, result, count) and misses_none(state, :en, result, count)

  (welsh, english) = (leaders_in(state, :cy, count), leaders_in(state, :en, count))
  spec cy = welsh
  spec en = english
  var candidates = welsh + english
  candidates.sort_by(it => (it.priority(), it.locked_out, it.approval, it.posted, it.id[..]))
  candidates.reverse()
  proof merging_misses_none(state, :cy, cy, en, candidates, count)
  proof merging_misses_none(state, :en, en, cy, candidates, count)
  candidates.truncate(count)
  candidates
}

spec fn parent_of(state: State, id: Str) -> Text? { state.posts.row(id)?.parent }

// Whether these are the posts that lead down to `id`, from the start of its thread to its parent.
spec fn leads_down_to(state: State, chain: [Text], id: Str) -> Bool {
  parent_of(state, chain.first() else id) is none
    and parent_of(state, id) == chain.last()
    and every i in 1..chain.size { parent_of(state, chain[i]) == chain[i - 1] }
}

fn earlier_posts(state: State, id: Str) -> List<Text> {
  claim if succeeds { leads_down_to(state, result, id) }

  var chain = List<Text>(), next = copy state.post(id).parent
  while next is some(parent) {
    invariant next == parent_of(state, chain.first() else id)
    invariant chain.is_empty() or parent_of(state, id) == chain.last()

    chain.insert(0, parent)
    next = state.post(parent).parent
  }

  chain
}

// `language` is the original's. `needs_translation` is whether those whom the entry is being
// translated for can't read this yet.
pub data Source {
  id: Text,
  author: Text,
  language: Language,
  text: Text,
  translation: Text?,
  needs_translation: Bool,
}

Source is Json { writes_null = true }

spec fn is_true_source(state: State, it: Source, into: Language) -> Bool {
  state.posts.row(it.id) is some(post)
    and it.language == post.language
    and state.originals.row(it.id) == it.text
    and state.translations.row(it.id)?.text == it.translation
    and it.needs_translation == (post.language != into and not post.is_translated)
}

fn source(state: State, id: Str, into: Language) -> Source {
  claim if succeeds { result.id == id and is_true_source(state, result, into) }

  post = state.post(id)
  Source {
    id,
    author: state.name_of(post.author),
    language: post.language,
    text: state.version(id, post.language).text,
    translation: state.translations.get(id)?.text,
    needs_translation: not post.has_version(into),
  }
}

fn Source.text_bytes(self) -> Int { @text.size + (@translation?.size else 0) }

pub data Entry is Json {
  post: Source,
  into: Language,
  approval: Int,
  locked_out: Int,
  priority: Int,
  context: List<Source>,
}

// Whether the entry has the candidate's words and figures, and the words of all that it answers.
spec fn is_entry_for(state: State, entry: Entry, candidate: Candidate) -> Bool {
  entry.post.id == candidate.id
    and entry.into != entry.post.language
    and (entry.priority, entry.locked_out, entry.approval, candidate.posted) == standing(candidate)
    and is_true_source(state, entry.post, entry.into)
    and leads_down_to(state, entry.context.map(it => it.id), candidate.id)
    and every earlier in entry.context { is_true_source(state, earlier, entry.into) }
}

fn entry_for(state: State, candidate: Candidate) -> Entry {
  claim if succeeds { is_entry_for(state, result, candidate) }

  into = state.post(candidate.id).language.other()
  context = earlier_posts(state, candidate.id).map(id => source(state, id, into))
  Entry {
    post: source(state, candidate.id, into),
    into,
    approval: candidate.approval,
    locked_out: candidate.locked_out,
    priority: candidate.priority(),
    context,
  }
}

// A page ends early once it has this much text. An entry's context is never cut short.
const page_text_bytes = 1_000_000

pub type PageSize = Int where 1 <= it <= 100
pub data Wanted is http.Query { from: u32 = 0, limit: PageSize = 20 }

pub data QueuePage { entries: List<Entry>, next: Int? }
QueuePage is Json { writes_null = true }

pub fn queue_page(state: State, wanted: Wanted) -> QueuePage {
  // The entries are the queue's, from `from` on, and `next` is where they stop unless that's its
  // end.
  claim if succeeds {
    queue = leaders(state, Int(wanted.from) + wanted.limit + 1)
    end = wanted.from + result.entries.size
    (result.entries.is_empty() or end <= queue.size)
      and (every i, entry in result.entries { is_entry_for(state, entry, queue[wanted.from + i]) })
      and if end < queue.size { result.next == end } else { result.next is none }
  }

  // So following `next` always gets further.
  claim if succeeds {
    result.entries.size <= wanted.limit and (result.next is none or not result.entries.is_empty())
  }

  var entries = List<Entry>(), text_bytes = 0
  queue = leaders(state, Int(wanted.from) + wanted.limit + 1)
  for position, candidate in queue {
    invariant entries.size == max(position - wanted.from, 0) and entries.size <= wanted.limit
    invariant text_bytes == 0 or not entries.is_empty()

    if position < wanted.from { continue }
    if entries.size == wanted.limit or text_bytes >= page_text_bytes {
      return QueuePage { entries, next: position }
    }

    entry = entry_for(state, candidate)
    text_bytes += entry.post.text_bytes() + entry.context.sum(earlier => earlier.text_bytes())
    entries.push(entry)
  }

  QueuePage { entries, next: none }
}

fn list(_: Translator, request: Request, wanted: Wanted) -> QueuePage {
  database.read(request, state => queue_page(state, wanted))
}
