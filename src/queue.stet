// The translators' queue. Reading it is work and not a verdict, so it counts as no showing.
// Otherwise the very posts that are waiting here would sink.
import json { Json }
import server/http { Request }
import server/verbs { Verbs }
import ./languages { Language }
import ./ranking { Share }
import ./roles { Translator }
import ./state { database, State }

pub fn add_routes(edit router: http.Router<Text>) { router.read("GET /translation-queue", list) }

// `locked_out` is the number of residents who don't read the post's language.
data Candidate { id: Text, posted: Moment, approval: Share, locked_out: Int }

// A cautious estimate of how many more residents would approve of the post, in millionths.
fn Candidate.priority(self) -> Int { @approval * @locked_out }

// Returns the first `count` posts of the queue. Within one language, its order is the index's, so
// only that many of each language have to be compared.
fn leaders(state: State, count: Int) -> List<Candidate> {
  var candidates = List<Candidate>()
  for language in Language.all {
    locked_out = state.residents.count_by(it => it.cannot_read, language.name)
    waiting = state.posts.all_by(it => it.untranslated).under(language.name)
    for (id, post) in waiting.reversed().limit(count).to_list() {
      approval = post.counts.approval()
      candidates.push(Candidate { id, posted: post.posted, approval, locked_out })
    }
  }

  candidates.sort_by(it => (it.priority(), it.locked_out, it.approval, it.posted, it.id[..]))
  candidates.reverse()
  candidates.truncate(count)
  candidates
}

spec fn parent_of(state: State, id: Str) -> Text? { state.posts.row(id)?.parent }

// Returns the posts that lead down to this one, from the start of its thread to its parent.
fn earlier_posts(state: State, id: Str) -> List<Text> {
  claim if succeeds { parent_of(state, result.first() else id) is none }
  claim if succeeds { parent_of(state, id) == result.last() }
  claim if succeeds {
    every i in 1..result.size { parent_of(state, result[i]) == result[i - 1] }
  }

  var chain = List<Text>(), next = copy state.post(id).parent
  while next is some(parent) {
    invariant next == parent_of(state, chain.first() else id)
    invariant chain.is_empty() or parent_of(state, id) == chain.last()

    chain.insert(0, parent)
    next = state.post(parent).parent
  }

  chain
}

// `language` is the original's. `needs_translation` is whether those whom the entry is being
// translated for can't read this yet.
data Source {
  id: Text,
  author: Text,
  language: Language,
  text: Text,
  translation: Text?,
  needs_translation: Bool,
}

Source is Json { writes_null = true }

fn source(state: State, id: Str, into: Language) -> Source {
  post = state.post(id)
  Source {
    id,
    author: state.name_of(post.author),
    language: post.language,
    text: state.version(id, post.language).text,
    translation: state.translations.get(id)?.text,
    needs_translation: not post.has_version(into),
  }
}

fn Source.text_bytes(self) -> Int { @text.size + (@translation?.size else 0) }

data Entry is Json {
  post: Source,
  into: Language,
  approval: Int,
  locked_out: Int,
  priority: Int,
  context: List<Source>,
}

fn entry_for(state: State, candidate: Candidate) -> Entry {
  into = state.post(candidate.id).language.other()
  var context = List<Source>()
  for id in earlier_posts(state, candidate.id) { context.push(source(state, id, into)) }

  Entry {
    post: source(state, candidate.id, into),
    into,
    approval: candidate.approval,
    locked_out: candidate.locked_out,
    priority: candidate.priority(),
    context,
  }
}

// A page ends early once it has this much text. An entry's context is never cut short.
const page_text_bytes = 1_000_000

type PageSize = Int where 1 <= it <= 100
data Wanted is http.Query { from: u32 = 0, limit: PageSize = 20 }

data QueuePage { entries: List<Entry>, next: Int? }
QueuePage is Json { writes_null = true }

fn queue_page(state: State, wanted: Wanted) -> QueuePage {
  var entries = List<Entry>(), text_bytes = 0
  for position, candidate in leaders(state, Int(wanted.from) + wanted.limit + 1) {
    if position < wanted.from { continue }
    if entries.size == wanted.limit or text_bytes >= page_text_bytes {
      return QueuePage { entries, next: position }
    }

    entry = entry_for(state, candidate)
    text_bytes += entry.post.text_bytes() + entry.context.sum(earlier => earlier.text_bytes())
    entries.push(entry)
  }

  QueuePage { entries, next: none }
}

fn list(_: Translator, request: Request, wanted: Wanted) -> QueuePage {
  database.read(request, state => queue_page(state, wanted))
}
