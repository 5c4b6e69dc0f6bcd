// A hearing offers a few posts that hardly anyone has read, which a client displays beside a list.
// It's no visit to that list, so it leaves no mark that the list's pages go by.
import json { Json }
import server/http { Request, Response, SignedIn }
import server/verbs { Verbs }
import ./showing { ShownPost }
import ./state { database, front_page, State }
import ./waiting

pub fn add_routes(edit router: http.Router<Text>) {
  router.write("POST /show/hearing", offer_threads)
  router.write("POST /show/posts/:id/hearing", offer_replies)
}

// `locked_out` is the number of residents who can read no version of the post.
data Candidate { id: Text, locked_out: Int, readers: Int, posted: Moment }

// A hearing is in ascending order of this, and then of id.
fn Candidate.turn(self) -> (Int, Int, Moment) { (-@locked_out, @readers, @posted) }

// Returns each author's first post that the resident can be offered. The index has no heard posts,
// and the walk starts after the lapsed ones, so only those that are waiting take any time.
fn first_by_author(
  state: State,
  resident_id: Str,
  parent: Text,
  now: Moment,
) -> Map<Text, Candidate> {
  reads = state.resident(resident_id).reads
  (without_welsh, without_english) = (state.locked_out(:cy), state.locked_out(:en))
  var firsts = Map<Text, Candidate>()
  unheard = state.posts.all_by(it => it.unheard).under(parent)
  for row in unheard.from((parent, waiting.earliest_second(now))) {
    (id, post) = (row.key(), row.value())
    if post.author == resident_id or not reads.any(it => post.has_version(it)) { continue }
    locked_out = if post.is_translated {
      0
    } else if post.language is :cy {
      without_welsh
    } else {
      without_english
    }

    candidate = Candidate { id, locked_out, readers: post.counts.readers, posted: post.posted }
    if firsts.get(post.author) is some(first) and first.turn() <= candidate.turn() { continue }
    if not state.view(resident_id, id).is_reader() { firsts[post.author] = candidate }
  }

  firsts
}

type Limit = Int where 1 <= it <= 20
data Wanted is http.Query { limit: Limit = 5 }
data Hearing is Json { posts: List<ShownPost> }

// Choosing and showing are one change, so no other request can add a reader in between.
fn hold(edit state: State, resident_id: Str, parent: Text, limit: Limit, now: Moment) -> Hearing {
  var candidates = first_by_author(state, resident_id, parent, now).values()
  candidates.sort_by(it => (it.turn(), it.id[..]))
  ids = candidates.first_items(limit).map(it => copy it.id)
  Hearing { posts: showing.show(edit state, resident_id, ids, none, now) }
}

fn offer_threads(caller: SignedIn<Text>, request: Request, wanted: Wanted) -> Response {
  database.write(request, caller, (state, tx) => {
    http.json_of(200, hold(edit state, tx.user_id, front_page, wanted.limit, tx.now))
  })
}

fn offer_replies(caller: SignedIn<Text>, request: Request, id: Text, wanted: Wanted) -> Response {
  database.write(request, caller, (state, tx) => {
    _ = state.post(id)
    http.json_of(200, hold(edit state, tx.user_id, id, wanted.limit, tx.now))
  })
}
