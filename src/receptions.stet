// How a post has been received: its counts, its approval and its score.
import json { Json }
import server/http { SignedIn }
import server/verbs { Verbs }
import ./ranking
import ./state { database, Post, State }
import ./views { Showing }
import ./waiting

pub fn add_routes(edit router: http.Router<Text>) {
  router.read("GET /posts/:id/reception", reception)
}

pub data Reception is Json { readers: Int, votes: Int, approval: Int, age_seconds: Int, score: Int }

pub fn Reception.of(post: Post, now: Moment) -> Reception {
  age_seconds = ranking.age_seconds(post.posted, now)
  Reception {
    readers: post.counts.readers,
    votes: post.counts.votes,
    approval: post.counts.approval(),
    age_seconds,
    score: ranking.score(post.counts, age_seconds),
  }
}

// Nothing else about a post matters, so neither its language nor its being translated can.
pub proof fn equal_counts_and_ages_score_the_same(a: Post, a_now: Moment, b: Post, b_now: Moment) {
  require a.counts == b.counts
  require a_now.seconds() - a.posted.seconds() == b_now.seconds() - b.posted.seconds()
  claim Reception.of(a, a_now).score == Reception.of(b, b_now).score
}

pub data OwnView is Json { cy: Showing, en: Showing, voted: Bool }
pub data ReceptionReply is Json { reception: Reception, you: OwnView, hearing: waiting.Status }

// This has none of the post's text, so it isn't a showing.
pub fn reception_for(state: State, resident_id: Str, id: Str, now: Moment) -> ReceptionReply {
  view = state.view(resident_id, id)
  post = state.post(id)
  ReceptionReply {
    reception: Reception.of(post, now),
    you: OwnView { cy: view.cy, en: view.en, voted: view.has_voted },
    hearing: waiting.status(post.counts, ranking.age_seconds(post.posted, now)),
  }
}

fn reception(caller: SignedIn<Text>, id: Str) -> ReceptionReply {
  reception_for(database.state(), caller.id, id, Clock.now())
}
