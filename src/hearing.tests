// test/run.stet has the case of an author with 10,000 threads waiting.
import tasks
import server/scenarios { Reply, TestClient, anonymous, wait }
import ./helpers {
  Forum, browse, correct_post, counts_of, each_text, forum, hearing_status, is_refused, move_to_age,
  open_post, own_view, put_translation, queued, read_and_vote, sign_in, sign_up, sign_up_author,
  state_languages, unseen, vote_for, with_server, write_post, write_reply,
}

with scenarios

fn ask(resident: TestClient, query: Str = "") -> Reply {
  resident.post("/show/hearing?{query}", "")
}

fn texts(reply: Reply) -> List<Text> { each_text(reply, "posts", "text") }

test "a hearing leads with the post that most residents can't read, and makes its readers" {
  with_server(() => {
    Forum { sian, huw, bob, eve, mair, .. } = forum()
    (a, b, c) = (write_post(bob, :en, "A"), write_post(eve, :en, "B"), write_post(sian, :cy, "C"))

    first = ask(huw)
    expect texts(first) == ["C", "A", "B"]
    for i, id in [c, a, b] {
      expect first.int_at("posts.{i}.reception.readers") == 0
      expect first.json_at("posts.{i}.can_read") == "true" and counts_of(huw, id) == (1, 0)
    }

    expect ask(huw).body == `{"posts":[]}`
    expect texts(ask(mair)) == ["C"]
    expect texts(ask(bob)) == ["B"] and vote_for(bob, b).status() == 204
    expect own_view(bob, c) == unseen
  })
}

test "a translated post locks nobody out, and fewer readers come first" {
  with_server(() => {
    Forum { sian, huw, bob, eve, tom, .. } = forum()
    (a, _, c) = (write_post(bob, :en, "A"), write_post(eve, :en, "B"), write_post(sian, :cy, "C"))
    _ = open_post(eve, a)
    _ = put_translation(tom, c, :en, "C in English")

    expect texts(ask(huw, "limit=2")) == ["B", "A"]
    expect texts(ask(huw)) == ["C"]
    expect texts(ask(bob, "language=cy")) == ["B", "C in English"]
  })
}

fn standing_of(resident: TestClient, id: Str) -> (Int, Text) {
  (counts_of(resident, id).0, hearing_status(resident, id))
}

test "of ten residents who ask at once, one becomes a post's twentieth reader" {
  set_time_limit(120s)
  with_server(() => {
    id = write_post(sign_up_author(), :en, "A")
    readers = List.filled_by(19, i => sign_up("reader{i}", [:en]))
    askers = List.filled_by(10, i => sign_up("asker{i}", [:en]))
    for reader in readers { _ = open_post(reader, id) }
    expect standing_of(readers[0], id) == (19, "waiting")

    sizes = simulate(only: [], () => tasks.map(askers, asker => texts(ask(asker)).size))
    expect sizes.sum() == 1 and standing_of(readers[0], id) == (20, "heard")

    state_languages(readers[0], [:cy])
    expect standing_of(readers[0], id) == (19, "waiting")
    others = List.filled_by(10, i => i).filter(i => sizes[i] == 0)
    expect texts(ask(askers[others[0]])) == ["A"]
    _ = browse(askers[others[1]])
    expect standing_of(readers[0], id) == (21, "heard")
  })
}

test "a hearing follows a post's correction and its translation" {
  with_server(() => {
    Forum { sian, bob, mair, tom, .. } = forum()
    id = write_post(sian, :en, "Bore da")
    expect texts(ask(bob)) == ["Bore da"] and texts(ask(mair)) == []

    expect correct_post(tom, id, :cy).status() == 204 and counts_of(tom, id) == (0, 0)
    expect texts(ask(mair)) == ["Bore da"] and texts(ask(bob)) == []

    _ = put_translation(tom, id, :en, "Good morning")
    expect texts(ask(bob)) == ["Good morning"] and counts_of(tom, id) == (2, 0)
  })
}

test "a post is offered until it's seven days old, and then stays in the lists and the queue" {
  with_server(() => {
    Forum { huw, bob, eve, mair, tom, .. } = forum()
    id = write_post(bob, :en, "A")
    move_to_age(bob, id, 604_799)
    last = ask(eve)
    expect texts(last) == ["A"] and last.int_at("posts.0.reception.age_seconds") == 604_799

    move_to_age(bob, id, 604_800)
    expect texts(ask(huw)) == [] and hearing_status(huw, id) == "lapsed"
    listed = browse(huw)
    expect texts(listed) == ["A"] and listed.int_at("posts.0.reception.age_seconds") == 604_800
    expect queued(tom, "post.id") == [id]
    expect put_translation(tom, id, :cy, "A yn Gymraeg").status() == 204
    expect texts(ask(mair)) == []
  })
}

test "a post's hearing offers its direct replies, and the front page's offers none" {
  with_server(() => {
    Forum { sian, huw, bob, eve, .. } = forum()
    a = write_post(bob, :en, "A")
    s = write_reply(sian, write_reply(eve, a, :en, "R"), :en, "S")
    expect texts(ask(huw)) == ["A"]
    expect texts(huw.post("/show/posts/{a}/hearing", "")) == ["R"]
    expect texts(huw.post("/show/posts/{s}/hearing", "")) == []
  })
}

test "a hearing is refused as a list is" {
  with_server(() => {
    (bob, council) = (sign_up("bob", [:en]), sign_in("council"))
    id = write_post(bob, :en, "A")
    for caller in [bob, council] {
      expect caller.post("/show/posts/missing/hearing", "").status() == 404
    }

    for path in ["/show/hearing", "/show/posts/{id}/hearing"] {
      for limit in ["0", "21", "x"] { expect bob.post("{path}?limit={limit}", "").status() == 400 }
      expect bob.post("{path}?language=fr&from=x", "").status() == 200
      expect anonymous().post(path, "").status() == 401
      expect is_refused(council.post(path, ""), 409, "no_languages")
    }
  })
}

test "a hearing has five posts unless it's asked for up to twenty" {
  with_server(() => {
    for i in 0..26 { _ = write_post(sign_up("author{i}", [:en]), :en, "{i}") }
    huw = sign_up("huw", [:cy, :en])
    expect texts(ask(huw)) == List.filled_by(5, i => "{i}")
    expect texts(ask(huw, "limit=20")) == List.filled_by(20, i => "{i + 5}")
  })
}

test "hearings give one author's posts in turn, and don't disturb a list that's being paged" {
  with_server(() => {
    Forum { huw, bob, .. } = forum()
    ids = List.filled_by(7, i => write_post(bob, :en, "{i + 1}"))
    var page = huw.post("/show/front-page?limit=1", "")
    expect texts(page) == ["7"]
    for n in 1..=5 {
      expect texts(ask(huw.with_header("idempotency-key", "k{n}"))) == ["{n}"]
    }

    expect texts(ask(huw.with_header("idempotency-key", "k5"))) == ["5"]
    expect counts_of(huw, ids[5]) == (0, 0)

    for n in reverse 1..7 {
      page = huw.post("/show/front-page?limit=1&from={page.text_at("next")}", "")
      expect texts(page) == ["{n}"]
    }

    expect page.json_at("next") == "null"
  })
}

test "posts that hearings lower are neither repeated nor left out by a list that's being paged" {
  with_server(() => {
    Forum { huw, bob, eve, tom, .. } = forum()
    for text in ["A", "B", "C"] { read_and_vote(eve, write_post(bob, :en, text)) }
    first = huw.post("/show/front-page?limit=1", "")
    expect texts(first) == ["C"]

    // Five is more than the visits that a post remembers.
    for resident in [huw, tom] {
      for _ in 0..5 { _ = ask(resident) }
    }

    expect texts(huw.post("/show/front-page?from={first.text_at("next")}", "")) == ["B", "A"]
  })
}

test "a resident's hearings that race give each post once" {
  with_server(() => {
    (bob, eve) = (sign_up("bob", [:en]), sign_up("eve", [:en]))
    for text in ["A", "B"] { _ = write_post(bob, :en, text) }
    answers = simulate(only: [], () => tasks.map_index(3, _ => texts(ask(eve))))
    expect answers.map(it => it.join("")).sorted() == ["", "A", "B"]
  })
}

test "whatever fails, a hearing that's asked for again under its key is only recorded once" {
  set_time_limit(120s)
  with_server(() => {
    (bob, eve) = (sign_up("bob", [:en]), sign_up("eve", [:en]).with_header("idempotency-key", "k"))
    (a, b) = (write_post(bob, :en, "A"), write_post(bob, :en, "B"))
    reply = simulate(() => ask(eve))

    wait(10s)  // If the connection broke, the server may still be at work.
    if reply.end is :status(200) { expect counts_of(bob, a) == (1, 0) }
    expect texts(ask(eve)) == ["A"]
    expect counts_of(bob, a) == (1, 0) and counts_of(bob, b) == (0, 0)
  })
}

test "an empty hearing is still empty when it's asked for again under its key" {
  with_server(() => {
    eve = sign_up("eve", [:en])
    expect texts(ask(eve.with_header("idempotency-key", "k"))) == []
    _ = write_post(sign_up_author(), :en, "A")
    expect texts(ask(eve.with_header("idempotency-key", "k"))) == [] and texts(ask(eve)) == ["A"]
  })
}

// Returns each post's text with that of its top reply, or with "-" if that's null.
fn texts_with_replies(resident: TestClient, query: Str = "") -> List<Text> {
  reply = ask(resident, "top_reply=true&{query}")
  List.filled_by(reply.int_at("posts.size"), i => {
    is_null = reply.json_at("posts.{i}.top_reply") == "null"
    top = if is_null { "-" } else { reply.text_at("posts.{i}.top_reply.text") }
    "{reply.text_at("posts.{i}.text")} {top}"
  })
}

test "a hearing sends top replies beyond its limit, in the version that it would choose itself" {
  with_server(() => {
    Forum { sian, huw, bob, eve, mair, tom } = forum()
    (a, _) = (write_post(bob, :en, "A"), write_post(eve, :en, "B"))
    (r, w) = (write_reply(tom, a, :en, "R"), write_reply(mair, a, :cy, "Cytuno"))
    _ = put_translation(tom, w, :en, "Agreed")
    s = write_reply(sian, w, :en, "S")

    expect texts_with_replies(huw, "limit=2&language=en") == ["A Cytuno", "B -"]
    expect texts_with_replies(eve, "limit=1&language=cy") == ["A Agreed"]
    expect [w, r, s].map(id => counts_of(huw, id).0) == [2, 0, 0]
    expect vote_for(eve, w).status() == 204

    replies = bob.post("/show/posts/{a}/hearing?top_reply=true", "")
    expect texts(replies) == ["R", "Agreed"] and replies.text_at("posts.1.top_reply.id") == s
    expect replies.int_at("posts.1.top_reply.reception.readers") == 0
    expect counts_of(huw, s) == (1, 0)
  })
}

test "a hearing sends and records no top reply unless it's asked to" {
  with_server(() => {
    Forum { sian, huw, bob, eve, .. } = forum()
    a = write_post(bob, :en, "A")
    r = write_reply(eve, a, :en, "R")
    for path in ["/show/hearing", "/show/posts/{a}/hearing"] {
      expect huw.post("{path}?top_reply=maybe", "").status() == 400
    }

    for reply in [ask(huw), ask(sian, "top_reply=false")] {
      expect texts(reply) == ["A"] and not reply.body.contains("top_reply")
    }

    expect counts_of(huw, r) == (0, 0)
  })
}

test "a hearing holds back a top reply that the resident can't read, wrote or has read" {
  with_server(() => {
    Forum { sian, huw, bob, eve, mair, .. } = forum()
    a = write_post(bob, :en, "A")
    (r, w) = (write_reply(mair, a, :en, "R"), write_reply(sian, a, :cy, "W"))
    _ = open_post(huw, w)

    for resident in [eve, sian, huw] {
      before = own_view(resident, w)
      expect texts_with_replies(resident) == ["A -"] and own_view(resident, w) == before
    }

    expect counts_of(huw, w) == (1, 0) and counts_of(huw, r) == (0, 0)
  })
}

test "a hearing has one post by each author, counting its top replies" {
  with_server(() => {
    Forum { sian, huw, bob, eve, mair, tom } = forum()
    ids = [(bob, "A"), (eve, "B"), (sian, "C"), (tom, "D")].map(it => write_post(it.0, :en, it.1))
    replies = [
      write_reply(bob, ids[0], :en, "by its own author"),
      write_reply(tom, ids[1], :en, "by a later post's"),
      write_reply(mair, ids[2], :en, "Mair"),
      write_reply(mair, ids[3], :en, "Mair again"),
    ]

    expect texts_with_replies(huw) == ["A -", "B -", "C Mair", "D -"]
    expect replies.map(id => counts_of(huw, id).0) == [0, 0, 1, 0]
  })
}

test "a top reply that's held back doesn't take its author's place in a hearing" {
  with_server(() => {
    Forum { sian, huw, bob, eve, .. } = forum()
    _ = open_post(huw, write_reply(sian, write_post(bob, :en, "A"), :en, "R"))
    _ = write_reply(sian, write_post(eve, :en, "B"), :en, "S")
    expect texts_with_replies(huw) == ["A -", "B S"]
  })
}

test "hearings that race don't take a top reply past twenty readers, though a list may" {
  set_time_limit(120s)
  with_server(() => {
    a = write_post(sign_up_author(), :en, "A")
    r = write_reply(sign_up("eve", [:en]), a, :en, "R")
    for i in 0..19 { _ = open_post(sign_up("reader{i}", [:en]), r) }
    askers = List.filled_by(3, i => sign_up("asker{i}", [:en]))

    answers = simulate(only: [], () => tasks.map(askers, asker => texts_with_replies(asker)[0]))
    expect answers.sorted() == ["A -", "A -", "A R"] and standing_of(askers[0], r) == (20, "heard")

    for asker in askers { _ = asker.post("/show/front-page?top_reply=true", "") }
    expect standing_of(askers[0], r) == (22, "heard")
  })
}
