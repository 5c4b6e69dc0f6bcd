// test/run.stet has the case of a post with 10,000 replies.
import tasks
import server/scenarios { Reply, TestClient, anonymous, move_clock, wait }
import ./helpers {
  Forum, counts_of, each_text, forum, is_refused, open_post, own_view, put_translation,
  read_and_vote, sign_in, sign_up, sign_up_author, unseen, vote_for, with_server, write_post,
  write_reply,
}

with scenarios

// Calls a /show route, and asks for top replies.
fn ask(resident: TestClient, path: Str, query: Str = "") -> Reply {
  resident.post("/show/{path}?top_reply=true&{query}", "")
}

test "a post is opened with its best reply, whose reception is from just before" {
  with_server(() => {
    Forum { sian, huw, bob, eve, .. } = forum()
    a = write_post(bob, :en, "A")
    (r, s) = (write_reply(eve, a, :en, "R"), write_reply(sian, a, :en, "S"))
    read_and_vote(bob, r)

    first = ask(huw, "posts/{a}")
    expect first.text_at("text") == "A" and first.text_at("top_reply.text") == "R"
    expect first.int_at("top_reply.reception.readers") == 1
    expect first.int_at("top_reply.reception.votes") == 1
    expect first.int_at("top_reply.reception.approval") == 200_000

    again = ask(huw, "posts/{a}")
    expect again.text_at("top_reply.text") == "R"
    expect again.int_at("top_reply.reception.readers") == 2
    expect counts_of(huw, r) == (2, 1) and counts_of(huw, s) == (0, 0)
    expect own_view(huw, s) == unseen
  })
}

test "a top reply is the one field that's added, and is in the form of any other post" {
  with_server(() => {
    Forum { bob, .. } = forum()
    a = write_post(bob, :en, "A")
    r = write_reply(bob, a, :en, "R")  // He wrote both, so showing them moves no counts.
    (post, reply) = (open_post(bob, a).body, open_post(bob, r).body)
    expect not post.contains("top_reply") and not reply.contains("top_reply")

    expect bob.post("/show/posts/{a}?top_reply=false", "").body == post
    expect ask(bob, "posts/{a}").body == post.trim_suffix("}") + `,"top_reply":` + reply + "}"
    expect ask(bob, "posts/{r}").body == reply.trim_suffix("}") + `,"top_reply":null}`
  })
}

test "opening a post with its top reply is refused as opening it alone is" {
  with_server(() => {
    Forum { huw, bob, eve, .. } = forum()
    a = write_post(bob, :en, "A")
    r = write_reply(eve, a, :en, "R")
    for value in ["maybe", "", "2", "true&top_reply=false"] {
      expect huw.post("/show/posts/{a}?top_reply={value}", "").status() == 400
    }

    expect ask(huw, "posts/missing").status() == 404
    expect ask(anonymous(), "posts/{a}").status() == 401
    expect is_refused(ask(sign_in("council"), "posts/{a}"), 409, "no_languages")
    expect own_view(huw, a) == unseen and own_view(huw, r) == unseen
  })
}

test "the usual words for true and false are taken for them" {
  with_server(() => {
    bob = sign_up("bob", [:en])
    a = write_post(bob, :en, "A")
    for (yes, no) in [("1", "0"), ("yes", "no"), ("on", "off"), ("TRUE", "False")] {
      expect bob.post("/show/posts/{a}?top_reply={yes}", "").json_at("top_reply") == "null"
      expect bob.post("/show/posts/{a}?top_reply={no}", "").body == open_post(bob, a).body
    }
  })
}

test "the front page has the newer of two replies that tie, and only that one can be voted for" {
  with_server(() => {
    Forum { sian, huw, bob, eve, .. } = forum()
    a = write_post(bob, :en, "A")
    (r, s) = (write_reply(eve, a, :en, "R"), write_reply(sian, a, :en, "S"))

    page = ask(huw, "front-page")
    expect each_text(page, "posts", "id") == [a] and page.text_at("posts.0.top_reply.id") == s
    expect page.int_at("posts.0.reception.readers") == 0
    expect page.int_at("posts.0.top_reply.reception.readers") == 0
    expect [a, s, r].map(id => counts_of(huw, id).0) == [1, 1, 0]
    expect vote_for(huw, s).status() == 204 and is_refused(vote_for(huw, r), 409, "unread")
  })
}

test "a liked reply leads until a new one scores more" {
  with_server(() => {
    Forum { sian, huw, bob, eve, .. } = forum()
    a = write_post(bob, :en, "A")
    read_and_vote(bob, write_reply(eve, a, :en, "liked"))
    move_clock(48h)
    _ = write_reply(sian, a, :en, "two days on")

    // Huw's showing halves its approval, so it isn't at the top when he asks again.
    expect ask(huw, "front-page").text_at("posts.0.top_reply.text") == "liked"
    expect ask(huw, "front-page").text_at("posts.0.top_reply.text") == "two days on"
  })
}

// Returns the text of the first post's top reply, and whether the resident can read it.
fn leading_version(page: Reply) -> (Text, Text) {
  (page.text_at("posts.0.top_reply.text"), page.json_at("posts.0.top_reply.can_read"))
}

test "a top reply's version is chosen as any post's is, and only counts if it can be read" {
  with_server(() => {
    Forum { sian, huw, bob, eve, tom, .. } = forum()
    w = write_reply(sian, write_post(bob, :en, "A"), :cy, "Cytuno")
    expect leading_version(ask(eve, "front-page")) == ("Cytuno", "false")
    expect counts_of(eve, w) == (0, 0)
    expect own_view(eve, w) == `{"cy":"unreadable","en":"unseen","voted":false}`

    expect put_translation(tom, w, :en, "Agreed").status() == 204
    expect leading_version(ask(eve, "front-page")) == ("Agreed", "true")
    expect counts_of(eve, w) == (1, 0)
    expect leading_version(ask(huw, "front-page", "language=en")) == ("Agreed", "true")
    expect counts_of(eve, w) == (2, 0)
    expect leading_version(ask(sian, "front-page")) == ("Cytuno", "true")
    expect leading_version(ask(bob, "front-page", "language=cy")) == ("Cytuno", "false")
    expect counts_of(eve, w) == (2, 0)
  })
}

test "a top reply has none of its own, until it's listed or opened" {
  with_server(() => {
    Forum { sian, huw, bob, eve, .. } = forum()
    a = write_post(bob, :en, "A")
    r = write_reply(eve, a, :en, "R")
    s = write_reply(sian, r, :en, "S")

    page = ask(huw, "front-page")
    expect page.text_at("posts.0.top_reply.id") == r and counts_of(huw, s) == (0, 0)
    expect not page.json_at("posts.0.top_reply").contains("top_reply")

    replies = ask(huw, "posts/{a}/replies")
    expect each_text(replies, "posts", "id") == [r] and replies.text_at("posts.0.top_reply.id") == s
    expect ask(huw, "posts/{s}").json_at("top_reply") == "null"
  })
}

test "a list sends and records no top reply unless it's asked to" {
  with_server(() => {
    Forum { huw, bob, eve, .. } = forum()
    a = write_post(bob, :en, "A")
    r = write_reply(eve, a, :en, "R")
    for path in ["front-page", "posts/{a}/replies"] {
      expect huw.post("/show/{path}?top_reply=maybe", "").status() == 400
    }

    expect counts_of(huw, a) == (0, 0)
    for query in ["", "?top_reply=false"] {
      page = huw.post("/show/front-page{query}", "")
      expect each_text(page, "posts", "id") == [a] and not page.body.contains("top_reply")
    }

    expect counts_of(huw, a) == (1, 0) and counts_of(huw, r) == (0, 0)
    expect own_view(huw, r) == unseen
  })
}

test "top replies take up none of a page, and come again under its idempotency key" {
  with_server(() => {
    Forum { sian, huw, bob, eve, .. } = forum()
    ids = ["A", "B", "C"].map(text => write_post(bob, :en, text))
    replies = ids.map(id => write_reply(eve, id, :en, "Eve's"))
    with_key = huw.with_header("idempotency-key", "k")

    var page = ask(with_key, "front-page", "limit=1")
    expect each_text(page, "posts", "id") == [ids[2]]
    expect page.text_at("posts.0.top_reply.id") == replies[2]
    newer = write_reply(sian, ids[2], :en, "Siân's")
    expect ask(with_key, "front-page", "limit=1").body == page.body
    expect counts_of(huw, newer) == (0, 0)

    for i in [1, 0] {
      page = ask(huw, "front-page", "limit=1&from={page.text_at("next")}")
      expect each_text(page, "posts", "id") == [ids[i]]
      expect page.text_at("posts.0.top_reply.id") == replies[i]
    }

    expect page.json_at("next") == "null"
    expect each_text(ask(huw, "posts/{ids[2]}/replies"), "posts", "id") == [newer, replies[2]]
  })
}

test "being sent a top reply isn't a visit to its list" {
  with_server(() => {
    Forum { sian, huw, bob, eve, .. } = forum()
    a = write_post(bob, :en, "A")
    replies = ["R", "S"].map(text => write_reply(eve, a, :en, text))
    for id in replies { read_and_vote(sian, id) }

    first = huw.post("/show/posts/{a}/replies?limit=1", "")
    expect each_text(first, "posts", "text") == ["S"]

    // Bob's vote keeps R on top meanwhile. Five is more than the visits that a post remembers.
    read_and_vote(bob, replies[0])
    for _ in 0..5 {
      expect ask(huw, "front-page").text_at("posts.0.top_reply.text") == "R"
    }

    expect bob.delete("/posts/{replies[0]}/vote").status() == 204
    rest = huw.post("/show/posts/{a}/replies?from={first.text_at("next")}", "")
    expect each_text(rest, "posts", "text") == ["R"]
  })
}

test "requests that race count each resident once, and each sees the readers before it" {
  with_server(() => {
    // With the whole `forum`, each run would be longer, and fewer orders would be tried.
    (sian, huw) = (sign_up_author(), sign_up("huw", [:cy, :en]))
    (bob, eve) = (sign_up("bob", [:en]), sign_up("eve", [:en]))
    a = write_post(bob, :en, "A")
    r = write_reply(eve, a, :en, "R")
    requests = [(huw, "front-page"), (huw, "posts/{a}"), (sian, "front-page")]
    seen = simulate(only: [], () => tasks.map(requests, ((resident, path)) => {
      at = if path == "front-page" { "posts.0." } else { "" }
      reply = ask(resident, path)
      (reply.int_at("{at}reception.readers"), reply.int_at("{at}top_reply.reception.readers"))
    }))

    expect seen.all(it => it.0 == it.1) and seen.count(it => it.0 == 0) == 1
    expect counts_of(bob, a) == (2, 0) and counts_of(bob, r) == (2, 0)
  })
}

test "whatever fails, a post and its top reply are recorded together or not at all" {
  set_time_limit(120s)
  with_server(() => {
    (huw, bob, eve) = (sign_up("huw", [:cy, :en]), sign_up("bob", [:en]), sign_up("eve", [:en]))
    a = write_post(bob, :en, "A")
    r = write_reply(eve, a, :en, "R")
    reply = simulate(() => ask(huw, "front-page"))

    wait(10s)  // If the connection broke, the server may still be at work.
    expect counts_of(bob, r) == counts_of(bob, a)
    if reply.end is :status(200) { expect counts_of(bob, r) == (1, 0) }
  })
}
