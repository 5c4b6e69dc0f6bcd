// test/run.stet has the case of a post with 10,000 replies.
import server/scenarios { Reply, TestClient, anonymous }
import ./helpers {
  counts_of, is_refused, open_post, own_view, read_and_vote, sign_in, sign_up, sign_up_author,
  with_server, write_post, write_reply,
}

with scenarios

data Forum { sian: TestClient, huw: TestClient, bob: TestClient, eve: TestClient }

fn forum() -> Forum {
  Forum {
    sian: sign_up_author(),
    huw: sign_up("huw", [:cy, :en]),
    bob: sign_up("bob", [:en]),
    eve: sign_up("eve", [:en]),
  }
}

// Calls a /show route, and asks for top replies.
fn ask(resident: TestClient, path: Str, query: Str = "") -> Reply {
  resident.post("/show/{path}?top_reply=true&{query}", "")
}

const unseen = `{"cy":"unseen","en":"unseen","voted":false}`

test "a post is opened with its best reply, whose reception is from just before" {
  with_server(() => {
    Forum { sian, huw, bob, eve } = forum()
    a = write_post(bob, :en, "A")
    (r, s) = (write_reply(eve, a, :en, "R"), write_reply(sian, a, :en, "S"))
    read_and_vote(bob, r)

    first = ask(huw, "posts/{a}")
    expect first.text_at("text") == "A" and first.text_at("top_reply.text") == "R"
    expect first.int_at("top_reply.reception.readers") == 1
    expect first.int_at("top_reply.reception.votes") == 1
    expect first.int_at("top_reply.reception.approval") == 200_000

    again = ask(huw, "posts/{a}")
    expect again.text_at("top_reply.text") == "R"
    expect again.int_at("top_reply.reception.readers") == 2
    expect counts_of(huw, r) == (2, 1) and counts_of(huw, s) == (0, 0)
    expect own_view(huw, s) == unseen
  })
}

test "a top reply is the one field that's added, and is in the form of any other post" {
  with_server(() => {
    Forum { bob, .. } = forum()
    a = write_post(bob, :en, "A")
    r = write_reply(bob, a, :en, "R")  // He wrote both, so showing them moves no counts.
    (post, reply) = (open_post(bob, a).body, open_post(bob, r).body)
    expect not post.contains("top_reply") and not reply.contains("top_reply")

    expect bob.post("/show/posts/{a}?top_reply=false", "").body == post
    expect ask(bob, "posts/{a}").body == post.trim_suffix("}") + `,"top_reply":` + reply + "}"
    expect ask(bob, "posts/{r}").body == reply.trim_suffix("}") + `,"top_reply":null}`
  })
}

test "opening a post with its top reply is refused as opening it alone is" {
  with_server(() => {
    Forum { huw, bob, eve, .. } = forum()
    a = write_post(bob, :en, "A")
    r = write_reply(eve, a, :en, "R")
    for value in ["maybe", "", "2", "true&top_reply=false"] {
      expect huw.post("/show/posts/{a}?top_reply={value}", "").status() == 400
    }

    expect ask(huw, "posts/missing").status() == 404
    expect ask(anonymous(), "posts/{a}").status() == 401
    expect is_refused(ask(sign_in("council"), "posts/{a}"), 409, "no_languages")
    expect own_view(huw, a) == unseen and own_view(huw, r) == unseen
  })
}

test "the usual words for true and false are taken for them" {
  with_server(() => {
    bob = sign_up("bob", [:en])
    a = write_post(bob, :en, "A")
    for (yes, no) in [("1", "0"), ("yes", "no"), ("on", "off"), ("TRUE", "False")] {
      expect bob.post("/show/posts/{a}?top_reply={yes}", "").json_at("top_reply") == "null"
      expect bob.post("/show/posts/{a}?top_reply={no}", "").body == open_post(bob, a).body
    }
  })
}
