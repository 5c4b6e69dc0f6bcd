import server/scenarios { kill, start }
import ./helpers { post_body, sign_up, with_server, write_post, write_reply }

with scenarios

test "a post is saved once for each idempotency key, and survives a crash" {
  with_server(() => {
    ann = sign_up("ann", [:cy]).with_header("idempotency-key", "k")
    for _ in 0..2 {
      expect ann.post("/posts", post_body(:cy, "Bore da")).status() == 201
    }

    kill()
    start([])
    page = helpers.sign_in("ann").post("/show/front-page", "")
    expect helpers.each_text(page, "posts", "text") == ["Bore da"]
  })
}

test "a post has a language, and up to 4,000 characters that aren't all blank" {
  with_server(() => {
    ann = sign_up("ann", [:cy])
    expect ann.post("/posts", post_body(:cy, "ŵ".repeat(4_000))).status() == 201
    for text in ["", " \n", "\u{a0}", "w".repeat(4_001)] {
      expect ann.post("/posts", post_body(:cy, text)).status() == 400
    }

    expect ann.post("/posts", `{"text":"Bore da"}`).status() == 400
    expect ann.post("/posts", `{"language":"fr","text":"Bonjour"}`).status() == 400
  })
}

test "a reply answers a post that exists, up to 100 deep" {
  with_server(() => {
    ann = sign_up("ann", [:cy])
    body = post_body(:cy, "Ie")
    expect ann.post("/posts/missing/replies", body).status() == 404

    var last = write_post(ann, :cy, "Bore da")
    for _ in 0..100 { last = write_reply(ann, last, :cy, "Ie") }
    refused = ann.post("/posts/{last}/replies", body)
    expect refused.status() == 409 and refused.contains("too_deep")
  })
}
