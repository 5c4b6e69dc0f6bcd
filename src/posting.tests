import server/saved_state
import server/saved_state_disk
import server/scenarios { kill, run_command, start }
import ./helpers {
  browse, each_text, post_body, sign_in, sign_up, with_server, write_post, write_reply,
}
import ./main as forum

with scenarios

// No route would show a text that has no post, and `scenarios.stored_rows` can't read a store that
// has a table on disk. So this opens the store while the server is down.
fn count_rows() {
  with saved_state.Store = saved_state_disk.open(database) {
    state = database.state()
    Console.print("posts: {state.posts.size()}, texts: {state.originals.size()}")
  }
}

fn main() -> u8 {
  if Env.args().is_empty() { return forum.main() }
  count_rows()
  0
}

test "a post is saved once for each idempotency key, and survives a crash" {
  scenarios.run(main, () => {
    ann = sign_up("ann", [:cy]).with_header("idempotency-key", "k")
    for _ in 0..2 {
      expect ann.post("/posts", post_body(:cy, "Bore da")).status() == 201
    }

    kill()
    expect run_command("count-rows").stdout == "posts: 1, texts: 1\n"
    start([])
    page = browse(sign_in("ann"))
    expect each_text(page, "posts", "text") == ["Bore da"]
  })
}

test "a post has a language, and up to 4,000 characters that aren't all blank" {
  with_server(() => {
    ann = sign_up("ann", [:cy])
    expect ann.post("/posts", post_body(:cy, "ŵ".repeat(4_000))).status() == 201
    for text in ["", " \n", "\u{a0}", "w".repeat(4_001)] {
      expect ann.post("/posts", post_body(:cy, text)).status() == 400
    }

    expect ann.post("/posts", `{"text":"Bore da"}`).status() == 400
    expect ann.post("/posts", `{"language":"fr","text":"Bonjour"}`).status() == 400
  })
}

test "a reply answers a post that exists, up to 100 deep" {
  with_server(() => {
    ann = sign_up("ann", [:cy])
    body = post_body(:cy, "Ie")
    expect ann.post("/posts/missing/replies", body).status() == 404

    var last = write_post(ann, :cy, "Bore da")
    for _ in 0..100 { last = write_reply(ann, last, :cy, "Ie") }
    refused = ann.post("/posts/{last}/replies", body)
    expect refused.status() == 409 and refused.contains("too_deep")
  })
}
