// Repeats requests under their idempotency keys, on a built server that's short of memory. A scene
// has no limit on that.
import exec
import json
import web
import ./server { call, check, join, readers_of, start }

// Returns the answer's bytes, and fails unless it's a 200.
fn show(resident: web.Client, path: Url, key: Str) -> List<u8> {
  reply =
    resident.request(path, web.Request { method: "POST", headers: [("idempotency-key", key)] })
  check(reply.status == 200, "the key {key} gets 200, and not {reply.status}")
  reply.body
}

// Returns the id of a new post of 4,000 letters.
fn write_long(author: web.Client, path: Url, language: Str) -> Text {
  body = json.object().put("language", language).put("text", "a".repeat(4_000)).finish()
  call(author, "POST", path, body).at("id").text()
}

fn check_hearing_after_much_reading() {
  var server = start("reading", memory: "256M")
  (sian, huw, bob, eve) = (join("sian"), join("huw"), join("bob", ["en"]), join("eve", ["en"]))
  for _ in 0..100 {
    _ = write_long(bob, "/posts/{write_long(bob, "/posts", "en")}/replies", "en")
  }

  for i in 0..150 {
    _ = show(eve, "/show/front-page?limit=100&top_reply=true", "e{i}")
  }

  id = write_long(sian, "/posts", "cy")
  first = show(huw, "/show/hearing?limit=1", "h")
  hearing = json.parse(first)
  offered = hearing.at("posts").item(0)
  check(offered.at("id").text() == id, "he's offered her post")
  check(offered.at("reception").at("readers").int() == 0, "it had no readers")

  check(show(huw, "/show/hearing?limit=1", "h") == first, "a repeat gets the same answer")
  _ = exec.stop(server, :kill, 0s)
  server = start("reading", memory: "256M")
  check(show(huw, "/show/hearing?limit=1", "h") == first, "it does after a restart")
  check(readers_of(huw, id) == 1, "he's its only reader")
  _ = exec.stop(server, :kill, 0s)
}

fn main() { check_hearing_after_much_reading() }
