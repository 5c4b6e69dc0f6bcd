// Repeats requests under their idempotency keys, on the built server. Only that has a limit on its
// memory, or is quick enough for a long history.
import json
import tasks
import web
import ./server { call, check, join, read_everything, readers_of, start }

// Returns the answer's bytes, and fails unless it's a 200.
fn show(resident: web.Client, path: Url, key: Str) -> List<u8> {
  reply =
    resident.request(path, web.Request { method: "POST", headers: [("idempotency-key", key)] })
  check(reply.status == 200, "the key {key} gets 200, and not {reply.status}")
  reply.body
}

fn long_body(language: Str) -> Text {
  json.object().put("language", language).put("text", "a".repeat(4_000)).finish()
}

// Returns the new post's id.
fn write_long(author: web.Client, path: Url, language: Str) -> Text {
  call(author, "POST", path, long_body(language)).at("id").text()
}

fn check_hearing_after_much_reading() {
  var server = start("reading", memory: "256M")
  (sian, huw, bob, eve) = (join("sian"), join("huw"), join("bob", ["en"]), join("eve", ["en"]))
  for _ in 0..100 {
    _ = write_long(bob, "/posts/{write_long(bob, "/posts", "en")}/replies", "en")
  }

  for i in 0..150 {
    _ = show(eve, "/show/front-page?limit=100&top_reply=true", "e{i}")
  }

  id = write_long(sian, "/posts", "cy")
  first = show(huw, "/show/hearing?limit=1", "h")
  hearing = json.parse(first)
  offered = hearing.at("posts").item(0)
  check(offered.at("id").text() == id, "he's offered her post")
  check(offered.at("reception").at("readers").int() == 0, "it had no readers")

  check(show(huw, "/show/hearing?limit=1", "h") == first, "a repeat gets the same answer")
  server.restart()
  check(show(huw, "/show/hearing?limit=1", "h") == first, "it does after a restart")
  check(readers_of(huw, id) == 1, "he's its only reader")
  server.kill()
}

data Answered { path: Url, key: Text, body: List<u8> }

// Gives every /show route a new post to send, and calls each under a new key.
fn show_everything(author: web.Client, resident: web.Client, round: Int) -> List<Answered> {
  id = write_long(author, "/posts", "cy")
  _ = write_long(author, "/posts/{id}/replies", "cy")
  paths: List<Url> = [
    "/show/hearing",
    "/show/posts/{id}/hearing",
    "/show/posts/{id}/replies",
    "/show/posts/{id}?top_reply=true",
    "/show/front-page?limit=100&top_reply=true",
  ]

  List.filled_by(paths.size, i => {
    key = "{round}.{i}"
    body = show(resident, paths[i], key)
    check(body.size > 4_000, "{key} has a post")
    Answered { path: paths[i], key, body }
  })
}

fn check_repeats(resident: web.Client, answers: [Answered]) {
  for first in answers {
    check(show(resident, first.path, first.key) == first.body, "{first.key} gets the same answer")
  }
}

// Takes up about a twentieth of the server's memory. Returns false if it has no room for that.
fn use_memory(author: web.Client, thread: Str) -> Bool {
  body = long_body("en")
  statuses = tasks.map_index(2_500, max_tasks: 50, _ => {
    post = web.Request { method: "POST", body: :bytes("application/json", body) }
    author.send("/posts/{thread}/replies", post).status()
  })

  check(statuses.all(it => it == 201 or it == 507), "a post is only refused for lack of room")
  not statuses.has(507)
}

// Whatever a server has answered, it can answer again, from when it's empty until it's full.
fn check_every_route_as_memory_fills() {
  var server = start("filling", memory: "256M")
  (sian, huw) = (join("sian"), join("huw"))
  writers = List.filled_by(6, i => join("writer{i}"))
  thread = write_long(huw, "/posts", "en")

  var answers = List<Answered>()
  for round in 0..12 {
    check(use_memory(writers[round % writers.size], thread), "it has room for 30,000 posts")
    latest = show_everything(sian, huw, round)
    check_repeats(huw, latest)
    answers.append(latest)
  }

  check(not writers.all(writer => use_memory(writer, thread)), "it has no room for 45,000")
  check_repeats(huw, answers)
  server.restart()
  check_repeats(huw, answers)
  server.kill()
}

fn set_languages(resident: web.Client, reads: List<Text>, key: Str) -> web.SendResult {
  body = json.object().put("reads", reads).finish()
  resident.send("/me/languages", web.Request {
    method: "PUT",
    headers: [("idempotency-key", key)],
    body: :bytes("application/json", body),
  })
}

// The history is longer than one change would correct.
fn check_late_change_of_languages() {
  server = start("languages")
  (huw, bob) = (join("huw"), join("bob", ["en"]))
  check(set_languages(huw, ["cy"], "l").status() == 204, "he drops English")
  _ = call(huw, "PUT", "/me/languages", `{"reads":["cy","en"]}`)
  _ = tasks.map_index(1_500, max_tasks: 50, _ => {
    call(bob, "POST", "/posts", `{"language":"en","text":"Hello"}`)
  })

  ids = read_everything(huw)
  check(set_languages(huw, ["cy"], "l").status() == 204, "his repeat is accepted")
  :response(other) = set_languages(huw, ["en"], "l") else panic("the server didn't answer")
  check(other.status == 409 and other.body.contains("key_reused"), "another body is refused")
  check(call(huw, "GET", "/me").at("reads").json() == `["cy","en"]`, "he still reads both")
  check(ids.size == 1_500 and ids.all(id => readers_of(huw, id) == 1), "he's still their reader")
  server.kill()
}

fn main() {
  check_late_change_of_languages()
  check_every_route_as_memory_fills()
  check_hearing_after_much_reading()
}
