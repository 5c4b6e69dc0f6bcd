// A check of the built server at the largest sizes that it allows, on real sockets and files.
//
// This runs in an empty folder, with the program's path in PROGRAM, a free port in PORT, and its
// address in URL.
import json
import tasks
import web
import ./server { appoint_translator, call, check, join, read_everything, readers_of, start }

const most_posts = 10_000
const deepest_reply = 100
const largest_page = 100
const largest_hearing = 20

// Each character is sent in its longest form, as an escaped pair.
fn longest_body(language: Str, characters: Int) -> Text {
  `{"language":"` + language + `","text":"` + `\ud83d\udc09`.repeat(characters) + `"}`
}

// Returns the first post's id. `next_queued` is the post that leads the queue beforehand.
fn write_longest_thread(author: web.Client, translator: web.Client, next_queued: Str) -> Text {
  var ids = List<Text>()
  for _ in 0..=deepest_reply {
    path: Url = if ids.last() is some(parent) { "/posts/{parent}/replies" } else { "/posts" }
    ids.push(call(author, "POST", path, longest_body("cy", 4_000)).at("id").text())
  }

  for id in ids[..deepest_reply] {
    _ = call(translator, "PUT", "/posts/{id}/translation", longest_body("en", 8_000))
  }

  // The last reply is the newest untranslated post, and its context alone fills the queue's page.
  queue = call(translator, "GET", "/translation-queue?limit={largest_page}")
  check(queue.at("entries").items().count() == 1, "the page ends early")
  following = call(translator, "GET", "/translation-queue?from={queue.at("next").text()}")
  check(
    following.at("entries").item(0).at("post").at("id").text() == next_queued,
    "the next page follows it",
  )
  check(
    queue.at("entries").item(0).at("context").items().count() == deepest_reply,
    "it has its context",
  )
  ids[0]
}

fn write_most_posts(author: web.Client) {
  writers = 50
  _ = tasks.map_index(writers, _ => {
    for _ in 0..most_posts / writers {
      _ = call(author, "POST", "/posts", `{"language":"cy","text":"Bore da"}`)
    }
  })
}

// Returns the ids on every page of the queue.
fn read_queue(translator: web.Client) -> List<Text> {
  var ids = List<Text>(), from = ""
  loop {
    page = call(translator, "GET", "/translation-queue?limit={largest_page}&from={from}")
    for entry in page.at("entries").items() { ids.push(entry.at("post").at("id").text()) }
    from = page.at("next").opt_text() else return ids
  }
}

fn check_lists_and_queue() {
  var server = start("lists")
  (ann, tom, sian) = (join("ann"), appoint_translator("tom"), join("sian"))
  write_most_posts(sian)

  // Many of these were posted at the same moment, so only their ids tell them apart.
  queued = read_queue(tom)
  check(queued.size == most_posts and Set.of(queued).size == most_posts, "each is queued once")
  thread = write_longest_thread(join("cai"), tom, queued[0])

  ids = read_everything(ann)
  check(ids.size == most_posts + 1 and Set.of(ids).size == ids.size, "each thread is shown once")
  _ = read_everything(tom)
  _ = call(tom, "PUT", "/posts/{thread}/vote")

  // Ann and Tom read both languages, so they still count.
  for id in queued {
    _ = call(tom, "PUT", "/posts/{id}/language", `{"language":"en"}`)
  }

  check(readers_of(tom, queued[0]) == 2, "a correction keeps those who can read the post")
  for id in queued {
    _ = call(tom, "PUT", "/posts/{id}/language", `{"language":"cy"}`)
  }

  // This is corrected in several changes.
  _ = call(ann, "PUT", "/me/languages", `{"reads":["en"]}`)

  server.restart()
  for id in ids {
    check(readers_of(ann, id) == 1, "only Tom still counts as a reader")
  }

  leader = call(ann, "POST", "/show/front-page").at("posts").item(0).at("id").text()
  check(leader == thread, "the vote is on the disk")
  check(server.stops_cleanly(), "the server stops cleanly")
}

fn write_thread(author: web.Client, text: Str) {
  _ = call(author, "POST", "/posts", json.object().put("language", "en").put("text", text).finish())
}

// Returns the texts in a hearing of threads.
fn hear(resident: web.Client) -> List<Text> {
  asked = Clock.monotonic()
  reply = call(resident, "POST", "/show/hearing")
  check(Clock.monotonic() - asked < 1s, "a hearing takes under a second")
  reply.at("posts").items().map(post => post.at("text").text())
}

fn check_flooded_hearing() {
  var server = start("flood")
  (sian, huw, bob, eve) = (join("sian"), join("huw"), join("bob", ["en"]), join("eve", ["en"]))

  // Only the order of Bob's first few matters, so the rest can share syncs of the disk.
  in_turn = 4
  for n in 1..=in_turn { write_thread(bob, "Bob {n}") }
  _ = tasks.map_index(most_posts - in_turn, max_tasks: 50, _ => write_thread(bob, "Bob again"))
  write_thread(eve, "Eve")

  check(hear(huw) == ["Bob 1", "Eve"], "Bob's threads take one place")
  check(hear(huw) == ["Bob 2"], "asking again gives his next")
  server.restart()
  check(hear(huw) == ["Bob 3"], "hearings go on after a restart")
  check(hear(sian) == ["Bob 4", "Eve"], "his first thread with no readers comes first")
  server.kill()
}

fn check_largest_hearing() {
  server = start("largest")
  tom = appoint_translator("tom")
  thread = call(tom, "POST", "/posts", longest_body("cy", 4_000)).at("id").text()
  for i in 0..largest_hearing {
    reply = call(join("author{i}"), "POST", "/posts/{thread}/replies", longest_body("cy", 4_000))
    _ = call(tom, "PUT", "/posts/{reply.at("id").text()}/translation", longest_body("en", 8_000))
  }

  hearing =
    call(join("bob", ["en"]), "POST", "/show/posts/{thread}/hearing?limit={largest_hearing}")
  sizes = hearing.at("posts").items().map(post => post.at("text").text().char_count())
  check(sizes == List.filled(largest_hearing, 8_000), "it has every translation in full")
  server.kill()
}

fn write_reply(author: web.Client, parent: Str) -> Text {
  call(author, "POST", "/posts/{parent}/replies", `{"language":"en","text":"R"}`).at("id").text()
}

fn check_top_of_most_replies() {
  var server = start("replies")
  (huw, bob, eve) = (join("huw"), join("bob", ["en"]), join("eve", ["en"]))
  thread = call(bob, "POST", "/posts", `{"language":"en","text":"A"}`).at("id").text()

  // Only the order of Eve's last two matters, so the rest can share syncs of the disk.
  _ = tasks.map_index(most_posts - 2, max_tasks: 50, _ => write_reply(eve, thread))
  (before_last, last) = (write_reply(eve, thread), write_reply(eve, thread))

  shown = call(huw, "POST", "/show/posts/{thread}?top_reply=true")
  check(shown.at("replies").int() == most_posts, "the post has all of her replies")
  check(shown.at("top_reply").at("id").text() == last, "it comes with her last")
  server.restart()
  check(readers_of(huw, last) == 1 and readers_of(huw, before_last) == 0, "only that was recorded")
  server.kill()
}

// Returns the id of a new post, which has the longest text and the longest translation.
fn write_longest(translator: web.Client, path: Url) -> Text {
  id = call(translator, "POST", path, longest_body("cy", 4_000)).at("id").text()
  _ = call(translator, "PUT", "/posts/{id}/translation", longest_body("en", 8_000))
  id
}

fn check_largest_page() {
  server = start("page")
  tom = appoint_translator("tom")
  for _ in 0..largest_page {
    _ = write_longest(tom, "/posts/{write_longest(tom, "/posts")}/replies")
  }

  page = call(join("bob", ["en"]), "POST", "/show/front-page?limit={largest_page}&top_reply=true")
  sizes = page.at("posts").items().map(post => {
    (post.at("text").text().char_count(), post.at("top_reply").at("text").text().char_count())
  })

  check(sizes == List.filled(largest_page, (8_000, 8_000)), "it has every post and reply in full")

  for post in page.at("posts").items() {
    id = post.at("id").text()
    _ = call(tom, "DELETE", "/posts/{id}/translation")
    check(readers_of(tom, id) == 0, "Bob had only read the translation")
  }

  server.kill()
}

fn main() {
  check_lists_and_queue()
  check_flooded_hearing()
  check_largest_hearing()
  check_top_of_most_replies()
  check_largest_page()
}
