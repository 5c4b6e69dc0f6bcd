// Sends generated writes, each under a key of its own, and then sends them all again. A history of
// two showings is already too long for one change here.
import json
import server/scenarios { Reply, TestClient, kill, start }
import ./helpers {
  admin_settings, appoint_translator, disk_writes, is_refused, post_body, sign_up_author,
  write_post, write_reply,
}
import ./languages { Language }
import ./main as forum
import ./changing_languages

with scenarios

fn main() { forum.serve(changing_languages.Batch { views: 1 }) }

type Which = Int where 0 <= it <= 3

type Write =
  | restate(only: Language?)
  | post(Language)
  | reply(Which)
  | open(Which)
  | browse(Which?)
  | hear(Which?)
  | vote(Which)
  | unvote(Which)
  | translate(Which, Language)
  | withdraw_translation(Which)
  | correct(Which, Language)

type Writes = List<Write> where it.size <= 12

fn send(by: TestClient, ids: [Text], write: Write) -> Reply {
  match write {
    :restate(none) => by.put("/me/languages", `{"reads":["cy","en"]}`)
    :restate(some(only)) =>
      by.put("/me/languages", json.object().put("reads", [only.name]).finish())
    :post(language) => by.post("/posts", post_body(language, "Post"))
    :reply(i) => by.post("/posts/{ids[i]}/replies", post_body(:cy, "Reply"))
    :open(i) => by.post("/show/posts/{ids[i]}?top_reply=true", "")
    :browse(none) => by.post("/show/front-page?top_reply=true", "")
    :browse(some(i)) => by.post("/show/posts/{ids[i]}/replies", "")
    :hear(none) => by.post("/show/hearing", "")
    :hear(some(i)) => by.post("/show/posts/{ids[i]}/hearing", "")
    :vote(i) => by.put("/posts/{ids[i]}/vote", "")
    :unvote(i) => by.delete("/posts/{ids[i]}/vote")
    :translate(i, into) => by.put("/posts/{ids[i]}/translation", post_body(into, "Other"))
    :withdraw_translation(i) => by.delete("/posts/{ids[i]}/translation")
    :correct(i, to) =>
      by.put("/posts/{ids[i]}/language", json.object().put("language", to).finish())
  }
}

fn check_repeats(writes: [Write], other: Write) {
  scenarios.run(main, settings: admin_settings, () => {
    (sian, tom) = (sign_up_author(), appoint_translator("tom"))
    ids = List.filled_by(4, i => write_post(sian, Language.all[i % 2], "Thread"))
    for id in ids { _ = write_reply(sian, id, :en, "Reply") }
    keyed = List.filled_by(writes.size, i => tom.with_header("idempotency-key", "{i}"))
    firsts = List.filled_by(writes.size, i => send(keyed[i], ids, writes[i]))

    // He now has plenty to lose, in both languages.
    for write in [Write.restate(none), :browse(none)] { _ = send(tom, ids, write) }
    kill()
    start([])

    before = disk_writes()
    for i, first in firsts {
      if first.status() >= 400 { continue }
      again = send(keyed[i], ids, writes[i])
      expect again.status() == first.status() and again.body == first.body
      if other != writes[i] {
        expect is_refused(send(keyed[i], ids, other), 409, "key_reused")
      }

      expect disk_writes() == before
    }
  })
}

test "a repeat of any write gets the first answer, and nothing under its key is saved" (
  writes: Writes,
  other: Write,
) {
  set_time_limit(120s)
  check_repeats(writes, other)
}

test "that holds of writes that changed nothing, or that have since been undone" {
  set_time_limit(120s)
  writes: List<Write> = [
    :withdraw_translation(0),
    :unvote(0),
    :correct(1, :en),
    :restate(:cy),
    :hear(none),
    :restate(none),
    :translate(0, :en),
    :vote(0),
    :correct(1, :cy),
    :translate(2, :en),
    :withdraw_translation(2),
    :open(3),
    :vote(3),
    :unvote(3),
  ]

  check_repeats(writes, :restate(:en))
}
