// Runs the built server on old-data/, which was saved when authors still counted. It has:
//
//   post       author  shown to                  votes from
//   bus        Siân    Siân, Bob, Eve            Siân, Bob
//   bins       Bob     Bob, Eve                  Bob, Eve
//   self_vote  Eve     Eve                       Eve
//   thanks     Siân    Siân (in both), Tom       Tom
//   misfiled   Mair    Mair, who can't read it
//
// The last two are replies. `thanks` is in Welsh with Tom's translation, and the rest are `en`.
import web
import ./server { call, check, log_in, start_on }

const old_data = embed "old-data/"

const bus = "0664a20b24593810eed20c292187aead"
const bins = "0664a20b2470a875e8d00e516c88d7f8"
const self_vote = "0664a20b248048dc5a33206132f2065e"
const thanks = "0664a20b248430c66308578b59cf4f5d"
const misfiled = "0664a20b248c0008a252597c55158244"

// Returns a post's readers, votes and approval.
fn reception_of(api: web.Client, id: Str) -> (Int, Int, Int) {
  reply = call(api, "GET", "/posts/{id}/reception")
  reception = reply.at("reception")
  (reception.at("readers").int(), reception.at("votes").int(), reception.at("approval").int())
}

fn own_view(api: web.Client, id: Str) -> Text {
  call(api, "GET", "/posts/{id}/reception").at("you").json()
}

fn check_counts(api: web.Client, when: Str) {
  for (id, expected) in [
    (bus, (2, 1, 91_751)),
    (bins, (1, 1, 200_000)),
    (self_vote, (0, 0, 0)),
    (thanks, (1, 1, 200_000)),
    (misfiled, (0, 0, 0)),
  ] {
    check(reception_of(api, id) == expected, "{id} has {expected} {when}")
  }
}

fn main() {
  var server = start_on(old_data)
  (sian, bob, tom) = (log_in("sian"), log_in("bob"), log_in("tom"))
  check_counts(tom, "at first")
  check(own_view(sian, bus) == `{"cy":"unseen","en":"readable","voted":false}`, "her vote has gone")
  check(own_view(bob, bus) == `{"cy":"unseen","en":"readable","voted":true}`, "his stands")

  // As it was saved, `self_vote` was ahead of `misfiled`. Now they tie, and the newer leads.
  queue = call(tom, "GET", "/translation-queue")
  entries =
    queue.at("entries").items().map(it => (it.at("post").at("id").text(), it.at("priority").int()))
  check(entries.map(it => copy it.0) == [bins, bus, misfiled, self_vote], "the queue is reordered")
  check(entries.map(it => it.1) == [200_000, 91_751, 0, 0], "it has the new priorities")

  _ = call(sian, "DELETE", "/posts/{bus}/vote")
  check_counts(tom, "after Siân takes her vote back")
  _ = call(sian, "PUT", "/me/languages", `{"reads":["cy"]}`)
  check_counts(tom, "after she drops English")

  server.restart()
  check_counts(tom, "after a restart")
  server.kill()
}
