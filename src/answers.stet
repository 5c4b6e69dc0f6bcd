// Keeps what a /show route answered, for a repeat under the same idempotency key. The store would
// drop any but the shortest answer once half of memory is used, so these have a table on disk. It's
// still the store that knows a repeat from a new request, or from another one under the same key.
import json { Json }
import unix { FileInfo }
import server/http { Request, Response, SignedIn }
import server/jobs
import server/rules
import server/saved_state { Tx }
import server/store
import ./state { Answer, database, State }

pub const key_lifetime = 24h
const largest_answer = 1 << 20

// Reading mustn't fill the disk, or nobody could open the front page.
const spare_disk = 500_000_000

pub fn add_expiry(edit router: http.Router<Text>) {
  router.background(
    () => jobs.when_due(
      database,
      state => state.answers.times(it => it.expires),
      (state, _, id) => state.answers.remove(id),
    )
  )
}

// If the disk doesn't say how full it is, this goes on keeping answers.
fn disk_has_room() -> Bool {
  :ok(space) = FileInfo.disk_space(database.upload_folder().path) else return true
  space.total == 0 or space.available >= spare_disk
}

// An answer that isn't kept here is left to the store, which may keep it.
fn keep(edit state: State, edit tx: Tx, key: Text, body: Text, has_room: Bool) {
  id = (tx.user_id, key)
  if not has_room or body.size > largest_answer {
    state.answers.remove(id)  // The key may have been used before, and have lapsed.
    return
  }

  // It outlasts its key, for a repeat that arrives at the last moment.
  state.answers.put(id, Answer { body, expires: tx.now + key_lifetime + 1m })

  // The store then keeps no copy, and refuses a repeat as `already_done`.
  tx.mark_response_secret()
}

// Makes a /show route's change, and answers with what `show` returns, or with the first answer.
pub inline fn write<T: Json>(
  request: Request,
  caller: SignedIn<Text>,
  show: saved_state.Edit<State, T>,
) -> Response {
  key = request.header("idempotency-key").map(text => rules.hash_key(text))
  has_room = key is not none and disk_has_room()
  database.write(request, caller, (state, tx) => {
    body = json.encode(show(edit state, edit tx))
    if key is some(sent) { keep(edit state, edit tx, sent, body, has_room) }
    http.json(200, body)
  }) catch refusal {
    if refusal.code != "already_done" { fail refusal }
    id = (caller.id, key else fail refusal)
    first = store.read_state(database.state(), state => state.answers.get(id)) else fail refusal
    http.json(200, first.body).as_repeat()
  }
}
