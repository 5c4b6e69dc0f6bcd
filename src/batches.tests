// Dropping a language with a long history takes several changes. Here each holds only two views.
import tasks
import server/scenarios { Reply, TestClient, kill, set_disk_fault, start, wait }
import ./helpers {
  browse, counts_of, is_refused, read_and_vote, sign_up, sign_up_author, state_languages, vote_for,
  write_post,
}
import ./main as forum
import ./changing_languages

with scenarios

fn main() { forum.serve(changing_languages.Batch { views: 2 }) }

// Ann and Bo have both read every post, and Bo has voted for `liked`.
data History { bo: TestClient, welsh: List<Text>, liked: Text, english: Text }

fn history() -> History {
  (ann, bo) = (sign_up("ann", [:cy, :en]), sign_up("bo", [:cy, :en]))
  sian = sign_up_author()
  welsh = List.filled_by(6, _ => write_post(sian, :cy, "Bore da"))
  (liked, english) = (write_post(sian, :cy, "Nos da"), write_post(sian, :en, "Hello"))
  for resident in [ann, bo] { _ = browse(resident) }
  read_and_vote(bo, liked)
  History { bo, welsh, liked, english }
}

fn History.drop_welsh(self) -> Reply { @bo.put("/me/languages", `{"reads":["en"]}`) }

fn History.reads_welsh(self) -> Bool { @bo.get("/me").json_at("reads").contains("cy") }

// Returns how many of the Welsh posts that Bo passed over still count him. However far he has got,
// each post's counts have to agree with his view of it, and Ann's showings and his vote stand.
fn History.still_counting(self) -> Int {
  expect counts_of(@bo, @liked) == (2, 1) and counts_of(@bo, @english) == (2, 0)
  var counting = 0
  for id in @welsh {
    reply = @bo.get("/posts/{id}/reception")
    is_counted = reply.text_at("you.cy") == "readable"
    expect reply.int_at("reception.readers") == if is_counted { 2 } else { 1 }
    expect reply.int_at("reception.votes") == 0
    if is_counted { counting += 1 }
  }

  counting
}

test "a crash between batches leaves the old languages, and asking again finishes the job" {
  scenarios.run(main, () => {
    past = history()
    set_disk_fault(:slow(1s))
    _ = tasks.all(
      () => past.drop_welsh(),
      () => {
        wait(1.5s)
        kill()
      },
    )

    set_disk_fault(:ok)
    start([])
    expect past.reads_welsh() and 0 < past.still_counting() < past.welsh.size
    expect past.drop_welsh().status() == 204
    expect not past.reads_welsh() and past.still_counting() == 0
  })
}

test "the job is finished even if the client hangs up between batches" {
  scenarios.run(main, () => {
    past = history()
    set_disk_fault(:slow(1s))
    expect History { ..past, bo: past.bo.with_timeout(1.5s) }.drop_welsh().end is not :status(_)
    expect past.reads_welsh() and past.still_counting() > 0
    wait(10s)
    expect not past.reads_welsh() and past.still_counting() == 0
  })
}

test "whatever fails, no showing counts in a language that has been dropped" {
  set_time_limit(120s)
  scenarios.run(main, () => {
    past = history()
    reply = simulate(() => past.drop_welsh())

    // If the connection broke, the server may still be at work, so the languages are read first.
    (reads_welsh, counting) = (past.reads_welsh(), past.still_counting())
    if reply.end is :status(204) { expect not reads_welsh }
    expect reads_welsh or counting == 0

    expect past.drop_welsh().status() == 204
    expect not past.reads_welsh() and past.still_counting() == 0
  })
}

test "showings between the batches don't count either, and a vote between them stands if it's taken" {
  set_time_limit(120s)
  scenarios.run(main, () => {
    History { bo, welsh, liked, english } = history()
    (contested, past) = (welsh[2], History { bo, welsh: welsh[..2] + welsh[3..], liked, english })
    statuses = simulate(only: [], () => tasks.map_index(4, i => match i {
      0 | 1 => past.drop_welsh().status()
      2 => max(browse(bo).status(), browse(bo).status())
      else => vote_for(bo, contested).status()
    }))

    expect statuses[..3] == [204, 204, 200]
    expect (statuses[3], counts_of(bo, contested)) is (204, (2, 1)) | (409, (1, 0))
    expect not past.reads_welsh() and past.still_counting() == 0
  })
}

test "taking a language up again while it's being dropped brings no showing back" {
  set_time_limit(120s)
  scenarios.run(main, () => {
    past = history()
    (dropped, _) = simulate(
      only: [],
      () => tasks.all(() => past.drop_welsh(), () => state_languages(past.bo, [:cy, :en])),
    )

    expect dropped.status() == 204 and past.still_counting() == 0
  })
}

fn History.with_key(self) -> History {
  History { ..self, bo: @bo.with_header("idempotency-key", "k") }
}

test "once a language has been dropped, neither a repeat nor another body under its key drops one" {
  scenarios.run(main, () => {
    past = history()
    expect past.with_key().drop_welsh().status() == 204
    state_languages(past.bo, [:cy, :en])
    _ = browse(past.bo)

    expect past.with_key().drop_welsh().status() == 204
    expect is_refused(
      past.with_key().bo.put("/me/languages", `{"reads":["cy"]}`),
      409,
      "key_reused",
    )
    expect past.reads_welsh() and past.still_counting() == past.welsh.size
  })
}

test "whatever fails, a repeat under the same key finishes the job" {
  set_time_limit(120s)
  scenarios.run(main, () => {
    past = history().with_key()
    _ = simulate(() => past.drop_welsh())
    expect past.drop_welsh().status() == 204
    expect not past.reads_welsh() and past.still_counting() == 0
  })
}

test "a twin that's still at work does no more once the other has succeeded" {
  set_time_limit(120s)
  scenarios.run(main, () => {
    past = history()
    (twin, _) = simulate(
      only: [],
      () => tasks.all(
        () => past.with_key().drop_welsh(),
        () => {
          expect past.with_key().drop_welsh().status() == 204
          state_languages(past.bo, [:cy, :en])
          _ = browse(past.bo)
        },
      ),
    )

    expect twin.status() == 204 and past.reads_welsh() and past.still_counting() == past.welsh.size
  })
}
