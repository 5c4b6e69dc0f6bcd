import tasks
import server/scenarios {
  Reply, TestClient, count_files_containing, main_host, move_clock, power_loss, start, wait,
}
import ./helpers {
  appoint_translator, counts_of, each_text, is_refused, put_translation, sign_in, sign_up,
  sign_up_author, with_server, write_post, write_reply,
}

with scenarios

// Each new hearing has the author's next post, so only a repeat can get the same one.
fn hear(resident: TestClient, key: Str) -> Reply {
  resident.with_header("idempotency-key", key).post("/show/hearing", "")
}

fn write_long_posts(count: Int) -> List<Text> {
  sian = sign_up_author()
  List.filled_by(count, _ => write_post(sian, :cy, "a".repeat(4_000)))
}

test "an answer is only for the same resident's same request" {
  with_server(() => {
    ids = write_long_posts(2)
    (huw, gwen) = (sign_up("huw", [:cy]), sign_up("gwen", [:cy]))
    first = hear(huw, "k")
    expect first.text_at("posts.0.id") == ids[0] and hear(gwen, "k").text_at("posts.0.id") == ids[1]

    with_key = huw.with_header("idempotency-key", "k")
    for (path, body) in [("/show/hearing?limit=1", ""), ("/show/hearing", `{}`)] {
      expect is_refused(with_key.post(path, body), 409, "key_reused")
    }

    again = hear(huw, "k")
    expect again.status() == 200 and again.body == first.body
    expect again.header("content-type") == first.header("content-type")
    expect ids.map(id => counts_of(huw, id)) == [(1, 0), (1, 0)]
  })
}

test "an answer lasts as long as its key, which is a day" {
  with_server(() => {
    ids = write_long_posts(2)
    huw = sign_up("huw", [:cy])
    first = hear(huw, "k")
    move_clock(24h - 30s)
    wait(10s)
    expect hear(huw, "k").body == first.body

    wait(30s)
    second = hear(huw, "k")
    expect second.text_at("posts.0.id") == ids[1]
    wait(5m)
    expect hear(huw, "k").body == second.body
  })
}

test "an answer of over 1 MiB isn't kept, and its repeat doesn't get one that the key had before" {
  set_time_limit(120s)
  with_server(() => {
    huw = sign_up("huw", [:cy]).with_header("idempotency-key", "k")
    sian = sign_up_author()
    for _ in 0..44 { _ = write_post(sian, :cy, "a" + "\u{1}".repeat(3_999)) }
    largest = huw.post("/show/front-page?limit=43", "")
    expect largest.body.size > 1_040_000
    expect huw.post("/show/front-page?limit=43", "").body == largest.body

    move_clock(24h)
    expect huw.post("/show/front-page?limit=44", "").body.size > 1 << 20
    expect is_refused(huw.post("/show/front-page?limit=44", ""), 409, "already_done")
  })
}

test "ten posts with their top replies fit in an answer that's kept, however long they are" {
  set_time_limit(120s)
  with_server(() => {
    (sian, tom) = (sign_up_author(), appoint_translator("tom"))
    longest = "a" + "\u{1}".repeat(7_999)  // JSON takes six bytes for each of these.
    for _ in 0..10 {
      thread = write_post(sian, :cy, "Pwnc")
      for id in [thread, write_reply(sian, thread, :cy, "Ateb")] {
        expect put_translation(tom, id, :en, longest).status() == 204
      }
    }

    eve = sign_up("eve", [:en]).with_header("idempotency-key", "p")
    first = eve.post("/show/front-page?limit=10&top_reply=true", "")
    expect first.status() == 200 and first.body.size > 960_000
    for field in ["text", "top_reply.text"] {
      expect each_text(first, "posts", field) == List.filled(10, longest)
    }

    again = eve.post("/show/front-page?limit=10&top_reply=true", "")
    expect again.status() == 200 and again.body == first.body
  })
}

// Whether the disk has an answer under this key in the forum's own table.
fn is_on_disk(key: Str) -> Bool { count_files_containing(rules.hash_key(key)) > 0 }

test "an answer is erased once its key has lapsed" {
  set_time_limit(120s)
  with_server(() => {
    _ = write_long_posts(1)
    _ = hear(sign_up("huw", [:cy]), "k")
    wait(23h, jumps: 10)
    expect is_on_disk("k")
    wait(26h, jumps: 10)
    expect not is_on_disk("k")
  })
}

test "answers stop filling a disk that's nearly full, and a short one can still be repeated" {
  with_server(() => {
    (sian, huw) = (sign_up_author(), sign_up("huw", [:cy]))
    for _ in 0..3 { _ = write_post(sian, :cy, "Bore da") }
    for (key, free_bytes, is_kept) in [("k", 510_000_000, true), ("l", 499_999_999, false)] {
      main_host().edit_disk(disk => { disk.free_bytes = free_bytes })
      first = hear(huw, key)
      expect first.status() == 200 and hear(huw, key).body == first.body
      expect is_on_disk(key) == is_kept
    }
  })
}

test "a translator who has been dismissed since can't repeat a request" {
  with_server(() => {
    ids = write_long_posts(2)
    tom = appoint_translator("tom")
    _ = hear(tom, "k")
    _ = sign_in("council").delete("/translators/tom")
    expect is_refused(hear(tom, "k"), 409, "role_lowered") and counts_of(tom, ids[1]) == (0, 0)
  })
}

test "twins under one key get the same answer" {
  with_server(() => {
    ids = write_long_posts(2)
    huw = sign_up("huw", [:cy])
    replies = simulate(only: [], () => tasks.map_index(3, _ => hear(huw, "k")))
    expect replies.all(it => it.status() == 200 and it.body == replies[0].body)
    expect ids.map(id => counts_of(huw, id)) == [(1, 0), (0, 0)]
  })
}

test "whatever fails, a repeat gets the post that the resident counts against" {
  set_time_limit(120s)
  with_server(() => {
    ids = write_long_posts(2)
    huw = sign_up("huw", [:cy])
    first = simulate(() => hear(huw, "k"))
    power_loss()
    start([])

    again = hear(huw, "k")
    if first.end is :status(200) { expect again.body == first.body }
    expect again.text_at("posts.0.id") == ids[0] and again.int_at("posts.0.reception.readers") == 0
    expect ids.map(id => counts_of(huw, id)) == [(1, 0), (0, 0)]
  })
}
