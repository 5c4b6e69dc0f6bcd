import tasks
import server/scenarios { TestClient, day, move_clock }
import ./helpers {
  browse, counts_of, each_text, read_and_vote, sign_up, sign_up_author, with_server, write_post,
  write_reply,
}

with scenarios

fn front_page_of(resident: TestClient) -> List<Text> {
  each_text(browse(resident), "posts", "text")
}

test "a Welsh post that its few readers like leads an English one with more votes" {
  with_server(() => {
    welsh_readers = List.filled_by(3, i => sign_up("welsh{i}", [:cy]))
    english_readers = List.filled_by(12, i => sign_up("english{i}", [:en]))
    sian = sign_up_author()
    welsh = write_post(sian, :cy, "Bore da")
    english = write_post(sian, :en, "Good morning")
    for resident in welsh_readers + english_readers { _ = front_page_of(resident) }
    for resident in welsh_readers { read_and_vote(resident, welsh) }
    for resident in english_readers[..5] { read_and_vote(resident, english) }

    expect counts_of(welsh_readers[0], welsh) == (3, 3)
    expect counts_of(welsh_readers[0], english) == (12, 5)
    for resident in [welsh_readers[0], english_readers[0]] {
      expect front_page_of(resident) == ["Bore da", "Good morning"]
    }
  })
}

test "a new post starts below a well-liked recent one, and above an old one" {
  with_server(() => {
    ann = sign_up("ann", [:en])
    read_and_vote(ann, write_post(sign_up_author(), :en, "liked"))
    move_clock(day * 2)
    _ = write_post(ann, :en, "two days on")
    move_clock(day)
    _ = write_post(ann, :en, "three days on")
    expect front_page_of(ann) == ["three days on", "liked", "two days on"]
  })
}

test "only the posts on the page count as shown" {
  with_server(() => {
    (ann, sian) = (sign_up("ann", [:en]), sign_up_author())
    (older, newer) = (write_post(sian, :en, "older"), write_post(sian, :en, "newer"))
    expect each_text(ann.post("/show/front-page?limit=1", ""), "posts", "id") == [newer]
    expect counts_of(ann, newer) == (1, 0) and counts_of(ann, older) == (0, 0)
  })
}

fn post_three_liked_by(voter: TestClient) {
  sian = sign_up_author()
  for text in ["a", "b", "c"] { read_and_vote(voter, write_post(sian, :en, text)) }
}

test "paging shows each post once, though showing it lowers it, and a page can be asked for again" {
  with_server(() => {
    (ann, bo) = (sign_up("ann", [:en]), sign_up("bo", [:en]))
    post_three_liked_by(ann)

    first = bo.post("/show/front-page?limit=1", "")
    expect each_text(first, "posts", "text") == ["c"]
    var last = first
    for _ in 0..2 {
      last = bo.post("/show/front-page?limit=2&from={first.text_at("next")}", "")
      expect each_text(last, "posts", "text") == ["b", "a"]
    }

    expect last.json_at("next") == "null"
    expect front_page_of(bo) == ["c", "b", "a"]
  })
}

test "a page that's asked for again under its idempotency key has the same posts, though they fell" {
  with_server(() => {
    (ann, bo) = (sign_up("ann", [:en]), sign_up("bo", [:en]))
    post_three_liked_by(ann)

    from = bo.post("/show/front-page?limit=1", "").text_at("next")
    for _ in 0..2 {
      page = bo.with_header("idempotency-key", "k").post("/show/front-page?limit=1&from={from}", "")
      expect each_text(page, "posts", "text") == ["b"]
    }
  })
}

test "paging repeats no post, however many other visits the resident makes in between" {
  // A post that four newer visits have shown is left out, whether or not this one has shown it.
  other_visits = each(1, 3, 4, 9)
  left: List<Text> = if other_visits < 4 { ["b", "a"] } else { [] }
  with_server(() => {
    (ann, bo) = (sign_up("ann", [:en]), sign_up("bo", [:en]))
    post_three_liked_by(ann)

    first = bo.post("/show/front-page?limit=1", "")
    for _ in 0..other_visits { expect front_page_of(bo).size == 3 }
    rest = bo.post("/show/front-page?from={first.text_at("next")}", "")
    expect each_text(first, "posts", "text") == ["c"]
    expect each_text(rest, "posts", "text") == left
  })
}

test "visits that run at the same time each show every post once" {
  with_server(() => {
    (ann, bo, cai) = (sign_up("ann", [:en]), sign_up("bo", [:en]), sign_up("cai", [:en]))
    post_three_liked_by(ann)
    visits = simulate(only: [], () => tasks.map([bo, bo, cai], resident => {
      var seen = List<Text>(), from = ""
      loop {
        page = resident.post("/show/front-page?limit=1&from={from}", "")
        seen.append(each_text(page, "posts", "text"))
        if page.json_at("next") == "null" { return seen }
        from = page.text_at("next")
      }
    }))

    for seen in visits { expect seen.sorted() == ["a", "b", "c"] }
  })
}

test "a bad cursor or page size is refused" {
  with_server(() => {
    ann = sign_up("ann", [:en])
    _ = front_page_of(ann)  // So she has had a visit 1, and no other.
    for query in [
      "from=0.0.5.a", "from=2.0.5.a", "from=1.0.x.a", "from=x", "from=1.1", "from=-1.0.5.a",
      "from=1.4294967295.5.a", "limit=0", "limit=101",
    ] {
      expect ann.post("/show/front-page?{query}", "").status() == 400
    }
  })
}

test "a made-up rank in a cursor only chooses where the page starts" {
  with_server(() => {
    ann = sign_up("ann", [:en])
    _ = front_page_of(ann)
    _ = write_post(ann, :en, "thread")
    for id in ["", "%00", "%C5%B5", "f".repeat(32_000)] {
      for (sort_key, size) in [(Int.min_value(), 0), (Int.max_value(), 1)] {
        expect ann.post("/show/front-page?from=1.0.{sort_key}.{id}", "").int_at("posts.size")
          == size
      }
    }
  })
}

test "replies are ranked under the post that they answer, and not on the front page" {
  with_server(() => {
    (ann, bo) = (sign_up("ann", [:cy, :en]), sign_up("bo", [:en]))
    thread = write_post(ann, :en, "thread")
    liked = write_reply(sign_up_author(), thread, :cy, "cytuno")
    _ = write_reply(bo, thread, :en, "newer")
    _ = write_reply(ann, liked, :cy, "diolch")
    read_and_vote(ann, liked)

    expect front_page_of(bo) == ["thread"]
    replies = bo.post("/show/posts/{thread}/replies", "")
    expect each_text(replies, "posts", "text") == ["cytuno", "newer"]
    expect each_text(replies, "posts", "parent") == [thread, thread]
    expect replies.int_at("posts.0.replies") == 1 and replies.int_at("posts.1.replies") == 0
    expect counts_of(bo, liked) == (1, 1)
    expect bo.post("/show/posts/missing/replies", "").status() == 404
  })
}
