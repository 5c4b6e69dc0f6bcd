import server/scenarios { TestClient }
import ./helpers {
  appoint_translator, counts_of, each_text, put_translation, queued, read_and_vote, read_queue,
  sign_up, sign_up_author, state_languages, with_server, write_post, write_reply,
}
import ./state { Post }

with scenarios

test "the queue is led by promising posts that many residents can't read" {
  with_server(() => {
    (ann, tom) = (sign_up("ann", [:cy]), appoint_translator("tom"))
    english_readers = List.filled_by(3, i => sign_up("english{i}", [:en]))
    welsh = write_post(tom, :cy, "poblogaidd")
    english = write_post(tom, :en, "popular")
    _ = write_post(ann, :cy, "newydd")
    read_and_vote(ann, welsh)
    for resident in english_readers { read_and_vote(resident, english) }

    // The English post is better liked, but only Ann is missing it.
    expect queued(tom, "post.text") == ["poblogaidd", "popular", "newydd"]
    queue = read_queue(tom)
    expect queue.text_at("entries.0.into") == "en" and queue.int_at("entries.0.locked_out") == 3
    expect queue.int_at("entries.0.priority") == 600_000
    expect queue.int_at("entries.1.priority") == 428_571

    state_languages(ann, [:cy, :en])
    expect queued(tom, "post.text") == ["poblogaidd", "newydd", "popular"]
    _ = put_translation(tom, welsh, :en, "popular too")
    expect queued(tom, "post.text") == ["newydd", "popular"]
  })
}

test "a reply comes with all that it answers, marked where that needs translating too" {
  with_server(() => {
    (bo, tom) = (sign_up("bo", [:en]), appoint_translator("tom"))
    thread = write_post(tom, :cy, "pwnc")
    question = write_reply(bo, thread, :en, "question")
    _ = write_reply(bo, question, :en, "aside")
    answer = write_reply(tom, question, :cy, "ateb")
    read_and_vote(tom, write_reply(sign_up_author(), answer, :cy, "ac eto"))
    _ = put_translation(tom, thread, :en, "topic")

    queue = read_queue(tom)
    expect queue.text_at("entries.0.post.text") == "ac eto"
    expect each_text(queue, "entries.0.context", "text") == ["pwnc", "question", "ateb"]
    expect queue.text_at("entries.0.context.0.translation") == "topic"
    expect List.filled_by(3, i => queue.json_at("entries.0.context.{i}.needs_translation"))
      == ["false", "false", "true"]
  })
}

test "only translators see the queue, and it counts as no showing" {
  with_server(() => {
    (ann, tom) = (sign_up("ann", [:cy, :en]), appoint_translator("tom"))
    expect queued(tom, "post.text") == []
    id = write_post(ann, :cy, "Bore da")
    expect read_queue(ann).status() == 403
    expect queued(tom, "post.text") == ["Bore da"] and counts_of(tom, id) == (0, 0)
  })
}

test "the queue comes in pages" {
  with_server(() => {
    tom = appoint_translator("tom")
    for (language, text) in [(Language.cy, "a"), (:en, "b"), (:cy, "c")] {
      _ = write_post(tom, language, text)
    }

    first = tom.get("/translation-queue?limit=2")
    expect each_text(first, "entries", "post.text") == ["c", "b"]
    last = tom.get("/translation-queue?limit=1&from={first.text_at("next")}")
    expect each_text(last, "entries", "post.text") == ["a"] and last.json_at("next") == "null"
  })
}

test "a bad cursor is refused, and a made-up one only chooses where the page starts" {
  with_server(() => {
    tom = appoint_translator("tom")
    _ = write_post(tom, :cy, "Bore da")
    for from in ["2", "-1", "__", "x_", "0.0_", "0.x.a_", "_0.{Int.max_value()}.a"] {
      expect tom.get("/translation-queue?from={from}").status() == 400
    }

    for (from, size) in [("", 1), ("{Int.max_value()}.0.%00_", 1), ("{Int.min_value()}.0._", 0)] {
      expect tom.get("/translation-queue?from={from}").int_at("entries.size") == size
    }
  })
}

test "a translator who translates each page before asking for the next misses no post" {
  with_server(() => {
    tom = appoint_translator("tom")
    for text in ["a", "b", "c", "d", "e"] { _ = write_post(tom, :cy, text) }

    first = tom.get("/translation-queue?limit=2")
    expect each_text(first, "entries", "post.text") == ["e", "d"]
    for id in each_text(first, "entries", "post.id") {
      expect put_translation(tom, id, :en, "done").status() == 204
    }

    second = tom.get("/translation-queue?limit=2&from={first.text_at("next")}")
    expect each_text(second, "entries", "post.text") == ["c", "b"]
  })
}

test "posts from the same moment each come once, the one with the greater id first" {
  var state = State {}
  state.residents.insert("ann", Resident { name: "ann", reads: [:cy, :en] })
  for (language, id) in [(Language.cy, "a"), (:cy, "b"), (:en, "c"), (:en, "d"), (:cy, "e")] {
    state.posts.insert(id, Post { author: "ann", language, posted: Moment.epoch() })
    state.originals.insert(id, "text")
  }

  var wanted = Wanted { limit: each(1, 2, 3, 5) }, ids = List<Text>()
  while ids.size <= 5 {
    page = queue_page(state, wanted)
    ids.append(page.entries.map(it => copy it.post.id))
    wanted.from = page.next else break
  }

  expect ids == ["e", "d", "c", "b", "a"]
}
