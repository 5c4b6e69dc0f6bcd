// Nobody is sent another resident's languages, views or votes, apart from the totals. Most of these
// tests run in two worlds that differ only in such a secret. Then the others try every route.
import server/scenarios { Reply, TestClient, anonymous, checkpoint }
import server/two_worlds
import ./helpers {
  appoint_translator, browse, correct_post, open_post, put_translation, read_and_vote, sign_in,
  sign_up, state_languages, vote_for, with_server, write_post, write_reply,
}

with scenarios

// Bo and Cai have the secrets. They each wrote a reply, so that their names are sent.
data Forum { bo: TestClient, cai: TestClient, outsiders: List<TestClient>, thread: Text }

fn forum() -> Forum {
  (ann, bo, cai) = (sign_up("ann", [:cy]), sign_up("bo", [:cy, :en]), sign_up("cai", [:cy, :en]))
  tom = appoint_translator("tom")
  thread = write_post(tom, :cy, "Bore da")
  _ = write_reply(cai, thread, :cy, "Shwmae")
  _ = write_reply(bo, thread, :en, "Hello")
  read_and_vote(ann, thread)
  Forum { bo, cai, outsiders: [ann, tom, sign_in("council"), anonymous()], thread }
}

test "a showing that can't be read makes no difference that anyone else can see" {
  two_worlds.run(with_server, worlds => {
    (ann, bo, tom) = (sign_up("ann", [:cy]), sign_up("bo", [:en]), appoint_translator("tom"))
    id = write_post(tom, :cy, "Bore da")
    read_and_vote(ann, id)
    _ = worlds.secretly(owner: bo, outsiders: [ann, tom], () => open_post(bo, id))
  })
}

test "nobody else can tell which of two readers voted" {
  two_worlds.run(with_server, worlds => {
    Forum { bo, cai, outsiders, thread } = forum()
    for reader in [bo, cai] { _ = open_post(reader, thread) }
    _ = worlds.secretly_either(
      bo,
      outsiders,
      () => vote_for(bo, thread),
      () => vote_for(cai, thread),
    )
  })
}

test "nobody else can tell which of two residents read the front page" {
  two_worlds.run(with_server, worlds => {
    Forum { bo, cai, outsiders, .. } = forum()
    _ = worlds.secretly_either(bo, outsiders, () => browse(bo), () => browse(cai))
  })
}

test "nobody else can tell which of two residents was given a hearing" {
  two_worlds.run(with_server, worlds => {
    Forum { bo, cai, outsiders, .. } = forum()
    _ = worlds.secretly_either(
      bo,
      outsiders,
      () => bo.post("/show/hearing", ""),
      () => cai.post("/show/hearing", ""),
    )
  })
}

test "nobody else can tell which of two residents was sent a top reply" {
  route = each("front-page", "hearing")
  two_worlds.run(with_server, worlds => {
    Forum { bo, cai, outsiders, thread } = forum()
    _ = write_reply(outsiders[0], thread, :cy, "Helo")
    _ = worlds.secretly_either(
      bo,
      outsiders,
      () => bo.post("/show/{route}?top_reply=true", ""),
      () => cai.post("/show/{route}?top_reply=true", ""),
    )
  })
}

fn read_version(resident: TestClient, id: Str, language: Str) -> Reply {
  resident.post("/show/posts/{id}?language={language}", "")
}

// A withdrawal lowers the total of readers by those who only read the translation.
test "nobody else can tell which version a resident read, short of withdrawing one" {
  two_worlds.run(with_server, except: ["DELETE /posts/:id/translation"], worlds => {
    Forum { bo, outsiders, thread, .. } = forum()
    expect put_translation(outsiders[1], thread, :en, "Good morning").status() == 204
    _ = worlds.secretly_either(
      bo,
      outsiders,
      () => read_version(bo, thread, "cy"),
      () => read_version(bo, thread, "en"),
    )
  })
}

fn split_versions(id: Str, welsh_reader: TestClient, english_reader: TestClient) -> Reply {
  _ = read_version(welsh_reader, id, "cy")
  read_version(english_reader, id, "en")
}

test "nobody else can tell which of two residents read the translation, even by withdrawing it" {
  two_worlds.run(with_server, worlds => {
    Forum { bo, cai, outsiders, thread } = forum()
    expect put_translation(outsiders[1], thread, :en, "Good morning").status() == 204
    _ = worlds.secretly_either(
      bo,
      outsiders,
      () => split_versions(thread, bo, cai),
      () => split_versions(thread, cai, bo),
    )
  })
}

fn split_languages(welsh_reader: TestClient, english_reader: TestClient) -> Reply {
  state_languages(welsh_reader, [:cy])
  english_reader.put("/me/languages", `{"reads":["en"]}`)
}

test "nobody else can tell which of two residents reads Welsh" {
  two_worlds.run(with_server, worlds => {
    Forum { bo, cai, outsiders, .. } = forum()
    _ = worlds.secretly_either(
      bo,
      outsiders,
      () => split_languages(bo, cai),
      () => split_languages(cai, bo),
    )
  })
}

fn correct_after_splitting(
  tom: TestClient,
  id: Str,
  welsh_reader: TestClient,
  english_reader: TestClient,
) -> Reply {
  reply = split_languages(welsh_reader, english_reader)
  for resident in [welsh_reader, english_reader] { _ = open_post(resident, id) }
  expect correct_post(tom, id, :en).status() == 204
  reply
}

test "nobody else can tell whose showing a correction stopped counting" {
  two_worlds.run(with_server, worlds => {
    Forum { bo, cai, outsiders, thread } = forum()
    _ = worlds.secretly_either(
      bo,
      outsiders,
      () => correct_after_splitting(outsiders[1], thread, bo, cai),
      () => correct_after_splitting(outsiders[1], thread, cai, bo),
    )
  })
}

test "the log doesn't say which post a resident read or voted for" {
  with_server(() => {
    Forum { bo, thread, .. } = forum()
    newer = write_post(bo, :cy, "Nos da")
    since = checkpoint()
    next = bo.post("/show/front-page?limit=1", "").text_at("next")
    expect bo.post("/show/front-page?from={next}", "").status() == 200
    expect bo.post("/show/posts/{thread}/hearing", "").int_at("posts.size") == 1
    expect bo.post("/show/posts/{thread}/replies", "").status() == 200
    read_and_vote(bo, thread)
    expect bo.delete("/posts/{thread}/vote").status() == 204
    expect since.was_logged("/posts/:id/vote")
    for id in [thread, newer] { expect since.places_reached(id) == [] }
  })
}
