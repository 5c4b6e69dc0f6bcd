import tasks
import server/scenarios { TestClient, anonymous, kill, start, wait }
import ./helpers {
  appoint_translator, correct_post, counts_of, is_refused, open_post, own_view, put_translation,
  read_and_vote, read_queue, sign_in, sign_up, sign_up_author, state_languages, times_saved,
  vote_for, with_server, write_post, write_reply,
}

with scenarios

// Siân's Welsh post was sent as English. Everyone here has been shown it but her and Tom, and all
// but the last of `bilingual` have voted.
data Slip {
  id: Text,
  tom: TestClient,
  english: List<TestClient>,
  bilingual: List<TestClient>,
  mair: TestClient,
}

fn corrected_slip() -> Slip {
  (tom, mair) = (appoint_translator("tom"), sign_up("mair", [:cy]))
  english = List.filled_by(20, i => sign_up("english{i}", [:en]))
  bilingual = List.filled_by(5, i => sign_up("bilingual{i}", [:cy, :en]))
  id = write_post(sign_up_author(), :en, "Mae angen bws hwyr")
  for resident in english + bilingual + [mair] { _ = open_post(resident, id) }
  for resident in bilingual[..4] { _ = vote_for(resident, id) }
  expect counts_of(tom, id) == (25, 4)
  expect correct_post(tom, id, :cy).status() == 204
  Slip { id, tom, english, bilingual, mair }
}

test "a corrected post is counted and queued by those who read its true language" {
  is_restarted = each(false, true)
  with_server(() => {
    Slip { id, tom, .. } = corrected_slip()
    if is_restarted {
      kill()
      start([])
    }

    expect counts_of(tom, id) == (5, 4)
    expect tom.get("/posts/{id}/reception").int_at("reception.approval") == 368_524
    queue = read_queue(tom)
    expect queue.int_at("entries.size") == 1 and queue.text_at("entries.0.into") == "en"
    expect queue.int_at("entries.0.locked_out") == 20
    expect queue.int_at("entries.0.priority") == 7_370_480
  })
}

test "earlier showings become showings in the corrected language" {
  with_server(() => {
    Slip { id, tom, english, bilingual, mair } = corrected_slip()
    for resident in [english[0], mair] {
      expect own_view(resident, id) == `{"cy":"unreadable","en":"unseen","voted":false}`
      expect is_refused(vote_for(resident, id), 409, "unread")
    }

    expect open_post(mair, id).json_at("can_read") == "true" and counts_of(tom, id) == (6, 4)
    state_languages(bilingual[4], [:cy])
    expect counts_of(tom, id) == (6, 4)
    state_languages(bilingual[4], [:en])
    expect counts_of(tom, id) == (5, 4)
  })
}

test "a corrected post can be translated, and then its language is fixed" {
  with_server(() => {
    Slip { id, tom, .. } = corrected_slip()
    expect put_translation(tom, id, :en, "We need a late bus").status() == 204

    before = times_saved(id)
    expect is_refused(correct_post(tom, id, :en), 409, "already_translated")
    expect correct_post(tom, id, :cy).status() == 204
    expect times_saved(id) == before
  })
}

test "a voter stays a reader while their vote stands, and correcting again brings nobody back" {
  with_server(() => {
    (bob, eve, tom) = (sign_up("bob", [:en]), sign_up("eve", [:en]), appoint_translator("tom"))
    id = write_post(sign_up_author(), :en, "Bore da")
    read_and_vote(bob, id)
    _ = open_post(eve, id)

    expect correct_post(tom, id, :cy).status() == 204 and counts_of(tom, id) == (1, 1)
    expect bob.delete("/posts/{id}/vote").status() == 204 and counts_of(tom, id) == (0, 0)
    expect correct_post(tom, id, :en).status() == 204 and counts_of(tom, id) == (0, 0)
    _ = open_post(eve, id)
    expect counts_of(tom, id) == (1, 0)
  })
}

test "a correction is refused as a translation is, even if it would change nothing" {
  language = each(Language.all)
  with_server(() => {
    (sian, tom, council) = (sign_up_author(), appoint_translator("tom"), sign_in("council"))
    id = write_post(sian, :en, "Bore da")
    expect correct_post(anonymous(), id, language).status() == 401
    expect correct_post(sian, id, language).status() == 403
    expect correct_post(tom, "missing", language).status() == 404
    for body in [`{"language":"fr"}`, `{}`, `{"language":"cy","text":"Nos da"}`] {
      expect tom.put("/posts/{id}/language", body).status() == 400
    }

    state_languages(tom, [:en])
    for (caller, post) in [(tom, id), (tom, "missing"), (council, id)] {
      expect is_refused(correct_post(caller, post, language), 403, "not_bilingual")
    }

    state_languages(tom, [:cy, :en])
    _ = council.delete("/translators/tom")
    expect correct_post(tom, id, language).status() == 403
    expect open_post(sian, id).text_at("language") == "en"

    state_languages(council, [:cy, :en])
    expect correct_post(council, id, language).status() == 204
    expect open_post(sian, id).text_at("language") == language.name
  })
}

test "a showing goes by the languages that its resident reads at the moment of the correction" {
  with_server(() => {
    (bob, cai, tom) = (sign_up("bob", [:en]), sign_up("cai", [:cy, :en]), appoint_translator("tom"))
    id = write_post(sign_up_author(), :en, "Bore da")
    for resident in [bob, cai] { _ = open_post(resident, id) }
    state_languages(bob, [:cy, :en])
    state_languages(cai, [:en])

    _ = correct_post(tom, id, :cy)
    state_languages(cai, [:cy, :en])
    expect counts_of(tom, id) == (1, 0)
    expect own_view(bob, id) == `{"cy":"readable","en":"unseen","voted":false}`
    expect own_view(cai, id) == `{"cy":"unreadable","en":"unseen","voted":false}`
  })
}

test "a corrected reply keeps all but its language, and its author still doesn't count" {
  with_server(() => {
    (sian, tom) = (sign_up_author(), appoint_translator("tom"))
    id = write_reply(sian, write_post(tom, :en, "Buses"), :en, "Mae angen bws hwyr")
    _ = write_reply(tom, id, :cy, "Cytuno")
    before = open_post(sian, id)

    expect correct_post(tom, id, :cy).status() == 204 and counts_of(tom, id) == (0, 0)
    expect own_view(sian, id) == `{"cy":"readable","en":"unseen","voted":false}`
    after = open_post(sian, id)
    expect after.text_at("language") == "cy"
    for field in ["id", "parent", "author", "posted", "text", "translator", "replies"] {
      expect after.json_at(field) == before.json_at(field)
    }

    queue = read_queue(tom)
    expect queue.text_at("entries.0.context.1.language") == "cy"
    expect queue.json_at("entries.0.context.1.needs_translation") == "true"
  })
}

test "showings, votes and changes of language that race with a correction leave the counts true" {
  set_time_limit(120s)
  with_server(() => {
    (bob, eve, cai) = (sign_up("bob", [:en]), sign_up("eve", [:en]), sign_up("cai", [:cy, :en]))
    tom = appoint_translator("tom")
    id = write_post(sign_up_author(), :en, "Bore da")
    for resident in [bob, cai] { _ = open_post(resident, id) }
    statuses = simulate(only: [], () => tasks.map_index(5, i => match i {
      0 | 1 => correct_post(tom, id, :cy).status()
      2 => open_post(eve, id).status()
      3 => cai.put("/me/languages", `{"reads":["en"]}`).status()
      else => vote_for(bob, id).status()
    }))

    expect statuses[..4] == [204, 204, 200, 204]
    expect (statuses[4], counts_of(tom, id)) is (204, (1, 1)) | (409, (0, 0))
    for resident in [eve, cai] {
      expect own_view(resident, id) == `{"cy":"unreadable","en":"unseen","voted":false}`
    }
  })
}

test "of a correction and a translation that race, just one is accepted" {
  with_server(() => {
    (sian, tom) = (sign_up_author(), appoint_translator("tom"))
    id = write_post(sian, :en, "Bore da")
    (corrected, translated) = simulate(
      only: [],
      () => tasks.all(
        () => correct_post(tom, id, :cy),
        () => put_translation(tom, id, :cy, "Shwmae"),
      ),
    )

    expect (corrected.status(), translated.status(), open_post(sian, id).text_at("language")) is (
      204,
      409,
      "cy",
    ) | (409, 204, "en")
  })
}

test "whatever fails, a correction is saved whole or not at all, and is kept once acknowledged" {
  set_time_limit(120s)
  with_server(() => {
    (bob, cai, tom) = (sign_up("bob", [:en]), sign_up("cai", [:cy, :en]), appoint_translator("tom"))
    id = write_post(sign_up_author(), :en, "Bore da")
    for resident in [bob, cai] { _ = open_post(resident, id) }
    reply = simulate(() => correct_post(tom, id, :cy))

    wait(10s)  // If the connection broke, the server may still be at work.
    is_corrected = read_queue(tom).text_at("entries.0.post.language") == "cy"
    if reply.end is :status(204) { expect is_corrected }
    expect counts_of(tom, id) == if is_corrected { (1, 0) } else { (2, 0) }
    expect own_view(bob, id).contains(`"en":"unseen"`) == is_corrected
    expect correct_post(tom, id, :cy).status() == 204 and counts_of(tom, id) == (1, 0)
  })
}
