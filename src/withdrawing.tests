import tasks
import server/scenarios { TestClient, anonymous, kill, start, wait }
import ./helpers {
  appoint_translator, correct_post, counts_of, each_text, hearing_status, is_refused, open_post,
  own_view, put_translation, queued, read_and_vote, sign_in, sign_up, sign_up_author,
  state_languages, times_saved, unseen, vote_for, with_server, withdraw_translation, write_post,
}

with scenarios

test "a withdrawn translation's readers stop counting, but for a voter while their vote stands" {
  with_server(() => {
    (huw, bob, eve) = (sign_up("huw", [:cy, :en]), sign_up("bob", [:en]), sign_up("eve", [:en]))
    tom = appoint_translator("tom")
    id = write_post(sign_up_author(), :cy, "Bore da")
    _ = put_translation(tom, id, :en, "Bore da")
    for resident in [huw, eve] { _ = open_post(resident, id) }
    read_and_vote(bob, id)
    expect counts_of(tom, id) == (3, 1)

    expect withdraw_translation(tom, id).status() == 204 and counts_of(tom, id) == (2, 1)
    expect tom.get("/posts/{id}/reception").int_at("reception.approval") == 91_751
    expect queued(tom, "post.id") == [id]
    expect own_view(eve, id) == unseen and is_refused(vote_for(eve, id), 409, "unread")

    kill()
    start([])
    for (resident, voted) in [(eve, "false"), (bob, "true")] {
      shown = open_post(resident, id)
      expect shown.text_at("language") == "cy" and shown.text_at("text") == "Bore da"
      expect shown.json_at("can_read") == "false" and shown.json_at("is_translated") == "false"
      expect shown.json_at("voted") == voted
    }

    expect counts_of(tom, id) == (2, 1)
    expect bob.delete("/posts/{id}/vote").status() == 204 and counts_of(tom, id) == (1, 0)
    expect put_translation(tom, id, :en, "Good morning").status() == 204
    expect open_post(eve, id).text_at("text") == "Good morning" and counts_of(tom, id) == (2, 0)
  })
}

test "a post's language can be corrected once its translation is withdrawn" {
  with_server(() => {
    (eve, gwen, tom) = (sign_up("eve", [:en]), sign_up("gwen", [:cy]), appoint_translator("tom"))
    id = write_post(sign_up_author(), :en, "Bore da")
    _ = open_post(eve, id)
    _ = put_translation(tom, id, :cy, "Bore da")
    _ = open_post(gwen, id)
    expect counts_of(tom, id) == (2, 0)
    expect is_refused(correct_post(tom, id, :cy), 409, "already_translated")

    expect withdraw_translation(tom, id).status() == 204 and counts_of(tom, id) == (1, 0)
    expect correct_post(tom, id, :cy).status() == 204 and counts_of(tom, id) == (0, 0)
    expect queued(tom, "post.id") == [id] and queued(tom, "into") == ["en"]
    expect own_view(eve, id) == `{"cy":"unreadable","en":"unseen","voted":false}`
    expect own_view(gwen, id) == unseen
  })
}

test "a withdrawal is refused as a correction is, and changes nothing if there's no translation" {
  with_server(() => {
    (sian, huw, tom) = (sign_up_author(), sign_up("huw", [:cy, :en]), appoint_translator("tom"))
    (a, b) = (write_post(sian, :cy, "A"), write_post(sian, :cy, "B"))
    _ = put_translation(tom, a, :en, "A")
    for id in [a, b] { _ = open_post(huw, id) }
    before = [a, b].map(id => times_saved(id))

    expect withdraw_translation(anonymous(), a).status() == 401
    expect withdraw_translation(huw, a).status() == 403
    expect withdraw_translation(tom, "missing").status() == 404
    expect withdraw_translation(tom, b).status() == 204

    council = sign_in("council")
    state_languages(tom, [:en])
    for (caller, post) in [(tom, a), (tom, b), (tom, "missing"), (council, a)] {
      expect is_refused(withdraw_translation(caller, post), 403, "not_bilingual")
    }

    state_languages(tom, [:cy, :en])
    _ = council.delete("/translators/tom")
    expect withdraw_translation(tom, a).status() == 403
    expect [a, b].map(id => times_saved(id)) == before
      and open_post(huw, a).json_at("is_translated") == "true"
    expect counts_of(huw, a) == (1, 0) and counts_of(huw, b) == (1, 0)

    // Anyone who may translate can withdraw it, even though its translator has gone.
    state_languages(council, [:cy, :en])
    expect withdraw_translation(council, a).status() == 204
    expect open_post(huw, a).json_at("is_translated") == "false"
  })
}

test "a withdrawal keeps the original's showings, and a list that's being paged doesn't repeat it" {
  with_server(() => {
    (sian, bob, tom) = (sign_up_author(), sign_up("bob", [:en]), appoint_translator("tom"))
    (older, id) = (write_post(sian, :en, "Hello"), write_post(sian, :cy, "Bore da"))
    _ = open_post(bob, id)
    _ = put_translation(tom, id, :en, "Bore da")
    read_and_vote(tom, id)
    for resident in [sian, tom] { _ = resident.post("/show/posts/{id}?language=en", "") }
    next = bob.post("/show/front-page?limit=1", "").text_at("next")

    expect withdraw_translation(tom, id).status() == 204 and counts_of(tom, id) == (1, 1)
    expect own_view(sian, id) == unseen
    expect own_view(bob, id) == `{"cy":"unreadable","en":"unseen","voted":false}`
    expect own_view(tom, id) == `{"cy":"readable","en":"unseen","voted":true}`

    _ = tom.delete("/posts/{id}/vote")  // It falls below his place.
    expect each_text(bob.post("/show/front-page?from={next}", ""), "posts", "id") == [older]
  })
}

test "showings and votes that race with a withdrawal leave the counts true" {
  set_time_limit(120s)
  with_server(() => {
    (bob, eve, tom) = (sign_up("bob", [:en]), sign_up("eve", [:en]), appoint_translator("tom"))
    id = write_post(sign_up_author(), :cy, "Bore da")
    _ = put_translation(tom, id, :en, "Bore da")
    _ = open_post(bob, id)
    statuses = simulate(only: [], () => tasks.map_index(4, i => match i {
      0 | 1 => withdraw_translation(tom, id).status()
      2 => open_post(eve, id).status()
      else => vote_for(bob, id).status()
    }))

    expect statuses[..3] == [204, 204, 200]
    expect (statuses[3], counts_of(tom, id)) is (204, (1, 1)) | (409, (0, 0))
    for resident in [bob, eve] { expect own_view(resident, id).contains(`"en":"unseen"`) }
  })
}

test "whatever fails, a withdrawal is saved whole or not at all, and is kept once acknowledged" {
  set_time_limit(120s)
  with_server(() => {
    (bob, eve, tom) = (sign_up("bob", [:en]), sign_up("eve", [:en]), appoint_translator("tom"))
    id = write_post(sign_up_author(), :cy, "Bore da")
    _ = put_translation(tom, id, :en, "Bore da")
    for resident in [bob, eve] { _ = open_post(resident, id) }
    reply = simulate(() => withdraw_translation(tom, id))

    wait(10s)  // If the connection broke, the server may still be at work.
    is_withdrawn = queued(tom, "post.id") == [id]
    if reply.end is :status(204) { expect is_withdrawn }
    expect counts_of(tom, id) == if is_withdrawn { (0, 0) } else { (2, 0) }
    expect (own_view(bob, id) == unseen) == is_withdrawn
    expect withdraw_translation(tom, id).status() == 204 and counts_of(tom, id) == (0, 0)
  })
}

test "a post that was heard through its translation waits again once that's withdrawn" {
  with_server(() => {
    (eve, gwen, tom) = (sign_up("eve", [:en]), sign_up("gwen", [:cy]), appoint_translator("tom"))
    id = write_post(sign_up_author(), :cy, "A")
    _ = put_translation(tom, id, :en, "A in English")
    for i in 0..20 { _ = open_post(sign_up("english{i}", [:en]), id) }
    expect hearing_status(tom, id) == "heard"
    expect gwen.post("/show/hearing", "").int_at("posts.size") == 0

    expect withdraw_translation(tom, id).status() == 204 and hearing_status(tom, id) == "waiting"
    expect eve.post("/show/hearing", "").int_at("posts.size") == 0
    offered = gwen.post("/show/hearing", "")
    expect each_text(offered, "posts", "id") == [id]
    expect offered.int_at("posts.0.reception.readers") == 0
  })
}
