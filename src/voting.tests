import tasks
import server/scenarios
import ./helpers {
  appoint_translator, browse, counts_of, each_text, is_refused, open_post, own_view,
  put_translation, read_and_vote, sign_up, sign_up_author, times_saved, vote_for, with_server,
  write_post,
}

with scenarios

test "a vote counts once, and can be taken back" {
  with_server(() => {
    ann = sign_up("ann", [:cy])
    id = write_post(sign_up_author(), :cy, "Bore da")
    _ = open_post(ann, id)
    for _ in 0..2 { expect vote_for(ann, id).status() == 204 }
    _ = open_post(ann, id)
    expect counts_of(ann, id) == (1, 1)
    expect ann.get("/posts/{id}/reception").json_at("you.voted") == "true"

    for _ in 0..2 { expect ann.delete("/posts/{id}/vote").status() == 204 }
    expect counts_of(ann, id) == (1, 0)
  })
}

test "nobody votes for a post that they haven't been able to read" {
  with_server(() => {
    (ann, bo) = (sign_up("ann", [:cy]), sign_up("bo", [:en]))
    id = write_post(sign_up_author(), :cy, "Bore da")
    _ = open_post(bo, id)
    for resident in [ann, bo] {
      refused = vote_for(resident, id)
      expect refused.status() == 409 and refused.contains("unread")
    }

    expect counts_of(ann, id) == (0, 0)
    expect vote_for(ann, "missing").status() == 404
    expect ann.delete("/posts/missing/vote").status() == 404
  })
}

test "an author is shown their post, but is never its reader or voter, though its translator is" {
  with_server(() => {
    (sian, tom) = (sign_up_author(), appoint_translator("tom"))
    id = write_post(sian, :cy, "Mae angen bws hwyr")
    expect is_refused(vote_for(sian, id), 409, "own_post")

    expect each_text(browse(sian), "posts", "id") == [id]
    expect counts_of(sian, id) == (0, 0)
    expect own_view(sian, id) == `{"cy":"readable","en":"unseen","voted":false}`
    expect is_refused(vote_for(sian, id), 409, "own_post")

    expect put_translation(tom, id, :en, "We need a late bus").status() == 204
    expect sian.post("/show/posts/{id}?language=en", "").text_at("language") == "en"
    expect counts_of(sian, id) == (0, 0)
    expect own_view(sian, id) == `{"cy":"readable","en":"readable","voted":false}`

    read_and_vote(tom, id)
    expect counts_of(tom, id) == (1, 1)
    expect tom.get("/posts/{id}/reception").int_at("reception.approval") == 200_000
  })
}

test "an author's taking a vote back changes nothing, whether or not they've been shown the post" {
  is_shown = each(false, true)
  with_server(() => {
    sian = sign_up_author()
    id = write_post(sian, :cy, "Bore da")
    read_and_vote(sign_up("ann", [:cy]), id)
    if is_shown { _ = open_post(sian, id) }

    before = times_saved(id)
    expect sian.delete("/posts/{id}/vote").status() == 204
    expect times_saved(id) == before
  })
}

test "residents who read and vote at the same time each count once" {
  with_server(() => {
    residents = [sign_up("ann", [:cy]), sign_up("cai", [:cy, :en])]
    id = write_post(sign_up_author(), :cy, "Bore da")
    statuses = simulate(only: [], () => tasks.map_index(4, i => {
      _ = open_post(residents[i % 2], id)
      vote_for(residents[i % 2], id).status()
    }))

    expect statuses.all(status => status == 204)
    expect counts_of(residents[0], id) == (2, 2)
  })
}

test "whatever fails, an acknowledged vote is kept and a retry doesn't count twice" {
  with_server(() => {
    ann = sign_up("ann", [:cy])
    id = write_post(sign_up_author(), :cy, "Bore da")
    reply = simulate(() => {
      _ = open_post(ann, id)
      vote_for(ann, id)
    })

    if reply.end is :status(204) { expect counts_of(ann, id) == (1, 1) }
    expect open_post(ann, id).status() == 200 and vote_for(ann, id).status() == 204
    expect counts_of(ann, id) == (1, 1)
  })
}

test "a vote that was refused runs afresh under the same key" {
  with_server(() => {
    huw = sign_up("huw", [:cy, :en])
    id = write_post(sign_up_author(), :cy, "A")
    with_key = huw.with_header("idempotency-key", "v")
    expect is_refused(vote_for(with_key, id), 409, "unread")

    _ = open_post(huw, id)
    expect vote_for(with_key, id).status() == 204 and counts_of(huw, id) == (1, 1)
  })
}
