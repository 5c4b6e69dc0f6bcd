import tasks
import server/scenarios
import ./helpers {
  browse, counts_of, open_post, read_and_vote, sign_up, sign_up_author, state_languages, vote_for,
  with_server, write_post,
}

with scenarios

test "learning a language doesn't make earlier showings count" {
  with_server(() => {
    bo = sign_up("bo", [:en])
    id = write_post(sign_up("ann", [:cy]), :cy, "Bore da")
    _ = open_post(bo, id)
    state_languages(bo, [:en, :cy])
    expect bo.get("/me").body == `{"name":"bo","reads":["en","cy"]}`
    expect counts_of(bo, id) == (0, 0) and vote_for(bo, id).status() == 409

    _ = open_post(bo, id)
    expect counts_of(bo, id) == (1, 0)
  })
}

test "dropping a language stops its showings counting, but votes stand" {
  with_server(() => {
    (ann, bo) = (sign_up("ann", [:cy]), sign_up("bo", [:cy, :en]))
    sian = sign_up_author()
    (passed_over, liked) = (write_post(sian, :cy, "Bore da"), write_post(sian, :cy, "Nos da"))
    english = write_post(sian, :en, "Hello")
    for resident in [ann, bo] { _ = browse(resident) }
    read_and_vote(bo, liked)

    state_languages(bo, [:en])
    expect counts_of(bo, passed_over) == (1, 0) and counts_of(bo, english) == (1, 0)
    expect counts_of(bo, liked) == (2, 1)

    expect bo.delete("/posts/{liked}/vote").status() == 204
    expect counts_of(bo, liked) == (1, 0)
  })
}

test "a showing that races with dropping its language doesn't count" {
  with_server(() => {
    bo = sign_up("bo", [:cy, :en])
    id = write_post(sign_up_author(), :cy, "Bore da")
    _ = simulate(
      only: [],
      () => tasks.all(() => open_post(bo, id), () => state_languages(bo, [:en])),
    )
    expect counts_of(bo, id) == (0, 0)
  })
}

test "a list of languages that's empty or unknown is refused" {
  with_server(() => {
    bo = sign_up("bo", [:en])
    for body in [`{"reads":[]}`, `{"reads":["fr"]}`, `{}`] {
      expect bo.put("/me/languages", body).status() == 400
    }
  })
}
