import server/scenarios
import ./helpers {
  appoint_translator, browse, counts_of, open_post, put_translation, read_and_vote, sign_in,
  sign_up, sign_up_author, state_languages, vote_for, with_server, write_post,
}

with scenarios

test "each resident gets a version that they read, and votes are pooled" {
  with_server(() => {
    (ann, bo, tom) = (sign_up("ann", [:cy]), sign_up("bo", [:en]), appoint_translator("tom"))
    id = write_post(sign_up_author(), :cy, "Bore da")
    read_and_vote(ann, id)
    _ = open_post(bo, id)
    expect put_translation(tom, id, :en, "Good morning").status() == 204
    expect counts_of(ann, id) == (1, 1)
    expect vote_for(bo, id).status() == 409  // He has only been shown the Welsh so far.

    english = browse(bo)
    expect english.text_at("posts.0.text") == "Good morning"
    expect english.text_at("posts.0.language") == "en"
    expect english.text_at("posts.0.translator") == "tom"
    expect vote_for(bo, id).status() == 204 and counts_of(bo, id) == (2, 2)
    expect bo.get("/posts/{id}/reception").json_at("you")
      == `{"cy":"unreadable","en":"readable","voted":true}`

    for resident in [ann, tom] {
      original = open_post(resident, id)
      expect original.text_at("text") == "Bore da" and original.json_at("translator") == "null"
    }
  })
}

test "a resident who reads and votes for both versions counts once" {
  with_server(() => {
    tom = appoint_translator("tom")
    id = write_post(sign_up_author(), :en, "Good morning")
    expect tom.post("/show/posts/{id}?language=cy", "").text_at("language") == "en"
    _ = put_translation(tom, id, :cy, "Bore da")
    for language in ["cy", "en"] {
      expect tom.post("/show/posts/{id}?language={language}", "").text_at("language") == language
      expect vote_for(tom, id).status() == 204
    }

    expect counts_of(tom, id) == (1, 1)
  })
}

test "asking for a version that one can't read doesn't count against it" {
  with_server(() => {
    (bo, tom) = (sign_up("bo", [:en]), appoint_translator("tom"))
    id = write_post(tom, :en, "Good morning")
    _ = put_translation(tom, id, :cy, "Bore da")
    expect bo.post("/show/front-page?language=cy", "").text_at("posts.0.text") == "Bore da"
    expect counts_of(bo, id) == (0, 0)
  })
}

test "a translation can be corrected, and may be twice as long as a post" {
  with_server(() => {
    (bo, tom) = (sign_up("bo", [:en]), appoint_translator("tom"))
    id = write_post(tom, :cy, "Bore da")
    _ = put_translation(tom, id, :en, "Good night")
    read_and_vote(bo, id)
    for text in [" ", "ŵ".repeat(8_001)] {
      expect put_translation(tom, id, :en, text).status() == 400
    }

    for text in ["ŵ".repeat(8_000), "Good morning"] {
      expect put_translation(tom, id, :en, text).status() == 204
      expect open_post(bo, id).text_at("text") == text
    }

    expect counts_of(bo, id) == (1, 1)
  })
}

test "only a current translator who reads both languages translates, and only into the other one" {
  with_server(() => {
    (ann, tom) = (sign_up("ann", [:cy, :en]), appoint_translator("tom"))
    id = write_post(ann, :cy, "Bore da")
    expect put_translation(ann, id, :en, "Hi").status() == 403
    expect put_translation(tom, id, :cy, "Shwmae").status() == 409
    expect put_translation(tom, "missing", :en, "Hi").status() == 404

    state_languages(tom, [:en])
    expect put_translation(tom, id, :en, "Hi").status() == 403
    state_languages(tom, [:cy, :en])
    _ = sign_in("council").delete("/translators/tom")
    expect put_translation(tom, id, :en, "Hi").status() == 403
    expect open_post(ann, id).json_at("is_translated") == "false"
  })
}

test "a dismissed translator's words stay until another's replace them, and votes stand" {
  with_server(() => {
    (bob, eve, tom) = (sign_up("bob", [:en]), sign_up("eve", [:en]), appoint_translator("tom"))
    id = write_post(sign_up_author(), :cy, "A")
    _ = put_translation(tom, id, :en, "first")
    read_and_vote(bob, id)

    expect sign_in("council").delete("/translators/tom").status() == 204
    first = open_post(eve, id)
    expect first.text_at("text") == "first" and first.text_at("translator") == "tom"

    _ = put_translation(appoint_translator("huw"), id, :en, "second")
    second = open_post(bob, id)
    expect second.text_at("text") == "second" and second.text_at("translator") == "huw"
    expect second.json_at("voted") == "true" and counts_of(bob, id) == (2, 1)
  })
}
