import server/scenarios
import ./helpers {
  appoint_translator, each_text, open_post, post_body, put_translation, sign_up_author, with_server,
  write_post,
}

with scenarios

// Sends each text as a post, a reply and a translation.
fn check_refused(texts: [Text]) {
  with_server(() => {
    (sian, tom) = (sign_up_author(), appoint_translator("tom"))
    id = write_post(sian, :cy, "Bore da")
    for (by, method, path) in [
      (sian, "POST", Text("/posts")),
      (sian, "POST", "/posts/{id}/replies"),
      (tom, "PUT", "/posts/{id}/translation"),
    ] {
      space = by.call(method, path, post_body(:en, " "))
      for text in texts {
        reply = by.call(method, path, post_body(:en, text))
        expect reply.status() == 400 and reply.body == space.body
      }
    }

    expect each_text(tom.get("/translation-queue"), "entries", "post.id") == [id]
  })
}

fn check_kept(texts: [Text]) {
  with_server(() => {
    (sian, tom) = (sign_up_author(), appoint_translator("tom"))
    for text in texts {
      id = write_post(sian, :cy, text)
      _ = helpers.write_reply(sian, id, :cy, text)
      expect put_translation(tom, id, :en, text).status() == 204
      shown = tom.post("/show/posts/{id}?language=en&top_reply=true", "")
      expect shown.text_at("language") == "en" and shown.text_at("text") == text
      expect shown.text_at("top_reply.text") == text and open_post(tom, id).text_at("text") == text
    }
  })
}

test "a post, a reply or a translation that would show as nothing is refused as a space is" {
  check_refused(["\u{200b}", "\u{1}", " \u{feff}\u{3164}"])
}

test "invisible characters beside others are kept as they were sent" {
  check_kept(["bws\u{200b}hwyr", "\u{2764}\u{fe0f}"])
}
