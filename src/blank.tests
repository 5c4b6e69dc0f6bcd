import server/scenarios
import ./helpers {
  appoint_translator, open_post, post_body, put_translation, queued, sign_up_author, with_server,
  write_post, write_reply,
}

with scenarios

// Sends each text as a post, a reply and a translation.
fn check_refused(texts: [Text]) {
  with_server(() => {
    (sian, tom) = (sign_up_author(), appoint_translator("tom"))
    id = write_post(sian, :cy, "Bore da")
    for (by, method, path) in [
      (sian, "POST", Text("/posts")),
      (sian, "POST", "/posts/{id}/replies"),
      (tom, "PUT", "/posts/{id}/translation"),
    ] {
      space = by.call(method, path, post_body(:en, " "))
      for text in texts {
        reply = by.call(method, path, post_body(:en, text))
        expect reply.status() == 400 and reply.body == space.body
      }
    }

    expect queued(tom, "post.id") == [id]
  })
}

fn check_kept(texts: [Text]) {
  with_server(() => {
    (sian, tom) = (sign_up_author(), appoint_translator("tom"))
    for text in texts {
      id = write_post(sian, :cy, text)
      _ = write_reply(sian, id, :cy, text)
      expect put_translation(tom, id, :en, text).status() == 204
      shown = tom.post("/show/posts/{id}?language=en&top_reply=true", "")
      expect shown.text_at("language") == "en" and shown.text_at("text") == text
      expect shown.text_at("top_reply.text") == text and open_post(tom, id).text_at("text") == text
    }
  })
}

test "a post, a reply or a translation that would show as nothing is refused as a space is" {
  check_refused(["\u{200b}", "\u{1}", " \u{feff}\u{3164}"])
}

test "invisible characters beside others are kept as they were sent" {
  check_kept(["bws\u{200b}hwyr", "\u{2764}\u{fe0f}"])
}

// Whitespace, controls, and the ends of each range of default ignorables in Unicode's own list.
const invisible = " \t\n\u{85}\u{a0}\u{1680}\u{2003}\u{2028}\u{3000}\u{0}\u{1f}\u{7f}\u{9f}"
  + "\u{ad}\u{34f}\u{61c}\u{115f}\u{1160}\u{17b4}\u{17b5}\u{180b}\u{180f}\u{200b}\u{200f}\u{202a}"
  + "\u{202e}\u{2060}\u{206f}\u{3164}\u{fe00}\u{fe0f}\u{feff}\u{ffa0}\u{fff0}\u{fff8}\u{1bca0}"
  + "\u{1bca3}\u{1d173}\u{1d17a}\u{e0000}\u{e0fff}"

// These include a mark, a format character, a private one and an unassigned one.
const visible = "aŵ.\u{301}\u{600}\u{2800}\u{e000}\u{fff9}\u{1f409}\u{e1000}"

fn spell(characters: Str, picks: [u8]) -> Text {
  choices = characters.char_list()
  picks.map(pick => "{choices[Int(pick) % choices.size]}").join("")
}

test "each invisible character is refused by itself, and each other is kept" {
  if each(false, true) {
    check_refused(invisible.char_list().map(c => "{c}") + [Text(invisible)])
  } else {
    check_kept(visible.char_list().map(c => "{c}"))
  }
}

type Picks = List<u8> where it.size <= 20

test "any run of invisible characters is refused" (picks: Picks) {
  check_refused([spell(invisible, picks)])
}

test "one other character is enough, wherever it comes" (before: Picks, pick: u8, after: Picks) {
  check_kept([spell(invisible, before) + spell(visible, [pick]) + spell(invisible, after)])
}
