// Runs the built server on blank-data/, which was saved before names and blank texts were refused.
// "council" with a Cyrillic o wrote a Welsh post of one U+200B, and Tom translated it with another.
import web
import ./server { call, check, log_in, start_on }

const old_data = embed "blank-data/"
const post = "0664a4a4aac0e058b341150451300502"
const lookalike = "c\u{43e}uncil"

fn check_shown(resident: web.Client, asked: Str, given: Str) {
  shown = call(resident, "POST", "/show/posts/{post}?language={asked}")
  check(shown.at("language").text() == given, "asking for {asked} gets {given}")
  check(shown.at("text").text() == "\u{200b}", "its words are as they were")
  check(shown.at("author").text() == lookalike, "so is its author's name")
}

fn main() {
  var server = start_on(old_data)
  (author, huw, tom) = (log_in(lookalike), log_in("huw"), log_in("tom"))
  _ = call(author, "PUT", "/me/languages", `{"reads":["cy"]}`)
  for language in ["cy", "en"] { check_shown(huw, asked: language, given: language) }

  _ = call(tom, "DELETE", "/posts/{post}/translation")
  server.restart()
  check_shown(huw, asked: "en", given: "cy")
  server.kill()
}
