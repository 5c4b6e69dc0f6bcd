// Steps for the scenes, which run the real server on a simulated network, disk and clock.
import json
import time
import server/scenarios { Reply, TestClient, anonymous, as_user, checkpoint, move_clock }
import ./languages { Language }
import ./main

pub const admin_settings: [Str] = ["ADMIN_NAME=council", "ADMIN_PASSWORD=council password"]

pub fn with_server(scene: fn()) { scenarios.run(main.main, settings: admin_settings, scene) }

fn credentials(name: Str) -> json.Writer {
  json.object().put("name", name).put("password", "{name} password")
}

pub fn sign_up(name: Str, reads: List<Language>) -> TestClient {
  as_user(name)
    .with_login(anonymous().post("/join", credentials(name).put("reads", reads).finish()))
}

// Siân writes the posts that others read and vote for. She reads both languages, so she's locked
// out of none.
pub fn sign_up_author() -> TestClient { sign_up("sian", [:cy, :en]) }

pub fn sign_in(name: Str) -> TestClient {
  as_user(name).with_login(anonymous().post("/login", credentials(name).finish()))
}

pub fn appoint_translator(name: Str) -> TestClient {
  translator = sign_up(name, [:cy, :en])
  expect sign_in("council").put("/translators/{name}", "").status() == 204
  translator
}

pub data Forum {
  sian: TestClient,
  huw: TestClient,
  bob: TestClient,
  eve: TestClient,
  mair: TestClient,
  tom: TestClient,
}

pub fn forum() -> Forum {
  Forum {
    sian: sign_up_author(),
    huw: sign_up("huw", [:cy, :en]),
    bob: sign_up("bob", [:en]),
    eve: sign_up("eve", [:en]),
    mair: sign_up("mair", [:cy]),
    tom: appoint_translator("tom"),
  }
}

pub fn post_body(language: Language, text: Str) -> Text {
  json.object().put("language", language).put("text", text).finish()
}

// Returns the new post's id.
pub fn write_post(author: TestClient, language: Language, text: Str) -> Text {
  author.post("/posts", post_body(language, text)).text_at("id")
}

pub fn open_post(resident: TestClient, id: Str) -> Reply { resident.post("/show/posts/{id}", "") }

pub fn browse(resident: TestClient) -> Reply { resident.post("/show/front-page", "") }

// Returns a post's readers and its votes.
pub fn counts_of(resident: TestClient, id: Str) -> (Int, Int) {
  reply = resident.get("/posts/{id}/reception")
  (reply.int_at("reception.readers"), reply.int_at("reception.votes"))
}

// Returns what's recorded of the resident's own showings and vote, as JSON.
pub fn own_view(resident: TestClient, id: Str) -> Text {
  resident.get("/posts/{id}/reception").json_at("you")
}

// What `own_view` returns for a post that the resident hasn't been shown.
pub const unseen = `{"cy":"unseen","en":"unseen","voted":false}`

// Returns `waiting`, `heard` or `lapsed`.
pub fn hearing_status(resident: TestClient, id: Str) -> Text {
  resident.get("/posts/{id}/reception").text_at("hearing")
}

// Moves the clock to the start of the second in which the post is this old.
pub fn move_to_age(author: TestClient, id: Str, age_seconds: Int) {
  posted = time.parse(open_post(author, id).text_at("posted")) else panic("it's a time")
  move_clock(Moment.from_seconds(posted.seconds() + age_seconds) - Moment.from_ms(checkpoint().at))
}

pub fn is_refused(reply: Reply, status: Int, code: Str) -> Bool {
  reply.status() == status and reply.body.contains("\"{code}\"")
}

pub fn vote_for(resident: TestClient, id: Str) -> Reply { resident.put("/posts/{id}/vote", "") }

pub fn read_and_vote(resident: TestClient, id: Str) {
  expect open_post(resident, id).status() == 200 and vote_for(resident, id).status() == 204
}

// Returns one field of each item in a reply's list.
pub fn each_text(reply: Reply, list: Str, field: Str) -> List<Text> {
  List.filled_by(reply.int_at("{list}.size"), i => reply.text_at("{list}.{i}.{field}"))
}

pub fn write_reply(author: TestClient, parent: Str, language: Language, text: Str) -> Text {
  author.post("/posts/{parent}/replies", post_body(language, text)).text_at("id")
}

pub fn state_languages(resident: TestClient, reads: List<Language>) {
  expect resident.put("/me/languages", json.object().put("reads", reads).finish()).status() == 204
}

pub fn put_translation(translator: TestClient, id: Str, language: Language, text: Str) -> Reply {
  translator.put("/posts/{id}/translation", post_body(language, text))
}

pub fn correct_post(translator: TestClient, id: Str, language: Language) -> Reply {
  translator.put("/posts/{id}/language", json.object().put("language", language).finish())
}

pub fn withdraw_translation(translator: TestClient, id: Str) -> Reply {
  translator.delete("/posts/{id}/translation")
}

pub fn read_queue(translator: TestClient) -> Reply { translator.get("/translation-queue") }

// Returns one field of each entry on the queue's first page.
pub fn queued(translator: TestClient, field: Str) -> List<Text> {
  each_text(read_queue(translator), "entries", field)
}

// Counts the writes to disk that have had this text. A post's id is in each of its rows and views,
// so saving any of those adds to its count.
pub fn times_saved(text: Str) -> Int {
  count = scenarios.count_writes_containing(text)
  expect count > 0
  count
}

// Counts all the writes to disk, since each has the empty text in it.
pub fn disk_writes() -> Int { times_saved("") }
