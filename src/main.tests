// Tests of the whole server. These find each route by themselves, including any that's added later.
import server/access_test { Customer }
import server/request_search
import server/scenarios
import ./helpers { open_post, sign_up, vote_for, with_server, write_post }

with scenarios

fn set_up_resident(name: Str) -> Customer {
  (resident, spare) = (sign_up(name, [:cy, :en]), helpers.sign_in(name))
  id = write_post(resident, :cy, "Bore da gan {name}")
  translator = helpers.appoint_translator("{name}_translator")
  liked = write_post(translator, :cy, "Nos da gan {name}")
  for shown in [id, liked] { _ = open_post(resident, shown) }
  _ = vote_for(resident, liked)
  _ = helpers.put_translation(translator, id, :en, "Good morning from {name}")
  reply = helpers.write_reply(resident, id, :cy, "Hello from {name}")
  for path in ["/show/hearing", "/show/posts/{id}/hearing"] { _ = translator.post(path, "") }
  _ = open_post(translator, reply)
  _ = helpers.correct_post(translator, reply, :en)
  _ = helpers.withdraw_translation(translator, liked)
  _ = translator.get("/translation-queue?from=_")
  helpers.state_languages(resident, [:en, :cy])
  Customer {
    people: [resident],
    staff: [helpers.sign_in("council"), translator],
    staff_only: [
      "/translators/*", "/posts/:id/translation", "/posts/:id/language", "/translation-queue",
    ],
    leavers: [(spare, spare.new_request("POST", "/logout", ""))],
  }
}

// Every resident may see every post, and move its counts.
test "each route keeps residents apart, but for the posts that they share" {
  set_time_limit(5m)
  access_test.run(with_server, set_up_resident, [
    :shared("/show/*"),
    :shared("/posts/*"),
    :shared_reply("GET /translation-queue"),
    :shared_table("posts"),
  ])
}

test "no sequence of requests breaks a rule" (seed: request_search.Seed) {
  request_search.run(with_server, seed, set_up_resident)
}
