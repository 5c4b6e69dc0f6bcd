// test/upgrade_authors.stet says what's in the old data, and signs in as its residents, which a
// scene can't.
import time
import server/scenarios { checkpoint, kill, move_clock, start }
import ./helpers { browse, each_text, sign_in, sign_up }
import ./main

with scenarios

const old_data = embed "../test/old-data/"

// The scene has to start the server.
fn with_old_data(scene: fn()) {
  paths = old_data.map(((name, _)) => "data/{name}")
  files = List.filled_by(paths.size, i => (paths[i][..], old_data[i].1))
  scenarios.run(main.main, autostart: false, settings: ["DATA=data"], files: files, scene)
}

test "whatever fails as old data is opened, each author is taken out of the counts once" {
  set_time_limit(120s)
  with_old_data(() => {
    simulate(() => start([]))
    kill()
    start([])

    page = browse(sign_up("ann", [:en]))
    expect each_text(page, "posts", "text")
      == ["Empty the bins", "We need a late bus", "Vote for me"]
    expect List.filled_by(3, i => page.int_at("posts.{i}.reception.readers")) == [1, 2, 0]
    expect List.filled_by(3, i => page.int_at("posts.{i}.reception.votes")) == [1, 1, 0]
  })
}

test "posts in old data wait for a hearing, by their counts without their authors" {
  with_old_data(() => {
    start([])
    ann = sign_up("ann", [:en])
    expect ann.post("/show/hearing", "").int_at("posts.size") == 0  // They have lapsed.

    posted = browse(sign_up("cai", [:cy])).text_at("posts.0.posted")
    that_day = time.parse(posted) else panic("it's a time")
    move_clock(that_day + 1h - Moment.from_ms(checkpoint().at))
    expect each_text(sign_in("ann").post("/show/hearing", ""), "posts", "text")
      == ["Vote for me", "Empty the bins", "We need a late bus"]
  })
}
