// test/upgrade.stet says what's in the old data, and signs in as its residents, which a scene
// can't.
import server/scenarios { kill, set_disk_fault, start, stored_rows }
import ./helpers { each_text, sign_up }
import ./main

with scenarios

const old_data = embed "../test/old-data/"

// The scene has to start the server.
fn with_old_data(scene: fn()) {
  paths = old_data.map(((name, _)) => "data/{name}")
  files = List.filled_by(paths.size, i => (paths[i][..], old_data[i].1))
  scenarios.run(main.main, autostart: false, settings: ["DATA=data"], files: files, scene)
}

test "whatever fails as old data is opened, each author is taken out of the counts once" {
  set_time_limit(120s)
  with_old_data(() => {
    simulate(() => start([]))
    kill()
    start([])

    page = sign_up("ann", [:en]).post("/show/front-page", "")
    expect each_text(page, "posts", "text")
      == ["Empty the bins", "We need a late bus", "Vote for me"]
    expect List.filled_by(3, i => page.int_at("posts.{i}.reception.readers")) == [1, 2, 0]
    expect List.filled_by(3, i => page.int_at("posts.{i}.reception.votes")) == [1, 1, 0]
  })
}
