import server/scenarios { anonymous, kill, start }
import ./helpers { counts_of, open_post, sign_up, with_server, write_post }

with scenarios

test "a reader counts once, however often they're shown a post" {
  with_server(() => {
    ann = sign_up("ann", [:cy])
    id = write_post(sign_up("cai", [:cy]), :cy, "Bore da")
    expect ann.get("/posts/{id}/reception").json_at("you.cy") == `"unseen"`
    expect counts_of(ann, id) == (0, 0)

    for _ in 0..2 {
      shown = open_post(ann, id)
      expect shown.text_at("text") == "Bore da" and shown.text_at("author") == "cai"
      expect shown.json_at("can_read") == "true"
    }

    kill()
    start([])
    expect counts_of(ann, id) == (1, 0)
    expect ann.get("/posts/{id}/reception").text_at("you.cy") == "readable"
  })
}

test "a showing that can't be read is recorded, and isn't counted" {
  with_server(() => {
    bo = sign_up("bo", [:en])
    id = write_post(sign_up("ann", [:cy]), :cy, "Bore da")
    expect open_post(bo, id).json_at("can_read") == "false"
    expect counts_of(bo, id) == (0, 0)
    expect bo.get("/posts/{id}/reception").text_at("you.cy") == "unreadable"
  })
}

test "only a resident is shown a post, and only one that exists" {
  with_server(() => {
    ann = sign_up("ann", [:cy])
    expect open_post(anonymous(), write_post(ann, :cy, "Bore da")).status() == 401
    expect open_post(ann, "missing").status() == 404
    expect ann.get("/posts/missing/reception").status() == 404
  })
}
