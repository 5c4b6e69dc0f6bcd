import json
import server/scenarios { Reply, anonymous, kill, start }
import ./helpers { is_refused, sign_up, sign_in, with_server }

with scenarios

test "a resident's languages survive a crash" {
  with_server(() => {
    _ = sign_up("ann", [:cy, :en])
    kill()
    start([])
    expect sign_in("ann").get("/me").body == `{"name":"ann","reads":["cy","en"]}`
  })
}

test "nobody joins without stating Welsh, English or both" {
  with_server(() => {
    for reads in ["", `,"reads":[]`, `,"reads":["fr"]`, `,"reads":["cy","cy"]`, `,"reads":"cy"`] {
      body = `{"name":"ann","password":"ann password"` + reads + "}"
      expect anonymous().post("/join", body).status() == 400
    }
  })
}

fn join_as(name: Str) -> Reply {
  form = json.object().put("name", name).put("password", "a long password").put("reads", ["cy"])
  anonymous().post("/join", form.finish())
}

test "nobody joins under a Latin name with a Greek or Cyrillic letter in it" {
  with_server(() => {
    for name in ["c\u{43e}uncil", "\u{3bf}wen"] {
      expect is_refused(join_as(name), 400, "bad_name")
    }

    for name in ["Llŷr ap Gwyn", "O’Neill", "Олена", "Οδυσσέας", "counci1"] {
      expect join_as(name).status() == 201
    }
  })
}
