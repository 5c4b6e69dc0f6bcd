import server/scenarios { anonymous, kill, start }
import ./helpers { sign_up, sign_in, with_server }

with scenarios

test "a resident's languages survive a crash" {
  with_server(() => {
    _ = sign_up("ann", [:cy, :en])
    kill()
    start([])
    expect sign_in("ann").get("/me").body == `{"name":"ann","reads":["cy","en"]}`
  })
}

test "nobody joins without stating Welsh, English or both" {
  with_server(() => {
    for reads in ["", `,"reads":[]`, `,"reads":["fr"]`, `,"reads":["cy","cy"]`, `,"reads":"cy"`] {
      body = `{"name":"ann","password":"ann password"` + reads + "}"
      expect anonymous().post("/join", body).status() == 400
    }
  })
}
