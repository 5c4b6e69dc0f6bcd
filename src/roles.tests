import server/scenarios
import ./helpers { appoint_translator, sign_in, sign_up, with_server }

with scenarios

test "only the admin appoints and dismisses translators" {
  with_server(() => {
    (ann, tom) = (sign_up("ann", [:cy, :en]), appoint_translator("tom"))
    for caller in [ann, tom] {
      expect caller.put("/translators/ann", "").status() == 403
      expect caller.delete("/translators/tom").status() == 403
    }

    council = sign_in("council")
    expect council.delete("/translators/tom").status() == 204
    expect council.put("/translators/nobody", "").status() == 404
    expect council.delete("/translators/council").status() == 403
  })
}

test "the admin states their languages before taking part" {
  with_server(() => {
    council = sign_in("council")
    refused = council.post("/show/front-page", "")
    expect refused.status() == 409 and refused.contains("no_languages")
    helpers.state_languages(council, [:cy])
    expect council.post("/show/front-page", "").status() == 200
  })
}

test "a resident whose name looks like an email address can be appointed" {
  with_server(() => {
    expect appoint_translator("tom@example.com").get("/translation-queue").status() == 200
  })
}

test "a late repeat of an appointment doesn't undo a dismissal" {
  with_server(() => {
    (huw, council) = (sign_up("huw", [:cy, :en]), sign_in("council"))
    with_key = council.with_header("idempotency-key", "a")
    expect with_key.put("/translators/huw", "").status() == 204
    expect huw.get("/translation-queue").status() == 200

    expect council.delete("/translators/huw").status() == 204
    expect with_key.put("/translators/huw", "").status() == 204
    expect huw.get("/translation-queue").status() == 403
  })
}
