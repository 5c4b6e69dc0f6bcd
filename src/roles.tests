import server/scenarios
import ./helpers {
  appoint_translator, browse, read_queue, sign_in, sign_up, state_languages, with_server,
}

with scenarios

test "only the admin appoints and dismisses translators" {
  with_server(() => {
    (ann, tom) = (sign_up("ann", [:cy, :en]), appoint_translator("tom"))
    for caller in [ann, tom] {
      expect caller.put("/translators/ann", "").status() == 403
      expect caller.delete("/translators/tom").status() == 403
    }

    council = sign_in("council")
    expect council.delete("/translators/tom").status() == 204
    expect council.put("/translators/nobody", "").status() == 404
    expect council.delete("/translators/council").status() == 403
  })
}

test "the admin states their languages before taking part" {
  with_server(() => {
    council = sign_in("council")
    refused = browse(council)
    expect refused.status() == 409 and refused.contains("no_languages")
    state_languages(council, [:cy])
    expect browse(council).status() == 200
  })
}

test "a resident whose name looks like an email address can be appointed" {
  with_server(() => {
    expect read_queue(appoint_translator("tom@example.com")).status() == 200
  })
}

test "a late repeat of an appointment doesn't undo a dismissal" {
  with_server(() => {
    (huw, council) = (sign_up("huw", [:cy, :en]), sign_in("council"))
    with_key = council.with_header("idempotency-key", "a")
    expect with_key.put("/translators/huw", "").status() == 204
    expect read_queue(huw).status() == 200

    expect council.delete("/translators/huw").status() == 204
    expect with_key.put("/translators/huw", "").status() == 204
    expect read_queue(huw).status() == 403
  })
}
