// These tests break each rule in `State.rules` on purpose. The routes never do, so nothing else
// would notice if a rule were weakened or removed.

// Ann reads only Welsh, and Bo only English.
fn forum() -> State {
  var state = State {}
  state.residents.put("ann", Resident { name: "ann", reads: [:cy] })
  state.residents.put("bo", Resident { name: "bo", reads: [:en] })
  state
}

// Returns the name of the rule that `user_id` would break by making this edit.
fn broken_rule(user_id: Str, make_edit: fn(edit State)) -> Text? {
  before = forum()
  var after = copy before, tx = saved_state.fake_tx(user_id, Moment.epoch())
  make_edit(edit after)
  saved_state.run_rules(before, after, edit tx)
  tx.broken_rule.map(broken => "{broken.text()}")
}

test "only a resident can state their own languages" {
  bilingual = Resident { name: "ann", reads: [:cy, :en] }
  expect broken_rule("ann", state => state.residents.put("ann", bilingual)) is none
  expect broken_rule("bo", state => state.residents.put("ann", bilingual))
    == "only a resident can state their own languages"
}
