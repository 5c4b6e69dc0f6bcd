// The conditions of the rules in `State.rules` on what's kept for each resident.
part of state

inline fn languages_are_own(before: State, after: State, tx: Tx) -> Bool {
  after.residents.all_changes(before.residents, (id, _, _) => id == tx.user_id)
}

// A number that was used twice would hide posts from the later visit.
inline fn visits_count_up(before: State, after: State, tx: Tx) -> Bool {
  after.last_visits.all_changes(before.last_visits, (id, was, next) => {
    id == tx.user_id and (next else 0) > (was else 0)
  })
}

inline fn answers_are_own(before: State, after: State, tx: Tx) -> Bool {
  after.answers.all_changes(before.answers, ((resident_id, _), was, next) => {
    resident_id == tx.user_id or (next is none and was is some(kept) and kept.expires <= tx.now)
  })
}
