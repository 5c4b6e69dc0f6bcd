// The stored data, and the rules that every change has to follow. Rows are kept in memory, and
// each change is synced to a log on disk before its response is sent.
import error
import server/saved_state { Tx }
import server/store
import ./languages { Languages }

pub data Resident { name: Text, reads: Languages }

pub type State {
  pub residents: store.Table<Text, Resident> = store.Table(),  // by member id
}

pub State is store.Tables

pub const database = saved_state.Database<State>.new()

pub State is saved_state.Stored {
  keeps_members = true

  // This runs after every change, whichever route made it. If a rule is broken, nothing is saved.
  fn rules(before: State, after: State, edit tx: Tx) {
    // A new table won't compile until it's listed here.
    State { residents } = after

    own_languages = residents.all_changes(before.residents, (id, _, _) => id == tx.user_id)
    tx.guard_rule("only a resident can state their own languages", own_languages)
  }
}

pub fn State.resident(self, id: Str) -> Resident {
  @residents.get(id) else fail error.conflict("State your languages first.", code: "no_languages")
}
