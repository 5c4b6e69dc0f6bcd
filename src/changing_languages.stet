// Changing which languages one reads. Dropping a language is taken to mean that the resident never
// could read it, so what they were shown in it stops counting.
import error
import json { Json }
import settings
import server/http { Request, Response, SignedIn }
import server/saved_state { Tx }
import server/verbs { Verbs }
import ./languages { Language, Languages }
import ./recounting { is_no_worse_off }
import ./state { database, Resident, State }

pub fn add_routes(edit router: http.Router<Text>) {
  router.write("PUT /me/languages", set_languages)
}

// Other writers wait for a change, so a long history is corrected this many views at a time.
pub data Batch { views: Int } where views > 0

// Marks up to `limit` of a resident's showings in this language as ones that they couldn't read.
fn discount_showings(edit state: State, resident_id: Str, language: Language, limit: Int) {
  // Dropping a language never counts against a post: its votes stand, and it gains no readers.
  claim every id: Text { is_no_worse_off(old state, state, id) }

  counted = state.views.all_with_key(it => it.readable, (resident_id, language.name))
  for (_, post_id) in counted.limit(limit).keys() {
    invariant every id: Text { is_no_worse_off(old state, state, id) }

    state.edit_view(resident_id, post_id, view => view.with_showing(language, :unreadable))
  }
}

// Returns a language that's being dropped, if it has too many showings for one change.
fn backlog(state: State, resident_id: Str, reads: Languages, batch: Batch) -> Language? {
  Language.all.first_where(language => {
    not reads.has(language) and state.readable_showings(resident_id, language) > batch.views
  })
}

fn save_languages(edit state: State, tx: Tx, reads: Languages) {
  for language in Language.all {
    if reads.has(language) { continue }
    remaining = state.readable_showings(tx.user_id, language)
    discount_showings(edit state, tx.user_id, language, remaining)
  }

  member = tx.members.get(tx.user_id) else panic("the store has just checked the caller")
  state.residents.put(tx.user_id, Resident { name: member.name, reads })
}

// Saves the languages and answers the request, or returns none if there's a backlog to clear first.
// A repeat is answered from its key here, whatever the backlog.
fn try_to_save(
  caller: SignedIn<Text>,
  request: Request,
  reads: Languages,
  batch: Batch,
) -> Response? {
  // The store only lets a request write again once it has rolled back and been refused. That
  // refusal never leaves this function.
  database.write(request, caller, (state, tx) => {
    if backlog(state, tx.user_id, reads, batch) is not none {
      tx.rollback()
      fail error.conflict(code: "backlog")
    }

    save_languages(edit state, tx, reads)
    http.empty(204)
  }) catch refusal {
    if refusal.code == "backlog" { return none }
    fail refusal
  }
}

fn discount_one_batch(caller: SignedIn<Text>, reads: Languages, batch: Batch) {
  database.change(caller, (state, tx) => {
    if backlog(state, tx.user_id, reads, batch) is some(language) {
      discount_showings(edit state, tx.user_id, language, batch.views)
    }
  })
}

data Stated is Json { reads: Languages }

// Only a write can tell whether the request's key has been used, so it's tried before every batch.
// If the server stops partway, the resident still has their old languages and the key is still
// unused, so sending the request again finishes the job.
fn set_languages(caller: SignedIn<Text>, request: Request, stated: Stated) -> Response {
  batch = settings.Given<Batch>.get()
  loop {
    if try_to_save(caller, request, stated.reads, batch) is some(response) { return response }
    discount_one_batch(caller, stated.reads, batch)
  }
}
