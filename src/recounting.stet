// Changing showings after the fact, as when a post's language is corrected, a translation is
// withdrawn or a resident drops a language. None of those may ever count against a post.
import ./languages { Language }
import ./state { State }
import ./views { View }

// Whether the post has kept its votes, and has gained no reader.
pub spec fn is_no_worse_off(before: State, after: State, id: Str) -> Bool {
  was = before.posts.row(id) else return true
  after.posts.row(id) is some(post)
    and post.counts.votes == was.counts.votes
    and post.counts.readers <= was.counts.readers
}

// Whether the resident lowers the post's approval.
pub spec fn counts_against(state: State, resident_id: Str, post_id: Str) -> Bool {
  state.views.row((resident_id, post_id)) is some(view) and view.readers() > view.votes()
}

// What a translator has done to a post. A withdrawal has the language of the translation.
pub type Amendment = corrected_to(Language) | withdrawn(Language)

fn amended(state: State, resident_id: Str, view: View, amendment: Amendment) -> View {
  match amendment {
    :corrected_to(language) => view.corrected_to(language, state.can_read(resident_id, language))
    :withdrawn(language) => view.with_showing(language, :unseen)
  }
}

// Whether the resident's view, if they have one, has been amended just once.
spec fn is_amended(
  before: State,
  after: State,
  resident_id: Str,
  post_id: Str,
  amendment: Amendment,
) -> Bool {
  after.views.row((resident_id, post_id)) == match before.views.row((resident_id, post_id)) {
    some(was) => some(amended(before, resident_id, was, amendment))
    none => none
  }
}

// Brings every resident's view of the post into line. That's rare, so it looks up each resident. An
// index of views by post would cost memory and time at every showing.
pub fn amend_views(edit state: State, post_id: Str, amendment: Amendment) {
  claim every id: Text { is_no_worse_off(old state, state, id) }
  claim if succeeds {
    every id: Text {
      if state.residents.row(id) is not none {
        is_amended(old state, state, id, post_id, amendment)
      }
    }
  }

  residents = state.residents.all().keys()
  for done, resident_id in residents {
    invariant every id: Text { is_no_worse_off(old state, state, id) }
    invariant every i in 0..done {
      is_amended(old state, state, residents[i], post_id, amendment)
    }

    invariant every key: (Text, Text) {
      state.views.row(key) == (old state).views.row(key)
        or (key.1 == post_id and any i in 0..done { residents[i] == key.0 })
    }

    invariant state.posts.row(post_id)?.language == (old state).posts.row(post_id)?.language
    invariant state.posts.row(post_id)?.is_translated
      == (old state).posts.row(post_id)?.is_translated

    if not state.views.has((resident_id, post_id)) { continue }
    was = state.view(resident_id, post_id)
    next = amended(state, resident_id, was, amendment)
    if next != was {
      state.replace_view(resident_id, state.post(post_id), was, next)
    }
  }
}
