// The front page, and the replies to a post. Each has the same order for everyone.
import error
import json { Json }
import server/http { Request, Response, SignedIn }
import server/saved_state { Tx }
import server/verbs { Verbs }
import ./languages { Language }
import ./showing { ShownPost }
import ./state { database, front_page, State }
import ./views { View }
import ./visits { PageOfVisit }

pub fn add_routes(edit router: http.Router<Text>) {
  router.write("POST /show/front-page", show_front_page)
  router.write("POST /show/posts/:id/replies", show_replies)
}

type PageSize = Int where 1 <= it <= 100
data Wanted is http.Query { from: Text? = none, limit: PageSize = 20, language: Language? = none }

data Listing { posts: List<ShownPost>, next: Text? }
Listing is Json { writes_null = true }

// `position` is the store's own cursor.
data Cursor { place: PageOfVisit, position: Text }

// A cursor that's sent out has the page that was just shown. This returns the one after it.
fn Cursor.after(text: Str) -> Cursor? {
  [visit, page, ..] = text.split('.').list() else return none
  place = PageOfVisit {
    visit: try u32.of(try visit.to_int()),
    page: try (try u32.of(try page.to_int())).checked_add(1),
  }

  Cursor { place, position: try text.strip_prefix("{visit}.{page}.") }
}

fn Cursor.text(self) -> Text { "{@place.visit}.{@place.page}.{@position}" }

// Goes on with the visit that `from` is part of, or begins a new one.
fn cursor_for(edit state: State, resident_id: Str, from: Text?) -> Cursor {
  last_visit = state.last_visits.get(resident_id) else 0
  if from is some(text) {
    if Cursor.after(text) is some(cursor) and 1 <= cursor.place.visit <= last_visit {
      return cursor
    }

    fail error.bad_request("`from` must be a page's `next`.")
  }

  state.last_visits.put(resident_id, last_visit + 1)
  Cursor { place: PageOfVisit { visit: last_visit + 1, page: 0 }, position: "" }
}

fn show_page(edit state: State, tx: Tx, parent: Str, wanted: Wanted) -> Listing {
  _ = state.resident(tx.user_id)
  Cursor { place, position } = cursor_for(edit state, tx.user_id, wanted.from)
  ranked = state.posts.all_by(it => it.rank).under(parent).reversed()
  page = ranked.page<Text>(position, wanted.limit, (id, _) => {
    if state.view(tx.user_id, id).listings.is_before(place) { none } else { id }
  })

  posts = showing.show(edit state, tx.user_id, page.items, wanted.language, tx.now)
  for id in page.items {
    state.edit_view(tx.user_id, id, view => View { ..view, listings: view.listings.adding(place) })
  }

  Listing { posts, next: page.next.map(next => Cursor { place, position: next }.text()) }
}

fn show_front_page(caller: SignedIn<Text>, request: Request, wanted: Wanted) -> Response {
  database.write(request, caller, (state, tx) => {
    http.json_of(200, show_page(edit state, tx, front_page, wanted))
  })
}

fn show_replies(caller: SignedIn<Text>, request: Request, id: Str, wanted: Wanted) -> Response {
  database.write(request, caller, (state, tx) => {
    _ = state.post(id)
    http.json_of(200, show_page(edit state, tx, id, wanted))
  })
}
