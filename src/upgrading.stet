// Brings older data up to date, before any request is served. An author used to count as a reader
// and a voter of their own post.
import tasks
import server/rules
import server/saved_state { Operator }
import ./state { database, State }
import ./views { View }

// Returns the posts whose author's view isn't marked as their own, by author.
fn unmarked_posts(state: State) -> Map<Text, List<Text>> {
  var by_author = Map<Text, List<Text>>()
  for row in state.posts.all() {
    (post_id, author) = (row.key(), row.value().author)
    if state.views.get((author, post_id)) is some(view) and not view.is_own {
      by_author.get_or_insert(author, []).push(post_id)
    }
  }

  by_author
}

fn leave_out_author(edit state: State, author: Str, post_id: Str) {
  // The post loses just what its author had added.
  claim if succeeds {
    (old state).posts.row(post_id) is some(before)
      and state.posts.row(post_id) is some(after)
      and (old state).views.row((author, post_id)) is some(view)
      and after.counts.readers == before.counts.readers - view.readers()
      and after.counts.votes == before.counts.votes - view.votes()
  }

  if not state.is_author(author, post_id) { panic("a post's author never changes") }
  was = state.views.get((author, post_id)) else panic("no view is removed")
  if was.post != post_id { panic("a view is kept under its own post") }
  state.replace_view(author, state.post(post_id), was, View {
    ..was,
    is_own: true,
    has_voted: false,
  })
}

// Changes that are made at the same time share a sync of the disk.
const authors_at_once = 64

// Each change is made for one author, so no rule on the data needs an exception for this. If the
// server stops partway, its next start does the rest.
pub fn leave_out_authors(operator: Operator) {
  unmarked = unmarked_posts(database.state()).entry_list()
  _ = tasks.map(unmarked, max_tasks: authors_at_once, entry => {
    database.change(rules.no_caller(), (state, tx) => {
      tx.act_for(operator, entry.key)
      tx.allow_when_full()  // A forum that has been filled still has to start.
      for post_id in entry.value { leave_out_author(edit state, tx.user_id, post_id) }
    })
  })
}
