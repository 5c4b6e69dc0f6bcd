// The stored data, and the rules that every change has to follow. Rows are kept in memory, and
// each change is synced to a log on disk before its response is sent.
import error
import unicode
import server/saved_state { Tx }
import server/store
import ./languages { Language, Languages }
import ./ranking { Counts }

pub data Resident { name: Text, reads: Languages }

pub type PostText = Text
  where not unicode.trim(it).is_empty() and it.char_count() <= 4_000,
    "must be 1 to 4,000 characters"

// A post's text is kept apart from this row, which is saved again whenever its counts change.
pub data Post {
  author: Text,
  language: Language,  // of the original
  posted: Moment,
  counts: Counts = Counts {},
}

pub data PostIndexes { author: store.Index<Text> }

pub PostIndexes is store.Indexes<Text, Post> {
  fn add_keys(edit self, _id: Text, post: Post) { @author.add(post.author) }
}

pub type State {
  pub residents: store.Table<Text, Resident> = store.Table(),  // by member id
  pub posts: store.Table<Text, Post, store.InMemory, PostIndexes> = store.Table(),
  pub originals: store.Table<Text, PostText> = store.Table(),  // by post id
}

pub State is store.Tables

pub const database = saved_state.Database<State>.new()

pub State is saved_state.Stored {
  keeps_members = true

  // This runs after every change, whichever route made it. If a rule is broken, nothing is saved.
  fn rules(before: State, after: State, edit tx: Tx) {
    // A new table won't compile until it's listed here.
    State { residents, posts, originals } = after

    own_languages = residents.all_changes(before.residents, (id, _, _) => id == tx.user_id)
    tx.guard_rule("only a resident can state their own languages", own_languages)

    posts_are_fixed = posts.all_changes(before.posts, (_, was, now) => match (was, now) {
      (none, some(post)) => post.author == tx.user_id and post.posted == tx.now
      (some(earlier), some(post)) => post == Post { ..earlier, counts: post.counts }
      (_, none) => false
    })

    tx.guard_rule("a post keeps its true author, language and age", posts_are_fixed)

    words_are_fixed = originals.all_old_rows(before.originals, _ => false)
    tx.guard_rule("an author's words never change", words_are_fixed)

    // A request may break this rule, and gets 409 with its message.
    tx.guard_rule(
      "a resident has at most 10,000 posts",
      posts.count_by(it => it.author, tx.user_id) <= 10_000,
      message: "You have written too many posts.",
    )
  }
}

pub fn State.resident(self, id: Str) -> Resident {
  @residents.get(id) else fail error.conflict("State your languages first.", code: "no_languages")
}
