// The stored data, and the rules that every change has to follow. Rows are kept in memory,
// apart from `answers`, and each change is synced to a log on disk before its response is sent.
import error
import unicode
import server/saved_state { Tx }
import server/store
import ./languages { Language, Languages }
import ./ranking { Count, Counts }
import ./roles
import ./views { View }
import ./waiting

pub data Resident { name: Text, reads: Languages }

pub data ResidentIndexes { cannot_read: store.Index<Text> }

pub ResidentIndexes is store.Indexes<Text, Resident> {
  fn add_keys(edit self, _id: Text, resident: Resident) {
    if not resident.reads.has(:cy) { @cannot_read.add(Language.cy.name) }
    if not resident.reads.has(:en) { @cannot_read.add(Language.en.name) }
  }
}

pub type PostText = Text
  where not unicode.trim(it).is_empty() and it.char_count() <= 4_000,
    "must be 1 to 4,000 characters"

// A translation may need more words than its original.
pub type TranslationText = Text
  where not unicode.trim(it).is_empty() and it.char_count() <= 8_000,
    "must be 1 to 8,000 characters"

// Older posts and translations may be blank, so their types allow it, and a rule refuses new ones.
pub fn is_blank(text: Str) -> Bool {
  text.chars.all(c => {
    c.is_space() or unicode.category(c) is :control or unicode.is_default_ignorable(c)
  })
}

pub data Translation { translator: Text, text: TranslationText }

// How many replies lead down to a post. The limit bounds what a translator is sent with one.
pub type Depth = Int where 0 <= it <= 100

// A post's text is kept apart from this row, which is saved again whenever its counts change.
pub data Post {
  author: Text,
  language: Language,  // of the original
  posted: Moment,
  parent: Text? = none,  // the post that it answers, unless it starts a thread
  depth: Depth = 0,
  is_translated: Bool = false,
  counts: Counts = Counts {},  // for both versions together
}

pub fn Post.has_version(self, language: Language) -> Bool {
  language == @language or @is_translated
}

// A post is ranked among the other replies to its parent, or else under this in place of an id.
pub const front_page = ""

pub data PostIndexes {
  author: store.Index<Text>,
  rank: store.Index<(Text, Int, Text)>,  // by parent, sort key and id
  untranslated: store.Index<(Text, Int, Moment, Text)>,  // by language, approval, time and id
  unheard: store.Index<(Text, Int)>,  // by parent and the second that it was posted in
}

pub PostIndexes is store.Indexes<Text, Post> {
  fn add_keys(edit self, id: Text, post: Post) {
    @author.add(post.author)
    @rank.add((post.parent else front_page, ranking.sort_key(post.counts, post.posted), id))
    if not post.is_translated {
      @untranslated.add((post.language.name, post.counts.approval(), post.posted, id))
    }

    if not waiting.is_heard(post.counts) {
      @unheard.add((post.parent else front_page, post.posted.seconds()))
    }
  }
}

pub data ViewIndexes { readable: store.Index<(Text, Text)> }  // by member id and language

pub ViewIndexes is store.Indexes<(Text, Text), View> {
  fn add_keys(edit self, key: (Text, Text), view: View) {
    if view.cy is :readable { @readable.add((key.0, Language.cy.name)) }
    if view.en is :readable { @readable.add((key.0, Language.en.name)) }
  }
}

// What a /show route answered, as JSON.
pub data Answer { body: Text, expires: Moment }

pub data AnswerIndexes { expires: store.Due }

pub AnswerIndexes is store.Indexes<(Text, Text), Answer> {
  fn add_keys(edit self, _id: (Text, Text), answer: Answer) { @expires.add(answer.expires) }
}

pub type State {
  // by member id
  pub residents: store.Table<Text, Resident, store.InMemory, ResidentIndexes> = store.Table(),
  pub posts: store.Table<Text, Post, store.InMemory, PostIndexes> = store.Table(),
  pub originals: store.Table<Text, PostText> = store.Table(),        // by post id
  pub translations: store.Table<Text, Translation> = store.Table(),  // by post id
  // by member id and post id
  pub views: store.Table<(Text, Text), View, store.InMemory, ViewIndexes> = store.Table(),
  pub last_visits: store.Table<Text, u32> = store.Table(),  // by member id
  // by member id and the hash of an idempotency key
  pub answers: store.Table<(Text, Text), Answer, store.OnDisk, AnswerIndexes> = store.Table(),
}

pub State is store.Tables

pub const database = saved_state.Database<State>.new()

pub State is saved_state.Stored {
  keeps_members = true

  // This runs after every change, whichever route made it. If a rule is broken, nothing is saved.
  // Those with a `proved require` are also proved for every route.
  fn rules(before: State, after: State, edit tx: Tx) {
    // A new table won't compile until it's listed here.
    State { residents, posts, originals, translations, views, last_visits, answers } = after

    own_languages = residents.all_changes(before.residents, (id, _, _) => id == tx.user_id)
    kept_own_languages =
      tx.keeps_rule("only a resident can state their own languages", own_languages)
    proved require kept_own_languages

    posts_are_fixed = posts.all_changes(before.posts, (_, was, next) => match (was, next) {
      (none, some(post)) => post.author == tx.user_id and post.posted == tx.now
      (some(earlier), some(post)) => post == Post {
        ..earlier,
        language: post.language,
        counts: post.counts,
        is_translated: post.is_translated,
      }
      (_, none) => false
    })

    kept_posts_are_fixed = tx.keeps_rule("a post keeps its true author and age", posts_are_fixed)
    proved require kept_posts_are_fixed

    corrected_in_time = posts.all_changes(before.posts, (id, was, next) => {
      corrected_language(before, after, id) is none
        or (was?.is_translated == false and next?.is_translated == false)
    })

    kept_corrected_in_time =
      tx.keeps_rule("a translated post keeps its language", corrected_in_time)
    proved require kept_corrected_in_time

    corrected_by_translator = posts.all_changes(before.posts, (id, _, _) => {
      corrected_language(before, after, id) is none
        or (tx.role >= roles.translator and before.is_bilingual(tx.user_id))
    })

    tx.guard_rule("only a translator corrects a post's language", corrected_by_translator)

    showings_move_too = posts.all_changes(before.posts, (id, _, _) => {
      language = corrected_language(before, after, id) else return true
      after.has_no_showings(id, language.other())
    })

    tx.guard_rule("a correction leaves no showing in the wrong language", showings_move_too)

    follows_parent = posts.all_changes(before.posts, (_, was, next) => match (was, next) {
      (none, some(post)) => match post.parent {
        some(parent) => before.posts.get(parent)?.depth == post.depth - 1
        none => post.depth == 0
      }
      _ => true
    })

    kept_follows_parent =
      tx.keeps_rule("a reply is one step below a post that was already there", follows_parent)
    proved require kept_follows_parent

    words_are_fixed = originals.all_old_rows(before.originals, _ => false)
    kept_words_are_fixed = tx.keeps_rule("an author's words never change", words_are_fixed)
    proved require kept_words_are_fixed

    has_words = originals.all_changes(before.originals, (_, _, next) => {
      not (next is some(text) and is_blank(text))
    })
      and translations.all_changes(before.translations, (_, _, next) => {
        not (next is some(translation) and is_blank(translation.text))
      })

    tx.guard_rule("no new text is blank", has_words)

    by_translator = translations.all_changes(before.translations, (_, _, next) => {
      tx.role >= roles.translator and (next is none or next?.translator == tx.user_id)
    })

    tx.guard_rule("only a translator translates, under their own name", by_translator)

    marks_are_true = posts.all_changes(before.posts, (id, was, next) => {
      (was?.is_translated else false) == next?.is_translated
        or next?.is_translated == translations.has(id)
    })
      and translations.all_changes(
        before.translations,
        (id, _, next) => posts.get(id)?.is_translated == (next is not none),
      )
    kept_marks_are_true =
      tx.keeps_rule("a post is marked as translated when it has a translation", marks_are_true)
    proved require kept_marks_are_true

    showings_go_too = posts.all_changes(before.posts, (id, _, _) => {
      after.has_no_showings(id, withdrawn_language(before, after, id) else return true)
    })

    tx.guard_rule("a withdrawal leaves no showing of its translation", showings_go_too)

    // The rules on views make a post's counts the numbers of different residents who read it, and
    // who voted for it.
    own_views = views.all_changes(before.views, ((resident_id, post_id), was, next) => {
      next?.post == post_id
        and (resident_id == tx.user_id
          or (corrected_language(before, after, post_id) is some(language)
            and was is some(earlier)
            and next == earlier.corrected_to(language, after.can_read(resident_id, language)))
          or (withdrawn_language(before, after, post_id) is some(withdrawn)
            and was is some(shown)
            and next == shown.with_showing(withdrawn, :unseen)))
    })

    kept_own_views = tx.keeps_rule(
      "a resident has one view of a post, which only they, a correction or a withdrawal can change",
      own_views,
    )
    proved require kept_own_views

    readers_add_up = views.totals_match(
      before.views,
      key: view => view.post,
      amount: view => view.readers(),
      totals: posts,
      totals_before: before.posts,
      total: post => post.counts.readers,
    )
    kept_readers_add_up =
      tx.keeps_rule("a post's readers are counted from its views", readers_add_up)
    proved require kept_readers_add_up

    votes_add_up = views.totals_match(
      before.views,
      key: view => view.post,
      amount: view => view.votes(),
      totals: posts,
      totals_before: before.posts,
      total: post => post.counts.votes,
    )
    kept_votes_add_up = tx.keeps_rule("a post's votes are counted from its views", votes_add_up)
    proved require kept_votes_add_up

    authors_are_marked = views.all_changes(before.views, ((resident_id, post_id), _, next) => {
      next?.is_own == after.is_author(resident_id, post_id)
    })

    kept_authors_are_marked = tx.keeps_rule(
      "a view is left out of the counts just when it's the author's",
      authors_are_marked,
    )
    proved require kept_authors_are_marked

    only_readers_vote = views.all_changes(before.views, (_, was, next) => {
      next?.has_voted != true or (was is some(earlier) and earlier.is_reader())
    })

    kept_only_readers_vote =
      tx.keeps_rule("only a post's reader can vote for it", only_readers_vote)
    proved require kept_only_readers_vote

    // This one is about showings that start to count, and the next about those that already do.
    only_readable = views.all_changes(before.views, ((resident_id, _), was, next) => {
      (next?.cy != :readable or was?.cy == :readable or after.can_read(resident_id, :cy))
        and (next?.en != :readable or was?.en == :readable or after.can_read(resident_id, :en))
    })

    kept_only_readable =
      tx.keeps_rule("a showing only counts in a language that the resident reads", only_readable)
    proved require kept_only_readable

    none_left_counting = residents.all_changes(before.residents, (id, _, _) => {
      (after.can_read(id, :cy) or after.readable_showings(id, :cy) == 0)
        and (after.can_read(id, :en) or after.readable_showings(id, :en) == 0)
    })

    tx.guard_rule("no showing still counts in a language that was dropped", none_left_counting)

    // A number that was used twice would hide posts from the later visit.
    visits_count_up = last_visits.all_changes(before.last_visits, (id, was, next) => {
      id == tx.user_id and (next else 0) > (was else 0)
    })

    kept_visits_count_up = tx.keeps_rule("a resident's own visits count up", visits_count_up)
    proved require kept_visits_count_up

    own_answers = answers.all_changes(before.answers, ((resident_id, _), was, next) => {
      resident_id == tx.user_id or (next is none and was is some(kept) and kept.expires <= tx.now)
    })

    tx.guard_rule(
      "only a resident's own request changes an answer that's kept for them",
      own_answers,
    )

    // A request may break this rule, and gets 409 with its message.
    tx.guard_rule(
      "a resident has at most 10,000 posts",
      posts.count_by(it => it.author, tx.user_id) <= 10_000,
      message: "You have written too many posts.",
    )
  }
}

// Returns a post's new language, if this change has given it one.
fn corrected_language(before: State, after: State, post_id: Str) -> Language? {
  (was, next) = (try before.posts.get(post_id), try after.posts.get(post_id))
  if next.language != was.language { next.language } else { none }
}

// Returns the language of a post's translation, if this change has withdrawn it.
fn withdrawn_language(before: State, after: State, post_id: Str) -> Language? {
  (was, next) = (try before.posts.get(post_id), try after.posts.get(post_id))
  if was.is_translated and not next.is_translated { was.language.other() } else { none }
}

fn State.has_no_showings(self, post_id: Str, language: Language) -> Bool {
  @residents.all().keys().all(resident_id => {
    (@views.get((resident_id, post_id))?.showing(language) else :unseen) is :unseen
  })
}

pub fn State.resident(self, id: Str) -> Resident {
  @residents.get(id) else fail error.conflict("State your languages first.", code: "no_languages")
}

pub fn State.can_read(self, resident_id: Str, language: Language) -> Bool {
  claim result == (@residents.row(resident_id) is some(stated) and stated.reads.has(language))

  @residents.get(resident_id) is some(resident) and resident.reads.has(language)
}

pub fn State.is_bilingual(self, resident_id: Str) -> Bool {
  @can_read(resident_id, :cy) and @can_read(resident_id, :en)
}

// The number of residents who don't read this language.
pub fn State.locked_out(self, language: Language) -> Count {
  @residents.count_by(it => it.cannot_read, language.name)
}

pub fn State.readable_showings(self, resident_id: Str, language: Language) -> Int {
  @views.count_by(it => it.readable, (resident_id, language.name))
}

pub fn State.name_of(self, writer_id: Str) -> Text {
  @residents.get(writer_id)?.name else panic("only residents write, and none is removed")
}

pub fn State.post(self, id: Str) -> Post { error.found(@posts.get(id)) }

pub fn State.is_author(self, resident_id: Str, post_id: Str) -> Bool {
  claim result == (@posts.row(post_id) is some(stored) and stored.author == resident_id)

  @posts.get(post_id) is some(post) and post.author == resident_id
}

// `translator` is a name, and is none for an original.
pub data Version { text: Text, translator: Text? }

pub fn State.version(self, post_id: Str, language: Language) -> Version {
  if language == @post(post_id).language {
    text = @originals.get(post_id) else panic("a post is saved along with its text")
    return Version { text, translator: none }
  }

  translation = @translations.get(post_id) else panic("callers ask for a version that exists")
  Version { text: translation.text, translator: @name_of(translation.translator) }
}

pub fn State.view(self, resident_id: Str, post_id: Str) -> View {
  is_own = @is_author(resident_id, post_id)
  view = @views.get((resident_id, post_id)) else View { post: post_id, is_own }
  if view.post != post_id { panic("a view is kept under its own post") }
  if view.is_own != is_own { panic("authors' views are marked before the server starts") }
  view
}

// Changes a resident's view of a post, and moves the post's counts to match.
pub fn State.edit_view(edit self, resident_id: Str, post_id: Str, changed: fn(View) -> View) {
  post = @post(post_id)
  was = @view(resident_id, post_id)
  next = changed(was)
  if next != was { @replace_view(resident_id, post, was, next) }
}

// `post` and `was` have to be as they're stored.
pub fn State.replace_view(edit self, resident_id: Str, post: Post, was: View, next: View) {
  @views.put((resident_id, was.post), next)
  counts = Counts {
    readers: post.counts.readers - was.readers() + next.readers(),
    votes: post.counts.votes - was.votes() + next.votes(),
  }

  if counts != post.counts { @posts.put(was.post, Post { ..post, counts }) }
}
