// The stored data, and the rules that every change has to follow. Rows are kept in memory,
// apart from `answers`, and each change is synced to a log on disk before its response is sent.
part rules/posts, rules/residents, rules/translations, rules/views

import error
import server/saved_state { Tx }
import server/store
import ./languages { Language, Languages }
import ./ranking { Count, Counts }
import ./roles
import ./texts { is_blank, PostText, TranslationText }
import ./views { View }
import ./waiting

pub data Resident { name: Text, reads: Languages }

pub data ResidentIndexes { cannot_read: store.Index<Text> }

pub ResidentIndexes is store.Indexes<Text, Resident> {
  fn add_keys(edit self, _id: Text, resident: Resident) {
    if not resident.reads.has(:cy) { @cannot_read.add(Language.cy.name) }
    if not resident.reads.has(:en) { @cannot_read.add(Language.en.name) }
  }
}

pub data Translation { translator: Text, text: TranslationText }

// How many replies lead down to a post. The limit bounds what a translator is sent with one.
pub type Depth = Int where 0 <= it <= 100

// A post's text is kept apart from this row, which is saved again whenever its counts change.
pub data Post {
  author: Text,
  language: Language,  // of the original
  posted: Moment,
  parent: Text? = none,  // the post that it answers, unless it starts a thread
  depth: Depth = 0,
  is_translated: Bool = false,
  counts: Counts = Counts {},  // for both versions together
}

pub fn Post.has_version(self, language: Language) -> Bool {
  language == @language or @is_translated
}

// A post is ranked among the other replies to its parent, or else under this in place of an id.
pub const front_page = ""

pub data PostIndexes {
  author: store.Index<Text>,
  rank: store.Index<(Text, Int, Text)>,  // by parent, sort key and id
  untranslated: store.Index<(Text, Int, Moment, Text)>,  // by language, approval, time and id
  unheard: store.Index<(Text, Int)>,  // by parent and the second that it was posted in
}

pub PostIndexes is store.Indexes<Text, Post> {
  fn add_keys(edit self, id: Text, post: Post) {
    @author.add(post.author)
    @rank.add((post.parent else front_page, ranking.sort_key(post.counts, post.posted), id))
    if not post.is_translated {
      @untranslated.add((post.language.name, post.counts.approval(), post.posted, id))
    }

    if not waiting.is_heard(post.counts) {
      @unheard.add((post.parent else front_page, post.posted.seconds()))
    }
  }
}

pub data ViewIndexes { readable: store.Index<(Text, Text)> }  // by member id and language

pub ViewIndexes is store.Indexes<(Text, Text), View> {
  fn add_keys(edit self, key: (Text, Text), view: View) {
    if view.cy is :readable { @readable.add((key.0, Language.cy.name)) }
    if view.en is :readable { @readable.add((key.0, Language.en.name)) }
  }
}

// What a /show route answered, as JSON.
pub data Answer { body: Text, expires: Moment }

pub data AnswerIndexes { expires: store.Due }

pub AnswerIndexes is store.Indexes<(Text, Text), Answer> {
  fn add_keys(edit self, _id: (Text, Text), answer: Answer) { @expires.add(answer.expires) }
}

pub type State {
  // by member id
  pub residents: store.Table<Text, Resident, store.InMemory, ResidentIndexes> = store.Table(),
  pub posts: store.Table<Text, Post, store.InMemory, PostIndexes> = store.Table(),
  pub originals: store.Table<Text, PostText> = store.Table(),        // by post id
  pub translations: store.Table<Text, Translation> = store.Table(),  // by post id
  // by member id and post id
  pub views: store.Table<(Text, Text), View, store.InMemory, ViewIndexes> = store.Table(),
  pub last_visits: store.Table<Text, u32> = store.Table(),  // by member id
  // by member id and the hash of an idempotency key
  pub answers: store.Table<(Text, Text), Answer, store.OnDisk, AnswerIndexes> = store.Table(),
}

pub State is store.Tables

pub const database = saved_state.Database<State>.new()

pub State is saved_state.Stored {
  keeps_members = true

  // This runs after every change, whichever route made it. If a rule is broken, nothing is saved.
  // Each rule's condition is a function in rules/. Those with a `proved require` are also proved
  // for every route, which needs that line to be here, and the condition to be `inline`.
  fn rules(before: State, after: State, edit tx: Tx) {
    // A new table won't compile until it's listed here.
    State {
      residents: _,
      posts: _,
      originals: _,
      translations: _,
      views: _,
      last_visits: _,
      answers: _,
    } = after

    // Posts and their texts (rules/posts.stet).
    kept_posts_are_fixed =
      tx.keeps_rule("a post keeps its true author and age", posts_are_fixed(before, after, tx))
    proved require kept_posts_are_fixed

    kept_replies_follow_parents = tx.keeps_rule(
      "a reply is one step below a post that was already there",
      replies_follow_parents(before, after),
    )
    proved require kept_replies_follow_parents

    kept_words_are_fixed =
      tx.keeps_rule("an author's words never change", words_are_fixed(before, after))
    proved require kept_words_are_fixed

    tx.guard_rule("no new text is blank", texts_have_words(before, after))

    // Translations, withdrawals and corrections (rules/translations.stet).
    tx.guard_rule(
      "only a translator translates, under their own name, or withdraws a translation",
      translated_by_translator(before, after, tx),
    )

    kept_translations_are_marked = tx.keeps_rule(
      "a post is marked as translated when it has a translation",
      translations_are_marked(before, after),
    )
    proved require kept_translations_are_marked

    tx.guard_rule(
      "a withdrawal leaves no showing of its translation",
      withdrawn_showings_go(before, after),
    )

    kept_corrected_in_time =
      tx.keeps_rule("a translated post keeps its language", corrected_in_time(before, after))
    proved require kept_corrected_in_time

    tx.guard_rule(
      "only a translator corrects a post's language",
      corrected_by_translator(before, after, tx),
    )

    tx.guard_rule(
      "a correction leaves no showing in the wrong language",
      corrected_showings_move(before, after),
    )

    // Views and counts (rules/views.stet).
    kept_views_are_own = tx.keeps_rule(
      "a resident has one view of a post, which only they, a correction or a withdrawal can change",
      views_are_own(before, after, tx),
    )
    proved require kept_views_are_own

    kept_readers_add_up =
      tx.keeps_rule("a post's readers are counted from its views", readers_add_up(before, after))
    proved require kept_readers_add_up

    kept_votes_add_up =
      tx.keeps_rule("a post's votes are counted from its views", votes_add_up(before, after))
    proved require kept_votes_add_up

    kept_authors_are_marked = tx.keeps_rule(
      "a view is left out of the counts just when it's the author's",
      authors_are_marked(before, after),
    )
    proved require kept_authors_are_marked

    kept_only_readers_vote =
      tx.keeps_rule("only a post's reader can vote for it", only_readers_vote(before, after))
    proved require kept_only_readers_vote

    kept_only_readable_counts = tx.keeps_rule(
      "a showing only counts in a language that the resident reads",
      only_readable_counts(before, after),
    )
    proved require kept_only_readable_counts

    tx.guard_rule(
      "no showing still counts in a language that was dropped",
      none_left_counting(before, after),
    )

    // What's kept for each resident (rules/residents.stet).
    kept_languages_are_own = tx.keeps_rule(
      "only a resident can state their own languages",
      languages_are_own(before, after, tx),
    )
    proved require kept_languages_are_own

    kept_visits_count_up =
      tx.keeps_rule("a resident's own visits count up", visits_count_up(before, after, tx))
    proved require kept_visits_count_up

    tx.guard_rule(
      "only a resident's own request changes an answer that's kept for them",
      answers_are_own(before, after, tx),
    )

    // A request may break this rule, and gets 409 with its message.
    tx.guard_rule(
      "a resident has at most 10,000 posts",
      after.posts.count_by(it => it.author, tx.user_id) <= 10_000,
      message: "You have written too many posts.",
    )
  }
}

pub fn State.resident(self, id: Str) -> Resident {
  @residents.get(id) else fail error.conflict("State your languages first.", code: "no_languages")
}

pub fn State.can_read(self, resident_id: Str, language: Language) -> Bool {
  claim result == (@residents.row(resident_id) is some(stated) and stated.reads.has(language))

  @residents.get(resident_id) is some(resident) and resident.reads.has(language)
}

pub fn State.is_bilingual(self, resident_id: Str) -> Bool {
  @can_read(resident_id, :cy) and @can_read(resident_id, :en)
}

// The number of residents who don't read this language.
pub fn State.locked_out(self, language: Language) -> Count {
  @residents.count_by(it => it.cannot_read, language.name)
}

pub fn State.readable_showings(self, resident_id: Str, language: Language) -> Int {
  @views.count_by(it => it.readable, (resident_id, language.name))
}

pub fn State.name_of(self, writer_id: Str) -> Text {
  @residents.get(writer_id)?.name else panic("only residents write, and none is removed")
}

pub fn State.post(self, id: Str) -> Post { error.found(@posts.get(id)) }

pub fn State.is_author(self, resident_id: Str, post_id: Str) -> Bool {
  claim result == (@posts.row(post_id) is some(stored) and stored.author == resident_id)

  @posts.get(post_id) is some(post) and post.author == resident_id
}

// `translator` is a name, and is none for an original.
pub data Version { text: Text, translator: Text? }

pub fn State.version(self, post_id: Str, language: Language) -> Version {
  if language == @post(post_id).language {
    text = @originals.get(post_id) else panic("a post is saved along with its text")
    return Version { text, translator: none }
  }

  translation = @translations.get(post_id) else panic("callers ask for a version that exists")
  Version { text: translation.text, translator: @name_of(translation.translator) }
}

pub fn State.view(self, resident_id: Str, post_id: Str) -> View {
  is_own = @is_author(resident_id, post_id)
  view = @views.get((resident_id, post_id)) else View { post: post_id, is_own }
  if view.post != post_id { panic("a view is kept under its own post") }
  if view.is_own != is_own { panic("authors' views are marked before the server starts") }
  view
}

// Changes a resident's view of a post, and moves the post's counts to match.
pub fn State.edit_view(edit self, resident_id: Str, post_id: Str, changed: fn(View) -> View) {
  post = @post(post_id)
  was = @view(resident_id, post_id)
  next = changed(was)
  if next != was { @replace_view(resident_id, post, was, next) }
}

// `post` and `was` have to be as they're stored.
pub fn State.replace_view(edit self, resident_id: Str, post: Post, was: View, next: View) {
  @views.put((resident_id, was.post), next)
  counts = Counts {
    readers: post.counts.readers - was.readers() + next.readers(),
    votes: post.counts.votes - was.votes() + next.votes(),
  }

  if counts != post.counts { @posts.put(was.post, Post { ..post, counts }) }
}
