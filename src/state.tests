// These tests break each rule in `State.rules` on purpose. The routes never do, so nothing else
// would notice if a rule were weakened or removed.
import ./visits { PageOfVisit }

fn post_by(author: Str) -> Post { Post { author, language: :cy, posted: Moment.epoch() } }

// Ann reads only Welsh, and Bo only English. Ann has made two visits. Cai has written the post "p",
// in Welsh.
fn forum() -> State {
  var state = State {}
  state.residents.put("ann", Resident { name: "ann", reads: [:cy] })
  state.residents.put("bo", Resident { name: "bo", reads: [:en] })
  state.residents.put("cai", Resident { name: "cai", reads: [:cy] })
  state.residents.put("tom", Resident { name: "tom", reads: [:cy, :en] })
  state.posts.put("p", post_by("cai"))
  state.originals.put("p", "Bore da")
  state.last_visits.put("ann", 2)
  state
}

fn broken_rule(user_id: Str, make_edit: fn(edit State)) -> Text? {
  broken_rule_in(forum(), user_id, make_edit)
}

// Returns the name of the rule that `user_id` would break by making this edit. Tom is a translator.
fn broken_rule_in(before: State, user_id: Str, make_edit: fn(edit State)) -> Text? {
  role = if user_id == "tom" { roles.translator } else { 0 }
  var after = copy before, tx = saved_state.fake_tx(user_id, Moment.epoch(), role)
  make_edit(edit after)
  saved_state.run_rules(before, after, edit tx)
  tx.broken_rule.map(broken => "{broken.text()}")
}

test "only a resident can state their own languages" {
  bilingual = Resident { name: "ann", reads: [:cy, :en] }
  expect broken_rule("ann", state => state.residents.put("ann", bilingual)) is none
  expect broken_rule("bo", state => state.residents.put("ann", bilingual))
    == "only a resident can state their own languages"
}

test "a post keeps its true author and age" {
  rule = "a post keeps its true author and age"
  later = Post { ..post_by("cai"), posted: Moment.epoch() + 1h }
  expect broken_rule("ann", state => state.posts.put("q", post_by("ann"))) is none
  expect broken_rule("bo", state => state.posts.put("q", post_by("ann"))) == rule
  expect broken_rule("cai", state => state.posts.put("q", later)) == rule
  expect broken_rule("cai", state => state.posts.put("p", later)) == rule
  expect broken_rule("cai", state => state.posts.remove("p")) == rule
}

test "an author's words never change" {
  expect broken_rule("cai", state => state.originals.put("p", "Nos da"))
    == "an author's words never change"
}

test "a resident has at most 10,000 posts" {
  expect broken_rule("bo", state => for i in 0..10_000 { state.posts.put("{i}", post_by("bo")) })
    is none
  expect broken_rule("bo", state => for i in 0..10_001 { state.posts.put("{i}", post_by("bo")) })
    == "You have written too many posts."
}

fn put_view(edit state: State, resident_id: Str, view: View, counts: Counts) {
  state.views.put((resident_id, "p"), view)
  state.posts.put("p", Post { ..post_by("cai"), counts })
}

test "a resident has one view of a post, which only they, a correction or a withdrawal can change" {
  rule =
    "a resident has one view of a post, which only they, a correction or a withdrawal can change"
  (view, counts) = (View { post: "p", cy: :readable }, Counts { readers: 1 })
  expect broken_rule("ann", state => put_view(edit state, "ann", view, counts)) is none
  expect broken_rule("bo", state => put_view(edit state, "ann", view, counts)) == rule
  expect broken_rule("ann", state => state.views.put(("ann", "another key"), view)) == rule
}

test "a post's readers are counted from its views" {
  (showing, readers) = each((views.Showing.readable, 0), (:readable, 2), (:unreadable, 1))
  view = View { post: "p", cy: showing }
  expect broken_rule("ann", state => put_view(edit state, "ann", view, Counts { readers }))
    == "a post's readers are counted from its views"
}

test "a showing only counts in a language that the resident reads" {
  (who, view) =
    each(("bo", View { post: "p", cy: :readable }), ("ann", View { post: "p", en: :readable }))
  expect broken_rule(who, state => put_view(edit state, who, view, Counts { readers: 1 }))
    == "a showing only counts in a language that the resident reads"
}

test "a post's votes are counted from its views" {
  view = View { post: "p", cy: :readable }
  counts = Counts { readers: 1, votes: 1 }
  expect broken_rule("ann", state => put_view(edit state, "ann", view, counts))
    == "a post's votes are counted from its views"
}

test "a view is left out of the counts just when it's the author's" {
  rule = "a view is left out of the counts just when it's the author's"
  counted = View { post: "p", cy: :readable }
  own = View { ..counted, is_own: true }
  expect broken_rule("cai", state => put_view(edit state, "cai", own, Counts {})) is none
  expect broken_rule("cai", state => put_view(edit state, "cai", counted, Counts { readers: 1 }))
    == rule
  expect broken_rule("ann", state => put_view(edit state, "ann", own, Counts {})) == rule
}

test "only a post's reader can vote for it" {
  view = View { post: "p", cy: :unreadable, has_voted: true }
  counts = Counts { readers: 1, votes: 1 }
  expect broken_rule("bo", state => put_view(edit state, "bo", view, counts))
    == "only a post's reader can vote for it"
}

test "a reply is one step below a post that was already there" {
  reply = Post { ..post_by("bo"), parent: "p", depth: 1 }
  expect broken_rule("bo", state => state.posts.put("q", reply)) is none
  for bad in [
    Post { ..reply, parent: "q" },
    Post { ..reply, parent: none },
    Post { ..reply, depth: 2 },
  ] {
    expect broken_rule("bo", state => state.posts.put("q", bad))
      == "a reply is one step below a post that was already there"
  }
}

test "no showing still counts in a language that was dropped" {
  var before = forum(), tx = saved_state.fake_tx("ann", Moment.epoch())
  put_view(edit before, "ann", View { post: "p", cy: :readable }, Counts { readers: 1 })
  var after = copy before
  after.residents.put("ann", Resident { name: "ann", reads: [:en] })
  saved_state.run_rules(before, after, edit tx)
  expect tx.broken_rule?.text() == "no showing still counts in a language that was dropped"
}

fn put_translation(edit state: State, translator: Str) {
  state.translations.put("p", Translation { translator, text: "Good morning" })
}

fn mark_translated(edit state: State) {
  state.posts.put("p", Post { ..post_by("cai"), is_translated: true })
}

fn translate(edit state: State, translator: Str) {
  put_translation(edit state, translator)
  mark_translated(edit state)
}

test "only a translator translates, under their own name" {
  rule = "only a translator translates, under their own name, or withdraws a translation"
  expect broken_rule("tom", state => translate(edit state, "tom")) is none
  expect broken_rule("tom", state => translate(edit state, "bo")) == rule
  expect broken_rule("bo", state => translate(edit state, "bo")) == rule
}

test "no new text is blank" {
  rule = "no new text is blank"
  expect broken_rule("cai", state => state.originals.put("q", "\u{200b}")) == rule
  blank_translation = broken_rule("tom", state => {
    mark_translated(edit state)
    state.translations.put("p", Translation { translator: "tom", text: "\u{200b}" })
  })

  expect blank_translation == rule
}

test "a post is marked as translated when it has a translation" {
  rule = "a post is marked as translated when it has a translation"
  expect broken_rule("tom", state => put_translation(edit state, "tom")) == rule
  expect broken_rule("tom", state => mark_translated(edit state)) == rule
}

fn make_english(edit state: State) {
  _ = state.posts.update("p", post => { post.language = :en })
}

test "only a translator corrects a post's language" {
  rule = "only a translator corrects a post's language"
  expect broken_rule("tom", state => make_english(edit state)) is none

  var swapped = forum()
  swapped.residents.put("cai", Resident { name: "cai", reads: [:cy, :en] })
  swapped.residents.put("tom", Resident { name: "tom", reads: [:en] })
  for who in ["cai", "tom"] {
    expect broken_rule_in(swapped, who, state => make_english(edit state)) == rule
  }
}

test "a translated post keeps its language" {
  var translated = forum()
  translate(edit translated, "tom")
  expect broken_rule_in(translated, "tom", state => make_english(edit state))
    == "a translated post keeps its language"
}

fn read_by_ann() -> State {
  var state = forum()
  put_view(edit state, "ann", View { post: "p", cy: :readable }, Counts { readers: 1 })
  state
}

test "a correction leaves no showing in the wrong language" {
  expect broken_rule_in(read_by_ann(), "tom", state => make_english(edit state))
    == "a correction leaves no showing in the wrong language"
}

test "a correction moves the showings of its post, and does nothing else to a view" {
  rule =
    "a resident has one view of a post, which only they, a correction or a withdrawal can change"
  moved = View { post: "p", en: :unreadable }
  listings = moved.listings.adding(PageOfVisit { visit: 1, page: 0 })
  (view, is_corrected, expected) = each<(View, Bool, Str?)>(
    (moved, true, none),
    (moved, false, rule),
    (View { post: "p" }, true, rule),
    (View { ..moved, en: :readable }, true, rule),
    (View { ..moved, has_voted: true }, true, rule),
    (View { ..moved, listings }, true, rule),
  )

  broken = broken_rule_in(read_by_ann(), "tom", state => {
    put_view(edit state, "ann", view, Counts { readers: view.readers(), votes: view.votes() })
    if is_corrected { make_english(edit state) }
  })

  expect broken == expected
}

// Bo has been shown Tom's translation.
fn read_by_bo() -> State {
  var state = forum()
  translate(edit state, "tom")
  state.edit_view("bo", "p", view => View { ..view, en: :readable }) catch _ { panic("it's there") }
  state
}

fn withdraw(edit state: State, bos_view: View) {
  state.translations.remove("p")
  put_view(edit state, "bo", bos_view, Counts {
    readers: bos_view.readers(),
    votes: bos_view.votes(),
  })
}

test "only a translator withdraws a translation, and its post is then marked as untranslated" {
  expect broken_rule_in(read_by_bo(), "bo", state => withdraw(edit state, View { post: "p" }))
    == "only a translator translates, under their own name, or withdraws a translation"

  rule = "a post is marked as translated when it has a translation"
  expect broken_rule_in(read_by_bo(), "tom", state => state.translations.remove("p")) == rule
  unmarked = broken_rule_in(read_by_bo(), "tom", state => {
    put_view(edit state, "bo", View { post: "p" }, Counts {})
  })

  expect unmarked == rule
}

test "a withdrawal forgets the showings of its translation, and does nothing else to a view" {
  left = "a withdrawal leaves no showing of its translation"
  changed =
    "a resident has one view of a post, which only they, a correction or a withdrawal can change"
  (view, expected) = each<(View, Str?)>(
    (View { post: "p" }, none),
    (View { post: "p", en: :readable }, left),
    (View { post: "p", en: :unreadable }, left),
    (View { post: "p", cy: :unreadable }, changed),
    (View { post: "p", has_voted: true }, changed),
  )

  expect broken_rule_in(read_by_bo(), "tom", state => withdraw(edit state, view)) == expected
}

test "a resident's own visits count up" {
  rule = "a resident's own visits count up"
  expect broken_rule("ann", state => state.last_visits.put("ann", 3)) is none
  expect broken_rule("bo", state => state.last_visits.put("ann", 3)) == rule
  expect broken_rule("ann", state => state.last_visits.put("ann", 1)) == rule
  expect broken_rule("ann", state => state.last_visits.remove("ann")) == rule
}

test "only a resident's own request changes an answer that's kept for them" {
  rule = "only a resident's own request changes an answer that's kept for them"
  live: (Text, Text) = ("ann", "live")
  lapsed: (Text, Text) = ("ann", "lapsed")
  answer = Answer { body: "[]", expires: Moment.epoch() + 1s }
  var kept = forum()
  kept.answers.put(live, answer)
  kept.answers.put(lapsed, Answer { ..answer, expires: Moment.epoch() })

  expect broken_rule_in(kept, "ann", state => state.answers.put(lapsed, answer)) is none
  expect broken_rule_in(kept, "", state => state.answers.remove(lapsed)) is none
  expect broken_rule_in(kept, "bo", state => state.answers.put(lapsed, answer)) == rule
  expect broken_rule_in(kept, "", state => state.answers.remove(live)) == rule
}
