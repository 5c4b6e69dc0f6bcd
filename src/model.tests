// Runs generated actions on the server and on a plain model, which keeps a list of every showing
// and counts afresh each time. The model calls none of the server's code.
import json
import server/scenarios { Reply, TestClient, kill, move_clock, start }
import ./helpers {
  appoint_translator, correct_post, own_view, counts_of, each_text, hearing_status, is_refused,
  put_translation, sign_up, state_languages, vote_for, with_server, withdraw_translation,
  write_post, write_reply,
}
import ./languages { Language }

with scenarios

type Who = Int where 0 <= it <= 2
type Which = Int where 0 <= it <= 5  // a post, counted round those that exist
type Limit = Int where 1 <= it <= 3
type Reads = welsh | english | both

type Action =
  | write(Language, by: Who?)  // by the translator, unless it says who
  | reply(Which, Language, by: Who?)
  | open(Who, Which, Language?)
  | browse(Who, Which?, Limit)  // the front page, or a post's replies
  | turn_page(Which, Limit)     // from any `next` that has been sent, counted back from the latest
  | hear(Who, Which?, Limit)    // a hearing of threads, or of a post's replies
  | toggle_top_replies(Who)     // starts or stops asking for them, on every /show route
  | vote(Who, Which)
  | read_and_vote(Who, Which)
  | unvote(Who, Which)
  | translate(Which)
  | withdraw_translation(Which)
  | correct(Which, Language)
  | work_on_queue(Limit, Which)  // reads its next page, and translates up to this many of the posts
  | restate(Who, Reads)
  | next_day
  | crash

type Actions = List<Action> where it.size <= 24

data ModelPost {
  id: Text,
  author: Who?,
  language: Language,
  parent: Int?,
  day: Int,
  is_translated: Bool = false,
}

data ModelShowing { who: Who, post: Int, language: Language }

// A place in a visit to a list. `after` is the rank that the previous page's last post had.
data Bookmark {
  who: Who,
  parent: Int?,
  visit: Int,
  page: Int = 0,
  from: Text = "",
  after: (Int, Int)? = none,
}

// A translator's pass through the queue. Both lists have posts with their approval. A post that's
// translated or corrected, or whose approval changes, leaves them, since the pass then promises
// nothing about it.
data Pass { from: Text? = none, to_send: List<(Int, Int)>, sent: List<(Int, Int)> = [] }

type Model {
  clients: List<TestClient>,
  translator: TestClient,
  reads: List<List<Language>>,
  wants_top_replies: [Bool; 3] = [false; 3],
  posts: List<ModelPost> = [],
  shown: List<ModelShowing> = [],
  understood: List<ModelShowing> = [],
  votes: List<(Who, Int)> = [],
  day: Int = 0,
  visits: Int = 0,
  bookmarks: List<Bookmark> = [],
  listed: List<(Bookmark, Int)> = [],  // each post that a page has shown
  pass: Pass? = none,
}

fn opposite(language: Language) -> Language {
  if language == :cy { :en } else { :cy }
}

fn Model.is_reader(self, who: Int, post: Int) -> Bool {
  if @posts[post].author == who { return false }
  @understood.any(it => it.who == who and it.post == post)
    or @votes.any(it => it.0 == who and it.1 == post)
}

fn Model.counts(self, post: Int) -> (Int, Int) {
  ([0, 1, 2].count(who => @is_reader(who, post)), @votes.count(it => it.1 == post))
}

// Wilson bounds in millionths, by readers and votes, worked out separately.
table approval(readers: Int, votes: Int) -> Int {
  1 | 1 => 200_000
  2 | 1 => 91_751
  2 | 2 => 333_333
  3 | 1 => 59_715
  3 | 2 => 202_573
  3 | 3 => 428_571
  _ | _ => 0
}

fn Model.approval(self, post: Int) -> Int { approval(@counts(post).0, @counts(post).1) }

fn Model.indexes(self) -> List<Int> { List.filled_by(@posts.size, i => i) }

fn Model.rank(self, post: Int) -> (Int, Int) { (@approval(post) + @posts[post].day * 86_400, post) }

fn Model.is_left_out(self, post: Int, at: Bookmark) -> Bool {
  places = @listed.filter(it => it.0.who == at.who and it.1 == post).map(it => copy it.0)
  newer_visits = Set.of(places.map(it => it.visit).filter(visit => visit > at.visit))
  places.any(it => it.visit == at.visit and it.page < at.page) or newer_visits.size >= 4
}

fn Model.still_to_come(self, at: Bookmark) -> List<Int> {
  @indexes()
    .filter(i => @posts[i].parent == at.parent and not @is_left_out(i, at))
    .filter(i => if at.after is some(last) { @rank(i) < last } else { true })
    .sorted_by(i => @rank(i))
    .reversed()
}

fn Model.locked_out(self, post: Int) -> Int {
  @reads.count(reads => not reads.has(@posts[post].language))
}

fn Model.queue(self) -> List<Int> {
  untranslated = @indexes().filter(i => not @posts[i].is_translated)
  untranslated
    .sorted_by(i => (@approval(i) * @locked_out(i), @locked_out(i), @approval(i), i))
    .reversed()
}

fn Model.context(self, post: Int) -> List<Int> {
  parent = @posts[post].parent else return []
  @context(parent) + [parent]
}

// Returns the language that the post should be shown in.
fn Model.show(edit self, who: Who, post: Int, asked: Language?) -> Language {
  original = @posts[post].language
  versions: List<Language> = if @posts[post].is_translated {
    [original, opposite(original)]
  } else {
    [original]
  }

  language = versions.first_where(it => it == asked)
    else versions.first_where(it => @reads[who].has(it))
    else original
  @shown.push(ModelShowing { who, post, language })
  if @reads[who].has(language) { @understood.push(ModelShowing { who, post, language }) }
  language
}

fn Model.ask(self, who: Who, target: Str) -> Reply {
  option = if @wants_top_replies[who] { "&top_reply=true" } else { "" }
  reply = @clients[who].post("/show/{target}{option}", "")
  if not @wants_top_replies[who] { expect not reply.body.contains("top_reply") }
  reply
}

fn Model.top_reply(self, post: Int) -> Int? {
  @indexes().filter(i => @posts[i].parent == post).max_by(i => @rank(i))
}

fn Model.show_top_reply(edit self, who: Who, top: Int?, asked: Language?, reply: Reply, path: Str) {
  if not @wants_top_replies[who] { return }
  post = top else {
    expect reply.json_at(path) == "null"
    return
  }

  expect reply.text_at("{path}.id") == @posts[post].id
  expect not reply.json_at(path).contains("top_reply")
  expect (reply.int_at("{path}.reception.readers"), reply.int_at("{path}.reception.votes"))
    == @counts(post)
  expect reply.text_at("{path}.language") == @show(who, post, asked).name
}

fn Model.open(edit self, who: Who, post: Int, asked: Language?) {
  shown = @ask(who, "posts/{@posts[post].id}?language={asked?.name else ""}")
  expect shown.text_at("language") == @show(who, post, asked).name
  @show_top_reply(who, @top_reply(post), asked, shown, "top_reply")
}

fn Model.read_page(edit self, at: Bookmark, limit: Int) {
  list = if at.parent is some(parent) { "posts/{@posts[parent].id}/replies" } else { "front-page" }
  page = @ask(at.who, "{list}?limit={limit}&from={at.from}")
  to_come = @still_to_come(at)
  expected = to_come.first_items(limit)
  expect each_text(page, "posts", "id") == expected.map(i => copy @posts[i].id)
  if to_come.size > limit {
    (from, after) = (page.text_at("next"), @rank(expected[limit - 1]))
    @bookmarks.insert(0, Bookmark { ..at, page: at.page + 1, from, after })
  } else {
    expect page.json_at("next") == "null"
  }

  for place, post in expected {
    reception = "posts.{place}.reception"
    expect (page.int_at("{reception}.readers"), page.int_at("{reception}.votes")) == @counts(post)
    expect page.int_at("{reception}.score")
      == @approval(post) - page.int_at("{reception}.age_seconds")
    expect page.int_at("{reception}.age_seconds") / 86_400 == @day - @posts[post].day
    expect page.int_at("posts.{place}.replies") == @posts.count(it => it.parent == post)
    expect page.text_at("posts.{place}.language") == @show(at.who, post, none).name
    @show_top_reply(at.who, @top_reply(post), none, page, "posts.{place}.top_reply")
    @listed.push((at, post))
  }
}

fn Model.browse(edit self, who: Who, parent: Int?, limit: Int) {
  @visits += 1
  @read_page(Bookmark { who, parent, visit: @visits }, limit)
}

// Three residents can't make a post heard, so it waits until it lapses.
fn Model.is_waiting(self, post: Int) -> Bool { @day - @posts[post].day < 7 }

fn Model.can_be_offered(self, who: Who, post: Int) -> Bool {
  ModelPost { author, language, is_translated, .. } = @posts[post]
  @is_waiting(post)
    and (is_translated or @reads[who].has(language))
    and author != who
    and not @is_reader(who, post)
}

fn Model.hear(edit self, who: Who, parent: Int?, limit: Int) {
  in_order = @indexes()
    .filter(i => @posts[i].parent == parent and @can_be_offered(who, i))
    .sorted_by(i => (if @posts[i].is_translated { 0 } else { -@locked_out(i) }, @counts(i).0, i))
  firsts =
    in_order.filter(i => in_order.first_where(it => @posts[it].author == @posts[i].author) == i)
  expected = firsts.first_items(limit)

  path = if parent is some(post) { "posts/{@posts[post].id}/hearing" } else { "hearing" }
  reply = @ask(who, "{path}?limit={limit}")
  expect each_text(reply, "posts", "id") == expected.map(i => copy @posts[i].id)
  var authors = expected.map(i => @posts[i].author)
  for place, post in expected {
    expect reply.int_at("posts.{place}.reception.readers") == @counts(post).0
    expect reply.text_at("posts.{place}.language") == @show(who, post, none).name

    var top = @top_reply(post)
    if top is some(first) {
      if not @can_be_offered(who, first) or authors.has(@posts[first].author) { top = none }
    }

    if top is some(sent) { authors.push(@posts[sent].author) }
    @show_top_reply(who, top, none, reply, "posts.{place}.top_reply")
  }
}

fn Model.vote(edit self, who: Who, post: Int) {
  reply = vote_for(@clients[who], @posts[post].id)
  if @posts[post].author == who {
    expect is_refused(reply, 409, "own_post")
  } else if not @is_reader(who, post) {
    expect is_refused(reply, 409, "unread")
  } else {
    expect reply.status() == 204
    @votes.push_unique((who, post))
  }
}

fn Model.writer(self, author: Who?) -> TestClient {
  if author is some(who) { @clients[who] } else { @translator }
}

fn Model.translate(edit self, post: Int) {
  into = opposite(@posts[post].language)
  expect put_translation(@translator, @posts[post].id, into, "other {post}").status() == 204
  @posts[post].is_translated = true
}

fn Model.withdraw_translation(edit self, post: Int) {
  expect withdraw_translation(@translator, @posts[post].id).status() == 204
  @posts[post].is_translated = false
  original = @posts[post].language
  @shown.retain(it => it.post != post or it.language == original)
  @understood.retain(it => it.post != post or it.language == original)
}

fn Model.correct(edit self, post: Int, language: Language) {
  reply = correct_post(@translator, @posts[post].id, language)
  if language != @posts[post].language and @posts[post].is_translated {
    expect is_refused(reply, 409, "already_translated")
    return
  }

  expect reply.status() == 204
  if language == @posts[post].language { return }
  @posts[post].language = language
  reads = copy @reads
  @understood.retain(it => it.post != post or reads[it.who].has(language))
  for edit it in @understood {
    if it.post == post { it.language = language }
  }

  for edit it in @shown {
    if it.post == post { it.language = language }
  }

  if edit @pass is some(pass) {
    pass.to_send.retain(it => it.0 != post)
    pass.sent.retain(it => it.0 != post)
  }
}

fn Model.queue_with_approvals(self) -> List<(Int, Int)> {
  @queue().map(post => (post, @approval(post)))
}

fn Model.queue_page(self, from: Text?, limit: Int) -> Reply {
  query = if from is some(next) { "&from={next}" } else { "" }
  @translator.get("/translation-queue?limit={limit}{query}")
}

// Goes on with the pass, or begins one, and returns the page's posts. Whatever has happened since
// the last page, a post that has kept its approval has to come exactly once, and in its turn.
fn Model.read_queue(edit self, limit: Int) -> List<Int> {
  queue = @queue_with_approvals()
  pass = @pass.take() else Pass { to_send: queue }
  page = @queue_page(pass.from, limit)
  entries = each_text(page, "entries", "post.id").map(id => {
    queue.first_where(it => @posts[it.0].id == id) else panic("only untranslated posts are queued")
  })

  for i, entry in entries { @compare_entry(page, "entries.{i}", entry.0) }
  expect entries == queue.filter(it => entries.has(it))
  expect not entries.any(it => pass.sent.has(it))

  to_send = pass.to_send.filter(it => not entries.has(it))
  if page.json_at("next") == "null" {
    expect to_send == [] and entries.size <= limit
  } else {
    expect entries.size == limit
    last = queue.find(entries[limit - 1]) else panic("the entries were found there")
    expect not queue[..last].any(it => to_send.has(it))
    @pass = Pass { from: page.text_at("next"), to_send, sent: pass.sent + entries }
  }

  entries.map(it => it.0)
}

fn Model.forget_moved_posts(edit self) {
  queue = @queue_with_approvals()
  if edit @pass is some(pass) {
    pass.to_send.retain(it => queue.has(it))
    pass.sent.retain(it => queue.has(it))
  }
}

fn Model.act(edit self, action: Action) {
  count = @posts.size
  match action {
    :write(language, author) => {
      id = write_post(@writer(author), language, "post {count}")
      @posts.push(ModelPost { id, author, language, parent: none, day: @day })
    }
    :reply(which, language, author) => {
      id = write_reply(@writer(author), @posts[which % count].id, language, "post {count}")
      @posts.push(ModelPost { id, author, language, parent: which % count, day: @day })
    }
    :open(who, which, asked) => @open(who, which % count, asked)
    :browse(who, under, limit) => @browse(who, under.map(which => which % count), limit)
    :turn_page(which, limit) => if not @bookmarks.is_empty() {
      @read_page(copy @bookmarks[which % @bookmarks.size], limit)
    }
    :hear(who, under, limit) => @hear(who, under.map(which => which % count), limit)
    :toggle_top_replies(who) => @wants_top_replies[who] = not @wants_top_replies[who]
    :vote(who, which) => @vote(who, which % count)
    :read_and_vote(who, which) => {
      @open(who, which % count, none)
      @vote(who, which % count)
    }
    :unvote(who, which) => {
      expect @clients[who].delete("/posts/{@posts[which % count].id}/vote").status() == 204
      @votes.retain(it => it != (who, which % count))
    }
    :translate(which) => @translate(which % count)
    :withdraw_translation(which) => @withdraw_translation(which % count)
    :correct(which, language) => @correct(which % count, language)
    :work_on_queue(limit, most) => {
      page = @read_queue(limit)
      for post in page.first_items(most) { @translate(post) }
    }
    :restate(who, stated) => {
      reads: List<Language> = match stated {
        :welsh => [:cy]
        :english => [:en]
        :both => [:cy, :en]
      }

      state_languages(@clients[who], reads)
      @understood.retain(it => it.who != who or reads.has(it.language))
      @reads[who] = reads
    }
    :next_day => {
      move_clock(24h)
      @day += 1
    }
    :crash => {
      kill()
      start([])
    }
  }

  @forget_moved_posts()
}

fn Model.compare_source(self, page: Reply, path: Str, post: Int, into: Language) {
  ModelPost { id, language, is_translated, .. } = @posts[post]
  expect page.text_at("{path}.id") == id and page.text_at("{path}.language") == language.name
  expect page.text_at("{path}.text") == "post {post}"
  expect page.json_at("{path}.translation")
    == if is_translated { "\"other {post}\"" } else { "null" }
  expect page.json_at("{path}.needs_translation") == "{language != into and not is_translated}"
}

fn Model.compare_entry(self, page: Reply, path: Str, post: Int) {
  into = opposite(@posts[post].language)
  @compare_source(page, "{path}.post", post, into)
  expect page.text_at("{path}.into") == into.name
  expect page.int_at("{path}.locked_out") == @locked_out(post)
  expect page.int_at("{path}.approval") == @approval(post)
  expect page.int_at("{path}.priority") == @approval(post) * @locked_out(post)
  expect page.int_at("{path}.context.size") == @context(post).size
  for i, earlier in @context(post) { @compare_source(page, "{path}.context.{i}", earlier, into) }
}

// The server looks at only as many posts of each language as a page needs, so small pages matter.
fn Model.compare_queue(self, limit: Int) {
  queue = @queue()
  var from: Text? = none
  for done in 0..max(queue.size, 1) by limit {
    page = @queue_page(from, limit)
    expected = queue[done..].first_items(limit)
    expect page.int_at("entries.size") == expected.size
    for i, post in expected { @compare_entry(page, "entries.{i}", post) }
    expect (page.json_at("next") == "null") == (done + limit >= queue.size)
    if done + limit < queue.size { from = page.text_at("next") }
  }
}

fn Model.compare(self) {
  for i, post in @posts {
    expect counts_of(@translator, post.id) == @counts(i)
    expect hearing_status(@translator, post.id) == if @is_waiting(i) { "waiting" } else { "lapsed" }
  }

  for limit in [1, 2, 100] { @compare_queue(limit) }
}

fn Model.compare_own_view(self, who: Who, post: Int) {
  var you = json.object()
  for language in Language.all {
    showing = ModelShowing { who, post, language }
    you = you.put(
      language.name,
      if @understood.has(showing) {
        "readable"
      } else if @shown.has(showing) {
        "unreadable"
      } else {
        "unseen"
      },
    )
  }

  expect own_view(@clients[who], @posts[post].id)
    == you.put("voted", @votes.has((who, post))).finish()
}

fn check_against_model(opening: List<Action>, actions: Actions) {
  with_server(() => {
    reads: List<List<Language>> = [[:cy], [:en], [:cy, :en]]
    clients = List.filled_by(3, i => sign_up("resident{i}", reads[i]))
    var model = Model { clients, translator: appoint_translator("tom"), reads }
    for action in opening { model.act(action) }
    model.compare()
    for action in actions {
      model.act(action)
      model.compare()
    }

    for who in 0..=2 {
      for post in model.indexes() { model.compare_own_view(who, post) }
    }

    if model.pass is not none { _ = model.read_queue(100) }
    for who in 0..=2 { model.hear(who, none, 2) }
    for bookmark in copy model.bookmarks { model.read_page(bookmark, 100) }
    model.browse(2, none, 100)
    model.compare()
  })
}

test "the server agrees with a plain model" (actions: Actions) {
  set_time_limit(120s)
  check_against_model([:write(:cy, none), :write(:en, 2)], actions)
}

// Only a post that has votes can fall, and generated actions seldom vote for many.
test "the server agrees with the model where posts have votes, and visits are under way" (
  actions: Actions,
) {
  set_time_limit(120s)
  var opening: List<Action> = [
    :write(:cy, none),
    :write(:en, none),
    :write(:cy, 0),
    :reply(0, :en, 1),
    :reply(0, :cy, none),
    :reply(0, :cy, none),
  ]

  for post in 0..6 { opening.push(:read_and_vote(2, post)) }
  opening.append([:read_and_vote(1, 1), :browse(0, none, 2), :browse(0, 0, 1), :browse(0, none, 1)])
  opening.push(:work_on_queue(2, 0))
  check_against_model(opening, actions)
}

// A correction only has work to do on a post that has been shown.
test "the server agrees with the model where everyone has been shown posts that are then corrected" (
  actions: Actions,
) {
  set_time_limit(120s)
  var opening: List<Action> = [:write(:en, none), :write(:en, 2), :write(:cy, 1)]
  for who in 0..=2 { opening.push(:browse(who, none, 3)) }
  opening.append([:vote(1, 1), :vote(2, 2), :work_on_queue(1, 0), :correct(1, :cy)])
  check_against_model(opening, actions)
}

// A hearing only has a choice to make among several posts by each author.
test "the server agrees with the model where many posts are waiting, and some are about to lapse" (
  actions: Actions,
) {
  set_time_limit(120s)
  var opening: List<Action> = [:write(:cy, none), :write(:en, 1), :write(:cy, 0)]
  for _ in 0..6 { opening.push(:next_day) }
  opening.append([
    :write(:en, none),
    :write(:cy, 1),
    :write(:en, 0),
    :write(:cy, 2),
    :write(:cy, none),
  ])
  opening.append([:reply(0, :en, 2), :reply(0, :cy, 2), :reply(0, :en, none), :translate(4)])
  check_against_model(opening, actions)
}

// A top reply is only a choice among several, and generated actions seldom answer one post twice.
test "the server agrees with the model where everyone asks for top replies, and there are many" (
  actions: Actions,
) {
  set_time_limit(120s)
  var opening: List<Action> = [
    :write(:en, none),
    :write(:cy, 0),
    :reply(0, :en, 1),
    :reply(0, :cy, 2),
    :reply(1, :cy, none),
    :reply(2, :en, none),
    :reply(1, :en, 1),
    :read_and_vote(2, 4),
    :translate(3),
  ]

  for who in 0..=2 { opening.push(:toggle_top_replies(who)) }
  opening.append([:browse(1, none, 1), :browse(0, 0, 1)])
  check_against_model(opening, actions)
}

// A withdrawal only has work to do on a post whose translation has been shown.
test "the server agrees with the model where translations that have been read are withdrawn" (
  actions: Actions,
) {
  set_time_limit(120s)
  var opening: List<Action> = [:write(:cy, none), :write(:en, 2), :write(:cy, 1), :open(1, 0, none)]
  for post in 0..3 {
    opening.append([:translate(post), :open(2, post, :cy), :open(2, post, :en)])
  }

  for who in 0..=2 { opening.push(:browse(who, none, 2)) }
  opening.append([:vote(0, 1), :read_and_vote(1, 0), :withdraw_translation(1)])
  check_against_model(opening, actions)
}
