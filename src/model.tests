// Runs generated actions on the server and on a plain model, which keeps a list of every showing
// and counts afresh each time. The model calls none of the server's code.
import server/scenarios { TestClient, kill, move_clock, start }
import ./helpers {
  appoint_translator, counts_of, each_text, put_translation, sign_up, state_languages, vote_for,
  with_server, write_post, write_reply,
}
import ./languages { Language }

with scenarios

type Who = Int where 0 <= it <= 2
type Which = Int where 0 <= it <= 5  // a post, counted round those that exist
type Reads = welsh | english | both

type Action =
  | write(Language)
  | reply(Which, Language)
  | open(Who, Which, Language?)
  | browse(Who)
  | vote(Who, Which)
  | read_and_vote(Who, Which)
  | withdraw(Who, Which)
  | translate(Which)
  | restate(Who, Reads)
  | next_day
  | crash

type Actions = List<Action> where it.size <= 24

data ModelPost { id: Text, language: Language, parent: Int?, day: Int, is_translated: Bool = false }
data ModelShowing { who: Who, post: Int, language: Language }

type Model {
  clients: List<TestClient>,
  translator: TestClient,
  reads: List<List<Language>>,
  posts: List<ModelPost> = [],
  understood: List<ModelShowing> = [],
  votes: List<(Who, Int)> = [],
  day: Int = 0,
}

fn opposite(language: Language) -> Language {
  if language == :cy { :en } else { :cy }
}

fn Model.is_reader(self, who: Int, post: Int) -> Bool {
  @understood.any(it => it.who == who and it.post == post)
    or @votes.any(it => it.0 == who and it.1 == post)
}

fn Model.counts(self, post: Int) -> (Int, Int) {
  ([0, 1, 2].count(who => @is_reader(who, post)), @votes.count(it => it.1 == post))
}

// Wilson bounds in millionths, by readers and votes, worked out separately.
table approval(readers: Int, votes: Int) -> Int {
  1 | 1 => 200_000
  2 | 1 => 91_751
  2 | 2 => 333_333
  3 | 1 => 59_715
  3 | 2 => 202_573
  3 | 3 => 428_571
  _ | _ => 0
}

fn Model.approval(self, post: Int) -> Int { approval(@counts(post).0, @counts(post).1) }

fn Model.indexes(self) -> List<Int> { List.filled_by(@posts.size, i => i) }

fn Model.front_page(self) -> List<Int> {
  threads = @indexes().filter(i => @posts[i].parent is none)
  threads.sorted_by(i => (@approval(i) - (@day - @posts[i].day) * 86_400, i)).reversed()
}

fn Model.queue(self) -> List<Int> {
  waiting = @indexes().filter(i => not @posts[i].is_translated)
  waiting
    .sorted_by(i => {
      locked_out = @reads.count(reads => not reads.has(@posts[i].language))
      (@approval(i) * locked_out, locked_out, @approval(i), i)
    })
    .reversed()
}

fn Model.context(self, post: Int) -> List<Text> {
  parent = @posts[post].parent else return []
  @context(parent) + [@posts[parent].id]
}

// Returns the language that the post should be shown in.
fn Model.show(edit self, who: Who, post: Int, asked: Language?) -> Language {
  original = @posts[post].language
  versions: List<Language> = if @posts[post].is_translated {
    [original, opposite(original)]
  } else {
    [original]
  }

  language = versions.first_where(it => it == asked)
    else versions.first_where(it => @reads[who].has(it))
    else original
  if @reads[who].has(language) { @understood.push(ModelShowing { who, post, language }) }
  language
}

fn Model.open(edit self, who: Who, post: Int, asked: Language?) {
  shown = @clients[who].post("/show/posts/{@posts[post].id}?language={asked?.name else ""}", "")
  expect shown.text_at("language") == @show(who, post, asked).name
}

fn Model.vote(edit self, who: Who, post: Int) {
  may_vote = @is_reader(who, post)
  expect vote_for(@clients[who], @posts[post].id).status() == if may_vote { 204 } else { 409 }
  if may_vote { @votes.push_unique((who, post)) }
}

fn Model.act(edit self, action: Action) {
  count = @posts.size
  match action {
    :write(language) => {
      id = write_post(@translator, language, "text")
      @posts.push(ModelPost { id, language, parent: none, day: @day })
    }
    :reply(which, language) => {
      id = write_reply(@translator, @posts[which % count].id, language, "text")
      @posts.push(ModelPost { id, language, parent: which % count, day: @day })
    }
    :open(who, which, asked) => @open(who, which % count, asked)
    :browse(who) => {
      page = @clients[who].post("/show/front-page?limit=100", "")
      for place, post in @front_page() {
        expect page.text_at("posts.{place}.id") == @posts[post].id
        expect page.text_at("posts.{place}.language") == @show(who, post, none).name
      }

      expect page.int_at("posts.size") == @front_page().size
    }
    :vote(who, which) => @vote(who, which % count)
    :read_and_vote(who, which) => {
      @open(who, which % count, none)
      @vote(who, which % count)
    }
    :withdraw(who, which) => {
      expect @clients[who].delete("/posts/{@posts[which % count].id}/vote").status() == 204
      @votes.retain(it => it != (who, which % count))
    }
    :translate(which) => {
      edit post = @posts[which % count]
      expect put_translation(@translator, post.id, opposite(post.language), "other").status() == 204
      post.is_translated = true
    }
    :restate(who, stated) => {
      reads: List<Language> = match stated {
        :welsh => [:cy]
        :english => [:en]
        :both => [:cy, :en]
      }

      state_languages(@clients[who], reads)
      @understood.retain(it => it.who != who or reads.has(it.language))
      @reads[who] = reads
    }
    :next_day => {
      move_clock(24h)
      @day += 1
    }
    :crash => {
      kill()
      start([])
    }
  }
}

fn Model.compare(self) {
  for i, post in @posts { expect counts_of(@translator, post.id) == @counts(i) }

  queue = @translator.get("/translation-queue?limit=100")
  expect each_text(queue, "entries", "post.id") == @queue().map(i => copy @posts[i].id)
  for place, post in @queue() {
    expect each_text(queue, "entries.{place}.context", "id") == @context(post)
  }
}

test "the server agrees with a plain model" (actions: Actions) {
  set_time_limit(120s)
  with_server(() => {
    reads: List<List<Language>> = [[:cy], [:en], [:cy, :en]]
    clients = List.filled_by(3, i => sign_up("resident{i}", reads[i]))
    var model = Model { clients, translator: appoint_translator("tom"), reads }
    opening: List<Action> = [:write(:cy), :write(:en)]
    for action in opening + actions + [:browse(2)] {
      model.act(action)
      model.compare()
    }
  })
}
