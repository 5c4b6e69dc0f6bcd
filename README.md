# One Front Page, Two Languages

This is an HTTP service for a bilingual council's residents' forum. Raw vote totals bury whatever is
written in the less used language. So this forum ranks each Welsh or English post by its reception
among the residents who could read it, and pools the votes for a post and its translation. It also
gives translators a queue, led by promising posts that many residents can't yet read.

SPEC.md has the owner's brief, and NOTES.md has the rules that the forum must always keep.

## Try it

Build and start the server. It keeps running until you press Ctrl-C, so it needs a terminal of its
own. It listens on 127.0.0.1:8080, and saves its data in data/.

    stet build
    ADMIN_NAME=council ADMIN_PASSWORD='choose a long password' tmp/main

Then run this in bash, in a second terminal. Siân posts in Welsh, and translates her post for Bob,
who reads only English. It needs a new forum, where those names aren't taken.

    call() {
      curl -s -w '\n' -X "$2" "127.0.0.1:8080$3" ${1:+-H "Authorization: Bearer $1"} \
        -H 'Content-Type: application/json' -d "$4"
    }
    field() { sed "s/.*\"$1\":\"\([^\"]*\)\".*/\1/"; }

    SIAN=$(call '' POST /join '{"name":"sian","password":"cyfrinair hir","reads":["cy","en"]}' | field token)
    BOB=$(call '' POST /join '{"name":"bob","password":"a long password","reads":["en"]}' | field token)
    ADMIN=$(call '' POST /login '{"name":"council","password":"choose a long password"}' | field token)

    ID=$(call $SIAN POST /posts '{"language":"cy","text":"Mae angen bws hwyr"}' | field id)
    call $SIAN POST /show/front-page        # She wrote it, so this isn't counted.
    call $BOB POST /show/front-page         # He can't read it, so this isn't counted.

    call $ADMIN PUT /translators/sian
    call $SIAN GET /translation-queue
    call $SIAN PUT /posts/$ID/translation '{"language":"en","text":"We need a late bus"}'
    call $BOB POST /show/front-page         # Now he gets the English, and is its first reader.
    call $BOB PUT /posts/$ID/vote
    call $BOB GET /posts/$ID/reception      # It has 1 reader and 1 vote.

## What's proved, in short

`stet prove` proves these of the forum's own code, taking the store and sign-in on trust:
- Being shown a post in a language that you don't read changes no post's counts.
- You count at most once as a post's reader and once as its voter, across both versions.
- Posts with the same counts and age have the same score, whatever their language.
- Each page of a list is in order of score. The translators' queue is in order of priority, and each
  entry comes with the posts that it answers.
- No post loses a vote or gains a reader when its language is corrected, when its translation is
  withdrawn, or when the showings in a language that you've dropped stop counting.

Much else is only tested, by `stet test --scripts`. That includes who may call each route, what each
route passes to the proved code, retries, races, crashes, opening older data, and paging through a
whole list. [The last section](#the-proofs-in-detail) says where each proof stops.

## The ranking

- `readers` are the residents who were shown either version in a language that they read, and
  `votes` are those of them who approve. The post's author is never among them.
- `approval` is the lower end of the Wilson score interval for votes out of readers, at two standard
  errors, in millionths. So 18 votes from 20 readers beat 60 from 400, and 30 from 50 beat 1 from 1.
- `score` is `approval` less the post's age in seconds. A day costs 8.64 percentage points.
- The queue has every untranslated post and reply. Its `priority` is `approval` times `locked_out`,
  the number of residents who don't read the post's language. An entry's `context` is the chain of
  posts that it answers, oldest first, and `needs_translation` marks those that its new readers
  couldn't read either.

## Writing a client

A language is `cy` or `en`. Every route but `/join`, `/login` and `/healthz` needs a bearer token.
The examples below carry on from the one above.

| Route | Body | What it does |
|-|-|-|
| `POST /join` | `name`, `password`, `reads` | Makes a resident, and returns a `token` |
| `POST /login` | `name`, `password` | Returns a `token`, which `POST /logout` ends |
| `GET /me` | | Returns your name and languages |
| `PUT /me/languages` | `reads` | Changes the languages that you read |
| `POST /posts` | `language`, `text` | Starts a thread, and returns its `id` |
| `POST /posts/:id/replies` | `language`, `text` | Replies, and returns the reply's `id` |
| `POST /show/front-page` | | Shows the threads, in order of score |
| `POST /show/posts/:id/replies` | | Shows a post's direct replies, in order of score |
| `POST /show/posts/:id` | | Shows one post |
| `POST /show/hearing` | | Shows a few threads that are waiting for readers |
| `POST /show/posts/:id/hearing` | | Shows a few of a post's direct replies that are waiting |
| `GET /posts/:id/reception` | | Returns its counts and score, its `hearing`, and what's recorded of your own view and vote |
| `PUT`, `DELETE /posts/:id/vote` | | Approves of someone else's post, or takes that back |
| `GET /translation-queue` | | For translators: what to translate next, each with its `context` |
| `PUT /posts/:id/translation` | `language`, `text` | For translators: adds or corrects the other version |
| `DELETE /posts/:id/translation` | | For translators: withdraws the other version, if there is one |
| `PUT /posts/:id/language` | `language` | For translators: corrects the language of an untranslated post |
| `PUT`, `DELETE /translators/:name` | | For the admin: appoints or dismisses a translator |

Joining gets 400 `bad_name` if a name has both a Latin letter and a Greek or Cyrillic one.

A post may have 4,000 characters and a translation 8,000. Replies go 100 deep, and a resident may
write 10,000 posts. A text gets 400 if it has only whitespace, control characters and Unicode's
default ignorable characters. Any other is kept exactly as it's sent.

### Showing posts

The `/show` routes are POSTs because they record what you were shown, so a client should call them
only for what it displays. They give you the original if you read it, and otherwise the translation.
If you can read neither, you get the original with `can_read` false. `?language=cy` asks for that
version wherever there is one, except in a hearing. A post's `reception` is as it stood just before
your showing was counted.

Lists take `?limit=` (1 to 100, or 20 if it's left out), and `?from=` with the last page's `next`.
Showing a page can lower its posts, so asking for it again may give others, and the later pages
leave out both lots. A resident whose answer was lost can then miss posts and still count as their
reader. So a client that may retry should send a key (see [Retries](#retries)).

### Top replies

To display where each discussion has got to, add `?top_reply=true` to any `/show` route:

    call $SIAN POST /posts/$ID/replies '{"language":"en","text":"Even on Sundays"}'
    call $BOB POST '/show/front-page?top_reply=true'
    # {"posts":[{"id":…,"text":"We need a late bus",…,
    #            "top_reply":{"id":…,"text":"Even on Sundays",…}}],"next":null}

Each post gains `top_reply`, which is the direct reply that would come first in its list of replies,
or null if it has none. That's in the form that lists use, with no `top_reply` of its own, and its
version is chosen by the same rule as its post's. It's a showing like any other, so display it, and
let the resident vote. Without the option, or with `top_reply=false`, there's no such field.

Top replies take up none of `limit`, and don't change the posts, their order or `next`. Nor do they
disturb a list of replies that's being paged.

### Hearings

A post needs readers to rise, so a client displays a few little-read posts beside each list:

    call $BOB POST /show/front-page
    call $BOB POST '/show/hearing?limit=3'  # {"posts":[…]}, each in the form that lists use

    call $BOB POST /show/posts/$ID/replies
    call $BOB POST /show/posts/$ID/hearing

Ask for the list first and wait for its answer, so that the hearing leaves out what the resident
could read there. `limit` is 1 to 20, or 5 if it's left out. The answer may be empty, as it is for
Bob here. There's no paging, since asking again gives the next posts, so send a key if you may
retry. Each post that's sent is a showing like any other, so display them all, and let the resident
vote.

A post's `hearing` is `heard` while it has 20 readers or more. With fewer, it's `waiting` until it's
seven days old, and then `lapsed`. You're offered the waiting posts that you can read, didn't write
and aren't a reader of. The post that more residents can't read comes first, then the one with fewer
readers, and then the earlier. An answer has only the first of each author's.

**A hearing holds back a top reply that would break those rules,** so there `top_reply` may be null
though `replies` isn't 0. The reply has to be waiting, and one that you can read, didn't write and
aren't a reader of. Its author mustn't have written one of the offered posts, or an earlier top
reply in the answer. No other reply takes its place.

### Correcting a post's language

A translator can correct the language of an untranslated post, as often as they need to. Giving the
language that a post already has changes nothing, and otherwise a translated post gets 409
`already_translated`.

Earlier showings become showings in the corrected language, and votes stand. A showing that counted
goes on counting only if its resident reads that language **at the moment of the correction**. The
server doesn't know what they read when they were shown it, so someone who has added the language
since then still counts. A showing that didn't count doesn't start to, until they're shown it again.

### Withdrawing a translation

Replacing a translation keeps the post's counts. If it should never have counted, as when it's in
the wrong language, any translator can withdraw it. The post is then back in the queue, and may be
corrected or translated afresh. Every showing of the withdrawn version becomes `unseen`, and stops
counting. Showings of the original stand. So do votes, and a voter is a reader while their vote
does.

### Retries

Send an `idempotency-key` header with a write, and the same request and key if you retry. The repeat
changes nothing and gets the first answer, however much others have read or written, and after a
restart. Another request under that key gets 409 `key_reused`. These are the limits:
- A key lasts 24 hours, and a request under it then runs afresh. An account may have 100,000 keys at
  a time, and then gets 429 for a new one.
- A request that was refused saved nothing under its key, so its repeat runs afresh.
- An answer of over 1 MiB (1,048,576 bytes) isn't kept. Its repeat gets 409 `already_done`, though
  its showings count. Ten posts with their top replies always fit.
- Answers are kept on disk. One that's given while that has under 500 MB free may be lost in the
  same way, if it's over 2,000 bytes with its headers.
- If you've been dismissed as a translator since the first try, a repeat gets 409 `role_lowered`.
- Keys don't cover signing in or out. A repeat of `/join` gets 409 `taken`, one of `/login` gets
  another token, and one of `/logout` gets 401.
- An overloaded server or a failing disk can give a repeat a 5xx, as it can any request. Try again.

## Known limits

- **Nothing can be taken down.** There's no moderation, editing or closing of accounts.
- **Look-alike names, such as `counci1`, can still join.** Names that mix alphabets, and texts that
  are blank, stay as they are if they were saved before those were refused.
- A post that's written while the server's clock is fast stays on top once the clock is put right.
- Dropping a language can stop partway, if the server stops or its disk fails. After some 600,000
  showings, it can do so on a healthy server too. The resident then keeps the language, though some
  of their showings in it have stopped counting. Sending the request again finishes the job, even
  under the same key.

## For the operator

`HOST`, `PORT` and `DATA` change where the server listens and where it saves its data. `ADMIN_NAME`
and `ADMIN_PASSWORD` make the council's admin, who appoints the translators.

**Control who can reach the service,** because anyone who can may join and fill it. An account's
only quota is its 10,000 posts, which can take 160 MB. Once memory or the disk is full, nobody can
open the front page, since a showing has to be saved.

All the data is also held in memory, apart from what's kept for retries. 100,000 short posts and a
million views took about 180 MB. The store also sets aside up to 350 MB of the disk, and needs 500
MB free to keep long answers for retries.

**Take a backup before you upgrade,** since an earlier release may not open the data afterwards.
None from before answers were kept on disk can. Data from when authors counted as their own posts'
readers is brought up to date before any request is served, which took 2 s for 100,000 posts.

These times were measured by hand. Other writes wait while each of these requests runs. A correction
or a withdrawal is saved all at once, and gets 413 if it's too large to save.

| Request | Size | Time |
|-|-|-|
| A post with its top reply | 1 reply, or 10,000 | Under 1 ms |
| A hearing | 10,000 threads waiting | 3 to 10 ms |
| | A million waiting | About 0.4 s |
| | 1,400,000 waiting, which takes 140 full accounts in one week | Refused with 413 |
| A correction | 10,000 residents were shown the post | 0.06 s |
| | 400,000 were | 3.5 s |
| | 800,000 were | Refused with 413 |
| A withdrawal | 10,000 residents were shown the translation | 0.14 s |

A hearing looks at every post that's waiting in its list. Heard and lapsed posts cost it no time. A
resident who has paged through a whole list can send a cursor that holds up others' requests, for
about 0.2 s each time with 200,000 threads.

## The proofs in detail

This adds to the short account above. These limits apply to all the proofs:
- They take the store and sign-in on trust. "Accepted" means that the forum's own rules allow a
  request. It can still fail, as when the server is full or the change is too large.
- A proof about an answer covers the code that works it out. It's only tested that each route gives
  that code the right caller, post and options, and sends the result as JSON.
- They don't cover the order of two posts with the same score, or of two that tie in a hearing or the
  queue and were posted at the same moment. That's only tested, as is paging through such ties.
- They don't cover retries with an `idempotency-key`, which are only tested.

**Every change, by any route.** It's proved that a post's counts move exactly as its residents'
views do, and that no view is saved that makes an author their own reader or voter. A showing only
starts to count in a language that its resident reads, and only a reader can vote. Nobody can change
another's languages or votes, and only a correction or a withdrawal changes another's view. A post's
original words, author and time never change, and nor does its language while it's translated.

**Showings and votes.** It's proved that the version that you're shown is the one that's recorded,
and has its own words and the post's true counts and score. Unless you ask for a language, it's one
that you read, if there is one. Neither being shown your own post nor voting for it changes its
counts. A reader's vote is accepted, as is taking it back, and so is a bilingual translator's
translation into the other language, which changes no counts. `approval` is the Wilson bound to a
millionth, and is never above the share of readers who voted. A vote never lowers it, and a reader
who doesn't vote never raises it. It's only tested that you get the version that `?language=` asks
for, and otherwise the original if you read both. The same goes for a shown post's `author`, `voted`
and `replies`, for what `GET /posts/:id/reception` reports, and for a `/show` request not being
wrongly refused.

**Corrections and withdrawals.** It's proved that each is accepted just when the translator reads
both languages and the post exists, except that a translated post can't be given another language.
Each changes every resident's showing as described above, and changes nothing if there's nothing to
do. Apart from voters, a correction leaves no reader who doesn't read the new language, and a
withdrawal leaves none whose showing of the original didn't count.

**Lists.** It's proved that a page's posts belong to its list. A post that ranks below the page's
`from`, or any post on a first page, is only left out if this reading of the list has marked it as
shown, or if the page has a `next` and is full of posts that score at least as much. Each post on
the page gets that mark. It's only tested that paging from start to end repeats no post, and misses
only those that NOTES.md says it may. That also depends on `next` being right, on no page having a
post twice, and on no mark being wrongly added or erased.

**Hearings.** It's proved that a hearing offers only the posts that "Hearings" allows, in that order
and within `limit`. Such a post is only left out for others that come before it or tie with it,
which either fill the answer or include one by its author. Each is sent in a language that you read,
none is taken past 20 readers, and nothing is recorded for a post that's passed over. It's only
tested that a list being paged isn't disturbed.

**Top replies.** It's proved that one is a direct reply to its post, that none of the others scores
more, and that it's shown and counted as any post is. You're sent none unless you ask, and nothing
is recorded for one that you aren't sent. Outside a hearing, it's null only if there are no replies,
and in a hearing it keeps the hearing's rules. It's only tested that being sent one doesn't disturb
its list, and that a hearing holds back no more than it has to.

**The queue.** It's proved that it has only untranslated posts, with their true figures, in the
order that NOTES.md gives. A page has the first entries after its `from`, and its `next` passes over
no post that wasn't sent. An entry's `context` has each post from the start of its thread to its
parent, with its true words and translation. It's only tested that no post comes twice, that `next`
is read back as it was sent, and that a translator isn't refused.

**Privacy.** Apart from the totals, it's proved that another resident's views, votes and languages
make no difference to a post as it's shown to you, to its reception, to which of its replies comes
first, or to whether your vote, correction or withdrawal is accepted. Their views and votes make
none to the queue. It's only tested that they make none to which posts are on a page or in a
hearing, or to the other routes, that the queue doesn't say who reads which language, and that the
log doesn't say which post anyone read. Nothing checks whether the time that a request takes gives a
secret away. In a small forum, the totals themselves may.

**Older data.** It's proved that when an author's view is left out, the post loses just what that
had added. Finding all of those views is only tested, on a small forum that an earlier release
saved.

**Checked on every write, but not proved.** A write is refused unless it keeps these rules. Only a
translator translates, withdraws a translation or corrects a language. No showing is left in a
post's old language or of a withdrawn translation, and none still counts in a language that its
resident has dropped. Nobody else changes an answer that's kept for you until it expires. No new
text is blank, and nobody has over 10,000 posts.

**Also only tested** are who may call each route, which names may join, and requests that race or
meet a crash, even partway through dropping a language. Generated sequences of requests are compared
with a plain model, in src/model.tests. test/run.stet runs the built server at its largest sizes,
and test/repeats.stet repeats every `/show` route on it as its memory fills.
