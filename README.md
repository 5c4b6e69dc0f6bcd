# One Front Page, Two Languages

An HTTP residents' forum that ranks Welsh and English posts by their reception among people who
could read them, pooling votes across translations. SPEC.md has the brief, and NOTES.md the rules
and the open questions.

## Running it

    stet build
    ADMIN_NAME=council ADMIN_PASSWORD='choose a long password' tmp/main

It listens on 127.0.0.1:8080 and saves its data in data/. `HOST`, `PORT` and `DATA` change those.
All the data is also held in memory, apart from what's kept for retries: 100,000 short posts and a
million views took about 180 MB. The store also sets aside up to 350 MB of the disk.

**Anyone who can reach the service can join and fill it,** and nothing can be taken down. Once it's
full, nobody can open the front page. So a council has to control who reaches it.

Data from when authors counted is brought up to date before any request is served, which took 2 s
for 100,000 posts. No earlier release can open the data once this one has, so take a backup first.

Here Siân posts in Welsh, and then translates her post for Bob, who reads only English:

    call() { curl -s -X "$2" "127.0.0.1:8080$3" ${1:+-H "Authorization: Bearer $1"} --json "$4"; }
    field() { sed "s/.*\"$1\":\"\([^\"]*\)\".*/\1/"; }

    SIAN=$(call '' POST /join '{"name":"sian","password":"cyfrinair hir","reads":["cy","en"]}' | field token)
    BOB=$(call '' POST /join '{"name":"bob","password":"a long password","reads":["en"]}' | field token)
    ADMIN=$(call '' POST /login '{"name":"council","password":"choose a long password"}' | field token)

    ID=$(call $SIAN POST /posts '{"language":"cy","text":"Mae angen bws hwyr"}' | field id)
    call $SIAN POST /show/front-page        # She wrote it, so this isn't counted.
    call $BOB POST /show/front-page         # He can't read it, so this isn't counted.

    call $ADMIN PUT /translators/sian
    call $SIAN GET /translation-queue
    call $SIAN PUT /posts/$ID/translation '{"language":"en","text":"We need a late bus"}'
    call $BOB POST /show/front-page         # Now he gets the English, and is its first reader.
    call $BOB PUT /posts/$ID/vote
    call $BOB GET /posts/$ID/reception

## Routes

A language is `cy` or `en`. Every route but `/join`, `/login` and `/healthz` needs a bearer token.

| Route | Body | What it does |
|-|-|-|
| `POST /join` | `name`, `password`, `reads` | Makes a resident, and returns a `token` |
| `POST /login` | `name`, `password` | Returns a `token`, which `POST /logout` ends |
| `GET /me` | | Returns your name and languages |
| `PUT /me/languages` | `reads` | Changes the languages that you read |
| `POST /posts` | `language`, `text` | Starts a thread, and returns its `id` |
| `POST /posts/:id/replies` | `language`, `text` | Replies, and returns the reply's `id` |
| `POST /show/front-page` | | Shows the threads, in order of score |
| `POST /show/posts/:id/replies` | | Shows a post's direct replies, in order of score |
| `POST /show/posts/:id` | | Shows one post |
| `POST /show/hearing` | | Shows a few threads that are waiting for readers |
| `POST /show/posts/:id/hearing` | | Shows a few of a post's direct replies that are waiting |
| `GET /posts/:id/reception` | | Returns its counts and score, its `hearing`, and what's recorded of your own view and vote |
| `PUT`, `DELETE /posts/:id/vote` | | Approves of someone else's post, or takes that back |
| `GET /translation-queue` | | For translators: what to translate next, each with its `context` |
| `PUT /posts/:id/translation` | `language`, `text` | For translators: adds or corrects the other version |
| `DELETE /posts/:id/translation` | | For translators: withdraws the other version, if there is one |
| `PUT /posts/:id/language` | `language` | For translators: corrects the language of an untranslated post |
| `PUT`, `DELETE /translators/:name` | | For the admin: appoints or dismisses a translator |

Joining gets 400 `bad_name` if a name has both a Latin letter and a Greek or Cyrillic one. **Other
look-alikes, such as `counci1`, can still join,** and older accounts keep their names.

The `/show` routes are POSTs because they record what you were shown, so a client should call them
only for what it displays. They give you the original if you read it, else the translation, else the
original with `can_read` false. `?language=cy` asks for that version wherever there is one, except
in a hearing. `?top_reply=true` adds each post's leading reply (see below).

Lists take `?limit=` (1 to 100, or 20 if it's left out), and `?from=` with the last page's `next`. A
post may have 4,000 characters and a translation 8,000. Replies go 100 deep, and a resident may
write 10,000 posts. A text gets 400 if it has only whitespace, control characters and Unicode's
default ignorable characters, though older ones like that stay. Others are kept exactly as sent.

Showing a page can lower its posts, so asking for it again may give others, and the later pages
leave out both lots. So a client that may retry should send a key.

## Retries

Send an `idempotency-key` header with a write, and the same request and key if you retry. The repeat
changes nothing and gets the first answer, however much others have read or written, and after a
restart. Another request under that key gets 409 `key_reused`. These are the limits:
- A key lasts 24 hours, and a request under it then runs afresh. An account may have 100,000 keys at
  a time, and then gets 429 for a new one.
- A request that was refused saved nothing under its key, so its repeat runs afresh.
- An answer of over 1 MiB (1,048,576 bytes) isn't kept. Its repeat gets 409 `already_done`, though
  its showings count. Ten posts with their top replies always fit.
- Answers are kept on disk. One that's given while that has under 500 MB free may be lost in the
  same way, if it's over 2,000 bytes with its headers.
- If you've been dismissed as a translator since the first try, a repeat gets 409 `role_lowered`.
- Keys don't cover signing in or out. A repeat of `/join` gets 409 `taken`, one of `/login` gets
  another token, and one of `/logout` gets 401.
- An overloaded server or a failing disk can give a repeat a 5xx, as it can any request. Try again.

## Top replies

To display where each discussion has got to, add `?top_reply=true` to any `/show` route:

    call $SIAN POST /posts/$ID/replies '{"language":"en","text":"Even on Sundays"}'
    call $BOB POST '/show/front-page?top_reply=true'
    # {"posts":[{"id":…,"text":"We need a late bus",…,
    #            "top_reply":{"id":…,"text":"Even on Sundays",…}}],"next":null}

Each post gains `top_reply`: the direct reply that would come first in its list of replies, or null
if it has none. That's in the form that lists use, with no `top_reply` of its own, and its version
is chosen by the same rule as its post's. It's a showing like any other, so display it, and let the
resident vote. Without the option, or with `top_reply=false`, there's no such field.

Top replies take up none of `limit`, and don't change the posts, their order or `next`. Opening a
post with its top reply took under a millisecond, whether it had one reply or 10,000.

**A hearing holds back a top reply that would break its own rules** (below), so there `top_reply`
may be null though `replies` isn't 0. The reply has to be waiting, and one that you can read, didn't
write and aren't a reader of. Its author mustn't have written one of the offered posts, or an
earlier top reply in the answer.

## Hearings

A post needs readers to rise, so a client displays a few little-read posts beside each list:

    call $BOB POST /show/front-page
    call $BOB POST '/show/hearing?limit=3'  # {"posts":[…]}, each in the form that lists use

    call $BOB POST /show/posts/$ID/replies
    call $BOB POST /show/posts/$ID/hearing

Ask for the list first and wait for its reply, so that the hearing leaves out what the resident could
read there. `limit` is 1 to 20, or 5 if it's left out. The answer may be empty. There's no paging,
since asking again gives the next posts, so send an `idempotency-key` if you may retry. Each post
that's sent is a showing like any other: display them all, and let the resident vote.

A post's `hearing` is `heard` while it has 20 readers or more. With fewer, it's `waiting` until it's
seven days old, and then `lapsed`. You're offered the waiting posts that you can read, didn't write
and aren't a reader of. The post that more residents can't read comes first, then the one with fewer
readers, and then the earlier. An answer has only the first of each author's.

Heard and lapsed posts cost a hearing no time. It looks at every post that's waiting in its list,
and other writes wait for it. That took 3 to 10 ms with 10,000 threads waiting, and about 0.4 s with
a million. With 1,400,000, which takes 140 full accounts in one week, it was refused with 413.

## Correcting a post's language

Earlier showings become showings in the corrected language, and votes stand. A showing that counted
goes on counting only if its resident reads that language **at the moment of the correction**. The
server doesn't know what they read when they were shown it, so someone who has added the language
since then still counts. A showing that didn't count doesn't start to, until they're shown it again.

A correction is saved all at once, and other writes wait for it. That took 0.06 s for a post that
10,000 residents had been shown, and 3.5 s for 400,000. With 800,000 it was refused with 413.

## Withdrawing a translation

Replacing a translation keeps the post's counts. If it should never have counted, as when it's in the
wrong language, any translator can withdraw it. The post is then back in the queue, and may be
corrected or translated afresh. Every showing of the withdrawn version becomes `unseen`, and stops
counting. Showings of the original stand. So do votes, and a voter is a reader while their vote does.

Like a correction, a withdrawal is saved all at once, other writes wait for it, and it gets 413 if
it's too large to save. It took 0.14 s for a translation that 10,000 residents had been shown.

## The ranking

- `readers` are the residents who were shown either version in a language that they read, and
  `votes` are those of them who approve. The post's author is never among them.
- `approval` is the lower end of the Wilson score interval for votes out of readers, at two standard
  errors, in millionths. So 18 votes from 20 readers beat 60 from 400, and 30 from 50 beat 1 from 1.
- `score` is `approval` less the post's age in seconds. A day costs 8.64 percentage points.
- The queue has every untranslated post and reply. Its `priority` is `approval` times `locked_out`,
  the number of residents who don't read the post's language. An entry's `context` is the chain of
  posts that it answers, oldest first, and `needs_translation` marks those that its new readers
  couldn't read either.

## What's proved, and what's only tested

These limits apply to all the proofs below:
- They take the store and sign-in on trust. "Accepted" means that the forum's own rules allow a
  request. It can still fail, as when the server is full or the change is too large.
- A proof about an answer covers the code that works it out. It's only tested that each route gives
  that code the right caller, post and options, and sends the result as JSON.
- They don't cover the order of two posts with the same score, or of two that tie in a hearing or the
  queue and were posted at the same moment. That's only tested, as is paging through such ties.
- They don't cover retries with an `idempotency-key`, which are only tested. test/repeats.stet
  repeats every `/show` route on the built server as its memory fills.

Proved of every change, whichever route makes it:
- A post's readers and votes move exactly as its residents' views do. A resident has one view for
  both versions, which is worth at most one reader and one vote. No view is saved that makes an
  author a reader or a voter of their own post.
- A showing only starts to count in a language that its resident reads.
- Only a post's reader can vote for it, and nobody can change another's languages or votes. Another's
  view only changes by having its showing moved along with its post's language, or by forgetting a
  translation as that's withdrawn.
- A post's original words, author and time of posting never change, and nor does its language
  while it's translated. A translation can be replaced or withdrawn.

Proved of showings, votes and scores:
- Showing you a post in a language that you don't read changes no post's counts.
- The version that you're shown is the one that's recorded, and it comes with its own words and the
  post's true readers, votes and score. Unless you ask for a language, it's one that you read, if
  there is one.
- Showing you your own post changes none of its counts. Your vote for it is refused, and neither
  that nor taking a vote back changes anything.
- A reader's vote is accepted, and so is taking it back. A translator who reads both languages can
  translate any post, and that changes no counts.
- When the showings in a dropped language stop counting, no post loses a vote or gains a reader.
- Posts with the same counts and age have the same score, whatever their language.
- `approval` is the Wilson bound to a millionth, and is never above the share of readers who voted.
  A vote never lowers it, and a reader who doesn't vote never raises it.
- Only tested: that you get the version that `?language=` asks for, and otherwise the original if
  you read both. The same goes for a shown post's `author`, `voted` and number of `replies`, for
  what `GET /posts/:id/reception` reports, and for a `/show` request not being wrongly refused.

Proved of correcting a post's language:
- It's accepted just when the translator reads both languages, and the post exists and is either
  untranslated or already in that language. In that last case nothing changes.
- Otherwise the post has the new language, and every resident's showing is moved as described above.
- No vote changes, no post gains a reader, and no resident who doesn't read the new language is left
  counting against the post.

Proved of withdrawing a translation:
- It's accepted just when the translator reads both languages and the post exists. If there's no
  translation, nothing changes.
- Otherwise the translation is gone and the post is untranslated. Every resident's showing of that
  version is forgotten, and the rest of their view of the post is as it was.
- No vote changes, no post gains a reader, and only residents whose showing of the original counted
  are left counting against the post.

Proved of older data: when an author's view is left out, the post loses just what that had added.
Finding all of those views is only tested, on a small forum that the last release saved.

Proved of a page of the front page or of replies, where a *visit* is one reading of a list, from its
first page on:
- Its posts belong to that list, and the scores that it shows never rise down the page.
- A first page leaves a post out only if it's full of posts that score at least as much, and it then
  has a `next`. The same goes for a later page, among the posts that rank below its `from`, apart
  from those that are marked as already shown in this visit.
- Each post on the page is given that mark, so that the visit's later pages leave it out. Marking it
  for another visit doesn't undo that.
- Only tested: that paging from start to end repeats no post, and misses only those that NOTES.md
  says it may. That also depends on `next` being the right place, on no page having a post twice,
  and on no mark being wrongly added or erased.

Proved of a hearing:
- It offers only posts that are waiting in its list, and that you can read, didn't write and aren't a
  reader of. There are no more than `limit`, each by a different author, in the order that
  "Hearings" gives.
- Such a post is only left out if the answer is full of posts that come before it or tie with it, or
  if one of those is by the same author.
- Each is sent in a language that you read, with its counts from just before, and is recorded. None
  is taken past 20 readers, and nothing is recorded for a post that's passed over.
- Only tested: that a list being paged isn't disturbed.

Proved of top replies, on every `/show` route:
- One that you're sent is a direct reply to its post, and none of the others scores more. Outside a
  hearing, it's null only if the post has no replies.
- It comes with its own words and its counts from just before, and its version is chosen by the same
  rule as its post's. Being sent it counts, and is recorded, just as opening that version would be.
- You're sent none unless you ask, and nothing is recorded for a reply that you aren't sent.
- In a hearing, it's waiting, and you can read it, didn't write it and aren't a reader of it. Nothing
  else in the answer is by its author, and it isn't taken past 20 readers.
- Only tested: that being sent one isn't a visit to its list, and that a hearing holds back no more
  than it has to.

Proved of the translators' queue:
- It has only untranslated posts, with their true `approval`, `locked_out` and `priority`, in the
  order that NOTES.md gives. Cutting it short drops no post that's ahead of one that it keeps.
- A page has the first entries after its `from`. Its `next` is past those, passes over no post that
  wasn't sent, and is null only at the queue's end.
- An entry's `context` runs from the start of its thread to its parent with none missing, and has
  each post's own words, its translation and whether it needs one.
- Only tested: that no post comes twice, that `next` is read back as it was sent, and that a
  translator isn't refused.

Proved of privacy, apart from what the totals show, such as a post's numbers of readers and votes:
- Another resident's views, votes and languages make no difference to a post as it's shown to you,
  to its reception, to which of its replies comes first, or to whether your vote, correction or
  withdrawal is accepted. Their views and votes make none to the queue.
- Only tested: that they make none to which posts are on a page or in a hearing, or to the other
  routes, that the queue doesn't say who reads which language, and that the log doesn't say which
  post anyone read.
- Nothing checks whether the time that a request takes gives a secret away. In a small forum, the
  totals themselves may.

Checked on every write, which is refused if it fails: only a translator translates, withdraws a
translation or corrects a language, a correction leaves no showing in the old language, a withdrawal
leaves none of its translation, no showing still counts in a language that its resident has dropped,
nobody else changes an answer that's kept for you until it expires, no new text is blank, and nobody
has over 10,000 posts.

Also only tested: who may call each route, which names may join, and requests that race or meet a
crash, even partway through dropping a language. Generated sequences of requests are compared with a
plain model, which pages through the lists and the queue and asks for hearings and top replies, and
test/run.stet runs the built server at its largest sizes.
