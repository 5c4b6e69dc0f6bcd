# One Front Page, Two Languages

An HTTP residents' forum that ranks Welsh and English posts by their reception among people who
could read them, pooling votes across translations. SPEC.md has the brief, and NOTES.md the rules
and the open questions.

## Running it

    stet build
    ADMIN_NAME=council ADMIN_PASSWORD='choose a long password' tmp/main

It listens on 127.0.0.1:8080 and saves its data in data/. `HOST`, `PORT` and `DATA` change those.
All the data is also held in memory: 100,000 short posts and a million views took 190 MB.

Here Siân posts in Welsh and votes, and then translates her post for Bob, who reads only English:

    call() { curl -s -X "$2" "127.0.0.1:8080$3" ${1:+-H "Authorization: Bearer $1"} --json "$4"; }
    field() { sed "s/.*\"$1\":\"\([^\"]*\)\".*/\1/"; }

    SIAN=$(call '' POST /join '{"name":"sian","password":"cyfrinair hir","reads":["cy","en"]}' | field token)
    BOB=$(call '' POST /join '{"name":"bob","password":"a long password","reads":["en"]}' | field token)
    ADMIN=$(call '' POST /login '{"name":"council","password":"choose a long password"}' | field token)

    ID=$(call $SIAN POST /posts '{"language":"cy","text":"Mae angen bws hwyr"}' | field id)
    call $SIAN POST /show/front-page
    call $SIAN PUT /posts/$ID/vote
    call $BOB POST /show/front-page         # He can't read it, so this isn't counted.

    call $ADMIN PUT /translators/sian
    call $SIAN GET /translation-queue
    call $SIAN PUT /posts/$ID/translation '{"language":"en","text":"We need a late bus"}'
    call $BOB POST /show/front-page         # Now he gets the English, and is its second reader.
    call $BOB GET /posts/$ID/reception

## Routes

A language is `cy` or `en`. Every route but `/join`, `/login` and `/healthz` needs a bearer token.

| Route | Body | What it does |
|-|-|-|
| `POST /join` | `name`, `password`, `reads` | Makes a resident, and returns a `token` |
| `POST /login` | `name`, `password` | Returns a `token`, which `POST /logout` ends |
| `GET /me` | | Returns your name and languages |
| `PUT /me/languages` | `reads` | Changes the languages that you read |
| `POST /posts` | `language`, `text` | Starts a thread, and returns its `id` |
| `POST /posts/:id/replies` | `language`, `text` | Replies, and returns the reply's `id` |
| `POST /show/front-page` | | Shows the threads, in order of score |
| `POST /show/posts/:id/replies` | | Shows a post's direct replies, in order of score |
| `POST /show/posts/:id` | | Shows one post |
| `GET /posts/:id/reception` | | Returns its counts and score, and what's recorded of your own view and vote |
| `PUT`, `DELETE /posts/:id/vote` | | Approves of a post, or takes that back |
| `GET /translation-queue` | | For translators: what to translate next, each with its `context` |
| `PUT /posts/:id/translation` | `language`, `text` | For translators: adds or corrects the other version |
| `PUT`, `DELETE /translators/:name` | | For the admin: appoints or dismisses a translator |

The `/show` routes are POSTs because they record what you were shown, so a client should call them
only for what it displays. They give you the original if you read it, else the translation, else the
original with `can_read` false. `?language=cy` asks for that version wherever there is one.

Lists take `?limit=` (1 to 100, or 20 if it's left out), and `?from=` with the last page's `next`. A
post may have 4,000 characters and a translation 8,000. Replies go 100 deep, and a resident may
write 10,000 posts.

## The ranking

- `readers` are the residents who were shown either version in a language that they read, and
  `votes` are those of them who approve.
- `approval` is the lower end of the Wilson score interval for votes out of readers, at two standard
  errors, in millionths. So 18 votes from 20 readers beat 60 from 400, and 30 from 50 beat 1 from 1.
- `score` is `approval` less the post's age in seconds. A day costs 8.64 percentage points.
- The queue has every untranslated post and reply. Its `priority` is `approval` times `locked_out`,
  the number of residents who don't read the post's language. An entry's `context` is the chain of
  posts that it answers, oldest first, and `needs_translation` marks those that its new readers
  couldn't read either.

## What's proved, and what's only tested

Proved, taking the store and sign-in on trust:
- Showing you a post in a language that you don't read changes no post's counts. The version that
  you're shown is the one that's recorded.
- In every change, a post's readers and votes move exactly as its residents' views do. A resident
  has one view for both versions, which is worth at most one reader and one vote.
- Only a post's reader can vote for it, and nobody can change another's languages, views or votes.
- Posts with the same counts and age have the same score, whatever their language, and the key that
  lists are sorted by puts posts in order of score.
- `approval` is the Wilson bound to a millionth, and is never above the share of readers who voted.
  A vote never lowers it, and a reader who doesn't vote never raises it.
- A post's words, author, language and age never change, and translating it changes no counts.
- The chain of posts that's found for a queue entry runs from the start of its thread to its
  parent, with none missing.

Checked on every write, which is refused if it fails: only a translator translates, no showing still
counts in a language that its resident has dropped, and nobody has over 10,000 posts.

Only tested: what's in the queue and its order, the pages of each list, the JSON that's sent, who may
call each route, and requests that race or meet a crash. Generated sequences of requests are compared
with a plain model, and test/run.stet runs the built server at its largest sizes.
