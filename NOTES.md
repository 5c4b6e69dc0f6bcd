# Notes

## Open questions
None.

## Rules that must always hold
1. Being shown a post in a language that I can't read never counts against it. If its language is
   corrected, that goes by what I read at the moment of the correction.
2. I count at most once as a post's viewer and once as its voter, whichever versions I see, and
   however often.
3. I can only vote for a post that I was shown in a language that I read, and nobody else can
   change my languages, views or votes, except that correcting a post's language moves my showing
   of it to that language, and withdrawing a translation forgets my showing of that.
4. Posts with the same counts and age score the same, in Welsh or in English.
5. A post's estimate is cautious: it's never above the share of its readers who approve, and a vote
   never lowers it.
6. Translating my post never changes my words, its age or its counts, and only a translator can do it.
7. The translators' queue leaves out no untranslated post, leads with those that the most residents
   are likely to be glad of, and gives each with everything that it answers.
8. A post's language only changes when a translator corrects it, while it has no translation. It
   keeps its id, words, author, age and replies.
9. Correcting a post's language never changes a vote or adds a reader, and leaves nobody counting
   against the post who doesn't read its language.
10. Nothing that I'm shown or vote for as a post's author changes its counts.
11. A hearing only shows me waiting posts that I can read, didn't write, and am not already a reader
    of. A post is waiting while it has fewer than 20 readers and is under 604,800 seconds old.
12. A waiting post that I could be offered is only left out if my answer is full of posts that come
    before it, or has one by its author that does. The post that more residents can't read comes
    first, then the one with fewer readers, and then the earlier.
13. A hearing has at most one post by each author, and never takes a post past 20 readers.
14. A hearing never makes a list that's being paged repeat a post or leave one out.
15. A top reply that I'm sent is the first of that post's replies, and counts just as it would if I
    had opened that version myself.
16. Unless I ask for top replies, I'm sent none, and none is recorded as shown to me.
17. Repeating a request under its key changes nothing and gets me the first answer, within the limits
    that README.md gives.
18. Withdrawing a translation never changes a vote or adds a reader, and leaves nobody counting
    against the post who was shown only that translation.

## Other rules
The owner has decided these, which SPEC.md left open:
- A resident is anyone who joins. Nothing checks an address, or that one person has one account, so
  "counts once" means once for each account. One person with 20 accounts can end a post's hearing.
- There are no votes against. A reader who doesn't vote is all that lowers a post's estimate.
- Adding a language doesn't make earlier showings count. Dropping one stops earlier showings in it
  from counting, and votes stand. So dropping a language and adding it again takes back having read
  all that one didn't vote for, and nothing limits how often.
- Translators are residents whom the council's admin appoints.
- The earlier replies that are needed to understand a post are the chain that it answers, back to
  the start of its thread, and not the other replies beside those.
- Each post remembers the four newest of a resident's visits that showed it to them. An older visit
  leaves that post out, since it might otherwise repeat it.
- Nothing can be taken down. There's no moderation, editing or closing of accounts.
- A page that's asked for twice is only the same if it's sent with an `idempotency-key`. Otherwise a
  resident whose first reply was lost can miss its posts, and still count as their reader.
- An account's only quota is its 10,000 posts, which can take 160 MB. Once memory or the disk is
  full, nobody can open the front page, since a showing has to be saved. A resident who has paged
  through a whole list can also send a cursor that holds up others' requests, for about 0.2 s each
  time with 200,000 threads.
- An author is never a reader or a voter of their own post, in either version, even in data that was
  saved when they were. They're shown it like anyone else, and `you` records that. Their vote gets
  409 `own_post`, and taking one back changes nothing. Its translator counts like any resident.
- A correction is refused as a translation is. Giving the language that the post already has changes
  nothing, and otherwise a translated post gets 409 `already_translated`. It may be corrected again.
- A correction makes earlier showings into showings in the corrected language. One that counted goes
  on counting only if its resident reads that language, and one that didn't still doesn't. A voter
  remains a reader while their vote stands.
- A translator may correct a post and correct it back, since the council appoints them and can
  dismiss them. That sheds the readers who read only one language and didn't vote, even on the
  translator's own post, and nothing records who did it.
- Top replies take up none of `limit`, and don't change which posts are sent, their order or `next`.
  Being sent one isn't a visit to its list. Its version is chosen by the same rule as its post's.
- Rules 11 and 13 cover a hearing's top replies. There `top_reply` is null, and nothing is recorded,
  if the first reply would break them. No other reply takes its place.

These are the program's own choices:
- A correction moves the author's own showing in `you` by the same rule, though it never counts.
- A withdrawal also forgets the author's showing of the translation. It doesn't make a list that's
  being paged send the post again, and nothing records who did it.
- A post's age runs from when its original was posted, in whole seconds of the server's clock.
- Of two posts with the same score, the newer comes first.
- A shown post's `reception` is as it stood just before that showing was counted.
- Paging through a list doesn't repeat a post that has fallen since it was shown, however many other
  visits the reader has going, as in other tabs. Until they start again, they miss a post that rises
  past their place, or that four newer visits of theirs have shown them. A page that's asked for
  twice counts as shown both times.
- Paging through the queue gives each untranslated post once, whatever is translated meanwhile and
  whoever joins. Until they start again, a translator misses a post that's written or rises ahead of
  their place, and may be sent one again if it has fallen. A post whose language is corrected takes
  a new place, so it too may be missed or sent again, as may one whose translation is withdrawn.
- In a hearing, posts that tie and were posted at the same moment come in the order of their ids.
- A hearing ignores `?language=` and `?from=` even if a list would refuse their values.
- `?top_reply=` also takes `1`, `yes` and `on` for true, and `0`, `no` and `off` for false, in either
  case. An empty value gets 400.
- Age doesn't lower a post's priority in the queue. Ties go to the post that more residents can't
  read, then to the higher approval, and then to the newer.
- Reading the queue counts as no showing. Its page ends early after a megabyte of text, but an
  entry's context is never cut short.
- A translator has to state both languages. Any translator may correct any translation, which keeps
  its post's counts. A dismissed translator's translations stay.
- A name is only a name, even if it looks like an email address. The admin should ask a translator
  what theirs is before appointing them.
- The admin may translate too, and is a resident only once they've stated their languages.
- If the server stops or its disk fails while a resident drops a language, they may keep it though
  some of their showings in it have stopped counting. Sending the request again finishes the job,
  even under the same key.
- Nobody is sent another resident's languages, views or votes, apart from the totals. The fall in a
  post's readers at a withdrawal is such a total: it says how many had only read the translation.
