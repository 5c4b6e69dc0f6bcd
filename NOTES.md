# Notes

## Rules that must always hold
1. Being shown a post in a language that I can't read never counts against it. Correcting its
   language or withdrawing its translation never changes a vote or adds a reader. A correction leaves
   nobody counting against the post who doesn't read its language at that moment, and a withdrawal
   leaves nobody who was shown only that translation.
2. I count at most once as a post's viewer and once as its voter, whichever versions I see and
   however often, and never if I wrote it. I can only vote for a post that I was shown in a language
   that I read.
3. Nobody else can change my languages, views, votes or posts, except that a translator may:
   - translate my post, which leaves its counts alone
   - withdraw a translation, which forgets my showing of it
   - correct an untranslated post's language, which moves my showing of it to that language.

   A post always keeps its id, words, author, age and replies.
4. Posts with the same counts and age score the same, in Welsh or in English.
5. A post's estimate is cautious: it's never above the share of its readers who approve, and a vote
   never lowers it.
6. The translators' queue leaves out no untranslated post, leads with those that the most residents
   are likely to be glad of, and gives each with everything that it answers.
7. A hearing only shows me waiting posts that I can read, didn't write, and am not already a reader
   of. It has at most one by each author, and takes none past 20 readers. That covers its top replies
   too. A post is waiting while it has fewer than 20 readers and is under 604,800 seconds old.
8. A waiting post that I could be offered is only left out if my answer is full of posts that come
   before it, or has one by its author that does. The post that more residents can't read comes
   first, then the one with fewer readers, and then the earlier.
9. A hearing never makes a list that's being paged repeat a post or leave one out.
10. I'm only sent a top reply if I ask, and none is recorded otherwise. It's the first of its post's
    replies, and counts just as it would if I had opened that version myself.
11. Repeating a request under its key changes nothing and gets me the first answer, within the limits
    that README.md gives.

## Other rules
The owner has decided these, which SPEC.md left open:
- A resident is anyone who joins. Nothing checks an address, or that one person has one account, so
  "counts once" means once for each account. One person with 20 accounts can end a post's hearing.
- There are no votes against. A reader who doesn't vote is all that lowers a post's estimate.
- Adding a language doesn't make earlier showings count. Dropping one stops earlier showings in it
  from counting, and votes stand. So dropping a language and adding it again takes back having read
  all that one didn't vote for, and nothing limits how often.
- An author is shown their post like anyone else, and `you` records that. Their vote gets 409
  `own_post`, and taking one back changes nothing. A post's translator counts like any resident.
- A translator may correct a post and correct it back, since the council appoints them and can
  dismiss them. That sheds the readers who read only one language and didn't vote, even on the
  translator's own post.
- A *visit* is one reading of a list, from its first page on. Each post remembers the four newest of
  a resident's visits that showed it to them. An older visit leaves that post out, since it might
  otherwise repeat it.

These are the program's own choices:
- A correction or a withdrawal changes the author's own showing in `you` as it does anyone's. Nothing
  records who made either.
- A post's age runs from when its original was posted, in whole seconds of the server's clock.
- Of two posts with the same score, the newer comes first.
- Paging through a list doesn't repeat a post that has fallen since it was shown, however many other
  visits the reader has going, as in other tabs. Until they start again, they miss a post that rises
  past their place, or that four newer visits of theirs have shown them.
- Paging through the queue gives each untranslated post once, whatever is translated meanwhile and
  whoever joins. Until they start again, a translator misses a post that's written or rises ahead of
  their place, and may be sent one again if it has fallen. A post whose language is corrected takes
  a new place, so it too may be missed or sent again, as may one whose translation is withdrawn.
- In a hearing, posts that tie and were posted at the same moment come in the order of their ids.
- A hearing ignores `?language=` and `?from=` even if a list would refuse their values.
- `?top_reply=` also takes `1`, `yes` and `on` for true, and `0`, `no` and `off` for false, in either
  case. An empty value gets 400.
- Age doesn't lower a post's priority in the queue. Ties go to the post that more residents can't
  read, then to the higher approval, and then to the newer.
- Reading the queue counts as no showing. Its page ends early after a megabyte of text, but an
  entry's context is never cut short.
- A translator has to state both languages, to translate, withdraw or correct. Any translator may
  replace any translation. A dismissed translator's translations stay.
- A name is only a name, even if it looks like an email address. The admin should ask a translator
  what theirs is before appointing them.
- The admin may translate too, and is a resident only once they've stated their languages.
- Nobody is sent another resident's languages, views or votes, apart from the totals. The fall in a
  post's readers at a withdrawal is such a total: it says how many had only read the translation.
