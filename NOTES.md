# Notes

## Open questions
SPEC.md is a short brief. Each of these is a guess that the owner may want to change.
- **Who is a resident?** Anyone who joins. Nothing checks an address, or that one person has one
  account, so "counts once" means once for each account.
- **Are there votes against?** No. A vote is an approval, and a reader who doesn't vote is the only
  thing that lowers a post's estimate.
- **What if a resident's languages change?** Adding a language doesn't make earlier showings count,
  since they couldn't read them then. Dropping one is taken as a correction, so earlier showings in
  it stop counting. Votes that they had cast stand.
- **Who translates?** Residents whom the council's admin appoints. Votes are pooled, so a bad
  translation could sink somebody else's post.
- **Which earlier replies are needed to understand a post?** The chain that it answers, back to the
  start of its thread, and not the other replies beside those.
- **How many visits can one resident have going?** Each post remembers the four newest that showed
  it to them. An older visit leaves that post out, since it might otherwise repeat it.
- **Can anything be taken down?** No. The brief has no moderation, editing or closing of accounts.
  A public forum would need them before it opened.
- **Who corrects a post's language?** Nobody can. If a Welsh post is sent as `en`, each showing to
  an English-only resident counts against it, and it can't be translated into English. Translators
  could be allowed to relabel it.
- **Should an author's own vote count?** It does, and one vote from one reader (20%) beats 60 from
  400 (12%). On the front page other readers soon correct that, but a reply that nobody opens keeps
  its place in the queue. Leaving authors out of the counts would stop it.
- **Should a page that's asked for twice be the same?** Only if it's sent with an `idempotency-key`.
  Otherwise a resident whose first reply was lost can miss its posts, and still count as their
  reader. The server could keep each page instead, at a cost in memory.
- **Should anyone be able to take back having read a post?** Dropping a language and adding it again
  does that for all that they didn't vote for, which raises those posts. Nothing limits how often.
- **How much may one account cost?** Its 10,000 posts can take 160 MB. Once memory or the disk is
  full, nobody can open the front page, since a showing has to be saved. A resident who has paged
  through a whole list can also send a cursor that holds up others' requests, for about 0.2 s each
  time with 200,000 threads. Checking residents, or a lower quota, would limit both.

## Rules that must always hold
1. Being shown a post in a language that I can't read never counts against it.
2. I count at most once as a post's viewer and once as its voter, whichever versions I see, and
   however often.
3. I can only vote for a post that I was shown in a language that I read, and nobody else can
   change my languages, views or votes.
4. Posts with the same counts and age score the same, in Welsh or in English.
5. A post's estimate is cautious: it's never above the share of its readers who approve, and a vote
   never lowers it.
6. Translating my post never changes my words, its age or its counts, and only a translator can do it.
7. The translators' queue leaves out no untranslated post, leads with those that the most residents
   are likely to be glad of, and gives each with everything that it answers.

## Other rules
- An author counts as a reader and a voter of their own post, like anyone else.
- A post's age runs from when its original was posted, in whole seconds of the server's clock.
- Of two posts with the same score, the newer comes first.
- A shown post's `reception` is as it stood just before that showing was counted.
- Paging through a list doesn't repeat a post that has fallen since it was shown, however many other
  visits the reader has going, as in other tabs. Until they start again, they miss a post that rises
  past their place, or that four newer visits of theirs have shown them. A page that's asked for
  twice counts as shown both times.
- Paging through the queue gives each waiting post once, whatever is translated meanwhile and
  whoever joins. Until they start again, a translator misses a post that's written or rises ahead of
  their place, and may be sent one again if it has fallen.
- Age doesn't lower a post's priority in the queue. Ties go to the post that more residents can't
  read, then to the higher approval, and then to the newer.
- Reading the queue counts as no showing. Its page ends early after a megabyte of text, but an
  entry's context is never cut short.
- A translator has to state both languages. Any translator may correct any translation, which keeps
  its post's counts. A dismissed translator's translations stay.
- A name is only a name, even if it looks like an email address. The admin should ask a translator
  what theirs is before appointing them.
- The admin may translate too, and is a resident only once they've stated their languages.
- If the server stops or its disk fails while a resident drops a language, they may keep it though
  some of their showings in it have stopped counting. Sending the request again finishes the job.
- Nobody is sent another resident's languages, views or votes, apart from the totals.
