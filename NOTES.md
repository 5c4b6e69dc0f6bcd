# Notes

## Open questions
SPEC.md is a short brief. Each of these is a guess that the owner may want to change.
- **Who is a resident?** Anyone who joins. Nothing checks an address, or that one person has one
  account, so "counts once" means once for each account.
- **Are there votes against?** No. A vote is an approval, and a reader who doesn't vote is the only
  thing that lowers a post's estimate.
- **What if a resident's languages change?** Adding a language doesn't make earlier showings count,
  since they couldn't read them then. Dropping one is taken as a correction, so earlier showings in
  it stop counting. Votes that they had cast stand.
- **Who translates?** Residents whom the council's admin appoints. Votes are pooled, so a bad
  translation could sink somebody else's post.
- **Which earlier replies are needed to understand a post?** The chain that it answers, back to the
  start of its thread, and not the other replies beside those.
- **Can anything be taken down?** No. The brief has no moderation, editing or closing of accounts.
  A public forum would need them before it opened.

## Rules that must always hold
1. Being shown a post in a language that I can't read never counts against it.
2. I count at most once as a post's viewer and once as its voter, whichever versions I see, and
   however often.
3. I can only vote for a post that I was shown in a language that I read, and nobody else can
   change my languages, views or votes.
4. Posts with the same counts and age score the same, in Welsh or in English.
5. A post's estimate is cautious: it's never above the share of its readers who approve, and a vote
   never lowers it.
6. Translating my post never changes my words, its age or its counts, and only a translator can do it.
7. The translators' queue leaves out no untranslated post, leads with those that the most residents
   are likely to be glad of, and gives each with everything that it answers.
