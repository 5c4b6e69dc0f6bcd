# Reviews

## 2027-01-09, of 202834f

### What I tried
All of this was on the built server, and only the bug below turned up.
- 64,000 random steps with 42 kills, against a model written for this review. They covered lists,
  hearings, top replies, votes, translations, corrections, dropped languages and the queue.
- Strangers and the wrong roles, odd names, ids, text, cursors and options, and reused keys.
- 40 residents racing for a post's 20 places, 20 twins under one key, and 48,000 racing requests
  with three kills. Each post's counts still matched its residents' views.
- The 101st level of replies, the 10,001st post, paging through 300,000 threads, and dropping a
  language after that (9 s). A second server on the same data, and a file cut short, were refused.

I didn't try posts that are seven days old, or the last release's data.

### Bug: once half of memory is used, a retry with an `idempotency-key` loses an ordinary page
One resident can bring that about for everyone in seconds, just by reading.

**Input.** Start a new forum with `STET_MEMORY=256M`. Bob, Eve, Huw and Siân join.
1. Bob writes 100 threads with a reply each, all of 4,000 characters.
2. Eve sends `POST /show/front-page?limit=100&top_reply=true` 150 times, each with a new key. That
   takes 3 s. (With `STET_MEMORY=1G`, 700 times did it, in 13 s.)
3. Siân posts A, of 4,000 characters, in Welsh. Huw reads both languages.
4. Huw sends `POST /show/hearing?limit=1` with `idempotency-key: h`, and gets A, in 4 KB. As if that
   reply were lost, he sends the same again.

**The right answer** is the same 200, with A. README.md says that a repeat "gets the first reply, or
409 if that ran to megabytes", and NOTES.md gives the key as the way not to miss a page's posts while
counting as their reader. Case 6 of the top replies ticket relies on it too.

**What it did.** Huw got 409 `already_done`. A has 1 reader and no vote, so he counts against a post
that he never saw, and his next hearing leaves it out. A front page of ten one-line posts (3 KB) was
lost in the same way, though one of five (1.6 KB) was kept. At 1G it still happened after a restart.
It also happens without Eve's requests, once there are 25,000 posts of 4,000 characters at 256M. The
forum otherwise works at that point, and the log's warning about memory doesn't mention retries.

### For the owner to decide
I saw each of these. All but the last are in README.md or NOTES.md, and all could hurt a user.
1. **A hearing says `top_reply: null` of a post that has replies.** Bob posts A and replies to it.
   Huw's hearing gives A with `replies: 1` and null, while opening A gives the reply. The ticket has
   null only "if it has none". This is the open question in NOTES.md.
2. **A translator can raise their own post.** With 5 votes from 20 English-only readers, correcting
   it to Welsh and back took its approval from 11% to 56%. Nothing records who did it.
3. **A post under the wrong language stays there once it's translated.** Welsh words sent as `en`
   can only be given a `cy` translation, and a correction then gets 409. Residents who read only
   English go on being shown the Welsh, with `can_read` true, and count against it.
4. **A few accounts can shut the front page.** About 37,000 long posts, which is four accounts'
   quota, filled 256M. The front page then gave 507, while /healthz gave 200.
5. **A reply of just over 1 MiB is never kept for a retry,** even on an empty server. With top
   replies, 33 threads of 4,000 emoji reach that.
6. **Four newer visits end an older one without a sign.** After four reloads of a small front page,
   the first tab's next page was empty with `next` null, though it hadn't had every thread.
7. **`PUT /me/languages` ignores `idempotency-key`.** Huw drops English under a key, adds it back,
   and reads A. A late repeat of the first request drops it again, and A loses its reader.

## 2027-01-09, of 48faff3

**I found no new bug.** The code is the same as at 202834f, so the bug above is still open.

### What I tried
I looked where the last review didn't. Time, power cuts and disk faults were tried in scenes that I
didn't commit, and the rest on the built server.
- **Earlier releases' data.** I built 8c95a54, f5584a8, 0107408 and 8a9b01b, and filled each by 1,500
  random requests. I then upgraded it, after a stop and after a kill, both directly and through each
  release in turn. Every count and view matched my model, a keyed page was repeated exactly, and
  hearings and the queue had the right posts. Cursors still worked, except that 8c95a54's get 400.
- **Time.** 1,500 random steps over 51 days with power cuts, checking each hearing and each post's
  `hearing`. Also a reply's last second of waiting, a clock set back, expired keys and sessions, a
  cursor a month old, and posts ten years old.
- **Stored data.** A full or failing disk, and restarts with memory full. Files replaced or removed
  in use, and a folder that was moved, linked or copied. 42 kills and stops under load, 12 of them
  just as the journal began to be rewritten. The server either had every write that it had
  acknowledged, or refused to start.
- **Races and accounts.** Corrections, translations, votes and dropped languages, all racing with
  paging on 48 connections. Welsh names in either case and Unicode form, an admin dismissing an
  admin, a dismissed translator's retry, and two residents with one key. No log had a post's id.

### For the owner to decide
I saw each of these, and none is in the list above.
1. **One person can end any post's hearing.** Twenty new accounts opened Siân's Welsh post, which
   took 0.2 s with joining. It was then `heard`, with an approval of 0, and Huw's hearing was empty.
   NOTES.md accepts several accounts for one person, but doesn't say that they can do this.
2. **A mistaken translation can't be withdrawn, only replaced.** Tom sends a post's own Welsh as its
   `en` translation. It leaves the queue, so no translator is prompted to mend it. Eve, who reads
   only English, is shown the Welsh with `can_read` true, and counts against the post.
3. **A vote stays when a translation changes its meaning.** Bob votes for "Keep the library open",
   and Tom corrects that to "Close the library". Bob is still its voter, and nothing says that the
   words have changed. NOTES.md has this rule.
4. **Anyone can post under a name that looks like the council's.** `cоuncil`, with a Cyrillic о
   (U+043E), joined beside the admin `council`. A shown post has only that name to identify its author.
5. **A post that's written while the clock is fast stays on top.** With the clock 20 days ahead and
   then put right, it had `age_seconds` -1728000 and `score` 1728000, which no approval can match.
   Nothing can take it down.
6. **A resident who doesn't read their replies can make others' requests fail.** At `STET_MEMORY=256M`,
   Eve writes 100 threads with a reply each, all of 4,000 U+0001. She asks for
   `/show/front-page?limit=100&top_reply=true` on 120 connections, and reads none. Of 20 residents who
   then asked for that page with a key, 13 got 500 `unsure`, yet counted as readers, and their retries
   got 409. With plain letters and 500 connections, a few replies and logins got 500 too. It ended
   when she hung up. README.md allows the 409 for a page of megabytes.
7. **Dropping a language can stop partway on a healthy server.** With 608,000 showings, one of two
   tries got 500 after 15 s, for using too much CPU. The resident kept Welsh, though showings in it
   had stopped counting, and sending it again finished the job. NOTES.md gives only a stop or a
   failed disk as causes. It would take a script to be shown that many.
