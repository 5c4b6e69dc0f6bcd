# Reviews

## 2027-01-09, of 202834f

### What I tried
All of this was on the built server, and only the bug below turned up.
- 64,000 random steps with 42 kills, against a model written for this review. They covered lists,
  hearings, top replies, votes, translations, corrections, dropped languages and the queue.
- Strangers and the wrong roles, odd names, ids, text, cursors and options, and reused keys.
- 40 residents racing for a post's 20 places, 20 twins under one key, and 48,000 racing requests
  with three kills. Each post's counts still matched its residents' views.
- The 101st level of replies, the 10,001st post, paging through 300,000 threads, and dropping a
  language after that (9 s). A second server on the same data, and a file cut short, were refused.

I didn't try posts that are seven days old, or the last release's data.

### Bug: once half of memory is used, a retry with an `idempotency-key` loses an ordinary page
One resident can bring that about for everyone in seconds, just by reading.

**Input.** Start a new forum with `STET_MEMORY=256M`. Bob, Eve, Huw and Siân join.
1. Bob writes 100 threads with a reply each, all of 4,000 characters.
2. Eve sends `POST /show/front-page?limit=100&top_reply=true` 150 times, each with a new key. That
   takes 3 s. (With `STET_MEMORY=1G`, 700 times did it, in 13 s.)
3. Siân posts A, of 4,000 characters, in Welsh. Huw reads both languages.
4. Huw sends `POST /show/hearing?limit=1` with `idempotency-key: h`, and gets A, in 4 KB. As if that
   reply were lost, he sends the same again.

**The right answer** is the same 200, with A. README.md says that a repeat "gets the first reply, or
409 if that ran to megabytes", and NOTES.md gives the key as the way not to miss a page's posts while
counting as their reader. Case 6 of the top replies ticket relies on it too.

**What it did.** Huw got 409 `already_done`. A has 1 reader and no vote, so he counts against a post
that he never saw, and his next hearing leaves it out. A front page of ten one-line posts (3 KB) was
lost in the same way, though one of five (1.6 KB) was kept. At 1G it still happened after a restart.
It also happens without Eve's requests, once there are 25,000 posts of 4,000 characters at 256M. The
forum otherwise works at that point, and the log's warning about memory doesn't mention retries.

### For the owner to decide
I saw each of these. All but the last are in README.md or NOTES.md, and all could hurt a user.
1. **A hearing says `top_reply: null` of a post that has replies.** Bob posts A and replies to it.
   Huw's hearing gives A with `replies: 1` and null, while opening A gives the reply. The ticket has
   null only "if it has none". This is the open question in NOTES.md.
2. **A translator can raise their own post.** With 5 votes from 20 English-only readers, correcting
   it to Welsh and back took its approval from 11% to 56%. Nothing records who did it.
3. **A post under the wrong language stays there once it's translated.** Welsh words sent as `en`
   can only be given a `cy` translation, and a correction then gets 409. Residents who read only
   English go on being shown the Welsh, with `can_read` true, and count against it.
4. **A few accounts can shut the front page.** About 37,000 long posts, which is four accounts'
   quota, filled 256M. The front page then gave 507, while /healthz gave 200.
5. **A reply of just over 1 MiB is never kept for a retry,** even on an empty server. With top
   replies, 33 threads of 4,000 emoji reach that.
6. **Four newer visits end an older one without a sign.** After four reloads of a small front page,
   the first tab's next page was empty with `next` null, though it hadn't had every thread.
7. **`PUT /me/languages` ignores `idempotency-key`.** Huw drops English under a key, adds it back,
   and reads A. A late repeat of the first request drops it again, and A loses its reader.
