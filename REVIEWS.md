# Reviews

## 2027-01-07, at 6314c7d
I ran the built server, on these:
- Three publishers and five signed-in readers at once, with changing searches, withdrawals, dropped
  connections, kills and shutdowns. That was 115,000 articles, with `--keep` at 3, 40 and 100,000.
  Deliveries agreed with later catch-ups, and a sample of marks with a model of my own.
- Odd JSON, ids, AFTERs, queries and scripts, and 1 MiB articles of one odd character.
- A full archive in 256 MB, 600 articles of 1 MB, and a burst to 100 readers.
- Timeouts, half-closed connections, a cut-off command, strangers, a second server on the same
  folder, a linked folder, and each saved file cut short or removed.

I didn't try a disk that's full or failing.

### Bug: a catch-up from the oldest kept article can lose nearly all of them
This takes a reader who has changed their searches many times, and steady publishing.

**Input.** Start with `--keep 5000`. Every article has the headline "Oil news" and an empty body.
1. Ann signs in, sends `watch oil oil` and disconnects. Desk publishes 5,100 articles.
2. Ann signs in with an AFTER of 5100. In each round K of 100, she sends `watch sI companyI dayK`
   for each I from 0 to 998, and then desk publishes one article. She disconnects, and the server
   is restarted. Numbers 201 to 5200 are kept.
3. Desk publishes 50 articles a second from now on. Ann signs in with an AFTER of 0, sends `list`,
   and reads as fast as she can.

**The right answer** is a `gap` to about 200, and then the rest of the articles, in about a second.
They were kept when she signed in, and she can take them a hundred times as fast as they expire.
From the same data and at the same rate, an AFTER of 220 gave all 4,980 and the list in 0.8 s.
NOTES.md allows further gaps if a catch-up falls behind, but this one hardly begins.

**What it did.** For 100 s it sent `gap` after `gap`, about 2,300 in all, each as the next articles
expired. She got 41 of the 5,000 articles, and 22 in a second run. By then the rest were gone for
good. No live article came meanwhile, and `list` was answered only at the end.

With the default `--keep`, and 110,000 changes to searches of 900 bytes, 10 articles a second were
enough. There were 191 gaps in 30 s, covering fewer than 300 of the kept numbers, when I stopped it.
At one article a second, that catch-up finished in 27 s.

### For the owner to decide
README.md or NOTES.md allows each of these, but they could hurt a user.
- **A stranger can get large articles refused.** With 256 MB, one address with no token added 13,638
  searches of 64 words. An ordinary 1 MB article, which is accepted otherwise, then got `full`,
  though 300 KB was still taken. So did a signed-in reader's `watch`, even to replace a search. With
  ample memory, five addresses can take all 250,000 places, and a signed-in reader's first `watch`
  gets `full`. Should memory and places be set aside for those with a token?
- **Strangers can delay the news.** Forty connections each had 1,000 searches of 32 near terms.
  After a 1 MB article, another reader's next small one took 3 s, and the next large one took 21 s.
- **A withdrawn article can arrive long after the `ok`.** A reader paused while 2,000 articles of
  3 KB were published and then withdrawn. Reading again 5 s later, it got 124 of them whole, since
  they were in the socket's buffers. Nothing tells it, or the publisher.
- **A start that fails still applies `--keep`.** With `--keep 1` and a port that was in use, the
  server exited with 1, and 19 of 20 articles were gone.
- **A saved file that's cut short is taken for a crash.** With `state.1` cut in half, as by a bad
  copy, the server started with 22 of 50 articles, and logged only that it removed 88 bytes. One of
  the 22 had been withdrawn, and went out again. This is the store library's way of recovering.

## 2027-01-07, again, at 27877ae
The code hasn't changed since the review above, so all that it found is still open. I ran the built
server on what it left out:
- A full, failing or slow disk, by making the server's system calls fail while articles were
  published and withdrawn, and then killing it. In 24 runs, nothing that got `ok` was lost, nothing
  that got `full` was saved, no withdrawal was undone, and a live reader missed nothing.
- Data from the build before `withdraw`, and going back to that build, which refuses to start.
- A folder that's removed or replaced while in use, a flipped bit in a saved file, and eight
  handovers by `STET_TAKE_OVER` while busy.
- Odd lists of tokens, ids with NULs, 1 MB of stacked accents, and 150,000 changes of searches.
- Crowds of readers who catch up at once, and more saved searches than fit in memory.

### Bug: after a restart, a crowd of readers falls further and further behind, and loses articles
Nobody here was away, changed a search or stalled, so this isn't the first review's case.

**Input.** Start with 250 readers and `--keep 2000`. Article number N has the headline "News of
companyM", where M is N mod 1,000, and a body of 850 random words, which is 6 KB.
1. Reader I, from 0 to 249, signs in, sends `watch c companyK` with K as 4 × I, and stays
   connected. Desk publishes 2,000 articles, and each reader gets their two at once.
2. The server is stopped and started. Each reader signs in with the last number that they handled,
   as README.md says to, which is from 1004 to 2000. They send `list`, and read as fast as they can.
3. Desk publishes 20 articles a second from now on.

**The right answer** is that they're all live again within seconds, with no `gap`. They missed
nothing, and only 1,000 articles, or 6 MB, lie past the lowest AFTER. The reader with that AFTER
caught up alone in 1.2 s. In step 1, the server kept all 250 up to date at over 300 articles a
second. README.md says that catch-ups take turns, but not that they may never end.

**What it did.** Gaps began within 90 s. After nine minutes, when I stopped it, the readers had been
sent 117,000 gaps, and more were still coming. Of the 2,700 deliveries that were due since the
restart, 973 had come, some of them 100 s late, and 1,232 were lost in those gaps.

With the default `--keep` nothing had been lost after seven minutes, but only 506 of 2,100 had come.
They were up to 145 s late at first, and then 236 s. At 2 articles a second it did recover, after
147 s. With no publishing it took 67 s at best, and 40 s even if every AFTER was 1000. A reader who
hadn't signed in got each article within 20 ms throughout.

### Bug: readers who sign in can stop all publishing, and lock everyone else out
**Input.** Start with `STET_MEMORY=256M` and 200 readers. Desk logs in and publishes one article.
1. One at a time, each reader I signs in, sends `watch sJ wIxJy0 wIxJy1 wIxJy2` for each J from 0 to
   999, and disconnects. All 200,000 get `ok`, and they're within README.md's limits.
2. One at a time, they sign in again with an AFTER of 1, and stay connected. The 167th gets `full`.
3. Desk publishes an article with the headline "Oil" and an empty body. Another publisher connects.

**The right answer** is `ok` for the article and for the login. If the searches don't all fit, a
`watch` or a sign-in should have been refused while there was still room for news. That's what
happens if the readers stay connected in step 1: the 133rd one's `watch` gets `full`, and publishing
goes on. NOTES.md allows `full` for what doesn't fit, but here no news goes out at all.

**What it did.** The article got `full`, and so did the new connection, so a publisher who wasn't
connected already couldn't even withdraw an article. It was the same at each try for a minute, with
the server otherwise idle. The 166 readers stayed connected, and were told nothing. Publishing
worked again once I disconnected two of them. With searches of 64 words, 15 readers were enough.

### For the owner to decide
- **One damaged article stops every catch-up that reaches it, with no message.** I flipped one bit
  in a file in `store/`, with 20,000 articles kept. The server started and took articles, but a
  catch-up was reset at the same place each time, so that reader never got live articles either.
  Only the log says why. Signing in past the place works, but the reader isn't told its number, as
  they are for `too_costly`. Should they get that, or a `gap`?
