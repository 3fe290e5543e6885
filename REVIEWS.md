# Reviews

## 2027-01-07, at 6314c7d
I ran the built server, on these:
- Three publishers and five signed-in readers at once, with changing searches, withdrawals, dropped
  connections, kills and shutdowns. That was 115,000 articles, with `--keep` at 3, 40 and 100,000.
  Deliveries agreed with later catch-ups, and a sample of marks with a model of my own.
- Odd JSON, ids, AFTERs, queries and scripts, and 1 MiB articles of one odd character.
- A full archive in 256 MB, 600 articles of 1 MB, and a burst to 100 readers.
- Timeouts, half-closed connections, a cut-off command, strangers, a second server on the same
  folder, a linked folder, and each saved file cut short or removed.

I didn't try a disk that's full or failing.

### Bug: a catch-up from the oldest kept article can lose nearly all of them
This takes a reader who has changed their searches many times, and steady publishing.

**Input.** Start with `--keep 5000`. Every article has the headline "Oil news" and an empty body.
1. Ann signs in, sends `watch oil oil` and disconnects. Desk publishes 5,100 articles.
2. Ann signs in with an AFTER of 5100. In each round K of 100, she sends `watch sI companyI dayK`
   for each I from 0 to 998, and then desk publishes one article. She disconnects, and the server
   is restarted. Numbers 201 to 5200 are kept.
3. Desk publishes 50 articles a second from now on. Ann signs in with an AFTER of 0, sends `list`,
   and reads as fast as she can.

**The right answer** is a `gap` to about 200, and then the rest of the articles, in about a second.
They were kept when she signed in, and she can take them a hundred times as fast as they expire.
From the same data and at the same rate, an AFTER of 220 gave all 4,980 and the list in 0.8 s.
NOTES.md allows further gaps if a catch-up falls behind, but this one hardly begins.

**What it did.** For 100 s it sent `gap` after `gap`, about 2,300 in all, each as the next articles
expired. She got 41 of the 5,000 articles, and 22 in a second run. By then the rest were gone for
good. No live article came meanwhile, and `list` was answered only at the end.

With the default `--keep`, and 110,000 changes to searches of 900 bytes, 10 articles a second were
enough. There were 191 gaps in 30 s, covering fewer than 300 of the kept numbers, when I stopped it.
At one article a second, that catch-up finished in 27 s.

### For the owner to decide
README.md or NOTES.md allows each of these, but they could hurt a user.
- **A stranger can get large articles refused.** With 256 MB, one address with no token added 13,638
  searches of 64 words. An ordinary 1 MB article, which is accepted otherwise, then got `full`,
  though 300 KB was still taken. So did a signed-in reader's `watch`, even to replace a search. With
  ample memory, five addresses can take all 250,000 places, and a signed-in reader's first `watch`
  gets `full`. Should memory and places be set aside for those with a token?
- **Strangers can delay the news.** Forty connections each had 1,000 searches of 32 near terms.
  After a 1 MB article, another reader's next small one took 3 s, and the next large one took 21 s.
- **A withdrawn article can arrive long after the `ok`.** A reader paused while 2,000 articles of
  3 KB were published and then withdrawn. Reading again 5 s later, it got 124 of them whole, since
  they were in the socket's buffers. Nothing tells it, or the publisher.
- **A start that fails still applies `--keep`.** With `--keep 1` and a port that was in use, the
  server exited with 1, and 19 of 20 articles were gone.
- **A saved file that's cut short is taken for a crash.** With `state.1` cut in half, as by a bad
  copy, the server started with 22 of 50 articles, and logged only that it removed 88 bytes. One of
  the 22 had been withdrawn, and went out again. This is the store library's way of recovering.
