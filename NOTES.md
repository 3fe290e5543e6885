# Notes

## Open questions
- **Should a search outlive its connection?** The spec calls searches "saved", but gives readers no
  accounts. Here a reader is one connection. Its searches end with it, nothing is kept on disk, and
  a reader who reconnects doesn't get what was published in between.
- **Who may publish?** The spec doesn't say. Anyone may read, but publishing takes a token, so that
  a reader can't send made-up news to the others.
- **What ends a paragraph?** Here any line break does, so that a phrase can't cross one however the
  publisher separates them. The price is that a phrase is missed where a publisher wraps its lines.
- **Is Turkish's dotless ı the same letter as i?** Here it isn't, so that `sınır` doesn't find
  "sinir". But I counts as the capital of i alone, so `sınır` misses "SINIR".
- **Should more spellings count as one word?** A raised digit is part of its word, so `co2` finds
  "CO₂", but `revenue` misses "revenue¹" and `102` finds "10²". Korean particles, Arabic's tatweel
  and the letter ʼ (U+02BC) are part of a word too, so `서울` misses "서울에서".
- **Should a stranger's searches be rationed by their cost?** Only their number is limited. One
  address's 50,000 long searches can take 500 MB, and slow publishing to about 20 articles a second.
  Forty connections with the costliest searches can delay others by seconds after a large article.
- **Should a burst slow its publisher down?** Here a publisher never waits for readers to catch up.
  With 256 MB, five 1 MB articles at once give `fell_behind` to nearly all of 100 prompt readers.
- **Should readers be told who published an article?** They aren't, and each publisher has ids of
  its own, so two different articles can arrive with one id.

## Rules that must always hold
1. I get every article that satisfies one of my searches, and no other. If the server can't keep
   that up, it ends my connection, and never skips an article in silence.
2. A phrase never matches across two fields or two paragraphs.
3. Every marked span points at the exact characters that matched.
4. I get an article once, with all of my matching searches listed.
5. Nobody else sees or changes my searches, and a reader who stalls doesn't hold up my articles. If
   memory is short, they wait only until the stalled readers have been disconnected.

## Other rules
- An invisible character inside a word, such as a soft hyphen, neither splits it nor changes it. A
  zero-width space does split it.
- The line breaks are LF, CR, VT, FF, NEL, U+2028 and U+2029.
- In a query, curly double quotes count as straight ones, and `headline:`, `body:` and `near/` may
  be in either case.
- Ligatures, full-width letters and the two ways of encoding an accent don't change a word, ß is ss,
  and İ is i. Words aren't stemmed, so `bank` doesn't find "banks".
- Outside quotes, a query refuses `AND`, `OR`, `NOT`, `NEAR`, `*`, `?`, `|` and an unknown `field:`.
  It also refuses any sign in front of a word, such as a long dash or another style of quote, apart
  from `#`, `@`, `.`, `+` and a currency's.
- The two parts of a near term can't share a word of the article, so `near/5(oil oil)` takes two.
- An excerpt has up to 60 characters on each side of its marks, cut between words, and stays in one
  paragraph. Excerpts that would touch are joined. The headline's come first.
- Readers get articles in the order that they were accepted. An article is matched against the
  searches of that moment, and arrives before the answer to any later command.
- A publisher's `ok` means that the article was accepted, and not that it has reached anyone.
- Readers with over 1 MiB waiting get `fell_behind` whenever a new article or search might not fit
  in memory. If an article still has to wait for memory, each connection that has been stuck on one
  write for a second is reset, with no last message.
- An article that still doesn't fit two seconds after the last such reset is refused with `full`,
  and its id stays unused.
- An id is a duplicate even if the text has changed, so a correction needs a new id.
- An article with a missing or an unknown field is refused.
- A refused `watch` leaves any search of that name as it was.
- Blank lines are ignored. A connection with no search and no login ends after 60 s of silence, and
  so does any that stops for that long in the middle of a line, or while it's being written to.
