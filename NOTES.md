# Notes

## Open questions
There are none.

## Rules that must always hold
1. I get every article that satisfies one of my searches, and no other. Each comes once and in
   order, with all of my matching searches listed.
2. No such article is skipped in silence. If it's withdrawn before it's sent to me, I get a `gap` in
   its place, whether or not I've signed in. If the server can't keep up with rule 1, it ends my
   connection.
3. However often I'm cut off or the server restarts, if I sign in with the last number that I
   handled, I get just the deliveries that I'd have got by staying connected, or a `gap` for what's
   withdrawn, damaged or no longer kept.
4. If I read promptly, at a rate of publishing that the server could keep me up with live, my
   catch-up ends, however many others are catching up. This has three limits:
   - If there's no room for the searches that I used to have, my connection ends with `full`, since
     rule 12 comes first.
   - Publishers are never slowed for a catch-up, since rule 8 comes first. So while many of them
     keep every core busy, I may not gain on them if I want nearly every article.
   - A read only counts as damage once it has failed for 3.5 s while the rest of the archive can be
     read. If reads fail in several places, I can't catch up past them until the disk is mended.
5. A phrase never matches across two fields or two paragraphs.
6. Every marked span points at the exact characters that matched.
7. Nobody else sees or changes my searches. If I sign in, nobody without my token sees or changes
   them, or my catch-up.
8. A reader who stalls, is away or is catching up doesn't hold up my articles.
9. An `ok` to `publish` or `withdraw`, or to a signed-in `watch` or `unwatch`, means that the change
   survives a crash. No article is delivered before it's saved.
10. Once I have the `ok` to `withdraw`, my article stays withdrawn. The server doesn't begin sending
    it, or any excerpt of it, to anyone.
11. Only its publisher can withdraw an article.
12. With 256 MB or more, the room that searches take never gets a publisher refused.

## Other rules
**Words and queries**
- An invisible character inside a word, such as a soft hyphen, neither splits it nor changes it. A
  zero-width space does split it.
- The line breaks are LF, CR, VT, FF, NEL, U+2028 and U+2029.
- In a query, curly double quotes count as straight ones, and `headline:`, `body:` and `near/` may
  be in either case.
- Ligatures, full-width letters and the two ways of encoding an accent don't change a word, ß is ss,
  and İ is i. Words aren't stemmed, so `bank` doesn't find "banks".
- A sign that a query refuses is refused in its full-width and other forms too, such as `＊`.
- The two parts of a near term can't share a word of the article, so `near/5(oil oil)` takes two.

**Deliveries**
- An article is matched against the searches of the moment that it was accepted, and arrives before
  the answer to any later command.
- Excerpts that would touch are joined, and the headline's come first.
- A withdrawn article is still matched, to see who is owed its `gap`. Until then, it counts toward
  the articles that are waiting for a reader.

**Commands**
- Commands and the names of searches are case-sensitive. Blank lines are ignored.
- A refused `watch` leaves any search of that name as it was.
- `list` shows a query without the spaces at its ends. With an argument, it's a `bad_command`.
- An article or a withdrawal with a missing, repeated or unknown field is refused. A refused
  article's id stays unused.
- A publisher's `ok` doesn't mean that the article has reached anyone.
- One connection may both log in and sign in. A second `login` takes the place of the first.
- The server won't start if a token is in both `READERS` and `PUBLISHERS`. A reader's token can't
  have a space in it.
- Unless it has signed in, a connection ends after 60 s of silence if it has no search and no login,
  or is in the middle of a line. Any connection ends if it stops reading for that long while it's
  being written to.

**Catching up**
- A command that's sent during a catch-up only takes effect once the catch-up has reached what was
  the newest article when it began.
- A catch-up that falls behind what's kept gets a `gap` there too, so it may have several. It may
  get none for articles that came after the sign-in and that the reader didn't want.
- Damage isn't remembered, so once the file is mended, an earlier AFTER gives the lost articles.

**When room is short**
- A change that there's no room on the disk for is refused with `full`. If the disk fails so that
  the change may or may not have been saved, the connection ends with no answer.
- Searches that were saved under a higher memory limit are all kept, even if they're over this one.
  While they fill it, nobody who has any can sign in.
- Readers with over 1 MiB waiting get `fell_behind` whenever a new article or search might not fit
  in memory. If an article, a catch-up or a new connection still has to wait for memory, each
  connection that has been stuck on 64 KiB of a line for 350 ms is reset, with no last message. What
  still doesn't fit two seconds after the last such reset gets `full`.
