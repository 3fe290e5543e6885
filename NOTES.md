# Notes

## Open questions
- **Should a catch-up wait for room for the searches that its reader used to have?** Rule 11 says
  that it ends, and rule 12 limits searches, including those. Where they clash, rule 12 wins: the
  connection ends with a `full` that has no `number`, and the reader can try again.
- **Should publishers be slowed for a catch-up?** They aren't made to wait, by rule 6. A catch-up
  indexes its reader's articles again, about 16 at a time, or fewer if they're large and memory is
  short. So while many publishers keep every core busy, a reader who wants nearly every article may
  not gain on them, though the server could keep that reader up live. That falls short of rule 11.
- **How long can a failure last and still be "in passing"?** The store reports an error from the disk
  just as it does a flipped bit. So one in a single place counts as damage after 3.5 s, and one in
  many places never does, though that keeps readers from catching up past it until it's mended.

## Rules that must always hold
1. I get every article that satisfies one of my searches, and no other. If the server can't keep
   that up, it ends my connection, and never skips an article in silence. If one is withdrawn
   before it's sent to me, I get a `gap` in its place, whether or not I've signed in.
2. A phrase never matches across two fields or two paragraphs.
3. Every marked span points at the exact characters that matched.
4. I get an article once, with all of my matching searches listed.
5. Nobody else sees or changes my searches. If I sign in, nobody without my token sees or changes
   them, or my catch-up.
6. A reader who stalls, is away or is catching up doesn't hold up my articles.
7. However often I'm cut off or the server restarts, if I sign in with the last number that I
   handled, I get just the deliveries that I'd have got by staying connected, once each and in
   order, or a `gap` that covers the missing ones.
8. An `ok` to `publish`, or to a signed-in `watch` or `unwatch`, means that the change survives a
   crash. No article is delivered before it's saved.
9. Once I have the `ok` to `withdraw`, my article stays withdrawn, even after a crash. The server
   doesn't begin sending it, or any excerpt of it, to anyone.
10. Only its publisher can withdraw an article, and every other article goes out as before.
11. If I read promptly, at a rate of publishing that the server could keep me up with live, my
    catch-up ends, however many others are catching up. It gives me just what I'd have got live, or
    a `gap` for what's withdrawn, damaged or no longer kept.
12. With 256 MB or more, the room that searches take never gets a publisher refused.

## Other rules
- An invisible character inside a word, such as a soft hyphen, neither splits it nor changes it. A
  zero-width space does split it.
- The line breaks are LF, CR, VT, FF, NEL, U+2028 and U+2029.
- In a query, curly double quotes count as straight ones, and `headline:`, `body:` and `near/` may
  be in either case.
- Ligatures, full-width letters and the two ways of encoding an accent don't change a word, ß is ss,
  and İ is i. Words aren't stemmed, so `bank` doesn't find "banks".
- A sign that a query refuses is refused in its full-width and other forms too, such as `＊`.
- The two parts of a near term can't share a word of the article, so `near/5(oil oil)` takes two.
- An excerpt has up to 60 characters on each side of its marks, cut between words, and stays in one
  paragraph. Excerpts that would touch are joined. The headline's come first.
- Readers get articles in the order that they were accepted. An article is matched against the
  searches of that moment, and arrives before the answer to any later command.
- A publisher's `ok` means that the article was saved, and not that it has reached anyone.
- A change that there's no room on the disk for is refused with `full`. If the disk fails so that
  the change may or may not have been saved, the connection ends with no answer.
- The server won't start if a token is in both `READERS` and `PUBLISHERS`. A reader's token can't
  have a space in it. One connection may both log in and sign in.
- `list` shows a query without the spaces at its ends. With an argument, it's a `bad_command`.
- A command that's sent during a catch-up only takes effect once the catch-up has reached what was
  the newest article when it began.
- A catch-up that falls behind what's kept gets a `gap` there too, so it may have several. It may
  get none for articles that came after the sign-in and that the reader didn't want.
- Damage isn't remembered, so once the file is mended, an earlier AFTER gives the lost articles.
- After a sign-in gets `full`, the connection goes on without being signed in, and any earlier one
  of that reader's stays.
- Searches that were saved under a higher memory limit are all kept, even if they're over this one.
  While they fill it, nobody who has any can sign in.
- Lowering `--keep` removes the older articles at once, and raising it doesn't bring them back.
- Readers with over 1 MiB waiting get `fell_behind` whenever a new article or search might not fit
  in memory. If an article, a catch-up or a new connection still has to wait for memory, each
  connection that has been stuck on 64 KiB of a line for 350 ms is reset, with no last message.
- What still doesn't fit two seconds after the last such reset gets `full`. A refused article's id
  stays unused.
- An id is a duplicate even if the text has changed, so a correction needs a new id.
- An article or a withdrawal with a missing or an unknown field is refused.
- Each withdrawn article has a `gap` of its own. It's still matched, to see who is owed one. If that
  takes too much time or memory, the reader gets the `gap` anyway, and the connection goes on. Until
  then, it still counts toward the articles that are waiting for that reader.
- A refused `watch` leaves any search of that name as it was.
- Blank lines are ignored. Unless it has signed in, a connection ends after 60 s of silence if it
  has no search and no login, or is in the middle of a line. Any connection ends if it stops reading
  for that long while it's being written to.
