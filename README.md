# Standing Search Newswire

This server is for people who want to see news on their subjects the moment that it's published.
Readers connect over TCP and leave searches running, for words, phrases or words near one another.
Publishers connect and send articles. Each reader gets every article that matches one of their
searches, with excerpts that mark what matched. A reader who signs in can go away, and get what they
missed when they come back.

## Try it
Build the server and start it, with one publisher and one reader who may sign in:

    stet build
    PUBLISHERS=desk:change-this-secret READERS=ann:and-this-one-as-well \
      tmp/main --listen 127.0.0.1:7070

Once it says that it's listening, run this in bash, in another terminal. It opens connection 3 for a
reader, who adds a search named `banks`, and connection 4 for a publisher, who sends an article.

    exec 3<>/dev/tcp/127.0.0.1/7070 4<>/dev/tcp/127.0.0.1/7070
    echo 'watch banks "central bank" -headline:opinion' >&3
    head -n 1 <&3
    echo 'login change-this-secret' >&4
    echo 'publish {"id":"1","headline":"Rates rise","body":"The Central Bank acted.\nStocks fell."}' >&4
    head -n 1 <&3

That prints the two lines that the reader gets. The second is wrapped here to fit the page.

    {"type":"ok"}
    {"type":"article","number":1,"searches":["banks"],
     "excerpts":[{"field":"body","start":0,"end":23,"html":"The <mark>Central Bank</mark> acted.",
                  "marks":[{"start":4,"end":16,"searches":["banks"]}]}],
     "has_every_mark":true,
     "article":{"id":"1","headline":"Rates rise","body":"The Central Bank acted.\nStocks fell."}}

To run it again, give the article a new `id`, since the server remembers the first one. You can also
type the same commands into any TCP client, such as `nc 127.0.0.1 7070`.

Accepted articles are numbered 1, 2, 3 and so on, across publishers and restarts, and readers get
them in that order. An excerpt has up to 60 characters on each side of its marks, is cut between
words, and stays in one paragraph. `start` and `end` count Unicode code points from the start of the
field, and `end` is exclusive. Marks may overlap. `html` is the excerpt's text, escaped, with
`<mark>` around what matched.

## Settings
| Setting | What it does |
|-|-|
| `--listen HOST:PORT` | It's where readers and publishers connect. |
| `--keep N` | The newest N articles are kept for catching up. The default, and the most, is 100,000. |
| `PUBLISHERS` | It lists those who may publish, as `name:token` pairs that are separated by commas. |
| `READERS` | It lists those who may sign in, in the same way. It may be unset. |
| `DATA` | It names the folder for articles and saved searches, which is otherwise `data`. |
| `STET_MEMORY` | It sets the memory limit, as in `256M`, which is otherwise the machine's. |

Lowering `--keep` removes the older articles at once, and raising it doesn't bring them back. **A
start that fails, as on a port that's in use, still applies a lower `--keep`.**

The server speaks plain TCP, so keep it on a trusted network or behind a TLS tunnel.

## Commands
Each command is a line of UTF-8. Apart from `list`, it's answered by `{"type":"ok"}` or by
`{"type":"error","code":…,"message":…}`, and articles may arrive between the answers.

| Command | What it does | Error codes |
|-|-|-|
| `watch NAME QUERY` | Adds a search, or replaces yours of that name | `bad_search`, `too_many_searches`, `full` |
| `unwatch NAME` | Removes a search | `no_such_search`, `full` |
| `list` | Answers `{"type":"searches","searches":[{"name":"a","query":"oil"}]}`, in ASCII order of name | |
| `reader TOKEN AFTER` | Signs in, and catches up | `bad_token`, `try_later`, `too_late`, `bad_number`, `full` |
| `login TOKEN` | Lets the connection publish | `bad_token`, `try_later` |
| `publish JSON` | Publishes an `id`, a `headline` and a `body` | `not_publisher`, `bad_article`, `duplicate`, `full` |
| `withdraw {"id":"a"}` | Withdraws your article with that `id` | `not_publisher`, `bad_article`, `no_such_article`, `full` |

A publisher can safely send an article again, since an `id` that it has already used is a
`duplicate`, even if the text has changed. **Every line break in an article ends a paragraph,** so
don't wrap lines.

The connection ends after a wrong token, and after `bad_command`, `too_long`, `idle`, `replaced`,
`shutting_down`, `fell_behind`, `too_costly`, or a `full` that answers no command. A client that
stops reading may be disconnected without a last message, and very soon if its memory is needed.

## Saved searches and catching up
Anyone may watch, but such a search ends with its connection. To keep yours, sign in before you
watch anything, with `reader TOKEN AFTER`. AFTER is the number of the last article that you handled,
or 0. Your searches are then saved under your name in `READERS`, and stay if your token changes or
is removed. Signing in ends your earlier connection with `replaced`.

If there's no room in memory for your searches, the sign-in gets `full`, so try again later. This
connection goes on without being signed in, and any earlier one of yours stays. A catch-up ends the
connection with `full` if there's no room for the searches that you used to have.

After the `ok` come your deliveries numbered above AFTER, in order, and then live ones. Each is what
would have been sent live, by the searches that you had then. In place of articles that are no
longer kept comes `{"type":"gap","from":3,"to":7}`, which includes both ends.

**Damage on the disk** gets a `gap` too, for just the articles that can't be read, and the log names
their numbers. If it's to the record of your past searches, that's every article before that change.
A read has to fail for 3.5 s, while the rest of the archive can be read, before it counts as damage.
If reads are failing in several places, the connection is reset with no `gap`, so sign in again.
**Replace a damaged file from a backup soon,** since the store can't merge it, and will in time stop
taking articles. Damage to a file's own index keeps the server from starting.

If one article can't be prepared for you, the `too_costly` or `full` that ends your connection gives
its `number`. Try again with the same AFTER first, since the server may only have been busy. If it
keeps happening, sign in with that `number` to go on without the article. No other `full` has one.

An `ok` to `publish` or `withdraw`, or to a signed-in `watch` or `unwatch`, means that the change
survives a crash.

## Withdrawing an article
Once `withdraw` is answered `ok`, the server doesn't begin sending that article, or any excerpt of
it, to anyone. A line that it had already handed to a connection still arrives whole. **So a reader
who has paused can get withdrawn articles from the socket's buffers long after the `ok`.** Readers
who have the article aren't alerted, so publish a correction under a new `id`.

A reader who would have been sent it gets a `gap` for just its number, as in
`{"type":"gap","from":4,"to":4}`. **So a `gap` can come among live articles too,** even without a
sign-in. A withdrawn article never ends a connection with `too_costly` or `full`, though its `gap`
can take as long to come as those did.

You can withdraw an article, or safely do so again, for as long as its `id` is remembered, even if
it's no longer kept. The `id` stays a `duplicate`, the number still counts toward `--keep`, and the
text isn't scrubbed from the disk.

## Queries
An article has to satisfy every term. For "or", register two searches.

| Term | Matches |
|-|-|
| `oil` | That whole word, in any case. Accents count |
| `"central bank"` | Those words in a row, in one paragraph, with any punctuation between them |
| `near/5(oil "price cap")` | Both, in either order, in one paragraph, with at most 5 words between |
| `headline:oil`, `body:"oil price"` | Any of the above, in that field alone |
| `-olive`, `-body:near/2(palm oil)` | Articles without any of the above. A query needs another term too |

Other engines' syntax would miss in silence if it were read as words, so these get `bad_search`:
- A `*` anywhere, even in quotes. There are no wildcards.
- Outside quotes, `AND`, `OR`, `NOT`, `NEAR`, `?`, `|`, `~`, `^` and an unknown `field:`.
- Outside quotes, `w/` or `pre/` followed by just digits, in either case. Write a near term instead.
- Outside quotes, any sign in front of a word, such as a long dash or another style of quote, apart
  from `#`, `@`, `.`, `+` and a currency's.

A search that was saved before its syntax was refused is still listed and matched as it was.

A word is a run of letters and digits, so `covid-19` is a phrase of two, and `fed` finds "Fed's". In
Chinese, Japanese, Thai, Lao, Khmer and Burmese, each letter is a word.

Some spellings aren't the same word. The dotless ı isn't i, and I is the capital of i alone, so
`sınır` finds neither "sinir" nor "SINIR". A raised digit is part of its word, so `co2` finds "CO₂",
but `revenue` misses "revenue¹" and `102` finds "10²". Korean particles, Arabic's tatweel and the
letter ʼ (U+02BC) are part of a word too, so `서울` misses "서울에서".

## Limits
| What | Limit |
|-|-|
| A line | 16 KiB, or 1 MiB after a login |
| An article | One line, with an id of up to 128 bytes |
| A query | 1,024 bytes and 64 words, and a distance of up to 1,000 |
| A search's name | 64 of `A-Z a-z 0-9 - _ .` |
| Searches | 1,000 for a reader, 50,000 for an address and 250,000 in all. Saved ones count toward no address |
| Memory for searches | A quarter of the memory limit, or from 256 MB up, half of it less 64 MB. `watch` can fill three quarters of that, and the rest is for signing in |
| Marks | About 100,000 in a field, shared equally among a reader's matching terms. If any are left out, `has_every_mark` is false |
| Articles waiting for a reader | 16 MiB, or 1 MiB when memory is short, and then `fell_behind`. A catch-up doesn't count |
| Matching an article for a reader | 10 s of processor time, and then `too_costly` |
| Ids remembered | The last 100,000 articles', whatever `--keep` is |

**Memory that's set aside.** Half of the memory limit and another 64 MB are kept from searches,
which is **192 MB out of 256 MB**. That leaves a publisher room to connect, log in, withdraw, and
publish 1 MiB of ordinary text, even with 100,000 articles of 6 KB kept. Under 256 MB, three
quarters is set aside, which may not be enough.

A search counts about 1 KB if it has one word, and 15 KB if it has 64. So with 256 MB, `watch` takes
about 55,000 of the one or 3,400 of the other, and then gets `full`. A saved search also counts a
little more than its text, even while its reader is away. Replacing a search with one that's no
larger needs no more room.

**Strangers' searches** can take all the room that `watch` has, and their processor time is limited
only by their number. With ample memory, one address's 50,000 long searches slow publishing to about
20 articles a second. Forty strangers' connections with the costliest searches delayed another
reader's 1 MB article by 13 s in one run, and by 60 s in another.

**Readers with many marks** take turns at the memory. With 256 MB, when 600 stalled readers each had
7,500 marks in a 1 MB article, a prompt one with as many waited 9 s, against 2 s with ample memory.
A reader with few marks isn't in that queue.

**Bursts.** A publisher waits for the disk, but never for readers. With 256 MB, several 1 MB
articles at once can give `fell_behind` to prompt readers. One who has signed in can then catch up.

**Catch-ups** take turns to index articles again, at 10 to 25 MB a second, and share that work. Of
what's published meanwhile, each only goes back for the articles that its reader may want. A crowd
of 250 who are up to 1,000 articles of 6 KB behind is live again in about 2 s, or in 15 s if each
has 1,000 searches. Live articles don't queue behind them, but they share a core, so until then one
publisher may only get about 100 articles a second through. Behind readers at 150 different 1 MB
articles, another catch-up can wait several seconds for its turn at a large one.

**A catch-up can be outrun,** since publishers are never slowed for one. On four cores, a reader who
wanted every article caught up against eight publishers at full speed, but fell further behind
against sixteen.

## What's proved, and what's only tested
Stet's prover has checked the statements under "Proved" for every possible input. A test only tries
some inputs. The proofs are about steps that finish, and they trust Stet's libraries for storage,
shared state, tasks and sockets. None says that anything happens soon, fits in memory or survives a
crash.

### Proved
- **Text is split into whole words.** No letter is left out, and no word is cut short or run into
  the next. Which characters count as letters is only tested, apart from ASCII's.
- **A phrase or a near term is found wherever it occurs, and nowhere else.** A match never crosses
  from the headline to the body, or over a line break.
- **A new article is queued once for each live reader whose search it satisfies,** with all such
  searches of theirs and nobody else's. A queue is emptied in order. If it overflows or has to be
  dropped, `fell_behind` takes the place of the lost articles, and nothing more is queued.
- **A delivery names just the searches that matched, each once.** Each mark runs from the first
  character of a match to its last, for every search that it names. If `has_every_mark` is true, no
  match of those searches' required terms is left unmarked.
- **An excerpt shows the article's own text.** It holds its marks, stays in one paragraph, cuts no
  word, touches no other excerpt, and reaches at most 60 characters past its outermost marks. Its
  `html` is that text, escaped, with just the marked characters in `<mark>`.
- **An article whose turn has come isn't dropped in silence.** If it matches, one line with it is
  handed to the reader's connection, unless it was withdrawn and a `gap` goes instead. If matching
  or sending is cut short, no later article is sent.
- **A catch-up skips no number that was noted for its reader.** While a reader catches up, the
  number of each new article that satisfies one of their searches is noted. The catch-up goes
  through the numbers in order, and either looks at each noted one or covers it with a `gap`. That
  articles are noted in order, and that nothing is left when the reader goes live, is checked on
  every call. That it goes through every article from before the sign-in too, and finds the right
  article and past searches for each number, is only tested.
- **An article is only given up as damaged after four tries** and a check of the disk. The waits
  between the tries, what that check finds and which articles are lost are only tested.
- **Changing a search changes no other.** Adding or removing one, or disconnecting, leaves everyone
  else's alone, and a saved change leaves their past searches alone too. That a signed-in connection
  is given its saved searches, and each change to them, is only tested.
- **Nobody publishes or signs in without a valid token** from the right list. A reader is signed in
  under that token's name, and `list`, `watch` and `unwatch` go by that name.
- **`publish`, `withdraw`, `watch` and `unwatch` only get `ok` if the change was taken.** An article
  whose id is remembered changes nothing, and any other takes the next number.
- **A withdrawal stops only the article that's recorded for that publisher and id,** and no other
  command undoes it while the article is kept. That an article is recorded under the right
  publisher, id and number is only tested, and `duplicate` relies on that too.
- **An article is only written to a reader if it still wasn't withdrawn once it was ready.** That
  nothing waits between that check and the write isn't proved. A withdrawal is also remembered while
  its article is found to be waiting for a reader, but finding those is only tested.
- **The memory that's counted for searches is checked against its limit** whenever room is asked
  for, by a `watch`, a sign-in or a catch-up's past searches. None of those checks lets the count go
  past the limit, or further past it. That every search is counted, that the count covers what it
  really takes, and that the rest is enough for publishers, is only tested.

### Only tested
- **Reading commands and writing answers.** This includes the query syntax, that the search you
  typed is the one that's added, and the JSON around an article. Random searches and articles are
  compared with a slow, plain version of the matching, from the query's text to the HTML.
- **That each saved article goes on to be queued or noted,** once and in order.
- **That a catch-up repeats the live deliveries,** gives a `gap` only for what's withdrawn, damaged
  or no longer kept, joins up with the live articles, and ends.
- **Crashes and bad disks.** The server is run on a simulated disk through kills, power failures and
  full or failing disks, to check that whatever was answered or delivered was saved. Bits are also
  flipped in its real files.
- **Races, timeouts and slow readers,** on a simulated network. So is that what others are sent
  doesn't depend on your searches, though a quota that's used up does show that others have some.
- **The limits on sizes and counts, and behavior under load.** Scripts run the built server with the
  largest articles, the costliest searches, crowds of readers and too little memory. The timings
  under "Limits" are measurements, and aren't promises.

To check it all, run `stet prove --thorough`, and then `stet test --thorough --scripts`. The largest
runs are in slow/limits.py, which is run by hand. NOTES.md lists the rules that must always hold,
and AGENTS.md says where things are in the code.
