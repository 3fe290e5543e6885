# Standing Search Newswire

A TCP server that matches each published article against readers' standing searches. A reader gets
each matching article at once, with marked excerpts and the names of the searches that it satisfied.

## Running it
    stet build
    PUBLISHERS=desk:change-this-secret READERS=ann:and-this-one-as-well \
      tmp/main --listen 127.0.0.1:7070

`PUBLISHERS` is a list of `name:token` pairs, separated by commas. So is `READERS`, which may be
unset. Articles and signed-in readers' searches are saved in the folder that `DATA` names, or else
in `data`. The newest 100,000 articles are kept, or as many as `--keep N` says. The server speaks
plain TCP, so keep it on a trusted network or behind a TLS tunnel.

Connect a reader with `nc 127.0.0.1 7070`, and type:

    watch banks "central bank" -headline:opinion

Then connect a publisher in the same way:

    login change-this-secret
    publish {"id":"1","headline":"Rates rise","body":"The Central Bank acted.\nStocks fell."}

The reader gets this, on one line:

    {"type":"article","number":1,"searches":["banks"],
     "excerpts":[{"field":"body","start":0,"end":23,"html":"The <mark>Central Bank</mark> acted.",
                  "marks":[{"start":4,"end":16,"searches":["banks"]}]}],
     "has_every_mark":true,
     "article":{"id":"1","headline":"Rates rise","body":"The Central Bank acted.\nStocks fell."}}

Accepted articles are numbered 1, 2, 3 and so on, across publishers and restarts.
`start` and `end` count Unicode code points from the start of the field, and `end` is exclusive.
Marks may overlap. `html` is the excerpt's text, escaped, with `<mark>` around what matched.

## Commands
Each command is a line of UTF-8. Apart from `list`, it's answered by `{"type":"ok"}` or by
`{"type":"error","code":…,"message":…}`, and articles may arrive between the answers.

| Command | What it does | Error codes |
|-|-|-|
| `watch NAME QUERY` | Adds a search, or replaces yours of that name | `bad_search`, `too_many_searches`, `full` |
| `unwatch NAME` | Removes a search | `no_such_search`, `full` |
| `list` | Answers `{"type":"searches","searches":[{"name":"a","query":"oil"}]}`, in ASCII order of name | |
| `reader TOKEN AFTER` | Signs in, and catches up | `bad_token`, `try_later`, `too_late`, `bad_number`, `full` |
| `login TOKEN` | Lets the connection publish | `bad_token`, `try_later` |
| `publish JSON` | Publishes an `id`, a `headline` and a `body` | `not_publisher`, `bad_article`, `duplicate`, `full` |
| `withdraw {"id":"a"}` | Withdraws your article with that `id` | `not_publisher`, `bad_article`, `no_such_article`, `full` |

A publisher can safely send an article again, since an `id` that it has already used is a
`duplicate`. **Every line break in an article ends a paragraph,** so don't wrap lines.

The connection ends after a wrong token, and after `bad_command`, `too_long`, `idle`, `replaced`,
`shutting_down`, `fell_behind`, `too_costly`, or a `full` that answers no command. A client that
stops reading may be disconnected without a last message, and very soon if its memory is needed.

## Saved searches and catching up
Anyone may watch, but such a search ends with its connection. To keep yours, sign in before you
watch anything, with `reader TOKEN AFTER`. AFTER is the number of the last article that you handled,
or 0. Your searches are then saved under your name in `READERS`, and stay if your token changes or
is removed. Signing in ends your earlier connection with `replaced`.

If there's no room in memory for your searches, the sign-in gets `full` and changes nothing, so try
again later. A catch-up ends the connection with `full` if there's none for those that you had then.

After the `ok` come your deliveries numbered above AFTER, in order, and then live ones. Each is what
would have been sent live, by the searches that you had then. In place of articles that are no
longer kept comes `{"type":"gap","from":3,"to":7}`, which includes both ends.

**Damage on the disk** gets a `gap` too, for just the articles that can't be read, and the log names
their numbers. If it's to the record of your past searches, that's every article before that change.
A read has to fail for 3.5 s, while the rest of the archive can be read, before it counts as damage.
If reads are failing in several places, the connection is reset with no `gap`, so sign in again.
**Replace a damaged file from a backup soon,** since the store can't merge it, and will in time stop
taking articles. Damage to a file's own index keeps the server from starting.

If one article can't be prepared for you, the `too_costly` or `full` that ends your connection gives
its `number`. Try again with the same AFTER first, since the server may only have been busy. If it
keeps happening, sign in with that `number` to go on without the article. No other `full` has one.

An `ok` to `publish` or `withdraw`, or to a signed-in `watch` or `unwatch`, means that the change
survives a crash.

## Withdrawing an article
Once `withdraw` is answered `ok`, the server doesn't begin sending that article, or any excerpt of
it, to anyone. A line that it had already handed to a connection still arrives whole. Readers who
have the article aren't alerted, so publish a correction under a new `id`.

A reader who would have been sent it gets a `gap` for just its number, as in
`{"type":"gap","from":4,"to":4}`. **So a `gap` can come among live articles too,** even without a
sign-in. A withdrawn article never ends a connection with `too_costly` or `full`, though its `gap`
can take as long to come as those did.

You can withdraw an article, or safely do so again, for as long as its `id` is remembered, even if
it's no longer kept. The `id` stays a `duplicate`, the number still counts toward `--keep`, and the
text isn't scrubbed from the disk.

## Queries
An article has to satisfy every term. For "or", register two searches.

| Term | Matches |
|-|-|
| `oil` | That whole word, in any case. Accents count |
| `"central bank"` | Those words in a row, in one paragraph, with any punctuation between them |
| `near/5(oil "price cap")` | Both, in either order, in one paragraph, with at most 5 words between |
| `headline:oil`, `body:"oil price"` | Any of the above, in that field alone |
| `-olive`, `-body:near/2(palm oil)` | Articles without any of the above. A query needs another term too |

Other engines' syntax would miss in silence if it were read as words, so these get `bad_search`:
- A `*` anywhere, even in quotes. There are no wildcards.
- Outside quotes, `AND`, `OR`, `NOT`, `NEAR`, `?`, `|`, `~`, `^` and an unknown `field:`.
- Outside quotes, `w/` or `pre/` followed by just digits, in either case. Write a near term instead.
- Outside quotes, any sign in front of a word, such as a long dash or another style of quote, apart
  from `#`, `@`, `.`, `+` and a currency's.

A search that was saved before its syntax was refused is still listed and matched as it was.

A word is a run of letters and digits, so `covid-19` is a phrase of two, and `fed` finds "Fed's". In
Chinese, Japanese, Thai, Lao, Khmer and Burmese, each letter is a word.

Some spellings aren't the same word. The dotless ı isn't i, and I is the capital of i alone, so
`sınır` finds neither "sinir" nor "SINIR". A raised digit is part of its word, so `co2` finds "CO₂",
but `revenue` misses "revenue¹" and `102` finds "10²". Korean particles, Arabic's tatweel and the
letter ʼ (U+02BC) are part of a word too, so `서울` misses "서울에서".

## Limits
| What | Limit |
|-|-|
| A line | 16 KiB, or 1 MiB after a login |
| An article | One line, with an id of up to 128 bytes |
| A query | 1,024 bytes and 64 words, and a distance of up to 1,000 |
| A search's name | 64 of `A-Z a-z 0-9 - _ .` |
| Searches | 1,000 for a reader, 50,000 for an address and 250,000 in all. Saved ones count toward no address |
| Memory for searches | A quarter of the memory limit, or from 256 MB up, half of it less 64 MB. `watch` can fill three quarters of that, and the rest is for signing in |
| Marks | About 100,000 in a field, shared equally among a reader's matching terms. If any are left out, `has_every_mark` is false |
| Articles waiting for a reader | 16 MiB, or 1 MiB when memory is short, and then `fell_behind`. A catch-up doesn't count |
| Matching an article for a reader | 10 s of processor time, and then `too_costly` |
| Ids remembered | The last 100,000 articles', whatever `--keep` is |

**Memory that's set aside.** `STET_MEMORY` sets the memory limit, which is otherwise the machine's.
Half of it and another 64 MB are kept from searches, which is **192 MB out of 256 MB**. That leaves a
publisher room to connect, log in, withdraw, and publish 1 MiB of ordinary text, even with 100,000
articles of 6 KB kept. Under 256 MB, three quarters is set aside, which may not be enough.

A search counts about 1 KB if it has one word, and 15 KB if it has 64. So with 256 MB, `watch` takes
about 55,000 of the one or 3,400 of the other, and then gets `full`. A saved search also counts a
little more than its text, even while its reader is away. Replacing a search with one that's no
larger needs no more room.

**Strangers' searches** can take all the room that `watch` has, and their processor time is limited
only by their number. With ample memory, one address's 50,000 long searches slow publishing to about
20 articles a second. Forty connections with the costliest searches can delay others by seconds
after a large article. Readers with many marks also take turns at the memory. With 256 MB, if 600
stalled readers each had 7,500 marks in a 1 MB article, a prompt one with as many waited 9 s,
against 2 s with ample memory. A reader with few marks isn't in that queue.

**Bursts.** A publisher waits for the disk, but never for readers. With 256 MB, several 1 MB articles
at once can give `fell_behind` to prompt readers. One who has signed in can then catch up.

**Catch-ups** take turns to index articles again, at 10 to 25 MB a second, and share that work. Of
what's published meanwhile, each only goes back for the articles that its reader may want. A crowd
of 250 who are up to 1,000 articles of 6 KB behind is live again in about 2 s, or in 15 s if each
has 1,000 searches. Live articles don't queue behind them, but they share a core, so until then one
publisher may only get about 100 articles a second through. Behind readers at 150 different 1 MB
articles, another catch-up can wait several seconds for its turn at a large one.

## What's proved, and what's tested
These are proved, for every call that returns:
- **Words** (src/words.stet). Every letter of a field is in a word, no word is cut short or run into
  the next, and each word's place holds that word. Which characters are letters is only tested,
  apart from ASCII's.
- **Matching** (src/indexed_text.stet, src/search.stet). A phrase or a near term is found wherever
  it occurs, and nowhere else. An occurrence is within one field, and has no line break inside it or
  between the two parts of a near term.
- **The index** (src/search_index.stet, src/wire.stet). It holds exactly the searches that
  connections have given it, and finds each one that an article satisfies, once. Adding or removing
  a search, or leaving, changes just the searches that it should, and nobody else's. That a
  signed-in reader's connection is given their saved searches, and each change, is only tested.
- **Offers** (src/wire.stet). An offer is an article that's waiting to be matched for one reader. A
  reader with a satisfied search gets one offer, with all such searches and nobody else's. Offers
  are taken in order. If there's no room for one, or the waiting ones are dropped, the reader gets
  `fell_behind` in their place, and is offered nothing more. A reader who's catching up has the
  article's number noted instead.
- **Room for searches** (src/wire.stet). Adding a search, signing in, and holding room for a search
  that's being saved or for a catch-up's, are each checked against the limit on every call. None
  takes the counted weight past it, or further past it. That every search is counted, that its
  weight covers its memory, and that the rest is enough for publishers, is only tested.
- **Deliveries** (src/delivery.stet). One lists exactly the offered searches that the article
  satisfies, each once, and there's none if it satisfies none. Every mark runs from the first
  character of an occurrence to its last, for each search that it names, and those are all listed.
  If `has_every_mark` is true, every occurrence of a listed search's required terms is marked.
- **Excerpts** (src/excerpts.stet). Each holds its marks, stays in one paragraph, cuts no word, and
  reaches at most 60 characters past its outermost marks. A field's excerpts don't touch. `html` is
  exactly the characters from `start` to `end`, escaped, with just the marks' characters in `<mark>`.
- **Sending** (src/talk.stet, src/sending.stet). Each offer that's taken, live or in a catch-up, is
  matched to the end. If it matches, one line with that article is handed to the connection. If
  either step is cut short, as by a lack of memory, no later article is sent. The one exception is a
  withdrawn article, for which a gap may go instead.
- **Withdrawals** (src/talk.stet, src/archive.stet, src/sending.stet). `withdraw` only succeeds if
  the archive took it. It withdraws the number that's recorded for the logged-in publisher and that
  id, and no other. It leaves the ids, numbers and searches alone, and an unknown id changes nothing.
  Publishing, saving a search and lowering `--keep` undo no withdrawal.
- **Stopping a withdrawn article** (src/archive.stet, src/sending.stet). Once a delivery is ready,
  it's only written if the archive then says that the article isn't withdrawn. That nothing waits
  between that check and the write isn't proved. A withdrawal is remembered while the article is
  kept, or is found to be waiting for a reader. Finding those is only tested.
- **Tokens** (src/talk.stet). Nothing is published, and nobody signs in, without a token that the
  library found valid in the right list. A reader is signed in under that token's name, and `list`,
  `watch` and `unwatch` go by it. `watch`, `unwatch` and `publish` only succeed if the index or the
  archive took the change.
- **The archive** (src/archive.stet). An article whose id is remembered changes nothing, and any
  other takes the next number. A saved `watch` or `unwatch` changes that one search, and no other
  reader's searches or their history. That an article is recorded under the right publisher, id and
  number is only tested, and both `duplicate` and `withdraw` rely on it.
- **Catching up** (src/catch_up.stet). Each step deals with the next number, or gives a gap that
  starts there. A gap for damage only follows four tries and a check of the disk. The rest is
  only tested: that it starts just after AFTER, skips between steps only the new articles that
  weren't noted for its reader, finds the right searches and article for each number, gives a gap
  only for articles that are withdrawn, damaged or no longer kept, joins up with the live articles,
  and ends.

The proofs leave out parsing a command, and writing a delivery's number, searches and excerpts into
its line. They also leave out two handovers: that the search in a `watch` is the one that's added,
and that each saved article goes on to be offered, once and in order. They take the library's store,
shared state, tasks and sockets on trust, and don't say that anything happens soon, fits in memory
or survives a crash.

The rest is only tested:
- A plain model checks matching from the query's text to the HTML, on random searches and articles.
  It also covers that `has_every_mark` is true of an ordinary article, and that a mark names a
  search once. Others check which searches a reader had for each kept article, the count of
  searches' weight, and how many turns a crowd of catch-ups takes.
- Examples cover each script's letters, which spellings are the same word, which characters are
  line breaks, the query syntax, how much context an excerpt has, the sharing out of marks, the
  quotas, the backlog's size, and which ids are remembered.
- A simulated network covers the protocol and its JSON, that a waiting reader is woken, logins and
  `try_later`, the timeouts, races and slow readers. It also checks that what others are sent doesn't
  depend on a reader's searches, though a quota that's used up does show that others have some.
- A simulated disk covers kills, power failures and full or failing disks: that what was answered or
  delivered was saved, and that a catch-up repeats the live deliveries exactly. It also covers gaps,
  `replaced`, publishing during a sign-in, and that a withdrawal survives a crash and reaches
  backlogs and catch-ups.
- test/load.py runs the built server at its largest article and costliest searches, and with too
  little memory for a search, for an article, for matching one, and for what stalled readers hold.
  test/catch_up.py runs long catch-ups, and crowds that stall in one. test/too_large.py checks the
  `number` in a `full`, and test/withdraw.py withdraws articles while they're being matched.
- test/crowd.py has crowds catch up while publishing goes on, and test/expiry.py starts catch-ups
  among articles that are expiring. test/search_room.py fills 256 MB with searches in each way, and
  then publishes. test/damage.py flips bits in each kind of saved row, and fails reads in passing.
- slow/limits.py, which is run by hand, fills the archive with articles, withdrawals and searches,
  publishes beside a full archive and all the searches that fit, and races a catch-up against four
  publishers.
