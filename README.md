# Standing Search Newswire

A TCP server that matches each published article against readers' standing searches. A reader gets
each matching article at once, with marked excerpts and the names of the searches that it satisfied.

## Running it
    stet build
    PUBLISHERS=desk:change-this-secret tmp/main --listen 127.0.0.1:7070

`PUBLISHERS` is a list of `name:token` pairs, separated by commas. The server speaks plain TCP, so
keep it on a trusted network or behind a TLS tunnel. It saves nothing: a search lasts as long as
its connection.

Connect a reader with `nc 127.0.0.1 7070`, and type:

    watch banks "central bank" -headline:opinion

Then connect a publisher in the same way:

    login change-this-secret
    publish {"id":"1","headline":"Rates rise","body":"The Central Bank acted.\nStocks fell."}

The reader gets this, on one line:

    {"type":"article","searches":["banks"],
     "excerpts":[{"field":"body","start":0,"end":23,"html":"The <mark>Central Bank</mark> acted.",
                  "marks":[{"start":4,"end":16,"searches":["banks"]}]}],
     "has_every_mark":true,
     "article":{"id":"1","headline":"Rates rise","body":"The Central Bank acted.\nStocks fell."}}

`start` and `end` count Unicode code points from the start of the field, and `end` is exclusive.
Marks may overlap. `html` is the excerpt's text, escaped, with `<mark>` around what matched.

## Commands
Each command is a line of UTF-8. It's answered by `{"type":"ok"}` or by
`{"type":"error","code":…,"message":…}`, and articles may arrive between the answers.

| Command | What it does | Error codes |
|-|-|-|
| `watch NAME QUERY` | Adds a search, or replaces yours of that name | `bad_search`, `too_many_searches`, `full` |
| `unwatch NAME` | Removes a search | `no_such_search` |
| `login TOKEN` | Lets the connection publish | `bad_token`, `try_later` |
| `publish JSON` | Publishes an `id`, a `headline` and a `body` | `not_publisher`, `bad_article`, `duplicate`, `full` |

A publisher can safely send an article again, since an `id` that it has already used is a
`duplicate`. **Every line break in an article ends a paragraph,** so don't wrap lines.

The connection ends after a failed login, and after `bad_command`, `too_long`, `idle`,
`shutting_down`, `fell_behind`, `too_costly`, or a `full` that answers no command. A client that
stops reading may be disconnected without a last message. If memory is short, hundreds of such
clients can delay everyone's articles by some seconds.

## Queries
An article has to satisfy every term. For "or", register two searches.

| Term | Matches |
|-|-|
| `oil` | That whole word, in any case. Accents count |
| `"central bank"` | Those words in a row, in one paragraph, with any punctuation between them |
| `near/5(oil "price cap")` | Both, in either order, in one paragraph, with at most 5 words between |
| `headline:oil`, `body:"oil price"` | Any of the above, in that field alone |
| `-olive`, `-body:near/2(palm oil)` | Articles without any of the above. A query needs another term too |

A word is a run of letters and digits, so `covid-19` is a phrase of two, and `fed` finds "Fed's". In
Chinese, Japanese, Thai, Lao, Khmer and Burmese, each letter is a word.

## Limits
| What | Limit |
|-|-|
| A line | 16 KiB, or 1 MiB after a login |
| An article | One line, with an id of up to 128 bytes |
| A query | 1,024 bytes and 64 words, and a distance of up to 1,000 |
| A search's name | 64 of `A-Z a-z 0-9 - _ .` |
| Searches | 1,000 for a reader, 50,000 for an address and 250,000 in all |
| Marks | About 100,000 in a field, shared equally among a reader's matching terms. If any are left out, `has_every_mark` is false |
| Articles waiting for a reader | 16 MiB, or 1 MiB when memory is short, and then `fell_behind` |
| Matching an article for a reader | 10 s of processor time, and then `too_costly` |
| Ids remembered | The last 100,000 articles' |

## What's proved, and what's tested
These are proved, for every call that returns:
- **Words** (src/words.stet). Every letter of a field is in a word, no word is cut short or run into
  the next, and each word's place holds that word. Which characters are letters is only tested,
  apart from ASCII's.
- **Matching** (src/indexed_text.stet, src/search.stet). A phrase or a near term is found wherever
  it occurs, and nowhere else. An occurrence is within one field, and has no line break inside it or
  between the two parts of a near term.
- **The index** (src/search_index.stet, src/wire.stet). It holds exactly the readers' searches, and
  puts forward each one that an article satisfies, once. A `watch`, an `unwatch` or a reader's
  leaving changes just the searches that it should, and nobody else's.
- **Offers** (src/wire.stet). Publishing adds at most one notice to a reader's inbox. A reader with
  a satisfied search is offered the article, with all such searches and nobody else's, or gets
  `fell_behind` if its backlog is full, and after that is offered nothing. A duplicate changes
  nothing. Notices are taken from the front, and a reader whose inbox is dropped gets `fell_behind`
  next.
- **Deliveries** (src/delivery.stet). One lists exactly the offered searches that the article
  satisfies, each once, and there's none if it satisfies none. Every mark runs from the first
  character of an occurrence to its last, for each search that it names, and those are all listed.
  If `has_every_mark` is true, every occurrence of a listed search's required terms is marked.
- **Excerpts** (src/excerpts.stet). Each holds its marks, stays in one paragraph, cuts no word, and
  reaches at most 60 characters past its outermost marks. A field's excerpts don't touch. `html` is
  exactly the characters from `start` to `end`, escaped, with just the marks' characters in `<mark>`.
- **Sending** (src/talk.stet). An offer that's taken from an inbox is matched to the end, and any
  delivery is handed to the connection once. If either step is cut short, as by a lack of memory,
  no later article is sent. `watch`, `unwatch` and `publish` only succeed if the shared state took
  the change, and nothing is published without a token that the library found valid.

The proofs start from a parsed command, and stop at a delivery before it's written as JSON. They take
the library's shared state, tasks and sockets on trust, and don't say that anything happens soon or
fits in memory.

The rest is only tested:
- A plain model checks matching from the query's text to the HTML, on random searches and articles.
  It also covers that `has_every_mark` is true of an ordinary article, and that a mark names a
  search once.
- Examples cover each script's letters, which spellings are the same word, which characters are
  line breaks, the query syntax, how much context an excerpt has, the sharing out of marks, the
  quotas, the backlog's size, and which ids are remembered.
- A simulated network covers the protocol and its JSON, that a waiting reader is woken, logins and
  `try_later`, the timeouts, races and slow readers. It also checks that what others are sent doesn't
  depend on a reader's searches, though a quota that's used up does show that others have some.
- test/load.py runs the built server at its largest article and costliest searches, and with too
  little memory for a search, for an article, for matching one, and for what stalled readers hold.
