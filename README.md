# Standing Search Newswire

A TCP server that matches each published article against readers' standing searches. A reader gets
each matching article at once, with marked excerpts and the names of the searches that it satisfied.

## Running it
    stet build
    PUBLISHERS=desk:change-this-secret tmp/main --listen 127.0.0.1:7070

`PUBLISHERS` is a list of `name:token` pairs, separated by commas. The server speaks plain TCP, so
keep it on a trusted network or behind a TLS tunnel. It saves nothing: a search lasts as long as
its connection.

Connect a reader with `nc 127.0.0.1 7070`, and type:

    watch banks "central bank" -headline:opinion

Then connect a publisher in the same way:

    login change-this-secret
    publish {"id":"1","headline":"Rates rise","body":"The Central Bank acted.\nStocks fell."}

The reader gets this, on one line:

    {"type":"article","searches":["banks"],
     "excerpts":[{"field":"body","start":0,"end":23,"html":"The <mark>Central Bank</mark> acted.",
                  "marks":[{"start":4,"end":16,"searches":["banks"]}]}],
     "has_every_mark":true,
     "article":{"id":"1","headline":"Rates rise","body":"The Central Bank acted.\nStocks fell."}}

`start` and `end` count Unicode code points from the start of the field, and `end` is exclusive.
Marks may overlap. `html` is the excerpt's text, escaped, with `<mark>` around what matched.

## Commands
Each command is a line of UTF-8. It's answered by `{"type":"ok"}` or by
`{"type":"error","code":…,"message":…}`, and articles may arrive between the answers.

| Command | What it does | Error codes |
|-|-|-|
| `watch NAME QUERY` | Adds a search, or replaces yours of that name | `bad_search`, `too_many_searches`, `full` |
| `unwatch NAME` | Removes a search | `no_such_search` |
| `login TOKEN` | Lets the connection publish | `bad_token`, `try_later` |
| `publish JSON` | Publishes an `id`, a `headline` and a `body` | `not_publisher`, `bad_article`, `duplicate`, `full` |

A publisher can safely send an article again, since an `id` that it has already used is a
`duplicate`. **Every line break in an article ends a paragraph,** so don't wrap lines.

The connection ends after a failed login, and after `bad_command`, `too_long`, `idle`,
`shutting_down`, `fell_behind`, `too_costly`, or a `full` that answers no command.

## Queries
An article has to satisfy every term. For "or", register two searches.

| Term | Matches |
|-|-|
| `oil` | That whole word, in any case. Accents count |
| `"central bank"` | Those words in a row, in one paragraph, with any punctuation between them |
| `near/5(oil "price cap")` | Both, in either order, in one paragraph, with at most 5 words between |
| `headline:oil`, `body:"oil price"` | Any of the above, in that field alone |
| `-olive`, `-body:near/2(palm oil)` | Articles without any of the above. A query needs another term too |

A word is a run of letters and digits, so `covid-19` is a phrase of two, and `fed` finds "Fed's". In
Chinese, Japanese, Thai, Lao, Khmer and Burmese, each letter is a word.

## Limits
| What | Limit |
|-|-|
| A line, and so an article | 1 MiB, with an id of up to 128 bytes |
| A query | 1,024 bytes and 64 words, and a distance of up to 1,000 |
| A search's name | 64 of `A-Z a-z 0-9 - _ .` |
| Searches | 1,000 for a reader, 50,000 for an address and 250,000 in all |
| Marks | About 100,000 in a field, shared equally among a reader's matching terms. If any are left out, `has_every_mark` is false |
| Articles waiting for a reader | 16 MiB, or 1 MiB when memory is short, and then `fell_behind` |
| Matching an article for a reader | 10 s of processor time, and then `too_costly` |
| Ids remembered | The last 100,000 articles' |

## What's proved, and what's tested
These are proved, given the words that an article was split into:
- A phrase or a near term is found wherever it occurs, and nowhere else. An occurrence is within one
  field, and has no line break inside it or between the two parts of a near term.
- Each word's place holds that word, and every mark runs from the first character of an occurrence
  to its last, for each search that the mark names.
- Of the searches that the index puts forward for a reader, a delivery lists exactly those that the
  article satisfies, and there's no delivery if it satisfies none.
- The quick test for a plausible search never rules out one that matches.

The rest is only tested. A plain model checks, on random searches and articles, that the index loses
no search, that each reader gets an article once, that no mark is missing, and that the HTML agrees
with the marks. Examples cover where words begin and end, which spellings are the same word, which
characters are line breaks, and the query syntax. A simulated network covers the protocol, logins,
races and slow readers, and test/load.py runs the built server at its largest article and costliest
searches.
