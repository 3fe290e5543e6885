import unicode

fn only_term(text: Str) -> Term {
  query = parse(text)
  expect query.required.size == 1 and query.excluded.is_empty()
  query.required[0]
}

test "words and phrases" {
  expect only_term(" Oil ") == Term { pattern: :phrase(["oil"]) }
  expect only_term(`"Central Bank"`) == Term { pattern: :phrase(["central", "bank"]) }
  expect only_term("“central bank”") == only_term(`"central bank"`)
  expect only_term("covid-19") == only_term(`"covid 19"`)
  expect only_term(`"body: OR (near/5)"`).pattern == :phrase(["body", "or", "near", "5"])
  expect parse("war or\u{3000}near body").required.size == 4
}

test "signs that belong to a word are dropped, and so is any sign inside quotes" {
  expect parse("$5 €6 #metoo @ann .NET +oil \u{200f}נפט") == parse("5 6 metoo ann net oil נפט")
  expect parse("Yahoo! workers' C++ 2020–21") == parse(`yahoo workers c "2020 21"`)
  expect parse(`"–5" "«oui»" "'90s" "who?"`) == parse("5 oui 90s who")
}

test "near" {
  expect only_term(`near/5(oil "price cap")`).pattern == :near(["oil"], ["price", "cap"], 5)
  expect only_term("NEAR/0( a  b )").pattern == :near(["a"], ["b"], 0)
  expect only_term("near/1000(a b)").pattern == :near(["a"], ["b"], 1000)
}

test "fields and exclusions apply to every kind of term" {
  expect parse(`Headline:oil -"olive oil" -body:near/2(a b)`) == Query {
    required: [Term { pattern: :phrase(["oil"]), only_in: :headline }],
    excluded: [
      Term { pattern: :phrase(["olive", "oil"]) },
      Term { pattern: :near(["a"], ["b"], 2), only_in: :body },
    ],
  }
}

test "a malformed query is refused" {
  for text in [
    "",
    "-oil",
    "oil -",
    "oil - gas",
    "oil &",
    `""`,
    `"oil`,
    `oil"gas"`,
    "(oil)",
    "oil)",
    "headline:",
    "headline: oil",
    "headline:-oil",
    "headline:body:oil",
    "oil --gas",
    "near/(a b)",
    "near/1001(a b)",
    "near/99999999999999999999(a b)",
    "near/5(a)",
    "near/5(a b c)",
    "near/5(a b",
    "near/5(a -b)",
    "near/5(a near/5(b c))",
    "near/5(a body:b)",
  ] {
    expect parse(text) fails BadQuery { .. }
  }
}

test "other engines' syntax is refused" {
  for text in ["oil OR gas", "oil NOT gas", "oil NEAR/5 gas", "oil|gas", "infla*", "title:oil"] {
    expect parse(text) fails BadQuery { .. }
  }
}

test "a dash or a quote in another style isn't skipped" {
  text = each("oil –olive", "oil −olive", "«banque centrale»", "'central bank'", "headline：oil")
  expect parse(text) fails BadQuery { .. }
}

fn chars_where(is_wanted: fn(Char) -> Bool) -> List<Char> {
  List.filled_by(0x20000, point => Char.of(u32(point)) else ' ').filter(is_wanted)
}

fn reading_of(text: Str) -> Query? {
  parse(text) catch _ { none }
}

fn refusal_of(text: Str) -> Text {
  _ = parse(text) catch e { return e.message }
  "it was accepted"
}

// Someone who types one of these means something by it, in some language or some search engine.
fn may_be_operator(c: Char) -> Bool {
  unicode.category(c).label is "Pd" | "Ps" | "Pe" | "Pi" | "Pf" | "Sm" and c != '+'
    or unicode.nfkc("{c}") is `"` | "'" | "`" | "!" | "^" | "/"
}

test "no dash, quote, bracket or operator in front of a term is ignored" {
  hidden = each("", "\u{200e}")
  for c in chars_where(may_be_operator) {
    expect reading_of("oil {hidden}{c}gas") != parse("oil gas")
    expect reading_of("oil -{hidden}{c}gas") != parse("oil -gas")
    expect reading_of("near/1(oil {hidden}{c}gas)") != parse("near/1(oil gas)")
  }
}

test "no form of a field's colon, a wildcard or a bar passes for a gap in a phrase" {
  for c in chars_where(c => unicode.nfkc("{c}") is ":" | "*" | "?" | "|") {
    expect reading_of("title{c}oil") is none
  }
}

// Returns a query for each place where a word can stand outside quotes.
fn queries_with(word: Str) -> List<Text> {
  [
    "_",
    "oil _ gas",
    "oil\u{3000}-_",
    "Body:_",
    `“a” -headline:_ "b"`,
    "near/2(_ a)",
    "near/2(a _)",
  ].map(frame => frame.replace("_", word))
}

fn forms_of(sign: Str) -> List<Char> { chars_where(c => unicode.nfkc("{c}") == sign) }

test "no form of a wildcard is taken anywhere, and its refusal leads to no other" {
  for c in forms_of("*") {
    for word in ["{c}", "{c}bank", "b{c}nk", "bank{c}", "title:bank{c}", "OR bank{c}"] {
      for query in queries_with(word) + queries_with(`"` + word + `"`) {
        expect refusal_of(query).contains("no wildcards")
          and not refusal_of(query).contains("quote")
      }
    }
  }
}

test "no form of a fuzzy or boosted word is taken for a phrase, unless it's in quotes" {
  for c in forms_of("~") + forms_of("^") {
    for word in ["{c}oil", "oil{c}", "oil{c}2", "oil{c}0.8"] {
      expect queries_with(word).all(query => reading_of(query) is none)
      expect queries_with(`"` + word + `"`).all(query => reading_of(query) is not none)
    }
  }
}

test "a connector is refused wherever it stands, and what only looks like one isn't" (
  distance: u64,
) {
  for start in ["w/", "W/", "pre/", "PRE/", "Pre/"] {
    connector = "{start}{distance}"
    expect queries_with(connector).all(query => refusal_of(query).contains("near/5(oil price)"))
    for word in [`"` + connector + `"`, "{connector}a", "a{connector}", "a-{connector}", start] {
      expect queries_with(word).all(query => reading_of(query) is not none)
    }
  }
}

test "a query's size and words are limited" {
  expect parse("a ".repeat(64)).required.size == 64
  expect parse("a ".repeat(64) + "-b") fails BadQuery { .. }
  expect parse("a".repeat(1024)).required.size == 1
  expect parse("a".repeat(1025)) fails BadQuery { .. }
}

table Piece | text: Str {
  word      | "é"
  space     | " "
  quote     | `"`
  minus     | "-"
  field     | "body:"
  near      | "near/1("
  close     | ")"
}

test "no query causes a panic" (pieces: List<Piece>, rest: Text) {
  _ = parse(pieces.map(piece => piece.text).join("") + rest) catch BadQuery(_) {}
}
