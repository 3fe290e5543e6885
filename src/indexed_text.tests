fn pairs(spans: [Span]) -> List<(Int, Int)> { spans.map(span => (Int(span.start), Int(span.end))) }

fn phrase_in(text: Str, phrase: Str) -> List<(Int, Int)> {
  pairs(IndexedText(text).find_phrase(words.keys(phrase)))
}

test "a phrase is its words in order, whatever is between them" {
  expect phrase_in("The Central  Bank, a central-bank", "central bank") == [(4, 17), (21, 33)]
  expect phrase_in("bank central", "central bank").is_empty()
  expect phrase_in("central European bank", "central bank").is_empty()
  expect phrase_in("central banks", "central bank").is_empty()
  expect phrase_in("", "bank").is_empty()
}

test "a phrase doesn't cross a paragraph" {
  line_break = each("\n", "\r\n", "\n\n", " \u{2029} ")
  expect phrase_in("central{line_break}bank", "central bank").is_empty()
  expect phrase_in("a central{line_break}bank", "a central") == [(0, 9)]
}

test "a phrase's rarest word may be too near either end" {
  expect phrase_in("bank the the", "the bank").is_empty()
  expect phrase_in("the the bank", "bank the").is_empty()
}

expect phrase_in("no no no", "no no") == [(0, 5), (3, 8)]

// Folding changes the length of these words, and most of their characters take several bytes.
expect phrase_in("🎉 İİ große ﬁrma", "GROSSE FIRMA") == [(5, 15)]
expect phrase_in("今日の東京都", "東京") == [(3, 5)]

fn near_in(text: Str, a: Str, b: Str, distance: Distance) -> List<(Int, Int)> {
  pairs(IndexedText(text).find_near(words.keys(a), words.keys(b), distance)).sorted()
}

test "the distance counts the words between, in either order" {
  expect near_in("oil x y price", "oil", "price", 2) == [(0, 3), (8, 13)]
  expect near_in("price x y oil", "oil", "price", 2) == [(0, 5), (10, 13)]
  expect near_in("oil x y price", "oil", "price", 1).is_empty()
  expect near_in("price x y oil", "oil", "price", 1).is_empty()
  expect near_in("price oil", "oil", "price", 0) == [(0, 5), (6, 9)]
}

test "the distance from a phrase is from its nearer end" {
  expect near_in("crude oil x price", "crude oil", "price", 1) == [(0, 9), (12, 17)]
  expect near_in("price x crude oil", "crude oil", "price", 1) == [(0, 5), (8, 17)]
}

test "only the occurrences that are near are found" {
  expect near_in("oil x x oil price oil x x price", "oil", "price", 1)
    == [(8, 11), (12, 17), (18, 21)]
}

test "a word isn't near itself" {
  expect near_in("oil", "oil", "oil", 5).is_empty()
  expect near_in("crude oil", "crude oil", "oil", 5).is_empty()
  expect near_in("crude oil, oil", "crude oil", "oil", 0) == [(0, 9), (11, 14)]
}

expect near_in("oil\nprice", "oil", "price", 1000).is_empty()
