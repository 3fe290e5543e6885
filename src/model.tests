// A slow, plain newswire that's written from README.md, and calls none of the server's code. It
// makes up articles from words whose places it knows, so it needs no word splitter or parser.
import random { Rng }

// A few words, so that searches often match, and the ways to write each.
const spellings: List<List<Text>> = [
  ["oil", "OIL", "o\u{ad}il"],
  ["café", "CAFE\u{301}"],
  ["straße", "Strasse"],
  ["東"],
]

const gaps: List<Text> = [" ", " ", " ", ", ", "—", " 🎉 ", " <&> ", " ........................ "]
const paragraph_breaks: List<Text> = ["\n", ".\r\n\r\n", "\u{2029}"]

fn pick(edit rng: Rng, choices: [Text]) -> Text { choices[rng.below(choices.size)] }

// `word` is an index into `spellings`.
data Token { word: Int, paragraph: Int, start: Int, end: Int }
pub data Passage { field: Text, text: Text, tokens: List<Token> }

pub fn random_passage(edit rng: Rng, field: Str, max_words: Int) -> Passage {
  var text = "", tokens = List<Token>(), paragraph = 0
  for _ in 0..rng.below(max_words + 1) {
    word = rng.below(spellings.size)
    start = text.char_count()
    text.add(pick(edit rng, spellings[word]))
    tokens.push(Token { word, paragraph, start, end: text.char_count() })
    if rng.below(6) == 0 {
      text.add(pick(edit rng, paragraph_breaks))
      paragraph += 1
    } else {
      text.add(pick(edit rng, gaps))
    }
  }

  Passage { field, text, tokens }
}

data Clause { is_excluded: Bool, field: Text, phrase: List<Int>, near: List<Int>?, distance: Int }
pub data Wish { text: Text, clauses: List<Clause> }

fn random_phrase(edit rng: Rng) -> List<Int> {
  List.filled_by(max(rng.below(4), 1), _ => rng.below(spellings.size))
}

fn quote(edit rng: Rng, phrase: [Int]) -> Text {
  `"` + phrase.map(word => pick(edit rng, spellings[word])).join(" ") + `"`
}

pub fn random_wish(edit rng: Rng) -> Wish {
  var text = "", clauses = List<Clause>()
  for i in 0..=rng.below(3) {
    clause = Clause {
      is_excluded: i > 0 and rng.below(2) == 0,
      field: pick(edit rng, ["", "", "headline", "body"]),
      phrase: random_phrase(edit rng),
      near: if rng.below(3) == 0 { random_phrase(edit rng) } else { none },
      distance: rng.below(4),
    }

    if clause.is_excluded { text.add("-") }
    if clause.field != "" { text.add("{clause.field}:") }
    phrase = quote(edit rng, clause.phrase)
    text.add(match clause.near {
      some(other) => "near/{clause.distance}({phrase} {quote(edit rng, other)}) "
      none => "{phrase} "
    })

    clauses.push(clause)
  }

  Wish { text, clauses }
}

// The indexes of the first and last tokens of each occurrence.
fn occurrences(tokens: [Token], phrase: [Int]) -> List<(Int, Int)> {
  var found = List<(Int, Int)>()
  for first in 0..tokens.size {
    run = tokens[first..].first_items(phrase.size)
    is_one_paragraph = run.all(token => token.paragraph == run[0].paragraph)
    if is_one_paragraph and run.map(token => token.word) == phrase {
      found.push((first, first + phrase.size - 1))
    }
  }

  found
}

fn Clause.find(self, passage: Passage) -> List<(Int, Int)> {
  if @field != "" and @field != passage.field { return [] }
  tokens = passage.tokens
  other = @near else return occurrences(tokens, @phrase)
  var found = List<(Int, Int)>()
  for a in occurrences(tokens, @phrase) {
    for b in occurrences(tokens, other) {
      words_between = max(b.0 - a.1, a.0 - b.1) - 1
      if 0 <= words_between <= @distance and tokens[a.0].paragraph == tokens[b.0].paragraph {
        found.extend([a, b])
      }
    }
  }

  found
}

pub fn Wish.is_met(self, passages: [Passage]) -> Bool {
  @clauses.all(clause => {
    clause.is_excluded == passages.all(passage => clause.find(passage).is_empty())
  })
}

// Returns the field, start and end of each mark, for an article that meets the wish.
pub fn Wish.marks(self, passages: [Passage]) -> List<(Text, Int, Int)> {
  var marks = List<(Text, Int, Int)>()
  for clause in @clauses {
    for passage in passages {
      for (first, last) in clause.find(passage) {
        marks.push_unique((passage.field, passage.tokens[first].start, passage.tokens[last].end))
      }
    }
  }

  marks
}
