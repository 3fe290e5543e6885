// One field of an article, prepared for searching. Everything here looks at a single field, so no
// match can reach into another. A "position" is an index into `words`.
import ./words { Span, Word }

// The keys of one or more words.
pub type Phrase = List<Text> where not it.is_empty()

pub type IndexedText {
  pub readonly chars: List<Char>,
  pub readonly words: List<Word>,
  positions: Map<Text, List<Size>>,  // where each key is, in order
}
  claim every word in @words { words.is_placed_right(@chars, word) }
  claim words.are_in_order(@words)
  claim words.are_all_the_words(@chars, @words)
  claim lists_each_word(@positions, @words)

spec fn is_rising(positions: [Size]) -> Bool {
  every later in 0..positions.size {
    every earlier in 0..later { positions[earlier] < positions[later] }
  }
}

spec fn lists_each_word(positions: Map<Text, List<Size>>, all_words: [Word]) -> Bool {
  (every at, word in all_words { positions.get(word.key) is some(places) and places.has(at) })
    and every _, places in positions {
      is_rising(places) and every place in places { place < all_words.size }
    }
}

// Whether the phrase's words are there from position `first` on, with no line break among them.
pub spec fn IndexedText.occurs_at(self, phrase: Phrase, first: Int) -> Bool {
  0 <= first <= @words.size - phrase.size
    and (every offset, key in phrase { @words[first + offset].key == key })
    and @is_unbroken(first, first + phrase.size - 1)
}

spec fn IndexedText.is_unbroken(self, first: Int, last: Int) -> Bool {
  0 <= first <= last < @words.size
    and words.has_no_line_break(@chars, @words[first].span.start, @words[last].span.end)
}

// Whether `span` runs from the first character of an occurrence at `first` to its last.
pub spec fn IndexedText.is_span_of(self, span: Span, phrase: Phrase, first: Int) -> Bool {
  @occurs_at(phrase, first)
    and span.start == @words[first].span.start
    and span.end == @words[first + phrase.size - 1].span.end
}

// Whether `start..end` runs from the start of a word to the end of one, within a paragraph.
pub spec fn IndexedText.is_run_of_words(self, start: Int, end: Int) -> Bool {
  start < end
    and words.has_no_line_break(@chars, start, end)
    and (any word in @words { word.span.start == start })
    and any word in @words { word.span.end == end }
}

pub spec fn IndexedText.is_between_words(self, at: Int) -> Bool {
  every word in @words { at <= word.span.start or word.span.end <= at }
}

pub fn IndexedText.new(text: Str) -> IndexedText {
  claim result.chars == text.char_list()

  chars = text.char_list()
  all_words = words.split(chars)
  var positions = Map<Text, List<Size>>()
  for position, word in all_words {
    invariant lists_each_word(positions, all_words[..position])

    positions.get_or_insert(word.key, []).push(position)
  }

  IndexedText { chars, words: all_words, positions }
}

pub fn IndexedText.keys(self) -> List<Text> {
  claim every word in @words { result.has(word.key) }

  @positions.keys()
}

pub fn IndexedText.count(self, key: Str) -> Size { @positions.get(key)?.size else 0 }

fn IndexedText.is_one_paragraph(self, first: Size, last: Size) -> Bool {
  require first <= last < @words.size
  claim result == @is_unbroken(first, last)

  @words[first].paragraph_start == @words[last].paragraph_start
}

fn IndexedText.is_phrase_at(self, phrase: Phrase, first: Int) -> Bool {
  claim result == @occurs_at(phrase, first)

  if first < 0 or first > @words.size - phrase.size { return false }
  for offset, key in phrase {
    if @words[first + offset].key != key { return false }
  }

  @is_one_paragraph(first, first + phrase.size - 1)
}

// Returns the position of the first word of each occurrence, in order.
fn IndexedText.phrase_positions(self, phrase: Phrase) -> List<Size> {
  claim every first in result { @occurs_at(phrase, first) }
  claim every first: Size {
    if @occurs_at(phrase, first) { result.has(first) }
  }

  claim is_rising(result)

  // Only the places of the rarest word need a look.
  rarest = phrase.find_min_by(key => @positions.get(key)?.size else 0) else panic("it has a word")
  places = @positions.get(phrase[rarest]) else return []
  var found = List<Size>()
  for done, place in places {
    invariant every first in found {
      every later in places[done..] { first + rarest < later }
    }

    invariant every seen in places[..done] {
      if @occurs_at(phrase, seen - rarest) { found.has(seen - rarest) }
    }

    if @is_phrase_at(phrase, place - rarest) { found.push(place - rarest) }
  }

  found
}

fn IndexedText.span_at(self, phrase: Phrase, first: Size) -> Span {
  Span { start: @words[first].span.start, end: @words[first + phrase.size - 1].span.end }
}

// Returns every occurrence of the phrase, in order, including those that overlap.
pub fn IndexedText.find_phrase(self, phrase: Phrase) -> List<Span> {
  claim every span in result {
    any first: Size { @is_span_of(span, phrase, first) }
  }

  claim every first: Size {
    if @occurs_at(phrase, first) {
      any span in result { @is_span_of(span, phrase, first) }
    }
  }

  claim every span in result { words.has_no_line_break(@chars, span.start, span.end) }

  @phrase_positions(phrase).map(first => @span_at(phrase, first))
}

// How many other words may stand between two phrases.
pub type Distance = Int where 0 <= it <= 1000

// Whether `a` at `a_first` is followed by `b` at `b_first`, closely enough and in one paragraph.
spec fn IndexedText.is_followed_by(
  self,
  a: Phrase,
  a_first: Int,
  b: Phrase,
  b_first: Int,
  distance: Int,
) -> Bool {
  @occurs_at(a, a_first)
    and @occurs_at(b, b_first)
    and 0 <= b_first - (a_first + a.size) <= distance
    and @is_unbroken(a_first + a.size - 1, b_first)
}

// Whether `a` is at `first`, with a `b` near it on either side.
pub spec fn IndexedText.occurs_near(self, a: Phrase, first: Int, b: Phrase, distance: Int) -> Bool {
  any other: Size {
    @is_followed_by(a, first, b, other, distance) or @is_followed_by(b, other, a, first, distance)
  }
}

// Whether `span` is an occurrence of `a` that has a `b` near it.
pub spec fn IndexedText.is_span_near(
  self,
  span: Span,
  a: Phrase,
  b: Phrase,
  distance: Int,
) -> Bool {
  any first: Size {
    @is_span_of(span, a, first) and @occurs_near(a, first, b, distance)
  }
}

// Whether the word at `later` follows the one at `earlier` closely enough, in the same paragraph.
fn IndexedText.is_near(self, earlier: Size, later: Size, distance: Distance) -> Bool {
  earlier < later <= earlier + distance + 1 and @is_one_paragraph(earlier, later)
}

// A phrase, and the result of `phrase_positions` for it.
data Occurrences { phrase: read Phrase, positions: List<Size> }

spec fn IndexedText.has_exactly(self, found: Occurrences) -> Bool {
  is_rising(found.positions)
    and (every first in found.positions { @occurs_at(found.phrase, first) })
    and every first: Size {
      if @occurs_at(found.phrase, first) { found.positions.has(first) }
    }
}

// Whether one of `others` is near the phrase at `first`, and shares none of its words. Only the
// closest on each side needs a look.
fn IndexedText.has_neighbor(
  self,
  phrase: Phrase,
  first: Size,
  others: Occurrences,
  distance: Distance,
) -> Bool {
  proved require @occurs_at(phrase, first) and @has_exactly(others)
  claim result == @occurs_near(phrase, first, others.phrase, distance)

  last = first + phrase.size - 1
  size = others.phrase.size
  before = others.positions.partition_point(other => other + size <= first)
  if before > 0 and @is_near(others.positions[before - 1] + size - 1, first, distance) {
    return true
  }

  after = others.positions.partition_point(other => other <= last)
  after < others.positions.size and @is_near(last, others.positions[after], distance)
}

fn IndexedText.spans_near(
  self,
  these: Occurrences,
  others: Occurrences,
  distance: Distance,
) -> List<Span> {
  proved require @has_exactly(these) and @has_exactly(others)
  claim every span: Span {
    result.has(span) == @is_span_near(span, these.phrase, others.phrase, distance)
  }

  var spans = List<Span>()
  for done, first in these.positions {
    invariant every seen in these.positions[..done] {
      if @occurs_near(these.phrase, seen, others.phrase, distance) {
        spans.has(@span_at(these.phrase, seen))
      }
    }

    if @has_neighbor(these.phrase, first, others, distance) {
      spans.push(@span_at(these.phrase, first))
    }
  }

  spans
}

// Returns each occurrence of `a` that's near one of `b`, and then each of `b` that's near an `a`.
pub fn IndexedText.find_near(self, a: Phrase, b: Phrase, distance: Distance) -> List<Span> {
  claim every span: Span {
    result.has(span) == (@is_span_near(span, a, b, distance) or @is_span_near(span, b, a, distance))
  }

  of_a = Occurrences { phrase: a, positions: @phrase_positions(a) }
  of_b = Occurrences { phrase: b, positions: @phrase_positions(b) }
  @spans_near(of_a, of_b, distance) + @spans_near(of_b, of_a, distance)
}
