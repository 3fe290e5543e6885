// One field of an article, prepared for searching. Everything here looks at a single field, so no
// match can reach into another. A "position" is an index into `words`.
import ./words { Span, Word }

// The keys of one or more words.
pub type Phrase = List<Text> where not it.is_empty()

pub type IndexedText {
  pub readonly chars: List<Char>,
  pub readonly words: List<Word>,
  positions: Map<Text, List<Size>>,  // where each key is, in order
}

pub fn IndexedText.new(text: Str) -> IndexedText {
  chars = text.char_list()
  all_words = words.split(chars)
  var positions = Map<Text, List<Size>>()
  for position, word in all_words { positions.get_or_insert(word.key, []).push(position) }
  IndexedText { chars, words: all_words, positions }
}

pub fn IndexedText.keys(self) -> List<Text> { @positions.keys() }

fn IndexedText.is_one_paragraph(self, first: Size, last: Size) -> Bool {
  @words[first].paragraph_start == @words[last].paragraph_start
}

fn IndexedText.is_phrase_at(self, phrase: Phrase, first: Int) -> Bool {
  if first < 0 or first > @words.size - phrase.size { return false }
  for offset, key in phrase {
    if @words[first + offset].key != key { return false }
  }

  @is_one_paragraph(first, first + phrase.size - 1)
}

// Returns the position of the first word of each occurrence, in order.
fn IndexedText.phrase_positions(self, phrase: Phrase) -> List<Size> {
  // Only the places of the rarest word need a look.
  rarest = phrase.find_min_by(key => @positions.get(key)?.size else 0) else panic("it has a word")
  places = @positions.get(phrase[rarest]) else return []
  var found = List<Size>()
  for place in places {
    if @is_phrase_at(phrase, place - rarest) { found.push(place - rarest) }
  }

  found
}

fn IndexedText.span_at(self, phrase: Phrase, first: Size) -> Span {
  Span { start: @words[first].span.start, end: @words[first + phrase.size - 1].span.end }
}

// Returns every occurrence of the phrase, in order, including those that overlap.
pub fn IndexedText.find_phrase(self, phrase: Phrase) -> List<Span> {
  @phrase_positions(phrase).map(first => @span_at(phrase, first))
}

// How many other words may stand between two phrases.
pub type Distance = Int where 0 <= it <= 1000

// Whether the word at `later` follows the one at `earlier` closely enough, in the same paragraph.
fn IndexedText.is_near(self, earlier: Size, later: Size, distance: Distance) -> Bool {
  earlier < later <= earlier + distance + 1 and @is_one_paragraph(earlier, later)
}

// A phrase, and the result of `phrase_positions` for it.
data Occurrences { phrase: read Phrase, positions: List<Size> }

// Whether one of `others` is near the words from `first` to `last`, and shares none of them. Only
// the closest on each side needs a look.
fn IndexedText.has_neighbor(
  self,
  first: Size,
  last: Size,
  others: Occurrences,
  distance: Distance,
) -> Bool {
  size = others.phrase.size
  before = others.positions.partition_point(other => other + size <= first)
  if before > 0 and @is_near(others.positions[before - 1] + size - 1, first, distance) {
    return true
  }

  after = others.positions.partition_point(other => other <= last)
  after < others.positions.size and @is_near(last, others.positions[after], distance)
}

fn IndexedText.spans_near(
  self,
  these: Occurrences,
  others: Occurrences,
  distance: Distance,
) -> List<Span> {
  these.positions
    .filter(first => @has_neighbor(first, first + these.phrase.size - 1, others, distance))
    .map(first => @span_at(these.phrase, first))
}

// Returns each occurrence of `a` that's near one of `b`, and then each of `b` that's near an `a`.
pub fn IndexedText.find_near(self, a: Phrase, b: Phrase, distance: Distance) -> List<Span> {
  of_a = Occurrences { phrase: a, positions: @phrase_positions(a) }
  of_b = Occurrences { phrase: b, positions: @phrase_positions(b) }
  @spans_near(of_a, of_b, distance) + @spans_near(of_b, of_a, distance)
}
