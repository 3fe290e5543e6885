// Splits text into words. Articles and searches both go through here, so they agree on what a word
// is. Every offset counts characters (Unicode code points).
import unicode

// The characters from `start` up to, but not including, `end`.
pub data Span { start: Size, end: Size }

pub data Word {
  key: Text,  // the same for every way of writing the word
  span: Span,
  paragraph_start: Size,
}

// These are Unicode's mandatory line breaks. Each one ends a paragraph.
pub fn is_line_break(c: Char) -> Bool {
  c is '\n' | '\r' | '\u{b}' | '\u{c}' | '\u{85}' | '\u{2028}' | '\u{2029}'
}

pub spec fn has_no_line_break(chars: [Char], start: Int, end: Int) -> Bool {
  0 <= start and end <= chars.size and every at in start..end { not is_line_break(chars[at]) }
}

// Whether the word's span holds the word, and `paragraph_start` is where its paragraph starts.
pub spec fn is_placed_right(chars: [Char], word: Word) -> Bool {
  word.paragraph_start <= word.span.start < word.span.end <= chars.size
    and word.key == key_of(chars[word.span.start..word.span.end])
    and has_no_line_break(chars, word.paragraph_start, word.span.end)
    and (word.paragraph_start == 0 or is_line_break(chars[word.paragraph_start - 1]))
}

pub spec fn are_in_order(words: [Word]) -> Bool {
  every later in 0..words.size {
    every earlier in 0..later { words[earlier].span.end <= words[later].span.start }
  }
}

// The part that a character plays in a word.
type Role =
  | letter       // or a digit
  | lone_letter  // a word by itself, since its script puts no spaces between words
  | accent       // belongs to the letter before it
  | invisible    // such as a soft hyphen, which doesn't split a word
  | separator

fn role_of(c: Char) -> Role {
  if is_line_break(c) { return :separator }
  match c {
    'a'..='z' | 'A'..='Z' | '0'..='9' => :letter
    '\0'..='\u{7f}' => :separator
    '\u{200b}' => :separator                 // zero-width space
    '\u{30fc}' | '\u{ff70}' => :lone_letter  // kana's long vowel, which Unicode gives no script
    '\u{ff9e}' | '\u{ff9f}' => :accent       // half-width kana's voicing marks
    else => role_by_properties(c)
  }
}

fn role_by_properties(c: Char) -> Role {
  if unicode.is_default_ignorable(c) { return :invisible }
  if unicode.is_digit(c) { return :letter }
  category = unicode.category(c)
  if category is :nonspacing_mark | :spacing_mark | :enclosing_mark { return :accent }
  if not unicode.is_letter(c) and category is not :letter_number | :other_number {
    return :separator
  }

  is_unspaced = unicode.script(c) is :han | :hiragana | :katakana | :thai | :lao | :khmer | :myanmar
  if is_unspaced { :lone_letter } else { :letter }
}

spec fn starts_word(c: Char) -> Bool { role_of(c) is :letter | :lone_letter }

// Whether `c` belongs to the word before it, which began with `first`.
spec fn continues_word(first: Char, c: Char) -> Bool {
  role_of(c) is :accent or (role_of(c) is :letter and role_of(first) is :letter)
}

// Whether these characters are a word or the start of one, with nothing invisible at the end.
spec fn is_one_word(chars: [Char], start: Int, end: Int) -> Bool {
  0 <= start < end <= chars.size
    and starts_word(chars[start])
    and role_of(chars[end - 1]) is not :invisible
    and every at in start + 1..end {
      continues_word(chars[start], chars[at]) or role_of(chars[at]) is :invisible
    }
}

// Whether a word starts at `start`, and goes no further than `end`.
spec fn is_whole_word(chars: [Char], start: Int, end: Int) -> Bool {
  is_one_word(chars, start, end)
    and every further in end + 1..=chars.size { not is_one_word(chars, start, further) }
}

// Whether no letter is left out, and no word is cut short or run into the next. Only one list of
// spans in order can pass this.
pub spec fn are_all_the_words(chars: [Char], words: [Word]) -> Bool {
  (every word in words { is_whole_word(chars, word.span.start, word.span.end) })
    and every at, c in chars {
      if starts_word(c) {
        any word in words { word.span.start <= at < word.span.end }
      }
    }
}

// Returns where the word that begins at `start` ends, which is after its last visible character.
fn word_end(chars: [Char], start: Size) -> Size {
  require start < chars.size
  claim start < result <= chars.size
  claim has_no_line_break(chars, start + 1, result)
  claim if starts_word(chars[start]) { is_whole_word(chars, start, result) }

  takes_letters = role_of(chars[start]) is :letter
  var end = start + 1
  for at in start + 1..chars.size {
    invariant every skipped in end..at { role_of(chars[skipped]) is :invisible }

    match role_of(chars[at]) {
      :letter if takes_letters => end = at + 1
      :accent => end = at + 1
      :invisible => {}
      :letter | :lone_letter | :separator => break
    }
  }

  end
}

// Case, ligatures, width and the way an accent is encoded make no difference to a key.
pub fn key_of(word: [Char]) -> Text {
  text = Text.from_chars(word)
  if text.bytes.is_ascii() { return text.lower_ascii() }
  visible = Text.from_chars(word.filter(c => role_of(c) is not :invisible))

  // İ folds to an i and a dot above, but an i already has its dot.
  unicode.nfkc(unicode.fold_full(unicode.nfkc(visible)).replace("i\u{307}", "i"))
}

pub fn split(chars: [Char]) -> List<Word> {
  claim every word in result { is_placed_right(chars, word) }
  claim are_in_order(result)
  claim are_all_the_words(chars, result)

  var words = List<Word>(), paragraph_start: Size = 0, at: Size = 0
  while at < chars.size {
    invariant paragraph_start <= at and has_no_line_break(chars, paragraph_start, at)
    invariant paragraph_start == 0 or is_line_break(chars[paragraph_start - 1])
    invariant every word in words { is_whole_word(chars, word.span.start, word.span.end) }

    if role_of(chars[at]) is :letter | :lone_letter {
      span = Span { start: at, end: word_end(chars, at) }
      words.push(Word { key: key_of(chars[span.start..span.end]), span, paragraph_start })
      at = span.end
    } else {
      if is_line_break(chars[at]) { paragraph_start = at + 1 }
      at += 1
    }
  }

  words
}

pub fn keys(text: Str) -> List<Text> { split(text.char_list()).map(word => word.key) }

spec fn is_plain_letter(c: Char) -> Bool { c is 'a'..='z' | 'A'..='Z' | '0'..='9' }

// This says what `role_of` mustn't get wrong in English: a word is never cut between two letters,
// and never takes in a space or a punctuation mark.
pub proof fn plain_words_are_whole(chars: [Char], words: [Word]) {
  require are_all_the_words(chars, words)
  claim every at in 1..chars.size {
    if is_plain_letter(chars[at - 1]) and is_plain_letter(chars[at]) {
      any word in words { word.span.start < at < word.span.end }
    }
  }

  claim every word in words {
    every at in word.span.start..word.span.end {
      is_plain_letter(chars[at]) or chars[at] > '\u{7f}'
    }
  }
}
