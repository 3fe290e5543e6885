// Cuts out the passages of a field that hold its marks.
part proofs/excerpts

import unicode
import ./article { Field }
import ./indexed_text { IndexedText }
import ./words { Span }

const context_size = 60  // the most characters to show on each side of a mark

// Characters that matched, and the searches that they matched. Like an excerpt's, its offsets are
// from the start of the field.
pub data Mark { start: Size, end: Size, searches: List<Text> }

pub data Excerpt { field: Field, start: Size, end: Size, html: Text, marks: List<Mark> }

// Marks whose contexts run together, and all that those contexts cover.
data Group { span: Span, marks: List<Mark> }

pub spec fn are_in_order(marks: [Mark]) -> Bool {
  every later in 0..marks.size {
    every earlier in 0..later { marks[earlier].start <= marks[later].start }
  }
}

// Whether `start..end` is a part of one paragraph that cuts no word, and holds the marks.
spec fn surrounds(text: IndexedText, start: Int, end: Int, marks: [Mark]) -> Bool {
  words.has_no_line_break(text.chars, start, end)
    and text.is_between_words(start)
    and text.is_between_words(end)
    and (every mark in marks { start <= mark.start < mark.end <= end })
    and (any mark in marks { mark.start - start <= 60 })
    and any mark in marks { end - mark.end <= 60 }
}

spec fn is_covered(marks: [Mark], at: Int) -> Bool {
  any mark in marks { mark.start <= at < mark.end }
}

// Whether one mark covers both the character at `at` and the one before it.
spec fn is_straddled(marks: [Mark], at: Int) -> Bool {
  any mark in marks { mark.start < at < mark.end }
}

spec fn escaped(c: Char) -> [u8] { utf8_of(Int(c)).html_escaped() }

// The HTML for `start..end`, a character at a time. A character is inside a <mark> element if a
// mark covers it, and shares that with its neighbor if one mark covers both.
spec fn html_of(chars: [Char], marks: [Mark], start: Int, end: Int) -> [u8] {
  decreases end - start

  if not (0 <= start < end <= chars.size) { return [] }
  at = end - 1
  opens = is_covered(marks, at) and not is_straddled(marks, at)
  closes = is_covered(marks, at) and not is_straddled(marks, end)
  html_of(chars, marks, start, at)
    + (if opens { "<mark>".bytes } else { [] })
    + escaped(chars[at])
    + (if closes { "</mark>".bytes } else { [] })
}

// Whether the excerpt is a passage of `text` around its marks, and its HTML shows just those.
pub spec fn Excerpt.is_cut_from(self, text: IndexedText) -> Bool {
  surrounds(text, @start, @end, @marks) and @html.bytes == html_of(text.chars, @marks, @start, @end)
}

pub fn cut(text: IndexedText, field: Field, marks: [Mark]) -> List<Excerpt> {
  proved require are_in_order(marks)
  proved require every mark in marks { text.is_run_of_words(mark.start, mark.end) }
  claim every excerpt in result { excerpt.is_cut_from(text) }
  claim every later in 1..result.size { result[later - 1].end < result[later].start }
  claim every excerpt in result {
    every mark in excerpt.marks { marks.has(mark) }
  }

  claim every mark in marks {
    any excerpt in result { excerpt.marks.has(mark) }
  }

  claim result.flat_map(excerpt => excerpt.marks) == marks
  claim every excerpt in result { excerpt.field == field }

  groups = group_marks(text, marks)
  excerpts = groups.map(group => Excerpt {
    field,
    start: group.span.start,
    end: group.span.end,
    html: to_html(text.chars, group),
    marks: group.marks,
  })

  proof flat_map_same(excerpts, excerpt => excerpt.marks, groups, group => group.marks)
  excerpts
}

fn group_marks(text: IndexedText, marks: [Mark]) -> List<Group> {
  proved require are_in_order(marks)
  proved require every mark in marks { text.is_run_of_words(mark.start, mark.end) }
  claim result.flat_map(group => group.marks) == marks
  claim every group in result { are_in_order(group.marks) }
  claim every group in result {
    surrounds(text, group.span.start, group.span.end, group.marks)
  }

  claim every later in 1..result.size { result[later - 1].span.end < result[later].span.start }

  var groups = List<Group>()
  for done, mark in marks {
    invariant groups.flat_map(group => group.marks) == marks[..done]
    invariant every group in groups { are_in_order(group.marks) }
    invariant if groups.last() is some(group) {
      every seen in group.marks {
        every later in marks[done..] { seen.start <= later.start }
      }
    }

    invariant every group in groups {
      surrounds(text, group.span.start, group.span.end, group.marks)
    }

    invariant every later in 1..groups.size {
      groups[later - 1].span.end < groups[later].span.start
    }

    invariant if groups.last() is some(group) {
      every later in marks[done..] { group.span.start <= later.start }
    }

    span = Span { start: context_start(text, mark.start), end: context_end(text, mark.end) }
    if edit groups.last() is some(group) and span.start <= group.span.end {
      group.span.end = max(group.span.end, span.end)
      group.marks.push(mark)
    } else {
      groups.push(Group { span, marks: [mark] })
    }
  }

  groups
}

// Returns the start of the paragraph if that's within reach, and otherwise the start of a word.
fn context_start(text: IndexedText, start: Size) -> Size {
  proved require any word in text.words { word.span.start == start }
  claim start - context_size <= result <= start
  claim words.has_no_line_break(text.chars, result, start)
  claim text.is_between_words(result)

  reach = max(start - context_size, 0)
  word = text.words[text.words.partition_point(word => word.span.start < start)]
  if word.paragraph_start >= reach { return word.paragraph_start }
  text.words[text.words.partition_point(other => other.span.start < reach)].span.start
}

// Returns the end of the paragraph if that's within reach, and otherwise the end of a word.
fn context_end(text: IndexedText, end: Size) -> Size {
  proved require any word in text.words { word.span.end == end }
  claim end <= result <= end + context_size
  claim words.has_no_line_break(text.chars, end, result)
  claim text.is_between_words(result)

  reach = end + context_size
  for at in end..=reach {
    if at == text.chars.size or words.is_line_break(text.chars[at]) { return at }
  }

  text.words[text.words.partition_point(word => word.span.end <= reach) - 1].span.end
}

// Marks that overlap share one <mark> element.
fn to_html(chars: [Char], group: Group) -> Text {
  proved require are_in_order(group.marks) and group.span.start <= group.span.end <= chars.size
  proved require every mark in group.marks {
    group.span.start <= mark.start < mark.end <= group.span.end
  }

  claim result.bytes == html_of(chars, group.marks, group.span.start, group.span.end)

  spans = merge_overlaps(group.marks)
  var html = "", done = group.span.start
  for count, span in spans {
    invariant done == if count == 0 { group.span.start } else { spans[count - 1].end }
    invariant html.bytes == html_of(chars, group.marks, group.span.start, done)

    proof html_of_plain_run(chars, group.marks, group.span.start, done, span.start)
    proof html_of_marked_run(chars, group.marks, group.span.start, span.start, span.end)
    add_escaped(edit html, chars[done..span.start])
    html.add("<mark>")
    add_escaped(edit html, chars[span.start..span.end])
    html.add("</mark>")
    done = span.end
  }

  proof html_of_plain_run(chars, group.marks, group.span.start, done, group.span.end)
  add_escaped(edit html, chars[done..group.span.end])
  html
}

fn add_escaped(edit html: Text, chars: [Char]) {
  claim html.bytes == (old html).bytes + chars.flat_map(c => escaped(c))

  text = Text.from_chars(chars)
  proof escapes_each_character(text, chars)
  html.add_html_escaped(text)
}

spec fn are_apart(spans: [Span]) -> Bool {
  every later in 0..spans.size {
    every earlier in 0..later { spans[earlier].end <= spans[later].start }
  }
}

spec fn have_same_reach(spans: [Span], marks: [Mark]) -> Bool {
  every at: Size {
    is_covered(marks, at) == (any span in spans { span.start <= at < span.end })
      and is_straddled(marks, at) == any span in spans { span.start < at < span.end }
  }
}

fn merge_overlaps(marks: [Mark]) -> List<Span> {
  proved require are_in_order(marks) and every mark in marks { mark.start < mark.end }
  claim are_apart(result) and have_same_reach(result, marks)
  claim every span in result {
    span.start < span.end
      and (any mark in marks { mark.start == span.start })
      and any mark in marks { mark.end == span.end }
  }

  var spans = List<Span>()
  for mark in marks {
    if edit spans.last() is some(last) and mark.start < last.end {
      last.end = max(last.end, mark.end)
    } else {
      spans.push(Span { start: mark.start, end: mark.end })
    }
  }

  spans
}
