// Cuts out the passages of a field that hold its marks.
import ./article { Field }
import ./indexed_text { IndexedText }
import ./words { Span }

const context_size = 60  // the most characters to show on each side of a mark

// Characters that matched, and the searches that they matched. Like an excerpt's, its offsets are
// from the start of the field.
pub data Mark { start: Size, end: Size, searches: List<Text> }

pub data Excerpt { field: Field, start: Size, end: Size, html: Text, marks: List<Mark> }

// Marks whose contexts run together, and all that those contexts cover.
data Group { span: Span, marks: List<Mark> }

// The marks have to be in the order of their starts, and each has to be on whole words.
pub fn cut(text: IndexedText, field: Field, marks: [Mark]) -> List<Excerpt> {
  claim every excerpt in result {
    every mark in excerpt.marks { marks.has(mark) }
  }

  claim every mark in marks {
    any excerpt in result { excerpt.marks.has(mark) }
  }

  claim result.flat_map(excerpt => excerpt.marks) == marks
  claim every excerpt in result { excerpt.field == field }

  groups = group_marks(text, marks)
  excerpts = groups.map(group => Excerpt {
    field,
    start: group.span.start,
    end: group.span.end,
    html: to_html(text.chars, group),
    marks: group.marks,
  })

  proof flat_map_same(excerpts, excerpt => excerpt.marks, groups, group => group.marks)
  excerpts
}

fn group_marks(text: IndexedText, marks: [Mark]) -> List<Group> {
  claim result.flat_map(group => group.marks) == marks

  var groups = List<Group>()
  for done, mark in marks {
    invariant groups.flat_map(group => group.marks) == marks[..done]

    span = Span { start: context_start(text, mark.start), end: context_end(text, mark.end) }
    if edit groups.last() is some(group) and span.start <= group.span.end {
      group.span.end = max(group.span.end, span.end)
      group.marks.push(mark)
    } else {
      groups.push(Group { span, marks: [mark] })
    }
  }

  groups
}

// Returns the start of the paragraph if that's within reach, and otherwise the start of a word.
fn context_start(text: IndexedText, start: Size) -> Size {
  reach = max(start - context_size, 0)
  word = text.words[text.words.partition_point(word => word.span.start < start)]
  if word.paragraph_start >= reach { return word.paragraph_start }
  text.words[text.words.partition_point(other => other.span.start < reach)].span.start
}

// Returns the end of the paragraph if that's within reach, and otherwise the end of a word.
fn context_end(text: IndexedText, end: Size) -> Size {
  reach = end + context_size
  for at in end..=reach {
    if at == text.chars.size or words.is_line_break(text.chars[at]) { return at }
  }

  text.words[text.words.partition_point(word => word.span.end <= reach) - 1].span.end
}

// Marks that overlap share one <mark> element.
fn to_html(chars: [Char], group: Group) -> Text {
  var html = "", done = group.span.start
  for span in merge_overlaps(group.marks) {
    html.add_html_escaped(Text.from_chars(chars[done..span.start]))
    html.add("<mark>")
    html.add_html_escaped(Text.from_chars(chars[span.start..span.end]))
    html.add("</mark>")
    done = span.end
  }

  html.add_html_escaped(Text.from_chars(chars[done..group.span.end]))
  html
}

fn merge_overlaps(marks: [Mark]) -> List<Span> {
  var spans = List<Span>()
  for mark in marks {
    if edit spans.last() is some(last) and mark.start < last.end {
      last.end = max(last.end, mark.end)
    } else {
      spans.push(Span { start: mark.start, end: mark.end })
    }
  }

  spans
}
