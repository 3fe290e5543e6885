// Lemmas that take `html_of`, which goes a character at a time, over a whole run of characters.
part of excerpts

proof fn escapes_in_pieces(a: [u8], b: [u8]) {
  claim (a + b).html_escaped() == a.html_escaped() + b.html_escaped()
}

proof fn escapes_encoding(chars: [Char]) {
  claim unicode.utf8_of_chars(chars.map(c => Int(u32(c)))).html_escaped()
    == chars.flat_map(c => escaped(c))

  if chars.size > 0 {
    escapes_encoding(chars[..chars.size - 1])
    escapes_in_pieces(
      unicode.utf8_of_chars(chars[..chars.size - 1].map(c => Int(u32(c)))),
      utf8_of(Int(chars[chars.size - 1])),
    )
  }
}

proof fn escapes_each_character(text: [u8], chars: [Char]) {
  require is_utf8(text) and utf8_chars(text) == chars.map(c => Int(u32(c)))
  claim text.html_escaped() == chars.flat_map(c => escaped(c))

  unicode.utf8_round_trips_text(text)
  escapes_encoding(chars)
}

proof fn html_of_plain_run(chars: [Char], marks: [Mark], start: Int, from: Int, to: Int) {
  require 0 <= start <= from <= to <= chars.size
  require every at in from..to { not is_covered(marks, at) }
  claim html_of(chars, marks, start, to)
    == html_of(chars, marks, start, from) + chars[from..to].flat_map(c => escaped(c))
  decreases to - from

  if from < to { html_of_plain_run(chars, marks, start, from, to - 1) }
}

proof fn html_of_marked_run(chars: [Char], marks: [Mark], start: Int, from: Int, to: Int) {
  require 0 <= start <= from < to <= chars.size
  require is_covered(marks, from) and not is_straddled(marks, from)
  require every at in from + 1..to { is_straddled(marks, at) }
  claim html_of(chars, marks, start, to)
    == html_of(chars, marks, start, from)
      + "<mark>".bytes
      + chars[from..to].flat_map(c => escaped(c))
      + (if is_straddled(marks, to) { [] } else { "</mark>".bytes })
  decreases to - from

  if from < to - 1 { html_of_marked_run(chars, marks, start, from, to - 1) }
}
