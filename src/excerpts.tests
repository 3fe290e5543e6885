// Marks every occurrence of each phrase, and returns the excerpts' HTML.
fn shown(body: Str, phrases: [Str]) -> List<Text> {
  text = IndexedText(body)
  marks = phrases
    .flat_map(phrase => text.find_phrase(words.keys(phrase)))
    .map(span => Mark { start: span.start, end: span.end, searches: ["s"] })
  cut(text, :body, marks.sorted_by(mark => mark.start)).map(excerpt => excerpt.html)
}

test "an excerpt stays inside its paragraph" {
  expect shown("Before.\r\n“Oil,” he said.\r\nOil!\nAfter.", ["oil"])
    == ["“<mark>Oil</mark>,” he said.", "<mark>Oil</mark>!"]
}

test "a long paragraph is cut between words" {
  filler = "seventy ".repeat(20)
  expect shown("{filler}oil {filler}", ["oil"])
    == ["{"seventy ".repeat(7)}<mark>oil</mark>{" seventy".repeat(7)}"]
  expect shown("{"x".repeat(99)} oil {"y".repeat(99)}", ["oil"]) == ["<mark>oil</mark>"]
}

test "marks share an excerpt only if they're close" {
  expect shown("oil {"and ".repeat(25)}gas", ["oil", "gas"]).size == 1
  expect shown("oil {"and ".repeat(35)}gas", ["oil", "gas"]).size == 2
}

test "marks that overlap are shown as one" {
  expect shown("a b c d e", ["a b c", "b", "c d"]) == ["<mark>a b c d</mark> e"]
}

test "an article can't forge a mark" {
  expect shown("<mark>AT&T</mark>", ["at t"]) == ["&lt;mark&gt;<mark>AT&amp;T</mark>&lt;/mark&gt;"]
}
