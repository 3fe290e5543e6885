import ./article { Article }
import ./syntax

// The searches are named by their positions.
fn deliver(
  headline: Str,
  body: Str,
  queries: [Str],
  max_marks: Size = marks_per_field,
) -> Delivery {
  searches = List.filled_by(queries.size, i => Frozen.of(syntax.parse_search("{i}", queries[i])))
  prepare(1, IndexedArticle(Article { id: "1", headline, body }), searches, max_marks)
    else panic("nothing matched")
}

fn Delivery.marks(self) -> List<Text> {
  @excerpts.flat_map(excerpt => excerpt.marks.map(mark => {
    "{excerpt.field.name} {mark.start}-{mark.end} {mark.searches.join(",")}"
  }))
}

test "a span is marked once, with each search that matched it" {
  delivery = deliver("Oil", "Crude oil", ["oil oil", `"crude oil"`, "body:oil"])
  expect delivery.marks() == ["headline 0-3 0", "body 0-9 1", "body 6-9 0,2"]
  expect delivery.has_every_mark
}

test "a search that doesn't match marks nothing, and nor does an exclusion" {
  delivery = deliver("Oil", "Gas and coal", ["oil -gas", "coal -headline:gas", "gas wind"])
  expect delivery.searches == ["1"]
  expect delivery.marks() == ["body 8-12 1"]
}

test "a mark that's left out of either field is owned up to" {
  expect not deliver("a a a", "a", ["a"], max_marks: 2).has_every_mark
  expect not deliver("a", "a a a", ["a"], max_marks: 2).has_every_mark
  expect deliver("a a", "a a", ["a"], max_marks: 2).has_every_mark
}

test "when there are too many marks, every term keeps its first ones" {
  delivery = deliver("", "a a a a b", ["a b"], max_marks: 4)
  expect delivery.marks() == ["body 0-1 0", "body 2-3 0", "body 8-9 0"]
  expect not delivery.has_every_mark
  expect deliver("", "a a a a b", ["a b"], max_marks: 8).has_every_mark
}
