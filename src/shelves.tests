import ./article { Article }

fn recalled(number: Int, size: Size = 0) -> Recalled {
  article = Article { id: "{number}", headline: "", body: " ".repeat(size) }
  Recalled { number, article: Frozen.of(IndexedArticle(article)) }
}

test "a shelf holds only the latest articles, but all of the last batch" {
  var shelves = Shelves {}
  for number in 1..=300 { shelves.add(:small, [recalled(number)]) }
  for first in [301, 303] {
    shelves.add(:large, [first, first + 1].map(it => recalled(it, 300_000)))
  }

  for number in 305..=306 { shelves.add(:published, [recalled(number, 300_000)]) }

  expect [44, 45, 300, 302, 303, 304, 305, 306].filter_map(
    number => shelves.find(number)?.source.id
  ) == ["45", "300", "303", "304", "306"]
}
