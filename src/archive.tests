import ./article { Article }

fn Archive.post(edit self, id: Str, retention: Retention = Retention {}) -> ignorable Bool {
  @accept("desk", Frozen.of(IndexedArticle(Article { id, headline: "Oil", body: "" })), retention)
}

test "the oldest id is the first to be forgotten" {
  var archive = Archive {}
  retention = Retention { articles: 1, ids: 2 }
  for id in ["1", "2", "3"] { expect archive.post(id, retention) }
  expect not archive.post("2", retention) and not archive.post("3", retention)
  expect archive.post("1", retention)
}

test "only the newest articles stay on the disk" {
  var archive = Archive {}
  for i in 0..5 { archive.post("{i}", Retention { articles: 2, ids: 3 }) }
  expect archive.oldest == 4 and archive.newest == 5
  expect archive.pieces.all().keys() == [(4, 0), (5, 0)]
  expect archive.receipts.size() == 3 and archive.numbers.size() == 3
}
