import random
import ./article { Article }

fn Archive.post(edit self, id: Str, retention: Retention = Retention {}) -> ignorable Bool {
  @accept("desk", Frozen.of(IndexedArticle(Article { id, headline: "Oil", body: "" })), retention)
}

test "the oldest id is the first to be forgotten" {
  var archive = Archive {}
  retention = Retention { articles: 1, ids: 2 }
  for id in ["1", "2", "3"] { expect archive.post(id, retention) }
  expect not archive.post("2", retention) and not archive.post("3", retention)
  expect archive.post("1", retention)
}

test "an article can be withdrawn for as long as its id is remembered" {
  var archive = Archive {}
  retention = Retention { articles: 1, ids: 2 }
  for id in ["a", "b", "c"] { archive.post(id, retention) }
  expect not archive.withdraw("desk", "a", Unsent { from: 1 })
  expect archive.withdraw("desk", "b", Unsent { from: 1 })

  // Once the id is forgotten, it can be a new article's.
  for id in ["d", "b"] { expect archive.post(id, retention) }
  expect [1, 2, 3, 4, 5].filter(number => archive.is_withdrawn(number)) == [2]
}

test "a withdrawal is let go once its article is neither kept nor waiting to be sent" {
  var archive = Archive {}
  for number in 1..=50 {
    archive.post("{number}", Retention { articles: 3 })
    unsent = Unsent { from: if number <= 20 { 5 } else { number }, taken: Set.of([2]) }
    expect archive.withdraw("desk", "{number}", unsent)
    if number == 20 {
      expect archive.withdrawn.all().keys() == [2] + List.filled_by(16, i => 5 + i)
    }
  }

  expect archive.withdrawn.all().keys() == [2, 48, 49, 50]
}

test "only the newest articles stay on the disk" {
  var archive = Archive {}
  for i in 0..5 { archive.post("{i}", Retention { articles: 2, ids: 3 }) }
  expect archive.oldest == 4 and archive.newest == 5
  expect archive.pieces.all().keys() == [(4, 0), (5, 0)]
  expect archive.receipts.size() == 3 and archive.numbers.size() == 3
}

fn parse_saved(name: Str, text: Str) -> Frozen<Search> { Frozen.of(syntax.parse_saved(name, text)) }

test "the searches for each kept article are those of its moment" (seed: u64) {
  var rng = random.new(seed), archive = Archive {}
  retention = Retention { articles: 1 + rng.below(8) }
  accounts: List<Text> = ["an", "ann"]
  var now = List.filled(2, Map<Text, Text>())
  var then = List.filled(1, now)  // by the article's number
  for step in 0..60 {
    who = rng.below(2)
    name = "s{rng.below(3)}"
    match rng.below(4) {
      0 => {
        archive.post("{step}", retention)
        then.push(now)
      }
      1 => {
        archive.set_search(accounts[who], name, none)
        _ = now[who].swap_remove(name)
      }
      else => {
        now[who][name] = "word{rng.below(3)}"
        archive.set_search(accounts[who], name, parse_saved(name, now[who][name]))
      }
    }
  }

  expect archive.memory_of_searches() == archive.events_after(0).sum(entry => match entry.1 {
    :edited(_, _, _, memory_added) => memory_added
    :published(_, _) => 0
  })

  for who, account in accounts {
    expect Map.of_pairs(archive.queries_of(account)) == now[who]
    for number in archive.oldest..=archive.newest {
      expect archive.queries_for(account, number) == then[number][who]

      var edited = copy then[number - 1][who]
      for (name, query) in archive.edits_for(account, number) {
        if query is some(text) { edited[name] = text } else { _ = edited.swap_remove(name) }
      }

      expect edited == then[number][who]

      later = (then + [now])[number..].find_where(searches => searches[who] != then[number][who])
      expect archive.next_edit(account, number) == later.map(distance => number + distance)
    }
  }
}

test "edits that no catch-up can need don't pile up" {
  var archive = Archive {}
  for i in 0..50 {
    archive.set_search("ann", "brief{i}", parse_saved("brief{i}", "oil"))
    archive.set_search("ann", "brief{i}", none)
  }

  expect archive.edits.size() == 0
  for i in 0..50 {
    archive.set_search("ann", "s", parse_saved("s", "word{i}"))
    archive.post("{i}", Retention { articles: 3 })
  }

  expect archive.edits.size() == 4
}
