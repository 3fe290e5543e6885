import random
import ./article { Article }
import ./delivery { Delivery }
import ./model { Passage, Wish }
import ./quotas { SearchLimits }
import ./syntax

fn Wire.watch_for(edit self, reader: ReaderId, name: Str, query: Str, saved_in_all: Size = 0) {
  @watch(reader, Frozen.of(syntax.parse_search(name, query)), saved_in_all)
}

fn search_with(name: Str, words: Int) -> Frozen<Search> {
  Frozen.of(syntax.parse_saved(name, "oil ".repeat(words)))
}

fn Wire.reserve_for(
  edit self,
  reader: ReaderId,
  account: Str,
  search: Frozen<Search>,
  of_account: Size = 0,
  in_all: Size = 0,
) {
  is_new = not @readers.at(reader).searches.has(search.name)
  @reserve(reader, account, search.value, SavedCounts { is_new, of_account, in_all })
}

fn Wire.post(edit self, id: Str, headline: Str = "Oil", body: Str = "") {
  var tx = Tx.for_test()
  @publish(
    edit tx,
    id.to_int() else panic("the id is the number"),
    Frozen.of(IndexedArticle(Article { id, headline, body })),
  )
}

fn Wire.next_id(edit self, reader: ReaderId) -> Text? {
  match try @take_notice(reader) {
    :offer(offer) => offer.article.source.id
    :fell_behind => "fell behind"
  }
}

test "a reader who fell behind gets nothing more, even once there's room" {
  var wire = Wire { limits: Limits { backlog: 600 } }  // room for two
  ann = wire.join(address: 1)
  wire.watch_for(ann, "oil", "oil")
  for id in ["1", "2"] { wire.post(id) }
  expect wire.next_id(ann) == "1"
  for id in ["3", "4"] { wire.post(id) }
  expect wire.next_id(ann) == "2"
  wire.post("5")
  expect wire.next_id(ann) == "3"
  expect wire.next_id(ann) == "fell behind"
  expect wire.next_id(ann) is none
}

test "an article counts as unsent while it may be in a reader's inbox, hands or catch-up" {
  var wire = Wire {}, tx = Tx.for_test()
  ann = wire.join(address: 1)
  wire.watch_for(ann, "oil", "oil")
  for id in ["3", "4"] { wire.post(id) }
  expect wire.unsent(oldest_kept: 9) == Unsent { from: 3 }
  expect wire.next_id(ann) == "3"
  expect wire.unsent(oldest_kept: 9) == Unsent { from: 4, taken: Set.of([3]) }
  expect wire.next_id(ann) == "4"
  expect wire.unsent(oldest_kept: 9) == Unsent { from: 9, taken: Set.of([4]) }

  first = wire.join(address: 1)
  wire.sign_in(edit tx, first, "bo", [])
  expect wire.unsent(oldest_kept: 9).from == 1
  second = wire.join(address: 1)
  wire.sign_in(edit tx, second, "bo", [])
  wire.go_live(second)
  expect wire.unsent(oldest_kept: 9).from == 1
  for reader in [ann, first] { wire.leave(reader) }
  expect wire.unsent(oldest_kept: 9) == Unsent { from: 9 }
}

test "a reader who's catching up gets just the numbers of its articles, in a limited space" {
  var wire = Wire {}, tx = Tx.for_test()
  ann = wire.join(address: 1)
  wire.sign_in(edit tx, ann, "ann", [Frozen.of(syntax.parse_search("oil", "oil"))])
  for number in 1..=3000 {
    wire.post("{number}", if number % 2 == 0 and number > 2 { "Gas" } else { "Oil" })
  }

  var ranges = List<NumberRange>()
  while wire.take_noted(ann, from: 1) is some(range) { ranges.push(range) }
  expect ranges[..2] == [NumberRange { from: 1, to: 3 }, NumberRange { from: 5, to: 5 }]
  expect ranges[998..]
    == [NumberRange { from: 1999, to: 1999 }, NumberRange { from: 2001, to: 2999 }]
  expect wire.next_id(ann) is none

  wire.go_live(ann)
  wire.post("3001")
  expect wire.next_id(ann) == "3001" and wire.take_noted(ann, from: 1) is none
}

test "a shortage of memory drops only the readers with a long backlog" {
  var wire = Wire { limits: Limits { backlog_when_short: 300 } }  // room for one
  ann = wire.join(address: 1)
  bo = wire.join(address: 1)
  for reader in [ann, bo] { wire.watch_for(reader, "oil", "oil") }
  for id in ["1", "2"] { wire.post(id) }
  expect wire.next_id(bo) == "1"
  wire.drop_slow_readers()
  wire.post("3")
  expect wire.next_id(ann) == "fell behind"
  expect wire.next_id(ann) is none
  expect wire.next_id(bo) == "2"
  expect wire.next_id(bo) == "3"
}

test "a reader who leaves takes its searches out of the index" {
  var wire = Wire {}
  ann = wire.join(address: 1)
  wire.watch_for(ann, "fuel", "oil")
  wire.watch_for(ann, "fuel", "gas")
  wire.watch_for(ann, "other", "coal")
  wire.leave(ann)
  expect wire.index.is_empty() and wire.readers.is_empty()
  expect wire.quotas.by_address.is_empty()
}

test "searches are limited for each reader and in all, but replacing one needs no new place" {
  var wire = Wire { quotas: Quotas(SearchLimits { per_reader: 2, in_all: 3 }) }
  ann = wire.join(address: 1)
  bo = wire.join(address: 1)
  for name in ["a", "b"] { wire.watch_for(ann, name, "oil") }
  expect wire.watch_for(ann, "c", "oil") fails NoRoom.for_reader
  wire.watch_for(bo, "a", "oil")
  expect wire.watch_for(bo, "b", "oil") fails NoRoom.on_server

  wire.watch_for(ann, "b", "gas")
  wire.leave(ann)
  wire.watch_for(bo, "b", "oil")
  expect wire.quotas.of_guests == 2
}

test "an address can't get more searches by opening more connections" {
  var wire = Wire { quotas: Quotas(SearchLimits { per_address: 1 }) }
  first = wire.join(address: 1)
  second = wire.join(address: 1)
  elsewhere = wire.join(address: 2)
  wire.watch_for(first, "a", "oil")
  expect wire.watch_for(second, "a", "oil") fails NoRoom.for_address
  wire.watch_for(elsewhere, "a", "oil")
  wire.leave(first)
  wire.watch_for(second, "a", "oil")
}

test "saved searches count toward the reader's and the server's limits, but no address's" {
  limits = SearchLimits { per_reader: 2, per_address: 1, in_all: 4 }
  var wire = Wire { quotas: Quotas(limits) }, tx = Tx.for_test()
  ann = wire.join(address: 1)
  wire.sign_in(
    edit tx,
    ann,
    "ann",
    ["a", "b"].map(name => Frozen.of(syntax.parse_search(name, "oil"))),
  )
  wire.go_live(ann)
  added = search_with("c", 1)
  expect wire.reserve_for(ann, "ann", added, of_account: 2, in_all: 2) fails NoRoom.for_reader

  guest = wire.join(address: 1)
  wire.watch_for(guest, "a", "oil", saved_in_all: 2)
  wire.reserve_for(ann, "ann", added, of_account: 0, in_all: 2)
  expect wire.reserve_for(ann, "ann", added, of_account: 0, in_all: 2) fails NoRoom.on_server

  other = wire.join(address: 2)
  expect wire.watch_for(other, "a", "oil", saved_in_all: 2) fails NoRoom.on_server
  for _ in 0..2 { wire.release_reservation(ann) }  // A cleanup may range twice.
  wire.leave(ann)
  expect wire.watch_for(other, "a", "oil", saved_in_all: 3) fails NoRoom.on_server
  wire.watch_for(other, "a", "oil", saved_in_all: 2)
}

test "searches may take exactly their limit, and the last quarter is only for signing in" {
  memory = search_with("a", 9).memory
  var wire = Wire { budget: SearchBudget(4 * memory) }, tx = Tx.for_test()
  guest = wire.join(address: 1)
  for name in ["a", "b", "c"] { wire.watch(guest, search_with(name, 9), 0) }
  expect wire.watch(guest, search_with("d", 1), 0) fails NoRoom.on_server
  expect wire.watch(guest, search_with("a", 10), 0) fails NoRoom.on_server

  // Her second sign-in takes over the room of her first.
  for _ in 0..2 {
    wire.sign_in(edit tx, wire.join(address: 2), "ann", [search_with("a", 9)])
  }

  ann = wire.signed_in.at("ann")
  expect wire.reserve_for(ann, "ann", search_with("a", 10)) fails NoRoom.on_server
  wire.reserve_for(ann, "ann", search_with("a", 9))
  expect wire.hold_for_past(ann, Map.of_pairs([("a", search_with("a", 1))])) fails NoRoom.on_server
  wire.hold_for_past(ann, Map.of_pairs([("a", search_with("a", 9))]))
  wire.watch(guest, search_with("a", 9), 0)
  wire.sign_in(edit tx, wire.join(address: 2), "cy", [])
  expect wire.sign_in(edit tx, wire.join(address: 2), "bo", [
    search_with("a", 1),
  ]) fails NoRoom.on_server
}

fn memory_saved(saved: Map<(Text, Text), Frozen<Search>>) -> Int {
  saved.map((key, search) => memory_when_saved(key.0, key.1, search.text)).sum()
}

test "whatever readers do, their searches stay within the limit, and give all of it back" (
  seed: u64,
) {
  limit = 30_000
  var rng = random.new(seed), tx = Tx.for_test(), saved = Map<(Text, Text), Frozen<Search>>()
  var wire = Wire { budget: SearchBudget(limit) }
  var readers = List.filled_by(4, _ => wire.join(address: 1))
  for _ in 0..100 {
    who = rng.below(4)
    reader = readers[who]
    search = search_with("s{rng.below(3)}", 1 + rng.below(40))
    var draft = copy wire
    {
      match (rng.below(5), wire.role_of(reader)) {
        (0, _) => {
          draft.leave(reader)
          readers[who] = draft.join(address: 1)
        }
        (1..=2, :guest(_)) if not wire.has_searches(reader) => {
          account = "r{rng.below(3)}"
          own = saved.filter_map((key, it) => if key.0 == account { it } else { none })
          draft.sign_in(edit tx, reader, account, own)
        }
        (_, :guest(_)) => draft.watch(reader, search, 0)
        (1, :catching_up(_)) => draft.go_live(reader)
        (2, :catching_up(_)) => draft.hold_for_past(reader, Map.of_pairs([(search.name, search)]))
        (_, :catching_up(account) | :live(account)) => {
          change = if rng.below(4) == 0 { none } else { some(search) }
          if change is not none { draft.reserve_for(reader, account, search) }
          before = memory_saved(saved)
          _ = saved.swap_remove((account, search.name))
          if change is not none { saved[(account, search.name)] = search }
          draft.follow_edit(account, search.name, change, memory_saved(saved) - before)
          draft.release_reservation(reader)
        }
        (_, :replaced) => {}
      }
    } catch NoRoom(_) {
      continue
    }

    wire = draft
    in_wire = readers.sum(each_reader => {
      searches = wire.readers.at(each_reader).searches
      searches.keys().sum(name => searches.at(name).memory)
    })

    expect in_wire + memory_saved(saved) <= wire.budget.used <= limit
  }

  for reader in readers { wire.leave(reader) }
  expect wire.budget.used == memory_saved(saved) and wire.budget.held.is_empty()
}

// Expects an excerpt's HTML to be its part of the field, with just the marks' characters marked.
fn expect_faithful_html(sent: Delivery, article: Article) {
  for excerpt in sent.excerpts {
    field = if excerpt.field is :headline { article.headline } else { article.body }
    plain = excerpt.html.replace("<mark>", "[").replace("</mark>", "]")
    var at = excerpt.start, is_marked = false
    for c in plain.replace("&lt;", "<").replace("&gt;", ">").replace("&amp;", "&").chars {
      if c is '[' | ']' {
        is_marked = c == '['
        continue
      }

      expect c == field.char_list()[at] and c is not '\n' | '\r' | '\u{2029}'
      expect is_marked == excerpt.marks.any(mark => mark.start <= at < mark.end)
      at += 1
    }

    expect at == excerpt.end
    expect excerpt.marks.all(mark => excerpt.start <= mark.start and mark.end <= excerpt.end)
  }
}

// Empties the reader's inbox, and compares what it would be sent with what the model says.
fn Wire.expect_news(edit self, reader: ReaderId, wishes: Map<Text, Wish>, passages: [Passage]) {
  var received = List<Delivery>()
  while @take_notice(reader) is some(:offer(offer)) {
    sent = delivery.prepare(offer.number, offer.article.value, offer.searches) else continue
    expect_faithful_html(sent, offer.article.source)
    received.push(sent)
  }

  names = wishes.filter_map((name, wish) => if wish.is_met(passages) { copy name } else { none })
  expect received.size == if names.is_empty() { 0 } else { 1 }
  sent = received.first() else return
  expect sent.searches == names.sorted()

  var expected = List<(Text, (Text, Int, Int))>(), marked = List<(Text, (Text, Int, Int))>()
  for name, wish in wishes {
    if names.has(name) {
      expected.extend(wish.marks(passages).map(mark => (name, mark)))
    }
  }

  for excerpt in sent.excerpts {
    for mark in excerpt.marks {
      for name in mark.searches {
        marked.push((name, (excerpt.field.name, mark.start, mark.end)))
      }
    }
  }

  expect marked.sorted() == expected.sorted()
  expect sent.has_every_mark
}

test "the wire agrees with a plain model" (seed: u64) {
  var rng = random.new(seed), wire = Wire {}
  var readers = List.filled_by(3, _ => wire.join(address: 1))
  var wishes = List.filled(3, Map<Text, Wish>())
  for step in 1..=60 {
    who = rng.below(3)
    name = "s{rng.below(4)}"
    match rng.below(20) {
      0 => {
        wire.leave(readers[who])
        readers[who] = wire.join(address: 1)
        wishes[who].clear()
      }
      1..=2 =>
        expect wire.unwatch(readers[who], name) == (wishes[who].swap_remove(name) is not none)
      3..=12 => {
        wish = model.random_wish(edit rng)
        wire.watch_for(readers[who], name, wish.text)
        wishes[who][name] = wish
      }
      else => {
        headline = model.random_passage(edit rng, "headline", 5)
        body = model.random_passage(edit rng, "body", 30)
        wire.post("{step}", headline.text, body.text)
        for i, reader in readers { wire.expect_news(reader, wishes[i], [headline, body]) }
      }
    }
  }
}
