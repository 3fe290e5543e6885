// What's saved on disk. Each change also leaves an event, by which feed.stet brings the wire up to
// date once the change has been saved.
import json
import server/rules
import server/saved_state
import server/store { OnDisk, Table, Unsaved }
import ./article { Article, IndexedArticle }
import ./search { Search }
import ./syntax

// The store merges many rows at a time, so rows of a megabyte would take all of the memory.
const piece_size = 32 << 10

const max_bytes_removed = 1 << 20  // by one change, which is about the largest article

// An allowance for an article's id, JSON and keys, which its size leaves out. Without it, one
// change could remove every article in an archive of empty ones.
const removal_overhead = 1000

// How many of the newest articles are kept, and how many of their ids.
pub data Retention { articles: Int = 100_000, ids: Int = 100_000 } where 1 <= articles <= ids

data Receipt { publisher: Text, id: Text, size: Size }

// What a search's query was before and after all of its changes between two articles.
data Edit { before: Text?, after: Text? }

// The articles that connections may have yet to send, even if they're no longer kept. Those are the
// ones numbered `from` or higher, and the ones in `taken`.
pub data Unsent { from: Int, taken: Set<Int> = Set() }

pub type Event =
  | published(number: Int, article: Frozen<IndexedArticle>)
  | edited(account: Text, name: Text, search: Frozen<Search>?, memory_added: Int)

pub type Archive {
  pub readonly newest: Int = 0,  // the number of the last article that was accepted
  pub readonly oldest: Int = 1,  // the number of the first that's still kept
  pieces: Table<(Int, Int), List<u8>, OnDisk> = Table(),  // each article's JSON, under its number
  receipts: Table<Int, Receipt, OnDisk> = Table(),  // by number
  numbers: Table<(Text, Text), Int, OnDisk> = Table(),  // by publisher and id
  withdrawn: Table<Int, Bool> = Table(),  // by number, and in memory so that a look never waits
  queries: Table<(Text, Text), Text> = Table(),  // the saved searches, by account and name
  edits: Table<(Text, Int, Text), Edit, OnDisk> = Table(),  // by account, next article and name
  event_count: Int = 0,
  events: Table<Int, Event, Unsaved> = Table(),  // those that the wire may not have seen
}

pub Archive is store.Tables { may edit }

pub Archive is saved_state.Stored {
  fn rules(_before: Archive, _after: Archive, edit _tx: saved_state.Tx) {}
}

pub const database = saved_state.Database<Archive>.new()

// Returns false for an article that was accepted already, as when a publisher tries again because
// it lost the reply.
pub fn Archive.accept(
  edit self,
  publisher: Str,
  article: Frozen<IndexedArticle>,
  retention: Retention,
) -> Bool {
  claim result == ((old @numbers).row((publisher, article.source.id)) is none)
  claim if not result { identical(self, old self) }

  // It takes the next number, and the wire is to be told once.
  claim if result {
    @newest == old @newest + 1 and @event_count == old @event_count + 1
  }

  claim before Archive.announce(_, event) {
    event is :published(number, announced)
      and number == old @newest + 1
      and identical(announced, article)
  }

  // An article is only let go to keep within the limit.
  claim @oldest == old @oldest
    or (@oldest == old @oldest + 1 and @newest - @oldest + 1 >= retention.articles)
  claim identical(@queries, old @queries) and identical(@edits, old @edits)
  claim identical(@withdrawn, old @withdrawn)

  id = article.source.id
  if @numbers.has((publisher, id)) { return false }

  @newest += 1
  @numbers.put((publisher, id), @newest)
  @receipts.put(@newest, Receipt { publisher, id, size: article.source.size() })
  for at, piece in article.encoded.value.bytes.chunks(piece_size).list() {
    @pieces.put((@newest, at), piece)
  }

  if @has_too_many(retention) { @remove_oldest() }
  if @receipts.get(@newest - retention.ids) is some(expired) {
    @numbers.remove((expired.publisher, expired.id))
    @receipts.remove(@newest - retention.ids)
  }

  @announce(:published(@newest, article))
  true
}

// Returns false if the publisher hasn't used the id, or it has been forgotten. The text stays,
// since a catch-up needs it to tell whether its reader would have had the article.
pub fn Archive.withdraw(edit self, publisher: Str, id: Str, unsent: Unsent) -> Bool {
  claim match (old @numbers).row((publisher, id)) {
    some(own) => result and @is_withdrawn(own)
    none => not result and identical(self, old self)
  }

  claim identical(self, Archive { ..old self, withdrawn: @withdrawn })

  // No other article is stopped.
  claim every other: Int {
    if @is_withdrawn(other) {
      (old self).is_withdrawn(other) or @numbers.row((publisher, id)) == other
    }
  }

  // None comes back while it could still be sent.
  claim every other: Int {
    if other >= @oldest or other >= unsent.from or unsent.taken.has(other) {
      @is_withdrawn(other) or not (old self).is_withdrawn(other)
    }
  }

  number = @numbers.get((publisher, id)) else return false

  // Withdrawals with nothing left to stop go a batch at a time, so that they don't pile up.
  for earlier in @withdrawn.all()
      .before(min(@oldest, unsent.from))
      .limit(unsent.taken.size + 16)
      .keys() {
    if not unsent.taken.has(earlier) { @withdrawn.remove(earlier) }
  }

  @withdrawn.put(number, true)
  true
}

pub fn Archive.is_withdrawn(self, number: Int) -> Bool { @withdrawn.has(number) }

pub fn Archive.size_of(self, number: Int) -> Size {
  require @oldest <= number <= @newest

  @receipts.get(number)?.size else panic("a kept article has a receipt")
}

// Reads the rows for an article's id, only to see whether `disk.read` fails. Catch-ups don't read
// ids, so those are unlikely to be in the store's cache.
pub fn Archive.probe_disk(self, number: Int) {
  receipt = @receipts.get(number) else return
  _ = @numbers.has((receipt.publisher, receipt.id))
}

// Returns none if the article is no longer kept.
pub fn Archive.article(self, number: Int) -> Article? {
  require number <= @newest

  if number < @oldest { return none }
  encoded = @pieces.all().under(number).values().join([])
  json.decode<Article>(encoded) catch _ { panic("a kept article has all of its pieces") }
}

// Removes the articles that were kept under a higher limit.
pub fn trim(retention: Retention) {
  while database.state().has_too_many(retention) {
    database.change(rules.no_caller(), (saved, tx) => {
      tx.allow_when_full()
      saved.remove_batch(retention)
    })
  }
}

// A change holds the rows that it removes in memory, so this stops after a megabyte or two: the
// limit, and one more article.
fn Archive.remove_batch(edit self, retention: Retention) {
  claim identical(@withdrawn, old @withdrawn)

  var bytes = 0
  while @has_too_many(retention) and bytes < max_bytes_removed {
    bytes += @size_of(@oldest) + removal_overhead
    @remove_oldest()
  }
}

fn Archive.has_too_many(self, retention: Retention) -> Bool {
  @newest - @oldest >= retention.articles
}

fn Archive.remove_oldest(edit self) {
  _ = @pieces.remove_range(:under(@oldest))
  @oldest += 1
}

// Adds or replaces one of the account's searches, or with none, removes it.
pub fn Archive.set_search(edit self, account: Str, name: Str, search: Frozen<Search>?) {
  claim @queries.row((account, name)) == search?.text
  claim @queries.differs_only_at(old @queries, (account, name))
  claim identical(@withdrawn, old @withdrawn)

  // No other account's catch-up changes.
  claim every place: (Text, Int, Text) {
    place.0 == account or identical(@edits.row(place), (old @edits).row(place))
  }

  key: (Text, Int, Text) = (account, @newest + 1, name)
  before = if @edits.get(key) is some(earlier) {
    earlier.before
  } else {
    @queries.get((account, name))
  }

  after: Text? = search?.text
  if before == after { @edits.remove(key) } else { @edits.put(key, Edit { before, after }) }

  // A change adds at most one edit, so those that no catch-up can need don't pile up.
  for stale in @edits.all().under(account).before((account, @oldest)).limit(2).keys() {
    @edits.remove(stale)
  }

  memory_added = memory_when_saved(account, name, after)
    - memory_when_saved(account, name, @queries.get((account, name)))
  match search {
    some(added) => @queries.put((account, name), added.text)
    none => @queries.remove((account, name))
  }

  @announce(:edited(account, name, search, memory_added))
}

// Estimates the bytes that a search's row takes in memory, even while its reader is away. That's
// its text, a quarter more for the table's spare space, and a little for the row itself. Rows of
// 1,000 bytes were measured at about 1,230, which this puts at 1,290.
pub fn memory_when_saved(account: Str, name: Str, query: Str?) -> Int {
  text = query else return 0
  row_overhead = 40
  size = account.size + name.size + text.size
  row_overhead + size + size / 4
}

pub fn Archive.memory_of_searches(self) -> Int {
  var memory = 0
  for row in @queries.all() {
    memory += memory_when_saved(row.key().0, row.key().1, row.value())
  }

  memory
}

pub fn Archive.has_search(self, account: Str, name: Str) -> Bool { @queries.has((account, name)) }

pub fn Archive.search_count(self) -> Size { @queries.size() }

pub fn Archive.search_count_of(self, account: Str) -> Size { @queries.count_under(account) }

// Returns the name and the text of each of the account's searches.
pub fn Archive.queries_of(self, account: Str) -> List<(Text, Text)> {
  claim every query in result { @queries.row((account, query.0)) == query.1 }
  claim every name: Text {
    if @queries.row((account, name)) is some(text) { result.has((name, text)) }
  }

  @queries.all().under(account).to_list().map(((key, text)) => (key.1, text))
}

pub fn Archive.searches_of(self, account: Str) -> List<Frozen<Search>> {
  @queries_of(account).map(((name, text)) => Frozen.of(syntax.parse_saved(name, text)))
}

// Returns the name and the text of each search that the account had when this article was accepted.
pub fn Archive.queries_for(self, account: Str, number: Int) -> Map<Text, Text> {
  require number >= @oldest

  var queries = Map.of_pairs(@queries_of(account))
  for row in @edits.all().under(account).after((account, number)).reversed() {
    match row.value().before {
      some(text) => queries[row.key().2] = text
      none => _ = queries.swap_remove(row.key().2)
    }
  }

  queries
}

// Returns the first number after this one for which the account's searches were different.
pub fn Archive.next_edit(self, account: Str, number: Int) -> Int? {
  @edits.all().under(account).after((account, number)).limit(1).keys().first()?.1
}

// Returns how its searches differ from those for the article before, with none for a removal. If
// the article is no longer kept, the account's next edit may clear this away.
pub fn Archive.edits_for(self, account: Str, number: Int) -> List<(Text, Text?)> {
  @edits.all().under((account, number)).map(row => (row.key().2, row.value().after))
}

fn Archive.announce(edit self, take event: Event) {
  @event_count += 1
  @events.put(@event_count, event)
}

// Returns each with its place among all events, in order.
pub fn Archive.events_after(self, seen: Int) -> List<(Int, Event)> {
  @events.all().after(seen).to_list()
}

pub fn Archive.has_events(self) -> Bool { @events.size() > 0 }

pub fn Archive.forget_events(edit self, seen: Int) { _ = @events.remove_range(:before(seen + 1)) }
