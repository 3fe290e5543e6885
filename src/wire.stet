// The state that all connections share. A change runs on a draft, so if it fails or panics, the
// state stays as it was and the other connections carry on.
//
// Publishing only offers an article to the readers with a plausible search. Each reader's own task
// does the costly part, so one reader's heavy searches aren't in the way of the others'.
import shared_state { SharedState, Table, Tx, Visitor }
import tasks
import ./archive { Unsent, memory_when_saved }
import ./article { IndexedArticle }
import ./inbox { Inbox, Notice, Offer }
import ./numbers { NotedNumbers, NumberRange }
import ./quotas { NoRoom, Quotas }
import ./search { Search }
import ./search_budget { SearchBudget }
import ./search_index { Found, ReaderId, SearchIndex }

const offer_added = tasks.Notify.new()

pub shared port Shared = SharedState<Wire>

// The size of the offers that may wait for one reader, and the same once memory is short.
data Limits { backlog: Size = 16 << 20, backlog_when_short: Size = 1 << 20 }

// A reader here is one connection. Its account is the name that it signed in under, in READERS, and
// its searches are then a copy of that account's in the archive.
pub type Role =
  | guest(address: u64)         // the listener's key for where the reader connects from
  | catching_up(account: Text)  // In place of an offer, it only gets the article's number.
  | live(account: Text)
  | replaced

type Reader {
  role: Role,
  searches: Table<Text, Frozen<Search>> = Table(),
  inbox: Inbox = Inbox(),
  noted: NotedNumbers = NotedNumbers(),  // in place of offers, while it's catching up
}

fn Reader.search_names(self) -> List<Text> {
  claim every name: Text { result.has(name) == @searches.has(name) }

  @searches.keys()
}

// Whether the offer has every search of the reader's that the article satisfies, none twice, and
// none of anyone else's.
spec fn Reader.is_due(self, offer: Offer, number: Int, article: Frozen<IndexedArticle>) -> Bool {
  offer.number == number
    and identical(offer.article, article)
    and offer.searches.all_distinct(search => search.name)
    and (every search in offer.searches { @searches.get(search.name) == search })
    and every name: Text {
      if @searches.get(name) is some(search) and search.query.is_satisfied_by(article.value) {
        offer.searches.has(search)
      }
    }
}

spec fn Reader.wants(self, article: IndexedArticle) -> Bool {
  any name: Text {
    @searches.get(name) is some(search) and search.query.is_satisfied_by(article)
  }
}

// A reader who's catching up gets the offer's number, and any other the offer itself.
spec fn Reader.was_offered(self, before: Reader, offer: Offer, max_backlog: Int) -> Bool {
  if before.role is :catching_up(_) {
    identical(self, Reader { ..before, noted: @noted }) and @noted.has(offer.number)
  } else {
    identical(self, Reader { ..before, inbox: @inbox })
      and @inbox.was_offered(before.inbox, offer, max_backlog)
  }
}

spec fn Reader.is_served(
  self,
  before: Reader,
  number: Int,
  article: Frozen<IndexedArticle>,
  max_backlog: Int,
) -> Bool {
  (identical(self, before) and not before.wants(article.value)) or any offer: Offer {
    before.is_due(offer, number, article) and @was_offered(before, offer, max_backlog)
  }
}

fn Reader.offer(edit self, take offer: Offer, max_backlog: Size) {
  claim @was_offered(old self, old offer, max_backlog)

  if @role is :catching_up(_) { @noted.add(offer.number) } else { @inbox.offer(offer, max_backlog) }
}

type Readers = Table<ReaderId, Reader>

pub type Wire {
  limits: Limits = Limits {},
  readers: Readers = Table(),
  readers_joined: Int = 0,
  signed_in: Table<Text, ReaderId> = Table(),  // each account's connection
  edit_counts: Table<Text, Int> = Table(),     // how often each account's searches have changed
  quotas: Quotas = Quotas(),
  budget: SearchBudget = SearchBudget(),
  index: SearchIndex = SearchIndex(),
  pub readonly events_seen: Int = 0,  // the place of the archive's last event that has got here
}
  // The index holds exactly the readers' searches.
  claim every reader: ReaderId {
    every search: Frozen<Search> {
      @index.holds(reader, search) == (@search_of(reader, search.name) == search)
    }
  }
  claim every reader: ReaderId {
    every name: Text {
      if @search_of(reader, name) is some(search) { search.name == name }
    }
  }
  // No id is used twice, so a new reader never inherits another's searches or articles.
  claim every reader: ReaderId {
    if @readers.has(reader) { Int(reader) <= @readers_joined }
  }
  // An account's changes and sign-ins only reach a connection that signed in under its name.
  claim every account: Text {
    if @signed_in.get(account) is some(reader) { @is_signed_in_as(reader, account) }
  }
  // Nothing else adds to a reader's inbox, or takes from it.
  claim every method except [publish, take_notice, drop_slow_readers] {
    keep_their_news(@readers, old @readers)
  }

spec fn Wire.search_of(self, reader: ReaderId, name: Text) -> Frozen<Search>? {
  search_in(@readers, reader, name)
}

spec fn Wire.is_signed_in_as(self, reader: ReaderId, account: Text) -> Bool {
  @readers.get(reader) is some(row)
    and row.role is :catching_up(name) | :live(name)
    and name == account
}

spec fn keep_their_roles(readers: Readers, earlier: Readers) -> Bool {
  every reader: ReaderId { readers.get(reader)?.role == earlier.get(reader)?.role }
}

spec fn Reader.has_news_of(self, before: Reader) -> Bool { @inbox.has_news_of(before.inbox) }

spec fn keep_their_news(readers: Readers, earlier: Readers) -> Bool {
  every reader: ReaderId {
    if readers.get(reader) is some(after) and earlier.get(reader) is some(before) {
      after.has_news_of(before)
    }
  }
}

spec fn search_in(readers: Readers, reader: ReaderId, name: Text) -> Frozen<Search>? {
  if readers.get(reader) is some(row) { row.searches.get(name) } else { none }
}

fn Reader.visit_tables(edit self, edit visitor: Visitor) {
  claim @has_news_of(old self) and @role == old @role
  claim every name: Text { @searches.get(name) == (old @searches).get(name) }

  @searches.visit(edit visitor)
  @inbox.visit_tables(edit visitor)
}

fn visit_readers(edit readers: Readers, edit visitor: Visitor) {
  claim keep_their_news(readers, old readers) and keep_their_roles(readers, old readers)
  claim every reader: ReaderId { readers.has(reader) == (old readers).has(reader) }
  claim every reader: ReaderId {
    every name: Text {
      search_in(readers, reader, name) == search_in(old readers, reader, name)
    }
  }

  readers.visit_with_rows(edit visitor, Reader.visit_tables)
  prove every reader: ReaderId { readers.has(reader) == (old readers).has(reader) }

  prove every reader: ReaderId {
    if readers.get(reader) is some(after) and (old readers).get(reader) is some(before) {
      after.has_news_of(before)
    }
  }
}

fn Wire.visit_tables(edit self, edit visitor: Visitor) {
  visit_readers(edit @readers, edit visitor)
  @signed_in.visit(edit visitor)
  @edit_counts.visit(edit visitor)
  @quotas.visit_tables(edit visitor)
  @budget.visit_tables(edit visitor)
  @index.visit_tables(edit visitor)
}

pub fn new(take budget: SearchBudget) -> SharedState<Wire> {
  shared_state.new(Wire { budget }, Wire.visit_tables)
}

// What's woken when the reader is offered an article.
pub fn signal_for(reader: ReaderId) -> tasks.Notify { offer_added.derive(Int(reader)) }

pub fn Wire.join(edit self, address: u64) -> ReaderId {
  claim not (old @readers).has(result) and @readers.has(result)
  claim every owner: ReaderId {
    every name: Text { @search_of(owner, name) == (old self).search_of(owner, name) }
  }

  @readers_joined += 1
  reader = ReaderId(@readers_joined)
  @readers.put(reader, Reader { role: :guest(address) })
  reader
}

pub fn Wire.leave(edit self, reader: ReaderId) {
  claim every owner: ReaderId {
    every name: Text {
      @search_of(owner, name)
        == if owner == reader { none } else { (old self).search_of(owner, name) }
    }
  }

  @unwatch_all(reader)
  @budget.release(reader, :catching_up)
  if @role_of(reader) is :catching_up(account) | :live(account) { @signed_in.remove(account) }
  @readers.remove(reader)
}

fn Wire.unwatch_all(edit self, reader: ReaderId) {
  claim keep_their_roles(@readers, old @readers) and identical(@signed_in, old @signed_in)
  claim every owner: ReaderId {
    every name: Text {
      @search_of(owner, name)
        == if owner == reader { none } else { (old self).search_of(owner, name) }
    }
  }

  names = @readers.at(reader).search_names()
  for done, name in names {
    invariant every other: Text {
      if @search_of(reader, other) is not none { names[done..].has(other) }
    }

    invariant keep_their_news(@readers, old @readers)
    invariant every owner: ReaderId {
      every other: Text {
        owner == reader or @search_of(owner, other) == (old self).search_of(owner, other)
      }
    }

    _ = @unwatch(reader, name)
  }
}

pub fn Wire.role_of(self, reader: ReaderId) -> Role { @readers.at(reader).role }

// Makes the reader the account's connection, in place of any earlier one, with its saved searches.
pub fn Wire.sign_in(
  edit self,
  edit tx: Tx,
  reader: ReaderId,
  account: Str,
  searches: [Frozen<Search>],
) fails NoRoom {
  require @role_of(reader) is :guest(_) and not @has_searches(reader)
  claim if succeeds {
    @signed_in.get(account) == reader and @budget.kept_within(old @budget, :catching_up)
  }

  claim if succeeds {
    every search in searches { @search_of(reader, search.name) is not none }
  }

  claim every owner: ReaderId {
    every name: Text {
      @search_of(owner, name) == (old self).search_of(owner, name)
        or ((old self).is_signed_in_as(owner, account) and @role_of(owner) is :replaced)
        or (owner == reader and @search_of(owner, name) is some(added) and searches.has(added))
    }
  }

  used_before = @budget.used
  if @signed_in.get(account) is some(earlier) {
    @unwatch_all(earlier)
    @readers.at_to_edit(earlier).role = :replaced
    tx.wake_all(signal_for(earlier))
  }

  @signed_in.put(account, reader)
  @readers.at_to_edit(reader).role = :catching_up(account)
  @put_searches(reader, searches)
  @budget.check(used_before, @budget.used, :catching_up)
}

fn Wire.put_searches(edit self, reader: ReaderId, searches: [Frozen<Search>]) {
  claim every other: ReaderId { @readers.has(other) == (old @readers).has(other) }
  claim keep_their_roles(@readers, old @readers) and identical(@signed_in, old @signed_in)
  claim every search in searches { @search_of(reader, search.name) is not none }
  claim every owner: ReaderId {
    every name: Text {
      @search_of(owner, name) == (old self).search_of(owner, name)
        or (owner == reader and @search_of(owner, name) is some(added) and searches.has(added))
    }
  }

  for search in searches {
    invariant keep_their_news(@readers, old @readers)

    @put_search(reader, search)
  }
}

// Returns the next articles that a reader who's catching up would have been offered.
pub fn Wire.take_noted(edit self, reader: ReaderId) -> NumberRange? {
  @readers.at_to_edit(reader).noted.take_first()
}

// From here on, the reader is offered articles. Its catch-up must have dealt with every one so far.
pub fn Wire.go_live(edit self, reader: ReaderId) {
  claim every owner: ReaderId {
    every name: Text { @search_of(owner, name) == (old self).search_of(owner, name) }
  }

  edit row = @readers.at_to_edit(reader)
  :catching_up(account) = row.role else panic("only a reader who's catching up goes live")
  row.role = :live(account)
  row.noted = NotedNumbers()
  @budget.release(reader, :catching_up)
}

// Copies a change that has been saved. With no search, it removes the one of that name.
pub fn Wire.follow_edit(
  edit self,
  account: Str,
  name: Str,
  search: Frozen<Search>?,
  memory_added: Int,
) {
  require search is not some(named) or named.name == name
  claim every owner: ReaderId {
    every other: Text {
      @search_of(owner, other)
        == if other == name and @signed_in.get(account) == owner {
          search
        } else {
          (old self).search_of(owner, other)
        }
    }
  }

  @budget.count(memory_added)
  @edit_counts.put(account, @edit_count(account) + 1)
  reader = @signed_in.get(account) else return
  match search {
    some(added) => @put_search(reader, added)
    none => _ = @unwatch(reader, name)
  }
}

pub fn Wire.edit_count(self, account: Str) -> Int { @edit_counts.get(account) else 0 }

// A search replaces any of the reader's that has its name. The archive has `saved_in_all` more.
pub fn Wire.watch(edit self, reader: ReaderId, search: Frozen<Search>, saved_in_all: Size)
    fails NoRoom {
  claim if (old self).search_of(reader, search.name) is some(earlier)
      and search.memory <= earlier.memory {
    succeeds
  }

  claim @budget.kept_within(old @budget, :watching)
  claim every owner: ReaderId {
    every name: Text {
      @search_of(owner, name)
        == if succeeds and owner == reader and name == search.name {
          search
        } else {
          (old self).search_of(owner, name)
        }
    }
  }

  row = @readers.at(reader)
  :guest(address) = row.role else panic("a signed-in reader's searches are saved first")
  if not row.searches.has(search.name) { @quotas.check(row.searches.size(), address, saved_in_all) }

  growth = search.memory - (row.searches.get(search.name)?.memory else 0)
  @budget.check(@budget.used, @budget.used + growth, :watching)
  @put_search(reader, search)
}

fn Wire.put_search(edit self, reader: ReaderId, search: Frozen<Search>) {
  claim @budget.used
    == old @budget.used + search.memory - ((old self).search_of(reader, search.name)?.memory else 0)
  claim every other: ReaderId { @readers.has(other) == (old @readers).has(other) }
  claim keep_their_roles(@readers, old @readers) and identical(@signed_in, old @signed_in)
  claim every owner: ReaderId {
    every name: Text {
      @search_of(owner, name)
        == if owner == reader and name == search.name {
          search
        } else {
          (old self).search_of(owner, name)
        }
    }
  }

  _ = @unwatch(reader, search.name)
  @readers.at_to_edit(reader).searches.put(search.name, search)
  @index.add(reader, search)
  @count_search(reader, search.memory, 1)
}

// What the archive says of a search that's about to be saved.
pub data SavedCounts { is_new: Bool, of_account: Size, in_all: Size }

// Takes a search's place and its memory while it's being saved, so that nobody else does meanwhile.
pub fn Wire.reserve(edit self, reader: ReaderId, account: Str, search: Search, saved: SavedCounts)
    fails NoRoom {
  claim @budget.kept_within(old @budget, :watching)

  if saved.is_new { @quotas.reserve(reader, saved.of_account, saved.in_all) }
  earlier = @readers.at(reader).searches.get(search.name)
  growth = search.memory
    + memory_when_saved(account, search.name, search.text)
    - (earlier?.memory else 0)
    - memory_when_saved(account, search.name, earlier?.text)
  @budget.hold(reader, :watching, max(growth, 0))
}

pub fn Wire.release_reservation(edit self, reader: ReaderId) {
  @quotas.release(reader)
  @budget.release(reader, :watching)
}

// Holds the memory for those of a catch-up's searches that it doesn't share with the wire.
pub fn Wire.hold_for_past(edit self, reader: ReaderId, searches: Map<Text, Frozen<Search>>)
    fails NoRoom {
  claim @budget.kept_within(old @budget, :catching_up)

  var memory = 0
  for name, search in searches {
    if @find_search(reader, name, search.text) is none { memory += search.memory }
  }

  @budget.hold(reader, :catching_up, memory)
}

// Every search that enters or leaves the index goes through here, with a change of 1 or -1.
fn Wire.count_search(edit self, reader: ReaderId, memory: Size, change: Int) {
  @budget.count(change * memory)
  if @role_of(reader) is :guest(address) { @quotas.count(address, change) }
}

// Returns false if the reader has no such search.
pub fn Wire.unwatch(edit self, reader: ReaderId, name: Str) -> Bool {
  claim every other: ReaderId { @readers.has(other) == (old @readers).has(other) }
  claim keep_their_roles(@readers, old @readers) and identical(@signed_in, old @signed_in)
  claim result == ((old self).search_of(reader, name) is not none)
  claim @budget.used == old @budget.used - ((old self).search_of(reader, name)?.memory else 0)
  claim every owner: ReaderId {
    every other: Text {
      @search_of(owner, other)
        == if owner == reader and other == name { none } else { (old self).search_of(owner, other) }
    }
  }

  edit searches = @readers.at_to_edit(reader).searches
  search = searches.get(name) else return false
  @index.remove(reader, search)
  memory = search.memory
  searches.remove(name)
  @count_search(reader, memory, -1)
  true
}

// Returns the name and the text of each of the reader's searches.
pub fn Wire.queries_of(self, reader: ReaderId) -> List<(Text, Text)> {
  searches = @readers.at(reader).searches
  searches.keys().map(name => (name, searches.at(name).text))
}

// Returns the reader's search of this name, if it has this text.
pub fn Wire.find_search(self, reader: ReaderId, name: Str, text: Str) -> Frozen<Search>? {
  search = try @readers.at(reader).searches.get(name)
  if search.text == text { search } else { none }
}

pub fn Wire.has_searches(self, reader: ReaderId) -> Bool {
  not @readers.at(reader).searches.is_empty()
}

pub fn Wire.see_event(edit self, place: Int) {
  require place > @events_seen

  @events_seen = place
}

// Who may want a new article.
pub type Audience = live_only | with_catch_ups

pub fn Wire.publish(
  edit self,
  edit tx: Tx,
  number: Int,
  article: Frozen<IndexedArticle>,
) -> ignorable Audience {
  // Each reader who wants the article is offered it, and nobody is offered it twice.
  claim every reader: ReaderId {
    if (old @readers).get(reader) is some(before) {
      @readers.get(reader) is some(after)
        and after.is_served(before, number, article, old @limits.backlog)
    }
  }

  found = @candidates(article)
  offer_to(edit @readers, edit tx, number, article, found, @limits.backlog)
  is_noted = found.any((reader, _) => @role_of(reader) is :catching_up(_))
  if is_noted { :with_catch_ups } else { :live_only }
}

// Whether `found` has the right offer for each reader who wants the article.
spec fn are_due(
  found: Found,
  readers: Readers,
  number: Int,
  article: Frozen<IndexedArticle>,
) -> Bool {
  every reader: ReaderId {
    if readers.get(reader) is some(row) {
      match found.get(reader) {
        some(searches) => row.is_due(Offer { number, article, searches }, number, article)
        none => not row.wants(article.value)
      }
    }
  }
}

fn Wire.candidates(self, article: Frozen<IndexedArticle>) -> Found {
  claim every number: Int { are_due(result, @readers, number, article) }

  found = @index.plausible_searches(article.value)
  prove every search: Frozen<Search> {
    if search.query.is_satisfied_by(article.value) { search.has_its_words_in(article.value) }
  } by {
    search.value.match_has_its_words(article.value)
  }

  prove every reader, searches in found {
    every search in searches {
      search_index.lists(found, reader, search) and @search_of(reader, search.name) == search
    }
  }

  prove every _, searches in found { searches.all_distinct(search => search.name) }
  found
}

fn offer_to(
  edit readers: Readers,
  edit tx: Tx,
  number: Int,
  article: Frozen<IndexedArticle>,
  found: Found,
  max_backlog: Size,
) {
  proved require are_due(found, readers, number, article)
  claim keep_their_roles(readers, old readers)
  claim every reader: ReaderId { readers.has(reader) == (old readers).has(reader) }
  claim every reader: ReaderId {
    every name: Text {
      search_in(readers, reader, name) == search_in(old readers, reader, name)
    }
  }

  claim every reader: ReaderId {
    if (old readers).get(reader) is some(before) {
      readers.get(reader) is some(after) and after.is_served(before, number, article, max_backlog)
    }
  }

  for reader, searches in found {
    invariant every other: ReaderId {
      if found.get(other) is some(offered) and not _rest.has(other) {
        readers.get(other) is some(after)
          and (old readers).get(other) is some(before)
          and after.was_offered(before, Offer { number, article, searches: offered }, max_backlog)
      } else {
        identical(readers.get(other), (old readers).get(other))
      }
    }

    readers.at_to_edit(reader).offer(Offer { number, article, searches }, max_backlog)
    tx.wake_all(signal_for(reader))
  }
}

// Frees the articles that slow readers are keeping in memory, which ends their connections.
pub fn Wire.drop_slow_readers(edit self) {
  // A reader who loses anything is told so next.
  claim every reader: ReaderId {
    identical(@readers.get(reader), (old @readers).get(reader))
      or (@readers.get(reader) is some(row)
        and row.inbox.has_fallen_behind
        and row.inbox.notices.get(0) is some(:fell_behind))
  }

  for reader in @readers.keys_where((_, row) => row.inbox.backlog > @limits.backlog_when_short) {
    @readers.at_to_edit(reader).inbox.drop_backlog()
  }
}

// Whether the reader has anything to be sent.
pub fn Wire.has_news(self, reader: ReaderId) -> Bool {
  row = @readers.at(reader)
  not row.inbox.notices.is_empty() or row.role is :catching_up(_) | :replaced
}

pub fn Wire.has_notice(self, reader: ReaderId, through: Int) -> Bool {
  @readers.at(reader).inbox.has_notice(through)
}

pub fn Wire.unsent(self, oldest_kept: Int) -> Unsent {
  var unsent = Unsent { from: oldest_kept }
  for reader in @readers.keys() {
    row = @readers.at(reader)
    if row.inbox.last_taken is some(number) { unsent.taken.add(number) }
    if row.inbox.notices.first() is some(:offer(offer)) {
      unsent.from = min(unsent.from, offer.number)
    }

    // The wire doesn't know how far a catch-up has got.
    if row.role is :catching_up(_) | :replaced { return Unsent { from: 1 } }
  }

  unsent
}

pub fn Wire.take_notice(edit self, reader: ReaderId) -> Notice? {
  // It takes the reader's first notice and no other, so that none is lost or seen twice.
  claim (old @readers).get(reader) is some(before)
    and @readers.get(reader) is some(after)
    and identical(result, before.inbox.notices.get(0))
    and after.inbox.has_fallen_behind == before.inbox.has_fallen_behind
    and (result is none or every at in 0..after.inbox.notices.size() {
      identical(after.inbox.notices.get(at), before.inbox.notices.get(at + 1))
    })

  claim every other: ReaderId {
    other == reader or identical(@readers.get(other), (old @readers).get(other))
  }

  @readers.at_to_edit(reader).inbox.take_notice()
}
