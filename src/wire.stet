// The state that all connections share. A change runs on a draft, so if it fails or panics, the
// state stays as it was and the other connections carry on.
//
// This file has the state and its rules. The parts in wire/ have most of the changes to it.
import shared_state { SharedState, Table, Tx, Visitor }
import tasks
import ./archive { Unsent, memory_when_saved }
import ./article { IndexedArticle }
import ./inbox { Inbox, Notice, Offer }
import ./numbers { NotedNumbers, NumberRange }
import ./quotas { NoRoom, Quotas }
import ./search { Search }
import ./search_budget { SearchBudget }
import ./search_index { Found, ReaderId, SearchIndex }

part wire/offers, wire/searches, wire/sign_ins

const offer_added = tasks.Notify.new()

pub shared port Shared = SharedState<Wire>

// The size of the offers that may wait for one reader, and the same once memory is short.
data Limits { backlog: Size = 16 << 20, backlog_when_short: Size = 1 << 20 }

// A reader here is one connection. Its account is the name that it signed in under, in READERS, and
// its searches are then a copy of that account's in the archive.
pub type Role =
  | guest(address: u64)         // the listener's key for where the reader connects from
  | catching_up(account: Text)  // In place of an offer, it only gets the article's number.
  | live(account: Text)
  | replaced

type Reader {
  role: Role,
  searches: Table<Text, Frozen<Search>> = Table(),
  inbox: Inbox = Inbox(),
  noted: NotedNumbers = NotedNumbers(),  // in place of offers, while it's catching up
}

type Readers = Table<ReaderId, Reader>

pub type Wire {
  limits: Limits = Limits {},
  readers: Readers = Table(),
  readers_joined: Int = 0,
  signed_in: Table<Text, ReaderId> = Table(),  // each account's connection
  edit_counts: Table<Text, Int> = Table(),     // how often each account's searches have changed
  quotas: Quotas = Quotas(),
  budget: SearchBudget = SearchBudget(),
  index: SearchIndex = SearchIndex(),
  pub readonly newest: Int = 0,  // the number of the last article that has got here, if any has
  pub readonly events_seen: Int = 0,  // the place of the archive's last event that has got here
}
  // The index holds exactly the readers' searches.
  claim every reader: ReaderId {
    every search: Frozen<Search> {
      @index.holds(reader, search) == (@search_of(reader, search.name) == search)
    }
  }
  claim every reader: ReaderId {
    every name: Text {
      if @search_of(reader, name) is some(search) { search.name == name }
    }
  }
  // No id is used twice, so a new reader never inherits another's searches or articles.
  claim every reader: ReaderId {
    if @readers.has(reader) { Int(reader) <= @readers_joined }
  }
  // An account's changes and sign-ins only reach a connection that signed in under its name.
  claim every account: Text {
    if @signed_in.get(account) is some(reader) { @is_signed_in_as(reader, account) }
  }
  // Each new number is beyond all of those that have been noted.
  claim every reader: ReaderId {
    if @readers.get(reader) is some(row) { row.noted.ends_by(@newest) }
  }
  // Nothing else adds to a reader's inbox, or takes from it.
  claim every method except [publish, take_notice, drop_slow_readers] {
    keep_their_news(@readers, old @readers)
  }
  // Nothing else changes the numbers that are noted for a catch-up.
  claim every method except [publish, take_noted] {
    keep_their_notes(@readers, old @readers) and @newest == old @newest
  }

spec fn Wire.search_of(self, reader: ReaderId, name: Text) -> Frozen<Search>? {
  search_in(@readers, reader, name)
}

spec fn Wire.is_signed_in_as(self, reader: ReaderId, account: Text) -> Bool {
  @readers.get(reader) is some(row)
    and row.role is :catching_up(name) | :live(name)
    and name == account
}

spec fn keep_their_roles(readers: Readers, earlier: Readers) -> Bool {
  every reader: ReaderId { readers.get(reader)?.role == earlier.get(reader)?.role }
}

spec fn Reader.has_news_of(self, before: Reader) -> Bool { @inbox.has_news_of(before.inbox) }

spec fn keep_their_news(readers: Readers, earlier: Readers) -> Bool {
  every reader: ReaderId {
    if readers.get(reader) is some(after) and earlier.get(reader) is some(before) {
      after.has_news_of(before)
    }
  }
}

spec fn keep_their_notes(readers: Readers, earlier: Readers) -> Bool {
  every reader: ReaderId {
    if readers.get(reader) is some(after) and earlier.get(reader) is some(before) {
      identical(after.noted, before.noted)
    }
  }
}

spec fn search_in(readers: Readers, reader: ReaderId, name: Text) -> Frozen<Search>? {
  if readers.get(reader) is some(row) { row.searches.get(name) } else { none }
}

fn Reader.visit_tables(edit self, edit visitor: Visitor) {
  claim @has_news_of(old self) and @role == old @role and identical(@noted, old @noted)
  claim every name: Text { @searches.get(name) == (old @searches).get(name) }

  @searches.visit(edit visitor)
  @inbox.visit_tables(edit visitor)
}

fn visit_readers(edit readers: Readers, edit visitor: Visitor) {
  claim keep_their_news(readers, old readers) and keep_their_roles(readers, old readers)
  claim keep_their_notes(readers, old readers)
  claim every reader: ReaderId { readers.has(reader) == (old readers).has(reader) }
  claim every reader: ReaderId {
    every name: Text {
      search_in(readers, reader, name) == search_in(old readers, reader, name)
    }
  }

  readers.visit_with_rows(edit visitor, Reader.visit_tables)
  prove every reader: ReaderId { readers.has(reader) == (old readers).has(reader) }

  prove every reader: ReaderId {
    if readers.get(reader) is some(after) and (old readers).get(reader) is some(before) {
      after.has_news_of(before)
    }
  }
}

fn Wire.visit_tables(edit self, edit visitor: Visitor) {
  visit_readers(edit @readers, edit visitor)
  @signed_in.visit(edit visitor)
  @edit_counts.visit(edit visitor)
  @quotas.visit_tables(edit visitor)
  @budget.visit_tables(edit visitor)
  @index.visit_tables(edit visitor)
}

pub fn new(take budget: SearchBudget) -> SharedState<Wire> {
  shared_state.new(Wire { budget }, Wire.visit_tables)
}

// What's woken when the reader is offered an article.
pub fn signal_for(reader: ReaderId) -> tasks.Notify { offer_added.derive(Int(reader)) }

pub fn Wire.join(edit self, address: u64) -> ReaderId {
  claim not (old @readers).has(result) and @readers.has(result)
  claim every owner: ReaderId {
    every name: Text { @search_of(owner, name) == (old self).search_of(owner, name) }
  }

  @readers_joined += 1
  reader = ReaderId(@readers_joined)
  @readers.put(reader, Reader { role: :guest(address) })
  reader
}

pub fn Wire.leave(edit self, reader: ReaderId) {
  claim every owner: ReaderId {
    every name: Text {
      @search_of(owner, name)
        == if owner == reader { none } else { (old self).search_of(owner, name) }
    }
  }

  @unwatch_all(reader)
  @budget.release(reader, :catching_up)
  if @role_of(reader) is :catching_up(account) | :live(account) { @signed_in.remove(account) }
  @readers.remove(reader)
}

pub fn Wire.role_of(self, reader: ReaderId) -> Role { @readers.at(reader).role }

pub fn Wire.see_event(edit self, place: Int) {
  require place > @events_seen

  @events_seen = place
}
