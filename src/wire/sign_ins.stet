// A signed-in reader's connection: it signs in, catches up, goes live, and follows what's saved.
part of wire

// Makes the reader the account's connection, in place of any earlier one, with its saved searches.
pub fn Wire.sign_in(
  edit self,
  edit tx: Tx,
  reader: ReaderId,
  account: Str,
  searches: [Frozen<Search>],
) fails NoRoom {
  require @role_of(reader) is :guest(_) and not @has_searches(reader)
  claim if succeeds {
    @signed_in.get(account) == reader and @budget.kept_within(old @budget, :catching_up)
  }

  claim if succeeds {
    every search in searches { @search_of(reader, search.name) is not none }
  }

  claim every owner: ReaderId {
    every name: Text {
      @search_of(owner, name) == (old self).search_of(owner, name)
        or ((old self).is_signed_in_as(owner, account) and @role_of(owner) is :replaced)
        or (owner == reader and @search_of(owner, name) is some(added) and searches.has(added))
    }
  }

  used_before = @budget.used
  if @signed_in.get(account) is some(earlier) {
    @unwatch_all(earlier)
    @readers.at_to_edit(earlier).role = :replaced
    tx.wake_all(signal_for(earlier))
  }

  @signed_in.put(account, reader)
  @readers.at_to_edit(reader).role = :catching_up(account)

  // Without this step, the proof takes a long search.
  prove keep_their_news(@readers, old @readers) and keep_their_notes(@readers, old @readers)
  @put_searches(reader, searches)
  @budget.check(used_before, @budget.used, :catching_up)
}

// Holds the memory for those of a catch-up's searches that it doesn't share with the wire.
pub fn Wire.hold_for_past(edit self, reader: ReaderId, searches: Map<Text, Frozen<Search>>)
    fails NoRoom {
  claim @budget.kept_within(old @budget, :catching_up)

  var memory = 0
  for name, search in searches {
    if @find_search(reader, name, search.text) is none { memory += search.memory }
  }

  @budget.hold(reader, :catching_up, memory)
}

// Whether the number is noted for the reader, or is new enough that it still could be.
pub spec fn Wire.may_owe(self, reader: ReaderId, number: Int) -> Bool {
  number > @newest or (@readers.get(reader) is some(row) and row.noted.has(number))
}

// Returns the next articles, from `from` on, that a catch-up's reader would have been offered.
pub fn Wire.take_noted(edit self, reader: ReaderId, from: Int) -> NumberRange? {
  claim @newest == old @newest
  claim every other: ReaderId {
    other == reader or identical(@readers.get(other), (old @readers).get(other))
  }

  @readers.at_to_edit(reader).noted.take_from(from)
}

// From here on, the reader is offered articles. Its catch-up must have dealt with every one so far.
pub fn Wire.go_live(edit self, reader: ReaderId) {
  require @readers.at(reader).noted.is_empty()
  claim every owner: ReaderId {
    every name: Text { @search_of(owner, name) == (old self).search_of(owner, name) }
  }

  edit row = @readers.at_to_edit(reader)
  :catching_up(account) = row.role else panic("only a reader who's catching up goes live")
  row.role = :live(account)
  @budget.release(reader, :catching_up)
}

// What the archive says of a search that's about to be saved.
pub data SavedCounts { is_new: Bool, of_account: Size, in_all: Size }

// Takes a search's place and its memory while it's being saved, so that nobody else does meanwhile.
pub fn Wire.reserve(edit self, reader: ReaderId, account: Str, search: Search, saved: SavedCounts)
    fails NoRoom {
  claim @budget.kept_within(old @budget, :watching)

  if saved.is_new { @quotas.reserve(reader, saved.of_account, saved.in_all) }
  earlier = @readers.at(reader).searches.get(search.name)
  growth = search.memory
    + memory_when_saved(account, search.name, search.text)
    - (earlier?.memory else 0)
    - memory_when_saved(account, search.name, earlier?.text)
  @budget.hold(reader, :watching, max(growth, 0))
}

pub fn Wire.release_reservation(edit self, reader: ReaderId) {
  @quotas.release(reader)
  @budget.release(reader, :watching)
}

// Copies a change that has been saved. With no search, it removes the one of that name.
pub fn Wire.follow_edit(
  edit self,
  account: Str,
  name: Str,
  search: Frozen<Search>?,
  memory_added: Int,
) {
  require search is not some(named) or named.name == name
  claim every owner: ReaderId {
    every other: Text {
      @search_of(owner, other)
        == if other == name and @signed_in.get(account) == owner {
          search
        } else {
          (old self).search_of(owner, other)
        }
    }
  }

  @budget.count(memory_added)
  @edit_counts.put(account, @edit_count(account) + 1)
  reader = @signed_in.get(account) else return
  match search {
    some(added) => @put_search(reader, added)
    none => _ = @unwatch(reader, name)
  }
}

pub fn Wire.edit_count(self, account: Str) -> Int { @edit_counts.get(account) else 0 }
