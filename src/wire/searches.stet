// Adds and removes a connection's searches, keeping the index, the quotas and the budget in step.
part of wire

// A search replaces any of the reader's that has its name. The archive has `saved_in_all` more.
pub fn Wire.watch(edit self, reader: ReaderId, search: Frozen<Search>, saved_in_all: Size)
    fails NoRoom {
  claim if (old self).search_of(reader, search.name) is some(earlier)
      and search.memory <= earlier.memory {
    succeeds
  }

  claim @budget.kept_within(old @budget, :watching)
  claim every owner: ReaderId {
    every name: Text {
      @search_of(owner, name)
        == if succeeds and owner == reader and name == search.name {
          search
        } else {
          (old self).search_of(owner, name)
        }
    }
  }

  row = @readers.at(reader)
  :guest(address) = row.role else panic("a signed-in reader's searches are saved first")
  if not row.searches.has(search.name) { @quotas.check(row.searches.size(), address, saved_in_all) }

  growth = search.memory - (row.searches.get(search.name)?.memory else 0)
  @budget.check(@budget.used, @budget.used + growth, :watching)
  @put_search(reader, search)
}

// Returns false if the reader has no such search.
pub fn Wire.unwatch(edit self, reader: ReaderId, name: Str) -> Bool {
  claim every other: ReaderId { @readers.has(other) == (old @readers).has(other) }
  claim keep_their_roles(@readers, old @readers) and identical(@signed_in, old @signed_in)
  claim result == ((old self).search_of(reader, name) is not none)
  claim @budget.used == old @budget.used - ((old self).search_of(reader, name)?.memory else 0)
  claim every owner: ReaderId {
    every other: Text {
      @search_of(owner, other)
        == if owner == reader and other == name { none } else { (old self).search_of(owner, other) }
    }
  }

  edit searches = @readers.at_to_edit(reader).searches
  search = searches.get(name) else return false
  @index.remove(reader, search)
  memory = search.memory
  searches.remove(name)
  @count_search(reader, memory, -1)
  true
}

fn Wire.put_search(edit self, reader: ReaderId, search: Frozen<Search>) {
  claim @budget.used
    == old @budget.used + search.memory - ((old self).search_of(reader, search.name)?.memory else 0)
  claim every other: ReaderId { @readers.has(other) == (old @readers).has(other) }
  claim keep_their_roles(@readers, old @readers) and identical(@signed_in, old @signed_in)
  claim every owner: ReaderId {
    every name: Text {
      @search_of(owner, name)
        == if owner == reader and name == search.name {
          search
        } else {
          (old self).search_of(owner, name)
        }
    }
  }

  _ = @unwatch(reader, search.name)
  @readers.at_to_edit(reader).searches.put(search.name, search)
  @index.add(reader, search)
  @count_search(reader, search.memory, 1)
}

fn Wire.put_searches(edit self, reader: ReaderId, searches: [Frozen<Search>]) {
  claim every other: ReaderId { @readers.has(other) == (old @readers).has(other) }
  claim keep_their_roles(@readers, old @readers) and identical(@signed_in, old @signed_in)
  claim every search in searches { @search_of(reader, search.name) is not none }
  claim every owner: ReaderId {
    every name: Text {
      @search_of(owner, name) == (old self).search_of(owner, name)
        or (owner == reader and @search_of(owner, name) is some(added) and searches.has(added))
    }
  }

  for search in searches {
    invariant keep_their_news(@readers, old @readers) and keep_their_notes(@readers, old @readers)

    @put_search(reader, search)
  }
}

fn Wire.unwatch_all(edit self, reader: ReaderId) {
  claim keep_their_roles(@readers, old @readers) and identical(@signed_in, old @signed_in)
  claim every owner: ReaderId {
    every name: Text {
      @search_of(owner, name)
        == if owner == reader { none } else { (old self).search_of(owner, name) }
    }
  }

  names = @readers.at(reader).search_names()
  for done, name in names {
    invariant every other: Text {
      if @search_of(reader, other) is not none { names[done..].has(other) }
    }

    invariant keep_their_news(@readers, old @readers) and keep_their_notes(@readers, old @readers)
    invariant every owner: ReaderId {
      every other: Text {
        owner == reader or @search_of(owner, other) == (old self).search_of(owner, other)
      }
    }

    _ = @unwatch(reader, name)
  }
}

fn Reader.search_names(self) -> List<Text> {
  claim every name: Text { result.has(name) == @searches.has(name) }

  @searches.keys()
}

// Every search that enters or leaves the index goes through here, with a change of 1 or -1.
fn Wire.count_search(edit self, reader: ReaderId, memory: Size, change: Int) {
  @budget.count(change * memory)
  if @role_of(reader) is :guest(address) { @quotas.count(address, change) }
}

// Returns the name and the text of each of the reader's searches.
pub fn Wire.queries_of(self, reader: ReaderId) -> List<(Text, Text)> {
  searches = @readers.at(reader).searches
  searches.keys().map(name => (name, searches.at(name).text))
}

// Returns the reader's search of this name, if it has this text.
pub fn Wire.find_search(self, reader: ReaderId, name: Str, text: Str) -> Frozen<Search>? {
  search = try @readers.at(reader).searches.get(name)
  if search.text == text { search } else { none }
}

pub fn Wire.has_searches(self, reader: ReaderId) -> Bool {
  not @readers.at(reader).searches.is_empty()
}
