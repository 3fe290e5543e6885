// Every reader's searches, arranged so that an article meets only those that it might satisfy.
import shared_state { Table, Visitor }
import ./article { IndexedArticle }
import ./search { Search }

pub type ReaderId = distinct Int

// The searches that are indexed by one word, by their reader and name.
type Bucket = Table<(ReaderId, Text), Frozen<Search>>

pub type SearchIndex { buckets: Table<Text, Bucket> }
  // A search is in just one bucket, so an article can't find it twice.
  claim every word: Text {
    every key: (ReaderId, Text) {
      if @entry(word, key) is some(search) { search.indexed_by() == word and search.name == key.1 }
    }
  }

spec fn SearchIndex.entry(self, word: Text, key: (ReaderId, Text)) -> Frozen<Search>? {
  if @buckets.get(word) is some(bucket) { bucket.get(key) } else { none }
}

pub spec fn SearchIndex.holds(self, reader: ReaderId, search: Frozen<Search>) -> Bool {
  @entry(search.indexed_by(), (reader, search.name)) == search
}

pub fn SearchIndex.new() -> SearchIndex {
  claim every reader: ReaderId {
    every search: Frozen<Search> { not result.holds(reader, search) }
  }

  SearchIndex { buckets: Table() }
}

pub fn SearchIndex.visit_tables(edit self, edit visitor: Visitor) {
  claim every reader: ReaderId {
    every search: Frozen<Search> { @holds(reader, search) == (old self).holds(reader, search) }
  }

  @buckets.visit_with_rows(edit visitor, visit_bucket)
}

fn visit_bucket(edit bucket: Bucket, edit visitor: Visitor) { bucket.visit(edit visitor) }

pub fn SearchIndex.add(edit self, reader: ReaderId, search: Frozen<Search>) {
  proved require every other: Frozen<Search> {
    if @holds(reader, other) { other.name != search.name }
  }

  claim every owner: ReaderId {
    every other: Frozen<Search> {
      @holds(owner, other)
        == ((old self).holds(owner, other) or (owner == reader and other == search))
    }
  }

  @buckets.get_or_insert(search.index_word(), Table()).put((reader, search.name), search)
}

pub fn SearchIndex.remove(edit self, reader: ReaderId, search: Frozen<Search>) {
  proved require @holds(reader, search)
  claim every owner: ReaderId {
    every other: Frozen<Search> {
      @holds(owner, other)
        == ((old self).holds(owner, other) and not (owner == reader and other == search))
    }
  }

  word = search.index_word()
  edit bucket = @buckets.get_to_edit(word) else panic("the search was added")
  bucket.remove((reader, search.name))
  if has_no_rows(bucket) { @buckets.remove(word) }
  prove every other: Text {
    every key: (ReaderId, Text) {
      (other == word and key == (reader, search.name))
        or @entry(other, key) == (old self).entry(other, key)
    }
  }
}

// `is_empty` is the quick test, but it reads a count, which a proof can't tie to the rows.
fn has_no_rows(bucket: Bucket) -> Bool {
  claim if result {
    every key: (ReaderId, Text) { bucket.get(key) is none }
  }

  bucket.is_empty() and not bucket.any((_, _) => true)
}

pub fn SearchIndex.is_empty(self) -> Bool { @buckets.is_empty() }

pub type Found = Map<ReaderId, List<Frozen<Search>>>

pub spec fn lists(found: Found, reader: ReaderId, search: Frozen<Search>) -> Bool {
  found.get(reader) is some(searches) and searches.has(search)
}

pub spec fn has_no_repeats(found: Found) -> Bool {
  every _, searches in found { searches.all_distinct(search => search) }
}

// Returns the searches whose required words are all in the article, grouped by their reader.
pub fn SearchIndex.plausible_searches(self, article: IndexedArticle) -> Found {
  claim every reader: ReaderId {
    every search: Frozen<Search> {
      lists(result, reader, search) == (@holds(reader, search) and search.has_its_words_in(article))
    }
  }

  claim has_no_repeats(result)

  var found: Found = Map()
  for word in article.vocabulary {
    invariant has_no_repeats(found)
    invariant every reader: ReaderId {
      every search: Frozen<Search> {
        lists(found, reader, search)
          == (@holds(reader, search)
            and search.has_its_words_in(article)
            and not _rest.has(search.indexed_by()))
      }
    }

    bucket = @buckets.get(word) else continue
    add_plausible(edit found, bucket, article)
  }

  found
}

spec fn is_named_right(bucket: Bucket) -> Bool {
  every key: (ReaderId, Text) {
    if bucket.get(key) is some(search) { search.name == key.1 }
  }
}

fn add_plausible(edit found: Found, bucket: Bucket, article: IndexedArticle) {
  proved require has_no_repeats(found) and is_named_right(bucket)
  proved require every key: (ReaderId, Text) {
    if bucket.get(key) is some(search) { not lists(found, key.0, search) }
  }

  claim has_no_repeats(found)
  claim every reader: ReaderId {
    every search: Frozen<Search> {
      lists(found, reader, search)
        == (lists(old found, reader, search)
          or (bucket.get((reader, search.name)) == search and search.has_its_words_in(article)))
    }
  }

  spec var seen = List<(ReaderId, Text)>()
  bucket.each((key, search) => {
    invariant has_no_repeats(found)
    invariant every done in seen { bucket.has(done) }
    invariant every reader: ReaderId {
      every other: Frozen<Search> {
        lists(found, reader, other)
          == (lists(old found, reader, other)
            or (seen.has((reader, other.name))
              and bucket.get((reader, other.name)) == other
              and other.has_its_words_in(article)))
      }
    }

    prove not seen.has(key)
    prove bucket.get(key) == search
    if search.is_plausible(article) { found.get_or_insert(key.0, []).push(search) }
    spec seen = seen + [key]
  })

  prove every key: (ReaderId, Text) {
    if bucket.has(key) { seen.has(key) }
  }
}
