// Every reader's searches, arranged so that an article meets only those that it might satisfy.
import shared_state { Table, Visitor }
import ./article { IndexedArticle }
import ./search { Search }

pub type ReaderId = distinct Int

// The searches that are indexed by one word, by their reader and name.
type Bucket = Table<(ReaderId, Text), Frozen<Search>>

// A search is in just one bucket, so an article can't find it twice.
pub type SearchIndex { buckets: Table<Text, Bucket> }

pub fn SearchIndex.new() -> SearchIndex { SearchIndex { buckets: Table() } }

pub fn SearchIndex.visit_tables(edit self, edit visitor: Visitor) {
  @buckets.visit_with_rows(edit visitor, visit_bucket)
}

fn visit_bucket(edit bucket: Bucket, edit visitor: Visitor) { bucket.visit(edit visitor) }

pub fn SearchIndex.add(edit self, reader: ReaderId, search: Frozen<Search>) {
  @buckets.get_or_insert(search.index_word(), Table()).put((reader, search.name), search)
}

pub fn SearchIndex.remove(edit self, reader: ReaderId, search: Search) {
  word = search.index_word()
  edit bucket = @buckets.get_to_edit(word) else panic("the search was added")
  bucket.remove((reader, search.name))
  if bucket.is_empty() { @buckets.remove(word) }
}

pub fn SearchIndex.is_empty(self) -> Bool { @buckets.is_empty() }

// Returns the searches whose required words are all in the article, grouped by their reader.
pub fn SearchIndex.plausible_searches(
  self,
  article: IndexedArticle,
) -> Map<ReaderId, List<Frozen<Search>>> {
  var found = Map<ReaderId, List<Frozen<Search>>>()
  for word in article.vocabulary {
    bucket = @buckets.get(word) else continue
    bucket.each(((reader, _), search) => {
      if search.is_plausible(article) { found.get_or_insert(reader, []).push(search) }
    })
  }

  found
}
