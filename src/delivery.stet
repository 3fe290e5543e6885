// Works out what one reader is sent for one article.
import ./article { Article, IndexedArticle }
import ./search { Search }

pub data Delivery {
  searches: List<Text>,  // the names of those that matched, in order
  article: Article,
}

// Returns none if the article satisfies none of the searches.
pub fn prepare(article: IndexedArticle, searches: [Frozen<Search>]) -> Delivery? {
  matching = searches.filter(search => search.query.matches(article))
  if matching.is_empty() { return none }
  Delivery { searches: matching.map(search => search.name).sorted(), article: article.source }
}
