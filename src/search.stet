// What a search asks for, and whether an article satisfies it.
import ./article { Field, IndexedArticle }
import ./indexed_text { Distance, Phrase }
import ./words { Span }

// A single word is a phrase of one.
pub type Pattern = phrase(Phrase) | near(a: Phrase, b: Phrase, distance: Distance)

pub data Term { pattern: Pattern, only_in: Field? = none }

// An article satisfies a query if it has every required term and no excluded one.
pub data Query { required: List<Term>, excluded: List<Term> } where not required.is_empty()

// The keys of the words that any occurrence needs.
pub fn Pattern.keys(self) -> List<Text> {
  match self {
    :phrase(phrase) => phrase
    :near(a, b, _) => a + b
  }
}

// Whether `span` is one of the term's occurrences in the field.
pub spec fn Term.is_at(self, article: IndexedArticle, field: Field, span: Span) -> Bool {
  text = article.text(field)
  (@only_in is none or @only_in == field) and match @pattern {
    :phrase(phrase) => any first: Size { text.is_span_of(span, phrase, first) }
    :near(a, b, distance) =>
      text.is_span_near(span, a, b, distance) or text.is_span_near(span, b, a, distance)
  }
}

spec fn Term.occurs_in(self, article: IndexedArticle) -> Bool {
  any span: Span {
    @is_at(article, :headline, span) or @is_at(article, :body, span)
  }
}

pub spec fn Query.is_satisfied_by(self, article: IndexedArticle) -> Bool {
  (every term in @required { term.occurs_in(article) })
    and every term in @excluded { not term.occurs_in(article) }
}

// Returns the term's occurrences in one field.
pub fn Term.find(self, article: IndexedArticle, field: Field) -> List<Span> {
  claim every span: Span { result.has(span) == @is_at(article, field, span) }
  claim every span in result {
    words.has_no_line_break(article.text(field).chars, span.start, span.end)
  }

  if @only_in is some(allowed) and allowed != field { return [] }
  match @pattern {
    :phrase(phrase) => article.text(field).find_phrase(phrase)
    :near(a, b, distance) => article.text(field).find_near(a, b, distance)
  }
}

fn Term.is_in(self, article: IndexedArticle) -> Bool {
  claim result == @occurs_in(article)

  not @find(article, :headline).is_empty() or not @find(article, :body).is_empty()
}

pub fn Query.matches(self, article: IndexedArticle) -> Bool {
  claim result == @is_satisfied_by(article)

  @required.all(term => term.is_in(article)) and not @excluded.any(term => term.is_in(article))
}

// How often the query's words are in the fields that they're wanted in. Matching finds no more
// occurrences than this.
pub fn Query.count_words_in(self, article: IndexedArticle) -> Int {
  (@required + @excluded).sum(term => Field.all.sum(field => {
    if term.only_in is some(allowed) and allowed != field { return 0 }
    term.pattern.keys().sum(key => article.text(field).count(key))
  }))
}

proof fn term_has_words(article: IndexedArticle, term: Term) {
  require term.occurs_in(article)
  claim every key in term.pattern.keys() { article.vocabulary.has(key) }
}

// The keys of the words that every matching article has.
pub fn Query.required_words(self) -> List<Text> { @required.flat_map(term => term.pattern.keys()) }

// A query that a reader has registered.
pub type Search {
  pub readonly name: Text,
  pub readonly text: Text,  // the query as it was typed
  pub readonly query: Query,
  pub readonly required_words: List<Text>,
  pub readonly memory: Size,  // the bytes that it takes, with its place in the index
  longest_word: Size,         // an index into `required_words`
}
  claim @required_words == @query.required_words()
  claim @longest_word < @required_words.size

pub fn Search.new(take name: Text, take text: Text, take query: Query) -> Search {
  required_words = query.required_words()
  longest_word = required_words.find_max_by(key => key.size) else panic("a query requires a word")
  memory = estimate_memory(name, text, query)
  Search { name, text, query, required_words, memory, longest_word }
}

// These figures were measured, and err on the high side. A key can be many times its word's size.
fn estimate_memory(name: Str, text: Str, query: Query) -> Size {
  keys = (query.required + query.excluded).flat_map(term => term.pattern.keys())
  600 + 4 * name.size + text.size + keys.sum(key => 176 + 4 * key.size)
}

pub spec fn Search.indexed_by(self) -> Text { @required_words[@longest_word] }

// The required word that the search is indexed by. The longest is likely to be the rarest.
pub fn Search.index_word(self) -> read Text {
  claim @required_words.has(result) and result == @indexed_by()

  @required_words[@longest_word]
}

pub spec fn Search.has_its_words_in(self, article: IndexedArticle) -> Bool {
  every key in @required_words { article.vocabulary.has(key) }
}

pub proof fn Search.match_has_its_words(self, article: IndexedArticle) {
  claim if @query.is_satisfied_by(article) { @has_its_words_in(article) }

  prove every term in @query.required {
    if term.occurs_in(article) {
      every key in term.pattern.keys() { article.vocabulary.has(key) }
    }
  } by {
    term_has_words(article, term)
  }
}

// A quick test that every matching article passes, and most others don't.
pub fn Search.is_plausible(self, article: IndexedArticle) -> Bool {
  claim if @query.is_satisfied_by(article) { result }
  claim result == @has_its_words_in(article)

  proof @match_has_its_words(article)
  @required_words.all(key => article.vocabulary.has(key))
}
