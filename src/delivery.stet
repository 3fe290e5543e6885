// Works out what one reader is sent for one article.
import ./article { Article, Field, IndexedArticle }
import ./excerpts { Excerpt, Mark }
import ./search { Search }
import ./words { Span }

// Without a limit, many searches for common words could turn one article into gigabytes.
const marks_per_field = 100_000

pub data Delivery {
  searches: List<Text>,  // the names of those that matched, in order
  excerpts: List<Excerpt>,
  has_every_mark: Bool,
  article: Article,
}

// Whether the span is an occurrence of a required term, in the search that has this name.
spec fn is_match_of(
  name: Text,
  searches: [Frozen<Search>],
  article: IndexedArticle,
  field: Field,
  span: Span,
) -> Bool {
  any search in searches {
    search.name == name and any term in search.query.required { term.is_at(article, field, span) }
  }
}

spec fn is_exact(
  mark: Mark,
  searches: [Frozen<Search>],
  article: IndexedArticle,
  field: Field,
) -> Bool {
  not mark.searches.is_empty() and every name in mark.searches {
    is_match_of(name, searches, article, field, Span { start: mark.start, end: mark.end })
  }
}

// Returns none if the article satisfies none of the searches.
pub fn prepare(
  article: IndexedArticle,
  searches: [Frozen<Search>],
  max_marks: Size = marks_per_field,
) -> Delivery? {
  claim (result is none) == every search in searches { not search.query.is_satisfied_by(article) }
  claim if result is some(sent) {
    sent.article == article.source
      and (every search in searches {
        if search.query.is_satisfied_by(article) { sent.searches.has(search.name) }
      })
      and every name in sent.searches {
        any search in searches {
          search.name == name and search.query.is_satisfied_by(article)
        }
      }
  }

  claim if result is some(sent) {
    every excerpt in sent.excerpts {
      every mark in excerpt.marks { is_exact(mark, searches, article, excerpt.field) }
    }
  }

  matching =
    searches.filter(search => search.query.matches(article)).sorted_by(search => search.name[..])
  if matching.is_empty() { return none }

  headline = find_marks(article, :headline, matching, max_marks)
  body = find_marks(article, :body, matching, max_marks)
  Delivery {
    searches: matching.map(search => search.name),
    excerpts: excerpts.cut(article.text(:headline), :headline, headline.marks)
      + excerpts.cut(article.text(:body), :body, body.marks),
    has_every_mark: headline.is_complete and body.is_complete,
    article: article.source,
  }
}

data FieldMarks { marks: List<Mark>, is_complete: Bool }

spec fn are_exact(
  names: Map<Span, List<Text>>,
  searches: [Frozen<Search>],
  article: IndexedArticle,
  field: Field,
) -> Bool {
  every span, listed in names {
    not listed.is_empty()
      and every name in listed { is_match_of(name, searches, article, field, span) }
  }
}

// Each term has an equal share of `max_marks`, so a common word can't crowd out a rare one.
fn find_marks(
  article: IndexedArticle,
  field: Field,
  searches: [Frozen<Search>],
  max_marks: Size,
) -> FieldMarks {
  require not searches.is_empty()
  claim every mark in result.marks { is_exact(mark, searches, article, field) }

  share = max_marks.ceil_div(searches.sum(search => search.query.required.size))
  var names = Map<Span, List<Text>>(), is_complete = true
  for search in searches {
    invariant are_exact(names, searches, article, field)

    for term in search.query.required {
      spans = term.find(article, field)
      if spans.size > share { is_complete = false }
      for span in spans.first_items(share) {
        invariant are_exact(names, searches, article, field)

        prove is_match_of(search.name, searches, article, field, span)
        edit listed = names.get_or_insert(span, [])
        if listed.last() != search.name { listed.push(search.name) }
      }
    }
  }

  marks = names.map((span, listed) => Mark { start: span.start, end: span.end, searches: listed })
  FieldMarks { marks: marks.sorted_by(mark => (mark.start, mark.end)), is_complete }
}
