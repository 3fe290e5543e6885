// Works out what one reader is sent for one article.
import ./article { Field, IndexedArticle }
import ./excerpts { Excerpt, Mark }
import ./search { Search, Term }
import ./words { Span }

// Without a limit, many searches for common words could turn one article into gigabytes.
const marks_per_field = 100_000

// What's the reader's own. It's sent along with the article.
pub data Delivery {
  number: Int,
  searches: List<Text>,  // the names of those that matched, in order
  excerpts: List<Excerpt>,
  has_every_mark: Bool,
}

// Whether the span is an occurrence of a required term, in the search that has this name.
spec fn is_match_of(
  name: Text,
  searches: [Frozen<Search>],
  article: IndexedArticle,
  field: Field,
  span: Span,
) -> Bool {
  any search in searches {
    search.name == name and any term in search.query.required { term.is_at(article, field, span) }
  }
}

spec fn is_exact(
  mark: Mark,
  searches: [Frozen<Search>],
  article: IndexedArticle,
  field: Field,
) -> Bool {
  not mark.searches.is_empty() and every name in mark.searches {
    is_match_of(name, searches, article, field, Span { start: mark.start, end: mark.end })
  }
}

spec fn is_marked(marks: [Mark], span: Span, name: Text) -> Bool {
  any mark in marks {
    mark.start == span.start and mark.end == span.end and mark.searches.has(name)
  }
}

// Whether each occurrence of the search's required terms in the field has a mark that names it.
spec fn marks_all_of(marks: [Mark], search: Search, article: IndexedArticle, field: Field) -> Bool {
  every term in search.query.required {
    every span: Span {
      if term.is_at(article, field, span) { is_marked(marks, span, search.name) }
    }
  }
}

spec fn marks_in(excerpts: [Excerpt], field: Field) -> [Mark] {
  excerpts.filter(excerpt => excerpt.field == field).flat_map(excerpt => excerpt.marks)
}

// Returns none if the article satisfies none of the searches.
pub fn prepare(
  number: Int,
  article: IndexedArticle,
  searches: [Frozen<Search>],
  max_marks: Size = marks_per_field,
) -> Delivery? {
  claim (result is none) == every search in searches { not search.query.is_satisfied_by(article) }
  claim if result is some(sent) {
    sent.number == number
      and (every search in searches {
        if search.query.is_satisfied_by(article) { sent.searches.has(search.name) }
      })
      and every name in sent.searches {
        any search in searches {
          search.name == name and search.query.is_satisfied_by(article)
        }
      }
  }

  // An offer's searches have different names, and then no name is listed twice.
  claim if result is some(sent) and searches.all_distinct(search => search.name) {
    sent.searches.all_distinct(name => name)
  }

  // A search that didn't match marks nothing.
  claim if result is some(sent) {
    every excerpt in sent.excerpts {
      every mark in excerpt.marks {
        every name in mark.searches { sent.searches.has(name) }
      }
    }
  }

  claim if result is some(sent) {
    every excerpt in sent.excerpts {
      every mark in excerpt.marks { is_exact(mark, searches, article, excerpt.field) }
    }
  }

  claim if result is some(sent) {
    every excerpt in sent.excerpts { excerpt.is_cut_from(article.text(excerpt.field)) }
  }

  claim if result is some(sent) and sent.has_every_mark {
    every search in searches {
      if search.query.is_satisfied_by(article) {
        marks_all_of(marks_in(sent.excerpts, :headline), search.value, article, :headline)
          and marks_all_of(marks_in(sent.excerpts, :body), search.value, article, :body)
      }
    }
  }

  matching = satisfied_searches(article, searches)
  if matching.is_empty() { return none }

  headline = find_marks(article, :headline, matching, max_marks)
  body = find_marks(article, :body, matching, max_marks)
  prove every mark in headline.marks { is_exact(mark, searches, article, :headline) }
  prove every mark in body.marks { is_exact(mark, searches, article, :body) }
  passages = excerpts.cut(article.text(:headline), :headline, headline.marks)
    + excerpts.cut(article.text(:body), :body, body.marks)
  prove marks_in(passages, :headline) == headline.marks
  prove marks_in(passages, :body) == body.marks

  names = matching.map(search => search.name)
  prove every mark in headline.marks {
    every name in mark.searches { names.has(name) }
  }

  prove every mark in body.marks {
    every name in mark.searches { names.has(name) }
  }

  Delivery {
    number,
    searches: names,
    excerpts: passages,
    has_every_mark: headline.is_complete and body.is_complete,
  }
}

// Returns them in the order of their names.
fn satisfied_searches(article: IndexedArticle, searches: [Frozen<Search>]) -> List<Frozen<Search>> {
  claim every search in result {
    searches.has(search) and search.query.is_satisfied_by(article)
  }

  claim every search in searches {
    if search.query.is_satisfied_by(article) { result.has(search) }
  }

  claim if searches.all_distinct(search => search.name) {
    result.all_distinct(search => search.name)
  }

  searches.filter(search => search.query.matches(article)).sorted_by(search => search.name[..])
}

data FieldMarks { marks: List<Mark>, is_complete: Bool }

// The names of the searches that matched each span.
type Names = Map<Span, List<Text>>

spec fn lists(names: Names, span: Span, name: Text) -> Bool {
  names.get(span) is some(listed) and listed.has(name)
}

spec fn are_exact(
  names: Names,
  searches: [Frozen<Search>],
  article: IndexedArticle,
  field: Field,
) -> Bool {
  (every _, listed in names { not listed.is_empty() }) and every span: Span {
    every name: Text {
      if lists(names, span, name) { is_match_of(name, searches, article, field, span) }
    }
  }
}

spec fn lists_all_of(
  names: Names,
  name: Text,
  term: Term,
  article: IndexedArticle,
  field: Field,
) -> Bool {
  every span: Span {
    if term.is_at(article, field, span) { lists(names, span, name) }
  }
}

fn add_name(edit names: Names, name: Text, spans: [Span]) {
  proved require every _, listed in names { not listed.is_empty() }
  claim every _, listed in names { not listed.is_empty() }
  claim every span: Span {
    every other: Text {
      lists(names, span, other)
        == (lists(old names, span, other) or (other == name and spans.has(span)))
    }
  }

  for done, span in spans {
    invariant every place: Span {
      every other: Text {
        lists(names, place, other)
          == (lists(old names, place, other) or (other == name and spans[..done].has(place)))
      }
    }

    edit listed = names.get_or_insert(span, [])
    if listed.last() != name { listed.push(name) }
  }
}

// Each term has an equal share of `max_marks`, so a common word can't crowd out a rare one.
fn find_marks(
  article: IndexedArticle,
  field: Field,
  searches: [Frozen<Search>],
  max_marks: Size,
) -> FieldMarks {
  require not searches.is_empty()
  claim every mark in result.marks { is_exact(mark, searches, article, field) }
  claim every mark in result.marks { article.text(field).is_run_of_words(mark.start, mark.end) }
  claim excerpts.are_in_order(result.marks)
  claim every mark in result.marks {
    every name in mark.searches {
      any search in searches { search.name == name }
    }
  }

  claim if result.is_complete {
    every search in searches { marks_all_of(result.marks, search.value, article, field) }
  }

  share = max_marks.ceil_div(searches.sum(search => search.query.required.size))
  var names: Names = Map(), is_complete = true
  for searches_done, search in searches {
    invariant are_exact(names, searches, article, field)
    invariant if is_complete {
      every seen in searches[..searches_done] {
        every term in seen.query.required { lists_all_of(names, seen.name, term, article, field) }
      }
    }

    for terms_done, term in search.query.required {
      invariant are_exact(names, searches, article, field)
      invariant if is_complete {
        every seen in searches[..searches_done] {
          every other in seen.query.required {
            lists_all_of(names, seen.name, other, article, field)
          }
        }
      }

      invariant if is_complete {
        every seen in search.query.required[..terms_done] {
          lists_all_of(names, search.name, seen, article, field)
        }
      }

      spans = term.find(article, field)
      if spans.size > share { is_complete = false }
      prove every span in spans.first_items(share) {
        is_match_of(search.name, searches, article, field, span)
      }

      add_name(edit names, search.name, spans.first_items(share))
    }
  }

  marks = names.map((span, listed) => Mark { start: span.start, end: span.end, searches: listed })
  prove every span, listed in names {
    marks.has(Mark { start: span.start, end: span.end, searches: listed })
  }

  prove every span: Span {
    every name: Text {
      if lists(names, span, name) { is_marked(marks, span, name) }
    }
  }

  spec unsorted = marks
  in_order = marks.sorted_by(mark => (mark.start, mark.end))
  prove every mark in unsorted { in_order.has(mark) }
  prove every span: Span {
    every name: Text {
      if lists(names, span, name) { is_marked(in_order, span, name) }
    }
  }

  FieldMarks { marks: in_order, is_complete }
}
