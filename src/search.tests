import ./article { Article }
import ./words

fn term(text: Str, only_in: Field? = none) -> Term {
  Term { pattern: :phrase(words.keys(text)), only_in }
}

fn is_match(take required: List<Term>, take excluded: List<Term> = []) -> Bool {
  source = Article { id: "1", headline: "Oil hits central", body: "Bank warns.\nOil may fall." }
  Query { required, excluded }.matches(IndexedArticle(source))
}

test "every required term has to be in one field or the other" {
  expect is_match([term("hits"), term("may fall")])
  expect not is_match([term("hits"), term("may rise")])
}

test "a term can be limited to a field" {
  expect is_match([term("hits", :headline), term("warns", :body)])
  expect not is_match([term("hits", :body)])
  expect not is_match([term("warns", :headline)])
}

test "an exclusion covers both fields, unless it's limited" {
  expect not is_match([term("oil")], [term("gas"), term("hits")])
  expect not is_match([term("oil")], [term("warns")])
  expect is_match([term("oil")], [term("warns", :headline), term("fall may")])
}

test "nothing matches from the headline into the body" {
  expect not is_match([term("central bank")])
  expect not is_match([Term { pattern: :near(["central"], ["bank"], 1000) }])
  expect is_match([Term { pattern: :near(["central"], ["oil"], 1) }])
}

test "an excluded word isn't a required one" {
  near = Term { pattern: :near(["a"], ["b", "c"], 1) }
  query = Query { required: [near, term("d")], excluded: [term("e")] }
  expect query.required_words() == ["a", "b", "c", "d"]
}

test "a query's words are counted in the fields that they're wanted in" {
  article = IndexedArticle(Article { id: "1", headline: "Oil", body: "Oil and gas, oil and coal" })
  expect Query { required: [term("oil", :headline)], excluded: [] }.count_words_in(article) == 1
  expect Query { required: [term("oil")], excluded: [term("and gas")] }.count_words_in(article) == 6
}
