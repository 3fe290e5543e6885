import ./article { Article }
import ./syntax

const ann = ReaderId(1)
const bo = ReaderId(2)

// The search's name is its query.
fn named(query: Str) -> Frozen<Search> { Frozen.of(syntax.parse_search(query, query)) }

fn SearchIndex.names_for(self, reader: ReaderId, headline: Str, body: Str) -> List<Text> {
  found = @plausible_searches(IndexedArticle(Article { id: "1", headline, body }))
  (found.get(reader) else return []).map(search => search.name).sorted()
}

test "a search is plausible if the article has all of its required words" {
  var index = SearchIndex()
  for query in ["oil", "oil -price", `"price oil"`, "oil gas", "pipeline oil"] {
    index.add(ann, named(query))
  }

  expect index.names_for(ann, "Oil", "oil price, oil") == [`"price oil"`, "oil", "oil -price"]
  expect index.names_for(ann, "Gas", "price").is_empty()
  expect index.names_for(bo, "Oil", "").is_empty()
}

test "removing a search leaves another reader's alone, and at last nothing" {
  var index = SearchIndex()
  index.add(ann, named("oil"))
  index.add(bo, named("oil"))
  index.remove(ann, named("oil"))
  expect index.names_for(ann, "Oil", "").is_empty()
  expect index.names_for(bo, "Oil", "") == ["oil"]

  index.remove(bo, named("oil"))
  expect index.is_empty()
}

expect named("the pipeline -construction").index_word() == "pipeline"
