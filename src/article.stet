import json { Json }
import ./indexed_text { IndexedText }

pub type ArticleId = Text where 1 <= it.size <= 128, "must be 1 to 128 bytes"

// An article as its publisher wrote it.
pub data Article { id: ArticleId, headline: Text, body: Text }

pub Article is Json

pub fn Article.size(self) -> Int { @headline.size + @body.size }

pub type Field = headline | body

pub Field is Json

// An article that's ready to be searched. It's prepared once, and shared by all of its readers.
pub type IndexedArticle {
  pub readonly source: Article,
  pub readonly encoded: Frozen<Text>,  // the source as JSON
  pub readonly vocabulary: Set<Text>,  // the keys of the words in both fields
  headline: IndexedText,
  body: IndexedText,
}
  claim @encoded.value == json.encode(@source)
  claim @headline.chars == @source.headline.char_list() and @body.chars == @source.body.char_list()
  claim every word in @headline.words { @vocabulary.has(word.key) }
  claim every word in @body.words { @vocabulary.has(word.key) }

pub fn IndexedArticle.new(take source: Article) -> IndexedArticle {
  claim result.source == old source

  headline = IndexedText(source.headline)
  body = IndexedText(source.body)
  vocabulary = Set.of(headline.keys() + body.keys())
  encoded = Frozen.of(json.encode(source))
  IndexedArticle { source, encoded, vocabulary, headline, body }
}

pub fn IndexedArticle.text(self, field: Field) -> read IndexedText {
  claim if field is :headline { result.chars == @source.headline.char_list() }
  claim if field is :body { result.chars == @source.body.char_list() }

  match field {
    :headline => @headline
    :body => @body
  }
}
