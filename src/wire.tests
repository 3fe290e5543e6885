import ./article { Article }
import ./syntax

fn Wire.watch_for(edit self, reader: ReaderId, name: Str, query: Str) {
  @watch(reader, Frozen.of(Search(name, syntax.parse(query))))
}

fn Wire.post(edit self, id: Str) -> ignorable Bool {
  var tx = Tx.for_test()
  @publish(edit tx, "desk", Frozen.of(IndexedArticle(Article { id, headline: "Oil", body: "" })))
}

fn Wire.next_id(edit self, reader: ReaderId) -> Text? {
  match try @take_notice(reader) {
    :offer(offer) => offer.article.source.id
    :fell_behind => "fell behind"
  }
}

test "a reader who fell behind gets nothing more, even once there's room" {
  var wire = Wire { limits: Limits { backlog: 600 } }  // room for two
  ann = wire.join()
  wire.watch_for(ann, "oil", "oil")
  for id in ["1", "2"] { wire.post(id) }
  expect wire.next_id(ann) == "1"
  for id in ["3", "4"] { wire.post(id) }
  expect wire.next_id(ann) == "2"
  wire.post("5")
  expect wire.next_id(ann) == "3"
  expect wire.next_id(ann) == "fell behind"
  expect wire.next_id(ann) is none
}

test "the oldest id is the first to be forgotten" {
  var wire = Wire { limits: Limits { remembered_ids: 2 } }
  for id in ["1", "2", "3"] { expect wire.post(id) }
  expect not wire.post("2") and not wire.post("3")
  expect wire.post("1")
}

test "a reader who leaves takes its searches out of the index" {
  var wire = Wire {}
  ann = wire.join()
  wire.watch_for(ann, "fuel", "oil")
  wire.watch_for(ann, "fuel", "gas")
  wire.watch_for(ann, "other", "coal")
  wire.leave(ann)
  expect wire.index.is_empty() and wire.readers.is_empty()
}

test "searches are limited for each reader and in all, but one can always be replaced" {
  var wire = Wire { limits: Limits { searches_per_reader: 2, searches_in_all: 3 } }
  ann = wire.join()
  bo = wire.join()
  for name in ["a", "b"] { wire.watch_for(ann, name, "oil") }
  expect wire.watch_for(ann, "c", "oil") fails NoRoom.for_reader
  wire.watch_for(bo, "a", "oil")
  expect wire.watch_for(bo, "b", "oil") fails NoRoom.on_server

  wire.watch_for(ann, "b", "gas")
  wire.leave(ann)
  wire.watch_for(bo, "b", "oil")
  expect wire.search_count == 2
}
