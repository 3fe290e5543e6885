// Keeps the articles that were indexed most lately, so that catch-ups can share them.
import shared_state { SharedState, Table, Visitor }
import ./article { IndexedArticle }

const shelf_cost = 256 << 10  // what one shelf holds, which is four of a catch-up's batches

pub shared port Shelved = SharedState<Shelves>

// Each of src/recall.stet's lanes has one. New articles have their own, so that they don't push out
// what a catch-up has just indexed.
pub type Shelf = small | medium | large | published

pub data Recalled { number: Int, article: Frozen<IndexedArticle> }

// An article's size, and a little for the rest, so that empty ones add up too.
pub fn indexing_cost(size: Size) -> Int { size + 1024 }

fn Recalled.cost(self) -> Int { indexing_cost(@article.source.size()) }

pub type Shelves { articles: Table<Shelf, List<Recalled>> = Table() }  // oldest first

fn Shelves.visit_tables(edit self, edit visitor: Visitor) { @articles.visit(edit visitor) }

pub fn new() -> SharedState<Shelves> { shared_state.new(Shelves {}, Shelves.visit_tables) }

fn Shelves.find(self, number: Int) -> Frozen<IndexedArticle>? {
  for name in Shelf.all {
    shelf = @articles.get(name) else continue
    if shelf.last_where(recalled => recalled.number == number) is some(found) {
      return found.article
    }
  }

  none
}

// The oldest articles make way, but the whole batch stays, however large it is.
fn Shelves.add(edit self, name: Shelf, batch: [Recalled]) {
  edit shelf = @articles.get_or_insert(name, [])
  shelf.extend(batch)
  var excess = shelf.sum(recalled => recalled.cost()) - shelf_cost
  while excess > 0 and shelf.size > batch.size { excess -= shelf.remove(0).cost() }
}

pub fn find(number: Int) -> Frozen<IndexedArticle>? {
  shared_state.read(Shelved, shelves => shelves.find(number))
}

pub fn add(name: Shelf, batch: [Recalled]) {
  shared_state.change(Shelved, (shelves, _) => shelves.add(name, batch))
}

pub fn clear() {
  shared_state.change(Shelved, (shelves, _) => { shelves.articles = Table() })
}
